import ./cover { MoveCount }

fn option(errors: Int, cost: F64) -> Cover {
  Cover { chosen: [], cost, errors: MoveCount { all: errors, distinct: errors } }
}

test "scarce errors go to the piece that needs them most" {
  choices = [[option(2, 10.0), option(0, 100.0)], [option(1, 10.0), option(0, 500.0)]].map(
    pair => copy pair[..]
  )
  hopeless = each(0, 5)
  expect share_errors(choices, hopeless, hopeless + 3).picks == [0, 0]
  expect share_errors(choices, hopeless, hopeless + each(1, 2)).picks == [1, 0]
  expect share_errors(choices, hopeless, hopeless).picks == [1, 1]
}
