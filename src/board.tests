import ./helpers { board_of, move_of }

fn after(start: Str, move: Str) -> Text {
  var position = board_of(start)
  position.play(move_of(move))
  position.rows().join("/")
}

test "a move carries its piece, and removes what it captures" {
  expect after("..p/.p./P..", "a1-a3") == "P.p/.p./..."
  expect after("..p/.p./P..", "a1xb2") == "..p/.P./..."
  expect after("..p/.p./P..", "a1-b2") == "..p/.P./..."
  expect after("..p/.p./P..", "a1-b1xb2xc3") == ".../.../.P."
}

test "a promoted piece keeps its side" {
  expect after("p/./P", "a3-a2=Q") == "./q/P"
  expect after("p/./P", "a1-a2=q") == "p/Q/."
}

test "a faulty move is made if it can be" {
  expect after("AB.", "a1-b1") == ".A."
  expect after("AB.", "a1xc1") == ".BA"
  expect after("AB.", each("c1-a1", "a1-d1", "a1-a2", "a1-c1xd1", "a1-a1")) == "AB."
}

fn fault_of(move: Str) -> Fault? { board_of("AB.c").fault(move_of(move)) }

test "each kind of faulty move is given its own fault" {
  expect fault_of(each("a1-c1", "a1-d1", "a1xd1", "a1-c1xd1")) is none
  expect fault_of(each("a1-e1", "a2-a1", "a1-c1xe1")) == :off_board
  expect fault_of("c1-a1") == :no_piece
  expect fault_of("a1-a1") == :stays_put
  expect fault_of("a1-b1") == :on_friend
  expect fault_of(each("a1xc1", "a1-c1xb1", "a1-c1xc1", "a1-c1xd1xd1")) == :no_victim
}
