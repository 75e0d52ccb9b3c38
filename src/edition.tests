import ./helpers { move_of }

fn change(number: Int, move: Str) -> Correction {
  Correction { at: number - 1, move: move_of(move), size: 1 }
}

fn sure(number: Int, move: Str) -> Choice {
  Choice { made: change(number, move), rival_count: 0, first_rival: none }
}

fn rewritten(text: Str, game: Int, choices: List<Choice>) -> Text {
  write(text, [Revision { game, choices }]).utf8_lossy()
}

test "records with no corrections come back as they were, even if they aren't valid text" {
  text = concat(["\u{feff}setup R2 #", [u8(0xff), 0, 0xe2], "\r\ngame\n a1-b1 \t"])
  expect write(text, []) == text
}

test "a note comes after any comment or spaces, and before the line's end" {
  rest = each("", " \t", "#a1-b1", " b1-a1 # faded ")
  end = each("", "\n", "\r\n", "\r", "\r\r\nb1-a1\n")
  expect rewritten("setup R2\ngame\na1xb1{rest}{end}", 0, [sure(1, "a1-b1")])
    == "setup R2\ngame\na1-b1{rest}  # move 1 was a1xb1{end}"
}

test "a line's notes are in the order of their moves, and stay off the next line" {
  choices = [sure(1, "a1-c1"), sure(3, "b1-c1xa1"), sure(4, "c1-a1")]
  expect rewritten("setup R2\ngame\na1-c10 c1-b1 b1-c1\rc1xa1", 0, choices)
    == "setup R2\ngame\na1-c1 c1-b1 b1-c1xa1  # move 1 was a1-c10  # move 3 was b1-c1\rc1-a1  # move 4 was c1xa1"
}

test "only moves are counted, from the start of their own game" {
  opening =
    each("", "\u{feff}") + "setup R2\ngame\ngame game (a1-b1)\n# game\n7. a1-b1 # b1-a1\n8. "
  expect rewritten(opening + "b1xc1", 1, [sure(2, "b1-c1")])
    == opening + "b1-c1  # move 2 was b1xc1"
}

test "the word game in a remark doesn't start one" {
  text = "setup R2\ngame\na1xb1 1-0 a fine game \ngame\n* game\ngame\na1xc1"
  revisions = [
    Revision { game: 0, choices: [sure(1, "a1-b1")] },
    Revision { game: 2, choices: [sure(1, "a1-c1")] },
  ]

  expect write(text, revisions).utf8_lossy()
    == "setup R2\ngame\na1-b1 1-0 a fine game   # move 1 was a1xb1\ngame\n* game\ngame\na1-c1  # move 1 was a1xc1"
}

test "a promotion keeps its case, and so does a rival's" {
  (one, other) = (each("q", "Q"), each("n", "N"))
  choice = Choice {
    made: change(1, "a1-c1=Q"),
    rival_count: 1233,
    first_rival: change(2, "b1-a1=N"),
  }

  expect rewritten("setup R2\ngame\na1-b1={one}\nc1-a1={other}", 0, [choice])
    == "setup R2\ngame\na1-c1={one}  # move 1 was a1-b1={one} (1 of 1234; next is move 2 as b1-a1={other})\nc1-a1={other}"
}
