import ./helpers { board_of, move_of }

test "a move needs one rule, of its own piece" {
  rules = RuleSet.parse("""
    A: steps sideways, never capturing  # A comment
    a: leaps exactly 2 sideways, never capturing
    B: slides sideways, never capturing
    """)
  expect rules.explains(board_of(each("A...", "a...")), move_of(each("a1-b1", "a1-c1")))
  expect not rules.explains(board_of(each("A...", "C...", "....")), move_of("a1-d1"))
}

test "a line that isn't a rule is refused" {
  rule = "steps sideways, never capturing"
  expect RuleSet.parse(
    "\n" + each(rule, "AB: {rule}", ": {rule}", "1: {rule}", "A: steps")
  ) fails BadRule { line: 2, .. }
}
