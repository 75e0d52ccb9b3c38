import ./catalog { all_rules }
import ./helpers { board_of, move_of }

test "a move needs one rule, of its own piece" {
  rules = RuleSet.parse("""
    A: steps sideways, never capturing  # A comment
    A: leaps exactly 2 sideways, never capturing
    B: slides sideways, never capturing
    """)
  expect rules.explains(board_of(each("A...", "a...")), move_of(each("a1-b1", "a1-c1")))
  expect not rules.explains(board_of(each("A...", "C...", "....")), move_of("a1-d1"))
}

fn line_end() -> Text { each("\n", "\r\n", "\r") }

test "rules read the same however their lines end" {
  (a, b) = ("A: steps sideways, never capturing", "B: slides sideways, never capturing")
  text = "# Two rules{line_end()}{a}  # A comment{line_end()}{b}{line_end()}"
  expect RuleSet.parse(text) == RuleSet.parse("{a}\n{b}")
  expect RuleSet.parse(text + "oops") fails BadRule { line: 4, reason: :not_a_rule, text: "oops" }
}

test "a line that isn't a rule is refused" {
  rule = "steps sideways, never capturing"
  expect RuleSet.parse(
    "\n" + each(rule, "AB: {rule}", ": {rule}", "1: {rule}", "A: steps", "a: steps")
  ) fails BadRule { line: 2, reason: :not_a_rule, .. }
}

test "a line is only accepted if it's printed back as it was written" (index: u16) {
  description = all_rules[index % all_rules.size].description()
  var accepted = 0
  for name in 0..128 {
    line = "{Char(u8(name))}: {description}"
    rules = RuleSet.parse(line) catch _ { continue }
    for kind, own in rules.by_kind {
      for rule in own {
        expect rule_line(u8(kind), rule) == line
        accepted += 1
      }
    }
  }

  expect accepted == kind_count
}
