// Rules for all of a game's pieces. Both sides' pieces of one letter follow the same rules.
import ./board { Board, Kind, Move, Piece, kind_count }
import ./catalog { Rule }
import ./quote { Quote }

pub data RuleSet { by_kind: List<List<Rule>> } where by_kind.size == kind_count

pub table Reason | message: Str {
  not_a_rule     | "expected a letter, a colon and a rule from the catalog"
  small_letter   | "expected a capital letter, since both sides follow the same rules"
}

pub data BadRule { line: Int, reason: Reason, text: Quote }

pub fn RuleSet.empty() -> RuleSet {
  RuleSet { by_kind: List.filled_by(kind_count, _ => List<Rule>()) }
}

// Says whether its rules are from the catalog, and no piece has more than so many.
pub fn RuleSet.is_within(self, rules_per_piece: Int) -> Bool {
  claim never panics
  claim terminates
  claim result == every rules in @by_kind { are_within(rules, rules_per_piece) }

  @by_kind.all(rules => are_within(rules, rules_per_piece))
}

pub fn are_within(rules: [Rule], limit: Int) -> Bool {
  claim never panics
  claim terminates
  claim result == (rules.size <= limit and every rule in rules { rule.is_sensible() })

  rules.size <= limit and rules.all(rule => rule.is_sensible())
}

// A move is explained if any one of its piece's rules permits it.
pub fn RuleSet.explains(self, position: Board, move: Move) -> Bool {
  claim never panics
  claim terminates

  position.at(move.from) is some(mover) and any_permits(@by_kind[mover.kind], position, move)
}

pub fn any_permits(rules: [Rule], position: Board, move: Move) -> Bool {
  rules.any(rule => rule.permits(position, move))
}

// Writes a rule as a line that `parse` can read.
pub fn rule_line(kind: Kind, rule: Rule) -> Text { "{board.letter(kind)}: {rule.description()}" }

// Reads a rule from each line, such as "R: slides orthogonally, never capturing".
pub fn RuleSet.parse(text: Str) -> RuleSet {
  var rules = RuleSet.empty()
  for index, line in text.replace("\r\n", "\n").replace("\r", "\n").lines() {
    content = line.cut('#').0.trim()
    if content.is_empty() { continue }
    (piece, rule) = parse_line(content)
      else fail BadRule { line: index + 1, reason: :not_a_rule, text: quote.of(content) }
    if piece.side != :south {
      fail BadRule { line: index + 1, reason: :small_letter, text: quote.of(content) }
    }

    rules.by_kind[piece.kind].push_unique(rule)
  }

  rules
}

fn parse_line(line: Str) -> (Piece, Rule)? {
  (name, some(description)) = line.cut(':') else return none
  [letter] = name.bytes else return none
  (try Piece.of_letter(letter), try Rule.parse(description.trim()))
}
