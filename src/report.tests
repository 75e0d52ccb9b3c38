// The proofs stop at what the report is given. These read its text back, as a user would.
import random
import ./audit { Miss }
import ./helpers { board_of, miscopied_records, move_of, random_records, turns_of }
import ./infer { Allowance }
import ./misses
import ./rule_set { RuleSet }

fn printed_rules(text: Str) -> RuleSet {
  RuleSet.parse(text.lines().filter(line => line.get(1) == ':').join("\n"))
}

fn citation(played: Records, miss: Miss) -> Text {
  game = played.games()[miss.game]
  "game {miss.game + 1} (line {game.line}), move {miss.move + 1}, {game.moves[miss.move].notation()}"
}

// Returns the rest of each line that has this start, up to any reason that it gives.
fn after(text: Str, start: Str) -> List<Text> {
  text.lines().filter_map(line => "{(try line.strip_prefix(start)).cut(':').0}")
}

fn printed_errors(text: Str) -> List<Text> { after(text, "  game ").map(rest => "game {rest}") }

fn plain_errors(rules: RuleSet, played: Records) -> List<Text> {
  audit.misses(rules, played.games()).map(miss => citation(played, miss))
}

// Makes the changes that a rival's section lists, and replays the records and its diagram.
fn expect_true_rival(section: Str, proposed: RuleSet, played: Records) {
  kind = section[0] - 'A'
  var rules = copy proposed
  rules.by_kind[kind].retain(rule => not after(section, "  drops: ").has(rule.description()))
  for added in after(section, "  adds:  ") { rules.by_kind[kind].push(helpers.rule_of(added)) }
  (usual, own) = (plain_errors(proposed, played), plain_errors(rules, played))
  expect after(section, "  takes for an error: ") == own.filter(error => not usual.has(error))
  expect after(section, "  explains: ") == usual.filter(error => not own.has(error))

  [stance, written, _] =
    after(section, "  Unlike the likeliest reading, it ")[0].words().list() else panic("a bad line")
  ranks = section.lines().last_items(played.shape.height + 1).first_items(played.shape.height)
  position = board_of(ranks.map(rank => rank[8..].replace(" ", "")).join("/"))
  expect rules.explains(position, move_of(written)) == (stance == "permits")
  expect proposed.explains(position, move_of(written)) == (stance == "forbids")
}

test "the printed rules have just the printed errors, and each printed rival is true" (seed: u64) {
  set_time_limit(120s)
  var rng = random.new(seed)
  played = random_records(edit rng)
  allowance = Allowance {
    errors: rng.between(0, 8),
    rules_per_piece: rng.between(1, 4),
    rivals_per_piece: 2,
  }

  found = infer.propose(played, allowance)
  sections = proposal(played, found, rivals.find(played, found))
    .join("")
    .split_text("\nRival for ")
    .map(part => "{part}")
  rules = printed_rules(sections[0])
  errors = plain_errors(rules, played)
  expect printed_errors(sections[0]) == errors
  expect sections[0].starts_with(
    if errors.size <= allowance.errors { "Likely rules" } else { "No rule set fits" }
  )
  for section in sections[1..] { expect_true_rival(section, rules, played) }
}

fn report_with(played: Records, errors: Int, rules_per_piece: Int) -> Text {
  allowance = Allowance { errors, rules_per_piece }
  proposal(played, infer.propose(played, allowance), []).join("")
}

test "more errors change no rule, unless the report says how many there'd be with no limit" (
  seed: u64,
) {
  set_time_limit(120s)
  var rng = random.new(seed)
  (played, rules_per_piece) = (miscopied_records(edit rng), rng.between(1, 4))
  unlimited = report_with(played, Int.max_value(), rules_per_piece)
  count = printed_errors(unlimited).size
  for errors in [max(count - rng.between(2, 9), 0), max(count - 1, 0), count, count + 1] {
    text = report_with(played, errors, rules_per_piece)
    if errors < count and text.starts_with("Likely rules") {
      expect text.lines()[1]
        == "The limit on errors forced these rules. "
          + "With no limit, the likely rules have {counted(count, "error")}."
    } else {
      expect not text.contains("forced") and printed_rules(text) == printed_rules(unlimited)
    }
  }
}

// Returns the lines of a piece's entry that have counts, by asking each rule about each move.
fn plain_counts(kind: board.Kind, rules: RuleSet, played: Records) -> List<Text> {
  own = turns_of(played).filter(((position, move)) => position.at(move.from)?.kind == kind)
  fitted = all_rules.map(rule => own.count(((position, move)) => rule.permits(position, move)))
  (fit_some, fit_all) = (fitted.count(moves => moves > 0), fitted.count(moves => moves == own.size))
  if fit_some == 0 { return [] }
  var lines: List<Text> = [
    "{board.letter(kind)} made {counted(own.size, "move")}. Of 13,040 rules, "
      + "{fit_some.with_commas()} fit some of them, and {fit_all.with_commas()} fit all.",
  ]

  for rule in rules.by_kind[kind] {
    moves = own.count(((position, move)) => rule.permits(position, move))
    lines.push("{rule_line(kind, rule)}  # {counted(moves, "move")}")
  }

  lines
}

test "each piece's counts are those of all the moves that it made" (seed: u64) {
  set_time_limit(120s)
  var rng = random.new(seed)
  played = random_records(edit rng)
  allowance = Allowance { errors: rng.between(0, 8), rules_per_piece: rng.between(1, 4) }
  text = proposal(played, infer.propose(played, allowance), []).join("")
  rules = printed_rules(text)
  expect text.lines().filter(line => line.contains(" made ") or line.contains("  # ")).join("\n")
    == (plain_counts(0, rules, played) + plain_counts(1, rules, played)).join("\n")
}

test "a list of errors that's written in several pieces has each of them once" {
  played =
    helpers.records_of("setup R1\n" + "game\na1-b1 b1-a1 b1-a1\n".repeat(errors_per_piece - 1))
  pieces = verdict(played, misses.check(RuleSet.empty(), played), false)
  expect pieces.size == 4
  expect printed_errors(pieces.join("")) == List.filled_by(played.move_count, at => {
    "game {at / 3 + 1} (line {at / 3 * 2 + 2}), move {at % 3 + 1}, {if at % 3 == 0 { "a1-b1" } else { "b1-a1" }}"
  })
}
