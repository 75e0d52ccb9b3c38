// Puts the findings into words.
import ./board { Board }
import ./catalog { all_rules }
import ./infer { Allowance, Finding, Proposal }
import ./ledger { Entry }
import ./records { Records }
import ./rivals { Rival }
import ./rule_set { rule_line }

pub fn verdict(records: Records, misses: [Entry], is_accepted: Bool) -> Text {
  var text = if is_accepted { "Accepted" } else { "Rejected" }
  text.add(": {tally(records, misses)}.\n")
  add_errors(edit text, records, misses)
  text
}

pub fn proposal(records: Records, found: Proposal, rivals: [Rival], allowance: Allowance) -> Text {
  var text = ""
  if found.is_fit {
    text.add("Likely rules for {tally(records, found.misses)}.\n")
  } else {
    rules = counted(allowance.rules_per_piece, "rule")
    text.add("No rule set fits with {counted(allowance.errors, "error")} allowed. ")
    text.add("With up to {rules} for each piece, it takes {found.fewest_errors.with_commas()}.\n")
    text.add("With no limit, these are the likely rules for {tally(records, found.misses)}.\n")
  }

  for finding in found.findings { add_finding(edit text, finding) }
  add_errors(edit text, records, found.misses)
  for rival in rivals { add_rival(edit text, records, rival) }
  text
}

fn add_finding(edit text: Text, finding: Finding) {
  dossier = finding.dossier
  text.add("\n{board.letter(dossier.kind)} made {counted(dossier.move_count(), "move")}. ")
  text.add("Of {counted(all_rules.size, "rule")}, {dossier.survivor_count().with_commas()} ")
  text.add("fit some of them, and {dossier.sufficient_rule_count().with_commas()} fit all.\n")
  if finding.is_cut_short {
    text.add("The search was cut short, so there may be a likelier reading.\n")
  }

  if finding.reading.chosen.is_empty() {
    text.add("It has no rules, and all of its moves are errors.\n")
  }

  for survivor in dossier.survivors_in(finding.reading) {
    text.add("{rule_line(dossier.kind, survivor.rule)}  # {counted(survivor.played, "move")}\n")
  }
}

// Says how the rival differs from the likeliest reading, in its rules and in its errors.
fn add_rival(edit text: Text, records: Records, rival: Rival) {
  text.add(
    "\nRival for {board.letter(rival.kind)}, {rival.bits_behind.to_fixed(1)} bits less likely\n"
  )
  for rule in rival.likeliest {
    if not rival.rules.has(rule) { text.add("  drops: {rule.description()}\n") }
  }

  for rule in rival.rules {
    if not rival.likeliest.has(rule) { text.add("  adds:  {rule.description()}\n") }
  }

  for entry in rival.disputed {
    if not rival.explains(entry.verdict) {
      text.add("  takes for an error: {cite(records, entry)}\n")
    }
  }

  for entry in rival.disputed {
    if rival.explains(entry.verdict) { text.add("  explains: {cite(records, entry)}\n") }
  }

  stance = if rival.permits_trial { "permits" } else { "forbids" }
  text.add("  Unlike the likeliest reading, it {stance} {rival.trial.move.notation()} here:\n")
  add_diagram(edit text, rival.trial.position)
}

fn add_diagram(edit text: Text, position: Board) {
  for down, row in position.rows() {
    rank = "{position.shape.height - down}"
    text.add("{rank.pad_start(6)}  {row.char_list().map(symbol => "{symbol}").join(" ")}\n")
  }

  files = List.filled_by(position.shape.width, file => "{Char('a' + u8(file))}")
  text.add("        {files.join(" ")}\n")
}

fn tally(records: Records, misses: [Entry]) -> Text {
  moves = counted(records.move_count, "move")
  games = counted(records.game_count, "game")
  "{moves} in {games}, with {counted(misses.size, "error")}"
}

fn add_errors(edit text: Text, records: Records, misses: [Entry]) {
  if misses.is_empty() { return }
  games = counted(Set.of(misses.map(miss => miss.game)).size, "game")
  text.add("\nErrors, in {games}. One slip can spoil later moves, so start with a game's first.\n")
  for miss in misses { text.add("  {cite(records, miss)}: {reason(miss)}\n") }
}

fn cite(records: Records, miss: Entry) -> Text {
  line = records.line_of(miss.volume, miss.game)
  move = records.move_at(miss.volume, miss.word)
  "game {miss.game + 1} (line {line}), move {miss.move + 1}, {move.notation()}"
}

fn reason(miss: Entry) -> Text {
  if miss.verdict.fault is some(fault) { return fault.message }
  "no rule for {board.letter(miss.verdict.kind else panic("a sound move has a piece"))} permits it"
}

fn counted(count: Int, noun: Str) -> Text {
  "{count.with_commas()} {noun}{if count == 1 { "" } else { "s" }}"
}
