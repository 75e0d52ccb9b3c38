// Puts the findings into words.
import ./audit { Miss }
import ./board
import ./catalog { all_rules }
import ./infer { Allowance, Finding, Proposal }
import ./records { Records }
import ./rule_set { rule_line }

pub fn verdict(records: Records, misses: [Miss], is_accepted: Bool) -> Text {
  var text = if is_accepted { "Accepted" } else { "Rejected" }
  text.add(": {tally(records, misses)}.\n")
  add_errors(edit text, records, misses)
  text
}

pub fn proposal(records: Records, found: Proposal, allowance: Allowance) -> Text {
  var text = ""
  if found.misses.size <= allowance.errors {
    text.add("Likely rules for {tally(records, found.misses)}.\n")
  } else {
    rules = counted(allowance.rules_per_piece, "rule")
    text.add("No rule set fits with {counted(allowance.errors, "error")} allowed. ")
    text.add("With up to {rules} for each piece, it takes {found.fewest_errors.with_commas()}.\n")
    text.add("With no limit, these are the likely rules for {tally(records, found.misses)}.\n")
  }

  for finding in found.findings { add_finding(edit text, finding) }
  add_errors(edit text, records, found.misses)
  text
}

fn add_finding(edit text: Text, finding: Finding) {
  dossier = finding.dossier
  text.add("\n{board.letter(dossier.kind)} made {counted(dossier.move_count(), "move")}. ")
  text.add("Of {counted(all_rules.size, "rule")}, {dossier.survivor_count().with_commas()} ")
  text.add("fit some of them, and {dossier.sufficient_rule_count().with_commas()} fit all.\n")
  if finding.is_cut_short {
    text.add("The search was cut short, so there may be a likelier reading.\n")
  }

  if finding.reading.chosen.is_empty() {
    text.add("It has no rules, and all of its moves are errors.\n")
  }

  for survivor in dossier.rules_of(finding.reading) {
    text.add("{rule_line(dossier.kind, survivor.rule)}  # {counted(survivor.played, "move")}\n")
  }
}

fn tally(records: Records, misses: [Miss]) -> Text {
  moves = counted(records.move_count(), "move")
  games = counted(records.games.size, "game")
  "{moves} in {games}, with {counted(misses.size, "error")}"
}

fn add_errors(edit text: Text, records: Records, misses: [Miss]) {
  if misses.is_empty() { return }
  text.add("\nErrors\n")
  for miss in misses { text.add("  {error_line(records, miss)}\n") }
}

fn error_line(records: Records, miss: Miss) -> Text {
  game = records.games[miss.game]
  place = "game {miss.game + 1} (line {game.line}), move {miss.move + 1}"
  "{place}, {game.moves[miss.move].notation()}: {reason(miss)}"
}

fn reason(miss: Miss) -> Text {
  if miss.fault is some(fault) { return fault.message }
  "no rule for {board.letter(miss.kind else panic("a sound move has a piece"))} permits it"
}

fn counted(count: Int, noun: Str) -> Text {
  "{count.with_commas()} {noun}{if count == 1 { "" } else { "s" }}"
}
