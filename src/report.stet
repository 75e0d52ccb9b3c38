// Puts the findings into words. A report comes in pieces, so that a long list of errors can be
// written on all cores and is never copied.
import parallel
import ./board { Board }
import ./catalog { all_rules }
import ./emend { Totals }
import ./infer { Proposal }
import ./ledger { Entry }
import ./records { Records }
import ./rivals { Rival }
import ./rule_set { rule_line }
import ./survey { Finding }

pub fn verdict(records: Records, misses: [Entry], is_accepted: Bool) -> List<Text> {
  var text = if is_accepted { "Accepted" } else { "Rejected" }
  text.add(": {overview(records, misses)}.\n")
  with_errors(text, records, misses)
}

pub fn proposal(records: Records, found: Proposal, rivals: [Rival]) -> List<Text> {
  allowance = found.allowance
  var text = ""
  if found.is_fit {
    text.add("Likely rules for {overview(records, found.misses)}.\n")
    if found.errors_with_no_limit > allowance.errors {
      text.add("The limit on errors forced these rules. ")
      errors = counted(found.errors_with_no_limit, "error")
      text.add("With no limit, the likely rules have {errors}.\n")
    }
  } else {
    rules = counted(allowance.rules_per_piece, "rule")
    text.add("No rule set fits with {counted(allowance.errors, "error")} allowed. ")
    text.add("With up to {rules} for each piece, it takes {found.fewest_errors.with_commas()}.\n")
    text.add("With no limit, these are the likely rules for {overview(records, found.misses)}.\n")
  }

  for finding in found.findings { add_finding(edit text, finding) }
  var pieces = with_errors(text, records, found.misses)
  for rival in rivals { pieces.push(describe_rival(records, rival)) }
  pieces
}

pub fn summary(counts: Totals) -> Text {
  var text =
    "{counted(counts.corrections, "correction")} in {counted(counts.changed_games, "game")}. "
  text.add("Errors: {counts.errors_before.with_commas()} before, ")
  text.add("{counts.errors_after.with_commas()} after.")
  if counts.long_games > 0 {
    text.add("\nToo long to correct: {counted(counts.long_games, "game")}.")
  }

  text
}

fn add_finding(edit text: Text, finding: Finding) {
  dossier = finding.dossier
  if dossier.survivor_count() == 0 { return }
  text.add("\n{board.letter(dossier.kind)} made {counted(dossier.move_count, "move")}. ")
  text.add("Of {counted(all_rules.size, "rule")}, {dossier.survivor_count().with_commas()} ")
  text.add("fit some of them, and {dossier.sufficient_rule_count().with_commas()} fit all.\n")
  if finding.is_cut_short {
    text.add("The search was cut short, so there may be a likelier reading.\n")
  }

  if finding.reading.chosen.is_empty() {
    text.add("It has no rules, and all of its moves are errors.\n")
  }

  for survivor in dossier.survivors_in(finding.reading) {
    text.add("{rule_line(dossier.kind, survivor.rule)}  # {counted(survivor.played, "move")}\n")
  }
}

// Says how the rival differs from the likeliest reading, in its rules and in its errors.
fn describe_rival(records: Records, rival: Rival) -> Text {
  var text = ""
  text.add(
    "\nRival for {board.letter(rival.kind)}, {rival.bits_behind.to_fixed(1)} bits less likely\n"
  )
  for rule in rival.likeliest {
    if not rival.rules.has(rule) { text.add("  drops: {rule.description()}\n") }
  }

  for rule in rival.rules {
    if not rival.likeliest.has(rule) { text.add("  adds:  {rule.description()}\n") }
  }

  for (is_explained, verb) in [(false, "takes for an error"), (true, "explains")] {
    for entry in rival.disputed {
      if rival.explains(entry.verdict) != is_explained { continue }
      text.add("  {verb}: ")
      add_citation(edit text, records, entry)
      text.add("\n")
    }
  }

  stance = if rival.permits_move { "permits" } else { "forbids" }
  text.add("  Unlike the likeliest reading, it {stance} {rival.diagram.move.notation()} here:\n")
  add_diagram(edit text, rival.diagram.position)
  text
}

fn add_diagram(edit text: Text, position: Board) {
  for down, row in position.rows() {
    rank = "{position.shape.height - down}"
    text.add("{rank.pad_start(6)}  {row.char_list().map(symbol => "{symbol}").join(" ")}\n")
  }

  files = List.filled_by(position.shape.width, file => "{Char('a' + u8(file))}")
  text.add("        {files.join(" ")}\n")
}

fn overview(records: Records, misses: [Entry]) -> Text {
  moves = counted(records.move_count, "move")
  games = counted(records.game_count, "game")
  "{moves} in {games}, with {counted(misses.size, "error")}"
}

const errors_per_piece = 1024

// Returns the opening text, and then the list of errors.
fn with_errors(take opening: Text, records: Records, misses: [Entry]) -> List<Text> {
  if misses.is_empty() { return [opening] }
  var game_count = 1
  for at in 1..misses.size { game_count += Int(misses[at].game != misses[at - 1].game) }
  games = counted(game_count, "game")
  opening.add(
    "\nErrors, in {games}. One slip can spoil later moves, so start with a game's first.\n"
  )
  var pieces: List<Text> = [opening]
  pieces.append(
    parallel.map(misses.chunks(errors_per_piece).list(), few => list_errors(records, few))
  )
  pieces
}

fn list_errors(records: Records, misses: [Entry]) -> Text {
  var text = ""
  text.reserve(misses.size * 76)  // That's a little more than a typical line.
  for at, miss in misses {
    if misses.get(at + 8) is some(later) {
      records.volumes[later.volume].words.prefetch(later.word)
    }

    text.add("  ")
    add_citation(edit text, records, miss)
    if miss.verdict.fault is some(fault) {
      text.add(": {fault.message}\n")
    } else {
      kind = miss.verdict.kind else panic("a sound move has a piece")
      text.add(": no rule for {board.letter(kind)} permits it\n")
    }
  }

  text
}

fn add_citation(edit text: Text, records: Records, entry: Entry) {
  line = records.line_of(entry.volume, entry.game)
  text.add("game {entry.game + 1} (line {line}), move {entry.move + 1}, ")
  records.move_at(entry.volume, entry.word).add_notation(edit text)
}

fn counted(count: Int, noun: Str) -> Text {
  "{count.with_commas()} {noun}{if count == 1 { "" } else { "s" }}"
}
