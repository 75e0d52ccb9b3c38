// Puts the findings into words.
import ./audit { Miss }
import ./board
import ./records { Records }

pub fn verdict(records: Records, misses: [Miss], is_accepted: Bool) -> Text {
  var text = if is_accepted { "Accepted" } else { "Rejected" }
  text.add(": {tally(records, misses)}.\n")
  add_errors(edit text, records, misses)
  text
}

fn tally(records: Records, misses: [Miss]) -> Text {
  moves = counted(records.move_count(), "move")
  games = counted(records.games.size, "game")
  "{moves} in {games}, with {counted(misses.size, "error")}"
}

fn add_errors(edit text: Text, records: Records, misses: [Miss]) {
  if misses.is_empty() { return }
  text.add("\nErrors\n")
  for miss in misses { text.add("  {error_line(records, miss)}\n") }
}

fn error_line(records: Records, miss: Miss) -> Text {
  game = records.games[miss.game]
  place = "game {miss.game + 1} (line {game.line}), move {miss.move + 1}"
  "{place}, {game.moves[miss.move].notation()}: {reason(miss)}"
}

fn reason(miss: Miss) -> Text {
  if miss.fault is some(fault) { return fault.message }
  "no rule for {board.letter(miss.kind else panic("a sound move has a piece"))} permits it"
}

fn counted(count: Int, noun: Str) -> Text {
  "{count.with_commas()} {noun}{if count == 1 { "" } else { "s" }}"
}
