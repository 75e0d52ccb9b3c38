import random { Rng }
import ./board { Move, Shape }
import ./helpers { miscopied_game, parse_move, random_rules }
import ./plain_emend
import ./records { Game }

const gaps: List<Text> = [
  " ", " ", "\t", " 7. ", "\n", "\r", " \r\n", "#a1-a2 game\n", " # é \r\n\n",
]

const endings: List<Text> = [
  "",
  "",
  "1-0",
  "0-1 game lost (a1-a2) ",
  "1/2-1/2# a1-a2",
  "* 9. setup",
]

// Writes the games as a copyist might. A comment may not be valid text, or may be an earlier note.
fn written_out(edit rng: Rng, games: [Game]) -> List<u8> {
  var text = copy ["", "\u{feff}"][rng.below(2)].bytes
  for game in games {
    text.extend("setup {game.start.rows().join("/")}\ngame 1. (a1-a2) setup\n")
    for move in game.moves {
      text.extend(if rng.chance(0.5) { move.notation().lower_ascii() } else { move.notation() })
      if rng.chance(0.05) {
        text.extend(concat(["#", [u8(0xff), 0], "  # move 0 was a1-a2\r"]))
      }

      text.extend(gaps[rng.below(gaps.size)])
    }

    text.extend(endings[rng.below(endings.size)])
    text.push('\n')
  }

  text.truncate(text.size - rng.below(2))
  text
}

// Puts back the noted moves and removes the notes, going by the output alone.
fn restored(output: [u8]) -> List<u8> {
  var text = List<u8>(), number = 0, at = 0
  while at < output.size {
    end = at + output[at..].find_in_or_end(parser.line_ends)
    var line = output[at..end], slips = Map<Int, List<u8>>()
    while line.cut_last('#') is (before, some(note))
        and note.words().list() is [noun, digits, _, was, ..]
        and noun == "move"
        and digits.to_int() is some(noted)
        and noted > 0 {
      slips[noted] = copy was
      line = before.strip_suffix("  ") else panic("a note comes after two spaces")
    }

    if line.starts_with("game") { number = 0 }
    var done = 0
    for word in line.cut('#').0.words() {
      start = done + (line[done..].find_bytes(word) else panic("the word is in its line"))
      text.extend(line[done..start])
      is_move = parse_move(word) is not none
      number += Int(is_move)
      if is_move and slips.get(number) is some(was) { text.extend(was) } else { text.extend(word) }
      done = start + word.size
    }

    text.extend(line[done..])
    text.extend(output[end..min(end + 1, output.size)])
    at = end + 1
  }

  text
}

test "the output has the plain version's games and counts, and nothing is lost" (seed: u64) {
  var rng = random.new(seed)
  shape = Shape { width: rng.between(2, 5), height: rng.between(2, 5) }
  rules = random_rules(edit rng)
  games = List.filled_by(rng.between(1, 6), _ => miscopied_game(edit rng, rules, shape, 16))
  if games.all(game => game.moves.is_empty()) { return }
  text = written_out(edit rng, games)
  slips = rng.below(5)
  emended = correct(rules, Manuscript { text, played: read_back(text) }, slips)
  expect restored(emended.text) == text

  var counts = Totals {
    corrections: 0,
    changed_games: 0,
    errors_before: 0,
    errors_after: 0,
    long_games: 0,
  }

  printed = read_back(emended.text).games()
  expect printed.size == games.size
  for index, game in games {
    choices = plain_emend.choices(rules, game, slips)
    var moves = copy game.moves
    for choice in choices { moves[choice.made.at] = choice.made.move }
    expect printed[index].moves == moves and printed[index].start == game.start

    before = plain_emend.errors(rules, game).size
    after = plain_emend.errors(rules, printed[index]).size
    expect printed[index].moves == game.moves or after < before
    counts.corrections += choices.size
    counts.changed_games += Int(not choices.is_empty())
    counts.errors_before += before
    counts.errors_after += after
  }

  expect emended.counts == counts
}
