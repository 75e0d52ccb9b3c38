import random { Rng }
import ./board { Shape }
import ./records { Game }
import ./helpers { board_of, move_of, parse_move, random_board, random_move, records_of }

test "each game begins from the latest setup" {
  records = records_of("""
    # Three games
    setup k1/1K
    game The first  # It has a title.
    1. b1-b2 a2-a1

    2. b2-a2
    game
      setup\tK1/1k
    game
    a2xb1
    """)
  expect records.shape == Shape { width: 2, height: 2 }
  expect records.move_count == 4
  expect records.games().map(game => game.line) == [3, 7, 9]
  expect records.games().map(game => game.start.rows().join("/")) == ["k./.K", "k./.K", "K./.k"]
  expect records.games()[0].moves == [move_of("b1-b2"), move_of("a2-a1"), move_of("b2-a2")]
}

test "a line that can't be read is named" {
  expect records_of("setup") fails BadLine { line: 1, reason: :bad_setup, .. }
  expect records_of("setup K. K.") fails BadLine { line: 1, reason: :bad_setup, .. }
  expect records_of("setup K.\nsetup K..") fails BadLine { line: 2, reason: :other_shape, .. }
  expect records_of(each("\ngame", "\na1-b1")) fails BadLine { line: 2, reason: :no_setup, .. }
  expect records_of("setup K.\ngame\nsetup .K\na1-b1") fails BadLine { reason: :no_game, .. }
  expect records_of("game a1-b1") fails BadLine { line: 1, reason: :no_setup, .. }
  expect records_of("setup K.\ngame a1-b1") fails BadLine { line: 2, reason: :move_in_title, .. }
  expect records_of("setup K.\ngame\na1-b1 Kb1") fails BadLine {
    line: 3,
    reason: :bad_move,
    word: "Kb1",
  }
}

test "records need a move" {
  expect records_of(each("", "setup K.", "setup K.\ngame\n1.")) fails NoRecords {}
  expect records_of("setup K.\ngame\n1-0") fails NoRecords {}
}

const results: List<Text> = ["1-0", "0-1", "1/2-1/2", "*"]

// Some moves in a comment, so that the lexer's batches reach all that comes before them.
const padding = "\n#" + " a1-b1".repeat(24)

test "a result and its remark change no game" {
  ending = each(results) + each("", "#a1-b1", " ", "\tgame setup 2. 0-1 (a1-b1) ½ # a1-b1")
  text = "setup K.\ngame\na1-b1 END\n\n# a1-b1\ngame 1-0\nEND\nsetup .K\ngame\nb1-a1 2. END"
  expect records_of(text.replace("END", ending) + each("", padding)).games()
    == records_of(text.replace("END", "")).games()
}

test "a result ends its game" {
  word = each("a1-b1", "a1-b1=Q", "2.", "1-0", "resigns", "games")
  rest = each("", " game", "#") + each("", padding)
  expect records_of("setup K.\ngame\n* lost\n # torn\n {word}{rest}") fails BadLine(bad)
    and bad == bad_line(5, :after_result, word)
}

test "a word that's nearly a result is refused as a bad move" {
  word = each("0-0", "1-1", "1-0,", "1/2", "½-½", "**", "1.1-0", "a1-b1*", "1-0\u{b}")
  expect records_of("setup K.\ngame\na1-b1 {word}") fails BadLine(bad)
    and bad == bad_line(3, :bad_move, word)
}

test "a result outside a game is refused" {
  word = each(results)
  expect records_of(word) fails BadLine { line: 1, reason: :no_setup, .. }
  expect records_of("setup K.\n{word}") fails BadLine { line: 2, reason: :no_game, .. }
  expect records_of("setup K.\ngame\n*\nsetup K.\n{word}") fails BadLine { reason: :no_game, .. }
}

// This is the plain version, which reads a line at a time.
fn plain_games(all: [u8]) -> List<Game> {
  var games = List<Game>(), setup: Frozen<Board>? = none, is_in_game = false
  var is_over = false
  for index, whole in all.replace("\r\n", "\n").replace("\r", "\n").lines() {
    line = index + 1
    text = whole.cut('#').0
    keyword = text.words().first() else continue
    if keyword == "setup" {
      squares = text.trim()[keyword.size..].trim()
      start = notation.parse_board(squares) else fail bad_line(line, :bad_setup, squares)
      if setup is some(earlier) and earlier.shape != start.shape {
        fail bad_line(line, :other_shape, squares)
      }

      (setup, is_in_game, is_over) = (Frozen.of(start), false, false)
    } else if keyword == "game" {
      games.push(Game {
        line,
        start: setup else fail bad_line(line, :no_setup, keyword),
        moves: [],
      })

      check_prose(line, text.words().list()[1..], :move_in_title)
      (is_in_game, is_over) = (true, false)
    } else if is_over {
      fail bad_line(line, :after_result, keyword)
    } else if not is_in_game {
      fail bad_line(line, if setup is none { :no_setup } else { :no_game }, keyword)
    } else {
      words = text.words().list()
      for at, word in words {
        if parse_move(word) is some(move) {
          games[games.size - 1].moves.push(move)
        } else if results.any(known => known.bytes == word) {
          check_prose(line, words[at + 1..], :move_in_remark)
          is_over = true
          break
        } else if not (word.strip_suffix(".") is some(n) and n.parse_digits(10) is not none) {
          fail bad_line(line, :bad_move, word)
        }
      }
    }
  }

  games
}

fn check_prose(line: Int, words: [[u8]], if_move: Reason) {
  for at, word in words {
    if parse_move(word) is not none { fail bad_line(line, if_move, word) }
    next = words.get(at + 1) else return
    if word.ends_with("setup") and next.has('/') and notation.parse_board(next) is not none {
      fail bad_line(line, :setup_in_prose, word)
    }
  }
}

fn bad_line(line: Int, reason: Reason, word: [u8]) -> BadLine {
  BadLine { line, reason, word: quote.of(word) }
}

type Outcome = games(List<Game>) | refused(BadLine) | no_moves

fn plain_outcome(text: [u8]) -> Outcome {
  games = plain_games(text) catch bad { return :refused(bad) }
  if games.all(game => game.moves.is_empty()) { :no_moves } else { :games(games) }
}

fn outcome(pieces: [[u8]], volume_words: Size) -> Outcome {
  var parser = Parser.new(volume_words)
  for piece in pieces {
    parser.add_lines(piece) catch bad { return :refused(bad) }
  }

  :games((join([parser.finish()], 4) catch _ { return :no_moves }).games())
}

const gaps: List<Text> = [
  "\n",
  "\r\n",
  "\r",
  "  ",
  "\t",
  "\u{c}",
  "\n\n ",
  " 12. ",
  "#a1-a2 game\n",
  " # \n",
  " # \r",
]

const title_words: List<Text> = [
  "Paris",
  "12.",
  "1-0",
  "(a1-b3)",
  "a1-b3,",
  "A1-B3",
  "a27-a1",
  "a1-b3x",
  "ba1-b3",
  "\u{b}a1-b3",
  "é",
  "game",
  "setup",
]

// It has no moves, and now and then it's longer than one of the lexer's batches.
fn random_title(edit rng: Rng) -> Text {
  var title = ""
  for _ in 0..rng.below(if rng.chance(0.05) { 1200 } else { 6 }) {
    title.add([" ", "  ", "\t", "\u{c}"][rng.below(4)])
    title.add(title_words[rng.below(title_words.size)])
  }

  title + ["", "", "#", "# a1-a2", " #a1-a2 b1-b2"][rng.below(5)]
}

fn random_text(edit rng: Rng) -> List<u8> {
  side = if rng.chance(0.7) { 12 } else { 26 }
  shape = Shape { width: rng.between(1, side), height: rng.between(1, side) }
  positions = List.filled_by(2, _ => random_board(edit rng, shape))
  moves = List.filled_by(30, _ => random_move(edit rng, positions[0]).notation())
    + ["a1xb2", "z26-a1", "a1-a26", "b1xb2xb3=q"]
  var text = ""
  for game in 0..rng.between(1, 12) {
    if game == 0 or rng.chance(0.3) {
      text.add("setup {positions[rng.below(2)].rows().join("/")}{gaps[rng.below(3)]}")
    }

    text.add(["game", " game"][rng.below(2)] + random_title(edit rng))
    text.add(gaps[rng.below(3)])
    for _ in 0..rng.below(if rng.chance(0.1) { 900 } else { 60 }) {
      text.add(moves[rng.below(moves.size)])
      text.add(if rng.chance(0.8) { " " } else { gaps[rng.below(gaps.size)] })
    }

    // A remark may have whatever a title may.
    if rng.chance(0.5) {
      text.add(results[rng.below(results.size)] + random_title(edit rng))
      text.add(["", "\n", "\r # a1-a2"][rng.below(3)])
    }

    text.add(gaps[rng.below(3)])
  }

  text.into_bytes()
}

test "the parser reads what the plain version does, however the text is cut or damaged" (
  seed: u64,
) {
  var rng = random.new(seed)
  var text = random_text(edit rng)
  for _ in 0..4 {
    cut = (text[..rng.below(text.size)].find_last('\n') else -1) + 1
    expect outcome([text[..cut], text[cut..]], rng.below(200)) == plain_outcome(text)
    text[rng.below(text.size)] = rng.choice("\n\r #-x01az=.*\u{b}".bytes) else ' '
  }
}

fn move_count(read: Outcome) -> Int {
  if read is :games(games) { games.sum(game => game.moves.size) } else { 0 }
}

test "a move that's added outside a comment is read, or else its line is refused" (seed: u64) {
  var rng = random.new(seed)
  text = random_text(edit rng)
  before = move_count(outcome([text[..]], 100))
  var line = 1, is_in_comment = false
  for at, byte in text {
    is_line_end = byte == '\r' or (byte == '\n' and text.get(at - 1) != '\r')
    is_gap = is_line_end or (byte != '\n' and byte.is_space())
    if is_gap and not is_in_comment and rng.chance(20.0 / F64(text.size)) {
      move = [" a1-a2", "\tz26xa1", " b1-b2xb3=Q"][rng.below(3)]
      changed = concat([text[..at], move, text[at..]])
      match outcome([changed[..]], 100) {
        :refused(bad) => expect bad.line == line
        read => expect move_count(read) == before + 1
      }
    }

    is_in_comment = byte == '#' or (is_in_comment and not is_line_end)
    line += Int(is_line_end)
  }
}

fn starts_and_moves(games: [Game]) -> List<(Frozen<Board>, List<Move>)> {
  games.map(game => (game.start, game.moves))
}

// A setup that's in a comment or has one rank can't be told from prose.
test "two files that are joined in mid-line have the games of both, or that line is refused" (
  seed: u64,
) {
  var rng = random.new(seed)
  whole = random_text(edit rng)
  second = if rng.chance(0.5) { whole } else { random_text(edit rng) }
  if plain_games(second)[0].start.shape.height == 1 { return }
  for _ in 0..20 {
    first = whole[..rng.below(whole.size) + 1]
    lines = concat([first, "."]).replace("\r\n", "\n").replace("\r", "\n").lines()
    games = plain_games(first) catch _ { continue }
    if lines[lines.size - 1].has('#') { continue }
    joined = concat([first, second])
    read = outcome([joined[..]], 100)
    if read is :refused(bad) {
      expect bad.line == lines.size
    } else {
      apart = games + plain_games(second)
      expect move_count(read) == apart.sum(game => game.moves.size)
      if read is :games(both) { expect starts_and_moves(both) == starts_and_moves(apart) }
    }
  }
}

// Tries every value of each byte of the middle part, and compares with the plain version.
fn try_any_byte(before: Str, middle: Str, after: Str) {
  for at in 0..middle.size {
    for byte in 0..256 {
      var text = concat([before, middle, after])
      text[before.size + at] = u8(byte)
      expect outcome([text[..]], 100) == plain_outcome(text)
    }
  }
}

test "any byte in or near a setup in prose is read as the plain version reads it" {
  opening = "setup 3/3/3\ngame" + each("", "\na1-a2 1-0")
  prose = each(" b2-c3 asetup 2/k1 ", " setup  b2/c2 b2-c3")
  try_any_byte(opening, prose, "\ngame\n" + "a1-a2 ".repeat(24))
}

test "any byte in a title is read as the plain version reads it" {
  try_any_byte("setup 3/3/3\ngame", " b2-c3 a1.", "\n" + "a1-a2 ".repeat(each(1, 24)))
}

test "any byte in a result or its remark is read as the plain version reads it" {
  ending = each("1-0 b2-c3 a1.", "1/2-1/2 a1.", "* a1.\n\n")
  try_any_byte("setup 3/3/3\ngame\na1-a2 ", ending, "\ngame\n" + "a1-a2 ".repeat(each(1, 24)))
}

test "any byte in a move is read as the plain version reads it" {
  opening = "setup 11" + "/11".repeat(10) + "\ngame\n"
  try_any_byte(opening, each("b2-c3 ", "b10xc10 "), "a1-a2 ".repeat(24))
}

test "each move of a game is found again in the text" (seed: u64) {
  var rng = random.new(seed)
  text = random_text(edit rng)
  games = plain_games(text)
  wanted = List.filled_by(games.size, index => index).filter(_ => rng.chance(0.5))
  found = find_moves(text, wanted)
  expect found.size == wanted.size
  for at, sites in found {
    expect sites.map(site => parse_move(text[site.start..site.end]) else panic("not a move"))
      == games[wanted[at]].moves
  }
}
