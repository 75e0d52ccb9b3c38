// Prints games that were played at random, to time oldrules on. It shares no code with oldrules.
//
//     stet build bench/play.stet -o tmp/play
//     tmp/play chess 125000 > tmp/chess.txt
//
// A game has 40 to 120 moves, and one move in a thousand is miscopied by one square.
import cli
import io
import random { Rng }

table Game | setup: Str {
  chess    | "rnbqkbnr/pppppppp/8/8/8/8/PPPPPPPP/RNBQKBNR"
  xiangqi  | "rheakaehr/9/1c5c1/p1p1p1p1p/9/9/P1P1P1P1P/1C5C1/9/RHEAKAEHR"
  tablut   | "3sss3/4s4/4S4/s3S3s/ssSSKSSss/s3S3s/4S4/4s4/3sss3"
}

// Prints random games of chess, xiangqi or tablut.
data Options { game: Game, count: Size, seed: Int = 1 }

Options is cli.Cli { game as "GAME", count as "COUNT", seed as "--seed N" }

type Spot = (Int, Int)  // A file and a rank, from 0.

type Field { game: Game, width: Int, height: Int, cells: List<u8> }

const orthogonal: List<Spot> = [(0, 1), (1, 0), (0, -1), (-1, 0)]
const diagonal: List<Spot> = [(1, 1), (1, -1), (-1, -1), (-1, 1)]
const oblique: List<Spot> = [(1, 2), (2, 1), (2, -1), (1, -2), (-1, -2), (-2, -1), (-2, 1), (-1, 2)]

fn Field.new(game: Game) -> Field {
  rows = game.setup.split('/').list()
  var cells = List<u8>()
  for row in reverse rows {
    for byte in row.bytes {
      if byte.is_digit() { cells.grow_by(byte - '0', '.') } else { cells.push(byte) }
    }
  }

  Field { game, width: cells.size / rows.size, height: rows.size, cells }
}

fn Field.has(self, spot: Spot) -> Bool { 0 <= spot.0 < @width and 0 <= spot.1 < @height }

fn Field.at(self, spot: Spot) -> u8 {
  if @has(spot) { @cells[spot.1 * @width + spot.0] } else { ' ' }
}

fn Field.put(edit self, spot: Spot, piece: u8) { @cells[spot.1 * @width + spot.0] = piece }

// The capitals are side 1, which moves up the board, and the small letters are side -1.
fn side_of(piece: u8) -> Int { Int(piece is 'A'..='Z') - Int(piece is 'a'..='z') }

fn shifted(spot: Spot, way: Spot, times: Int = 1) -> Spot {
  (spot.0 + times * way.0, spot.1 + times * way.1)
}

// Visits the squares that the piece on `from` can move to.
fn Field.each_target(self, from: Spot, visit: fn(Spot)) {
  side = side_of(@at(from))
  kind = @at(from).lower_ascii()
  home = if side == 1 { 0 } else { @height - 1 }
  rank = (from.1 - home).abs()
  match (@game, kind) {
    (:chess, 'p') => {
      for steps in 1..=(if rank == 1 { 2 } else { 1 }) {
        to = shifted(from, (0, side), steps)
        if @at(to) != '.' { break }
        visit(to)
      }

      for aside in [-1, 1] {
        to = shifted(from, (aside, side))
        if side_of(@at(to)) == -side { visit(to) }
      }
    }
    (:chess, 'n') => for way in oblique { @walk(from, way, 1, visit) }
    (:chess, 'b') => for way in diagonal { @walk(from, way, 9, visit) }
    (:chess, 'q' | 'k') => for at in 0..4 {
      @walk(from, orthogonal[at], if kind == 'k' { 1 } else { 9 }, visit)
      @walk(from, diagonal[at], if kind == 'k' { 1 } else { 9 }, visit)
    }
    (:xiangqi, 'p') => for way in orthogonal {
      if way.1 == side or (way.1 == 0 and rank >= 5) { @walk(from, way, 1, visit) }
    }
    (:xiangqi, 'h') => for way in oblique {
      if @at(shifted(from, (way.0 / 2, way.1 / 2))) == '.' { @walk(from, way, 1, visit) }
    }
    (:xiangqi, 'e') => for way in diagonal {
      if @at(shifted(from, way)) == '.' and rank + 2 * side * way.1 < 5 {
        @walk(from, (2 * way.0, 2 * way.1), 1, visit)
      }
    }
    (:xiangqi, 'a' | 'k') => for at in 0..4 {
      way = if kind == 'a' { diagonal[at] } else { orthogonal[at] }
      if 3 <= from.0 + way.0 <= 5 and rank + side * way.1 < 3 { @walk(from, way, 1, visit) }
    }
    (:xiangqi, 'c') => for way in orthogonal {
      var to = shifted(from, way)
      while @at(to) == '.' {
        visit(to)
        to = shifted(to, way)
      }

      to = shifted(to, way)
      while @at(to) == '.' { to = shifted(to, way) }
      if side_of(@at(to)) == -side { visit(to) }
    }
    (:tablut, _) => for way in orthogonal {
      @walk(from, way, 9, to => {
        if @at(to) == '.' and (kind == 'k' or to != (4, 4)) { visit(to) }
      })
    }
    else => for way in orthogonal { @walk(from, way, 9, visit) }
  }
}

// Goes one way until it's blocked, and may land on an enemy.
fn Field.walk(self, from: Spot, way: Spot, reach: Int, visit: fn(Spot)) {
  for steps in 1..=reach {
    to = shifted(from, way, steps)
    if not @has(to) or side_of(@at(to)) == side_of(@at(from)) { return }
    visit(to)
    if @at(to) != '.' { return }
  }
}

fn name(spot: Spot) -> Text { "{Char('a' + u8(spot.0))}{spot.1 + 1}" }

// Makes the move, and returns it as the scribe wrote it down.
fn Field.play(edit self, from: Spot, to: Spot, edit rng: Rng) -> Text {
  var written = [from, to]
  if rng.below(1000) == 0 {
    edit slipped = written[rng.below(2)]
    slipped = rng.choice(orthogonal.map(way => shifted(slipped, way)).filter(spot => @has(spot)))
      else panic("every square has a neighbor")
  }

  var piece = @at(from)
  var text = name(written[0]) + (if @at(to) == '.' { "-" } else { "x" }) + name(written[1])
  if @game == :chess and piece.lower_ascii() == 'p' and (to.1 == 0 or to.1 == 7) {
    piece += 'q' - 'p'
    text.add("=Q")
  }

  @put(from, '.')
  @put(to, piece)
  if @game != :tablut { return text }
  for way in orthogonal {
    victim = shifted(to, way)
    is_flanked = side_of(@at(victim)) == -side_of(piece)
      and side_of(@at(shifted(victim, way))) == side_of(piece)
    if is_flanked and @at(victim) != 'K' {
      @put(victim, '.')
      text.add("x{name(victim)}")
    }
  }

  text
}

fn random_game(start: Field, edit rng: Rng) -> Text {
  var field = copy start, text = "game", moves = List<(Spot, Spot)>()
  for turn in 0..rng.between(40, 120) {
    moves.clear()
    for index, piece in field.cells {
      if side_of(piece) != 1 - 2 * (turn % 2) { continue }
      from = (index % field.width, index / field.width)
      field.each_target(from, to => moves.push((from, to)))
    }

    (from, to) = rng.choice(moves) else break
    text.add(if turn % 12 == 0 { "\n" } else { " " })
    text.add(field.play(from, to, edit rng))
  }

  text + "\n"
}

fn main() -> u8 {
  options = cli.read<Options>("play") catch e { return cli.report(e) }
  start = Field.new(options.game)
  var rng = random.new(options.seed)
  io.with_stdout(add => {
    add("setup {options.game.setup}\n")
    for _ in 0..options.count { add(random_game(start, edit rng)) }
  })

  0
}
