// What the tests of several modules share.
import random { Rng }
import ./board { Board, Move, Piece, Shape, Side, Square }
import ./catalog { Rule }
import ./notation
import ./parser { Parser }
import ./records { Game, Heading, Records, Volume }
import ./tape

pub fn board_of(text: Str) -> Board { notation.parse_board(text) else panic("a bad board") }
pub fn move_of(text: Str) -> Move { notation.parse_move(text) else panic("a bad move") }
pub fn rule_of(text: Str) -> Rule { Rule.parse(text) else panic("a bad rule") }

pub fn records_of(text: Str) -> Records {
  var reader = Parser.new(volume_words: 300)
  reader.add_lines(text)
  parser.join([reader.finish()], 4)
}

// A volume has up to three games.
pub fn packed(games: [Game]) -> Records {
  shape = games[0].start.shape
  var volumes = List<Volume>()
  for run in games.chunks_by(game => game.start) {
    for few in run.chunks(3) {
      var headings = List<Heading>(), words = List<u16>()
      for game in few {
        headings.push(Heading { line: game.line, first_word: words.size })
        for move in game.moves { tape.push_move(edit words, shape, move) }
      }

      volumes.push(Volume.new(few[0].start, headings, words))
    }
  }

  Records.new(shape, volumes, 1 + games.size % 5)
}

// Scatters pieces of the kinds A and B, thinly or thickly.
pub fn random_board(edit rng: Rng, shape: Shape) -> Board {
  var position = Board.empty(shape)
  density = 0.1 + 0.6 * rng.float()
  for square in shape.squares() {
    if rng.chance(density) {
      position.put(square, Piece { kind: u8(rng.below(2)), side: Side.all[rng.below(2)] })
    }
  }

  position
}

fn square_near(edit rng: Rng, shape: Shape, square: Square, reach: Int) -> Square {
  shape.offset(square, rng.between(-reach, reach), rng.between(-reach, reach)) else square
}

// Makes up a move with no regard for any rule, but leans toward those that one might permit.
pub fn random_move(edit rng: Rng, position: Board) -> Move {
  shape = position.shape
  squares = shape.squares()
  from = rng.choice(squares.filter(square => position.at(square) is not none)) else squares[0]
  in_line = squares.filter(square => {
    files = Int(square.file) - from.file
    ranks = Int(square.rank) - from.rank
    files == 0 or ranks == 0 or files.abs() == ranks.abs()
  })

  to = if rng.chance(0.5) {
    in_line[rng.below(in_line.size)]
  } else {
    square_near(edit rng, shape, from, 3)
  }

  var taken = List<Square>()
  while rng.chance(0.35) {
    taken.push(square_near(edit rng, shape, if rng.chance(0.7) { to } else { from }, 1))
  }

  Move { from, to, taken }
}

// A few short games on a small board. Some of their moves are sound, and follow no pattern.
pub fn random_records(edit rng: Rng) -> Records {
  shape = Shape { width: rng.between(2, 5), height: rng.between(2, 5) }
  count = rng.between(1, 3)
  random_games(edit rng, shape, count)
}

// Each has up to 12 moves.
pub fn random_games(edit rng: Rng, shape: Shape, count: Int) -> Records {
  games = List.filled_by(count, line => {
    start = random_board(edit rng, shape)
    var position = copy start, moves = List<Move>()
    for _ in 0..rng.between(1, 12) {
      move = random_move(edit rng, position)
      if position.fault(move) is not none and rng.chance(0.95) { continue }
      position.play(move)
      moves.push(move)
    }

    Game { line, start: Frozen.of(start), moves }
  })

  packed(games)
}

// Some hundreds of moves of every sort, on a board that may be large. Games often follow an earlier
// one for a while, and moves are often taken back, so turns are repeated.
pub fn long_records(edit rng: Rng) -> Records {
  (low, high) = [(2, 4), (5, 11), (12, 14)][rng.below(3)]
  shape = Shape { width: rng.between(low, high), height: rng.between(low, high) }
  var games = List<Game>(), start = Frozen.of(random_board(edit rng, shape))
  for line in 0..rng.between(1, 16) {
    if rng.chance(0.2) { start = Frozen.of(random_board(edit rng, shape)) }
    var moves = rng.choice(games)?.moves else [], position: Board = copy start
    moves.truncate(rng.below(30))
    for move in moves { position.play(move) }
    for _ in 0..rng.below(20) {
      var move = random_move(edit rng, position)
      if rng.chance(0.2) and moves.last() is some(last) {
        move = Move { from: last.to, to: last.from }
      }

      move.is_marked_capture = rng.chance(if position.at(move.to) is none { 0.05 } else { 0.7 })
      if rng.chance(0.05) { move.promotion = u8(rng.below(3)) }
      if rng.chance(0.02) { move.to.rank = u8(shape.height) }
      if position.fault(move) is not none and rng.chance(0.7) { continue }
      position.play(move)
      moves.push(move)
    }

    games.push(Game { line, start, moves })
  }

  packed(games)
}

// Lists every move of the records, with the position that it was played in.
pub fn turns_of(played: Records) -> List<(Board, Move)> {
  var turns = List<(Board, Move)>()
  for game in played.games() {
    var position: Board = copy game.start
    for move in game.moves {
      turns.push((position, move))
      position.play(move)
    }
  }

  turns
}
