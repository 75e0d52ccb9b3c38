// What the tests of several modules share.
import random { Rng }
import ./board { Board, Move, Piece, Shape, Side, Square }
import ./catalog { Rule }
import ./notation
import ./parser { Parser }
import ./records { Game, Heading, Records, Volume }
import ./tape

pub fn board_of(text: Str) -> Board { notation.parse_board(text) else panic("a bad board") }
pub fn move_of(text: Str) -> Move { notation.parse_move(text) else panic("a bad move") }
pub fn rule_of(text: Str) -> Rule { Rule.parse(text) else panic("a bad rule") }

pub fn records_of(text: Str) -> Records {
  var reader = Parser.new()
  reader.add_lines(text)
  parser.join([reader.finish()])
}

pub fn packed(games: [Game]) -> Records {
  shape = games[0].start.shape
  var volumes = List<Volume>()
  for game in games {
    if volumes.last()?.start != game.start { volumes.push(Volume { start: game.start }) }
    edit volume = volumes[volumes.size - 1]
    volume.headings.push(Heading { line: game.line, first_word: volume.words.size })
    for move in game.moves { tape.push_move(edit volume.words, shape, move) }
  }

  Records.new(shape, volumes)
}

// Scatters pieces of the kinds A and B, thinly or thickly.
pub fn random_board(edit rng: Rng, shape: Shape) -> Board {
  var position = Board.empty(shape)
  density = 0.1 + 0.6 * rng.float()
  for square in shape.squares() {
    if rng.chance(density) {
      position.put(square, Piece { kind: u8(rng.below(2)), side: Side.all[rng.below(2)] })
    }
  }

  position
}

fn square_near(edit rng: Rng, shape: Shape, square: Square, reach: Int) -> Square {
  shape.offset(square, rng.between(-reach, reach), rng.between(-reach, reach)) else square
}

// Makes up a move with no regard for any rule, but leans toward those that one might permit.
pub fn random_move(edit rng: Rng, position: Board) -> Move {
  shape = position.shape
  squares = shape.squares()
  from = rng.choice(squares.filter(square => position.at(square) is not none)) else squares[0]
  in_line = squares.filter(square => {
    files = Int(square.file) - from.file
    ranks = Int(square.rank) - from.rank
    files == 0 or ranks == 0 or files.abs() == ranks.abs()
  })

  to = if rng.chance(0.5) {
    in_line[rng.below(in_line.size)]
  } else {
    square_near(edit rng, shape, from, 3)
  }

  var taken = List<Square>()
  while rng.chance(0.35) {
    taken.push(square_near(edit rng, shape, if rng.chance(0.7) { to } else { from }, 1))
  }

  Move { from, to, taken }
}

// A few short games on a small board. Some of their moves are sound, and follow no pattern.
pub fn random_records(edit rng: Rng) -> Records {
  shape = Shape { width: rng.between(2, 5), height: rng.between(2, 5) }
  games = List.filled_by(rng.between(1, 3), line => {
    start = random_board(edit rng, shape)
    var position = copy start, moves = List<Move>()
    for _ in 0..rng.between(1, 12) {
      move = random_move(edit rng, position)
      if position.fault(move) is not none and rng.chance(0.95) { continue }
      position.play(move)
      moves.push(move)
    }

    Game { line, start: Frozen.of(start), moves }
  })

  packed(games)
}

// Lists every move of the records, with the position that it was played in.
pub fn turns_of(played: Records) -> List<(Board, Move)> {
  var turns = List<(Board, Move)>()
  for game in played.games() {
    var position: Board = copy game.start
    for move in game.moves {
      turns.push((position, move))
      position.play(move)
    }
  }

  turns
}
