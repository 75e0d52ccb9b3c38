// What the tests of several modules share.
import random { Rng }
import ./board { Board, Move, Piece, Shape, Side, Square }
import ./catalog { Rule, all_rules }
import ./evidence { Tally }
import ./movement { Style }
import ./notation
import ./parser { Parser }
import ./records { Game, GameStart, Records, Volume }
import ./rule_set { RuleSet }
import ./sieve { Profile }
import ./tape

// The examples were played by a separate program, which shares no code with this one.
pub const chess: Str = embed "../examples/chess.txt"
pub const xiangqi: Str = embed "../examples/xiangqi.txt"
pub const tablut: Str = embed "../examples/tablut.txt"
pub const draughts: Str = embed "../examples/draughts.txt"
pub const dragons: Str = embed "../examples/dragons.txt"

// Returns none unless all of the text is one move.
pub fn parse_move(text: [u8]) -> Move? {
  var move = Move.blank()
  if notation.read_move(text, 0, edit move) == text.size { move } else { none }
}

pub fn board_of(text: Str) -> Board { notation.parse_board(text) else panic("a bad board") }
pub fn move_of(text: Str) -> Move { parse_move(text) else panic("a bad move") }
pub fn rule_of(text: Str) -> Rule { Rule.parse(text) else panic("a bad rule") }

pub fn records_of(text: Str) -> Records {
  var reader = Parser.new(volume_words: 300)
  reader.add_lines(text)
  parser.join([reader.finish()], 4)
}

// Counts the moves that a rule permits, given its own profile.
pub fn count_permitted(tallies: [Tally], rule: Profile) -> Int {
  tallies.sum(tally => if tally.profile.includes(rule) { tally.count } else { 0 })
}

// A volume has up to three games.
pub fn packed(games: [Game]) -> Records {
  shape = games[0].start.shape
  var volumes = List<Volume>()
  for run in games.chunks_by(game => game.start) {
    for few in run.chunks(3) {
      var game_starts = List<GameStart>(), words = List<u16>()
      for game in few {
        game_starts.push(GameStart { line: game.line, first_word: words.size })
        for move in game.moves { tape.push_move(edit words, shape, move) }
      }

      volumes.push(Volume.new(few[0].start, game_starts, words))
    }
  }

  Records.new(shape, volumes, 1 + games.size % 5)
}

// Scatters pieces of the kinds A and B, thinly or thickly.
pub fn random_board(edit rng: Rng, shape: Shape) -> Board {
  var position = Board.empty(shape)
  density = 0.1 + 0.6 * rng.float()
  for square in shape.squares() {
    if rng.chance(density) {
      position.put(square, Piece { kind: u8(rng.below(2)), side: Side.all[rng.below(2)] })
    }
  }

  position
}

fn square_near(edit rng: Rng, shape: Shape, square: Square, reach: Int) -> Square {
  shape.offset(square, rng.between(-reach, reach), rng.between(-reach, reach)) else square
}

// Makes up a move with no regard for any rule, but leans toward those that one might permit.
pub fn random_move(edit rng: Rng, position: Board) -> Move {
  shape = position.shape
  squares = shape.squares()
  from = rng.choice(squares.filter(square => position.at(square) is not none)) else squares[0]
  in_line = squares.filter(square => {
    files = Int(square.file) - from.file
    ranks = Int(square.rank) - from.rank
    files == 0 or ranks == 0 or files.abs() == ranks.abs()
  })

  to = if rng.chance(0.5) {
    in_line[rng.below(in_line.size)]
  } else {
    square_near(edit rng, shape, from, 3)
  }

  var taken = List<Square>()
  while rng.chance(0.35) {
    taken.push(square_near(edit rng, shape, if rng.chance(0.7) { to } else { from }, 1))
  }

  Move { from, to, taken }
}

// A few short games on a small board. Some of their moves are sound, and follow no pattern.
pub fn random_records(edit rng: Rng) -> Records {
  shape = Shape { width: rng.between(2, 5), height: rng.between(2, 5) }
  count = rng.between(1, 3)
  random_games(edit rng, shape, count)
}

// Each has up to 12 moves.
pub fn random_games(edit rng: Rng, shape: Shape, count: Int) -> Records {
  games = List.filled_by(count, line => {
    start = random_board(edit rng, shape)
    var position = copy start, moves = List<Move>()
    for _ in 0..rng.between(1, 12) {
      move = random_move(edit rng, position)
      if position.fault(move) is not none and rng.chance(0.95) { continue }
      position.play(move)
      moves.push(move)
    }

    Game { line, start: Frozen.of(start), moves }
  })

  packed(games)
}

// Some hundreds of moves of every sort, on a board that may be large. Games often follow an earlier
// one for a while, and moves are often taken back, so turns are repeated.
pub fn long_records(edit rng: Rng) -> Records {
  (low, high) = [(2, 4), (5, 11), (12, 14)][rng.below(3)]
  shape = Shape { width: rng.between(low, high), height: rng.between(low, high) }
  var games = List<Game>(), start = Frozen.of(random_board(edit rng, shape))
  for line in 0..rng.between(1, 16) {
    if rng.chance(0.2) { start = Frozen.of(random_board(edit rng, shape)) }
    var moves = rng.choice(games)?.moves else [], position: Board = copy start
    moves.truncate(rng.below(30))
    for move in moves { position.play(move) }
    for _ in 0..rng.below(20) {
      var move = random_move(edit rng, position)
      if rng.chance(0.2) and moves.last() is some(last) {
        move = Move { from: last.to, to: last.from }
      }

      move.is_marked_capture = rng.chance(if position.at(move.to) is none { 0.05 } else { 0.7 })
      if rng.chance(0.05) { move.promotion = u8(rng.below(3)) }
      if rng.chance(0.02) { move.to.rank = u8(shape.height) }
      if position.fault(move) is not none and rng.chance(0.7) { continue }
      position.play(move)
      moves.push(move)
    }

    games.push(Game { line, start, moves })
  }

  packed(games)
}

// Lists every move of the records, with the position that it was played in.
pub fn turns_of(played: Records) -> List<(Board, Move)> {
  var turns = List<(Board, Move)>()
  for game in played.games() {
    var position: Board = copy game.start
    for move in game.moves {
      turns.push((position, move))
      position.play(move)
    }
  }

  turns
}

// Gives the kinds A and B a few rules each. Most have no zone, so that there are moves to play.
pub fn random_rules(edit rng: Rng) -> RuleSet {
  var rules = RuleSet.empty()
  for kind in 0..2 {
    rules.by_kind[kind].push(rule_of("steps orthogonally, never capturing"))
    while rules.by_kind[kind].size < 4 {
      rule = all_rules[rng.below(all_rules.size)]
      is_roomy = rule.zone == :anywhere and rule.heading is :any_line | :orthogonal | :knight
      if is_roomy or rng.chance(0.005) { rules.by_kind[kind].push(rule) }
    }
  }

  rules
}

// Makes up a move that the rules permit, and leans toward one that captures beside its landing.
fn random_legal_move(edit rng: Rng, rules: RuleSet, position: Board) -> Move? {
  var found: Move? = none
  for _ in 0..12 {
    var move = random_move(edit rng, position)
    move.taken.clear()
    side = try position.at(move.from)?.side
    style = Style.all[rng.below(Style.all.size)]
    for _ in 0..2 {
      for square in position.shape.squares() {
        if not position.has_enemy(square, side) or move.taken.has(square) { continue }
        move.taken.push(square)
        if not style.reaches(position, side, move, square) { _ = move.taken.pop() }
      }
    }

    move.is_marked_capture = position.at(move.to) is not none and rng.chance(0.8)
    if rng.chance(0.05) { move.promotion = u8(rng.below(2)) }
    if not rules.explains(position, move) { continue }
    if not move.taken.is_empty() { return move }
    found = move
  }

  found
}

// Gets one part of a move wrong. A square may end up off the board.
fn miscopied(edit rng: Rng, shape: Shape, take move: Move) -> Move {
  wider = Shape { width: min(shape.width + 1, board.max_side), height: shape.height }
  match rng.below(6) {
    0 => move.from = square_near(edit rng, wider, move.from, 1)
    1 => move.is_marked_capture = true
    2 => move.taken.push(rng.choice(move.taken) else square_near(edit rng, wider, move.to, 1))
    3 if move.taken.pop() is some(victim) => if rng.chance(0.5) {
      move.taken.insert(0, square_near(edit rng, wider, victim, 1))
    }
    else => move.to = square_near(edit rng, wider, move.to, 2)
  }

  move
}

// Plays up to so many moves by the rules, and writes a few of them down wrongly.
pub fn miscopied_game(edit rng: Rng, rules: RuleSet, shape: Shape, length: Int) -> Game {
  start = random_board(edit rng, shape)
  var position = copy start, moves = List<Move>()
  for _ in 0..length {
    move = random_legal_move(edit rng, rules, position) else continue
    position.play(move)
    moves.push(move)
  }

  for _ in 0..min(rng.below(6), moves.size) {
    at = rng.below(moves.size)
    moves[at] = miscopied(edit rng, shape, moves[at])
  }

  Game { line: 0, start: Frozen.of(start), moves }
}

// Enough play by one set of rules for a slip to stand out. Some games are there more than once.
pub fn miscopied_records(edit rng: Rng) -> Records {
  rules = random_rules(edit rng)
  shape = Shape { width: rng.between(5, 7), height: rng.between(5, 7) }
  var games = List.filled_by(rng.between(3, 8), _ => miscopied_game(edit rng, rules, shape, 60))
  for _ in 0..rng.below(4) { games.push(copy games[rng.below(games.size)]) }
  packed(games)
}
