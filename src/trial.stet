// Finds which of a game's moves would be errors if one of them were changed.
//
// A change leaves a few squares different from the game as it stands. A later move that doesn't
// depend on any of those has the same verdict and the same effect, so only the others are replayed.
import ./bitboard
import ./board { Board, Move, Shape, Square }
import ./movement { Stride }
import ./position { Position, kind_of }
import ./rule_set { RuleSet }
import ./sieve { Profile, Sieve }

// Judges moves by one rule set, on one shape of board.
pub type Referee { sieve: Sieve, by_kind: List<List<Profile>> }

pub fn Referee.new(rules: RuleSet, shape: Shape) -> Referee {
  by_kind = rules.by_kind.map(own => own.map(rule => Profile.of_rule(rule)))
  Referee { sieve: Sieve.new(shape), by_kind }
}

pub inline fn Referee.permits(self, position: Position, move: Move) -> Bool {
  mover = position.mover(move)
  if mover == 0 { return false }
  profile = @sieve.profile(position, move)
  @by_kind[kind_of(mover)].any(rule => profile.includes(rule))
}

// A game as it stands. The lists that go by move have one more item, for the game's end.
pub type Course {
  pub readonly moves: [Move],
  pub readonly positions: List<Position>,  // Each is the one before its move.
  pub readonly errors_before: List<Int>,
  pub readonly is_corrected: [Bool],  // These can't be changed again.

  // For each block of 64 moves and each square, this has a bit for each move that depends on it.
  dependents: List<u64>,
  squares: Int,
}

pub fn Course.new(referee: Referee, start: Board, moves: [Move], is_corrected: [Bool]) -> Course {
  squares = start.shape.width * start.shape.height
  var position = Position.of(start), positions: List<Position> = [position]
  var errors_before: List<Int> = [0]
  var dependents = List.filled(moves.size.ceil_div(64) * squares, u64(0))
  positions.reserve_exact(moves.size)
  for at, move in moves {
    each_square_that_matters(start.shape, move, square => {
      dependents[at / 64 * squares + start.shape.index(square)] |= u64(1) << (at % 64)
    })

    errors_before.push(errors_before[at] + Int(not referee.permits(position, move)))
    position.play(move)
    positions.push(position)
  }

  Course { moves, positions, errors_before, is_corrected, dependents, squares }
}

pub fn Course.error_count(self) -> Int { @errors_before[@moves.size] }

pub inline fn Course.is_error(self, at: Size) -> Bool {
  @errors_before[at + 1] > @errors_before[at]
}

// Visits the squares that a move can change. One that's partly off the board changes none.
inline fn each_named_square(shape: Shape, move: Move, visit: fn(Square)) {
  if not shape.has_squares_of(move) { return }
  visit(move.from)
  visit(move.to)
  for victim in move.taken { visit(victim) }
}

// Visits every square that a move's verdict or its effect can depend on: those that it names, those
// that it passes, and those from which a friend would flank its victims.
inline fn each_square_that_matters(shape: Shape, move: Move, visit: fn(Square)) {
  if not shape.has_squares_of(move) { return }
  each_named_square(shape, move, visit)
  bitboard.each_passed_square(shape, move.from, move.to, visit)
  for victim in move.taken {
    if Stride.between(move.to, victim).along(shape, victim, 1) is some(beyond) { visit(beyond) }
  }
}

// What a square holds in a trial, where that isn't what it holds in the game as it stands.
data Difference { square: Int, cell: u8 }

// Tries one change after another, in the same memory.
pub type Trial {
  // These are the moves that the latest change made into errors or out of them, in order.
  pub readonly flipped: List<Size> = [],

  position: Position,
  differences: List<Difference> = [],
}

pub fn Trial.new(shape: Shape) -> Trial { Trial { position: Position { shape } } }

// Returns how many errors the game would have with this move in place of one of its own, or none if
// that's over the limit. It may give up too if correcting a later move instead would leave fewer.
// The rules have to permit the new move.
pub fn Trial.count_errors(
  edit self,
  referee: Referee,
  course: Course,
  changed: Size,
  move: Move,
  limit: Int,
) -> Int? {
  @flipped.clear()
  @differences.clear()
  var gained = 0
  if course.is_error(changed) {
    @flipped.push(changed)
    gained -= 1
  }

  @position.restart(course.positions[changed])
  @position.play(move)
  @compare(move, course.positions[changed + 1])
  @compare(course.moves[changed], course.positions[changed + 1])
  var at = changed
  loop {
    at = @next_affected(course, at + 1)
    if course.errors_before[at] + gained > limit { return none }
    if at == course.moves.size { return course.error_count() + gained }
    if gained >= 0 and @is_outdone(referee, course, at) { return none }

    @position.restart(course.positions[at])
    for difference in @differences { @position.cells[difference.square] = difference.cell }
    is_error = not referee.permits(@position, course.moves[at])
    if is_error != course.is_error(at) {
      @flipped.push(at)
      gained += if is_error { 1 } else { -1 }
    }

    @position.play(course.moves[at])
    @compare(course.moves[at], course.positions[at + 1])
  }
}

// Most trials strand a piece, whose later moves are then errors. Suppose that this move's piece is
// stranded, and nothing else differs. If the move could be corrected to land where the piece is,
// that would lead to the same position without this error.
inline fn Trial.is_outdone(self, referee: Referee, course: Course, at: Size) -> Bool {
  [one, other] = @differences[..] else return false
  (gap, stray) = if one.cell == 0 { (one, other) } else { (other, one) }
  (move, standing) = (course.moves[at], course.positions[at])
  is_stranded = gap.cell == 0
    and gap.square == standing.shape.index(move.from)
    and stray.cell == standing.cells[gap.square]
  is_plain = move.taken.is_empty() and move.promotion is none
  if not is_stranded or not is_plain or course.is_corrected[at] { return false }
  to = standing.shape.square(stray.square)
  to != move.to and referee.permits(standing, Move { ..move, to })
}

// Brings the differences up to date on the squares that a move names.
inline fn Trial.compare(edit self, move: Move, standing: Position) {
  each_named_square(standing.shape, move, named => {
    square = standing.shape.index(named)
    if @differences.find_where(known => known.square == square) is some(stale) {
      _ = @differences.swap_remove(stale)
    }

    cell = @position.cells[square]
    if cell != standing.cells[square] { @differences.push(Difference { square, cell }) }
  })
}

// Returns the first move from here on that depends on a difference, or else the game's end.
inline fn Trial.next_affected(self, course: Course, first: Size) -> Size {
  var at = first
  while at < course.moves.size {
    var bits: u64 = 0
    for difference in @differences {
      bits |= course.dependents[at / 64 * course.squares + difference.square]
    }

    bits >>= at % 64
    if bits != 0 { return at + bits.trailing_zeros() }
    at += 64 - at % 64
  }

  course.moves.size
}
