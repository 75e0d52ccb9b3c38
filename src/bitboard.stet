// Which squares are occupied, as bitboards, and so what's in a move's way.
//
// A small board fits in 128 bits, and a table has the squares that each move passes. A larger one
// has rotated bitboards: a word for each rank, file and diagonal. So whichever way a piece goes,
// its whole path is a shift and a mask of one word.
part proofs/bitboard

import ./board { Board, Coordinate, Move, Shape, Square, max_side }
import ./movement { Stride, blockers, is_blocked, is_occupied }
import ./position { Position, cells_decode, nowhere }
import ./tape { is_small, max_small_squares }

// All that any gait needs to know about the squares between a move's ends. An oblique move passes
// only its leg.
pub type Path = clear | one_piece_last | one_piece_earlier | crowded

// The plain definition of a move's path.
pub spec fn path_of(plain: Board, from: Square, to: Square) -> Path {
  opaque

  stride = Stride.between(from, to)
  if not stride.is_line() {
    return if is_occupied(plain, stride.leg(plain.shape, from)) { :one_piece_last } else { :clear }
  }

  path_with(
    blockers(plain, from, to, stride.distance() - 1),
    is_blocked(plain, from, to, stride.distance() - 1),
  )
}

pub spec fn path_with(earlier: Int, is_last_occupied: Bool) -> Path {
  if earlier == 0 {
    return if is_last_occupied { :one_piece_last } else { :clear }
  }

  if earlier == 1 and not is_last_occupied { :one_piece_earlier } else { :crowded }
}

// Some of a small board's squares, by their numbers.
pub data Bitboard { low: u64 = 0, high: u64 = 0 }

pub spec fn Bitboard.has(self, square: Int) -> Bool {
  if square < 64 {
    square >= 0 and (@low >> square) & 1 == 1
  } else {
    square < 128 and (@high >> (square - 64)) & 1 == 1
  }
}

// Says whether these are just the occupied squares of a small board.
pub spec fn Bitboard.shows(self, position: Position) -> Bool {
  every index in 0..position.shape.width * position.shape.height {
    @has(index) == (position.cells[index] != 0)
  }
}

const lone_squares: [Bitboard; max_small_squares] = list_lone_squares()

fn list_lone_squares() -> [Bitboard; max_small_squares] {
  claim every square in 0..max_small_squares { result[square] == lone(square) }

  var all = [Bitboard {}; max_small_squares]
  for at in 0..64 {
    all[at].low = u64(1) << at
    all[64 + at].high = u64(1) << at
  }

  all
}

pub inline fn Bitboard.plus(self, square: Int) -> Bitboard {
  claim result == Bitboard { low: @low | lone(square).low, high: @high | lone(square).high }
  claim every other in 0..128 { result.has(other) == (other == square or @has(other)) }

  Bitboard { low: @low | lone_squares[square].low, high: @high | lone_squares[square].high }
}

pub inline fn Bitboard.minus(self, square: Int) -> Bitboard {
  claim result == Bitboard { low: @low & ~lone(square).low, high: @high & ~lone(square).high }
  claim every other in 0..128 { result.has(other) == (other != square and @has(other)) }

  Bitboard { low: @low & ~lone_squares[square].low, high: @high & ~lone_squares[square].high }
}

pub inline fn Bitboard.common(self, other: Bitboard) -> Bitboard {
  Bitboard { low: @low & other.low, high: @high & other.high }
}

pub inline fn Bitboard.is_empty(self) -> Bool { @low | @high == 0 }

// The last square that a move on a small board passes, and those before it. If it passes none, the
// last is a cell that's past the end of the board.
pub data Way { earlier: Bitboard = Bitboard {}, last: u8 = nowhere }

// The plain definition of a way.
pub spec fn way_of(shape: Shape, from: Square, to: Square) -> Way {
  opaque

  stride = Stride.between(from, to)
  if not stride.is_line() {
    return Way { last: number_of(shape, stride.leg(shape, from)) }
  }

  way_before(shape, from, to, stride.distance())
}

pub fn Way.between(shape: Shape, from: Square, to: Square) -> Way {
  claim if is_small(shape) { result == way_of(shape, from, to) }

  proof board.squares_are_numbered(shape)
  stride = Stride.between(from, to)
  if not stride.is_line() {
    leg = stride.leg(shape, from) else panic("a leg is between two squares")
    return Way { last: u8(shape.index(leg)) }
  }

  var way = Way {}
  for steps in 1..stride.distance() {
    invariant if is_small(shape) { way == way_before(shape, from, to, steps) }

    square = stride.along(shape, from, steps) else panic("a path is between two squares")
    if way.last != nowhere { way.earlier = way.earlier.plus(way.last) }
    way.last = u8(shape.index(square))
  }

  way
}

pub spec fn Way.path_in(self, occupied: Bitboard, position: Position) -> Path {
  path_with(@earlier.common(occupied).count(), position.cells[@last] != 0)
}

// A leap's leg is often occupied, so this takes no branch on the last square.
pub inline fn Way.path(self, occupied: Bitboard, position: Position) -> Path {
  claim result == @path_in(occupied, position)

  earlier = @earlier.common(occupied)
  is_last_occupied = position.cells[@last] != 0
  if earlier.is_empty() {
    return if is_last_occupied { :one_piece_last } else { :clear }
  }

  count = earlier.low.count_ones() + earlier.high.count_ones() + Int(is_last_occupied)
  if count == 1 { :one_piece_earlier } else { :crowded }
}

pub inline fn each_passed_square(shape: Shape, from: Square, to: Square, visit: fn(Square)) {
  stride = Stride.between(from, to)
  if not stride.is_line() {
    visit(stride.leg(shape, from) else panic("a leg is between two squares"))
    return
  }

  for steps in 1..stride.distance() {
    visit(stride.along(shape, from, steps) else panic("a path is between two squares"))
  }
}

// Finds a path a square at a time, for a position that isn't worth setting up bitboards for.
pub fn walk(position: Position, from: Square, to: Square) -> Path {
  var count = 0, is_last_occupied = false
  each_passed_square(position.shape, from, to, square => {
    is_last_occupied = position.at(square) != 0
    count += Int(is_last_occupied)
  })

  match count {
    0 => :clear
    1 => if is_last_occupied { :one_piece_last } else { :one_piece_earlier }
    else => :crowded
  }
}

// Only the form that suits the board's size is filled in.
pub type Occupancy { pub small: Bitboard = Bitboard {}, large: Rotated = Rotated {} }

// Says whether the bitboards have just the position's occupied squares.
pub spec fn Occupancy.shows(self, position: Position) -> Bool {
  every square: Square {
    if position.shape.has(square) { @marks(position.shape, square, position.at(square) != 0) }
  }
}

spec fn Occupancy.marks(self, shape: Shape, square: Square, is_set: Bool) -> Bool {
  if is_small(shape) {
    @small.has(shape.index(square)) == is_set
  } else {
    @large.marks(square, is_set)
  }
}

pub fn Occupancy.empty() -> Occupancy { Occupancy {} }

pub fn Occupancy.of(position: Position) -> Occupancy {
  claim result.shows(position)

  var occupied = Occupancy {}
  for index in 0..position.shape.width * position.shape.height {
    invariant every square: Square {
      if position.shape.has(square) {
        occupied.marks(
          position.shape,
          square,
          position.shape.index(square) < index and position.at(square) != 0,
        )
      }
    }

    if position.cells[index] != 0 { occupied.refresh(position, position.shape.square(index)) }
  }

  occupied
}

pub inline fn Occupancy.restart(edit self, start: Occupancy, shape: Shape) {
  claim every position: Position {
    if position.shape == shape and start.shows(position) { @shows(position) }
  }

  if is_small(shape) { @small = start.small } else { @large = start.large }
}

// Catches up with a position in which the move has just been played.
pub inline fn Occupancy.follow(edit self, position: Position, move: Move) {
  proved require position.shape.has_squares_of(move)
  claim every before: Position {
    if (old self).shows(before) and position.differs_only_by(before, move) { @shows(position) }
  }

  @refresh(position, move.from)
  @refresh(position, move.to)
  for at, square in move.taken {
    invariant every other: Square {
      if position.shape.has(other) {
        is_fresh = other == move.from or other == move.to or move.taken[..at].has(other)
        if is_fresh or (old self).marks(position.shape, other, position.at(other) != 0) {
          @marks(position.shape, other, position.at(other) != 0)
        }
      }
    }

    @refresh(position, square)
  }
}

inline fn Occupancy.refresh(edit self, position: Position, square: Square) {
  proved require position.shape.has(square)
  claim @marks(position.shape, square, position.at(square) != 0)
  claim every other: Square {
    every is_set: Bool {
      if position.shape.has(other)
          and other != square
          and (old self).marks(position.shape, other, is_set) {
        @marks(position.shape, other, is_set)
      }
    }
  }

  index = position.shape.index(square)
  has_piece = position.cells[index] != 0
  if is_small(position.shape) {
    @small = if has_piece { @small.plus(index) } else { @small.minus(index) }
  } else {
    @large.set(square, has_piece)
  }
}

// The squares have to differ. `way` is only used on a small board.
pub inline fn Occupancy.path(self, position: Position, from: Square, to: Square, way: Way) -> Path {
  claim every plain: Board {
    if position.shows(plain)
        and @shows(position)
        and plain.shape.has(from)
        and plain.shape.has(to)
        and (not is_small(plain.shape) or way == way_of(plain.shape, from, to)) {
      result == path_of(plain, from, to)
    }
  }

  if not is_small(position.shape) { return @large.path(position.shape, from, to) }
  proof small_occupancy(self, position)
  prove every plain: Board {
    if position.shows(plain)
        and @shows(position)
        and plain.shape.has(from)
        and plain.shape.has(to) {
      way_of(plain.shape, from, to).path_in(@small, position) == path_of(plain, from, to)
    }
  } by {
    way_gives_path(plain, position, @small, from, to)
  }

  way.path(@small, position)
}

const diagonal_count = 2 * max_side - 1

// A square is bit `rank` in its file's word, and bit `file` in the other three.
type Rotated {
  ranks: [u32; max_side] = [0; max_side],
  files: [u32; max_side] = [0; max_side],
  rising: [u32; diagonal_count] = [0; diagonal_count],
  falling: [u32; diagonal_count] = [0; diagonal_count],
}

inline fn Rotated.set(edit self, square: Square, has_piece: Bool) {
  claim @marks(square, has_piece)
  claim every other: Square {
    every is_set: Bool {
      if other != square and (old self).marks(other, is_set) { @marks(other, is_set) }
    }
  }

  set_bit(edit @ranks[square.rank], square.file, has_piece)
  set_bit(edit @files[square.file], square.rank, has_piece)
  set_bit(edit @rising[rising_index(square)], square.file, has_piece)
  set_bit(edit @falling[square.file + square.rank], square.file, has_piece)
}

inline fn rising_index(square: Square) -> Int { Int(square.file) - square.rank + max_side - 1 }

inline fn set_bit(edit word: u32, at: Coordinate, is_set: Bool) {
  claim every i in 0..32 {
    has_bit(word, i) == if i == at { is_set } else { has_bit(old word, i) }
  } by bits

  word = (word & ~(u32(1) << at)) | (u32(is_set) << at)
}

inline fn Rotated.path(self, shape: Shape, from: Square, to: Square) -> Path {
  claim every plain: Board {
    if plain.shape == shape and @shows(plain) and shape.has(from) and shape.has(to) {
      result == path_of(plain, from, to)
    }
  }

  prove every plain: Board {
    if plain.shape == shape
        and @shows(plain)
        and shape.has(from)
        and shape.has(to)
        and from != to
        and Stride.between(from, to).is_line() {
      @path_in_line(from, to) == path_of(plain, from, to)
    }
  } by {
    line_gives_path(self, plain, from, to)
  }

  if from.file == to.file { return path_along(@files[from.file], from.rank, to.rank) }
  line = if from.rank == to.rank {
    @ranks[from.rank]
  } else if rising_index(from) == rising_index(to) {
    @rising[rising_index(from)]
  } else if from.file + from.rank == to.file + to.rank {
    @falling[from.file + from.rank]
  } else {
    leg = Stride.between(from, to).leg(shape, from) else panic("a leg is between two squares")
    return if (@ranks[leg.rank] >> leg.file) & 1 == 1 { :one_piece_last } else { :clear }
  }

  path_along(line, from.file, to.file)
}

inline fn path_along(line: u32, from: Coordinate, to: Coordinate) -> Path {
  require from != to
  claim result == path_of_bits(line, from, to)

  passed = between(line, from, to)
  last = if from < to { to - 1 } else { to + 1 }
  prove (passed == 0) == every i in 0..32 { not has_bit(passed, i) } by bits
  prove (passed == u32(1) << last) == every i in 0..32 { has_bit(passed, i) == (i == last) } by bits
  prove if passed != 0 {
    (passed & (passed - 1) == 0) == every j in 0..32 {
      every i in 0..32 { not (i < j and has_bit(passed, i) and has_bit(passed, j)) }
    }
  } by bits

  if passed == 0 { return :clear }
  if passed == u32(1) << last { return :one_piece_last }
  if passed & (passed - 1) == 0 { :one_piece_earlier } else { :crowded }
}

// Keeps the bits that are strictly between two others.
inline fn between(line: u32, from: Coordinate, to: Coordinate) -> u32 {
  require from != to
  claim every i in 0..32 {
    has_bit(result, i) == (has_bit(line, i) and (from < i < to or to < i < from))
  } by bits

  line & ((u32(1) << max(from, to)) - (u32(2) << min(from, to)))
}

spec fn has_bit(word: u32, at: Int) -> Bool { 0 <= at < 32 and (word >> at) & 1 == 1 }
