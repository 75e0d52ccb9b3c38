// Which squares are occupied, as bitboards, and so what's in a move's way.
//
// A small board fits in 128 bits, and a table has the squares that each move passes. A larger one
// has rotated bitboards: a word for each rank, file and diagonal. So whichever way a piece goes,
// its whole path is a shift and a mask of one word.
import ./board { Coordinate, Move, Shape, Square, max_side }
import ./movement { Stride }
import ./position { Position, nowhere }
import ./tape { is_small, max_small_squares }

// All that any gait needs to know about the squares between a move's ends. An oblique move passes
// only its leg.
pub type Path = clear | one_piece_last | one_piece_earlier | crowded

// Some of a small board's squares, by their numbers.
pub data Bitboard { low: u64 = 0, high: u64 = 0 }

const lone_squares: [Bitboard; max_small_squares] = list_lone_squares()

fn list_lone_squares() -> [Bitboard; max_small_squares] {
  var lone = [Bitboard {}; max_small_squares]
  for at in 0..64 {
    lone[at].low = u64(1) << at
    lone[64 + at].high = u64(1) << at
  }

  lone
}

pub inline fn Bitboard.plus(self, square: Int) -> Bitboard {
  Bitboard { low: @low | lone_squares[square].low, high: @high | lone_squares[square].high }
}

pub inline fn Bitboard.minus(self, square: Int) -> Bitboard {
  Bitboard { low: @low & ~lone_squares[square].low, high: @high & ~lone_squares[square].high }
}

pub inline fn Bitboard.common(self, other: Bitboard) -> Bitboard {
  Bitboard { low: @low & other.low, high: @high & other.high }
}

pub inline fn Bitboard.is_empty(self) -> Bool { @low | @high == 0 }

// The last square that a move on a small board passes, and those before it. If it passes none, the
// last is a cell that's past the end of the board.
pub data Way { earlier: Bitboard = Bitboard {}, last: u8 = nowhere }

pub fn Way.between(shape: Shape, from: Square, to: Square) -> Way {
  var way = Way {}
  each_passed_square(shape, from, to, square => {
    if way.last != nowhere { way.earlier = way.earlier.plus(way.last) }
    way.last = u8(shape.index(square))
  })

  way
}

// A leap's leg is often occupied, so this takes no branch on the last square.
pub inline fn Way.path(self, occupied: Bitboard, position: Position) -> Path {
  blockers = @earlier.common(occupied)
  is_last_occupied = position.cells[@last] != 0
  if blockers.is_empty() {
    return if is_last_occupied { :one_piece_last } else { :clear }
  }

  count = blockers.low.count_ones() + blockers.high.count_ones() + Int(is_last_occupied)
  if count == 1 { :one_piece_earlier } else { :crowded }
}

inline fn each_passed_square(shape: Shape, from: Square, to: Square, visit: fn(Square)) {
  stride = Stride.between(from, to)
  if not stride.is_line() {
    visit(stride.leg(shape, from) else panic("a leg is between two squares"))
    return
  }

  for steps in 1..stride.distance() {
    visit(stride.along(shape, from, steps) else panic("a path is between two squares"))
  }
}

// Finds a path a square at a time, for a position that isn't worth setting up bitboards for.
pub fn walk(position: Position, from: Square, to: Square) -> Path {
  var count = 0, is_last_occupied = false
  each_passed_square(position.shape, from, to, square => {
    is_last_occupied = position.at(square) != 0
    count += Int(is_last_occupied)
  })

  match count {
    0 => :clear
    1 => if is_last_occupied { :one_piece_last } else { :one_piece_earlier }
    else => :crowded
  }
}

// Only the form that suits the board's size is filled in.
pub type Occupancy { pub small: Bitboard = Bitboard {}, large: Rotated = Rotated {} }

pub fn Occupancy.empty() -> Occupancy { Occupancy {} }

pub fn Occupancy.of(position: Position) -> Occupancy {
  var occupied = Occupancy {}
  for index in 0..position.shape.width * position.shape.height {
    if position.cells[index] != 0 { occupied.refresh(position, position.shape.square(index)) }
  }

  occupied
}

pub inline fn Occupancy.restart(edit self, start: Occupancy, shape: Shape) {
  if is_small(shape) { @small = start.small } else { @large = start.large }
}

// Catches up with a position in which the move has just been played.
pub inline fn Occupancy.follow(edit self, position: Position, move: Move) {
  @refresh(position, move.from)
  @refresh(position, move.to)
  for square in move.taken { @refresh(position, square) }
}

inline fn Occupancy.refresh(edit self, position: Position, square: Square) {
  index = position.shape.index(square)
  is_occupied = position.cells[index] != 0
  if is_small(position.shape) {
    @small = if is_occupied { @small.plus(index) } else { @small.minus(index) }
  } else {
    @large.set(square, is_occupied)
  }
}

// The squares have to differ. `way` is only asked for on a small board.
pub inline fn Occupancy.path(
  self,
  position: Position,
  from: Square,
  to: Square,
  way: fn() -> Way,
) -> Path {
  if not is_small(position.shape) { return @large.path(position.shape, from, to) }
  way().path(@small, position)
}

const diagonal_count = 2 * max_side - 1

// A square is bit `rank` in its file's word, and bit `file` in the other three.
type Rotated {
  ranks: [u32; max_side] = [0; max_side],
  files: [u32; max_side] = [0; max_side],
  rising: [u32; diagonal_count] = [0; diagonal_count],
  falling: [u32; diagonal_count] = [0; diagonal_count],
}

inline fn Rotated.set(edit self, square: Square, is_occupied: Bool) {
  set_bit(edit @ranks[square.rank], square.file, is_occupied)
  set_bit(edit @files[square.file], square.rank, is_occupied)
  set_bit(edit @rising[rising_index(square)], square.file, is_occupied)
  set_bit(edit @falling[square.file + square.rank], square.file, is_occupied)
}

inline fn rising_index(square: Square) -> Int { Int(square.file) - square.rank + max_side - 1 }

inline fn set_bit(edit word: u32, at: Coordinate, is_set: Bool) {
  word = (word & ~(u32(1) << at)) | (u32(is_set) << at)
}

inline fn Rotated.path(self, shape: Shape, from: Square, to: Square) -> Path {
  if from.file == to.file { return path_along(@files[from.file], from.rank, to.rank) }
  line = if from.rank == to.rank {
    @ranks[from.rank]
  } else if rising_index(from) == rising_index(to) {
    @rising[rising_index(from)]
  } else if from.file + from.rank == to.file + to.rank {
    @falling[from.file + from.rank]
  } else {
    leg = Stride.between(from, to).leg(shape, from) else panic("a leg is between two squares")
    return if (@ranks[leg.rank] >> leg.file) & 1 == 1 { :one_piece_last } else { :clear }
  }

  path_along(line, from.file, to.file)
}

inline fn path_along(line: u32, from: Coordinate, to: Coordinate) -> Path {
  require from != to

  passed = between(line, from, to)
  last = if from < to { to - 1 } else { to + 1 }
  if passed == 0 { return :clear }
  if passed == u32(1) << last { return :one_piece_last }
  if passed & (passed - 1) == 0 { :one_piece_earlier } else { :crowded }
}

// Keeps the bits that are strictly between two others.
inline fn between(line: u32, from: Coordinate, to: Coordinate) -> u32 {
  require from != to
  claim every i in 0..32 {
    has_bit(result, i) == (has_bit(line, i) and (from < i < to or to < i < from))
  } by bits

  line & ((u32(1) << max(from, to)) - (u32(2) << min(from, to)))
}

spec fn has_bit(word: u32, at: Int) -> Bool { 0 <= at < 32 and (word >> at) & 1 == 1 }
