// Which squares are occupied, as rotated bitboards: a word for each rank, file and diagonal. So
// whichever way a piece goes, its whole path is a shift and a mask of one word.
import ./board { Board, Coordinate, Move, Square, max_side }

const diagonal_count = 2 * max_side - 1

// A square is bit `rank` in its file's word, and bit `file` in the other three.
pub type Occupancy {
  ranks: [u32; max_side] = [0; max_side],
  files: [u32; max_side] = [0; max_side],
  rising: [u32; diagonal_count] = [0; diagonal_count],
  falling: [u32; diagonal_count] = [0; diagonal_count],
}

// All that any gait needs to know about the squares between a move's ends.
pub type Path = clear | one_piece_last | one_piece_earlier | crowded

pub fn Occupancy.empty() -> Occupancy { Occupancy {} }

pub fn Occupancy.of(position: Board) -> Occupancy {
  var occupied = Occupancy.empty()
  for rank in 0..position.shape.height {
    for file in 0..position.shape.width {
      square = Square { file: u8(file), rank: u8(rank) }
      if position.at(square) is not none { occupied.refresh(position, square) }
    }
  }

  occupied
}

// Catches up with a position in which the move has just been played.
pub fn Occupancy.follow(edit self, position: Board, move: Move) {
  @refresh(position, move.from)
  @refresh(position, move.to)
  for square in move.taken { @refresh(position, square) }
}

// Catches up with one square of the position.
pub inline fn Occupancy.refresh(edit self, position: Board, square: Square) {
  is_occupied = position.at(square) is not none
  set_bit(edit @ranks[square.rank], square.file, is_occupied)
  set_bit(edit @files[square.file], square.rank, is_occupied)
  set_bit(edit @rising[rising_index(square)], square.file, is_occupied)
  set_bit(edit @falling[square.file + square.rank], square.file, is_occupied)
}

inline fn rising_index(square: Square) -> Int { Int(square.file) - square.rank + max_side - 1 }

inline fn set_bit(edit word: u32, at: Coordinate, is_set: Bool) {
  word = (word & ~(u32(1) << at)) | (u32(is_set) << at)
}

pub inline fn Occupancy.has(self, square: Square) -> Bool {
  (@ranks[square.rank] >> square.file) & 1 == 1
}

// Hashes the occupied squares along with a move.
pub fn Occupancy.fingerprint(self, move: Move) -> u64 {
  var hash: u64 = 0
  for square in [move.from, move.to] {
    hash = hash << 10 | u64(square.file) << 5 | u64(square.rank)
  }

  for at in 0..max_side by 2 {
    hash = (hash *% 0x9e37_79b9_7f4a_7c15).rotate_left(29)
      ^ (u64(@ranks[at]) << 32 | u64(@ranks[at + 1]))
  }

  hash
}

// Returns none unless the squares are on one line. They have to differ.
pub inline fn Occupancy.path(self, from: Square, to: Square) -> Path? {
  if from.file == to.file { return path_along(@files[from.file], from.rank, to.rank) }
  line = if from.rank == to.rank {
    @ranks[from.rank]
  } else if rising_index(from) == rising_index(to) {
    @rising[rising_index(from)]
  } else if from.file + from.rank == to.file + to.rank {
    @falling[from.file + from.rank]
  } else {
    return none
  }

  path_along(line, from.file, to.file)
}

inline fn path_along(line: u32, from: Coordinate, to: Coordinate) -> Path {
  require from != to

  passed = between(line, from, to)
  last = if from < to { to - 1 } else { to + 1 }
  if passed == 0 { return :clear }
  if passed == u32(1) << last { return :one_piece_last }
  if passed & (passed - 1) == 0 { :one_piece_earlier } else { :crowded }
}

// Keeps the bits that are strictly between two others.
inline fn between(line: u32, from: Coordinate, to: Coordinate) -> u32 {
  require from != to
  claim every i in 0..32 {
    has_bit(result, i) == (has_bit(line, i) and (from < i < to or to < i < from))
  } by bits

  line & ((u32(1) << max(from, to)) - (u32(2) << min(from, to)))
}

spec fn has_bit(word: u32, at: Int) -> Bool { 0 <= at < 32 and (word >> at) & 1 == 1 }
