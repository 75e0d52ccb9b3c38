// A board that's made for replaying games: a byte for each square, and a running hash of which
// squares are occupied.
import random
import ./board { Board, Fault, Kind, Move, Piece, Shape, Side, Square, max_side }
import ./tape

pub const max_squares = max_side * max_side

// This cell is past the end of a small board, and so is always empty there.
pub const nowhere: u8 = 255

// A cell is 0 if it's empty, and otherwise a side's bit and a kind.
pub const side_bits: u8 = 0x60
const kind_bits: u8 = 0x1f

pub inline fn side_bit(side: Side) -> u8 {
  if side == :south { 0x20 } else { 0x40 }
}

pub inline fn cell_of(piece: Piece) -> u8 { side_bit(piece.side) | piece.kind }

pub inline fn side_of(cell: u8) -> Side {
  if cell & side_bit(:south) != 0 { :south } else { :north }
}

pub inline fn kind_of(cell: u8) -> Kind { cell & kind_bits }

// The hash is the sum of these over the occupied squares, as in Zobrist hashing.
pub const square_keys: [u64; max_squares] = draw_keys()

fn draw_keys() -> [u64; max_squares] {
  var rng = random.new(1), keys = [u64(0); max_squares]
  for edit key in keys { key = rng.next() }
  keys
}

// Hashes the occupied squares along with a move, given the keys of its two squares.
pub inline fn turn_key(hash: u64, from_key: u64, to_key: u64) -> u64 {
  hash +% 2 *% from_key +% 4 *% to_key
}

// Returns the hash after a piece has gone from one square to another.
pub inline fn hash_after(hash: u64, from_key: u64, to_key: u64, target: u8) -> u64 {
  lifted = hash -% from_key
  if target == 0 { lifted +% to_key } else { lifted }
}

pub data Position { shape: Shape, cells: [u8; max_squares] = [0; max_squares], hash: u64 = 0 }

pub spec fn cell_for(piece: Piece?) -> u8 {
  if piece is some(found) {
    (if found.side == :south { 0x20 } else { 0x40 }) + found.kind
  } else {
    0
  }
}

// What the bits of a piece's cell say.
pub proof fn cells_decode() {
  claim every piece: Piece {
    cell_for(piece) != 0
      and cell_of(piece) == cell_for(piece)
      and side_of(cell_for(piece)) == piece.side
      and kind_of(cell_for(piece)) == piece.kind
      and cell_for(piece) & side_bits == side_bit(piece.side)
      and side_bits ^ side_bit(piece.side)
        == side_bit(if piece.side == :south { :north } else { :south })
  }

  claim every piece: Piece? {
    every side: Side {
      (cell_for(piece) & side_bit(side) != 0) == (piece?.side == side)
    }
  }
}

// Says whether this has the same pieces as a plain board.
pub spec fn Position.shows(self, plain: Board) -> Bool {
  @is_for(plain.shape) and every square: Square {
    if @shape.has(square) { @at(square) == cell_for(plain.at(square)) }
  }
}

pub fn Position.of(start: Board) -> Position {
  claim result.shows(start)

  var position = Position { shape: start.shape }
  for rank in 0..start.shape.height {
    for file in 0..start.shape.width {
      invariant every other: Square {
        if start.shape.has(other) {
          position.at(other)
            == if other.rank < rank or (other.rank == rank and other.file < file) {
              cell_for(start.at(other))
            } else {
              0
            }
        }
      }

      square = Square { file: u8(file), rank: u8(rank) }
      if start.at(square) is some(piece) { position.put(square, cell_of(piece)) }
    }
  }

  position
}

pub spec fn Position.is_for(self, shape: Shape) -> Bool {
  @shape == shape and (not tape.is_small(shape) or @cells[nowhere] == 0)
}

// The start has to have the same shape.
pub inline fn Position.restart(edit self, start: Position) {
  claim every plain: Board {
    if start.shows(plain) and (old self).is_for(plain.shape) { @shows(plain) }
  }

  @hash = start.hash
  if tape.is_small(@shape) {
    for at in 0..tape.max_small_squares { @cells[at] = start.cells[at] }
  } else {
    @cells = start.cells
  }
}

// The square has to be on the board.
pub inline fn Position.at(self, square: Square) -> u8 { @cells[@shape.index(square)] }

pub inline fn Position.put(edit self, square: Square, cell: u8) {
  claim @shape == old @shape
  claim if @shape.has(square) {
    (not (old self).is_for(@shape) or @is_for(@shape)) and every other: Square {
      if @shape.has(other) {
        @at(other) == if other == square { cell } else { (old self).at(other) }
      }
    }
  }

  index = @shape.index(square)
  @hash = @hash +% square_keys[index] *% (u64(cell != 0) -% u64(@cells[index] != 0))
  @cells[index] = cell
}

// Returns the cell that the move starts from, which is empty if it's off the board.
pub inline fn Position.mover(self, move: Move) -> u8 {
  if @shape.has(move.from) { @at(move.from) } else { 0 }
}

pub inline fn Position.key_of(self, move: Move) -> u64 {
  turn_key(@hash, square_keys[@shape.index(move.from)], square_keys[@shape.index(move.to)])
}

pub inline fn Position.fault(self, move: Move) -> Fault? {
  claim every plain: Board {
    if @shows(plain) { result == plain.fault_in(move) }
  }

  if not @shape.has_squares_of(move) { return :off_board }
  proof cells_decode()
  own = @at(move.from) & side_bits
  if own == 0 { return :no_piece }
  if move.from == move.to { return :stays_put }
  if @at(move.to) & own != 0 { return :on_friend }
  if move.is_marked_capture and @at(move.to) == 0 { return :no_victim }
  for at, square in move.taken {
    if @at(square) & (side_bits ^ own) == 0 or move.taken[..at].has(square) { return :no_victim }
  }

  none
}

// Returns false if there was nothing to play.
pub inline fn Position.play(edit self, move: Move) -> ignorable Bool {
  claim every plain: Board {
    if (old self).shows(plain) { @shows(board.after_move(plain, move)) }
  }

  claim if result { @shape.has_squares_of(move) } else { self == old self }
  claim @differs_only_by(old self, move)

  proof cells_decode()
  if not @shape.has_squares_of(move) or @at(move.from) == 0 { return false }
  mover = @at(move.from)
  for at, square in move.taken {
    invariant @shape == old @shape and (not (old self).is_for(@shape) or @is_for(@shape))
    invariant every other: Square {
      if @shape.has(other) {
        @at(other) == if move.taken[..at].has(other) { 0 } else { (old self).at(other) }
      }
    }

    @put(square, 0)
  }

  @put(move.from, 0)
  @put(move.to, if move.promotion is some(kind) { (mover & side_bits) | kind } else { mover })
  true
}

// Says whether two positions are the same on all squares that the move doesn't name.
pub spec fn Position.differs_only_by(self, other: Position, move: Move) -> Bool {
  @shape == other.shape and every square: Square {
    is_named = square == move.from or square == move.to or move.taken.has(square)
    if @shape.has(square) and not is_named { @at(square) == other.at(square) }
  }
}
