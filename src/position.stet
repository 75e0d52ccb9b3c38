// A board that's made for replaying games: a byte for each square, and a running hash of which
// squares are occupied.
import random
import ./board { Board, Fault, Kind, Move, Piece, Shape, Side, Square, max_side }
import ./tape

pub const max_squares = max_side * max_side

// A cell is 0 if it's empty, and otherwise a side's bit and a kind.
pub const side_bits: u8 = 0x60
const kind_bits: u8 = 0x1f

pub inline fn side_bit(side: Side) -> u8 {
  if side == :south { 0x20 } else { 0x40 }
}

pub inline fn cell_of(piece: Piece) -> u8 { side_bit(piece.side) | piece.kind }

pub inline fn side_of(cell: u8) -> Side {
  if cell & side_bit(:south) != 0 { :south } else { :north }
}

pub inline fn kind_of(cell: u8) -> Kind { cell & kind_bits }

// The hash is the sum of these over the occupied squares, as in Zobrist hashing.
pub const square_keys: [u64; max_squares] = draw_keys()

fn draw_keys() -> [u64; max_squares] {
  var rng = random.new(1), keys = [u64(0); max_squares]
  for edit key in keys { key = rng.next() }
  keys
}

// Hashes the occupied squares along with the two squares of a move.
pub inline fn turn_key(hash: u64, from: Int, to: Int) -> u64 {
  hash +% 2 *% square_keys[from] +% 4 *% square_keys[to]
}

// Moves a piece to another square, and returns the new hash.
pub inline fn shift(edit cells: [u8; max_squares], hash: u64, from: Int, to: Int) -> u64 {
  arrival = square_keys[to] & (0 -% u64(cells[to] == 0))
  cells[to] = cells[from]
  cells[from] = 0
  hash -% square_keys[from] +% arrival
}

pub data Position { shape: Shape, cells: [u8; max_squares] = [0; max_squares], hash: u64 = 0 }

pub fn Position.of(start: Board) -> Position {
  var position = Position { shape: start.shape }
  for rank in 0..start.shape.height {
    for file in 0..start.shape.width {
      square = Square { file: u8(file), rank: u8(rank) }
      if start.at(square) is some(piece) { position.put(square, cell_of(piece)) }
    }
  }

  position
}

// The square has to be on the board.
pub inline fn Position.at(self, square: Square) -> u8 { @cells[@shape.index(square)] }

pub inline fn Position.put(edit self, square: Square, cell: u8) {
  index = @shape.index(square)
  @hash = @hash +% square_keys[index] *% (u64(cell != 0) -% u64(@cells[index] != 0))
  @cells[index] = cell
}

// Returns the cell that the move starts from, which is empty if it's off the board.
pub inline fn Position.mover(self, move: Move) -> u8 {
  if @shape.has(move.from) { @at(move.from) } else { 0 }
}

pub inline fn Position.key_of(self, move: Move) -> u64 {
  turn_key(@hash, @shape.index(move.from), @shape.index(move.to))
}

// This agrees with Board.fault.
pub inline fn Position.fault(self, move: Move) -> Fault? {
  if not @shape.has_squares_of(move) { return :off_board }
  own = @at(move.from) & side_bits
  if own == 0 { return :no_piece }
  if move.from == move.to { return :stays_put }
  if @at(move.to) & own != 0 { return :on_friend }
  if move.is_marked_capture and @at(move.to) == 0 { return :no_victim }
  for at, square in move.taken {
    if @at(square) & (side_bits ^ own) == 0 or move.taken[..at].has(square) { return :no_victim }
  }

  none
}

// This agrees with Board.play, and returns false if there was nothing to play.
pub inline fn Position.play(edit self, move: Move) -> ignorable Bool {
  if not @shape.has_squares_of(move) or @at(move.from) == 0 { return false }
  mover = @at(move.from)
  for square in move.taken { @put(square, 0) }
  @put(move.from, 0)
  @put(move.to, if move.promotion is some(kind) { (mover & side_bits) | kind } else { mover })
  true
}

// Plays these moves, and visits the key of each that has no fault, and perhaps of some that have.
// `move` is only scratch space.
pub inline fn Position.replay(edit self, words: [u16], edit move: Move, visit: fn(u64)) {
  var at: Size = 0
  while at < words.size {
    var hash = @hash
    while at < words.size and tape.is_short(words[at]) {
      (from, to) = (tape.from_of(words[at]), tape.to_of(words[at]))
      at += 1
      if @cells[from] == 0 { continue }
      visit(turn_key(hash, from, to))
      hash = shift(edit @cells, hash, from, to)
    }

    if at == words.size { return }
    @hash = hash
    at = tape.read_move(words, at, @shape, edit move)
    if @shape.has_squares_of(move) { visit(@key_of(move)) }
    @play(move)
  }
}
