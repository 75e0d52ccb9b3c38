// Positions and moves, with no knowledge of how any piece moves.

// Files are named by the letters a to z, and so are the kinds of piece.
pub const max_side = 26
pub const kind_count = 26

pub type Coordinate = u8 where it < max_side
pub type Length = Int where 1 <= it <= max_side
pub type Kind = u8 where it < kind_count

// The south side's pieces are written in capitals, and its forward is toward the higher ranks. The
// north side sees the board turned half way round.
pub type Side = south | north

pub data Piece { kind: Kind, side: Side }
pub data Square { file: Coordinate, rank: Coordinate }
pub data Shape { width: Length, height: Length }

// A move as it was written down, which may be nonsense.
pub data Move {
  from: Square,
  to: Square,
  is_marked_capture: Bool = false,  // It was written as e4xd5, and not as e4-d5.
  taken: List<Square> = [],         // These are captured besides any piece that it lands on.
  promotion: Kind? = none,
}

// Why a move can't have been played, whatever the rules were.
pub table Fault | message: Str {
  off_board     | "it names a square that's off the board"
  no_piece      | "there's no piece to move"
  stays_put     | "it goes nowhere"
  on_friend     | "it lands on a piece of its own side"
  no_victim     | "there's no enemy to capture"
}

pub type Board { pub readonly shape: Shape, cells: List<Piece?> }
  where cells.size == shape.width * shape.height

pub fn letter(kind: Kind) -> Char { Char('A' + kind) }

pub fn Piece.of_letter(byte: u8) -> Piece? {
  match byte {
    'A'..='Z' => Piece { kind: byte - 'A', side: :south }
    'a'..='z' => Piece { kind: byte - 'a', side: :north }
    else => none
  }
}

pub fn Piece.letter(self) -> Char {
  if @side == :south { letter(@kind) } else { letter(@kind).lower_ascii() }
}

pub fn Square.name(self) -> Text {
  var text = ""
  @add_name(edit text)
  text
}

inline fn Square.add_name(self, edit text: Text) {
  text.push('a' + @file)
  if @rank >= 9 { text.push('0' + (@rank + 1) / 10) }
  text.push('0' + (@rank + 1) % 10)
}

// Returns a move for others to be read into, which saves an allocation for each.
pub fn Move.blank() -> Move {
  corner = Square { file: 0, rank: 0 }
  Move { from: corner, to: corner }
}

pub fn Move.notation(self) -> Text {
  var text = ""
  @add_notation(edit text)
  text
}

pub fn Move.add_notation(self, edit text: Text) {
  @from.add_name(edit text)
  text.push(if @is_marked_capture { 'x' } else { '-' })
  @to.add_name(edit text)
  for square in @taken {
    text.push('x')
    square.add_name(edit text)
  }

  if @promotion is some(kind) { text.add("={letter(kind)}") }
}

pub fn Shape.has(self, square: Square) -> Bool { square.file < @width and square.rank < @height }

pub fn Shape.has_squares_of(self, move: Move) -> Bool {
  @has(move.from) and @has(move.to) and move.taken.all(square => @has(square))
}

// Returns the square that's so many files and ranks away, or none if it's off the board.
pub fn Shape.offset(self, square: Square, files: Int, ranks: Int) -> Square? {
  file = square.file + files
  rank = square.rank + ranks
  if not (0 <= file < @width and 0 <= rank < @height) { return none }
  Square { file: u8(file), rank: u8(rank) }
}

pub fn Shape.squares(self) -> List<Square> {
  List.filled_by(@width * @height, index => @square(index))
}

// Squares are numbered from a1, along each rank in turn.
pub fn Shape.index(self, square: Square) -> Int { square.rank * @width + square.file }

pub fn Shape.square(self, index: Int) -> Square {
  Square { file: u8(index % @width), rank: u8(index / @width) }
}

// Each square has a number of its own.
pub proof fn squares_are_numbered(shape: Shape) {
  claim every square: Square {
    if shape.has(square) {
      0 <= shape.index(square) < shape.width * shape.height
        and shape.square(shape.index(square)) == square
    }
  }

  claim every index in 0..shape.width * shape.height {
    shape.has(shape.square(index)) and shape.index(shape.square(index)) == index
  }
}

pub fn Board.empty(shape: Shape) -> Board {
  Board { shape, cells: List<Piece?>.filled(shape.width * shape.height, none) }
}

// A square that's off the board has no piece.
pub fn Board.at(self, square: Square) -> Piece? {
  if @shape.has(square) { @cells[@shape.index(square)] } else { none }
}

pub fn Board.put(edit self, square: Square, piece: Piece?) {
  require @shape.has(square)

  @cells[@shape.index(square)] = piece
}

pub fn Board.has_friend(self, square: Square, side: Side) -> Bool {
  @at(square) is some(piece) and piece.side == side
}

pub fn Board.has_enemy(self, square: Square, side: Side) -> Bool {
  @at(square) is some(piece) and piece.side != side
}

// Each victim is an enemy, and none is named twice.
pub spec fn Board.has_victims(self, taken: [Square], side: Side) -> Bool {
  every at, square in taken { @has_enemy(square, side) and not taken[..at].has(square) }
}

pub spec fn Board.fault_in(self, move: Move) -> Fault? {
  if not @shape.has_squares_of(move) { return :off_board }
  mover = @at(move.from) else return :no_piece
  if move.from == move.to { return :stays_put }
  if @has_friend(move.to, mover.side) { return :on_friend }
  if move.is_marked_capture and @at(move.to) is none { return :no_victim }
  if @has_victims(move.taken, mover.side) { none } else { :no_victim }
}

pub fn Board.fault(self, move: Move) -> Fault? {
  claim result == @fault_in(move)

  if not @shape.has_squares_of(move) { return :off_board }
  mover = @at(move.from) else return :no_piece
  if move.from == move.to { return :stays_put }
  if @has_friend(move.to, mover.side) { return :on_friend }
  if move.is_marked_capture and @at(move.to) is none { return :no_victim }
  for at, square in move.taken {
    if not @has_enemy(square, mover.side) or move.taken[..at].has(square) { return :no_victim }
  }

  none
}

// Makes the move as it's written, even if it has a fault, since the fault may lie in an earlier
// move. Nothing changes if there's no piece to move, or a square is off the board.
pub fn Board.play(edit self, move: Move) {
  claim @shape == old @shape
  claim if not @shape.has_squares_of(move) or (old self).at(move.from) is none { self == old self }

  claim if @shape.has_squares_of(move) and (old self).at(move.from) is some(mover) {
    every square: Square {
      @at(square)
        == if square == move.to {
          Piece { kind: move.promotion else mover.kind, side: mover.side }
        } else if square == move.from or move.taken.has(square) {
          none
        } else {
          (old self).at(square)
        }
    }
  }

  if not @shape.has_squares_of(move) { return }
  mover = @at(move.from) else return
  for square in move.taken { @put(square, none) }
  @put(move.from, none)
  @put(move.to, Piece { kind: move.promotion else mover.kind, side: mover.side })
}

pub fn after_move(take position: Board, move: Move) -> Board {
  claim never panics
  claim terminates

  position.play(move)
  position
}

// Returns the ranks from the top down, with a period for each empty square.
pub fn Board.rows(self) -> List<Text> {
  var rows = List<Text>()
  for rank in reverse 0..@shape.height {
    var row = ""
    for file in 0..@shape.width {
      row.push_char(@at(Square { file: u8(file), rank: u8(rank) })?.letter() else '.')
    }

    rows.push(row)
  }

  rows
}
