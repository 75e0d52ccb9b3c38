// Reads one position or one move.
import ./board { Board, Coordinate, Kind, Length, Move, Piece, Shape, Square, max_side }

const digits = ascii_set("0123456789")

// Reads ranks from the top down, with a slash between them, as in k2/.p./2K. A period is an empty
// square, and a number is that many. Returns none unless they make a rectangle that has names for
// all of its squares.
pub fn parse_board(text: [u8]) -> Board? {
  claim never panics

  var rows = List<List<Piece?>>()
  for row in text.split('/') {
    if rows.size == max_side { return none }
    rows.push(try parse_row(row))
  }

  first = try rows.first()
  if rows.any(row => row.size != first.size) { return none }
  shape = Shape { width: try Length.of(first.size), height: try Length.of(rows.size) }
  var position = Board.empty(shape)
  for down, row in rows {
    for file, piece in row {
      position.put(Square { file: u8(file), rank: u8(rows.size - 1 - down) }, piece)
    }
  }

  position
}

fn parse_row(text: [u8]) -> List<Piece?>? {
  var row = List<Piece?>(), at = 0
  while at < text.size {
    end = text.skip(at, digits)
    if end > at {
      row.grow_by(try Length.of(try text[at..end].parse_digits(10)), none)
      at = end
    } else {
      if text[at] == '.' { row.push(none) } else { row.push(try Piece.of_letter(text[at])) }
      at += 1
    }

    if row.size > max_side { return none }
  }

  row
}

// Reads a move such as e2-e4, e4xd5, c3-e5xd4 or a7-a8=Q.
pub fn parse_move(text: [u8]) -> Move? {
  claim never panics

  var move = Move.blank()
  if read_move(text, 0, edit move) == text.size { move } else { none }
}

// Overwrites `move` with the one that starts here, and returns where it ends.
pub inline fn read_move(text: [u8], start: Size, edit move: Move) -> Size? {
  claim never panics

  var at = start
  move.from = try parse_square(text, edit at)
  separator = try text.get(at)
  if separator != '-' and separator != 'x' { return none }
  move.is_marked_capture = separator == 'x'
  at += 1
  move.to = try parse_square(text, edit at)

  move.taken.clear()
  while text.get(at) == 'x' {
    at += 1
    move.taken.push(try parse_square(text, edit at))
  }

  move.promotion = none
  if text.get(at) == '=' {
    move.promotion = (try Piece.of_letter(try text.get(at + 1))).kind
    at += 2
  }

  at
}

inline fn parse_square(text: [u8], edit at: Size) -> Square? {
  file = try Coordinate.of(Int(try text.get(at)) - 'a')
  var number = Int(try text.get(at + 1)) - '0'
  if not (1 <= number <= 9) { return none }
  at += 2
  if text.get(at) is some(digit) and digit.is_digit() {
    number = 10 * number + digit - '0'
    at += 1
  }

  Square { file, rank: try Coordinate.of(number - 1) }
}
