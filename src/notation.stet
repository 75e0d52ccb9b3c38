// Reads one position or one move.
import ./board { Board, Coordinate, Kind, Length, Move, Piece, Shape, Square, max_side }

const digits = ascii_set("0123456789")

// Reads ranks from the top down, with a slash between them, as in k2/.p./2K. A period is an empty
// square, and a number is that many. Returns none unless they make a rectangle that has names for
// all of its squares.
pub fn parse_board(text: [u8]) -> Board? {
  claim never panics

  var rows = List<List<Piece?>>()
  for row in text.split('/') {
    if rows.size == max_side { return none }
    rows.push(try parse_row(row))
  }

  first = try rows.first()
  if rows.any(row => row.size != first.size) { return none }
  shape = Shape { width: try Length.of(first.size), height: try Length.of(rows.size) }
  var position = Board.empty(shape)
  for down, row in rows {
    for file, piece in row {
      position.put(Square { file: u8(file), rank: u8(rows.size - 1 - down) }, piece)
    }
  }

  position
}

fn parse_row(text: [u8]) -> List<Piece?>? {
  var row = List<Piece?>(), at = 0
  while at < text.size {
    end = text.skip(at, digits)
    if end > at {
      row.grow_by(try Length.of(try text[at..end].parse_digits(10)), none)
      at = end
    } else {
      if text[at] == '.' { row.push(none) } else { row.push(try Piece.of_letter(text[at])) }
      at += 1
    }

    if row.size > max_side { return none }
  }

  row
}

// Something that's written in a text, and where it ends.
pub spec data WrittenMove { move: Move, end: Int }
pub spec data WrittenSquare { square: Square, end: Int }
spec data WrittenVictims { squares: List<Square>, end: Int }

// The plain definition of the move that's written here.
pub spec fn move_at(text: [u8], at: Int) -> WrittenMove? {
  opaque

  claim if result is some(found) {
    0 <= at < found.end <= text.size and is_solid(text, at, found.end)
  }

  from = try square_at(text, at)
  separator = try text.get(from.end)
  if separator != '-' and separator != 'x' { return none }
  to = try square_at(text, from.end + 1)
  taken = try victims_at(text, to.end)
  if taken.squares.size > 1 << 48 { return none }
  move = Move {
    from: from.square,
    to: to.square,
    is_marked_capture: separator == 'x',
    taken: taken.squares,
  }

  if text.get(taken.end) != '=' { return WrittenMove { move, end: taken.end } }
  piece = try Piece.of_letter(try text.get(taken.end + 1))
  WrittenMove { move: Move { ..move, promotion: piece.kind }, end: taken.end + 2 }
}

// It's a letter, and then a number from 1 to 26.
pub spec fn square_at(text: [u8], at: Int) -> WrittenSquare? {
  claim if result is some(found) {
    0 <= at < found.end <= text.size and is_solid(text, at, found.end)
  }

  (letter, first) = (try text.get(at), try text.get(at + 1))
  if not ('a' <= letter <= 'z' and '1' <= first <= '9') { return none }
  (number, end) = if text.get(at + 2) is some(second) and second.is_digit() {
    (10 * (first - '0') + (second - '0'), at + 3)
  } else {
    (first - '0', at + 2)
  }

  if number > 26 { return none }
  WrittenSquare { square: Square { file: u8(letter - 'a'), rank: u8(number - 1) }, end }
}

spec fn victims_at(text: [u8], at: Int) -> WrittenVictims? {
  decreases text.size - at
  claim if result is some(found) {
    at <= found.end <= max(at, text.size) and is_solid(text, at, found.end)
  }

  if text.get(at) != 'x' { return WrittenVictims { squares: [], end: at } }
  first = try square_at(text, at + 1)
  others = try victims_at(text, first.end)
  WrittenVictims { squares: [first.square] + others.squares, end: others.end }
}

// Says whether these bytes are all part of one word.
pub spec fn is_solid(text: [u8], start: Int, end: Int) -> Bool {
  every at in start..end {
    text.get(at) is some(byte) and not byte.is_space() and byte != '#'
  }
}

// Reads a move such as e2-e4, e4xd5, c3-e5xd4 or a7-a8=Q. It overwrites `move` with the one that
// starts here, and returns where it ends.
pub inline fn read_move(text: [u8], start: Size, edit move: Move) -> Size? {
  claim never panics
  claim if result is some(end) {
    move_at(text, start) == WrittenMove { move, end }
  } else {
    move_at(text, start) is none
  }

  var at = start
  move.from = try parse_square(text, edit at)
  separator = try text.get(at)
  if separator != '-' and separator != 'x' { return none }
  move.is_marked_capture = separator == 'x'
  at += 1
  move.to = try parse_square(text, edit at)

  move.taken.clear()
  spec first = at
  while text.get(at) == 'x' {
    invariant if victims_at(text, at) is some(others) {
      victims_at(text, first)
        == WrittenVictims { squares: move.taken + others.squares, end: others.end }
    } else {
      victims_at(text, first) is none
    }

    at += 1
    move.taken.push(try parse_square(text, edit at))
  }

  move.promotion = none
  if text.get(at) == '=' {
    move.promotion = (try Piece.of_letter(try text.get(at + 1))).kind
    at += 2
  }

  at
}

inline fn parse_square(text: [u8], edit at: Size) -> Square? {
  claim if result is some(square) {
    square_at(text, old at) == WrittenSquare { square, end: at }
  } else {
    square_at(text, old at) is none
  }

  file = try Coordinate.of(Int(try text.get(at)) - 'a')
  var number = Int(try text.get(at + 1)) - '0'
  if not (1 <= number <= 9) { return none }
  at += 2
  if text.get(at) is some(digit) and digit.is_digit() {
    number = 10 * number + digit - '0'
    at += 1
  }

  Square { file, rank: try Coordinate.of(number - 1) }
}
