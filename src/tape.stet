// Moves that are packed into 16-bit words, so that long records fit in little memory.
//
// On a board of up to 128 squares, a move from one square to another is one *short* word, which has
// their numbers. Any other move takes several words, which have files and ranks.
//
//     short      0 x fffffff ttttttt    x is set if it's marked as a capture
//     start      1 0 x 000 rrrrr fffff
//     square     1 1 0 000 rrrrr fffff  first where it lands, and then each victim
//     promotion  1 1 1 00000000 kkkkk
import ./board { Move, Shape, Square, max_side }

pub const max_small_squares = 128

pub const marked_short: u16 = 0x4000
const first_start: u16 = 0x8000
const marked_start: u16 = 0x2000
const first_square: u16 = 0xc000
const first_promotion: u16 = 0xe000

pub inline fn is_small(shape: Shape) -> Bool { shape.width * shape.height <= max_small_squares }

pub inline fn is_short(word: u16) -> Bool { word < first_start }

pub inline fn starts_move(word: u16) -> Bool { word < first_square }

// These take a short word apart.
pub inline fn from_of(word: u16) -> Int { Int(word >> 7) & 127 }
pub inline fn is_marked(word: u16) -> Bool { word & marked_short != 0 }
pub inline fn to_of(word: u16) -> Int { Int(word) & 127 }

inline fn packed(square: Square) -> u16 { u16(square.rank) << 5 | square.file }

inline fn unpacked(word: u16) -> Square {
  Square { file: u8(word & 31), rank: u8((word >> 5) & 31) }
}

pub inline fn push_move(edit words: List<u16>, shape: Shape, move: Move) {
  is_plain = move.taken.is_empty() and move.promotion is none and move.from != move.to
  if is_plain and is_small(shape) and shape.has(move.from) and shape.has(move.to) {
    route = u16(shape.index(move.from) << 7 | shape.index(move.to))
    words.push(if move.is_marked_capture { route | marked_short } else { route })
    return
  }

  mark = if move.is_marked_capture { marked_start } else { 0 }
  words.push(first_start | mark | packed(move.from))
  words.push(first_square | packed(move.to))
  for square in move.taken { words.push(first_square | packed(square)) }
  if move.promotion is some(kind) { words.push(first_promotion | kind) }
}

// Overwrites `move` with the one that starts at this word, and returns where the next one starts.
pub inline fn read_move(words: [u16], at: Size, shape: Shape, edit move: Move) -> Size {
  word = words[at]
  move.taken.clear()
  move.promotion = none
  if is_short(word) {
    move.from = shape.square(from_of(word))
    move.to = shape.square(to_of(word))
    move.is_marked_capture = is_marked(word)
    return at + 1
  }

  move.from = unpacked(word)
  move.to = unpacked(words[at + 1])
  move.is_marked_capture = word & marked_start != 0
  var next: Size = at + 2
  while next < words.size and not starts_move(words[next]) {
    if words[next] < first_promotion {
      move.taken.push(unpacked(words[next]))
    } else {
      move.promotion = u8(words[next] & 31)
    }

    next += 1
  }

  next
}

pub fn moves_in(words: [u16], shape: Shape) -> List<Move> {
  var moves = List<Move>(), move = Move.blank(), at: Size = 0
  while at < words.size {
    at = read_move(words, at, shape, edit move)
    moves.push(move)
  }

  moves
}

pub simd fn move_count(words: [u16]) -> Int {
  var count = 0
  for word in words { count += Int(starts_move(word)) }
  count
}

// Says whether these are the words of whole moves.
pub spec fn is_sound(words: [u16], shape: Shape) -> Bool {
  every at, word in words {
    if is_short(word) {
      is_small(shape)
        and from_of(word) != to_of(word)
        and max(from_of(word), to_of(word)) < shape.width * shape.height
    } else if starts_move(word) {
      has_square(word) and at + 1 < words.size and first_square <= words[at + 1] < first_promotion
    } else {
      has_square(word) and at > 0 and first_start <= words[at - 1] < first_promotion
    }
  }
}

spec fn has_square(word: u16) -> Bool { word & 31 < max_side and (word >> 5) & 31 < max_side }
