// Moves that are packed into 16-bit words, so that long records fit in little memory.
//
// On a board of up to 128 squares, a move from one square to another is one *short* word, which has
// their numbers. Any other move takes several words, which have files and ranks.
//
//     short      0 x fffffff ttttttt    x is set if it's marked as a capture
//     start      1 0 x 000 rrrrr fffff
//     square     1 1 0 000 rrrrr fffff  first where it lands, and then each victim
//     promotion  1 1 1 00000000 kkkkk
part proofs/tape

import ./board { Kind, Move, Shape, Square, max_side }

pub const max_small_squares = 128

pub const marked_short: u16 = 0x4000
const first_start: u16 = 0x8000
const marked_start: u16 = 0x2000
const first_square: u16 = 0xc000
const first_promotion: u16 = 0xe000

pub inline fn is_small(shape: Shape) -> Bool { shape.width * shape.height <= max_small_squares }

pub inline fn is_short(word: u16) -> Bool { word < first_start }

pub inline fn starts_move(word: u16) -> Bool { word < first_square }

// These take a short word apart.
pub inline fn from_of(word: u16) -> Int { Int(word >> 7) & 127 }
pub inline fn is_marked(word: u16) -> Bool { word & marked_short != 0 }
pub inline fn to_of(word: u16) -> Int { Int(word) & 127 }

inline fn packed(square: Square) -> u16 { u16(square.rank) << 5 | square.file }

inline fn unpacked(word: u16) -> Square {
  Square { file: u8(word & 31), rank: u8((word >> 5) & 31) }
}

inline fn short_word(from: Int, to: Int, has_mark: Bool) -> u16 {
  proved require 0 <= from < max_small_squares, 0 <= to < max_small_squares
  claim is_short(result) and from_of(result) == from and to_of(result) == to
  claim is_marked(result) == has_mark

  route = u16(from << 7 | to)
  if has_mark { route | marked_short } else { route }
}

inline fn start_word(from: Square, has_mark: Bool) -> u16 {
  claim first_start <= result < first_square and has_square(result) and square_in(result) == from
  claim (result & marked_start != 0) == has_mark

  first_start | (if has_mark { marked_start } else { 0 }) | packed(from)
}

inline fn square_word(square: Square) -> u16 {
  claim first_square <= result < first_promotion
    and has_square(result)
    and square_in(result) == square

  first_square | packed(square)
}

inline fn promotion_word(kind: Kind) -> u16 {
  claim result >= first_promotion and has_square(result) and square_in(result).file == kind

  first_promotion | kind
}

pub inline fn push_move(edit words: List<u16>, shape: Shape, move: Move) {
  // The move reads back as it was, and so do those before it.
  claim moves_of(words, shape) == moves_of(old words, shape) + [move]
  claim if is_sound(old words, shape) { is_sound(words, shape) }
  claim (old words).is_prefix_of(words)
    and words.size > old words.size
    and starts_move(words[old words.size])

  spec first = words.size
  is_plain = move.taken.is_empty() and move.promotion is none and move.from != move.to
  if is_plain and is_small(shape) and shape.has(move.from) and shape.has(move.to) {
    proof board.squares_are_numbered(shape)
    words.push(short_word(shape.index(move.from), shape.index(move.to), move.is_marked_capture))
    proof adds_a_move(words, first, shape)
    return
  }

  words.push(start_word(move.from, move.is_marked_capture))
  words.push(square_word(move.to))
  spec opening = words
  for at, square in move.taken {
    invariant words.size == first + 2 + at and opening.is_prefix_of(words)
    invariant every k in first + 2..words.size {
      first_square <= words[k] < first_promotion
        and has_square(words[k])
        and square_in(words[k]) == move.taken[k - first - 2]
    }

    words.push(square_word(square))
  }

  if move.promotion is some(kind) { words.push(promotion_word(kind)) }
  prove lone_move(words[first..], shape).taken == move.taken
  prove words[..first] == old words
  proof adds_a_move(words, first, shape)
}

// Overwrites `move` with the one that starts at this word, and returns where the next one starts.
pub inline fn read_move(words: [u16], at: Size, shape: Shape, edit move: Move) -> Size {
  claim if is_sound(words, shape) and at < words.size and starts_move(words[at]) {
    result == end_of_move(words, at) and move == move_at(words, at, shape)
  }

  word = words[at]
  move.taken.clear()
  move.promotion = none
  if is_short(word) {
    move.from = shape.square(from_of(word))
    move.to = shape.square(to_of(word))
    move.is_marked_capture = is_marked(word)
    return at + 1
  }

  move.from = unpacked(word)
  move.to = unpacked(words[at + 1])
  move.is_marked_capture = word & marked_start != 0
  var next: Size = at + 2
  while next < words.size and not starts_move(words[next]) {
    invariant every k in at + 2..next { not starts_move(words[k]) }
    invariant if is_sound(words, shape) and starts_move(word) {
      move.promotion == promotion_in(words[next - 1])
        and move.taken.size == next - at - 2 - Int(move.promotion is not none)
        and every k, square in move.taken { square == square_in(words[at + 2 + k]) }
    }

    if words[next] < first_promotion {
      move.taken.push(unpacked(words[next]))
    } else {
      move.promotion = u8(words[next] & 31)
    }

    next += 1
  }

  next
}

pub fn moves_in(words: [u16], shape: Shape) -> List<Move> {
  claim if is_sound(words, shape) { result == moves_of(words, shape) }

  var moves = List<Move>(), move = Move.blank(), at: Size = 0
  while at < words.size {
    invariant if is_sound(words, shape) {
      is_cut(words, at) and moves == moves_of(words[..at], shape)
    }

    proof if is_sound(words, shape) { one_more_move(words, 0, at, shape) }
    at = read_move(words, at, shape, edit move)
    moves.push(move)
  }

  moves
}

pub simd fn move_count(words: [u16]) -> Int {
  claim result == words.count(word => starts_move(word))

  var count = 0
  for word in words { count += Int(starts_move(word)) }
  count
}

// The moves that some words stand for.
pub spec fn moves_of(words: [u16], shape: Shape) -> [Move] {
  opaque

  decreases words.size

  start = words.find_last_where(word => starts_move(word)) else return []
  moves_of(words[..start], shape) + [lone_move(words[start..], shape)]
}

// The move that one move's words stand for.
pub spec fn lone_move(words: [u16], shape: Shape) -> Move {
  first = words.first() else return Move.blank()
  if is_short(first) { return short_move(first, shape) }
  if not (2 <= words.size <= 1 << 48) { return Move.blank() }
  promotion = promotion_in(words[words.size - 1])
  victims = words[2..max(words.size - Int(promotion is not none), 2)]
  Move {
    from: square_in(first),
    to: square_in(words[1]),
    is_marked_capture: first & marked_start != 0,
    taken: victims.map(word => square_in(word)),
    promotion,
  }
}

pub spec fn short_move(word: u16, shape: Shape) -> Move {
  if not is_short_move(word, shape) { return Move.blank() }
  Move {
    from: shape.square(from_of(word)),
    to: shape.square(to_of(word)),
    is_marked_capture: is_marked(word),
  }
}

spec fn square_in(word: u16) -> Square {
  if has_square(word) { unpacked(word) } else { Square { file: 0, rank: 0 } }
}

spec fn promotion_in(word: u16) -> Kind? {
  if word >= first_promotion { square_in(word).file } else { none }
}

pub spec fn move_at(words: [u16], at: Int, shape: Shape) -> Move {
  if 0 <= at < words.size {
    lone_move(words[at..end_of_move(words, at)], shape)
  } else {
    Move.blank()
  }
}

pub spec fn end_of_move(words: [u16], at: Int) -> Int {
  decreases words.size - at
  claim if 0 <= at < words.size {
    at < result
      and is_cut(words, result)
      and every k in at + 1..result { not starts_move(words[k]) }
  }

  if at < 0 or at + 1 >= words.size or starts_move(words[at + 1]) {
    at + 1
  } else {
    end_of_move(words, at + 1)
  }
}

// Says whether this is between two moves, or at either end.
pub spec fn is_cut(words: [u16], at: Int) -> Bool {
  at == words.size or (0 <= at < words.size and starts_move(words[at]))
}

pub spec fn is_short_move(word: u16, shape: Shape) -> Bool {
  is_short(word)
    and is_small(shape)
    and from_of(word) != to_of(word)
    and max(from_of(word), to_of(word)) < shape.width * shape.height
}

// Says whether these are the words of whole moves.
pub spec fn is_sound(words: [u16], shape: Shape) -> Bool {
  every at, word in words {
    if is_short(word) {
      is_short_move(word, shape)
    } else if starts_move(word) {
      has_square(word) and at + 1 < words.size and first_square <= words[at + 1] < first_promotion
    } else {
      has_square(word) and at > 0 and first_start <= words[at - 1] < first_promotion
    }
  }
}

spec fn has_square(word: u16) -> Bool { word & 31 < max_side and (word >> 5) & 31 < max_side }
