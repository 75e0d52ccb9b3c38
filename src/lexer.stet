// Finds the words in a stretch of text, and packs the plain moves among them many at a time.
part proofs/lexer

import masks
import ./board { Shape }
import ./notation
import ./tape

const block_bytes = 64
const blocks_per_batch = 64
const max_words = blocks_per_batch * block_bytes / 2
const room = max_words + 64  // The loops run past the last word, so that they have no remainder.

// A block is only scanned if the text has this many bytes from its start.
pub const margin = block_bytes + 8

// This stands for a word that isn't a short move, and has to be read by itself.
const other: u16 = 0xffff

// The words that start in up to 4 KB of text.
pub type Batch {
  pub readonly count: Size = 0,
  starts: [u16; room] = [0; room],  // These count from the start of the batch.
  heads: [u64; room] = [0; room],   // Each is a word's first 8 bytes.
  packed: [u16; room] = [0; room],
} where count <= max_words

pub fn Batch.new() -> Batch { Batch {} }

// Says whether each word that's packed is a move on this shape of board.
pub spec fn Batch.suits(self, shape: Shape?) -> Bool {
  @packed[@count] == other and every word in 0..@count { is_packed_for(@packed[word], shape) }
}

spec fn is_packed_for(word: u16, shape: Shape?) -> Bool {
  word == other or (shape is some(known) and tape.is_short_move(word, known))
}

pub inline fn Batch.start_of(self, word: Int) -> Size { @starts[word] }

// Returns the short moves in a row that begin with this word.
pub inline fn Batch.moves_from(self, first: Size) -> [u16] {
  claim every k, word in result { word == @word(first + k) and word != other }
  claim every shape: Shape? {
    if @suits(shape) and first <= @count {
      first + result.size <= @count
        and every word in result { shape is some(known) and tape.is_short_move(word, known) }
    }
  }

  var end = first
  loop {
    row = @packed[end..end + 32]
    others = masks.bitmask_x32(k => row[k] == other)
    if others != 0 { return @packed[first..end + others.trailing_zeros()] }
    end += 32
  }
}

pub inline fn is_mid_word(text: [u8], at: Size) -> Bool { at > 0 and not text[at - 1].is_space() }

pub spec fn starts_word(text: [u8], at: Int) -> Bool {
  0 <= at < text.size and not text[at].is_space() and (at == 0 or text[at - 1].is_space())
}

// Counts the words that start in this range.
pub spec fn words_in(text: [u8], first: Int, end: Int) -> Int {
  decreases end - first
  claim result >= 0

  if end <= first {
    0
  } else {
    words_in(text, first, end - 1) + Int(starts_word(text, end - 1))
  }
}

// Says whether it has just the words that start in this range, in order, and each one that's packed
// is the move that's written there.
pub spec fn Batch.has_words_of(self, text: [u8], first: Int, end: Int, shape: Shape?) -> Bool {
  @count == words_in(text, first, end) and every word in 0..@count {
    at = first + @starts[word]
    at < end
      and starts_word(text, at)
      and words_in(text, first, at) == word
      and is_packed_from(@packed[word], text, at, shape)
  }
}

pub spec fn is_packed_from(word: u16, text: [u8], at: Int, shape: Shape?) -> Bool {
  word == other
    or (shape is some(known)
      and notation.move_at(text, at) is some(written)
      and written.move == tape.short_move(word, known)
      and text.get(written.end) is some(next)
      and next.is_space())
}

pub spec fn Batch.word(self, word: Int) -> u16 { @packed.get(word) else other }

// Scans the text from `first` on, and returns where it stopped. With no shape, or one that isn't
// small, no word is a short move.
pub simd fn Batch.scan(edit self, text: [u8], first: Size, shape: Shape?) -> Size {
  require first + margin <= text.size
  claim first < result <= text.size and @has_words_of(text, first, result, shape) and @suits(shape)

  blocks = min(blocks_per_batch, (text.size - first - 8) / block_bytes)
  var count: Size = 0, carry = u64(is_mid_word(text, first))
  for block in 0..blocks {
    invariant count == words_in(text, first, first + block * block_bytes) and count <= room
    invariant carry == Int(is_mid_word(text, first + block * block_bytes))
    invariant every word in 0..count {
      is_word(text, first, first + block * block_bytes, word, @starts[word], @heads[word])
    }

    at = block * block_bytes
    bytes = text[first + at..][..margin]
    firsts = first_bytes(bytes, edit carry)
    found = take_words(bytes, at, firsts, edit @starts[count..], edit @heads[count..])
    proof block_is_counted(text, first, first + at, firsts)
    prove every word in count..count + found {
      is_word(text, first, first + at + block_bytes, word, @starts[word], @heads[word])
    } by {
      nth_word(text, first, first + at, firsts, word - count)
      loads_same(
        bytes,
        nth_bit(firsts, word - count),
        text,
        first + at + nth_bit(firsts, word - count),
      )
    }

    count += found
  }

  @count = count
  @pack_words(shape)
  prove every word in 0..count {
    is_packed_from(@packed[word], text, first + @starts[word], shape)
  } by {
    if shape is some(known) and @packed[word] != other {
      packs_what_is_written(text, first + @starts[word], known)
    }
  }

  first + blocks * block_bytes
}

// Has a bit for each byte of a block that starts a word. `carry` is 1 after a byte of a word.
inline fn first_bytes(bytes: [u8], edit carry: u64) -> u64 {
  proved require bytes.size == margin, carry <= 1
  claim carry == Int(not bytes[63].is_space())
  claim every k in 0..64 {
    has_bit(result, k)
      == (not bytes[k].is_space() and if k == 0 { old carry == 0 } else { bytes[k - 1].is_space() })
  }

  filled = masks.bitmask_x64(k => not is_blank(bytes[k]))
  firsts = filled & ~(filled <<% 1 | carry)

  carry = filled >> 63
  firsts
}

// Notes the words of a block that's so far into the batch, and returns how many there are. A block
// of moves has about 11, and it's quicker to take 12 than to look for the last.
inline fn take_words(
  bytes: [u8],
  at: Size,
  firsts: u64,
  edit starts: [u16],
  edit heads: [u64],
) -> Size {
  proved require bytes.size == margin
  claim result == firsts.count_ones() and result <= starts.size and result <= heads.size
  claim every k in 0..result { is_noted(bytes, at, nth_bit(firsts, k), starts[k], heads[k]) }

  found = firsts.count_ones()
  var done: Size = 0, left = firsts
  loop {
    invariant every k in 0..done { is_noted(bytes, at, nth_bit(firsts, k), starts[k], heads[k]) }

    take_row(
      bytes,
      at,
      edit left,
      edit starts[done..done + 12],
      edit heads[done..done + 12],
      proof_only((firsts, done)),
    )
    done += 12
    if done >= found { return found }
  }
}

// So many bits of the mask have been taken before.
inline fn take_row(
  bytes: [u8],
  at: Size,
  edit left: u64,
  edit starts: [u16],
  edit heads: [u64],
  taken: ProofOnly<(u64, Size)>,
) {
  proved require bytes.size == margin,
    starts.size == 12,
    heads.size == 12,
    left == without_bits(taken.0, taken.1)
  claim left == without_bits(taken.0, taken.1 + 12)
  claim every k in 0..12 {
    is_noted(bytes, at, nth_bit(taken.0, taken.1 + k), starts[k], heads[k])
  }

  for k in 0..12 {
    invariant left == without_bits(taken.0, taken.1 + k)

    offset = masks.first_set_bit(left)
    starts[k] = u16(at + offset)
    heads[k] = bytes.load_le64(offset)
    left = masks.clear_first_set_bit(left)
  }
}

inline fn Batch.pack_words(edit self, shape: Shape?) {
  claim @suits(shape)
  claim every word in 0..@count { @packed[word] == packed_for(@heads[word], shape) }

  (width, height) = if shape is some(known) and tape.is_small(known) {
    (u16(known.width), u16(known.height))
  } else {
    (u16(0), u16(0))
  }

  var at: Size = 0
  while at < @count {
    pack_row(@heads[at..at + 32], width, height, edit @packed[at..at + 32])
    at += 32
  }

  @packed[@count] = other
}

inline fn pack_row(heads: [u64], width: u16, height: u16, edit packed: [u16]) {
  claim every k in 0..32 { packed[k] == pack(heads[k], width, height) }

  for k in 0..32 { packed[k] = pack(heads[k], width, height) }
}

inline fn is_blank(byte: u8) -> Bool { (byte == ' ') | ((byte -% '\t' <= 4) & (byte != 11)) }

// What might be a square's name, and the byte that follows it. Bytes that aren't what they should
// be wrap around to numbers that are off the board.
data Name { index: u16, is_on_board: Bool, has_two_digits: Bool, next: u16 }

inline fn read_name(bytes: u32, width: u16, height: u16) -> Name {
  claim if result.is_on_board and width <= 26 and height <= 26 { result.index < width * height }

  (low, high) = (u16.wrap(bytes), u16(bytes >> 16))
  file = (low & 255) -% 'a'
  first = (low >> 8) -% '1'
  second = (high & 255) -% '0'
  has_two_digits = second < 10
  rank = if has_two_digits { first *% 10 +% second +% 9 } else { first }
  Name {
    index: rank *% width +% file,
    is_on_board: (file < width) & (first < 9) & (rank < height),
    has_two_digits,
    next: if has_two_digits { high >> 8 } else { high & 255 },
  }
}

// Returns the short move that these bytes begin with, or `other`. It has no branches.
inline fn pack(head: u64, width: u16, height: u16) -> u16 {
  claim if width <= 26 and height <= 26 and width * height <= 128 and result != other {
    tape.is_short(result)
      and tape.from_of(result) != tape.to_of(result)
      and max(tape.from_of(result), tape.to_of(result)) < width * height
  }

  (low, high) = (u32.wrap(head), u32(head >> 32))
  from = read_name(low, width, height)
  rest = if (low >> 16 & 255) -% '0' < 10 { high } else { low >> 24 | high <<% 8 }
  to = read_name(rest, width, height)
  is_move = from.is_on_board
    & to.is_on_board
    & (from.index != to.index)
    & ((from.next == '-') | (from.next == 'x'))
    & is_blank(u8.wrap(to.next))
  word = joined(from.index, to.index, from.next == 'x')
  if is_move { word } else { other }
}

inline fn joined(from: u16, to: u16, has_mark: Bool) -> u16 {
  claim if from < 128 and to < 128 {
    tape.is_short(result)
      and tape.from_of(result) == from
      and tape.to_of(result) == to
      and tape.is_marked(result) == has_mark
  }

  (if has_mark { tape.marked_short } else { 0 }) | from <<% 7 | to
}

// Passes over the words of some prose that can't be moves. It stops at the prose's end, or at the
// space before a word that begins with a letter and a digit.
pub simd fn skip_prose(text: [u8], start: Size) -> Size {
  require start <= text.size
  claim start <= result <= text.size and (result == text.size or stops_at(text, result))
  claim every at in start..result { not stops_at(text, at) }

  var at = start
  while at + 66 <= text.size {
    bytes = text[at..at + 66]
    stops = masks.bitmask_x64(k => stops_prose(bytes[k], bytes[k + 1], bytes[k + 2]))
    if stops != 0 { return at + stops.trailing_zeros() }
    at += 64
  }

  while at < text.size and not stops_at(text, at) { at += 1 }
  at
}

pub inline fn stops_at(text: [u8], at: Size) -> Bool {
  stops_prose(text[at], text.get(at + 1) else 0, text.get(at + 2) else 0)
}

inline fn stops_prose(byte: u8, second: u8, third: u8) -> Bool {
  ends_prose(byte) | (is_blank(byte) & (second -% 'a' < 26) & (third -% '1' < 9))
}

pub inline fn ends_prose(byte: u8) -> Bool { (byte == '\n') | (byte == '\r') | (byte == '#') }

// Counts the lines that end in the text, which mustn't be cut between a CR and its LF.
pub simd fn count_lines(text: [u8]) -> Int {
  last = text.last() else return 0
  size = text.size - 1  // So many bytes have another after them.
  var count = Int(ends_line(last, 0)), at: Size = 0
  if size < 64 {
    for k in 0..size { count += Int(ends_line(text[k], text[k + 1])) }
    return count
  }

  while at + 64 <= size {
    count += line_ends_in(text[at..at + 65]).count_ones()
    at += 64
  }

  count + (line_ends_in(text[size - 64..]) >> 1 >> (63 - (size - at))).count_ones()
}

// Has a bit for each of the first 64 bytes that ends a line.
inline fn line_ends_in(bytes: [u8]) -> u64 {
  require bytes.size == 65

  masks.bitmask_x64(k => ends_line(bytes[k], bytes[k + 1]))
}

inline fn ends_line(byte: u8, next: u8) -> Bool {
  (byte == '\n') | ((byte == '\r') & (next != '\n'))
}
