// Finds the words in a stretch of text, and packs the plain moves among them many at a time.
import masks
import ./board { Shape }
import ./tape

const block_bytes = 64
const blocks_per_batch = 64
const max_words = blocks_per_batch * block_bytes / 2
const room = max_words + 64  // The loops run past the last word, so that they have no remainder.

// A block is only scanned if the text has this many bytes from its start.
pub const margin = block_bytes + 8

// This stands for a word that isn't a short move, and has to be read by itself.
const other: u16 = 0xffff

// The words that start in up to 4 KB of text.
pub type Batch {
  pub readonly count: Size = 0,
  starts: [u16; room] = [0; room],  // These count from the start of the batch.
  heads: [u64; room] = [0; room],   // Each is a word's first 8 bytes.
  packed: [u16; room] = [0; room],
} where count <= max_words

pub fn Batch.new() -> Batch { Batch {} }

pub inline fn Batch.start_of(self, word: Int) -> Size { @starts[word] }

// Returns the short moves in a row that begin with this word.
pub inline fn Batch.moves_from(self, first: Size) -> [u16] {
  var end = first
  loop {
    row = @packed[end..end + 32]
    others = masks.bitmask_x32(k => row[k] == other)
    if others != 0 { return @packed[first..end + others.trailing_zeros()] }
    end += 32
  }
}

// Scans from the start of the text, and returns how many bytes it covered. With no shape, or one
// that isn't small, no word is a short move.
pub simd fn Batch.scan(edit self, text: [u8], is_mid_word: Bool, shape: Shape?) -> Size {
  blocks = min(blocks_per_batch, (text.size - 8) / block_bytes)
  var count: Size = 0, carry = u64(is_mid_word)
  for block in 0..blocks {
    at = block * block_bytes
    bytes = text[at..at + margin]
    filled = masks.bitmask_x64(k => not is_blank(bytes[k]))
    var firsts = filled & ~(filled <<% 1 | carry)
    carry = filled >> 63

    // A block of moves has about 11 words, and it's quicker to take 12 than to look for the last.
    found = firsts.count_ones()
    var done = 0
    loop {
      edit starts = @starts[count + done..count + done + 12]
      edit heads = @heads[count + done..count + done + 12]
      for k in 0..12 {
        offset = masks.first_set_bit(firsts)
        starts[k] = u16(at + offset)
        heads[k] = bytes.load_le64(offset)
        firsts = masks.clear_first_set_bit(firsts)
      }

      done += 12
      if done >= found { break }
    }

    count += found
  }

  (width, height) = if shape is some(known) and tape.is_small(known) {
    (u16(known.width), u16(known.height))
  } else {
    (u16(0), u16(0))
  }

  for at in 0..count by 32 {
    heads = @heads[at..at + 32]
    edit packed = @packed[at..at + 32]
    for k in 0..32 { packed[k] = pack(heads[k], width, height) }
  }

  @packed[count] = other
  @count = count
  blocks * block_bytes
}

inline fn is_blank(byte: u8) -> Bool { (byte == ' ') | ((byte -% '\t' <= 4) & (byte != 11)) }

// What might be a square's name, and the byte that follows it. Bytes that aren't what they should
// be wrap around to numbers that are off the board.
data Name { index: u16, is_on_board: Bool, has_two_digits: Bool, next: u16 }

inline fn read_name(bytes: u32, width: u16, height: u16) -> Name {
  (low, high) = (u16.wrap(bytes), u16(bytes >> 16))
  file = (low & 255) -% 'a'
  first = (low >> 8) -% '1'
  second = (high & 255) -% '0'
  has_two_digits = second < 10
  rank = if has_two_digits { first *% 10 +% second +% 9 } else { first }
  Name {
    index: rank *% width +% file,
    is_on_board: (file < width) & (first < 9) & (rank < height),
    has_two_digits,
    next: if has_two_digits { high >> 8 } else { high & 255 },
  }
}

// Returns the short move that these bytes begin with, or `other`. It has no branches.
inline fn pack(head: u64, width: u16, height: u16) -> u16 {
  (low, high) = (u32.wrap(head), u32(head >> 32))
  from = read_name(low, width, height)
  rest = if (low >> 16 & 255) -% '0' < 10 { high } else { low >> 24 | high <<% 8 }
  to = read_name(rest, width, height)
  is_move = from.is_on_board
    & to.is_on_board
    & (from.index != to.index)
    & ((from.next == '-') | (from.next == 'x'))
    & is_blank(u8.wrap(to.next))
  mark = if from.next == 'x' { tape.marked_short } else { 0 }
  if is_move { mark | from.index <<% 7 | to.index } else { other }
}

// Counts the line feeds.
pub simd fn count_lines(text: [u8]) -> Int {
  if text.size < 64 { return text.count(byte => byte == '\n') }
  var count = 0, at: Size = 0
  while at + 64 <= text.size {
    count += masks.bitmask_x64(k => text[at + k] == '\n').count_ones()
    at += 64
  }

  last = text[text.size - 64..]
  count + (masks.bitmask_x64(k => last[k] == '\n') >> 1 >> (63 - (text.size - at))).count_ones()
}
