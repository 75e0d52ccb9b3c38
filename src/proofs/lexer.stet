// Why a batch has just the words of its text, and packs each move as it's written.
part of lexer

// Finding words

spec fn without_bits(mask: u64, count: Int) -> u64 {
  if count <= 0 { mask } else { masks.clear_first_set_bit(without_bits(mask, count - 1)) }
}

spec fn nth_bit(mask: u64, count: Int) -> Int { masks.first_set_bit(without_bits(mask, count)) }

spec fn is_noted(bytes: [u8], at: Int, offset: Int, start: u16, head: u64) -> Bool {
  0 <= offset <= bytes.size - 8 and start == at + offset and head == bytes.load_le64(offset)
}

spec fn is_word(text: [u8], first: Int, end: Int, word: Int, start: u16, head: u64) -> Bool {
  at = first + start
  0 <= at < end
    and at + 8 <= text.size
    and starts_word(text, at)
    and words_in(text, first, at) == word
    and head == text.load_le64(at)
}

proof fn clears_one_bit(mask: u64) {
  require mask != 0
  claim masks.clear_first_set_bit(mask).count_ones() == mask.count_ones() - 1
}

pub proof fn no_words_between(text: [u8], first: Int, start: Int, end: Int) {
  require first <= start <= end, every at in start..end { not starts_word(text, at) }
  decreases end - start
  claim words_in(text, first, end) == words_in(text, first, start)

  if start < end { no_words_between(text, first, start, end - 1) }
}

// The mask has a bit for each word of the block at `base`.
proof fn nth_word(text: [u8], first: Int, base: Int, mask: u64, count: Int) {
  require first <= base, every k in 0..64 { has_bit(mask, k) == starts_word(text, base + k) }
  require 0 <= count <= mask.count_ones()
  decreases count

  spec left = without_bits(mask, count)
  spec at = nth_bit(mask, count)
  claim left.count_ones() == mask.count_ones() - count
  claim every k in 0..64 { has_bit(left, k) == (k >= at and has_bit(mask, k)) }
  claim words_in(text, first, base + at) == words_in(text, first, base) + count
  claim if count < mask.count_ones() { at < 64 and starts_word(text, base + at) } else { at == 64 }

  if count == 0 {
    prove every place in base..base + at { not has_bit(mask, place - base) }
    no_words_between(text, first, base, base + at)
  } else {
    nth_word(text, first, base, mask, count - 1)
    clears_one_bit(without_bits(mask, count - 1))
    before = nth_bit(mask, count - 1)
    prove every k in 0..64 { has_bit(left, k) == (k > before and has_bit(mask, k)) }
    prove before < at
    prove every place in base + before + 1..base + at { not has_bit(mask, place - base) }
    no_words_between(text, first, base + before + 1, base + at)
  }
}

proof fn block_is_counted(text: [u8], first: Int, base: Int, mask: u64) {
  require first <= base, every k in 0..64 { has_bit(mask, k) == starts_word(text, base + k) }
  claim words_in(text, first, base + 64) == words_in(text, first, base) + mask.count_ones()

  nth_word(text, first, base, mask, mask.count_ones())
}

// Packing them

spec fn packed_for(head: u64, shape: Shape?) -> u16 {
  if shape is some(known) and tape.is_small(known) {
    pack(head, u16(known.width), u16(known.height))
  } else {
    other
  }
}

// Says whether a number's bytes, from the lowest, are the four that are here.
spec fn has_bytes(bytes: u32, text: [u8], at: Int) -> Bool {
  0 <= at <= text.size - 4
    and bytes & 255 == text[at]
    and (bytes >> 8) & 255 == text[at + 1]
    and (bytes >> 16) & 255 == text[at + 2]
    and bytes >> 24 == text[at + 3]
}

proof fn name_is_written(text: [u8], at: Int, bytes: u32, shape: Shape) {
  require has_bytes(bytes, text, at)

  spec name = read_name(bytes, u16(shape.width), u16(shape.height))
  claim name.has_two_digits == ((bytes >> 16 & 255) -% '0' < 10)
  claim if name.is_on_board {
    notation.square_at(text, at) is some(written)
      and shape.has(written.square)
      and name.index == shape.index(written.square)
      and written.end == at + 2 + Int(name.has_two_digits)
      and name.next == text[written.end]
  }
}

proof fn packs_what_is_written(text: [u8], at: Int, shape: Shape) {
  require 0 <= at <= text.size - 8
  claim is_packed_from(packed_for(text.load_le64(at), shape), text, at, shape)

  (low, high) = (u32.wrap(text.load_le64(at)), u32(text.load_le64(at) >> 32))
  name_is_written(text, at, low, shape)
  if (low >> 16 & 255) -% '0' < 10 {
    name_is_written(text, at + 4, high, shape)
  } else {
    name_is_written(text, at + 3, low >> 24 | high <<% 8, shape)
  }

  board.squares_are_numbered(shape)
}
