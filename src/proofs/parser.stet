// Why the parser's games have the moves that are written in its text.
part of parser

proof fn word_ends_there(text: [u8], at: Int) {
  require 0 <= at <= text.size

  spec end = end_of_word(text, at)
  claim at <= end <= text.size and notation.is_solid(text, at, end)
  claim end == text.size or text[end].is_space() or text[end] == '#'
  claim if notation.move_at(text, at) is not none {
    at < end and text[at..end] != "game" and text[at..end] != "setup"
  }
}

spec fn Token.is_word_of(self, text: [u8]) -> Bool {
  @start < @end <= text.size
    and notation.is_solid(text, @start, @end)
    and (@end == text.size or text[@end].is_space() or text[@end] == '#')
}

// A move that's followed by a space is the whole of its word.
proof fn move_is_written(text: [u8], at: Int) {
  require lexer.starts_word(text, at)
  claim if notation.move_at(text, at) is some(found)
      and text.get(found.end) is some(next)
      and next.is_space() {
    written(text, at) == [Cue.move(found.move)] + written(text, found.end)
  }
}

spec fn is_sound_prose(text: [u8], start: Int, end: Int) -> Bool {
  start <= end
    and has_no_move(text, start, end)
    and (end == text.size or lexer.ends_prose(text[end]))
}

// Says whether these bytes are on one line, before any #, and no word that starts there is a move.
spec fn has_no_move(text: [u8], start: Int, end: Int) -> Bool {
  0 <= start and end <= text.size and every at in start..end {
    not lexer.ends_prose(text[at]) and not (lexer.starts_word(text, at) and is_move(text, at))
  }
}

spec fn is_move(text: [u8], at: Int) -> Bool {
  notation.move_at(text, at)?.end == end_of_word(text, at)
}

proof fn prose_has_no_move(text: [u8], start: Int, end: Int) {
  require 0 < start <= end <= text.size, text.size <= 1 << 48, not text[start - 1].is_space()
  require every at in start..end { not lexer.stops_at(text, at) }
  claim has_no_move(text, start, end)
}

// Nothing is written in prose that has no moves, or in the comment after it.
proof fn prose_is_skipped(text: [u8], at: Int, end: Int) {
  require 0 < at, is_sound_prose(text, at, end)
  require not is_first_on_line(text, at),
    at == text.size or text[at].is_space() or text[at - 1].is_space()
  decreases end - at
  claim written(text, at) == written(text, end + text[end..].find_in_or_end(line_ends))

  if lexer.starts_word(text, at) {
    next = end_of_word(text, at)
    if text.get(next) != '#' { prose_is_skipped(text, next, end) }
  } else if at < end {
    prose_is_skipped(text, at + 1, end)
  }
}

proof fn words_only_add_up(text: [u8], first: Int, start: Int, end: Int) {
  require start <= end
  decreases end - start
  claim lexer.words_in(text, first, start) <= lexer.words_in(text, first, end)

  if start < end { words_only_add_up(text, first, start, end - 1) }
}

// Nothing is written between two words.
proof fn skips_to(text: [u8], first: Int, start: Int, end: Int) {
  require 0 <= first <= start <= end,
    lexer.words_in(text, first, start) == lexer.words_in(text, first, end)
  decreases end - start
  claim written(text, start) == written(text, end)

  if start < end { skips_to(text, first, start, end - 1) }
}

// Where one of a batch's words starts, or else where to go on from after the last.
spec fn place_of(batch: Batch, first: Int, word: Int, after: Int) -> Int {
  if 0 <= word < batch.count { first + batch.start_of(word) } else { after }
}

// After reading as far as `end`, this is the next word.
proof fn goes_on_at(
  text: [u8],
  batch: Batch,
  first: Int,
  stop: Int,
  shape: Shape?,
  word: Int,
  end: Int,
) {
  require 0 <= first, batch.has_words_of(text, first, stop, shape), 0 < word <= batch.count
  require place_of(batch, first, word - 1, stop) < end,
    word == batch.count or end <= place_of(batch, first, word, stop)
  claim written(text, end) == written(text, place_of(batch, first, word, max(stop, end)))
  claim word == batch.count or end < stop

  (last, next) = (place_of(batch, first, word - 1, stop), place_of(batch, first, word, stop))
  if end <= next {
    prove lexer.words_in(text, first, last + 1) == word
      and lexer.words_in(text, first, next) == word
    words_only_add_up(text, first, last + 1, end)
  }
}

proof fn short_moves_are_written(
  text: [u8],
  batch: Batch,
  first: Int,
  stop: Int,
  shape: Shape,
  word: Int,
  moves: [u16],
) {
  require 0 <= first,
    batch.has_words_of(text, first, stop, shape),
    0 <= word,
    word + moves.size <= batch.count
  require every k, packed in moves { packed == batch.word(word + k) and tape.is_short(packed) }
  decreases moves.size
  claim written(text, place_of(batch, first, word, stop))
    == cues_for(moves.map(packed => tape.short_move(packed, shape)))
      + written(text, place_of(batch, first, word + moves.size, stop))

  if moves.size > 0 {
    short_moves_are_written(text, batch, first, stop, shape, word, moves[..moves.size - 1])
    short_move_is_written(text, batch, first, stop, shape, word + moves.size - 1)
  }
}

proof fn short_move_is_written(
  text: [u8],
  batch: Batch,
  first: Int,
  stop: Int,
  shape: Shape,
  word: Int,
) {
  require 0 <= first,
    batch.has_words_of(text, first, stop, shape),
    0 <= word < batch.count,
    tape.is_short(batch.word(word))
  claim written(text, place_of(batch, first, word, stop))
    == [Cue.move(tape.short_move(batch.word(word), shape))]
      + written(text, place_of(batch, first, word + 1, stop))

  (at, next) = (place_of(batch, first, word, stop), place_of(batch, first, word + 1, stop))
  move_is_written(text, at)
  goes_on_at(text, batch, first, stop, shape, word + 1, at + 1)
  if notation.move_at(text, at) is some(found) {
    lexer.no_words_between(text, first, at + 1, found.end)
    skips_to(text, first, at + 1, found.end)
  }
}
