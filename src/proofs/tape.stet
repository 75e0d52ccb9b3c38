// How the moves that some words stand for grow with the words.
part of tape

proof fn adds_a_move(words: [u16], at: Int, shape: Shape) {
  require 0 <= at < words.size,
    starts_move(words[at]),
    every k in at + 1..words.size { not starts_move(words[k]) }
  claim moves_of(words, shape) == moves_of(words[..at], shape) + [lone_move(words[at..], shape)]
}

pub proof fn one_more_move(words: [u16], first: Int, at: Int, shape: Shape) {
  require 0 <= first <= at < words.size, starts_move(words[at])
  claim moves_of(words[first..end_of_move(words, at)], shape)
    == moves_of(words[first..at], shape) + [move_at(words, at, shape)]
}

pub proof fn short_word_is_whole(words: [u16], at: Int, shape: Shape) {
  require is_sound(words, shape), 0 <= at < words.size, is_short(words[at])
  claim is_short_move(words[at], shape) and end_of_move(words, at) == at + 1
  claim move_at(words, at, shape) == short_move(words[at], shape)
}

pub proof fn moves_are_counted(words: [u16], shape: Shape) {
  decreases words.size
  claim moves_of(words, shape).size == words.count(word => starts_move(word))

  if words.find_last_where(word => starts_move(word)) is some(start) {
    moves_are_counted(words[..start], shape)
  }
}

pub proof fn moves_join(words: [u16], cut: Int, shape: Shape) {
  require is_cut(words, cut)
  decreases words.size
  claim moves_of(words, shape) == moves_of(words[..cut], shape) + moves_of(words[cut..], shape)

  if cut < words.size and words.find_last_where(word => starts_move(word)) is some(start) {
    moves_join(words[..start], cut, shape)
  }
}

pub proof fn adds_short_moves(words: [u16], more: [u16], shape: Shape) {
  require every word in more { is_short(word) }
  decreases more.size
  claim moves_of(words + more, shape)
    == moves_of(words, shape) + more.map(word => short_move(word, shape))

  if more.size > 0 {
    adds_short_moves(words, more[..more.size - 1], shape)
    adds_a_move(words + more, words.size + more.size - 1, shape)
  }
}
