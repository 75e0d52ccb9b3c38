// The plain meaning of a volume's words.
part of records

// The game that a word is in.
pub spec fn Volume.game_of(self, word: Int) -> Int {
  claim 0 <= result < @headings.size
  claim if 0 <= word < @words.size { @headings[result].first_word <= word < @end_of(result) }

  @headings.find_last_where(heading => heading.first_word <= word) else 0
}

// Says whether this is one of a game's words, or the end of them.
pub spec fn Volume.is_in(self, game: Int, word: Int) -> Bool {
  0 <= game < @headings.size and @headings[game].first_word <= word <= @end_of(game) <= @words.size
}

pub spec fn Volume.moves_before(self, game: Int, word: Int) -> [Move] {
  if @is_in(game, word) {
    tape.moves_of(@words[@headings[game].first_word..word], @start.shape)
  } else {
    []
  }
}

// The position that a plain replay of a game has reached by this word.
pub spec fn Volume.board_at(self, game: Int, word: Int) -> Board {
  opaque

  audit.replayed(@start, @moves_before(game, word))
}

pub spec fn Volume.move_at(self, word: Int) -> Move { tape.move_at(@words, word, @start.shape) }

pub proof fn Volume.starts_afresh(self, game: Int) {
  require 0 <= game < @headings.size
  claim @is_in(game, @headings[game].first_word) and tape.is_cut(@words, @end_of(game))
  claim @moves_before(game, @headings[game].first_word) == []
  claim @board_at(game, @headings[game].first_word) == @start
}

pub proof fn Volume.plays_on(self, game: Int, word: Int) {
  require @is_in(game, word), word < @end_of(game), tape.starts_move(@words[word])

  spec next = tape.end_of_move(@words, word)
  claim @is_in(game, next) and @game_of(word) == game
  claim @moves_before(game, next) == @moves_before(game, word) + [@move_at(word)]
  claim @board_at(game, next) == board.after_move(@board_at(game, word), @move_at(word))

  @starts_afresh(game)
  tape.one_more_move(@words, @headings[game].first_word, word, @start.shape)
  prove @moves_before(game, next)[..@moves_before(game, word).size] == @moves_before(game, word)
  unfold @board_at(game, next)
  unfold @board_at(game, word)
}
