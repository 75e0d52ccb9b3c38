// The plain meaning of a volume's words.
part of records

// The game that a word is in.
pub spec fn Volume.game_of(self, word: Int) -> Int {
  claim 0 <= result < @game_starts.size
  claim if 0 <= word < @words.size { @game_starts[result].first_word <= word < @end_of(result) }

  @game_starts.find_last_where(game_start => game_start.first_word <= word) else 0
}

// Says whether this is one of a game's words, or the end of them.
pub spec fn Volume.is_in(self, game: Int, word: Int) -> Bool {
  0 <= game < @game_starts.size
    and @game_starts[game].first_word <= word <= @end_of(game) <= @words.size
}

pub spec fn Volume.moves_before(self, game: Int, word: Int) -> [Move] {
  if @is_in(game, word) {
    tape.moves_of(@words[@game_starts[game].first_word..word], @start.shape)
  } else {
    []
  }
}

// The position that a plain replay of a game has reached by this word.
pub spec fn Volume.board_at(self, game: Int, word: Int) -> Board {
  opaque

  audit.replayed(@start, @moves_before(game, word))
}

pub spec fn Volume.move_at(self, word: Int) -> Move { tape.move_at(@words, word, @start.shape) }

pub proof fn Volume.starts_afresh(self, game: Int) {
  require 0 <= game < @game_starts.size
  claim @is_in(game, @game_starts[game].first_word) and tape.is_cut(@words, @end_of(game))
  claim @moves_before(game, @game_starts[game].first_word) == []
  claim @board_at(game, @game_starts[game].first_word) == @start
}

pub proof fn Volume.plays_on(self, game: Int, word: Int) {
  require @is_in(game, word), word < @end_of(game), tape.starts_move(@words[word])

  spec next = tape.end_of_move(@words, word)
  claim @is_in(game, next) and @game_of(word) == game
  claim @moves_before(game, next) == @moves_before(game, word) + [@move_at(word)]
  claim @board_at(game, next) == board.after_move(@board_at(game, word), @move_at(word))

  tape.one_more_move(@words, @game_starts[game].first_word, word, @start.shape)
}

// All of the records' moves, in order.
pub spec fn Records.turns(self) -> [Turn] { turns_among(@turns_by_word(0, @volumes.size)) }

pub spec fn turns_among(by_word: [Turn?]) -> [Turn] {
  last = by_word.last() else return []
  turns_among(by_word[..by_word.size - 1]) + if last is some(turn) { [turn] } else { [] }
}

pub proof fn turns_among_both(first: [Turn?], second: [Turn?]) {
  decreases second.size
  claim turns_among(first + second) == turns_among(first) + turns_among(second)

  if second.size > 0 { turns_among_both(first, second[..second.size - 1]) }
}

// Has an item for each word of some volumes in a row.
pub spec fn Records.turns_by_word(self, first: Int, end: Int) -> [Turn?] {
  decreases end

  if not (0 <= first < end <= @volumes.size) { return [] }
  volume = @volumes[end - 1]
  @turns_by_word(first, end - 1) + volume.turns_by_word(@first_games[end - 1], volume.words.size)
}

// Has an item for each of the first so many words.
pub spec fn Volume.turns_by_word(self, first_game: Int, count: Int) -> [Turn?] {
  claim result.size == max(count, 0)
  claim every word, turn in result { turn == @turn_at(first_game, word) }

  if count <= 0 {
    []
  } else {
    @turns_by_word(first_game, count - 1) + [@turn_at(first_game, count - 1)]
  }
}

// There's none unless the word starts a move.
pub spec fn Volume.turn_at(self, first_game: Int, word: Int) -> Turn? {
  opaque

  if not (0 <= word < @words.size and tape.starts_move(@words[word])) { return none }
  game = @game_of(word)
  Turn {
    game: first_game + game,
    move: @moves_before(game, word).size,
    position: @board_at(game, word),
    played: @move_at(word),
  }
}

// From this word to its game's end, the words have the turns that the game's moves do.
proof fn Volume.has_the_games_turns(self, first_game: Int, game: Int, word: Int) {
  require @is_in(game, word), tape.is_cut(@words, word)

  spec earlier = turns_among(@turns_by_word(first_game, @game_starts[game].first_word))

  require turns_among(@turns_by_word(first_game, word))
    == earlier + audit.turns_in(first_game + game, @start, @moves_before(game, word))
  decreases @words.size - word

  claim turns_among(@turns_by_word(first_game, @end_of(game)))
    == earlier + audit.turns_in(first_game + game, @start, @moves_before(game, @end_of(game)))

  if word < @end_of(game) {
    next = tape.end_of_move(@words, word)
    @plays_on(game, word)
    @has_one_turn(first_game, word, next)
    @has_the_games_turns(first_game, game, next)
  }
}

proof fn Volume.has_one_turn(self, first_game: Int, word: Int, end: Int) {
  require 0 <= word < end <= @words.size, tape.starts_move(@words[word])
  require every later in word + 1..end { not tape.starts_move(@words[later]) }
  decreases end
  claim @turn_at(first_game, word) is some(turn)
    and turns_among(@turns_by_word(first_game, end))
      == turns_among(@turns_by_word(first_game, word)) + [turn]

  if end > word + 1 { @has_one_turn(first_game, word, end - 1) }
}

pub spec fn Records.turn_at(self, volume: Int, word: Int) -> Turn? {
  if 0 <= volume < @volumes.size {
    @volumes[volume].turn_at(@first_games[volume], word)
  } else {
    none
  }
}

pub proof fn Records.one_more_volume(self, first: Int, end: Int) {
  require 0 <= first < end <= @volumes.size

  spec earlier = @turns_by_word(first, end - 1)
  claim earlier.is_prefix_of(@turns_by_word(first, end))
  claim @turns_by_word(first, end).size == earlier.size + @volumes[end - 1].words.size
  claim every at in earlier.size..@turns_by_word(first, end).size {
    @turns_by_word(first, end)[at] == @turn_at(end - 1, at - earlier.size)
  }
}

pub proof fn Records.turns_join(self, first: Int, middle: Int, end: Int) {
  require 0 <= first <= middle <= end <= @volumes.size
  decreases end
  claim @turns_by_word(first, end) == @turns_by_word(first, middle) + @turns_by_word(middle, end)

  if middle < end { @turns_join(first, middle, end - 1) }
}

pub spec fn Bookmark.is_before(self, records: Records, stretch: Stretch, word: Int) -> Bool {
  @first_volume == stretch.first_volume
    and @first_volume <= @volume
    and (@volume >= records.volumes.size
      or (@base == records.turns_by_word(@first_volume, @volume).size
        and 0 <= @game < records.volumes[@volume].game_starts.size
        and @base + records.volumes[@volume].game_starts[@game].first_word <= word))
}

// Says whether this is where one of the stretch's words is.
pub spec fn Place.is_of(self, records: Records, stretch: Stretch, word: Int) -> Bool {
  stretch.first_volume <= @volume
    and @is_in(records)
    and word == records.turns_by_word(stretch.first_volume, @volume).size + @word
}

pub spec fn Place.is_in(self, records: Records) -> Bool {
  if @volume >= records.volumes.size { return false }
  (volume, game) = (records.volumes[@volume], @game - records.first_games[@volume])
  0 <= game < volume.game_starts.size
    and @game_start == volume.game_starts[game].first_word
    and @game_start <= @word < volume.end_of(game)
}

pub proof fn Records.place_has_turn(self, stretch: Stretch, word: Int, place: Place) {
  spec by_word = @turns_by_word(stretch.first_volume, stretch.end_volume)

  require place.is_of(self, stretch, word), word < by_word.size

  claim by_word[word] == @turn_at(place.volume, place.word)
  claim if @turn_at(place.volume, place.word) is some(turn) {
    turn.game == place.game
      and turn.move == @volumes[place.volume].words[place.game_start..place.word].count(
        one => tape.starts_move(one)
      )
  }

  if place.volume < stretch.end_volume {
    @turns_join(stretch.first_volume, place.volume + 1, stretch.end_volume)
  } else {
    @turns_join(stretch.first_volume, stretch.end_volume, place.volume)
  }

  volume = @volumes[place.volume]
  tape.moves_are_counted(volume.words[place.game_start..place.word], volume.start.shape)
}

// A move's number follows from that of an earlier move in its game.
pub proof fn Records.counts_on(self, place: Place, word: Int) {
  require place.is_in(self), @turn_at(place.volume, word)?.game == place.game

  spec words = @volumes[place.volume].words
  claim if word <= place.word and @turn_at(place.volume, word) is some(turn) {
    turn.move + words[word..place.word].count(one => tape.starts_move(one))
      == words[place.game_start..place.word].count(one => tape.starts_move(one))
  }

  volume = @volumes[place.volume]
  tape.moves_are_counted(words[place.game_start..word], volume.start.shape)
}

pub spec fn packed_script(game_starts: [GameStart], words: [u16], shape: Shape) -> [Cue] {
  decreases game_starts.size

  last = game_starts.last() else return []
  if last.first_word > words.size { return [] }
  packed_script(game_starts[..game_starts.size - 1], words[..last.first_word], shape)
    + [Cue.game]
    + cues_for(tape.moves_of(words[last.first_word..], shape))
}

pub spec fn Volume.script(self) -> [Cue] { packed_script(@game_starts, @words, @start.shape) }

pub spec fn script_in(volumes: [Volume]) -> [Cue] { volumes.flat_map(volume => volume.script()) }

spec fn Volume.script_before(self, game: Int) -> [Cue] {
  if 0 < game <= @game_starts.size and @end_of(game - 1) <= @words.size {
    packed_script(@game_starts[..game], @words[..@end_of(game - 1)], @start.shape)
  } else {
    []
  }
}

proof fn Volume.one_more_game(self, game: Int) {
  require 0 <= game < @game_starts.size
  claim @script_before(game + 1)
    == @script_before(game) + [Cue.game] + cues_for(@moves_before(game, @end_of(game)))
}

proof fn lines_dont_matter(
  game_starts: [GameStart],
  others: [GameStart],
  words: [u16],
  shape: Shape,
) {
  require game_starts.size == others.size,
    every at, game_start in game_starts { others[at].first_word == game_start.first_word }
  decreases game_starts.size
  claim packed_script(game_starts, words, shape) == packed_script(others, words, shape)

  if game_starts.last() is some(last) and last.first_word <= words.size {
    lines_dont_matter(
      game_starts[..game_starts.size - 1],
      others[..others.size - 1],
      words[..last.first_word],
      shape,
    )
  }
}

// Moves that are added to the words go to the last game.
pub proof fn script_goes_on(
  game_starts: [GameStart],
  words: [u16],
  more: [u16],
  shape: Shape,
  moves: [Move],
) {
  require game_starts.size > 0,
    divide(game_starts, words),
    divide(game_starts, more),
    words.is_prefix_of(more)
  require tape.moves_of(more, shape) == tape.moves_of(words, shape) + moves
  claim packed_script(game_starts, more, shape)
    == packed_script(game_starts, words, shape) + cues_for(moves)

  cut = game_starts[game_starts.size - 1].first_word
  tape.moves_join(words, cut, shape)
}
