// The games that were read, with their moves packed.
part proofs/records

import ./audit { Turn }
import ./board { Board, Move, Shape }
import ./tape

// A game with its moves unpacked, as the plain definitions take it.
pub data Game { line: Int, start: Frozen<Board>, moves: List<Move> }

// A *script* has a mark for the start of each game, and then that game's moves.
pub spec type Cue = game | move(Move)

pub spec fn cues_for(moves: [Move]) -> [Cue] { moves.map(move => Cue.move(move)) }

pub spec fn script_of(games: [Game]) -> [Cue] {
  last = games.last() else return []
  script_of(games[..games.size - 1]) + [Cue.game] + cues_for(last.moves)
}

// Some games in a row that start from one position.
pub type Volume {
  pub readonly start: Frozen<Board>,
  pub readonly game_starts: List<GameStart>,  // There's one for each game.
  pub readonly words: List<u16>,
  pub readonly move_count: Int,
}
  claim tape.is_sound(@words, @start.shape)
  claim @game_starts.size > 0 and divide(@game_starts, @words)
  claim @move_count == @words.count(word => tape.starts_move(word))

// The line that a game starts on, and its first word in the volume.
pub data GameStart { line: Int, first_word: Size }

pub type Records {
  pub readonly shape: Shape,
  pub readonly volumes: List<Volume>,
  pub readonly game_count: Int,
  pub readonly move_count: Int,
  stretch_count: Int,
  first_games: List<Int>,  // These are the numbers of the volumes' first games.
}
  claim every volume in @volumes { volume.start.shape == @shape }
  claim @first_games.size == @volumes.size
  claim every at, first in @first_games { first == games_in(@volumes[..at]) }
  claim @game_count == games_in(@volumes)
  claim @move_count == @volumes.sum(volume => volume.move_count)

// Says whether these starts divide all of the words into games, without splitting a move.
pub spec fn divide(game_starts: [GameStart], words: [u16]) -> Bool {
  (if game_starts.first() is some(first) { first.first_word == 0 } else { words.is_empty() })
    and every later, game_start in game_starts {
      tape.is_cut(words, game_start.first_word)
        and every earlier in 0..later { game_starts[earlier].first_word <= game_start.first_word }
    }
}

pub spec fn games_in(volumes: [Volume]) -> Int { volumes.sum(volume => volume.game_starts.size) }

// The work is cut into about `stretch_count` stretches. No answer depends on that.
pub fn Records.new(shape: Shape, take volumes: List<Volume>, stretch_count: Int) -> Records {
  require every volume in volumes { volume.start.shape == shape }
  claim result.shape == shape and result.volumes == old volumes

  var first_games = List<Int>(), game_count = 0
  for volume in volumes {
    first_games.push(game_count)
    game_count += volume.game_starts.size
  }

  move_count = volumes.sum(volume => volume.move_count)
  Records { shape, volumes, game_count, move_count, stretch_count, first_games }
}

pub fn Volume.new(start: Frozen<Board>, game_starts: [GameStart], words: [u16]) -> Volume {
  proved require tape.is_sound(words, start.shape), game_starts.size > 0, divide(game_starts, words)

  claim result.script() == packed_script(game_starts, words, start.shape)

  Volume { start, game_starts, words, move_count: tape.move_count(words) }
}

pub fn Volume.start_from(edit self, start: Frozen<Board>) {
  require start.shape == @start.shape
  claim @script() == (old self).script()

  @start = start
}

pub fn Volume.shift_lines(edit self, lines: Int) {
  claim @script() == (old self).script()

  for edit game_start in @game_starts { game_start.line += lines }

  proof lines_dont_matter(old @game_starts, @game_starts, @words, @start.shape)
}

pub inline fn Volume.end_of(self, game: Int) -> Size {
  @game_starts.get(game + 1)?.first_word else @words.size
}

pub fn Volume.game(self, index: Int) -> Game {
  claim result.start == @start and result.moves == @moves_before(index, @end_of(index))

  game_start = @game_starts[index]
  moves = tape.moves_in(@words[game_start.first_word..@end_of(index)], @start.shape)
  Game { line: game_start.line, start: @start, moves }
}

pub fn Records.games(self) -> List<Game> {
  claim audit.turns_of(result) == @turns() and script_of(result) == script_in(@volumes)

  var games = List<Game>()
  for at, volume in @volumes {
    invariant games.size == games_in(@volumes[..at])
    invariant audit.turns_of(games) == turns_among(@turns_by_word(0, at))

    invariant script_of(games) == script_in(@volumes[..at])

    spec earlier = audit.turns_of(games)
    for index in 0..volume.game_starts.size {
      invariant script_of(games) == script_in(@volumes[..at]) + volume.script_before(index)
      invariant audit.turns_of(games)
        == earlier + turns_among(volume.turns_by_word(@first_games[at], volume.end_of(index - 1)))

      spec before = games
      games.push(volume.game(index))
      prove games[..before.size] == before
      proof volume.starts_afresh(index)
      proof volume.one_more_game(index)
      proof volume.has_the_games_turns(
        @first_games[at],
        index,
        volume.game_starts[index].first_word,
      )
    }

    proof turns_among_both(
      @turns_by_word(0, at),
      volume.turns_by_word(@first_games[at], volume.words.size),
    )
  }

  games
}

pub fn Records.line_of(self, volume: Int, game: Int) -> Int {
  @volumes[volume].game_starts[game - @first_games[volume]].line
}

pub fn Records.game_at(self, volume: Int, game: Int) -> Game {
  @volumes[volume].game(game - @first_games[volume])
}

// Counts a game's moves without unpacking them.
pub fn Records.length_of(self, volume: Int, game: Int) -> Int {
  (own, index) = (@volumes[volume], game - @first_games[volume])
  tape.move_count(own.words[own.game_starts[index].first_word..own.end_of(index)])
}

pub fn Records.move_at(self, volume: Int, word: Size) -> Move {
  claim if @turn_at(volume, word) is some(turn) { result == turn.played }

  var move = Move.blank()
  _ = tape.read_move(@volumes[volume].words, word, @shape, edit move)
  move
}

// Some volumes in a row, for one core to work through. Their words are numbered straight through.
pub data Stretch { first_volume: Size, end_volume: Size, words: Size }

// Says whether the stretches follow each other from the first volume up to this one.
pub spec fn run_up_to(stretches: [Stretch], end: Int) -> Bool {
  end == (stretches.last()?.end_volume else 0) and every at, stretch in stretches {
    stretch.first_volume == if at == 0 { 0 } else { stretches[at - 1].end_volume }
  }
}

// Cuts the records into stretches of about one size.
pub fn Records.stretches(self) -> List<Stretch> {
  claim run_up_to(result, @volumes.size)

  total = @volumes.sum(volume => volume.words.size)
  var stretches = List<Stretch>(), first_volume: Size = 0, words: Size = 0, done = 0
  for at, volume in @volumes {
    invariant run_up_to(stretches, first_volume) and first_volume <= at
    invariant at < @volumes.size or first_volume == at

    words += volume.words.size
    done += volume.words.size
    next = @volumes.get(at + 1)?.words.size
    if next is some(size)
        and (2 * done + size) * @stretch_count <= 2 * total * (stretches.size + 1) {
      continue
    }

    stretches.push(Stretch { first_volume, end_volume: at + 1, words })
    (first_volume, words) = (at + 1, 0)
  }

  stretches
}

pub inline fn Records.volumes_in(self, stretch: Stretch) -> [Volume] {
  @volumes[stretch.first_volume..stretch.end_volume]
}

// Where a move is. The game is counted from the start of the records, and the words from the start
// of the volume.
pub data Place { volume: Size, game: Int, game_start: Size, word: Size }

// How far a pass through a stretch has got. So many of its words are in earlier volumes.
pub type Bookmark { first_volume: Size, volume: Size, base: Int = 0, game: Int = 0 }

pub fn Bookmark.new(stretch: Stretch) -> Bookmark {
  claim every records: Records { result.is_before(records, stretch, 0) }

  Bookmark { first_volume: stretch.first_volume, volume: stretch.first_volume }
}

// Finds the next of some of a stretch's words, which have to be in order. Their games' words are
// fetched a little ahead of time.
pub inline fn Records.place_of(self, words: [Size], at: Size, edit bookmark: Bookmark) -> Place {
  claim every stretch: Stretch {
    if (old bookmark).is_before(self, stretch, words[at]) {
      bookmark.is_before(self, stretch, words[at]) and result.is_of(self, stretch, words[at])
    }
  }

  word = words[at]
  while word >= bookmark.base + @volumes[bookmark.volume].words.size {
    invariant every stretch: Stretch {
      if (old bookmark).is_before(self, stretch, word) { bookmark.is_before(self, stretch, word) }
    }

    bookmark.base += @volumes[bookmark.volume].words.size
    (bookmark.volume, bookmark.game) = (bookmark.volume + 1, 0)
  }

  volume = @volumes[bookmark.volume]
  if words.get(at + 8) is some(later) {
    for line in 0..3 { volume.words.prefetch(later - bookmark.base - 32 * line) }
  }

  var game = bookmark.game
  while word - bookmark.base >= volume.end_of(game) { game += 1 }

  bookmark.game = game
  Place {
    volume: bookmark.volume,
    game: @first_games[bookmark.volume] + game,
    game_start: volume.game_starts[game].first_word,
    word: word - bookmark.base,
  }
}
