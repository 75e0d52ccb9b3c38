// The games that were read, with their moves packed.
import ./board { Board, Move, Shape }
import ./tape

// A game with its moves unpacked, as the plain definitions take it.
pub data Game { line: Int, start: Frozen<Board>, moves: List<Move> }

// Some games in a row that start from one position.
pub data Volume {
  start: Frozen<Board>,
  headings: List<Heading>,  // There's one for each game.
  words: List<u16>,
  move_count: Int,
}

// The line that a game starts on, and its first word in the volume.
pub data Heading { line: Int, first_word: Size }

pub type Records {
  pub readonly shape: Shape,
  pub readonly volumes: List<Volume>,
  pub readonly game_count: Int,
  pub readonly move_count: Int,
  stretch_count: Int,
  first_games: List<Int>,  // These are the numbers of the volumes' first games.
}

// The parser only makes records that are sound.
pub spec fn Records.is_sound(self) -> Bool {
  self == Records.new(@shape, @volumes, @stretch_count)
    and every volume in @volumes { is_whole(volume, @shape) }
}

spec fn is_whole(volume: Volume, shape: Shape) -> Bool {
  volume.start.shape == shape
    and volume.move_count == tape.move_count(volume.words)
    and volume.headings.first()?.first_word == 0
    and every game, heading in volume.headings {
      heading.first_word <= volume.end_of(game) <= volume.words.size
        and tape.is_sound(volume.words[heading.first_word..volume.end_of(game)], shape)
    }
}

// The work is cut into about `stretch_count` stretches. No answer depends on that.
pub fn Records.new(shape: Shape, take volumes: List<Volume>, stretch_count: Int) -> Records {
  var first_games = List<Int>(), game_count = 0
  for volume in volumes {
    first_games.push(game_count)
    game_count += volume.headings.size
  }

  move_count = volumes.sum(volume => volume.move_count)
  Records { shape, volumes, game_count, move_count, stretch_count, first_games }
}

pub fn Volume.new(start: Frozen<Board>, headings: [Heading], words: [u16]) -> Volume {
  Volume { start, headings, words, move_count: tape.move_count(words) }
}

pub inline fn Volume.end_of(self, game: Int) -> Size {
  @headings.get(game + 1)?.first_word else @words.size
}

pub fn Volume.game(self, index: Int) -> Game {
  heading = @headings[index]
  moves = tape.moves_in(@words[heading.first_word..@end_of(index)], @start.shape)
  Game { line: heading.line, start: @start, moves }
}

pub fn Records.games(self) -> List<Game> {
  @volumes.flat_map(volume => List.filled_by(volume.headings.size, index => volume.game(index)))
}

pub fn Records.line_of(self, volume: Int, game: Int) -> Int {
  @volumes[volume].headings[game - @first_games[volume]].line
}

pub fn Records.move_at(self, volume: Int, word: Size) -> Move {
  var move = Move.blank()
  _ = tape.read_move(@volumes[volume].words, word, @shape, edit move)
  move
}

// Some volumes in a row, for one core to work through. Their words are numbered straight through.
pub data Stretch { first_volume: Size, end_volume: Size, words: Size }

// Cuts the records into stretches of about one size.
pub fn Records.stretches(self) -> List<Stretch> {
  total = @volumes.sum(volume => volume.words.size)
  var stretches = List<Stretch>(), first_volume: Size = 0, words: Size = 0, done = 0
  for at, volume in @volumes {
    words += volume.words.size
    done += volume.words.size
    next = @volumes.get(at + 1)?.words.size
    if next is some(size)
        and (2 * done + size) * @stretch_count <= 2 * total * (stretches.size + 1) {
      continue
    }

    stretches.push(Stretch { first_volume, end_volume: at + 1, words })
    (first_volume, words) = (at + 1, 0)
  }

  stretches
}

pub inline fn Records.volumes_in(self, stretch: Stretch) -> [Volume] {
  @volumes[stretch.first_volume..stretch.end_volume]
}

// Where a move is. The game is counted from the start of the records, and the words from the start
// of the volume.
pub data Place { volume: Size, game: Int, game_start: Size, word: Size }

// Visits some of a stretch's words, which have to be in order. Their games' words are fetched a
// little ahead of time.
pub inline fn Records.each_place(self, stretch: Stretch, words: [Size], visit: fn(Place)) {
  var index = stretch.first_volume, base = 0, game = 0
  for at, word in words {
    while word >= base + @volumes[index].words.size {
      base += @volumes[index].words.size
      (index, game) = (index + 1, 0)
    }

    volume = @volumes[index]
    if words.get(at + 8) is some(later) {
      for line in 0..3 { volume.words.prefetch(later - base - 32 * line) }
    }

    while word - base >= volume.end_of(game) { game += 1 }
    visit(Place {
      volume: index,
      game: @first_games[index] + game,
      game_start: volume.headings[game].first_word,
      word: word - base,
    })
  }
}
