// The games that were read, with their moves packed.
import ./board { Board, Move, Shape }
import ./tape

// A game with its moves unpacked, as the plain definitions take it.
pub data Game { line: Int, start: Frozen<Board>, moves: List<Move> }

// Games in a row that start from one position. It's the unit of work that's dealt out to the cores.
pub data Volume {
  start: Frozen<Board>,
  headings: List<Heading> = [],  // There's one for each game.
  words: List<u16> = [],
}

// The line that a game starts on, and its first word in the volume.
pub data Heading { line: Int, first_word: Size }

pub type Records { pub readonly shape: Shape, pub readonly volumes: List<Volume> }

pub fn Records.new(shape: Shape, take volumes: List<Volume>) -> Records {
  Records { shape, volumes }
}

pub inline fn Volume.end_of(self, game: Int) -> Size {
  @headings.get(game + 1)?.first_word else @words.size
}

pub fn Volume.game(self, index: Int) -> Game {
  heading = @headings[index]
  moves = tape.moves_in(@words[heading.first_word..@end_of(index)], @start.shape)
  Game { line: heading.line, start: @start, moves }
}

pub fn Records.game(self, index: Int) -> Game {
  var rest = index
  for volume in @volumes {
    if rest < volume.headings.size { return volume.game(rest) }
    rest -= volume.headings.size
  }

  panic("there's no such game")
}

pub fn Records.games(self) -> List<Game> {
  @volumes.flat_map(volume => List.filled_by(volume.headings.size, index => volume.game(index)))
}

pub fn Records.game_count(self) -> Int { @volumes.sum(volume => volume.headings.size) }

pub fn Records.move_count(self) -> Int { @volumes.sum(volume => tape.move_count(volume.words)) }
