// Reads a file of game records.
import ./board { Board }
import ./notation
import ./records { Heading, Records, Volume }
import ./tape

pub table Problem | message: Str {
  bad_setup       | "expected a rectangle of up to 26 by 26, as in `setup k2/.p./2K`"
  other_shape     | "this board isn't the same size as the first one"
  no_setup        | "expected a `setup` line before the first game"
  no_game         | "expected a `game` line between a setup and its moves"
  bad_move        | "expected a move, such as e2-e4, e4xd5, c3-e5xd4 or a7-a8=Q"
}

pub data BadLine { line: Int, problem: Problem, word: Text }
pub data NoRecords {}

// Takes the file a line at a time, so that its text is never all in memory.
pub type Reader {
  line: Int = 0,
  setup: Frozen<Board>? = none,
  is_in_game: Bool = false,
  volumes: List<Volume> = [],
}

pub fn Reader.new() -> Reader { Reader {} }

pub fn Reader.add_line(edit self, line: [u8]) {
  @line += 1
  text = line.cut('#').0
  keyword = text.words().first() else return
  if keyword == "setup" {
    @set_up(text.trim()[keyword.size..].trim())
  } else if keyword == "game" {
    start = @setup else fail @refusal(:no_setup, keyword)
    if not @is_in_game { @volumes.push(Volume { start }) }
    edit volume = @volumes[@volumes.size - 1]
    volume.headings.push(Heading { line: @line, first_word: volume.words.size })
    @is_in_game = true
  } else {
    if not @is_in_game {
      fail @refusal(if @setup is none { :no_setup } else { :no_game }, keyword)
    }

    @add_moves(text)
  }
}

pub fn Reader.finish(take self) -> Records {
  shape = @setup?.shape else fail NoRecords {}
  if @volumes.all(volume => volume.words.is_empty()) { fail NoRecords {} }
  Records.new(shape, take @volumes)
}

fn Reader.set_up(edit self, text: [u8]) {
  start = notation.parse_board(text) else fail @refusal(:bad_setup, text)
  if @setup is some(earlier) and earlier.shape != start.shape { fail @refusal(:other_shape, text) }
  @setup = Frozen.of(start)
  @is_in_game = false
}

fn Reader.add_moves(edit self, text: [u8]) {
  for word in text.words() {
    if notation.parse_move(word) is some(move) {
      edit volume = @volumes[@volumes.size - 1]
      tape.push_move(edit volume.words, volume.start.shape, move)
    } else if not is_move_number(word) {
      fail @refusal(:bad_move, word)
    }
  }
}

fn Reader.refusal(self, problem: Problem, word: [u8]) -> BadLine {
  BadLine { line: @line, problem, word: word.utf8_lossy() }
}

fn is_move_number(word: [u8]) -> Bool {
  word.strip_suffix(".") is some(number) and number.parse_digits(10) is not none
}
