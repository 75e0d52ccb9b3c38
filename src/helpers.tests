// What the tests of several modules share.
import ./board { Board, Move }
import ./catalog { Rule }
import ./notation
import ./records { Reader, Records }

pub fn board_of(text: Str) -> Board { notation.parse_board(text) else panic("a bad board") }
pub fn move_of(text: Str) -> Move { notation.parse_move(text) else panic("a bad move") }
pub fn rule_of(text: Str) -> Rule { Rule.parse(text) else panic("a bad rule") }

pub fn records_of(text: Str) -> Records {
  var reader = Reader.new()
  for line in text.lines() { reader.add_line(line) }
  reader.finish()
}
