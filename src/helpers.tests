// What the tests of several modules share.
import ./board { Board, Move }
import ./notation

pub fn board_of(text: Str) -> Board { notation.parse_board(text) else panic("a bad board") }
pub fn move_of(text: Str) -> Move { notation.parse_move(text) else panic("a bad move") }
