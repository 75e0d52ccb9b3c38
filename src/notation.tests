import ./helpers { parse_move }

test "a board is read from the top down" {
  position = parse_board("k2/.p./2K") else panic("refused")
  expect position.rows() == ["k..", ".p.", "..K"]
  expect position.at(Square { file: 2, rank: 0 }) == Piece { kind: 10, side: :south }
}

test "a board can be 26 by 26, and no larger" {
  expect parse_board("26" + "/26".repeat(25))?.shape == Shape { width: 26, height: 26 }
  expect parse_board("26" + "/26".repeat(26)) is none
  expect parse_board(each("27", "26.", "99999999999999999999999")) is none
}

test "a board has to be a rectangle of letters, periods and numbers" {
  expect parse_board(each("", "/", "2/3", "2/", "0", "K?", "é")) is none
}

test "a move reads back as it's written" (move: Move) { expect parse_move(move.notation()) == move }

test "a garbled move is refused" {
  expect parse_move(each("", "e2", "e2e4", "e2-", "e2-e", "e0-e1", "e2-e27", "e2-e100")) is none
  expect parse_move(each("E2-e4", "e2-e4x", "e2-e4=", "e2-e4=1", "e2-e4=QQ", "e2-e4-e5")) is none
}

test "if a damaged move is read at all, it's read as it's written" {
  var text = copy "a10-b2xc3=Q".bytes
  text[each(0..text.size)] = u8(each(0..256))
  if parse_move(text) is some(move) { expect move.notation().bytes.equals_no_case_ascii(text) }
}
