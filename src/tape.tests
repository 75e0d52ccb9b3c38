import ./helpers { move_of }

test "moves read back as they were packed" (shape: Shape, moves: List<Move>) {
  var words = List<u16>()
  for move in moves { push_move(edit words, shape, move) }
  expect moves_in(words, shape) == moves
  expect move_count(words) == moves.size
}

test "a plain move on a small board takes one word" {
  shape = Shape { width: 16, height: 8 }
  move = move_of(each("a1-p8", "p8xa1", "p1-a8"))
  var words = List<u16>()
  push_move(edit words, shape, move)
  expect words.size == 1 and moves_in(words, shape) == [move]
}
