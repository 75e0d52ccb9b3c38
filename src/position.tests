import ./helpers { random_board, random_move }

test "a position keeps up with a board, whether or not the moves are sound" (
  shape: Shape,
  seed: u32,
  wild: Move,
) {
  var rng = random.new(seed)
  var plain = random_board(edit rng, shape)
  var position = Position.of(plain)
  for turn in 0..12 {
    var move = if turn == 6 { wild } else { random_move(edit rng, plain) }
    move.is_marked_capture = rng.chance(0.2)
    if rng.chance(0.2) { move.promotion = u8(rng.below(26)) }
    expect position.fault(move) == plain.fault(move)
    plain.play(move)
    position.play(move)
    expect position == Position.of(plain)
  }
}
