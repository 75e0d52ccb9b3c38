import random
import ./helpers { random_board, random_move }

test "the bitboards keep up with the board, and find the path that a walk does" (
  shape: Shape,
  seed: u32,
) {
  var rng = random.new(seed)
  var plain = random_board(edit rng, shape)
  var position = Position.of(plain)
  var occupied = Occupancy.of(position)
  for _ in 0..30 {
    move = random_move(edit rng, plain)
    (from, to) = (move.from, move.to)
    if from != to {
      way = if is_small(shape) { Way.between(shape, from, to) } else { Way {} }
      expect occupied.path(position, from, to, way) == walk(position, from, to)
    }

    plain.play(move)
    if position.play(move) { occupied.follow(position, move) }
    expect occupied == Occupancy.of(position)
  }
}
