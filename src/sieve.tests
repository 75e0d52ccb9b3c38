import random
import ./catalog { all_rules }
import ./helpers { random_board, random_move }

const rule_profiles: List<Profile> = all_rules.map(rule => Profile.of_rule(rule))

// The moves are played, sound or not, so the bitboards also have to keep up with the board.
test "the rules that survive a move are those that permit it" (shape: Shape, seed: u32) {
  var rng = random.new(seed)
  var position = random_board(edit rng, shape)
  var occupied = Occupancy.of(position)
  sieve = Sieve.new(shape)
  for _ in 0..12 {
    move = random_move(edit rng, position)
    profile = sieve.profile(position, occupied, move)
    for i, rule in all_rules {
      if profile.includes(rule_profiles[i]) != rule.permits(position, move) {
        panic("{rule.description()}: {move.notation()} in {position.rows()}")
      }
    }

    position.play(move)
    occupied.follow(position, move)
    expect occupied == Occupancy.of(position)
  }
}

test "a slide can cross the largest board" (corner: Bool) {
  position = helpers.board_of("25b" + "/26".repeat(24) + "/A25")
  move = helpers.move_of(if corner { "a1xz26" } else { "z26-z1" })
  profile = Sieve.new(position.shape).profile(position, Occupancy.of(position), move)
  expect profile.includes(
    Profile.of_rule(
      helpers.rule_of("slides in all eight directions, moving or capturing by landing")
    )
  )
}
