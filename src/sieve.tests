import random
import ./board { Board }
import ./catalog { all_rules }
import ./helpers { random_board, random_move }

const rule_profiles: List<Profile> = all_rules.map(rule => Profile.of_rule(rule))

// This is the plain version, which asks each part.
fn plain_profile(position: Board, move: Move) -> Profile {
  side = position.at(move.from)?.side else return hopeless
  if position.fault(move) is not none { return hopeless }
  stride = Stride.between(move.from, move.to)
  is_line = Heading.any_line.allows(side, stride)
  parts = [
    bits_where(Heading.all, heading_bit, heading => heading.allows(side, stride)),
    bits_where(Gait.all, gait_bit, gait => gait.is_line == is_line and gait.allows(position, move)),
    bits_where(Capture.all, capture_bit, capture => capture.allows(position, side, move)),
    bits_where(Zone.all, zone_bit, zone => {
      zone.allows_start(position.shape, side, move.from)
        and zone.allows_end(position.shape, side, move.to)
    }),
  ]

  if parts.has(0) { hopeless } else { Profile { bits: parts[0] | parts[1] | parts[2] | parts[3] } }
}

test "a move has the plain version's profile" (seed: u32) {
  var rng = random.new(seed)
  shape = Shape { width: rng.between(1, 7), height: rng.between(1, 7) }
  sieve = Sieve.new(shape)
  position = random_board(edit rng, shape)
  for _ in 0..200 {
    move = random_move(edit rng, position)
    expect sieve.profile(Position.of(position), move) == plain_profile(position, move)
  }
}

test "several victims give the plain version's profile" {
  position = helpers.board_of("..A../.Abb./bbA.b/b.b../b.A..")
  squares = position.shape.squares()
  enemies = squares.filter(square => position.has_enemy(square, :south))
  sieve = Sieve.new(position.shape)
  from = Square { file: 2, rank: each(0, 2, 4) }
  for to in squares {
    for first in enemies {
      for second in enemies {
        move = Move { from, to, taken: [first, second] }
        expect sieve.profile(Position.of(position), move) == plain_profile(position, move)
      }
    }
  }

  row = helpers.board_of("bbbA.bbb")
  move = helpers.move_of("d1-e1" + each("xh1xf1xg1", "xa1xb1xc1", "xf1xh1", "xc1xf1xg1"))
  expect Sieve.new(row.shape).profile(Position.of(row), move) == plain_profile(row, move)
}

test "the rules that survive a move are those that permit it" (shape: Shape, seed: u32) {
  var rng = random.new(seed)
  var position = random_board(edit rng, shape)
  sieve = Sieve.new(shape)
  for _ in 0..12 {
    move = random_move(edit rng, position)
    profile = sieve.profile(Position.of(position), move)
    for i, rule in all_rules {
      if profile.includes(rule_profiles[i]) != rule.permits(position, move) {
        panic("{rule.description()}: {move.notation()} in {position.rows()}")
      }
    }

    position.play(move)
  }
}

test "a slide can cross the largest board" (corner: Bool) {
  position = helpers.board_of("25b" + "/26".repeat(24) + "/A25")
  move = helpers.move_of(if corner { "a1xz26" } else { "z26-z1" })
  profile = Sieve.new(position.shape).profile(Position.of(position), move)
  expect profile.includes(
    Profile.of_rule(
      helpers.rule_of("slides in all eight directions, moving or capturing by landing")
    )
  )
}

test "each rule is counted for the profiles that include it" (profiles: [(u64, u16); 5]) {
  var counter = RuleCounter.new()
  for (bits, moves) in profiles { counter.add(Profile { bits: ~bits }, moves) }
  for i, rule in all_rules {
    expect counter.count(rule) == profiles.sum(((bits, moves)) => {
      if bits & rule_profiles[i].bits == 0 { moves } else { 0 }
    })
  }
}
