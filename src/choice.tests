import random
import ./helpers { board_of, miscopied_game, move_of, random_rules }
import ./plain_emend

// Gives each correction as its move's number, its new move and how many rivals it has.
fn corrected(start: Str, played: Str, slips: Int = 3) -> List<(Int, Text, Int)> {
  rules = RuleSet.parse("R: slides orthogonally, moving or capturing by landing")
  moves = played.words().map(word => move_of(word))
  game = Game { line: 1, start: Frozen.of(board_of(start)), moves }
  choices = Corrector.new(rules, game.start.shape).correct(game, slips)
  choices.map(choice => (choice.made.at + 1, choice.made.move.notation(), choice.rival_count))
}

test "a legal move is corrected if it spoils later ones" {
  expect corrected("4/4/4/R3", "a1-a3 a4-d4 d4-d1") == [(1, "a1-a4", 0)]
}

test "nothing is corrected unless that leaves fewer errors" {
  expect corrected("4/4/4/R3", each("", "a1-a4 a4-d4", "b2-c3", "a1-b2 b2-b3")) == []
}

test "the correction that helps most is made first" {
  played = "a1xa2 a2-a3 a4-d4 d4-d1 d1-b1"
  expect corrected("4/4/4/R3", played, 0) == []
  expect corrected("4/4/4/R3", played, 1) == [(2, "a2-a4", 0)]
  expect corrected("4/4/4/R3", played, Int.max_value()) == [(1, "a1-a2", 0), (2, "a2-a4", 0)]
}

test "a correction that leaves as many errors, but other ones, isn't a rival" {
  expect corrected("4/4/4/R2R", "a1xa2 d1xd2", 1) == [(1, "a1-a2", 0)]
}

test "no move is corrected twice" {
  // Once its x is gone, landing on a3 would mend the rest.
  expect corrected("4/4/4/R3", "a1xa2 a3-d3 d3-d4") == [(1, "a1-a2", 0)]
}

test "the corrections and their rivals are those of the plain version" (seed: u64) {
  var rng = random.new(seed)
  side = if rng.chance(0.05) { 12 } else { rng.between(2, 6) }
  shape = Shape { width: side, height: side + rng.below(2) }
  rules = random_rules(edit rng)
  game = miscopied_game(edit rng, rules, shape, rng.below(if rng.chance(0.1) { 90 } else { 25 }))

  // The rules that are given may not be those that it was played by.
  given = if rng.chance(0.2) { random_rules(edit rng) } else { rules }
  slips = rng.below(6)
  expect Corrector.new(given, shape).correct(game, slips) == plain_emend.choices(given, game, slips)
}
