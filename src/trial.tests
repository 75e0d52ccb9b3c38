import random
import ./helpers { board_of, miscopied_game, move_of, random_rules }
import ./plain_emend

// Returns the moves that a new first move makes into errors or out of them.
fn flipped_by(first: Str, rule: Str, start: Str, played: Str) -> List<Size> {
  (position, moves) = (board_of(start), played.words().map(word => move_of(word)))
  referee = Referee.new(RuleSet.parse("A: {rule}"), position.shape)
  var trial = Trial.new(position.shape)
  course = Course.new(referee, position, moves, moves.map(_ => true))
  _ = trial.count_errors(referee, course, 0, move_of(first), moves.size)
  trial.flipped
}

test "a change reaches the moves that pass its squares, or are blocked or flanked from them" {
  expect flipped_by("b1-b2", "slides orthogonally, never capturing", "3/A2/1A1", "b1-c1 a2-c2")
    == [1]
  horse = "leaps unless blocked 1 by 2, never capturing"
  expect flipped_by("c3-a2", horse, "2A/3/A2", "c3-b1 a1-b3") == [1]
  flanker = "steps orthogonally, moving or capturing by flanking"
  expect flipped_by("c2-c1", flanker, "A1A/1a1", "c2-b2 a2-a1xb1") == [1]
}

test "a change reaches a move that comes long after it" {
  wait = "a2-b2 b2-a2 ".repeat(each(31, 32, 100))
  expect flipped_by("b1-c1", "steps sideways, never capturing", "A2/1A1", "b1-a1 {wait}c1-b1")
    == [wait.words().count() + 1]
}

test "a trial finds the errors of a plain replay, or that there are too many" (seed: u64) {
  var rng = random.new(seed)
  (low, high) = [(2, 5), (5, 8), (12, 13)][rng.below(3)]
  shape = Shape { width: rng.between(low, high), height: rng.between(low, high) }
  rules = random_rules(edit rng)
  game = miscopied_game(edit rng, rules, shape, rng.below(150))
  referee = Referee.new(rules, shape)

  // No other move can be corrected instead, so only the limit stops a trial.
  course = Course.new(referee, game.start, game.moves, game.moves.map(_ => true))
  before = plain_emend.errors(rules, game)
  expect course.error_count() == before.size

  var trial = Trial.new(shape)
  places = List.filled_by(game.moves.size, at => at)
  for at in rng.sample(places, 4) {
    for (move, _) in plain_emend.permitted_variants(rules, game, at) {
      after = plain_emend.errors(rules, plain_emend.with_move(game, at, move))
      expect trial.count_errors(referee, course, at, move, after.size - 1) is none
      expect trial.count_errors(referee, course, at, move, after.size) == after.size
      expect trial.flipped == places.filter(place => before.has(place) != after.has(place))
    }
  }
}

test "a trial within its limit only gives up if a later correction leaves fewer errors" (
  seed: u64,
) {
  var rng = random.new(seed)
  shape = Shape { width: rng.between(2, 5), height: rng.between(2, 5) }
  rules = random_rules(edit rng)
  game = miscopied_game(edit rng, rules, shape, rng.below(40))
  is_corrected = game.moves.map(_ => rng.chance(0.2))
  referee = Referee.new(rules, shape)
  course = Course.new(referee, game.start, game.moves, is_corrected)
  var trial = Trial.new(shape), later = List<Int>()
  for at in reverse 0..game.moves.size {
    var counts = List<Int>()
    for (move, _) in plain_emend.permitted_variants(rules, game, at) {
      count = plain_emend.errors(rules, plain_emend.with_move(game, at, move)).size
      found = trial.count_errors(referee, course, at, move, game.moves.size)
      expect found == count or (found is none and later.any(other => other < count))
      counts.push(count)
    }

    if not is_corrected[at] { later.extend(counts) }
  }
}

test "a trial gives up on a stranded piece if its next move could have put it there" {
  (start, moves) = (board_of("4/R3"), [move_of("a1-b1"), move_of("b1-c1")])
  referee = Referee.new(RuleSet.parse("R: slides sideways, never capturing"), start.shape)
  is_corrected = each(false, true)
  course = Course.new(referee, start, moves, [false, is_corrected])
  var trial = Trial.new(start.shape)
  expect trial.count_errors(referee, course, 0, move_of("a1-d1"), 2)
    == if is_corrected { 1 } else { none }
}

test "a trial goes on if a victim or a promotion would make the two positions differ" {
  (first, second) = each(("c1-d1", "b1-c1xa1"), ("c1-d1", "b1-c1=Q"), ("c1-d1=Q", "b1-c1"))
  (start, moves) = (board_of("r1R1"), [move_of("c1-b1"), move_of(second)])
  rules = RuleSet.parse("R: slides sideways, moving or capturing by withdrawal")
  referee = Referee.new(rules, start.shape)
  course = Course.new(referee, start, moves, [false, false])
  var trial = Trial.new(start.shape)
  expect trial.count_errors(referee, course, 0, move_of(first), 2) == 1
}
