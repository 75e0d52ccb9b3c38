import bitset { BitSet }
import random { Rng }
import ./cover { MoveCount }
import ./plain_cover as plain

fn random_group(edit rng: Rng, most_moves: Int, floor: F64) -> Group {
  all = rng.between(1, most_moves)
  Group { moves: MoveCount { all, distinct: rng.between(1, all) }, floor }
}

// It may be paid on distinct errors, on every copy, or partly on each.
fn random_price(edit rng: Rng, bits: F64) -> Price {
  per_distinct = bits * F64(rng.below(3)) / 2.0
  Price { per_distinct, per_copy: bits - per_distinct }
}

// Costs are whole numbers, so that totals are exact and ties are common.
fn random_problem(edit rng: Rng, most_candidates: Int = 10) -> plain.Problem {
  size = if rng.chance(0.2) { 70 } else { rng.between(0, 9) }
  groups = List.filled_by(size, _ => random_group(edit rng, 5, F64(rng.below(3))))
  candidates = List.filled_by(rng.below(most_candidates), _ => {
    var covers = BitSet.new(), cost = F64(rng.below(8))
    for group in 0..size {
      if rng.chance(0.35) {
        covers.add(group)
        cost += groups[group].floor
      }
    }

    plain.Candidate { covers, cost }
  })

  plain.Problem { groups, candidates, max_chosen: rng.between(1, 4) }
}

fn fast(problem: plain.Problem) -> Problem {
  var built = Problem.new(problem.groups, problem.max_chosen)
  for candidate in problem.candidates {
    var words = copy candidate.covers.key()
    words.grow_to(built.width, 0)
    built.add(words, candidate.cost)
  }

  built
}

fn every_cover(problem: plain.Problem) -> List<Cover> {
  var covers = List<Cover>()
  for subset in 0..(1 << problem.candidates.size) {
    var chosen = List<Int>(), cost = 0.0, errors = MoveCount {}
    for index, candidate in problem.candidates {
      if (subset >> index) & 1 == 1 {
        chosen.push(index)
        cost += candidate.cost
      }
    }

    if chosen.size > problem.max_chosen { continue }
    for at, group in problem.groups {
      if chosen.any(index => problem.candidates[index].covers.has(at)) { continue }
      errors.all += group.moves.all
      errors.distinct += group.moves.distinct
    }

    covers.push(Cover { chosen, cost, errors })
  }

  covers
}

test "no cover has fewer errors than fewest_errors finds" (seed: u64) {
  var rng = random.new(seed)
  problem = random_problem(edit rng)
  covers = every_cover(problem)
  found = fewest_errors(fast(problem))
  expect covers.has(found)
  expect covers.all(cover => cover.errors.all >= found.errors.all)
}

test "no cover has a lower total than a finished search finds" (seed: u64) {
  var rng = random.new(seed)
  problem = random_problem(edit rng)
  covers = every_cover(problem)
  for bits in [1.0, 3.0, 1000.0] {
    price = random_price(edit rng, bits)
    found = cheapest(fast(problem), price, covers[rng.below(covers.size)], 1_000_000)
    expect covers.has(found.cover) and not found.is_cut_short
    expect covers.all(cover => cover.total(price) >= found.cover.total(price))
  }
}

test "a search that's cut short says so, and is no worse than its start" (seed: u64) {
  var rng = random.new(seed)
  problem = random_problem(edit rng)
  covers = every_cover(problem)
  start = covers[rng.below(covers.size)]
  price = random_price(edit rng, 3.0)
  found = cheapest(fast(problem), price, start, rng.below(20))
  expect covers.has(found.cover) and found.cover.total(price) <= start.total(price)
  expect found.is_cut_short or covers.all(cover => cover.total(price) >= found.cover.total(price))
}

test "however little effort a search has, room for more candidates never raises its total" (
  seed: u64,
) {
  var rng = random.new(seed)
  problem = fast(random_problem(edit rng, 120))
  (price, effort) = (random_price(edit rng, [1.0, 4.0, 16.0][rng.below(3)]), rng.below(1000))
  totals = [1, 2, 3, 4, rng.between(5, 7)].map(max_chosen => {
    sized = problem.with_max_chosen(max_chosen)
    found = cheapest_with_retries(sized, price, fewest_errors(sized), effort, 4)
    expect found.cover == sized.cover_of(found.cover.chosen)
      and found.cover.chosen.size <= max_chosen
    found.cover.total(price)
  })

  expect totals.reversed().is_sorted()
}

test "the search finds what the plain version does, and is cut short when that is" (seed: u64) {
  set_time_limit(120s)
  var rng = random.new(seed)
  var problem = random_problem(edit rng, if rng.chance(0.5) { 120 } else { 400 })
  if rng.chance(0.7) {
    for edit candidate in problem.candidates { candidate.cost += F64(rng.below(4)) * 0.1 }
  }

  start = problem.cover_of([])
  expect fewest_errors(fast(problem)) == problem.fewest_errors()
  price = random_price(edit rng, [1.0, 4.0, 16.0][rng.below(3)])
  for effort in [rng.below(100), rng.below(1000), rng.below(10_000)] {
    expect cheapest(fast(problem), price, start, effort) == problem.cheapest(price, start, effort)
  }
}

test "the search finds what the plain version does when its branches are tried in waves" (
  seed: u64,
) {
  set_time_limit(120s)
  var rng = random.new(seed)
  groups = List.filled_by(24, _ => random_group(edit rng, 9, 0.0))
  candidates = List.filled_by(2 * min_wave_steps + 60, _ => plain.Candidate {
    covers: BitSet.of(List.filled_by(5, _ => rng.below(24))),
    cost: 5.0 + 0.1 * F64(rng.below(30)),
  })

  problem = plain.Problem { groups, candidates, max_chosen: 4 }
  (start, effort) = (problem.cover_of([]), rng.below(3 * speculative_effort))
  price = random_price(edit rng, 4.0)
  expect cheapest(fast(problem), price, start, effort) == problem.cheapest(price, start, effort)
}
