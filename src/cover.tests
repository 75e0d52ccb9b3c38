import random { Rng }

// Costs are whole numbers, so that totals are exact and ties are common.
fn random_problem(edit rng: Rng) -> Problem {
  size = if rng.chance(0.2) { 70 } else { rng.between(0, 9) }
  groups = List.filled_by(size, _ => Group { moves: rng.between(1, 5), floor: F64(rng.below(3)) })
  candidates = List.filled_by(rng.below(10), _ => {
    var covers = BitSet.new(), cost = F64(rng.below(8))
    for group in 0..size {
      if rng.chance(0.35) {
        covers.add(group)
        cost += groups[group].floor
      }
    }

    Candidate { covers, cost }
  })

  Problem { groups, candidates, max_chosen: rng.between(1, 4) }
}

fn every_cover(problem: Problem) -> List<Cover> {
  var covers = List<Cover>()
  for subset in 0..(1 << problem.candidates.size) {
    var chosen = List<Int>(), cost = 0.0, errors = 0
    for index, candidate in problem.candidates {
      if (subset >> index) & 1 == 1 {
        chosen.push(index)
        cost += candidate.cost
      }
    }

    if chosen.size > problem.max_chosen { continue }
    for at, group in problem.groups {
      if not chosen.any(index => problem.candidates[index].covers.has(at)) { errors += group.moves }
    }

    covers.push(Cover { chosen, cost, errors })
  }

  covers
}

test "no cover has fewer errors" (seed: u64) {
  var rng = random.new(seed)
  problem = random_problem(edit rng)
  covers = every_cover(problem)
  found = problem.fewest_errors()
  expect covers.has(found)
  expect covers.all(cover => cover.errors >= found.errors)
}

test "no cover has a lower total" (seed: u64) {
  var rng = random.new(seed)
  problem = random_problem(edit rng)
  covers = every_cover(problem)
  for price in [1.0, 3.0, 1000.0] {
    found = problem.cheapest(price, covers[rng.below(covers.size)], 1_000_000)
    expect covers.has(found.cover) and not found.is_cut_short
    expect covers.all(cover => cover.total(price) >= found.cover.total(price))
  }
}

test "a search that's cut short says so, and is no worse than its start" (seed: u64) {
  var rng = random.new(seed)
  problem = random_problem(edit rng)
  covers = every_cover(problem)
  start = covers[rng.below(covers.size)]
  found = problem.cheapest(3.0, start, rng.below(20))
  expect covers.has(found.cover) and found.cover.total(3.0) <= start.total(3.0)
  expect found.is_cut_short or covers.all(cover => cover.total(3.0) >= found.cover.total(3.0))
}
