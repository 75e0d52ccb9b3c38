// Finds the cheapest cover by branch and bound.
//
// Which covers it tries, and so whether it's cut short, is part of the report. So it takes just the
// steps of the plain version in plain_cover.tests, and adds up the same floats in the same order.
import parallel
import ./cover {
  Cover, Group, Price, Problem, each_in, overlaps, remove_all, take_shared, with_margin,
}

// Returns a cover with as few errors as any can have, whatever it costs. This search is always
// carried to its end, so it decides whether the records can be explained.
pub simd fn fewest_errors(problem: Problem) -> Cover {
  // A candidate is no use here if another covers all that it does.
  var by_size = List.filled_by(problem.reaches.size, reach => reach)
  by_size.sort_by_int(reach => -problem.reaches[reach].size)
  var widest = List<Int>(), beyond = List<List<u64>>()
  for reach in by_size {
    covers = problem.set(reach)
    if beyond.all(outside => overlaps(covers, outside)) {
      widest.push(reach)
      beyond.push(covers.map(word => ~word))
    }
  }

  groups = problem.groups.map(group => Group { ..group, floor: 0.0 })
  var free = Problem.new(groups, problem.max_chosen)
  for reach in widest { free.add(problem.set(reach), 0.0) }
  found = cheapest(free, Price { per_copy: 1.0 }, free.cover_of([]), Int.max_value()).cover
  problem.cover_of(found.chosen.map(index => problem.reaches[widest[index]].cheapest))
}

// If the search wasn't cut short, no cover has a lower total.
pub data Found { cover: Cover, is_cut_short: Bool }

// A search can spend all of its effort on long covers, and miss a short one that's far better. So
// if it's cut short, this tries with fewer candidates to a cover, and starts again from any gain.
// The retries count down from `largest_retry` at most, so a huge `max_chosen` takes just a few. Its
// total is never above what it would be with a smaller `max_chosen` that's within `largest_retry`.
// `fewest` has to be the answer of `fewest_errors`.
pub fn cheapest_with_retries(
  problem: Problem,
  error_price: Price,
  fewest: Cover,
  effort: Int,
  largest_retry: Int,
) -> Found {
  found = cheapest(problem, error_price, fewest, effort)
  if not found.is_cut_short or problem.max_chosen == 1 { return found }
  smaller = problem.with_max_chosen(min(problem.max_chosen - 1, largest_retry))
  short = cheapest_with_retries(smaller, error_price, fewest_errors(smaller), effort, largest_retry)
  if short.cover.total(error_price) >= found.cover.total(error_price) { return found }
  cheapest(problem, error_price, short.cover, effort)
}

// Looks for the cover with the lowest total, and returns `start` unless it finds a better one. It
// stops after weighing about `effort` candidates.
pub simd fn cheapest(problem: Problem, error_price: Price, start: Cover, effort: Int) -> Found {
  terms = Terms { problem, error_price }
  var search = Search { best: problem.polish(start, error_price, Int.max_value()), effort }
  stakes = stakes_of(problem, error_price)
  root = Node {
    chosen: [],
    open: problem.left_open([]),
    total: stakes.sum(stake => stake.penalty),
    bound: stakes.sum(stake => stake.floor),
    stakes,
  }

  search.explore_root(terms, root)
  Found {
    cover: problem.polish(search.best, error_price, Int.max_value()),
    is_cut_short: search.effort < 0,
  }
}

// A group costs its penalty if it's left open, and at least its floor whatever is done with it.
data Stake { penalty: F64, floor: F64 }

// Raises each floor in turn, as far as the candidates' costs leave room for. This is dual ascent.
simd fn stakes_of(problem: Problem, error_price: Price) -> List<Stake> {
  var stakes = problem.groups.map(group => {
    penalty = error_price.of(group.moves)
    Stake { penalty, floor: min(group.floor, penalty) }
  })

  // Each group has a column, with a bit for each reach that covers it.
  height = problem.reaches.size.ceil_div(64)
  var columns = List.filled(stakes.size * height, u64(0))
  var room = List.filled_by(problem.reaches.size, reach => {
    var floors = 0.0
    for group in problem.groups_of(reach) {
      floors += stakes[group].floor
      columns[group * height + reach / 64] |= u64(1) << (reach % 64)
    }

    problem.candidates[problem.reaches[reach].cheapest].cost - floors
  })

  for group in reverse 0..stakes.size {
    column = columns.chunk(group, height)
    var rise = stakes[group].penalty - stakes[group].floor
    each_in(column, reach => { rise = min(rise, room[reach]) })
    if rise == 0.0 { continue }
    stakes[group].floor += rise
    each_in(column, reach => { room[reach] -= rise })
  }

  stakes
}

// What stays the same throughout a search.
data Terms { problem: read Problem, error_price: Price }

// Adding a 0 changes nothing, and is quicker than skipping it.
inline fn Terms.at_stake(self, reach: Int, stakes: [Stake]) -> Stake {
  var penalty = 0.0, floor = 0.0
  for group in @problem.groups_of(reach) {
    penalty += stakes[group].penalty
    floor += stakes[group].floor
  }

  Stake { penalty, floor }
}

inline fn Terms.close(self, reach: Int, edit open: [u64], edit stakes: [Stake]) {
  remove_all(edit open, @problem.set(reach))
  for group in @problem.groups_of(reach) { stakes[group] = Stake { penalty: 0.0, floor: 0.0 } }
}

// `total` is that of stopping here, and no cover that goes on from here is below `bound`. A group's
// stake is 0 once it's no longer open.
data Node { chosen: List<Int>, open: List<u64>, stakes: List<Stake>, total: F64, bound: F64 }

// What choosing a reach's cheapest candidate would take off a node's total, and add to its bound.
// Steps that waste least for their gain have the lowest rank, and come first.
data Step { reach: Int, gain: F64, waste: F64, rank: F64 }

inline fn Terms.step(self, reach: Int, node: Node) -> Step {
  cost = @problem.candidates[@problem.reaches[reach].cheapest].cost
  saved = @at_stake(reach, node.stakes)
  (gain, waste) = (saved.penalty - cost, cost - saved.floor)
  Step { reach, gain, waste, rank: (waste + 1.0) / gain }
}

// A candidate's gain only falls as others are chosen, and its waste only rises, so one that isn't
// useful at a node is no use further down.
inline fn Step.is_useful(self, node: Node, to_beat: F64) -> Bool {
  @gain > 0.0 and node.bound + @waste < to_beat
}

data Search { best: Cover, effort: Int, is_speculative: Bool = false }

inline fn Search.to_beat(self, terms: Terms) -> F64 { @best.total(terms.error_price) }

// Takes the node's own cover if it's the best yet, and returns how many more it may choose.
inline fn Search.arrive(edit self, terms: Terms, node: Node) -> Int {
  if node.total < @to_beat(terms) {
    cover = terms.problem.cover_of(node.chosen)
    if cover.total(terms.error_price) < @to_beat(terms) { @best = cover }
  }

  terms.problem.max_chosen - node.chosen.size
}

simd fn Search.explore_root(edit self, terms: Terms, root: Node) {
  slots = @arrive(terms, root)
  if slots == 0 { return }
  @effort -= terms.problem.reaches.size
  var steps = List<Step>()
  for reach in 0..terms.problem.reaches.size {
    step = terms.step(reach, root)
    if step.is_useful(root, @to_beat(terms)) { steps.push(step) }
  }

  steps.sort_by(step => step.rank)
  @descend(terms, root, steps, slots)
}

// Tries each step in turn, for as long as there's hope and effort.
simd fn Search.descend(edit self, terms: Terms, node: Node, steps: [Step], slots: Int) {
  bounds = terms.suffix_bounds(node, steps, slots)
  var at = 0, width = 1
  while at < steps.size and @effort >= 0 and bounds[at] < @to_beat(terms) {
    (first, effort, to_beat) = (at, @effort, @to_beat(terms))
    if width == 1 or @is_speculative or steps.size - at < min_wave_steps {
      @branch(terms, node, steps[at..])
      at += 1
    } else {
      at += @branch_in_wave(terms, node, steps[at..], bounds[at..].first_items(width))
    }

    // Speculation is wasted while better covers are still turning up, or branches are too large
    // for it.
    is_calm =
      @to_beat(terms) == to_beat and effort - @effort < (at - first) * speculative_effort / 2
    width = if is_calm { min(4 * width, max_wave_width) } else { 1 }
  }
}

const max_wave_width = 256
const min_wave_steps = 100         // A branch with fewer steps isn't worth another core.
const speculative_effort = 20_000  // A larger branch is done over, with waves of its own.

// Speculates on some branches on all cores, and returns how many it settled. An attempt only counts
// if those before it left the best cover alone, and left it enough effort.
fn Search.branch_in_wave(edit self, terms: Terms, node: Node, steps: [Step], bounds: [F64]) -> Int {
  before = Search {
    best: copy @best,
    effort: min(@effort, speculative_effort),
    is_speculative: true,
  }

  promising = bounds.count(bound => bound < @to_beat(terms))
  attempts = parallel.filled_by(promising, at => {
    var attempt = copy before
    attempt.branch(terms, node, steps[at..])
    attempt
  })

  for at, attempt in attempts {
    if @effort < 0 or @best != before.best or not (bounds[at] < @to_beat(terms)) { return at }
    spent = before.effort - attempt.effort
    if attempt.effort >= 0 and spent <= @effort {
      (@best, @effort) = (attempt.best, @effort - spent)
    } else {
      @branch(terms, node, steps[at..])
    }
  }

  attempts.size
}

// Tries the covers that add the first of these steps to the parent's, and then some of the others.
simd fn Search.branch(edit self, terms: Terms, parent: Node, choices: [Step]) {
  (taken, live) = (choices[0], choices[1..])
  if not (parent.bound + taken.waste < @to_beat(terms)) { return }
  var node = copy parent
  node.chosen.push(terms.problem.reaches[taken.reach].cheapest)
  node.total -= taken.gain
  node.bound += taken.waste
  terms.close(taken.reach, edit node.open, edit node.stakes)

  slots = @arrive(terms, node)
  if slots == 0 { return }
  @effort -= live.size
  to_beat = @to_beat(terms)
  if slots == 1 {
    is_enough = live.any(step => {
      node.total - step.gain < to_beat and node.total - terms.step(step.reach, node).gain < to_beat
    })

    if not is_enough { return }
  }

  steps = terms.useful_steps(parent, node, live, to_beat)
  @descend(terms, node, steps, slots)
}

// Brings the parent's steps up to date, now that some more groups are closed. Those that cover none
// of them are unchanged, and still in order.
inline fn Terms.useful_steps(
  self,
  parent: Node,
  node: Node,
  live: [Step],
  to_beat: F64,
) -> List<Step> {
  var same = List<(Int, Step)>(), changed = List<(Int, Step)>()
  same.reserve(live.size)
  var closed = copy parent.open
  remove_all(edit closed, node.open)
  room = with_margin(to_beat) - node.bound
  for at, step in live {
    covers = @problem.set(step.reach)
    if not overlaps(covers, closed) {
      if step.is_useful(node, to_beat) { same.push((at, step)) }
    } else if step.may_stay_useful(parent.stakes, covers[0] & closed[0], room) {
      fresh = @step(step.reach, node)
      if fresh.is_useful(node, to_beat) { changed.push((at, fresh)) }
    }
  }

  changed.sort_by(((_, step)) => step.rank)
  var steps = List<Step>(), next = 0
  steps.reserve(same.size + changed.size)
  for (at, step) in same {
    while changed.get(next) is some((other_at, other))
        and (other.rank, other_at) < (step.rank, at) {
      steps.push(other)
      next += 1
    }

    steps.push(step)
  }

  for (_, step) in changed[next..] { steps.push(step) }
  steps
}

// Most steps that change lose so much by the commonest groups alone that they needn't be weighed.
inline fn Step.may_stay_useful(self, stakes: [Stake], take lost: u64, room: F64) -> Bool {
  var gain = with_margin(@gain), waste = @waste
  while lost != 0 {
    stake = stakes[lost.trailing_zeros()]
    gain -= stake.penalty
    waste += stake.floor
    if (gain < 0.0) | (waste > room) { return false }
    lost &= lost - 1
  }

  true
}

// For each position, returns a bound on the covers that only use the steps from there on. They
// can't gain more than their best few do, and they pay in full for groups that none of them covers.
inline fn Terms.suffix_bounds(self, node: Node, steps: [Step], slots: Int) -> List<F64> {
  var bounds = List.filled(steps.size, 0.0), best_gains = List<F64>()
  var unreached = copy node.open
  var bound = node.total, by_gains = node.total
  for at, step in reverse steps {
    if overlaps(@problem.set(step.reach), unreached) {
      var penalty = 0.0, floor = 0.0
      take_shared(edit unreached, @problem.set(step.reach), group => {
        penalty += node.stakes[group].penalty
        floor += node.stakes[group].floor
      })

      bound -= penalty - floor
    }

    if best_gains.size < slots or step.gain > best_gains[slots - 1] {
      best_gains.insert(best_gains.partition_point(gain => gain >= step.gain), step.gain)
      best_gains.truncate(slots)
      by_gains = node.total - best_gains.sum()
    }

    bounds[at] = max(bound, by_gains)
  }

  bounds
}
