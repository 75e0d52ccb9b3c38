// The plain version of cover.stet and search.stet, which have to give just the same answers.
import bitset { BitSet }
import ./cover { Cover, Group, MoveCount, Price }
import ./search { Found }

pub data Candidate { covers: BitSet, cost: F64 }
pub data Problem { groups: List<Group>, candidates: List<Candidate>, max_chosen: Int }

pub fn Problem.cover_of(self, chosen: [Int]) -> Cover {
  open = @left_open(chosen)
  var errors = MoveCount {}
  for group in open.iter() {
    errors.all += @groups[group].moves.all
    errors.distinct += @groups[group].moves.distinct
  }

  in_order = chosen.sorted()  // The same choice always adds up to exactly the same cost.
  Cover { chosen: in_order, cost: in_order.sum(index => @candidates[index].cost), errors }
}

fn Problem.left_open(self, chosen: [Int]) -> BitSet {
  var open = BitSet.new().complement(@groups.size)
  for index in chosen { open.remove_all(@candidates[index].covers) }
  open
}

// Returns a cover with as few errors as any can have, whatever it costs. This search is always
// carried to its end, so it decides whether the records can be explained.
pub fn Problem.fewest_errors(self) -> Cover {
  // A candidate is no use here if another covers all that it does.
  var widest = List<Int>()
  for index in @distinct_candidates().sorted_by(index => -@candidates[index].covers.count()) {
    covers = @candidates[index].covers
    if not widest.any(kept => @candidates[kept].covers.has_all(covers)) { widest.push(index) }
  }

  free = Problem {
    groups: @groups.map(group => Group { ..group, floor: 0.0 }),
    candidates: widest.map(index => Candidate { covers: @candidates[index].covers, cost: 0.0 }),
    max_chosen: @max_chosen,
  }

  found = free.cheapest(Price { per_copy: 1.0 }, free.cover_of([]), Int.max_value()).cover
  @cover_of(found.chosen.map(index => widest[index]))
}

// Of candidates that cover the same groups, this keeps the cheapest.
fn Problem.distinct_candidates(self) -> List<Int> {
  var cheapest = Map<List<u64>, Int>()
  for index, candidate in @candidates {
    edit kept = cheapest.get_or_insert(candidate.covers.key(), index)
    if candidate.cost < @candidates[kept].cost { kept = index }
  }

  cheapest.values()
}

// Looks for the cover with the lowest total, and returns `start` unless it finds a better one. It
// stops after weighing about `effort` candidates.
pub fn Problem.cheapest(self, error_price: Price, start: Cover, effort: Int) -> Found {
  live = @distinct_candidates()
  stakes = @stakes(live, error_price)
  var search = Search {
    stakes,
    error_price,
    best: @polish(start, error_price, Int.max_value()),
    effort,
  }

  root = Node {
    chosen: [],
    open: @left_open([]),
    total: stakes.sum(stake => stake.penalty),
    bound: stakes.sum(stake => stake.floor),
  }

  search.explore(self, root, live)
  Found {
    cover: @polish(search.best, error_price, Int.max_value()),
    is_cut_short: search.effort < 0,
  }
}

// Drops, swaps or adds one candidate at a time, for as long as that lowers the total and keeps
// within max_errors. It gives the search a good cover to beat, and tidies what it leaves if it's
// cut short.
pub fn Problem.polish(self, start: Cover, error_price: Price, max_errors: Int) -> Cover {
  var best = start
  loop {
    before = best.total(error_price)
    for slot in reverse 0..=best.chosen.size {
      @each_change(copy best, slot, changed => {
        if changed.errors.all > max_errors { return }
        if changed.total(error_price) < best.total(error_price) { best = changed }
      })
    }

    if best.total(error_price) == before { return best }
  }
}

// Visits the covers that lack the candidate in this slot, or have another that's of some use in its
// place. The slot after the last one is empty.
pub inline fn Problem.each_change(self, cover: Cover, slot: Int, visit: fn(Cover)) {
  var kept = copy cover.chosen
  if slot < kept.size { _ = kept.remove(slot) }
  if kept.size == @max_chosen { return }
  visit(@cover_of(kept))
  open = @left_open(kept)
  for index, candidate in @candidates {
    if candidate.covers.has_any(open) { visit(@cover_of(copy kept + [index])) }
  }
}

// A group costs its penalty if it's left open, and at least its floor whatever is done with it.
data Stake { penalty: F64, floor: F64 }

// Raises each floor in turn, as far as the candidates' costs leave room for. This is dual ascent.
fn Problem.stakes(self, live: [Int], error_price: Price) -> List<Stake> {
  var stakes = @groups.map(group => {
    penalty = error_price.of(group.moves)
    Stake { penalty, floor: min(group.floor, penalty) }
  })

  all_open = @left_open([])
  var room = live.map(
    index => @candidates[index].cost - at_stake(stakes, @candidates[index].covers, all_open).floor
  )
  for group in reverse 0..stakes.size {
    var rise = stakes[group].penalty - stakes[group].floor
    for at, index in live {
      if @candidates[index].covers.has(group) { rise = min(rise, room[at]) }
    }

    stakes[group].floor += rise
    for at, index in live {
      if @candidates[index].covers.has(group) { room[at] -= rise }
    }
  }

  stakes
}

// Adds up the stakes of the groups that are in both sets.
fn at_stake(stakes: [Stake], covers: BitSet, open: BitSet) -> Stake {
  var penalty = 0.0, floor = 0.0
  ours = covers.key()
  theirs = open.key()
  for at in 0..min(ours.size, theirs.size) {
    var both = ours[at] & theirs[at]
    while both != 0 {
      stake = stakes[64 * at + both.trailing_zeros()]
      penalty += stake.penalty
      floor += stake.floor
      both &= both - 1
    }
  }

  Stake { penalty, floor }
}

type Search { stakes: List<Stake>, error_price: Price, best: Cover, effort: Int }

// `total` is that of stopping here, and no cover that goes on from here is below `bound`.
data Node { chosen: List<Int>, open: BitSet, total: F64, bound: F64 }

// What choosing one more candidate would take off a node's total, and add to its bound.
data Step { index: Int, gain: F64, waste: F64 }

fn Search.is_promising(self, bound: F64) -> Bool { bound < @best.total(@error_price) }

// Tries the covers that add some of the live candidates to this node's.
fn Search.explore(edit self, problem: Problem, node: Node, live: [Int]) {
  if @is_promising(node.total) {
    cover = problem.cover_of(node.chosen)
    if @is_promising(cover.total(@error_price)) { @best = cover }
  }

  slots = problem.max_chosen - node.chosen.size
  if slots == 0 { return }
  @effort -= live.size
  steps = @useful_steps(problem, node, live)
  bounds = @suffix_bounds(problem, node, steps, slots)
  indexes = steps.map(step => step.index)
  for at, step in steps {
    if @effort < 0 or not @is_promising(bounds[at]) { return }
    if not @is_promising(node.bound + step.waste) { continue }
    var open = copy node.open
    open.remove_all(problem.candidates[step.index].covers)
    child = Node {
      chosen: copy node.chosen + [step.index],
      open,
      total: node.total - step.gain,
      bound: node.bound + step.waste,
    }

    @explore(problem, child, indexes[at + 1..])
  }
}

// A candidate's gain only falls as others are chosen, and its waste only rises, so one that's
// dropped here is no use further down. Those that waste least for their gain come first.
fn Search.useful_steps(self, problem: Problem, node: Node, live: [Int]) -> List<Step> {
  var steps = List<Step>()
  for index in live {
    candidate = problem.candidates[index]
    saved = at_stake(@stakes, candidate.covers, node.open)
    gain = saved.penalty - candidate.cost
    waste = candidate.cost - saved.floor
    if gain > 0.0 and @is_promising(node.bound + waste) { steps.push(Step { index, gain, waste }) }
  }

  steps.sort_by(step => (step.waste + 1.0) / step.gain)
  steps
}

// For each position, returns a bound on the covers that only use the steps from there on. They
// can't gain more than their best few do, and they pay in full for groups that none of them covers.
fn Search.suffix_bounds(
  self,
  problem: Problem,
  node: Node,
  steps: [Step],
  slots: Int,
) -> List<F64> {
  var bounds = List.filled(steps.size, 0.0), best_gains = List<F64>()
  var unreached = copy node.open, bound = node.total
  for at, step in reverse steps {
    covers = problem.candidates[step.index].covers
    reached = at_stake(@stakes, covers, unreached)
    unreached.remove_all(covers)
    bound -= reached.penalty - reached.floor
    best_gains.insert(best_gains.partition_point(gain => gain >= step.gain), step.gain)
    best_gains.truncate(slots)
    bounds[at] = max(bound, node.total - best_gains.sum())
  }

  bounds
}
