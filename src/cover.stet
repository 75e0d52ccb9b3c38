// Covers of a piece's moves by a few rules. It knows nothing of boards: moves come in numbered
// groups, and a rule is a cost and the set of groups that it covers.

// Counts some moves in two ways. `all` has every copy of a repeated turn, and `distinct` has one.
pub data MoveCount { all: Int = 0, distinct: Int = 0 }

pub inline fn MoveCount.plus(self, other: MoveCount) -> MoveCount {
  MoveCount { all: @all + other.all, distinct: @distinct + other.distinct }
}

pub inline fn MoveCount.minus(self, other: MoveCount) -> MoveCount {
  MoveCount { all: @all - other.all, distinct: @distinct - other.distinct }
}

inline fn moves_of<T: Any>(items: [T], moves: fn(T) -> MoveCount) -> MoveCount {
  var sum = MoveCount {}
  for item in items { sum = sum.plus(moves(item)) }
  sum
}

// A rule has to cost at least the sum of the floors of the groups that it covers. Floors of 0 will
// do, but higher ones make the search quicker.
pub data Group { moves: MoveCount, floor: F64 } where moves.all >= 1

// What errors cost. `per_distinct` is paid once for a move however often it's repeated, and
// `per_copy` every time.
pub data Price { per_distinct: F64 = 0.0, per_copy: F64 = 0.0 }

pub inline fn Price.of(self, errors: MoveCount) -> F64 {
  F64(errors.distinct) * @per_distinct + F64(errors.all) * @per_copy
}

// Many candidates cover the same groups, so they share a numbered *reach*.
pub data Candidate { reach: Int, cost: F64 }
pub data Reach { moves: MoveCount, cheapest: Int, first_member: Size, size: Size }

// A set of groups has a bit for each, in a whole number of rows of this many words.
const row_words = 8

pub type Problem {
  pub readonly groups: List<Group>,
  pub readonly max_chosen: Int,
  pub readonly width: Size,  // A set has this many words.
  pub readonly candidates: List<Candidate> = [],
  pub readonly reaches: List<Reach> = [],

  // Each reach's groups are kept as a set, and as a list in order.
  sets: List<u64> = [],
  members: List<u32> = [],
  by_hash: Map<u64, Int> = Map(),
}

pub fn Problem.new(take groups: List<Group>, max_chosen: Int) -> Problem {
  Problem { width: groups.size.ceil_div(64).round_up(row_words), groups, max_chosen }
}

pub fn Problem.with_max_chosen(self, max_chosen: Int) -> Problem { Problem { ..self, max_chosen } }

pub simd fn Problem.add(edit self, covers: [u64], cost: F64) {
  require covers.size == @width

  var hash: u64 = 0
  for word in covers {
    hash = ((hash ^ word) *% 0x9e37_79b9_7f4a_7c15).rotate_left(29)
  }

  var reach = copy @by_hash.get_or_insert(hash, @reaches.size)
  while reach < @reaches.size and @set(reach) != covers {
    hash +%= 1
    reach = copy @by_hash.get_or_insert(hash, @reaches.size)
  }

  if reach == @reaches.size {
    var moves = MoveCount {}
    first_member = @members.size
    each_in(covers, group => {
      moves = moves.plus(@groups[group].moves)
      @members.push(u32(group))
    })

    size = @members.size - first_member
    @reaches.push(Reach { moves, cheapest: @candidates.size, first_member, size })
    @sets.extend(covers)
  } else if cost < @candidates[@reaches[reach].cheapest].cost {
    @reaches[reach].cheapest = @candidates.size
  }

  @candidates.push(Candidate { reach, cost })
}

pub inline fn Problem.set(self, reach: Int) -> [u64] { @sets[reach * @width..][..@width] }

pub inline fn Problem.groups_of(self, reach: Int) -> [u32] {
  @members[@reaches[reach].first_member..][..@reaches[reach].size]
}

// Visits the set bits in order.
pub inline fn each_in(set: [u64], visit: fn(Int)) {
  for at, word in set {
    var rest = word
    while rest != 0 {
      visit(64 * at + rest.trailing_zeros())
      rest &= rest - 1
    }
  }
}

// Has a bit for each word of a row in which both sets have a group.
inline fn shared_words(ours: [u64], theirs: [u64], at: Size) -> u8 {
  (our_row, their_row) = (ours[at..at + row_words], theirs[at..at + row_words])
  var found: u8 = 0
  for k in 0..row_words {
    found |= if our_row[k] & their_row[k] != 0 { u8(1) << k } else { 0 }
  }

  found
}

pub inline fn overlaps(ours: [u64], theirs: [u64]) -> Bool {
  var found: u8 = 0
  for at in 0..ours.size by row_words { found |= shared_words(ours, theirs, at) }
  found != 0
}

// Moves `theirs` out of `ours`, and visits the groups that were in both, in order.
pub inline fn take_shared(edit ours: [u64], theirs: [u64], visit: fn(Int)) {
  for row in 0..ours.size by row_words {
    each_in([shared_words(ours, theirs, row)], k => {
      each_in([ours[row + k] & theirs[row + k]], bit => visit(64 * (row + k) + bit))
    })
  }

  remove_all(edit ours, theirs)
}

pub inline fn remove_all(edit ours: [u64], theirs: [u64]) {
  for at, edit word in ours { word &= ~theirs[at] }
}

pub fn Problem.total_moves(self) -> MoveCount { moves_of(@groups, group => group.moves) }

// Returns each group's moves, or a count of 0 if it isn't in the set.
fn Problem.moves_in(self, set: [u64]) -> List<MoveCount> {
  var moves = List.filled(@groups.size, MoveCount {})
  each_in(set, at => { moves[at] = @groups[at].moves })
  moves
}

// `chosen` has positions in the problem's candidates. The cost is theirs alone, and the errors are
// the moves that they leave uncovered.
pub data Cover { chosen: List<Int>, cost: F64, errors: MoveCount }

pub fn Cover.total(self, error_price: Price) -> F64 { @cost + error_price.of(@errors) }

pub fn Problem.cover_of(self, chosen: [Int]) -> Cover {
  @cover_with(chosen, moves_of(@moves_in(@left_open(chosen)), moves => moves))
}

fn Problem.cover_with(self, take chosen: List<Int>, errors: MoveCount) -> Cover {
  chosen.sort()  // The same choice always adds up to exactly the same cost.
  Cover { cost: chosen.sum(index => @candidates[index].cost), chosen, errors }
}

pub fn Problem.left_open(self, chosen: [Int]) -> List<u64> {
  var open = List.filled(@width, u64(0))
  open[..@groups.size / 64].fill(u64.max_value())
  if @groups.size % 64 != 0 {
    open[@groups.size / 64] = (u64(1) << (@groups.size % 64)) - 1
  }

  for index in chosen { remove_all(edit open, @set(@candidates[index].reach)) }
  open
}

// Drops, swaps or adds one candidate at a time, for as long as that lowers the total and keeps
// within max_errors. It gives the search a good cover to beat, and tidies what it leaves if it's
// cut short.
pub simd fn Problem.polish(self, start: Cover, error_price: Price, max_errors: Int) -> Cover {
  var best = start
  loop {
    before = best.total(error_price)
    for slot in reverse 0..=best.chosen.size {
      @each_change(copy best, slot, error_price, best.total(error_price), changed => {
        if changed.errors.all <= max_errors
            and changed.total(error_price) < best.total(error_price) {
          best = changed
        }

        best.total(error_price)
      })
    }

    if best.total(error_price) == before { return best }
  }
}

// An estimate that adds the same costs in another order is never out by this much.
pub inline fn with_margin(total: F64) -> F64 { total + 1e-9 * total.abs() + 1e-6 }

// Visits the covers that lack the candidate in this slot, or have another that's of some use in its
// place. The slot after the last one is empty. It may pass over those whose totals are above a
// ceiling, and each visit returns the next ceiling.
pub inline fn Problem.each_change(
  self,
  cover: Cover,
  slot: Int,
  error_price: Price,
  first_ceiling: F64,
  visit: fn(Cover) -> F64,
) {
  var kept = copy cover.chosen
  if slot < kept.size { _ = kept.remove(slot) }
  if kept.size == @max_chosen { return }
  open = @left_open(kept)
  open_moves = @moves_in(open)
  rest = @cover_with(kept, moves_of(open_moves, moves => moves))
  var room = with_margin(min(first_ceiling, visit(rest))) - rest.cost
  for index, candidate in @candidates {
    least = error_price.of(rest.errors.minus(@reaches[candidate.reach].moves))
    if candidate.cost + max(least, 0.0) > room { continue }
    if not overlaps(@set(candidate.reach), open) { continue }
    errors = rest.errors.minus(moves_of(@groups_of(candidate.reach), group => open_moves[group]))
    if candidate.cost + error_price.of(errors) > room { continue }
    room = with_margin(visit(@cover_with(copy kept + [index], errors))) - rest.cost
  }
}
