// Finds the likely readings of one kind of piece. A reading is a few rules, any of which it may
// use.
//
// Everything is priced in bits, and the cheapest reading is the likeliest. A rule costs what it
// takes to describe, plus a little for each move that it permitted in the recorded positions. Each
// move that's put down to a copying error has a price too, which a repeated turn only pays once.
import ./board { Kind }
import ./catalog { Rule, all_rules }
import ./cover { Cover, Group, MoveCount, Price, Problem }
import ./evidence { PieceEvidence, Tally }
import ./search { Found }
import ./sieve { Profile, part_count }

// It's a little more than a typical rule takes to describe. So one odd move is taken for an error,
// unless the piece seldom had the chance to make it.
pub const error_price = Price { per_distinct: 16.0 }

// How many candidates one search for the cheapest reading may weigh. This never affects whether a
// reading is found.
const effort = 2_000_000

// How many rules a piece may have, unless the user says otherwise.
pub const default_max_rules = 4

// All that's known of a piece. Its surviving rules are the problem's candidates, in the same order.
pub type Dossier {
  pub readonly kind: Kind,
  pub readonly move_count: Int,  // This includes its hopeless moves, which aren't in the problem.
  rules: List<Rule>,
  problem: Problem,
}

// A rule that permits some of the piece's moves.
pub data Survivor { rule: Rule, played: Int }

// How many of the distinct turns and of the chances a rule permits.
data Support { rule: Rule, distinct: Int, chances: Int }

pub simd fn Dossier.new(piece: PieceEvidence, max_rules: Int) -> Dossier {
  supports = surviving_rules(piece)

  // If each chance is taken at this rate, a rule that offers n of them is e^(-rate * n) times as
  // likely to leave just these records.
  bits_per_chance = rate_of_play(supports) / 2.0.ln()
  chances = Map.of(piece.chances, tally => (tally.profile, tally.count))
  distinct = Map.of(piece.distinct, tally => (tally.profile, tally.count))
  groups = piece.played.map(tally => Group {
    moves: MoveCount { all: tally.count, distinct: distinct.get(tally.profile) else 0 },
    floor: bits_per_chance * F64(chances.get(tally.profile) else 0),
  })

  // For each part of a rule, these are the groups that it survives.
  var problem = Problem.new(groups, max_rules)
  width = problem.width
  var by_part = List.filled(part_count * width, u64(0))
  for group, tally in piece.played {
    tally.profile.each_part(0, part_count, part => {
      by_part[part * width + group / 64] |= u64(1) << (group % 64)
    })
  }

  // Long records hold more coincidences, so a rule has to do more to earn its place.
  surcharge = F64(piece.distinct.sum(tally => tally.count)).log2() / 2.0
  var covers = List.filled(width, u64(0))
  for support in supports {
    [a, b, c, d] = sieve.parts_of(support.rule)
    for at, edit word in covers {
      word = by_part[a * width + at]
        & by_part[b * width + at]
        & by_part[c * width + at]
        & by_part[d * width + at]
    }

    problem.add(
      covers,
      F64(support.rule.price()) + surcharge + bits_per_chance * F64(support.chances),
    )
  }

  Dossier {
    kind: piece.kind,
    move_count: piece.move_count,
    rules: supports.map(support => support.rule),
    problem,
  }
}

fn surviving_rules(piece: PieceEvidence) -> List<Support> {
  played = permitted_counts(piece.played)
  distinct = permitted_counts(piece.distinct)
  chances = permitted_counts(piece.chances)
  var supports = List<Support>()
  for at, rule in all_rules {
    if played[at] != 0 {
      supports.push(Support { rule, distinct: distinct[at], chances: chances[at] })
    }
  }

  supports
}

fn permitted_counts(tallies: [Tally]) -> List<Int> {
  var counter = sieve.RuleCounter.new()
  for tally in tallies { counter.add(tally.profile, tally.count) }
  all_rules.map(rule => counter.count(rule))
}

// Estimates how often the piece makes a move that's open to it, from the tightest of the rules that
// explain a good share of its moves. A few chances are added, so that a lone move isn't taken as
// proof that it had no others.
fn rate_of_play(supports: [Support]) -> F64 {
  most = supports.map(support => support.distinct).max() else 0
  var rate = 0.0
  for support in supports {
    if 4 * support.distinct >= 3 * most {
      rate = max(rate, F64(support.distinct) / F64(max(support.chances, support.distinct) + 8))
    }
  }

  rate
}

// The rule that explains most comes first.
pub fn Dossier.survivors_in(self, reading: Cover) -> List<Survivor> {
  reading.chosen
    .map(index => Survivor { rule: @rules[index], played: @played(index) })
    .sorted_by(survivor => -survivor.played)
}

fn Dossier.played(self, index: Int) -> Int {
  @problem.reaches[@problem.candidates[index].reach].moves.all
}

pub fn Dossier.rules_of(self, reading: Cover) -> List<Rule> {
  @survivors_in(reading).map(survivor => survivor.rule)
}

// Counts the rules that explain all of the piece's moves with no help from another.
pub fn Dossier.sufficient_rule_count(self) -> Int {
  @problem.candidates.count(candidate => @problem.reaches[candidate.reach].moves.all == @move_count)
}

pub fn Dossier.survivor_count(self) -> Int { @rules.size }

pub fn Dossier.fewest_errors(self) -> Cover { search.fewest_errors(@problem) }

// Returns a price that's so many times the usual one, for an error that's repeated as often as the
// piece's average turn. The limit on errors counts every copy, so the extra is paid on each. That
// way no reading's total changes when all of the records are doubled.
pub fn Dossier.raised_price(self, times: F64) -> Price {
  moves = @problem.total_moves()
  Price {
    ..error_price,
    per_copy: (times - 1.0) * error_price.per_distinct * F64(moves.distinct) / F64(moves.all),
  }
}

// Returns the likeliest reading, if errors had this price. The retries start from the default limit
// on rules, since users compare other limits with that one. So the default is never worse than a
// smaller limit, and a larger limit is never worse than the default.
pub fn Dossier.likeliest(self, price: Price, fewest: Cover) -> Found {
  search.cheapest_with_retries(@problem, price, fewest, effort, default_max_rules)
}

// Returns a reading that's at least as likely, and that no change of one rule improves.
pub fn Dossier.polish(self, reading: Cover, max_errors: Int) -> Cover {
  @problem.polish(reading, error_price, max_errors)
}

// Visits the readings that differ from this one in one rule, with the likeliest first, until
// `visit` returns false. Few are usually wanted, so it looks a little further each time.
pub inline fn Dossier.each_alternative(
  self,
  reading: Cover,
  max_errors: Int,
  visit: fn(Cover) -> Bool,
) {
  dearest = @problem.candidates.map(candidate => candidate.cost).max() else 0.0
  most_errors = MoveCount { all: @move_count, distinct: @move_count }
  highest = cover.with_margin(reading.cost + dearest + error_price.of(most_errors))
  var floor = -F64.infinity(), gap = 16.0
  while floor < highest {
    ceiling = reading.total(error_price) + gap
    for changed in @alternatives_between(reading, max_errors, floor, ceiling) {
      if not visit(changed) { return }
    }

    (floor, gap) = (ceiling, 8.0 * gap)
  }
}

simd fn Dossier.alternatives_between(
  self,
  reading: Cover,
  max_errors: Int,
  floor: F64,
  ceiling: F64,
) -> List<Cover> {
  var found = List<Cover>()
  for slot in 0..=reading.chosen.size {
    @problem.each_change(reading, slot, error_price, ceiling, changed => {
      is_in_range = floor < changed.total(error_price) <= ceiling
      if is_in_range and changed.errors.all <= max_errors and changed.chosen != reading.chosen {
        found.push(changed)
      }

      ceiling
    })
  }

  found.sort_by(changed => changed.total(error_price))
  found
}
