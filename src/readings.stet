// Finds the likely readings of one kind of piece. A reading is a few rules, any of which it may
// use.
//
// Everything is priced in bits, and the cheapest reading is the likeliest. A rule costs what it
// takes to describe, plus a little for each move that it permitted in the recorded positions. Each
// move that's put down to a copying error has a price too.
import bitset { BitSet }
import ./board { Kind }
import ./catalog { Rule, all_rules }
import ./cover { Candidate, Cover, Group, Problem }
import ./evidence { PieceEvidence, count_permitted }
import ./sieve { Profile }

// It's a little more than a typical rule takes to describe. So one odd move is taken for an error,
// unless the piece seldom had the chance to make it.
pub const error_price = 16.0

// How many candidates one search for the cheapest reading may weigh. This never affects whether a
// reading is found.
const effort = 2_000_000

// All that's known of a piece. Its survivors are the problem's candidates, in the same order.
pub type Dossier { pub readonly kind: Kind, survivors: List<Survivor>, problem: Problem }

// A rule that permits some of the piece's moves.
pub data Survivor { rule: Rule, covers: BitSet, played: Int, distinct: Int, chances: Int }

pub fn Dossier.new(piece: PieceEvidence, max_rules: Int) -> Dossier {
  survivors = surviving_rules(piece)

  // If each chance is taken at this rate, a rule that offers n of them is e^(-rate * n) times as
  // likely to leave just these records.
  bits_per_chance = rate_of_play(survivors) / 2.0.ln()
  chances = Map.of(piece.chances, tally => (tally.profile, tally.count))
  groups = piece.played.map(tally => Group {
    moves: tally.count,
    floor: bits_per_chance * F64(chances.get(tally.profile) else 0),
  })

  // Long records hold more coincidences, so a rule has to do more to earn its place.
  surcharge = F64(piece.distinct.sum(tally => tally.count)).log2() / 2.0
  candidates = survivors.map(survivor => Candidate {
    covers: survivor.covers,
    cost: F64(survivor.rule.price()) + surcharge + bits_per_chance * F64(survivor.chances),
  })

  problem = Problem { groups, candidates, max_chosen: max_rules }
  Dossier { kind: piece.kind, survivors, problem }
}

fn surviving_rules(piece: PieceEvidence) -> List<Survivor> {
  all_rules.filter_map(rule => {
    profile = Profile.of_rule(rule)
    var covers = BitSet.new(), played = 0
    for group, tally in piece.played {
      if tally.profile.includes(profile) {
        covers.add(group)
        played += tally.count
      }
    }

    if played == 0 { return none }
    Survivor {
      rule,
      covers,
      played,
      distinct: count_permitted(piece.distinct, profile),
      chances: count_permitted(piece.chances, profile),
    }
  })
}

// Estimates how often the piece makes a move that's open to it, from the tightest of the rules that
// explain a good share of its moves. A few chances are added, so that a lone move isn't taken as
// proof that it had no others.
fn rate_of_play(survivors: [Survivor]) -> F64 {
  most = survivors.map(survivor => survivor.distinct).max() else 0
  var rate = 0.0
  for survivor in survivors {
    if 4 * survivor.distinct >= 3 * most {
      rate = max(rate, F64(survivor.distinct) / F64(max(survivor.chances, survivor.distinct) + 8))
    }
  }

  rate
}

// The rule that explains most comes first.
pub fn Dossier.survivors_in(self, reading: Cover) -> List<Survivor> {
  reading.chosen.map(index => @survivors[index]).sorted_by(survivor => -survivor.played)
}

pub fn Dossier.rules_of(self, reading: Cover) -> List<Rule> {
  @survivors_in(reading).map(survivor => survivor.rule)
}

pub fn Dossier.move_count(self) -> Int { @problem.groups.sum(group => group.moves) }

// Counts the rules that explain all of the piece's moves with no help from another.
pub fn Dossier.sufficient_rule_count(self) -> Int {
  @survivors.count(survivor => survivor.covers.count() == @problem.groups.size)
}

pub fn Dossier.survivor_count(self) -> Int { @survivors.size }

pub fn Dossier.fewest_errors(self) -> Cover { @problem.fewest_errors() }

// Returns the likeliest reading, if errors had this price.
pub fn Dossier.likeliest(self, price: F64, start: Cover) -> cover.Found {
  @problem.cheapest(price, start, effort)
}

// Returns a reading that's at least as likely, and that no change of one rule improves.
pub fn Dossier.polish(self, reading: Cover, max_errors: Int) -> Cover {
  @problem.polish(reading, error_price, max_errors)
}

// Returns the readings that differ from this one in one rule, with the likeliest first.
pub fn Dossier.alternatives(self, reading: Cover, max_errors: Int) -> List<Cover> {
  var found = List<Cover>()
  for slot in 0..=reading.chosen.size {
    @problem.each_change(reading, slot, changed => {
      if changed.errors <= max_errors and changed.chosen != reading.chosen { found.push(changed) }
    })
  }

  found.sort_by(changed => changed.total(error_price))
  found
}
