import bitset { BitSet }
import random
import ./helpers { count_permitted, draughts, long_records, records_of }
import ./plain_cover as plain

// This is the plain version, which tests each rule against each profile.
fn plain_dossier(piece: PieceEvidence, max_rules: Int) -> (List<Rule>, plain.Problem) {
  survivors = all_rules.filter_map(rule => {
    profile = Profile.of_rule(rule)
    if count_permitted(piece.played, profile) == 0 { return none }
    Support {
      rule,
      distinct: count_permitted(piece.distinct, profile),
      chances: count_permitted(piece.chances, profile),
    }
  })

  bits_per_chance = rate_of_play(survivors) / 2.0.ln()
  groups = piece.played.map(tally => {
    chances = piece.chances.first_where(other => other.profile == tally.profile)?.count else 0
    distinct = piece.distinct.first_where(other => other.profile == tally.profile)?.count else 0
    Group { moves: MoveCount { all: tally.count, distinct }, floor: bits_per_chance * F64(chances) }
  })

  surcharge = F64(piece.distinct.sum(tally => tally.count)).log2() / 2.0
  candidates = survivors.map(survivor => {
    var covers = BitSet.new()
    for group, tally in piece.played {
      if tally.profile.has_any([survivor.rule]) { covers.add(group) }
    }

    cost = F64(survivor.rule.price()) + surcharge + bits_per_chance * F64(survivor.chances)
    plain.Candidate { covers, cost }
  })

  (
    survivors.map(survivor => survivor.rule),
    plain.Problem { groups, candidates, max_chosen: max_rules },
  )
}

fn plain_alternatives(problem: plain.Problem, reading: Cover, max_errors: Int) -> List<Cover> {
  var found = List<Cover>()
  for slot in 0..=reading.chosen.size {
    problem.each_change(reading, slot, changed => {
      if changed.errors.all <= max_errors and changed.chosen != reading.chosen {
        found.push(changed)
      }
    })
  }

  found.sorted_by(changed => changed.total(error_price))
}

fn compare(piece: PieceEvidence, max_rules: Int, spare_errors: Int) {
  dossier = Dossier.new(piece, max_rules)
  (rules, problem) = plain_dossier(piece, max_rules)
  expect dossier.rules == rules and dossier.problem.groups == problem.groups
  expect dossier.sufficient_rule_count() == problem.candidates.count(candidate => {
    candidate.covers.iter().list().sum(group => problem.groups[group].moves.all) == piece.move_count
  })

  fewest = dossier.fewest_errors()
  expect fewest == problem.fewest_errors()
  found = search.cheapest(dossier.problem, error_price, fewest, 20_000)
  expect found == problem.cheapest(error_price, fewest, 20_000)

  var alternatives = List<Cover>()
  dossier.each_alternative(found.cover, found.cover.errors.all + spare_errors, changed => {
    alternatives.push(changed)
    true
  })

  expect alternatives
    == plain_alternatives(problem, found.cover, found.cover.errors.all + spare_errors)
}

test "a piece's readings are the plain version's, down to their last bits" (seed: u64) {
  set_time_limit(120s)
  var rng = random.new(seed)
  pieces = evidence.gather(long_records(edit rng)).pieces
  if rng.choice(pieces) is some(piece) { compare(piece, rng.between(1, 3), rng.below(100)) }
}

test "the readings of draughts are the plain version's" {
  set_time_limit(120s)
  for piece in evidence.gather(records_of(draughts)).pieces { compare(piece, 4, 1000) }
}
