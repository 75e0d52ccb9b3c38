// Confirms that no rule set has fewer than so many errors, before `infer` says so.
//
// The search that finds that number is tuned, and adds up floats. This one counts in whole numbers,
// shares no code with it, and is proved. It only has to confirm an answer, so it's quick.
part proofs/floor

import parallel
import ./audit { Turn }
import ./board { Kind, kind_count }
import ./catalog { Rule }
import ./ledger { Ledger, Verdict, first_class, verdict_for }
import ./misses
import ./records { Records }
import ./rule_set { RuleSet }
import ./sieve { Profile }

// Says whether every rule set from the catalog, with so many rules for each piece or fewer, has at
// least so many errors.
pub spec fn is_floor(errors: Int, turns: [Turn], rules_per_piece: Int) -> Bool {
  every rules: RuleSet {
    if rules.is_within(rules_per_piece) { audit.unexplained(rules, turns).size >= errors }
  }
}

// Takes the fewest errors that each kind is said to have, besides its hopeless moves. Returns the
// total with those, or none if some kind can have fewer.
pub fn confirm(
  records: Records,
  ledgers: [Ledger],
  by_kind: [Int; kind_count],
  rules_per_piece: Int,
) -> Int? {
  proved require ledger.are_true_to(ledgers, records)
  claim if result is some(errors) { is_floor(errors, records.turns(), rules_per_piece) }

  confirmed = parallel.filled_by(kind_count, kind => {
    confirm_kind(records, ledgers, u8(kind), by_kind[kind], rules_per_piece)
  })

  if confirmed.has(false) { return none }
  hopeless = groups_of(records, ledgers, none)
  errors = move_count(hopeless) + by_kind.sum()

  prove every rules: RuleSet {
    if rules.is_within(rules_per_piece) { audit.unexplained(rules, records.turns()).size >= errors }
  } by {
    floors_add_up(rules, records.turns(), by_kind, rules_per_piece, kind_count)
    kinds_share_the_errors(rules, records.turns())
  }

  errors
}

fn confirm_kind(records: Records, ledgers: [Ledger], kind: Kind, errors: Int, slots: Int) -> Bool {
  claim if result and ledger.are_true_to(ledgers, records) {
    is_kinds_floor(errors, records.turns(), kind, slots)
  }

  if errors <= 0 { return true }
  groups = groups_of(records, ledgers, kind)
  rules = catalog.list_rules()
  must_miss(groups, rules, slots, errors)
}

// Some moves that have one profile.
data Group { profile: Profile, moves: Size }

// With no kind, it returns the hopeless moves.
fn groups_of(records: Records, ledgers: [Ledger], kind: Kind?) -> List<Group> {
  claim if ledger.are_true_to(ledgers, records) {
    every picks: Picks {
      missed(result, picks) == missed_turns(records.turns(), kind, picks)
    }
  }

  var groups = List<Group>(), places = Map<Profile, Int>()
  for at, part in ledgers {
    invariant are_places(places, groups)
    invariant if ledger.are_true_to(ledgers, records) {
      every picks: Picks {
        missed(groups, picks)
          == missed_turns(ledger.turns_through(ledgers, records, at), kind, picks)
      }
    }

    spec earlier = groups
    for class in first_class..part.verdicts.size {
      invariant are_places(places, groups)
      invariant every picks: Picks {
        missed(groups, picks) == missed(earlier, picks) + missed_classes(part, kind, picks, class)
      }

      verdict = part.verdicts[class]
      if verdict.explicable_kind() == kind {
        add(edit groups, edit places, verdict.profile, part.counts[class])
      }
    }

    prove every picks: Picks {
      if part.is_true_to(records) {
        missed_classes(part, kind, picks, part.verdicts.size)
          == missed_turns(part.turns(records), kind, picks)
      }
    } by {
      classes_are_weighed(part, kind, picks, part.verdicts.size)
      ledger.classes_count_turns(part, records, verdict => is_missed(verdict, kind, picks))
    }
  }

  proof if ledger.are_true_to(ledgers, records) {
    ledger.ledgers_have_all_turns(ledgers, records, ledgers.size)
  }

  groups
}

inline fn add(
  edit groups: List<Group>,
  edit places: Map<Profile, Int>,
  profile: Profile,
  moves: Size,
) {
  proved require are_places(places, groups)
  claim are_places(places, groups)
  claim every picks: Picks {
    missed(groups, picks)
      == missed(old groups, picks) + if profile.admits_any(picks.rules) { 0 } else { moves }
  }

  at = copy places.get_or_insert(profile, groups.size)
  if at == groups.size { groups.push(Group { profile, moves }) } else { groups[at].moves += moves }
}

fn move_count(groups: [Group]) -> Int {
  claim result == missed(groups, Picks { rules: [] })

  groups.sum(group => group.moves)
}

// Says whether any `slots` of the rules miss at least so many of the moves. It's branch and bound.
fn must_miss(open: [Group], rules: [Rule], slots: Int, errors: Int) -> Bool {
  claim if result { all_miss(open, rules, slots, errors) }

  total = move_count(open)
  if total < errors { return false }
  if slots <= 0 { return true }
  steps = steps_among(open, rules)
  rest = steps.map(step => step.rule)
  for at, step in steps {
    invariant if all_miss(open, rest[at..], slots, errors) { all_miss(open, rest, slots, errors) }

    // The steps from here on can't gain more than their best few do.
    if total - steps[at..].first_items(slots).sum(one => one.gain) >= errors {
      proof gains_bound(open, steps[at..], rest[at..], slots, errors)
      proof widest_will_do(open, rules, rest, slots, errors)
      return true
    }

    still_open = left_open(open, step.rule)
    if not must_miss(still_open, rest[at + 1..], slots - 1, errors) { return false }
    proof if all_miss(open, rest[at + 1..], slots, errors) {
      with_or_without(open, still_open, rest[at..], slots, errors)
    }
  }

  true
}

fn left_open(open: [Group], rule: Rule) -> List<Group> {
  claim result == without(open, rule)

  own = Profile.of_rule(rule)
  var left = List<Group>()
  for at, group in open {
    invariant left == without(open[..at], rule)

    if not group.profile.includes(own) { left.push(group) }
  }

  left
}

// A rule, and how many of the open moves it explains.
data Step { rule: Rule, gain: Int }

fn Step.new(open: [Group], rule: Rule) -> Step {
  claim result.rule == rule and result.is_true_to(open)

  own = Profile.of_rule(rule)
  var gain = 0
  for group in open {
    if group.profile.includes(own) { gain += group.moves }
  }

  Step { rule, gain }
}

// A rule, how many profiles it survives, and the parts that survive all of those.
data Breadth { rule: Rule, size: Int, common: Profile }

simd fn Breadth.new(profiles: [Profile], rule: Rule) -> Breadth {
  claim result.rule == rule and result.is_true_to(profiles)

  own = Profile.of_rule(rule)
  var size = 0, common = u64.max_value()
  for at, profile in profiles {
    invariant Breadth { rule, size, common: Profile { bits: common } }.is_true_to(profiles[..at])

    size += Int(profile.includes(own))
    common &= if profile.includes(own) { profile.bits } else { u64.max_value() }
  }

  Breadth { rule, size, common: Profile { bits: common } }
}

// Leaves out each rule that explains nothing beyond what another does.
fn widest(open: [Group], rules: [Rule]) -> List<Rule> {
  claim every rule in rules {
    any wider in result { covers(open, wider, rule) }
  }

  profiles = open.map(group => group.profile)
  var breadths = rules.map(rule => Breadth.new(profiles, rule))
  spec unsorted = breadths
  breadths.sort_by_int(breadth => -breadth.size)
  prove every at, rule in rules { breadths.has(unsorted[at]) and unsorted[at].rule == rule }
  var kept = List<Rule>(), own = List<Profile>()
  for at, breadth in breadths {
    invariant own.size == kept.size and every k, rule in kept { own[k] == Profile.of_rule(rule) }
    invariant every earlier in breadths[..at] {
      any wider in kept { covers(open, wider, earlier.rule) }
    }

    if own.find_where(profile => breadth.common.includes(profile)) is some(wider) {
      proof common_covers(open, breadth, kept[wider])
    } else {
      kept.push(breadth.rule)
      own.push(Profile.of_rule(breadth.rule))
      prove covers(open, kept[kept.size - 1], breadth.rule)
    }
  }

  kept
}

// Returns the widest rules' steps. Those that gain most come first.
fn steps_among(open: [Group], rules: [Rule]) -> List<Step> {
  claim are_in_order(result) and every step in result { step.is_true_to(open) }
  claim every rule in rules {
    any step in result { covers(open, step.rule, rule) }
  }

  wide = widest(open, rules)
  var steps = wide.map(rule => Step.new(open, rule))
  steps.sort_by_int(step => -step.gain)
  steps
}
