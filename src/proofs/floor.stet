// Why a floor that's confirmed holds for every rule set.
part of floor

// Some rules for one piece. They needn't differ.
spec data Picks { rules: List<Rule> }

spec fn Picks.is_from(self, rules: [Rule], slots: Int) -> Bool {
  @rules.size <= slots and every rule in @rules { rules.has(rule) }
}

spec fn Picks.is_from_catalog(self, slots: Int) -> Bool {
  @rules.size <= slots and every rule in @rules { rule.is_sensible() }
}

// From turns to groups

spec fn is_missed(verdict: Verdict, kind: Kind?, picks: Picks) -> Bool {
  verdict.explicable_kind() == kind and not verdict.profile.admits_any(picks.rules)
}

spec fn missed_turns(turns: [Turn], kind: Kind?, picks: Picks) -> Int {
  turns.count(turn => is_missed(verdict_for(turn), kind, picks))
}

spec fn is_kinds_floor(errors: Int, turns: [Turn], kind: Kind, slots: Int) -> Bool {
  every picks: Picks {
    if picks.is_from_catalog(slots) { missed_turns(turns, kind, picks) >= errors }
  }
}

// The errors of the kinds below a limit, besides their hopeless moves.
spec fn errors_below(rules: RuleSet, turns: [Turn], limit: Int) -> Int {
  if not (0 < limit <= kind_count) { return 0 }
  errors_below(rules, turns, limit - 1)
    + missed_turns(turns, u8(limit - 1), Picks { rules: rules.by_kind[limit - 1] })
}

proof fn floors_add_up(
  rules: RuleSet,
  turns: [Turn],
  floors: [Int; kind_count],
  slots: Int,
  limit: Int,
) {
  require rules.is_within(slots), 0 <= limit <= kind_count
  require every kind in 0..kind_count { is_kinds_floor(floors[kind], turns, u8(kind), slots) }
  decreases limit
  claim errors_below(rules, turns, limit) >= floors[..limit].sum()

  if limit > 0 { floors_add_up(rules, turns, floors, slots, limit - 1) }
}

proof fn kinds_share_the_errors(rules: RuleSet, turns: [Turn]) {
  decreases turns.size
  claim audit.unexplained(rules, turns).size
    == missed_turns(turns, none, Picks { rules: [] }) + errors_below(rules, turns, kind_count)

  if turns.last() is some(last) {
    kinds_share_the_errors(rules, turns[..turns.size - 1])
    one_more_turn(rules, turns, kind_count)
    misses.verdict_decides(rules, last)
    prove every rule: Rule { not sieve.hopeless.admits(rule) }
  }
}

proof fn one_more_turn(rules: RuleSet, turns: [Turn], limit: Int) {
  require turns.size > 0, 0 <= limit <= kind_count
  decreases limit

  spec verdict = verdict_for(turns[turns.size - 1])
  claim errors_below(rules, turns, limit)
    == errors_below(rules, turns[..turns.size - 1], limit) + Int(
      verdict.explicable_kind() is some(kind)
        and kind < limit
        and not verdict.profile.admits_any(rules.by_kind[kind])
    )

  if limit > 0 { one_more_turn(rules, turns, limit - 1) }
}

spec fn missed_classes(part: Ledger, kind: Kind?, picks: Picks, limit: Int) -> Int {
  if not (first_class < limit <= part.verdicts.size) { return 0 }
  missed_classes(part, kind, picks, limit - 1)
    + if is_missed(part.verdicts[limit - 1], kind, picks) { part.counts[limit - 1] } else { 0 }
}

proof fn classes_are_weighed(part: Ledger, kind: Kind?, picks: Picks, limit: Int) {
  decreases limit
  claim missed_classes(part, kind, picks, limit)
    == part.moves_where(verdict => is_missed(verdict, kind, picks), limit)

  if limit > 0 { classes_are_weighed(part, kind, picks, limit - 1) }
}

spec fn are_places(places: Map<Profile, Int>, groups: [Group]) -> Bool {
  every profile, at in places { 0 <= at < groups.size and groups[at].profile == profile }
}

// The search

spec fn missed(groups: [Group], picks: Picks) -> Int {
  groups.sum(group => if group.profile.admits_any(picks.rules) { 0 } else { group.moves })
}

spec fn all_miss(open: [Group], rules: [Rule], slots: Int, errors: Int) -> Bool {
  every picks: Picks {
    if picks.is_from(rules, slots) { missed(open, picks) >= errors }
  }
}

spec fn gain_of(open: [Group], rule: Rule) -> Int {
  open.sum(group => if group.profile.admits(rule) { group.moves } else { 0 })
}

spec fn without(open: [Group], rule: Rule) -> [Group] {
  open.filter(group => not group.profile.admits(rule))
}

spec fn covers(open: [Group], wider: Rule, rule: Rule) -> Bool {
  every group in open {
    not group.profile.admits(rule) or group.profile.admits(wider)
  }
}

spec fn Step.is_true_to(self, open: [Group]) -> Bool {
  @gain == gain_of(open, @rule) and @gain >= 0
}

spec fn Breadth.is_true_to(self, profiles: [Profile]) -> Bool {
  every profile in profiles { not profile.admits(@rule) or profile.includes(@common) }
}

spec fn are_in_order(steps: [Step]) -> Bool {
  every later in 0..steps.size {
    every earlier in 0..later { steps[earlier].gain >= steps[later].gain }
  }
}

proof fn common_covers(open: [Group], breadth: Breadth, wider: Rule) {
  require breadth.is_true_to(open.map(group => group.profile)),
    breadth.common.includes(Profile.of_rule(wider))
  claim covers(open, wider, breadth.rule)
}

spec fn Picks.less(self, rule: Rule) -> Picks {
  claim result.rules.size <= @rules.size - Int(@rules.has(rule))
  claim every other in result.rules { other != rule and @rules.has(other) }
  claim every other in @rules { other == rule or result.rules.has(other) }

  Picks { rules: @rules.filter(other => other != rule) }
}

// What one of the picks adds to the others.
proof fn one_of_the_picks(open: [Group], picks: Picks, rule: Rule) {
  require picks.rules.has(rule)
  decreases open.size
  claim missed(open, picks) == missed(without(open, rule), picks.less(rule))
  claim missed(open, picks) >= missed(open, picks.less(rule)) - gain_of(open, rule)

  if open.last() is some(last) {
    one_of_the_picks(open[..open.size - 1], picks, rule)
    prove last.profile.admits_any(picks.rules)
      == (last.profile.admits(rule) or last.profile.admits_any(picks.less(rule).rules))
  }
}

// Any picks either have the first rule or lack it.
proof fn with_or_without(
  open: [Group],
  still_open: [Group],
  rules: [Rule],
  slots: Int,
  errors: Int,
) {
  require rules.size > 0, still_open == without(open, rules[0])
  require all_miss(still_open, rules[1..], slots - 1, errors),
    all_miss(open, rules[1..], slots, errors)
  claim all_miss(open, rules, slots, errors)

  prove every picks: Picks {
    if picks.is_from(rules, slots) { missed(open, picks) >= errors }
  } by {
    if picks.rules.has(rules[0]) { one_of_the_picks(open, picks, rules[0]) }
  }
}

spec fn best_gains(steps: [Step], slots: Int) -> Int {
  decreases steps.size
  claim result == steps[..max(min(slots, steps.size), 0)].sum(step => step.gain)

  if slots <= 0 or steps.size == 0 { 0 } else { steps[0].gain + best_gains(steps[1..], slots - 1) }
}

spec fn are_steps(open: [Group], steps: [Step], rules: [Rule]) -> Bool {
  are_in_order(steps) and steps.size == rules.size and every at, step in steps {
    step.rule == rules[at] and step.gain == gain_of(open, step.rule) and step.gain >= 0
  }
}

proof fn gains_bound(open: [Group], steps: [Step], rules: [Rule], slots: Int, errors: Int) {
  require are_steps(open, steps, rules),
    missed(open, Picks { rules: [] }) - best_gains(steps, slots) >= errors
  claim all_miss(open, rules, slots, errors)

  prove every picks: Picks {
    if picks.is_from(rules, slots) { missed(open, picks) >= errors }
  } by {
    picks_gain_no_more(open, steps, rules, slots, picks)
  }
}

proof fn picks_gain_no_more(open: [Group], steps: [Step], rules: [Rule], slots: Int, picks: Picks) {
  require are_steps(open, steps, rules), picks.is_from(rules, slots)
  decreases steps.size
  claim missed(open, picks) >= missed(open, Picks { rules: [] }) - best_gains(steps, slots)

  if steps.size > 0 and picks.rules.has(rules[0]) {
    one_of_the_picks(open, picks, rules[0])
    picks_gain_no_more(open, steps[1..], rules[1..], slots - 1, picks.less(rules[0]))
  } else if steps.size > 0 {
    picks_gain_no_more(open, steps[1..], rules[1..], slots, picks)
  }
}

// Each pick can give way to a wider rule.
proof fn widest_will_do(open: [Group], rules: [Rule], wide: [Rule], slots: Int, errors: Int) {
  require every rule in rules {
    any wider in wide { covers(open, wider, rule) }
  }

  require all_miss(open, wide, slots, errors)
  claim all_miss(open, rules, slots, errors)

  prove every picks: Picks {
    if picks.is_from(rules, slots) { missed(open, picks) >= errors }
  } by {
    wider = Picks { rules: picks.rules.map(rule => widened(open, wide, rule)) }

    prove every group in open {
      not group.profile.admits_any(picks.rules) or group.profile.admits_any(wider.rules)
    }
  }
}

spec fn widened(open: [Group], wide: [Rule], rule: Rule) -> Rule {
  claim if any wider in wide { covers(open, wider, rule) } {
    wide.has(result) and covers(open, result, rule)
  }

  if wide.find_where(wider => covers(open, wider, rule)) is some(at) { wide[at] } else { rule }
}
