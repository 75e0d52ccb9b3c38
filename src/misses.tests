import random
import ./catalog { all_rules }
import ./helpers { long_records, turns_of }

test "the errors are those of a plain replay, even if labels run out" (seed: u64) {
  var rng = random.new(seed)
  played = long_records(edit rng)
  var rules = RuleSet.empty()
  for (position, move) in rng.sample(turns_of(played), 6) {
    kind = position.at(move.from)?.kind else continue
    fitting = rng.sample(all_rules, 500).filter(rule => rule.permits(position, move))
    rules.by_kind[kind].extend(fitting.first_items(2))
  }

  plain = audit.misses(rules, played.games())
  expect check(rules, played).map(entry => entry.miss()) == plain
  scarce = ledger.ledgers(played, label_count: rng.between(2, 20))
  found = unexplained(rules, played, scarce)
  expect found.map(entry => entry.miss()) == plain

  games = played.games()
  for entry in found {
    expect played.line_of(entry.volume, entry.game) == games[entry.game].line
    expect played.move_at(entry.volume, entry.word) == games[entry.game].moves[entry.move]
  }
}
