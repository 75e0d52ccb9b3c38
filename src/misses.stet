// Lists the moves that a rule set doesn't explain, from the ledgers.
import ./audit
import ./ledger { Entry, Ledger }
import ./records { Records }
import ./rule_set { RuleSet }

// Returns the moves that no rule of their piece permits.
pub fn unexplained(rules: RuleSet, records: Records, ledgers: [Ledger]) -> List<Entry> {
  ledger.find(records, ledgers, verdict => {
    not (verdict.kind is some(kind) and verdict.profile.has_any(rules.by_kind[kind]))
  })
}

// Tests a rule set against the records.
pub fn check(rules: RuleSet, records: Records) -> List<Entry> {
  tested claim result.map(entry => entry.miss()) == audit.misses(rules, records.games())

  unexplained(rules, records, ledger.ledgers(records))
}
