// Lists the moves that a rule set doesn't explain, from the ledgers.
import ./audit { Turn }
import ./board { Board, Move }
import ./ledger { Entry, Ledger, Verdict }
import ./records { Records }
import ./rule_set { RuleSet }
import ./sieve

// Returns the moves that no rule of their piece permits.
pub fn unexplained(rules: RuleSet, records: Records, ledgers: [Ledger]) -> List<Entry> {
  proved require ledger.are_true_to(ledgers, records)
  claim ledger.lists(result, records, audit.unexplained(rules, records.turns()))

  // Whatever the rules are, nonsense is never let through.
  claim every turn in records.turns() {
    if is_nonsense(turn.position, turn.played) {
      any entry in result { entry.is_for(records, turn) }
    }
  }

  proof verdicts_decide(rules, records.turns())
  prove every turn in records.turns() {
    if is_nonsense(turn.position, turn.played) {
      audit.unexplained(rules, records.turns()).has(turn)
    }
  }

  ledger.find(records, ledgers, verdict => not explains(rules, verdict))
}

spec fn is_nonsense(position: Board, move: Move) -> Bool {
  mover = position.at(move.from) else return true
  move.to == move.from
    or not position.shape.has(move.to)
    or position.at(move.to)?.side == mover.side
    or any victim in move.taken { (position.at(victim)?.side else mover.side) == mover.side }
}

pub fn explains(rules: RuleSet, verdict: Verdict) -> Bool {
  claim never panics
  claim terminates
  claim result == (verdict.kind is some(kind) and verdict.profile.admits_any(rules.by_kind[kind]))

  verdict.kind is some(kind) and verdict.profile.has_any(rules.by_kind[kind])
}

// The verdict on a move is enough to tell whether any rule set explains it.
pub proof fn verdict_decides(rules: RuleSet, turn: Turn) {
  claim explains(rules, ledger.verdict_for(turn)) == rules.explains(turn.position, turn.played)

  if turn.position.at(turn.played.from) is some(mover) {
    prove every rule in rules.by_kind[mover.kind] {
      ledger.verdict_for(turn).profile.admits(rule) == rule.permits(turn.position, turn.played)
    } by {
      sieve.survivors_permit(turn.position, turn.played, rule)
    }
  }
}

pub proof fn verdicts_decide(rules: RuleSet, turns: [Turn]) {
  decreases turns.size
  claim turns.filter(turn => not explains(rules, ledger.verdict_for(turn)))
    == audit.unexplained(rules, turns)

  if turns.last() is some(last) {
    verdicts_decide(rules, turns[..turns.size - 1])
    verdict_decides(rules, last)
  }
}

// Tests a rule set against the records.
pub fn check(rules: RuleSet, records: Records) -> List<Entry> {
  // The errors are those of a plain replay, and each cites the move that it's about.
  claim result.map(entry => entry.miss()) == audit.misses(rules, records.games())
  claim ledger.lists(result, records, audit.unexplained(rules, records.turns()))

  unexplained(rules, records, ledger.ledgers(records))
}
