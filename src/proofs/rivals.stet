// Why a rival's disputed moves and its count of errors are those of a plain replay.
part of rivals

spec fn Rival.disputes_among(self, turns: [Turn]) -> [Turn] {
  last = turns.last() else return []
  @disputes_among(turns[..turns.size - 1]) + if @disputes(verdict_for(last)) { [last] } else { [] }
}

// Its errors less those of the likeliest reading.
spec fn Rival.errors_added(self, turns: [Turn]) -> Int {
  last = turns.last() else return 0
  earlier = @errors_added(turns[..turns.size - 1])
  if not @disputes(verdict_for(last)) { return earlier }
  if @explains(verdict_for(last)) { earlier - 1 } else { earlier + 1 }
}

proof fn only_disputes_add_errors(rival: Rival, turns: [Turn]) {
  decreases turns.size
  claim rival.errors_added(turns) == rival.errors_added(rival.disputes_among(turns))

  if turns.size > 0 { only_disputes_add_errors(rival, turns[..turns.size - 1]) }
}

proof fn has_its_share(rival: Rival, rivals: [Rival], turns: [Turn]) {
  require any at in 0..rivals.size { identical(rivals[at], rival) }
  decreases turns.size
  claim rival.disputes_among(turns.filter(turn => any_disputes(rivals, verdict_for(turn))))
    == rival.disputes_among(turns)

  if turns.size > 0 { has_its_share(rival, rivals, turns[..turns.size - 1]) }
}

proof fn verdicts_tell_them_apart(rival: Rival, proposed: RuleSet, turns: [Turn]) {
  require rival.likeliest == proposed.by_kind[rival.kind]
  decreases turns.size

  spec swapped = rival.put_in(proposed)
  claim rival.disputes_among(turns) == differences(proposed, swapped, turns)
  claim every turn in rival.disputes_among(turns) {
    rival.explains(verdict_for(turn)) == swapped.explains(turn.position, turn.played)
  }

  claim audit.unexplained(swapped, turns).size
    == audit.unexplained(proposed, turns).size + rival.errors_added(turns)

  if turns.last() is some(last) {
    verdicts_tell_them_apart(rival, proposed, turns[..turns.size - 1])
    misses.verdict_decides(proposed, last)
    misses.verdict_decides(swapped, last)
  }
}
