// Finds the readings that come closest to the likeliest, and how to tell them from it.
part proofs/rivals

import parallel
import ./audit { Turn }
import ./board { Board, Kind }
import ./catalog { Rule }
import ./contrast { Diagram, Scene, distinguish }
import ./infer { Proposal }
import ./ledger { Entry, Verdict, verdict_for }
import ./misses
import ./readings { error_price }
import ./records { Records }
import ./rule_set { RuleSet, any_permits }
import ./sieve { Profile }
import ./survey { Finding }

pub type Rival {
  pub readonly kind: Kind,
  pub readonly likeliest: List<Rule>,
  pub readonly rules: List<Rule>,
  pub readonly bits_behind: F64,
  pub readonly diagram: Diagram,
  pub readonly permits_move: Bool,

  // These are the recorded moves that only one of the two readings explains.
  pub readonly disputed: List<Entry> = [],
}
  // One reading permits the diagram's move, and the other forbids it.
  claim any_permits(@rules, @diagram.position, @diagram.move) == @permits_move
  claim any_permits(@likeliest, @diagram.position, @diagram.move) != @permits_move

// The proposed rules, with this reading in its piece's place.
pub spec fn Rival.put_in(self, proposed: RuleSet) -> RuleSet {
  RuleSet { by_kind: proposed.by_kind.with_item_at(@kind, @rules) }
}

pub spec fn Rival.error_count(self, records: Records, proposed: RuleSet) -> Int {
  audit.unexplained(@put_in(proposed), records.turns()).size
}

// Says whether it's set against the proposed reading, and lists just the moves on which a plain
// replay tells the two apart, each on the right side.
pub spec fn Rival.is_true_to(self, records: Records, proposed: RuleSet) -> Bool {
  turns = differences(proposed, @put_in(proposed), records.turns())
  @likeliest == proposed.by_kind[@kind]
    and ledger.lists(@disputed, records, turns)
    and every at, turn in turns {
      @explains(@disputed[at].verdict) == @put_in(proposed).explains(turn.position, turn.played)
    }
}

spec fn differences(first: RuleSet, second: RuleSet, turns: [Turn]) -> [Turn] {
  turns.filter(
    turn => first.explains(turn.position, turn.played)
      != second.explains(turn.position, turn.played)
  )
}

// Returns as many rivals for each piece as the proposal asks for, if there are that many. Any one
// of them could take its piece's place in the proposal, and keep within the limit on errors.
pub fn find(records: Records, proposal: Proposal) -> List<Rival> {
  proved require ledger.are_true_to(proposal.ledgers, records)

  claim every rival in result { rival.is_true_to(records, proposal.rules) }

  // This holds because each rival is checked.
  claim every rival in result { rival.keeps_within(records, proposal) }

  (scenes, count) = (proposal.scenes[..], proposal.allowance.rivals_per_piece)
  if count == 0 { return [] }
  bystander = commonest_kind(records.volumes[0].start)
  by_piece = parallel.map(proposal.findings, finding => {
    kind = finding.dossier.kind
    closest(
      finding,
      scenes,
      proposal.spare_errors(),
      count,
      scene => scene.stage(records.shape, kind, bystander else kind),
    )
  })

  drafts = by_piece.flatten()
  disputed = ledger.find(records, proposal.ledgers, verdict => any_disputes(drafts, verdict))
  var rivals = List<Rival>()
  for draft in drafts {
    proof has_its_share(draft, drafts, records.turns())
    rivals.push(
      draft.finish(
        records,
        proposal,
        disputed,
        proof_only(records.turns().filter(turn => any_disputes(drafts, verdict_for(turn)))),
      )
    )
  }

  rivals
}

spec fn Rival.keeps_within(self, records: Records, proposal: Proposal) -> Bool {
  rule_set.are_within(@rules, proposal.allowance.rules_per_piece)
    and @error_count(records, proposal.rules)
      <= audit.unexplained(proposal.rules, records.turns()).size + proposal.spare_errors()
}

// Picks its own out of the moves that any rival disputes, and counts its errors again from those.
fn Rival.finish(
  self,
  records: Records,
  proposal: Proposal,
  entries: [Entry],
  turns: ProofOnly<List<Turn>>,
) -> Rival {
  require @likeliest == proposal.rules.by_kind[@kind]
  proved require ledger.lists(entries, records, turns),
    @disputes_among(turns) == @disputes_among(records.turns())
  claim result.is_true_to(records, proposal.rules) and result.keeps_within(records, proposal)

  var disputed = List<Entry>(), more_errors = 0
  for at, entry in entries {
    invariant ledger.lists(disputed, records, @disputes_among(turns[..at]))
    invariant more_errors == @errors_added(turns[..at])

    if not @disputes(entry.verdict) { continue }
    disputed.push(entry)
    more_errors += if @explains(entry.verdict) { -1 } else { 1 }
  }

  if more_errors > proposal.spare_errors()
      or not rule_set.are_within(@rules, proposal.allowance.rules_per_piece) {
    panic("a rival doesn't keep within the allowance")
  }

  proof verdicts_tell_them_apart(self, proposal.rules, records.turns())
  proof only_disputes_add_errors(self, turns)
  proof only_disputes_add_errors(self, records.turns())
  Rival { ..self, disputed }
}

fn any_disputes(rivals: [Rival], verdict: Verdict) -> Bool {
  claim never panics
  claim terminates
  claim result == any rival in rivals { rival.disputes(verdict) }

  rivals.any(rival => rival.disputes(verdict))
}

fn Rival.disputes(self, verdict: Verdict) -> Bool {
  verdict.kind == @kind and @explains(verdict) != verdict.profile.has_any(@likeliest)
}

// The verdict has to be on one of this piece's moves.
pub fn Rival.explains(self, verdict: Verdict) -> Bool { verdict.profile.has_any(@rules) }

// A reading is passed over if it permits just the same moves as a likelier one.
inline fn closest(
  finding: Finding,
  scenes: [(Profile, Scene)],
  spare_errors: Int,
  count: Int,
  stage: fn(Scene) -> Diagram,
) -> List<Rival> {
  dossier = finding.dossier
  likeliest = dossier.rules_of(finding.reading)
  profiles = scenes.map(((profile, _)) => profile)
  usual = behavior(likeliest, profiles)
  var rivals = List<Rival>(), behaviors = Set.of([usual])
  dossier.each_alternative(finding.reading, finding.reading.errors.all + spare_errors, reading => {
    rules = dossier.rules_of(reading)
    unusual = behavior(rules, profiles)
    if not behaviors.add(unusual) { return true }
    (_, scene) = scenes[usual.common_prefix(unusual).size]
    diagram =
      distinguish([stage(scene)], likeliest, rules) else panic("the sieve and the rules disagree")
    rivals.push(Rival {
      kind: dossier.kind,
      likeliest,
      rules,
      bits_behind: reading.total(error_price) - finding.reading.total(error_price),
      diagram,
      permits_move: any_permits(rules, diagram.position, diagram.move),
    })

    rivals.size < count
  })

  rivals
}

// Has a 1 for each profile that the rules permit, and a 0 for each of the others.
simd fn behavior(rules: [Rule], profiles: [Profile]) -> List<u8> {
  var permitted = List.filled(profiles.size, u8(0))
  for rule in rules {
    own = Profile.of_rule(rule)
    for at, profile in profiles { permitted[at] |= u8(profile.includes(own)) }
  }

  permitted
}

// A diagram's other pieces could be of any kind. The commonest looks most natural.
fn commonest_kind(position: Board) -> Kind? {
  kinds = position.shape.squares().filter_map(square => position.at(square)?.kind)
  kinds.max_by(kind => kinds.count(other => other == kind))
}
