// Finds the readings that come closest to the likeliest, and how to tell them from it.
import parallel
import ./board { Board, Kind }
import ./catalog { Rule }
import ./contrast { Scene, Trial, distinguish }
import ./infer { Finding, Proposal }
import ./ledger { Entry, Verdict }
import ./readings { error_price }
import ./records { Records }
import ./rule_set { any_permits }
import ./sieve { Profile }

pub type Rival {
  pub readonly kind: Kind,
  pub readonly likeliest: List<Rule>,
  pub readonly rules: List<Rule>,
  pub readonly bits_behind: F64,
  pub readonly trial: Trial,
  pub readonly permits_trial: Bool,

  // These are the recorded moves that only one of the two readings explains.
  pub readonly disputed: List<Entry> = [],
}
  // One reading permits the trial's move, and the other forbids it.
  claim any_permits(@rules, @trial.position, @trial.move) == @permits_trial
  claim any_permits(@likeliest, @trial.position, @trial.move) != @permits_trial

// Returns as many rivals for each piece as the proposal asks for, if there are that many. Any one
// of them could take its piece's place in the proposal, and keep within the limit on errors.
pub fn find(records: Records, proposal: Proposal) -> List<Rival> {
  proved require ledger.are_true_to(proposal.ledgers, records)

  (scenes, count) = (proposal.scenes[..], proposal.rivals_per_piece)
  if count == 0 { return [] }
  bystander = commonest_kind(records.volumes[0].start)
  by_piece = parallel.map(proposal.findings, finding => {
    kind = finding.dossier.kind
    closest(
      finding,
      scenes,
      proposal.spare_errors,
      count,
      scene => scene.stage(records.shape, kind, bystander else kind),
    )
  })

  var rivals = by_piece.flatten()
  disputed = ledger.find(records, proposal.ledgers, verdict => {
    rivals.any(rival => rival.disputes(verdict))
  })

  for edit rival in rivals {
    rival.disputed = disputed.filter(entry => rival.disputes(entry.verdict))
  }

  rivals
}

fn Rival.disputes(self, verdict: Verdict) -> Bool {
  verdict.kind == @kind and @explains(verdict) != verdict.profile.has_any(@likeliest)
}

// The verdict has to be on one of this piece's moves.
pub fn Rival.explains(self, verdict: Verdict) -> Bool { verdict.profile.has_any(@rules) }

// A reading is passed over if it permits just the same moves as a likelier one.
inline fn closest(
  finding: Finding,
  scenes: [(Profile, Scene)],
  spare_errors: Int,
  count: Int,
  stage: fn(Scene) -> Trial,
) -> List<Rival> {
  dossier = finding.dossier
  likeliest = dossier.rules_of(finding.reading)
  profiles = scenes.map(((profile, _)) => profile)
  usual = behavior(likeliest, profiles)
  var rivals = List<Rival>(), behaviors = Set.of([usual])
  dossier.each_alternative(finding.reading, finding.reading.errors + spare_errors, reading => {
    rules = dossier.rules_of(reading)
    unusual = behavior(rules, profiles)
    if not behaviors.add(unusual) { return true }
    (_, scene) = scenes[usual.common_prefix(unusual).size]
    trial =
      distinguish([stage(scene)], likeliest, rules) else panic("the sieve and the rules disagree")
    rivals.push(Rival {
      kind: dossier.kind,
      likeliest,
      rules,
      bits_behind: reading.total(error_price) - finding.reading.total(error_price),
      trial,
      permits_trial: any_permits(rules, trial.position, trial.move),
    })

    rivals.size < count
  })

  rivals
}

// Has a 1 for each profile that the rules permit, and a 0 for each of the others.
simd fn behavior(rules: [Rule], profiles: [Profile]) -> List<u8> {
  var permitted = List.filled(profiles.size, u8(0))
  for rule in rules {
    own = Profile.of_rule(rule)
    for at, profile in profiles { permitted[at] |= u8(profile.includes(own)) }
  }

  permitted
}

// A diagram's other pieces could be of any kind. The commonest looks most natural.
fn commonest_kind(position: Board) -> Kind? {
  kinds = position.shape.squares().filter_map(square => position.at(square)?.kind)
  kinds.max_by(kind => kinds.count(other => other == kind))
}
