// Finds the readings that come closest to the likeliest, and how to tell them from it.
import parallel
import ./board { Board, Kind }
import ./catalog { Rule }
import ./contrast { Trial, distinguish }
import ./infer { Finding, Proposal }
import ./ledger { Entry, Verdict }
import ./readings { error_price }
import ./records { Records }
import ./rule_set { any_permits }

pub type Rival {
  pub readonly kind: Kind,
  pub readonly likeliest: List<Rule>,
  pub readonly rules: List<Rule>,
  pub readonly bits_behind: F64,
  pub readonly trial: Trial,
  pub readonly permits_trial: Bool,

  // These are the recorded moves that only one of the two readings explains.
  pub readonly disputed: List<Entry> = [],
}
  // One reading permits the trial's move, and the other forbids it.
  claim any_permits(@rules, @trial.position, @trial.move) == @permits_trial
  claim any_permits(@likeliest, @trial.position, @trial.move) != @permits_trial

// Returns up to `count` rivals for each piece. Any one of them could take its piece's place in the
// proposal, and keep within the limit on errors.
pub fn find(records: Records, proposal: Proposal, count: Int) -> List<Rival> {
  if count == 0 { return [] }
  scenes = contrast.scenes(records.shape)
  by_piece = parallel.map(proposal.findings, finding => {
    kind = finding.dossier.kind
    bystander = commonest_kind(records.volumes[0].start) else kind
    trials = scenes.map(scene => scene.stage(records.shape, kind, bystander))
    closest(finding, trials, proposal.spare_errors, count)
  })

  var rivals = by_piece.flatten()
  disputed = ledger.find(records, proposal.ledgers, verdict => {
    rivals.any(rival => rival.disputes(verdict))
  })

  for edit rival in rivals {
    rival.disputed = disputed.filter(entry => rival.disputes(entry.verdict))
  }

  rivals
}

fn Rival.disputes(self, verdict: Verdict) -> Bool {
  verdict.kind == @kind and @explains(verdict) != verdict.profile.has_any(@likeliest)
}

// The verdict has to be on one of this piece's moves.
pub fn Rival.explains(self, verdict: Verdict) -> Bool { verdict.profile.has_any(@rules) }

// A reading is passed over if it permits just the same moves as a likelier one.
fn closest(finding: Finding, trials: [Trial], spare_errors: Int, count: Int) -> List<Rival> {
  dossier = finding.dossier
  likeliest = dossier.rules_of(finding.reading)
  var rivals = List<Rival>(), behaviors = Set<List<Bool>>()
  dossier.each_alternative(finding.reading, finding.reading.errors + spare_errors, reading => {
    rules = dossier.rules_of(reading)
    trial = distinguish(trials, likeliest, rules) else return true
    if not behaviors.add(trials.map(other => any_permits(rules, other.position, other.move))) {
      return true
    }

    rivals.push(Rival {
      kind: dossier.kind,
      likeliest,
      rules,
      bits_behind: reading.total(error_price) - finding.reading.total(error_price),
      trial,
      permits_trial: any_permits(rules, trial.position, trial.move),
    })

    rivals.size < count
  })

  rivals
}

// A diagram's other pieces could be of any kind. The commonest looks most natural.
fn commonest_kind(position: Board) -> Kind? {
  kinds = position.shape.squares().filter_map(square => position.at(square)?.kind)
  kinds.max_by(kind => kinds.count(other => other == kind))
}
