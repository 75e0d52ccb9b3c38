// Finds the readings that come closest to the likeliest, and how to tell them from it.
import parallel
import ./audit { Miss }
import ./board { Board, Kind }
import ./catalog { Rule }
import ./contrast { Trial, distinguish }
import ./infer { Finding, Proposal }
import ./readings { error_price }
import ./records { Records }
import ./rule_set { any_permits }

pub type Rival {
  pub readonly kind: Kind,
  pub readonly likeliest: List<Rule>,
  pub readonly rules: List<Rule>,
  pub readonly bits_behind: F64,
  pub readonly trial: Trial,
  pub readonly permits_trial: Bool,
  pub readonly misses: List<Miss> = [],  // These are just this piece's.
}
  // One reading permits the trial's move, and the other forbids it.
  claim any_permits(@rules, @trial.position, @trial.move) == @permits_trial
  claim any_permits(@likeliest, @trial.position, @trial.move) != @permits_trial

// Returns up to `count` rivals for each piece. Any one of them could take its piece's place in the
// proposal, and keep within the limit on errors.
pub fn find(records: Records, proposal: Proposal, count: Int) -> List<Rival> {
  if count == 0 { return [] }
  scenes = contrast.scenes(records.shape)
  var by_piece = parallel.map(proposal.findings, finding => {
    kind = finding.dossier.kind
    bystander = commonest_kind(records.volumes[0].start) else kind
    trials = scenes.map(scene => scene.stage(records.shape, kind, bystander))
    closest(finding, trials, proposal.spare_errors, count)
  })

  // Pieces don't affect each other's errors, so one replay does for a rival of each.
  games = records.games()
  for place in 0..(by_piece.map(rivals => rivals.size).max() else 0) {
    var rules = copy proposal.rules
    for rivals in by_piece {
      if rivals.get(place) is some(rival) { rules.by_kind[rival.kind] = rival.rules }
    }

    misses = audit.misses(rules, games)
    for edit rivals in by_piece {
      if place < rivals.size {
        rivals[place].misses = misses.filter(miss => miss.kind == rivals[place].kind)
      }
    }
  }

  by_piece.flat_map(rivals => rivals)
}

// A reading is passed over if it permits just the same moves as a likelier one.
fn closest(finding: Finding, trials: [Trial], spare_errors: Int, count: Int) -> List<Rival> {
  dossier = finding.dossier
  likeliest = dossier.rules_of(finding.reading)
  var rivals = List<Rival>(), behaviors = Set<List<Bool>>()
  for reading in dossier.alternatives(finding.reading, finding.reading.errors + spare_errors) {
    rules = dossier.rules_of(reading)
    trial = distinguish(trials, likeliest, rules) else continue
    if not behaviors.add(trials.map(other => any_permits(rules, other.position, other.move))) {
      continue
    }

    rivals.push(Rival {
      kind: dossier.kind,
      likeliest,
      rules,
      bits_behind: reading.total(error_price) - finding.reading.total(error_price),
      trial,
      permits_trial: any_permits(rules, trial.position, trial.move),
    })

    if rivals.size == count { break }
  }

  rivals
}

// A diagram's other pieces could be of any kind. The commonest looks most natural.
fn commonest_kind(position: Board) -> Kind? {
  kinds = position.shape.squares().filter_map(square => position.at(square)?.kind)
  kinds.max_by(kind => kinds.count(other => other == kind))
}
