import random
import ./audit
import ./helpers { draughts, random_records, records_of, rule_of }
import ./infer { Allowance, propose }

test "each rival fits the records, and differs from the likeliest on its diagram" (seed: u64) {
  set_time_limit(120s)
  var rng = random.new(seed)
  played = random_records(edit rng)
  allowance = Allowance {
    errors: rng.between(0, 12),
    rules_per_piece: rng.between(1, 4),
    rivals_per_piece: 3,
  }

  proposal = propose(played, allowance)
  for rival in find(played, proposal) {
    var rules = copy proposal.rules
    rules.by_kind[rival.kind] = rival.rules
    misses = audit.misses(rules, played.games())
    own = Set.of(misses)
    shared = Set.of(audit.misses(proposal.rules, played.games()))
    expect rival.disputed
        .filter(entry => not rival.explains(entry.verdict))
        .map(entry => entry.miss())
      == own.difference(shared).keys()
    expect rival.disputed.filter(entry => rival.explains(entry.verdict)).map(entry => entry.miss())
      == shared.difference(own).keys()
    expect misses.size <= allowance.errors or proposal.fewest_errors > allowance.errors
    expect rival.rules.size <= allowance.rules_per_piece
    expect rival.bits_behind >= 0.0

    diagram = rival.diagram
    expect diagram.position.shape == played.shape
    expect rules.explains(diagram.position, diagram.move) == rival.permits_move
    expect proposal.rules.explains(diagram.position, diagram.move) != rival.permits_move
  }
}

// This is the plain version, which stages every scene and asks the rules themselves.
fn plain_closest(
  finding: Finding,
  diagrams: [Diagram],
  spare_errors: Int,
) -> List<(List<Rule>, Diagram)> {
  (dossier, reading) = (finding.dossier, finding.reading)
  var found = List<(List<Rule>, Diagram)>(), behaviors = Set<List<Bool>>()
  dossier.each_alternative(reading, reading.errors.all + spare_errors, other => {
    rules = dossier.rules_of(other)
    diagram = distinguish(diagrams, dossier.rules_of(reading), rules) else return true
    if behaviors.add(diagrams.map(one => any_permits(rules, one.position, one.move))) {
      found.push((rules, diagram))
    }

    found.size < 3
  })

  found
}

test "the rivals and their diagrams are the plain version's" (seed: u64) {
  set_time_limit(120s)
  var rng = random.new(seed)
  played = random_records(edit rng)
  proposal = propose(played, Allowance { errors: 5, rules_per_piece: 2, rivals_per_piece: 3 })
  bystander = commonest_kind(played.volumes[0].start)
  expect find(played, proposal).map(rival => (rival.rules, rival.diagram))
    == proposal.findings.flat_map(finding => {
      kind = finding.dossier.kind
      diagrams =
        proposal.scenes.map(((_, scene)) => scene.stage(played.shape, kind, bystander else kind))
      plain_closest(finding, diagrams, proposal.spare_errors())
    })
}

test "where a copying error leads to a false rule, the true one is a close rival" {
  played = records_of(draughts)
  proposal = propose(played, Allowance { errors: 20, rules_per_piece: 4, rivals_per_piece: 5 })
  true_rule = rule_of("steps diagonally, never capturing")
  expect find(played, proposal).any(rival => rival.rules.has(true_rule))
}
