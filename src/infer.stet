// Proposes rules for all of the pieces, which share one allowance of errors.
import parallel
import ./audit
import ./board { kind_count }
import ./contrast { Scene }
import ./cover { Cover }
import ./evidence
import ./floor
import ./ledger { Entry, Ledger }
import ./misses
import ./readings { Dossier, error_price }
import ./records { Records }
import ./rule_set { RuleSet }
import ./search { Found }
import ./sieve { Profile }

pub data Allowance { errors: Int, rules_per_piece: Int, rivals_per_piece: Int = 0 }

pub data Finding { dossier: Dossier, reading: Cover, is_cut_short: Bool }

// No rule set has fewer errors than `fewest_errors`. If that's more than were allowed, these are
// the likeliest rules when there's no limit on errors.
pub data Proposal {
  rules: RuleSet,
  misses: List<Entry>,
  ledgers: List<Ledger>,
  is_fit: Bool,
  findings: List<Finding>,
  fewest_errors: Int,
  likeliest_errors: Int,  // The rules would have this many if there were no limit.
  spare_errors: Int,      // This many more would still be within the limit.

  // These are for finding rivals. There are no scenes if none are wanted.
  allowance: Allowance,
  scenes: List<(Profile, Scene)>,
}

// The readings of one piece that have been found, from the likeliest to one with the fewest errors.
data Ladder { dossier: Dossier, fewest: Cover, rungs: List<Found> }

pub fn propose(records: Records, allowance: Allowance) -> Proposal {
  // However the search goes, the errors are those of a plain replay.
  claim result.misses.map(entry => entry.miss()) == audit.misses(result.rules, records.games())
  claim ledger.lists(result.misses, records, audit.unexplained(result.rules, records.turns()))
  claim ledger.are_true_to(result.ledgers, records)

  claim result.is_fit == (result.misses.size <= allowance.errors)
  claim result.allowance == allowance and are_the_rules_of(result.rules, result.findings)
  claim not result.is_fit or result.misses.size + result.spare_errors == allowance.errors

  // These hold because of the checks at the end. The rules are from the catalog and few enough, and
  // they only fail to fit if no such rules do.
  claim result.rules.is_within(allowance.rules_per_piece)
  claim result.is_fit
    or (result.fewest_errors > allowance.errors
      and floor.is_floor(result.fewest_errors, records.turns(), allowance.rules_per_piece))

  var gathered = evidence.gather(records)

  // The searches seldom keep every core busy, so this is the time to make the scenes.
  (climbed, scenes) = parallel.both_complete(
    () => parallel.map(
      gathered.pieces,
      piece => Ladder.new(Dossier.new(piece, allowance.rules_per_piece)),
    ),
    () => if allowance.rivals_per_piece == 0 { [] } else { contrast.scenes(records.shape) },
  )

  var ladders = climbed
  fewest_errors = gathered.hopeless_moves + ladders.sum(ladder => ladder.fewest.errors)
  likeliest_errors = gathered.hopeless_moves + ladders.sum(ladder => ladder.rungs[0].cover.errors)
  limit = if fewest_errors <= allowance.errors { allowance.errors } else { records.move_count }
  spare = limit - gathered.hopeless_moves
  if likeliest_errors > limit { ladders.parallel_each((_, edit ladder) => ladder.extend()) }

  var fewest_by_kind = [0; kind_count]
  for ladder in ladders { fewest_by_kind[ladder.dossier.kind] = ladder.fewest.errors }
  var findings = choose(ladders, spare)
  spend_spare_errors(edit findings, spare)
  rules = rules_of(findings)
  ledgers = gathered.ledgers.take()
  errors = misses.unexplained(rules, records, ledgers)
  if errors.size != gathered.hopeless_moves + error_count(findings) {
    panic("the search and the ledgers disagree")
  }

  is_fit = errors.size <= allowance.errors
  if is_fit != (fewest_errors <= allowance.errors)
      or not rules.is_within(allowance.rules_per_piece) {
    panic("the readings don't keep within the allowance")
  }

  if not is_fit
      and floor.confirm(records, ledgers, fewest_by_kind, allowance.rules_per_piece)
        != fewest_errors {
    panic("the search missed a rule set that has fewer errors")
  }

  Proposal {
    rules,
    misses: errors,
    ledgers,
    is_fit,
    findings,
    fewest_errors,
    likeliest_errors,
    spare_errors: limit - errors.size,
    allowance,
    scenes,
  }
}

// A report prints the findings' rules, so those have to be the very rules that were audited.
pub spec fn are_the_rules_of(rules: RuleSet, findings: [Finding]) -> Bool {
  (every finding in findings {
    rules.by_kind[finding.dossier.kind] == finding.dossier.rules_of(finding.reading)
  })
    and every kind, own in rules.by_kind {
      own.is_empty() or any finding in findings { finding.dossier.kind == kind }
    }
}

fn rules_of(findings: [Finding]) -> RuleSet {
  require every later, finding in findings {
    every earlier in 0..later { findings[earlier].dossier.kind != finding.dossier.kind }
  }

  claim are_the_rules_of(result, findings)

  var rules = RuleSet.empty()
  for finding in findings {
    rules.by_kind[finding.dossier.kind] = finding.dossier.rules_of(finding.reading)
  }

  rules
}

// "No rule set fits" is only said if a plain replay rejects every rule set that's small enough.
pub proof fn refusal_is_true(records: Records, allowance: Allowance, rules: RuleSet) {
  require rules.is_within(allowance.rules_per_piece)
  claim if propose(records, allowance) returns found and not found.is_fit {
    audit.unexplained(rules, records.turns()).size >= found.fewest_errors > allowance.errors
  }
}

// With no errors allowed, it's still said when games are added, or moves at the end of a game.
pub proof fn refusal_is_final(records: Records, more: Records, allowance: Allowance) {
  require allowance.errors == 0
  require records.games() returns _, more.games() returns _
  require audit.are_among(records.games(), more.games())
  claim if propose(records, allowance) returns found and propose(more, allowance) returns later {
    found.is_fit or not later.is_fit
  }

  if propose(more, allowance) returns later {
    // The later rules have an error in the earlier records, and so they have one in the later.
    refusal_is_true(records, allowance, later.rules)
    audit.errors_stay(later.rules, records.games(), more.games())
  }
}

fn Ladder.new(take dossier: Dossier) -> Ladder {
  fewest = dossier.fewest_errors()
  likeliest = dossier.likeliest(error_price, fewest)
  Ladder { dossier, fewest, rungs: [likeliest] }
}

// Raises the price of an error until the reading has as few as it can. That must happen by the time
// that one error costs more than all of `fewest`'s rules, since each search starts from it.
fn Ladder.extend(edit self) {
  var times = 1.0
  while @rungs[@rungs.size - 1].cover.errors > @fewest.errors {
    times *= 4.0
    @rungs.push(@dossier.likeliest(@dossier.raised_price(times), @fewest))
  }
}

fn choose(take ladders: List<Ladder>, allowed: Int) -> List<Finding> {
  picks = share_errors(ladders.map(ladder => ladder.rungs.map(rung => rung.cover)), allowed)
  var findings = List<Finding>()
  for at, ladder in take ladders {
    rung = copy ladder.rungs[picks[at]]
    findings.push(Finding {
      dossier: take ladder.dossier,
      reading: rung.cover,
      is_cut_short: rung.is_cut_short,
    })
  }

  findings
}

// A ladder has gaps, so some errors may be left over that would buy a piece a likelier reading.
fn spend_spare_errors(edit findings: [Finding], allowed: Int) {
  var spare = allowed - error_count(findings), is_settled = false
  while not is_settled {
    is_settled = true
    for edit finding in findings {
      polished = finding.dossier.polish(finding.reading, finding.reading.errors + spare)
      if polished == finding.reading { continue }
      spare -= polished.errors - finding.reading.errors
      finding.reading = polished
      is_settled = false
    }
  }
}

fn error_count(findings: [Finding]) -> Int { findings.sum(finding => finding.reading.errors) }

data Share { picks: List<Int>, errors: Int, total: F64 }

// Picks one of each piece's readings, for the lowest total within the allowance. There has to be a
// way to keep within it.
fn share_errors(choices: [List<Cover>], allowed: Int) -> List<Int> {
  var shares: List<Share> = [Share { picks: [], errors: 0, total: 0.0 }]
  for readings in choices {
    var longer = List<Share>()
    for share in shares {
      for pick, reading in readings {
        errors = share.errors + reading.errors
        total = share.total + reading.total(error_price)
        if errors <= allowed {
          longer.push(Share { picks: share.picks + [pick], errors, total })
        }
      }
    }

    // A share is only worth its errors if it's cheaper than all that have fewer.
    longer.sort_by(share => (share.errors, share.total))
    shares.clear()
    for share in take longer {
      if shares.last() is some(last) and last.total <= share.total { continue }
      shares.push(share)
    }
  }

  shares.last()?.picks else panic("the allowance is below the fewest errors")
}
