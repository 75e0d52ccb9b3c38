// Proposes rules for all of the pieces, which share one allowance of errors.
import parallel
import ./audit
import ./board { Shape }
import ./contrast { Scene }
import ./evidence { Evidence }
import ./floor
import ./ledger { Entry, Ledger }
import ./misses
import ./records { Records }
import ./rule_set { RuleSet }
import ./sieve { Profile }
import ./survey { Finding, Outlook, Selection, Survey }

pub data Allowance { errors: Int, rules_per_piece: Int, rivals_per_piece: Int = 0 }

// If no rule set fits the allowance, these are the likeliest rules when there's no limit on errors.
// Each count of errors is for all of the records, and includes their hopeless moves.
pub data Proposal {
  allowance: Allowance,
  is_fit: Bool,
  rules: RuleSet,
  findings: List<Finding>,
  misses: List<Entry>,
  fewest_errors: Int,         // No rule set has fewer.
  errors_with_no_limit: Int,  // The likeliest rules have this many.

  // These are for finding rivals. There are no scenes if none are wanted.
  error_limit: Int,
  ledgers: List<Ledger>,
  scenes: List<(Profile, Scene)>,
}

// A rival may have this many more errors than the proposed rules do.
pub fn Proposal.spare_errors(self) -> Int { @error_limit - @misses.size }

pub fn propose(records: Records, allowance: Allowance) -> Proposal {
  // However the search goes, the errors are those of a plain replay.
  claim result.misses.map(entry => entry.miss()) == audit.misses(result.rules, records.games())
  claim ledger.lists(result.misses, records, audit.unexplained(result.rules, records.turns()))
  claim ledger.are_true_to(result.ledgers, records)

  claim result.is_fit == (result.misses.size <= allowance.errors)
  claim result.allowance == allowance and are_the_rules_of(result.rules, result.findings)
  claim not result.is_fit or result.error_limit == allowance.errors

  // These hold because they're checked. The rules are from the catalog and few enough, and
  // they only fail to fit if no such rules do.
  claim result.rules.is_within(allowance.rules_per_piece)
  claim result.is_fit
    or (result.fewest_errors > allowance.errors
      and floor.is_floor(result.fewest_errors, records.turns(), allowance.rules_per_piece))

  var gathered = evidence.gather(records)
  (surveyed, scenes) = survey_and_scenes(gathered, records.shape, allowance)
  outlook = surveyed.outlook()
  is_fit = outlook.fewest_errors <= allowance.errors
  error_limit = if is_fit { allowance.errors } else { records.move_count }
  var selection = surveyed.select(error_limit)
  rules = rules_of(selection.findings)

  ledgers = gathered.ledgers.take()
  errors = misses.unexplained(rules, records, ledgers)
  check_rules(rules, errors, selection, allowance, is_fit)
  if not is_fit {
    check_refusal(records, ledgers, outlook, allowance.rules_per_piece)
  }

  Proposal {
    allowance,
    is_fit,
    rules,
    findings: take selection.findings,
    misses: errors,
    fewest_errors: outlook.fewest_errors,
    errors_with_no_limit: outlook.errors_with_no_limit,
    error_limit,
    ledgers,
    scenes,
  }
}

// The searches seldom keep every core busy, so this is the time to make the rivals' scenes.
fn survey_and_scenes(
  gathered: Evidence,
  shape: Shape,
  allowance: Allowance,
) -> (Survey, List<(Profile, Scene)>) {
  parallel.both_complete(
    () => Survey.new(gathered, allowance.rules_per_piece),
    () => if allowance.rivals_per_piece == 0 { [] } else { contrast.scenes(shape) },
  )
}

// The searches aren't proved, so what they say of their rules is checked against the rules' errors.
fn check_rules(
  rules: RuleSet,
  errors: [Entry],
  selection: Selection,
  allowance: Allowance,
  is_fit: Bool,
) {
  claim is_fit == (errors.size <= allowance.errors) and rules.is_within(allowance.rules_per_piece)

  if errors.size != selection.errors { panic("the search and the ledgers disagree") }
  if is_fit != (errors.size <= allowance.errors) or not rules.is_within(allowance.rules_per_piece) {
    panic("the readings don't keep within the allowance")
  }
}

// Before the report says that no rule set fits, a proved search confirms that none has fewer
// errors.
fn check_refusal(records: Records, ledgers: [Ledger], outlook: Outlook, rules_per_piece: Int) {
  proved require ledger.are_true_to(ledgers, records)
  claim floor.is_floor(outlook.fewest_errors, records.turns(), rules_per_piece)

  confirmed = floor.confirm(records, ledgers, outlook.fewest_by_kind, rules_per_piece)
  if confirmed != outlook.fewest_errors {
    panic("the search missed a rule set that has fewer errors")
  }
}

// A report prints the findings' rules, so those have to be the very rules that were audited.
pub spec fn are_the_rules_of(rules: RuleSet, findings: [Finding]) -> Bool {
  (every finding in findings {
    rules.by_kind[finding.dossier.kind] == finding.dossier.rules_of(finding.reading)
  })
    and every kind, own in rules.by_kind {
      own.is_empty() or any finding in findings { finding.dossier.kind == kind }
    }
}

fn rules_of(findings: [Finding]) -> RuleSet {
  require every later, finding in findings {
    every earlier in 0..later { findings[earlier].dossier.kind != finding.dossier.kind }
  }

  claim are_the_rules_of(result, findings)

  var rules = RuleSet.empty()
  for finding in findings {
    rules.by_kind[finding.dossier.kind] = finding.dossier.rules_of(finding.reading)
  }

  rules
}

// "No rule set fits" is only said if a plain replay rejects every rule set that's small enough.
pub proof fn refusal_is_true(records: Records, allowance: Allowance, rules: RuleSet) {
  require rules.is_within(allowance.rules_per_piece)
  claim if propose(records, allowance) returns found and not found.is_fit {
    audit.unexplained(rules, records.turns()).size >= found.fewest_errors > allowance.errors
  }
}

// With no errors allowed, it's still said when games are added, or moves at the end of a game.
pub proof fn refusal_is_final(records: Records, more: Records, allowance: Allowance) {
  require allowance.errors == 0
  require records.games() returns _, more.games() returns _
  require audit.are_among(records.games(), more.games())
  claim if propose(records, allowance) returns found and propose(more, allowance) returns later {
    found.is_fit or not later.is_fit
  }

  if propose(more, allowance) returns later {
    // The later rules have an error in the earlier records, and so they have one in the later.
    refusal_is_true(records, allowance, later.rules)
    audit.errors_stay(later.rules, records.games(), more.games())
  }
}
