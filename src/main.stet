// oldrules infer [RECORDS]
// oldrules check RULES [RECORDS]
// oldrules emend RULES [RECORDS]
//
// Exits with 0 if the rules fit the records, 1 if they don't, 2 if the input or the command line
// can't be read, and 3 if output was lost.
import cli
import io
import system
import ./audit
import ./emend
import ./floor
import ./infer { Allowance }
import ./ledger
import ./load { Manuscript }
import ./misses
import ./parser
import ./readings { default_max_rules }
import ./records { Records }
import ./report
import ./rivals
import ./rule_set { RuleSet }

// Works out how a board game's pieces move from records of its play.
type Command =
  | infer(records: cli.File?, Infer)                   // print the likely rules
  | check(rules: cli.File, records: cli.File?, Check)  // test a file of rules against the records
  | emend(rules: cli.File, records: cli.File?, Emend)  // print the records with slips corrected

type Count = Int where it >= 0, "can't be negative"

type Positive = Int where it >= 1, "has to be at least 1"

data Infer {
  errors: Count = 0,                    // how many moves may be copying errors
  rules: Positive = default_max_rules,  // how many rules one piece may have
  rivals: Count = 1,                    // how many rival readings to show for each piece
}

data Check {
  errors: Count = 0,  // how many moves may be copying errors
}

data Emend {
  errors: Count = 0,  // how many errors may remain
  slips: Count = 3,   // how many moves of one game may be corrected
}

Command is cli.Cli

Infer is cli.Cli {
  errors as "-e --errors N", rules as "--rules N", rivals as "--rivals N"
}

Check is cli.Cli { errors as "-e --errors N" }

Emend is cli.Cli { errors as "-e --errors N", slips as "--slips N" }

// The pieces are for standard output, and the summary is for standard error.
data Answer { pieces: List<List<u8>>, is_fit: Bool, summary: Text? = none }
data BadInput { message: Text }

// Reads standard input if there's no file.
fn read_records(file: cli.File?) -> Records { read_input(file, path => load.records(path)) }

fn read_manuscript(file: cli.File?) -> Manuscript {
  read_input(file, path => load.manuscript(path))
}

fn read_input<T: Owned>(
  file: cli.File?,
  reader: fn(Path?) -> T fails io.Error | parser.BadLine | parser.NoRecords,
) -> T {
  name = file?.text() else "standard input"
  reader(file?.path()) catch e {
    fail BadInput {
      message: match e {
        io.Error(error) => error.unquoted()
        parser.BadLine(bad) => "{name}:{bad.line}: {bad.reason.message}, but found `{bad.word}`"
        parser.NoRecords(_) => "{name}: there are no moves"
      },
    }
  }
}

fn read_rules(file: cli.File) -> RuleSet {
  text = io.read_text(file.path()) catch e { fail BadInput { message: e.unquoted() } }
  RuleSet.parse(text) catch bad {
    fail BadInput {
      message: "{file.text()}:{bad.line}: {bad.reason.message}, but found `{bad.text}`",
    }
  }
}

fn infer_rules(played: Records, options: Infer) -> Answer {
  // The answer is yes just if the catalog has a rule set that's small enough, and that a plain
  // replay finds few enough errors in.
  claim result.is_fit == any rules: RuleSet {
    rules.is_within(options.rules)
      and audit.unexplained(rules, played.turns()).size <= options.errors
  }

  // The report is given the proposal, and rivals that keep within the same options.
  claim report.proposal called
  claim before report.proposal(records, found, others) {
    identical(records, played)
      and (found.allowance.errors, found.allowance.rules_per_piece)
        == (options.errors, options.rules)
      and found.rules.is_within(options.rules)
      and (found.is_fit or floor.is_floor(found.fewest_errors, played.turns(), options.rules))
      and infer.are_the_rules_of(found.rules, found.findings)
      and ledger.lists(found.misses, played, audit.unexplained(found.rules, played.turns()))
      and found.is_fit == (found.misses.size <= options.errors)
      and every rival in others {
        rival.is_true_to(played, found.rules)
          and rule_set.are_within(rival.rules, options.rules)
          and (not found.is_fit or rival.error_count(played, found.rules) <= options.errors)
      }
  }

  allowance = Allowance {
    errors: options.errors,
    rules_per_piece: options.rules,
    rivals_per_piece: options.rivals,
  }

  found = infer.propose(played, allowance)
  Answer {
    pieces: as_bytes(report.proposal(played, found, rivals.find(played, found))),
    is_fit: found.is_fit,
  }
}

fn check(rules: RuleSet, played: Records, options: Check) -> Answer {
  // The rules are accepted just if a plain replay finds no more errors than are allowed.
  claim result.is_fit == (audit.misses(rules, played.games()).size <= options.errors)

  // The report is given that verdict, and those errors.
  claim report.verdict called
  claim before report.verdict(records, listed, is_accepted) {
    identical(records, played)
      and ledger.lists(listed, played, audit.unexplained(rules, played.turns()))
      and is_accepted == (listed.size <= options.errors)
  }

  errors = misses.check(rules, played)
  is_fit = errors.size <= options.errors
  Answer { pieces: as_bytes(report.verdict(played, errors, is_fit)), is_fit }
}

fn as_bytes(take pieces: List<Text>) -> List<List<u8>> {
  var all = List<List<u8>>()
  for piece in take pieces { all.push(piece.into_bytes()) }
  all
}

fn emend_records(rules: RuleSet, source: Manuscript, options: Emend) -> Answer {
  // The answer is yes just if a plain replay finds few enough errors in the records that it has.
  claim result.pieces.size == 1
    and result.is_fit
      == (audit.misses(rules, emend.read_back(result.pieces[0]).games()).size <= options.errors)

  // Those are the corrected records, and the summary is of their counts.
  claim any emend.correct(used, given, slips) returned emended {
    used == rules
      and identical(given, source)
      and slips == options.slips
      and result.pieces[0] == emended.text
      and result.summary == report.summary(emended.counts)
  }

  emend.Emended { text, counts, .. } = emend.correct(rules, source, options.slips)
  Answer {
    pieces: [text],
    is_fit: counts.errors_after <= options.errors,
    summary: report.summary(counts),
  }
}

fn run(command: Command) -> Answer {
  // The answer is that of the command that was asked for, with its options and what it read.
  claim if succeeds and command is :infer(_, options) {
    any infer_rules(played, given) returned answer {
      given == options
        and answer == result
        and any read_records(_) returned loaded { identical(loaded, played) }
    }
  }

  claim if succeeds and command is :check(_, _, options) {
    any check(rules, played, given) returned answer {
      given == options
        and answer == result
        and (any read_rules(_) returned loaded { loaded == rules })
        and any read_records(_) returned loaded { identical(loaded, played) }
    }
  }

  claim if succeeds and command is :emend(_, _, options) {
    any emend_records(rules, source, given) returned answer {
      given == options
        and answer == result
        and (any read_rules(_) returned loaded { loaded == rules })
        and any read_manuscript(_) returned loaded { identical(loaded, source) }
    }
  }

  match command {
    :infer(file, options) => infer_rules(read_records(file), options)
    :check(rules, file, options) => check(read_rules(rules), read_records(file), options)
    :emend(rules, file, options) => emend_records(read_rules(rules), read_manuscript(file), options)
  }
}

fn main() -> u8 {
  // A command that's read is run. Unless its input is bad or its output is lost, it exits with 0 if
  // the rules fit, and with 1 if they don't.
  claim after cli.read(_, _, _, _, _) returned _ { run called }
  claim if run failed _ { result == 2 }
  claim every run returned answer {
    result == if io.with_stdout failed _ { 3 } else if answer.is_fit { 0 } else { 1 }
  }

  command = cli.read<Command>("oldrules") catch e { return cli.report(e) }
  answer = run(command) catch bad {
    return io.report(2, "oldrules: {system.unquoted_line(bad.message)}")
  }

  io.with_stdout(add => for piece in answer.pieces { add(piece) }) catch e {
    return io.report(3, "oldrules: output was lost: {e}")
  }

  if answer.summary is some(summary) { io.print_error(summary) }
  if answer.is_fit { 0 } else { 1 }
}
