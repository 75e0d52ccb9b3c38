// Corrects the slips in all of the records, and then checks what it wrote.
import parallel
import ./choice { Corrector }
import ./edition { Revision }
import ./ledger { Entry }
import ./load { Manuscript }
import ./misses
import ./parser { Parser }
import ./records { Records }
import ./rule_set { RuleSet }

// A game with more moves than this is left as it is.
const max_moves = 1000

const stretch_count = 8

pub data Tally {
  corrections: Int,
  changed_games: Int,
  errors_before: Int,
  errors_after: Int,
  long_games: Int,  // These have errors, and are too long to correct.
}

pub data Emended { text: List<u8>, counts: Tally }

// Makes up to so many corrections in each game.
pub fn correct(rules: RuleSet, source: Manuscript, slips: Int) -> Emended {
  before = misses.check(rules, source.played)
  firsts = before.chunks_by(error => error.game).map(errors => errors[0])
  short = firsts.filter(first => source.played.length_of(first.volume, first.game) <= max_moves)
  revisions = revise(rules, source.played, short, slips)
  text = edition.write(source.text, revisions)

  after = misses.check(rules, read_back(text))
  for revision in revisions {
    if errors_in(after, revision.game) >= errors_in(before, revision.game) {
      panic("a game that's changed has fewer errors")
    }
  }

  counts = Tally {
    corrections: revisions.sum(revision => revision.choices.size),
    changed_games: revisions.size,
    errors_before: before.size,
    errors_after: after.size,
    long_games: firsts.size - short.size,
  }

  Emended { text, counts }
}

// Each game is given by one of its errors. Those that no correction helps are left out.
fn revise(rules: RuleSet, played: Records, games: [Entry], slips: Int) -> List<Revision> {
  corrector = Corrector.new(rules, played.shape)
  var revisions = parallel.map(games, error => Revision {
    game: error.game,
    choices: corrector.correct(played.game_at(error.volume, error.game), slips),
  })

  revisions.retain(revision => not revision.choices.is_empty())
  revisions
}

// Reads the output as `check` would.
fn read_back(text: [u8]) -> Records {
  var reader = Parser.new()
  {
    reader.add_lines(text[load.first_line_start(text)..])
    parser.join([reader.finish()], stretch_count)
  } catch _ {
    panic("the corrected records can be read")
  }
}

// The errors have to be in order.
fn errors_in(errors: [Entry], game: Int) -> Int {
  errors.partition_point(error => error.game <= game)
    - errors.partition_point(error => error.game < game)
}
