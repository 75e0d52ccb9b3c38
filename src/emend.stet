// Corrects the slips in all of the records, and then checks what it wrote.
import parallel
import ./audit { Miss }
import ./choice { Corrector }
import ./edition { Revision }
import ./ledger { Entry }
import ./load { Manuscript }
import ./misses
import ./parser { Parser }
import ./records { Records }
import ./rule_set { RuleSet }

// A game with more moves than this is left as it is.
const max_moves = 1000

const stretch_count = 8

pub data Totals {
  corrections: Int,
  changed_games: Int,
  errors_before: Int,
  errors_after: Int,
  long_games: Int,  // These have errors, and are too long to correct.
}

pub data Emended { text: List<u8>, revisions: List<Revision>, counts: Totals }

// Says whether it counts these errors, and each game that it revises has fewer than it had.
pub spec fn Emended.is_true_to(self, before: [Miss], after: [Miss]) -> Bool {
  @counts.errors_before == before.size
    and @counts.errors_after == after.size
    and @counts.changed_games == @revisions.size
    and every revision in @revisions {
      after.count(miss => miss.game == revision.game)
        < before.count(miss => miss.game == revision.game)
    }
}

// Makes up to so many corrections in each game.
pub fn correct(rules: RuleSet, source: Manuscript, slips: Int) -> Emended {
  // It's true to a plain replay of the input and of the output.
  claim result.is_true_to(
    audit.misses(rules, source.played.games()),
    audit.misses(rules, read_back(result.text).games()),
  )

  // The output is the input with those revisions.
  claim any edition.write(text, revisions) returned output {
    text == source.text and revisions == result.revisions and output == result.text
  }

  before = misses.check(rules, source.played)
  firsts = before.chunks_by(error => error.game).map(errors => errors[0])
  short = firsts.filter(first => source.played.length_of(first.volume, first.game) <= max_moves)
  revisions = revise(rules, source.played, short, slips)
  text = edition.write(source.text, revisions)

  after = misses.check(rules, read_back(text))
  (had, has) = (by_game(before, source.played.game_count), by_game(after, source.played.game_count))
  if revisions.any(revision => has[revision.game] >= had[revision.game]) {
    panic("a game that's changed has fewer errors")
  }

  counts = Totals {
    corrections: revisions.sum(revision => revision.choices.size),
    changed_games: revisions.size,
    errors_before: before.size,
    errors_after: after.size,
    long_games: firsts.size - short.size,
  }

  Emended { text, revisions, counts }
}

// Each game is given by one of its errors. Those that no correction helps are left out.
fn revise(rules: RuleSet, played: Records, games: [Entry], slips: Int) -> List<Revision> {
  corrector = Corrector.new(rules, played.shape)
  var revisions = parallel.map(games, error => Revision {
    game: error.game,
    choices: corrector.correct(played.game_at(error.volume, error.game), slips),
  })

  revisions.retain(revision => not revision.choices.is_empty())
  revisions
}

// Reads the output as `check` would.
pub fn read_back(text: [u8]) -> Records {
  claim records.script_in(result.volumes) == parser.written_in_file(text)

  var reader = Parser.new()
  {
    reader.add_lines(text)
    parser.join([reader.finish()], stretch_count)
  } catch _ {
    panic("the corrected records can be read")
  }
}

// Counts each game's errors.
fn by_game(errors: [Entry], game_count: Int) -> List<Int> {
  claim every game, count in result {
    count == errors.map(error => error.miss()).count(miss => miss.game == game)
  }

  var counts = List.filled(game_count, 0)
  for error in errors { counts[error.game] += 1 }
  counts
}
