import random
import ./evidence
import ./helpers { long_records, records_of }
import ./readings { Dossier }

fn floor_of(text: Str, errors: Int, rules_per_piece: Int) -> Int? {
  played = records_of(text)
  var by_kind = [0; kind_count]
  by_kind[0] = errors
  confirm(played, ledger.ledgers(played), by_kind, rules_per_piece)
}

test "a floor is confirmed if it's true, and refused if it's one too high" {
  // Each of these three leaps needs a rule of its own, and the last move has no piece.
  text = "setup 5/5/5/5/A4\n" + "game\na1-b3\n".repeat(3) + "game\na1-b4\ngame\na1-c4 e5-e4"
  (rules, errors) = each((1, 2), (2, 1), (3, 0), (4, 0))
  expect floor_of(text, errors, rules) == errors + 1
  expect floor_of(text, errors + 1, rules) is none
}

// The proof only says that what's confirmed is true. Refusing a true floor would end the run.
test "the search's fewest errors are confirmed, and no more" (seed: u64) {
  set_time_limit(120s)
  var rng = random.new(seed)
  played = long_records(edit rng)
  (found, rules) = (evidence.gather(played), rng.between(1, 4))
  var by_kind = [0; kind_count]
  for piece in found.pieces {
    by_kind[piece.kind] = Dossier.new(piece, rules).fewest_errors().errors.all
  }

  expect confirm(played, found.ledgers, by_kind, rules) == found.hopeless_moves + by_kind.sum()
  by_kind[rng.below(3)] += 1
  expect confirm(played, found.ledgers, by_kind, rules) is none
}
