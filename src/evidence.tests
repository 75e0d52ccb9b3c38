import random
import ./helpers { count_permitted, long_records, turns_of, records_of, rule_of }

fn count(counted: [Tally], rule: Str) -> Int {
  count_permitted(counted, Profile.of_rule(rule_of(rule)))
}

test "each move is counted for its piece, or as hopeless" {
  found = gather(records_of("setup A..b../5C\ngame\na2-b2 d2-f2 b2-e2 a1-a2 f1-a2"))
  expect found.hopeless_moves == 2
  [a, b] = found.pieces else panic("expected two pieces")
  expect a.kind == 0 and b.kind == 1
  expect count(a.played, "steps sideways, never capturing") == 1
  expect count(a.played, "slides sideways, never capturing") == 2
  expect count(a.chances, "slides sideways, never capturing") == 2 + 4
  expect count(b.chances, "slides sideways, moving or capturing by landing") == 4
}

test "a repeated turn is played each time, but is only one chance" {
  piece = gather(records_of("setup A..\n" + "game\na1-b1 b1-a1 a1-c1\n".repeat(5))).pieces[0]
  rule = "slides sideways, never capturing"
  expect count(piece.played, rule) == 15
  expect count(piece.distinct, rule) == 3
  expect count(piece.chances, rule) == 6
}

// Makes games of one move, which only differ in some pieces that are out of the way.
fn different_games(first_rank: Str, count: Int) -> Text {
  List
    .filled_by(count, n => {
      bystanders = n.to_radix(2, 16).replace("0", ".").replace("1", "C")
      "setup {bystanders}/{first_rank}C11\ngame\na1-b1\n"
    })
    .join("")
}

test "long records are sampled from end to end" {
  shut_in = different_games("A.B.", 2 * sample_size)
  free = different_games("A...", 2 * sample_size)
  piece = gather(records_of(shut_in + free)).pieces[0]
  expect count(piece.played, "steps sideways, never capturing") == 4 * sample_size
  per_turn = F64(count(piece.chances, "slides sideways, never capturing")) / F64(4 * sample_size)
  expect 1.9 < per_turn < 2.1
}

test "the moves are tallied in the order of a plain replay" (seed: u64) {
  var rng = random.new(seed)
  played = long_records(edit rng)
  sifter = sieve.Sieve.new(played.shape)
  var by_kind = List.filled(kind_count, Map<Profile, Int>()), hopeless_moves = 0
  for (plain, move) in turns_of(played) {
    profile = sifter.profile(Position.of(plain), move)
    if profile != sieve.hopeless and plain.at(move.from) is some(mover) {
      by_kind[mover.kind].increment(profile)
    } else {
      hopeless_moves += 1
    }
  }

  found = gather(played)
  expect found.hopeless_moves == hopeless_moves
  expect found.pieces.map(piece => piece.played)
    == by_kind.filter(counts => not counts.is_empty()).map(counts => tallies(counts))
}

test "a sampled turn is visited in the position that it was played in" (seed: u64) {
  var rng = random.new(seed)
  played = long_records(edit rng)
  var visited = List<Position>(), expected = List<Position>(), turn = 0
  turns = turns_of(played)
  for part in ledger.ledgers(played) {
    var words = List<Size>()
    for word, label in part.labels {
      if label == ledger.filler { continue }
      if rng.chance(0.2) {
        words.push(word)
        expected.push(Position.of(turns[turn].0))
      }

      turn += 1
    }

    each_turn(played, part.stretch, words, (position, _) => visited.push(position))
  }

  expect visited == expected
}
