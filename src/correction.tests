import random
import ./catalog { all_rules }
import ./helpers { long_records, move_of, turns_of }
import ./plain_emend
import ./position { Position }
import ./sieve { Sieve, hopeless }

fn variants(shape: Shape, written: Move) -> List<(Text, Int)> {
  var found = List<(Text, Int)>()
  Vicinity.new(shape).each_variant(written, (move, size) => found.push((move.notation(), size)))
  found.sorted()
}

test "one part of a move is changed, and the rest is kept" {
  found = variants(Shape { width: 3, height: 1 }, move_of("a1xb1xc1=Q"))
  expect found.map(((text, size)) => "{text} {size}") == [
    "a1-b1xc1=Q 1",
    "a1xb1=Q 1",
    "a1xb1xa1=Q 2",
    "a1xb1xc1xa1=Q 1",
    "a1xb1xc1xc1=Q 1",
    "a1xc1xc1=Q 1",
    "c1xb1xc1=Q 2",
  ]
}

test "a square that's off the board is measured from where it would be" {
  expect variants(Shape { width: 2, height: 1 }, move_of("a1-d9")) == [("a1-b1", 10)]
}

test "a victim that's named twice in a row is dropped once" {
  found = variants(Shape { width: 3, height: 3 }, move_of("a1-c3xb2xb2"))
  expect found.count(((text, _)) => text == "a1-c3xb2") == 1
}

test "ties go to the smallest size, then the earliest move, then ASCII order" {
  ranked = [(1, 7, "b1-b2"), (2, 3, "b1-b2"), (2, 4, "a1-a10"), (2, 4, "a1-a2"), (2, 4, "a1xa2")]
  ranks = ranked.map(((size, at, text)) => Correction { at, move: move_of(text), size }.rank())
  expect ranks.is_sorted()
}

test "no variant that a rule could permit is left out" (seed: u64) {
  var rng = random.new(seed)
  played = long_records(edit rng)
  sifter = Sieve.new(played.shape)
  for (plain, written) in rng.sample(turns_of(played), 8) {
    position = Position.of(plain)
    all = plain_emend.variants(played.shape, written)
    found = variants(played.shape, written)
    expect found
      == all.map(((move, size)) => (move.notation(), size)).sorted().filter(x => found.has(x))
    for (move, size) in all {
      profile = sifter.profile(position, move)
      if profile == hopeless or found.has((move.notation(), size)) { continue }
      expect not all_rules.any(rule => rule.permits(plain, move))
    }
  }
}
