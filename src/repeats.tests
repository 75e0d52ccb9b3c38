import random
import ./helpers { long_records, records_of, turns_of }
import ./position { Position }
import ./replay
import ./sieve

// This is the plain version, which keeps every turn whole.
fn plain_repeats(played: Records) -> List<Bool> {
  sifter = sieve.Sieve.new(played.shape)
  var seen = Set<Text>()
  turns_of(played).map(((position, move)) => {
    profile = sifter.profile(Position.of(position), move)
    if profile == hopeless { return false }
    occupied = played.shape.squares().map(square => Int(position.at(square) is not none))
    kind = position.at(move.from)?.kind else panic("a sound move has a piece")
    not seen.add("{occupied} {move.from.name()} {move.to.name()} {kind} {profile.bits}")
  })
}

fn repeats_in(played: Records, label_count: Int) -> List<Bool> {
  marked_ledgers(played, Tables.new(played.shape), label_count).flat_map(part => {
    part.labels.filter(label => label != ledger.filler).map(label => label >= ledger.repeat_bit)
  })
}

test "the repeats are those of the plain version" (seed: u64) {
  var rng = random.new(seed)
  played = long_records(edit rng)
  plain = plain_repeats(played)
  expect repeats_in(played, ledger.max_labels) == plain
  expect repeats_in(played, rng.between(2, 20)) == plain
}

test "a long game is followed across chunks, wherever they cut its moves" {
  lap = "a1-b1=R b1-c1xc2 c1-a1 a1-b1 b1-a1 "
  played = records_of("setup 2r/R2\ngame\n" + "a1-b1 b1-a1 ".repeat(each(0..5)) + lap.repeat(300))
  expect played.volumes[0].words.size > 2 * replay.chunk_words
  expect repeats_in(played, ledger.max_labels) == plain_repeats(played)
}

const xiangqi: Str = embed "../examples/xiangqi.txt"

test "repeats are found across stretches and buckets" {
  played = records_of(xiangqi + xiangqi)
  expect suspects.bucket_count(played) > 1 and played.stretches().size > 1
  expect repeats_in(played, ledger.max_labels) == plain_repeats(played)
}

test "a turn is the same however it's written, but not if another kind makes it" {
  played = records_of("setup Ab\ngame\na1xb1\ngame\na1-b1=Q\nsetup Cb\ngame\na1xb1")
  expect repeats_in(played, ledger.max_labels) == [false, true, false]
}

test "a print keeps its fingerprint and its word" (hash: u64, word: u32) {
  far = Int(word) * 64 + 63
  expect Print.new(hash, far).hash() == hash & hash_mask
  expect Print.new(hash, far).whole_word() == far
}

test "a pile keeps its prints in order, through several blocks" {
  var pile = Pile {}
  for word in 0..3 * block_size { pile.push(Print.new(u64(word % 700) << 8, word)) }
  expect find_repeats([pile, Pile {}]) == [List.filled_by(3 * block_size - 700, at => 700 + at), []]
}
