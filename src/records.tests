import random
import ./helpers { long_records, random_records }

// The parser is proved to make sound volumes, but nothing is proved of a test's helpers.
test "the tests' own records are sound" (seed: u64) {
  var rng = random.new(seed)
  played = if rng.chance(0.5) { long_records(edit rng) } else { random_records(edit rng) }
  expect played.volumes.size > 0
  claim every volume in played.volumes {
    tape.is_sound(volume.words, played.shape) and divide(volume.game_starts, volume.words)
  }
}

test "a volume that splits a move, or names a square that the board lacks, isn't sound" {
  shape = Shape { width: 2, height: 2 }
  var words = List<u16>()
  tape.push_move(edit words, shape, helpers.move_of("a1-b1=Q"))
  claim tape.is_sound(words, shape) and not tape.is_sound(words[1..], shape)
  claim not tape.is_sound(words[..1], shape) and not tape.is_sound([4], shape)
  claim not divide(
    [GameStart { line: 1, first_word: 0 }, GameStart { line: 2, first_word: 1 }],
    words,
  )
}
