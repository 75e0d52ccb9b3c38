import random
import ./helpers { long_records }
import ./ledger { Tables }
import ./repeats

// This is the plain version, which takes the turns one after another.
fn plain_pick(ledgers: [Ledger], size: Size) -> List<List<Size>> {
  var rng = random.new(0), turns = [0; kind_count]
  var kept = List.filled(kind_count, List<(Int, Size)>())
  for at, part in ledgers {
    for word, label in part.labels {
      if label >= ledger.repeat_bit { continue }
      kind = part.verdicts[part.class_at(word)].explicable_kind() else continue
      turns[kind] += 1
      if kept[kind].size < size {
        kept[kind].push((at, word))
      } else {
        slot = rng.below(turns[kind])
        if slot < size { kept[kind][slot] = (at, word) }
      }
    }
  }

  List.filled_by(ledgers.size, at => {
    kept.flatten().filter(place => place.0 == at).map(place => place.1).sorted()
  })
}

test "the sample is the plain version's" (seed: u64) {
  var rng = random.new(seed)
  played = long_records(edit rng)
  label_count = if rng.chance(0.7) { max_labels } else { 10 }
  ledgers = repeats.marked_ledgers(played, Tables.new(played.shape), label_count)
  size = rng.between(1, 20)
  expect pick(ledgers, size) == plain_pick(ledgers, size)
}

test "a redraw moves the later stretches along" {
  draws = chain(4, (at, before) => Draw { slots: [[before]], redraws: [0, 2, 1, 0][at] })
  expect draws.map(made => made.slots[0][0]) == [0, 0, 2, 3]
}
