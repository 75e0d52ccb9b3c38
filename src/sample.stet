// Picks some of each kind's distinct turns by reservoir sampling, which gives every turn the same
// chance of being kept.
//
// It's one sequence of draws from a fixed seed, so that the same records give the same report. The
// ledgers' counts say where each stretch comes in that sequence, so all of them can draw at once.
import parallel
import ./board { kind_count }
import ./dice { Dice }
import ./ledger { Ledger, max_labels, overflow }

// A stretch's writes to each kind's slots. A slot has a word plus 1, or 0 if it wasn't written.
data Draw { slots: List<List<Int>>, redraws: Int }

// Returns the words that were picked from each ledger, in order.
pub fn pick(ledgers: [Ledger], size: Size) -> List<List<Size>> {
  var turns: List<[u64; kind_count]> = [[0; kind_count]]
  for part in ledgers { turns.push(with_turns_of(part, turns[turns.size - 1])) }
  draws = chain(ledgers.size, (at, redraws) => draw(ledgers[at], turns[at], redraws, size))
  parallel.filled_by(draws.size, at => {
    var words = List<Size>()
    for kind, slots in draws[at].slots {
      for slot, word in slots {
        if word != 0 and draws[at + 1..].all(later => (later.slots[kind].get(slot) else 0) == 0) {
          words.push(word - 1)
        }
      }
    }

    words.sort_by_int(word => word)
    words
  })
}

// Makes each draw, given the redraws before it. There's about one of those in a million long runs,
// so this guesses that there are none, and does over what it has to.
inline fn chain(count: Size, make: pure fn(Int, Int) -> Draw) -> List<Draw> {
  var draws = parallel.filled_by(count, at => make(at, 0)), redraws = 0
  for at, edit made in draws {
    if redraws != 0 { made = make(at, redraws) }
    redraws += made.redraws
  }

  draws
}

fn with_turns_of(part: Ledger, take turns: [u64; kind_count]) -> [u64; kind_count] {
  for class, verdict in part.verdicts {
    if verdict.explicable_kind() is some(kind) {
      turns[kind] += u64(part.counts[class] - part.repeats[class])
    }
  }

  turns
}

// These stand for the kinds of labels that are passed over, and of those that have to be looked up.
const passed_over: u8 = 254
const look_up: u8 = 255

type Drawer { size: u64, kinds: [u8; 2 * max_labels], turns: [u64; kind_count], dice: Dice }

fn draw(part: Ledger, before: [u64; kind_count], redraws: Int, size: Size) -> Draw {
  var drawer = Drawer {
    size: u64(size),
    kinds: [passed_over; 2 * max_labels],
    turns: before,
    dice: Dice.after(redraws + before.sum(turns => max(Int(turns) - size, 0))),
  }

  for class, verdict in part.verdicts.first_items(max_labels) {
    drawer.kinds[class] = verdict.explicable_kind() else passed_over
  }

  drawer.kinds[overflow] = look_up
  after = with_turns_of(part, before)
  var slots = List.filled_by(kind_count, kind => List.filled(min(size, Int(after[kind])), 0))
  var word: Size = 0
  loop {
    word += drawer.pass_losers(part.labels[word..])
    if word == part.labels.size { return Draw { slots, redraws: drawer.dice.redraws } }
    if part.verdicts[part.class_at(word)].explicable_kind() is some(kind) {
      drawer.turns[kind] += 1
      count = drawer.turns[kind]
      slot = if count <= drawer.size { count - 1 } else { drawer.dice.below(count) }
      if slot < drawer.size { slots[kind][Int(slot)] = word + 1 }
    }

    word += 1
  }
}

// Draws for each turn until one might be kept, and returns how many labels it got through.
simd fn Drawer.pass_losers(edit self, labels: [u16]) -> Size {
  var dice = @dice, passed = labels.size
  for at, label in labels {
    kind = @kinds[label]
    if kind >= kind_count {
      if kind == passed_over { continue }
    } else {
      count = @turns[kind] + 1
      if dice.is_surely_at_least(@size, count) {
        @turns[kind] = count
        dice.advance()
        continue
      }
    }

    passed = at
    break
  }

  @dice = dice
  passed
}
