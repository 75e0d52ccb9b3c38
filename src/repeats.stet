// Sifts the records, and marks each turn that has come up before.
//
// Two turns are the same if they have one *fingerprint*, which is a 64-bit hash of the occupied
// squares, the move's two squares, and its kind and profile. Fingerprints are only kept for the
// turns that suspects.stet couldn't clear.
import parallel
import ./ledger { Clerk, Ledger, Tables }
import ./records { Records, Stretch }
import ./sieve { hopeless }
import ./suspects { Suspects, Tags }

// Fingerprints are sorted into piles by their top bits, so that a pile's table fits in the cache.
const pile_bits = 6
const recent_count = 1 << 14

// A turn's fingerprint, and its word in its stretch.
data Print { hash: u64, word: Size }

data Sifted { ledger: Ledger, piles: List<List<Print>> }

pub fn marked_ledgers(
  records: Records,
  tables: Tables,
  label_count: Int = ledger.max_labels,
) -> List<Ledger> {
  stretches = records.stretches()
  buckets = suspects.bucket_count(records)
  var tags = parallel.map(stretches, stretch => Tags.deal(records, stretch, buckets))
  suspected = Suspects.among(tags, buckets)
  var sifted = List<Sifted>()
  for at, edit used in tags {
    sifted.push(Sifted { ledger: Ledger.blank(stretches[at], used.recycle()), piles: [] })
  }

  sifted.parallel_each((_, edit part) => part.sift(records, tables, suspected, label_count))
  repeats = parallel.filled_by(1 << pile_bits, pile => find_repeats(sifted, pile))
  sifted.parallel_each((at, edit part) => {
    part.piles.clear()
    for pile in repeats { part.ledger.mark_repeats(pile[at]) }
  })

  var ledgers = List<Ledger>()
  for part in take sifted { ledgers.push(take part.ledger) }
  ledgers
}

fn Sifted.sift(edit self, records: Records, tables: Tables, suspected: Suspects, label_count: Int) {
  @piles = List.filled(1 << pile_bits, List<Print>())
  var clerk = Clerk.new(tables, label_count)

  // Most repeats are of stock openings, and are caught here. No slot starts with a print of its
  // own.
  var recent = List.filled_by(recent_count, slot => ~u64(slot))
  for volume in records.volumes_in(@ledger.stretch) {
    clerk.sift(tables, volume, edit @ledger, (edit ledger, first, size, keys) => {
      suspected.each_among(keys, size, at => {
        word = first + at
        verdict = ledger.verdicts[ledger.class_at(word)]
        if verdict.profile == hopeless { return }
        hash = keys[at] ^ scrambled(verdict.number())
        if replace(edit recent[Int(hash % recent_count)], hash) == hash {
          ledger.mark_repeat(word)
        } else {
          @piles[Int(hash >> (64 - pile_bits))].push(Print { hash, word })
        }
      })
    })
  }
}

inline fn scrambled(number: u64) -> u64 { (number ^ number >> 32) *% 0x9e37_79b9_7f4a_7c15 }

// Returns each stretch's words whose fingerprints, in this pile, came up earlier.
fn find_repeats(sifted: [Sifted], pile: Int) -> List<List<Size>> {
  var size = 1
  while size < 2 * sifted.sum(part => part.piles[pile].size) { size *= 2 }

  // This belongs in another pile, so it can stand for an empty slot.
  vacant = u64(pile ^ 1) << (64 - pile_bits)
  var table = List.filled(size, vacant)
  sifted.map(part => {
    var words = List<Size>()
    for print in part.piles[pile] {
      var slot = Int(print.hash >> 8) & (size - 1)
      while table[slot] != vacant and table[slot] != print.hash { slot = (slot + 1) & (size - 1) }
      if replace(edit table[slot], print.hash) != vacant { words.push(print.word) }
    }

    words
  })
}
