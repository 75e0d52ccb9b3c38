// Sifts the records, and marks each turn that has come up before.
//
// Two turns are the same if they have one *fingerprint*, which is a 64-bit hash of the occupied
// squares, the move's two squares, and its kind and profile. Fingerprints are only kept for the
// turns that suspects.stet couldn't clear.
import parallel
import ./ledger { Clerk, Ledger, Tables, Verdict, verdicts_of }
import ./records { Records }
import ./sieve { hopeless }
import ./suspects { Suspects, Tags }

// Fingerprints are sorted into piles by their top bits, so that a pile's table fits in the cache.
const pile_bits = 6
const recent_count = 1 << 14

// A turn's fingerprint and its word in its stretch, in 12 bytes. The pile's bits of the fingerprint
// are known, so the word's top bits take their place.
data Print { low: u32, high: u32, word: u32 }

const hash_bits = 64 - pile_bits
const hash_mask = (u64(1) << hash_bits) - 1

inline fn Print.new(hash: u64, word: Size) -> Print {
  both = (hash & hash_mask) | u64(word) >> 32 << hash_bits
  Print { low: u32.wrap(both), high: u32(both >> 32), word: u32.wrap(word) }
}

inline fn Print.hash(self) -> u64 { (u64(@high) << 32 | @low) & hash_mask }
inline fn Print.whole_word(self) -> Size { Int(@high >> (hash_bits - 32)) << 32 | @word }

// It grows a block at a time, so that it's never copied and has little spare room.
type Pile { full: List<List<Print>> = [], last: List<Print> = [] }

const block_size = 256

inline fn Pile.push(edit self, print: Print) {
  if @last.size == block_size {
    @full.push(@last.take())
    @last.reserve_exact(block_size)
  }

  @last.push(print)
}

fn Pile.size(self) -> Int { @full.size * block_size + @last.size }

data Sifted { ledger: Ledger, piles: List<Pile> }

// The same pile from each stretch, and then the words of each that are repeats.
data Stack { piles: List<Pile>, repeats: List<List<Size>> = [] }

pub fn marked_ledgers(
  records: Records,
  tables: Tables,
  label_count: Int = ledger.max_labels,
) -> List<Ledger> {
  require tables.shape == records.shape
  claim ledger.are_true_to(result, records)

  stretches = records.stretches()
  buckets = suspects.bucket_count(records)
  var tags = parallel.map(stretches, stretch => Tags.deal(records, stretch, buckets))
  suspected = Suspects.among(tags, buckets)
  var sifted = List<Sifted>()
  for at, edit used in tags {
    invariant sifted.size == at
    invariant every k, part in sifted {
      part.ledger.is_blank() and part.ledger.stretch == stretches[k]
    }

    sifted.push(Sifted { ledger: Ledger.blank(stretches[at], used.recycle()), piles: [] })
  }

  sifted.parallel_each((at, edit part) => {
    invariant every k in 0..sifted.size { sifted[k].ledger.stretch == stretches[k] }
    invariant every k in 0..at { sifted[k].ledger.is_true_to(records) }

    part.sift(records, tables, suspected, label_count)
  })

  var stacks = List.filled_by(1 << pile_bits, _ => Stack { piles: [] })
  var ledgers = List<Ledger>()
  spec parts = sifted
  for index, part in take sifted {
    invariant ledgers.size == index and every k, one in ledgers { identical(one, parts[k].ledger) }

    for at, pile in take part.piles { stacks[at].piles.push(pile) }
    ledgers.push(take part.ledger)
  }

  stacks.parallel_each((_, edit stack) => { stack.repeats = find_repeats(stack.piles.take()) })
  ledgers.parallel_each((at, edit one) => {
    invariant every k in 0..ledgers.size { ledgers[k].says_the_same_as(parts[k].ledger) }

    mark_stacks(edit one, stacks, at)
  })

  prove ledgers.map(one => one.stretch) == stretches
  ledgers
}

fn mark_stacks(edit part: Ledger, stacks: [Stack], stretch: Int) {
  claim part.says_the_same_as(old part)

  for stack in stacks { part.mark_repeats(stack.repeats[stretch]) }
}

fn Sifted.sift(edit self, records: Records, tables: Tables, suspected: Suspects, label_count: Int) {
  proved require tables.shape == records.shape, @ledger.is_blank()
  claim @ledger.stretch == old @ledger.stretch and @ledger.is_true_to(records)

  @piles = List.filled(1 << pile_bits, Pile {})
  var clerk = Clerk.new(tables, label_count), salts = List<u64?>(), found = List<(u64, Size)>()

  // Most repeats are of stock openings, and are caught here. No slot starts with a print of its
  // own.
  var recent = List.filled_by(recent_count, slot => ~u64(slot))
  volumes = records.volumes_in(@ledger.stretch)
  for index, volume in volumes {
    invariant clerk.is_ready(tables, @ledger) and @ledger.stretch == old @ledger.stretch
    invariant @ledger.contents() == verdicts_of(volumes[..index])

    clerk.sift(tables, volume, edit @ledger, (edit ledger, first, size, keys) => {
      for verdict in ledger.verdicts[salts.size..] { salts.push(salt_of(verdict)) }
      found.clear()
      suspected.each_among(keys, size, at => {
        salt = salts[ledger.class_at(first + at)] else return
        recent.prefetch(Int((keys[at] ^ salt) % recent_count))
        found.push((keys[at] ^ salt, first + at))
      })

      spec sifted = ledger
      for (hash, word) in found {
        invariant ledger.says_the_same_as(sifted)

        if replace(edit recent[Int(hash % recent_count)], hash) == hash {
          ledger.mark_repeat(word)
        } else {
          @piles[Int(hash >> hash_bits)].push(Print.new(hash, word))
        }
      }
    })
  }
}

// This turns a key into a fingerprint. A hopeless move has none.
fn salt_of(verdict: Verdict) -> u64? {
  if verdict.profile == hopeless { return none }
  (verdict.number() ^ verdict.number() >> 32) *% 0x9e37_79b9_7f4a_7c15
}

// Returns the words in each pile whose fingerprints came up earlier, in that pile or one before it.
fn find_repeats(piles: [Pile]) -> List<List<Size>> {
  var size = 1
  while size < 2 * piles.sum(pile => pile.size()) { size *= 2 }
  vacant = u64.max_value()
  var table = List.filled(size, vacant), words = List<Size>()
  piles.map(pile => {
    var count: Size = 0
    words.grow_to(pile.size(), 0)
    for block in 0..=pile.full.size {
      for print in pile.full.get(block) else pile.last {
        hash = print.hash()
        var slot = Int(hash >> 8) & (size - 1)
        while (table[slot] != vacant) & (table[slot] != hash) { slot = (slot + 1) & (size - 1) }
        words[count] = print.whole_word()
        count += Int(replace(edit table[slot], hash) == hash)
      }
    }

    copy words[..count]
  })
}
