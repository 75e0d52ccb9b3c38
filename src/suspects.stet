// Finds the few turns that might have come up before, in two bytes for each move.
//
// A light replay deals each turn's key into a bucket, where 16 more of its bits are kept as a tag.
// A turn that's repeated leaves the same tag twice in one bucket. So do a few in a hundred that
// aren't.
import masks
import ./position { Position }
import ./records { Records, Stretch }
import ./replay { Cursor, Replay, chunk_words }

// A bucket gets at most this many tags on average, from all of the stretches.
const bucket_load = 3000

pub fn bucket_count(records: Records) -> Int {
  var count = 1
  words = records.volumes.sum(volume => volume.words.size)
  while count * bucket_load < words { count *= 2 }
  count
}

// A key's top bits are its bucket and then its tag.
const tag_bits = 16

inline fn shift_for(buckets: Int) -> Int { 64 - tag_bits - buckets.trailing_zeros() }

// One stretch's share of each bucket.
pub type Tags {
  capacity: Size,
  sizes: List<u16>,
  slots: List<u16>,
  spilled: List<Int> = [],  // These found their buckets full, and are suspected for that.

  // Copies of a game would spill the same places over and over.
  just_spilled: [Int; 4096] = [-1; 4096],
}

pub fn Tags.deal(records: Records, stretch: Stretch, buckets: Int) -> Tags {
  average = stretch.words / buckets
  capacity = average + average.isqrt() + 1
  var tags = Tags {
    capacity,
    sizes: List.filled(buckets, 0),
    slots: List.filled(buckets * capacity, 0),
  }

  var replay = Replay.new(records.shape)
  for volume in records.volumes_in(stretch) {
    start = Position.of(volume.start)
    var cursor = Cursor.new()
    while cursor.word < volume.words.size {
      (first, words) = (cursor.word, volume.words[cursor.word..])
      size = min(chunk_words, words.size)
      replay.load(words, size)
      while cursor.word < first + size {
        if cursor.enter_game(volume) { replay.position.restart(start) }
        cursor.word =
          first + replay.play(words, cursor.word - first, min(cursor.game_end - first, size))
      }

      tags.add(replay.keys[..size], shift_for(buckets))
    }
  }

  tags
}

simd fn Tags.add(edit self, keys: [u64], shift: Int) {
  require 1 <= shift < 64

  capacity = u16(@capacity)
  var at: Size = 0
  loop {
    at += add_while_room(keys[at..], shift, capacity, edit @sizes, edit @slots)
    if at == keys.size { return }
    place = Int(keys[at] >> shift)
    if replace(edit @just_spilled[place % 4096], place) != place { @spilled.push(place) }
    at += 1
  }
}

inline fn add_while_room(
  keys: [u64],
  shift: Int,
  capacity: u16,
  edit sizes: [u16],
  edit slots: [u16],
) -> Size {
  for at, key in keys {
    place = key >> shift
    bucket = Int(u32.wrap(place >> tag_bits))
    size = sizes[bucket]
    if size >= capacity { return at }
    slot = bucket * capacity + size
    slots[slot] = u16.wrap(place)
    slots.prefetch(slot + 8)
    sizes[bucket] = size + 1
  }

  keys.size
}

// Gives up the tags' memory, which is enough for the stretch's labels.
pub fn Tags.recycle(edit self) -> List<u16> { @slots.take() }

// A Bloom filter, which has every key that came up twice. A key's *place* is its bucket and its
// tag. The place's high bits pick a word, and the others pick two of that word's bits.
pub type Suspects { shift: Int where 1 <= it < 64, words: List<u64> }

const buckets_per_pass = 64  // Each of a pass's buckets needs its own stamp, which is a byte.
const word_shift = 12
const words_per_bucket = 1 << (tag_bits - word_shift)

inline fn bits_of(place: u64) -> u64 { u64(1) << (place & 63) | u64(1) << ((place >> 6) & 63) }

pub fn Suspects.among(all: [Tags], buckets: Int) -> Suspects {
  var words = List.filled(buckets * words_per_bucket, u64(0))
  words.parallel_chunks(buckets_per_pass * words_per_bucket, (first, edit part) => {
    mark_twins(all, first / words_per_bucket, edit part)
  })

  for tags in all {
    for place in tags.spilled { words[place >> word_shift] |= bits_of(u64(place)) }
  }

  Suspects { shift: shift_for(buckets), words }
}

// Fills in the filter for some buckets in a row.
simd fn mark_twins(all: [Tags], first_bucket: Int, edit words: [u64]) {
  var twins = List.filled(all.sum(tags => tags.capacity) + 1, u16(0))
  var seen = [u8(0); 1 << tag_bits]  // Each has a stamp for the last bucket that it was in.
  for at in 0..words.size / words_per_bucket {
    bucket = first_bucket + at
    stamp = u8(at + 1)
    var count: Size = 0
    for tags in all {
      start = bucket * tags.capacity
      for tag in tags.slots[start..start + tags.sizes[bucket]] {
        twins[count] = tag
        count += Int(replace(edit seen[tag], stamp) == stamp)
      }
    }

    for tag in twins[..count] {
      words[at * words_per_bucket + Int(tag >> word_shift)] |= bits_of(tag)
    }
  }
}

// Visits the positions of the keys that are suspected.
pub inline fn Suspects.each_among(self, keys: [u64; chunk_words], count: Size, visit: fn(Size)) {
  var found = [u64(0); chunk_words / 64]
  @test(keys, edit found[..count.ceil_div(64)])
  for block, bits in found {
    var rest = bits
    while rest != 0 {
      at = 64 * block + rest.trailing_zeros()
      if at < count { visit(at) }
      rest &= rest - 1
    }
  }
}

// Sets a bit for each key that's suspected.
simd fn Suspects.test(self, keys: [u64; chunk_words], edit found: [u64]) {
  var words = [u64(0); chunk_words]
  for at in 0..64 * found.size { words[at] = @words[Int(keys[at] >> @shift >> word_shift)] }
  for block, edit bits in found {
    (some_keys, some_words) = (keys[64 * block..][..64], words[64 * block..][..64])
    bits = masks.bitmask_x64(k => bits_of(some_keys[k] >> @shift) & ~some_words[k] == 0)
  }
}
