// Finds the few turns that might have come up before, in two bytes for each move.
//
// A light replay deals each turn's key into a bucket, where 16 more of its bits are kept as a tag.
// A turn that's repeated leaves the same tag twice in one bucket. So do a few in a hundred that
// aren't.
import ./board { Move }
import ./position { Position }
import ./records { Records, Stretch }

// A bucket gets at most this many tags on average, from all of the stretches.
const bucket_load = 2600

pub fn bucket_count(records: Records) -> Int {
  var count = 1
  while count * bucket_load < records.move_count { count *= 2 }
  count
}

inline fn bucket_of(key: u64, buckets: Int) -> Int { Int(key >> 32) & (buckets - 1) }
inline fn tag_of(key: u64) -> u16 { u16.wrap(key >> 16) }

// One stretch's share of each bucket.
pub type Tags {
  capacity: Size,
  sizes: List<u32>,
  slots: List<u16>,
  spilled: List<u64> = [],  // These keys found their buckets full, and are suspected for that.
}

pub simd fn Tags.deal(records: Records, stretch: Stretch, buckets: Int) -> Tags {
  volumes = records.volumes_in(stretch)
  average = volumes.sum(volume => volume.move_count) / buckets
  capacity = average + average.isqrt() + 1
  var sizes = List.filled(buckets, u32(0)), spilled = List<u64>()
  var slots = List.filled(max(buckets * capacity, stretch.words), u16(0))
  var move = Move.blank()
  for volume in volumes {
    start = Position.of(volume.start)
    for game, heading in volume.headings {
      var position = copy start
      words = volume.words[heading.first_word..volume.end_of(game)]
      position.replay(words, edit move, key => {
        bucket = bucket_of(key, buckets)
        size = sizes[bucket]
        if size < capacity {
          slots[bucket * capacity + size] = tag_of(key)
          sizes[bucket] = size + 1
        } else {
          spilled.push(key)
        }
      })
    }
  }

  Tags { capacity, sizes, slots, spilled }
}

// Gives up the tags' memory, which is enough for the stretch's labels.
pub fn Tags.recycle(edit self) -> List<u16> { @slots.take() }

// A Bloom filter, which has every key that came up twice.
pub type Suspects { buckets: Int, words: List<u64> }

const words_per_bucket = 32

inline fn word_of(tag: u16) -> Int { Int(tag) % words_per_bucket }
inline fn bits_of(tag: u16) -> u64 { u64(1) << (tag >> 10) | u64(1) << ((tag >> 5) & 63) }

pub fn Suspects.among(all: [Tags], buckets: Int) -> Suspects {
  var words = List.filled(buckets * words_per_bucket, u64(0))
  words.parallel_chunks(64 * words_per_bucket, (first, edit part) => {
    mark_twins(all, first / words_per_bucket, edit part)
  })

  for tags in all {
    for key in tags.spilled {
      tag = tag_of(key)
      words[bucket_of(key, buckets) * words_per_bucket + word_of(tag)] |= bits_of(tag)
    }
  }

  Suspects { buckets, words }
}

// Fills in the filter for some buckets in a row.
simd fn mark_twins(all: [Tags], first_bucket: Int, edit words: [u64]) {
  var twins = List.filled(all.sum(tags => tags.capacity) + 1, u16(0))
  for at in 0..words.size / words_per_bucket {
    bucket = first_bucket + at
    var seen = [u32(0); 1 << 11], count: Size = 0
    for tags in all {
      start = bucket * tags.capacity
      for tag in tags.slots[start..start + tags.sizes[bucket]] {
        before = seen[tag >> 5]
        seen[tag >> 5] = before | u32(1) << (tag & 31)
        twins[count] = tag
        count += (before >> (tag & 31)) & 1
      }
    }

    for tag in twins[..count] { words[at * words_per_bucket + word_of(tag)] |= bits_of(tag) }
  }
}

pub inline fn Suspects.has(self, key: u64) -> Bool {
  tag = tag_of(key)
  bits_of(tag) & ~@words[bucket_of(key, @buckets) * words_per_bucket + word_of(tag)] == 0
}
