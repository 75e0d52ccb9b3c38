// Replays the records once, and labels each move with the sieve's verdict on it. After that, a rule
// set's errors can be listed without another replay.
part clerk, proofs/clerk, proofs/ledger

import parallel
import ./audit { Miss, Turn }
import ./bitboard { Bitboard, Occupancy, Path, Way }
import ./board { Board, Fault, Kind, Move, Piece, Shape, Square }
import ./memo { Memo }
import ./position { Position, cell_for, cells_decode, hash_after, kind_of, nowhere, turn_key }
import ./records { Bookmark, Records, Stretch, Volume, turns_among }
import ./replay { Cursor, Replay, chunk_words, prefetch_ahead }
import ./sieve { Profile, Sieve, hopeless }
import ./tape { max_small_squares }

// There's no kind if there was no piece to move. A move that has a fault is hopeless.
pub data Verdict { kind: Kind?, profile: Profile, fault: Fault? }

// Returns the kind that moved, unless the move is hopeless.
pub inline fn Verdict.explicable_kind(self) -> Kind? {
  if @profile == hopeless { none } else { @kind }
}

// The moves that have one verdict make up a *class*, and a move's label is its class's number.
pub const filler: u16 = 0    // This is for each word of a move but its first.
pub const overflow: u16 = 1  // This is for a class whose number is too large for a label.
pub const first_class = 2
pub const max_labels = 1 << 15
pub const repeat_bit: u16 = max_labels  // This is set if the turn has come up before.

// The verdicts on one stretch of the records.
pub type Ledger {
  pub readonly stretch: Stretch,
  pub readonly labels: List<u16>,        // There's one for each word.
  pub readonly verdicts: List<Verdict>,  // The classes are in order of their first moves.
  pub readonly counts: List<Int>,        // These are each class's moves,
  pub readonly repeats: List<Int>,       // and those of them that are marked as repeats.
  done: Size = 0,                        // So many words have their labels.
  overflowed: Map<Int, Int> = Map(),     // These are the classes of the words labeled `overflow`.
  by_number: Map<u64, Int> = Map(),      // These are the classes, by their verdicts' numbers.
}
  claim @done <= @labels.size and @labels.size == @stretch.words
  claim first_class <= @verdicts.size and @counts.size == @verdicts.size
  claim every class in classes_of(@labels, @overflowed, @done) { 0 <= class < @verdicts.size }
  claim every class in first_class..@counts.size {
    @counts[class] == classes_of(@labels, @overflowed, @done).count_of(class)
  }
  claim every number, class in @by_number {
    first_class <= class < @verdicts.size and number_of(@verdicts[class]) == number
  }

// `labels` is memory to reuse.
pub fn Ledger.blank(stretch: Stretch, take labels: List<u16>) -> Ledger {
  claim result.stretch == stretch and result.is_blank()

  labels.grow_to(stretch.words, filler)
  labels.truncate(stretch.words)
  Ledger {
    stretch,
    labels,
    verdicts: List.filled(first_class, Verdict { kind: none, profile: hopeless, fault: none }),
    counts: List.filled(first_class, 0),
    repeats: List.filled(first_class, 0),
  }
}

pub inline fn Ledger.mark_repeat(edit self, word: Size) {
  claim @says_the_same_as(old self)

  @repeats[@class_at(word)] += 1
  @labels[word] |= repeat_bit
  prove @classes() == (old self).classes()
}

pub fn Ledger.mark_repeats(edit self, words: [Size]) {
  claim @says_the_same_as(old self)

  for at, word in words {
    if words.get(at + 16) is some(later) { @labels.prefetch(later) }
    @mark_repeat(word)
  }
}

pub inline fn Ledger.class_at(self, word: Int) -> Int {
  claim result == class_for(@overflowed, word, @labels[word])

  label = @labels[word] % max_labels
  if label != overflow { label } else { @overflowed.get(word) else panic("its class was kept") }
}

// Each verdict has its own number.
pub inline fn Verdict.number(self) -> u64 {
  claim result == number_of(self)

  kind = if @kind is some(known) { u64(known) + 1 } else { 0 }
  fault = if @fault is some(found) { u64(Int(found)) + 1 } else { 0 }
  256 * @profile.bits + 32 * fault + kind
}

// Returns the label for a word that's still to be added.
inline fn Ledger.label_for(edit self, word: Size, verdict: Verdict, label_count: Int) -> u16 {
  proved require word >= @done, label_count <= max_labels
  claim @reads(word, result, verdict) and @goes_on_from(old self, word)
  claim result == overflow
    or (first_class <= result < @verdicts.size and @verdicts[result] == verdict)

  class = copy @by_number.get_or_insert(verdict.number(), @verdicts.size)
  if class == @verdicts.size {
    @verdicts.push(verdict)
    @counts.push(0)
    @repeats.push(0)
  }

  proof numbers_differ(@verdicts[class], verdict)
  if class >= label_count { @overflowed[word] = class }
  prove classes_of(@labels, @overflowed, @done) == (old self).classes()
  if class < label_count { u16(class) } else { overflow }
}

// Adds the labels of the next so many words. Those past the end of `labels` are fillers.
inline fn Ledger.add(edit self, labels: [u16], size: Size, verdicts: ProofOnly<List<Verdict?>>) {
  proved require labels.size <= size, verdicts.size == size
  proved require every k in 0..size { @reads(@done + k, labels.get(k) else filler, verdicts[k]) }
  claim @contents() == (old self).contents() + verdicts and @done == old @done + size
  claim @stretch == old @stretch and @verdicts == old @verdicts

  edit added = @labels[@done..@done + size]
  added[..labels.size].copy_from(labels)
  added[labels.size..].fill(filler)
  spec fresh = range_list(0, labels.size).map(k => class_for(@overflowed, @done + k, labels[k]))
  spec padding = range_list(labels.size, size).map(_ => 0)
  count_classes(labels, @done, @overflowed, edit @counts)
  @done += size
  prove classes_of(@labels, @overflowed, @done) == (old self).classes() + fresh + padding
}

// The labels are those of the words from `first` on.
simd fn count_classes(labels: [u16], first: Size, overflowed: Map<Int, Int>, edit counts: [Int]) {
  proved require every label in labels { label < max_labels }
  spec classes = range_list(0, labels.size).map(k => class_for(overflowed, first + k, labels[k]))
  claim every class in first_class..counts.size {
    counts[class] == (old counts)[class] + classes.count_of(class)
  }

  for at, label in labels {
    invariant every class in 0..counts.size {
      counts[class] == (old counts)[class] + labels[..at].count(one => one == class)
    }

    counts[label] += 1
  }

  (counts[filler], counts[overflow]) = (0, 0)
  if overflowed.is_empty() {
    prove every class in first_class..counts.size {
      classes.count_of(class) == labels.count(one => one == class)
    } by {
      only_overflow_differs(labels, classes, class)
    }

    return
  }

  for at, label in labels {
    invariant every class in first_class..counts.size {
      counts[class]
        == (old counts)[class]
          + classes[..at].count_of(class)
          + labels[at..].count(one => one == class)
    }

    if label == overflow {
      counts[overflowed.get(first + at) else panic("its class was kept")] += 1
    }
  }
}

// A move that was picked out by its verdict. Games and moves are counted from 0.
pub data Entry { game: Int, move: Int, verdict: Verdict, volume: Int, word: Size }

// Says whether all that this says of a recorded move is so.
pub spec fn Entry.is_for(self, records: Records, recorded: Turn?) -> Bool {
  recorded is some(turn)
    and records.turn_at(@volume, @word) == turn
    and @game == turn.game
    and @move == turn.move
    and @verdict == verdict_for(turn)
}

// Says whether there's one entry for each of the turns, in order.
pub spec fn lists(entries: [Entry], records: Records, turns: [Turn]) -> Bool {
  entries.size == turns.size and every at, entry in entries { entry.is_for(records, turns[at]) }
}

pub fn Entry.miss(self) -> Miss {
  Miss { game: @game, move: @move, kind: @verdict.kind, fault: @verdict.fault }
}

// Lists the moves whose verdicts pass a test, in order.
pub inline fn find(
  records: Records,
  all: [Ledger],
  is_wanted: pure fn(Verdict) -> Bool,
) -> List<Entry> {
  proved require are_true_to(all, records)
  claim lists(result, records, records.turns().filter(turn => is_wanted(verdict_for(turn))))

  found = parallel.map(all, ledger => ledger.find(records, is_wanted))
  proof lists_join(found, all, records, is_wanted, all.size)
  proof ledgers_have_all_turns(all, records, all.size)
  found.flatten()
}

inline fn Ledger.find(self, records: Records, is_wanted: pure fn(Verdict) -> Bool) -> List<Entry> {
  claim if @is_true_to(records) {
    lists(result, records, @turns(records).filter(turn => is_wanted(verdict_for(turn))))
  }

  wanted =
    List.filled_by(@verdicts.size, class => class >= first_class and is_wanted(@verdicts[class]))
  places = @places(wanted)
  proof if @is_true_to(records) {
    labels_follow_turns(self, records)
    places_have_the_turns(self, records, wanted, @done)
    wanted_turns_pass(self, records, wanted, is_wanted, @done)
    prove every at, word in places { word == @wanted_words(wanted, @done)[at] }
  }

  @entries(records, places)
}

// Returns the words whose classes are wanted.
simd fn Ledger.places(self, wanted: [Bool]) -> List<Size> {
  claim if @can_want(wanted) {
    result.map(word => Int(word)) == @wanted_words(wanted, @done)
  }

  var may_be_wanted = [u8(0); 2 * max_labels], total = 0
  for class, is_wanted in wanted {
    invariant if @can_want(wanted) { total == wanted_below(@classes(), wanted, class) }
    invariant every earlier in 0..class {
      not wanted[earlier] or lets_through(may_be_wanted, earlier)
    }

    proof one_more_class(@classes(), wanted, class)
    if not is_wanted { continue }
    total += @counts[class]
    for label in [overflow, u16(min(class, max_labels - 1))] {
      may_be_wanted[label] = 1
      may_be_wanted[label + max_labels] = 1
    }
  }

  proof if @can_want(wanted) { wanted_words_are_counted(self, wanted, @done) }
  prove every word in 0..@done {
    if @wants(wanted, word) { may_be_wanted[@labels[word]] != 0 }
  }

  var found = List<Size>(), at: Size = 0
  while found.size < total {
    invariant if @can_want(wanted) { found.map(word => Int(word)) == @wanted_words(wanted, at) }

    if at + 16 <= @done and is_all_zero(may_be_wanted, @labels[at..at + 16]) {
      prove if @can_want(wanted) {
        every word in at..at + 17 { @wanted_words(wanted, word) == @wanted_words(wanted, at) }
      }

      at += 16
      continue
    }

    end = min(at + 16, @done)
    for word in at..end {
      invariant if @can_want(wanted) { found.map(one => Int(one)) == @wanted_words(wanted, word) }

      if may_be_wanted[@labels[word]] != 0 and wanted[@class_at(word)] { found.push(word) }
    }

    if end == at { panic("each move that's counted has a label") }
    at = end
  }

  proof wanted_words_grow(self, wanted, at, @done)
  found
}

inline fn is_all_zero(flags: [u8; 2 * max_labels], labels: [u16]) -> Bool {
  claim if result {
    every label in labels { flags[label] == 0 }
  }

  var found: u8 = 0
  for label in labels { found |= flags[label] }

  found == 0
}

fn Ledger.entries(self, records: Records, places: [Size]) -> List<Entry> {
  spec is_sound = @is_true_to(records) and @has_moves_at(records, places)
  claim result.size == places.size
  claim if is_sound {
    every at, entry in result { entry.is_for(records, @turn_at(records, places[at])) }
  }

  var entries = List<Entry>(), bookmark = Bookmark.new(@stretch)
  entries.reserve_exact(places.size)
  for at, word in places {
    invariant if is_sound {
      bookmark.is_before(records, @stretch, if at == 0 { 0 } else { places[at - 1] })
        and every k, entry in entries { entry.is_for(records, @turn_at(records, places[k])) }
    }

    place = records.place_of(places, at, edit bookmark)
    proof if is_sound {
      labels_follow_turns(self, records)
      records.place_has_turn(@stretch, word, place)
    }

    words = records.volumes[place.volume].words
    earlier = if entries.last() is some(last)
        and last.volume == place.volume
        and last.game == place.game {
      proof if is_sound {
        prove last.is_for(records, @turn_at(records, places[at - 1]))
        records.counts_on(place, last.word)
      }

      last.move + tape.move_count(words[last.word..place.word])
    } else {
      tape.move_count(words[place.game_start..place.word])
    }

    entries.push(Entry {
      game: place.game,
      move: earlier,
      verdict: @verdicts[@class_at(word)],
      volume: place.volume,
      word: place.word,
    })
  }

  entries
}
