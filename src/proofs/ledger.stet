// What the labels mean, and why the moves that are found by them are the right ones.
part of ledger

// Verdicts

// The verdict on a move, by the plain definitions.
pub spec fn verdict_on(plain: Board, move: Move) -> Verdict {
  Verdict {
    kind: plain.at(move.from)?.kind,
    profile: sieve.profile_of(plain, move),
    fault: plain.fault_in(move),
  }
}

// There's none unless the word starts a move.
spec fn verdict_at(volume: Volume, word: Int) -> Verdict? {
  opaque

  if not (0 <= word < volume.words.size and tape.starts_move(volume.words[word])) { return none }
  verdict_on(volume.board_at(volume.game_of(word), word), volume.move_at(word))
}

pub spec fn verdicts_in(volume: Volume) -> [Verdict?] {
  opaque

  claim result.size == volume.words.size
  claim every word, verdict in result { verdict == verdict_at(volume, word) }

  range_list(0, volume.words.size).map(word => verdict_at(volume, word))
}

pub spec fn verdicts_of(volumes: [Volume]) -> [Verdict?] {
  claim result.size == volumes.sum(volume => volume.words.size)

  last = volumes.last() else return []
  verdicts_of(volumes[..volumes.size - 1]) + verdicts_in(last)
}

proof fn verdict_is_plain(volume: Volume, game: Int, word: Int) {
  require volume.is_in(game, word), word < volume.end_of(game), tape.starts_move(volume.words[word])
  claim verdict_at(volume, word) == verdict_on(volume.board_at(game, word), volume.move_at(word))

  volume.plays_on(game, word)
  unfold verdict_at(volume, word)
}

spec fn number_of(verdict: Verdict) -> Int {
  kind = if verdict.kind is some(known) { Int(known) + 1 } else { 0 }
  fault = if verdict.fault is some(found) { Int(found) + 1 } else { 0 }
  256 * verdict.profile.bits + 32 * fault + kind
}

proof fn numbers_differ(verdict: Verdict, other: Verdict) {
  claim if number_of(verdict) == number_of(other) { verdict == other }
}

// Labels

spec fn class_for(overflowed: Map<Int, Int>, word: Int, label: u16) -> Int {
  if label % max_labels != overflow { label % max_labels } else { overflowed.get(word) else -1 }
}

spec fn classes_of(labels: [u16], overflowed: Map<Int, Int>, count: Int) -> [Int] {
  opaque

  claim result.size == max(min(count, labels.size), 0)
  claim every word, class in result { class == class_for(overflowed, word, labels[word]) }

  range_list(0, min(count, labels.size)).map(word => class_for(overflowed, word, labels[word]))
}

spec fn Ledger.classes(self) -> [Int] { classes_of(@labels, @overflowed, @done) }

spec fn Ledger.verdict_of(self, class: Int) -> Verdict? { verdict_in(@verdicts, class) }

spec fn verdict_in(verdicts: [Verdict], class: Int) -> Verdict? {
  if class >= first_class { verdicts.get(class) } else { none }
}

// What the labels say of each word so far.
pub spec fn Ledger.contents(self) -> [Verdict?] { contents_of(@classes(), @verdicts) }

spec fn contents_of(classes: [Int], verdicts: [Verdict]) -> [Verdict?] {
  opaque

  claim result.size == classes.size
  claim every word, verdict in result { verdict == verdict_in(verdicts, classes[word]) }

  classes.map(class => verdict_in(verdicts, class))
}

pub spec fn Ledger.is_blank(self) -> Bool { @done == 0 }

// Says whether each word of the stretch is labeled with the plain verdict on it.
pub spec fn Ledger.is_true_to(self, records: Records) -> Bool {
  @stretch.first_volume <= @stretch.end_volume <= records.volumes.size
    and @contents() == verdicts_of(records.volumes[@stretch.first_volume..@stretch.end_volume])
}

pub spec fn Ledger.says_the_same_as(self, other: Ledger) -> Bool {
  @stretch == other.stretch and @verdicts == other.verdicts and @classes() == other.classes()
}

// Says whether this label, on this word, would stand for this verdict.
spec fn Ledger.reads(self, word: Int, label: u16, verdict: Verdict?) -> Bool {
  class = class_for(@overflowed, word, label)
  label < max_labels and 0 <= class < @verdicts.size and @verdict_of(class) == verdict
}

// Says whether all that's new is some classes, and what one word's label stands for.
spec fn Ledger.goes_on_from(self, earlier: Ledger, word: Int) -> Bool {
  @stretch == earlier.stretch
    and @done == earlier.done
    and @contents() == earlier.contents()
    and earlier.verdicts.is_prefix_of(@verdicts)
    and every other, class in earlier.overflowed {
      other == word or @overflowed.get(other) == class
    }
}

proof fn only_overflow_differs(labels: [u16], classes: [Int], class: Int) {
  require labels.size == classes.size,
    every k in 0..labels.size { (labels[k] == class) == (classes[k] == class) }
  decreases labels.size
  claim classes.count_of(class) == labels.count(one => one == class)

  if labels.size > 0 {
    only_overflow_differs(labels[..labels.size - 1], classes[..labels.size - 1], class)
  }
}

// Finding moves

pub spec fn verdict_for(turn: Turn) -> Verdict { verdict_on(turn.position, turn.played) }

// Says whether the ledgers have the plain verdict on each of the records' moves.
pub spec fn are_true_to(all: [Ledger], played: Records) -> Bool {
  records.run_up_to(all.map(ledger => ledger.stretch), played.volumes.size)
    and every ledger in all { ledger.is_true_to(played) }
}

spec fn Ledger.turns_by_word(self, records: Records) -> [Turn?] {
  records.turns_by_word(@stretch.first_volume, @stretch.end_volume)
}

pub spec fn Ledger.turns(self, records: Records) -> [Turn] { turns_among(@turns_by_word(records)) }

spec fn Ledger.turn_at(self, records: Records, word: Int) -> Turn? {
  by_word = @turns_by_word(records)
  if 0 <= word < by_word.size { by_word[word] } else { none }
}

spec fn verdict_if(recorded: Turn?) -> Verdict? {
  if recorded is some(turn) { verdict_for(turn) } else { none }
}

proof fn verdicts_follow_turns(records: Records, first: Int, end: Int) {
  require 0 <= first <= end <= records.volumes.size
  decreases end

  spec verdicts = verdicts_of(records.volumes[first..end])
  claim verdicts.size == records.turns_by_word(first, end).size
  claim every word, turn in records.turns_by_word(first, end) { verdicts[word] == verdict_if(turn) }

  if first < end {
    verdicts_follow_turns(records, first, end - 1)
    records.one_more_volume(first, end)
    prove every word in 0..records.volumes[end - 1].words.size {
      verdict_at(records.volumes[end - 1], word) == verdict_if(records.turn_at(end - 1, word))
    }
  }
}

proof fn labels_follow_turns(ledger: Ledger, records: Records) {
  require ledger.is_true_to(records)
  claim ledger.turns_by_word(records).size == ledger.done
  claim every word in 0..ledger.done {
    ledger.verdict_of(ledger.classes()[word]) == verdict_if(ledger.turn_at(records, word))
  }

  verdicts_follow_turns(records, ledger.stretch.first_volume, ledger.stretch.end_volume)
}

spec fn Ledger.can_want(self, wanted: [Bool]) -> Bool {
  wanted.size == @verdicts.size and not wanted[filler] and not wanted[overflow]
}

spec fn Ledger.wants(self, wanted: [Bool], word: Int) -> Bool {
  @classes().get(word) is some(class) and wanted.get(class) == true
}

// The wanted words among the first so many.
spec fn Ledger.wanted_words(self, wanted: [Bool], count: Int) -> [Int] {
  claim every at, word in result {
    0 <= word < count and @wants(wanted, word) and (at == 0 or result[at - 1] < word)
  }

  if count <= 0 { return [] }
  @wanted_words(wanted, count - 1) + if @wants(wanted, count - 1) { [count - 1] } else { [] }
}

spec fn Ledger.wanted_turns(self, records: Records, wanted: [Bool], count: Int) -> [Turn] {
  if count <= 0 { return [] }
  earlier = @wanted_turns(records, wanted, count - 1)
  if @wants(wanted, count - 1) and @turn_at(records, count - 1) is some(turn) {
    earlier + [turn]
  } else {
    earlier
  }
}

spec fn Ledger.has_moves_at(self, records: Records, places: [Size]) -> Bool {
  every at, word in places {
    @turn_at(records, word) is not none and (at == 0 or places[at - 1] <= word)
  }
}

spec fn lets_through(flags: [u8; 2 * max_labels], class: Int) -> Bool {
  flags[overflow] != 0
    and flags[overflow + max_labels] != 0
    and (not (0 <= class < max_labels) or (flags[class] != 0 and flags[class + max_labels] != 0))
}

// Counts the words whose classes are wanted, and are numbered below the limit.
spec fn wanted_below(classes: [Int], wanted: [Bool], limit: Int) -> Int {
  last = classes.last() else return 0
  wanted_below(classes[..classes.size - 1], wanted, limit)
    + Int(last < limit and wanted.get(last) == true)
}

proof fn one_more_class(classes: [Int], wanted: [Bool], class: Int) {
  decreases classes.size
  claim wanted_below(classes, wanted, class + 1)
    == wanted_below(classes, wanted, class)
      + if wanted.get(class) == true { classes.count_of(class) } else { 0 }

  if classes.size > 0 { one_more_class(classes[..classes.size - 1], wanted, class) }
}

proof fn wanted_words_are_counted(ledger: Ledger, wanted: [Bool], count: Int) {
  require 0 <= count <= ledger.done
  decreases count
  claim ledger.wanted_words(wanted, count).size
    == wanted_below(ledger.classes()[..count], wanted, wanted.size)

  if count > 0 { wanted_words_are_counted(ledger, wanted, count - 1) }
}

proof fn wanted_words_grow(ledger: Ledger, wanted: [Bool], count: Int, more: Int) {
  require 0 <= count <= more
  decreases more
  claim ledger.wanted_words(wanted, count).is_prefix_of(ledger.wanted_words(wanted, more))

  if count < more { wanted_words_grow(ledger, wanted, count, more - 1) }
}

proof fn places_have_the_turns(ledger: Ledger, records: Records, wanted: [Bool], count: Int) {
  require ledger.is_true_to(records), ledger.can_want(wanted), 0 <= count <= ledger.done
  decreases count

  spec turns = ledger.wanted_turns(records, wanted, count)
  claim turns.size == ledger.wanted_words(wanted, count).size
  claim every at, word in ledger.wanted_words(wanted, count) {
    ledger.turn_at(records, word) == turns[at]
  }

  if count > 0 {
    places_have_the_turns(ledger, records, wanted, count - 1)
    labels_follow_turns(ledger, records)
  }
}

spec fn Ledger.wants_just(self, wanted: [Bool], is_wanted: fn(Verdict) -> Bool) -> Bool {
  @can_want(wanted)
    and every class in first_class..wanted.size { wanted[class] == is_wanted(@verdicts[class]) }
}

proof fn wanted_turns_pass(
  ledger: Ledger,
  records: Records,
  wanted: [Bool],
  is_wanted: fn(Verdict) -> Bool,
  count: Int,
) {
  require ledger.is_true_to(records), ledger.wants_just(wanted, is_wanted)
  require 0 <= count <= ledger.turns_by_word(records).size
  decreases count
  claim ledger.wanted_turns(records, wanted, count)
    == turns_among(ledger.turns_by_word(records)[..count])
      .filter(turn => is_wanted(verdict_for(turn)))

  if count > 0 {
    wanted_turns_pass(ledger, records, wanted, is_wanted, count - 1)
    labels_follow_turns(ledger, records)
    prove ledger.verdict_of(ledger.classes()[count - 1])
      == verdict_if(ledger.turn_at(records, count - 1))
    prove ledger.turns_by_word(records)[..count][..count - 1]
      == ledger.turns_by_word(records)[..count - 1]
  }
}

// The turns of the first so many ledgers.
pub spec fn turns_through(all: [Ledger], records: Records, count: Int) -> [Turn] {
  if 0 < count <= all.size {
    turns_through(all, records, count - 1) + all[count - 1].turns(records)
  } else {
    []
  }
}

pub proof fn ledgers_have_all_turns(all: [Ledger], played: Records, count: Int) {
  require are_true_to(all, played), 0 <= count <= all.size
  decreases count

  spec end = if count == 0 { 0 } else { all[count - 1].stretch.end_volume }
  claim turns_through(all, played, count) == turns_among(played.turns_by_word(0, end))
  claim if count == all.size { turns_through(all, played, count) == played.turns() }

  if count > 0 {
    stretch = all[count - 1].stretch
    ledgers_have_all_turns(all, played, count - 1)
    played.turns_join(0, stretch.first_volume, stretch.end_volume)
    records.turns_among_both(
      played.turns_by_word(0, stretch.first_volume),
      all[count - 1].turns_by_word(played),
    )
  }
}

proof fn lists_join(
  found: [List<Entry>],
  all: [Ledger],
  records: Records,
  is_wanted: fn(Verdict) -> Bool,
  count: Int,
) {
  require found.size == all.size, 0 <= count <= all.size
  require every at, ledger in all {
    lists(found[at], records, ledger.turns(records).filter(turn => is_wanted(verdict_for(turn))))
  }

  decreases count
  claim lists(
    found[..count].flat_map(list => list),
    records,
    turns_through(all, records, count).filter(turn => is_wanted(verdict_for(turn))),
  )

  if count > 0 { lists_join(found, all, records, is_wanted, count - 1) }
}

// Counting moves

// Adds up the counts of the classes below a limit whose verdicts pass a test.
pub spec fn Ledger.moves_where(self, passes: fn(Verdict) -> Bool, limit: Int) -> Int {
  if not (first_class < limit <= @verdicts.size) { return 0 }
  @moves_where(passes, limit - 1)
    + if passes(@verdicts[limit - 1]) { @counts[limit - 1] } else { 0 }
}

pub proof fn classes_count_turns(ledger: Ledger, records: Records, passes: fn(Verdict) -> Bool) {
  require ledger.is_true_to(records)
  claim ledger.moves_where(passes, ledger.verdicts.size)
    == ledger.turns(records).count(turn => passes(verdict_for(turn)))

  wanted = range_list(0, ledger.verdicts.size)
    .map(class => class >= first_class and passes(ledger.verdicts[class]))
  labels_follow_turns(ledger, records)
  counts_add_up(ledger, wanted, passes, wanted.size)
  wanted_words_are_counted(ledger, wanted, ledger.done)
  places_have_the_turns(ledger, records, wanted, ledger.done)
  wanted_turns_pass(ledger, records, wanted, passes, ledger.done)
}

proof fn counts_add_up(ledger: Ledger, wanted: [Bool], passes: fn(Verdict) -> Bool, limit: Int) {
  require ledger.wants_just(wanted, passes), 0 <= limit <= wanted.size
  decreases limit
  claim ledger.moves_where(passes, limit) == wanted_below(ledger.classes(), wanted, limit)

  if limit > 0 {
    counts_add_up(ledger, wanted, passes, limit - 1)
    one_more_class(ledger.classes(), wanted, limit - 1)
  }
}
