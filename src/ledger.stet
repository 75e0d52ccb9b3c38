// Replays the records once, and labels each move with the sieve's verdict on it. After that, a rule
// set's errors can be listed without another replay.
import parallel
import ./audit { Miss }
import ./bitboard { Occupancy, Path, Way }
import ./board { Fault, Kind, Move, Shape }
import ./position { Position, kind_of, shift, side_bits, turn_key }
import ./records { Records, Stretch, Volume }
import ./sieve { Profile, Sieve, hopeless }
import ./tape

// There's no kind if there was no piece to move. A move that has a fault is hopeless.
pub data Verdict { kind: Kind?, profile: Profile, fault: Fault? }

// Returns the kind that moved, unless the move is hopeless.
pub inline fn Verdict.explicable_kind(self) -> Kind? {
  if @profile == hopeless { none } else { @kind }
}

// The moves that have one verdict make up a *class*, and a move's label is its class's number.
pub const filler: u16 = 0    // This is for each word of a move but its first.
pub const overflow: u16 = 1  // This is for a class whose number is too large for a label.
pub const first_class = 2
pub const max_labels = 1 << 15
pub const repeat_bit: u16 = max_labels  // This is set if the turn has come up before.

// The verdicts on one stretch of the records.
pub data Ledger {
  stretch: Stretch,
  labels: List<u16>,          // There's one for each word.
  verdicts: List<Verdict>,    // The classes are in order of their first moves.
  counts: List<Int>,          // These are each class's moves,
  repeats: List<Int>,         // and those of them that are marked as repeats.
  overflowed: Map<Int, Int>,  // These are the classes of the words that are labeled `overflow`.
}

// `labels` is memory to reuse.
pub fn Ledger.blank(stretch: Stretch, take labels: List<u16>) -> Ledger {
  labels.grow_to(stretch.words, filler)
  labels.truncate(stretch.words)
  Ledger {
    stretch,
    labels,
    verdicts: List.filled(first_class, Verdict { kind: none, profile: hopeless, fault: none }),
    counts: List.filled(first_class, 0),
    repeats: List.filled(first_class, 0),
    overflowed: Map(),
  }
}

pub inline fn Ledger.mark_repeat(edit self, word: Size) {
  @repeats[@class_at(word)] += 1
  @labels[word] |= repeat_bit
}

pub fn Ledger.mark_repeats(edit self, words: [Size]) {
  for at, word in words {
    if words.get(at + 16) is some(later) { @labels.prefetch(later) }
    @mark_repeat(word)
  }
}

pub inline fn Ledger.class_at(self, word: Int) -> Int {
  label = @labels[word] % max_labels
  if label != overflow { label } else { @overflowed.get(word) else panic("its class was kept") }
}

// Short moves in one *family* have the same verdict if they agree on the piece, the path and what
// they land on. So the sieve is only asked once for each of those.
data Route { way: Way = Way {}, family: u16 = 0 }

// What all of the stretches share.
pub type Tables { shape: Shape, pub readonly sieve: Sieve, routes: List<Route>, families: Size }

pub fn Tables.new(shape: Shape) -> Tables {
  sifter = Sieve.new(shape)
  squares = if tape.is_small(shape) { shape.squares() } else { [] }
  var routes = List<Route>(), families = Map<(u64, u64), u16>()
  routes.reserve_exact(squares.size * squares.size)
  for from in squares {
    for to in squares {
      south = sifter.travel(:south, from, to, :clear)
      north = sifter.travel(:north, from, to, :clear)
      family = families.get_or_insert((south, north), u16(families.size))
      way = if south == 0 { Way {} } else { Way.between(shape, from, to) }
      routes.push(Route { way, family })
    }
  }

  Tables { shape, sieve: sifter, routes, families: families.size }
}

inline fn Tables.route(self, from: Int, to: Int) -> read Route {
  @routes[from * (@shape.width * @shape.height) + to]
}

// Numbers the things besides its family that a short move's verdict depends on.
inline fn circumstances(word: u16, mover: u8, target: u8, path: Path) -> Int {
  Int(mover & 127)
    | Int(word & tape.marked_short) >> 7
    | Int(target & side_bits) << 3
    | Int(path) << 10
}

const circumstance_count = 1 << 12

// Fills in one ledger.
pub type Clerk {
  label_count: Int,
  base: Size = 0,  // So many of the stretch's words are in earlier volumes.
  classes: Map<u64, Int> = Map(),

  // `known` has a row of labels for each circumstance that has come up, by family. A label is
  // `filler` until it's known, and the first row is always so.
  rows: [u32; circumstance_count] = [0; circumstance_count],
  known: List<u16>,

  position: Position,
  occupied: Occupancy = Occupancy.empty(),
  move: Move = Move.blank(),
}

pub fn Clerk.new(tables: Tables, label_count: Int) -> Clerk {
  Clerk {
    label_count,
    known: List.filled(tables.families, filler),
    position: Position { shape: tables.shape },
  }
}

// Sifts the stretch's next volume. `visit` gets the word and the key of each move that has no
// fault, and perhaps of some that have.
pub inline fn Clerk.sift(
  edit self,
  tables: Tables,
  volume: Volume,
  edit ledger: Ledger,
  visit: fn(Size, u64),
) {
  start = Position.of(volume.start)
  occupied = Occupancy.of(start)
  for game, heading in volume.headings {
    @position = start
    if tape.is_small(start.shape) { @occupied.small = occupied.small } else { @occupied = occupied }
    words = volume.words[..volume.end_of(game)]
    var at = heading.first_word
    loop {
      at = @sift_known(tables, words, at, edit ledger, visit)
      if at == words.size { break }
      (next, key) = @sift_one(tables, words, at, edit ledger)
      if key is some(sound) { visit(@base + at, sound) }
      at = next
    }
  }

  @base += volume.words.size
}

// Sifts short moves for as long as their labels are known, and returns where it stopped.
inline fn Clerk.sift_known(
  edit self,
  tables: Tables,
  words: [u16],
  first: Size,
  edit ledger: Ledger,
  visit: fn(Size, u64),
) -> Size {
  base = @base
  edit labels = ledger.labels[base..base + words.size]
  var at = first, hash = @position.hash, occupied = @occupied.small
  while at < words.size {
    word = words[at]
    if not tape.is_short(word) { break }
    (from, to) = (tape.from_of(word), tape.to_of(word))
    route = tables.route(from, to)
    path = route.way.path(occupied)
    row = @rows[circumstances(word, @position.cells[from], @position.cells[to], path)]
    label = @known[Int(row) + route.family]
    if label == filler { break }
    labels[at] = label
    ledger.counts[label] += 1
    visit(base + at, turn_key(hash, from, to))
    hash = shift(edit @position.cells, hash, from, to)
    occupied = occupied.minus(from).plus(to)
    at += 1
  }

  @position.hash = hash
  @occupied.small = occupied
  at
}

// Sifts any move. Returns where the next one starts, and this one's key if it has no fault.
fn Clerk.sift_one(
  edit self,
  tables: Tables,
  words: [u16],
  at: Size,
  edit ledger: Ledger,
) -> (Size, u64?) {
  (shape, base) = (tables.shape, @base)
  next = tape.read_move(words, at, shape, edit @move)
  (from, to) = (@move.from, @move.to)
  mover = @position.mover(@move)
  fault = @position.fault(@move)
  path = if fault is none or tape.is_short(words[at]) {
    @occupied.path(shape, from, to, () => tables.route(shape.index(from), shape.index(to)).way)
  } else {
    Path.clear
  }

  profile = if fault is none { tables.sieve.profile_by(@position, @move, path) } else { hopeless }
  class = @class_of(edit ledger, Verdict {
    kind: if mover == 0 { none } else { kind_of(mover) },
    profile,
    fault,
  })

  ledger.counts[class] += 1
  label = if class < @label_count { u16(class) } else { overflow }
  ledger.labels[base + at] = label
  for word in at + 1..next { ledger.labels[base + word] = filler }
  if label == overflow {
    ledger.overflowed[base + at] = class
  } else if tape.is_short(words[at]) and mover != 0 {
    edit row = @rows[circumstances(words[at], mover, @position.at(to), path)]
    if row == 0 {
      row = u32(@known.size)
      @known.grow_by(tables.families, filler)
    }

    @known[Int(row) + tables.route(shape.index(from), shape.index(to)).family] = label
  }

  key: u64? = if fault is none { @position.key_of(@move) } else { none }
  if @position.play(@move) { @occupied.follow(@position, @move) }
  (next, key)
}

// Each verdict has its own number.
pub inline fn Verdict.number(self) -> u64 {
  kind = if @kind is some(known) { u64(known) + 1 } else { 0 }
  fault = if @fault is some(found) { u64(Int(found)) + 1 } else { 0 }
  @profile.bits << 8 | fault << 5 | kind
}

inline fn Clerk.class_of(edit self, edit ledger: Ledger, verdict: Verdict) -> Int {
  class = @classes.get_or_insert(verdict.number(), ledger.verdicts.size)
  if class == ledger.verdicts.size {
    ledger.verdicts.push(verdict)
    ledger.counts.push(0)
    ledger.repeats.push(0)
  }

  class
}

// Labels all of the records.
pub fn ledgers(records: Records, label_count: Int = max_labels) -> List<Ledger> {
  tables = Tables.new(records.shape)
  parallel.map(records.stretches(), stretch => sift_alone(records, stretch, tables, label_count))
}

simd fn sift_alone(records: Records, stretch: Stretch, tables: Tables, label_count: Int) -> Ledger {
  var ledger = Ledger.blank(stretch, []), clerk = Clerk.new(tables, label_count)
  for volume in records.volumes_in(stretch) {
    clerk.sift(tables, volume, edit ledger, (_, _) => {})
  }

  ledger
}

// A move that was picked out by its verdict. Games and moves are counted from 0.
pub data Entry { game: Int, move: Int, verdict: Verdict, volume: Int, word: Size }

pub fn Entry.miss(self) -> Miss {
  Miss { game: @game, move: @move, kind: @verdict.kind, fault: @verdict.fault }
}

// Lists the moves whose verdicts pass a test, in order.
pub inline fn find(
  records: Records,
  all: [Ledger],
  is_wanted: pure fn(Verdict) -> Bool,
) -> List<Entry> {
  parallel
    .map(all, ledger => {
      wanted = List.filled_by(ledger.verdicts.size, class => {
        class >= first_class and is_wanted(ledger.verdicts[class])
      })

      ledger.entries(records, ledger.places(wanted))
    })
    .flatten()
}

// Returns the words whose classes are wanted.
simd fn Ledger.places(self, wanted: [Bool]) -> List<Size> {
  var may_be_wanted = [u8(0); 2 * max_labels], total = 0
  for class, is_wanted in wanted {
    if not is_wanted { continue }
    total += @counts[class]
    for label in [overflow, u16(min(class, max_labels - 1))] {
      may_be_wanted[label] = 1
      may_be_wanted[label + max_labels] = 1
    }
  }

  var found = List<Size>(), at: Size = 0
  while found.size < total {
    if at + 16 <= @labels.size {
      var any: u8 = 0
      for label in @labels[at..at + 16] { any |= may_be_wanted[label] }
      if any == 0 {
        at += 16
        continue
      }
    }

    end = min(at + 16, @labels.size)
    for word in at..end {
      if may_be_wanted[@labels[word]] != 0 and wanted[@class_at(word)] { found.push(word) }
    }

    if end == at { panic("each move that's counted has a label") }
    at = end
  }

  found
}

fn Ledger.entries(self, records: Records, places: [Size]) -> List<Entry> {
  var entries = List<Entry>()
  entries.reserve_exact(places.size)
  var last: Entry? = none
  records.each_place(@stretch, places, place => {
    words = records.volumes[place.volume].words
    earlier = if last is some(entry) and entry.game == place.game {
      entry.move + tape.move_count(words[entry.word..place.word])
    } else {
      tape.move_count(words[place.game_start..place.word])
    }

    verdict = @verdicts[@class_at(places[entries.size])]
    entry = Entry {
      game: place.game,
      move: earlier,
      verdict,
      volume: place.volume,
      word: place.word,
    }

    entries.push(entry)
    last = entry
  })

  entries
}
