// Replays the records once, and labels each move with the sieve's verdict on it. After that, a rule
// set's errors can be listed without another replay.
import parallel
import ./audit { Miss }
import ./bitboard { Bitboard, Occupancy, Path, Way }
import ./board { Fault, Kind, Move, Shape, Square }
import ./position { Position, hash_after, kind_of, turn_key }
import ./records { Records, Stretch, Volume }
import ./replay { Cursor, Replay, chunk_words, prefetch_ahead }
import ./sieve { Profile, Sieve, hopeless }
import ./tape { max_small_squares }

// There's no kind if there was no piece to move. A move that has a fault is hopeless.
pub data Verdict { kind: Kind?, profile: Profile, fault: Fault? }

// Returns the kind that moved, unless the move is hopeless.
pub inline fn Verdict.explicable_kind(self) -> Kind? {
  if @profile == hopeless { none } else { @kind }
}

// The moves that have one verdict make up a *class*, and a move's label is its class's number.
pub const filler: u16 = 0    // This is for each word of a move but its first.
pub const overflow: u16 = 1  // This is for a class whose number is too large for a label.
pub const first_class = 2
pub const max_labels = 1 << 15
pub const repeat_bit: u16 = max_labels  // This is set if the turn has come up before.

// The verdicts on one stretch of the records.
pub data Ledger {
  stretch: Stretch,
  labels: List<u16>,          // There's one for each word.
  verdicts: List<Verdict>,    // The classes are in order of their first moves.
  counts: List<Int>,          // These are each class's moves,
  repeats: List<Int>,         // and those of them that are marked as repeats.
  overflowed: Map<Int, Int>,  // These are the classes of the words that are labeled `overflow`.
}

// `labels` is memory to reuse.
pub fn Ledger.blank(stretch: Stretch, take labels: List<u16>) -> Ledger {
  labels.grow_to(stretch.words, filler)
  labels.truncate(stretch.words)
  Ledger {
    stretch,
    labels,
    verdicts: List.filled(first_class, Verdict { kind: none, profile: hopeless, fault: none }),
    counts: List.filled(first_class, 0),
    repeats: List.filled(first_class, 0),
    overflowed: Map(),
  }
}

pub inline fn Ledger.mark_repeat(edit self, word: Size) {
  @repeats[@class_at(word)] += 1
  @labels[word] |= repeat_bit
}

pub fn Ledger.mark_repeats(edit self, words: [Size]) {
  for at, word in words {
    if words.get(at + 16) is some(later) { @labels.prefetch(later) }
    @mark_repeat(word)
  }
}

pub inline fn Ledger.class_at(self, word: Int) -> Int {
  label = @labels[word] % max_labels
  if label != overflow { label } else { @overflowed.get(word) else panic("its class was kept") }
}

// Short moves in one *family* have the same verdict if they agree on the piece, the path and what
// they land on. So the sieve is only asked once for each of those.
data Route { way: Way = Way {}, family: u16 = 0 }

// What all of the stretches share.
pub type Tables {
  shape: Shape,
  pub readonly sieve: Sieve,
  squares: u8,
  routes: List<Route>,
  families: Size,
}

pub fn Tables.new(shape: Shape) -> Tables {
  sifter = Sieve.new(shape)
  squares = if tape.is_small(shape) { shape.squares() } else { [] }
  var routes = List<Route>(), families = Map<(u64, u64), u16>()
  routes.reserve_exact(squares.size * squares.size)
  for from in squares {
    for to in squares {
      south = sifter.travel(:south, from, to, :clear)
      north = sifter.travel(:north, from, to, :clear)
      family = families.get_or_insert((south, north), u16(2 * families.size))
      way = if south == 0 { Way {} } else { Way.between(shape, from, to) }
      routes.push(Route { way, family })
    }
  }

  Tables { shape, sieve: sifter, squares: u8(squares.size), routes, families: families.size }
}

// A large board has no ways.
inline fn Tables.way(self, from: Square, to: Square) -> Way {
  if @squares == 0 {
    Way {}
  } else {
    @routes[@shape.index(from) * @squares + @shape.index(to)].way
  }
}

// Numbers the things besides its family and its mark that a short move's verdict depends on.
inline fn circumstances(mover: u8, target: u8, path: Path) -> Int {
  Int(path) * 2048 + Int(mover) * 8 + Int(target >> 5)
}

const circumstance_count = 4 * 2048

// Fills in one ledger, a chunk of words at a time.
pub type Clerk {
  label_count: Int,
  base: Size = 0,  // So many of the stretch's words are in earlier volumes.
  classes: Map<u64, Int> = Map(),

  // `known` has a row of labels for each circumstance that has come up, by family and mark. A label
  // is `filler` until it's known, and the first row is always so.
  rows: [u32; circumstance_count] = [0; circumstance_count],
  known: List<u16>,

  replay: Replay,
  occupied: Occupancy = Occupancy.empty(),

  // These are by word of the chunk.
  routes: [u32; chunk_words] = [0; chunk_words],
  marks: [u8; chunk_words] = [0; chunk_words],
  labels: [u16; chunk_words] = [0; chunk_words],

  // These are by square. Having copies here leaves the inner loop its registers.
  square_keys: [u64; 256],
  lows: [u64; 256],
  highs: [u64; 256],
}

pub fn Clerk.new(tables: Tables, label_count: Int) -> Clerk {
  var square_keys = [u64(0); 256], lows = square_keys, highs = square_keys
  for square in 0..max_small_squares {
    square_keys[square] = position.square_keys[square]
    Bitboard { low, high } = Bitboard {}.plus(square)
    (lows[square], highs[square]) = (low, high)
  }

  Clerk {
    label_count,
    known: List.filled(2 * tables.families, filler),
    replay: Replay.new(tables.shape),
    square_keys,
    lows,
    highs,
  }
}

// Sifts the stretch's next volume. After each chunk, `visit` gets the ledger, the chunk's first
// word and size, and the keys of its moves. Those of hopeless moves and of fillers mean nothing.
pub inline fn Clerk.sift(
  edit self,
  tables: Tables,
  volume: Volume,
  edit ledger: Ledger,
  visit: fn(edit Ledger, Size, Size, [u64; chunk_words]),
) {
  start = Position.of(volume.start)
  occupied = Occupancy.of(start)
  var cursor = Cursor.new()
  while cursor.word < volume.words.size {
    first = cursor.word
    size = min(chunk_words, volume.words.size - first)
    @load(volume.words[first..], size, tables.squares)
    while cursor.word < first + size {
      if cursor.enter_game(volume) {
        @replay.position.restart(start)
        @occupied.restart(occupied, start.shape)
        prefetch_ahead(ledger.labels, @base + cursor.word)
      }

      end = min(cursor.game_end - first, size)
      var at = cursor.word - first
      if tables.squares > 0 { at = @sift_known(tables.routes, at, end) }
      cursor.word = if at == end {
        first + at
      } else {
        @sift_one(tables, volume.words, first, at, edit ledger)
      }
    }

    edit labels = ledger.labels[@base + first..@base + cursor.word]
    labels[..size].copy_from(@labels[..size])
    labels[size..].fill(filler)
    count_labels(@labels[..size], edit ledger.counts)
    visit(edit ledger, @base + first, size, @replay.keys)
  }

  ledger.counts[filler] = 0
  ledger.counts[overflow] = 0
  @base += volume.words.size
}

simd fn count_labels(labels: [u16], edit counts: [Int]) {
  for label in labels { counts[label] += 1 }
}

simd fn Clerk.load(edit self, words: [u16], size: Size, squares: u8) {
  require size <= chunk_words, size <= words.size

  @replay.load(words, size)
  for at, word in words[..size] {
    route = u32(tape.from_of(word)) * squares + u32(tape.to_of(word))
    @routes[at] = if tape.is_short(word) { route } else { 0 }
    @marks[at] = u8(tape.is_marked(word))
  }
}

// Sifts the chunk's short moves for as long as their labels are known, and returns where it
// stopped.
simd fn Clerk.sift_known(edit self, routes: [Route], first: Size, end: Size) -> Size {
  require first <= end <= chunk_words

  var at = first, hash = @replay.position.hash, occupied = @occupied.small
  while at < end {
    (from, to, route) = (@replay.starts[at], @replay.ends[at], routes[@routes[at]])
    (mover, target) = (@replay.position.cells[from], @replay.position.cells[to])
    situation = circumstances(mover, target, route.way.path(occupied, @replay.position))
    label = @known[Int(@rows[situation]) + route.family + @marks[at]]
    if label == filler { break }
    @labels[at] = label
    @replay.position.cells[to] = mover
    @replay.position.cells[from] = 0
    (from_key, to_key) = (@square_keys[from], @square_keys[to])
    @replay.keys[at] = turn_key(hash, from_key, to_key)
    hash = hash_after(hash, from_key, to_key, target)
    occupied = Bitboard {
      low: (occupied.low ^ @lows[from]) | @lows[to],
      high: (occupied.high ^ @highs[from]) | @highs[to],
    }

    at += 1
  }

  @replay.position.hash = hash
  @occupied.small = occupied
  at
}

// Sifts any move, in the chunk that starts at `first`. Returns the word after it in the volume.
simd fn Clerk.sift_one(
  edit self,
  tables: Tables,
  words: [u16],
  first: Size,
  at: Size,
  edit ledger: Ledger,
) -> Size {
  (shape, word) = (tables.shape, words[first + at])
  next = tape.read_move(words, first + at, shape, edit @replay.move)
  (from, to) = (@replay.move.from, @replay.move.to)
  mover = @replay.position.mover(@replay.move)
  fault = @replay.position.fault(@replay.move)
  path = if fault is none or tape.is_short(word) {
    @occupied.path(@replay.position, from, to, tables.way(from, to))
  } else {
    Path.clear
  }

  profile = if fault is none {
    tables.sieve.profile_by(@replay.position, @replay.move, path)
  } else {
    hopeless
  }

  class = @class_of(edit ledger, Verdict {
    kind: if mover == 0 { none } else { kind_of(mover) },
    profile,
    fault,
  })

  for later in at + 1..min(next - first, chunk_words) { @labels[later] = filler }
  @labels[at] = if class < @label_count { u16(class) } else { overflow }
  if class >= @label_count {
    ledger.overflowed[@base + first + at] = class
    ledger.counts[class] += 1
  } else if tape.is_short(word) and mover != 0 {
    edit row = @rows[circumstances(mover, @replay.position.at(to), path)]
    if row == 0 {
      row = u32(@known.size)
      @known.grow_by(2 * tables.families, filler)
    }

    @known[Int(row) + tables.routes[@routes[at]].family + @marks[at]] = u16(class)
  }

  if fault is none { @replay.keys[at] = @replay.position.key_of(@replay.move) }
  if @replay.position.play(@replay.move) { @occupied.follow(@replay.position, @replay.move) }
  next
}

// Each verdict has its own number.
pub inline fn Verdict.number(self) -> u64 {
  kind = if @kind is some(known) { u64(known) + 1 } else { 0 }
  fault = if @fault is some(found) { u64(Int(found)) + 1 } else { 0 }
  @profile.bits << 8 | fault << 5 | kind
}

inline fn Clerk.class_of(edit self, edit ledger: Ledger, verdict: Verdict) -> Int {
  class = @classes.get_or_insert(verdict.number(), ledger.verdicts.size)
  if class == ledger.verdicts.size {
    ledger.verdicts.push(verdict)
    ledger.counts.push(0)
    ledger.repeats.push(0)
  }

  class
}

// Labels all of the records.
pub fn ledgers(records: Records, label_count: Int = max_labels) -> List<Ledger> {
  tables = Tables.new(records.shape)
  parallel.map(records.stretches(), stretch => sift_alone(records, stretch, tables, label_count))
}

fn sift_alone(records: Records, stretch: Stretch, tables: Tables, label_count: Int) -> Ledger {
  var ledger = Ledger.blank(stretch, []), clerk = Clerk.new(tables, label_count)
  for volume in records.volumes_in(stretch) {
    clerk.sift(tables, volume, edit ledger, (edit _ledger, _, _, _) => {})
  }

  ledger
}

// A move that was picked out by its verdict. Games and moves are counted from 0.
pub data Entry { game: Int, move: Int, verdict: Verdict, volume: Int, word: Size }

pub fn Entry.miss(self) -> Miss {
  Miss { game: @game, move: @move, kind: @verdict.kind, fault: @verdict.fault }
}

// Lists the moves whose verdicts pass a test, in order.
pub inline fn find(
  records: Records,
  all: [Ledger],
  is_wanted: pure fn(Verdict) -> Bool,
) -> List<Entry> {
  parallel
    .map(all, ledger => {
      wanted = List.filled_by(ledger.verdicts.size, class => {
        class >= first_class and is_wanted(ledger.verdicts[class])
      })

      ledger.entries(records, ledger.places(wanted))
    })
    .flatten()
}

// Returns the words whose classes are wanted.
simd fn Ledger.places(self, wanted: [Bool]) -> List<Size> {
  var may_be_wanted = [u8(0); 2 * max_labels], total = 0
  for class, is_wanted in wanted {
    if not is_wanted { continue }
    total += @counts[class]
    for label in [overflow, u16(min(class, max_labels - 1))] {
      may_be_wanted[label] = 1
      may_be_wanted[label + max_labels] = 1
    }
  }

  var found = List<Size>(), at: Size = 0
  while found.size < total {
    if at + 16 <= @labels.size {
      var any: u8 = 0
      for label in @labels[at..at + 16] { any |= may_be_wanted[label] }
      if any == 0 {
        at += 16
        continue
      }
    }

    end = min(at + 16, @labels.size)
    for word in at..end {
      if may_be_wanted[@labels[word]] != 0 and wanted[@class_at(word)] { found.push(word) }
    }

    if end == at { panic("each move that's counted has a label") }
    at = end
  }

  found
}

fn Ledger.entries(self, records: Records, places: [Size]) -> List<Entry> {
  var entries = List<Entry>()
  entries.reserve_exact(places.size)
  var last: Entry? = none
  records.each_place(@stretch, places, place => {
    words = records.volumes[place.volume].words
    earlier = if last is some(entry) and entry.game == place.game {
      entry.move + tape.move_count(words[entry.word..place.word])
    } else {
      tape.move_count(words[place.game_start..place.word])
    }

    verdict = @verdicts[@class_at(places[entries.size])]
    entry = Entry {
      game: place.game,
      move: earlier,
      verdict,
      volume: place.volume,
      word: place.word,
    }

    entries.push(entry)
    last = entry
  })

  entries
}
