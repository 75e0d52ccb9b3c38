// Replays the records once, and labels each move with the sieve's verdict on it. After that, a rule
// set's errors can be listed without another replay.
part proofs/ledger

import parallel
import ./audit { Miss, Turn }
import ./bitboard { Bitboard, Occupancy, Path, Way }
import ./board { Board, Fault, Kind, Move, Piece, Shape, Square }
import ./memo { Memo }
import ./position { Position, cell_for, cells_decode, hash_after, kind_of, nowhere, turn_key }
import ./records { Bookmark, Records, Stretch, Volume, turns_among }
import ./replay { Cursor, Replay, chunk_words, prefetch_ahead }
import ./sieve { Profile, Sieve, hopeless }
import ./tape { max_small_squares }

// There's no kind if there was no piece to move. A move that has a fault is hopeless.
pub data Verdict { kind: Kind?, profile: Profile, fault: Fault? }

// Returns the kind that moved, unless the move is hopeless.
pub inline fn Verdict.explicable_kind(self) -> Kind? {
  if @profile == hopeless { none } else { @kind }
}

// The moves that have one verdict make up a *class*, and a move's label is its class's number.
pub const filler: u16 = 0    // This is for each word of a move but its first.
pub const overflow: u16 = 1  // This is for a class whose number is too large for a label.
pub const first_class = 2
pub const max_labels = 1 << 15
pub const repeat_bit: u16 = max_labels  // This is set if the turn has come up before.

// The verdicts on one stretch of the records.
pub type Ledger {
  pub readonly stretch: Stretch,
  pub readonly labels: List<u16>,        // There's one for each word.
  pub readonly verdicts: List<Verdict>,  // The classes are in order of their first moves.
  pub readonly counts: List<Int>,        // These are each class's moves,
  pub readonly repeats: List<Int>,       // and those of them that are marked as repeats.
  done: Size = 0,                        // So many words have their labels.
  overflowed: Map<Int, Int> = Map(),     // These are the classes of the words labeled `overflow`.
  by_number: Map<u64, Int> = Map(),      // These are the classes, by their verdicts' numbers.
}
  claim @done <= @labels.size and @labels.size == @stretch.words
  claim first_class <= @verdicts.size and @counts.size == @verdicts.size
  claim every class in classes_of(@labels, @overflowed, @done) { 0 <= class < @verdicts.size }
  claim every class in first_class..@counts.size {
    @counts[class] == classes_of(@labels, @overflowed, @done).count_of(class)
  }
  claim every number, class in @by_number {
    first_class <= class < @verdicts.size and number_of(@verdicts[class]) == number
  }

// `labels` is memory to reuse.
pub fn Ledger.blank(stretch: Stretch, take labels: List<u16>) -> Ledger {
  claim result.stretch == stretch and result.is_blank()

  labels.grow_to(stretch.words, filler)
  labels.truncate(stretch.words)
  Ledger {
    stretch,
    labels,
    verdicts: List.filled(first_class, Verdict { kind: none, profile: hopeless, fault: none }),
    counts: List.filled(first_class, 0),
    repeats: List.filled(first_class, 0),
  }
}

pub inline fn Ledger.mark_repeat(edit self, word: Size) {
  claim @says_the_same_as(old self)

  @repeats[@class_at(word)] += 1
  @labels[word] |= repeat_bit
  prove @classes() == (old self).classes()
}

pub fn Ledger.mark_repeats(edit self, words: [Size]) {
  claim @says_the_same_as(old self)

  for at, word in words {
    if words.get(at + 16) is some(later) { @labels.prefetch(later) }
    @mark_repeat(word)
  }
}

pub inline fn Ledger.class_at(self, word: Int) -> Int {
  claim result == class_for(@overflowed, word, @labels[word])

  label = @labels[word] % max_labels
  if label != overflow { label } else { @overflowed.get(word) else panic("its class was kept") }
}

// Each verdict has its own number.
pub inline fn Verdict.number(self) -> u64 {
  claim result == number_of(self)

  kind = if @kind is some(known) { u64(known) + 1 } else { 0 }
  fault = if @fault is some(found) { u64(Int(found)) + 1 } else { 0 }
  256 * @profile.bits + 32 * fault + kind
}

// Returns the label for a word that's still to be added.
inline fn Ledger.label_for(edit self, word: Size, verdict: Verdict, label_count: Int) -> u16 {
  proved require word >= @done, label_count <= max_labels
  claim @reads(word, result, verdict) and @goes_on_from(old self, word)
  claim result == overflow
    or (first_class <= result < @verdicts.size and @verdicts[result] == verdict)

  class = copy @by_number.get_or_insert(verdict.number(), @verdicts.size)
  if class == @verdicts.size {
    @verdicts.push(verdict)
    @counts.push(0)
    @repeats.push(0)
  }

  proof numbers_differ(@verdicts[class], verdict)
  if class >= label_count { @overflowed[word] = class }
  prove classes_of(@labels, @overflowed, @done) == (old self).classes()
  if class < label_count { u16(class) } else { overflow }
}

// Adds the labels of the next so many words. Those past the end of `labels` are fillers.
inline fn Ledger.add(edit self, labels: [u16], size: Size, verdicts: ProofOnly<List<Verdict?>>) {
  proved require labels.size <= size, verdicts.size == size
  proved require every k in 0..size { @reads(@done + k, labels.get(k) else filler, verdicts[k]) }
  claim @contents() == (old self).contents() + verdicts and @done == old @done + size
  claim @stretch == old @stretch and @verdicts == old @verdicts

  edit added = @labels[@done..@done + size]
  added[..labels.size].copy_from(labels)
  added[labels.size..].fill(filler)
  spec fresh = range_list(0, labels.size).map(k => class_for(@overflowed, @done + k, labels[k]))
  spec padding = range_list(labels.size, size).map(_ => 0)
  count_classes(labels, @done, @overflowed, edit @counts)
  @done += size
  prove classes_of(@labels, @overflowed, @done) == (old self).classes() + fresh + padding
}

// The labels are those of the words from `first` on.
simd fn count_classes(labels: [u16], first: Size, overflowed: Map<Int, Int>, edit counts: [Int]) {
  proved require every label in labels { label < max_labels }
  spec classes = range_list(0, labels.size).map(k => class_for(overflowed, first + k, labels[k]))
  claim every class in first_class..counts.size {
    counts[class] == (old counts)[class] + classes.count_of(class)
  }

  for at, label in labels {
    invariant every class in 0..counts.size {
      counts[class] == (old counts)[class] + labels[..at].count(one => one == class)
    }

    counts[label] += 1
  }

  (counts[filler], counts[overflow]) = (0, 0)
  if overflowed.is_empty() {
    prove every class in first_class..counts.size {
      classes.count_of(class) == labels.count(one => one == class)
    } by {
      only_overflow_differs(labels, classes, class)
    }

    return
  }

  for at, label in labels {
    invariant every class in first_class..counts.size {
      counts[class]
        == (old counts)[class]
          + classes[..at].count_of(class)
          + labels[at..].count(one => one == class)
    }

    if label == overflow {
      counts[overflowed.get(first + at) else panic("its class was kept")] += 1
    }
  }
}

// Short moves in one *family* have the same verdict if they agree on the piece, the path and what
// they land on. So the sieve is only asked once for each of those.
data Route { way: Way = Way {}, family: u16 = 0 }

// What all of the stretches share.
pub type Tables {
  pub readonly shape: Shape,
  pub readonly sieve: Sieve,
  squares: u8,
  routes: List<Route>,
  families: Map<(u64, u64), u16>,  // These are by each side's travel on an empty board.
}
  claim @sieve.shape == @shape
  claim @squares == if tape.is_small(@shape) { @shape.width * @shape.height } else { 0 }
  claim are_numbered(@families) and @routes.size == @squares * @squares
  claim every from in 0..@squares {
    every to in 0..@squares {
      is_route(@routes.get(from * @squares + to), @shape, @families, from, to)
    }
  }

pub fn Tables.new(shape: Shape) -> Tables {
  claim result.shape == shape

  sifter = Sieve.new(shape)
  squares = if tape.is_small(shape) { shape.width * shape.height } else { 0 }
  named = shape.squares()
  var routes = List<Route>(), families = Map<(u64, u64), u16>()
  routes.reserve_exact(squares * squares)
  for from in 0..squares {
    invariant are_numbered(families) and routes.size == from * squares
    invariant every start in 0..from {
      every end in 0..squares {
        is_route(routes.get(start * squares + end), shape, families, start, end)
      }
    }

    for to in 0..squares {
      invariant are_numbered(families) and routes.size == from * squares + to
      invariant every start in 0..from {
        every end in 0..squares {
          is_route(routes.get(start * squares + end), shape, families, start, end)
        }
      }

      invariant every end in 0..to {
        is_route(routes.get(from * squares + end), shape, families, from, end)
      }

      routes.push(Route.new(sifter, named[from], named[to], edit families))
    }
  }

  Tables { shape, sieve: sifter, squares: u8(squares), routes, families }
}

inline fn Route.new(
  sifter: Sieve,
  from: Square,
  to: Square,
  edit families: Map<(u64, u64), u16>,
) -> Route {
  proved require tape.is_small(sifter.shape), sifter.shape.has(from), sifter.shape.has(to)
  proved require are_numbered(families)
  claim are_numbered(families) and families.get(family_key(sifter.shape, from, to)) == result.family
  claim every key, family in old families { families.get(key) == family }
  claim sieve.is_astray(sifter.shape, from, to)
    or result.way == bitboard.way_of(sifter.shape, from, to)

  south = sifter.travel(:south, from, to, :clear)
  north = sifter.travel(:north, from, to, :clear)
  family = families.get_or_insert((south, north), u16(2 * families.size))
  Route { way: if south == 0 { Way {} } else { Way.between(sifter.shape, from, to) }, family }
}

// A large board has no ways.
inline fn Tables.way(self, from: Square, to: Square) -> Way {
  claim if tape.is_small(@shape) and @shape.has(from) and @shape.has(to) {
    sieve.is_astray(@shape, from, to) or result == bitboard.way_of(@shape, from, to)
  }

  if @squares == 0 { return Way {} }
  (start, end) = (@shape.index(from), @shape.index(to))
  prove if @shape.has(from) and @shape.has(to) {
    is_route(@routes.get(start * @squares + end), @shape, @families, start, end)
  }

  @routes[start * @squares + end].way
}

// Numbers the things besides its family and its mark that a short move's verdict depends on.
inline fn circumstances(mover: u8, target: u8, path: Path) -> Int {
  Int(path) * 2048 + Int(mover) * 8 + Int(target >> 5)
}

// Fills in one ledger, a chunk of words at a time.
pub type Clerk {
  label_count: Int,

  // These are the labels that have come up, by circumstances and then by family and mark.
  known: Memo,

  replay: Replay,
  occupied: Occupancy = Occupancy.empty(),

  // These are by word of the chunk.
  routes: [u32; chunk_words] = [0; chunk_words],
  marks: [u8; chunk_words] = [0; chunk_words],
  labels: [u16; chunk_words] = [0; chunk_words],

  // These are by square. Having copies here leaves the inner loop its registers.
  square_keys: [u64; 256],
  lows: [u64; 256],
  highs: [u64; 256],
}
  claim @label_count <= max_labels
  claim every square in 0..max_small_squares {
    Bitboard { low: @lows[square], high: @highs[square] } == bitboard.lone(square)
  }

pub fn Clerk.new(tables: Tables, label_count: Int) -> Clerk {
  require label_count <= max_labels
  claim every ledger: Ledger { result.is_ready(tables, ledger) }

  var square_keys = [u64(0); 256], lows = square_keys, highs = square_keys
  for square in 0..max_small_squares {
    square_keys[square] = position.square_keys[square]
    Bitboard { low, high } = Bitboard {}.plus(square)
    (lows[square], highs[square]) = (low, high)
  }

  Clerk {
    label_count,
    known: Memo.new(2 * tables.families.size),
    replay: Replay.new(tables.shape),
    square_keys,
    lows,
    highs,
  }
}

// Sifts the stretch's next volume. After each chunk, `visit` gets the ledger, the chunk's first
// word and size, and the keys of its moves. Those of hopeless moves and of fillers mean nothing.
pub inline fn Clerk.sift(
  edit self,
  tables: Tables,
  volume: Volume,
  edit ledger: Ledger,
  visit: fn(edit Ledger, Size, Size, [u64; chunk_words]),
) {
  proved require volume.start.shape == tables.shape, @is_ready(tables, ledger)
  claim ledger.contents() == (old ledger).contents() + verdicts_in(volume)
  claim @is_ready(tables, ledger) and ledger.stretch == old ledger.stretch

  start = Position.of(volume.start)
  occupied = Occupancy.of(start)
  var cursor = Cursor.new()
  while cursor.word < volume.words.size {
    invariant @is_ready(tables, ledger)
      and @follows(volume, cursor)
      and ledger.stretch == old ledger.stretch
    invariant ledger.contents() == (old ledger).contents() + verdicts_in(volume)[..cursor.word]

    (first, size) = (ledger.done, min(chunk_words, volume.words.size - cursor.word))
    @sift_chunk(tables, volume, start, occupied, edit cursor, edit ledger)
    spec sifted = ledger
    visit(edit ledger, first, size, @replay.keys)
    prove ledger.says_the_same_as(sifted)
  }
}

// Sifts the moves that start in the next chunk. The last may end beyond it.
inline fn Clerk.sift_chunk(
  edit self,
  tables: Tables,
  volume: Volume,
  start: Position,
  occupied: Occupancy,
  edit cursor: Cursor,
  edit ledger: Ledger,
) {
  proved require volume.start.shape == tables.shape,
    start.shows(volume.start),
    occupied.shows(start)
  proved require @is_ready(tables, ledger), @follows(volume, cursor)
  claim @is_ready(tables, ledger)
    and @follows(volume, cursor)
    and ledger.stretch == old ledger.stretch
  claim old cursor.word <= cursor.word
    and ledger.contents()
      == (old ledger).contents() + verdicts_in(volume)[old cursor.word..cursor.word]

  first = cursor.word
  size = min(chunk_words, volume.words.size - first)
  @load(volume.words[first..], size, tables.squares)
  spec chunk = Chunk { volume, first, size }
  while cursor.word < first + size {
    invariant first <= cursor.word and @is_ready(tables, ledger) and @follows(volume, cursor)
    invariant @has_loaded(tables, chunk) and has_labels(@labels, ledger, chunk, cursor.word - first)

    if cursor.enter_game(volume) {
      @replay.position.restart(start)
      @occupied.restart(occupied, start.shape)
      prefetch_ahead(ledger.labels, ledger.done + cursor.word - first)
      proof volume.starts_afresh(cursor.game())
      prove @occupied.shows(start) and @replay.position.shows(volume.start)
      prove @occupied.shows(@replay.position)
    }

    end = min(cursor.game_end - first, size)
    var at = cursor.word - first
    if tables.squares > 0 {
      at = @sift_known(
        tables.routes,
        at,
        end,
        proof_only(Job { tables, ledger, chunk, game: cursor.game() }),
      )
    }

    cursor.word = if at == end {
      first + at
    } else {
      @sift_one(
        tables,
        volume.words,
        first,
        at,
        edit ledger,
        proof_only(chunk),
        proof_only(cursor.game()),
      )
    }
  }

  ledger.add(
    @labels[..size],
    cursor.word - first,
    proof_only(verdicts_in(volume)[first..cursor.word]),
  )
}

simd fn Clerk.load(edit self, words: [u16], size: Size, squares: u8) {
  require size <= chunk_words, size <= words.size
  claim every at in 0..size { @has_word(at, words[at], squares) }
  claim @replay.position == old @replay.position

  @replay.load(words, size)
  for at, word in words[..size] {
    route = u32(tape.from_of(word)) * squares + u32(tape.to_of(word))
    @routes[at] = if tape.is_short(word) { route } else { 0 }
    @marks[at] = u8(tape.is_marked(word))
  }
}

// Sifts the chunk's short moves for as long as their labels are known, and returns where it
// stopped.
simd fn Clerk.sift_known(
  edit self,
  routes: [Route],
  first: Size,
  end: Size,
  job: ProofOnly<Job>,
) -> Size {
  require first <= end <= chunk_words
  proved require routes == job.tables.routes, job.tables.squares > 0, job.has_room(end)
  proved require @is_ready(job.tables, job.ledger), @has_loaded(job.tables, job.chunk)
  proved require job.is_at(@replay.position, @labels, first), @occupied.shows(@replay.position)
  claim first <= result <= end and job.is_at(@replay.position, @labels, result)
  claim @occupied.shows(@replay.position)
  claim @is_ready(job.tables, job.ledger) and @has_loaded(job.tables, job.chunk)

  proof bitboard.small_occupancy(@occupied, @replay.position)
  var at = first, hash = @replay.position.hash, occupied = @occupied.small
  while at < end {
    invariant occupied.shows(@replay.position)

    (from, to, route) = (@replay.starts[at], @replay.ends[at], routes[@routes[at]])
    (mover, target) = (@replay.position.cells[from], @replay.position.cells[to])
    situation = circumstances(mover, target, route.way.path(occupied, @replay.position))
    spec word = job.chunk.volume.words[job.chunk.first + at]
    prove @has_word(at, word, job.tables.squares)
    proof memo_is_right(job, @known, @replay.position, occupied, @labels, at)
    label = @known.get(situation, Int(route.family) + @marks[at])
    if label == filler { break }
    spec (before, labeled) = (@replay.position, @labels)
    @labels[at] = label
    @replay.position.cells[to] = mover
    @replay.position.cells[from] = 0
    (from_key, to_key) = (@square_keys[from], @square_keys[to])
    @replay.keys[at] = turn_key(hash, from_key, to_key)
    hash = hash_after(hash, from_key, to_key, target)
    proof carries_a_bit(occupied, from, to)
    occupied = Bitboard {
      low: (occupied.low ^ @lows[from]) | @lows[to],
      high: (occupied.high ^ @highs[from]) | @highs[to],
    }

    proof takes_a_short_step(job, before, @replay.position, labeled, @labels, at)
    at += 1
  }

  @replay.position.hash = hash
  @occupied.small = occupied
  at
}

// Sifts any move, in the chunk that starts at `first`. Returns the word after it in the volume.
simd fn Clerk.sift_one(
  edit self,
  tables: Tables,
  words: [u16],
  first: Size,
  at: Size,
  edit ledger: Ledger,
  chunk: ProofOnly<Chunk>,
  game: ProofOnly<Int>,
) -> Size {
  spec job = Job { tables, ledger: old ledger, chunk, game }
  proved require words == chunk.volume.words, first == chunk.first, job.has_room(at + 1)
  proved require @is_ready(tables, ledger), @has_loaded(tables, chunk)
  proved require job.is_at(@replay.position, @labels, at), @occupied.shows(@replay.position)
  claim first + at < result
    and Job { ..job, ledger }.is_at(@replay.position, @labels, result - first)
  claim @occupied.shows(@replay.position)
    and @is_ready(tables, ledger)
    and @has_loaded(tables, chunk)
  claim ledger.contents() == (old ledger).contents() and ledger.stretch == old ledger.stretch

  word = words[first + at]
  spec plain = chunk.volume.board_at(game, first + at)
  proof chunk.volume.plays_on(game, first + at)
  proof verdict_is_plain(chunk.volume, game, first + at)
  proof if tape.is_short(word) {
    tape.short_word_is_whole(words, first + at, tables.shape)
    board.squares_are_numbered(tables.shape)
  }

  next = tape.read_move(words, first + at, tables.shape, edit @replay.move)
  (verdict, path) =
    tables.judge(@replay.position, @occupied, @replay.move, tape.is_short(word), proof_only(plain))
  label = ledger.label_for(ledger.done + at, verdict, @label_count)
  proof memo_stays_right(@known, tables, (old ledger).verdicts, ledger.verdicts)
  for later in at + 1..min(next - first, chunk_words) {
    invariant every k in 0..later {
      k == at or @labels[k] == if k < at { (old @labels)[k] } else { filler }
    }

    @labels[later] = filler
  }

  @labels[at] = label
  proof labels_one_more(old @labels, @labels, old ledger, ledger, chunk, at, next - first)
  if label != overflow and tape.is_short(word) and verdict.kind is not none {
    prove @has_word(at, word, tables.squares)
    situation = circumstances(
      @replay.position.at(@replay.move.from),
      @replay.position.at(@replay.move.to),
      path,
    )
    spec known = @known
    @known.put(situation, Int(tables.routes[@routes[at]].family) + @marks[at], label)
    proof memo_learns(known, @known, tables, ledger.verdicts, plain, word, path, label)
  }

  if verdict.fault is none { @replay.keys[at] = @replay.position.key_of(@replay.move) }
  if @replay.position.play(@replay.move) { @occupied.follow(@replay.position, @replay.move) }
  next
}

// Returns the move's path too, if it's short or has no fault.
inline fn Tables.judge(
  self,
  position: Position,
  occupied: Occupancy,
  move: Move,
  is_short: Bool,
  plain: ProofOnly<Board>,
) -> (Verdict, Path) {
  proved require position.shows(plain), occupied.shows(position), plain.shape == @shape
  proved require not is_short or @shape.has_squares_of(move)
  claim result.0 == verdict_on(plain, move)
  claim if is_short { is_path(result.1, plain, move) }

  proof cells_decode()
  mover = position.mover(move)
  fault = position.fault(move)
  path = if fault is none or is_short {
    occupied.path(position, move.from, move.to, @way(move.from, move.to))
  } else {
    Path.clear
  }

  profile = if fault is none { @sieve.profile_by(position, move, path) } else { hopeless }
  (Verdict { kind: if mover == 0 { none } else { kind_of(mover) }, profile, fault }, path)
}

// Labels all of the records.
pub fn ledgers(records: Records, label_count: Int = max_labels) -> List<Ledger> {
  claim are_true_to(result, records)

  tables = Tables.new(records.shape)
  stretches = records.stretches()
  all = parallel.map(stretches, stretch => sift_alone(records, stretch, tables, label_count))
  prove all.map(ledger => ledger.stretch) == stretches
  all
}

fn sift_alone(records: Records, stretch: Stretch, tables: Tables, label_count: Int) -> Ledger {
  require tables.shape == records.shape
  claim result.stretch == stretch and result.is_true_to(records)

  var ledger = Ledger.blank(stretch, []), clerk = Clerk.new(tables, label_count)
  for at, volume in records.volumes_in(stretch) {
    invariant ledger.contents() == verdicts_of(records.volumes_in(stretch)[..at])

    clerk.sift(tables, volume, edit ledger, (edit _ledger, _, _, _) => {})
  }

  ledger
}

// A move that was picked out by its verdict. Games and moves are counted from 0.
pub data Entry { game: Int, move: Int, verdict: Verdict, volume: Int, word: Size }

// Says whether all that this says of a recorded move is so.
pub spec fn Entry.is_for(self, records: Records, recorded: Turn?) -> Bool {
  recorded is some(turn)
    and records.turn_at(@volume, @word) == turn
    and @game == turn.game
    and @move == turn.move
    and @verdict == verdict_for(turn)
}

// Says whether there's one entry for each of the turns, in order.
pub spec fn lists(entries: [Entry], records: Records, turns: [Turn]) -> Bool {
  entries.size == turns.size and every at, entry in entries { entry.is_for(records, turns[at]) }
}

pub fn Entry.miss(self) -> Miss {
  Miss { game: @game, move: @move, kind: @verdict.kind, fault: @verdict.fault }
}

// Lists the moves whose verdicts pass a test, in order.
pub inline fn find(
  records: Records,
  all: [Ledger],
  is_wanted: pure fn(Verdict) -> Bool,
) -> List<Entry> {
  proved require are_true_to(all, records)
  claim lists(result, records, records.turns().filter(turn => is_wanted(verdict_for(turn))))

  found = parallel.map(all, ledger => ledger.find(records, is_wanted))
  proof lists_join(found, all, records, is_wanted, all.size)
  proof ledgers_have_all_turns(all, records, all.size)
  found.flatten()
}

inline fn Ledger.find(self, records: Records, is_wanted: pure fn(Verdict) -> Bool) -> List<Entry> {
  claim if @is_true_to(records) {
    lists(result, records, @turns(records).filter(turn => is_wanted(verdict_for(turn))))
  }

  wanted =
    List.filled_by(@verdicts.size, class => class >= first_class and is_wanted(@verdicts[class]))
  places = @places(wanted)
  proof if @is_true_to(records) {
    labels_follow_turns(self, records)
    places_have_the_turns(self, records, wanted, @done)
    wanted_turns_pass(self, records, wanted, is_wanted, @done)
    prove every at, word in places { word == @wanted_words(wanted, @done)[at] }
  }

  @entries(records, places)
}

// Returns the words whose classes are wanted.
simd fn Ledger.places(self, wanted: [Bool]) -> List<Size> {
  claim if @can_want(wanted) {
    result.map(word => Int(word)) == @wanted_words(wanted, @done)
  }

  var may_be_wanted = [u8(0); 2 * max_labels], total = 0
  for class, is_wanted in wanted {
    invariant if @can_want(wanted) { total == wanted_below(@classes(), wanted, class) }
    invariant every earlier in 0..class {
      not wanted[earlier] or lets_through(may_be_wanted, earlier)
    }

    proof one_more_class(@classes(), wanted, class)
    if not is_wanted { continue }
    total += @counts[class]
    for label in [overflow, u16(min(class, max_labels - 1))] {
      may_be_wanted[label] = 1
      may_be_wanted[label + max_labels] = 1
    }
  }

  proof if @can_want(wanted) { wanted_words_are_counted(self, wanted, @done) }
  prove every word in 0..@done {
    if @wants(wanted, word) { may_be_wanted[@labels[word]] != 0 }
  }

  var found = List<Size>(), at: Size = 0
  while found.size < total {
    invariant if @can_want(wanted) { found.map(word => Int(word)) == @wanted_words(wanted, at) }

    if at + 16 <= @done and is_all_zero(may_be_wanted, @labels[at..at + 16]) {
      prove if @can_want(wanted) {
        every word in at..at + 17 { @wanted_words(wanted, word) == @wanted_words(wanted, at) }
      }

      at += 16
      continue
    }

    end = min(at + 16, @done)
    for word in at..end {
      invariant if @can_want(wanted) { found.map(one => Int(one)) == @wanted_words(wanted, word) }

      if may_be_wanted[@labels[word]] != 0 and wanted[@class_at(word)] { found.push(word) }
    }

    if end == at { panic("each move that's counted has a label") }
    at = end
  }

  proof wanted_words_grow(self, wanted, at, @done)
  found
}

inline fn is_all_zero(flags: [u8; 2 * max_labels], labels: [u16]) -> Bool {
  claim if result {
    every label in labels { flags[label] == 0 }
  }

  var found: u8 = 0
  for label in labels { found |= flags[label] }

  found == 0
}

fn Ledger.entries(self, records: Records, places: [Size]) -> List<Entry> {
  spec is_sound = @is_true_to(records) and @has_moves_at(records, places)
  claim result.size == places.size
  claim if is_sound {
    every at, entry in result { entry.is_for(records, @turn_at(records, places[at])) }
  }

  var entries = List<Entry>(), bookmark = Bookmark.new(@stretch)
  entries.reserve_exact(places.size)
  for at, word in places {
    invariant if is_sound {
      bookmark.is_before(records, @stretch, if at == 0 { 0 } else { places[at - 1] })
        and every k, entry in entries { entry.is_for(records, @turn_at(records, places[k])) }
    }

    place = records.place_of(places, at, edit bookmark)
    proof if is_sound {
      labels_follow_turns(self, records)
      records.place_has_turn(@stretch, word, place)
    }

    words = records.volumes[place.volume].words
    earlier = if entries.last() is some(last)
        and last.volume == place.volume
        and last.game == place.game {
      proof if is_sound {
        prove last.is_for(records, @turn_at(records, places[at - 1]))
        records.counts_on(place, last.word)
      }

      last.move + tape.move_count(words[last.word..place.word])
    } else {
      tape.move_count(words[place.game_start..place.word])
    }

    entries.push(Entry {
      game: place.game,
      move: earlier,
      verdict: @verdicts[@class_at(word)],
      volume: place.volume,
      word: place.word,
    })
  }

  entries
}
