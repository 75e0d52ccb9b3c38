// The replay that fills in the ledgers.
part of ledger

// Short moves in one *family* have the same verdict if they agree on the piece, the path and what
// they land on. So the sieve is only asked once for each of those.
data Route { way: Way = Way {}, family: u16 = 0 }

// What all of the stretches share.
pub type Tables {
  pub readonly shape: Shape,
  pub readonly sieve: Sieve,
  squares: u8,
  routes: List<Route>,
  families: Map<(u64, u64), u16>,  // These are by each side's travel on an empty board.
}
  claim @sieve.shape == @shape
  claim @squares == if tape.is_small(@shape) { @shape.width * @shape.height } else { 0 }
  claim are_numbered(@families) and @routes.size == @squares * @squares
  claim every from in 0..@squares {
    every to in 0..@squares {
      is_route(@routes.get(from * @squares + to), @shape, @families, from, to)
    }
  }

pub fn Tables.new(shape: Shape) -> Tables {
  claim result.shape == shape

  sifter = Sieve.new(shape)
  squares = if tape.is_small(shape) { shape.width * shape.height } else { 0 }
  named = shape.squares()
  var routes = List<Route>(), families = Map<(u64, u64), u16>()
  routes.reserve_exact(squares * squares)
  for from in 0..squares {
    invariant are_numbered(families) and routes.size == from * squares
    invariant every start in 0..from {
      every end in 0..squares {
        is_route(routes.get(start * squares + end), shape, families, start, end)
      }
    }

    for to in 0..squares {
      invariant are_numbered(families) and routes.size == from * squares + to
      invariant every start in 0..from {
        every end in 0..squares {
          is_route(routes.get(start * squares + end), shape, families, start, end)
        }
      }

      invariant every end in 0..to {
        is_route(routes.get(from * squares + end), shape, families, from, end)
      }

      routes.push(Route.new(sifter, named[from], named[to], edit families))
    }
  }

  Tables { shape, sieve: sifter, squares: u8(squares), routes, families }
}

inline fn Route.new(
  sifter: Sieve,
  from: Square,
  to: Square,
  edit families: Map<(u64, u64), u16>,
) -> Route {
  proved require tape.is_small(sifter.shape), sifter.shape.has(from), sifter.shape.has(to)
  proved require are_numbered(families)
  claim are_numbered(families) and families.get(family_key(sifter.shape, from, to)) == result.family
  claim every key, family in old families { families.get(key) == family }
  claim sieve.is_astray(sifter.shape, from, to)
    or result.way == bitboard.way_of(sifter.shape, from, to)

  south = sifter.travel(:south, from, to, :clear)
  north = sifter.travel(:north, from, to, :clear)
  family = families.get_or_insert((south, north), u16(2 * families.size))
  Route { way: if south == 0 { Way {} } else { Way.between(sifter.shape, from, to) }, family }
}

// A large board has no ways.
inline fn Tables.way(self, from: Square, to: Square) -> Way {
  claim if tape.is_small(@shape) and @shape.has(from) and @shape.has(to) {
    sieve.is_astray(@shape, from, to) or result == bitboard.way_of(@shape, from, to)
  }

  if @squares == 0 { return Way {} }
  (start, end) = (@shape.index(from), @shape.index(to))
  prove if @shape.has(from) and @shape.has(to) {
    is_route(@routes.get(start * @squares + end), @shape, @families, start, end)
  }

  @routes[start * @squares + end].way
}

// Numbers the things besides its family and its mark that a short move's verdict depends on.
inline fn circumstances(mover: u8, target: u8, path: Path) -> Int {
  Int(path) * 2048 + Int(mover) * 8 + Int(target >> 5)
}

// Fills in one ledger, a chunk of words at a time.
pub type Clerk {
  label_count: Int,

  // These are the labels that have come up, by circumstances and then by family and mark.
  known: Memo,

  replay: Replay,
  occupied: Occupancy = Occupancy.empty(),

  // These are by word of the chunk.
  routes: [u32; chunk_words] = [0; chunk_words],
  marks: [u8; chunk_words] = [0; chunk_words],
  labels: [u16; chunk_words] = [0; chunk_words],

  // These are by square. Having copies here leaves the inner loop its registers.
  square_keys: [u64; 256],
  lows: [u64; 256],
  highs: [u64; 256],
}
  claim @label_count <= max_labels
  claim every square in 0..max_small_squares {
    Bitboard { low: @lows[square], high: @highs[square] } == bitboard.lone(square)
  }

pub fn Clerk.new(tables: Tables, label_count: Int) -> Clerk {
  require label_count <= max_labels
  claim every ledger: Ledger { result.is_ready(tables, ledger) }

  var square_keys = [u64(0); 256], lows = square_keys, highs = square_keys
  for square in 0..max_small_squares {
    square_keys[square] = position.square_keys[square]
    Bitboard { low, high } = Bitboard {}.plus(square)
    (lows[square], highs[square]) = (low, high)
  }

  Clerk {
    label_count,
    known: Memo.new(2 * tables.families.size),
    replay: Replay.new(tables.shape),
    square_keys,
    lows,
    highs,
  }
}

// Sifts the stretch's next volume. After each chunk, `visit` gets the ledger, the chunk's first
// word and size, and the keys of its moves. Those of hopeless moves and of fillers mean nothing.
pub inline fn Clerk.sift(
  edit self,
  tables: Tables,
  volume: Volume,
  edit ledger: Ledger,
  visit: fn(edit Ledger, Size, Size, [u64; chunk_words]),
) {
  proved require volume.start.shape == tables.shape, @is_ready(tables, ledger)
  claim ledger.contents() == (old ledger).contents() + verdicts_in(volume)
  claim @is_ready(tables, ledger) and ledger.stretch == old ledger.stretch

  start = Position.of(volume.start)
  occupied = Occupancy.of(start)
  var cursor = Cursor.new()
  while cursor.word < volume.words.size {
    invariant @is_ready(tables, ledger)
      and @follows(volume, cursor)
      and ledger.stretch == old ledger.stretch
    invariant ledger.contents() == (old ledger).contents() + verdicts_in(volume)[..cursor.word]

    (first, size) = (ledger.done, min(chunk_words, volume.words.size - cursor.word))
    @sift_chunk(tables, volume, start, occupied, edit cursor, edit ledger)
    spec sifted = ledger
    visit(edit ledger, first, size, @replay.keys)
    prove ledger.says_the_same_as(sifted)
  }
}

// Sifts the moves that start in the next chunk. The last may end beyond it.
inline fn Clerk.sift_chunk(
  edit self,
  tables: Tables,
  volume: Volume,
  start: Position,
  occupied: Occupancy,
  edit cursor: Cursor,
  edit ledger: Ledger,
) {
  proved require volume.start.shape == tables.shape,
    start.shows(volume.start),
    occupied.shows(start)
  proved require @is_ready(tables, ledger), @follows(volume, cursor)
  claim @is_ready(tables, ledger)
    and @follows(volume, cursor)
    and ledger.stretch == old ledger.stretch
  claim old cursor.word <= cursor.word
    and ledger.contents()
      == (old ledger).contents() + verdicts_in(volume)[old cursor.word..cursor.word]

  first = cursor.word
  size = min(chunk_words, volume.words.size - first)
  @load(volume.words[first..], size, tables.squares)
  spec chunk = Chunk { volume, first, size }
  while cursor.word < first + size {
    invariant first <= cursor.word and @is_ready(tables, ledger) and @follows(volume, cursor)
    invariant @has_loaded(tables, chunk) and has_labels(@labels, ledger, chunk, cursor.word - first)

    if cursor.enter_game(volume) {
      @replay.position.restart(start)
      @occupied.restart(occupied, start.shape)
      prefetch_ahead(ledger.labels, ledger.done + cursor.word - first)
      proof volume.starts_afresh(cursor.game())
      prove @occupied.shows(start) and @replay.position.shows(volume.start)
      prove @occupied.shows(@replay.position)
    }

    end = min(cursor.game_end - first, size)
    var at = cursor.word - first
    if tables.squares > 0 {
      at = @sift_known(
        tables.routes,
        at,
        end,
        proof_only(Job { tables, ledger, chunk, game: cursor.game() }),
      )
    }

    cursor.word = if at == end {
      first + at
    } else {
      @sift_one(
        tables,
        volume.words,
        first,
        at,
        edit ledger,
        proof_only(chunk),
        proof_only(cursor.game()),
      )
    }
  }

  ledger.add(
    @labels[..size],
    cursor.word - first,
    proof_only(verdicts_in(volume)[first..cursor.word]),
  )
}

simd fn Clerk.load(edit self, words: [u16], size: Size, squares: u8) {
  require size <= chunk_words, size <= words.size
  claim every at in 0..size { @has_word(at, words[at], squares) }
  claim @replay.position == old @replay.position

  @replay.load(words, size)
  for at, word in words[..size] {
    route = u32(tape.from_of(word)) * squares + u32(tape.to_of(word))
    @routes[at] = if tape.is_short(word) { route } else { 0 }
    @marks[at] = u8(tape.is_marked(word))
  }
}

// Sifts the chunk's short moves for as long as their labels are known, and returns where it
// stopped.
simd fn Clerk.sift_known(
  edit self,
  routes: [Route],
  first: Size,
  end: Size,
  job: ProofOnly<Job>,
) -> Size {
  require first <= end <= chunk_words
  proved require routes == job.tables.routes, job.tables.squares > 0, job.has_room(end)
  proved require @is_ready(job.tables, job.ledger), @has_loaded(job.tables, job.chunk)
  proved require job.is_at(@replay.position, @labels, first), @occupied.shows(@replay.position)
  claim first <= result <= end and job.is_at(@replay.position, @labels, result)
  claim @occupied.shows(@replay.position)
  claim @is_ready(job.tables, job.ledger) and @has_loaded(job.tables, job.chunk)

  proof bitboard.small_occupancy(@occupied, @replay.position)
  var at = first, hash = @replay.position.hash, occupied = @occupied.small
  while at < end {
    invariant occupied.shows(@replay.position)

    (from, to, route) = (@replay.starts[at], @replay.ends[at], routes[@routes[at]])
    (mover, target) = (@replay.position.cells[from], @replay.position.cells[to])
    situation = circumstances(mover, target, route.way.path(occupied, @replay.position))
    spec word = job.chunk.volume.words[job.chunk.first + at]
    prove @has_word(at, word, job.tables.squares)
    proof memo_is_right(job, @known, @replay.position, occupied, @labels, at)
    label = @known.get(situation, Int(route.family) + @marks[at])
    if label == filler { break }
    spec (before, labeled) = (@replay.position, @labels)
    @labels[at] = label
    @replay.position.cells[to] = mover
    @replay.position.cells[from] = 0
    (from_key, to_key) = (@square_keys[from], @square_keys[to])
    @replay.keys[at] = turn_key(hash, from_key, to_key)
    hash = hash_after(hash, from_key, to_key, target)
    proof carries_a_bit(occupied, from, to)
    occupied = Bitboard {
      low: (occupied.low ^ @lows[from]) | @lows[to],
      high: (occupied.high ^ @highs[from]) | @highs[to],
    }

    proof takes_a_short_step(job, before, @replay.position, labeled, @labels, at)
    at += 1
  }

  @replay.position.hash = hash
  @occupied.small = occupied
  at
}

// Sifts any move, in the chunk that starts at `first`. Returns the word after it in the volume.
simd fn Clerk.sift_one(
  edit self,
  tables: Tables,
  words: [u16],
  first: Size,
  at: Size,
  edit ledger: Ledger,
  chunk: ProofOnly<Chunk>,
  game: ProofOnly<Int>,
) -> Size {
  spec job = Job { tables, ledger: old ledger, chunk, game }
  proved require words == chunk.volume.words, first == chunk.first, job.has_room(at + 1)
  proved require @is_ready(tables, ledger), @has_loaded(tables, chunk)
  proved require job.is_at(@replay.position, @labels, at), @occupied.shows(@replay.position)
  claim first + at < result
    and Job { ..job, ledger }.is_at(@replay.position, @labels, result - first)
  claim @occupied.shows(@replay.position)
    and @is_ready(tables, ledger)
    and @has_loaded(tables, chunk)
  claim ledger.contents() == (old ledger).contents() and ledger.stretch == old ledger.stretch

  word = words[first + at]
  spec plain = chunk.volume.board_at(game, first + at)
  proof chunk.volume.plays_on(game, first + at)
  proof verdict_is_plain(chunk.volume, game, first + at)
  proof if tape.is_short(word) {
    tape.short_word_is_whole(words, first + at, tables.shape)
    board.squares_are_numbered(tables.shape)
  }

  next = tape.read_move(words, first + at, tables.shape, edit @replay.move)
  (verdict, path) =
    tables.judge(@replay.position, @occupied, @replay.move, tape.is_short(word), proof_only(plain))
  label = ledger.label_for(ledger.done + at, verdict, @label_count)
  proof memo_stays_right(@known, tables, (old ledger).verdicts, ledger.verdicts)
  for later in at + 1..min(next - first, chunk_words) {
    invariant every k in 0..later {
      k == at or @labels[k] == if k < at { (old @labels)[k] } else { filler }
    }

    @labels[later] = filler
  }

  @labels[at] = label
  proof labels_one_more(old @labels, @labels, old ledger, ledger, chunk, at, next - first)
  if label != overflow and tape.is_short(word) and verdict.kind is not none {
    prove @has_word(at, word, tables.squares)
    situation = circumstances(
      @replay.position.at(@replay.move.from),
      @replay.position.at(@replay.move.to),
      path,
    )
    spec known = @known
    @known.put(situation, Int(tables.routes[@routes[at]].family) + @marks[at], label)
    proof memo_learns(known, @known, tables, ledger.verdicts, plain, word, path, label)
  }

  if verdict.fault is none { @replay.keys[at] = @replay.position.key_of(@replay.move) }
  if @replay.position.play(@replay.move) { @occupied.follow(@replay.position, @replay.move) }
  next
}

// Returns the move's path too, if it's short or has no fault.
inline fn Tables.judge(
  self,
  position: Position,
  occupied: Occupancy,
  move: Move,
  is_short: Bool,
  plain: ProofOnly<Board>,
) -> (Verdict, Path) {
  proved require position.shows(plain), occupied.shows(position), plain.shape == @shape
  proved require not is_short or @shape.has_squares_of(move)
  claim result.0 == verdict_on(plain, move)
  claim if is_short { is_path(result.1, plain, move) }

  proof cells_decode()
  mover = position.mover(move)
  fault = position.fault(move)
  path = if fault is none or is_short {
    occupied.path(position, move.from, move.to, @way(move.from, move.to))
  } else {
    Path.clear
  }

  profile = if fault is none { @sieve.profile_by(position, move, path) } else { hopeless }
  (Verdict { kind: if mover == 0 { none } else { kind_of(mover) }, profile, fault }, path)
}

// Labels all of the records.
pub fn ledgers(records: Records, label_count: Int = max_labels) -> List<Ledger> {
  claim are_true_to(result, records)

  tables = Tables.new(records.shape)
  stretches = records.stretches()
  all = parallel.map(stretches, stretch => sift_alone(records, stretch, tables, label_count))
  prove all.map(ledger => ledger.stretch) == stretches
  all
}

fn sift_alone(records: Records, stretch: Stretch, tables: Tables, label_count: Int) -> Ledger {
  require tables.shape == records.shape
  claim result.stretch == stretch and result.is_true_to(records)

  var ledger = Ledger.blank(stretch, []), clerk = Clerk.new(tables, label_count)
  for at, volume in records.volumes_in(stretch) {
    invariant ledger.contents() == verdicts_of(records.volumes_in(stretch)[..at])

    clerk.sift(tables, volume, edit ledger, (edit _ledger, _, _, _) => {})
  }

  ledger
}
