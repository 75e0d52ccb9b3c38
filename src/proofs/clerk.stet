// Why each label that the clerk gives is right, even when it's remembered from another move.
part of ledger

// Routes

spec fn family_key(shape: Shape, from: Square, to: Square) -> (u64, u64) {
  (
    sieve.travel_of(shape, :south, from, to, :clear),
    sieve.travel_of(shape, :north, from, to, :clear),
  )
}

// Each family has an even number of its own, which leaves room for the mark.
spec fn are_numbered(families: Map<(u64, u64), u16>) -> Bool {
  every key, family in families {
    family % 2 == 0
      and family < 2 * families.size
      and every other_key, other in families { other != family or other_key == key }
  }
}

spec fn is_route(
  found: Route?,
  shape: Shape,
  families: Map<(u64, u64), u16>,
  from: Int,
  to: Int,
) -> Bool {
  route = found else return false
  if not (0 <= from < shape.width * shape.height and 0 <= to < shape.width * shape.height) {
    return false
  }

  (start, end) = (shape.square(from), shape.square(to))
  families.get(family_key(shape, start, end)) == route.family
    and (sieve.is_astray(shape, start, end) or route.way == bitboard.way_of(shape, start, end))
}

spec fn route_of(word: u16, squares: u8) -> Int {
  if tape.is_short(word) { tape.from_of(word) * squares + tape.to_of(word) } else { 0 }
}

spec fn Tables.route_for(self, word: u16) -> Route {
  @routes.get(route_of(word, @squares)) else Route {}
}

spec fn Tables.column_of(self, word: u16) -> Int {
  @route_for(word).family + Int(tape.is_marked(word))
}

proof fn word_has_a_route(tables: Tables, word: u16) {
  require tables.squares > 0, not tape.is_short(word) or tape.is_short_move(word, tables.shape)
  claim 0 <= route_of(word, tables.squares) < tables.routes.size
  claim 0 <= tables.column_of(word) < 2 * tables.families.size
    and tables.route_for(word).family % 2 == 0
  claim if tape.is_short(word) {
    is_route(
      tables.route_for(word),
      tables.shape,
      tables.families,
      tape.from_of(word),
      tape.to_of(word),
    )
  }

  (from, to) = if tape.is_short(word) { (tape.from_of(word), tape.to_of(word)) } else { (0, 0) }
  prove is_route(
    tables.routes.get(from * tables.squares + to),
    tables.shape,
    tables.families,
    from,
    to,
  )
}

// The memo

// All that a short move's verdict depends on.
spec data Case { word: u16, mover: Piece, target: Piece?, path: Path }

spec fn Case.row(self) -> Int { circumstances(cell_for(@mover), cell_for(@target), @path) }

spec fn Case.verdict(self, shape: Shape) -> Verdict {
  opaque

  kind = @mover.kind
  if @target?.side == @mover.side {
    return Verdict { kind, profile: hopeless, fault: :on_friend }
  }

  if @target is none and tape.is_marked(@word) {
    return Verdict { kind, profile: hopeless, fault: :no_victim }
  }

  move = tape.short_move(@word, shape)
  travel = sieve.travel_of(shape, @mover.side, move.from, move.to, @path)
  captures = if @target is none { sieve.quiet_captures } else { sieve.landing_captures }
  Verdict { kind, profile: sieve.profile_with(travel, captures), fault: none }
}

// Any path will do for a move that no heading allows.
spec fn is_path(path: Path, plain: Board, move: Move) -> Bool {
  sieve.is_astray(plain.shape, move.from, move.to)
    or path == bitboard.path_of(plain, move.from, move.to)
}

proof fn case_decides(plain: Board, case: Case) {
  spec move = tape.short_move(case.word, plain.shape)

  require tape.is_short_move(case.word, plain.shape), is_path(case.path, plain, move)
  require plain.at(move.from) == case.mover, plain.at(move.to) == case.target

  claim case.verdict(plain.shape) == verdict_on(plain, move)

  sieve.astray_is_hopeless(plain.shape, move.from, move.to)
}

proof fn one_slot_has_one_verdict(tables: Tables, case: Case, other: Case) {
  require tape.is_short_move(case.word, tables.shape), tape.is_short_move(other.word, tables.shape)
  require case.row() == other.row(), tables.column_of(case.word) == tables.column_of(other.word)
  claim case.verdict(tables.shape) == other.verdict(tables.shape)

  word_has_a_route(tables, case.word)
  word_has_a_route(tables, other.word)
  (a, b) = (tape.short_move(case.word, tables.shape), tape.short_move(other.word, tables.shape))
  prove case.mover == other.mover
    and case.path == other.path
    and case.target?.side == other.target?.side
  prove tables.route_for(case.word).family == tables.route_for(other.word).family
  prove family_key(tables.shape, a.from, a.to) == family_key(tables.shape, b.from, b.to)
  sieve.travels_stay_alike(tables.shape, case.mover.side, a.from, a.to, b.from, b.to, case.path)
}

spec fn knows(known: Memo, tables: Tables, verdicts: [Verdict], case: Case) -> Bool {
  label = known.at(case.row(), tables.column_of(case.word))
  not tape.is_short_move(case.word, tables.shape)
    or label == filler
    or (label < max_labels and verdict_in(verdicts, label) == case.verdict(tables.shape))
}

// Each label is right for every case that would look it up, and a move with no piece has none.
spec fn is_right(known: Memo, tables: Tables, verdicts: [Verdict]) -> Bool {
  opaque

  known.width == 2 * tables.families.size
    and (every case: Case { knows(known, tables, verdicts, case) })
    and every row in 0..memo.row_count {
      every column in 0..known.width { row % 2048 >= 8 or known.at(row, column) == filler }
    }
}

proof fn memo_stays_right(known: Memo, tables: Tables, verdicts: [Verdict], more: [Verdict]) {
  require is_right(known, tables, verdicts), verdicts.is_prefix_of(more)
  claim is_right(known, tables, more) and known.width == 2 * tables.families.size
}

proof fn memo_learns(
  known: Memo,
  after: Memo,
  tables: Tables,
  verdicts: [Verdict],
  plain: Board,
  word: u16,
  path: Path,
  label: u16,
) {
  spec move = tape.short_move(word, tables.shape)
  spec row = circumstances(cell_for(plain.at(move.from)), cell_for(plain.at(move.to)), path)

  require is_right(known, tables, verdicts), plain.shape == tables.shape
  require tape.is_short_move(word, tables.shape),
    is_path(path, plain, move),
    plain.at(move.from) is not none
  require label < max_labels, verdict_in(verdicts, label) == verdict_on(plain, move)
  require after.is_put(known, row, tables.column_of(word), label)

  claim is_right(after, tables, verdicts)

  if plain.at(move.from) is some(mover) {
    learned = Case { word, mover, target: plain.at(move.to), path }
    case_decides(plain, learned)
    prove every case: Case { knows(after, tables, verdicts, case) } by {
      if tape.is_short_move(case.word, tables.shape) {
        if case.row() == row and tables.column_of(case.word) == tables.column_of(word) {
          one_slot_has_one_verdict(tables, case, learned)
        }
      }
    }

    prove row % 2048 >= 8
  }
}

// The clerk

// Some of a volume's words in a row.
spec data Chunk { volume: Volume, first: Int, size: Int }

// A game in a chunk, and what it's sifted with.
spec data Job { tables: Tables, ledger: Ledger, chunk: Chunk, game: Int }

pub spec fn Clerk.is_ready(self, tables: Tables, ledger: Ledger) -> Bool {
  @replay.position.is_for(tables.shape) and is_right(@known, tables, ledger.verdicts)
}

spec fn Clerk.follows(self, volume: Volume, cursor: Cursor) -> Bool {
  cursor.is_in(volume)
    and (cursor.game() < 0
      or (@replay.position.shows(volume.board_at(cursor.game(), cursor.word))
        and @occupied.shows(@replay.position)))
}

spec fn Clerk.has_word(self, at: Int, word: u16, squares: u8) -> Bool {
  @replay.has_word(at, word)
    and @routes[at] == route_of(word, squares)
    and @marks[at] == Int(tape.is_marked(word))
}

spec fn Clerk.has_loaded(self, tables: Tables, chunk: Chunk) -> Bool {
  0 <= chunk.first
    and 0 <= chunk.size <= chunk_words
    and chunk.first + chunk.size <= chunk.volume.words.size
    and every at in 0..chunk.size {
      @has_word(at, chunk.volume.words[chunk.first + at], tables.squares)
    }
}

// Says whether so many of the chunk's words have the right labels. Any beyond it need fillers.
spec fn has_labels(labels: [u16; chunk_words], ledger: Ledger, chunk: Chunk, count: Int) -> Bool {
  every at in 0..count {
    label = if at < min(chunk.size, chunk_words) { labels[at] } else { filler }
    ledger.reads(ledger.done + at, label, verdict_at(chunk.volume, chunk.first + at))
  }
}

// Says whether so many words are both in the chunk and in the game.
spec fn Job.has_room(self, count: Int) -> Bool {
  @chunk.volume.start.shape == @tables.shape
    and 0 <= @chunk.first
    and count <= @chunk.size <= chunk_words
    and @chunk.volume.is_in(@game, @chunk.first + count)
}

// Says whether the game has been sifted as far as this word of the chunk.
spec fn Job.is_at(self, position: Position, labels: [u16; chunk_words], at: Int) -> Bool {
  @chunk.volume.is_in(@game, @chunk.first + at)
    and tape.is_cut(@chunk.volume.words, @chunk.first + at)
    and position.shape == @tables.shape
    and position.shows(@chunk.volume.board_at(@game, @chunk.first + at))
    and has_labels(labels, @ledger, @chunk, at)
}

proof fn labels_one_more(
  labels: [u16; chunk_words],
  more: [u16; chunk_words],
  ledger: Ledger,
  later: Ledger,
  chunk: Chunk,
  at: Int,
  end: Int,
) {
  require 0 <= chunk.first,
    0 <= at < chunk.size <= chunk_words,
    chunk.first + at < chunk.volume.words.size
  require has_labels(labels, ledger, chunk, at), later.goes_on_from(ledger, ledger.done + at)
  require chunk.first + end == tape.end_of_move(chunk.volume.words, chunk.first + at)
  require later.reads(later.done + at, more[at], verdict_at(chunk.volume, chunk.first + at))
  require every k in 0..min(end, chunk_words) {
    k == at or more[k] == if k < at { labels[k] } else { filler }
  }

  claim has_labels(more, later, chunk, end)

  prove every k in at + 1..end { verdict_at(chunk.volume, chunk.first + k) is none }
}

proof fn memo_is_right(
  job: Job,
  known: Memo,
  position: Position,
  occupied: Bitboard,
  labels: [u16; chunk_words],
  at: Int,
) {
  require 0 <= at, job.has_room(at + 1), job.is_at(position, labels, at), occupied.shows(position)
  require job.tables.squares > 0, is_right(known, job.tables, job.ledger.verdicts)

  spec word = job.chunk.volume.words[job.chunk.first + at]
  spec mover = position.cells[if tape.is_short(word) { tape.from_of(word) } else { nowhere }]
  spec path = job.tables.route_for(word).way.path_in(occupied, position)
  spec label = known.at(
    circumstances(mover, position.cells[tape.to_of(word)], path),
    job.tables.column_of(word),
  )
  claim 0 <= job.tables.column_of(word) < known.width
  claim if label != filler {
    tape.is_short_move(word, job.tables.shape)
      and mover != 0
      and job.ledger.reads(
        job.ledger.done + at,
        label,
        verdict_at(job.chunk.volume, job.chunk.first + at),
      )
  }

  (volume, shape) = (job.chunk.volume, job.tables.shape)
  plain = volume.board_at(job.game, job.chunk.first + at)
  word_has_a_route(job.tables, word)
  if mover != 0 {
    tape.short_word_is_whole(volume.words, job.chunk.first + at, shape)
    move = tape.short_move(word, shape)
    prove position.at(move.from) == mover
      and position.at(move.to) == position.cells[tape.to_of(word)]
    prove mover == cell_for(plain.at(move.from))
      and position.at(move.to) == cell_for(plain.at(move.to))
    if plain.at(move.from) is some(piece) {
      case = Case { word, mover: piece, target: plain.at(move.to), path }
      bitboard.way_gives_path(plain, position, occupied, move.from, move.to)
      case_decides(plain, case)
      verdict_is_plain(volume, job.game, job.chunk.first + at)
      prove knows(known, job.tables, job.ledger.verdicts, case)
    }
  }
}

proof fn carries_a_bit(occupied: Bitboard, from: Int, to: Int) {
  require 0 <= from < 128, 0 <= to < 128, occupied.has(from)

  spec after = Bitboard {
    low: (occupied.low ^ bitboard.lone(from).low) | bitboard.lone(to).low,
    high: (occupied.high ^ bitboard.lone(from).high) | bitboard.lone(to).high,
  }

  claim every square in 0..128 {
    after.has(square) == (square == to or (square != from and occupied.has(square)))
  }
}

proof fn takes_a_short_step(
  job: Job,
  position: Position,
  after: Position,
  labels: [u16; chunk_words],
  more: [u16; chunk_words],
  at: Int,
) {
  require 0 <= at, job.has_room(at + 1), job.is_at(position, labels, at)

  spec word = job.chunk.volume.words[job.chunk.first + at]

  require tape.is_short_move(word, job.tables.shape), position.cells[tape.from_of(word)] != 0
  require after.shape == position.shape
  require every k in 0..256 {
    after.cells[k]
      == if k == tape.from_of(word) {
        0
      } else if k == tape.to_of(word) {
        position.cells[tape.from_of(word)]
      } else {
        position.cells[k]
      }
  }

  require every k in 0..at { more[k] == labels[k] }
  require job.ledger.reads(
    job.ledger.done + at,
    more[at],
    verdict_at(job.chunk.volume, job.chunk.first + at),
  )

  claim job.is_at(after, more, at + 1)

  (volume, shape) = (job.chunk.volume, job.tables.shape)
  volume.plays_on(job.game, job.chunk.first + at)
  plays_a_short_move(volume.board_at(job.game, job.chunk.first + at), position, after, word)
}

proof fn plays_a_short_move(plain: Board, position: Position, after: Position, word: u16) {
  require position.shows(plain), after.shape == position.shape
  require tape.is_short_move(word, plain.shape), position.cells[tape.from_of(word)] != 0
  require every k in 0..256 {
    after.cells[k]
      == if k == tape.from_of(word) {
        0
      } else if k == tape.to_of(word) {
        position.cells[tape.from_of(word)]
      } else {
        position.cells[k]
      }
  }

  claim after.shows(board.after_move(plain, tape.short_move(word, plain.shape)))
}
