// Plays packed moves a chunk at a time, and gives each turn its key.
import ./board { Move, Shape }
import ./position { Position, hash_after, nowhere, square_keys, turn_key }
import ./records { Volume }
import ./tape

// What's made of this many words stays in the nearest cache.
pub const chunk_words = 1024

pub data Replay {
  position: Position,
  move: Move = Move.blank(),  // This is only scratch space.

  // These are by word of the chunk. A key means nothing unless it's of a move that has no fault.
  starts: [u8; chunk_words] = [0; chunk_words],
  ends: [u8; chunk_words] = [0; chunk_words],
  keys: [u64; chunk_words] = [0; chunk_words],
}

pub fn Replay.new(shape: Shape) -> Replay { Replay { position: Position { shape } } }

pub spec fn Replay.has_word(self, at: Int, word: u16) -> Bool {
  0 <= at < chunk_words
    and @starts[at] == (if tape.is_short(word) { tape.from_of(word) } else { nowhere })
    and @ends[at] == tape.to_of(word)
}

// Begins a chunk, which has so many of these words. One that isn't short starts from nowhere, so a
// loop that stops at a move with no piece stops there too.
pub simd fn Replay.load(edit self, words: [u16], size: Size) {
  require size <= chunk_words, size <= words.size
  claim every at in 0..size { @has_word(at, words[at]) }

  for at, word in words[..size] {
    @starts[at] = if tape.is_short(word) { u8(tape.from_of(word)) } else { nowhere }
    @ends[at] = u8(tape.to_of(word))
  }
}

// Plays the moves that start in this range of the chunk, and returns where the next one starts,
// which may be past the chunk. `words` begins with the chunk's.
pub inline fn Replay.play(edit self, words: [u16], first: Size, end: Size) -> Size {
  var at = first
  while at < end {
    if tape.is_small(@position.shape) { at = @play_short(at, end) }
    if at < end { at = @play_any(words, at) }
  }

  at
}

// Stops at a move that isn't short, or has no piece.
simd fn Replay.play_short(edit self, first: Size, end: Size) -> Size {
  require first <= end <= chunk_words

  var hash = @position.hash, at = first
  while at < end {
    (from, to) = (@starts[at], @ends[at])
    mover = @position.cells[from]
    if mover == 0 { break }
    @keys[at] = turn_key(hash, square_keys[from], square_keys[to])
    hash = hash_after(hash, square_keys[from], square_keys[to], @position.cells[to])
    @position.cells[to] = mover
    @position.cells[from] = 0
    at += 1
  }

  @position.hash = hash
  at
}

fn Replay.play_any(edit self, words: [u16], at: Size) -> Size {
  next = tape.read_move(words, at, @position.shape, edit @move)
  key = if @position.shape.has_squares_of(@move) { @position.key_of(@move) } else { 0 }
  @keys[at] = key

  // Its other words get keys that are no likelier to come up twice than its own.
  for word in at + 1..min(next, chunk_words) { @keys[word] = @keys[word - 1].rotate_left(7) }
  @position.play(@move)
  next
}

// A replay's progress through a volume.
pub type Cursor { pub word: Size = 0, games_begun: Size = 0, pub readonly game_end: Size = 0 }

pub fn Cursor.new() -> Cursor { Cursor {} }

pub spec fn Cursor.game(self) -> Int { @games_begun - 1 }

// Says whether it's between two moves of its game, or hasn't begun.
pub spec fn Cursor.is_in(self, volume: Volume) -> Bool {
  tape.is_cut(volume.words, @word)
    and if @games_begun == 0 {
      @word == 0 and @game_end == 0
    } else {
      volume.is_in(@game(), @word) and @game_end == volume.end_of(@game())
    }
}

// Goes on to the game that has the next word, and says whether that's a new one.
pub inline fn Cursor.enter_game(edit self, volume: Volume) -> Bool {
  claim @word == old @word and (result or self == old self)
  claim if (old self).is_in(volume) and @word < volume.words.size {
    @is_in(volume)
      and @word < @game_end
      and (not result or @word == volume.game_starts[@game()].first_word)
  }

  if @word < @game_end { return false }
  while @word == @game_end {
    @game_end = volume.end_of(@games_begun)
    @games_begun += 1
  }

  prefetch_ahead(volume.words, @word)
  true
}

// Fetches about a game's worth of the next chunk. Doing that for each game spreads out the waits.
pub inline fn prefetch_ahead(words: [u16], at: Size) {
  for line in 0..4 { words.prefetch(at + chunk_words + 32 * line) }
}
