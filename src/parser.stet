// Reads the text of game records. The lexer packs the plain moves, and the other words are read
// here one by one.
part proofs/parser

import ./board { Board, Move, Shape }
import ./lexer { Batch, is_mid_word }
import ./notation
import ./quote { Quote }
import ./records { Cue, GameStart, Records, Volume, cues_for, script_in }
import ./tape

pub table Reason | message: Str {
  bad_setup      | "expected a rectangle of up to 26 by 26, as in `setup k2/.p./2K`"
  other_shape    | "this board isn't the same size as the first one"
  no_setup       | "expected a `setup` line before the first game"
  no_game        | "expected a `game` line between a setup and its moves"
  move_in_title  | "expected a title with no moves in it (put them on the next line, or after a #)"
  bad_move       | "expected a move, such as e2-e4, e4xd5, c3-e5xd4 or a7-a8=Q"
  move_in_remark | "expected a remark with no moves in it (put them before the result, or after a #)"
  after_result   | "expected a `game` line after a result"
  setup_in_prose | "expected `setup` to start its own line"
}

pub data BadLine { line: Int, reason: Reason, word: Quote }
pub data NoRecords {}

const word_ends = ascii_set(" \t\n\r\u{c}#")
pub const line_ends = ascii_set("\n\r")
const byte_order_mark = "\u{feff}"

// The plain definition of the games and moves in a whole file, which follow any byte-order mark.
pub spec fn written_in_file(text: [u8]) -> [Cue] {
  written(if text.starts_with([0xef, 0xbb, 0xbf]) { text[3..] } else { text }, 0)
}

// The plain definition of the games and moves that are written in a text, from here on.
spec fn written(text: [u8], at: Int) -> [Cue] {
  opaque

  decreases text.size - at

  if not (0 <= at < text.size) { return [] }
  if not lexer.starts_word(text, at) { return written(text, at + 1) }
  cues_at(text, at) + written(text, max(after_word(text, at), at + 1))
}

// Any other word is a setup, a comment, a move's number, a result or prose, or else is refused.
spec fn cues_at(text: [u8], at: Int) -> [Cue] {
  if is_keyword(text, at, "game") { return [Cue.game] }
  if notation.move_at(text, at) is some(found) and found.end == end_of_word(text, at) {
    [Cue.move(found.move)]
  } else {
    []
  }
}

// Only a setup and a comment take the rest of their line, so a move in a title or a remark is
// written too.
spec fn after_word(text: [u8], at: Int) -> Int {
  end = end_of_word(text, at)
  takes_line = is_keyword(text, at, "setup") or text.get(end) == '#'
  if takes_line and 0 <= end <= text.size {
    end + text[end..].find_in_or_end(line_ends)
  } else {
    end
  }
}

// A result is neither a move nor a game, so it's never among those that are judged.
pub proof fn result_is_no_move(text: [u8], at: Int) {
  require 0 <= at <= text.size

  spec word = text[at..end_of_word(text, at)]
  claim if word == "1-0" or word == "0-1" or word == "1/2-1/2" or word == "*" {
    cues_at(text, at) == []
  }
}

spec fn end_of_word(text: [u8], at: Int) -> Int {
  if 0 <= at <= text.size { at + text[at..].find_in_or_end(word_ends) } else { at }
}

spec fn is_keyword(text: [u8], at: Int, keyword: [u8]) -> Bool {
  0 <= at <= text.size and text[at..end_of_word(text, at)] == keyword and is_first_on_line(text, at)
}

spec fn is_first_on_line(text: [u8], at: Int) -> Bool {
  decreases at

  not (0 < at <= text.size)
    or line_ends.has(text[at - 1])
    or (text[at - 1].is_space() and is_first_on_line(text, at - 1))
}

// What a word of the records is. Any word that's none of the others has to be a move.
table Role    | takes_line: Bool {
  game        | true
  setup       | true
  comment     | true
  result      | true
  move_number | false
  move        | false
}

// A word and its role. A comment's word is empty, and stands at its #.
data Token { role: Role, start: Size, end: Size } where start <= end

// Reads the word that starts here. Everything that looks at the records' words goes by this, but
// for the shortcuts that take a plain move at once.
inline fn token_at(text: [u8], start: Size) -> Token {
  end = start + text[start..].find_in_or_end(word_ends)
  word = text[start..end]
  role: Role = if is_move_number(word) {
    :move_number
  } else if word.is_empty() {
    :comment
  } else if word == "game" and starts_line(text, start) {
    :game
  } else if word == "setup" and starts_line(text, start) {
    :setup
  } else if is_result(word) {
    :result
  } else {
    :move
  }

  Token { role, start, end }
}

// Passes over any spaces first.
inline fn next_token(text: [u8], at: Size) -> Token? {
  token_at(text, at + try text[at..].find_where(byte => not byte.is_space()))
}

inline fn Token.word(self, text: [u8]) -> [u8] { text[@start..@end] }

// Returns where to look for the next token, after one that has been read this far.
inline fn Role.go_on_from(self, text: [u8], end: Size) -> Size {
  if @takes_line or text.get(end) == '#' { end_of_line(text, end) } else { end }
}

inline fn starts_line(text: [u8], at: Size) -> Bool {
  claim result == is_first_on_line(text, at)

  for byte in reverse text[..at] {
    if line_ends.has(byte) { break }
    if not byte.is_space() { return false }
  }

  true
}

inline fn end_of_line(text: [u8], at: Size) -> Size {
  if text.get(at) == '\n' { at } else { at + text[at..].find_in_or_end(line_ends) }
}

inline fn is_result(word: [u8]) -> Bool {
  word == "1-0" or word == "0-1" or word == "1/2-1/2" or word == "*"
}

inline fn is_move_number(word: [u8]) -> Bool {
  word.strip_suffix(".") is some(number) and number.parse_digits(10) is not none
}

// Takes the text a piece at a time, so that it's never all in memory.
pub type Parser {
  volume_words: Size,  // A volume ends with the game that takes it to this size.
  pub readonly is_at_file_start: Bool = true,
  setup: Frozen<Board>? = none,
  volumes: List<Volume> = [],
  first_own_volume: Size? = none,  // It's the first that comes after a setup in this text.

  // These are the volume that's being filled. There's no game to add moves to if it's empty.
  game_starts: List<GameStart> = [],
  words: List<u16> = [],
  has_result: Bool = false,  // There's been one since the last `game` or `setup` line.

  // So many lines have ended before this offset in the latest piece.
  lines: Int = 0,
  counted: Size = 0,

  move: Move = Move.blank(),
}
  claim records.divide(@game_starts, @words)
  claim if @setup is some(start) {
    tape.is_sound(@words, start.shape)
  } else {
    @game_starts.is_empty()
  }

// All of the games and moves that it has read.
pub spec fn Parser.script(self) -> [Cue] {
  script_in(@volumes)
    + if @setup is some(start) {
      records.packed_script(@game_starts, @words, start.shape)
    } else {
      []
    }
}

pub fn Parser.new(volume_words: Size = 60_000) -> Parser {
  claim result.script() == [] and result.is_at_file_start

  Parser { volume_words }
}

// Starts at a `game` line in the middle of a text. `join` fills in the setup that came before.
pub fn Parser.resume(shape: Shape) -> Parser {
  claim result.script() == [] and not result.is_at_file_start

  Parser { ..Parser.new(), is_at_file_start: false, setup: Frozen.of(Board.empty(shape)) }
}

// The text has to end with a line feed, unless it's the last piece.
pub fn Parser.add_lines(edit self, text: [u8]) {
  // Unless it refuses the text, it adds just the games and moves that are written there, in order.
  claim if succeeds {
    @script()
      == (old self).script()
        + if old @is_at_file_start { written_in_file(text) } else { written(text, 0) }
  }

  // Only a file's first bytes are taken for a byte-order mark.
  claim if succeeds {
    @is_at_file_start == (old @is_at_file_start and text.is_empty())
  }

  has_mark = @is_at_file_start and text.starts_with(byte_order_mark)
  @add_words(if has_mark { text[byte_order_mark.size..] } else { text })
  if not text.is_empty() { @is_at_file_start = false }
}

simd fn Parser.add_words(edit self, text: [u8]) {
  claim if succeeds { @script() == (old self).script() + written(text, 0) }

  @counted = 0
  var batch = Batch.new(), at: Size = 0
  while at + lexer.margin <= text.size {
    invariant @script() + written(text, at) == (old self).script() + written(text, 0)

    stop = batch.scan(text, at, @setup?.shape)
    at = @add_batch(text, batch, at, stop)
  }

  while at < text.size {
    invariant @script() + written(text, at) == (old self).script() + written(text, 0)

    at = if text[at].is_space() or is_mid_word(text, at) { at + 1 } else { @add_word(text, at) }
  }

  _ = @line_at(text, text.size)
}

inline fn Parser.is_in_game(self) -> Bool { not @game_starts.is_empty() and not @has_result }

// Adds the words from `first` up to `stop`, and returns where to go on from.
inline fn Parser.add_batch(edit self, text: [u8], batch: Batch, first: Size, stop: Size) -> Size {
  proved require first <= stop,
    batch.has_words_of(text, first, stop, @setup?.shape),
    batch.suits(@setup?.shape)
  claim if succeeds {
    @script() + written(text, result) == (old self).script() + written(text, first)
  }

  var word: Size = 0, at = stop
  proof skips_to(text, first, first, place_of(batch, first, 0, stop))
  loop {
    invariant batch.suits(@setup?.shape) and batch.has_words_of(text, first, stop, @setup?.shape)
    invariant word <= batch.count and (at == stop or word == batch.count)
    invariant @script() + written(text, place_of(batch, first, word, at))
      == (old self).script() + written(text, first)

    if @is_in_game() {
      moves = batch.moves_from(word)
      proof if @setup is some(start) and word < batch.count {
        short_moves_are_written(text, batch, first, stop, start.shape, word, moves)
      }

      @add_short_moves(moves)
      word += moves.size
    }

    if word == batch.count { return at }
    end = @add_word(text, first + batch.start_of(word))
    at = max(at, end)
    word += 1
    while word < batch.count and first + batch.start_of(word) < end { word += 1 }

    proof goes_on_at(text, batch, first, stop, @setup?.shape, word, end)
  }
}

inline fn Parser.add_short_moves(edit self, moves: [u16]) {
  proved require @game_starts.size > 0
  proved require @setup is some(start)
    and every word in moves { tape.is_short_move(word, start.shape) }

  claim @setup is some(start)
    and @script()
      == (old self).script() + cues_for(moves.map(word => tape.short_move(word, start.shape)))

  @words.extend(moves)
  proof if @setup is some(start) {
    tape.adds_short_moves(old @words, moves, start.shape)
    records.script_goes_on(
      @game_starts,
      old @words,
      @words,
      start.shape,
      moves.map(word => tape.short_move(word, start.shape)),
    )
  }
}

// What one parser made of its share of a text. Its lines are counted from its own start.
pub type Part {
  volumes: List<Volume> = [],
  inheriting: Size = 0,  // So many volumes start from an earlier part's setup.
  last_setup: Frozen<Board>? = none,
  lines: Int = 0,
  refusal: BadLine? = none,
}

pub fn Part.refused(take bad: BadLine) -> Part { Part { refusal: bad } }

pub spec fn Part.script(self) -> [Cue] { script_in(@volumes) }

pub fn Parser.finish(take self) -> Part {
  claim result.script() == (old self).script()

  @end_volume()
  Part {
    inheriting: @first_own_volume else @volumes.size,
    last_setup: if @first_own_volume is none { none } else { @setup },
    lines: @lines,
    volumes: take @volumes,
  }
}

pub fn join(take parts: List<Part>, stretch_count: Int) -> Records {
  claim if succeeds {
    script_in(result.volumes) == (old parts).flat_map(part => part.script())
  }

  var volumes = List<Volume>(), setup: Frozen<Board>? = none, lines = 0
  for part in take parts {
    if part.refusal is some(bad) { fail BadLine { ..bad, line: lines + bad.line } }
    spec (earlier, own) = (volumes, part.volumes)
    for at, volume in take part.volumes {
      invariant script_in(volumes) == script_in(earlier) + script_in(own[..at])

      var placed = volume
      if at < part.inheriting {
        placed.start_from(setup else panic("the first part has a setup"))
      }

      placed.shift_lines(lines)
      volumes.push(placed)
    }

    setup = part.last_setup else setup
    lines += part.lines
  }

  if volumes.all(volume => volume.words.is_empty()) { fail NoRecords {} }
  Records.new(volumes[0].start.shape, volumes, stretch_count)
}

// Returns the board's shape, if these lines are a sound beginning that has a setup.
pub fn opening_shape(lines: [u8]) -> Shape? {
  var parser = Parser.new()
  parser.add_lines(lines) catch _ { return none }
  parser.setup?.shape
}

// Returns where a game starts. The first line is passed over, since it may be cut off.
pub fn find_game(lines: [u8]) -> Size? {
  var at = try lines.find('\n')
  loop {
    token = try next_token(lines, at)
    if token.role is :game { return token.start }
    at = end_of_line(lines, token.end)
  }
}

// Where a word starts and ends in a text.
pub data Site { start: Size, end: Size } where start <= end

// Finds each move of some games, in a file that has been accepted. The games are counted from 0,
// and have to be in order. A byte-order mark is passed over with the first line, which is never a
// game's.
pub fn find_moves(text: [u8], games: [Int]) -> List<List<Site>> {
  var found = List<List<Site>>(), game = -1, is_wanted = false, at: Size = 0
  while next_token(text, at) is some(token) {
    if token.role is :game {
      game += 1
      is_wanted = games.get(found.size) == game
      if is_wanted { found.push([]) }
    } else if is_wanted and token.role is :move {
      found[found.size - 1].push(Site { start: token.start, end: token.end })
    }

    // Only a line's first word can start a game.
    at = if is_wanted {
      token.role.go_on_from(text, token.end)
    } else {
      end_of_line(text, token.end)
    }
  }

  found
}

// Reads the word that starts here, and returns where to go on from.
inline fn Parser.add_word(edit self, text: [u8], at: Size) -> Size {
  proved require lexer.starts_word(text, at)
  claim if succeeds {
    at < result and @script() + written(text, result) == (old self).script() + written(text, at)
  }

  claim if old @setup is some(earlier) { @setup?.shape == earlier.shape }

  if notation.read_move(text, at, edit @move) is some(end)
      and text.get(end) is some(next)
      and next.is_space()
      and @is_in_game() {
    @add_move()
    proof move_is_written(text, at)
    return end
  }

  @add_other_word(text, at)
}

inline fn Parser.add_move(edit self) {
  proved require @game_starts.size > 0
  claim @script() == (old self).script() + [Cue.move(@move)]

  shape = @setup?.shape else panic("a game has a setup")
  tape.push_move(edit @words, shape, @move)
  proof records.script_goes_on(@game_starts, old @words, @words, shape, [@move])
}

fn Parser.add_other_word(edit self, text: [u8], at: Size) -> Size {
  proved require lexer.starts_word(text, at)
  claim if succeeds {
    at < result and @script() + written(text, result) == (old self).script() + written(text, at)
  }

  claim if old @setup is some(earlier) { @setup?.shape == earlier.shape }

  token = token_at(text, at)
  proof word_ends_there(text, at)
  var end = token.end
  match token.role {
    :game => end = @read_game_line(text, token)
    :setup => @read_setup_line(text, token)
    :comment => {}
    :result => end = @read_result(text, token)
    :move_number => @refuse_outside_game(text, token)
    :move => @read_move(text, token)
  }

  token.role.go_on_from(text, end)
}

// Returns where the title ends.
inline fn Parser.read_game_line(edit self, text: [u8], keyword: Token) -> Size {
  proved require keyword.is_word_of(text)

  if @setup is none {
    fail @refusal(text, keyword.start, :no_setup, keyword.word(text))
  }

  line = @line_at(text, keyword.start)
  @add_game(line)
  title_end = @skip_prose(text, keyword.end, :move_in_title)
  proof if text.get(keyword.end) != '#' { prose_is_skipped(text, keyword.end, title_end) }
  title_end
}

fn Parser.read_setup_line(edit self, text: [u8], keyword: Token) {
  squares = text[keyword.end..end_of_line(text, keyword.end)].cut('#').0.trim()
  start = notation.parse_board(squares) else fail @refusal(text, keyword.start, :bad_setup, squares)
  if @setup is some(earlier) and earlier.shape != start.shape {
    fail @refusal(text, keyword.start, :other_shape, squares)
  }

  @end_volume()
  @first_own_volume = @first_own_volume else @volumes.size
  @setup = Frozen.of(start)
  @has_result = false
}

// Returns where the remark ends.
inline fn Parser.read_result(edit self, text: [u8], token: Token) -> Size {
  proved require token.is_word_of(text)

  @refuse_outside_game(text, token)
  @has_result = true
  remark_end = @skip_prose(text, token.end, :move_in_remark)
  proof if text.get(token.end) != '#' { prose_is_skipped(text, token.end, remark_end) }
  remark_end
}

inline fn Parser.read_move(edit self, text: [u8], token: Token) {
  @refuse_outside_game(text, token)
  if notation.read_move(text, token.start, edit @move) != token.end {
    fail @refusal(text, token.start, :bad_move, token.word(text))
  }

  @add_move()
}

inline fn Parser.refuse_outside_game(edit self, text: [u8], token: Token) {
  if @is_in_game() { return }
  reason: Reason = if @has_result {
    :after_result
  } else if @setup is none {
    :no_setup
  } else {
    :no_game
  }

  fail @refusal(text, token.start, reason, token.word(text))
}

// *Prose* is a title or a result's remark, up to a comment or the line's end. It's refused if it
// has a setup or a move in it, and otherwise this returns where it ends.
fn Parser.skip_prose(edit self, text: [u8], start: Size, if_move: Reason) -> Size {
  proved require 0 < start <= text.size, not text[start - 1].is_space()
  claim if succeeds { is_sound_prose(text, start, result) }

  (end, move) = prose_before_move(text, start, edit @move)

  // The first problem in the file is the one to report, and any setup here comes before the move.
  if find_setup(text[start..end]) is some(word) {
    fail @refusal(text, start, :setup_in_prose, word)
  }

  if move is some(site) {
    fail @refusal(text, site.start, if_move, text[site.start..site.end])
  }

  end
}

// Goes as far as the prose's end or its first move, and returns where it stopped and any such move.
inline fn prose_before_move(text: [u8], start: Size, edit scratch: Move) -> (Size, Site?) {
  proved require 0 < start <= text.size, not text[start - 1].is_space()
  claim if result.1 is none { is_sound_prose(text, start, result.0) }

  var at = start
  loop {
    invariant start <= at <= text.size and has_no_move(text, start, at)

    gap = lexer.skip_prose(text, at)
    proof prose_has_no_move(text, at, gap)
    if gap == text.size or lexer.ends_prose(text[gap]) { return (gap, none) }
    first = gap + 1
    at = first + text[first..].find_in_or_end(word_ends)
    if notation.read_move(text, first, edit scratch) == at {
      return (gap, Site { start: first, end: at })
    }
  }
}

// Returns the first word that ends in `setup` and is followed by a position. If a file doesn't end
// its last line, the next file's `setup` is joined to its last word. Any word of letters is a
// position of one rank, so it takes two ranks to tell a setup from prose.
fn find_setup(prose: [u8]) -> [u8]? {
  if not prose.has('/') { return none }
  var last = prose[..0]
  for word in prose.words() {
    if last.ends_with("setup")
        and notation.parse_board(word) is some(position)
        and position.shape.height >= 2 {
      return last
    }

    last = word
  }

  none
}

inline fn Parser.add_game(edit self, line: Int) {
  proved require @setup is not none
  claim @script() == (old self).script() + [Cue.game]

  @has_result = false
  if @words.size >= @volume_words { @end_volume() }
  spec earlier = @game_starts
  @game_starts.push(GameStart { line, first_word: @words.size })
  prove @game_starts[..earlier.size] == earlier
}

fn Parser.end_volume(edit self) {
  claim @game_starts.is_empty() and @script() == (old self).script()

  if @game_starts.is_empty() { return }
  start = @setup else panic("a game has a setup")

  // The copies have no spare room.
  @volumes.push(Volume.new(start, @game_starts, @words))
  @game_starts.clear()
  @words.clear()
}

// The offsets have to be asked for in order.
fn Parser.line_at(edit self, text: [u8], at: Size) -> Int {
  @lines += lexer.count_lines(text[@counted..at])
  @counted = at
  @lines + 1
}

fn Parser.refusal(edit self, text: [u8], at: Size, reason: Reason, word: [u8]) -> BadLine {
  BadLine { line: @line_at(text, at), reason, word: quote.of(word) }
}
