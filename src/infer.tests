import random { Rng }
import ./board { Board, Move, Shape }
import ./catalog { all_rules }
import ./helpers {
  board_of, chess, draughts, miscopied_records, packed, random_games, random_records, records_of,
  rule_of, tablut, turns_of, xiangqi,
}
import ./readings { error_price }
import ./records { Game }

// Returns the fewest errors that so many rules for each piece can leave, by trying them all.
fn plain_fewest_errors(turns: [(Board, Move)], rules_per_piece: Int) -> Int {
  var errors = turns.size
  for kind in 0..2 {
    own = turns.filter(((position, move)) => position.at(move.from)?.kind == u8(kind))
    var explained = Set.of([u64(0)])
    for rule in all_rules {
      var bits: u64 = 0
      for at, (position, move) in own { bits |= u64(rule.permits(position, move)) << at }
      explained.add(bits)
    }

    // A rule is no use if another explains all that it does.
    widest = explained.filter(bits => explained.all(other => other == bits or other & bits != bits))
    var unions = Set.of([u64(0)])
    for _ in 0..rules_per_piece {
      for earlier in unions.keys() {
        for bits in widest { unions.add(earlier | bits) }
      }
    }

    errors -= unions.map(bits => bits.count_ones()).max() else 0
  }

  errors
}

test "a rule set is found whenever there is one, and its errors are what it leaves out" (
  seed: u64,
) {
  set_time_limit(120s)
  var rng = random.new(seed)
  played = random_records(edit rng)
  rules_per_piece = rng.between(1, 2)
  expect_the_fewest_errors(played, rules_per_piece, rng.between(-1, 2))
}

test "the fewest errors are found with up to five rules a piece, on small and large boards" (
  seed: u64,
) {
  set_time_limit(120s)
  var rng = random.new(seed)
  (low, high) = [(6, 11), (12, 14)][rng.below(2)]
  shape = Shape { width: rng.between(low, high), height: rng.between(low, high) }
  played = random_games(edit rng, shape, 5)
  rules_per_piece = [3, 4, 4, 5][rng.below(4)]
  expect_the_fewest_errors(played, rules_per_piece, rng.between(-1, 0))
}

// It allows so many more errors than the fewest.
fn expect_the_fewest_errors(played: Records, rules_per_piece: Int, spare: Int) {
  turns = turns_of(played)
  fewest = plain_fewest_errors(turns, rules_per_piece)
  errors = max(fewest + spare, 0)
  found = propose(played, Allowance { errors, rules_per_piece })
  expect found.fewest_errors == fewest
  expect found.is_fit == (fewest <= errors)
  expect found.rules.by_kind.all(rules => rules.size <= rules_per_piece)
  expect found.misses.map(miss => played.games()[miss.game].moves[miss.move])
    == turns
      .filter(((position, move)) => not found.rules.explains(position, move))
      .map(turn => turn.1)
}

test "more records never need fewer errors" (seed: u64) {
  set_time_limit(120s)
  var rng = random.new(seed)
  longer = random_records(edit rng)
  var games = longer.games()
  for edit game in games { game.moves.truncate(rng.between(0, game.moves.size)) }
  shorter = packed(games)
  allowance = Allowance { errors: 0, rules_per_piece: rng.between(1, 3) }
  expect propose(shorter, allowance).fewest_errors <= propose(longer, allowance).fewest_errors
}

// Clean games of a piece that has two ways to move, which one wide rule would also explain.
fn compound_games(edit rng: Rng) -> Records {
  short = ["steps", "steps", "slides up to 2", "slides up to 3"][rng.below(4)]
  (long_way, short_way) =
    [("orthogonally", "diagonally"), ("diagonally", "orthogonally")][rng.below(2)]
  rules = ["slides {long_way}", "{short} {short_way}"].map(
    way => rule_of("{way}, moving or capturing by landing")
  )
  start = board_of("aaaaaaaa/aaaaaaaa/8/8/8/8/AAAAAAAA/AAAAAAAA")
  squares = start.shape.squares()
  games = List.filled_by(rng.between(10, 25), line => {
    var position = copy start, moves = List<Move>()
    for _ in 0..2000 {
      move = Move { from: squares[rng.below(squares.size)], to: squares[rng.below(squares.size)] }
      if not rule_set.any_permits(rules, position, move) { continue }
      position.play(move)
      moves.push(move)
    }

    Game { line, start: Frozen.of(start), moves }
  })

  packed(games)
}

test "with no limit on errors, a smaller limit on rules never gives a likelier reading" (
  seed: u64,
) {
  set_time_limit(120s)
  var rng = random.new(seed)
  played = compound_games(edit rng)
  totals = [1, 2, 3, 4].map(rules_per_piece => {
    found = propose(played, Allowance { errors: played.move_count, rules_per_piece })
    found.findings[0].reading.total(error_price)
  })

  expect totals.reversed().is_sorted()
}

test "the records twice, with twice the errors allowed, give the same rules" (seed: u64) {
  set_time_limit(120s)
  var rng = random.new(seed)
  (once, rules_per_piece) = (miscopied_records(edit rng), rng.between(1, 4))
  twice = packed(once.games() + once.games())
  unlimited = propose(once, Allowance { errors: once.move_count, rules_per_piece })
  (fewest, most) = (unlimited.fewest_errors, unlimited.misses.size)
  for errors in [0, fewest, rng.between(fewest, most), most] {
    expect propose(twice, Allowance { errors: 2 * errors, rules_per_piece }).rules
      == propose(once, Allowance { errors, rules_per_piece }).rules
  }
}

test "with no limit on errors, copies of one game make no reading more or less likely" (seed: u64) {
  set_time_limit(120s)
  var rng = random.new(seed)
  played = miscopied_records(edit rng)
  games = played.games()
  copied = packed(games + List.filled(rng.between(1, 20), games[rng.below(games.size)]))
  allowance = Allowance { errors: copied.move_count, rules_per_piece: rng.between(1, 3) }
  (before, after) = (propose(played, allowance).findings, propose(copied, allowance).findings)
  for at, usual in before {
    if usual.is_cut_short or after[at].is_cut_short { continue }

    // Readings that tie may differ by rounding.
    expect (after[at].reading.total(error_price) - usual.reading.total(error_price)).abs() < 1e-6
  }
}

fn rule_lines(text: Str, errors: Int) -> List<Text> {
  found = propose(records_of(text), Allowance { errors, rules_per_piece: 4 })
  var lines = List<Text>()
  for kind, rules in found.rules.by_kind {
    for rule in rules { lines.push(rule_set.rule_line(u8(kind), rule)) }
  }

  lines
}

test "the rules of chess are recovered" {
  expect rule_lines(chess, each(0, 10)) == [
    "B: slides diagonally, moving or capturing by landing",
    "K: steps in all eight directions, moving or capturing by landing",
    "N: leaps 1 by 2, moving or capturing by landing",
    "P: steps straight forward, never capturing",
    "P: slides exactly 2 straight forward, never capturing, from its rank 2",
    "P: steps diagonally forward, only capturing by landing",
    "Q: slides in all eight directions, moving or capturing by landing",
    "R: slides orthogonally, moving or capturing by landing",
  ]
}

test "the rules of xiangqi are recovered" {
  expect rule_lines(xiangqi, 0) == [
    "A: steps diagonally, moving or capturing by landing, within its palace",
    "C: slides orthogonally, never capturing",
    "C: hops any distance over one piece orthogonally, only capturing by landing",
    "E: slides exactly 2 diagonally, moving or capturing by landing, within its own half",
    "H: leaps unless blocked 1 by 2, moving or capturing by landing",
    "K: steps orthogonally, moving or capturing by landing, within its palace",
    "P: steps straight forward, moving or capturing by landing",
    "P: steps sideways, moving or capturing by landing, from the far half",
    "R: slides orthogonally, moving or capturing by landing",
  ]
}

test "the rules of tablut are recovered" {
  expect rule_lines(tablut, 0) == [
    "K: slides orthogonally, moving or capturing by flanking",
    "S: slides orthogonally, moving or capturing by flanking, not onto the center",
  ]
}

// One slip leaves a man on g5, which a king later steps onto. As written, that's a capture.
test "the rules of draughts are recovered, but for what a copying error makes plausible" {
  expect rule_lines(draughts, 20) == [
    "K: steps diagonally, moving or capturing by landing",
    "K: hops over a neighbor diagonally, only capturing by hopping",
    "M: steps diagonally forward, never capturing",
    "M: hops over a neighbor diagonally forward, only capturing by hopping",
  ]
}

test "an odd move is an error if one is allowed, and otherwise gets a rule" {
  text = chess + "game\na1-b3"
  expect rule_lines(text, 1) == rule_lines(chess, 0)
  expect rule_lines(text, 0).size == rule_lines(chess, 0).size + 1
}

test "copies of the same games don't make a narrower reading likelier" {
  expect rule_lines(chess.repeat(30), 0) == rule_lines(chess, 0)
}
