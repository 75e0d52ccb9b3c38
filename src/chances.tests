import random
import ./board { Board, Move, Piece }
import ./catalog { Rule, all_rules }
import ./helpers { random_board }
import ./sieve { hopeless }

fn counted(plain: Board, mover: Piece) -> Map<Profile, Int> {
  chart = Chart.new(plain.shape, Sieve.new(plain.shape))
  var chances = Chances.new(), totals = Map<Profile, Int>()
  chances.add_turn(chart, Position.of(plain), position.cell_of(mover))
  chances.add_to(chart, edit totals)
  totals
}

// Tries every move that takes one piece at most.
fn plain_chances(position: Board, mover: Piece, rule: Rule) -> Int {
  squares = position.shape.squares()
  var total = 0
  for from in squares.filter(square => position.at(square) == mover) {
    for to in squares {
      total += Int(rule.permits(position, Move { from, to }))
      total += squares.count(victim => rule.permits(position, Move { from, to, taken: [victim] }))
    }
  }

  total
}

test "a turn's chances are the moves that each rule permits" (seed: u32, side: board.Side) {
  var rng = random.new(seed)
  shape = Shape { width: rng.between(1, 6), height: rng.between(1, 6) }
  (plain, mover) = (random_board(edit rng, shape), Piece { kind: 0, side })
  chances = counted(plain, mover)
  for rule in rng.sample(all_rules, 40) {
    permitted = chances.map((profile, count) => if profile.has_any([rule]) { count } else { 0 })
    expect permitted.sum() == plain_chances(plain, mover, rule)
  }
}

// This is the plain version, which puts each move through the sieve.
fn sieved(plain: Board, mover: Piece) -> Map<Profile, Int> {
  (shape, sifter, position) = (plain.shape, Sieve.new(plain.shape), Position.of(plain))
  var chances = Map<Profile, Int>()
  for from in shape.squares().filter(square => plain.at(square) == mover) {
    for stride in sieve.strides(shape) {
      to = shape.offset(from, stride.files, stride.ranks) else continue
      chances.increment(sifter.profile(position, Move { from, to }))
      movement.each_exposed_square(shape, from, to, victim => {
        chances.increment(sifter.profile(position, Move { from, to, taken: [victim] }))
      })
    }
  }

  chances.retain((profile, _) => profile != hopeless)
  chances
}

test "each profile has as many chances as the plain version counts" (
  shape: Shape,
  seed: u32,
  side: board.Side,
) {
  set_time_limit(120s)
  var rng = random.new(seed)
  (plain, mover) = (random_board(edit rng, shape), Piece { kind: 0, side })
  expect counted(plain, mover) == sieved(plain, mover)
}

test "the chances are the plain version's on a board that's thick with flanks and hops" (
  seed: u32,
  side: board.Side,
) {
  var rng = random.new(seed)
  shape = Shape { width: 7, height: 6 }
  (plain, mover) = (random_board(edit rng, shape), Piece { kind: 0, side })
  expect counted(plain, mover) == sieved(plain, mover)
}
