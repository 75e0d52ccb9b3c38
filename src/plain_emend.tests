// The plain version of emend, which tries every square and replays the whole game each time.
import ./audit
import ./board { Board, Move, Shape, Square }
import ./choice { Choice }
import ./correction { Correction }
import ./records { Game }
import ./rule_set { RuleSet }

fn distance(a: Square, b: Square) -> Int {
  (Int(a.file) - b.file).abs() + (Int(a.rank) - b.rank).abs()
}

// Lists the other moves that one change makes of this one, each once and with its size.
pub fn variants(shape: Shape, move: Move) -> List<(Move, Int)> {
  var all: List<(Move, Int)> = [(Move { ..move, is_marked_capture: false }, 1)]
  for square in shape.squares() {
    all.push((Move { ..move, from: square }, distance(move.from, square)))
    all.push((Move { ..move, to: square }, distance(move.to, square)))
    all.push((Move { ..move, taken: move.taken + [square] }, 1))
    for at, victim in move.taken {
      taken = move.taken[..at] + [square] + move.taken[at + 1..]
      all.push((Move { ..move, taken }, distance(victim, square)))
    }
  }

  for at in 0..move.taken.size {
    all.push_unique((Move { ..move, taken: move.taken[..at] + move.taken[at + 1..] }, 1))
  }

  all.filter(((other, _)) => other != move)
}

// Lists the places of the moves that the rules don't explain.
pub fn errors(rules: RuleSet, game: Game) -> List<Int> {
  audit.misses(rules, [game]).map(miss => miss.move)
}

pub fn with_move(take game: Game, at: Int, move: Move) -> Game {
  game.moves[at] = move
  game
}

// Lists the variants of a game's move that the rules permit where it's played.
pub fn permitted_variants(rules: RuleSet, game: Game, at: Int) -> List<(Move, Int)> {
  var position: Board = copy game.start
  for move in game.moves[..at] { position.play(move) }
  variants(position.shape, game.moves[at]).filter(((move, _)) => rules.explains(position, move))
}

// Returns a game's corrections in the order of their moves.
pub fn choices(rules: RuleSet, take game: Game, slips: Int) -> List<Choice> {
  var made = List<Choice>()
  for _ in 0..slips {
    var all = List<(Correction, List<Int>)>()
    for at in 0..game.moves.size {
      if made.any(choice => choice.made.at == at) { continue }
      for (move, size) in permitted_variants(rules, game, at) {
        all.push((Correction { at, move, size }, errors(rules, with_move(game, at, move))))
      }
    }

    all.sort_by(((one, left)) => (left.size, one.size, one.at, one.move.notation()))
    (best, fewest) = all.first() else break
    if fewest.size >= errors(rules, game).size { break }
    rivals = all.filter(((other, left)) => other != best and left == fewest)
    made.push(Choice { made: best, rival_count: rivals.size, first_rival: rivals.first()?.0 })
    game.moves[best.at] = best.move
  }

  made.sorted_by(choice => choice.made.at)
}
