// Replays the records against a rule set, and lists the moves that it doesn't explain. Every list
// of errors that the program prints comes from here.
import ./board { Board, Fault, Kind, Move }
import ./records { Game }
import ./rule_set { RuleSet }

// Games and moves are counted from 0. There's no kind if there was no piece to move.
pub data Miss { game: Int, move: Int, kind: Kind?, fault: Fault? }

pub fn misses(rules: RuleSet, games: [Game]) -> List<Miss> {
  var found = List<Miss>()
  for index, game in games { found.append(misses_in(rules, game, index)) }
  found
}

fn misses_in(rules: RuleSet, game: Game, index: Int) -> List<Miss> {
  var found = List<Miss>(), position: Board = game.start
  for at, move in game.moves {
    if not rules.explains(position, move) {
      found.push(Miss {
        game: index,
        move: at,
        kind: position.at(move.from)?.kind,
        fault: position.fault(move),
      })
    }

    position.play(move)
  }

  found
}
