// Replays the records against a rule set, and lists the moves that it doesn't explain. This is the
// plain definition of the lists that misses.stet makes.
part proofs/audit

import ./board { Board, Fault, Kind, Move }
import ./records { Game }
import ./rule_set { RuleSet }

// Games and moves are counted from 0. There's no kind if there was no piece to move.
pub data Miss { game: Int, move: Int, kind: Kind?, fault: Fault? }

pub fn misses(rules: RuleSet, games: [Game]) -> List<Miss> {
  // Each move is either explained or listed.
  claim every index, game in games {
    every at in 0..game.moves.size {
      is_explained(rules, game, at) or any miss in result { miss.game == index and miss.move == at }
    }
  }

  // Nothing else is listed, and nothing is listed twice.
  claim every miss in result { is_real(miss, rules, games) }
  claim is_in_order(result)
  claim are_misses(result, unexplained(rules, turns_of(games)))

  var found = List<Miss>()
  for index, game in games { found.append(misses_in(rules, game, index)) }

  found
}

// A recorded move, in the position that a plain replay reaches. It's counted as a Miss is.
pub spec data Turn { game: Int, move: Int, position: Board, played: Move }

pub spec fn turns_of(games: [Game]) -> [Turn] {
  last = games.last() else return []
  turns_of(games[..games.size - 1]) + turns_in(games.size - 1, last.start, last.moves)
}

pub spec fn turns_in(game: Int, start: Board, moves: [Move]) -> [Turn] {
  played = moves.last() else return []
  earlier = moves[..moves.size - 1]
  turns_in(game, start, earlier)
    + [Turn { game, move: earlier.size, position: replayed(start, earlier), played }]
}

pub spec fn unexplained(rules: RuleSet, turns: [Turn]) -> [Turn] {
  turns.filter(turn => not rules.explains(turn.position, turn.played))
}

pub spec fn are_misses(found: [Miss], turns: [Turn]) -> Bool {
  found.size == turns.size and every at, turn in turns {
    found[at].game == turn.game
      and found[at].move == turn.move
      and found[at].kind == turn.position.at(turn.played.from)?.kind
      and found[at].fault == turn.position.fault_in(turn.played)
  }
}

fn misses_in(rules: RuleSet, game: Game, index: Int) -> List<Miss> {
  claim every at in 0..game.moves.size {
    is_explained(rules, game, at) or any miss in result { miss.move == at }
  }

  claim every miss in result {
    miss.game == index
      and 0 <= miss.move < game.moves.size
      and not is_explained(rules, game, miss.move)
  }

  claim is_in_order(result)
  claim are_misses(result, unexplained(rules, turns_in(index, game.start, game.moves)))

  var found = List<Miss>(), position: Board = game.start
  for at, move in game.moves {
    invariant are_misses(found, unexplained(rules, turns_in(index, game.start, game.moves[..at])))
    invariant position == replayed(game.start, game.moves[..at])

    if not rules.explains(position, move) {
      found.push(Miss {
        game: index,
        move: at,
        kind: position.at(move.from)?.kind,
        fault: position.fault(move),
      })
    }

    position.play(move)
  }

  found
}

// With no errors allowed, adding games or moves never revives a rejected rule set.
pub proof fn rejection_is_final(rules: RuleSet, games: [Game], more: [Game]) {
  require are_among(games, more)
  claim if misses(rules, games).size > 0 { misses(rules, more).size > 0 }
}

// This is the same, in terms of turns.
pub proof fn errors_stay(rules: RuleSet, games: [Game], more: [Game]) {
  require are_among(games, more)
  claim if unexplained(rules, turns_of(games)).size > 0 {
    unexplained(rules, turns_of(more)).size > 0
  }

  has_an_error(rules, games)
  has_an_error(rules, more)
}

// Says whether each game is among some others, perhaps with more moves at its end.
pub spec fn are_among(games: [Game], more: [Game]) -> Bool {
  every game in games {
    any longer in more { goes_on_from(longer, game) }
  }
}

spec fn goes_on_from(longer: Game, game: Game) -> Bool {
  longer.start == game.start
    and game.moves.size <= longer.moves.size
    and longer.moves[..game.moves.size] == game.moves
}

spec fn is_explained(rules: RuleSet, game: Game, at: Int) -> Bool {
  0 <= at < game.moves.size
    and rules.explains(replayed(game.start, game.moves[..at]), game.moves[at])
}

spec fn is_real(miss: Miss, rules: RuleSet, games: [Game]) -> Bool {
  0 <= miss.game < games.size
    and 0 <= miss.move < games[miss.game].moves.size
    and not is_explained(rules, games[miss.game], miss.move)
}

spec fn is_in_order(found: [Miss]) -> Bool {
  every i in 1..found.size {
    found[i - 1].game < found[i].game
      or (found[i - 1].game == found[i].game and found[i - 1].move < found[i].move)
  }
}

pub spec fn replayed(start: Board, moves: [Move]) -> Board {
  last = moves.last() else return start
  board.after_move(replayed(start, moves[..moves.size - 1]), last)
}
