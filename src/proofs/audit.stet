// Why a rule set has an error among the turns just if it has one in some game.
part of audit

proof fn has_an_error(rules: RuleSet, games: [Game]) {
  decreases games.size
  claim (unexplained(rules, turns_of(games)).size > 0) == any game in games {
    any at in 0..game.moves.size { not is_explained(rules, game, at) }
  }

  if games.last() is some(last) {
    has_an_error(rules, games[..games.size - 1])
    game_has_an_error(rules, last, games.size - 1, last.moves.size)
  }
}

proof fn game_has_an_error(rules: RuleSet, game: Game, index: Int, count: Int) {
  require 0 <= count <= game.moves.size
  decreases count
  claim (unexplained(rules, turns_in(index, game.start, game.moves[..count])).size > 0)
    == any at in 0..count { not is_explained(rules, game, at) }

  if count > 0 { game_has_an_error(rules, game, index, count - 1) }
}
