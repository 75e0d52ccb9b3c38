// Chooses the corrections for one game.
import ./board { Shape }
import ./correction { Correction, Vicinity }
import ./records { Game }
import ./rule_set { RuleSet }
import ./trial { Course, Referee, Trial }

// A correction that's made. Its rivals would have left the same moves as errors.
pub data Choice { made: Correction, rival_count: Int, first_rival: Correction? }

// What all of the games share.
pub type Corrector { referee: Referee, vicinity: Vicinity }

pub fn Corrector.new(rules: RuleSet, shape: Shape) -> Corrector {
  Corrector { referee: Referee.new(rules, shape), vicinity: Vicinity.new(shape) }
}

// Makes up to so many corrections, one after another, and returns them in the order of their moves.
pub fn Corrector.correct(self, take game: Game, slips: Int) -> List<Choice> {
  claim result.size <= max(slips, 0)

  // No move is corrected twice.
  claim every at: Int { result.count(choice => choice.made.at == at) <= 1 }

  var choices = List<Choice>(), is_corrected = List.filled(game.moves.size, false)
  while choices.size < slips {
    invariant every at: Int {
      choices.count(choice => choice.made.at == at) <= Int(is_corrected.get(at) == true)
    }

    choice = @choose(Course.new(@referee, game.start, game.moves, is_corrected)) else break
    game.moves[choice.made.at] = choice.made.move
    is_corrected[choice.made.at] = true
    choices.push(choice)
  }

  choices.sort_by(choice => choice.made.at)
  choices
}

// Two corrections leave the same errors just if they flip the same moves.
data Contender { correction: Correction, flipped: List<Size> }

// Returns none if no correction helps.
fn Corrector.choose(self, course: Course) -> Choice? {
  claim if result is some(choice) { course.is_corrected.get(choice.made.at) == false }

  var contenders = @contenders(course)
  contenders.sort_by(contender => contender.correction.rank())
  best = try contenders.first()
  rivals = contenders[1..].filter(other => other.flipped == best.flipped)
  Choice {
    made: best.correction,
    rival_count: rivals.size,
    first_rival: rivals.first()?.correction,
  }
}

// Lists the corrections that leave the fewest errors, if that's fewer than the game has.
fn Corrector.contenders(self, course: Course) -> List<Contender> {
  claim every one in result { course.is_corrected.get(one.correction.at) == false }

  var found = List<Contender>(), fewest = course.error_count() - 1
  var attempt = Trial.new(course.positions[0].shape)

  // A slip is most often at the first error or just before it, and once that's been found, most
  // other trials stop early. So the search goes back from there, and then on from there.
  first_error = course.errors_before.partition_point(count => count == 0) - 1
  for step in 0..course.moves.size {
    at = if step <= first_error { first_error - step } else { step }
    if course.errors_before[at] > fewest { break }
    if course.is_corrected[at] { continue }
    @vicinity.each_variant(course.moves[at], (move, size) => {
      if not @referee.permits(course.positions[at], move) { return }
      errors = attempt.count_errors(@referee, course, at, move, fewest) else return
      if errors < fewest { found.clear() }
      fewest = errors
      found.push(Contender { correction: Correction { at, move, size }, flipped: attempt.flipped })
    })
  }

  found
}
