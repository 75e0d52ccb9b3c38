import random
import ./catalog { all_rules }
import ./helpers { random_board, random_move, rule_of }

fn diagrams_on(shape: Shape) -> List<Diagram> {
  scenes(shape).map(((_, scene)) => scene.stage(shape, 0, 1))
}

// Shows how two readings of A differ on a 5 by 5 board. Each has its rules joined by " + ".
fn difference(first: Str, second: Str) -> Text? {
  diagram = try distinguish(
    diagrams_on(Shape { width: 5, height: 5 }),
    first.split_text(" + ").map(text => rule_of(text)),
    second.split_text(" + ").map(text => rule_of(text)),
  )

  "{diagram.position.rows().join("/")} {diagram.move.notation()}"
}

test "a distinguishing position has no more pieces than it needs" {
  expect difference(
    "steps straight forward, never capturing",
    "slides straight forward, never capturing",
  ) == "...../...../..A../...../..... c3-c5"
  expect difference(
    "leaps 2 forward and 1 aside, never capturing",
    "leaps unless blocked 2 forward and 1 aside, never capturing",
  ) == "...../..B../..A../...../..... c3-d5"
  expect difference(
    "steps straight forward, never capturing",
    "steps straight forward, moving or capturing by withdrawal",
  ) == "...../...../..A../..b../..... c3-c4xc2"
}

test "readings that only differ in their words aren't distinguished" {
  expect difference(
    "steps in all eight directions, never capturing",
    "steps orthogonally, never capturing + steps diagonally, never capturing",
  ) is none
  expect difference("slides sideways, never capturing", "slides up to 4 sideways, never capturing")
    is none
}

// Say that one reading permits a move by some rule, and another forbids it. They also differ on any
// scene that this rule permits, if no rule permits that scene without permitting the move too.
test "if any position distinguishes two readings, one is found" (seed: u64) {
  set_time_limit(120s)
  var rng = random.new(seed)
  shape = Shape { width: rng.between(1, 7), height: rng.between(1, 7) }
  sifter = Sieve.new(shape)
  staged = scenes(shape).map(((_, scene)) => {
    diagram = scene.stage(shape, 0, 1)
    sifter.profile(Position.of(diagram.position), diagram.move)
  })

  expect staged == scenes(shape).map(((profile, _)) => profile)
  for _ in 0..30 {
    position = random_board(edit rng, shape)
    move = random_move(edit rng, position)
    rule = rng.choice(all_rules.filter(rule => rule.permits(position, move))) else continue
    real = sifter.profile(Position.of(position), move)
    expect staged.any(profile => profile.includes(Profile.of_rule(rule)) and real.includes(profile))
  }
}

// This is the plain version, which makes each scene afresh.
fn plain_scenes_of(shape: Shape, move: Move) -> List<Scene> {
  var found = List<Scene>()
  for blockers in obstructions(shape, move) {
    others = blockers.map(square => (square, Side.south))
    found.push(Scene { move, others })
    found.push(Scene {
      move: Move { ..move, is_marked_capture: true },
      others: copy others + [(move.to, :north)],
    })

    movement.each_exposed_square(shape, move.from, move.to, victim => {
      capture = Scene {
        move: Move { ..move, taken: [victim] },
        others: others.filter(other => other.0 != victim) + [(victim, :north)],
      }

      found.push(capture)
      if Stride.between(move.to, victim).along(shape, victim, 1) is some(partner)
          and partner != move.from {
        found.push(Scene { ..capture, others: copy capture.others + [(partner, :south)] })
      }
    })
  }

  found
}

test "a move's scenes are the plain version's" {
  shape = Shape { width: 5, height: 4 }
  var scratch = Scene { move: Move.blank(), others: [] }
  for move in distinct_moves(shape, Sieve.new(shape)) {
    var found = List<Scene>()
    each_scene(shape, move, edit scratch, scene => found.push(scene))
    expect found == plain_scenes_of(shape, move)
  }
}
