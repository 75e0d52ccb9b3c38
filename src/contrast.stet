// Makes up positions that tell two readings of a piece apart.
//
// A move is only ever affected by a few squares: what it passes, lands on and captures. So a few
// thousand bare positions are enough to show every way in which two readings can differ.
import ./board { Board, Kind, Move, Piece, Shape, Side, Square }
import ./catalog { Rule }
import ./movement { Heading, Stride }
import ./position { Position, side_bit }
import ./rule_set { any_permits }
import ./sieve { Profile, Sieve, hopeless }

// A move by the south side, and the other pieces that are on the board.
pub data Scene { move: Move, others: List<(Square, Side)> }

// A position and a move to try in it.
pub data Diagram { position: Board, move: Move }

// Returns a diagram whose move one reading permits and the other forbids.
pub fn distinguish(diagrams: [Diagram], first: [Rule], second: [Rule]) -> Diagram? {
  claim if result is some(diagram) {
    any_permits(first, diagram.position, diagram.move)
      != any_permits(second, diagram.position, diagram.move)
  }

  claim if result is none {
    every diagram in diagrams {
      any_permits(first, diagram.position, diagram.move)
        == any_permits(second, diagram.position, diagram.move)
    }
  }

  for diagram in diagrams {
    if any_permits(first, diagram.position, diagram.move)
        != any_permits(second, diagram.position, diagram.move) {
      return diagram
    }
  }

  none
}

pub fn Scene.stage(self, shape: Shape, mover: Kind, bystander: Kind) -> Diagram {
  var position = Board.empty(shape)
  position.put(@move.from, Piece { kind: mover, side: :south })
  for (square, side) in @others { position.put(square, Piece { kind: bystander, side }) }
  Diagram { position, move: @move }
}

// Returns one scene for each profile that it finds, with the emptiest first.
pub fn scenes(shape: Shape) -> List<(Profile, Scene)> {
  sifter = Sieve.new(shape)
  var emptiest = Map<Profile, Scene>(), position = Position { shape }
  var scene = Scene { move: Move.blank(), others: [] }
  for move in distinct_moves(shape, sifter) {
    each_scene(shape, move, edit scene, staged => {
      profile = staged.profile(edit position, sifter)
      if emptiest.get(profile) is some(kept) and kept.others.size <= staged.others.size { return }
      if profile != hopeless { emptiest[profile] = staged }
    })
  }

  emptiest.map((profile, kept) => (profile, copy kept)).sorted_by(((_, kept)) => kept.others.size)
}

// The position has to be empty, and is left so.
fn Scene.profile(self, edit position: Position, sifter: Sieve) -> Profile {
  position.put(@move.from, side_bit(:south))
  for (square, side) in @others { position.put(square, side_bit(side)) }
  profile = sifter.profile(position, @move)
  position.put(@move.from, 0)
  for (square, _) in @others { position.put(square, 0) }
  profile
}

// Two moves are alike if they have the same profile on an empty board, and the same room around
// them for captures. Of those, this keeps the one that starts nearest to the middle.
fn distinct_moves(shape: Shape, sifter: Sieve) -> List<Move> {
  strides = sieve.strides(shape).sorted_by(stride => stride.distance())
  middle = Square { file: u8((shape.width - 1) / 2), rank: u8((shape.height - 1) / 2) }
  var seen = Set<u64>(), moves = List<Move>()
  for from in shape.squares().sorted_by(square => Stride.between(middle, square).distance()) {
    for stride in strides {
      to = shape.offset(from, stride.files, stride.ranks) else continue
      room = [
        stride.along(shape, from, -1) is not none,
        stride.along(shape, to, 1) is not none,
        to.file >= 2,
        to.file + 2 < shape.width,
        to.rank >= 2,
        to.rank + 2 < shape.height,
      ]

      var likeness = sifter.travel(:south, from, to, :clear)
      for has_room in room { likeness = likeness << 1 | u64(has_room) }
      if seen.add(likeness) { moves.push(Move { from, to }) }
    }
  }

  moves
}

// Combines each way to obstruct a move with each way to capture by it. Some of them are nonsense.
// `scene` is only scratch space.
inline fn each_scene(shape: Shape, move: Move, edit scene: Scene, visit: fn(Scene)) {
  (scene.move.from, scene.move.to) = (move.from, move.to)
  for blockers in obstructions(shape, move) {
    scene.move.taken.clear()
    scene.others.clear()
    for square in blockers { scene.others.push((square, :south)) }
    visit(scene)

    scene.move.is_marked_capture = true
    scene.others.push((move.to, :north))
    visit(scene)

    scene.move.is_marked_capture = false
    movement.each_exposed_square(shape, move.from, move.to, victim => {
      scene.move.taken.clear()
      scene.move.taken.push(victim)
      scene.others.clear()
      for square in blockers {
        if square != victim { scene.others.push((square, :south)) }
      }

      scene.others.push((victim, :north))
      visit(scene)
      if Stride.between(move.to, victim).along(shape, victim, 1) is some(partner)
          and partner != move.from {
        scene.others.push((partner, :south))
        visit(scene)
      }
    })
  }
}

// Returns a set of squares for each kind of path that the move can have.
fn obstructions(shape: Shape, move: Move) -> List<List<Square>> {
  stride = Stride.between(move.from, move.to)
  if stride.distance() == 1 { return [[]] }
  if not Heading.any_line.allows(:south, stride) {
    return [[], [stride.leg(shape, move.from) else panic("a leg is between two squares")]]
  }

  first = stride.along(shape, move.from, 1) else panic("a path is between two squares")
  last = stride.along(shape, move.to, -1) else panic("a path is between two squares")
  if first == last { [[], [first]] } else { [[], [first], [last], [first, last]] }
}
