// The ways in which one miscopied move may be put right.
import ./board { Move, Shape, Square, max_side }
import ./movement { Stride }
import ./sieve

// Puts a new move in the place of one of a game's, which are counted from 0.
pub data Correction { at: Size, move: Move, size: Int }

// Of the corrections that leave equally few errors, the one with the lowest rank is made.
pub fn Correction.rank(self) -> (Int, Int, Text) { (@size, @at, @move.notation()) }

// The squares that are worth trying on one shape of board. Whatever the rules are, a move's start
// and its victims are each one of the catalog's strides from where it lands.
pub type Vicinity { shape: Shape, by_square: List<List<Square>> }

pub fn Vicinity.new(shape: Shape) -> Vicinity {
  strides = sieve.strides(shape)
  by_square = shape.squares().map(square => {
    strides.filter_map(stride => shape.offset(square, stride.files, stride.ranks))
  })

  Vicinity { shape, by_square }
}

inline fn Vicinity.around(self, square: Square) -> [Square] {
  if @shape.has(square) { @by_square[@shape.index(square)] } else { [] }
}

// Visits each new move that one correction could make of this one, with the size of the change. It
// visits none twice, and leaves out some that no rule could permit.
pub inline fn Vicinity.each_variant(self, written: Move, visit: fn(Move, Int)) {
  // No move has victims on more squares than one line has, so dropping one wouldn't be enough.
  if written.taken.size > max_side { return }

  var move = copy written
  each_other(@around(written.to), written.from, (square, size) => {
    move.from = square
    visit(move, size)
  })

  move.from = written.from
  each_other(@around(written.from), written.to, (square, size) => {
    move.to = square
    visit(move, size)
  })

  move.to = written.to
  for at, victim in written.taken {
    each_other(@around(written.to), victim, (square, size) => {
      move.taken[at] = square
      visit(move, size)
    })

    // Dropping either of two like victims in a row gives the same move.
    _ = move.taken.remove(at)
    if written.taken.get(at + 1) != victim { visit(move, 1) }
    move.taken.insert(at, victim)
  }

  for square in @around(written.to) {
    move.taken.push(square)
    visit(move, 1)
    _ = move.taken.pop()
  }

  if written.is_marked_capture {
    move.is_marked_capture = false
    visit(move, 1)
  }
}

inline fn each_other(squares: [Square], written: Square, visit: fn(Square, Int)) {
  for square in squares {
    gap = Stride.between(written, square)
    if square != written { visit(square, gap.files.abs() + gap.ranks.abs()) }
  }
}
