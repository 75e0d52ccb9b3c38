// Why both kinds of bitboard find the path that the plain definition does.
part of bitboard

pub spec fn lone(square: Int) -> Bitboard {
  if 0 <= square < 64 { return Bitboard { low: u64(1) << square } }
  if 64 <= square < 128 { Bitboard { high: u64(1) << (square - 64) } } else { Bitboard {} }
}

spec fn Bitboard.count(self) -> Int { @low.count_ones() + @high.count_ones() }

spec fn way_before(shape: Shape, from: Square, to: Square, steps: Int) -> Way {
  if steps <= 1 or steps > max_side { return Way {} }
  way = way_before(shape, from, to, steps - 1)
  Way {
    earlier: way.earlier.with_square(way.last),
    last: number_of(shape, Stride.between(from, to).along(shape, from, steps - 1)),
  }
}

spec fn Bitboard.with_square(self, square: Int) -> Bitboard {
  Bitboard { low: @low | lone(square).low, high: @high | lone(square).high }
}

spec fn number_of(shape: Shape, square: Square?) -> u8 {
  if square is some(found) and 0 <= shape.index(found) < 128 {
    u8(shape.index(found))
  } else {
    nowhere
  }
}

// On a small board, a move's way gives its path.
pub proof fn way_gives_path(
  plain: Board,
  position: Position,
  occupied: Bitboard,
  from: Square,
  to: Square,
) {
  require is_small(plain.shape), position.shows(plain), occupied.shows(position)
  require plain.shape.has(from), plain.shape.has(to)
  claim way_of(plain.shape, from, to).path_in(occupied, position) == path_of(plain, from, to)

  board.squares_are_numbered(plain.shape)
  if Stride.between(from, to).is_line() {
    way_counts_blockers(plain, position, occupied, from, to, Stride.between(from, to).distance())
  }
}

proof fn way_counts_blockers(
  plain: Board,
  position: Position,
  occupied: Bitboard,
  from: Square,
  to: Square,
  steps: Int,
) {
  require is_small(plain.shape), position.shows(plain), occupied.shows(position)
  require plain.shape.has(from), plain.shape.has(to), Stride.between(from, to).is_line()
  require 0 <= steps <= Stride.between(from, to).distance()
  decreases steps

  spec way = way_before(plain.shape, from, to, steps)
  claim way.earlier.common(occupied).count() == blockers(plain, from, to, steps - 1)
  claim (position.cells[way.last] != 0) == is_blocked(plain, from, to, steps - 1)
  claim way.last == nowhere
    or (way.last < plain.shape.width * plain.shape.height
      and Stride.between(from, plain.shape.square(way.last)).distance() == steps - 1)
  claim every index in 0..plain.shape.width * plain.shape.height {
    if way.earlier.has(index) {
      Stride.between(from, plain.shape.square(index)).distance() < steps - 1
    }
  }

  if steps > 1 {
    way_counts_blockers(plain, position, occupied, from, to, steps - 1)
    before = way_before(plain.shape, from, to, steps - 1)
    counts_one_more(before.earlier, occupied, before.last)
    board.squares_are_numbered(plain.shape)
    movement.line_is_on_board(plain.shape, from, to, steps - 1)
  }
}

proof fn counts_one_more(some_squares: Bitboard, occupied: Bitboard, square: Int) {
  require not some_squares.has(square)
  claim some_squares.with_square(square).common(occupied).count()
    == some_squares.common(occupied).count() + Int(occupied.has(square))
  claim every other in 0..128 {
    some_squares.with_square(square).has(other) == (other == square or some_squares.has(other))
  }

  if 0 <= square < 64 { counts_one_more_bit(some_squares.low, occupied.low, square) }
  if 64 <= square < 128 {
    counts_one_more_bit(some_squares.high, occupied.high, square - 64)
  }
}

proof fn counts_one_more_bit(word: u64, mask: u64, at: Int) {
  require 0 <= at < 64, (word >> at) & 1 == 0
  claim ((word | u64(1) << at) & mask).count_ones()
    == (word & mask).count_ones() + Int((mask >> at) & 1 == 1)
}

pub proof fn small_occupancy(occupied: Occupancy, position: Position) {
  require is_small(position.shape)
  claim occupied.shows(position) == occupied.small.shows(position)

  if occupied.shows(position) {
    prove every index in 0..position.shape.width * position.shape.height {
      occupied.marks(
        position.shape,
        position.shape.square(index),
        position.at(position.shape.square(index)) != 0,
      )
    }
  }
}

spec fn Rotated.marks(self, square: Square, is_set: Bool) -> Bool {
  has_bit(@ranks[square.rank], square.file) == is_set
    and has_bit(@files[square.file], square.rank) == is_set
    and has_bit(@rising[rising_index(square)], square.file) == is_set
    and has_bit(@falling[square.file + square.rank], square.file) == is_set
}

spec fn Rotated.shows(self, plain: Board) -> Bool {
  every square: Square {
    if plain.shape.has(square) { @marks(square, plain.at(square) is not none) }
  }
}

spec fn Rotated.line(self, from: Square, to: Square) -> (u32, Coordinate, Coordinate) {
  if from.file == to.file { return (@files[from.file], from.rank, to.rank) }
  if from.rank == to.rank { return (@ranks[from.rank], from.file, to.file) }
  if rising_index(from) == rising_index(to) {
    return (@rising[rising_index(from)], from.file, to.file)
  }

  (@falling[from.file + from.rank], from.file, to.file)
}

spec fn Rotated.path_in_line(self, from: Square, to: Square) -> Path {
  (line, start, end) = @line(from, to)
  path_of_bits(line, start, end)
}

spec fn path_of_bits(line: u32, from: Int, to: Int) -> Path {
  opaque
  (low, high) = if from < to { (from + 1, to - 1) } else { (to + 2, from) }
  has_one = any i in low..high { has_bit(line, i) }
  has_two = any j in low..high {
    has_bit(line, j) and any i in low..j { has_bit(line, i) }
  }

  path_with(
    Int(has_one) + Int(has_two),
    (from - to).abs() > 1 and has_bit(line, if from < to { to - 1 } else { to + 1 }),
  )
}

proof fn line_gives_path(rotated: Rotated, plain: Board, from: Square, to: Square) {
  require rotated.shows(plain), plain.shape.has(from), plain.shape.has(to), from != to
  require Stride.between(from, to).is_line()
  claim rotated.path_in_line(from, to) == path_of(plain, from, to)

  (line, start, end) = rotated.line(from, to)
  distance = Stride.between(from, to).distance()
  prove distance == (Int(start) - end).abs()

  bits_count_blockers(plain, from, to, line, start, end, distance - 1)
}

proof fn bits_count_blockers(
  plain: Board,
  from: Square,
  to: Square,
  line: u32,
  start: Int,
  end: Int,
  steps: Int,
) {
  require 0 <= steps <= (start - end).abs()
  require every k in 1..(start - end).abs() {
    is_blocked(plain, from, to, k) == has_bit(line, if start < end { start + k } else { start - k })
  }

  decreases steps

  spec low = if start < end { start + 1 } else { start - steps + 1 }
  spec high = if start < end { start + steps } else { start }
  claim (blockers(plain, from, to, steps) >= 1) == any i in low..high { has_bit(line, i) }
  claim (blockers(plain, from, to, steps) >= 2) == any j in low..high {
    has_bit(line, j) and any i in low..j { has_bit(line, i) }
  }

  if steps > 1 {
    bits_count_blockers(plain, from, to, line, start, end, steps - 1)
    prove is_blocked(plain, from, to, steps - 1)
      == has_bit(line, if start < end { high - 1 } else { low })
  }
}
