// Counts the moves that any rule would permit to a side's pieces of one kind. A capture of several
// pieces is left out, since each of its victims is counted alone.
//
// The board is turned so that the mover is the south side, and has a border so that nothing next to
// a square is out of range.
import ./bitboard { Path }
import ./board { Shape, Square, max_side }
import ./movement { Stride }
import ./position { Position, max_squares, side_bits, side_of }
import ./sieve { Profile, Sieve, captures_by }

const border = 3
const row = max_side + 2 * border

// These are what a spot of the bordered board can hold.
const empty: u8 = 0
const enemy: u8 = 1
const friend: u8 = 2

inline fn spot_of(square: Square) -> Int { (square.rank + border) * row + square.file + border }

// The steps from a spot to those that a piece on it could flank.
const flank_steps = [row, 1, -1, -row]

fn flank_bit(step: Int) -> u8 {
  if flank_steps.find(step) is some(at) { u8(1) << at } else { 0 }
}

// A square that a piece could go to. Those along a line come in a row, with the nearest first.
data Target {
  spot: u16,
  travels: [u16; 4],  // These are the numbers of its travels, by path.
  is_next: Bool,      // The target before it is one step nearer.

  // An enemy on the square that's `near` would be hopped, and one that's `ahead` approached. One
  // that's `behind` the start would be withdrawn from. The border stands in where there's none.
  near: u16,
  ahead: u16,
  behind: u16,
  leg: u16,

  // These pick out the flanks that go through those first two squares, and the others.
  near_flank: u8,
  ahead_flank: u8,
  other_flanks: u8,
}

// A *travel* is a profile without its captures. The first is for hopeless moves.
pub type Chart { shape: Shape, targets: List<List<Target>>, travels: List<u64> }

pub fn Chart.new(shape: Shape, sifter: Sieve) -> Chart {
  strides = sieve.strides(shape).sorted_by(stride => {
    (stride.is_line(), stride.files.sign(), stride.ranks.sign(), stride.distance())
  })

  var numbers = Map.of_pairs([(u64(0), u16(0))])
  targets = shape.squares().map(from => strides.filter_map(stride => {
    to = try shape.offset(from, stride.files, stride.ranks)
    var travels = [u16(0); 4]
    for path in Path.all {
      travels[Int(path)] =
        numbers.get_or_insert(sifter.travel(:south, from, to, path), u16(numbers.size))
    }

    Target.new(from, stride, travels)
  }))

  Chart { shape, targets, travels: numbers.keys() }
}

fn Target.new(from: Square, stride: Stride, travels: [u16; 4]) -> Target {
  (start, step) = (spot_of(from), stride.ranks.sign() * row + stride.files.sign())
  spot = start + stride.ranks * row + stride.files
  if stride.is_line() {
    // The mover can't be its own partner in a flank.
    (near_flank, ahead_flank) = (flank_bit(-step), flank_bit(step))
    return Target {
      spot: u16(spot),
      travels,
      is_next: stride.distance() > 1,
      near: u16(spot - step),
      ahead: u16(spot + step),
      behind: u16(start - step),
      leg: 0,
      near_flank: if stride.distance() == 2 { 0 } else { near_flank },
      ahead_flank,
      other_flanks: ~(near_flank | ahead_flank),
    }
  }

  // The definition of a hop also takes in the diagonal that an oblique move sets out along.
  long_step = if stride.files.abs() > stride.ranks.abs() {
    stride.files.sign()
  } else {
    stride.ranks.sign() * row
  }

  is_beside_diagonal = (stride.files.abs() - stride.ranks.abs()).abs() == 1
  near_flank = if is_beside_diagonal { flank_bit(-long_step) } else { 0 }
  Target {
    spot: u16(spot),
    travels,
    is_next: false,
    near: if is_beside_diagonal { u16(spot - long_step) } else { 0 },
    ahead: 0,
    behind: 0,
    leg: u16(start + long_step),
    near_flank,
    ahead_flank: 0,
    other_flanks: ~near_flank,
  }
}

// A travel's chances are counted in a column for each of these.
const columns: [u64; 8] = [
  sieve.quiet_captures,
  captures_by(:landing),
  captures_by(:hopping),
  captures_by(:hopping) | captures_by(:flanking),
  captures_by(:approach),
  captures_by(:approach) | captures_by(:flanking),
  captures_by(:withdrawal),
  captures_by(:flanking),
]

pub type Chances { counts: List<[u32; 8]> = [] }

pub fn Chances.new() -> Chances { Chances {} }

// `mover` is the cell of the pieces whose moves are counted.
pub simd fn Chances.add_turn(edit self, chart: Chart, position: Position, mover: u8) {
  @counts.grow_to(chart.travels.size, [0; 8])
  (width, height) = (chart.shape.width, chart.shape.height)
  var cells = [u8(0); max_squares]
  cells[..width * height].copy_from(position.cells[..width * height])
  if side_of(mover) == :north { cells[..width * height].reverse() }

  var spots = [empty; row * row], flanks = [u8(0); row * row]
  for rank in 0..height {
    for file in 0..width {
      cell = cells[rank * width + file]
      spots[(rank + border) * row + border + file] =
        u8(cell != 0) + u8(cell & mover & side_bits != 0)
    }
  }

  for spot in border * row..(height + border) * row {
    var bits: u8 = 0
    for at in 0..4 {
      step = flank_steps[at]
      bits |= u8((spots[spot + step] == enemy) & (spots[spot + 2 * step] == friend)) << at
    }

    flanks[spot] = bits
  }

  var from: Size = 0
  while cells[from..width * height].find(mover) is some(gap) {
    @add_piece(chart.targets[from + gap], spots, flanks)
    from += gap + 1
  }
}

// What's on the squares is too random to branch on, so a move that can't be made is counted under
// the hopeless travel.
inline fn Chances.add_piece(
  edit self,
  targets: [Target],
  spots: [u8; row * row],
  flanks: [u8; row * row],
) {
  var passed = 0, enemies_passed: u32 = 0, last = empty
  for target in targets {
    is_near_enemy = u32(spots[target.near] == enemy)
    is_blocked = spots[target.leg] != empty
    passed = passed * Int(target.is_next)
    enemies_passed = if target.is_next { enemies_passed } else { is_near_enemy }
    path = min(2 * passed - Int((last != empty) & target.is_next), 3) + Int(is_blocked)
    travel = Int(target.travels[path])
    last = spots[target.spot]

    @counts[travel * Int(last == enemy)][1] += 1
    near_flank = u32(flanks[target.spot] & target.near_flank != 0)
    ahead_flank = u32(flanks[target.spot] & target.ahead_flank != 0)
    edit counts = @counts[travel * Int(last == empty)]
    counts[0] += 1
    counts[2] += enemies_passed - near_flank
    counts[3] += near_flank
    counts[4] += u32(spots[target.ahead] == enemy) - ahead_flank
    counts[5] += ahead_flank
    counts[6] += u32(spots[target.behind] == enemy)
    counts[7] += u32((flanks[target.spot] & target.other_flanks).count_ones())

    enemies_passed = u32(target.is_next) * enemies_passed + u32(last == enemy)
    passed += Int(last != empty)
  }

  @counts[0] = [0; 8]
}

pub fn Chances.add_to(self, chart: Chart, edit totals: Map<Profile, Int>) {
  for travel, counts in @counts {
    for column, count in counts {
      if count == 0 { continue }
      totals.get_or_insert(Profile { bits: chart.travels[travel] | columns[column] }, 0) += count
    }
  }
}
