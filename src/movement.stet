// The four parts of a movement rule, and what each one allows. This is the plain definition, which
// looks at a square at a time.
//
// A part's price is roughly how many bits it takes to describe, so a stranger one needs more
// evidence.
import ./board { Board, Move, Shape, Side, Square }

// Which way a piece goes, as its own side sees it. Left and right are always alike.
pub table Heading     | phrase: Str                      | price: Int | is_line: Bool {
  any_line            | "in all eight directions"        | 1          | true
  orthogonal          | "orthogonally"                   | 0          | true
  diagonal            | "diagonally"                     | 0          | true
  forward             | "straight forward"               | 1          | true
  forward_diagonal    | "diagonally forward"             | 1          | true
  any_forward         | "straight or diagonally forward" | 2          | true
  sideways            | "sideways"                       | 2          | true
  forward_or_sideways | "forward or sideways"            | 2          | true
  along_file          | "forward or back"                | 3          | true
  back                | "straight back"                  | 3          | true
  back_diagonal       | "diagonally back"                | 3          | true
  knight              | "1 by 2"                         | 0          | false
  forward_knight      | "1 by 2 forward"                 | 3          | false
  narrow_knight       | "2 forward and 1 aside"          | 3          | false
  camel               | "1 by 3"                         | 2          | false
  zebra               | "2 by 3"                         | 2          | false
}

// How far a piece goes, and what may be in its way. A gait goes with the headings that have the
// same is_line.
pub table Gait  | phrase: Str                        | price: Int | is_line: Bool | is_hop: Bool {
  step          | "steps"                            | 0          | true          | false
  slide         | "slides"                           | 0          | true          | false
  slide_to_2    | "slides up to 2"                   | 2          | true          | false
  slide_to_3    | "slides up to 3"                   | 3          | true          | false
  slide_to_4    | "slides up to 4"                   | 4          | true          | false
  slide_2       | "slides exactly 2"                 | 2          | true          | false
  slide_3       | "slides exactly 3"                 | 4          | true          | false
  leap_2        | "leaps exactly 2"                  | 1          | true          | false
  leap_3        | "leaps exactly 3"                  | 3          | true          | false
  short_hop     | "hops over a neighbor"             | 1          | true          | true
  hop_just_past | "hops just past one piece"         | 3          | true          | true
  long_hop      | "hops any distance over one piece" | 2          | true          | true
  leap          | "leaps"                            | 0          | false         | false
  lame_leap     | "leaps unless blocked"             | 2          | false         | false
}

// Which enemies a move can capture.
pub type Style = landing | hopping | flanking | approach | withdrawal

pub table Capture | phrase: Str                         | price: Int | may_just_move: Bool | style: Style? {
  nothing         | "never capturing"                   | 1          | true                | none
  may_land        | "moving or capturing by landing"    | 0          | true                | :landing
  must_land       | "only capturing by landing"         | 2          | false               | :landing
  may_hop         | "moving or capturing by hopping"    | 3          | true                | :hopping
  must_hop        | "only capturing by hopping"         | 2          | false               | :hopping
  may_flank       | "moving or capturing by flanking"   | 3          | true                | :flanking
  must_flank      | "only capturing by flanking"        | 5          | false               | :flanking
  may_approach    | "moving or capturing by approach"   | 4          | true                | :approach
  must_approach   | "only capturing by approach"        | 5          | false               | :approach
  may_withdraw    | "moving or capturing by withdrawal" | 4          | true                | :withdrawal
  must_withdraw   | "only capturing by withdrawal"      | 5          | false               | :withdrawal
}

// Where a move may start and end. Each side counts the ranks from its own edge.
pub table Zone         | phrase: Str                       | price: Int {
  anywhere             | "anywhere"                        | 0
  from_rank_1          | "from its rank 1"                 | 5
  from_rank_2          | "from its rank 2"                 | 4
  from_rank_3          | "from its rank 3"                 | 5
  from_rank_4          | "from its rank 4"                 | 6
  own_half             | "within its own half"             | 4
  from_far_half        | "from the far half"               | 4
  palace               | "within its palace"               | 5
  not_center           | "not onto the center"             | 5
  not_center_or_corner | "not onto the center or a corner" | 5
}

// How far a move goes in files and ranks.
pub data Stride { files: Int, ranks: Int }

pub fn Stride.between(from: Square, to: Square) -> Stride {
  Stride { files: Int(to.file) - from.file, ranks: Int(to.rank) - from.rank }
}

pub fn Stride.distance(self) -> Int { max(@files.abs(), @ranks.abs()) }

pub fn Stride.is_line(self) -> Bool { @files == 0 or @ranks == 0 or @files.abs() == @ranks.abs() }

// Returns the square that's so many steps along a line in this direction, or back if it's negative.
pub fn Stride.along(self, shape: Shape, start: Square, steps: Int) -> Square? {
  shape.offset(start, steps * @files.sign(), steps * @ranks.sign())
}

// A line between two squares stays on the board, and each step goes one further.
pub proof fn line_is_on_board(shape: Shape, from: Square, to: Square, steps: Int) {
  require shape.has(from), shape.has(to), Stride.between(from, to).is_line()
  require 0 <= steps <= Stride.between(from, to).distance()
  claim Stride.between(from, to).along(shape, from, steps) is some(square)
    and shape.has(square)
    and Stride.between(from, square).distance() == steps
}

// Returns where a piece blocks a lame leap: one square straight out, along the leap's longer side.
pub fn Stride.leg(self, shape: Shape, from: Square) -> Square? {
  if @files.abs() > @ranks.abs() {
    shape.offset(from, @files.sign(), 0)
  } else {
    shape.offset(from, 0, @ranks.sign())
  }
}

pub fn Heading.allows(self, side: Side, stride: Stride) -> Bool {
  aside = stride.files.abs()
  ahead = if side == :south { stride.ranks } else { -stride.ranks }
  is_file = aside == 0 and ahead != 0
  is_rank = aside != 0 and ahead == 0
  is_diagonal = aside != 0 and aside == ahead.abs()
  sides = (min(aside, ahead.abs()), max(aside, ahead.abs()))
  match self {
    :any_line => is_file or is_rank or is_diagonal
    :orthogonal => is_file or is_rank
    :diagonal => is_diagonal
    :forward => is_file and ahead > 0
    :forward_diagonal => is_diagonal and ahead > 0
    :any_forward => (is_file or is_diagonal) and ahead > 0
    :sideways => is_rank
    :forward_or_sideways => is_rank or (is_file and ahead > 0)
    :along_file => is_file
    :back => is_file and ahead < 0
    :back_diagonal => is_diagonal and ahead < 0
    :knight => sides == (1, 2)
    :forward_knight => sides == (1, 2) and ahead > 0
    :narrow_knight => aside == 1 and ahead == 2
    :camel => sides == (1, 3)
    :zebra => sides == (2, 3)
  }
}

// Says whether there's a piece so many steps along the line from one square toward another.
pub spec fn is_blocked(position: Board, from: Square, to: Square, steps: Int) -> Bool {
  0 < steps < Stride.between(from, to).distance()
    and is_occupied(position, Stride.between(from, to).along(position.shape, from, steps))
}

// Counts the pieces that are fewer than so many steps along a line.
pub spec fn blockers(plain: Board, from: Square, to: Square, steps: Int) -> Int {
  claim result >= 0

  if steps <= 1 { return 0 }
  blockers(plain, from, to, steps - 1) + Int(is_blocked(plain, from, to, steps - 1))
}

pub fn pieces_passed(position: Board, from: Square, to: Square) -> Int {
  claim result == blockers(position, from, to, Stride.between(from, to).distance())

  stride = Stride.between(from, to)
  var passed = 0
  for steps in 1..stride.distance() {
    if is_occupied(position, stride.along(position.shape, from, steps)) { passed += 1 }
  }

  passed
}

// The move has to suit one of this gait's headings.
pub fn Gait.allows(self, position: Board, move: Move) -> Bool {
  stride = Stride.between(move.from, move.to)
  distance = stride.distance()
  passed = pieces_passed(position, move.from, move.to)
  match self {
    :step => distance == 1
    :slide => passed == 0
    :slide_to_2 => passed == 0 and distance <= 2
    :slide_to_3 => passed == 0 and distance <= 3
    :slide_to_4 => passed == 0 and distance <= 4
    :slide_2 => passed == 0 and distance == 2
    :slide_3 => passed == 0 and distance == 3
    :leap_2 => distance == 2
    :leap_3 => distance == 3
    :short_hop => passed == 1 and distance == 2
    :hop_just_past =>
      passed == 1 and is_occupied(position, stride.along(position.shape, move.to, -1))
    :long_hop => passed == 1
    :leap => true
    :lame_leap => not is_occupied(position, stride.leg(position.shape, move.from))
  }
}

pub fn is_occupied(position: Board, square: Square?) -> Bool {
  square is some(found) and position.at(found) is not none
}

// A move captures in one style at most. It needn't take every enemy that the style reaches, since
// many games have pieces that are immune.
pub fn Capture.allows(self, position: Board, side: Side, move: Move) -> Bool {
  if position.at(move.to) is not none { return @style == :landing and move.taken.is_empty() }
  if move.taken.is_empty() { return @may_just_move }
  @style is some(style) and move.taken.all(victim => style.reaches(position, side, move, victim))
}

// Says whether a move to an empty square can capture the enemy on another.
pub fn Style.reaches(self, position: Board, side: Side, move: Move, victim: Square) -> Bool {
  stride = Stride.between(move.from, move.to)
  match self {
    :landing => false
    :hopping => is_passed_over(position.shape, move, victim)
    :flanking => is_flanked(position, side, move, victim)
    :approach => is_in_row(position.shape, move, move.to, stride, victim)
    :withdrawal =>
      is_in_row(position.shape, move, move.from, Stride.between(move.to, move.from), victim)
  }
}

// Visits each square on which some style could capture a lone enemy, besides the one landed on.
pub inline fn each_exposed_square(shape: Shape, from: Square, to: Square, visit: fn(Square)) {
  for (files, ranks) in [(0, 1), (1, 0), (-1, 0), (0, -1)] {
    if shape.offset(to, files, ranks) is some(square) and square != from { visit(square) }
  }

  stride = Stride.between(from, to)
  if not Heading.any_line.allows(:south, stride) { return }
  for steps in -1..=stride.distance() + 1 {
    square = stride.along(shape, from, steps) else continue
    gap = Stride.between(to, square)
    if steps != 0 and gap.files.abs() + gap.ranks.abs() > 1 { visit(square) }
  }
}

fn is_passed_over(shape: Shape, move: Move, victim: Square) -> Bool {
  stride = Stride.between(move.from, move.to)
  steps = Stride.between(move.from, victim).distance()
  0 < steps < stride.distance() and stride.along(shape, move.from, steps) == victim
}

// The victim ends up between the mover and a friend, on a rank or a file.
fn is_flanked(position: Board, side: Side, move: Move, victim: Square) -> Bool {
  toward = Stride.between(move.to, victim)
  beyond = toward.along(position.shape, victim, 1) else return false
  toward.files.abs() + toward.ranks.abs() == 1
    and beyond != move.from
    and position.has_friend(beyond, side)
}

// The victim is in an unbroken row of the move's victims that leads on from the start.
pub fn is_in_row(shape: Shape, move: Move, start: Square, toward: Stride, victim: Square) -> Bool {
  claim result == any steps in 1..board.max_side {
    toward.along(shape, start, steps) == victim and takes_row(shape, move, start, toward, steps)
  }

  for steps in 1..board.max_side {
    square = toward.along(shape, start, steps) else break
    if not move.taken.has(square) { break }
    if square == victim { return true }
  }

  false
}

// Says whether the move takes each of the first so many squares that lead on from the start.
pub spec fn takes_row(shape: Shape, move: Move, start: Square, toward: Stride, count: Int) -> Bool {
  every steps in 1..board.max_side {
    if steps <= count {
      toward.along(shape, start, steps) is some(square) and move.taken.has(square)
    }
  }
}

pub fn Zone.allows_start(self, shape: Shape, side: Side, square: Square) -> Bool {
  rank = own_rank(shape, side, square)
  match self {
    :anywhere | :not_center | :not_center_or_corner => true
    :from_rank_1 => rank == 0
    :from_rank_2 => rank == 1
    :from_rank_3 => rank == 2
    :from_rank_4 => rank == 3
    :from_far_half => 2 * rank >= shape.height
    :own_half | :palace => @allows_end(shape, side, square)
  }
}

// A middle rank is in both sides' own halves. The palace is 3 files wide and the center is 1 square
// across, and each is one more along an even side.
pub fn Zone.allows_end(self, shape: Shape, side: Side, square: Square) -> Bool {
  rank = own_rank(shape, side, square)
  is_center = is_near_middle(square.file, shape.width, 0) and is_near_middle(rank, shape.height, 0)
  is_corner = is_at_edge(square.file, shape.width) and is_at_edge(rank, shape.height)
  match self {
    :anywhere | :from_rank_1 | :from_rank_2 | :from_rank_3 | :from_rank_4 | :from_far_half => true
    :own_half => 2 * rank < shape.height
    :palace => rank < 3 and is_near_middle(square.file, shape.width, 1)
    :not_center => not is_center
    :not_center_or_corner => not is_center and not is_corner
  }
}

fn own_rank(shape: Shape, side: Side, square: Square) -> Int {
  if side == :south { square.rank } else { shape.height - 1 - square.rank }
}

fn is_near_middle(at: Int, length: Int, margin: Int) -> Bool {
  (2 * at - (length - 1)).abs() <= 2 * margin + 1
}

fn is_at_edge(at: Int, length: Int) -> Bool { at == 0 or at == length - 1 }
