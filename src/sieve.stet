// Tests a move against the whole catalog at once.
//
// A rule permits a move if each of its four parts does. So one word can hold all of the rules that
// survive a move, with a bit for each heading, gait, capture and zone.
part proofs/sieve

import ./bitboard { Path, path_of }
import ./board { Board, Move, Shape, Side, Square, max_side }
import ./catalog { Rule }
import ./movement { Capture, Gait, Heading, Stride, Style, Zone }
import ./position { Position, cells_decode, side_bit, side_of }

// The parts that survive a move. Moves with the same profile are permitted by the same rules.
pub data Profile { bits: u64 }

// No rule permits a move that has this profile. A few others have no rule in the catalog either,
// since none of their gaits goes with any of their captures.
pub const hopeless = Profile { bits: 0 }

const first_gait = Heading.all.size
const first_capture = first_gait + Gait.all.size
const first_zone = first_capture + Capture.all.size
pub const part_count = first_zone + Zone.all.size

// A rule survives a move just if it permits it.
pub proof fn survivors_permit(plain: Board, move: Move, rule: Rule) {
  claim profile_of(plain, move).admits(rule) == rule.permits(plain, move)

  if plain.fault_in(move) is none and plain.at(move.from) is some(mover) {
    stride = Stride.between(move.from, move.to)
    path = path_of(plain, move.from, move.to)
    headings_allow(mover.side, stride, rule.heading)
    gaits_allow(plain, move, rule.gait)
    captures_allow(plain, mover.side, move, rule.capture)
    parts_are_apart(
      headings(mover.side, stride),
      gaits(stride, path),
      captures_in(plain, mover.side, move),
      zones_on(plain.shape, mover.side, move.from).starts,
      zones_on(plain.shape, mover.side, move.to).ends,
      rule,
    )
    unfold profile_of(plain, move)
  }
}

fn heading_bit(heading: Heading) -> u64 { u64(1) << Int(heading) }
fn gait_bit(gait: Gait) -> u64 { u64(1) << (first_gait + Int(gait)) }
fn capture_bit(capture: Capture) -> u64 { u64(1) << (first_capture + Int(capture)) }
fn zone_bit(zone: Zone) -> u64 { u64(1) << (first_zone + Int(zone)) }

// Returns the profile in which only this rule survives.
pub fn Profile.of_rule(rule: Rule) -> Profile {
  Profile {
    bits: heading_bit(rule.heading)
      | gait_bit(rule.gait)
      | capture_bit(rule.capture)
      | zone_bit(rule.zone),
  }
}

// Returns the positions of the rule's four bits.
pub inline fn parts_of(rule: Rule) -> [Int; 4] {
  [
    Int(rule.heading),
    first_gait + Int(rule.gait),
    first_capture + Int(rule.capture),
    first_zone + Int(rule.zone),
  ]
}

pub inline fn Profile.includes(self, other: Profile) -> Bool { @bits & other.bits == other.bits }

// Says whether the rule survives.
pub spec fn Profile.admits(self, rule: Rule) -> Bool {
  opaque

  @includes(Profile.of_rule(rule))
}

pub spec fn Profile.admits_any(self, rules: [Rule]) -> Bool {
  any rule in rules { @admits(rule) }
}

pub fn Profile.has_any(self, rules: [Rule]) -> Bool {
  claim result == @admits_any(rules)

  rules.any(rule => @includes(Profile.of_rule(rule)))
}

// Returns the bits of the parts that pass a test.
inline fn bits_where<T: Copy>(parts: [T], bit: fn(T) -> u64, passes: fn(T) -> Bool) -> u64 {
  var bits: u64 = 0
  for at, part in parts {
    invariant every k in 0..64 {
      has_bit(bits, k) == any i in 0..at { passes(parts[i]) and has_bit(bit(parts[i]), k) }
    }

    if passes(part) { bits |= bit(part) }
  }

  bits
}

const stride_span = 2 * max_side - 1

// These are the south side's, by files and then ranks. The north side's run the other way.
type Compass { by_stride: List<u64> }
  claim @by_stride.size == stride_span * stride_span
  claim every i, bits in @by_stride { are_headings(bits, :south, stride_numbered(i)) }

const compass = Compass.new()

fn Compass.new() -> Compass {
  Compass {
    by_stride: List.filled_by(stride_span * stride_span, i => south_headings(stride_numbered(i))),
  }
}

fn stride_numbered(i: Int) -> Stride {
  Stride { files: i / stride_span - (max_side - 1), ranks: i % stride_span - (max_side - 1) }
}

fn south_headings(stride: Stride) -> u64 {
  claim are_headings(result, :south, stride)

  bits_where(Heading.all, heading_bit, heading => heading.allows(:south, stride))
}

inline fn headings(side: Side, stride: Stride) -> u64 {
  offset = stride.files * stride_span + stride.ranks
  compass.by_stride[compass.by_stride.size / 2 + if side == :south { offset } else { -offset }]
}

table survives(gait: Gait, path: Path, distance: Int) -> Bool {
  :step          | _                                     | 1     => true
  :slide         | :clear                                | _     => true
  :slide_to_2    | :clear                                | 1..=2 => true
  :slide_to_3    | :clear                                | 1..=3 => true
  :slide_to_4    | :clear                                | 1..=4 => true
  :slide_2       | :clear                                | 2     => true
  :slide_3       | :clear                                | 3     => true
  :leap_2        | _                                     | 2     => true
  :leap_3        | _                                     | 3     => true
  :short_hop     | :one_piece_last                       | 2     => true
  :hop_just_past | :one_piece_last                       | _     => true
  :long_hop      | :one_piece_last or :one_piece_earlier | _     => true
  _              | _                                     | _     => false
}

const gaits_by_path: List<u64> = List.filled_by(Path.all.size * max_side, i => {
  bits_where(Gait.all, gait_bit, gait => survives(gait, Path.all[i / max_side], i % max_side))
})

inline fn gaits(stride: Stride, path: Path) -> u64 {
  if stride.is_line() {
    return gaits_by_path[Int(path) * max_side + stride.distance()]
  }

  gait_bit(:leap) | (if path == :clear { gait_bit(:lame_leap) } else { 0 })
}

pub const quiet_captures = bits_where(Capture.all, capture_bit, capture => capture.may_just_move)
pub const landing_captures = captures_by(:landing)
const hopping_captures = captures_by(:hopping)
const flanking_captures = captures_by(:flanking)
const approach_captures = captures_by(:approach)
const withdrawal_captures = captures_by(:withdrawal)

pub fn captures_by(style: Style) -> u64 {
  bits_where(Capture.all, capture_bit, capture => capture.style == style)
}

inline fn captures(position: Position, side: Side, move: Move) -> u64 {
  claim every plain: Board {
    if position.shows(plain) and plain.shape.has_squares_of(move) {
      result == captures_in(plain, side, move)
    }
  }

  if position.at(move.to) != 0 {
    return if move.taken.is_empty() { landing_captures } else { 0 }
  }

  if move.taken.is_empty() { return quiet_captures }
  var bits = u64.max_value()
  for victim in move.taken {
    bits &= captures_of(position, side, move.from, move.to, victim, move.taken.size)
  }

  bits
}

// Returns the captures by which a move to an empty square reaches one of its victims. They all
// differ, so they make an unbroken row if none is further along it than their count.
inline fn captures_of(
  position: Position,
  side: Side,
  from: Square,
  to: Square,
  victim: Square,
  count: Int,
) -> u64 {
  claim every plain: Board {
    if position.shows(plain) {
      result == captures_of_victim(plain, side, from, to, victim, count)
    }
  }

  proof cells_decode()
  stride = Stride.between(from, to)
  behind = steps_along(stride, Stride.between(from, victim))
  ahead = steps_along(stride, Stride.between(to, victim))
  toward = Stride.between(to, victim)
  is_flanked = toward.files.abs() + toward.ranks.abs() == 1
    and position.shape.offset(victim, toward.files, toward.ranks) is some(beyond)
    and beyond != from
    and position.at(beyond) & side_bit(side) != 0
  bits_if((0 < behind) & (behind < stride.distance()), hopping_captures)
    | bits_if((0 < ahead) & (ahead <= count), approach_captures)
    | bits_if((behind < 0) & (-count <= behind), withdrawal_captures)
    | bits_if(is_flanked, flanking_captures)
}

inline fn bits_if(is_so: Bool, bits: u64) -> u64 {
  claim result == if is_so { bits } else { 0 }

  bits & (0 -% u64(is_so))
}

// Returns how many steps in the stride's direction make up the gap, or 0 if no number does.
inline fn steps_along(stride: Stride, gap: Stride) -> Int {
  (files, ranks) = (stride.files.sign(), stride.ranks.sign())
  steps = if files != 0 { gap.files * files } else { gap.ranks * ranks }
  steps * Int((gap.files == steps * files) & (gap.ranks == steps * ranks))
}

// The zones in which a move may start and end on one square.
data Zones { starts: u64, ends: u64 }

// A sieve is for one shape of board.
pub type Sieve { pub readonly shape: Shape, zones: List<Zones> }
  claim @zones.size == 2 * max_side * max_side
  claim every side: Side {
    every square: Square {
      if @shape.has(square) {
        @zones[zone_index(side, square)] == zones_on(@shape, side, square)
      }
    }
  }

inline fn zone_index(side: Side, square: Square) -> Int {
  (Int(side) * max_side + square.rank) * max_side + square.file
}

fn zones_on(shape: Shape, side: Side, square: Square) -> Zones {
  claim never panics
  claim terminates
  claim is_within(result.starts, first_zone, part_count)
    and is_within(result.ends, first_zone, part_count)
  claim every zone: Zone {
    has_bit(result.starts, first_zone + Int(zone)) == zone.allows_start(shape, side, square)
      and has_bit(result.ends, first_zone + Int(zone)) == zone.allows_end(shape, side, square)
  }

  Zones {
    starts: bits_where(Zone.all, zone_bit, zone => zone.allows_start(shape, side, square)),
    ends: bits_where(Zone.all, zone_bit, zone => zone.allows_end(shape, side, square)),
  }
}

pub fn Sieve.new(shape: Shape) -> Sieve {
  claim result.shape == shape

  zones = List.filled_by(2 * max_side * max_side, i => {
    side = if i < max_side * max_side { Side.south } else { Side.north }
    square = Square { file: u8(i % max_side), rank: u8(i / max_side % max_side) }
    if shape.has(square) { zones_on(shape, side, square) } else { Zones { starts: 0, ends: 0 } }
  })

  Sieve { shape, zones }
}

// Returns the profile of a move but for its captures, or 0 if it's hopeless whatever it captures.
pub inline fn Sieve.travel(self, side: Side, from: Square, to: Square, path: Path) -> u64 {
  claim if @shape.has(from) and @shape.has(to) { result == travel_of(@shape, side, from, to, path) }

  stride = Stride.between(from, to)
  heading_bits = headings(side, stride)
  gait_bits = gaits(stride, path)
  zone_bits = @zones[zone_index(side, from)].starts & @zones[zone_index(side, to)].ends

  bits_if((heading_bits != 0) & (gait_bits != 0), heading_bits | gait_bits | zone_bits)
}

// The move mustn't have a fault.
pub inline fn Sieve.profile_by(self, position: Position, move: Move, path: Path) -> Profile {
  claim every plain: Board {
    if position.shows(plain) and plain.shape == @shape and plain.fault_in(move) is none {
      if path == path_of(plain, move.from, move.to) or is_astray(@shape, move.from, move.to) {
        result == profile_of(plain, move)
      }
    }
  }

  proof cells_decode()
  proof astray_is_hopeless(@shape, move.from, move.to)
  side = side_of(position.at(move.from))
  travel = @travel(side, move.from, move.to, path)
  capture_bits = captures(position, side, move)
  if travel == 0 or capture_bits == 0 { hopeless } else { Profile { bits: travel | capture_bits } }
}

pub fn Sieve.profile(self, position: Position, move: Move) -> Profile {
  if position.fault(move) is not none { return hopeless }
  @profile_by(position, move, bitboard.walk(position, move.from, move.to))
}

// Returns the strides by which some rule could move a piece on this shape of board.
pub fn strides(shape: Shape) -> List<Stride> {
  var found = List<Stride>()
  for ranks in reverse 1 - shape.height..shape.height {
    for files in reverse 1 - shape.width..shape.width {
      stride = Stride { files, ranks }
      if headings(:south, stride) != 0 { found.push(stride) }
    }
  }

  found
}

// Counts the moves that each rule permits. It has a row of headings for each zone, capture and
// gait.
pub type RuleCounter { rows: List<[Int; first_gait]> }

pub fn RuleCounter.new() -> RuleCounter {
  RuleCounter {
    rows: List.filled(Zone.all.size * Capture.all.size * Gait.all.size, [0; first_gait]),
  }
}

inline fn row_of(zone: Int, capture: Int, gait: Int) -> Int {
  (zone * Capture.all.size + capture) * Gait.all.size + gait
}

pub simd fn RuleCounter.add(edit self, profile: Profile, moves: Int) {
  var more = [0; first_gait]
  for k in 0..first_gait {
    more[k] = if (profile.bits >> k) & 1 == 1 { moves } else { 0 }
  }

  profile.each_part(first_zone, part_count, zone => {
    profile.each_part(first_capture, first_zone, capture => {
      profile.each_part(first_gait, first_capture, gait => {
        edit row = @rows[row_of(zone, capture, gait)]
        for k in 0..first_gait { row[k] += more[k] }
      })
    })
  })
}

pub inline fn RuleCounter.count(self, rule: Rule) -> Int {
  @rows[row_of(Int(rule.zone), Int(rule.capture), Int(rule.gait))][Int(rule.heading)]
}

// Visits the bits that are set in this range, counting from its start.
pub inline fn Profile.each_part(self, first: Int, end: Int, visit: fn(Int)) {
  var bits = (@bits & ((u64(1) << end) - 1)) >> first
  while bits != 0 {
    visit(bits.trailing_zeros())
    bits &= bits - 1
  }
}
