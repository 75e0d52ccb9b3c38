// Why the rules that survive a move are just those that permit it.
part of sieve

// A move's profile on a plain board.
pub spec fn profile_of(plain: Board, move: Move) -> Profile {
  opaque

  mover = plain.at(move.from) else return hopeless
  if plain.fault_in(move) is not none { return hopeless }
  profile_with(
    travel_of(plain.shape, mover.side, move.from, move.to, path_of(plain, move.from, move.to)),
    captures_in(plain, mover.side, move),
  )
}

pub spec fn profile_with(travel: u64, capture_bits: u64) -> Profile {
  if travel == 0 or capture_bits == 0 { hopeless } else { Profile { bits: travel | capture_bits } }
}

pub spec fn travel_of(shape: Shape, side: Side, from: Square, to: Square, path: Path) -> u64 {
  stride = Stride.between(from, to)
  travel_with(
    headings(side, stride),
    gaits(stride, path),
    zones_on(shape, side, from).starts & zones_on(shape, side, to).ends,
  )
}

spec fn travel_with(heading_bits: u64, gait_bits: u64, zone_bits: u64) -> u64 {
  if heading_bits == 0 or gait_bits == 0 { 0 } else { heading_bits | gait_bits | zone_bits }
}

spec fn is_within(bits: u64, first: Int, end: Int) -> Bool {
  every k in 0..64 {
    if has_bit(bits, k) { first <= k < end }
  }
}

proof fn parts_are_apart(
  heading_bits: u64,
  gait_bits: u64,
  capture_bits: u64,
  starts: u64,
  ends: u64,
  rule: Rule,
) {
  require is_within(heading_bits, 0, first_gait), is_within(gait_bits, first_gait, first_capture)
  require is_within(capture_bits, first_capture, first_zone),
    is_within(starts, first_zone, part_count)
  claim profile_with(travel_with(heading_bits, gait_bits, starts & ends), capture_bits).admits(rule)
    == (has_bit(heading_bits, Int(rule.heading))
      and has_bit(gait_bits, first_gait + Int(rule.gait))
      and has_bit(capture_bits, first_capture + Int(rule.capture))
      and has_bit(starts, first_zone + Int(rule.zone))
      and has_bit(ends, first_zone + Int(rule.zone)))

  admits_by_parts(
    profile_with(travel_with(heading_bits, gait_bits, starts & ends), capture_bits),
    rule,
  )
}

proof fn admits_by_parts(profile: Profile, rule: Rule) {
  claim profile.admits(rule)
    == (has_bit(profile.bits, Int(rule.heading))
      and has_bit(profile.bits, first_gait + Int(rule.gait))
      and has_bit(profile.bits, first_capture + Int(rule.capture))
      and has_bit(profile.bits, first_zone + Int(rule.zone)))
}

// Headings

spec fn are_headings(bits: u64, side: Side, stride: Stride) -> Bool {
  is_within(bits, 0, first_gait)
    and every heading: Heading { has_bit(bits, Int(heading)) == heading.allows(side, stride) }
}

proof fn headings_allow(side: Side, stride: Stride, heading: Heading) {
  require -max_side < stride.files < max_side, -max_side < stride.ranks < max_side
  claim is_within(headings(side, stride), 0, first_gait)
  claim has_bit(headings(side, stride), Int(heading)) == heading.allows(side, stride)
  claim if heading.allows(side, stride) { heading.is_line == stride.is_line() }

  seen = if side == :south { stride } else { Stride { files: -stride.files, ranks: -stride.ranks } }
  at = compass.by_stride.size / 2 + seen.files * stride_span + seen.ranks
  prove stride_numbered(at) == seen
}

// Gaits

proof fn gaits_allow(plain: Board, move: Move, gait: Gait) {
  require plain.shape.has(move.from), plain.shape.has(move.to), move.from != move.to

  spec stride = Stride.between(move.from, move.to)
  spec bits = gaits(stride, path_of(plain, move.from, move.to))
  claim is_within(bits, first_gait, first_capture)
  claim if gait.is_line == stride.is_line() {
    has_bit(bits, first_gait + Int(gait)) == gait.allows(plain, move)
  }

  gaits_survive(stride, path_of(plain, move.from, move.to), gait)
  unfold path_of(plain, move.from, move.to)
  if stride.is_line() {
    prove stride.along(plain.shape, move.to, -1)
      == stride.along(plain.shape, move.from, stride.distance() - 1)
  }
}

proof fn gaits_survive(stride: Stride, path: Path, gait: Gait) {
  require -max_side < stride.files < max_side, -max_side < stride.ranks < max_side
  claim is_within(gaits(stride, path), first_gait, first_capture)
  claim has_bit(gaits(stride, path), first_gait + Int(gait))
    == if stride.is_line() {
      survives(gait, path, stride.distance())
    } else {
      gait == :leap or (gait == :lame_leap and path == :clear)
    }
}

// Captures

pub spec fn captures_in(plain: Board, side: Side, move: Move) -> u64 {
  if plain.at(move.to) is not none {
    return if move.taken.is_empty() { landing_captures } else { 0 }
  }

  if move.taken.is_empty() {
    quiet_captures
  } else {
    captures_reaching(plain, side, move, move.taken)
  }
}

spec fn captures_reaching(plain: Board, side: Side, move: Move, victims: [Square]) -> u64 {
  last = victims.last() else return u64.max_value()
  captures_reaching(plain, side, move, victims[..victims.size - 1])
    & captures_of_victim(plain, side, move.from, move.to, last, move.taken.size)
}

spec fn captures_of_victim(
  plain: Board,
  side: Side,
  from: Square,
  to: Square,
  victim: Square,
  count: Int,
) -> u64 {
  opaque

  bits_if(is_reached(plain, side, from, to, victim, count, :hopping), hopping_captures)
    | bits_if(is_reached(plain, side, from, to, victim, count, :approach), approach_captures)
    | bits_if(is_reached(plain, side, from, to, victim, count, :withdrawal), withdrawal_captures)
    | bits_if(is_reached(plain, side, from, to, victim, count, :flanking), flanking_captures)
}

spec fn is_reached(
  plain: Board,
  side: Side,
  from: Square,
  to: Square,
  victim: Square,
  count: Int,
  style: Style,
) -> Bool {
  stride = Stride.between(from, to)
  toward = Stride.between(to, victim)
  match style {
    :landing => false
    :hopping => 0 < steps_along(stride, Stride.between(from, victim)) < stride.distance()
    :approach => 0 < steps_along(stride, toward) <= count
    :withdrawal => 0 < -steps_along(stride, Stride.between(from, victim)) <= count
    :flanking => toward.files.abs() + toward.ranks.abs() == 1
      and plain.shape.offset(victim, toward.files, toward.ranks) is some(beyond)
      and beyond != from
      and plain.has_friend(beyond, side)
  }
}

proof fn reaching_by_style(
  plain: Board,
  side: Side,
  move: Move,
  victims: [Square],
  capture: Capture,
) {
  require victims.size > 0
  decreases victims.size
  claim is_within(captures_reaching(plain, side, move, victims), first_capture, first_zone)
  claim has_bit(captures_reaching(plain, side, move, victims), first_capture + Int(capture))
    == (capture.style is some(style) and every victim in victims {
      is_reached(plain, side, move.from, move.to, victim, move.taken.size, style)
    })

  victim_by_style(
    plain,
    side,
    move.from,
    move.to,
    victims[victims.size - 1],
    move.taken.size,
    capture,
  )
  if victims.size > 1 {
    reaching_by_style(plain, side, move, victims[..victims.size - 1], capture)
  }
}

proof fn victim_by_style(
  plain: Board,
  side: Side,
  from: Square,
  to: Square,
  victim: Square,
  count: Int,
  capture: Capture,
) {
  claim is_within(
    captures_of_victim(plain, side, from, to, victim, count),
    first_capture,
    first_zone,
  )
  claim has_bit(
    captures_of_victim(plain, side, from, to, victim, count),
    first_capture + Int(capture),
  ) == (capture.style is some(style) and is_reached(plain, side, from, to, victim, count, style))
}

proof fn captures_allow(plain: Board, side: Side, move: Move, capture: Capture) {
  require plain.shape.has_squares_of(move),
    move.from != move.to,
    plain.has_victims(move.taken, side)
  claim is_within(captures_in(plain, side, move), first_capture, first_zone)
  claim has_bit(captures_in(plain, side, move), first_capture + Int(capture))
    == capture.allows(plain, side, move)

  if move.taken.size > 0 {
    reaching_by_style(plain, side, move, move.taken, capture)
    if capture.style is some(style) { styles_reach(plain, side, move, style) }
  }
}

proof fn styles_reach(plain: Board, side: Side, move: Move, style: Style) {
  require plain.shape.has_squares_of(move),
    move.from != move.to,
    plain.has_victims(move.taken, side)
  claim (every victim in move.taken {
    is_reached(plain, side, move.from, move.to, victim, move.taken.size, style)
  }) == every victim in move.taken { style.reaches(plain, side, move, victim) }

  if style == :approach {
    row_is_unbroken(plain.shape, move, move.to, Stride.between(move.from, move.to))
  } else if style == :withdrawal {
    row_is_unbroken(plain.shape, move, move.from, Stride.between(move.to, move.from))
  }
}

spec fn steps_to(start: Square, toward: Stride, victim: Square) -> Int {
  opaque

  steps_along(toward, Stride.between(start, victim))
}

spec fn is_direction(toward: Stride) -> Bool {
  -max_side < toward.files < max_side
    and -max_side < toward.ranks < max_side
    and (toward.files != 0 or toward.ranks != 0)
}

// Different victims make an unbroken row just if none is further along it than their count.
proof fn row_is_unbroken(shape: Shape, move: Move, start: Square, toward: Stride) {
  require is_direction(toward)
  require every at, victim in move.taken { shape.has(victim) and not move.taken[..at].has(victim) }
  claim (every victim in move.taken {
    0 < steps_along(toward, Stride.between(start, victim)) <= move.taken.size
  }) == every victim in move.taken { movement.is_in_row(shape, move, start, toward, victim) }

  if every victim in move.taken { 0 < steps_to(start, toward, victim) <= move.taken.size } {
    prove every victim in move.taken {
      toward.along(shape, start, steps_to(start, toward, victim)) == victim
    }

    pigeonhole_in_range(
      move.taken,
      victim => steps_to(start, toward, victim),
      1,
      move.taken.size + 1,
    )
    prove movement.takes_row(shape, move, start, toward, move.taken.size)
  }

  prove every count in 1..max_side {
    if movement.takes_row(shape, move, start, toward, count) { count <= move.taken.size }
  } by {
    row_is_short(shape, move, start, toward, count)
  }
}

proof fn row_is_short(shape: Shape, move: Move, start: Square, toward: Stride, count: Int) {
  require is_direction(toward),
    1 <= count < max_side,
    movement.takes_row(shape, move, start, toward, count)
  claim count <= move.taken.size

  prove every steps in 1..count + 1 {
    0 <= victim_at(move, start, toward, steps) < move.taken.size
      and steps_to(start, toward, move.taken[victim_at(move, start, toward, steps)]) == steps
  }

  pigeonhole_in_range(
    range_list(1, count + 1),
    steps => victim_at(move, start, toward, steps),
    0,
    move.taken.size,
  )
}

spec fn victim_at(move: Move, start: Square, toward: Stride, steps: Int) -> Int {
  move.taken.find_where(victim => steps_to(start, toward, victim) == steps) else -1
}

// Families

// Two moves that have the same travel on an empty board have the same on any path.
pub proof fn travels_stay_alike(
  shape: Shape,
  side: Side,
  from: Square,
  to: Square,
  other_from: Square,
  other_to: Square,
  path: Path,
) {
  require travel_of(shape, side, from, to, :clear)
    == travel_of(shape, side, other_from, other_to, :clear)
  claim travel_of(shape, side, from, to, path) == travel_of(shape, side, other_from, other_to, path)

  (stride, other) = (Stride.between(from, to), Stride.between(other_from, other_to))
  gaits_survive(stride, :clear, if stride.is_line() { :slide } else { :leap })
  gaits_survive(other, :clear, if other.is_line() { :slide } else { :leap })
  if headings(side, stride) != 0 {
    parts_are_alike(
      headings(side, stride),
      gaits(stride, :clear),
      zones_on(shape, side, from).starts,
      zones_on(shape, side, to).ends,
      headings(side, other),
      gaits(other, :clear),
      zones_on(shape, side, other_from).starts,
      zones_on(shape, side, other_to).ends,
    )
    gaits_stay_alike(stride, other, path)
  }
}

proof fn parts_are_alike(a: u64, b: u64, c: u64, d: u64, e: u64, f: u64, g: u64, h: u64) {
  require is_within(a, 0, first_gait),
    is_within(b, first_gait, first_capture),
    is_within(c, first_zone, part_count)
  require is_within(e, 0, first_gait),
    is_within(f, first_gait, first_capture),
    is_within(g, first_zone, part_count)
  require a != 0, b != 0, travel_with(a, b, c & d) == travel_with(e, f, g & h)
  claim a == e and b == f and c & d == g & h
}

proof fn gaits_stay_alike(stride: Stride, other: Stride, path: Path) {
  require -max_side < stride.files < max_side, -max_side < stride.ranks < max_side
  require -max_side < other.files < max_side, -max_side < other.ranks < max_side
  require gaits(stride, :clear) == gaits(other, :clear)
  claim gaits(stride, path) == gaits(other, path)

  prove every near in 0..max_side {
    every far in 0..max_side {
      if gaits_by_path[near] == gaits_by_path[far] {
        gaits_by_path[Int(path) * max_side + near] == gaits_by_path[Int(path) * max_side + far]
      }
    }
  }
}

// No heading leads from one square to the other.
pub spec fn is_astray(shape: Shape, from: Square, to: Square) -> Bool {
  travel_of(shape, :south, from, to, :clear) == 0
}

pub proof fn astray_is_hopeless(shape: Shape, from: Square, to: Square) {
  claim if is_astray(shape, from, to) {
    every side: Side {
      every path: Path { travel_of(shape, side, from, to, path) == 0 }
    }
  }

  stride = Stride.between(from, to)
  if is_astray(shape, from, to) {
    prove every heading: Heading { not heading.allows(:south, stride) } by {
      headings_allow(:south, stride, heading)
    }

    prove every heading: Heading { not has_bit(headings(:north, stride), Int(heading)) } by {
      headings_allow(:north, stride, heading)
    }

    prove every k in 0..64 { not has_bit(headings(:north, stride), k) }

    prove headings(:north, stride) == 0
  }
}
