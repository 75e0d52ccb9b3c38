import ./helpers { board_of, move_of, rule_of }

// Draws the board, with a * on each square that the piece on `from` can move to.
fn destinations(description: Str, start: Str, from: Str) -> Text {
  position = board_of(start)
  rule = rule_of(description)
  var rows = position.rows().map(row => copy row.bytes)
  for to in position.shape.squares() {
    if rule.permits(position, move_of("{from}-{to.name()}")) {
      rows[rows.size - 1 - to.rank][to.file] = '*'
    }
  }

  rows.map(row => row.utf8_lossy()).join("/")
}

fn steps(heading: Str) -> Text {
  destinations("steps {heading}, never capturing", "3/1A1/3", "b2")
}

test "each heading along a line allows just its own directions" {
  expect steps("in all eight directions") == "***/*A*/***"
  expect steps("orthogonally") == ".*./*A*/.*."
  expect steps("diagonally") == "*.*/.A./*.*"
  expect steps("straight forward") == ".*./.A./..."
  expect steps("diagonally forward") == "*.*/.A./..."
  expect steps("straight or diagonally forward") == "***/.A./..."
  expect steps("sideways") == ".../*A*/..."
  expect steps("forward or sideways") == ".*./*A*/..."
  expect steps("forward or back") == ".*./.A./.*."
  expect steps("straight back") == ".../.A./.*."
  expect steps("diagonally back") == ".../.A./*.*"
}

test "the north side's forward is down" {
  expect destinations("steps straight forward, never capturing", "./a/.", "a2") == "./a/*"
}

fn leaps(how: Str) -> Text {
  destinations("leaps {how}, never capturing", "4/4/4/AB2/4/4", "a3")
}

test "each oblique leap lands on just its own squares" {
  expect leaps("1 by 2") == "..../.*../..*./AB../..*./.*.."
  expect leaps("1 by 2 forward") == "..../.*../..*./AB../..../...."
  expect leaps("2 forward and 1 aside") == "..../.*../..../AB../..../...."
  expect leaps("1 by 3") == ".*../..../...*/AB../...*/...."
  expect leaps("2 by 3") == "..*./...*/..../AB../..../...*"
  expect leaps("unless blocked 1 by 2") == "..../.*../..../AB../..../.*.."
}

fn goes(gait: Str, row: Str) -> Text {
  destinations("{gait} sideways, moving or capturing by landing", row, "a1")
}

test "each gait along a line goes as far as it says, and is blocked or hops as it says" {
  expect goes("slides", "A....b.") == "A*****."
  expect goes("slides", "A.B.") == "A*B."
  expect goes("slides up to 2", "A.....") == "A**..."
  expect goes("slides up to 3", "A.....") == "A***.."
  expect goes("slides up to 4", "A.....") == "A****."
  expect goes("slides exactly 2", "A...") == "A.*."
  expect goes("slides exactly 3", "A....") == "A..*."
  expect goes("leaps exactly 2", "Ab..") == "Ab*."
  expect goes("leaps exactly 3", "AbB..") == "AbB*."
  expect goes("hops over a neighbor", "AB..") == "AB*."
  expect goes("hops over a neighbor", "A.B.") == "A.B."
  expect goes("hops just past one piece", "A.B..B.") == "A.B*.B."
  expect goes("hops any distance over one piece", "A.B..b.") == "A.B***."
  expect goes("slides {each("up to 2", "up to 3", "up to 4", "exactly 2", "exactly 3")}", "AB...")
    == "AB..."
}

// Lists the captures with which a move along a row or a diagonal is permitted.
fn captures(gait: Gait, start: Str, move: Str) -> List<Capture> {
  Capture.all.filter(capture => {
    Rule { gait, heading: :any_line, capture, zone: :anywhere }.permits(
      board_of(start),
      move_of(move),
    )
  })
}

test "each capture is permitted by just the styles that reach its victims" {
  expect captures(:step, "A.", "a1-b1")
    == [:nothing, :may_land, :may_hop, :may_flank, :may_approach, :may_withdraw]
  expect captures(:step, "Ab", "a1xb1") == [:may_land, :must_land]
  expect captures(:long_hop, "A.b..", "a1-e1xc1") == [:may_hop, :must_hop]
  expect captures(:step, ".A/.b/A.", "a1-b1xb2") == [:may_flank, :must_flank]
  expect captures(:step, "A.bb", "a1-b1xc1xd1") == [:may_approach, :must_approach]
  expect captures(:step, "bbA.", "c1-d1xb1xa1") == [:may_withdraw, :must_withdraw]
  expect captures(:step, "A.bA", "a1-b1xc1")
    == [:may_flank, :must_flank, :may_approach, :must_approach]
}

test "no style permits a capture that mixes styles, skips a piece or is out of line" {
  expect captures(:step, "Abb", "a1xb1xc1") == []          // This lands on one and takes another.
  expect captures(:step, "bA.b", "b1-c1xa1xd1") == []      // This mixes two styles.
  expect captures(:step, "A.b.b", "a1-b1xe1") == []        // The row is broken.
  expect captures(:step, "A.bb", "a1-b1xd1") == []         // This spares the nearer one.
  expect captures(:step, "..A/.b./.A.", "b1-a1xb2") == []  // Flanking isn't diagonal.
  expect captures(:step, ".a/.b/A.", "a1-b1xb2") == []     // An enemy is no help in flanking.
  expect captures(:short_hop, "AB.", "a1-c1xb1") == []
  expect captures(:short_hop, ".b./Ab.", "a1-c1xb2") == []
}

// Draws the squares on which the south side's moves may start, and then those where they may end.
fn zone_map(zone: Zone, start: Str) -> Text {
  shape = board_of(start).shape
  squares = shape.squares().reversed()
  starts = squares.map(square => zone.allows_start(shape, :south, square))
  ends = squares.map(square => zone.allows_end(shape, :south, square))
  expect starts == shape.squares().map(square => zone.allows_start(shape, :north, square))
  expect ends == shape.squares().map(square => zone.allows_end(shape, :north, square))
  [starts, ends]
    .map(
      marks => marks.chunks(shape.width)
        .map(row => row.map(is_in => if is_in { "*" } else { "." }).join(""))
        .join("/")
    )
    .join(" ")
}

test "each zone has just its own squares, as either side sees the board" {
  expect zone_map(:anywhere, "1/1") == "*/* */*"
  expect zone_map(:from_rank_1, "1/1/1/1") == "./././* */*/*/*"
  expect zone_map(:from_rank_2, "1/1/1/1") == "././*/. */*/*/*"
  expect zone_map(:from_rank_3, "1/1/1/1") == "./*/./. */*/*/*"
  expect zone_map(:from_rank_4, "1/1/1/1") == "*/././. */*/*/*"
  expect zone_map(:own_half, "1/1/1/1") == "././*/* ././*/*"
  expect zone_map(:own_half, "1/1/1") == "./*/* ./*/*"
  expect zone_map(:from_far_half, "1/1/1/1") == "*/*/./. */*/*/*"
  expect zone_map(:from_far_half, "1/1/1") == "*/./. */*/*"
  expect zone_map(:palace, "5/5/5/5") == "...../.***./.***./.***. ...../.***./.***./.***."
  expect zone_map(:palace, "6") == ".****. .****."
  expect zone_map(:not_center, "4/4/4") == "****/****/**** ****/*..*/****"
  expect zone_map(:not_center_or_corner, "3/3/3") == "***/***/*** .*./*.*/.*."
}

test "a rule keeps to its zone at both ends of a move" {
  rule = "slides forward or back, never capturing, within its own half"
  expect destinations(rule, "./././A", "a1") == "././*/A"
  expect destinations(rule, "./A/./.", "a3") == "./A/./."
}

test "each rule has a description of its own" {
  expect Set.of(all_rules.map(rule => rule.description())).size == all_rules.size
  expect Rule.parse("leaps orthogonally, never capturing") is none
}

test "a rule's description reads back" (index: u16) {
  rule = all_rules[index % all_rules.size]
  expect Rule.parse(rule.description()) == rule
}
