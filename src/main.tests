// These tests run the real main on a simulated machine.
import random { Rng }
import server/scenarios { CommandResult, run_command, start_command, write_file }

const rook_rules = "# Just one piece\n\nR: slides orthogonally, moving or capturing by landing\n"
const knight_rules = "N: leaps 1 by 2, moving or capturing by landing\n"
const clean = "setup 2r/3/R2\ngame\na1-a3 c3-c1 a3-b3\n"
const slipped = "setup 2r/3/R2\ngame\na1-a3\ngame\na1-b2 c3-c1 a2-a3\n"

// The machine starts with a file for each of those.
fn with_tool(scene: fn()) {
  files = [("rook", rook_rules), ("knight", knight_rules), ("clean", clean), ("slipped", slipped)]
  scenarios.run(main, autostart: false, files: files.map(x => (x.0, x.1.bytes)), scene)
}

test "check accepts rules that explain every move" with scenarios {
  with_tool(() => {
    accepted = CommandResult { stdout: "Accepted: 3 moves in 1 game, with 0 errors.\n" }
    expect run_command("check rook clean") == accepted
    expect run_command("check rook", input: clean) == accepted
  })
}

test "check lists the errors, and rejects the rules if there are too many" with scenarios {
  errors = """
    4 moves in 2 games, with 2 errors.

    Errors, in 1 game. One slip can spoil later moves, so start with a game's first.
      game 2 (line 4), move 1, a1-b2: no rule for R permits it
      game 2 (line 4), move 3, a2-a3: there's no piece to move

    """
  with_tool(() => {
    expect run_command("check rook slipped -e 1")
      == CommandResult { exit_code: 1, stdout: "Rejected: {errors}" }
    expect run_command("check rook slipped -e 2") == CommandResult { stdout: "Accepted: {errors}" }
  })
}

test "infer prints rules that check accepts" with scenarios {
  with_tool(() => {
    inferred = run_command("infer clean")
    expect inferred.exit_code == 0
    expect inferred.stdout.starts_with("Likely rules for 3 moves in 1 game, with 0 errors.\n")
    write_file(
      "inferred",
      inferred.stdout.lines().filter(line => line.starts_with("R:")).join("\n"),
    )
    expect run_command("check inferred clean").exit_code == 0
  })
}

test "infer says how many errors it would take" with scenarios {
  with_tool(() => {
    refusal = run_command("infer slipped --rules 2")
    expect refusal.exit_code == 1
    expect refusal.stdout.starts_with(
      "No rule set fits with 0 errors allowed. With up to 2 rules for each piece, it takes 1.\n"
    )
    allowed = run_command("infer slipped -e 1 --rivals 0")
    expect allowed.exit_code == 0
    expect allowed.stdout.ends_with(
      "first.\n  game 2 (line 4), move 3, a2-a3: there's no piece to move\n"
    )
  })
}

test "infer prints the rules, the errors, and a position for each rival" with scenarios {
  steps = """
    setup 4/4/4/W3
    game
    a1-a2 a2-a3 a3-a4 a4-b4 b4-b3 b3-b2 b2-b1 b1-c1 c1-c2 c2-c3 c3-c4 c4-d4 d4-d3 d3-d2 d2-d1
    game
    a1-b1 b1-b2 b2-c2 c2-d2 d2-d3 d3-c3 c3-b3 b3-a3 a3-a2 a2-b2 b2-b3 b3-c3 c3-c2 c2-c1 c1-d1
    game
    a1-d3
    """
  expected = """
    Likely rules for 31 moves in 3 games, with 1 error.

    W made 31 moves. Of 13,040 rules, 1,955 fit some of them, and 0 fit all.
    W: steps orthogonally, moving or capturing by landing  # 30 moves

    Errors, in 1 game. One slip can spoil later moves, so start with a game's first.
      game 3 (line 6), move 1, a1-d3: no rule for W permits it

    Rival for W, 1.0 bits less likely
      drops: steps orthogonally, moving or capturing by landing
      adds:  steps orthogonally, never capturing
      Unlike the likeliest reading, it forbids b2xb3 here:
         4  . . . .
         3  . w . .
         2  . W . .
         1  . . . .
            a b c d

    Rival for W, 2.3 bits less likely
      adds:  leaps 2 by 3, moving or capturing by landing, within its palace
      explains: game 3 (line 6), move 1, a1-d3
      Unlike the likeliest reading, it permits a1-d3 here:
         4  . . . .
         3  . . . .
         2  . . . .
         1  W . . .
            a b c d

    Rival for W, 3.0 bits less likely
      drops: steps orthogonally, moving or capturing by landing
      adds:  steps orthogonally, moving or capturing by flanking
      Unlike the likeliest reading, it forbids b2xb3 here:
         4  . . . .
         3  . w . .
         2  . W . .
         1  . . . .
            a b c d

    """
  with_tool(() => {
    expect run_command("infer -e 1 --rivals 3", input: steps) == CommandResult { stdout: expected }
  })
}

const dragons: Str = embed "../examples/dragons.txt"

test "a dragon king isn't called a queen, and the search for it is finished" with scenarios {
  expected = """
    Likely rules for 1,000 moves in 11 games, with 0 errors.

    D made 1,000 moves. Of 13,040 rules, 5,000 fit some of them, and 1 fit all.
    D: slides orthogonally, moving or capturing by landing  # 716 moves
    D: steps diagonally, moving or capturing by landing  # 284 moves

    """
  with_tool(() => {
    options = each("", " --rules 2", " --rules 6", " --rules 1000000000")
    expect run_command("infer --rivals 0{options}", input: dragons)
      == CommandResult { stdout: expected }
  })
}

const knights = """
  setup nn2nn/6/6/6/6/NN2NN
  game
  f1-d2 f6-e4 b1-c3 e6-d4 c3xe4 d4-b5 d2-b1 a6-c5 e4xc5 b6-a4 c5xa4 b5-d6
  e1-c2 d6-e4 b1-d2 e4-c5 d2-b1 c5-e4 c2-e1 e4-f6 b1-c3 f6-e4 a4-b2 e4-c5
  e1-c2 c5-e4 b2-d1 e4-c5 a1-b3 c5-e6 c3-b1 e6-d4 b1-d2 d4xc2 b3-c5 c2-b4
  d2-b3 b4-c6 b3-c1 c6-e5 c1-b3 e5-c6 c5-e4 c6-e5 b3-c5 e5-c4 d1-c3 c4-b2
  c5-d3 b2xd3 e4-d2 d3-b2 d2-f3 b2-d3 f3-d4 d3-b2 d4-f3 b2-d3 f3-e1 d3-b4

  """

const knight_slip = "game\na1-a3\n"

test "infer says when the limit on errors forced its rules" with scenarios {
  expected = """
    Likely rules for 61 moves in 2 games, with 0 errors.
    The limit on errors forced these rules. With no limit, the likely rules have 1 error.

    N made 61 moves. Of 13,040 rules, 1,090 fit some of them, and 0 fit all.
    N: leaps 1 by 2, moving or capturing by landing  # 60 moves
    N: leaps exactly 2 straight forward, moving or capturing by landing, within its own half  # 1 move

    """
  with_tool(() => {
    expect run_command("infer --rivals 0", input: knights + knight_slip)
      == CommandResult { stdout: expected }
  })
}

test "a slip is still an error when its file is there twice" with scenarios {
  expected = """
    Likely rules for 122 moves in 4 games, with 2 errors.

    N made 122 moves. Of 13,040 rules, 1,090 fit some of them, and 0 fit all.
    N: leaps 1 by 2, moving or capturing by landing  # 120 moves

    Errors, in 2 games. One slip can spoil later moves, so start with a game's first.
      game 2 (line 8), move 1, a1-a3: no rule for N permits it
      game 4 (line 17), move 1, a1-a3: no rule for N permits it

    """
  with_tool(() => {
    expect run_command("infer --errors 2 --rivals 0", input: (knights + knight_slip).repeat(2))
      == CommandResult { stdout: expected }
  })
}

test "every copy of a slip counts toward the limit on errors" with scenarios {
  expected = """
    Likely rules for 62 moves in 3 games, with 0 errors.
    The limit on errors forced these rules. With no limit, the likely rules have 2 errors.

    N made 62 moves. Of 13,040 rules, 1,090 fit some of them, and 0 fit all.
    N: leaps 1 by 2, moving or capturing by landing  # 60 moves
    N: leaps exactly 2 straight forward, moving or capturing by landing, within its own half  # 2 moves

    """
  with_tool(() => {
    expect run_command("infer --errors 1 --rivals 0", input: knights + knight_slip.repeat(2))
      == CommandResult { stdout: expected }
  })
}

test "no rule is said to fit all of a piece's moves if none permits one of them" with scenarios {
  with_tool(() => {
    leaps = "setup 5/5/5/5/N4\ngame\na1-b3 b3-d4 d4-b3 b3-a1 a1-b5\n"
    expect run_command("infer -e 1", input: leaps).stdout.lines()[2]
      == "N made 5 moves. Of 13,040 rules, 114 fit some of them, and 0 fit all."
  })
}

test "a piece has no entry if its only move captures in a style that its gait can't"
    with scenarios {
  with_tool(() => {
    played = each("setup 2/1p/N1\ngame\na1-b3xb2", "setup Npp1\ngame\na1-d1xb1xc1")
    inferred = run_command("infer -e 1", input: played)
    expect inferred.exit_code == 0 and not inferred.stdout.contains("N made")
  })
}

test "check finds a bad move in a game whose lines end in carriage returns" with scenarios {
  with_tool(() => {
    verdict = run_command("check rook", input: clean + "# An old file\rgame\ra1-b2\r")
    expect verdict.stdout.starts_with("Rejected: 4 moves in 2 games, with 1 error.\n")
    expect verdict.stdout.ends_with("game 2 (line 5), move 1, a1-b2: no rule for R permits it\n")
  })
}

test "check reads rules whose lines end in carriage returns" with scenarios {
  with_tool(() => {
    write_file("old", rook_rules.replace("\n", "\r"))
    expect run_command("check old clean")
      == CommandResult { stdout: "Accepted: 3 moves in 1 game, with 0 errors.\n" }
  })
}

fn refused(message: Str) -> CommandResult {
  CommandResult { exit_code: 2, stderr: "oldrules: {message}\n" }
}

test "input that can't be read is refused" with scenarios {
  with_tool(() => {
    expect run_command("check rook gone") == refused("gone: no such file or folder")
    expect run_command("check gone clean") == refused("gone: no such file or folder")
    expect run_command("check rook", input: "") == refused("standard input: there are no moves")
    expect run_command("check rook", input: "\ngame") == refused(
      "standard input:2: expected a `setup` line before the first game, but found `game`"
    )
    expect run_command("check clean clean") == refused(
      "clean:1: expected a letter, a colon and a rule from the catalog, but found `setup 2r/3/R2`"
    )
    expect run_command("check rook clean -e -1").exit_code == 2
    expect run_command("infer clean --rules 0").exit_code == 2
  })
}

const no_moves_in_title =
  "expected a title with no moves in it (put them on the next line, or after a #)"

test "a move on a game line is refused" with scenarios {
  with_tool(() => {
    write_file("games.txt", "setup 4/4/4/N3\ngame\na1-b3 b3-d4\ngame 1. a1-a4 2. a4-d4\n")
    expect run_command(each("check knight games.txt", "infer games.txt"))
      == refused("games.txt:4: {no_moves_in_title}, but found `a1-a4`")
  })
}

test "a title's first move is named, even if it's off the board or runs into a comment"
    with scenarios {
  with_tool(() => {
    off_board = "setup 4/4/4/N3\ngame Paris 1858 z9xz10xy9=Q a1-b3\nb3-d4 oops\n"
    expect run_command("infer", input: off_board)
      == refused("standard input:2: {no_moves_in_title}, but found `z9xz10xy9=Q`")
    commented = "setup 4/4/4/N3\rgame one\ra1-b3\r  game\ta1-c2# two\r"
    expect run_command("check knight", input: commented)
      == refused("standard input:4: {no_moves_in_title}, but found `a1-c2`")
  })
}

test "a title may have any word that isn't a move, and its comment may have moves" with scenarios {
  played = """
    setup 4/4/4/N3
    game 12. Paris 1-0 (a1-b3) a1-b3, A1-B3 a27-a1 # opens a1-a4
    a1-b3 b3-d4
    game#a1-a4 a4-d4
    a1-c2

    """
  with_tool(() => {
    expect run_command("check knight", input: played)
      == CommandResult { stdout: "Accepted: 3 moves in 2 games, with 0 errors.\n" }
  })
}

const not_a_move = "expected a move, such as e2-e4, e4xd5, c3-e5xd4 or a7-a8=Q"
const not_a_setup = "expected a rectangle of up to 26 by 26, as in `setup k2/.p./2K`"
const not_a_rule = "expected a letter, a colon and a rule from the catalog"

test "a game may end with a result, even if it has no moves" with scenarios {
  played = """
    setup 3n/4/4/N3
    game Paris
    1. a1-b3 d4-c2  2. b3-d2 1-0 Black resigns
    game
    a1-c2 d4xc2
    0-1

    # a new folio
    game
    1/2-1/2# agreed before play
    setup 4/4/4/N3
    game 1-0
    a1-b3 2. *
    """
  with_tool(() => {
    expect run_command("check knight", input: played)
      == CommandResult { stdout: "Accepted: 6 moves in 4 games, with 0 errors.\n" }
  })
}

test "a remark may have keywords, numbers and results in it" with scenarios {
  played = """
    setup 4/4/4/N3
    game
    a1-b3\t0-1 game lost on move 2. (some say 1-0), bad setup # folio 3
    game
    a1-b3 b3-b4 1/2-1/2 ½ each

    """
  expected = """
    Rejected: 3 moves in 2 games, with 1 error.

    Errors, in 1 game. One slip can spoil later moves, so start with a game's first.
      game 2 (line 4), move 2, b3-b4: no rule for N permits it

    """
  with_tool(() => {
    write_file("games.txt", played.replace("\n", "\r"))
    expect run_command("check knight games.txt") == CommandResult { exit_code: 1, stdout: expected }
  })
}

test "infer takes no notice of results" with scenarios {
  played = """
    setup 3n/4/4/N3
    game
    a1-b3 d4-c2 b3-d2 c2-a3 d2-b1 a3xb1 0-1 White has nothing left
    game
    a1-c2 d4-b3 c2-b4 b3-c1
    * the page is torn

    """
  expected = """
    Likely rules for 10 moves in 2 games, with 0 errors.

    N made 10 moves. Of 13,040 rules, 156 fit some of them, and 2 fit all.
    N: leaps 1 by 2, moving or capturing by landing  # 10 moves

    """
  with_tool(() => {
    expect run_command("infer --rivals 0", input: played) == CommandResult { stdout: expected }
  })
}

test "a word on a line after a result is refused" with scenarios {
  no_game = "expected a `game` line after a result"
  with_tool(() => {
    write_file("games.txt", "setup 4/4/4/N3\ngame\na1-c2 1-0\na1-b3 b3-d4\n")
    command = each("infer", "check knight", "emend knight")
    expect run_command("{command} games.txt")
      == refused("games.txt:4: {no_game}, but found `a1-b3`")
    twice = "setup 4/4/4/N3\ngame\na1-c2 * unfinished\n# but see the margin\n\n  1-0\ngame\na1-b3\n"
    expect run_command(command, input: twice)
      == refused("standard input:6: {no_game}, but found `1-0`")
  })
}

test "a word that's nearly a result is refused, and so is a result outside a game" with scenarios {
  with_tool(() => {
    opening = "setup 4/4/4/N3\ngame\na1-b3 1-0\n"
    expect run_command("infer", input: opening + "game\na1-c2 0-0\n")
      == refused("standard input:5: {not_a_move}, but found `0-0`")
    expect run_command("infer", input: opening + "setup 4/4/4/N3\n0-1\n") == refused(
      "standard input:5: expected a `game` line between a setup and its moves, but found `0-1`"
    )
  })
}

test "a move in a remark is refused, and not passed over" with scenarios {
  no_moves = "expected a remark with no moves in it (put them before the result, or after a #)"
  with_tool(() => {
    played = "setup 4/4/4/N3\ngame\na1-b3 1-0 after b3-d4" + each("", "# torn\n", " d4-c2\n")
    expect run_command(each("infer", "check knight", "emend knight"), input: played)
      == refused("standard input:3: {no_moves}, but found `b3-d4`")
  })
}

const setup_on_own_line = "expected `setup` to start its own line"

test "a setup that's joined to a remark is refused" with scenarios {
  with_tool(() => {
    write_file("both", knight_rules + rook_rules)
    (first, second) =
      ("setup 4/4/4/N3\ngame\na1-b3 1-0 resigns", "setup 4/4/4/R3\ngame\na1-a4 a4-d4\n")
    write_file("games.txt", first + second)
    expect run_command(each("infer", "check both", "emend both") + " games.txt")
      == refused("games.txt:3: {setup_on_own_line}, but found `resignssetup`")
  })
}

test "a setup in a title is refused, even for another size of board" with scenarios {
  played =
    "setup 4/4/4/N3\r\ngame\r\na1-b3\r\ngame Lost, next setup\t.../R2# folio 2\r\ngame\r\na1-a2\r\n"
  with_tool(() => {
    expect run_command("infer", input: played)
      == refused("standard input:4: {setup_on_own_line}, but found `setup`")
  })
}

test "a title or a remark may speak of a setup, or have a position" with scenarios {
  played = """
    setup 4/4/4/N3
    game Odd setup 1/2-1/2
    a1-b3 1-0 bad setup again
    game From 4/4/4/N3 # setup 4/4/4/R3
    a1-c2 * the setup and/or 4/4/4/R3, a bad setup
    game setups 4/4/4/R3
    a1-b3

    """
  with_tool(() => {
    write_file("knight", knight_rules.trim() + "  # n: moves likewise\n")
    expect run_command("check knight", input: played)
      == CommandResult { stdout: "Accepted: 3 moves in 3 games, with 0 errors.\n" }
  })
}

test "a word is quoted whole up to 200 characters, and then cut short" with scenarios {
  word = "é".repeat(197) + "END"
  with_tool(() => {
    opening = "setup 4/4/4/N3\ngame\na1-b3 "
    expect run_command("infer", input: opening + word + "\n")
      == refused("standard input:3: {not_a_move}, but found `{word}`")
    expect run_command("infer", input: opening + word + "y".repeat(100) + "\n")
      == refused("standard input:3: {not_a_move}, but found `{word}...`")
  })
}

test "the quote of a long setup is cut short" with scenarios {
  squares = "N".repeat(197) + "END"
  with_tool(() => {
    expect run_command("infer", input: "setup {squares}S\ngame\na1-b3\n")
      == refused("standard input:1: {not_a_setup}, but found `{squares}...`")
  })
}

const not_a_capital = "expected a capital letter, since both sides follow the same rules"

test "a rule for a small letter is refused" with scenarios {
  rule = "p: steps straight back, never capturing"
  with_tool(() => {
    write_file("my.rules", "P: steps straight forward, never capturing\n{rule}\n")
    expect run_command(each("check", "emend") + " my.rules", input: "setup 4/4/P3/4\ngame\na2-a1\n")
      == refused("my.rules:2: {not_a_capital}, but found `{rule}`")
  })
}

test "the quote of a long rule is cut short" with scenarios {
  rule = "N: " + "z".repeat(194) + "END"
  with_tool(() => {
    write_file("long", knight_rules + rule + "y".repeat(50) + "\n")
    expect run_command("check long clean") == refused("long:2: {not_a_rule}, but found `{rule}...`")
  })
}

// Draws at least so many characters, each as its bytes. Some need escaping, and unless it has to be
// valid text, some are stray bytes or the pieces of a character that's cut off.
fn random_chars(edit rng: Rng, count: Int, is_valid: Bool) -> List<List<u8>> {
  valid = ["?", ".", "\u{0}", "é", "€", "😀", "\u{fffd}"]
  invalid: List<List<u8>> = [[0xff], [0xe2, 0x82], [0xf0, 0x9f, 0x98], [0xc0, 0x80], ['?', 0x80]]
  var chars: List<List<u8>> = [['?']]
  while chars.size < count {
    if is_valid or rng.chance(0.7) {
      chars.push(copy valid[rng.below(valid.size)].bytes)
    } else {
      for byte in invalid[rng.below(invalid.size)] { chars.push([byte]) }
    }
  }

  chars
}

fn ascii_chars(text: Str) -> List<List<u8>> { text.bytes.map(byte => copy [byte][..]) }

fn as_quoted(chars: [List<u8>]) -> Text {
  shown = chars.first_items(200).flat_map(char => char).utf8_lossy().replace("\u{0}", "\\x00")
  if chars.size > 200 { "`{shown}...`" } else { "`{shown}`" }
}

test "every refusal quotes the first 200 characters, and says if there are more" (seed: u64)
    with scenarios {
  var rng = random.new(seed)
  count = if rng.chance(0.7) { rng.between(197, 203) } else { rng.between(1, 700) }
  (junk, rule) = (random_chars(edit rng, count, false), random_chars(edit rng, count, true))
  with_tool(() => {
    for problem in parser.Problem.all {
      (before, chars) = match problem {
        :bad_setup => ("\n\nsetup ", junk)
        :other_shape => ("\nsetup K.\nsetup ", ascii_chars("0".repeat(count - 1) + "3"))
        :no_setup => ("\n\n", junk)
        :no_game => ("\nsetup K.\n", junk)
        :move_in_title => ("\nsetup K.\ngame ", ascii_chars("a1-b1" + "xa1".repeat(count / 3)))
        :bad_move => ("setup K.\ngame\n", junk)
        :move_in_remark => ("setup K.\ngame\n* ", ascii_chars("a1-b1" + "xa1".repeat(count / 3)))
        :after_result => ("setup K.\ngame\n*\n", junk)
        :setup_in_prose => ("setup K.\ngame\n* ", junk + ascii_chars("setup"))
      }

      line = if problem is :after_result { 4 } else { 3 }
      after = if problem is :setup_in_prose { " K/k" } else { "" }
      expect run_command("infer", input: concat([before, chars.flat_map(char => char), after]))
        == refused("standard input:{line}: {problem.message}, but found {as_quoted(chars)}")
    }

    write_file("long", rule.flat_map(char => char))
    expect run_command("check long clean")
      == refused("long:1: {not_a_rule}, but found {as_quoted(rule)}")
  })
}

test "a reader that goes away ends the tool with 141" with scenarios {
  with_tool(() => {
    process = start_command("check rook clean")
    process.close_output()
    expect process.wait_for_exit(1m) == 141
  })
}

fn emended(stdout: Str, summary: Str, exit_code: u8 = 0) -> CommandResult {
  CommandResult { exit_code, stdout, stderr: summary + "\n" }
}

test "emend corrects a legal move that spoils later ones" with scenarios {
  with_tool(() => {
    write_file("games.txt", "setup 4/4/4/R3\ngame\na1-a3 a4-d4 d4-d1\ngame Clean\na1-d1\n")
    expect run_command("emend rook games.txt") == emended(
      "setup 4/4/4/R3\ngame\na1-a4 a4-d4 d4-d1  # move 1 was a1-a3\ngame Clean\na1-d1\n",
      "1 correction in 1 game. Errors: 2 before, 0 after.",
    )
  })
}

test "emend breaks ties, and says where it guessed" with scenarios {
  played = """
    setup 4/4/4/R3
    game The earlier move
    a1-a3 a4-a2
    game The smaller change
    a1-b4
    setup 4/4/4/N3
    game ASCII order
    a1-b2

    """
  expected = """
    setup 4/4/4/R3
    game The earlier move
    a1-a4 a4-a2  # move 1 was a1-a3 (1 of 2; next is move 2 as a3-a2)
    game The smaller change
    a1-a4  # move 1 was a1-b4 (1 of 6; next is move 1 as a1-a3)
    setup 4/4/4/N3
    game ASCII order
    a1-b3  # move 1 was a1-b2 (1 of 2; next is move 1 as a1-c2)

    """
  with_tool(() => {
    write_file("both", rook_rules + knight_rules)
    expect run_command("emend both", input: played)
      == emended(expected, "3 corrections in 3 games. Errors: 3 before, 0 after.")
  })
}

test "emend adds and drops victims, and keeps comments, spaces and the ends of lines"
    with scenarios {
  rules = """
    M: steps diagonally forward, never capturing
    M: hops over a neighbor diagonally forward, only capturing by hopping
    K: steps diagonally, never capturing

    """
  played = """
    # Folio 3
    setup 4/4/1m2/M3
    game A victim left out
    1. a1-c3\t2. c3-d4=K # faded
    3. d4-c3  4. c3-b2
    
    setup 3m/4/4/M3
    game A stray x and a stray victim
    a1xb2 d4-c3xb2
    b2-d4xc3=K

    """
  expected = """
    # Folio 3
    setup 4/4/1m2/M3
    game A victim left out
    1. a1-c3xb2\t2. c3-d4=K # faded  # move 1 was a1-c3
    3. d4-c3  4. c3-b2
    
    setup 3m/4/4/M3
    game A stray x and a stray victim
    a1-b2 d4-c3  # move 1 was a1xb2  # move 2 was d4-c3xb2
    b2-d4xc3=K

    """
  end = each("\r\n", "\n", "\r")
  with_tool(() => {
    write_file("draughts", rules)
    write_file("games.txt", played.replace("\n", end))
    expect run_command("emend draughts games.txt") == emended(
      expected.replace("\n", end),
      "3 corrections in 2 games. Errors: 5 before, 0 after.",
    )
  })
}

test "emend makes only so many corrections in a game, and exits with 1 if errors remain"
    with scenarios {
  played = """
    setup 4/4/4/R3
    game
    a1xa2 a2-a3 a4-d4 d4-d1 d1-b1
    setup 4/4/4/R2R
    game Two separate errors
    a1-c3 d1xd2

    """
  expected = """
    setup 4/4/4/R3
    game
    a1xa2 a2-a4 a4-d4 d4-d1 d1-b1  # move 2 was a2-a3
    setup 4/4/4/R2R
    game Two separate errors
    a1-c3 d1-d2  # move 2 was d1xd2

    """
  with_tool(() => {
    expect run_command("emend rook --slips 1", input: played)
      == emended(expected, "2 corrections in 2 games. Errors: 6 before, 2 after.", 1)
    expect run_command("emend rook --slips 0 -e 6", input: played)
      == emended(played, "0 corrections in 0 games. Errors: 6 before, 6 after.")
  })
}

test "emend makes three corrections in a game unless it's told otherwise" with scenarios {
  with_tool(() => {
    expect run_command("emend rook", input: "setup R1\ngame\na1xb1\nb1xa1\na1xb1\nb1xa1").stderr
      == "3 corrections in 1 game. Errors: 4 before, 1 after.\n"
  })
}

test "emend brings a square back onto the board, on a last line that has no end" with scenarios {
  opening = "setup 4/4/4/R3\ngame Off the board\n"
  with_tool(() => {
    expect run_command("emend rook", input: opening + "a1-a9 a4-d4 d4xd1 d1-b1") == emended(
      opening + "a1-a4 a4-d4 d4-d1 d1-b1  # move 1 was a1-a9  # move 3 was d4xd1",
      "2 corrections in 1 game. Errors: 4 before, 0 after.",
    )
  })
}

test "emend leaves a move that has two things wrong" with scenarios {
  played = "setup 4/4/4/R3\ngame Two things wrong in one move\nb2-c3\n"
  with_tool(() => {
    expect run_command("emend rook --errors 1", input: played)
      == emended(played, "0 corrections in 0 games. Errors: 1 before, 1 after.")
  })
}

test "emend leaves a game of more than 1,000 moves as it is" with scenarios {
  rounds = "a1-b1 b1-a1\n".repeat(499)
  opening = "setup W1\ngame 1,000 moves\n{rounds}a1-b1 "
  long = "\ngame 1,001 moves\n{rounds}a1-b1 b1-a1\na1xb1\n"
  with_tool(() => {
    write_file("steps", "W: steps orthogonally, never capturing\n")
    write_file("games.txt", opening + "b1xa1" + long)
    expect run_command("emend steps games.txt") == emended(
      opening + "b1-a1  # move 1000 was b1xa1" + long,
      "1 correction in 1 game. Errors: 2 before, 1 after.\nToo long to correct: 1 game.",
      1,
    )

    // It's only counted if it has errors.
    sound = "setup W1\ngame\n{rounds}{rounds}"
    expect run_command("emend steps", input: sound)
      == emended(sound, "0 corrections in 0 games. Errors: 0 before, 0 after.")
  })
}

test "emend refuses what check does, and prints no records" with scenarios {
  with_tool(() => {
    expect run_command("emend rook", input: "setup 4/4/4/R3\ngame\na1-a3 a4-d4\ngame\na1-a?\n")
      == refused("standard input:5: {not_a_move}, but found `a1-a?`")
    operands =
      each("rook gone", "gone clean", "gone lost", "clean clean", "rook rook", "rook .", "rook")
    refusal = run_command("emend {operands}", input: "")
    expect refusal.exit_code == 2 and refusal == run_command("check {operands}", input: "")
    expect run_command("emend rook clean --slips -1").exit_code == 2
  })
}

test "emend keeps results and remarks, and puts its notes after them" with scenarios {
  played = """
    setup 4/4/4/R3
    game
    a1-a3 a4-d4 d4-d1 1-0 by a long march # folio 9
    game
    * lost
    game
    a1-a3 a4-a2
    0-1 on time

    """
  expected = """
    setup 4/4/4/R3
    game
    a1-a4 a4-d4 d4-d1 1-0 by a long march # folio 9  # move 1 was a1-a3
    game
    * lost
    game
    a1-a4 a4-a2  # move 1 was a1-a3 (1 of 2; next is move 2 as a3-a2)
    0-1 on time

    """
  end = each("\r\n", "\n", "\r")
  with_tool(() => {
    expect run_command("emend rook", input: played.replace("\n", end)) == emended(
      expected.replace("\n", end),
      "2 corrections in 2 games. Errors: 3 before, 0 after.",
    )
  })
}

test "emend keeps a byte-order mark" with scenarios {
  with_tool(() => {
    expect run_command("emend rook", input: "\u{feff}setup R1\ngame\na1xb1").stdout
      == "\u{feff}setup R1\ngame\na1-b1  # move 1 was a1xb1"
  })
}
