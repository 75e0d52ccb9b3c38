// These tests run `infer` on a simulated machine.
import server/scenarios { CommandResult, run_command, write_file }
import ./helpers { dragons }
import ./main { with_tool }

const knights = """
  setup nn2nn/6/6/6/6/NN2NN
  game
  f1-d2 f6-e4 b1-c3 e6-d4 c3xe4 d4-b5 d2-b1 a6-c5 e4xc5 b6-a4 c5xa4 b5-d6
  e1-c2 d6-e4 b1-d2 e4-c5 d2-b1 c5-e4 c2-e1 e4-f6 b1-c3 f6-e4 a4-b2 e4-c5
  e1-c2 c5-e4 b2-d1 e4-c5 a1-b3 c5-e6 c3-b1 e6-d4 b1-d2 d4xc2 b3-c5 c2-b4
  d2-b3 b4-c6 b3-c1 c6-e5 c1-b3 e5-c6 c5-e4 c6-e5 b3-c5 e5-c4 d1-c3 c4-b2
  c5-d3 b2xd3 e4-d2 d3-b2 d2-f3 b2-d3 f3-d4 d3-b2 d4-f3 b2-d3 f3-e1 d3-b4

  """

const knight_slip = "game\na1-a3\n"

test "infer prints rules that check accepts" with scenarios {
  with_tool(() => {
    inferred = run_command("infer clean")
    expect inferred.exit_code == 0
    expect inferred.stdout.starts_with("Likely rules for 3 moves in 1 game, with 0 errors.\n")
    write_file(
      "inferred",
      inferred.stdout.lines().filter(line => line.starts_with("R:")).join("\n"),
    )
    expect run_command("check inferred clean").exit_code == 0
  })
}

test "infer says how many errors it would take" with scenarios {
  with_tool(() => {
    refusal = run_command("infer slipped --rules 2")
    expect refusal.exit_code == 1
    expect refusal.stdout.starts_with(
      "No rule set fits with 0 errors allowed. With up to 2 rules for each piece, it takes 1.\n"
    )
    allowed = run_command("infer slipped -e 1 --rivals 0")
    expect allowed.exit_code == 0
    expect allowed.stdout.ends_with(
      "first.\n  game 2 (line 4), move 3, a2-a3: there's no piece to move\n"
    )
  })
}

test "infer prints the rules, the errors, and a position for each rival" with scenarios {
  steps = """
    setup 4/4/4/W3
    game
    a1-a2 a2-a3 a3-a4 a4-b4 b4-b3 b3-b2 b2-b1 b1-c1 c1-c2 c2-c3 c3-c4 c4-d4 d4-d3 d3-d2 d2-d1
    game
    a1-b1 b1-b2 b2-c2 c2-d2 d2-d3 d3-c3 c3-b3 b3-a3 a3-a2 a2-b2 b2-b3 b3-c3 c3-c2 c2-c1 c1-d1
    game
    a1-d3
    """
  expected = """
    Likely rules for 31 moves in 3 games, with 1 error.

    W made 31 moves. Of 13,040 rules, 1,955 fit some of them, and 0 fit all.
    W: steps orthogonally, moving or capturing by landing  # 30 moves

    Errors, in 1 game. One slip can spoil later moves, so start with a game's first.
      game 3 (line 6), move 1, a1-d3: no rule for W permits it

    Rival for W, 1.0 bits less likely
      drops: steps orthogonally, moving or capturing by landing
      adds:  steps orthogonally, never capturing
      Unlike the likeliest reading, it forbids b2xb3 here:
         4  . . . .
         3  . w . .
         2  . W . .
         1  . . . .
            a b c d

    Rival for W, 2.3 bits less likely
      adds:  leaps 2 by 3, moving or capturing by landing, within its palace
      explains: game 3 (line 6), move 1, a1-d3
      Unlike the likeliest reading, it permits a1-d3 here:
         4  . . . .
         3  . . . .
         2  . . . .
         1  W . . .
            a b c d

    Rival for W, 3.0 bits less likely
      drops: steps orthogonally, moving or capturing by landing
      adds:  steps orthogonally, moving or capturing by flanking
      Unlike the likeliest reading, it forbids b2xb3 here:
         4  . . . .
         3  . w . .
         2  . W . .
         1  . . . .
            a b c d

    """
  with_tool(() => {
    expect run_command("infer -e 1 --rivals 3", input: steps) == CommandResult { stdout: expected }
  })
}

test "a dragon king isn't called a queen, and the search for it is finished" with scenarios {
  expected = """
    Likely rules for 1,000 moves in 11 games, with 0 errors.

    D made 1,000 moves. Of 13,040 rules, 5,000 fit some of them, and 1 fit all.
    D: slides orthogonally, moving or capturing by landing  # 716 moves
    D: steps diagonally, moving or capturing by landing  # 284 moves

    """
  with_tool(() => {
    options = each("", " --rules 2", " --rules 6", " --rules 1000000000")
    expect run_command("infer --rivals 0{options}", input: dragons)
      == CommandResult { stdout: expected }
  })
}

test "infer says when the limit on errors forced its rules" with scenarios {
  expected = """
    Likely rules for 61 moves in 2 games, with 0 errors.
    The limit on errors forced these rules. With no limit, the likely rules have 1 error.

    N made 61 moves. Of 13,040 rules, 1,090 fit some of them, and 0 fit all.
    N: leaps 1 by 2, moving or capturing by landing  # 60 moves
    N: leaps exactly 2 straight forward, moving or capturing by landing, within its own half  # 1 move

    """
  with_tool(() => {
    expect run_command("infer --rivals 0", input: knights + knight_slip)
      == CommandResult { stdout: expected }
  })
}

test "a slip is still an error when its file is there twice" with scenarios {
  expected = """
    Likely rules for 122 moves in 4 games, with 2 errors.

    N made 122 moves. Of 13,040 rules, 1,090 fit some of them, and 0 fit all.
    N: leaps 1 by 2, moving or capturing by landing  # 120 moves

    Errors, in 2 games. One slip can spoil later moves, so start with a game's first.
      game 2 (line 8), move 1, a1-a3: no rule for N permits it
      game 4 (line 17), move 1, a1-a3: no rule for N permits it

    """
  with_tool(() => {
    expect run_command("infer --errors 2 --rivals 0", input: (knights + knight_slip).repeat(2))
      == CommandResult { stdout: expected }
  })
}

test "every copy of a slip counts toward the limit on errors" with scenarios {
  expected = """
    Likely rules for 62 moves in 3 games, with 0 errors.
    The limit on errors forced these rules. With no limit, the likely rules have 2 errors.

    N made 62 moves. Of 13,040 rules, 1,090 fit some of them, and 0 fit all.
    N: leaps 1 by 2, moving or capturing by landing  # 60 moves
    N: leaps exactly 2 straight forward, moving or capturing by landing, within its own half  # 2 moves

    """
  with_tool(() => {
    expect run_command("infer --errors 1 --rivals 0", input: knights + knight_slip.repeat(2))
      == CommandResult { stdout: expected }
  })
}

test "no rule is said to fit all of a piece's moves if none permits one of them" with scenarios {
  with_tool(() => {
    leaps = "setup 5/5/5/5/N4\ngame\na1-b3 b3-d4 d4-b3 b3-a1 a1-b5\n"
    expect run_command("infer -e 1", input: leaps).stdout.lines()[2]
      == "N made 5 moves. Of 13,040 rules, 114 fit some of them, and 0 fit all."
  })
}

test "a piece has no entry if its only move captures in a style that its gait can't"
    with scenarios {
  with_tool(() => {
    played = each("setup 2/1p/N1\ngame\na1-b3xb2", "setup Npp1\ngame\na1-d1xb1xc1")
    inferred = run_command("infer -e 1", input: played)
    expect inferred.exit_code == 0 and not inferred.stdout.contains("N made")
  })
}

test "if no rule set fits, infer goes on to the likely rules with no limit" with scenarios {
  played = """
    setup 3n/4/4/N3
    game
    a1-b3 d4-c2 b3-d2 c2-a3 d2-b1 a3xb1
    game
    a1-c2 d4-b3 c2-b4 b3-c1 d1-b2

    """
  expected = """
    No rule set fits with 0 errors allowed. With up to 2 rules for each piece, it takes 1.
    With no limit, these are the likely rules for 11 moves in 2 games, with 1 error.

    N made 10 moves. Of 13,040 rules, 156 fit some of them, and 2 fit all.
    N: leaps 1 by 2, moving or capturing by landing  # 10 moves

    Errors, in 1 game. One slip can spoil later moves, so start with a game's first.
      game 2 (line 4), move 5, d1-b2: there's no piece to move

    """
  with_tool(() => {
    expect run_command("infer --rules 2 --rivals 0", input: played)
      == CommandResult { exit_code: 1, stdout: expected }
  })
}

test "infer shows one rival for a piece unless it's told otherwise" with scenarios {
  played = """
    setup 4/4/4/W3
    game
    a1-a2 a2-a3 a3-a4 a4-b4 b4-b3 b3-b2 b2-b1 b1-c1 c1-c2 c2-c3 c3-c4 c4-d4 d4-d3 d3-d2 d2-d1
    game
    a1-b1 b1-b2 b2-c2 c2-d2 d2-d3 d3-c3 c3-b3 b3-a3 a3-a2 a2-b2

    """
  expected = """
    Likely rules for 25 moves in 2 games, with 0 errors.

    W made 25 moves. Of 13,040 rules, 1,925 fit some of them, and 50 fit all.
    W: steps orthogonally, moving or capturing by landing  # 25 moves

    Rival for W, 1.0 bits less likely
      drops: steps orthogonally, moving or capturing by landing
      adds:  steps orthogonally, never capturing
      Unlike the likeliest reading, it forbids b2xb3 here:
         4  . . . .
         3  . w . .
         2  . W . .
         1  . . . .
            a b c d

    """
  with_tool(() => {
    expect run_command("infer", input: played) == CommandResult { stdout: expected }
  })
}
