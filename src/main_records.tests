// These tests run the commands on a simulated machine, to try setups, titles, results and remarks.
import server/scenarios { CommandResult, run_command, write_file }
import ./main { knight_rules, not_a_move, refused, rook_rules, with_tool }

const no_moves_in_title =
  "expected a title with no moves in it (put them on the next line, or after a #)"

const setup_on_own_line = "expected `setup` to start its own line"

test "a move on a game line is refused" with scenarios {
  with_tool(() => {
    write_file("games.txt", "setup 4/4/4/N3\ngame\na1-b3 b3-d4\ngame 1. a1-a4 2. a4-d4\n")
    expect run_command(each("check knight games.txt", "infer games.txt"))
      == refused("games.txt:4: {no_moves_in_title}, but found `a1-a4`")
  })
}

test "a title's first move is named, even if it's off the board or runs into a comment"
    with scenarios {
  with_tool(() => {
    off_board = "setup 4/4/4/N3\ngame Paris 1858 z9xz10xy9=Q a1-b3\nb3-d4 oops\n"
    expect run_command("infer", input: off_board)
      == refused("standard input:2: {no_moves_in_title}, but found `z9xz10xy9=Q`")
    commented = "setup 4/4/4/N3\rgame one\ra1-b3\r  game\ta1-c2# two\r"
    expect run_command("check knight", input: commented)
      == refused("standard input:4: {no_moves_in_title}, but found `a1-c2`")
  })
}

test "a title may have any word that isn't a move, and its comment may have moves" with scenarios {
  played = """
    setup 4/4/4/N3
    game 12. Paris 1-0 (a1-b3) a1-b3, A1-B3 a27-a1 # opens a1-a4
    a1-b3 b3-d4
    game#a1-a4 a4-d4
    a1-c2

    """
  with_tool(() => {
    expect run_command("check knight", input: played)
      == CommandResult { stdout: "Accepted: 3 moves in 2 games, with 0 errors.\n" }
  })
}

test "a game may end with a result, even if it has no moves" with scenarios {
  played = """
    setup 3n/4/4/N3
    game Paris
    1. a1-b3 d4-c2  2. b3-d2 1-0 Black resigns
    game
    a1-c2 d4xc2
    0-1

    # a new folio
    game
    1/2-1/2# agreed before play
    setup 4/4/4/N3
    game 1-0
    a1-b3 2. *
    """
  with_tool(() => {
    expect run_command("check knight", input: played)
      == CommandResult { stdout: "Accepted: 6 moves in 4 games, with 0 errors.\n" }
  })
}

test "a remark may have keywords, numbers and results in it" with scenarios {
  played = """
    setup 4/4/4/N3
    game
    a1-b3\t0-1 game lost on move 2. (some say 1-0), bad setup # folio 3
    game
    a1-b3 b3-b4 1/2-1/2 ½ each

    """
  expected = """
    Rejected: 3 moves in 2 games, with 1 error.

    Errors, in 1 game. One slip can spoil later moves, so start with a game's first.
      game 2 (line 4), move 2, b3-b4: no rule for N permits it

    """
  with_tool(() => {
    write_file("games.txt", played.replace("\n", "\r"))
    expect run_command("check knight games.txt") == CommandResult { exit_code: 1, stdout: expected }
  })
}

test "infer takes no notice of results" with scenarios {
  played = """
    setup 3n/4/4/N3
    game
    a1-b3 d4-c2 b3-d2 c2-a3 d2-b1 a3xb1 0-1 White has nothing left
    game
    a1-c2 d4-b3 c2-b4 b3-c1
    * the page is torn

    """
  expected = """
    Likely rules for 10 moves in 2 games, with 0 errors.

    N made 10 moves. Of 13,040 rules, 156 fit some of them, and 2 fit all.
    N: leaps 1 by 2, moving or capturing by landing  # 10 moves

    """
  with_tool(() => {
    expect run_command("infer --rivals 0", input: played) == CommandResult { stdout: expected }
  })
}

test "a word on a line after a result is refused" with scenarios {
  no_game = "expected a `game` line after a result"
  with_tool(() => {
    write_file("games.txt", "setup 4/4/4/N3\ngame\na1-c2 1-0\na1-b3 b3-d4\n")
    command = each("infer", "check knight", "emend knight")
    expect run_command("{command} games.txt")
      == refused("games.txt:4: {no_game}, but found `a1-b3`")
    twice = "setup 4/4/4/N3\ngame\na1-c2 * unfinished\n# but see the margin\n\n  1-0\ngame\na1-b3\n"
    expect run_command(command, input: twice)
      == refused("standard input:6: {no_game}, but found `1-0`")
  })
}

test "a word that's nearly a result is refused, and so is a result outside a game" with scenarios {
  with_tool(() => {
    opening = "setup 4/4/4/N3\ngame\na1-b3 1-0\n"
    expect run_command("infer", input: opening + "game\na1-c2 0-0\n")
      == refused("standard input:5: {not_a_move}, but found `0-0`")
    expect run_command("infer", input: opening + "setup 4/4/4/N3\n0-1\n") == refused(
      "standard input:5: expected a `game` line between a setup and its moves, but found `0-1`"
    )
  })
}

test "a move in a remark is refused, and not passed over" with scenarios {
  no_moves = "expected a remark with no moves in it (put them before the result, or after a #)"
  with_tool(() => {
    played = "setup 4/4/4/N3\ngame\na1-b3 1-0 after b3-d4" + each("", "# torn\n", " d4-c2\n")
    expect run_command(each("infer", "check knight", "emend knight"), input: played)
      == refused("standard input:3: {no_moves}, but found `b3-d4`")
  })
}

test "a setup that's joined to a remark is refused" with scenarios {
  with_tool(() => {
    write_file("both", knight_rules + rook_rules)
    (first, second) =
      ("setup 4/4/4/N3\ngame\na1-b3 1-0 resigns", "setup 4/4/4/R3\ngame\na1-a4 a4-d4\n")
    write_file("games.txt", first + second)
    expect run_command(each("infer", "check both", "emend both") + " games.txt")
      == refused("games.txt:3: {setup_on_own_line}, but found `resignssetup`")
  })
}

test "a setup in a title is refused, even for another size of board" with scenarios {
  played =
    "setup 4/4/4/N3\r\ngame\r\na1-b3\r\ngame Lost, next setup\t.../R2# folio 2\r\ngame\r\na1-a2\r\n"
  with_tool(() => {
    expect run_command("infer", input: played)
      == refused("standard input:4: {setup_on_own_line}, but found `setup`")
  })
}

test "a title or a remark may speak of a setup, or have a position" with scenarios {
  played = """
    setup 4/4/4/N3
    game Odd setup 1/2-1/2
    a1-b3 1-0 bad setup again
    game From 4/4/4/N3 # setup 4/4/4/R3
    a1-c2 * the setup and/or 4/4/4/R3, a bad setup
    game setups 4/4/4/R3
    a1-b3

    """
  with_tool(() => {
    write_file("knight", knight_rules.trim() + "  # n: moves likewise\n")
    expect run_command("check knight", input: played)
      == CommandResult { stdout: "Accepted: 3 moves in 3 games, with 0 errors.\n" }
  })
}

test "a setup that's in a remark is named before a move that follows it" with scenarios {
  played = "setup 4/4/4/N3\ngame\na1-b3 0-1 next setup 4/4/4/R3 then a1-a4\n"
  with_tool(() => {
    expect run_command("infer", input: played)
      == refused("standard input:3: {setup_on_own_line}, but found `setup`")
  })
}

test "a setup of another size is named before a later problem" with scenarios {
  played = "setup 4/4/4/N3\ngame\na1-b3\nsetup 5/5/5/N4 # wider\ngame\na1-b3 oops\n"
  with_tool(() => {
    expect run_command("infer", input: played) == refused(
      "standard input:4: this board isn't the same size as the first one, but found `5/5/5/N4`"
    )
  })
}
