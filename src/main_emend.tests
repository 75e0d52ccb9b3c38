// These tests run `emend` on a simulated machine.
import server/scenarios { CommandResult, run_command, write_file }
import ./helpers { draughts }
import ./main { knight_rules, not_a_move, refused, rook_rules, with_tool }

fn emended(stdout: Str, summary: Str, exit_code: u8 = 0) -> CommandResult {
  CommandResult { exit_code, stdout, stderr: summary + "\n" }
}

test "emend corrects a legal move that spoils later ones" with scenarios {
  with_tool(() => {
    write_file("games.txt", "setup 4/4/4/R3\ngame\na1-a3 a4-d4 d4-d1\ngame Clean\na1-d1\n")
    expect run_command("emend rook games.txt") == emended(
      "setup 4/4/4/R3\ngame\na1-a4 a4-d4 d4-d1  # move 1 was a1-a3\ngame Clean\na1-d1\n",
      "1 correction in 1 game. Errors: 2 before, 0 after.",
    )
  })
}

test "emend breaks ties, and says where it guessed" with scenarios {
  played = """
    setup 4/4/4/R3
    game The earlier move
    a1-a3 a4-a2
    game The smaller change
    a1-b4
    setup 4/4/4/N3
    game ASCII order
    a1-b2

    """
  expected = """
    setup 4/4/4/R3
    game The earlier move
    a1-a4 a4-a2  # move 1 was a1-a3 (1 of 2; next is move 2 as a3-a2)
    game The smaller change
    a1-a4  # move 1 was a1-b4 (1 of 6; next is move 1 as a1-a3)
    setup 4/4/4/N3
    game ASCII order
    a1-b3  # move 1 was a1-b2 (1 of 2; next is move 1 as a1-c2)

    """
  with_tool(() => {
    write_file("both", rook_rules + knight_rules)
    expect run_command("emend both", input: played)
      == emended(expected, "3 corrections in 3 games. Errors: 3 before, 0 after.")
  })
}

test "emend adds and drops victims, and keeps comments, spaces and the ends of lines"
    with scenarios {
  rules = """
    M: steps diagonally forward, never capturing
    M: hops over a neighbor diagonally forward, only capturing by hopping
    K: steps diagonally, never capturing

    """
  played = """
    # Folio 3
    setup 4/4/1m2/M3
    game A victim left out
    1. a1-c3\t2. c3-d4=K # faded
    3. d4-c3  4. c3-b2
    
    setup 3m/4/4/M3
    game A stray x and a stray victim
    a1xb2 d4-c3xb2
    b2-d4xc3=K

    """
  expected = """
    # Folio 3
    setup 4/4/1m2/M3
    game A victim left out
    1. a1-c3xb2\t2. c3-d4=K # faded  # move 1 was a1-c3
    3. d4-c3  4. c3-b2
    
    setup 3m/4/4/M3
    game A stray x and a stray victim
    a1-b2 d4-c3  # move 1 was a1xb2  # move 2 was d4-c3xb2
    b2-d4xc3=K

    """
  end = each("\r\n", "\n", "\r")
  with_tool(() => {
    write_file("draughts", rules)
    write_file("games.txt", played.replace("\n", end))
    expect run_command("emend draughts games.txt") == emended(
      expected.replace("\n", end),
      "3 corrections in 2 games. Errors: 5 before, 0 after.",
    )
  })
}

test "emend makes only so many corrections in a game, and exits with 1 if errors remain"
    with scenarios {
  played = """
    setup 4/4/4/R3
    game
    a1xa2 a2-a3 a4-d4 d4-d1 d1-b1
    setup 4/4/4/R2R
    game Two separate errors
    a1-c3 d1xd2

    """
  expected = """
    setup 4/4/4/R3
    game
    a1xa2 a2-a4 a4-d4 d4-d1 d1-b1  # move 2 was a2-a3
    setup 4/4/4/R2R
    game Two separate errors
    a1-c3 d1-d2  # move 2 was d1xd2

    """
  with_tool(() => {
    expect run_command("emend rook --slips 1", input: played)
      == emended(expected, "2 corrections in 2 games. Errors: 6 before, 2 after.", 1)
    expect run_command("emend rook --slips 0 -e 6", input: played)
      == emended(played, "0 corrections in 0 games. Errors: 6 before, 6 after.")
  })
}

test "emend makes three corrections in a game unless it's told otherwise" with scenarios {
  with_tool(() => {
    expect run_command("emend rook", input: "setup R1\ngame\na1xb1\nb1xa1\na1xb1\nb1xa1").stderr
      == "3 corrections in 1 game. Errors: 4 before, 1 after.\n"
  })
}

test "emend brings a square back onto the board, on a last line that has no end" with scenarios {
  opening = "setup 4/4/4/R3\ngame Off the board\n"
  with_tool(() => {
    expect run_command("emend rook", input: opening + "a1-a9 a4-d4 d4xd1 d1-b1") == emended(
      opening + "a1-a4 a4-d4 d4-d1 d1-b1  # move 1 was a1-a9  # move 3 was d4xd1",
      "2 corrections in 1 game. Errors: 4 before, 0 after.",
    )
  })
}

test "emend leaves a move that has two things wrong" with scenarios {
  played = "setup 4/4/4/R3\ngame Two things wrong in one move\nb2-c3\n"
  with_tool(() => {
    expect run_command("emend rook --errors 1", input: played)
      == emended(played, "0 corrections in 0 games. Errors: 1 before, 1 after.")
  })
}

test "emend leaves a game of more than 1,000 moves as it is" with scenarios {
  rounds = "a1-b1 b1-a1\n".repeat(499)
  opening = "setup W1\ngame 1,000 moves\n{rounds}a1-b1 "
  long = "\ngame 1,001 moves\n{rounds}a1-b1 b1-a1\na1xb1\n"
  with_tool(() => {
    write_file("steps", "W: steps orthogonally, never capturing\n")
    write_file("games.txt", opening + "b1xa1" + long)
    expect run_command("emend steps games.txt") == emended(
      opening + "b1-a1  # move 1000 was b1xa1" + long,
      "1 correction in 1 game. Errors: 2 before, 1 after.\nToo long to correct: 1 game.",
      1,
    )

    // It's only counted if it has errors.
    sound = "setup W1\ngame\n{rounds}{rounds}"
    expect run_command("emend steps", input: sound)
      == emended(sound, "0 corrections in 0 games. Errors: 0 before, 0 after.")
  })
}

test "emend refuses what check does, and prints no records" with scenarios {
  with_tool(() => {
    expect run_command("emend rook", input: "setup 4/4/4/R3\ngame\na1-a3 a4-d4\ngame\na1-a?\n")
      == refused("standard input:5: {not_a_move}, but found `a1-a?`")
    operands =
      each("rook gone", "gone clean", "gone lost", "clean clean", "rook rook", "rook .", "rook")
    refusal = run_command("emend {operands}", input: "")
    expect refusal.exit_code == 2 and refusal == run_command("check {operands}", input: "")
    expect run_command("emend rook clean --slips -1").exit_code == 2
  })
}

test "emend keeps results and remarks, and puts its notes after them" with scenarios {
  played = """
    setup 4/4/4/R3
    game
    a1-a3 a4-d4 d4-d1 1-0 by a long march # folio 9
    game
    * lost
    game
    a1-a3 a4-a2
    0-1 on time

    """
  expected = """
    setup 4/4/4/R3
    game
    a1-a4 a4-d4 d4-d1 1-0 by a long march # folio 9  # move 1 was a1-a3
    game
    * lost
    game
    a1-a4 a4-a2  # move 1 was a1-a3 (1 of 2; next is move 2 as a3-a2)
    0-1 on time

    """
  end = each("\r\n", "\n", "\r")
  with_tool(() => {
    expect run_command("emend rook", input: played.replace("\n", end)) == emended(
      expected.replace("\n", end),
      "2 corrections in 2 games. Errors: 3 before, 0 after.",
    )
  })
}

test "emend keeps a byte-order mark" with scenarios {
  with_tool(() => {
    expect run_command("emend rook", input: "\u{feff}setup R1\ngame\na1xb1").stdout
      == "\u{feff}setup R1\ngame\na1-b1  # move 1 was a1xb1"
  })
}

test "emend only takes the word game for a game at the start of a line" with scenarios {
  played = """
    \u{feff}setup 4/4/4/R3
    game The game of the setup
    a1-d1 1-0 a short game
    game
    # game
      game
    1. a1xa4=q# game
    2. a4-d1 * game over
    """
  expected = """
    \u{feff}setup 4/4/4/R3
    game The game of the setup
    a1-d1 1-0 a short game
    game
    # game
      game
    1. a1-a4=q# game  # move 1 was a1xa4=q
    2. a4-d1 * game over
    """
  with_tool(() => {
    write_file(
      "both",
      rook_rules + "Q: slides in all eight directions, moving or capturing by landing\n",
    )
    expect run_command("emend both", input: played)
      == emended(expected, "1 correction in 1 game. Errors: 1 before, 0 after.")
  })
}

test "emend refuses records that have a result but no moves" with scenarios {
  with_tool(() => {
    expect run_command("emend rook", input: "setup 4/4/4/R3\ngame Lost # a1-a4\n1. *\n")
      == refused("standard input: there are no moves")
  })
}

test "draughts gets its true rules by infer, emend and infer again, as README.md shows"
    with scenarios {
  with_tool(() => {
    write_file("draughts.txt", draughts)
    report = run_command("infer draughts.txt --errors 20").stdout
    write_file("draughts.rules", report.lines().filter(line => line.get(1) == ':').join("\n"))
    corrected = run_command("emend draughts.rules draughts.txt")
    expect corrected.stderr == "2 corrections in 2 games. Errors: 16 before, 0 after.\n"
    again = run_command("infer", input: corrected.stdout)
    expect again.exit_code == 0
    expect again.stdout.lines().filter(line => line.starts_with("K:")) == [
      "K: steps diagonally, never capturing  # 227 moves",
      "K: hops over a neighbor diagonally, only capturing by hopping  # 16 moves",
    ]
  })
}
