// These tests run the real main on a simulated machine. This file has what all such tests share,
// and those of `check` and of failures that any command can have. The rest are in main_*.tests.
import server/scenarios { CommandResult, run_command, start_command, write_file }

pub const rook_rules =
  "# Just one piece\n\nR: slides orthogonally, moving or capturing by landing\n"

pub const knight_rules = "N: leaps 1 by 2, moving or capturing by landing\n"
const clean = "setup 2r/3/R2\ngame\na1-a3 c3-c1 a3-b3\n"
const slipped = "setup 2r/3/R2\ngame\na1-a3\ngame\na1-b2 c3-c1 a2-a3\n"

pub const not_a_move = "expected a move, such as e2-e4, e4xd5, c3-e5xd4 or a7-a8=Q"

pub fn with_tool(scene: fn()) {
  files = [("rook", rook_rules), ("knight", knight_rules), ("clean", clean), ("slipped", slipped)]
  scenarios.run(main, autostart: false, files: files.map(x => (x.0, x.1.bytes)), scene)
}

pub fn refused(message: Str) -> CommandResult {
  CommandResult { exit_code: 2, stderr: "oldrules: {message}\n" }
}

test "check accepts rules that explain every move" with scenarios {
  with_tool(() => {
    accepted = CommandResult { stdout: "Accepted: 3 moves in 1 game, with 0 errors.\n" }
    expect run_command("check rook clean") == accepted
    expect run_command("check rook", input: clean) == accepted
  })
}

test "check lists the errors, and rejects the rules if there are too many" with scenarios {
  errors = """
    4 moves in 2 games, with 2 errors.

    Errors, in 1 game. One slip can spoil later moves, so start with a game's first.
      game 2 (line 4), move 1, a1-b2: no rule for R permits it
      game 2 (line 4), move 3, a2-a3: there's no piece to move

    """
  with_tool(() => {
    expect run_command("check rook slipped -e 1")
      == CommandResult { exit_code: 1, stdout: "Rejected: {errors}" }
    expect run_command("check rook slipped -e 2") == CommandResult { stdout: "Accepted: {errors}" }
  })
}

test "check gives each kind of error its own reason" with scenarios {
  played = """
    setup 3r/4/4/RR2
    game
    a1-a5 c3-c4 a1-a1
    game
    a1xa3 b1-b3xd3 a3-b3 b3-c4 c4xd4

    """
  expected = """
    Rejected: 8 moves in 2 games, with 7 errors.

    Errors, in 2 games. One slip can spoil later moves, so start with a game's first.
      game 1 (line 2), move 1, a1-a5: it names a square that's off the board
      game 1 (line 2), move 2, c3-c4: there's no piece to move
      game 1 (line 2), move 3, a1-a1: it goes nowhere
      game 2 (line 4), move 1, a1xa3: there's no enemy to capture
      game 2 (line 4), move 2, b1-b3xd3: there's no enemy to capture
      game 2 (line 4), move 3, a3-b3: it lands on a piece of its own side
      game 2 (line 4), move 4, b3-c4: no rule for R permits it

    """
  with_tool(() => {
    expect run_command("check rook --errors 6", input: played)
      == CommandResult { exit_code: 1, stdout: expected }
  })
}

test "check keeps to zones, blocked leaps, and captures by flanking, approach and withdrawal"
    with scenarios {
  rules = """
    S: slides orthogonally, moving or capturing by flanking, not onto the center
    F: steps in all eight directions, moving or capturing by approach
    F: steps in all eight directions, only capturing by withdrawal
    H: leaps unless blocked 1 by 2, never capturing, within its own half

    """
  played = """
    setup 1S3/1s3/S4/5/5
    game
    a3-b3xb4
    game
    a3-c3
    setup 5/5/5/5/fF1ff
    game
    b1-c1xd1xe1
    game
    b1-c1xa1
    game
    b1-c1xe1
    setup h4/5/5/H4/H4
    game
    a1-c2 a5-b3 a2-b4
    game
    a1-b3

    """
  expected = """
    Accepted: 9 moves in 7 games, with 4 errors.

    Errors, in 4 games. One slip can spoil later moves, so start with a game's first.
      game 2 (line 4), move 1, a3-c3: no rule for S permits it
      game 5 (line 11), move 1, b1-c1xe1: no rule for F permits it
      game 6 (line 14), move 3, a2-b4: no rule for H permits it
      game 7 (line 16), move 1, a1-b3: no rule for H permits it

    """
  with_tool(() => {
    write_file("my.rules", rules)
    write_file("games.txt", played)
    expect run_command("check my.rules games.txt -e 4") == CommandResult { stdout: expected }
  })
}

test "check finds a bad move in a game whose lines end in carriage returns" with scenarios {
  with_tool(() => {
    verdict = run_command("check rook", input: clean + "# An old file\rgame\ra1-b2\r")
    expect verdict.stdout.starts_with("Rejected: 4 moves in 2 games, with 1 error.\n")
    expect verdict.stdout.ends_with("game 2 (line 5), move 1, a1-b2: no rule for R permits it\n")
  })
}

test "check reads rules whose lines end in carriage returns" with scenarios {
  with_tool(() => {
    write_file("old", rook_rules.replace("\n", "\r"))
    expect run_command("check old clean")
      == CommandResult { stdout: "Accepted: 3 moves in 1 game, with 0 errors.\n" }
  })
}

test "input that can't be read is refused" with scenarios {
  with_tool(() => {
    expect run_command("check rook gone") == refused("gone: no such file or folder")
    expect run_command("check gone clean") == refused("gone: no such file or folder")
    expect run_command("check rook", input: "") == refused("standard input: there are no moves")
    expect run_command("check rook", input: "\ngame") == refused(
      "standard input:2: expected a `setup` line before the first game, but found `game`"
    )
    expect run_command("check clean clean") == refused(
      "clean:1: expected a letter, a colon and a rule from the catalog, but found `setup 2r/3/R2`"
    )
    expect run_command("check rook clean -e -1").exit_code == 2
    expect run_command("infer clean --rules 0").exit_code == 2
  })
}

test "a rule for a small letter is refused" with scenarios {
  not_a_capital = "expected a capital letter, since both sides follow the same rules"
  rule = "p: steps straight back, never capturing"
  with_tool(() => {
    write_file("my.rules", "P: steps straight forward, never capturing\n{rule}\n")
    expect run_command(each("check", "emend") + " my.rules", input: "setup 4/4/P3/4\ngame\na2-a1\n")
      == refused("my.rules:2: {not_a_capital}, but found `{rule}`")
  })
}

test "a reader that goes away ends the tool with 141" with scenarios {
  with_tool(() => {
    process = start_command("check rook clean")
    process.close_output()
    expect process.wait_for_exit(1m) == 141
  })
}
