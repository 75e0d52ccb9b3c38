import ./board { Shape }
import ./helpers { board_of, move_of, records_of }

test "each game begins from the latest setup" {
  records = records_of("""
    # Three games
    setup k1/1K
    game The first  # It has a title.
    1. b1-b2 a2-a1

    2. b2-a2
    game
      setup\tK1/1k
    game
    a2xb1
    """)
  expect records.shape == Shape { width: 2, height: 2 }
  expect records.move_count() == 4
  expect records.games().map(game => game.line) == [3, 7, 9]
  expect records.games().map(game => game.start.rows().join("/")) == ["k./.K", "k./.K", "K./.k"]
  expect records.games()[0].moves == [move_of("b1-b2"), move_of("a2-a1"), move_of("b2-a2")]
}

test "a line that can't be read is named" {
  expect records_of("setup") fails BadLine { line: 1, problem: :bad_setup, .. }
  expect records_of("setup K. K.") fails BadLine { line: 1, problem: :bad_setup, .. }
  expect records_of("setup K.\nsetup K..") fails BadLine { line: 2, problem: :other_shape, .. }
  expect records_of(each("\ngame", "\na1-b1")) fails BadLine { line: 2, problem: :no_setup, .. }
  expect records_of("setup K.\ngame\nsetup .K\na1-b1") fails BadLine { problem: :no_game, .. }
  expect records_of("setup K.\ngame\na1-b1 Kb1") fails BadLine {
    line: 3,
    problem: :bad_move,
    word: "Kb1",
  }
}

test "records need a move" {
  expect records_of(each("", "setup K.", "setup K.\ngame\n1.")) fails NoRecords {}
}
