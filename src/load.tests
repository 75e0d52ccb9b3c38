import system { FakeDisk }
import ./helpers { records_of }

const byte_order_mark = "\u{feff}"
const first = "# Two setups\nsetup A2/3\ngame\na2-b2\nb2-c2\ngame one\n\n  game\na2-a1 a1-b1=Q\n"
const second = "setup 3/B2\ngame\na1-c1\ngame\na1-b1 b1-b2 b2-c2 c2-c1 c1-a1\ngame\na1-a2"

with Fs, Disk, FileInfo, FileControl = FakeDisk.new()

fn cut_up(text: Str, part_size: Size, piece_size: Size) -> Records {
  Fs.files["records"] = copy text.bytes
  from_file(io.open("records"), part_size, piece_size)
}

test "a file reads the same however it's cut up" {
  text = first + second
  loaded = cut_up(each("", byte_order_mark) + text, each(1, 7, 30, 64, 1000), each(1, 16, 1000))
  expect loaded.games() == records_of(text).games()
}

test "a file reads the same however its lines end" {
  (one, other) = (each("\n", "\r\n", "\r"), each("\n", "\r\n", "\r"))
  text = first.replace("\n", one) + second.replace("\n", other)
  loaded = cut_up(text, each(1, 7, 30, 1000), each(1, 16, 1000))
  expect loaded.games() == records_of(first + second).games()
}

test "a result ends its game, however the file is cut up" {
  (part_size, piece_size) = (each(1, 7, 30, 1000), each(1, 16, 1000))
  ended = first + "1-0 game over\n\n"
  expect cut_up(ended + "game\na2-b2 *\n" + second, part_size, piece_size).games()
    == records_of(first + "\n\ngame\na2-b2\n" + second).games()
  expect cut_up(ended + "b1-c1\n" + second, part_size, piece_size) fails BadLine {
    line: 12,
    reason: :after_result,
    word: "b1-c1",
  }
}

test "the first bad line is named, whichever part it's in" {
  part_size = each(1, 30, 1000)
  expect cut_up(first + "oops\n" + second + " again", part_size, 16) fails BadLine {
    line: 10,
    reason: :bad_move,
    word: "oops",
  }

  expect cut_up(first + second + "\nsetup 4", part_size, 16) fails BadLine {
    line: 17,
    reason: :other_shape,
    ..,
  }

  titled = first + "game two a2-b2\n" + second + "\ngame a1-b1\noops"
  expect cut_up(titled, part_size, 16) fails BadLine {
    line: 10,
    reason: :move_in_title,
    word: "a2-b2",
  }

  expect cut_up("\ngame\n" + first, part_size, 16) fails BadLine { line: 2, reason: :no_setup, .. }
  expect cut_up(each("", "setup 1\ngame\ngame\ngame"), part_size, 16) fails parser.NoRecords {}
}

test "a byte-order mark is only passed over at the very start of a file" {
  (part_size, piece_size) = (each(1, 7, 1000), each(1, 16, 1000))
  word = byte_order_mark + "setup"
  expect cut_up(byte_order_mark.repeat(2) + first, part_size, piece_size) fails BadLine {
    line: 1,
    reason: :no_setup,
    ..,
  }

  expect cut_up(first + byte_order_mark + second, part_size, piece_size) fails BadLine(bad)
    and bad == BadLine { line: 10, reason: :bad_move, word }
}
