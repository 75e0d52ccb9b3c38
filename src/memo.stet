// A sparse table of labels. Each is 0 until it's put, and a row takes no room until then.

pub const row_count = 4 * 2048

// The rows that are still blank all share the first.
pub type Memo { pub readonly width: Size, starts: [u32; row_count], labels: List<u16> }
  claim @width <= @labels.size and every column in 0..@width { @labels[column] == 0 }
  claim every start in @starts {
    start + @width <= @labels.size and (start == 0 or start >= @width)
  }
  claim every row, start in @starts {
    every other in 0..row_count {
      start == 0
        or other == row
        or start + @width <= @starts[other]
        or @starts[other] + @width <= start
    }
  }

pub fn Memo.new(width: Size) -> Memo {
  claim result.width == width
  claim every row in 0..row_count {
    every column in 0..width { result.at(row, column) == 0 }
  }

  Memo { width, starts: [0; row_count], labels: List.filled(width, 0) }
}

pub spec fn Memo.at(self, row: Int, column: Int) -> u16 {
  if 0 <= row < row_count and 0 <= column < @width { @labels[@starts[row] + column] } else { 0 }
}

pub inline fn Memo.get(self, row: Int, column: Int) -> u16 {
  claim if 0 <= column < @width { result == @at(row, column) }

  @labels[Int(@starts[row]) + column]
}

pub fn Memo.put(edit self, row: Int, column: Int, label: u16) {
  require 0 <= column < @width
  claim @is_put(old self, row, column, label)

  if @starts[row] == 0 {
    @starts[row] = u32(@labels.size)
    @labels.grow_by(@width, 0)
  }

  @labels[Int(@starts[row]) + column] = label
}

// Says whether this one label is all that differs from an earlier memo.
pub spec fn Memo.is_put(self, earlier: Memo, row: Int, column: Int, label: u16) -> Bool {
  @width == earlier.width and every other_row in 0..row_count {
    every other in 0..@width {
      @at(other_row, other)
        == if other_row == row and other == column { label } else { earlier.at(other_row, other) }
    }
  }
}
