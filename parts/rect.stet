import ./sums { has_no_repeats }

// A rectangle of lamps. Its place counts from the top left of the sign.
pub data Rect { left: Size, top: Size, width: Size, height: Size }

pub fn Rect.right(self) -> Int { @left + @width }
pub fn Rect.bottom(self) -> Int { @top + @height }

pub fn Rect.overlaps(self, other: Rect) -> Bool {
  claim if result {
    @has(max(@left, other.left), max(@top, other.top))
      and other.has(max(@left, other.left), max(@top, other.top))
  } else {
    every (x, y) in @lamps() { not other.has(x, y) }
  }

  max(@left, other.left) < min(@right(), other.right())
    and max(@top, other.top) < min(@bottom(), other.bottom())
}

internal spec fn Rect.has(self, x: Int, y: Int) -> Bool {
  @left <= x < @right() and @top <= y < @bottom()
}

// The column and row of each of its lamps.
internal spec fn Rect.lamps(self) -> [(Int, Int)] { @lamps_in_rows(@height) }

internal spec fn Rect.lamps_in_rows(self, rows: Int) -> [(Int, Int)] {
  opaque

  decreases rows

  claim every (x, y) in result { @left <= x < @right() and @top <= y < @top + rows }
  claim has_no_repeats(result)

  if rows <= 0 { return [] }
  @lamps_in_rows(rows - 1) + range_list(0, @width).map(x => (@left + x, @top + rows - 1))
}

pub proof fn is_listed(rect: Rect, rows: Int, x: Int, y: Int) {
  decreases rows

  claim if rect.left <= x < rect.right() and rect.top <= y < rect.top + rows {
    rect.lamps_in_rows(rows).has((x, y))
  }

  if rows > 0 {
    is_listed(rect, rows - 1, x, y)
    if rect.left <= x < rect.right() {
      prove rect.lamps_in_rows(rows)[rect.lamps_in_rows(rows - 1).size + x - rect.left]
        == (x, rect.top + rows - 1)
    }
  }
}
