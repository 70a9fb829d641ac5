// Says how far a scrolling text has moved at each moment.
//
// The text waits with its start in view, and then moves left a column at a time. After a gap, its
// start comes in again from the right. When that reaches the left edge, it all repeats.

pub data Scroll {
  time_per_column: Duration = 30ms,

  // This is rounded up to a whole number of `time_per_column`.
  pause: Duration = 1.5s,

  // The dark columns between the text's end and its next start.
  gap: Size = 24,
}
  where time_per_column > 0s, "time_per_column has to be above zero",
    pause >= 0s, "pause can't be negative"

// Which column is at the left edge. `columns` counts those of both the text and the gap.
internal fn Scroll.offset(self, columns: Size, elapsed: Duration) -> Size {
  require columns > 0

  claim result < columns

  // The start of the text stays in view for the whole pause.
  claim if elapsed <= @pause { result == 0 }

  // After that, each column has its turn at the left edge.
  claim every column in 0..columns {
    if elapsed.micros() / @time_per_column.micros() == @pause_steps() + column { result == column }
  }

  if elapsed < 0s { return 0 }
  steps = elapsed.micros() / @time_per_column.micros()
  Size(max(steps % (@pause_steps() + columns) - @pause_steps(), 0))
}

fn Scroll.pause_steps(self) -> Int { @pause.micros().ceil_div(@time_per_column.micros()) }
