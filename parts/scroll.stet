// Says how far a scrolling text has moved at each moment.
//
// The text waits with its start in view, and then moves left a column at a time. After a gap, its
// start comes in again from the right. When that reaches the left edge, it all repeats.
// On a page, it stops for good as soon as its end is in view.

pub data Scroll {
  time_per_column: Duration = 30ms,

  // This is rounded up to a whole number of `time_per_column`.
  pause: Duration = 1.5s,

  // The dark columns between the text's end and its next start.
  gap: Size = 24,
}
  where time_per_column > 0s, "time_per_column has to be above zero",
    pause >= 0s, "pause can't be negative"

// Text loops in a plain area, and scrolls once on a page.
pub type Motion = looping | once

// This has room for a text's width and a gap together.
internal type Columns = Int where 0 <= it <= 1 << 57

// The part of a long gap that isn't stored: `size` offsets from `start` on, which are all dark.
internal data Shortcut { start: Size, size: Size }

internal inline fn Shortcut.stored_offset(self, offset: Columns) -> Int {
  max(min(offset, @start), offset - @size)
}

// Which column is at the left edge, some microseconds after the scroll began. There's an offset
// for each column of both the text and the gap.
internal spec fn Scroll.offset_at(self, offsets: Int, moment: Int) -> Int {
  require offsets > 0

  claim 0 <= result < offsets

  max(@step_in_lap(offsets, moment) - @pause_steps(), 0)
}

spec fn Scroll.step_in_lap(self, offsets: Int, moment: Int) -> Int {
  require offsets > 0

  max(moment, 0) / @time_per_column.micros() % (@pause_steps() + offsets)
}

// The same, for either motion. Text that scrolls once stays at the last of its offsets.
internal spec fn Motion.offset_at(self, scroll: Scroll, offsets: Int, moment: Int) -> Int {
  require offsets > 0

  claim 0 <= result < offsets

  if self is :looping { return scroll.offset_at(offsets, moment) }
  steps = max(moment, 0) / scroll.time_per_column.micros()
  min(max(steps - scroll.pause_steps(), 0), offsets - 1)
}

// A moment of the first lap at which this column is at the left edge.
internal spec fn Scroll.time_at_left_edge(self, column: Int) -> Int {
  (@pause_steps() + column) * @time_per_column.micros()
}

pub proof fn each_column_reaches_the_left_edge(scroll: Scroll, offsets: Int, column: Int) {
  require 0 <= column < offsets

  claim scroll.time_at_left_edge(column) >= 0
    and scroll.offset_at(offsets, scroll.time_at_left_edge(column)) == column
}

// Each lap is the same as the one before, so every column keeps coming back into view.
pub proof fn a_scroll_goes_round_again(scroll: Scroll, offsets: Columns, moment: Int) {
  require offsets > 0, moment >= 0

  spec lap_time = (scroll.pause_steps() + offsets) * scroll.time_per_column.micros()

  claim scroll.offset_at(offsets, moment + lap_time) == scroll.offset_at(offsets, moment)

  (step_time, lap_steps) = (scroll.time_per_column.micros(), scroll.pause_steps() + offsets)
  prove (moment + lap_time) / step_time == moment / step_time + lap_steps
}

fn Scroll.offset(self, offsets: Columns, elapsed: Duration) -> Columns {
  require offsets > 0

  claim result < offsets and result == @offset_at(offsets, elapsed.micros())

  // The start of the text stays in view for the whole pause.
  claim if elapsed <= @pause { result == 0 }

  // After that, each column stands at the left edge for a step.
  claim every column in 0..offsets {
    if elapsed.micros() / @time_per_column.micros() == @pause_steps() + column { result == column }
  }

  if elapsed < 0s { return 0 }
  steps = elapsed.micros() / @time_per_column.micros()
  Columns(max(steps % (@pause_steps() + offsets) - @pause_steps(), 0))
}

// The moments from `start` up to `end`, in microseconds. A page's content counts them from the
// start of its turn, and everything else from when the areas or pages were shown.
internal data Span { start: Int, end: Int }

internal const all_time = Span { start: Int.min_value(), end: Int.max_value() }

// The clock counts no further than this, since no Duration is longer.
internal const last_moment = 1 << 60

internal fn Span.has(self, elapsed: Duration) -> Bool { @start <= elapsed.micros() < @end }

internal fn Span.overlap(self, other: Span) -> Span {
  Span { start: max(@start, other.start), end: min(@end, other.end) }
}

internal fn Scroll.pause_steps(self) -> Int {
  // The pause is rounded up by less than one step.
  claim result >= 0
  claim 0 <= result * @time_per_column.micros() - @pause.micros() < @time_per_column.micros()

  @pause.micros().ceil_div(@time_per_column.micros())
}

// Follows a scroll through time, and knows for how long its offset will stay the same.
internal type Playhead {
  pub readonly scroll: Scroll,

  // How many offsets the text goes through. If it loops, there's one for each of its columns and
  // its gap's. If it scrolls once, the last is the one that brings its end into view.
  pub readonly offsets: Columns,
  pub readonly motion: Motion,
  pub readonly offset: Columns = 0,

  // Moments that all have that offset. There are none until the first `seek`.
  pub readonly steady: Span = Span { start: 0, end: 0 },
} where offsets > 0
  // The offset is right for as long as it's kept.
  claim every moment in @steady.start..@steady.end {
    @motion.offset_at(@scroll, @offsets, moment) == @offset
  }

  claim @steady.end == 0 or @steady.start < @steady.end

  // It's kept up to the very end of its last step, or for good if the text has stopped.
  claim @steady.end == 0
    or @scroll.leaves(@offsets, @offset, @steady.end)
    or (@motion is :once and @offset + 1 == @offsets and @steady.end > last_moment)

// Whether a column leaves the left edge at just this moment.
spec fn Scroll.leaves(self, offsets: Int, column: Int, moment: Int) -> Bool {
  require offsets > 0

  moment > 0
    and moment % @time_per_column.micros() == 0
    and @step_in_lap(offsets, moment - 1) == @pause_steps() + column
}

internal fn Playhead.new(scroll: Scroll, offsets: Columns, motion: Motion) -> Playhead {
  require offsets > 0

  Playhead { scroll, offsets, motion }
}

internal inline fn Playhead.seek(edit self, elapsed: Duration) {
  claim @steady.has(elapsed) and @offset == @motion.offset_at(@scroll, @offsets, elapsed.micros())
  claim @scroll == old @scroll and @offsets == old @offsets and @motion == old @motion

  // Most often the time has just come for the next column, and that takes no division.
  next = Span { start: @steady.end, end: @steady.end + @scroll.time_per_column.micros() }
  if @steady.end > 0 and next.has(elapsed) and @offset + 1 < @offsets {
    proof the_next_step_has_the_next_column(self)
    @offset += 1
    @steady = next
  } else if @motion is :once and @scroll.arrival_of(@offsets - 1, elapsed) is some(start) {
    @offset = @offsets - 1
    @steady = Span { start, end: last_moment + 1 }
  } else {
    @offset = @scroll.offset(@offsets, elapsed)
    @steady = @scroll.stay_around(@offsets, elapsed)
  }
}

proof fn the_next_step_has_the_next_column(playhead: Playhead) {
  spec scroll = playhead.scroll
  spec end = playhead.steady.end
  spec step_time = scroll.time_per_column.micros()

  require end > 0, playhead.offset + 1 < playhead.offsets

  claim every moment in end..end + step_time {
    playhead.motion.offset_at(scroll, playhead.offsets, moment) == playhead.offset + 1
  }
}

// The moment at which a column first came to the left edge, or none if that's still to come.
fn Scroll.arrival_of(self, column: Columns, elapsed: Duration) -> Int? {
  moment = i128(@pause_steps() + column) * @time_per_column.micros()
  if moment <= elapsed.micros() { Int(moment) } else { none }
}

// The moments from when the text last moved until it moves again.
fn Scroll.stay_around(self, offsets: Columns, elapsed: Duration) -> Span {
  require offsets > 0

  spec offset = @offset_at(offsets, elapsed.micros())

  claim result.has(elapsed) and @leaves(offsets, offset, result.end)
  claim every moment in result.start..result.end { @offset_at(offsets, moment) == offset }

  step_time = @time_per_column.micros()
  steps = max(elapsed.micros(), 0) / step_time
  into_lap = steps % (@pause_steps() + offsets)
  (first, count) = if into_lap <= @pause_steps() {
    (steps - into_lap, @pause_steps() + 1)
  } else {
    (steps, 1)
  }

  Span {
    start: if first == 0 { all_time.start } else { first * step_time },
    end: (first + count) * step_time,
  }
}
