const brisk = Scroll { time_per_column: 10ms, pause: 15ms }

test "the text waits, moves a column at a time, and then waits again" {
  expect List.filled_by(14, step => Int(brisk.offset(4, step * 10ms)))
    == [0, 0, 0, 1, 2, 3, 0, 0, 0, 1, 2, 3, 0, 0]
  expect (brisk.offset(4, 30ms - 1us), brisk.offset(4, 30ms)) == (0, 1)
}

test "times that are negative or far off" {
  forever = Duration.from_seconds(Int.max_value())
  expect brisk.offset(4, -forever) == 0
  expect brisk.offset(4, 100 * 365 * 24h + 40ms) == 2
  expect Scroll { time_per_column: 1us, pause: forever }.offset(1 << 56, forever) == 0
  expect Scroll { time_per_column: 1us, pause: 0s }.offset(1000, forever) == 976
}
