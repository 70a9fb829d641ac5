import ./common { forever }

const brisk = Scroll { time_per_column: 10ms, pause: 15ms }

test "the text waits, moves a column at a time, and then waits again" {
  expect List.filled_by(14, step => Int(brisk.offset(4, step * 10ms)))
    == [0, 0, 0, 1, 2, 3, 0, 0, 0, 1, 2, 3, 0, 0]
  expect (brisk.offset(4, 30ms - 1us), brisk.offset(4, 30ms)) == (0, 1)
}

test "times that are negative or far off" {
  expect brisk.offset(4, -forever) == 0
  expect brisk.offset(4, 100 * 365 * 24h + 40ms) == 2
  expect Scroll { time_per_column: 1us, pause: forever }.offset(1 << 56, forever) == 0
  expect Scroll { time_per_column: 1us, pause: 0s }.offset(1000, forever) == 976
}

test "a playhead keeps the start in view from before `show` until the pause is over" {
  var playhead = Playhead(brisk, 4, each(Motion.all))
  playhead.seek(each(-1s, 0s, 29ms))
  expect playhead.offset == 0 and playhead.steady == Span { ..all_time, end: 30_000 }
}

test "a playhead has the scroll's offset, wherever it has been before" (
  step_time: u8,
  pause: u8,
  offsets: u8,
  strides: List<i8>,
) {
  scroll = Scroll { time_per_column: (1 + Int(step_time % 16)) * 1us, pause: pause * 1us }
  count = 1 + Int(offsets)
  var playhead = Playhead(scroll, count, :looping), elapsed = 0s
  for stride in strides {
    elapsed += stride * 1us
    playhead.seek(elapsed)
    expect playhead.offset == scroll.offset(count, elapsed) and playhead.steady.has(elapsed)
    for moment in max(playhead.steady.start, -2)..playhead.steady.end {
      expect scroll.offset(count, moment * 1us) == playhead.offset
    }
  }
}

test "a playhead takes the longest and shortest times" {
  scroll = Scroll { time_per_column: each(1us, forever - 1us, forever), pause: each(0s, forever) }
  var playhead = Playhead(scroll, each(1, 2, 1 << 56), :looping)
  for elapsed in [0s, forever - 1us, forever, forever, -forever] {
    playhead.seek(elapsed)
    expect playhead.offset == scroll.offset(playhead.offsets, elapsed)
    expect playhead.steady.has(elapsed)
  }
}

test "text that scrolls once waits, moves a column at a time, and then stays for good" {
  var playhead = Playhead(brisk, 4, :once)
  for step, offset in [0, 0, 0, 1, 2, 3, 3, 3, 3, 3] {
    playhead.seek(step * 10ms)
    expect playhead.offset == offset
  }

  expect playhead.steady.has(Duration.from_seconds(Int.max_value()))
  playhead.seek(50ms - 1us)
  expect playhead.offset == 2
}

test "a playhead that scrolls once has the right offset, wherever it has been before" (
  step_time: u8,
  pause: u8,
  offsets: u8,
  strides: List<i8>,
) {
  (step, last) = (1 + Int(step_time % 16), Int(offsets % 16))
  scroll = Scroll { time_per_column: step * 1us, pause: pause * 1us }
  var playhead = Playhead(scroll, last + 1, :once), moment = 0
  for stride in strides {
    moment += stride
    playhead.seek(moment * 1us)
    expect playhead.offset == (moment / step - Int(pause).ceil_div(step)).clamp(0, last)
    expect playhead.steady.has(moment * 1us)
  }
}

test "a playhead that scrolls once takes the longest and shortest times" {
  scroll = Scroll { time_per_column: each(1us, forever - 1us, forever), pause: each(0s, forever) }
  var playhead = Playhead(scroll, each(1, 2, 1 << 56), :once)
  for elapsed in [0s, forever - 1us, forever, forever, -forever] {
    playhead.seek(elapsed)
    moves = elapsed / scroll.time_per_column - scroll.pause_steps()
    expect playhead.offset == moves.clamp(0, playhead.offsets - 1) and playhead.steady.has(elapsed)
  }
}
