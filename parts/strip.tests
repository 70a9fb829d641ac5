import ./model { SmallSign, wire_of_sign }

const untouched: u8 = 0xee

// No two dots that are near each other have the same level.
fn pattern(x: Int, y: Int) -> u8 { u8.wrap(x + 37 * y) }

test "a window that the wire crosses in both directions, worked by hand" {
  wiring = Wiring { panel_width: 6, panel_height: 2, row_groups: 1, run: 6, runs: :back_and_forth }
  window = Rect { left: 1, top: 0, width: 4, height: 2 }
  var frame = List.filled(frame_size(wiring), u8(0))
  _ = Strip(wiring, window, 2, (x, y) => u8(10 * (y + 1) + x)).draw(2, edit frame)

  // The far end of the wire comes first: positions 8 to 11, four spare bits, and then 0 to 7.
  expect frame == [24, 23, 22, 0, 0, 0, 0, 0, 0, 12, 13, 14, 15, 0, 0, 25]
}

test "drawing matches a lamp at a time" (sign: SmallSign, cuts: [u8; 4], last_offset: u8) {
  wiring = sign.wiring()
  (left, top) = (cuts[0] % wiring.width(), cuts[1] % wiring.height())
  width = wiring.width() - left - cuts[2] % (wiring.width() - left + 1)
  height = wiring.height() - top - cuts[3] % (wiring.height() - top + 1)
  strip = Strip(wiring, Rect { left, top, width, height }, last_offset, pattern)

  for offset in [0, last_offset / 2, last_offset] {
    var expected = List<u8>()
    for group in 0..wiring.row_groups {
      var levels = wire_of_sign(wiring, group).map(((x, y)) => {
        is_inside = left <= x < left + width and top <= y < top + height
        if is_inside { pattern(x - left + offset, y - top) } else { untouched }
      })

      levels.grow_to(levels.size.round_up(8), untouched)
      for start in reverse 0..levels.size / 8 { expected.extend(levels[8 * start..][..8]) }
    }

    var frame = List.filled(frame_size(wiring), untouched)
    _ = strip.draw(offset, edit frame)
    expect frame == expected

    frame.fill(0)
    load = strip.draw(offset, edit frame)
    expect load == frame.sum(level => Int(level))
  }
}

test "runs of eight are drawn a whole word at a time" {
  wiring = Wiring {
    panel_width: 32,
    panel_height: 16,
    row_groups: 4,
    run: 8,
    runs: :back_and_forth,
  }

  strip = Strip(wiring, Rect { left: 0, top: 0, width: 32, height: 16 }, 0, pattern)
  expect (strip.forward.whole.size, strip.backward.whole.size) == (32, 32)
}

test "a window with no rows draws nothing, at any offset" {
  wiring = Wiring { panel_width: 1, panel_height: 1, row_groups: 1, run: 1 }
  var frame = List.filled(frame_size(wiring), untouched)
  _ = Strip(wiring, Rect { left: 0, top: 0, width: 1, height: 0 }, 15, pattern).draw(15, edit frame)
  expect frame.all(level => level == untouched)
}
