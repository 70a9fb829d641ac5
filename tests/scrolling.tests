// How text that's too wide loops in a plain area.
import lampsign { Area, Bitmap, Rect, Scroll, Sign, Wiring }
import /parts/common { forever }
import /parts/model { AnySign }
import /parts/plain { Quarters, plain_picture }
import ./helpers { ample, small_wiring, watch, watch_art, whole_sign }

test "text that just fits stands still, and text that's a column wider scrolls" {
  var sign = Sign(small_wiring, 4, ample)
  scroll = Scroll { time_per_column: 1s, pause: 1s, gap: 2 }
  row = Rect { ..whole_sign, height: 1 }
  sign.show([
    Area { rect: row, text: Bitmap.from_art(["123456"]), scroll },
    Area { rect: Rect { ..row, top: 1 }, text: Bitmap.from_art(["1234567"]), scroll },
  ])

  views = [
    "123456", "123456", "234567", "34567.", "4567..", "567..1", "67..12", "7..123", "..1234",
    ".12345",
  ]
  for second in 0..2 * views.size {
    sign.draw(second * 1s)
    expect watch_art(edit sign) == ["123456", views[second % views.size], "......", "......"]
  }
}

// A frame is kept for as long as nothing moves, so a clock that creeps or jumps back has to find it
// stale at just the right moment.
test "a frame depends on its own moment, and not on those that were drawn before" (
  small: AnySign,
  quarters: Quarters,
  strides: [i8; 8],
) {
  wiring = small.wiring()
  areas = quarters.areas(wiring)
  var sign = Sign(wiring, 4, ample), step = 0
  sign.show(areas)
  for stride in strides {
    step += stride
    for elapsed in [step * 1ms - 1us, step * 1ms, step * 1ms + 999us, step * 1ms - 1us] {
      sign.draw(elapsed)
      expect watch(edit sign) == plain_picture(wiring, 4, areas, elapsed)
    }
  }
}

test "a scroll with no gap or pause keeps its place at the furthest times" {
  wiring = Wiring { panel_width: 8, panel_height: 1, row_groups: 1, run: 8 }
  (rect, art) = (Rect { left: 0, top: 0, width: 8, height: 1 }, each("f..ff...f", "123456789"))
  scroll = Scroll { time_per_column: 1us, pause: 0s, gap: 0 }
  var sign = Sign(wiring, 4, ample)
  sign.show([Area { rect, text: Bitmap.from_art([art]), scroll }])

  for elapsed in [forever - 1us, forever, -forever, 8us, 9us] {
    sign.draw(elapsed)
    column = max(elapsed.micros(), 0) % 9
    expect watch_art(edit sign)[0] == art.repeat(2)[column..column + 8]
  }
}

test "a gap can be of any length, and the text comes back on time" {
  wiring = Wiring { panel_width: 8, panel_height: 1, row_groups: 1, run: 8 }
  (rect, art) = (Rect { left: 0, top: 0, width: 8, height: 1 }, each("f..ff...f", "f2345678f"))
  gap = each(9, 1_000_000_000, 1 << 56)
  scroll = Scroll { time_per_column: 1us, pause: 0s, gap }
  var sign = Sign(wiring, 4, ample)
  sign.show([Area { rect, text: Bitmap.from_art([art]), scroll }])

  views: List<(Int, Str)> = [
    (8, "f......."),
    (9, "........"),
    (gap + 1, "........"),
    (gap + 2, ".......f"),
    (gap + 9, art[..8]),
  ]
  for (step, view) in views {
    sign.draw(step * 1us)
    expect watch_art(edit sign) == [view]
  }
}
