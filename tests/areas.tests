// What plain areas light, and which of them are refused.
import lampsign {
  Area, AreaProblem, BadArea, Bitmap, Depth, Destination, Rect, Scroll, Sign, Wiring,
}
import /parts/model { AnySign }
import /parts/plain { Quarters, noise, plain_picture }
import ./helpers { ample, small_wiring, watch, watch_art, whole_sign }

test "a new sign is dark" {
  var sign = Sign(small_wiring, 4, ample)
  expect watch_art(edit sign) == ["......", "......", "......", "......"]
  expect sign.page() is none and sign.round_time() is none
}

test "text is aligned in its area, and lit by its shade and the area's brightness" {
  var sign = Sign(small_wiring, 4, ample)
  text = Bitmap.from_art(["#82"])
  sign.show([
    Area { rect: Rect { ..whole_sign, height: 1 }, text, align: :right },
    Area { rect: Rect { ..whole_sign, top: 1, height: 3 }, text, brightness: 120 },
  ])
  expect watch_art(edit sign) == ["...f82", "......", ".741..", "......"]

  sign.show([Area { rect: whole_sign, text, align: :left }])
  expect watch_art(edit sign) == ["......", "f82...", "......", "......"]
}

test "each lamp is lit for as many ticks as its level" (
  small: AnySign,
  depth: Depth,
  quarters: Quarters,
) {
  wiring = small.wiring()
  areas = quarters.areas(wiring)
  var sign = Sign(wiring, depth, ample)
  sign.show(areas)
  expect watch(edit sign) == plain_picture(wiring, depth, areas, 0s)

  for elapsed in [7ms, 100ms, 1234567us] {
    sign.draw(elapsed)
    expect watch(edit sign) == plain_picture(wiring, depth, areas, elapsed)
  }
}

test "a line with no rows shows nothing, however wide it is" {
  destination = Destination {
    chinese: Bitmap.from_bits(1 << 56, 0, []),
    english: Bitmap.from_art(["18#"]),
  }

  var sign = Sign(small_wiring, 4, ample)
  sign.show(destination.areas(small_wiring))
  expect watch_art(edit sign) == ["......", "......", ".18f..", "......"]
}

test "a bitmap with no dots can be joined and shown at any size, and lights nothing" {
  length = each(0, 1, 8, 9, 1 << 40, 1 << 56)
  (width, height) = if each(true, false) { (length, 0) } else { (0, length) }
  empty = Bitmap.from_shades(width, height, [])
  expect Bitmap.join([Bitmap.from_bits(width, height, [])], length) == empty

  wiring = Wiring { panel_width: 8, panel_height: 2, row_groups: 1, run: 8 }
  rect = Rect { left: 0, top: 0, width: 8, height: 1 }
  art = each("f..ff..f", "12345678")
  areas = [
    Area { rect, text: empty, scroll: Scroll { gap: each(0, 1 << 56) } },
    Area { rect: Rect { ..rect, top: 1 }, text: Bitmap.from_art([art]) },
  ]

  var sign = Sign(wiring, 4, ample)
  if height > 1 {
    expect sign.show(areas) fails BadArea { index: 0, problem: :too_tall }
  } else {
    sign.show(areas)
    sign.draw(1h)
    expect watch_art(edit sign) == ["........", art]
  }
}

test "an area that can't be shown is refused, and the sign keeps what it had" {
  var sign = Sign(small_wiring, 4, ample)
  dot = Area { rect: Rect { left: 5, top: 3, width: 1, height: 1 }, text: Bitmap.from_art(["#"]) }
  sign.show([dot])

  cases: List<(Area, AreaProblem)> = [
    (Area { ..dot, rect: Rect { ..dot.rect, left: 6 } }, :off_sign),
    (Area { ..dot, rect: Rect { ..dot.rect, top: 4 } }, :off_sign),
    (Area { ..dot, rect: Rect { ..dot.rect, left: 1 << 56, width: 1 << 56 } }, :off_sign),
    (Area { ..dot, rect: whole_sign }, :overlaps(0)),
    (Area { rect: Rect { ..whole_sign, height: 3 }, text: noise(6, 4, 0) }, :too_tall),
    (Area { rect: Rect { ..whole_sign, height: 3 }, text: noise(7, 3, 0) }, :too_wide),
    (Area { ..dot, rect: Rect { ..dot.rect, width: 0 }, scroll: Scroll {} }, :too_wide),
  ]
  for (bad, problem) in cases {
    expect sign.show([dot, bad]) fails BadArea { index: 1, problem }
    expect watch_art(edit sign) == ["......", "......", "......", ".....f"]
  }
}
