import ./parts/model { Panels, Picture, SmallSign }
import ./parts/plain { Quarters, noise, plain_picture }

const small_wiring = Wiring { panel_width: 6, panel_height: 4, row_groups: 2, run: 3 }
const whole_sign = Rect { left: 0, top: 0, width: 6, height: 4 }

// How long each lamp is lit in the next refresh.
fn watch(edit sign: Sign) -> Picture {
  var panels = Panels(sign.wiring)
  sign.send_refresh(flash => panels.receive(flash))
  panels.lit_ticks
}

// The same as a hex digit for each lamp, for a depth of up to 4.
fn watch_art(edit sign: Sign) -> List<Text> {
  watch(edit sign).map(row => row.map(ticks => ticks.hex(1)).join("").replace("0", "."))
}

test "a new sign is dark" {
  var sign = Sign(small_wiring, 4)
  expect watch_art(edit sign) == ["......", "......", "......", "......"]
}

test "text is aligned in its area, and lit by its shade and the area's brightness" {
  var sign = Sign(small_wiring, 4)
  text = Bitmap.from_art(["#82"])
  sign.show([
    Area { rect: Rect { ..whole_sign, height: 1 }, text, align: :right },
    Area { rect: Rect { ..whole_sign, top: 1, height: 3 }, text, brightness: 120 },
  ])
  expect watch_art(edit sign) == ["...f82", "......", ".741..", "......"]

  sign.show([Area { rect: whole_sign, text, align: :left }])
  expect watch_art(edit sign) == ["......", "f82...", "......", "......"]
}

test "each lamp is lit for as many ticks as its level" (
  small: SmallSign,
  depth: Depth,
  quarters: Quarters,
) {
  wiring = small.wiring()
  areas = quarters.areas(wiring)
  var sign = Sign(wiring, depth)
  sign.show(areas)
  expect watch(edit sign) == plain_picture(wiring, depth, areas)
}

test "an area that can't be shown is refused, and the sign keeps what it had" {
  var sign = Sign(small_wiring, 4)
  dot = Area { rect: Rect { left: 5, top: 3, width: 1, height: 1 }, text: Bitmap.from_art(["#"]) }
  sign.show([dot])

  cases: List<(Area, AreaProblem)> = [
    (Area { ..dot, rect: Rect { ..dot.rect, left: 6 } }, :off_sign),
    (Area { ..dot, rect: Rect { ..dot.rect, top: 4 } }, :off_sign),
    (Area { ..dot, rect: Rect { ..dot.rect, left: 1 << 56, width: 1 << 56 } }, :off_sign),
    (Area { ..dot, rect: whole_sign }, :overlaps(0)),
    (Area { rect: Rect { ..whole_sign, height: 3 }, text: noise(6, 4, 0) }, :too_tall),
    (Area { rect: Rect { ..whole_sign, height: 3 }, text: noise(7, 3, 0) }, :too_wide),
  ]
  for (bad, problem) in cases {
    expect sign.show([dot, bad]) fails BadArea { index: 1, problem }
    expect watch_art(edit sign) == ["......", "......", "......", ".....f"]
  }
}
