// Keeping to the power limit. Scaling comes first, then lifting, and then rests and dark frames.
import lampsign { Area, Bitmap, Depth, Page, Power, Rect, Scroll, Sign }
import /parts/model { AnySign, Picture, dark_picture }
import /parts/plain {
  PageSample, Quarters, Refresh, energy, lit_levels, plain_picture, plain_refresh, plain_turn,
}
import ./helpers {
  all_lit, bottom_row, expect_refresh, fixed, low_sign, panel_sign, small_panel, small_wiring,
  time_refresh, top_row, watch, watch_art, whole_low_sign, whole_panel, whole_sign,
}

const on_lit_background: List<Text> = ["#555#555", "#555#555"]

fn lit_lamps(picture: Picture) -> List<List<Bool>> {
  picture.map(row => row.map(level => level > 0))
}

test "a frame at the limit is left alone, and a brighter one is dimmed in every area" {
  // With two row groups, four lamps at full brightness draw a mean of 20 mW.
  var sign = Sign(small_wiring, 4, Power { lamp_milliwatts: 10, limit_milliwatts: 20 })
  row = Rect { ..whole_sign, height: 1 }
  scroll = Scroll { time_per_column: 1s, pause: 0s }
  sign.show([
    Area { rect: row, text: Bitmap.from_art(["#a5..."]) },
    Area { rect: Rect { ..row, top: 1 }, text: Bitmap.from_art(["....######"]), scroll },
  ])
  expect watch_art(edit sign)[..2] == ["fa5...", "....ff"] and not sign.is_dimmed

  sign.draw(1s)
  expect watch_art(edit sign)[..2] == ["c84...", "...ccc"] and sign.is_dimmed

  sign.draw(8s)
  expect watch_art(edit sign)[..2] == ["fa5...", "ff...."] and not sign.is_dimmed
}

test "what a sign showed before doesn't count against the limit" {
  var sign = Sign(small_wiring, 4, Power { lamp_milliwatts: 10, limit_milliwatts: 20 })
  row = Rect { ..whole_sign, height: 1 }
  sign.show([
    Area { rect: row, text: Bitmap.from_art(["######"]) },
    Area { rect: Rect { ..row, top: 1 }, text: Bitmap.from_art(["#######"]), scroll: Scroll {} },
  ])
  expect sign.is_dimmed

  sign.show([Area { rect: row, text: Bitmap.from_art(["####"]) }])
  expect watch_art(edit sign) == [".ffff.", "......", "......", "......"] and not sign.is_dimmed
}

test "a limit that just pays for the faintest level leaves the text lit" {
  // With two row groups, six lamps at level 1 of 15 draw a mean of 2 mW.
  var sign = Sign(small_wiring, 4, Power { lamp_milliwatts: 10, limit_milliwatts: 2 })
  sign.show([Area { rect: whole_sign, text: Bitmap.from_art(["######"]) }])
  expect watch_art(edit sign) == ["......", "111111", "......", "......"]
}

test "a sign with one plane that's just over its limit keeps its text" {
  var sign = panel_sign(limit_milliwatts: 79)
  sign.show([fixed(whole_panel, all_lit)])
  expect watch_art(edit sign) == ["11111111", "11111111"] and sign.is_dimmed
}

test "a faint line stays lit beside a bright one" {
  var sign = panel_sign(depth: 2, limit_milliwatts: 50)
  sign.show([fixed(whole_panel, ["########", "55555555"])])
  expect watch_art(edit sign) == ["22222222", "11111111"] and sign.is_dimmed
}

// None of these signs has as many as 65,535 lamps, so a limit of one lamp's power is enough.
test "dimming lights just the lamps that the text does" (
  small: AnySign,
  depth: Depth,
  quarters: Quarters,
  spare_milliwatts: u8,
  ms: u8,
) {
  wiring = small.wiring()
  areas = quarters.areas(wiring)
  power = Power { lamp_milliwatts: 10, limit_milliwatts: 10 + u32(spare_milliwatts) }
  var sign = Sign(wiring, depth, power)
  sign.show(areas)
  sign.draw(Duration.from_ms(ms))
  expect lit_lamps(watch(edit sign))
    == lit_lamps(plain_picture(wiring, depth, areas, Duration.from_ms(ms)))
}

test "the panels keep to the limit, and every lit lamp gets its share or level 1" (
  small: AnySign,
  depth: Depth,
  quarters: Quarters,
  lamp_milliwatts: u16,
  percent: u8,
  ms: u8,
) {
  wiring = small.wiring()
  areas = quarters.areas(wiring)
  wanted = plain_picture(wiring, depth, areas, Duration.from_ms(ms))
  wanted_energy = lamp_milliwatts * wanted.sum(row => row.sum())

  // The limit is some percentage of what this frame wants, so that both outcomes are common.
  usual_ticks = wiring.row_groups * (2.pow(depth) - 1)
  limit = wanted_energy * percent / 100 / usual_ticks
  power = Power { lamp_milliwatts, limit_milliwatts: u32(limit) }
  var sign = Sign(wiring, depth, power)
  sign.show(areas)
  sign.draw(Duration.from_ms(ms))

  refresh = time_refresh(edit sign)
  expect energy(power, refresh.lit_ticks) <= limit * refresh.ticks
  expect sign.is_dimmed == (wanted_energy > limit * usual_ticks)
  expect refresh == plain_refresh(wiring, depth, power, wanted)
}

test "dimming doesn't make text on a lit background one even block" {
  var sign = Sign(low_sign, 2, Power { lamp_milliwatts: 40, limit_milliwatts: each(6827, 6826) })
  sign.show([fixed(whole_low_sign, List.filled(16, "#555".repeat(32)))])
  expect watch_art(edit sign) == List.filled(16, "2111".repeat(32))
}

test "a line that's turned down to level 1 stays below a bright one when they're dimmed" {
  var sign = panel_sign(depth: 2, limit_milliwatts: 26)
  sign.show([
    fixed(top_row, ["########"]),
    Area { ..fixed(bottom_row, ["########"]), brightness: 1 },
  ])
  expect watch_art(edit sign) == ["22222222", "11111111"] and sign.is_dimmed
  expect_refresh(edit sign, [(0, 0, 1), (0xff, 1, 1), (0xff, 0, 2), (0, 1, 2), (0, 0, 4)])
}

test "a page is lifted only while its brightest column is in view" {
  scroll = Scroll { time_per_column: 1ms, pause: 0s }
  var sign = panel_sign(depth: 2, limit_milliwatts: 20)
  line = Area { ..fixed(whole_panel, ["#5555555555", "#5555555555"]), scroll }
  sign.show_pages([Page { areas: [line] }])
  expect watch_art(edit sign) == ["21111111", "21111111"]
  expect time_refresh(edit sign).ticks == 6 + 3

  sign.draw(1ms)
  expect watch_art(edit sign) == ["11111111", "11111111"]
  expect time_refresh(edit sign).ticks == 6 + 2
}

test "whatever the highest level is, it alone is kept at level 2" {
  highest = u8(each(2..=255))
  text = Bitmap.from_shades(4, 1, [highest, highest - 1, 1, 0])
  var sign = panel_sign(depth: 8, limit_milliwatts: 1, lamp_milliwatts: 1000)
  sign.show([Area { rect: top_row, text }])
  expect watch_art(edit sign) == ["..211...", "........"] and sign.is_dimmed
  expect time_refresh(edit sign).ticks == 4000
}

test "a rest pays for keeping text above its background, and an even frame needs no more" {
  var sign = panel_sign(depth: 2, limit_milliwatts: each(26, 27))
  sign.show([fixed(whole_panel, on_lit_background)])
  expect_refresh(edit sign, [(0xee, 0, 1), (0xee, 1, 1), (0x11, 0, 2), (0x11, 1, 2), (0, 0, 2)])
  expect sign.is_dimmed

  sign = panel_sign(depth: 2, limit_milliwatts: 26)
  sign.show([fixed(whole_panel, all_lit)])
  expect_refresh(edit sign, [(0xff, 0, 1), (0xff, 1, 1), (0, 0, 2), (0, 1, 2), (0, 0, 1)])
}

test "text joins its background only if no rest can pay for level 2" {
  cases: List<(u32, Str, Int)> = [
    (3000, "21112111", 59_994),
    (4000, "11111111", 63_994),
    (5000, "........", 0),
  ]
  for (lamp_milliwatts, row, rest) in cases {
    var sign = panel_sign(depth: 2, limit_milliwatts: 1, lamp_milliwatts: lamp_milliwatts)
    sign.show([fixed(whole_panel, on_lit_background)])
    expect watch_art(edit sign) == [row, row] and sign.is_dimmed
    expect time_refresh(edit sign).ticks == 6 + rest
  }
}

test "lamps that want different levels are never all dimmed to level 1, if a rest can pay" (
  small: AnySign,
  depth: Depth,
  sample: PageSample,
  percent: u8,
  times: [u8; 3],
) {
  wiring = small.wiring()
  pages = [sample.page(wiring)]

  // In the first frame, the highest level's share is about this percentage of level 1.
  first = plain_picture(wiring, depth, pages[0].areas, 0s)
  highest = lit_levels(first).keys().max() else 1
  usual_ticks = wiring.row_groups * (2.pow(depth) - 1)
  limit = first.sum(row => row.sum()) * percent / highest / usual_ticks
  power = Power { lamp_milliwatts: 100, limit_milliwatts: u32(limit) }
  var sign = Sign(wiring, depth, power)
  sign.show_pages(pages)
  for ms in times {
    elapsed = Duration.from_ms(ms)
    sign.draw(elapsed)
    refresh = time_refresh(edit sign)
    wanted = plain_picture(wiring, depth, pages[0].areas, plain_turn(pages, elapsed, none).1, :once)
    at_level_2 = wanted.map(row => row.map(level => if level > 0 { 2 } else { 0 }))
    if lit_levels(wanted).size > 1 and energy(power, at_level_2) <= limit * 65_535 {
      expect lit_levels(refresh.lit_ticks).any(level => level > 1)
    }

    expect energy(power, refresh.lit_ticks) <= limit * refresh.ticks
    expect sign.is_dimmed == (energy(power, wanted) > limit * usual_ticks)
    expect refresh == plain_refresh(wiring, depth, power, wanted)
  }
}

test "a sign with one plane has no dimmer level, so it rests" {
  var sign = Sign(small_wiring, 1, Power { lamp_milliwatts: 2, limit_milliwatts: 1 })
  sign.show([Area { rect: whole_sign, text: Bitmap.from_art(["##"]) }])
  expect watch_art(edit sign) == ["......", "..11..", "......", "......"] and sign.is_dimmed
  expect time_refresh(edit sign).ticks == 2 + 2
}

test "a frame at the limit has no rest, and one that's over has the shortest that pays for it" {
  var sign = panel_sign(limit_milliwatts: 80)
  sign.show([fixed(whole_panel, all_lit)])
  expect_refresh(edit sign, [(0xff, 0, 1), (0xff, 1, 1)])
  expect not sign.is_dimmed

  for (limit, rest) in [(79, 1), (40, 2), (39, 3)] {
    sign = panel_sign(limit_milliwatts: u32(limit))
    sign.show([fixed(whole_panel, all_lit)])
    expect_refresh(edit sign, [(0xff, 0, 1), (0xff, 1, 1), (0, 0, rest)])
    expect sign.is_dimmed
  }
}

test "shaded text rests only if its final levels are over the limit" {
  art: List<Text> = ["########", "55555555"]
  var sign = panel_sign(depth: 2, limit_milliwatts: 50)
  sign.show([fixed(whole_panel, art)])
  expect_refresh(edit sign, [(0, 0, 1), (0xff, 1, 1), (0xff, 0, 2), (0, 1, 2)])

  sign = panel_sign(depth: 2, limit_milliwatts: 36)
  sign.show([fixed(whole_panel, art)])
  expect_refresh(edit sign, [(0, 0, 1), (0xff, 1, 1), (0xff, 0, 2), (0, 1, 2), (0, 0, 1)])

  sign = panel_sign(depth: 2, limit_milliwatts: 20)
  sign.show([fixed(whole_panel, art)])
  expect_refresh(edit sign, [(0, 0, 1), (0xff, 1, 1), (0xff, 0, 2), (0, 1, 2), (0, 0, 6)])
}

test "a frame whose lamps all have a share of level 1 or more has no rest" {
  var sign = panel_sign(depth: 4, limit_milliwatts: 40)
  sign.show([fixed(whole_panel, all_lit)])
  expect_refresh(edit sign, [
    (0xff, 0, 1),
    (0xff, 1, 1),
    (0xff, 0, 2),
    (0xff, 1, 2),
    (0xff, 0, 4),
    (0xff, 1, 4),
    (0, 0, 8),
    (0, 1, 8),
  ])
}

test "each frame of a scroll has its own rest" {
  var sign = panel_sign(limit_milliwatts: 20)
  text = Bitmap.from_art(["########........", "................"])
  sign.show([
    Area { rect: whole_panel, text, scroll: Scroll { time_per_column: 1ms, pause: 0s, gap: 0 } },
  ])
  expect_refresh(edit sign, [(0xff, 0, 1), (0, 1, 1), (0, 0, 2)])

  sign.draw(2ms)
  expect_refresh(edit sign, [(0x3f, 0, 1), (0, 1, 1), (0, 0, 1)])

  sign.draw(4ms)
  expect_refresh(edit sign, [(0x0f, 0, 1), (0, 1, 1)])
  expect not sign.is_dimmed
}

test "a frame that the longest rest can't pay for is dark, and has no rest" {
  one_lit = fixed(whole_panel, ["#.......", "........"])
  var sign = panel_sign(limit_milliwatts: 1, lamp_milliwatts: 65_537)
  sign.show([one_lit])
  expect_refresh(edit sign, [(1, 0, 1), (0, 1, 1), (0, 0, 65_535)])

  if each(true, false) {
    sign = panel_sign(limit_milliwatts: 1, lamp_milliwatts: 65_538)
    sign.show([one_lit])
  } else {
    sign = panel_sign(limit_milliwatts: 0)
    sign.show([fixed(whole_panel, all_lit)])
  }

  expect_refresh(edit sign, [(0, 0, 1), (0, 1, 1)])
  expect sign.is_dimmed
}

test "text that was too costly to light comes back whole when less of it is in view" {
  // A limit of 1 mW can pay for two of these lamps at level 1, and not for three.
  var sign = panel_sign(depth: 2, limit_milliwatts: 1, lamp_milliwatts: 30_000)
  row = Rect { ..whole_panel, height: 1 }
  sign.show([
    Area { rect: row, text: Bitmap.from_art([each("#.......", "5.......")]) },
    Area {
      rect: Rect { ..row, top: 1 },
      text: Bitmap.from_art(["##........"]),
      scroll: Scroll { time_per_column: 1s, pause: 0s },
    },
  ])
  expect time_refresh(edit sign) == Refresh { lit_ticks: dark_picture(small_panel), ticks: 6 }

  sign.draw(1s)
  expect watch_art(edit sign) == ["1.......", "1......."]
  expect time_refresh(edit sign).ticks == 60_000
}
