import ./parts/common { CableFault, Seen, forever, seen_of }
import ./parts/model { AnySign, Few, Panels, Picture, dark_picture }
import ./parts/plain {
  PageSample, Quarters, Refresh, energy, font_noise, lit_levels, noise, plain_picture,
  plain_refresh, plain_rushed_page, plain_turn, plain_turn_time, plain_turn_times,
}

const small_wiring = Wiring { panel_width: 6, panel_height: 4, row_groups: 2, run: 3 }
const whole_sign = Rect { left: 0, top: 0, width: 6, height: 4 }
const ample = Power { lamp_milliwatts: 1, limit_milliwatts: 1_000_000 }

// How long each lamp is lit in the next refresh.
fn watch(edit sign: Sign) -> Picture { time_refresh(edit sign).lit_ticks }

fn time_refresh(edit sign: Sign) -> Refresh {
  var panels = Panels(sign.wiring), ticks = 0
  sign.send_refresh(flash => {
    panels.receive(flash)
    ticks += flash.ticks
  })

  Refresh { lit_ticks: panels.lit_ticks, ticks }
}

// The lit times as a hex digit for each lamp, for a depth of up to 4.
fn watch_art(edit sign: Sign) -> List<Text> {
  watch(edit sign).map(row => row.map(ticks => ticks.hex(1)).join("").replace("0", "."))
}

test "a new sign is dark" {
  var sign = Sign(small_wiring, 4, ample)
  expect watch_art(edit sign) == ["......", "......", "......", "......"]
  expect sign.page() is none and sign.round_time() is none
}

test "text is aligned in its area, and lit by its shade and the area's brightness" {
  var sign = Sign(small_wiring, 4, ample)
  text = Bitmap.from_art(["#82"])
  sign.show([
    Area { rect: Rect { ..whole_sign, height: 1 }, text, align: :right },
    Area { rect: Rect { ..whole_sign, top: 1, height: 3 }, text, brightness: 120 },
  ])
  expect watch_art(edit sign) == ["...f82", "......", ".741..", "......"]

  sign.show([Area { rect: whole_sign, text, align: :left }])
  expect watch_art(edit sign) == ["......", "f82...", "......", "......"]
}

test "each lamp is lit for as many ticks as its level" (
  small: AnySign,
  depth: Depth,
  quarters: Quarters,
) {
  wiring = small.wiring()
  areas = quarters.areas(wiring)
  var sign = Sign(wiring, depth, ample)
  sign.show(areas)
  expect watch(edit sign) == plain_picture(wiring, depth, areas, 0s)

  for elapsed in [7ms, 100ms, 1234567us] {
    sign.draw(elapsed)
    expect watch(edit sign) == plain_picture(wiring, depth, areas, elapsed)
  }
}

test "text that just fits stands still, and text that's a column wider scrolls" {
  var sign = Sign(small_wiring, 4, ample)
  scroll = Scroll { time_per_column: 1s, pause: 1s, gap: 2 }
  row = Rect { ..whole_sign, height: 1 }
  sign.show([
    Area { rect: row, text: Bitmap.from_art(["123456"]), scroll },
    Area { rect: Rect { ..row, top: 1 }, text: Bitmap.from_art(["1234567"]), scroll },
  ])

  views = [
    "123456", "123456", "234567", "34567.", "4567..", "567..1", "67..12", "7..123", "..1234",
    ".12345",
  ]
  for second in 0..2 * views.size {
    sign.draw(second * 1s)
    expect watch_art(edit sign) == ["123456", views[second % views.size], "......", "......"]
  }
}

// A frame is kept for as long as nothing moves, so a clock that creeps or jumps back has to find it
// stale at just the right moment.
test "a frame depends on its own moment, and not on those that were drawn before" (
  small: AnySign,
  quarters: Quarters,
  strides: [i8; 8],
) {
  wiring = small.wiring()
  areas = quarters.areas(wiring)
  var sign = Sign(wiring, 4, ample), step = 0
  sign.show(areas)
  for stride in strides {
    step += stride
    for elapsed in [step * 1ms - 1us, step * 1ms, step * 1ms + 999us, step * 1ms - 1us] {
      sign.draw(elapsed)
      expect watch(edit sign) == plain_picture(wiring, 4, areas, elapsed)
    }
  }
}

// A driver whose cable can fail, and which checks each refresh as it ends.
data Driver { panels: Panels, newest: Refresh, expected: Refresh? = none, ticks: Int = 0 }

fn Driver.receive(edit self, wiring: Wiring, flash: Flash, is_broken: Bool) fails CableFault {
  if is_broken { fail CableFault {} }
  if @expected is none { @expected = @newest }
  @panels.receive(flash)
  @ticks += flash.ticks
  if flash.ends_refresh {
    lit_ticks = replace(edit @panels.lit_ticks, dark_picture(wiring))
    expect @expected.take() == Refresh { lit_ticks, ticks: replace(edit @ticks, 0) }
  }
}

fn Driver.take_flashes(edit self, edit sign: Sign, count: Size, is_broken: Bool) {
  wiring = sign.wiring
  for _ in 0..count {
    sign.send_flash(flash => @receive(wiring, flash, is_broken)) catch _ {}
  }
}

// Takes what's left of a refresh, over a cable that breaks after `lifetime` flashes.
fn Driver.take_refresh(edit self, edit sign: Sign, lifetime: Size) {
  wiring = sign.wiring
  var sent = 0
  sign.send_refresh(flash => {
    @receive(wiring, flash, sent == lifetime)
    sent += 1
  }) catch _ {}
}

// What a sign was last given to show: plain areas, or pages and any longest round.
type Given = areas(List<Area>) | pages(List<Page>, Duration?)

// The page whose turn it is, and the levels that the lamps want.
fn Given.wanted(self, sign: Sign, elapsed: Duration) -> (Size?, Picture) {
  match self {
    :areas(areas) => (none, plain_picture(sign.wiring, sign.depth, areas, elapsed))
    :pages(pages, longest_round) => {
      (index, into_turn) = plain_turn(pages, elapsed, longest_round)
      (index, plain_picture(sign.wiring, sign.depth, pages[index].areas, into_turn, :once))
    }
  }
}

type Milliseconds = Int where -128 <= it <= 255

type Call =
  | show(Quarters)
  | show_first_page_as_areas
  | show_pages(Few)
  | show_pages_within(Few, u8)
  | show_badly
  | draw(Milliseconds)
  | jump(i8)
  | creep(i8)
  | send_flashes(Few, Bool)
  | send_refresh(u8)
  | send_into_next_refresh(Few, Bool)

// Makes the calls on a new sign, and expects each refresh to be the newest frame that was drawn
// before it began. The calls that show pages take the first few of the samples.
fn expect_whole_frames(take sign: Sign, samples: [PageSample; 3], calls: [Call]) {
  (wiring, depth, power) = (sign.wiring, sign.depth, sign.power)
  pages = samples.map(sample => sample.page(wiring))
  dark = plain_refresh(wiring, depth, power, dark_picture(wiring))
  var driver = Driver { panels: Panels(wiring), newest: dark }
  var given = Given.areas([]), elapsed = 0s
  for call in calls + List.filled(2, Call.send_refresh(255)) {
    match call {
      :show(quarters) => {
        areas = quarters.areas(wiring)
        sign.show(areas)
        (given, elapsed) = (:areas(areas), 0s)
      }
      :show_first_page_as_areas => {
        sign.show(pages[0].areas)
        (given, elapsed) = (:areas(pages[0].areas), 0s)
      }
      :show_pages(count) => {
        sign.show_pages(pages[..count])
        (given, elapsed) = (:pages(pages[..count], none), 0s)
      }
      :show_pages_within(count, squeeze) => {
        longest = squeezed_round(pages[..count], squeeze)
        if plain_rushed_page(pages[..count], longest) is some(rushed) {
          expect sign.show_pages_within(pages[..count], longest) fails :too_little_time(rushed)
        } else {
          sign.show_pages_within(pages[..count], longest)
          (given, elapsed) = (:pages(pages[..count], longest), 0s)
        }
      }
      :show_badly => expect_refusals(edit sign, pages)
      :draw(ms) => {
        elapsed = ms * 1ms
        sign.draw(elapsed)
      }
      :jump(stride) => {
        elapsed = Int(stride) * 20ms
        sign.draw(elapsed)
      }
      :creep(stride) => {
        elapsed += Int(stride) * 250us
        sign.draw(elapsed)
      }
      :send_flashes(count, is_broken) => driver.take_flashes(edit sign, count, is_broken)
      :send_refresh(lifetime) => driver.take_refresh(edit sign, lifetime)
      :send_into_next_refresh(count, is_broken) => {
        driver.take_refresh(edit sign, if is_broken { 0 } else { 255 })
        driver.take_flashes(edit sign, count, false)
      }
    }

    (index, wanted) = given.wanted(sign, elapsed)
    driver.newest = plain_refresh(wiring, depth, power, wanted)
    expect sign.page() == index
    expect sign.is_dimmed == (energy(power, wanted) > power.limit_milliwatts * dark.ticks)
  }
}

fn expect_refusals(edit sign: Sign, pages: [Page]) {
  left = sign.wiring.width()
  for bad in [
    Area { rect: Rect { ..whole_sign, left }, text: noise(1, 1, 0) },
    fixed(Rect { ..top_row, left }, []),
  ] {
    expect sign.show([bad]) fails BadArea { index: 0, problem: :off_sign }
  }

  expect sign.show_pages(pages + [Page { hold: 0s }]) fails :bad_hold(3)
}

// Changing the text, drawing and sending take turns in any order.
test "each refresh is the newest frame that was drawn before it began" (
  small: AnySign,
  depth: Depth,
  samples: [PageSample; 3],
  calls: List<Call>,
) {
  wiring = small.wiring()
  last_flashes = List.filled(depth * wiring.row_groups, Call.send_flashes(1, false))
  expect_whole_frames(Sign(wiring, depth, ample), samples, calls + last_flashes)
}

// The proofs say nothing of a call that panics, so this tries all of the calls together.
test "a sign near its limit survives refused areas, failed sends and a clock that jumps" (
  small: AnySign,
  depth: Depth,
  limit: u8,
  samples: [PageSample; 3],
  calls: List<Call>,
) {
  power = Power { lamp_milliwatts: 1, limit_milliwatts: limit }
  expect_whole_frames(Sign(small.wiring(), depth, power), samples, calls)
}

test "each refresh is of one page, whatever calls come in the middle of it" (
  small: AnySign,
  depth: Depth,
  limit: u8,
  samples: [PageSample; 3],
  calls: List<Call>,
) {
  power = Power { lamp_milliwatts: 1, limit_milliwatts: limit }
  expect_whole_frames(Sign(small.wiring(), depth, power), samples, [Call.show_pages(3)] + calls)
}

test "a scroll with no gap or pause keeps its place at the furthest times" {
  wiring = Wiring { panel_width: 8, panel_height: 1, row_groups: 1, run: 8 }
  (rect, art) = (Rect { left: 0, top: 0, width: 8, height: 1 }, each("f..ff...f", "123456789"))
  scroll = Scroll { time_per_column: 1us, pause: 0s, gap: 0 }
  var sign = Sign(wiring, 4, ample)
  sign.show([Area { rect, text: Bitmap.from_art([art]), scroll }])

  for elapsed in [forever - 1us, forever, -forever, 8us, 9us] {
    sign.draw(elapsed)
    column = max(elapsed.micros(), 0) % 9
    expect watch_art(edit sign)[0] == art.repeat(2)[column..column + 8]
  }
}

test "a gap can be of any length, and the text comes back on time" {
  wiring = Wiring { panel_width: 8, panel_height: 1, row_groups: 1, run: 8 }
  (rect, art) = (Rect { left: 0, top: 0, width: 8, height: 1 }, each("f..ff...f", "f2345678f"))
  gap = each(9, 1_000_000_000, 1 << 56)
  scroll = Scroll { time_per_column: 1us, pause: 0s, gap }
  var sign = Sign(wiring, 4, ample)
  sign.show([Area { rect, text: Bitmap.from_art([art]), scroll }])

  views: List<(Int, Str)> = [
    (8, "f......."),
    (9, "........"),
    (gap + 1, "........"),
    (gap + 2, ".......f"),
    (gap + 9, art[..8]),
  ]
  for (step, view) in views {
    sign.draw(step * 1us)
    expect watch_art(edit sign) == [view]
  }
}

test "a line with no rows shows nothing, however wide it is" {
  destination = Destination {
    chinese: Bitmap.from_bits(1 << 56, 0, []),
    english: Bitmap.from_art(["18#"]),
  }

  var sign = Sign(small_wiring, 4, ample)
  sign.show(destination.areas(small_wiring))
  expect watch_art(edit sign) == ["......", "......", ".18f..", "......"]
}

test "a bitmap with no dots can be joined and shown at any size, and lights nothing" {
  length = each(0, 1, 8, 9, 1 << 40, 1 << 56)
  (width, height) = if each(true, false) { (length, 0) } else { (0, length) }
  empty = Bitmap.from_shades(width, height, [])
  expect Bitmap.join([Bitmap.from_bits(width, height, [])], length) == empty

  wiring = Wiring { panel_width: 8, panel_height: 2, row_groups: 1, run: 8 }
  rect = Rect { left: 0, top: 0, width: 8, height: 1 }
  art = each("f..ff..f", "12345678")
  areas = [
    Area { rect, text: empty, scroll: Scroll { gap: each(0, 1 << 56) } },
    Area { rect: Rect { ..rect, top: 1 }, text: Bitmap.from_art([art]) },
  ]

  var sign = Sign(wiring, 4, ample)
  if height > 1 {
    expect sign.show(areas) fails BadArea { index: 0, problem: :too_tall }
  } else {
    sign.show(areas)
    sign.draw(1h)
    expect watch_art(edit sign) == ["........", art]
  }
}

test "flat and shaded text can follow each other in the middle of a refresh" {
  wiring = Wiring { panel_width: 8, panel_height: 2, row_groups: 2, run: 8 }
  rect = Rect { left: 0, top: 0, width: 8, height: 2 }
  scroll = Scroll { time_per_column: 1s, pause: 0s }
  var sign = Sign(wiring, 4, ample), expected = dark_picture(wiring)
  for art in [["#..##...#", ".#.....##"], ["123456789", "fedcba987"], ["5.5.5.5.5", "55..55..5"]] {
    var panels = Panels(wiring)
    areas = [Area { rect, text: Bitmap.from_art(art), scroll }]
    sign.send_flash(flash => panels.receive(flash))
    sign.show(areas)
    sign.draw(1s)
    sign.send_refresh(flash => panels.receive(flash))
    expect panels.lit_ticks == expected
    expected = plain_picture(wiring, 4, areas, 1s)
  }

  expect watch(edit sign) == expected
}

test "an area that can't be shown is refused, and the sign keeps what it had" {
  var sign = Sign(small_wiring, 4, ample)
  dot = Area { rect: Rect { left: 5, top: 3, width: 1, height: 1 }, text: Bitmap.from_art(["#"]) }
  sign.show([dot])

  cases: List<(Area, AreaProblem)> = [
    (Area { ..dot, rect: Rect { ..dot.rect, left: 6 } }, :off_sign),
    (Area { ..dot, rect: Rect { ..dot.rect, top: 4 } }, :off_sign),
    (Area { ..dot, rect: Rect { ..dot.rect, left: 1 << 56, width: 1 << 56 } }, :off_sign),
    (Area { ..dot, rect: whole_sign }, :overlaps(0)),
    (Area { rect: Rect { ..whole_sign, height: 3 }, text: noise(6, 4, 0) }, :too_tall),
    (Area { rect: Rect { ..whole_sign, height: 3 }, text: noise(7, 3, 0) }, :too_wide),
    (Area { ..dot, rect: Rect { ..dot.rect, width: 0 }, scroll: Scroll {} }, :too_wide),
  ]
  for (bad, problem) in cases {
    expect sign.show([dot, bad]) fails BadArea { index: 1, problem }
    expect watch_art(edit sign) == ["......", "......", "......", ".....f"]
  }
}

test "a frame at the limit is left alone, and a brighter one is dimmed in every area" {
  // With two row groups, four lamps at full brightness draw a mean of 20 mW.
  var sign = Sign(small_wiring, 4, Power { lamp_milliwatts: 10, limit_milliwatts: 20 })
  row = Rect { ..whole_sign, height: 1 }
  scroll = Scroll { time_per_column: 1s, pause: 0s }
  sign.show([
    Area { rect: row, text: Bitmap.from_art(["#a5..."]) },
    Area { rect: Rect { ..row, top: 1 }, text: Bitmap.from_art(["....######"]), scroll },
  ])
  expect watch_art(edit sign)[..2] == ["fa5...", "....ff"] and not sign.is_dimmed

  sign.draw(1s)
  expect watch_art(edit sign)[..2] == ["c84...", "...ccc"] and sign.is_dimmed

  sign.draw(8s)
  expect watch_art(edit sign)[..2] == ["fa5...", "ff...."] and not sign.is_dimmed
}

test "what a sign showed before doesn't count against the limit" {
  var sign = Sign(small_wiring, 4, Power { lamp_milliwatts: 10, limit_milliwatts: 20 })
  row = Rect { ..whole_sign, height: 1 }
  sign.show([
    Area { rect: row, text: Bitmap.from_art(["######"]) },
    Area { rect: Rect { ..row, top: 1 }, text: Bitmap.from_art(["#######"]), scroll: Scroll {} },
  ])
  expect sign.is_dimmed

  sign.show([Area { rect: row, text: Bitmap.from_art(["####"]) }])
  expect watch_art(edit sign) == [".ffff.", "......", "......", "......"] and not sign.is_dimmed
}

test "a limit that just pays for the faintest level leaves the text lit" {
  // With two row groups, six lamps at level 1 of 15 draw a mean of 2 mW.
  var sign = Sign(small_wiring, 4, Power { lamp_milliwatts: 10, limit_milliwatts: 2 })
  sign.show([Area { rect: whole_sign, text: Bitmap.from_art(["######"]) }])
  expect watch_art(edit sign) == ["......", "111111", "......", "......"]
}

test "a sign with one plane has no dimmer level, so it rests" {
  var sign = Sign(small_wiring, 1, Power { lamp_milliwatts: 2, limit_milliwatts: 1 })
  sign.show([Area { rect: whole_sign, text: Bitmap.from_art(["##"]) }])
  expect watch_art(edit sign) == ["......", "..11..", "......", "......"] and sign.is_dimmed
  expect time_refresh(edit sign).ticks == 2 + 2
}

const small_panel = Wiring { panel_width: 8, panel_height: 2, row_groups: 2, run: 8 }
const whole_panel = Rect { left: 0, top: 0, width: 8, height: 2 }
const all_lit: List<Text> = ["########", "########"]

// Unless they're given, it has one plane, and a limit that no frame reaches.
fn panel_sign(depth: Depth = 1, limit_milliwatts: u32 = 1000, lamp_milliwatts: u32 = 10) -> Sign {
  Sign(small_panel, depth, Power { lamp_milliwatts, limit_milliwatts })
}

test "a sign with one plane that's just over its limit keeps its text" {
  var sign = panel_sign(limit_milliwatts: 79)
  sign.show([fixed(whole_panel, all_lit)])
  expect watch_art(edit sign) == ["11111111", "11111111"] and sign.is_dimmed
}

test "a faint line stays lit beside a bright one" {
  var sign = panel_sign(depth: 2, limit_milliwatts: 50)
  sign.show([fixed(whole_panel, ["########", "55555555"])])
  expect watch_art(edit sign) == ["22222222", "11111111"] and sign.is_dimmed
}

fn next_flash(edit sign: Sign) -> Seen {
  var seen = List<Seen>()
  sign.send_flash(flash => seen.push(seen_of(flash)))
  seen[0]
}

// Expects a refresh of just these flashes, whichever way it's sent.
fn expect_refresh(edit sign: Sign, flashes: [(u8, Int, Int)]) {
  var expected = List<Seen>(), seen = List<Seen>()
  for i, (bits, group, ticks) in flashes {
    expected.push(([bits], group, ticks, i + 1 == flashes.size))
  }

  sign.send_refresh(flash => seen.push(seen_of(flash)))
  expect seen == expected
  for flash in expected { expect next_flash(edit sign) == flash }
}

test "a frame at the limit has no rest, and one that's over has the shortest that pays for it" {
  var sign = panel_sign(limit_milliwatts: 80)
  sign.show([fixed(whole_panel, all_lit)])
  expect_refresh(edit sign, [(0xff, 0, 1), (0xff, 1, 1)])
  expect not sign.is_dimmed

  for (limit, rest) in [(79, 1), (40, 2), (39, 3)] {
    sign = panel_sign(limit_milliwatts: u32(limit))
    sign.show([fixed(whole_panel, all_lit)])
    expect_refresh(edit sign, [(0xff, 0, 1), (0xff, 1, 1), (0, 0, rest)])
    expect sign.is_dimmed
  }
}

test "shaded text rests only if its final levels are over the limit" {
  art: List<Text> = ["########", "55555555"]
  var sign = panel_sign(depth: 2, limit_milliwatts: 50)
  sign.show([fixed(whole_panel, art)])
  expect_refresh(edit sign, [(0, 0, 1), (0xff, 1, 1), (0xff, 0, 2), (0, 1, 2)])

  sign = panel_sign(depth: 2, limit_milliwatts: 36)
  sign.show([fixed(whole_panel, art)])
  expect_refresh(edit sign, [(0, 0, 1), (0xff, 1, 1), (0xff, 0, 2), (0, 1, 2), (0, 0, 1)])

  sign = panel_sign(depth: 2, limit_milliwatts: 20)
  sign.show([fixed(whole_panel, art)])
  expect_refresh(edit sign, [(0, 0, 1), (0xff, 1, 1), (0xff, 0, 2), (0, 1, 2), (0, 0, 6)])
}

test "a frame whose lamps all have a share of level 1 or more has no rest" {
  var sign = panel_sign(depth: 4, limit_milliwatts: 40)
  sign.show([fixed(whole_panel, all_lit)])
  expect_refresh(edit sign, [
    (0xff, 0, 1),
    (0xff, 1, 1),
    (0xff, 0, 2),
    (0xff, 1, 2),
    (0xff, 0, 4),
    (0xff, 1, 4),
    (0, 0, 8),
    (0, 1, 8),
  ])
}

test "a rest belongs to its own refresh, and is offered again if it couldn't be sent" {
  var sign = panel_sign(limit_milliwatts: 40)
  sign.show([fixed(whole_panel, all_lit)])
  expect next_flash(edit sign) == ([0xff], 0, 1, false)
  expect next_flash(edit sign) == ([0xff], 1, 1, false)
  sign.show([])
  expect sign.send_flash(flash => {
    expect flash.bits == [0] and flash.group == 0 and flash.ticks == 2 and flash.ends_refresh
    fail CableFault {}
  }) fails CableFault {}

  expect next_flash(edit sign) == ([0], 0, 2, true)

  expect next_flash(edit sign) == ([0], 0, 1, false)
  sign.show([Area { rect: whole_panel, text: Bitmap.from_art(all_lit) }])
  expect next_flash(edit sign) == ([0], 1, 1, true)
  expect_refresh(edit sign, [(0xff, 0, 1), (0xff, 1, 1), (0, 0, 2)])
}

test "each frame of a scroll has its own rest" {
  var sign = panel_sign(limit_milliwatts: 20)
  text = Bitmap.from_art(["########........", "................"])
  sign.show([
    Area { rect: whole_panel, text, scroll: Scroll { time_per_column: 1ms, pause: 0s, gap: 0 } },
  ])
  expect_refresh(edit sign, [(0xff, 0, 1), (0, 1, 1), (0, 0, 2)])

  sign.draw(2ms)
  expect_refresh(edit sign, [(0x3f, 0, 1), (0, 1, 1), (0, 0, 1)])

  sign.draw(4ms)
  expect_refresh(edit sign, [(0x0f, 0, 1), (0, 1, 1)])
  expect not sign.is_dimmed
}

test "a frame that the longest rest can't pay for is dark, and has no rest" {
  one_lit = fixed(whole_panel, ["#.......", "........"])
  var sign = panel_sign(limit_milliwatts: 1, lamp_milliwatts: 65_537)
  sign.show([one_lit])
  expect_refresh(edit sign, [(1, 0, 1), (0, 1, 1), (0, 0, 65_535)])

  if each(true, false) {
    sign = panel_sign(limit_milliwatts: 1, lamp_milliwatts: 65_538)
    sign.show([one_lit])
  } else {
    sign = panel_sign(limit_milliwatts: 0)
    sign.show([fixed(whole_panel, all_lit)])
  }

  expect_refresh(edit sign, [(0, 0, 1), (0, 1, 1)])
  expect sign.is_dimmed
}

test "text that was too costly to light comes back whole when less of it is in view" {
  // A limit of 1 mW can pay for two of these lamps at level 1, and not for three.
  var sign = panel_sign(depth: 2, limit_milliwatts: 1, lamp_milliwatts: 30_000)
  row = Rect { ..whole_panel, height: 1 }
  sign.show([
    Area { rect: row, text: Bitmap.from_art([each("#.......", "5.......")]) },
    Area {
      rect: Rect { ..row, top: 1 },
      text: Bitmap.from_art(["##........"]),
      scroll: Scroll { time_per_column: 1s, pause: 0s },
    },
  ])
  expect time_refresh(edit sign) == Refresh { lit_ticks: dark_picture(small_panel), ticks: 6 }

  sign.draw(1s)
  expect watch_art(edit sign) == ["1.......", "1......."]
  expect time_refresh(edit sign).ticks == 60_000
}

// None of these signs has as many as 65,535 lamps, so a limit of one lamp's power is enough.
test "dimming lights just the lamps that the text does" (
  small: AnySign,
  depth: Depth,
  quarters: Quarters,
  spare_milliwatts: u8,
  ms: u8,
) {
  wiring = small.wiring()
  areas = quarters.areas(wiring)
  power = Power { lamp_milliwatts: 10, limit_milliwatts: 10 + u32(spare_milliwatts) }
  var sign = Sign(wiring, depth, power)
  sign.show(areas)
  sign.draw(Duration.from_ms(ms))
  expect lit_lamps(watch(edit sign))
    == lit_lamps(plain_picture(wiring, depth, areas, Duration.from_ms(ms)))
}

fn lit_lamps(picture: Picture) -> List<List<Bool>> {
  picture.map(row => row.map(level => level > 0))
}

test "the panels keep to the limit, and every lit lamp gets its share or level 1" (
  small: AnySign,
  depth: Depth,
  quarters: Quarters,
  lamp_milliwatts: u16,
  percent: u8,
  ms: u8,
) {
  wiring = small.wiring()
  areas = quarters.areas(wiring)
  wanted = plain_picture(wiring, depth, areas, Duration.from_ms(ms))
  wanted_energy = lamp_milliwatts * wanted.sum(row => row.sum())

  // The limit is some percentage of what this frame wants, so that both outcomes are common.
  usual_ticks = wiring.row_groups * (2.pow(depth) - 1)
  limit = wanted_energy * percent / 100 / usual_ticks
  power = Power { lamp_milliwatts, limit_milliwatts: u32(limit) }
  var sign = Sign(wiring, depth, power)
  sign.show(areas)
  sign.draw(Duration.from_ms(ms))

  refresh = time_refresh(edit sign)
  expect energy(power, refresh.lit_ticks) <= limit * refresh.ticks
  expect sign.is_dimmed == (wanted_energy > limit * usual_ticks)
  expect refresh == plain_refresh(wiring, depth, power, wanted)
}

test "a destination's route stays put, and only the line that's too wide scrolls" {
  wiring = Wiring { ..small_wiring, panels_across: 2 }
  destination = Destination {
    route: Bitmap.from_art(["55", "99"]),
    chinese: Bitmap.from_art(["cccc", "cccc"]),
    english: Bitmap.from_art(["123456789"]),
    scroll: Scroll { time_per_column: 1s, pause: 0s },
  }

  var sign = Sign(wiring, 4, ample)
  sign.show(destination.areas(wiring))
  expect watch_art(edit sign) == ["......cccc..", "55....cccc..", "99..........", "....12345678"]

  sign.draw(3s)
  expect watch_art(edit sign) == ["......cccc..", "55....cccc..", "99..........", "....456789.."]

  sign.show(Destination { ..destination, route: none, brightness: 128 }.areas(wiring))
  sign.draw(3s)
  expect watch_art(edit sign) == ["....6666....", "....6666....", "............", ".112233445.."]
}

test "a route number with no glyphs leaves the whole width to the lines" {
  destination = Destination {
    route: Bitmap.join([], 1),
    chinese: Bitmap.from_art(["cccc"]),
    english: Bitmap.from_art(["123456"]),
  }

  var sign = Sign(small_wiring, 4, ample)
  sign.show(destination.areas(small_wiring))
  sign.draw(2s)
  expect watch_art(edit sign) == [".cccc.", "......", "123456", "......"]
}

test "a destination is refused just when there's no room for it, and otherwise can be shown" {
  (route_width, route_height) = (each(0, 3, 4, 7), each(0, 4, 5))
  (chinese_height, english_height, line_width) = (each(0..=5), each(0..=2), each(0, 1, 9))
  destination = Destination {
    route: noise(route_width, route_height, 0),
    chinese: noise(line_width, chinese_height, 1),
    english: noise(line_width, english_height, 2),
  }

  if route_width > 3 {
    expect destination.areas(small_wiring) fails :route_too_wide
  } else if route_height > 4 {
    expect destination.areas(small_wiring) fails :route_too_tall
  } else if chinese_height + english_height > 4 {
    expect destination.areas(small_wiring) fails :lines_too_tall
  } else {
    var sign = Sign(small_wiring, 4, ample)
    sign.show(destination.areas(small_wiring))
  }
}

test "a sign of full size, with a long way to scroll" {
  wiring = Wiring {
    panel_width: 64,
    panel_height: 16,
    row_groups: 4,
    run: each(4, 8, 64),
    runs: :back_and_forth,
    panels_across: 3,
    panels_down: 2,
    chain: :serpentine,
  }

  destination = Destination {
    route: noise(35, 30, 0),
    chinese: noise(400, 20, 1),
    english: noise(3000, 11, 2),
  }

  areas = destination.areas(wiring)
  var sign = Sign(wiring, 8, ample)
  sign.show(areas)
  for elapsed in [0s, 13s, 91s] {
    sign.draw(elapsed)
    expect watch(edit sign) == plain_picture(wiring, 8, areas, elapsed)
  }
}

test "a sign of full size with one plane shows all of a scroll that's near its limit" {
  wiring = Wiring { panel_width: 64, panel_height: 32, row_groups: 8, run: 8, panels_across: 3 }
  areas =
    Destination { chinese: font_noise(400, 20, 1), english: font_noise(900, 10, 2) }.areas(wiring)

  // The limit is 95% of what the first frame wants.
  wanted_milliwatts = 40 * plain_picture(wiring, 1, areas, 0s).sum(row => row.sum()) / 8
  power = Power { lamp_milliwatts: 40, limit_milliwatts: u32(wanted_milliwatts * 95 / 100) }
  var sign = Sign(wiring, 1, power)
  sign.show(areas)
  for second in 0..15 {
    sign.draw(second * 1s)
    refresh = time_refresh(edit sign)
    expect refresh.lit_ticks == plain_picture(wiring, 1, areas, second * 1s)
    expect energy(power, refresh.lit_ticks) <= power.limit_milliwatts * refresh.ticks
  }
}

test "a sign in service, with a font's bits and a limit that dims some of its frames" {
  is_serpentine = each(false, true)
  wiring = Wiring {
    panel_width: 64,
    panel_height: 16,
    row_groups: 4,
    run: each(1, 4, 8, 64),
    runs: if is_serpentine { :back_and_forth } else { :same_way },
    panels_across: 3,
    panels_down: 2,
    chain: if is_serpentine { :serpentine } else { :row_by_row },
  }

  destination = Destination {
    route: font_noise(36, 28, 0),
    chinese: font_noise(400, 20, 1),
    english: font_noise(900, 10, 2),
  }

  (areas, depth) = (destination.areas(wiring), each(4, 8))
  var sign = Sign(wiring, depth, Power { lamp_milliwatts: 4, limit_milliwatts: 2700 })
  var dimmed_frames = 0
  sign.show(areas)
  for elapsed in [0s, 1530ms, 1560ms, 12s, 29s] {
    sign.draw(elapsed)
    wanted = plain_picture(wiring, depth, areas, elapsed)
    expect time_refresh(edit sign) == plain_refresh(wiring, depth, sign.power, wanted)
    dimmed_frames += Int(sign.is_dimmed)
  }

  expect 0 < dimmed_frames < 5
}

const top_row = Rect { ..whole_panel, height: 1 }
const bottom_row = Rect { ..top_row, top: 1 }

fn fixed(rect: Rect, art: [Text]) -> Area { Area { rect, text: Bitmap.from_art(art) } }
fn top_page() -> Page { Page { areas: [fixed(top_row, ["########"])], hold: 5ms } }
fn bottom_page() -> Page { Page { areas: [fixed(bottom_row, ["########"])], hold: 3ms } }

fn long_line() -> Area {
  scroll = Scroll { time_per_column: 1ms, pause: 1.5ms, gap: 4 }
  Area { ..fixed(top_row, ["##.......##"]), scroll }
}

// Expects the page, and the bits of the top and bottom rows, at each of these times.
fn expect_frames(edit sign: Sign, times: [Duration], page: Size?, top: u8, bottom: u8) {
  for elapsed in times {
    sign.draw(elapsed)
    expect sign.page() == page
    expect_refresh(edit sign, [(top, 0, 1), (bottom, 1, 1)])
  }
}

test "pages take turns by the time, however the clock jumps" {
  var sign = panel_sign()
  sign.show_pages([top_page(), bottom_page()])
  expect sign.round_time() == 8ms and sign.page() == 0
  expect_refresh(edit sign, [(0xff, 0, 1), (0, 1, 1)])
  expect_frames(edit sign, [-1ms, 4999us], 0, 0xff, 0)
  expect_frames(edit sign, [5ms, 7999us], 1, 0, 0xff)
  expect_frames(edit sign, [8ms], 0, 0xff, 0)
  expect_frames(edit sign, [8_000_005ms], 1, 0, 0xff)
  expect_frames(edit sign, [2ms], 0, 0xff, 0)
}

test "a page's text scrolls once in each turn, and the page waits for it" {
  var sign = panel_sign()
  sign.show_pages([top_page(), Page { areas: [long_line()], hold: 1ms }])
  expect sign.round_time() == 13ms
  expect_frames(edit sign, [5ms, 7999us], 1, 0x03, 0)
  expect_frames(edit sign, [8ms], 1, 0x01, 0)
  expect_frames(edit sign, [9ms], 1, 0x80, 0)
  expect_frames(edit sign, [10ms, 12_999us], 1, 0xc0, 0)
  expect_frames(edit sign, [13ms], 0, 0xff, 0)
  expect_frames(edit sign, [18ms], 1, 0x03, 0)
}

test "the end of a page's text stands for the rest of a long hold" {
  var sign = panel_sign()
  sign.show_pages([top_page(), Page { areas: [long_line()], hold: 20ms }])
  expect_frames(edit sign, [24_999us], 1, 0xc0, 0)
  expect_frames(edit sign, [25ms], 0, 0xff, 0)
}

test "a lone page waits for its slowest area, and then begins again" {
  slow = Area {
    ..fixed(bottom_row, ["#.......#"]),
    scroll: Scroll { time_per_column: 5ms, pause: 0s },
  }

  var sign = panel_sign()
  sign.show_pages([Page { areas: [long_line(), slow], hold: 1ms }])
  expect sign.round_time() == 10ms
  expect_frames(edit sign, [4ms], 0, 0x80, 0x01)
  expect_frames(edit sign, [5ms, 9999us], 0, 0xc0, 0x80)
  expect_frames(edit sign, [10ms], 0, 0x03, 0x01)
}

test "a page that turns in the middle of a refresh keeps its flashes and its rest" {
  var sign = panel_sign(limit_milliwatts: 40)
  sign.show_pages([
    Page { areas: [fixed(whole_panel, all_lit)], hold: 5ms },
    Page { areas: [fixed(top_row, ["#......."])], hold: 5ms },
  ])
  expect next_flash(edit sign) == ([0xff], 0, 1, false) and sign.is_dimmed
  sign.draw(5ms)
  expect sign.page() == 1 and not sign.is_dimmed
  expect next_flash(edit sign) == ([0xff], 1, 1, false)
  expect next_flash(edit sign) == ([0], 0, 2, true)
  expect_refresh(edit sign, [(0x01, 0, 1), (0, 1, 1)])
}

test "pages that can't be shown are refused, and the sign keeps what it had" {
  var sign = panel_sign()
  sign.show_pages([top_page(), bottom_page()])
  sign.draw(5ms)

  overlapping = Page { areas: bottom_page().areas + [fixed(whole_panel, all_lit)] }
  cases: List<(List<Page>, BadPages)> = [
    ([], :empty),
    (
      [top_page(), overlapping, Page { hold: 0s }],
      :bad_area(1, BadArea { index: 1, problem: :overlaps(0) }),
    ),
    ([top_page(), bottom_page(), Page { hold: 0s }], :bad_hold(2)),
    (List.filled(2, Page { hold: (1 << 60) * 1us }), :round_too_long),
  ]
  for (pages, expected) in cases {
    var refusal: BadPages? = none
    sign.show_pages(pages) catch bad { refusal = bad }
    expect refusal == expected and sign.page() == 1 and sign.round_time() == 8ms
    expect_refresh(edit sign, [(0, 0, 1), (0xff, 1, 1)])
  }
}

test "plain areas replace pages, and loop" {
  var sign = panel_sign()
  sign.show_pages([top_page(), Page { areas: [long_line()], hold: 1ms }])
  sign.show([long_line()])
  expect sign.page() is none and sign.round_time() is none
  expect_frames(edit sign, [5ms], none, 0xc0, 0)
  expect_frames(edit sign, [6ms], none, 0x60, 0)
}

fn plain_page(
  sign: Sign,
  pages: [Page],
  elapsed: Duration,
  longest_round: Duration? = none,
) -> Refresh {
  (page, into_turn) = plain_turn(pages, elapsed, longest_round)
  wanted = plain_picture(sign.wiring, sign.depth, pages[page].areas, into_turn, :once)
  plain_refresh(sign.wiring, sign.depth, sign.power, wanted)
}

// Expects every turn of two rounds to begin with its text's start, and to end with its end.
fn expect_two_rounds(edit sign: Sign, pages: [Page], longest_round: Duration?) {
  (wiring, depth) = (sign.wiring, sign.depth)
  var elapsed = 0s
  for round in 1..=2 {
    for index, turn in plain_turn_times(pages, longest_round) {
      sign.draw(elapsed)
      expect sign.page() == index
      expect watch(edit sign) == plain_picture(wiring, depth, pages[index].areas, 0s)

      elapsed += turn
      sign.draw(elapsed - 1us)
      expect sign.page() == index
      expect watch(edit sign) == plain_picture(wiring, depth, pages[index].areas, 1h, :once)
    }

    expect sign.round_time() == elapsed / round
  }
}

test "in every round, each page begins with its text's start and ends with its end" (
  small: AnySign,
  depth: Depth,
  samples: [PageSample; 3],
  count: Few,
) {
  wiring = small.wiring()
  pages = samples[..count].map(sample => sample.page(wiring))
  var sign = Sign(wiring, depth, ample)
  sign.show_pages(pages)
  expect_two_rounds(edit sign, pages, none)
}

// From a little over the pages' full round, for the smallest squeeze, down to a microsecond.
fn squeezed_round(pages: [Page], squeeze: u8) -> Duration {
  1us + pages.sum(each_page => plain_turn_time(each_page).micros()) * (255 - squeeze) / 254 * 1us
}

test "flat, shaded and dark pages leave nothing behind for each other" {
  pages = [
    Page { areas: [long_line(), fixed(bottom_row, ["#.#"])], hold: 1ms },
    Page { areas: [fixed(whole_panel, ["12345678", "fedcba98"])], hold: 1ms },
    Page { areas: [Area { ..fixed(whole_panel, all_lit), brightness: 100 }], hold: 1ms },
    Page { hold: 1ms },
  ]

  var sign = Sign(small_panel, 4, ample)
  sign.show_pages(pages)
  for from in 0..11 {
    for to in 0..22 {
      for elapsed in [from * 1ms, to * 1ms] {
        sign.draw(elapsed)
        expect time_refresh(edit sign) == plain_page(sign, pages, elapsed)
      }
    }
  }
}

test "pages keep their turns at the furthest times, and a gap plays no part" {
  scroll = Scroll { time_per_column: 1us, pause: 0s, gap: each(0, 1 << 56) }
  var sign = panel_sign()
  sign.show_pages([
    Page { ..bottom_page(), hold: forever - 4us },
    Page { areas: [Area { ..long_line(), scroll }], hold: 1us },
  ])
  expect sign.round_time() == forever
  expect_frames(edit sign, [forever - 4us], 1, 0x03, 0)
  expect_frames(edit sign, [forever - 1us], 1, 0xc0, 0)
  expect_frames(edit sign, [forever, -forever, forever - 5us], 0, 0, 0xff)
}

// Every dot has the same shade.
fn block(width: Size, height: Size, shade: u8 = 255) -> Bitmap {
  Bitmap.from_shades(width, height, List.filled(width * height, shade))
}

fn tall_destination() -> Destination {
  Destination { route: block(1, 2), chinese: block(5, 2), english: block(3, 1) }
}

test "a stop has a page for each line, unless they fit one above the other" {
  via = Stop { chinese: block(1, 1), english: block(5, 1) }
  pages = tall_destination().pages(small_panel, [via], 3s)
  var sign = panel_sign()
  sign.show_pages(pages)
  expect pages.size == 3 and sign.round_time() == 9s
  expect_frames(edit sign, [0s], 0, 0xf9, 0xf9)
  expect_frames(edit sign, [3s], 1, 0x71, 0x01)
  expect_frames(edit sign, [6s], 2, 0x21, 0xf9)
  expect tall_destination().pages(small_panel) == pages[..2]
}

test "pages are refused for the route number, and then for the first stop that's too tall" {
  destination = tall_destination()
  tall = Stop { chinese: block(1, 1), english: block(1, 3) }
  expect destination.pages(small_panel, [tall], 3s) fails BadStop { number: 1 }
  expect destination.areas(small_panel) fails :lines_too_tall

  sound = Stop { ..tall, english: block(1, 2) }
  expect destination.pages(small_panel, [sound, tall, tall]) fails BadStop { number: 2 }

  taller = Destination { ..destination, chinese: block(1, 3) }
  expect taller.pages(small_panel, [tall]) fails BadStop { number: 0 }
  expect Destination { ..taller, route: block(1, 3) }.pages(small_panel) fails BadDestination(
    :route_too_tall
  )
  expect Destination { ..taller, route: block(6, 3) }.pages(small_panel) fails BadDestination(
    :route_too_wide
  )
}

test "every page has the destination's route number, brightness and scroll, and the one hold" {
  via = Stop { chinese: noise(9, each(0..=4), 1), english: noise(each(0, 1), each(0..=4), 2) }
  destination = Destination {
    route: if each(true, false) { noise(each(0, 3), 3, 0) } else { none },
    chinese: noise(1, 1, 3),
    english: noise(1, 1, 4),
    brightness: 99,
    scroll: Scroll { time_per_column: 7ms },
  }

  plain = destination.areas(small_wiring)
  var layouts: List<List<Area>> = [plain]
  if via.chinese.height + via.english.height <= 4 {
    layouts.push(
      Destination { ..destination, chinese: via.chinese, english: via.english }.areas(small_wiring)
    )
  } else {
    (route, upper) = (plain[..plain.size - 2], plain[plain.size - 2])
    for text in [via.chinese, via.english].filter(line => line.width > 0) {
      layouts.push(route + [Area { ..upper, rect: Rect { ..upper.rect, height: 4 }, text }])
    }
  }

  pages = destination.pages(small_wiring, [via], 2s)
  expect pages == layouts.map(areas => Page { areas, hold: 2s })

  var sign = Sign(small_wiring, 4, ample)
  sign.show_pages(pages)
}

test "a sign that's 16 lamps high shows 16-dot Chinese, its English and a via stop" {
  wiring = Wiring { ..low_sign, panels_across: 3 }
  destination = Destination {
    route: font_noise(24, 16, 0),
    chinese: font_noise(240, 16, 1),
    english: font_noise(400, 10, 2),
  }

  pages = destination.pages(wiring, [Stop { chinese: noise(60, 8, 3), english: noise(300, 7, 4) }])
  var sign = Sign(wiring, 8, Power { lamp_milliwatts: 4, limit_milliwatts: 1200 })
  sign.show_pages(pages)
  for second in 0..30 {
    sign.draw(second * 1s)
    expect time_refresh(edit sign) == plain_page(sign, pages, second * 1s)
  }
}

test "a longest round shortens the turns in proportion" {
  var sign = panel_sign()
  sign.show_pages_within([top_page(), bottom_page()], 4ms)
  expect sign.round_time() == 4ms
  expect_frames(edit sign, [-1ms, 0s, 2499us], 0, 0xff, 0)
  expect_frames(edit sign, [2500us, 3999us], 1, 0, 0xff)
  expect_frames(edit sign, [4ms], 0, 0xff, 0)
  expect_frames(edit sign, [4_000_002_500us], 1, 0, 0xff)
}

test "a longest round stretches no page, and is forgotten when others are shown" {
  pages = [top_page(), bottom_page()]
  var sign = panel_sign()
  sign.show_pages_within(pages, 4ms)
  if each(true, false) {
    sign.show_pages_within(pages, each(8ms, 1h))
  } else {
    sign.show_pages(pages)
  }

  expect sign.round_time() == 8ms
  expect_frames(edit sign, [4999us], 0, 0xff, 0)
  expect_frames(edit sign, [5ms], 1, 0, 0xff)
}

test "shortened turns are rounded down, so a round can be a little under its longest" {
  var sign = panel_sign()
  sign.show_pages_within([top_page(), bottom_page()], 7999us)
  expect sign.round_time() == 7998us
  expect_frames(edit sign, [4998us], 0, 0xff, 0)
  expect_frames(edit sign, [4999us, 7997us], 1, 0, 0xff)
  expect_frames(edit sign, [7998us], 0, 0xff, 0)
}

test "a turn can be shortened to a microsecond, but not to nothing" {
  pages = [top_page(), bottom_page()]
  var sign = panel_sign()
  sign.show_pages_within(pages, 3us)
  expect sign.round_time() == 2us
  expect_frames(edit sign, [0us, 2us], 0, 0xff, 0)
  expect_frames(edit sign, [1us, 3us], 1, 0, 0xff)
  expect sign.show_pages_within(pages, 2us) fails :too_little_time(1)
  expect sign.show_pages_within(pages, 1us) fails :too_little_time(0)
}

test "a longest round is refused after the pages are, and the sign keeps what it had" {
  pages = [top_page(), bottom_page()]
  var sign = panel_sign()
  sign.show_pages_within(pages, 4ms)
  sign.draw(2500us)

  longest_round = each(0s, -1ms, 2us)
  if each(true, false) {
    unheld = [top_page(), Page { ..bottom_page(), hold: 0s }]
    expect sign.show_pages_within(unheld, longest_round) fails :bad_hold(1)
    expect sign.show_pages_within([], longest_round) fails :empty
  } else if longest_round == 2us {
    expect sign.show_pages_within(pages, longest_round) fails :too_little_time(1)
  } else {
    expect sign.show_pages_within(pages, longest_round) fails :not_above_zero
  }

  expect sign.page() == 1 and sign.round_time() == 4ms
  expect_refresh(edit sign, [(0, 0, 1), (0xff, 1, 1)])
}

test "the longest holds are shortened exactly, if the clock can count their full round" {
  (quarter, half) = ((1 << 58) * 1us, (1 << 59) * 1us)
  pages = [top_page(), bottom_page()].map(each_page => Page { ..each_page, hold: half })
  var sign = panel_sign()
  sign.show_pages_within(pages, half + 1us)
  expect sign.round_time() == half
  expect_frames(edit sign, [quarter - 1us], 0, 0xff, 0)
  expect_frames(edit sign, [quarter], 1, 0, 0xff)

  too_long = pages.map(each_page => Page { ..each_page, hold: 2 * half })
  expect sign.show_pages_within(too_long, each(half + 1us, 0s)) fails :round_too_long
}

test "a destination and its via stop come round within a longest round" {
  via = Stop { chinese: block(1, 1), english: block(5, 1) }
  var sign = panel_sign()
  sign.show_pages_within(tall_destination().pages(small_panel, [via], 3s), 6s)
  expect_frames(edit sign, [1999ms], 0, 0xf9, 0xf9)
  expect_frames(edit sign, [2s], 1, 0x71, 0x01)
  expect_frames(edit sign, [4s], 2, 0x21, 0xf9)
  expect_frames(edit sign, [6s], 0, 0xf9, 0xf9)
}

test "in a shortened turn, text keeps its pace, and its last column has to stand for a step" {
  // The line needs 8 ms, and its last column comes in after 5.
  pages = [Page { ..bottom_page(), hold: 8ms }, Page { areas: [long_line()], hold: 1ms }]
  var sign = panel_sign()
  sign.show_pages_within(pages, 12ms)
  expect_frames(edit sign, [6ms, 8999us], 1, 0x03, 0)
  expect_frames(edit sign, [9ms], 1, 0x01, 0)
  expect_frames(edit sign, [10_999us], 1, 0x80, 0)
  expect_frames(edit sign, [11ms, 11_999us], 1, 0xc0, 0)
  expect_frames(edit sign, [12ms], 0, 0, 0xff)
  expect_frames(edit sign, [18ms], 1, 0x03, 0)
  expect sign.show_pages_within(pages, each(10_001us, 10_002us, 11_999us)) fails :too_little_time(1)
}

test "pages keep within their longest round and show all of their text, or else are refused" (
  small: AnySign,
  samples: [PageSample; 3],
  count: Few,
  squeeze: u8,
) {
  wiring = small.wiring()
  pages = samples[..count].map(sample => sample.page(wiring))
  longest_round = squeezed_round(pages, squeeze)
  var sign = Sign(wiring, 4, ample)
  if plain_rushed_page(pages, longest_round) is some(rushed) {
    expect sign.show_pages_within(pages, longest_round) fails :too_little_time(rushed)
    return
  }

  sign.show_pages_within(pages, longest_round)
  expect_two_rounds(edit sign, pages, longest_round)
  expect sign.round_time() is some(round) and round <= longest_round
}

test "a round of 31 s, with four via stops, is shortened as far as its scrolling English allows" {
  via = Stop { chinese: font_noise(64, 16, 0), english: font_noise(100, 10, 1) }
  destination = Destination { chinese: font_noise(96, 16, 2), english: font_noise(160, 10, 3) }
  pages = destination.pages(low_sign, List.filled(4, via))
  var sign = Sign(low_sign, 4, Power { lamp_milliwatts: 4, limit_milliwatts: 600 })
  sign.show_pages(pages)
  expect sign.round_time() == 30_990ms

  sign.show_pages_within(pages, 20s)
  expect sign.show_pages_within(pages, 19s) fails :too_little_time(1)
  for elapsed in List.filled_by(50, step => step * 500ms) {
    sign.draw(elapsed)
    expect time_refresh(edit sign) == plain_page(sign, pages, elapsed, 20s)
  }
}

const low_sign = Wiring {
  panel_width: 64,
  panel_height: 16,
  row_groups: 4,
  run: 8,
  panels_across: 2,
}

const whole_low_sign = Rect { left: 0, top: 0, width: 128, height: 16 }

test "turning the sign down at night doesn't turn it off" {
  (depth, brightness) = each((1, 127), (2, 42), (4, 8))
  var sign = Sign(low_sign, depth, Power { ..ample, lamp_milliwatts: 40 })
  sign.show([Area { rect: whole_low_sign, text: block(128, 16), brightness: u8(brightness) }])
  expect watch_art(edit sign) == List.filled(16, "1".repeat(128))
}

test "at a low brightness, shades of 128 or more keep level 1, and fainter ones are rounded" {
  text = Bitmap.from_shades(8, 2, [255, 200, 128, 127, 1, 0, 0, 0, 0, 0, 0, 0, 0, 0, 0, 0])
  cases: List<(Depth, u8, Str)> = [
    (1, 255, "111....."),
    (1, 127, "111....."),
    (1, 1, "111....."),
    (1, 0, "........"),
    (4, 8, "111....."),
    (4, 51, "3221...."),
  ]
  for (depth, brightness, top) in cases {
    var sign = panel_sign(depth)
    sign.show([Area { rect: whole_panel, text, brightness }])
    expect watch_art(edit sign) == [top, "........"]
  }
}

test "at every brightness and depth, every shade has its level" {
  wiring = Wiring { ..small_panel, panels_across: 16 }
  rect = Rect { ..whole_panel, width: 128 }
  text = Bitmap.from_shades(128, 2, List.filled_by(256, shade => u8(shade)))
  var sign = Sign(wiring, each(1..=8), ample)
  for brightness in 0..=255 {
    areas = [Area { rect, text, brightness: u8(brightness) }]
    sign.show(areas)
    seen = watch(edit sign)

    // The bottom row has the shades from 128 up.
    expect seen[1].all(level => (level > 0) == (brightness > 0))
    expect seen == plain_picture(wiring, sign.depth, areas, 0s)
  }
}

test "English that's empty, or just a space, doesn't leave the sign dark half of the time" {
  destination = Destination { chinese: block(48, 16), english: block(each(0, 4), 7, shade: 0) }
  expect destination.pages(low_sign).size == 1
}

test "a blank line has no page, but a faint one has, and a blank one can still be too tall" {
  destination = Destination {
    chinese: block(8, 2),
    english: each(block(0, 1, shade: 0), block(20, 1, shade: 0)),
  }

  pages = destination.pages(small_panel)
  var sign = panel_sign()
  sign.show_pages(pages)
  expect pages.size == 1 and sign.round_time() == 3s
  expect_frames(edit sign, [0s, 3s], 0, 0xff, 0xff)

  faint = Destination { ..destination, english: Bitmap.from_shades(1, 1, [1]) }
  expect faint.pages(small_panel).size == 2

  tall = Destination { ..destination, english: block(3, 3, shade: 0) }
  expect tall.pages(small_panel) fails BadStop { number: 0 }
}

test "blank Chinese has a page only if the English is blank too" {
  via = Stop { chinese: block(8, 2, shade: 0), english: block(8, 1, shade: 0) }
  pages =
    Destination { chinese: block(8, 2, shade: 0), english: block(8, 1) }.pages(small_panel, [via])
  var sign = panel_sign()
  sign.show_pages(pages)
  expect pages.size == 2
  expect_frames(edit sign, [0s], 0, 0xff, 0)
  expect_frames(edit sign, [3s], 1, 0, 0)
}

// Every value of this gives a line that's blank, or has just one lit dot.
data SparseLine { width: u8, height: Few, lit_dot: u8?, shade: u8 }

fn SparseLine.bitmap(self) -> Bitmap {
  var shades = List.filled(Int(@width) * @height, u8(0))
  if @lit_dot is some(dot) and @is_lit() { shades[dot % shades.size] = @shade }
  Bitmap.from_shades(@width, @height, shades)
}

fn SparseLine.is_lit(self) -> Bool { @width > 0 and @lit_dot is not none and @shade > 0 }

test "at any brightness, no lit line is lost, and no page is blank unless its whole stop is" (
  first: (SparseLine, SparseLine),
  others: List<(SparseLine, SparseLine)>,
  brightness: u8,
) {
  var stops = List<Stop>(), expected = List<List<Bitmap>>()
  route = block(1, 1)
  for (upper, lower) in [first] + others {
    (chinese, english) = (upper.bitmap(), lower.bitmap())
    stops.push(Stop { chinese, english })
    if upper.height + lower.height <= 4 {
      expected.push([route, chinese, english])
    } else {
      lit_lines = [upper, lower].filter(line => line.is_lit())
      for line in lit_lines { expected.push([route, line.bitmap()]) }
      if lit_lines.is_empty() { expected.push([route, chinese]) }
    }
  }

  Stop { chinese, english } = stops[0]
  pages = Destination { route, chinese, english, brightness }.pages(small_wiring, stops[1..])
  expect pages.map(each_page => each_page.areas.map(each_area => each_area.text)) == expected
}

test "dimming doesn't make text on a lit background one even block" {
  var sign = Sign(low_sign, 2, Power { lamp_milliwatts: 40, limit_milliwatts: each(6827, 6826) })
  sign.show([fixed(whole_low_sign, List.filled(16, "#555".repeat(32)))])
  expect watch_art(edit sign) == List.filled(16, "2111".repeat(32))
}

const on_lit_background: List<Text> = ["#555#555", "#555#555"]

test "a rest pays for keeping text above its background, and an even frame needs no more" {
  var sign = panel_sign(depth: 2, limit_milliwatts: each(26, 27))
  sign.show([fixed(whole_panel, on_lit_background)])
  expect_refresh(edit sign, [(0xee, 0, 1), (0xee, 1, 1), (0x11, 0, 2), (0x11, 1, 2), (0, 0, 2)])
  expect sign.is_dimmed

  sign = panel_sign(depth: 2, limit_milliwatts: 26)
  sign.show([fixed(whole_panel, all_lit)])
  expect_refresh(edit sign, [(0xff, 0, 1), (0xff, 1, 1), (0, 0, 2), (0, 1, 2), (0, 0, 1)])
}

test "text joins its background only if no rest can pay for level 2" {
  cases: List<(u32, Str, Int)> = [
    (3000, "21112111", 59_994),
    (4000, "11111111", 63_994),
    (5000, "........", 0),
  ]
  for (lamp_milliwatts, row, rest) in cases {
    var sign = panel_sign(depth: 2, limit_milliwatts: 1, lamp_milliwatts: lamp_milliwatts)
    sign.show([fixed(whole_panel, on_lit_background)])
    expect watch_art(edit sign) == [row, row] and sign.is_dimmed
    expect time_refresh(edit sign).ticks == 6 + rest
  }
}

test "lamps that want different levels are never all dimmed to level 1, if a rest can pay" (
  small: AnySign,
  depth: Depth,
  sample: PageSample,
  percent: u8,
  times: [u8; 3],
) {
  wiring = small.wiring()
  pages = [sample.page(wiring)]

  // In the first frame, the highest level's share is about this percentage of level 1.
  first = plain_picture(wiring, depth, pages[0].areas, 0s)
  highest = lit_levels(first).keys().max() else 1
  usual_ticks = wiring.row_groups * (2.pow(depth) - 1)
  limit = first.sum(row => row.sum()) * percent / highest / usual_ticks
  power = Power { lamp_milliwatts: 100, limit_milliwatts: u32(limit) }
  var sign = Sign(wiring, depth, power)
  sign.show_pages(pages)
  for ms in times {
    elapsed = Duration.from_ms(ms)
    sign.draw(elapsed)
    refresh = time_refresh(edit sign)
    wanted = plain_picture(wiring, depth, pages[0].areas, plain_turn(pages, elapsed, none).1, :once)
    at_level_2 = wanted.map(row => row.map(level => if level > 0 { 2 } else { 0 }))
    if lit_levels(wanted).size > 1 and energy(power, at_level_2) <= limit * 65_535 {
      expect lit_levels(refresh.lit_ticks).any(level => level > 1)
    }

    expect energy(power, refresh.lit_ticks) <= limit * refresh.ticks
    expect sign.is_dimmed == (energy(power, wanted) > limit * usual_ticks)
    expect refresh == plain_refresh(wiring, depth, power, wanted)
  }
}

test "whatever the highest level is, it alone is kept at level 2" {
  highest = u8(each(2..=255))
  text = Bitmap.from_shades(4, 1, [highest, highest - 1, 1, 0])
  var sign = panel_sign(depth: 8, limit_milliwatts: 1, lamp_milliwatts: 1000)
  sign.show([Area { rect: top_row, text }])
  expect watch_art(edit sign) == ["..211...", "........"] and sign.is_dimmed
  expect time_refresh(edit sign).ticks == 4000
}

test "a longest round that would leave the English's last column 232 µs is refused" {
  via = Stop { chinese: block(48, 16), english: block(100, 7) }
  destination = Destination { chinese: block(48, 16), english: block(159, 7) }
  pages = destination.pages(low_sign, List.filled(4, via))
  var sign = Sign(low_sign, 1, ample)
  expect pages.size == 10
  expect sign.show_pages_within(pages, 19s) fails :too_little_time(1)
}

test "the end of a scrolling text has to stand for a whole step, and no longer" {
  scroll = Scroll { time_per_column: 1ms, pause: 2ms }
  pages = [Page { areas: [Area { ..fixed(whole_panel, ["#........#", ".........#"]), scroll }] }]
  var sign = panel_sign()
  sign.show_pages_within(pages, 5ms)
  expect sign.show_pages_within(pages, each(4001us, 4999us)) fails :too_little_time(0)
  expect_frames(edit sign, [3999us], 0, 0, 0)
  expect_frames(edit sign, [4ms, 4999us], 0, 0x80, 0x80)
}

test "draws at most a step apart show every column, in every round that's accepted" (
  excess: Few,
  slowness: Few,
  pause: u8,
  holds: [u8; 2],
  haste: u8,
) {
  // Each column has a level of its own.
  art = "123456789ab"[..8 + excess]
  step = 2 * slowness
  scroll = Scroll { time_per_column: step * 1us, pause: Int(pause % 16) * 1us }
  pages = [
    Page { hold: (1 + Int(holds[0] % 32)) * 1us },
    Page {
      areas: [Area { ..fixed(top_row, [art]), scroll }],
      hold: (1 + Int(holds[1] % 64)) * 1us,
    },
  ]

  var sign = Sign(small_panel, 4, ample), accepted = 0
  for longest in 1..=pages.sum(each_page => plain_turn_time(each_page).micros()) {
    sign.show_pages_within(pages, longest * 1us) catch BadLongestRound(_) { continue }
    accepted += 1
    length = sign.round_time()?.micros() else panic("pages are showing")
    var seen = List.filled(3, Set<Int>())
    for moment in 0..seen.size * length by step - haste % step {
      sign.draw(moment * 1us)
      seen[moment / length].add_all(lit_levels(watch(edit sign)))
    }

    expect seen.all(levels => levels.size == art.size)
  }

  expect accepted > 0
}

test "pages that are shown again at another brightness keep their place by the earlier clock" {
  var pages = [top_page(), bottom_page()]
  var sign = panel_sign()
  sign.show_pages(pages)
  expect_frames(edit sign, [6ms], 1, 0, 0xff)

  for edit each_page in pages { each_page.areas[0].brightness = 128 }
  sign.show_pages(pages)
  expect sign.page() == 0
  expect_frames(edit sign, [7ms], 1, 0, 0xff)
  expect_frames(edit sign, [8ms], 0, 0xff, 0)
}

test "a sign that follows a light sensor shows what it would have at that brightness all along" {
  destination = Destination { chinese: noise(12, 2, 0), english: font_noise(20, 1, 1) }
  vias = [Stop { chinese: block(5, 2), english: block(3, 1, shade: 0) }]
  longest_round = each(8s, 1h)
  first_pages = destination.pages(small_panel, vias)
  var sign = Sign(small_panel, 4, ample)
  for reading in 0..=255 {
    elapsed = reading * 70ms
    pages = Destination { ..destination, brightness: u8(reading) }.pages(small_panel, vias)
    sign.show_pages_within(pages, longest_round)
    sign.draw(elapsed)
    expect sign.page() == plain_turn(first_pages, elapsed, longest_round).0
    expect time_refresh(edit sign) == plain_page(sign, pages, elapsed, longest_round)
  }
}

test "a line that's turned down to level 1 stays below a bright one when they're dimmed" {
  var sign = panel_sign(depth: 2, limit_milliwatts: 26)
  sign.show([
    fixed(top_row, ["########"]),
    Area { ..fixed(bottom_row, ["########"]), brightness: 1 },
  ])
  expect watch_art(edit sign) == ["22222222", "11111111"] and sign.is_dimmed
  expect_refresh(edit sign, [(0, 0, 1), (0xff, 1, 1), (0xff, 0, 2), (0, 1, 2), (0, 0, 4)])
}

test "a page is lifted only while its brightest column is in view" {
  scroll = Scroll { time_per_column: 1ms, pause: 0s }
  var sign = panel_sign(depth: 2, limit_milliwatts: 20)
  line = Area { ..fixed(whole_panel, ["#5555555555", "#5555555555"]), scroll }
  sign.show_pages([Page { areas: [line] }])
  expect watch_art(edit sign) == ["21111111", "21111111"]
  expect time_refresh(edit sign).ticks == 6 + 3

  sign.draw(1ms)
  expect watch_art(edit sign) == ["11111111", "11111111"]
  expect time_refresh(edit sign).ticks == 6 + 2
}

test "a longest round outlasts areas that are refused, but not ones that are shown" {
  pages = [top_page(), bottom_page()]
  var sign = panel_sign()
  sign.show_pages_within(pages, 4ms)
  sign.draw(2.5ms)
  too_tall = fixed(Rect { ..whole_panel, height: 3 }, all_lit)
  expect sign.show([too_tall]) fails BadArea { index: 0, problem: :off_sign }
  expect sign.page() == 1 and sign.round_time() == 4ms
  expect_refresh(edit sign, [(0, 0, 1), (0xff, 1, 1)])

  sign.show([])
  expect sign.page() is none and sign.round_time() is none

  sign.show_pages(pages)
  expect sign.round_time() == 8ms
}

test "lit lines keep their pages at a brightness of 0" {
  destination = Destination { chinese: block(8, 2), english: block(3, 1), brightness: 0 }
  pages = destination.pages(small_panel)
  var sign = panel_sign()
  sign.show_pages(pages)
  expect pages.size == 2 and sign.round_time() == 6s
  expect_frames(edit sign, [0s], 0, 0, 0)
  expect_frames(edit sign, [3s], 1, 0, 0)
}

test "a blank line that shares a page still takes its time to scroll" {
  pages = Destination { chinese: block(8, 1), english: block(20, 1, shade: 0) }.pages(small_panel)
  var sign = panel_sign()
  sign.show_pages(pages)
  expect pages.size == 1 and sign.round_time() == 3.39s
  expect_frames(edit sign, [0s, 3.38s], 0, 0xff, 0)
}

// What a call's failure says, or none if it succeeds.
fn refusal<E: Shown>(call: fn() fails E) -> Text? {
  call() catch bad { return "{bad}" }
  none
}

test "a destination's refusal says what has no room" {
  dots = Destination { chinese: block(1, 1), english: block(1, 1) }
  cases: List<(Destination, Text)> = [
    (
      Destination { ..dots, route: block(6, 1) },
      "the route number leaves no room for the destination",
    ),
    (Destination { ..dots, route: block(1, 3) }, "the route number is taller than the sign"),
    (
      Destination { ..dots, chinese: block(1, 2) },
      "the Chinese and the English together are taller than the sign",
    ),
  ]
  for (bad, message) in cases {
    expect refusal(() => { _ = bad.areas(small_panel) }) == message
  }

  var message = ""
  _ = dots.pages(small_panel, [Stop { chinese: block(1, 3), english: block(1, 1) }]) catch bad {
    message = "{bad}"
  }

  expect message == "stop 1 has a line that's taller than the sign"
}

test "a refusal of pages says what's wrong with the whole list" {
  var sign = panel_sign()
  expect refusal(() => sign.show_pages([])) == "there are no pages to show"
  expect refusal(() => sign.show_pages([Page { hold: (1 << 60) * 1us }, Page { hold: 1us }]))
    == "a round of these pages is longer than the clock can count"
  expect refusal(() => sign.show_pages_within([top_page()], 0s))
    == "the longest round has to be above zero"
}
