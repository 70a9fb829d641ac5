// One refresh never mixes two frames, whatever calls come in the middle of it.
import lampsign { Area, BadArea, Bitmap, Depth, Flash, Page, Power, Rect, Scroll, Sign, Wiring }
import /parts/common { CableFault }
import /parts/model { AnySign, Few, Panels, Picture, dark_picture }
import /parts/plain {
  PageSample, Quarters, Refresh, energy, noise, plain_picture, plain_refresh, plain_rushed_page,
  plain_turn,
}
import ./helpers {
  all_lit, ample, expect_refresh, fixed, next_flash, panel_sign, squeezed_round, top_row, watch,
  whole_panel, whole_sign,
}

// A driver whose cable can fail, and which checks each refresh as it ends.
data Driver { panels: Panels, newest: Refresh, expected: Refresh? = none, ticks: Int = 0 }

fn Driver.receive(edit self, wiring: Wiring, flash: Flash, is_broken: Bool) fails CableFault {
  if is_broken { fail CableFault {} }
  if @expected is none { @expected = @newest }
  @panels.receive(flash)
  @ticks += flash.ticks
  if flash.ends_refresh {
    lit_ticks = replace(edit @panels.lit_ticks, dark_picture(wiring))
    expect @expected.take() == Refresh { lit_ticks, ticks: replace(edit @ticks, 0) }
  }
}

fn Driver.take_flashes(edit self, edit sign: Sign, count: Size, is_broken: Bool) {
  wiring = sign.wiring
  for _ in 0..count {
    sign.send_flash(flash => @receive(wiring, flash, is_broken)) catch _ {}
  }
}

// Takes what's left of a refresh, over a cable that breaks after `lifetime` flashes.
fn Driver.take_refresh(edit self, edit sign: Sign, lifetime: Size) {
  wiring = sign.wiring
  var sent = 0
  sign.send_refresh(flash => {
    @receive(wiring, flash, sent == lifetime)
    sent += 1
  }) catch _ {}
}

// What a sign was last given to show: plain areas, or pages and any longest round.
type Given = areas(List<Area>) | pages(List<Page>, Duration?)

// The page whose turn it is, and the levels that the lamps want.
fn Given.wanted(self, sign: Sign, elapsed: Duration) -> (Size?, Picture) {
  match self {
    :areas(areas) => (none, plain_picture(sign.wiring, sign.depth, areas, elapsed))
    :pages(pages, longest_round) => {
      (index, into_turn) = plain_turn(pages, elapsed, longest_round)
      (index, plain_picture(sign.wiring, sign.depth, pages[index].areas, into_turn, :once))
    }
  }
}

type Milliseconds = Int where -128 <= it <= 255

type Call =
  | show(Quarters)
  | show_first_page_as_areas
  | show_pages(Few)
  | show_pages_within(Few, u8)
  | show_badly
  | draw(Milliseconds)
  | jump(i8)
  | creep(i8)
  | send_flashes(Few, Bool)
  | send_refresh(u8)
  | send_into_next_refresh(Few, Bool)

// Makes the calls on a new sign, and expects each refresh to be the newest frame that was drawn
// before it began. The calls that show pages take the first few of the samples.
fn expect_whole_frames(take sign: Sign, samples: [PageSample; 3], calls: [Call]) {
  (wiring, depth, power) = (sign.wiring, sign.depth, sign.power)
  pages = samples.map(sample => sample.page(wiring))
  dark = plain_refresh(wiring, depth, power, dark_picture(wiring))
  var driver = Driver { panels: Panels(wiring), newest: dark }
  var given = Given.areas([]), elapsed = 0s
  for call in calls + List.filled(2, Call.send_refresh(255)) {
    match call {
      :show(quarters) => {
        areas = quarters.areas(wiring)
        sign.show(areas)
        (given, elapsed) = (:areas(areas), 0s)
      }
      :show_first_page_as_areas => {
        sign.show(pages[0].areas)
        (given, elapsed) = (:areas(pages[0].areas), 0s)
      }
      :show_pages(count) => {
        sign.show_pages(pages[..count])
        (given, elapsed) = (:pages(pages[..count], none), 0s)
      }
      :show_pages_within(count, squeeze) => {
        longest = squeezed_round(pages[..count], squeeze)
        if plain_rushed_page(pages[..count], longest) is some(rushed) {
          expect sign.show_pages_within(pages[..count], longest) fails :too_little_time(rushed)
        } else {
          sign.show_pages_within(pages[..count], longest)
          (given, elapsed) = (:pages(pages[..count], longest), 0s)
        }
      }
      :show_badly => expect_refusals(edit sign, pages)
      :draw(ms) => {
        elapsed = ms * 1ms
        sign.draw(elapsed)
      }
      :jump(stride) => {
        elapsed = Int(stride) * 20ms
        sign.draw(elapsed)
      }
      :creep(stride) => {
        elapsed += Int(stride) * 250us
        sign.draw(elapsed)
      }
      :send_flashes(count, is_broken) => driver.take_flashes(edit sign, count, is_broken)
      :send_refresh(lifetime) => driver.take_refresh(edit sign, lifetime)
      :send_into_next_refresh(count, is_broken) => {
        driver.take_refresh(edit sign, if is_broken { 0 } else { 255 })
        driver.take_flashes(edit sign, count, false)
      }
    }

    (index, wanted) = given.wanted(sign, elapsed)
    driver.newest = plain_refresh(wiring, depth, power, wanted)
    expect sign.page() == index
    expect sign.is_dimmed == (energy(power, wanted) > power.limit_milliwatts * dark.ticks)
  }
}

fn expect_refusals(edit sign: Sign, pages: [Page]) {
  left = sign.wiring.width()
  for bad in [
    Area { rect: Rect { ..whole_sign, left }, text: noise(1, 1, 0) },
    fixed(Rect { ..top_row, left }, []),
  ] {
    expect sign.show([bad]) fails BadArea { index: 0, problem: :off_sign }
  }

  expect sign.show_pages(pages + [Page { hold: 0s }]) fails :bad_hold(3)
}

test "flat and shaded text can follow each other in the middle of a refresh" {
  wiring = Wiring { panel_width: 8, panel_height: 2, row_groups: 2, run: 8 }
  rect = Rect { left: 0, top: 0, width: 8, height: 2 }
  scroll = Scroll { time_per_column: 1s, pause: 0s }
  var sign = Sign(wiring, 4, ample), expected = dark_picture(wiring)
  for art in [["#..##...#", ".#.....##"], ["123456789", "fedcba987"], ["5.5.5.5.5", "55..55..5"]] {
    var panels = Panels(wiring)
    areas = [Area { rect, text: Bitmap.from_art(art), scroll }]
    sign.send_flash(flash => panels.receive(flash))
    sign.show(areas)
    sign.draw(1s)
    sign.send_refresh(flash => panels.receive(flash))
    expect panels.lit_ticks == expected
    expected = plain_picture(wiring, 4, areas, 1s)
  }

  expect watch(edit sign) == expected
}

test "a rest belongs to its own refresh, and is offered again if it couldn't be sent" {
  var sign = panel_sign(limit_milliwatts: 40)
  sign.show([fixed(whole_panel, all_lit)])
  expect next_flash(edit sign) == ([0xff], 0, 1, false)
  expect next_flash(edit sign) == ([0xff], 1, 1, false)
  sign.show([])
  expect sign.send_flash(flash => {
    expect flash.bits == [0] and flash.group == 0 and flash.ticks == 2 and flash.ends_refresh
    fail CableFault {}
  }) fails CableFault {}

  expect next_flash(edit sign) == ([0], 0, 2, true)

  expect next_flash(edit sign) == ([0], 0, 1, false)
  sign.show([Area { rect: whole_panel, text: Bitmap.from_art(all_lit) }])
  expect next_flash(edit sign) == ([0], 1, 1, true)
  expect_refresh(edit sign, [(0xff, 0, 1), (0xff, 1, 1), (0, 0, 2)])
}

test "a page that turns in the middle of a refresh keeps its flashes and its rest" {
  var sign = panel_sign(limit_milliwatts: 40)
  sign.show_pages([
    Page { areas: [fixed(whole_panel, all_lit)], hold: 5ms },
    Page { areas: [fixed(top_row, ["#......."])], hold: 5ms },
  ])
  expect next_flash(edit sign) == ([0xff], 0, 1, false) and sign.is_dimmed
  sign.draw(5ms)
  expect sign.page() == 1 and not sign.is_dimmed
  expect next_flash(edit sign) == ([0xff], 1, 1, false)
  expect next_flash(edit sign) == ([0], 0, 2, true)
  expect_refresh(edit sign, [(0x01, 0, 1), (0, 1, 1)])
}

// Changing the text, drawing and sending take turns in any order.
test "each refresh is the newest frame that was drawn before it began" (
  small: AnySign,
  depth: Depth,
  samples: [PageSample; 3],
  calls: List<Call>,
) {
  wiring = small.wiring()
  last_flashes = List.filled(depth * wiring.row_groups, Call.send_flashes(1, false))
  expect_whole_frames(Sign(wiring, depth, ample), samples, calls + last_flashes)
}

// The proofs say nothing of a call that panics, so this tries all of the calls together.
test "a sign near its limit survives refused areas, failed sends and a clock that jumps" (
  small: AnySign,
  depth: Depth,
  limit: u8,
  samples: [PageSample; 3],
  calls: List<Call>,
) {
  power = Power { lamp_milliwatts: 1, limit_milliwatts: limit }
  expect_whole_frames(Sign(small.wiring(), depth, power), samples, calls)
}

test "each refresh is of one page, whatever calls come in the middle of it" (
  small: AnySign,
  depth: Depth,
  limit: u8,
  samples: [PageSample; 3],
  calls: List<Call>,
) {
  power = Power { lamp_milliwatts: 1, limit_milliwatts: limit }
  expect_whole_frames(Sign(small.wiring(), depth, power), samples, [Call.show_pages(3)] + calls)
}
