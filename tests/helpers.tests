// The signs, texts and stopwatches that the tests in this folder share.
import lampsign { Area, Bitmap, Depth, Destination, Page, Power, Rect, Scroll, Sign, Wiring }
import /parts/common { Seen, seen_of }
import /parts/model { Panels, Picture }
import /parts/plain {
  Refresh, plain_picture, plain_refresh, plain_turn, plain_turn_time, plain_turn_times,
}

pub const ample = Power { lamp_milliwatts: 1, limit_milliwatts: 1_000_000 }

pub const small_wiring = Wiring { panel_width: 6, panel_height: 4, row_groups: 2, run: 3 }
pub const whole_sign = Rect { left: 0, top: 0, width: 6, height: 4 }

pub const small_panel = Wiring { panel_width: 8, panel_height: 2, row_groups: 2, run: 8 }
pub const whole_panel = Rect { left: 0, top: 0, width: 8, height: 2 }
pub const top_row = Rect { ..whole_panel, height: 1 }
pub const bottom_row = Rect { ..top_row, top: 1 }

pub const low_sign = Wiring {
  panel_width: 64,
  panel_height: 16,
  row_groups: 4,
  run: 8,
  panels_across: 2,
}

pub const whole_low_sign = Rect { left: 0, top: 0, width: 128, height: 16 }

// Unless they're given, it has one plane, and a limit that no frame reaches.
pub fn panel_sign(
  depth: Depth = 1,
  limit_milliwatts: u32 = 1000,
  lamp_milliwatts: u32 = 10,
) -> Sign {
  Sign(small_panel, depth, Power { lamp_milliwatts, limit_milliwatts })
}

pub const all_lit: List<Text> = ["########", "########"]

// Every dot has the same shade.
pub fn block(width: Size, height: Size, shade: u8 = 255) -> Bitmap {
  Bitmap.from_shades(width, height, List.filled(width * height, shade))
}

pub fn fixed(rect: Rect, art: [Text]) -> Area { Area { rect, text: Bitmap.from_art(art) } }

pub fn long_line() -> Area {
  scroll = Scroll { time_per_column: 1ms, pause: 1.5ms, gap: 4 }
  Area { ..fixed(top_row, ["##.......##"]), scroll }
}

pub fn top_page() -> Page { Page { areas: [fixed(top_row, ["########"])], hold: 5ms } }
pub fn bottom_page() -> Page { Page { areas: [fixed(bottom_row, ["########"])], hold: 3ms } }

pub fn tall_destination() -> Destination {
  Destination { route: block(1, 2), chinese: block(5, 2), english: block(3, 1) }
}

// How long each lamp is lit in the next refresh.
pub fn watch(edit sign: Sign) -> Picture { time_refresh(edit sign).lit_ticks }

pub fn time_refresh(edit sign: Sign) -> Refresh {
  var panels = Panels(sign.wiring), ticks = 0
  sign.send_refresh(flash => {
    panels.receive(flash)
    ticks += flash.ticks
  })

  Refresh { lit_ticks: panels.lit_ticks, ticks }
}

// The lit times as a hex digit for each lamp, for a depth of up to 4.
pub fn watch_art(edit sign: Sign) -> List<Text> {
  watch(edit sign).map(row => row.map(ticks => ticks.hex(1)).join("").replace("0", "."))
}

pub fn next_flash(edit sign: Sign) -> Seen {
  var seen = List<Seen>()
  sign.send_flash(flash => seen.push(seen_of(flash)))
  seen[0]
}

// Expects a refresh of just these flashes, whichever way it's sent.
pub fn expect_refresh(edit sign: Sign, flashes: [(u8, Int, Int)]) {
  var expected = List<Seen>(), seen = List<Seen>()
  for i, (bits, group, ticks) in flashes {
    expected.push(([bits], group, ticks, i + 1 == flashes.size))
  }

  sign.send_refresh(flash => seen.push(seen_of(flash)))
  expect seen == expected
  for flash in expected { expect next_flash(edit sign) == flash }
}

// Expects the page, and the bits of the top and bottom rows, at each of these times.
pub fn expect_frames(edit sign: Sign, times: [Duration], page: Size?, top: u8, bottom: u8) {
  for elapsed in times {
    sign.draw(elapsed)
    expect sign.page() == page
    expect_refresh(edit sign, [(top, 0, 1), (bottom, 1, 1)])
  }
}

// Expects every turn of two rounds to begin with its text's start, and to end with its end.
pub fn expect_two_rounds(edit sign: Sign, pages: [Page], longest_round: Duration?) {
  (wiring, depth) = (sign.wiring, sign.depth)
  var elapsed = 0s
  for round in 1..=2 {
    for index, turn in plain_turn_times(pages, longest_round) {
      sign.draw(elapsed)
      expect sign.page() == index
      expect watch(edit sign) == plain_picture(wiring, depth, pages[index].areas, 0s)

      elapsed += turn
      sign.draw(elapsed - 1us)
      expect sign.page() == index
      expect watch(edit sign) == plain_picture(wiring, depth, pages[index].areas, 1h, :once)
    }

    expect sign.round_time() == elapsed / round
  }
}

pub fn plain_page(
  sign: Sign,
  pages: [Page],
  elapsed: Duration,
  longest_round: Duration? = none,
) -> Refresh {
  (page, into_turn) = plain_turn(pages, elapsed, longest_round)
  wanted = plain_picture(sign.wiring, sign.depth, pages[page].areas, into_turn, :once)
  plain_refresh(sign.wiring, sign.depth, sign.power, wanted)
}

// From a little over the pages' full round, for the smallest squeeze, down to a microsecond.
pub fn squeezed_round(pages: [Page], squeeze: u8) -> Duration {
  1us + pages.sum(page => plain_turn_time(page).micros()) * (255 - squeeze) / 254 * 1us
}

// What a call's failure says, or none if it succeeds.
pub fn refusal<E: Shown>(call: fn() fails E) -> Text? {
  call() catch bad { return "{bad}" }
  none
}
