// How a longest round shortens the turns, and when it's refused.
import lampsign {
  Area, BadArea, BadLongestRound, Destination, Page, Power, Rect, Scroll, Sign, Stop,
}
import /parts/model { AnySign, Few }
import /parts/plain { PageSample, font_noise, lit_levels, plain_rushed_page, plain_turn_time }
import ./helpers {
  all_lit, ample, block, bottom_page, expect_frames, expect_refresh, expect_two_rounds, fixed,
  long_line, low_sign, panel_sign, plain_page, small_panel, squeezed_round, tall_destination,
  time_refresh, top_page, top_row, watch, whole_panel,
}

test "a longest round shortens the turns in proportion" {
  var sign = panel_sign()
  sign.show_pages_within([top_page(), bottom_page()], 4ms)
  expect sign.round_time() == 4ms
  expect_frames(edit sign, [-1ms, 0s, 2499us], 0, 0xff, 0)
  expect_frames(edit sign, [2500us, 3999us], 1, 0, 0xff)
  expect_frames(edit sign, [4ms], 0, 0xff, 0)
  expect_frames(edit sign, [4_000_002_500us], 1, 0, 0xff)
}

test "shortened turns are rounded down, so a round can be a little under its longest" {
  var sign = panel_sign()
  sign.show_pages_within([top_page(), bottom_page()], 7999us)
  expect sign.round_time() == 7998us
  expect_frames(edit sign, [4998us], 0, 0xff, 0)
  expect_frames(edit sign, [4999us, 7997us], 1, 0, 0xff)
  expect_frames(edit sign, [7998us], 0, 0xff, 0)
}

test "a turn can be shortened to a microsecond, but not to nothing" {
  pages = [top_page(), bottom_page()]
  var sign = panel_sign()
  sign.show_pages_within(pages, 3us)
  expect sign.round_time() == 2us
  expect_frames(edit sign, [0us, 2us], 0, 0xff, 0)
  expect_frames(edit sign, [1us, 3us], 1, 0, 0xff)
  expect sign.show_pages_within(pages, 2us) fails :too_little_time(1)
  expect sign.show_pages_within(pages, 1us) fails :too_little_time(0)
}

test "the longest holds are shortened exactly, if the clock can count their full round" {
  (quarter, half) = ((1 << 58) * 1us, (1 << 59) * 1us)
  pages = [top_page(), bottom_page()].map(page => Page { ..page, hold: half })
  var sign = panel_sign()
  sign.show_pages_within(pages, half + 1us)
  expect sign.round_time() == half
  expect_frames(edit sign, [quarter - 1us], 0, 0xff, 0)
  expect_frames(edit sign, [quarter], 1, 0, 0xff)

  too_long = pages.map(page => Page { ..page, hold: 2 * half })
  expect sign.show_pages_within(too_long, each(half + 1us, 0s)) fails :round_too_long
}

test "a destination and its via stop come round within a longest round" {
  via = Stop { chinese: block(1, 1), english: block(5, 1) }
  var sign = panel_sign()
  sign.show_pages_within(tall_destination().pages(small_panel, [via], 3s), 6s)
  expect_frames(edit sign, [1999ms], 0, 0xf9, 0xf9)
  expect_frames(edit sign, [2s], 1, 0x71, 0x01)
  expect_frames(edit sign, [4s], 2, 0x21, 0xf9)
  expect_frames(edit sign, [6s], 0, 0xf9, 0xf9)
}

test "a longest round stretches no page, and is forgotten when others are shown" {
  pages = [top_page(), bottom_page()]
  var sign = panel_sign()
  sign.show_pages_within(pages, 4ms)
  if each(true, false) {
    sign.show_pages_within(pages, each(8ms, 1h))
  } else {
    sign.show_pages(pages)
  }

  expect sign.round_time() == 8ms
  expect_frames(edit sign, [4999us], 0, 0xff, 0)
  expect_frames(edit sign, [5ms], 1, 0, 0xff)
}

test "a longest round outlasts areas that are refused, but not ones that are shown" {
  pages = [top_page(), bottom_page()]
  var sign = panel_sign()
  sign.show_pages_within(pages, 4ms)
  sign.draw(2.5ms)
  too_tall = fixed(Rect { ..whole_panel, height: 3 }, all_lit)
  expect sign.show([too_tall]) fails BadArea { index: 0, problem: :off_sign }
  expect sign.page() == 1 and sign.round_time() == 4ms
  expect_refresh(edit sign, [(0, 0, 1), (0xff, 1, 1)])

  sign.show([])
  expect sign.page() is none and sign.round_time() is none

  sign.show_pages(pages)
  expect sign.round_time() == 8ms
}

test "a longest round is refused after the pages are, and the sign keeps what it had" {
  pages = [top_page(), bottom_page()]
  var sign = panel_sign()
  sign.show_pages_within(pages, 4ms)
  sign.draw(2500us)

  longest_round = each(0s, -1ms, 2us)
  if each(true, false) {
    unheld = [top_page(), Page { ..bottom_page(), hold: 0s }]
    expect sign.show_pages_within(unheld, longest_round) fails :bad_hold(1)
    expect sign.show_pages_within([], longest_round) fails :empty
  } else if longest_round == 2us {
    expect sign.show_pages_within(pages, longest_round) fails :too_little_time(1)
  } else {
    expect sign.show_pages_within(pages, longest_round) fails :not_above_zero
  }

  expect sign.page() == 1 and sign.round_time() == 4ms
  expect_refresh(edit sign, [(0, 0, 1), (0xff, 1, 1)])
}

test "in a shortened turn, text keeps its pace, and its last column has to stand for a step" {
  // The line needs 8 ms, and its last column comes in after 5.
  pages = [Page { ..bottom_page(), hold: 8ms }, Page { areas: [long_line()], hold: 1ms }]
  var sign = panel_sign()
  sign.show_pages_within(pages, 12ms)
  expect_frames(edit sign, [6ms, 8999us], 1, 0x03, 0)
  expect_frames(edit sign, [9ms], 1, 0x01, 0)
  expect_frames(edit sign, [10_999us], 1, 0x80, 0)
  expect_frames(edit sign, [11ms, 11_999us], 1, 0xc0, 0)
  expect_frames(edit sign, [12ms], 0, 0, 0xff)
  expect_frames(edit sign, [18ms], 1, 0x03, 0)
  expect sign.show_pages_within(pages, each(10_001us, 10_002us, 11_999us)) fails :too_little_time(1)
}

test "the end of a scrolling text has to stand for a whole step, and no longer" {
  scroll = Scroll { time_per_column: 1ms, pause: 2ms }
  pages = [Page { areas: [Area { ..fixed(whole_panel, ["#........#", ".........#"]), scroll }] }]
  var sign = panel_sign()
  sign.show_pages_within(pages, 5ms)
  expect sign.show_pages_within(pages, each(4001us, 4999us)) fails :too_little_time(0)
  expect_frames(edit sign, [3999us], 0, 0, 0)
  expect_frames(edit sign, [4ms, 4999us], 0, 0x80, 0x80)
}

test "a longest round that would leave the English's last column 232 µs is refused" {
  via = Stop { chinese: block(48, 16), english: block(100, 7) }
  destination = Destination { chinese: block(48, 16), english: block(159, 7) }
  pages = destination.pages(low_sign, List.filled(4, via))
  var sign = Sign(low_sign, 1, ample)
  expect pages.size == 10
  expect sign.show_pages_within(pages, 19s) fails :too_little_time(1)
}

test "a round of 31 s, with four via stops, is shortened as far as its scrolling English allows" {
  via = Stop { chinese: font_noise(64, 16, 0), english: font_noise(100, 10, 1) }
  destination = Destination { chinese: font_noise(96, 16, 2), english: font_noise(160, 10, 3) }
  pages = destination.pages(low_sign, List.filled(4, via))
  var sign = Sign(low_sign, 4, Power { lamp_milliwatts: 4, limit_milliwatts: 600 })
  sign.show_pages(pages)
  expect sign.round_time() == 30_990ms

  sign.show_pages_within(pages, 20s)
  expect sign.show_pages_within(pages, 19s) fails :too_little_time(1)
  for elapsed in List.filled_by(50, step => step * 500ms) {
    sign.draw(elapsed)
    expect time_refresh(edit sign) == plain_page(sign, pages, elapsed, 20s)
  }
}

test "pages keep within their longest round and show all of their text, or else are refused" (
  small: AnySign,
  samples: [PageSample; 3],
  count: Few,
  squeeze: u8,
) {
  wiring = small.wiring()
  pages = samples[..count].map(sample => sample.page(wiring))
  longest_round = squeezed_round(pages, squeeze)
  var sign = Sign(wiring, 4, ample)
  if plain_rushed_page(pages, longest_round) is some(rushed) {
    expect sign.show_pages_within(pages, longest_round) fails :too_little_time(rushed)
    return
  }

  sign.show_pages_within(pages, longest_round)
  expect_two_rounds(edit sign, pages, longest_round)
  expect sign.round_time() is some(round) and round <= longest_round
}

test "draws at most a step apart show every column, in every round that's accepted" (
  excess: Few,
  slowness: Few,
  pause: u8,
  holds: [u8; 2],
  haste: u8,
) {
  // Each column has a level of its own.
  art = "123456789ab"[..8 + excess]
  step = 2 * slowness
  scroll = Scroll { time_per_column: step * 1us, pause: Int(pause % 16) * 1us }
  pages = [
    Page { hold: (1 + Int(holds[0] % 32)) * 1us },
    Page {
      areas: [Area { ..fixed(top_row, [art]), scroll }],
      hold: (1 + Int(holds[1] % 64)) * 1us,
    },
  ]

  var sign = Sign(small_panel, 4, ample), accepted = 0
  for longest in 1..=pages.sum(page => plain_turn_time(page).micros()) {
    sign.show_pages_within(pages, longest * 1us) catch BadLongestRound(_) { continue }
    accepted += 1
    length = sign.round_time()?.micros() else panic("pages are showing")
    var seen = List.filled(3, Set<Int>())
    for moment in 0..seen.size * length by step - haste % step {
      sign.draw(moment * 1us)
      seen[moment / length].add_all(lit_levels(watch(edit sign)))
    }

    expect seen.all(levels => levels.size == art.size)
  }

  expect accepted > 0
}
