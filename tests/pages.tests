// How pages take turns, and which of them are refused.
import lampsign { Area, BadArea, BadPages, Depth, Page, Scroll, Sign }
import /parts/common { forever }
import /parts/model { AnySign, Few }
import /parts/plain { PageSample }
import ./helpers {
  all_lit, ample, bottom_page, bottom_row, expect_frames, expect_refresh, expect_two_rounds, fixed,
  long_line, panel_sign, plain_page, refusal, small_panel, time_refresh, top_page, whole_panel,
}

test "pages take turns by the time, however the clock jumps" {
  var sign = panel_sign()
  sign.show_pages([top_page(), bottom_page()])
  expect sign.round_time() == 8ms and sign.page() == 0
  expect_refresh(edit sign, [(0xff, 0, 1), (0, 1, 1)])
  expect_frames(edit sign, [-1ms, 4999us], 0, 0xff, 0)
  expect_frames(edit sign, [5ms, 7999us], 1, 0, 0xff)
  expect_frames(edit sign, [8ms], 0, 0xff, 0)
  expect_frames(edit sign, [8_000_005ms], 1, 0, 0xff)
  expect_frames(edit sign, [2ms], 0, 0xff, 0)
}

test "a page's text scrolls once in each turn, and the page waits for it" {
  var sign = panel_sign()
  sign.show_pages([top_page(), Page { areas: [long_line()], hold: 1ms }])
  expect sign.round_time() == 13ms
  expect_frames(edit sign, [5ms, 7999us], 1, 0x03, 0)
  expect_frames(edit sign, [8ms], 1, 0x01, 0)
  expect_frames(edit sign, [9ms], 1, 0x80, 0)
  expect_frames(edit sign, [10ms, 12_999us], 1, 0xc0, 0)
  expect_frames(edit sign, [13ms], 0, 0xff, 0)
  expect_frames(edit sign, [18ms], 1, 0x03, 0)
}

test "the end of a page's text stands for the rest of a long hold" {
  var sign = panel_sign()
  sign.show_pages([top_page(), Page { areas: [long_line()], hold: 20ms }])
  expect_frames(edit sign, [24_999us], 1, 0xc0, 0)
  expect_frames(edit sign, [25ms], 0, 0xff, 0)
}

test "a lone page waits for its slowest area, and then begins again" {
  slow = Area {
    ..fixed(bottom_row, ["#.......#"]),
    scroll: Scroll { time_per_column: 5ms, pause: 0s },
  }

  var sign = panel_sign()
  sign.show_pages([Page { areas: [long_line(), slow], hold: 1ms }])
  expect sign.round_time() == 10ms
  expect_frames(edit sign, [4ms], 0, 0x80, 0x01)
  expect_frames(edit sign, [5ms, 9999us], 0, 0xc0, 0x80)
  expect_frames(edit sign, [10ms], 0, 0x03, 0x01)
}

test "in every round, each page begins with its text's start and ends with its end" (
  small: AnySign,
  depth: Depth,
  samples: [PageSample; 3],
  count: Few,
) {
  wiring = small.wiring()
  pages = samples[..count].map(sample => sample.page(wiring))
  var sign = Sign(wiring, depth, ample)
  sign.show_pages(pages)
  expect_two_rounds(edit sign, pages, none)
}

test "pages keep their turns at the furthest times, and a gap plays no part" {
  scroll = Scroll { time_per_column: 1us, pause: 0s, gap: each(0, 1 << 56) }
  var sign = panel_sign()
  sign.show_pages([
    Page { ..bottom_page(), hold: forever - 4us },
    Page { areas: [Area { ..long_line(), scroll }], hold: 1us },
  ])
  expect sign.round_time() == forever
  expect_frames(edit sign, [forever - 4us], 1, 0x03, 0)
  expect_frames(edit sign, [forever - 1us], 1, 0xc0, 0)
  expect_frames(edit sign, [forever, -forever, forever - 5us], 0, 0, 0xff)
}

test "flat, shaded and dark pages leave nothing behind for each other" {
  pages = [
    Page { areas: [long_line(), fixed(bottom_row, ["#.#"])], hold: 1ms },
    Page { areas: [fixed(whole_panel, ["12345678", "fedcba98"])], hold: 1ms },
    Page { areas: [Area { ..fixed(whole_panel, all_lit), brightness: 100 }], hold: 1ms },
    Page { hold: 1ms },
  ]

  var sign = Sign(small_panel, 4, ample)
  sign.show_pages(pages)
  for from in 0..11 {
    for to in 0..22 {
      for elapsed in [from * 1ms, to * 1ms] {
        sign.draw(elapsed)
        expect time_refresh(edit sign) == plain_page(sign, pages, elapsed)
      }
    }
  }
}

test "plain areas replace pages, and loop" {
  var sign = panel_sign()
  sign.show_pages([top_page(), Page { areas: [long_line()], hold: 1ms }])
  sign.show([long_line()])
  expect sign.page() is none and sign.round_time() is none
  expect_frames(edit sign, [5ms], none, 0xc0, 0)
  expect_frames(edit sign, [6ms], none, 0x60, 0)
}

test "pages that can't be shown are refused, and the sign keeps what it had" {
  var sign = panel_sign()
  sign.show_pages([top_page(), bottom_page()])
  sign.draw(5ms)

  overlapping = Page { areas: bottom_page().areas + [fixed(whole_panel, all_lit)] }
  cases: List<(List<Page>, BadPages)> = [
    ([], :empty),
    (
      [top_page(), overlapping, Page { hold: 0s }],
      :bad_area(1, BadArea { index: 1, problem: :overlaps(0) }),
    ),
    ([top_page(), bottom_page(), Page { hold: 0s }], :bad_hold(2)),
    (List.filled(2, Page { hold: (1 << 60) * 1us }), :round_too_long),
  ]
  for (pages, expected) in cases {
    var refusal: BadPages? = none
    sign.show_pages(pages) catch bad { refusal = bad }
    expect refusal == expected and sign.page() == 1 and sign.round_time() == 8ms
    expect_refresh(edit sign, [(0, 0, 1), (0xff, 1, 1)])
  }
}

test "a refusal of pages says what's wrong with the whole list" {
  var sign = panel_sign()
  expect refusal(() => sign.show_pages([])) == "there are no pages to show"
  expect refusal(() => sign.show_pages([Page { hold: (1 << 60) * 1us }, Page { hold: 1us }]))
    == "a round of these pages is longer than the clock can count"
  expect refusal(() => sign.show_pages_within([top_page()], 0s))
    == "the longest round has to be above zero"
}
