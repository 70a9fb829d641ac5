import ./bitmap { Bitmap }
import ./common { forever }
import ./rect { Rect }
import ./scroll { Scroll }

const panel = Wiring { panel_width: 8, panel_height: 2, row_groups: 2, run: 8 }

fn line(top: Size, width: Size, scroll: Scroll) -> Area {
  text = Bitmap.from_art(["#".repeat(width)])
  Area { rect: Rect { left: 0, top, width: 8, height: 1 }, text, scroll }
}

test "a turn lasts for the hold, or for the longest need if that's more" {
  quick = line(0, 11, Scroll { time_per_column: 1ms, pause: 1.5ms, gap: each(0, 1 << 56) })
  slow = line(1, 9, Scroll { time_per_column: 5ms, pause: 0s })
  expect Round(panel, [Page {}]).length == 3s
  expect Round(panel, [Page { areas: [quick], hold: each(1us, 8ms) }]).length == 8ms
  expect Round(panel, [Page { areas: [quick], hold: 8001us }]).length == 8001us
  expect Round(panel, [Page { areas: [quick, slow], hold: 1ms }]).length == 10ms
  expect Round(panel, [Page { areas: [slow, quick], hold: 1ms }]).length == 10ms
}

test "text that fits, or has no rows, needs no time" {
  no_rows = Area { ..line(1, 9, Scroll {}), text: Bitmap.from_bits(1 << 56, 0, []) }
  expect Round(panel, [Page { areas: [line(0, 8, Scroll {}), no_rows], hold: 1us }]).length == 1us
}

test "each turn begins as the last ends, round and round" (first: u8, others: List<u8>) {
  pages = ([first] + others).map(hold => Page { hold: (1 + Int(hold)) * 1us })
  round = Round(panel, pages)
  expect round.turn_at(-forever) == round.turn_at(0s)

  var start = 0
  for number in 0..3 * pages.size {
    page = number % pages.size
    turn = Turn { page, start, end: start + pages[page].hold.micros() }
    expect round.turn_at(turn.start * 1us) == turn and round.turn_at((turn.end - 1) * 1us) == turn
    start = turn.end
  }
}

test "a round can be as long as the clock can count, and no longer" {
  round = Round(panel, [Page { hold: forever - 1us }, Page { hold: 1us }])
  expect round.length == forever
  expect round.turn_at(forever - 1us).page == 1 and round.turn_at(forever).page == 0
  expect Round(panel, [Page { hold: forever }, Page { hold: 1us }]) fails :round_too_long
  expect Round(panel, List.filled(20, Page { hold: forever })) fails :round_too_long

  scroll = Scroll { time_per_column: each(1us, forever), pause: each(forever / 2, forever) }
  expect Round(panel, [Page { areas: [line(0, 1000, scroll)] }]) fails :round_too_long
}

test "a page's hold is refused before its areas, and a round's length last of all" {
  off_sign = line(2, 1, Scroll {})
  long = Page { hold: forever }
  expect Round(panel, [
    long,
    long,
    Page { areas: [off_sign], hold: each(0s, -1us) },
  ]) fails :bad_hold(2)
  expect Round(panel, [long, long, Page { areas: [off_sign] }, Page { hold: 0s }]) fails :bad_area(
    2,
    BadArea { index: 0, problem: :off_sign },
  )
}

test "a longest round shortens each turn in proportion, rounded down, and stretches none" {
  pages = [Page { hold: 5ms }, Page { hold: 3ms }]
  round = Round.within(panel, pages, 7999us)
  expect round.starts == [0, 4999] and round.length == 7998us

  full = Round.within(panel, pages, each(8ms, 8001us, forever))
  expect full.starts == [0, 5000] and full.length == 8ms
}

test "a shortened turn has to outlast the arrival of each text's last column by a step of its own" {
  // These need 8 and 10 ms, and their last columns come in at 5 and 8 ms.
  quick = line(0, 11, Scroll { time_per_column: 1ms, pause: 1.5ms })
  slow = line(1, 12, Scroll { time_per_column: 2ms, pause: 0s })
  cases: List<(List<Area>, Duration, Duration)> = [
    ([quick], 5ms, 6ms),
    ([quick, slow], 8ms, 10ms),
    ([slow, quick], 8ms, 10ms),
  ]
  hold = each(1ms, 20ms)
  for (areas, arrival, least) in cases {
    for too_short in [arrival, arrival + 1us, least - 1us] {
      expect Round.within(panel, [Page { areas, hold }], too_short) fails :too_little_time(0)
    }

    expect Round.within(panel, [Page { areas, hold }], least).length == least
  }
}

test "text that fits, or has no rows, can have the shortest turn" {
  scroll = Scroll { time_per_column: each(1us, forever), pause: forever }
  no_rows = Area { ..line(1, 9, scroll), text: Bitmap.from_bits(1 << 56, 0, []) }
  page = Page { areas: [line(0, each(0, 8), scroll), no_rows] }
  expect Round.within(panel, [page], 1us).length == 1us
}

test "the first page with too little time is named, whether its text is cut or its turn is 0" {
  (cut, brief) = (Page { areas: [line(0, 9, Scroll {})] }, Page { hold: 1us })
  expect Round.within(panel, [Page {}, cut, brief], 1s) fails :too_little_time(1)
  expect Round.within(panel, [Page {}, brief, cut], 1s) fails :too_little_time(1)
}

test "a refusal names its page" {
  bad = BadPages.bad_area(2, BadArea { index: 1, problem: :overlaps(0) })
  expect "{bad}" == "area 1 of page 2 overlaps area 0"
  expect "{BadPages.bad_hold(2)}" == "the hold of page 2 has to be above zero"
  expect "{BadLongestRound.too_little_time(2)}" == "the longest round leaves page 2 too little time"
}
