// How a destination is laid out: as areas, then as pages, and then with blank lines.
import lampsign {
  Area, BadDestination, BadStop, Bitmap, Destination, Page, Rect, Scroll, Sign, Stop, Wiring,
}
import /parts/model { Few }
import /parts/plain { noise }
import ./helpers {
  ample, block, expect_frames, low_sign, panel_sign, refusal, small_panel, small_wiring,
  tall_destination, watch_art,
}

// Every value of this gives a line that's blank, or has just one lit dot.
data SparseLine { width: u8, height: Few, lit_dot: u8?, shade: u8 }

fn SparseLine.bitmap(self) -> Bitmap {
  var shades = List.filled(Int(@width) * @height, u8(0))
  if @lit_dot is some(dot) and @is_lit() { shades[dot % shades.size] = @shade }
  Bitmap.from_shades(@width, @height, shades)
}

fn SparseLine.is_lit(self) -> Bool { @width > 0 and @lit_dot is not none and @shade > 0 }

test "a destination's route stays put, and only the line that's too wide scrolls" {
  wiring = Wiring { ..small_wiring, panels_across: 2 }
  destination = Destination {
    route: Bitmap.from_art(["55", "99"]),
    chinese: Bitmap.from_art(["cccc", "cccc"]),
    english: Bitmap.from_art(["123456789"]),
    scroll: Scroll { time_per_column: 1s, pause: 0s },
  }

  var sign = Sign(wiring, 4, ample)
  sign.show(destination.areas(wiring))
  expect watch_art(edit sign) == ["......cccc..", "55....cccc..", "99..........", "....12345678"]

  sign.draw(3s)
  expect watch_art(edit sign) == ["......cccc..", "55....cccc..", "99..........", "....456789.."]

  sign.show(Destination { ..destination, route: none, brightness: 128 }.areas(wiring))
  sign.draw(3s)
  expect watch_art(edit sign) == ["....6666....", "....6666....", "............", ".112233445.."]
}

test "a route number with no glyphs leaves the whole width to the lines" {
  destination = Destination {
    route: Bitmap.join([], 1),
    chinese: Bitmap.from_art(["cccc"]),
    english: Bitmap.from_art(["123456"]),
  }

  var sign = Sign(small_wiring, 4, ample)
  sign.show(destination.areas(small_wiring))
  sign.draw(2s)
  expect watch_art(edit sign) == [".cccc.", "......", "123456", "......"]
}

test "a destination is refused just when there's no room for it, and otherwise can be shown" {
  (route_width, route_height) = (each(0, 3, 4, 7), each(0, 4, 5))
  (chinese_height, english_height, line_width) = (each(0..=5), each(0..=2), each(0, 1, 9))
  destination = Destination {
    route: noise(route_width, route_height, 0),
    chinese: noise(line_width, chinese_height, 1),
    english: noise(line_width, english_height, 2),
  }

  if route_width > 3 {
    expect destination.areas(small_wiring) fails :route_too_wide
  } else if route_height > 4 {
    expect destination.areas(small_wiring) fails :route_too_tall
  } else if chinese_height + english_height > 4 {
    expect destination.areas(small_wiring) fails :lines_too_tall
  } else {
    var sign = Sign(small_wiring, 4, ample)
    sign.show(destination.areas(small_wiring))
  }
}

test "a destination's refusal says what has no room" {
  dots = Destination { chinese: block(1, 1), english: block(1, 1) }
  cases: List<(Destination, Text)> = [
    (
      Destination { ..dots, route: block(6, 1) },
      "the route number leaves no room for the destination",
    ),
    (Destination { ..dots, route: block(1, 3) }, "the route number is taller than the sign"),
    (
      Destination { ..dots, chinese: block(1, 2) },
      "the Chinese and the English together are taller than the sign",
    ),
  ]
  for (bad, message) in cases {
    expect refusal(() => { _ = bad.areas(small_panel) }) == message
  }

  var message = ""
  _ = dots.pages(small_panel, [Stop { chinese: block(1, 3), english: block(1, 1) }]) catch bad {
    message = "{bad}"
  }

  expect message == "stop 1 has a line that's taller than the sign"
}

test "a stop has a page for each line, unless they fit one above the other" {
  via = Stop { chinese: block(1, 1), english: block(5, 1) }
  pages = tall_destination().pages(small_panel, [via], 3s)
  var sign = panel_sign()
  sign.show_pages(pages)
  expect pages.size == 3 and sign.round_time() == 9s
  expect_frames(edit sign, [0s], 0, 0xf9, 0xf9)
  expect_frames(edit sign, [3s], 1, 0x71, 0x01)
  expect_frames(edit sign, [6s], 2, 0x21, 0xf9)
  expect tall_destination().pages(small_panel) == pages[..2]
}

test "pages are refused for the route number, and then for the first stop that's too tall" {
  destination = tall_destination()
  tall = Stop { chinese: block(1, 1), english: block(1, 3) }
  expect destination.pages(small_panel, [tall], 3s) fails BadStop { number: 1 }
  expect destination.areas(small_panel) fails :lines_too_tall

  sound = Stop { ..tall, english: block(1, 2) }
  expect destination.pages(small_panel, [sound, tall, tall]) fails BadStop { number: 2 }

  taller = Destination { ..destination, chinese: block(1, 3) }
  expect taller.pages(small_panel, [tall]) fails BadStop { number: 0 }
  expect Destination { ..taller, route: block(1, 3) }.pages(small_panel) fails BadDestination(
    :route_too_tall
  )
  expect Destination { ..taller, route: block(6, 3) }.pages(small_panel) fails BadDestination(
    :route_too_wide
  )
}

test "every page has the destination's route number, brightness and scroll, and the one hold" {
  via = Stop { chinese: noise(9, each(0..=4), 1), english: noise(each(0, 1), each(0..=4), 2) }
  destination = Destination {
    route: if each(true, false) { noise(each(0, 3), 3, 0) } else { none },
    chinese: noise(1, 1, 3),
    english: noise(1, 1, 4),
    brightness: 99,
    scroll: Scroll { time_per_column: 7ms },
  }

  plain = destination.areas(small_wiring)
  var layouts: List<List<Area>> = [plain]
  if via.chinese.height + via.english.height <= 4 {
    layouts.push(
      Destination { ..destination, chinese: via.chinese, english: via.english }.areas(small_wiring)
    )
  } else {
    (route, upper) = (plain[..plain.size - 2], plain[plain.size - 2])
    for text in [via.chinese, via.english].filter(line => line.width > 0) {
      layouts.push(route + [Area { ..upper, rect: Rect { ..upper.rect, height: 4 }, text }])
    }
  }

  pages = destination.pages(small_wiring, [via], 2s)
  expect pages == layouts.map(areas => Page { areas, hold: 2s })

  var sign = Sign(small_wiring, 4, ample)
  sign.show_pages(pages)
}

test "English that's empty, or just a space, doesn't leave the sign dark half of the time" {
  destination = Destination { chinese: block(48, 16), english: block(each(0, 4), 7, shade: 0) }
  expect destination.pages(low_sign).size == 1
}

test "a blank line has no page, but a faint one has, and a blank one can still be too tall" {
  destination = Destination {
    chinese: block(8, 2),
    english: each(block(0, 1, shade: 0), block(20, 1, shade: 0)),
  }

  pages = destination.pages(small_panel)
  var sign = panel_sign()
  sign.show_pages(pages)
  expect pages.size == 1 and sign.round_time() == 3s
  expect_frames(edit sign, [0s, 3s], 0, 0xff, 0xff)

  faint = Destination { ..destination, english: Bitmap.from_shades(1, 1, [1]) }
  expect faint.pages(small_panel).size == 2

  tall = Destination { ..destination, english: block(3, 3, shade: 0) }
  expect tall.pages(small_panel) fails BadStop { number: 0 }
}

test "blank Chinese has a page only if the English is blank too" {
  via = Stop { chinese: block(8, 2, shade: 0), english: block(8, 1, shade: 0) }
  pages =
    Destination { chinese: block(8, 2, shade: 0), english: block(8, 1) }.pages(small_panel, [via])
  var sign = panel_sign()
  sign.show_pages(pages)
  expect pages.size == 2
  expect_frames(edit sign, [0s], 0, 0xff, 0)
  expect_frames(edit sign, [3s], 1, 0, 0)
}

test "lit lines keep their pages at a brightness of 0" {
  destination = Destination { chinese: block(8, 2), english: block(3, 1), brightness: 0 }
  pages = destination.pages(small_panel)
  var sign = panel_sign()
  sign.show_pages(pages)
  expect pages.size == 2 and sign.round_time() == 6s
  expect_frames(edit sign, [0s], 0, 0, 0)
  expect_frames(edit sign, [3s], 1, 0, 0)
}

test "a blank line that shares a page still takes its time to scroll" {
  pages = Destination { chinese: block(8, 1), english: block(20, 1, shade: 0) }.pages(small_panel)
  var sign = panel_sign()
  sign.show_pages(pages)
  expect pages.size == 1 and sign.round_time() == 3.39s
  expect_frames(edit sign, [0s, 3.38s], 0, 0xff, 0)
}

test "at any brightness, no lit line is lost, and no page is blank unless its whole stop is" (
  first: (SparseLine, SparseLine),
  others: List<(SparseLine, SparseLine)>,
  brightness: u8,
) {
  var stops = List<Stop>(), expected = List<List<Bitmap>>()
  route = block(1, 1)
  for (upper, lower) in [first] + others {
    (chinese, english) = (upper.bitmap(), lower.bitmap())
    stops.push(Stop { chinese, english })
    if upper.height + lower.height <= 4 {
      expected.push([route, chinese, english])
    } else {
      lit_lines = [upper, lower].filter(line => line.is_lit())
      for line in lit_lines { expected.push([route, line.bitmap()]) }
      if lit_lines.is_empty() { expected.push([route, chinese]) }
    }
  }

  Stop { chinese, english } = stops[0]
  pages = Destination { route, chinese, english, brightness }.pages(small_wiring, stops[1..])
  expect pages.map(page => page.areas.map(area => area.text)) == expected
}
