// The level that a shade has at each brightness, and changing the brightness in service.
import lampsign { Area, Bitmap, Depth, Destination, Power, Rect, Sign, Stop, Wiring }
import /parts/plain { font_noise, noise, plain_picture, plain_turn }
import ./helpers {
  ample, block, bottom_page, expect_frames, low_sign, panel_sign, plain_page, small_panel,
  time_refresh, top_page, watch, watch_art, whole_low_sign, whole_panel,
}

test "turning the sign down at night doesn't turn it off" {
  (depth, brightness) = each((1, 127), (2, 42), (4, 8))
  var sign = Sign(low_sign, depth, Power { ..ample, lamp_milliwatts: 40 })
  sign.show([Area { rect: whole_low_sign, text: block(128, 16), brightness: u8(brightness) }])
  expect watch_art(edit sign) == List.filled(16, "1".repeat(128))
}

test "at a low brightness, shades of 128 or more keep level 1, and fainter ones are rounded" {
  text = Bitmap.from_shades(8, 2, [255, 200, 128, 127, 1, 0, 0, 0, 0, 0, 0, 0, 0, 0, 0, 0])
  cases: List<(Depth, u8, Str)> = [
    (1, 255, "111....."),
    (1, 127, "111....."),
    (1, 1, "111....."),
    (1, 0, "........"),
    (4, 8, "111....."),
    (4, 51, "3221...."),
  ]
  for (depth, brightness, top) in cases {
    var sign = panel_sign(depth)
    sign.show([Area { rect: whole_panel, text, brightness }])
    expect watch_art(edit sign) == [top, "........"]
  }
}

test "at every brightness and depth, every shade has its level" {
  wiring = Wiring { ..small_panel, panels_across: 16 }
  rect = Rect { ..whole_panel, width: 128 }
  text = Bitmap.from_shades(128, 2, List.filled_by(256, shade => u8(shade)))
  var sign = Sign(wiring, each(1..=8), ample)
  for brightness in 0..=255 {
    areas = [Area { rect, text, brightness: u8(brightness) }]
    sign.show(areas)
    seen = watch(edit sign)

    // The bottom row has the shades from 128 up.
    expect seen[1].all(level => (level > 0) == (brightness > 0))
    expect seen == plain_picture(wiring, sign.depth, areas, 0s)
  }
}

test "pages that are shown again at another brightness keep their place by the earlier clock" {
  var pages = [top_page(), bottom_page()]
  var sign = panel_sign()
  sign.show_pages(pages)
  expect_frames(edit sign, [6ms], 1, 0, 0xff)

  for edit page in pages { page.areas[0].brightness = 128 }
  sign.show_pages(pages)
  expect sign.page() == 0
  expect_frames(edit sign, [7ms], 1, 0, 0xff)
  expect_frames(edit sign, [8ms], 0, 0xff, 0)
}

test "a sign that follows a light sensor shows what it would have at that brightness all along" {
  destination = Destination { chinese: noise(12, 2, 0), english: font_noise(20, 1, 1) }
  vias = [Stop { chinese: block(5, 2), english: block(3, 1, shade: 0) }]
  longest_round = each(8s, 1h)
  first_pages = destination.pages(small_panel, vias)
  var sign = Sign(small_panel, 4, ample)
  for reading in 0..=255 {
    elapsed = reading * 70ms
    pages = Destination { ..destination, brightness: u8(reading) }.pages(small_panel, vias)
    sign.show_pages_within(pages, longest_round)
    sign.draw(elapsed)
    expect sign.page() == plain_turn(first_pages, elapsed, longest_round).0
    expect time_refresh(edit sign) == plain_page(sign, pages, elapsed, longest_round)
  }
}
