// Signs of real sizes, compared with the plain drawing.
import lampsign { Destination, Power, Sign, Stop, Wiring }
import /parts/plain { energy, font_noise, noise, plain_picture, plain_refresh }
import ./helpers { ample, low_sign, plain_page, time_refresh, watch }

test "a sign of full size, with a long way to scroll" {
  wiring = Wiring {
    panel_width: 64,
    panel_height: 16,
    row_groups: 4,
    run: each(4, 8, 64),
    runs: :back_and_forth,
    panels_across: 3,
    panels_down: 2,
    chain: :serpentine,
  }

  destination = Destination {
    route: noise(35, 30, 0),
    chinese: noise(400, 20, 1),
    english: noise(3000, 11, 2),
  }

  areas = destination.areas(wiring)
  var sign = Sign(wiring, 8, ample)
  sign.show(areas)
  for elapsed in [0s, 13s, 91s] {
    sign.draw(elapsed)
    expect watch(edit sign) == plain_picture(wiring, 8, areas, elapsed)
  }
}

test "a sign of full size with one plane shows all of a scroll that's near its limit" {
  wiring = Wiring { panel_width: 64, panel_height: 32, row_groups: 8, run: 8, panels_across: 3 }
  areas =
    Destination { chinese: font_noise(400, 20, 1), english: font_noise(900, 10, 2) }.areas(wiring)

  // The limit is 95% of what the first frame wants.
  wanted_milliwatts = 40 * plain_picture(wiring, 1, areas, 0s).sum(row => row.sum()) / 8
  power = Power { lamp_milliwatts: 40, limit_milliwatts: u32(wanted_milliwatts * 95 / 100) }
  var sign = Sign(wiring, 1, power)
  sign.show(areas)
  for second in 0..15 {
    sign.draw(second * 1s)
    refresh = time_refresh(edit sign)
    expect refresh.lit_ticks == plain_picture(wiring, 1, areas, second * 1s)
    expect energy(power, refresh.lit_ticks) <= power.limit_milliwatts * refresh.ticks
  }
}

test "a sign in service, with a font's bits and a limit that dims some of its frames" {
  is_serpentine = each(false, true)
  wiring = Wiring {
    panel_width: 64,
    panel_height: 16,
    row_groups: 4,
    run: each(1, 4, 8, 64),
    runs: if is_serpentine { :back_and_forth } else { :same_way },
    panels_across: 3,
    panels_down: 2,
    chain: if is_serpentine { :serpentine } else { :row_by_row },
  }

  destination = Destination {
    route: font_noise(36, 28, 0),
    chinese: font_noise(400, 20, 1),
    english: font_noise(900, 10, 2),
  }

  (areas, depth) = (destination.areas(wiring), each(4, 8))
  var sign = Sign(wiring, depth, Power { lamp_milliwatts: 4, limit_milliwatts: 2700 })
  var dimmed_frames = 0
  sign.show(areas)
  for elapsed in [0s, 1530ms, 1560ms, 12s, 29s] {
    sign.draw(elapsed)
    wanted = plain_picture(wiring, depth, areas, elapsed)
    expect time_refresh(edit sign) == plain_refresh(wiring, depth, sign.power, wanted)
    dimmed_frames += Int(sign.is_dimmed)
  }

  expect 0 < dimmed_frames < 5
}

test "a sign that's 16 lamps high shows 16-dot Chinese, its English and a via stop" {
  wiring = Wiring { ..low_sign, panels_across: 3 }
  destination = Destination {
    route: font_noise(24, 16, 0),
    chinese: font_noise(240, 16, 1),
    english: font_noise(400, 10, 2),
  }

  pages = destination.pages(wiring, [Stop { chinese: noise(60, 8, 3), english: noise(300, 7, 4) }])
  var sign = Sign(wiring, 8, Power { lamp_milliwatts: 4, limit_milliwatts: 1200 })
  sign.show_pages(pages)
  for second in 0..30 {
    sign.draw(second * 1s)
    expect time_refresh(edit sign) == plain_page(sign, pages, second * 1s)
  }
}
