const panel = Wiring { panel_width: 64, panel_height: 16, row_groups: 4, run: 8 }

test "a row's dots go to their own bits of a tile, worked by hand" {
  wiring = Wiring { panel_width: 64, panel_height: 2, row_groups: 1, run: 8, runs: :back_and_forth }
  weave = Weave.of(wiring) else panic("the wiring is regular")
  var dots = List.filled(tile_width, u8(0)), tile = List.filled(16, u8(0))
  (dots[0], dots[9]) = (1, 255)
  weave.add_row(0, false, dots, edit tile)
  weave.add_row(1, false, dots, edit tile)
  expect tile == List.filled(12, u8(0)) + [0x40, 0x02, 0x80, 0x01]
}

test "irregular wirings have no weave" {
  expect Weave.of(panel) is not none
  for wiring in [
    Wiring { ..panel, panel_width: 60, run: 6 },
    Wiring { ..panel, panel_width: 128, run: 128 },
    Wiring { ..panel, row_groups: 1 },
    Wiring { ..panel, panel_width: 63, run: 1 },
    Wiring { ..panel, row_groups: 8, run: 2 },
    Wiring { ..panel, panel_height: 12, runs: :back_and_forth },
  ] {
    expect Weave.of(wiring) is none
  }
}
