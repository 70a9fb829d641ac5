import ./model { SmallSign, wire_of_sign }

const small_panel = Wiring { panel_width: 8, panel_height: 4, row_groups: 2, run: 4 }

fn positions_in_row(wiring: Wiring, y: Size) -> List<Int> {
  List.filled_by(wiring.width(), x => Int(wiring.place_of(x, y).position))
}

test "the panel that's drawn at the top of wiring.stet" {
  expect positions_in_row(small_panel, 1) == [0, 1, 2, 3, 8, 9, 10, 11]
  expect positions_in_row(small_panel, 2) == [4, 5, 6, 7, 12, 13, 14, 15]
  expect List.filled_by(4, y => small_panel.place_of(0, y).group) == [0, 1, 0, 1]
}

test "a zigzag that begins at the bottom and turns back" {
  wiring = Wiring { ..small_panel, first_row: :bottom, runs: :back_and_forth }
  expect positions_in_row(wiring, 0) == [7, 6, 5, 4, 15, 14, 13, 12]
  expect positions_in_row(wiring, 2) == [0, 1, 2, 3, 8, 9, 10, 11]
}

test "a serpentine chain from the right comes back through an upside-down panel" {
  wiring = Wiring { ..small_panel, panels_down: 2, input: :right, chain: :serpentine }
  expect wiring.place_of(7, 0) == Place { group: 0, position: 0 }
  expect wiring.place_of(0, 7) == Place { group: 0, position: 16 }
  expect wiring.place_of(7, 4) == Place { group: 1, position: 31 }
}

test "each lamp is where following the wire finds it" (sign: SmallSign) {
  wiring = sign.wiring()
  var lamps = 0
  for group in 0..wiring.row_groups {
    for position, (x, y) in wire_of_sign(wiring, group) {
      expect wiring.place_of(x, y) == Place { group, position }
      lamps += 1
    }
  }

  expect lamps == wiring.width() * wiring.height()
}
