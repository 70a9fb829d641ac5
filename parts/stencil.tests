import random
import ./model { RegularSign, wire_of_sign }

// The plane that following the wire gives. The lamps outside the window keep the canvas's bits.
fn plain_plane(
  wiring: Wiring,
  canvas: [u8],
  window: Rect,
  is_lit: fn(Int, Int) -> Bool,
) -> List<u8> {
  var plane = copy canvas
  for group in 0..wiring.row_groups {
    for position, (x, y) in wire_of_sign(wiring, group) {
      if window.left <= x < window.right() and window.top <= y < window.bottom() {
        bit = u8(1) << (position % 8)
        edit byte = plane[(group + 1) * wiring.flash_size() - 1 - position / 8]
        byte = if is_lit(x - window.left, y - window.top) { byte | bit } else { byte & ~bit }
      }
    }
  }

  plane
}

fn check_drawing(wiring: Wiring, window: Rect, last_offset: Size, offsets: [Int]) {
  weave = Weave.of(wiring) else panic("the wiring is regular")
  var rng = random.new(last_offset)
  rows = List.filled_by(
    window.height,
    _ => List.filled_by(window.width + last_offset, _ => u8(rng.below(2) * rng.below(256))),
  )
  text =
    Bitmap.from_shades(window.width + last_offset, window.height, rows.flat_map(row => copy row))
  stencil = Stencil(wiring, weave, window, last_offset, text, text.width)
  var canvas = List.filled_by(padded_plane_size(wiring), _ => u8(rng.below(256)))
  for offset in offsets {
    expected = plain_plane(wiring, canvas, window, (x, y) => rows[y][x + offset] != 0)
    lit = stencil.draw(offset, edit canvas)
    expect canvas == expected
    expect lit == rows.sum(row => row[offset..][..window.width].count(dot => dot != 0))
  }
}

test "drawing matches a lamp at a time" (sign: RegularSign, cuts: [u8; 4], last_offset: u8) {
  wiring = sign.wiring()
  (left, top) = (cuts[0] % wiring.width(), cuts[1] % wiring.height())
  width = wiring.width() - left - cuts[2] % (wiring.width() - left + 1)
  height = wiring.height() - top - cuts[3] % (wiring.height() - top + 1)
  offsets: List<Int> = [0, last_offset / 2, last_offset]
  check_drawing(wiring, Rect { left, top, width, height }, last_offset, offsets)
}

test "every shift of every run, in both directions" {
  wiring = Wiring {
    panel_width: 128,
    panel_height: 4,
    row_groups: 1,
    run: each(1, 2, 4, 8, 16, 32, 64),
    runs: each(:same_way, :back_and_forth),
    panels_down: 2,
    chain: :serpentine,
  }

  window = Rect { left: 3, top: 1, width: 124, height: 6 }
  check_drawing(wiring, window, 66, List.filled_by(67, offset => offset))
}
