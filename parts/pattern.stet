// What strips and stencils have in common: each draws some text through a window on the sign.

import ./bits { is_set }
import ./rect { Rect, is_listed }
import ./sums { sum_of_a_part }
import ./wiring { Wiring }

pub trait Pattern {
  spec sheet(self) -> Sheet
  spec window(self) -> Rect

  // What the window's lamp in column x and row y of the sign gets, at this offset.
  spec value(self, offset: Int, x: Int, y: Int) -> Int

  // Fills the window, leaves every other lamp alone, and returns the window's load.
  fill(self, offset: Size, edit canvas: [u8]) -> Int
    claim @sheet().is_filled(@window(), old canvas, canvas, (x, y) => @value(offset, x, y))
    claim result == @sheet().load(canvas, @window())
    claim if @sheet().has_dark_spares(old canvas) { @sheet().has_dark_spares(canvas) }
}

// How a canvas holds its lamps in wire order: as a bit for each, or as a byte.
pub spec data Sheet { wiring: Wiring, is_packed: Bool }

pub spec fn Sheet.value(self, canvas: [u8], x: Int, y: Int) -> Int {
  opaque

  slot = @wiring.slot(x, y)
  if @is_packed { Int(is_set(canvas, slot)) } else { canvas.get(slot) else 0 }
}

pub spec fn Sheet.load(self, canvas: [u8], rect: Rect) -> Int {
  opaque

  rect.lamps().sum(((x, y)) => @value(canvas, x, y))
}

// Whether a canvas of levels has 0 in each slot that no lamp has, so that they add nothing to a
// load.
pub spec fn Sheet.has_dark_spares(self, canvas: [u8]) -> Bool {
  opaque

  @is_packed or every slot in 0..@wiring.slots() {
    @wiring.is_in(@wiring.face(), slot) or (canvas.get(slot) else 0) == 0
  }
}

pub spec fn Sheet.is_filled(
  self,
  window: Rect,
  before: [u8],
  after: [u8],
  value: fn(Int, Int) -> Int,
) -> Bool {
  every x in 0..@wiring.width() {
    every y in 0..@wiring.height() {
      @value(after, x, y) == if window.has(x, y) { value(x, y) } else { @value(before, x, y) }
    }
  }
}

pub proof fn a_filled_window_has_its_load(
  sheet: Sheet,
  window: Rect,
  before: [u8],
  after: [u8],
  value: fn(Int, Int) -> Int,
) {
  require sheet.wiring.holds(window), sheet.is_filled(window, before, after, value)

  claim sheet.load(after, window) == window.lamps().sum(((x, y)) => value(x, y))
}

// A sum over a canvas of levels is a sum over the lamps.
pub proof fn a_sum_over_slots(sheet: Sheet, levels: [u8], f: fn(u8) -> Int) {
  spec wiring = sheet.wiring
  spec face = wiring.face()

  require not sheet.is_packed,
    sheet.has_dark_spares(levels),
    levels.size == wiring.slots(),
    f(0) == 0

  claim levels.sum(f) == face.lamps().sum(((x, y)) => f(levels.get(wiring.slot(x, y)) else 0))

  used = face.lamps().map(((x, y)) => wiring.slot(x, y))
  prove every slot in 0..levels.size { not wiring.is_in(face, slot) or used.has(slot) } by {
    (x, y) = wiring.lamp_in(slot)
    is_listed(face, face.height, x, y)
  }

  prove every slot in used { range_list(0, levels.size).has(slot) } by {
    prove range_list(0, levels.size)[slot] == slot
  }

  sum_of_a_part(used, range_list(0, levels.size), slot => f(levels.get(slot) else 0))
}
