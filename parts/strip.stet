// Draws a strip of brightness levels through a window on the sign, straight into wire order.
//
// A frame's levels are kept in the order in which the lamps are sent, with a word of 8 levels for
// each byte of a flash. Neighbors in a row are mostly neighbors on the wire too, so the window is
// cut once into pieces of up to 8 such lamps. Drawing is then a load and a store for each piece,
// and scrolling only moves where the loads begin.

import ./rect { Rect }
import ./wiring { Wiring }

// A piece loads a whole word, which can reach this far beyond either end of the strip.
const margin = 7

// The word at `from` in the strip goes to the word at `to` in the frame.
data Move { from: Size, to: Size }

// A partial piece shares its word with other lamps, and has a mask of the bytes that are its own.
data Pieces { whole: List<Move> = [], partial: List<(Move, u64)> = [] }

pub type Strip {
  // Row by row, between two margins.
  levels: List<u8>,
  last_offset: Size,

  // For each offset, the sum of the levels that are in the window.
  loads: List<Int>,
  forward: Pieces = Pieces {},

  // These run from right to left, so their words are loaded with the bytes reversed.
  backward: Pieces = Pieces {},
}

// How many levels a frame has, counting the spare ones that pad each flash to whole bytes.
pub fn frame_size(wiring: Wiring) -> Size { wiring.row_groups * wiring.flash_size() * 8 }

// Makes a strip that's as tall as its window, and `last_offset` columns wider.
pub fn Strip.new(
  wiring: Wiring,
  window: Rect,
  last_offset: Size,
  level_at: fn(Size, Size) -> u8,
) -> Strip {
  require window.right() <= wiring.width(), window.bottom() <= wiring.height()

  width = window.width + last_offset
  levels = List.filled(margin + width * window.height + margin, u8(0))
  var strip = Strip { levels, last_offset, loads: List.filled(last_offset + 1, 0) }
  for y in 0..window.height {
    start = margin + y * width
    for x in 0..width { strip.levels[start + x] = level_at(x, y) }
    strip.weigh_row(start, window.width)
    slots = List.filled_by(window.width, x => wiring.slot_of(window.left + x, window.top + y))
    strip.cut_row(start, slots)
  }

  strip
}

// Fills the window with the strip's columns from `offset` on, and leaves every other lamp alone.
// Returns the sum of the levels that are now in the window.
pub fn Strip.draw(self, offset: Size, edit frame: [u8]) -> Int {
  require offset <= @last_offset

  @forward.draw(edit frame, from => @levels.load_le64(from + offset))
  @backward.draw(edit frame, from => @levels.load_be64(from + offset))
  @loads[offset]
}

inline fn Pieces.draw(self, edit frame: [u8], load: fn(Size) -> u64) {
  for Move { from, to } in @whole { frame.store_le64(to, load(from)) }
  for (Move { from, to }, mask) in @partial {
    frame.store_le64(to, (frame.load_le64(to) & ~mask) | (load(from) & mask))
  }
}

fn Pieces.add(edit self, move: Move, mask: u64) {
  if mask == u64.max_value() { @whole.push(move) } else { @partial.push((move, mask)) }
}

// Slides the window along a row whose levels begin at `start`, and adds what it sees to the loads.
fn Strip.weigh_row(edit self, start: Size, window_width: Size) {
  var load = @levels[start..start + window_width].sum(level => Int(level))
  for offset in 0..=@last_offset {
    @loads[offset] += load
    load += Int(@levels[start + offset + window_width]) - @levels[start + offset]
  }
}

// Adds the pieces for a row whose levels begin at `start`, and whose lamps have these slots.
fn Strip.cut_row(edit self, start: Size, slots: [Size]) {
  var x = 0
  while x < slots.size {
    (word, lane) = (slots[x] / 8, slots[x] % 8)
    step = if lane > 0 and slots.get(x + 1) == slots[x] - 1 { -1 } else { 1 }
    from = start + x - if step == 1 { lane } else { 7 - lane }

    var mask = u64(0), next_lane = lane
    while 0 <= next_lane < 8 and slots.get(x) == 8 * word + next_lane {
      mask |= u64(0xff) << (8 * next_lane)
      next_lane += step
      x += 1
    }

    edit pieces = if step == 1 { @forward } else { @backward }
    pieces.add(Move { from, to: 8 * word }, mask)
  }
}
