// Draws a strip of brightness levels through a window on the sign, straight into wire order.
//
// A frame's levels are kept in the order in which the lamps are sent, with a word of 8 levels for
// each byte of a flash. Neighbors in a row are mostly neighbors on the wire too, so the window is
// cut once into pieces of up to 8 such lamps. Drawing is then a load and a store for each piece,
// and scrolling only moves where the loads begin.

import ./bits { byte_of }
import ./pattern { Pattern, Sheet, a_filled_window_has_its_load }
import ./rect { Rect }
import ./wiring { Wiring }

part proofs/strip

// A piece loads a whole word, which can reach this far beyond either end of the strip.
const margin = 7

// The word at `from` in the strip goes to the word at `to` in the frame.
data Move { from: Size, to: Size }

// A partial piece shares its word with other lamps, and has a mask of the bytes that are its own.
data Pieces { whole: List<Move> = [], partial: List<(Move, u64)> = [] }

pub type Strip {
  // Row by row, between two margins.
  levels: List<u8>,
  pub readonly last_offset: Size,

  // For each offset, the sum of the levels that are in the window.
  loads: List<Int>,
  forward: Pieces,

  // These run from right to left, so their words are loaded with the bytes reversed.
  backward: Pieces,
  pub readonly layout: ProofOnly<Layout>,
}
  claim @layout.last_offset == @last_offset and @layout.wiring.holds(@layout.window)
  claim @levels.size >= @layout.row_start(@layout.window.height)
  claim @forward.follow(@layout, false) and @backward.follow(@layout, true)
  claim every y in 0..@layout.window.height {
    @layout.is_cut(@forward, @backward, y, @layout.window.width)
  }
  claim every offset, load in @loads {
    load == @layout.load(@levels, offset, @layout.window.height)
  }

pub spec data Layout { wiring: Wiring, window: Rect, last_offset: Size }

// The level in a column and row of the strip.
pub spec fn Strip.dot(self, x: Int, y: Int) -> Int { @levels.get(@layout.row_start(y) + x) else 0 }

// How many levels a frame has, counting the spare ones that pad each flash to whole bytes.
pub fn frame_size(wiring: Wiring) -> Size { wiring.row_groups * wiring.flash_size() * 8 }

// Makes a strip that's as tall as its window, and `last_offset` columns wider.
pub fn Strip.new(
  wiring: Wiring,
  window: Rect,
  last_offset: Size,
  level_at: fn(Size, Size) -> u8,
) -> Strip {
  require window.right() <= wiring.width(), window.bottom() <= wiring.height()

  claim result.layout == Layout { wiring, window, last_offset }
  claim every y in 0..window.height {
    every x in 0..window.width + last_offset { result.dot(x, y) == level_at(Size(x), y) }
  }

  spec layout = Layout { wiring, window, last_offset }
  width = window.width + last_offset
  var levels = List.filled(margin + width * window.height + margin, u8(0))
  var loads = List.filled(last_offset + 1, 0), forward = Pieces {}, backward = Pieces {}
  for y in 0..window.height {
    invariant every row in 0..y {
      every x in 0..width { levels.get(layout.row_start(row) + x) == level_at(x, row) }
    }

    start = margin + y * width
    for x in 0..width { levels[start + x] = level_at(x, y) }
  }

  for y in 0..window.height {
    invariant forward.follow(layout, false) and backward.follow(layout, true)
    invariant every row in 0..y { layout.is_cut(forward, backward, row, window.width) }
    invariant loads.size == last_offset + 1
    invariant every offset, load in loads { load == layout.load(levels, offset, y) }

    start = margin + y * width
    weigh_row(levels, start, window.width, edit loads)
    slots = List.filled_by(window.width, x => wiring.slot_of(window.left + x, window.top + y))
    cut_row(start, slots, edit forward, edit backward, proof_only(layout), y)
  }

  Strip { levels, last_offset, loads, forward, backward, layout: proof_only(layout) }
}

// Fills the window with the strip's columns from `offset` on, and leaves every other lamp alone.
// Returns the sum of the levels that are now in the window.
pub fn Strip.draw(self, offset: Size, edit frame: [u8]) -> Int {
  require offset <= @last_offset

  spec wiring = @layout.wiring
  spec window = @layout.window

  claim every x in 0..wiring.width() {
    every y in 0..wiring.height() { @has_drawn(offset, old frame, frame, x, y) }
  }

  claim every slot in 0..wiring.slots() {
    wiring.is_in(window, slot) or frame.get(slot) == (old frame).get(slot)
  }

  claim result == window.lamps().sum(((x, y)) => @dot(x - window.left + offset, y - window.top))

  @forward.draw(@levels, offset, false, edit frame, @layout)
  spec halfway = frame
  @backward.draw(@levels, offset, true, edit frame, @layout)
  proof both_ways_fill_the_window(self, offset, old frame, halfway, frame)
  proof the_load_is_the_windows(self, offset, window.height)
  @loads[offset]
}

pub Strip is Pattern {
  spec fn sheet(self) -> Sheet { Sheet { wiring: @layout.wiring, is_packed: false } }
  spec fn window(self) -> Rect { @layout.window }

  spec fn value(self, offset: Int, x: Int, y: Int) -> Int {
    @dot(x - @layout.window.left + offset, y - @layout.window.top)
  }

  fn fill(self, offset: Size, edit canvas: [u8]) -> Int {
    load = @draw(offset, edit canvas)
    proof a_filled_window_has_its_load(
      @sheet(),
      @layout.window,
      old canvas,
      canvas,
      (x, y) => @value(offset, x, y),
    )
    load
  }
}

inline fn Pieces.draw(
  self,
  levels: [u8],
  offset: Size,
  is_backward: Bool,
  edit frame: [u8],
  layout: ProofOnly<Layout>,
) {
  proved require @follow(layout, is_backward)

  claim layout.is_drawn(levels, offset, old frame, frame, slot => @cover(slot))

  for done, Move { from, to } in @whole {
    invariant layout.is_drawn(levels, offset, old frame, frame, slot => @first_cover(done, 0, slot))

    frame.store_le64(to, load_word(levels, from + offset, is_backward))
  }

  for done, (Move { from, to }, mask) in @partial {
    invariant layout.is_drawn(
      levels,
      offset,
      old frame,
      frame,
      slot => @first_cover(@whole.size, done, slot),
    )

    store_lanes(edit frame, to, load_word(levels, from + offset, is_backward), mask)
  }
}

inline fn load_word(levels: [u8], at: Int, is_backward: Bool) -> u64 {
  claim every lane in 0..8 {
    levels.get(at + turned(lane, is_backward)) == byte_of(result, lane)
  }

  if is_backward { levels.load_be64(at) } else { levels.load_le64(at) }
}

inline fn store_lanes(edit frame: [u8], at: Size, word: u64, mask: u64) {
  require at + 8 <= frame.size
  proved require is_mask(mask)

  claim every slot in 0..frame.size {
    frame[slot]
      == if byte_of(mask, slot - at) != 0 { byte_of(word, slot - at) } else { (old frame)[slot] }
  }

  proof masks_pick_lanes(frame.load_le64(at), word, mask)
  frame.store_le64(at, (frame.load_le64(at) & ~mask) | (word & mask))
}

fn Pieces.add(edit self, move: Move, mask: u64) {
  claim every slot: Int {
    @cover(slot) == ((old self).cover(slot) or byte_of(mask, slot - move.to) != 0)
  }

  claim every layout: Layout {
    every is_backward: Bool {
      if (old self).follow(layout, is_backward) and layout.has_piece(move, mask, is_backward) {
        @follow(layout, is_backward)
      }
    }
  }

  if mask == u64.max_value() { @whole.push(move) } else { @partial.push((move, mask)) }
}

// Slides the window along a row whose levels begin at `start`, and adds what it sees to the loads.
fn weigh_row(levels: [u8], start: Size, window_width: Size, edit loads: [Int]) {
  claim every offset, load in loads {
    load == (old loads)[offset] + row_load(levels, start + offset, window_width)
  }

  var load = levels[start..start + window_width].sum(level => Int(level))
  for offset in 0..loads.size {
    invariant load == row_load(levels, start + offset, window_width)

    loads[offset] += load
    load += Int(levels[start + offset + window_width]) - levels[start + offset]
  }
}

// Adds the pieces for a row whose levels begin at `start`, and whose lamps have these slots.
fn cut_row(
  start: Size,
  slots: [Size],
  edit forward: Pieces,
  edit backward: Pieces,
  layout: ProofOnly<Layout>,
  y: Size,
) {
  spec window = layout.window

  proved require layout.wiring.holds(window),
    y < window.height,
    start == layout.row_start(y),
    slots.size == window.width
  proved require every x, slot in slots {
    slot == layout.wiring.slot(window.left + x, window.top + y)
  }

  proved require forward.follow(layout, false), backward.follow(layout, true)

  claim forward.follow(layout, false) and backward.follow(layout, true)
  claim layout.is_cut(forward, backward, y, slots.size)
  claim forward.include(old forward) and backward.include(old backward)

  prove every x, slot in slots { layout.source(slot) == start + x }
  var x = 0
  while x < slots.size {
    invariant forward.follow(layout, false) and backward.follow(layout, true)

    // Each lamp to the left of x is in a piece.
    invariant layout.is_cut(forward, backward, y, x)

    (word, lane) = (slots[x] / 8, slots[x] % 8)
    step = if lane > 0 and slots.get(x + 1) == slots[x] - 1 { -1 } else { 1 }
    from = start + x - if step == 1 { lane } else { 7 - lane }

    spec first = x
    var mask = u64(0), next_lane = lane
    while 0 <= next_lane < 8 and slots.get(x) == 8 * word + next_lane {
      invariant first <= x <= slots.size and start + x == from + turned(next_lane, step == -1)
      invariant is_mask(mask)
      invariant every k in 0..8 {
        if byte_of(mask, k) != 0 { layout.source(8 * word + k) == from + turned(k, step == -1) }
      }

      invariant every done in first..x { byte_of(mask, slots[done] - 8 * word) != 0 }

      proof one_more_lane(mask, next_lane)
      mask |= u64(0xff) << (8 * next_lane)
      next_lane += step
      x += 1
    }

    edit pieces = if step == 1 { forward } else { backward }
    pieces.add(Move { from, to: 8 * word }, mask)
  }
}
