part of strip

spec fn Layout.row_start(self, y: Int) -> Int { margin + y * (@window.width + @last_offset) }

// Where in the strip a slot's level is at offset 0, if the slot is one of the window's.
spec fn Layout.source(self, slot: Int) -> Int? {
  opaque

  (x, y) = @wiring.lamp_in(slot)
  if @wiring.is_in(@window, slot) { @row_start(y - @window.top) + x - @window.left } else { none }
}

spec fn turned(lane: Int, is_backward: Bool) -> Int {
  if is_backward { 7 - lane } else { lane }
}

spec fn is_mask(mask: u64) -> Bool {
  every lane in 0..8 { byte_of(mask, lane) is 0 | 0xff }
}

// Whether each of a piece's lanes takes a lamp's own level to it.
spec fn Layout.has_piece(self, move: Move, mask: u64, is_backward: Bool) -> Bool {
  is_mask(mask) and every lane in 0..8 {
    if byte_of(mask, lane) != 0 {
      @source(move.to + lane) == move.from + turned(lane, is_backward)
    }
  }
}

spec fn Pieces.follow(self, layout: Layout, is_backward: Bool) -> Bool {
  (every move in @whole { layout.has_piece(move, u64.max_value(), is_backward) })
    and every (move, mask) in @partial { layout.has_piece(move, mask, is_backward) }
}

spec fn Pieces.cover(self, slot: Int) -> Bool { @first_cover(@whole.size, @partial.size, slot) }

// Whether the first few pieces of each kind cover a slot.
spec fn Pieces.first_cover(self, wholes: Int, partials: Int, slot: Int) -> Bool {
  opaque

  (any i in 0..min(wholes, @whole.size) { 0 <= slot - @whole[i].to < 8 })
    or any i in 0..min(partials, @partial.size) {
      byte_of(@partial[i].1, slot - @partial[i].0.to) != 0
    }
}

spec fn Pieces.include(self, other: Pieces) -> Bool {
  every slot: Int {
    if other.cover(slot) { @cover(slot) }
  }
}

// Whether the first `count` lamps of one of the window's rows are each in a piece.
spec fn Layout.is_cut(self, forward: Pieces, backward: Pieces, y: Int, count: Int) -> Bool {
  every x in @window.left..@window.left + count {
    slot = @wiring.slot(x, @window.top + y)
    0 <= slot <= Int.max_value() and (forward.cover(slot) or backward.cover(slot))
  }
}

// Whether the slots that are done have their levels, and the others are as they were.
spec fn Layout.is_drawn(
  self,
  levels: [u8],
  offset: Int,
  before: [u8],
  after: [u8],
  is_done: fn(Int) -> Bool,
) -> Bool {
  after.size == before.size and every slot in 0..@wiring.slots() {
    if is_done(slot) {
      @source(slot) is some(at) and after.get(slot) == levels.get(at + offset)
    } else {
      after.get(slot) == before.get(slot)
    }
  }
}

spec fn row_load(levels: [u8], start: Int, width: Int) -> Int {
  opaque

  if 0 <= start <= start + width <= levels.size {
    levels[start..start + width].sum(level => Int(level))
  } else {
    0
  }
}

// The sum of the levels in the window's first rows.
spec fn Layout.load(self, levels: [u8], offset: Int, rows: Int) -> Int {
  if rows <= 0 { return 0 }
  @load(levels, offset, rows - 1) + row_load(levels, @row_start(rows - 1) + offset, @window.width)
}

proof fn the_load_is_the_windows(strip: Strip, offset: Size, rows: Int) {
  spec window = strip.layout.window

  require offset <= strip.last_offset, rows <= window.height
  decreases rows

  claim strip.layout.load(strip.levels, offset, rows) == window.lamps_in_rows(rows)
    .sum(((x, y)) => strip.dot(x - window.left + offset, y - window.top))

  if rows > 0 {
    the_load_is_the_windows(strip, offset, rows - 1)
    start = strip.layout.row_start(rows - 1) + offset
    prove 0 <= start and start + window.width <= strip.levels.size
    prove row_load(strip.levels, start, window.width)
      == range_list(0, window.width).sum(x => strip.dot(x + offset, rows - 1))
  }
}

proof fn one_more_lane(mask: u64, lane: Int) {
  require 0 <= lane < 8

  claim every k in 0..8 {
    byte_of(mask | (u64(0xff) << (8 * lane)), k) == if k == lane { 0xff } else { byte_of(mask, k) }
  }
}

proof fn masks_pick_lanes(other: u64, word: u64, mask: u64) {
  require is_mask(mask)

  claim every lane in 0..8 {
    byte_of((other & ~mask) | (word & mask), lane)
      == byte_of(if byte_of(mask, lane) != 0 { word } else { other }, lane)
  }
}

spec fn Strip.has_drawn(self, offset: Size, before: [u8], after: [u8], x: Int, y: Int) -> Bool {
  (window, slot) = (@layout.window, @layout.wiring.slot(x, y))
  (after.get(slot) else 0)
    == if window.has(x, y) {
      @dot(x - window.left + offset, y - window.top)
    } else {
      Int(before.get(slot) else 0)
    }
}

proof fn both_ways_fill_the_window(
  strip: Strip,
  offset: Size,
  before: [u8],
  halfway: [u8],
  after: [u8],
) {
  spec layout = strip.layout

  require layout.is_drawn(strip.levels, offset, before, halfway, slot => strip.forward.cover(slot))
  require layout.is_drawn(strip.levels, offset, halfway, after, slot => strip.backward.cover(slot))

  claim every x in 0..layout.wiring.width() {
    every y in 0..layout.wiring.height() { strip.has_drawn(offset, before, after, x, y) }
  }
}
