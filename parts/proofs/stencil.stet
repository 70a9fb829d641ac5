part of stencil

spec fn Cutout.has(self, slot: Int) -> Bool { @wiring.is_in(@window, slot) }

spec fn Cutout.sets(self, offset: Int, slot: Int) -> Bool {
  (x, y) = @wiring.lamp_in(slot)
  @lights(offset, x, y)
}

spec fn Cutout.owners(self, bands: [Band], slot: Int) -> Int {
  bands.count(band => band.has_slot(@wiring, @window, slot))
}

// How many of the blocks have a slot in their masks.
spec fn Blocks.owners(self, slot: Int) -> Int { @first_owners(@moves.size, slot) }

spec fn Blocks.first_owners(self, count: Int, slot: Int) -> Int {
  opaque

  claim result >= 0

  range_list(0, count).count(i => @owns(i, slot))
}

spec fn Blocks.owns(self, i: Int, slot: Int) -> Bool {
  0 <= i < min(@moves.size, @masks.size) and block_has(@masks[i], slot - 8 * @moves[i].to)
}

spec fn Blocks.follow(
  self,
  cutout: Cutout,
  slider: Slider,
  bits: [u8],
  is_rightward: Bool,
) -> Bool {
  opaque

  claim if result { @moves.size == @masks.size }

  @moves.size == @masks.size and every i, move in @moves {
    every bit in 0..8 * block_size {
      if block_has(@masks[i], bit) {
        cutout.has(8 * move.to + bit) and every offset in 0..cutout.last_offset + 1 {
          source = move.source(slider, if is_rightward { offset } else { -offset }, bit)
          source < 8 * bits.size and is_set(bits, source) == cutout.sets(offset, 8 * move.to + bit)
        }
      }
    }
  }
}

// The bit of the stencil that a slide brings to one of a block's bits.
spec fn Move.source(self, slider: Slider, columns: Int, bit: Int) -> Int {
  (skip, shift) = slider.steps(columns)
  8 * (@from + skip) + slider.shifted_bit(bit, shift)
}

// Whether these are the earlier blocks, and then some for the window's part of a band.
spec fn Blocks.extend(
  self,
  earlier: Blocks,
  wiring: Wiring,
  window: Rect,
  band: Band,
  lead: Int,
) -> Bool {
  earlier.masks.size == earlier.moves.size <= @moves.size == @masks.size
    and every i, move in @moves {
      if i < earlier.moves.size {
        move == earlier.moves[i] and @masks[i] == earlier.masks[i]
      } else {
        move.to % block_size == 0
          and move.from == move.to + lead
          and every bit in 0..8 * block_size {
            if block_has(@masks[i], bit) { band.has_slot(wiring, window, 8 * move.to + bit) }
          }
      }
    }
}

// Whether the only change is to set the bits for row y's lit dots, which begin at column `left`.
spec fn is_added(
  wiring: Wiring,
  band: Band,
  tiles: Tiles,
  left: Int,
  y: Int,
  dots: [u8],
  before: [u8],
  after: [u8],
) -> Bool {
  every bit in 0..8 * tiles.size {
    lamp = band.lamp_in(wiring, 8 * tiles.first_byte + bit)
    is_set(after, bit)
      == (is_set(before, bit) or (lamp.1 == y and (dots.get(lamp.0 - left) else 0) != 0))
  }
}

// Whether the tiles have the band's dots above row `bottom`, and no others in the text's columns.
spec fn Cutout.is_woven(self, band: Band, tiles: Tiles, bytes: [u8], bottom: Int) -> Bool {
  every bit in 0..8 * tiles.size {
    (x, y) = band.lamp_in(@wiring, 8 * tiles.first_byte + bit)
    if @window.left <= x < @window.right() + @last_offset {
      is_set(bytes, bit) == (y < bottom and band.has_row(@wiring, y) and @lights(0, x, y))
    }
  }
}

// Whether the tiles have just the window's lamps above row `bottom`.
spec fn is_masked(
  wiring: Wiring,
  window: Rect,
  band: Band,
  tiles: Tiles,
  bytes: [u8],
  bottom: Int,
) -> Bool {
  every bit in 0..8 * tiles.size {
    slot = 8 * tiles.first_byte + bit
    is_set(bytes, bit)
      == (band.lamp_in(wiring, slot).1 < bottom and band.has_slot(wiring, window, slot))
  }
}

proof fn a_thread_is_a_row(
  wiring: Wiring,
  band: Band,
  tiles: Tiles,
  left: Int,
  y: Size,
  dots: [u8],
) {
  require wiring.zigzag().is_regular(), band.is_wired(wiring), band.has_row(wiring, y)
  require band.has_tiles(wiring, tiles, left), dots.size == tiles.width

  spec turn = wiring.course_of(y).turn
  spec thread = Thread { zigzag: wiring.zigzag(), turn, is_mirrored: band.is_mirrored, dots }

  claim every bit in 0..8 * tiles.size {
    lamp = band.lamp_in(wiring, 8 * tiles.first_byte + bit)
    thread.lights(from_the_end(tiles.size, bit))
      == (lamp.1 == y and (dots.get(lamp.0 - left) else 0) != 0)
  } by {
    tiles_stand_alone(wiring, band, tiles, left, bit)
    a_turn_tells_the_row(wiring, band, 8 * tiles.first_byte + bit, y)
  }
}

proof fn one_more_row(
  cutout: Cutout,
  band: Band,
  tiles: Tiles,
  y: Size,
  dots: [u8],
  before: [u8],
  after: [u8],
) {
  spec wiring = cutout.wiring
  spec window = cutout.window

  require band.is_wired(wiring), band.has_row(wiring, y), cutout.is_woven(band, tiles, before, y)
  require is_added(wiring, band, tiles, window.left - tiles.indent, y, dots, before, after)
  require every x in 0..window.width + cutout.last_offset {
    dots.get(tiles.indent + x) == cutout.text.looped_shade(cutout.lap, x, y - window.top)
  }

  claim cutout.is_woven(band, tiles, after, y + wiring.row_groups)
  claim y + wiring.row_groups >= band.bottom or band.has_row(wiring, y + wiring.row_groups)
}

proof fn padding_has_no_lamps(
  wiring: Wiring,
  window: Rect,
  band: Band,
  tiles: Tiles,
  padding: Size,
  mask: [u8],
  bytes: [u8],
) {
  spec left = window.left - tiles.indent
  spec first_slot = 8 * (tiles.first_byte - padding)

  require wiring.zigzag().is_regular(), band.is_wired(wiring), band.has_tiles(wiring, tiles, left)
  require tiles.indent + window.width <= tiles.width,
    mask.size == tiles.size,
    padding + mask.size <= bytes.size
  require is_masked(wiring, window, band, tiles, mask, band.bottom)
  require every at, byte in bytes { byte == (mask.get(at - padding) else 0) }

  claim every bit in 0..8 * bytes.size {
    is_set(bytes, bit) == band.has_slot(wiring, window, first_slot + bit)
  } by {
    tiles_stand_alone(wiring, band, tiles, left, bit - 8 * padding)
    prove is_set(bytes, bit) == is_set(mask, bit - 8 * padding)
  }

  claim every slot in 0..wiring.slots() {
    if band.has_slot(wiring, window, slot) { 0 <= slot - first_slot < 8 * bytes.size }
  } by {
    tiles_stand_alone(wiring, band, tiles, left, slot - 8 * tiles.first_byte)
  }
}

proof fn words_have_the_bits(words: Block, bytes: [u8]) {
  require bytes.size == block_size, every k in 0..block_words { words[k] == bytes.load_le64(8 * k) }

  claim every bit in 0..8 * block_size { block_has(words, bit) == is_set(bytes, bit) } by {
    loaded_bit(bytes, 8 * (bit / 64), bit % 64)
  }
}

proof fn more_bits_do_no_harm(
  blocks: Blocks,
  cutout: Cutout,
  slider: Slider,
  bits: [u8],
  more: [u8],
  is_rightward: Bool,
) {
  require blocks.follow(cutout, slider, bits, is_rightward)

  claim blocks.follow(cutout, slider, bits + more, is_rightward)
}

proof fn a_lamp_finds_its_dot(
  cutout: Cutout,
  slider: Slider,
  band: Band,
  tiles: Tiles,
  before: [u8],
  woven: [u8],
  move: Move,
  bit: Int,
) {
  spec wiring = cutout.wiring
  spec window = cutout.window
  spec slot = 8 * move.to + bit

  require cutout.has_band(slider, band, tiles, woven), band.has_slot(wiring, window, slot)
  require move.to % block_size == 0, move.from == move.to + before.size - tiles.first_byte

  claim cutout.has(slot)
  claim every offset in 0..cutout.last_offset + 1 {
    source = move.source(slider, if band.is_mirrored { offset } else { -offset }, bit)
    source < 8 * (before + woven).size
      and is_set(before + woven, source) == cutout.sets(offset, slot)
  } by {
    (x, y) = (band.lamp_in(wiring, slot).0, Size(band.lamp_in(wiring, slot).1))
    columns = if band.is_mirrored { offset } else { -offset }
    along = wiring.along(band.is_mirrored, x)
    a_lamp_has_its_own_slot(wiring, x, y)
    a_band_has_its_lamps(wiring, band, x + offset, y)
    a_slide_follows_the_row(
      slider,
      band.end_byte,
      move.to,
      bit,
      wiring.course_of(y).turn,
      along,
      columns,
    )
    in_tiles = wiring.slot(x + offset, y) - 8 * tiles.first_byte
    prove move.source(slider, columns, bit) == 8 * before.size + in_tiles
    tiles_stand_alone(wiring, band, tiles, window.left - tiles.indent, in_tiles)
    prove is_set(before + woven, 8 * before.size + in_tiles) == is_set(woven, in_tiles)
    prove is_set(woven, in_tiles) == cutout.lights(0, x + offset, y)
  }

  lamp = band.lamp_in(wiring, slot)
  a_turn_tells_the_row(wiring, band, slot, Size(lamp.1))
}

// Whether `woven` has all of the text's dots for one of the window's bands.
spec fn Cutout.has_band(self, slider: Slider, band: Band, tiles: Tiles, woven: [u8]) -> Bool {
  slider.zigzag == @wiring.zigzag()
    and @wiring.holds(@window)
    and band.is_of(@wiring, @window)
    and band.has_tiles(@wiring, tiles, @window.left - tiles.indent)
    and tiles.indent + @window.width + @last_offset <= tiles.width
    and woven.size == tiles.size
    and @is_woven(band, tiles, woven, band.bottom)
}

proof fn a_bands_blocks_follow(
  cutout: Cutout,
  slider: Slider,
  band: Band,
  tiles: Tiles,
  before: [u8],
  woven: [u8],
  fewer: Blocks,
  blocks: Blocks,
) {
  require cutout.has_band(slider, band, tiles, woven)
  require fewer.follow(cutout, slider, before + woven, band.is_mirrored)
  require blocks.extend(fewer, cutout.wiring, cutout.window, band, before.size - tiles.first_byte)

  claim blocks.follow(cutout, slider, before + woven, band.is_mirrored)

  bits = before + woven
  prove every i, move in blocks.moves {
    every bit in 0..8 * block_size {
      if block_has(blocks.masks[i], bit) {
        cutout.has(8 * move.to + bit) and every offset in 0..cutout.last_offset + 1 {
          source = move.source(slider, if band.is_mirrored { offset } else { -offset }, bit)
          source < 8 * bits.size and is_set(bits, source) == cutout.sets(offset, 8 * move.to + bit)
        }
      }
    }
  } by {
    if i >= fewer.moves.size {
      a_lamp_finds_its_dot(cutout, slider, band, tiles, before, woven, move, bit)
    }
  }
}

proof fn each_lamp_has_one_band(cutout: Cutout, bands: [Band]) {
  spec wiring = cutout.wiring
  spec window = cutout.window

  require wiring.holds(window), every band in bands { band.is_of(wiring, window) }
  require every y in window.top..window.bottom() {
    bands.count(band => band.has_row(wiring, y)) == 1
  }

  claim every slot in 0..wiring.slots() { cutout.owners(bands, slot) == Int(cutout.has(slot)) } by {
    y = wiring.lamp_in(slot).1
    prove every band in bands {
      band.has_slot(wiring, window, slot) == (cutout.has(slot) and band.has_row(wiring, y))
    } by {
      a_bands_slots_are_the_signs(cutout, band, slot)
    }

    if cutout.has(slot) {
      count_same(
        bands,
        band => band.has_slot(wiring, window, slot),
        band => band.has_row(wiring, y),
      )
    }
  }
}

proof fn a_bands_slots_are_the_signs(cutout: Cutout, band: Band, slot: Int) {
  spec wiring = cutout.wiring
  spec lamp = wiring.lamp_in(slot)

  require wiring.holds(cutout.window), band.is_of(wiring, cutout.window)

  claim band.has_slot(wiring, cutout.window, slot)
    == (cutout.has(slot) and band.has_row(wiring, lamp.1))

  if band.has_slot(wiring, cutout.window, slot) {
    (x, y) = band.lamp_in(wiring, slot)
    a_turn_tells_the_row(wiring, band, slot, Size(y))
  }

  if band.has_row(wiring, lamp.1) { a_band_has_its_lamps(wiring, band, lamp.0, Size(lamp.1)) }
}

// Whether the first blocks' lamps have their dots, and the other slots are as they were.
spec fn Blocks.are_drawn(
  self,
  count: Int,
  cutout: Cutout,
  offset: Int,
  before: [u8],
  after: [u8],
) -> Bool {
  every slot in 0..cutout.wiring.slots() {
    is_set(after, slot)
      == if @first_owners(count, slot) > 0 {
        cutout.sets(offset, slot)
      } else {
        is_set(before, slot)
      }
  }
}

// Whether their lit lamps have been added to the counts, which are far from wrapping round.
spec fn Blocks.are_counted(
  self,
  count: Int,
  cutout: Cutout,
  offset: Int,
  before: Block,
  after: Block,
) -> Bool {
  total(after) == total(before) + @lit_lamps(count, cutout, offset)
    and every k in 0..block_words { after[k] <= before[k] + 64 * count }
}

spec fn Blocks.lit_lamps(self, count: Int, cutout: Cutout, offset: Int) -> Int {
  opaque

  claim if count == 0 { result == 0 }

  cutout.window.lamps().sum(lamp => @lit_owners(count, cutout, offset, lamp))
}

spec fn Blocks.lit_owners(self, count: Int, cutout: Cutout, offset: Int, lamp: (Int, Int)) -> Int {
  (x, y) = lamp
  if cutout.lights(offset, x, y) { @first_owners(count, cutout.wiring.slot(x, y)) } else { 0 }
}

spec fn total(counts: Block) -> Int { counts.sum() }

spec fn is_merged(block: Block, mask: Block, before: [u8], after: [u8]) -> Bool {
  every bit in 0..8 * block_size {
    is_set(after, bit)
      == if block_has(mask, bit) { block_has(block, bit) } else { is_set(before, bit) }
  }
}

spec fn is_lit(block: Block, mask: Block, bit: Int) -> Bool {
  block_has(block, bit) and block_has(mask, bit)
}

spec fn lit_bits(block: Block, mask: Block, count: Int) -> Int {
  opaque

  range_list(0, count).count(bit => is_lit(block, mask, bit))
}

proof fn words_are_merged(block: Block, mask: Block, before: Block, after: Block) {
  require every k in 0..block_words { after[k] == (before[k] & ~mask[k]) | (block[k] & mask[k]) }

  claim every bit in 0..8 * block_size {
    block_has(after, bit)
      == if block_has(mask, bit) { block_has(block, bit) } else { block_has(before, bit) }
  } by {
    k = bit / 64
    bits_combine(before[k] & ~mask[k], block[k] & mask[k], bit % 64)
    bits_combine(before[k], mask[k], bit % 64)
    bits_combine(block[k], mask[k], bit % 64)
  }
}

proof fn ones_are_lit_bits(block: Block, mask: Block) {
  claim lit_bits(block, mask, 0) == 0
  claim every k in 0..block_words {
    lit_bits(block, mask, 64 * k + 64)
      == lit_bits(block, mask, 64 * k) + (block[k] & mask[k]).count_ones()
  } by {
    count_of_ones(block[k] & mask[k])
    lit_bits_of_a_word(block, mask, k, 64)
  }
}

proof fn lit_bits_of_a_word(block: Block, mask: Block, k: Int, count: Int) {
  require 0 <= k < block_words, 0 <= count <= 64
  decreases count

  claim lit_bits(block, mask, 64 * k + count)
    == lit_bits(block, mask, 64 * k)
      + range_list(0, count).count(bit => word_has(block[k] & mask[k], bit))

  if count > 0 {
    lit_bits_of_a_word(block, mask, k, count - 1)
    bits_combine(block[k], mask[k], count - 1)
    prove is_lit(block, mask, 64 * k + count - 1) == word_has(block[k] & mask[k], count - 1)
  }
}

// Each bit of a block's mask is one of the window's lamps, so counting bits is counting lamps.
proof fn lit_bits_are_lamps(cutout: Cutout, block: Block, mask: Block, to: Int, count: Int) {
  require cutout.wiring.holds(cutout.window), count >= 0
  require every bit in 0..8 * block_size {
    if block_has(mask, bit) { cutout.has(8 * to + bit) }
  }

  decreases count

  claim lit_bits(block, mask, count)
    == cutout.window.lamps().sum(lamp => cutout.share(block, mask, to, count, lamp))

  if count == 0 { return }
  lit_bits_are_lamps(cutout, block, mask, to, count - 1)
  (lamps, newest) = (cutout.window.lamps(), cutout.wiring.lamp_in(8 * to + count - 1))
  prove lit_bits(block, mask, count)
    == lit_bits(block, mask, count - 1) + Int(is_lit(block, mask, count - 1))
  prove every lamp in lamps {
    cutout.share(block, mask, to, count, lamp)
      == cutout.share(block, mask, to, count - 1, lamp)
        + Int(lamp == newest and is_lit(block, mask, count - 1))
  }

  is_listed(cutout.window, cutout.window.height, newest.0, newest.1)
}

// 1 if one of a block's first `count` bits lights this lamp.
spec fn Cutout.share(
  self,
  block: Block,
  mask: Block,
  to: Int,
  count: Int,
  lamp: (Int, Int),
) -> Int {
  bit = @wiring.slot(lamp.0, lamp.1) - 8 * to
  Int(bit < count and is_lit(block, mask, bit))
}

proof fn one_more_block(
  stencil: Stencil,
  blocks: Blocks,
  i: Size,
  offset: Size,
  is_rightward: Bool,
  block: Block,
  first: [u8],
  before: [u8],
  after: [u8],
) {
  spec cutout = stencil.cutout
  spec slider = stencil.slider
  spec bits = stencil.bits

  require blocks.follow(cutout, slider, bits, is_rightward),
    i < blocks.moves.size,
    offset <= cutout.last_offset

  spec steps = slider.steps(if is_rightward { offset } else { -offset })
  spec at = blocks.moves[i].from + steps.0
  spec to = blocks.moves[i].to
  spec mask = blocks.masks[i]

  require 0 <= at,
    at + slider.stride + block_size <= bits.size,
    to + block_size <= before.size,
    after.size == before.size
  require every bit in 0..8 * block_size {
    block_has(block, bit)
      == is_set(bits[at..at + slider.stride + block_size], slider.shifted_bit(bit, steps.1))
  }

  require is_merged(block, mask, before[to..to + block_size], after[to..to + block_size])
  require every other in 0..after.size {
    to <= other < to + block_size or after[other] == before[other]
  }

  require blocks.are_drawn(i, cutout, offset, first, before)

  claim blocks.are_drawn(i + 1, cutout, offset, first, after)
  claim blocks.lit_lamps(i + 1, cutout, offset)
    == blocks.lit_lamps(i, cutout, offset) + lit_bits(block, mask, 8 * block_size)

  prove every bit in 0..8 * block_size {
    if block_has(mask, bit) {
      cutout.has(8 * to + bit) and block_has(block, bit) == cutout.sets(offset, 8 * to + bit)
    }
  } by {
    source = slider.shifted_bit(bit, steps.1)
    a_shift_stays_near(slider, bit, if is_rightward { offset } else { -offset })
    prove is_set(bits[at..at + slider.stride + block_size], source) == is_set(bits, 8 * at + source)
  }

  prove every slot in 0..cutout.wiring.slots() {
    blocks.first_owners(i + 1, slot)
      == blocks.first_owners(i, slot) + Int(block_has(mask, slot - 8 * to))
  }

  prove every slot in 0..cutout.wiring.slots() {
    is_set(after, slot)
      == if block_has(mask, slot - 8 * to) {
        cutout.sets(offset, slot)
      } else {
        is_set(before, slot)
      }
  }

  lit_bits_are_lamps(cutout, block, mask, to, 8 * block_size)
  prove every lamp in cutout.window.lamps() {
    blocks.lit_owners(i + 1, cutout, offset, lamp)
      == blocks.lit_owners(i, cutout, offset, lamp)
        + cutout.share(block, mask, to, 8 * block_size, lamp)
  }
}

proof fn each_lamp_is_counted_once(stencil: Stencil, offset: Size) {
  spec cutout = stencil.cutout
  spec rightward = stencil.rightward
  spec leftward = stencil.leftward

  claim rightward.lit_lamps(rightward.moves.size, cutout, offset)
      + leftward.lit_lamps(leftward.moves.size, cutout, offset)
    == cutout.window.lamps().sum(((x, y)) => Int(cutout.lights(offset, x, y)))

  prove every lamp in cutout.window.lamps() {
    rightward.lit_owners(rightward.moves.size, cutout, offset, lamp)
        + leftward.lit_owners(leftward.moves.size, cutout, offset, lamp)
      == Int(cutout.lights(offset, lamp.0, lamp.1))
  }
}
