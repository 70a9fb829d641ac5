// Draws dots that are either lit or dark through a window on the sign, straight into a bit plane.
//
// A stencil holds its dots in wire order too, as if each band went on past the sign's edge for as
// far as the text does. Scrolling then only moves where the loads begin, and shifts what they get.

import ./band {
  Band, Tiles, a_band_has_its_lamps, a_turn_tells_the_row, bands_of, rows_share_a_course,
  tile_width, tiles_stand_alone,
}
import ./bitmap { Bitmap }
import ./bits { bits_combine, count_of_ones, is_set, loaded_bit, word_has }
import ./pattern { Pattern, Sheet }
import ./rect { Rect, is_listed }
import ./slider {
  Block, Slider, a_shift_stays_near, a_slide_follows_the_row, block_has, block_size, block_words,
}
import ./weave { Thread, Weave }
import ./wiring { Wiring, a_lamp_has_its_own_slot, from_the_end }

part proofs/stencil

// At offset 0, the block at `from` in the stencil goes to the block at `to` in the plane.
data Move { from: Size, to: Size }

// The blocks that have some of the window's lamps, each with a mask of those lamps.
data Blocks { moves: List<Move> = [], masks: List<Block> = [] }

pub type Stencil {
  // Band by band, between two margins.
  bits: List<u8>,
  pub readonly last_offset: Size,
  slider: Slider,

  // The blocks whose columns are sent from left to right, and those that are sent the other way.
  rightward: Blocks,
  leftward: Blocks,
  pub readonly cutout: ProofOnly<Cutout>,
}
  claim @cutout.last_offset == @last_offset and @cutout.wiring.holds(@cutout.window)

  // Each of the window's lamps is in just one block, which takes it to its own dot at any offset.
  claim every slot in 0..@cutout.wiring.slots() {
    @rightward.owners(slot) + @leftward.owners(slot) == Int(@cutout.has(slot))
  }
  claim @rightward.follow(@cutout, @slider, @bits, true)
    and @leftward.follow(@cutout, @slider, @bits, false)

// What a stencil was made from.
pub spec data Cutout { wiring: Wiring, window: Rect, last_offset: Size, text: Bitmap, lap: Size }

// Whether one of the window's lamps should be lit.
pub spec fn Cutout.lights(self, offset: Int, x: Int, y: Int) -> Bool {
  opaque

  @text.looped_shade(@lap, x - @window.left + offset, y - @window.top) != 0
}

// How many bytes a plane needs, to be drawn in whole blocks.
pub fn padded_plane_size(wiring: Wiring) -> Size {
  (wiring.row_groups * wiring.flash_size()).round_up(block_size)
}

// Makes a stencil that's as tall as its window, and `last_offset` columns wider. Its text begins
// again after `lap` columns.
pub fn Stencil.new(
  wiring: Wiring,
  weave: Weave,
  window: Rect,
  last_offset: Size,
  text: Bitmap,
  lap: Size,
) -> Stencil {
  require window.right() <= wiring.width(), window.bottom() <= wiring.height()
  proved require weave.suits(wiring)

  spec cutout = Cutout { wiring, window, last_offset, text, lap }

  claim result.cutout == cutout

  width = window.width + last_offset
  bands = bands_of(wiring, window)

  // A block can begin before its first lamp or end after its last, and loads a stride beyond that.
  margin = block_size + weave.slider.stride
  size = bands.sum(band => band.tiles(wiring, window.left, width).size)
  var bits = List.filled(margin + size + margin, u8(0)), rightward = Blocks {}, leftward = Blocks {}
  var dots = List.filled(tile_width + width + tile_width, u8(0)), start = margin
  for done, band in bands {
    invariant 0 <= start <= bits.size and every at in start..bits.size { bits[at] == 0 }
    invariant every slot in 0..wiring.slots() {
      rightward.owners(slot) + leftward.owners(slot) == cutout.owners(bands[..done], slot)
    }

    // The earlier bands' blocks read only the bytes that are finished.
    invariant rightward.follow(cutout, weave.slider, bits[..start], true)
      and leftward.follow(cutout, weave.slider, bits[..start], false)

    spec before = bits[..start]
    tiles = band.tiles(wiring, window.left, width)
    edit bytes = bits[start..][..tiles.size]
    for y in band.top..band.bottom by wiring.row_groups {
      // The band's rows above this one are done.
      invariant (y >= band.bottom or band.has_row(wiring, y))
        and cutout.is_woven(band, tiles, bytes, y)

      spec earlier = bytes
      text.copy_looped_row(lap, y - window.top, edit dots[tile_width..][..width])
      row = dots[tile_width - tiles.indent..][..tiles.width]
      add_row(wiring, weave, window, band, tiles, y, row, edit bytes)
      proof one_more_row(cutout, band, tiles, y, row, earlier, bytes)
    }

    spec woven = bytes
    prove bits[..start + tiles.size] == before + woven
    proof more_bits_do_no_harm(rightward, cutout, weave.slider, before, woven, true)
    proof more_bits_do_no_harm(leftward, cutout, weave.slider, before, woven, false)
    edit blocks = if band.is_mirrored { rightward } else { leftward }
    spec fewer = blocks
    blocks.add_band(wiring, weave, window, band, start - tiles.first_byte)
    proof a_bands_blocks_follow(cutout, weave.slider, band, tiles, before, woven, fewer, blocks)
    start += tiles.size
  }

  proof each_lamp_has_one_band(cutout, bands)
  proof more_bits_do_no_harm(rightward, cutout, weave.slider, bits[..start], bits[start..], true)
  proof more_bits_do_no_harm(leftward, cutout, weave.slider, bits[..start], bits[start..], false)
  Stencil {
    bits,
    last_offset,
    slider: weave.slider,
    rightward,
    leftward,
    cutout: proof_only(cutout),
  }
}

// Sets the bits of a band's tiles for the lit dots of row y.
inline fn add_row(
  wiring: Wiring,
  weave: Weave,
  window: Rect,
  band: Band,
  tiles: Tiles,
  y: Size,
  dots: [u8],
  edit bytes: [u8],
) {
  spec left = window.left - tiles.indent

  proved require weave.suits(wiring), band.is_wired(wiring), band.has_row(wiring, y)
  proved require band.has_tiles(wiring, tiles, left),
    dots.size == tiles.width,
    bytes.size == tiles.size

  claim is_added(wiring, band, tiles, left, y, dots, old bytes, bytes)

  weave.add_row(wiring.course_of(y).turn, band.is_mirrored, dots, edit bytes)
  proof a_thread_is_a_row(wiring, band, tiles, left, y, dots)
}

// Adds the blocks for the window's part of a band, whose bytes are `lead` further on in the stencil
// than in the plane.
fn Blocks.add_band(edit self, wiring: Wiring, weave: Weave, window: Rect, band: Band, lead: Int) {
  proved require weave.suits(wiring), band.is_wired(wiring), @moves.size == @masks.size

  claim @extend(old self, wiring, window, band, lead)
  claim every slot in 0..wiring.slots() {
    @owners(slot) == (old self).owners(slot) + Int(band.has_slot(wiring, window, slot))
  }

  tiles = band.tiles(wiring, window.left, window.width)
  padding = tiles.first_byte.floor_mod(block_size)
  bytes = band_mask(wiring, weave, window, band, tiles, padding)
  for block in 0..bytes.size / block_size {
    invariant every slot in 0..wiring.slots() {
      is_done = slot < 8 * (tiles.first_byte - padding + block * block_size)
      @owners(slot)
        == (old self).owners(slot) + Int(is_done and band.has_slot(wiring, window, slot))
    }

    at = block * block_size
    mask = load_block(bytes[at..at + block_size])
    to = tiles.first_byte - padding + at
    prove every bit in 0..8 * block_size {
      block_has(mask, bit) == band.has_slot(wiring, window, 8 * to + bit)
    } by {
      prove is_set(bytes[at..at + block_size], bit) == is_set(bytes, 8 * at + bit)
    }

    prove every slot in 0..wiring.slots() {
      block_has(mask, slot - 8 * to)
        == (0 <= slot - 8 * to < 8 * block_size and band.has_slot(wiring, window, slot))
    }

    if is_blank(mask) { continue }
    @add(Move { from: to + lead, to }, mask, proof_only(wiring))
  }
}

inline fn is_blank(mask: Block) -> Bool {
  claim if result {
    every bit in 0..8 * block_size { not block_has(mask, bit) }
  }

  mask.all(word => word == 0)
}

inline fn Blocks.add(edit self, move: Move, mask: Block, wiring: ProofOnly<Wiring>) {
  proved require @moves.size == @masks.size

  claim @moves == old @moves + [move] and @masks == old @masks + [mask]
  claim every slot in 0..wiring.slots() {
    @owners(slot) == (old self).owners(slot) + Int(block_has(mask, slot - 8 * move.to))
  }

  @moves.push(move)
  @masks.push(mask)
}

// A bit for each of the window's lamps in a band, after `padding` bytes and up to a whole block.
fn band_mask(
  wiring: Wiring,
  weave: Weave,
  window: Rect,
  band: Band,
  tiles: Tiles,
  padding: Size,
) -> List<u8> {
  spec left = window.left - tiles.indent
  spec first_slot = 8 * (tiles.first_byte - padding)

  proved require weave.suits(wiring), band.is_wired(wiring), band.has_tiles(wiring, tiles, left)

  claim result.size % block_size == 0
  claim every bit in 0..8 * result.size {
    is_set(result, bit) == band.has_slot(wiring, window, first_slot + bit)
  }

  claim every slot in 0..wiring.slots() {
    if band.has_slot(wiring, window, slot) { 0 <= slot - first_slot < 8 * result.size }
  }

  var lamps = List.filled(tiles.width, u8(0))
  lamps[tiles.indent..][..window.width].fill(1)

  var bytes = List.filled((padding + tiles.size).round_up(block_size), u8(0))
  edit middle = bytes[padding..][..tiles.size]
  for y in band.top..band.bottom by wiring.row_groups {
    invariant (y >= band.bottom or band.has_row(wiring, y))
      and is_masked(wiring, window, band, tiles, middle, y)

    proof rows_share_a_course(wiring, band, y)
    add_row(wiring, weave, window, band, tiles, y, lamps, edit middle)
  }

  spec mask = middle
  proof padding_has_no_lamps(wiring, window, band, tiles, padding, mask, bytes)
  bytes
}

inline fn load_block(bytes: [u8]) -> Block {
  require bytes.size == block_size

  claim every bit in 0..8 * block_size { block_has(result, bit) == is_set(bytes, bit) }

  var words = [u64(0); block_words]
  for k in 0..block_words { words[k] = bytes.load_le64(8 * k) }
  proof words_have_the_bits(words, bytes)
  words
}

// Fills the window with the stencil's columns from `offset` on, and leaves every other lamp alone.
// Returns how many of the window's lamps are lit.
pub simd fn Stencil.draw(self, offset: Size, edit plane: [u8]) -> Int {
  require offset <= @last_offset

  spec wiring = @cutout.wiring
  spec window = @cutout.window

  claim every x in 0..wiring.width() {
    every y in 0..wiring.height() {
      slot = wiring.slot(x, y)
      is_set(plane, slot)
        == if window.has(x, y) { @cutout.lights(offset, x, y) } else { is_set(old plane, slot) }
    }
  }

  claim result == window.lamps().sum(((x, y)) => Int(@cutout.lights(offset, x, y)))

  var counts = [u64(0); block_words]
  @draw_blocks(@rightward, offset, true, edit plane, edit counts)
  @draw_blocks(@leftward, offset, false, edit plane, edit counts)
  proof each_lamp_is_counted_once(self, offset)
  var lit = u64(0)
  for k in 0..block_words { lit +%= counts[k] }
  Int(lit)
}

pub Stencil is Pattern {
  spec fn sheet(self) -> Sheet { Sheet { wiring: @cutout.wiring, is_packed: true } }
  spec fn window(self) -> Rect { @cutout.window }
  spec fn value(self, offset: Int, x: Int, y: Int) -> Int { Int(@cutout.lights(offset, x, y)) }
  fn fill(self, offset: Size, edit canvas: [u8]) -> Int { @draw(offset, edit canvas) }
}

inline fn Stencil.draw_blocks(
  self,
  blocks: Blocks,
  offset: Size,
  is_rightward: Bool,
  edit plane: [u8],
  edit counts: Block,
) {
  require blocks.moves.size == blocks.masks.size
  proved require blocks.follow(@cutout, @slider, @bits, is_rightward), offset <= @last_offset
  proved require every k in 0..block_words { counts[k] <= 1 << 56 }

  claim blocks.are_drawn(blocks.moves.size, @cutout, offset, old plane, plane)
  claim blocks.are_counted(blocks.moves.size, @cutout, offset, old counts, counts)

  if blocks.moves.is_empty() { return }
  slide = @slider.slide(if is_rightward { offset } else { -offset })
  for i, Move { from, to } in blocks.moves {
    invariant blocks.are_drawn(i, @cutout, offset, old plane, plane)
    invariant blocks.are_counted(i, @cutout, offset, old counts, counts)

    spec before = plane
    at = from + slide.skip
    block = @slider.shifted(slide, @bits[at..at + @slider.stride + block_size])
    store_block(block, blocks.masks[i], edit plane[to..to + block_size], edit counts)
    proof one_more_block(self, blocks, i, offset, is_rightward, block, old plane, before, plane)
  }
}

// Stores the bits of a block that are in a mask, and adds how many of them are set to `counts`.
inline fn store_block(block: Block, mask: Block, edit bytes: [u8], edit counts: Block) {
  require bytes.size == block_size
  proved require every k in 0..block_words { counts[k] <= 1 << 57 }

  claim is_merged(block, mask, old bytes, bytes)
  claim total(counts) == total(old counts) + lit_bits(block, mask, 8 * block_size)
  claim every k in 0..block_words { counts[k] <= (old counts)[k] + 64 }

  var words = load_block(bytes)
  spec loaded = words
  for k in 0..block_words {
    lit = block[k] & mask[k]
    words[k] = (words[k] & ~mask[k]) | lit
    counts[k] +%= u64(lit.count_ones())
  }

  for k in 0..block_words { bytes.store_le64(8 * k, words[k]) }
  proof words_have_the_bits(words, bytes)
  proof words_are_merged(block, mask, loaded, words)
  proof ones_are_lit_bits(block, mask)
}
