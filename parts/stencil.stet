// Draws dots that are either lit or dark through a window on the sign, straight into a bit plane.
//
// A stencil holds its dots in wire order too, as if each band went on past the sign's edge for as
// far as the text does. Scrolling then only moves where the loads begin, and shifts what they get.

import ./band { Band, Tiles, bands_of, tile_width }
import ./rect { Rect }
import ./slider { Block, Slider, block_size, block_words }
import ./weave { Weave }
import ./wiring { Wiring }

// At offset 0, the block at `from` in the stencil goes to the block at `to` in the plane.
data Move { from: Size, to: Size }

// The blocks that have some of the window's lamps, each with a mask of those lamps.
data Blocks { moves: List<Move> = [], masks: List<Block> = [] }

pub type Stencil {
  // Band by band, between two margins.
  bits: List<u8>,
  last_offset: Size,
  slider: Slider,

  // The blocks whose columns are sent from left to right, and those that are sent the other way.
  rightward: Blocks = Blocks {},
  leftward: Blocks = Blocks {},
}

// How many bytes a plane needs, to be drawn in whole blocks.
pub fn padded_plane_size(wiring: Wiring) -> Size {
  (wiring.row_groups * wiring.flash_size()).round_up(block_size)
}

// Makes a stencil that's as tall as its window, and `last_offset` columns wider. `fill_row` is
// given a row's number, and writes all of its dots, with 0 for a dark one.
pub fn Stencil.new(
  wiring: Wiring,
  weave: Weave,
  window: Rect,
  last_offset: Size,
  fill_row: fn(Size, edit [u8]),
) -> Stencil {
  require window.right() <= wiring.width(), window.bottom() <= wiring.height()
  proved require weave.suits(wiring)

  width = window.width + last_offset
  bands = bands_of(wiring, window)

  // A block can begin before its first lamp or end after its last, and loads a stride beyond that.
  margin = block_size + weave.slider.stride
  size = bands.sum(band => band.tiles(wiring, window.left, width).size)
  var stencil = Stencil {
    bits: List.filled(margin + size + margin, u8(0)),
    last_offset,
    slider: weave.slider,
  }

  var dots = List.filled(tile_width + width + tile_width, u8(0)), start = margin
  for band in bands {
    tiles = band.tiles(wiring, window.left, width)
    for y in band.top..band.bottom by wiring.row_groups {
      fill_row(y - window.top, edit dots[tile_width..][..width])
      row = dots[tile_width - tiles.indent..][..tiles.width]
      weave.add_row(
        wiring.course_of(y).turn,
        band.is_mirrored,
        row,
        edit stencil.bits[start..][..tiles.size],
      )
    }

    edit blocks = if band.is_mirrored { stencil.rightward } else { stencil.leftward }
    blocks.add_band(wiring, weave, window, band, start - tiles.first_byte)
    start += tiles.size
  }

  stencil
}

// Adds the blocks for the window's part of a band, whose bytes are `lead` further on in the stencil
// than in the plane.
fn Blocks.add_band(edit self, wiring: Wiring, weave: Weave, window: Rect, band: Band, lead: Int) {
  tiles = band.tiles(wiring, window.left, window.width)
  var lamps = List.filled(tiles.width, u8(0))
  lamps[tiles.indent..][..window.width].fill(1)

  padding = tiles.first_byte.floor_mod(block_size)
  var bytes = List.filled((padding + tiles.size).round_up(block_size), u8(0))
  for y in band.top..band.bottom by wiring.row_groups {
    weave.add_row(
      wiring.course_of(y).turn,
      band.is_mirrored,
      lamps,
      edit bytes[padding..][..tiles.size],
    )
  }

  for at in 0..bytes.size by block_size {
    var mask = [u64(0); block_words]
    for k in 0..block_words { mask[k] = bytes.load_le64(at + 8 * k) }
    if mask.all(word => word == 0) { continue }
    to = tiles.first_byte - padding + at
    @moves.push(Move { from: to + lead, to })
    @masks.push(mask)
  }
}

// Fills the window with the stencil's columns from `offset` on, and leaves every other lamp alone.
// Returns how many of the window's lamps are lit.
pub simd fn Stencil.draw(self, offset: Size, edit plane: [u8]) -> Int {
  require offset <= @last_offset

  var counts = [u64(0); block_words]
  @rightward.draw(@slider, @bits, offset, edit plane, edit counts)
  @leftward.draw(@slider, @bits, -offset, edit plane, edit counts)
  var lit = u64(0)
  for k in 0..block_words { lit +%= counts[k] }
  Int(lit)
}

inline fn Blocks.draw(
  self,
  slider: Slider,
  bits: [u8],
  columns: Int,
  edit plane: [u8],
  edit counts: Block,
) {
  require @moves.size == @masks.size

  if @moves.is_empty() { return }
  slide = slider.slide(columns)
  for i, Move { from, to } in @moves {
    at = from + slide.skip
    block = slider.shifted(slide, bits[at..at + slider.stride + block_size])
    edit bytes = plane[to..to + block_size]
    var words = [u64(0); block_words]
    for k in 0..block_words { words[k] = bytes.load_le64(8 * k) }
    for k in 0..block_words {
      lit = block[k] & @masks[i][k]
      words[k] = (words[k] & ~@masks[i][k]) | lit
      counts[k] +%= u64(lit.count_ones())
    }

    for k in 0..block_words { bytes.store_le64(8 * k, words[k]) }
  }
}
