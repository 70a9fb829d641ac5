// Puts rows of dots into wire order as bits, a tile at a time, and slides them along once they are.
//
// Where the runs divide a tile's width, the wire goes through every tile in the same way. So one
// small table says which dot each of a tile's bits comes from.

import masks
import ./band { tile_width }
import ./wiring { Wiring }

// With more rows than this in a band, a text of one row would take over a byte for each dot.
const max_rows = 8

// A block of 512 lamps fills one vector of AVX-512, or two of AVX2.
pub const block_words = 8
pub const block_size = 8 * block_words
pub type Block = [u64; block_words]

pub type Weave {
  // How many rows a band has, and so how many words a tile has.
  rows: Int where 1 <= it <= max_rows,

  // For each bit of a tile, the column of its lamp, counting from the input.
  columns: List<u8>,

  // For each turn of the zigzag and each word of a tile, the bits that are in that turn's row.
  row_bits: List<u64>,

  // Sliding shifts the bits inside fields of `1 << field_log` bits, and fills each from the field
  // that's `stride` bytes later. A field is a run, which is filled from the next zigzag. But runs
  // of one lamp have nothing to shift, so there the whole band moves, with each byte as a field.
  field_log: Int where 1 <= it <= 6,
  pub readonly stride: Int where 1 <= it <= block_size,
  bits_per_column: Int where 1 <= it <= max_rows,

  // The lowest bit of each field in a word.
  field_ends: u64,

  // The bits of a block that are in runs which turn back.
  backward: Block,
}

// Returns none unless the wiring is as regular as real panels are.
pub fn Weave.of(wiring: Wiring) -> Weave? {
  (run, rows) = (wiring.run, wiring.rows_per_group())
  if tile_width % run != 0 or rows > max_rows { return none }

  // Bands have to be whole bytes, and so do zigzags if there's anything to shift inside a run.
  if rows * (if run == 1 { wiring.width() } else { run }) % 8 != 0 { return none }

  // Runs that turn back have to go on alternating from one zigzag into the next.
  turns_back = wiring.runs is :back_and_forth and run > 1 and rows > 1
  if turns_back and rows % 2 == 1 { return none }

  tile = Wiring {
    panel_width: tile_width,
    panel_height: rows,
    row_groups: 1,
    run,
    runs: wiring.runs,
  }

  var columns = List.filled(rows * 64, u8(0)), row_bits = List.filled(rows * rows, u64(0))
  for turn in 0..rows {
    for column in 0..tile_width {
      slot = tile.slot_of(column, turn)
      columns[slot] = u8(column)
      row_bits[turn * rows + slot / 64] |= u64(1) << (slot % 64)
    }
  }

  var backward = [u64(0); block_words]
  if turns_back {
    for turn in 1..rows by 2 {
      for k in 0..block_words { backward[k] |= row_bits[turn * rows + k % rows].swap_bytes() }
    }
  }

  (field, stride, bits_per_column) = if run == 1 { (8, 1, rows) } else { (run, run * rows / 8, 1) }
  field_ends = u64.max_value() / (u64.max_value() >> (64 - field))
  field_log = u64(field).trailing_zeros()
  Weave { rows, columns, row_bits, field_log, stride, bits_per_column, field_ends, backward }
}

// Transposes a row of dots into a band's tiles, by setting a bit for each dot that isn't 0.
pub simd fn Weave.add_row(self, turn: Size, is_mirrored: Bool, dots: [u8], edit tiles: [u8]) {
  require turn < @rows, dots.size % tile_width == 0, tiles.size == dots.size / 8 * @rows

  count = dots.size / tile_width
  flip: u8 = if is_mirrored { tile_width - 1 } else { 0 }
  for word in 0..@rows {
    own_bits = @row_bits[turn * @rows + word]
    if own_bits == 0 { continue }
    columns = @columns[64 * word..64 * word + 64]
    var sources = [u8(0); 64]
    for k in 0..64 { sources[k] = columns[k] ^ flip }

    for tile in 0..count {
      var row = [u8(0); tile_width], picked = [u8(0); 64]
      for k in 0..tile_width { row[k] = dots[tile * tile_width + k] }
      for k in 0..64 { picked[k] = row[sources[k] & 63] }
      lit = masks.bitmask_x64(k => picked[k] != 0) & own_bits
      at = 8 * ((if is_mirrored { tile } else { count - 1 - tile }) * @rows + word)
      tiles.store_le64(at, tiles.load_le64(at) | lit)
    }
  }
}

// How to read a band as if it began some columns later.
pub type Slide {
  // The bytes to skip for the whole fields.
  pub readonly skip: Int,

  // The bits to shift by inside each field, and the rest of the field's width.
  shift: Int where 0 <= it < 64,
  rest: Int where 0 <= it < 64,

  // The bits that come from the next field, in a run that leads on and in one that turns back.
  low: u64,
  high: u64,
}

// Here the columns count in the order in which they're sent, and can be negative.
pub inline fn Weave.slide(self, columns: Int) -> Slide {
  distance = columns * @bits_per_column
  in_field = (1 << @field_log) - 1
  (shift, rest) = (distance & in_field, -distance & in_field)
  low = (@field_ends <<% shift) -% @field_ends
  Slide { skip: (distance >> @field_log) * @stride, shift, rest, low, high: low <<% rest }
}

// The block at the start of `bytes`, shifted inside its fields. Its words are little-endian.
pub inline fn Weave.shifted(self, slide: Slide, bytes: [u8]) -> Block {
  require bytes.size == @stride + block_size

  var near = [u64(0); block_words], far = [u64(0); block_words], block = [u64(0); block_words]
  for k in 0..block_words { near[k] = bytes.load_be64(8 * k) }
  for k in 0..block_words { far[k] = bytes.load_be64(@stride + 8 * k) }
  for k in 0..block_words {
    onward = ((near[k] <<% slide.shift) & ~slide.low) | ((far[k] >> slide.rest) & slide.low)
    back = ((near[k] >> slide.shift) & ~slide.high) | ((far[k] <<% slide.rest) & slide.high)
    block[k] = ((onward & ~@backward[k]) | (back & @backward[k])).swap_bytes()
  }

  block
}
