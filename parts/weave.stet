// Puts rows of dots into wire order as bits, a tile at a time.
//
// Where the runs divide a tile's width, the wire goes through every tile in the same way. So one
// small table says which dot each of a tile's bits comes from.

import masks
import ./band { tile_width }
import ./bits { bits_combine, is_set, is_stored, loaded_bit, stored_bit, word_has }
import ./slider { Rows, Slider }
import ./wiring { Wiring, from_the_end }
import ./zigzag {
  Zigzag, divides_into, every_position_has_a_lamp, position_tells_the_lamp, the_wire_repeats,
  tiles_are_whole_zigzags, whole_zigzags,
}

part proofs/weave

pub type Weave {
  // How many rows a band has, and so how many words a tile has.
  rows: Rows,

  // For each bit of a tile, the column of its lamp, counting from the input.
  columns: List<u8>,

  // For each turn of the zigzag and each word of a tile, the bits that are in that turn's row.
  row_bits: List<u64>,

  pub readonly slider: Slider,
}
  claim @rows == @slider.zigzag.rows and is_tabled(@slider.zigzag, @columns, @row_bits, @rows, 0)

pub spec fn Weave.suits(self, wiring: Wiring) -> Bool {
  @slider.zigzag == wiring.zigzag() and wiring.band_lamps() % 8 == 0
}

// Returns none unless the wiring is as regular as real panels are.
pub fn Weave.of(wiring: Wiring) -> Weave? {
  claim if result is some(weave) { weave.suits(wiring) }

  run = wiring.run
  rows = try Rows.of(wiring.rows_per_group())
  if tile_width % run != 0 { return none }

  // Bands have to be whole bytes, and so do zigzags if there's anything to shift inside a run.
  if rows * (if run == 1 { wiring.width() } else { run }) % 8 != 0 { return none }

  // Runs that turn back have to go on alternating from one zigzag into the next.
  turns_back = wiring.runs is :back_and_forth and run > 1 and rows > 1
  if turns_back and rows % 2 == 1 { return none }

  tile = Wiring {
    panel_width: tile_width,
    panel_height: rows,
    row_groups: 1,
    run,
    runs: wiring.runs,
  }

  var columns = List.filled(rows * 64, u8(0)), row_bits = List.filled(rows * rows, u64(0))
  for turn in 0..rows {
    for column in 0..tile_width {
      invariant is_tabled(wiring.zigzag(), columns, row_bits, turn, column)

      slot = tile.slot_of(column, turn)
      proof a_tiles_slot(tile, turn, column)
      proof one_more_lamp(wiring.zigzag(), columns, row_bits, turn, column, slot)
      columns[slot] = u8(column)
      row_bits[turn * rows + slot / 64] |= u64(1) << (slot % 64)
    }
  }

  Weave { rows, columns, row_bits, slider: Slider(run, rows, wiring.runs is :back_and_forth) }
}

// Transposes a row of dots into a band's tiles, by setting a bit for each dot that isn't 0.
pub simd fn Weave.add_row(self, turn: Size, is_mirrored: Bool, dots: [u8], edit tiles: [u8]) {
  require turn < @rows, dots.size % tile_width == 0, tiles.size == dots.size / 8 * @rows

  spec thread = Thread { zigzag: @slider.zigzag, turn, is_mirrored, dots }

  claim every bit in 0..8 * tiles.size {
    is_set(tiles, bit) == (is_set(old tiles, bit) or thread.lights(from_the_end(tiles.size, bit)))
  }

  count = dots.size / tile_width
  flip: u8 = if is_mirrored { tile_width - 1 } else { 0 }
  for word in 0..@rows {
    invariant thread.is_woven(old tiles, tiles, word, 0)

    own_bits = @row_bits[turn * @rows + word]
    proof if own_bits == 0 { a_word_is_skipped(self, thread, old tiles, tiles, word) }
    if own_bits == 0 { continue }
    columns = @columns[64 * word..64 * word + 64]
    var sources = [u8(0); 64]
    for k in 0..64 { sources[k] = columns[k] ^ flip }

    for tile in 0..count {
      invariant thread.is_woven(old tiles, tiles, word, tile)

      spec before = tiles
      var row = [u8(0); tile_width], picked = [u8(0); 64]
      for k in 0..tile_width { row[k] = dots[tile * tile_width + k] }
      for k in 0..64 { picked[k] = row[sources[k] & 63] }
      lit = masks.bitmask_x64(k => picked[k] != 0) & own_bits
      at = 8 * ((if is_mirrored { tile } else { count - 1 - tile }) * @rows + word)
      tiles.store_le64(at, tiles.load_le64(at) | lit)
      proof one_more_word(self, thread, old tiles, before, tiles, word, tile, lit)
    }

    proof every_tile_is_done(thread, old tiles, tiles, word)
  }
}

// A row of dots, and how the wire goes through it.
pub spec data Thread { zigzag: Zigzag, turn: Int, is_mirrored: Bool, dots: List<u8> }

// Whether the lamp at a position on the wire is in this row, and has a dot that's lit.
pub spec fn Thread.lights(self, position: Int) -> Bool {
  opaque

  along = @zigzag.along_at(position)
  @zigzag.turn_at(position) == @turn
    and (@dots.get(if @is_mirrored { @dots.size - 1 - along } else { along }) else 0) != 0
}
