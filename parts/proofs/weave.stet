part of weave

// Whether the tables have just the lamps that come before this turn and column.
spec fn is_tabled(zigzag: Zigzag, columns: [u8], row_bits: [u64], turn: Int, column: Int) -> Bool {
  rows = zigzag.rows
  columns.size == 64 * rows and row_bits.size == rows * rows and every slot in 0..64 * rows {
    has_entry(zigzag, columns, row_bits, slot, 64 * turn + column)
  }
}

spec fn has_entry(zigzag: Zigzag, columns: [u8], row_bits: [u64], slot: Int, lamps: Int) -> Bool {
  opaque

  position = from_the_end(8 * zigzag.rows, slot)
  (turn, along) = (zigzag.turn_at(position), zigzag.along_at(position))
  is_done = 64 * turn + along.floor_mod(64) < lamps
  (not is_done or (columns.get(slot) is some(column) and column == along))
    and every row in 0..zigzag.rows {
      word_has(row_bits.get(row * zigzag.rows + slot / 64) else 0, slot % 64)
        == (is_done and row == turn)
    }
}

proof fn a_tiles_slot(tile: Wiring, turn: Int, column: Int) {
  require tile.panel_width == 64,
    tile.row_groups == 1,
    tile.panels_across == 1,
    tile.panels_down == 1
  require tile.first_row is :top, tile.input is :left, 0 <= turn < tile.panel_height

  claim tile.slot(column, turn)
    == from_the_end(8 * tile.panel_height, tile.zigzag().position(turn, column))

  prove tile.flash_bytes() == 8 * tile.panel_height
  prove tile.position(column, turn) == tile.zigzag().position(turn, column)
}

proof fn one_more_lamp(
  zigzag: Zigzag,
  columns: [u8],
  row_bits: [u64],
  turn: Int,
  column: Int,
  slot: Int,
) {
  require zigzag.is_regular(), 0 <= turn < zigzag.rows, 0 <= column < 64
  require slot == from_the_end(8 * zigzag.rows, zigzag.position(turn, column))
  require is_tabled(zigzag, columns, row_bits, turn, column)

  spec at = turn * zigzag.rows + slot / 64

  claim 0 <= slot < columns.size
    and 0 <= at < row_bits.size
    and is_tabled(
      zigzag,
      columns.with_item_at(slot, u8(column)),
      row_bits.with_item_at(at, row_bits[at] | (u64(1) <<% (slot % 64))),
      turn,
      column + 1,
    )

  whole_zigzags(zigzag, turn, column, 64)
  position_tells_the_lamp(zigzag, turn, column)
  prove 0 <= slot < columns.size and 0 <= at < row_bits.size
  word = row_bits[at] | (u64(1) <<% (slot % 64))
  prove every other in 0..64 * zigzag.rows {
    has_entry(
      zigzag,
      columns.with_item_at(slot, u8(column)),
      row_bits.with_item_at(at, word),
      other,
      64 * turn + column + 1,
    )
  } by {
    position = from_the_end(8 * zigzag.rows, other)
    every_position_has_a_lamp(zigzag, position)
    the_wire_repeats(zigzag, position, 64)
    prove has_entry(zigzag, columns, row_bits, other, 64 * turn + column)
    one_more_bit(row_bits[at], slot % 64, other % 64)
    prove every row in 0..zigzag.rows {
      (row * zigzag.rows + other / 64 == at) == (row == turn and other / 64 == slot / 64)
    }
  }
}

proof fn one_more_bit(word: u64, bit: Int, other: Int) {
  require 0 <= bit < 64, 0 <= other < 64

  claim word_has(word | (u64(1) <<% bit), other) == (word_has(word, other) or other == bit) by bits
}

// Whether the row is in every tile's earlier words, and in this word of the earlier tiles.
spec fn Thread.is_woven(self, before: [u8], after: [u8], word: Int, tile: Int) -> Bool {
  after.size == before.size and every bit in 0..8 * after.size {
    is_set(after, bit)
      == (is_set(before, bit)
        or (@is_earlier(bit, word, tile) and @lights(from_the_end(after.size, bit))))
  }
}

spec fn Thread.is_earlier(self, bit: Int, word: Int, tile: Int) -> Bool {
  own_word = (bit / 64).floor_mod(@zigzag.rows)
  own_word < word
    or (own_word == word and 0 <= @stored_tile((bit / 64).floor_div(@zigzag.rows)) < tile)
}

spec fn Thread.stored_tile(self, tile: Int) -> Int {
  if @is_mirrored { tile } else { @dots.size / 64 - 1 - tile }
}

spec fn Thread.fills(self, tiles: [u8]) -> Bool {
  @dots.size % 64 == 0 and tiles.size == @dots.size / 8 * @zigzag.rows and 0 <= @turn < @zigzag.rows
}

// The tables of one tile serve for them all.
proof fn the_tables_find_the_dot(weave: Weave, thread: Thread, tiles: [u8], bit: Int) {
  require thread.zigzag == weave.slider.zigzag, thread.fills(tiles), 0 <= bit < 8 * tiles.size

  spec rows = thread.zigzag.rows
  spec word = (bit / 64).floor_mod(rows)
  spec tile = thread.stored_tile((bit / 64).floor_div(rows))
  spec column = weave.columns.get(64 * word + bit % 64) else 0
  spec source = (column ^ if thread.is_mirrored { u8(63) } else { 0 }) & 63

  claim thread.lights(from_the_end(tiles.size, bit))
    == (word_has(weave.row_bits.get(thread.turn * rows + word) else 0, bit % 64)
      and (thread.dots.get(64 * tile + source) else 0) != 0)

  slot = 64 * word + bit % 64
  in_tile = from_the_end(8 * rows, slot)
  nearer = thread.dots.size / 64 - 1 - (bit / 64).floor_div(rows)
  prove tiles.size == 8 * (thread.dots.size / 64) * rows
  prove bit == 64 * (bit / 64).floor_div(rows) * rows + slot
  prove from_the_end(tiles.size, bit) == in_tile + 64 * nearer * rows
  tiles_are_whole_zigzags(thread.zigzag, nearer)
  the_wire_repeats(thread.zigzag, in_tile, 64 * nearer)
  the_wire_repeats(thread.zigzag, in_tile, 64)
  prove has_entry(thread.zigzag, weave.columns, weave.row_bits, slot, 64 * rows)
  prove column == thread.zigzag.along_at(in_tile) and column < 64
  prove word_has(weave.row_bits.get(thread.turn * rows + word) else 0, bit % 64)
    == (thread.zigzag.turn_at(in_tile) == thread.turn)
  prove source == if thread.is_mirrored { 63 - column } else { column }
}

proof fn a_word_is_skipped(weave: Weave, thread: Thread, first: [u8], tiles: [u8], word: Int) {
  require thread.zigzag == weave.slider.zigzag,
    thread.fills(tiles),
    thread.is_woven(first, tiles, word, 0)
  require weave.row_bits.get(thread.turn * weave.rows + word) == 0

  claim thread.is_woven(first, tiles, word + 1, 0)

  prove every bit in 0..8 * tiles.size {
    (bit / 64).floor_mod(thread.zigzag.rows) != word
      or not thread.lights(from_the_end(tiles.size, bit))
  } by {
    the_tables_find_the_dot(weave, thread, tiles, bit)
  }
}

proof fn every_tile_is_done(thread: Thread, first: [u8], tiles: [u8], word: Int) {
  require thread.fills(tiles), thread.is_woven(first, tiles, word, thread.dots.size / 64)

  claim thread.is_woven(first, tiles, word + 1, 0)
}

proof fn one_more_word(
  weave: Weave,
  thread: Thread,
  first: [u8],
  before: [u8],
  after: [u8],
  word: Int,
  tile: Int,
  lit: u64,
) {
  spec rows = thread.zigzag.rows
  spec at = 8 * (thread.stored_tile(tile) * rows + word)
  spec flip = if thread.is_mirrored { u8(63) } else { 0 }

  require thread.zigzag == weave.slider.zigzag, thread.fills(before), 0 <= word < rows, 0 <= tile
  require thread.is_woven(first, before, word, tile), 0 <= at, at + 8 <= before.size
  require is_stored(before, after, at, before.load_le64(at) | lit, 8)
  require every k in 0..64 {
    source = ((weave.columns.get(64 * word + k) else 0) ^ flip) & 63
    word_has(lit, k)
      == (word_has(weave.row_bits.get(thread.turn * rows + word) else 0, k)
        and (thread.dots.get(64 * tile + source) else 0) != 0)
  }

  claim thread.is_woven(first, after, word, tile + 1)

  prove every bit in 0..8 * after.size {
    is_set(after, bit)
      == (is_set(first, bit)
        or (thread.is_earlier(bit, word, tile + 1)
          and thread.lights(from_the_end(after.size, bit))))
  } by {
    stored_bit(before, after, at, before.load_le64(at) | lit, 8, bit)
    if bit / 64 == at / 8 {
      divides_into(bit / 64, rows, thread.stored_tile(tile), word)
      loaded_bit(before, at, bit % 64)
      bits_combine(before.load_le64(at), lit, bit % 64)
      the_tables_find_the_dot(weave, thread, before, bit)
    }
  }
}
