part of bitmap

// Whether the shades have the first rows of a font's bits, and the first columns of the next.
spec fn is_unpacked(bits: [u8], width: Int, shades: [u8], rows: Int, columns: Int) -> Bool {
  every y in 0..rows + 1 {
    every x in 0..width {
      if y < rows or x < columns { shades.get(y * width + x) == font_shade(bits, width, x, y) }
    }
  }
}

proof fn one_more_byte(
  bits: [u8],
  width: Size,
  before: [u8],
  after: [u8],
  row: Size,
  i: Size,
  byte: u8,
) {
  require is_unpacked(bits, width, before, row, 8 * i),
    bits.get(row * width.ceil_div(8) + i) == byte
  require is_stored(before, after, row * width + 8 * i, shades_of(byte), 8)

  claim is_unpacked(bits, width, after, row, 8 * i + 8)
}
