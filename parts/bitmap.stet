// A picture of some text, as a grid of shades from 0 (dark) to 255 (fully lit).

import ./bits { byte_of, has_digit, is_stored }
import ./planes { lit_range }

part proofs/bitmap

pub type BadBitmap = wrong_size | ragged_row(Size) | not_a_shade(Size, Size)

BadBitmap is Shown {
  fn text(self) -> Text {
    match self {
      :wrong_size => "the bitmap's bytes don't match its width and height"
      :ragged_row(y) => "row {y} of the bitmap isn't as wide as the first"
      :not_a_shade(x, y) => "the bitmap has no shade at column {x} of row {y}"
    }
  }
}

pub type Bitmap { pub readonly width: Size, pub readonly height: Size, shades: List<u8> }
  claim @shades.size == @width * @height

// Takes a byte for each dot, row by row from the top left.
pub fn Bitmap.from_shades(width: Size, height: Size, shades: [u8]) -> Bitmap fails BadBitmap {
  claim fails == (shades.size != width * height)
  claim if succeeds {
    result.has(width, height, (x, y) => shades.get(y * width + x) else 0)
  }

  if width.checked_mul(height) != shades.size { fail :wrong_size }
  Bitmap { width, height, shades }
}

// Takes a bit for each dot, as bitmap fonts store them. Each row is padded to whole bytes, and the
// highest bit of a byte is its leftmost dot.
pub fn Bitmap.from_bits(width: Size, height: Size, bits: [u8]) -> Bitmap fails BadBitmap {
  claim fails == (bits.size != width.ceil_div(8) * height)
  claim if succeeds {
    result.has(width, height, (x, y) => font_shade(bits, width, x, y))
  }

  row_size = width.ceil_div(8)
  if row_size.checked_mul(height) != bits.size { fail :wrong_size }

  // Each byte is stored as a word of 8 shades. What a row's padding spills is covered by the next.
  size = width * height
  var shades = List.filled(size + 7, u8(0))
  if width > 0 {
    for y in 0..height {
      for i, byte in bits.chunk(y, row_size) {
        invariant is_unpacked(bits, width, shades, y, 8 * i)

        spec before = shades
        shades.store_le64(y * width + 8 * i, shades_of(byte))
        proof one_more_byte(bits, width, before, shades, y, i, byte)
      }
    }
  }

  shades.truncate(size)
  Bitmap { width, height, shades }
}

spec fn font_shade(bits: [u8], width: Int, x: Int, y: Int) -> u8 {
  if has_digit(bits.get(y * width.ceil_div(8) + x / 8) else 0, 7 - x % 8) { 255 } else { 0 }
}

// A byte of 0 or 255 for each bit, with the highest bit in the lowest byte.
inline fn shades_of(byte: u8) -> u64 {
  claim every k in 0..8 {
    byte_of(result, k) == if has_digit(byte, 7 - k) { 255 } else { 0 }
  }

  (((u64(byte) *% 0x8040_2010_0804_0201) >> 7) & 0x0101_0101_0101_0101) *% 255
}

// Takes a string for each row, with `.` for dark, `#` for fully lit, or a hex digit for a shade.
pub fn Bitmap.from_art(rows: [Str]) -> Bitmap fails BadBitmap {
  width = if rows.is_empty() { 0 } else { rows[0].char_count() }
  if rows.find_where(row => row.char_count() != width) is some(y) { fail :ragged_row(y) }

  // Every shade is one byte, so bytes are columns up to the first character that's refused.
  drawn(width, rows.size, (x, y) => match rows[y][x] {
    '.' => 0
    '#' => 255
    else => 17 * u8(rows[y][x].to_digit(16) else fail BadBitmap.not_a_shade(x, y))
  })
}

// Sets glyphs in a line, with `spacing` dark columns between them and their bottom rows level.
pub fn Bitmap.join(glyphs: [Bitmap], spacing: Size) -> Bitmap {
  width = glyphs.sum(glyph => glyph.width) + spacing * max(glyphs.size - 1, 0)
  height = glyphs.max_by(glyph => glyph.height)?.height else 0
  var shades = List.filled(width * height, u8(0)), left = 0
  for glyph in glyphs {
    // A glyph with no columns can have any number of rows.
    if glyph.width > 0 {
      for y in 0..glyph.height {
        start = (height - glyph.height + y) * width + left
        shades[start..start + glyph.width].copy_from(glyph.row(y))
      }
    }

    left += glyph.width + spacing
  }

  Bitmap { width, height, shades }
}

pub fn Bitmap.row(self, y: Size) -> [u8] {
  require y < @height

  claim result.size == @width and every x, shade in result { shade == @shade(x, y) }

  @shades[y * @width..(y + 1) * @width]
}

// The shade in column x and row y. It's dark all round the bitmap.
pub spec fn Bitmap.shade(self, x: Int, y: Int) -> u8 {
  opaque

  claim 0 <= x < @width and 0 <= y < @height or result == 0

  if 0 <= x < @width and 0 <= y < @height { @shades.get(y * @width + x) else 0 } else { 0 }
}

// Whether any dot has a shade above 0.
internal spec fn Bitmap.has_lit_dot(self) -> Bool {
  any shade in @shades { shade > 0 }
}

internal fn Bitmap.is_blank(self) -> Bool {
  claim result != @has_lit_dot()

  @shades.all(shade => shade == 0)
}

spec fn Bitmap.has(self, width: Int, height: Int, shade_at: fn(Int, Int) -> u8) -> Bool {
  @width == width and @height == height and every y in 0..height {
    every x in 0..width { @shade(x, y) == shade_at(x, y) }
  }
}

// The shade in column x and row y, where the bitmap begins a second time after `lap` columns.
pub spec fn Bitmap.looped_shade(self, lap: Int, x: Int, y: Int) -> u8 {
  @shade(if x < lap { x } else { x - lap }, y)
}

internal fn Bitmap.copy_looped_row(self, lap: Size, y: Size, edit dots: [u8]) {
  claim every x, dot in dots { dot == @looped_shade(lap, x, y) }

  row = @row(y)
  dots[..row.size].copy_from(row)
  dots[row.size..lap].fill(0)
  dots[lap..].copy_from(row[..dots.size - lap])
}

// The faintest and the brightest of the shades that aren't dark, or none if they all are.
internal fn Bitmap.lit_shades(self) -> (u8, u8)? {
  claim every x in 0..@width {
    every y in 0..@height {
      @shade(x, y) == 0 or (result is some((low, high)) and low <= @shade(x, y) <= high)
    }
  }

  lit_range(@shades)
}

fn drawn<E>(width: Size, height: Size, shade_at: fn(Size, Size) -> u8 fails E) -> Bitmap fails E {
  var shades = List.filled(width * height, u8(0))
  for dot in 0..shades.size { shades[dot] = shade_at(dot % width, dot / width) }
  Bitmap { width, height, shades }
}
