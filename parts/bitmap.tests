test "art has dark dots, lit dots and shades between" {
  expect Bitmap.from_art([".#1", "8f0"]) == Bitmap.from_shades(3, 2, [0, 255, 17, 136, 255, 0])
}

test "a font's rows are read from the highest bit, and their padding is ignored" {
  expect Bitmap.from_bits(10, 2, [0b1100_0001, 0b0111_1111, 0b0000_0000, 0b1000_0000])
    == Bitmap.from_art(["##.....#.#", "........#."])
}

test "a font's bits match a dot at a time" {
  (width, height) = (each(0..=17), each(0, 1, 256))
  row_size = width.ceil_div(8)
  bits = List.filled_by(row_size * height, i => u8.wrap(i / row_size + 85 * (i % row_size)))
  shades = List.filled_by(width * height, dot => {
    (x, y) = (dot % width, dot / width)
    255 * ((bits[y * row_size + x / 8] >> (7 - x % 8)) & 1)
  })

  expect Bitmap.from_bits(width, height, bits) == Bitmap.from_shades(width, height, shades)
}

test "a bitmap with no columns can have any number of rows" {
  expect Bitmap.from_bits(0, 1 << 56, []).height == 1 << 56
}

test "bytes that don't match the size are refused" {
  expect Bitmap.from_shades(2, 2, [1, 2, 3]) fails :wrong_size
  expect Bitmap.from_shades(1 << 32, 1 << 32, []) fails :wrong_size
  expect Bitmap.from_bits(9, 2, [1, 2]) fails :wrong_size
  expect Bitmap.from_bits(1 << 35, 1 << 32, []) fails :wrong_size
}

test "bad art is refused, with the place" {
  expect Bitmap.from_art(["##", "##", "#"]) fails :ragged_row(2)
  expect Bitmap.from_art(["###", "##x"]) fails :not_a_shade(2, 1)
  expect Bitmap.from_art(["中"]) fails :not_a_shade(0, 0)
}

test "a stray character of several bytes is blamed, and not some row's width" {
  expect Bitmap.from_art(["#█", "##"]) fails :not_a_shade(1, 0)
  expect Bitmap.from_art(["###", "#·#"]) fails :not_a_shade(1, 1)
  expect Bitmap.from_art(["###", "中"]) fails :ragged_row(1)
}

test "glyphs are joined with their bottom rows level" {
  glyphs = [Bitmap.from_art(["#.", "##"]), Bitmap.from_art(["8"])]
  expect Bitmap.join(glyphs, 2) == Bitmap.from_art(["#....", "##..8"])
  expect Bitmap.join(glyphs[..1], 2) == glyphs[0]
  expect Bitmap.join([], 2) == Bitmap.from_art([])
}

test "a glyph with no columns is joined at once, however tall it is" {
  glyph = Bitmap.from_bits(0, 1 << 56, [])
  expect Bitmap.join([glyph, glyph], 0) == glyph
}

test "joined glyphs match rows of art that are joined" (sizes: List<(u8, u8)>, spacing: u8) {
  height = sizes.map(((_, rows)) => 1 + Int(rows % 5)).max() else 0
  var glyphs = List<Bitmap>(), cells = List.filled(height, List<Text>())
  for number, (columns, rows) in sizes {
    width = Int(columns % 7)
    art = List.filled_by(
      1 + rows % 5,
      y => List.filled_by(width, x => (1 + (number + x + 4 * y) % 15).hex(1)).join(""),
    )
    glyphs.push(Bitmap.from_art(art.map(row => row[..])))
    for y in 0..height {
      cells[y].push(art.get(y - (height - art.size)) else ".".repeat(width))
    }
  }

  lines = cells.map(row => row.join(".".repeat(spacing)))
  expect Bitmap.join(glyphs, spacing) == Bitmap.from_art(lines.map(line => line[..]))
}
