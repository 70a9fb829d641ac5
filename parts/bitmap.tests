test "art has dark dots, lit dots and shades between" {
  expect Bitmap.from_art([".#1", "8f0"]) == Bitmap.from_shades(3, 2, [0, 255, 17, 136, 255, 0])
}

test "a font's rows are read from the highest bit, and their padding is ignored" {
  expect Bitmap.from_bits(10, 2, [0b1100_0001, 0b0111_1111, 0b0000_0000, 0b1000_0000])
    == Bitmap.from_art(["##.....#.#", "........#."])
}

test "bytes that don't match the size are refused" {
  expect Bitmap.from_shades(2, 2, [1, 2, 3]) fails :wrong_size
  expect Bitmap.from_shades(1 << 32, 1 << 32, []) fails :wrong_size
  expect Bitmap.from_bits(9, 2, [1, 2]) fails :wrong_size
  expect Bitmap.from_bits(1 << 35, 1 << 32, []) fails :wrong_size
}

test "bad art is refused, with the place" {
  expect Bitmap.from_art(["##", "##", "#"]) fails :ragged_row(2)
  expect Bitmap.from_art(["###", "##x"]) fails :not_a_shade(2, 1)
  expect Bitmap.from_art(["中"]) fails :not_a_shade(0, 0)
}

test "glyphs are joined with their bottom rows level" {
  glyphs = [Bitmap.from_art(["#.", "##"]), Bitmap.from_art(["8"])]
  expect Bitmap.join(glyphs, 2) == Bitmap.from_art(["#....", "##..8"])
  expect Bitmap.join(glyphs[..1], 2) == glyphs[0]
  expect Bitmap.join([], 2) == Bitmap.from_art([])
}
