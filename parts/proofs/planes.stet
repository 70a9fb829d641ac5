part of planes

// Storing a block's digits adds them to their own plane, and leaves the other planes alone.
proof fn one_plane_grows(
  before: [u8],
  after: [u8],
  levels: [u8],
  gain: Gain?,
  plane: Int,
  start: Int,
  count: Int,
  digits: u64,
) {
  require levels.size % 8 == 0,
    start % 8 == 0,
    count % 8 == 0,
    0 <= start <= start + count <= levels.size
  require is_stored(before, after, plane * (levels.size / 8) + start / 8, digits, count / 8)
  require every k in 0..count {
    word_has(digits, k) == has_digit(scaled_level(levels[start + k], gain), plane)
  }

  require has_digits(before, plane, levels, gain, start)

  claim has_digits(after, plane, levels, gain, start + count)
  claim every other in 0..8 {
    every lamp in 0..levels.size {
      other == plane
        or is_set(after, other * levels.size + lamp) == is_set(before, other * levels.size + lamp)
    }
  }
}
