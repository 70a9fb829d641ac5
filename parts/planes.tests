// Sets one bit at a time.
fn plain_planes(levels: [u8], depth: Depth) -> List<u8> {
  var planes = List.filled(levels.size / 8 * depth, u8(0))
  for plane in 0..depth {
    for lamp, level in levels {
      bit = plane * levels.size + lamp
      planes[bit / 8] |= ((level >> plane) & 1) << (bit % 8)
    }
  }

  planes
}

fn plain_scaled(levels: [u8], gain: Gain) -> List<u8> {
  levels.map(level => if level == 0 { 0 } else { u8(max(Int(level) * gain / 65536, 1)) })
}

// The buffer starts out dirty, as it is when it held an earlier frame.
fn fast_planes(levels: [u8], depth: Depth, gain: Gain? = none) -> List<u8> {
  var planes = List.filled(levels.size / 8 * depth, u8(0xa5))
  transpose(levels, gain, depth, edit planes)
  planes
}

test "eight levels, worked by hand" {
  expect fast_planes([0, 1, 2, 3, 4, 5, 6, 7], 3) == [0b1010_1010, 0b1100_1100, 0b1111_0000]
}

test "the planes match a plain version" (words: List<[u8; 8]>, depth: Depth) {
  levels = words.flat_map(word => copy word[..])
  expect fast_planes(levels, depth) == plain_planes(levels, depth)
}

test "dimmed planes match a plain version" (gain: Gain, depth: Depth) {
  levels = List.filled_by(256 + 8, i => u8.wrap(i))
  expect fast_planes(levels, depth, gain) == plain_planes(plain_scaled(levels, gain), depth)
}

test "a dimmed load matches a plain sum, in any number of batches" {
  (size, gain) = (each(0, 8, batch_size, 2 * batch_size + 8), each(0, 300, 0xffff))
  levels = List.filled_by(size, i => u8.wrap(i * 37))
  expect scaled_load(levels, u16(gain)) == plain_scaled(levels, u16(gain)).sum(level => Int(level))
}

test "every depth, with every size of last block" {
  for depth in 1..=8 {
    for size in 0..=3 * block_size by 8 {
      levels = List.filled_by(size, i => u8.wrap(i * 37 + size))
      expect fast_planes(levels, depth) == plain_planes(levels, depth)
    }
  }
}
