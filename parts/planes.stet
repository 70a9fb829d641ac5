// Splits brightness levels into bit planes, one for each binary digit, and scales them on the way.
//
// The planes lie one after another, lowest digit first. Bit k of a plane's byte n is that digit of
// level number 8n + k.

import masks
import cpu/simd512
import ./bits { has_digit, is_set, is_stored, word_has }

part proofs/planes

// The number of bit planes. A depth of 8 gives the levels 0 to 255.
pub type Depth = Int where 1 <= it <= 8

pub fn top_level(depth: Depth) -> u8 { u8((1 << depth) - 1) }

pub spec fn highest_of(levels: [u8]) -> u8 {
  opaque

  claim every level in levels { level <= result }
  claim result == 0 or levels.has(result)

  last = levels.last() else return 0
  max(highest_of(levels[..levels.size - 1]), last)
}

// The lowest and the highest of the levels or shades that aren't dark, or none if they all are.
pub simd fn lit_range(levels: [u8]) -> (u8, u8)? {
  claim every level in levels {
    level == 0 or (result is some((low, high)) and low <= level <= high)
  }

  claim if result is some((low, high)) { low > 0 and levels.has(low) and levels.has(high) }

  simd512.enable()

  // Taking 1 from each level wraps the dark ones round to the top, out of the minimum's way.
  var below_lowest = u8.max_value(), highest = u8(0)
  for level in levels {
    invariant if highest == 0 {
      below_lowest == 255
    } else {
      below_lowest < 255 and levels.has(below_lowest +% 1) and levels.has(highest)
    }

    below_lowest = min(below_lowest, level -% 1)
    highest = max(highest, level)
  }

  if highest == 0 { none } else { (below_lowest + 1, highest) }
}

// A fraction that's below 1, in 65,536ths.
pub type Gain = u16

// A level times a gain, rounded down.
pub inline fn share_at(level: u8, gain: Gain) -> u8 { u8((u32(level) * u32(gain)) >> 16) }

// A lit lamp keeps at least level 1, even if that's more than its share.
pub inline fn scaled(level: u8, gain: Gain) -> u8 { max(share_at(level, gain), min(level, 1)) }

// The spec of that. With no gain, a level stays as it is.
pub spec fn scaled_level(level: u8, gain: Gain?) -> u8 {
  if gain is some(fraction) { u8(max(level * fraction / 0x10000, Int(level > 0))) } else { level }
}

// A block's levels fill one vector of AVX-512, or two of AVX2.
const block_size = 64

// This many levels can be added up in 32 bits, which is quicker than in 64.
const batch_size = 0x10000

// The sum of the levels once they're scaled.
pub simd fn scaled_load(levels: [u8], gain: Gain) -> Int {
  claim result == levels.sum(level => Int(scaled_level(level, gain)))

  simd512.enable()
  var load = 0, done = 0
  while done < levels.size {
    batch = levels[done..].first_items(batch_size)
    var sum = u32(0)
    for at, level in batch {
      invariant sum <= 255 * at
        and sum == batch[..at].sum(earlier => Int(scaled_level(earlier, gain)))

      sum +%= scaled(level, gain)
    }

    load += sum
    done += batch.size
  }

  load
}

// Whether a gain leaves no level above 1. In most frames, the first bright lamp settles that.
pub simd fn all_scale_to_level_1(levels: [u8], gain: Gain) -> Bool {
  claim result == (scaled_level(highest_of(levels), gain) <= 1)

  simd512.enable()
  for level in levels {
    if share_at(level, gain) > 1 { return false }
  }

  true
}

pub simd fn transpose(levels: [u8], gain: Gain?, depth: Depth, edit planes: [u8]) {
  require levels.size % 8 == 0, planes.size == levels.size / 8 * depth

  // Each plane has its own digit of every lamp's scaled level.
  claim every plane in 0..depth { has_digits(planes, plane, levels, gain, levels.size) }

  plane_size = levels.size / 8
  for block in 0..levels.size / block_size {
    // The earlier blocks are in every plane.
    invariant every plane in 0..depth {
      has_digits(planes, plane, levels, gain, block * block_size)
    }

    start = block * block_size
    end = start + block_size
    transpose_block(levels[start..end], gain, depth, (plane, digits) => {
      invariant every other in 0..depth {
        has_digits(planes, other, levels, gain, if other > plane { end } else { start })
      }

      spec before = planes
      planes.store_le64(plane * plane_size + start / 8, digits)
      proof one_plane_grows(before, planes, levels, gain, plane, start, block_size, digits)
    })
  }

  // A last block that's short is padded, and only the bytes that it really has are stored.
  leftover = levels.last_items(levels.size % block_size)
  if leftover.is_empty() { return }
  spec done = levels.size - leftover.size
  var padded = [u8(0); block_size]
  padded[..leftover.size].copy_from(leftover)
  transpose_block(padded, gain, depth, (plane, digits) => {
    invariant every other in 0..depth {
      has_digits(planes, other, levels, gain, if other > plane { levels.size } else { done })
    }

    spec before = planes
    end = (plane + 1) * plane_size
    planes[end - leftover.size / 8..end].copy_from(digits.le_bytes()[..leftover.size / 8])
    proof one_plane_grows(before, planes, levels, gain, plane, done, leftover.size, digits)
  })
}

// Whether a plane has its digit of the first `count` lamps' scaled levels.
pub spec fn has_digits(planes: [u8], plane: Int, levels: [u8], gain: Gain?, count: Int) -> Bool {
  every lamp in 0..min(count, levels.size) {
    is_set(planes, plane * levels.size + lamp) == has_digit(scaled_level(levels[lamp], gain), plane)
  }
}

// Calls `store` with each plane's number and its digit of all 64 levels. One instruction collects
// the top bit of every lane, and doubling the lanes brings the next digit to the top.
inline fn transpose_block(levels: [u8], gain: Gain?, depth: Depth, store: fn(Int, u64)) {
  require levels.size == block_size

  var lanes = [u8(0); block_size]
  for k in 0..block_size { lanes[k] = levels[k] }
  if gain is some(fraction) {
    for k in 0..block_size { lanes[k] = scaled(lanes[k], fraction) }
  }

  for plane in reverse 0..8 {
    invariant every k in 0..block_size {
      lanes[k] == u8.wrap(u32(scaled_level(levels[k], gain)) << (8 - plane))
    }

    if plane < depth { store(plane, masks.bitmask_x64(k => lanes[k] >= 0x80)) }
    for k in 0..block_size { lanes[k] = lanes[k] +% lanes[k] }
  }
}
