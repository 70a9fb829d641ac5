// Words and facts about single bits, which only claims and proofs use.

pub spec fn has_digit(level: u8, digit: Int) -> Bool {
  opaque

  0 <= digit < 8 and (level >> digit) & 1 == 1
}

pub spec fn word_has(word: u64, bit: Int) -> Bool {
  opaque

  0 <= bit < 64 and (word >> bit) & 1 == 1
}

// Bits count from the lowest of the first byte. Those beyond either end are 0.
pub spec fn is_set(bytes: [u8], bit: Int) -> Bool {
  opaque

  0 <= bit < 8 * bytes.size and has_digit(bytes[bit / 8], bit % 8)
}

pub spec fn byte_of(word: u64, index: Int) -> u8 {
  if 0 <= index < 8 { u8.wrap(word >> (8 * index)) } else { 0 }
}

pub proof fn byte_has_its_bits(word: u64, index: Int, digit: Int) {
  require 0 <= index < 8, 0 <= digit < 8

  claim has_digit(byte_of(word, index), digit) == word_has(word, 8 * index + digit)
}

// Whether the only change is that a word's lowest `count` bytes have been stored at `at`.
pub spec fn is_stored(before: [u8], after: [u8], at: Int, word: u64, count: Int) -> Bool {
  after.size == before.size
    and 0 <= at
    and 0 <= count <= 8
    and at + count <= after.size
    and every i in 0..after.size {
      after[i] == if at <= i < at + count { byte_of(word, i - at) } else { before[i] }
    }
}

pub proof fn stored_bit(before: [u8], after: [u8], at: Int, word: u64, count: Int, bit: Int) {
  require is_stored(before, after, at, word, count)

  claim is_set(after, bit)
    == if 0 <= bit - 8 * at < 8 * count {
      word_has(word, bit - 8 * at)
    } else {
      is_set(before, bit)
    }
}

pub spec fn from_digits(has: fn(Int) -> Bool) -> u8 {
  u8(
    Int(has(0))
      + 2 * Int(has(1))
      + 4 * Int(has(2))
      + 8 * Int(has(3))
      + 16 * Int(has(4))
      + 32 * Int(has(5))
      + 64 * Int(has(6))
      + 128 * Int(has(7))
  )
}

// Turns a bit's number into its place in the order of sending, which has each byte's highest bit
// first, or back again.
pub spec fn in_order(bit: Int) -> Int { 8 * bit.floor_div(8) + 7 - bit.floor_mod(8) }

pub proof fn loaded_bit(bytes: [u8], at: Int, bit: Int) {
  require 0 <= at, at + 8 <= bytes.size, 0 <= bit < 64

  claim word_has(bytes.load_le64(at), bit) == is_set(bytes, 8 * at + bit)

  byte_has_its_bits(bytes.load_le64(at), bit / 8, bit % 8)
}

pub proof fn bits_combine(a: u64, b: u64, bit: Int) {
  claim word_has(a | b, bit) == (word_has(a, bit) or word_has(b, bit))
  claim word_has(a & b, bit) == (word_has(a, bit) and word_has(b, bit))
  claim word_has(a & ~b, bit) == (word_has(a, bit) and not word_has(b, bit))
}

pub proof fn count_of_ones(word: u64) {
  claim word.count_ones() == range_list(0, 64).count(bit => word_has(word, bit))

  low_ones(word, 64)
}

spec fn low_bits(word: u64, count: Int) -> u64 {
  if 0 <= count < 64 { word & ((u64(1) <<% count) -% 1) } else { word }
}

proof fn low_ones(word: u64, count: Int) {
  require 0 <= count <= 64
  decreases count

  claim low_bits(word, count).count_ones() == range_list(0, count).count(bit => word_has(word, bit))

  if count > 0 {
    low_ones(word, count - 1)
    one_more_one(word, count - 1)
  }
}

proof fn one_more_one(word: u64, bit: Int) {
  require 0 <= bit < 64

  claim low_bits(word, bit + 1).count_ones()
    == low_bits(word, bit).count_ones() + Int(word_has(word, bit)) by bits
}
