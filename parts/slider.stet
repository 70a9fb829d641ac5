// Slides dots along their rows, when they're already bits in wire order.
//
// Moving by a whole run only moves where the loads begin, by one zigzag. To move by less, the bits
// are shifted inside fields, each of which is a run, and is filled up from the next zigzag. Runs of
// one lamp have nothing to shift, so there the whole band moves, with each byte as a field.

import ./bits { byte_of, in_order, is_set, word_has }
import ./wiring { from_the_end }
import ./zigzag { Zigzag, divides_into }

part proofs/slider

// A block of 512 lamps fills one vector of AVX-512, or two of AVX2.
pub const block_words = 8
pub const block_size = 8 * block_words
pub type Block = [u64; block_words]

// How many rows a band has. With more, a text of one row would take over a byte for each dot.
pub type Rows = Int where 1 <= it <= 8

type FieldLog = Int where 1 <= it <= 6

pub type Slider {
  // A field has `1 << field_log` bits, and is filled from the one that's `stride` bytes later.
  field_log: FieldLog,
  pub readonly stride: Int where 1 <= it <= block_size,
  bits_per_column: Rows,

  // The lowest bit of each field in a word.
  field_ends: u64,

  // The bits of a block that are in runs which turn back, as big-endian words.
  backward: Block,
  pub readonly zigzag: ProofOnly<Zigzag>,
}
  claim @zigzag.is_regular()
  claim if @zigzag.run == 1 {
    @field() == 8 and @stride == 1 and @bits_per_column == @zigzag.rows
  } else {
    @field() == @zigzag.run and 8 * @stride == @zigzag.run * @zigzag.rows and @bits_per_column == 1
  }
  claim @field_ends == field_ends_of(@field_log)
  claim every k in 0..block_words {
    @backward[k] == if @zigzag.alternates() { even_fields(@field_log, k) } else { 0 }
  }

pub fn Slider.new(run: Size, rows: Rows, turns_back: Bool) -> Slider {
  require 1 <= run <= 64, 64 % run == 0, run == 1 or run * rows % 8 == 0

  spec zigzag = Zigzag { run, rows, turns_back }

  proved require zigzag.is_regular()

  claim result.zigzag == zigzag

  (field, stride, bits_per_column) = if run == 1 { (8, 1, rows) } else { (run, run * rows / 8, 1) }
  field_log = FieldLog(u64(field).trailing_zeros())
  field_ends = u64.max_value() / (u64.max_value() >> (64 - field))
  var backward = [u64(0); block_words]
  if turns_back and run > 1 and rows > 1 {
    for k in 0..block_words { backward[k] = even_fields(field_log, k) }
  }

  Slider { field_log, stride, bits_per_column, field_ends, backward, zigzag: proof_only(zigzag) }
}

// The bits of a block's word that are in its first, third… fields. The last run of a zigzag is sent
// first, so these are the runs that turn back.
fn even_fields(field_log: FieldLog, word: Size) -> u64 {
  match field_log {
    1 => 0xcccc_cccc_cccc_cccc
    2 => 0xf0f0_f0f0_f0f0_f0f0
    3 => 0xff00_ff00_ff00_ff00
    4 => 0xffff_0000_ffff_0000
    5 => 0xffff_ffff_0000_0000
    else => if word % 2 == 0 { u64.max_value() } else { 0 }
  }
}

// How to read a band as if it began some columns later.
pub type Slide {
  // The bytes to skip for the whole fields.
  pub readonly skip: Int,

  // The bits to shift by inside each field, and what remains of the field's width.
  shift: Int where 0 <= it < 64,
  remainder: Int where 0 <= it < 64,

  // The bits that come from the next field, in a run that leads on and in one that turns back.
  low: u64,
  high: u64,
}

// Here the columns count in the order in which they're sent, and can be negative.
pub inline fn Slider.slide(self, columns: Int) -> Slide {
  claim @has_masks(result) and (result.skip, Int(result.shift)) == @steps(columns)

  distance = columns * @bits_per_column
  in_field = (1 << @field_log) - 1
  (shift, remainder) = (distance & in_field, -distance & in_field)
  low = (@field_ends <<% shift) -% @field_ends
  Slide { skip: (distance >> @field_log) * @stride, shift, remainder, low, high: low <<% remainder }
}

// The block at the start of `bytes`, shifted inside its fields. Its words are little-endian.
pub inline fn Slider.shifted(self, slide: Slide, bytes: [u8]) -> Block {
  require bytes.size == @stride + block_size

  proved require @has_masks(slide)

  claim every bit in 0..8 * block_size {
    block_has(result, bit) == is_set(bytes, @shifted_bit(bit, slide.shift))
  }

  var near = [u64(0); block_words], far = [u64(0); block_words], block = [u64(0); block_words]
  for k in 0..block_words { near[k] = bytes.load_be64(8 * k) }
  for k in 0..block_words { far[k] = bytes.load_be64(@stride + 8 * k) }
  for k in 0..block_words {
    block[k] = slide.shifted_word(near[k], far[k], @backward[k]).swap_bytes()
  }

  proof words_make_the_block(self, slide, bytes, near, far, block)
  block
}

inline fn Slide.shifted_word(self, near: u64, far: u64, backward: u64) -> u64 {
  onward = ((near <<% @shift) & ~@low) | ((far >> @remainder) & @low)
  back = ((near >> @shift) & ~@high) | ((far <<% @remainder) & @high)
  (onward & ~backward) | (back & backward)
}

pub spec fn block_has(block: Block, bit: Int) -> Bool {
  opaque

  claim if result { 0 <= bit < 8 * block_size }

  0 <= bit < 8 * block_size and word_has(block[bit / 64], bit % 64)
}
