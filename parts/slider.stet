// Slides dots along their rows, when they're already bits in wire order.
//
// Moving by a whole run only moves where the loads begin, by one zigzag. To move by less, the bits
// are shifted inside fields, each of which is a run, and is filled up from the next zigzag. Runs of
// one lamp have nothing to shift, so there the whole band moves, with each byte as a field.

// A block of 512 lamps fills one vector of AVX-512, or two of AVX2.
pub const block_words = 8
pub const block_size = 8 * block_words
pub type Block = [u64; block_words]

// How many rows a band has. With more, a text of one row would take over a byte for each dot.
pub type Rows = Int where 1 <= it <= 8

pub type Slider {
  // A field has `1 << field_log` bits, and is filled from the one that's `stride` bytes later.
  field_log: Int where 1 <= it <= 6,
  pub readonly stride: Int where 1 <= it <= block_size,
  bits_per_column: Rows,

  // The lowest bit of each field in a word.
  field_ends: u64,

  // The bits of a block that are in runs which turn back, as big-endian words.
  backward: Block,
}

pub fn Slider.new(run: Size, rows: Rows, backward: Block) -> Slider {
  require 1 <= run <= 64, 64 % run == 0, run == 1 or run * rows % 8 == 0

  (field, stride, bits_per_column) = if run == 1 { (8, 1, rows) } else { (run, run * rows / 8, 1) }
  field_ends = u64.max_value() / (u64.max_value() >> (64 - field))
  Slider { field_log: u64(field).trailing_zeros(), stride, bits_per_column, field_ends, backward }
}

// How to read a band as if it began some columns later.
pub type Slide {
  // The bytes to skip for the whole fields.
  pub readonly skip: Int,

  // The bits to shift by inside each field, and the rest of the field's width.
  shift: Int where 0 <= it < 64,
  rest: Int where 0 <= it < 64,

  // The bits that come from the next field, in a run that leads on and in one that turns back.
  low: u64,
  high: u64,
}

// Here the columns count in the order in which they're sent, and can be negative.
pub inline fn Slider.slide(self, columns: Int) -> Slide {
  distance = columns * @bits_per_column
  in_field = (1 << @field_log) - 1
  (shift, rest) = (distance & in_field, -distance & in_field)
  low = (@field_ends <<% shift) -% @field_ends
  Slide { skip: (distance >> @field_log) * @stride, shift, rest, low, high: low <<% rest }
}

// The block at the start of `bytes`, shifted inside its fields. Its words are little-endian.
pub inline fn Slider.shifted(self, slide: Slide, bytes: [u8]) -> Block {
  require bytes.size == @stride + block_size

  var near = [u64(0); block_words], far = [u64(0); block_words], block = [u64(0); block_words]
  for k in 0..block_words { near[k] = bytes.load_be64(8 * k) }
  for k in 0..block_words { far[k] = bytes.load_be64(@stride + 8 * k) }
  for k in 0..block_words {
    onward = ((near[k] <<% slide.shift) & ~slide.low) | ((far[k] >> slide.rest) & slide.low)
    back = ((near[k] >> slide.shift) & ~slide.high) | ((far[k] <<% slide.rest) & slide.high)
    block[k] = ((onward & ~@backward[k]) | (back & @backward[k])).swap_bytes()
  }

  block
}
