part of slider

spec fn Slider.field(self) -> Int { field_of(@field_log) }

spec fn field_of(field_log: FieldLog) -> Int {
  claim result == 1 << field_log and result is 2 | 4 | 8 | 16 | 32 | 64

  1 << field_log
}

spec fn field_ends_of(field_log: FieldLog) -> u64 {
  match field_log {
    1 => 0x5555_5555_5555_5555
    2 => 0x1111_1111_1111_1111
    3 => 0x0101_0101_0101_0101
    4 => 0x0001_0001_0001_0001
    5 => 0x0000_0001_0000_0001
    else => 1
  }
}

// The bytes to skip and the bits to shift by, for some columns.
pub spec fn Slider.steps(self, columns: Int) -> (Int, Int) {
  opaque

  distance = columns * @bits_per_column
  (distance.floor_div(@field()) * @stride, distance.floor_mod(@field()))
}

pub spec fn Slider.has_masks(self, slide: Slide) -> Bool { slide.suits(@field_log) }

spec fn Slide.suits(self, field_log: FieldLog) -> Bool {
  opaque

  (field, ends) = (1 << field_log, field_ends_of(field_log))
  @shift < field
    and @remainder == (if @shift == 0 { 0 } else { field - @shift })
    and @low == (ends <<% @shift) -% ends
    and @high == @low <<% @remainder
}

// Which bit a shift inside the fields brings to this one.
pub spec fn Slider.shifted_bit(self, bit: Int, shift: Int) -> Int {
  opaque

  (place, field) = (in_order(bit), @field())
  in_order(
    if @is_backward(place) {
      place - shift + if place.floor_mod(field) >= shift { 0 } else { 8 * @stride + field }
    } else {
      place + shift + if place.floor_mod(field) + shift < field { 0 } else { 8 * @stride - field }
    }
  )
}

spec fn Slider.is_backward(self, place: Int) -> Bool {
  @zigzag.alternates() and place.floor_div(@field()).floor_mod(2) == 0
}

// A word's bits in the order of sending.
spec fn sends(word: u64, place: Int) -> Bool { word_has(word, 63 - place) }

proof fn a_word_is_shifted(
  slide: Slide,
  field_log: FieldLog,
  near: u64,
  far: u64,
  backward: u64,
  place: Int,
) {
  require slide.suits(field_log), 0 <= place < 64

  spec field = 1 << field_log
  spec in_field = place & (field - 1)
  spec shift = slide.shift

  claim sends(slide.shifted_word(near, far, backward), place)
    == if sends(backward, place) {
      if in_field >= shift { sends(near, place - shift) } else { sends(far, place - shift + field) }
    } else {
      if in_field + shift < field {
        sends(near, place + shift)
      } else {
        sends(far, place + shift - field)
      }
    } by bits
}

proof fn a_load_is_in_order(bytes: [u8], at: Int, place: Int) {
  require 0 <= at, at + 8 <= bytes.size

  claim if 0 <= place < 64 {
    sends(bytes.load_be64(at), place) == is_set(bytes, in_order(8 * at + place))
  } by {
    prove byte_of(bytes.load_be64(at), 7 - place / 8) == bytes[at + place / 8]
  }
}

proof fn a_swap_puts_in_order(word: u64, bit: Int) {
  require 0 <= bit < 64

  claim word_has(word.swap_bytes(), bit) == sends(word, 8 * (bit / 8) + 7 - bit % 8) by bits
}

proof fn fields_of_a_word(field_log: FieldLog, word: Size, place: Int) {
  require word < block_words, 0 <= place < 64

  spec field = field_of(field_log)
  spec in_field = place & (field - 1)

  claim (64 * word + place).floor_mod(field) == in_field
    and in_field <= place
    and place - in_field + field <= 64

  claim sends(even_fields(field_log, word), place)
    == ((64 * word + place).floor_div(field).floor_mod(2) == 0)
}

proof fn words_make_the_block(
  slider: Slider,
  slide: Slide,
  bytes: [u8],
  near: Block,
  far: Block,
  block: Block,
) {
  require slider.has_masks(slide), bytes.size == slider.stride + block_size
  require every k in 0..block_words {
    near[k] == bytes.load_be64(8 * k)
      and far[k] == bytes.load_be64(slider.stride + 8 * k)
      and block[k] == slide.shifted_word(near[k], far[k], slider.backward[k]).swap_bytes()
  }

  claim every bit in 0..8 * block_size {
    block_has(block, bit) == is_set(bytes, slider.shifted_bit(bit, slide.shift))
  } by {
    one_bit_is_shifted(slider, slide, bytes, Size(bit / 64), bit % 64)
  }
}

proof fn one_bit_is_shifted(slider: Slider, slide: Slide, bytes: [u8], k: Size, bit: Int) {
  require slider.has_masks(slide),
    bytes.size == slider.stride + block_size,
    k < block_words,
    0 <= bit < 64

  spec near = bytes.load_be64(8 * k)
  spec far = bytes.load_be64(slider.stride + 8 * k)
  spec word = slide.shifted_word(near, far, slider.backward[k])

  claim word_has(word.swap_bytes(), bit)
    == is_set(bytes, slider.shifted_bit(64 * k + bit, slide.shift))

  (place, field, shift) = (in_order(bit), slider.field(), slide.shift)
  prove in_order(64 * k + bit) == 64 * k + place and shift < field
  a_swap_puts_in_order(word, bit)
  fields_of_a_word(slider.field_log, k, place)
  a_word_is_shifted(slide, slider.field_log, near, far, slider.backward[k], place)
  prove sends(slider.backward[k], place) == slider.is_backward(64 * k + place)

  // Whichever way the run leads, the bit comes from the near word or else from the far one.
  if slider.is_backward(64 * k + place) {
    a_load_is_in_order(bytes, 8 * k, place - shift)
    a_load_is_in_order(bytes, slider.stride + 8 * k, place - shift + field)
  } else {
    a_load_is_in_order(bytes, 8 * k, place + shift)
    a_load_is_in_order(bytes, slider.stride + 8 * k, place + shift - field)
  }
}

// A slide takes each lamp's bit from the one that's so many columns back along its own row. The
// block begins at byte `to`, and the band's input is just before `end_byte`.
pub proof fn a_slide_follows_the_row(
  slider: Slider,
  end_byte: Int,
  to: Int,
  bit: Int,
  turn: Int,
  along: Int,
  columns: Int,
) {
  spec zigzag = slider.zigzag
  spec steps = slider.steps(columns)

  require 0 <= turn < zigzag.rows,
    to % block_size == 0,
    (8 * end_byte).floor_mod(zigzag.run * zigzag.rows) == 0
  require 8 * to + bit == from_the_end(end_byte, zigzag.position(turn, along))

  claim 8 * (to + steps.0) + slider.shifted_bit(bit, steps.1)
    == from_the_end(end_byte, zigzag.position(turn, along - columns))

  (run, rows, place) = (zigzag.run, zigzag.rows, in_order(bit))
  (near, far) = (zigzag.position(turn, along), zigzag.position(turn, along - columns))
  if run == 1 {
    prove near - far == columns * rows
  } else {
    (zigzags, in_run, shift) = (along.floor_div(run), along.floor_mod(run), columns.floor_mod(run))
    prove steps.1 == shift and 8 * steps.0 == columns.floor_div(run) * rows * run
    a_run_is_a_field(zigzag, end_byte, to, turn, along)
    prove slider.is_backward(place) == (zigzag.turns_back and turn % 2 == 1)
    moving_back(zigzag, turn, along, columns)
    prove slider.shifted_bit(bit, steps.1) == in_order(place + near - far - 8 * steps.0)
  }
}

proof fn a_run_is_a_field(zigzag: Zigzag, end_byte: Int, to: Int, turn: Int, along: Int) {
  require zigzag.is_regular(), 0 <= turn < zigzag.rows
  require to % block_size == 0, (8 * end_byte).floor_mod(zigzag.run * zigzag.rows) == 0

  spec run = zigzag.run
  spec place = 8 * (end_byte - to) - 1 - zigzag.position(turn, along)
  spec in_field = run - 1 - zigzag.in_run(turn, along.floor_mod(run))

  claim place.floor_mod(run) == in_field
  claim if zigzag.rows % 2 == 0 { place.floor_div(run).floor_mod(2) == 1 - turn % 2 }

  zigzags = (8 * end_byte).floor_div(run * zigzag.rows) - along.floor_div(run)
  pairs = to / block_size * (256 / run)
  divides_into(place, run, zigzags * zigzag.rows - 2 * pairs - turn - 1, in_field)
}

// Going back along a row passes some whole zigzags, and perhaps the start of one more.
proof fn moving_back(zigzag: Zigzag, turn: Int, along: Int, columns: Int) {
  spec run = zigzag.run
  spec shift = columns.floor_mod(run)
  spec borrow = if along.floor_mod(run) < shift { run } else { 0 }
  spec in_run = if zigzag.turns_back and turn % 2 == 1 { borrow - shift } else { shift - borrow }

  claim zigzag.position(turn, along) - zigzag.position(turn, along - columns)
    == (columns.floor_div(run) * run + borrow) * zigzag.rows + in_run

  zigzags = along.floor_div(run) - columns.floor_div(run)
  if borrow == 0 {
    divides_into(along - columns, run, zigzags, along.floor_mod(run) - shift)
  } else {
    divides_into(along - columns, run, zigzags - 1, along.floor_mod(run) - shift + run)
  }
}

// A shift reads only the block and a stride after it.
pub proof fn a_shift_stays_near(slider: Slider, bit: Int, columns: Int) {
  require 0 <= bit < 8 * block_size

  claim 0 <= slider.shifted_bit(bit, slider.steps(columns).1) < 8 * (slider.stride + block_size)
}
