// The wiring in exact numbers, which can't overflow, for other modules' claims and proofs.
// `slot_of` is proved to give `slot`.

part of wiring

internal spec fn Wiring.zigzag(self) -> Zigzag {
  Zigzag { run: @run, rows: @rows_per_group(), turns_back: @runs is :back_and_forth }
}

// How many lamps a row group has in one row of panels.
internal spec fn Wiring.band_lamps(self) -> Int {
  opaque

  claim result > 0

  @width() * @rows_per_group()
}

internal spec fn Wiring.flash_bytes(self) -> Int {
  opaque

  claim result > 0

  (@panels_down * @band_lamps()).ceil_div(8)
}

internal spec fn Wiring.slots(self) -> Int { 8 * @row_groups * @flash_bytes() }

internal spec fn Wiring.along(self, is_mirrored: Bool, x: Int) -> Int {
  if is_mirrored { @width() - 1 - x } else { x }
}

internal spec fn Wiring.position(self, x: Int, y: Int) -> Int {
  opaque

  if not 0 <= y < @height() { return 0 }
  course = @course_of(y)
  course.panel_row * @band_lamps() + @zigzag().position(course.turn, @along(course.is_mirrored, x))
}

internal spec fn Wiring.slot(self, x: Int, y: Int) -> Int {
  opaque

  if not 0 <= y < @height() { return 0 }
  from_the_end((@course_of(y).group + 1) * @flash_bytes(), @position(x, y))
}

// Turns a position into its slot, or back again, where the wire's input is just before `end_byte`.
internal spec fn from_the_end(end_byte: Int, bit: Int) -> Int {
  8 * (end_byte - 1 - bit.floor_div(8)) + bit.floor_mod(8)
}

// The column and row of the lamp that has this slot, if any has.
internal spec fn Wiring.lamp_in(self, slot: Int) -> (Int, Int) {
  opaque

  group = slot.floor_div(8 * @flash_bytes())
  position = from_the_end((group + 1) * @flash_bytes(), slot)
  (panel_row, in_band) = (position.floor_div(@band_lamps()), position.floor_mod(@band_lamps()))
  is_upside_down = @chain is :serpentine and panel_row % 2 == 1
  x = @along((@input is :right) != is_upside_down, @zigzag().along_at(in_band))
  (x, @row_with(panel_row, group, @zigzag().turn_at(in_band)))
}

internal spec fn Wiring.row_with(self, panel_row: Int, group: Int, turn: Int) -> Int {
  opaque

  row = (if @first_row is :bottom { @rows_per_group() - 1 - turn } else { turn }) * @row_groups
    + group
  is_upside_down = @chain is :serpentine and panel_row % 2 == 1
  panel_row * @panel_height + if is_upside_down { @panel_height - 1 - row } else { row }
}

// All of the sign's lamps.
pub spec fn Wiring.face(self) -> Rect {
  Rect { left: 0, top: 0, width: @width(), height: @height() }
}

internal spec fn Wiring.holds(self, window: Rect) -> Bool {
  window.right() <= @width() and window.bottom() <= @height()
}

// Whether one of a window's lamps has this slot.
internal spec fn Wiring.is_in(self, window: Rect, slot: Int) -> Bool {
  (x, y) = @lamp_in(slot)
  window.has(x, y) and @slot(x, y) == slot
}
