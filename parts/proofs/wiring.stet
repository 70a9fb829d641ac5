part of wiring

pub proof fn a_lamp_has_its_own_slot(wiring: Wiring, x: Int, y: Int) {
  require 0 <= x < wiring.width(), 0 <= y < wiring.height()

  spec slot = wiring.slot(x, y)
  spec flash_bits = 8 * wiring.flash_bytes()

  claim wiring.lamp_in(slot) == (x, y) and 0 <= slot < wiring.slots()
  claim 0 <= wiring.position(x, y) < wiring.panels_down * wiring.band_lamps() <= flash_bits
  claim 0 <= slot - wiring.course_of(y).group * flash_bits < flash_bits

  course = wiring.course_of(y)
  along = wiring.along(course.is_mirrored, x)
  in_band = wiring.zigzag().position(course.turn, along)
  whole_zigzags(wiring.zigzag(), course.turn, along, wiring.width())
  position_tells_the_lamp(wiring.zigzag(), course.turn, along)
  divides_into(wiring.position(x, y), wiring.band_lamps(), course.panel_row, in_band)
  prove 0 <= wiring.position(x, y) < wiring.panels_down * wiring.band_lamps()
  divides_into(slot, flash_bits, course.group, slot - course.group * flash_bits)
  prove from_the_end((course.group + 1) * wiring.flash_bytes(), slot) == wiring.position(x, y)
}

pub proof fn runs_divide_the_width(wiring: Wiring) { claim wiring.width() % wiring.run == 0 }

proof fn position_is_nested(wiring: Wiring, x: Size, y: Size, along: Int, in_run: Int) {
  require x < wiring.width(), y < wiring.height()

  spec course = wiring.course_of(y)
  spec zigzags = course.panel_row * (wiring.width() / wiring.run) + along / wiring.run

  require along == wiring.along(course.is_mirrored, x)
  require in_run == wiring.zigzag().in_run(course.turn, along % wiring.run)

  claim wiring.position(x, y)
    == (zigzags * wiring.rows_per_group() + course.turn) * wiring.run + in_run
  claim wiring.position(x, y) < wiring.panels_down * wiring.band_lamps()

  a_lamp_has_its_own_slot(wiring, x, y)
  runs_divide_the_width(wiring)
  prove wiring.band_lamps() == wiring.width() / wiring.run * wiring.rows_per_group() * wiring.run
  prove wiring.zigzag().position(course.turn, along)
    == (along / wiring.run * wiring.rows_per_group() + course.turn) * wiring.run + in_run
}

pub proof fn a_slot_tells_its_lamp(wiring: Wiring, x: Int, y: Int) {
  about wiring.slot(x, y)

  claim if wiring.face().has(x, y) {
    wiring.lamp_in(wiring.slot(x, y)) == (x, y) and 0 <= wiring.slot(x, y) < wiring.slots()
  } by {
    a_lamp_has_its_own_slot(wiring, x, y)
  }
}

proof fn a_band_is_whole_zigzags(wiring: Wiring) {
  claim wiring.band_lamps()
    == wiring.width() / wiring.run * (wiring.panel_height / wiring.row_groups) * wiring.run

  runs_divide_the_width(wiring)
}
