part of sign

// A flash that's due lights just those lamps of its group whose level has its plane's digit.
pub proof fn a_flash_lights_its_digit(sign: Sign, flash: Flash, later: Int, x: Size, y: Size) {
  require sign.is_due(flash, later), later >= 0, x < sign.wiring.width(), y < sign.wiring.height()

  spec plane = (sign.sent() + later) / sign.wiring.row_groups

  claim flash.ticks == if plane < sign.depth { 1 << plane } else { sign.rest_shown() }
  claim flash.lights(sign.wiring, x, y)
    == (flash.group == sign.wiring.course_of(y).group and has_digit(sign.level_shown(x, y), plane))

  a_lamp_has_its_own_slot(sign.wiring, x, y)
  a_flash_has_its_digits(
    sign.scanner,
    flash,
    later,
    from_the_end(flash.bits.size, sign.wiring.position(x, y)),
  )
}

// The part of a lamp's level that the first flashes of a refresh have shown.
pub spec fn ticks_after(wiring: Wiring, level: u8, y: Size, flashes: Int) -> Int {
  opaque

  require y < wiring.height(), flashes >= 0

  claim if flashes == 0 { result == 0 }
  claim every depth in 1..=8 {
    if flashes >= depth * wiring.row_groups and level < 1 << depth { result == level }
  }

  groups = wiring.row_groups
  low_digits(level, flashes / groups + Int(flashes % groups > wiring.course_of(y).group))
}

spec fn low_digits(level: u8, count: Int) -> Int {
  from_digits(digit => digit < count and has_digit(level, digit))
}

pub proof fn one_more_flash(sign: Sign, flash: Flash, x: Size, y: Size) {
  require x < sign.wiring.width(), y < sign.wiring.height(), sign.is_due(flash, 0)

  spec level = sign.level_shown(x, y)
  spec sent = sign.sent()

  claim ticks_after(sign.wiring, level, y, sent + 1)
    == ticks_after(sign.wiring, level, y, sent)
      + if flash.lights(sign.wiring, x, y) { flash.ticks } else { 0 }

  a_flash_lights_its_digit(sign, flash, 0, x, y)
  groups = sign.wiring.row_groups
  if sent % groups + 1 == groups {
    divides_into(sent + 1, groups, sent / groups + 1, 0)
  } else {
    divides_into(sent + 1, groups, sent / groups, sent % groups + 1)
  }

  prove every plane in 0..8 {
    low_digits(level, plane + 1)
      == low_digits(level, plane) + if has_digit(level, plane) { 1 << plane } else { 0 }
  }
}

// How long the first flashes of this refresh take.
pub spec fn Sign.time_after(self, flashes: Int) -> Int {
  groups = @wiring.row_groups
  plane = min(max(flashes / groups, 0), @depth)
  groups * ((1 << plane) - 1)
    + (flashes - plane * groups) * if plane < @depth { 1 << plane } else { @rest_shown() }
}

pub proof fn a_flash_takes_its_time(sign: Sign, flash: Flash) {
  require sign.is_due(flash, 0)

  spec sent = sign.sent()

  claim sign.time_after(sent + 1) == sign.time_after(sent) + flash.ticks

  groups = sign.wiring.row_groups
  if sent % groups + 1 == groups {
    divides_into(sent + 1, groups, sent / groups + 1, 0)
  } else {
    divides_into(sent + 1, groups, sent / groups, sent % groups + 1)
  }
}

pub proof fn a_refresh_pays_for_its_lamps(sign: Sign) {
  claim sign.power.allows_with_rest(
    sign.load_drawn(),
    sign.wiring.row_groups,
    sign.depth,
    sign.rest_drawn(),
  )
}
