part of content

// Whether it has all of the areas, and knows what's on the canvas that it draws in.
internal spec fn Content.is_for(self, ideal: Ideal, plane: [u8]) -> Bool {
  match self {
    :dark => ideal.areas.is_empty()
    :flat(flat) => flat.is_for(ideal, plane)
    :shaded(shaded) => shaded.is_for(ideal)
  }
}

// A page's content can't rely on what's in the scanner, since other pages draw there.
internal spec fn Content.is_for_page(self, ideal: Ideal) -> Bool {
  match self {
    :dark => false
    :flat(flat) => flat.own_plane is some(plane) and flat.is_for(ideal, plane)
    :shaded(shaded) => shaded.is_for(ideal)
  }
}

spec fn Flat.is_for(self, ideal: Ideal, plane: [u8]) -> Bool {
  @has_plan(plan_of(ideal, true), plane)
    and every area in ideal.areas { area.has_level(ideal.depth, @level) }
}

spec fn Flat.has_plan(self, plan: Plan, canvas: [u8]) -> Bool {
  plane = @own_plane else return @scene.is_at(plan, plan.areas.size, canvas)
  @scene.is_at(plan, plan.areas.size, plane)
    and plan.sheet.is_packed
    and plan.sheet.wiring.slots() <= 8 * plane.size
}

spec fn Shaded.is_for(self, ideal: Ideal) -> Bool {
  @scene.is_at(plan_of(ideal, false), ideal.areas.size, @levels)
    and @levels.size == ideal.wiring.slots()
}

spec fn plan_of(ideal: Ideal, is_packed: Bool) -> Plan {
  Plan {
    sheet: Sheet { wiring: ideal.wiring, is_packed },
    depth: ideal.depth,
    areas: ideal.areas,
    motion: ideal.motion,
  }
}

proof fn a_copy_has_the_same_lamps(plan: Plan, plane: [u8], canvas: [u8]) {
  spec sheet = plan.sheet

  require sheet.is_packed, sheet.wiring.slots() <= 8 * plane.size
  require plane.size <= canvas.size, canvas[..plane.size] == plane

  claim every x in 0..sheet.wiring.width() {
    every y in 0..sheet.wiring.height() { sheet.value(canvas, x, y) == sheet.value(plane, x, y) }
  }

  claim plan.load(canvas) == plan.load(plane)
}

proof fn same_digits(a: u8, b: u8, depth: Depth) {
  require a < 1 << depth,
    b < 1 << depth,
    every plane in 0..8 { plane >= depth or has_digit(a, plane) == has_digit(b, plane) }

  claim a == b by bits
}

proof fn a_shared_plane_is_right(
  ideal: Ideal,
  flat: Flat,
  lit: Int,
  span: Span,
  scanner: Scanner,
  dimming: Dimming,
) {
  spec gain = dimming.gain()
  spec rest = dimming.rest()
  spec plan = plan_of(ideal, true)
  spec level = scaled_level(flat.level, gain)
  spec plane = scanner.planes()
  spec wiring = ideal.wiring

  require scanner.is_for(wiring, ideal.depth), flat.is_for(ideal, plane), span.start < span.end
  require every moment in span.start..span.end { plan.is_drawn(plane, moment) }
  require ideal.power.is_dimming_for(
    dimming,
    :flat(flat.level, lit),
    lit * flat.level,
    wiring.row_groups,
    ideal.depth,
  )
  require lit == plan.load(plane)
  require scanner.newest().digits == (if rest is none { 0 } else { level }),
    scanner.newest().plane_stride == 0,
    scanner.newest().rest == (rest else 0)

  claim is_right(ideal, span, scanner.newest(), dimming is not :undimmed)

  prove every moment in span.start..span.end {
    is_ideal(ideal, moment, scanner.newest(), dimming is not :undimmed)
  } by {
    prove every x in 0..wiring.width() {
      every y in 0..wiring.height() {
        ideal.wanted_level(moment, x, y) == flat.level * plan.sheet.value(plane, x, y)
      }
    } by {
      prove plan.sheet.value(plane, x, y) == plan.value(moment, x, y)
      if ideal.areas.get(area_at(ideal.areas, x, y)) is some(area) {
        // Every lit dot of a flat area has the one level.
        a_dot_has_the_level(area, ideal.depth, flat.level, ideal.motion, moment, x, y)
      }
    }

    flat_levels_are_ideal(ideal, moment, plane, flat.level)
    prove ideal.is_too_costly(moment) == (rest is none)
    prove every x in 0..wiring.width() {
      every y in 0..wiring.height() {
        level_in(wiring, ideal.depth, scanner.newest(), x, y) == ideal.level(moment, x, y)
      }
    } by {
      a_lamp_has_its_digits(ideal, scanner, moment, x, y)
    }
  }

  an_ideal_frame_is_within_limit(ideal, span.start, scanner.newest(), dimming is not :undimmed)
}

proof fn flat_levels_are_ideal(ideal: Ideal, moment: Int, plane: [u8], wanted: u8) {
  spec plan = plan_of(ideal, true)
  spec wiring = ideal.wiring
  spec level =
    ideal.power.scaled_level(wanted, plan.load(plane) * wanted, wiring.row_groups, ideal.depth)

  require every x in 0..wiring.width() {
    every y in 0..wiring.height() {
      ideal.wanted_level(moment, x, y) == wanted * plan.sheet.value(plane, x, y)
    }
  }

  claim ideal.load(moment) == plan.load(plane) * wanted
  claim ideal.dimmed_load(moment) == plan.load(plane) * level
  claim every x in 0..wiring.width() {
    every y in 0..wiring.height() {
      ideal.dimmed_level(moment, x, y) == if is_set(plane, wiring.slot(x, y)) { level } else { 0 }
    }
  }

  sum_scaled(
    wiring.face().lamps(),
    wanted,
    ((x, y)) => plan.sheet.value(plane, x, y),
    ((x, y)) => Int(ideal.wanted_level(moment, x, y)),
  )
  flat_text_is_never_lifted(ideal, moment, wanted)
  sum_scaled(
    wiring.face().lamps(),
    level,
    ((x, y)) => plan.sheet.value(plane, x, y),
    ((x, y)) => Int(ideal.dimmed_level(moment, x, y)),
  )
}

proof fn flat_text_is_never_lifted(ideal: Ideal, moment: Int, level: u8) {
  require every x in 0..ideal.wiring.width() {
    every y in 0..ideal.wiring.height() {
      ideal.wanted_level(moment, x, y) == 0 or ideal.wanted_level(moment, x, y) == level
    }
  }

  claim not ideal.is_lifted(moment)
}

proof fn separate_planes_are_right(
  ideal: Ideal,
  shaded: Shaded,
  span: Span,
  scanner: Scanner,
  dimming: Dimming,
) {
  spec gain = dimming.gain()
  spec rest = dimming.rest()
  spec plan = plan_of(ideal, false)
  spec levels = shaded.levels
  spec wiring = ideal.wiring
  spec size = levels.size / 8 * ideal.depth

  require scanner.is_for(wiring, ideal.depth), shaded.is_for(ideal), span.start < span.end
  require every moment in span.start..span.end { plan.is_drawn(levels, moment) }
  require ideal.power.is_dimming_for(
    dimming,
    :shaded(levels),
    plan.load(levels),
    wiring.row_groups,
    ideal.depth,
  )
  require scanner.newest().rest == (rest else 0)
  require if rest is none {
    scanner.newest().digits == 0
  } else {
    scanner.newest().digits == 0xff and 8 * scanner.newest().plane_stride == levels.size
  }

  require size <= scanner.planes().size
  require every plane in 0..ideal.depth {
    has_digits(scanner.planes()[..size], plane, levels, gain, levels.size)
  }

  claim is_right(ideal, span, scanner.newest(), dimming is not :undimmed)

  prove every moment in span.start..span.end {
    is_ideal(ideal, moment, scanner.newest(), dimming is not :undimmed)
  } by {
    prove every x in 0..wiring.width() {
      every y in 0..wiring.height() {
        ideal.wanted_level(moment, x, y) == plan.sheet.value(levels, x, y)
      }
    } by {
      prove plan.sheet.value(levels, x, y) == plan.value(moment, x, y)
    }

    sum_same(
      wiring.face().lamps(),
      ((x, y)) => plan.sheet.value(levels, x, y),
      ((x, y)) => Int(ideal.wanted_level(moment, x, y)),
    )
    if dimming is :undimmed {
      an_undimmed_frame_is_left_alone(ideal, moment)
    } else {
      dimmed_levels_are_ideal(ideal, moment, levels, dimming)
    }

    prove ideal.is_too_costly(moment) == (rest is none)
    prove every x in 0..wiring.width() {
      every y in 0..wiring.height() {
        level_in(wiring, ideal.depth, scanner.newest(), x, y) == ideal.level(moment, x, y)
      }
    } by {
      slot = wiring.slot(x, y)
      prove ideal.wanted_level(moment, x, y) == levels[slot]
      prove every plane in 0..ideal.depth {
        rest is none
          or is_set(scanner.planes(), 8 * plane * scanner.newest().plane_stride + slot)
            == has_digit(ideal.level(moment, x, y), plane)
      } by {
        bit = plane * levels.size + slot
        prove is_set(scanner.planes(), bit) == is_set(scanner.planes()[..size], bit)
      }

      a_lamp_has_its_digits(ideal, scanner, moment, x, y)
    }
  }

  an_ideal_frame_is_within_limit(ideal, span.start, scanner.newest(), dimming is not :undimmed)
}

// Whether a canvas has the level that each lamp wants, and is dark in every other slot.
spec fn are_wanted(ideal: Ideal, moment: Int, levels: [u8]) -> Bool {
  sheet = Sheet { wiring: ideal.wiring, is_packed: false }
  sheet.has_dark_spares(levels)
    and levels.size == ideal.wiring.slots()
    and every x in 0..ideal.wiring.width() {
      every y in 0..ideal.wiring.height() {
        ideal.wanted_level(moment, x, y) == sheet.value(levels, x, y)
      }
    }
}

proof fn dimmed_levels_are_ideal(ideal: Ideal, moment: Int, levels: [u8], dimming: Dimming) {
  spec gain = dimming.gain()
  spec rest = dimming.rest()
  spec wiring = ideal.wiring

  require are_wanted(ideal, moment, levels), dimming is not :undimmed
  require ideal.power.is_dimming_for(
    dimming,
    :shaded(levels),
    ideal.load(moment),
    wiring.row_groups,
    ideal.depth,
  )

  claim ideal.power.is_rest_for(rest, ideal.dimmed_load(moment), wiring.row_groups, ideal.depth)
  claim dimming is :to_darkness or every x in 0..wiring.width() {
    every y in 0..wiring.height() {
      ideal.dimmed_level(moment, x, y) == scaled_level(ideal.wanted_level(moment, x, y), gain)
    }
  }

  levels_are_lifted_with_their_frame(ideal, moment, levels)
  prove every x in 0..wiring.width() {
    every y in 0..wiring.height() {
      dimming is :to_darkness
        or ideal.dimmed_level(moment, x, y) == scaled_level(ideal.wanted_level(moment, x, y), gain)
    }
  } by {
    prove ideal.wanted_level(moment, x, y) == levels[wiring.slot(x, y)]
  }

  (load, highest) = (ideal.load(moment), highest_of(levels))
  if ideal.is_lifted(moment) {
    a_sum_over_wanted_levels(ideal, moment, levels, level => Int(lifted(level, highest)))
    prove ideal.dimmed_load(moment) == levels.sum(level => Int(lifted(level, highest)))
  } else {
    a_sum_over_wanted_levels(
      ideal,
      moment,
      levels,
      level => Int(ideal.power.scaled_level(level, load, wiring.row_groups, ideal.depth)),
    )
    prove ideal.dimmed_load(moment) == levels.sum(
      level => Int(ideal.power.scaled_level(level, load, wiring.row_groups, ideal.depth))
    )
  }
}

proof fn levels_are_lifted_with_their_frame(ideal: Ideal, moment: Int, levels: [u8]) {
  spec wiring = ideal.wiring
  spec scaled_highest =
    ideal.power.scaled_level(highest_of(levels), ideal.load(moment), wiring.row_groups, ideal.depth)

  require are_wanted(ideal, moment, levels)

  claim ideal.highest_level(moment) == highest_of(levels)
  claim ideal.is_lifted(moment)
    == ideal.power.lifts(levels, scaled_highest, wiring.row_groups, ideal.depth)

  (lamps, highest) = (wiring.face().lamps(), highest_of(levels))
  lamps_and_slots_have_the_same_levels(ideal, moment, levels)
  a_sum_over_wanted_levels(ideal, moment, levels, level => Int(lifted(level, highest)))
  prove ideal.lifted_load(moment) == levels.sum(level => Int(lifted(level, highest)))
  prove every (x, y) in lamps { ideal.scaled_level(moment, x, y) <= scaled_highest }
}

proof fn lamps_and_slots_have_the_same_levels(ideal: Ideal, moment: Int, levels: [u8]) {
  require are_wanted(ideal, moment, levels)

  claim ideal.highest_level(moment) == highest_of(levels)
  claim ideal.has_contrast(moment) == levels.any(level => 0 < level < highest_of(levels))

  (wiring, face) = (ideal.wiring, ideal.wiring.face())
  prove every (x, y) in face.lamps() { levels.has(ideal.wanted_level(moment, x, y)) } by {
    prove ideal.wanted_level(moment, x, y) == levels[wiring.slot(x, y)]
  }

  prove every slot, level in levels {
    level == 0 or any (x, y) in face.lamps() { ideal.wanted_level(moment, x, y) == level }
  } by {
    (x, y) = wiring.lamp_in(slot)
    is_listed(face, face.height, x, y)
    prove level == 0 or (face.lamps().has((x, y)) and ideal.wanted_level(moment, x, y) == level)
  }

  prove ideal.highest_level(moment) == highest_of(levels)
}

proof fn a_sum_over_wanted_levels(ideal: Ideal, moment: Int, levels: [u8], f: fn(u8) -> Int) {
  spec wiring = ideal.wiring
  spec sheet = Sheet { wiring, is_packed: false }

  require are_wanted(ideal, moment, levels), f(0) == 0

  claim levels.sum(f) == wiring.face().lamps().sum(((x, y)) => f(ideal.wanted_level(moment, x, y)))

  a_sum_over_slots(sheet, levels, f)

  // This step spares the prover a long search.
  prove every (x, y) in wiring.face().lamps() {
    (levels.get(wiring.slot(x, y)) else 0) == ideal.wanted_level(moment, x, y)
  } by {
    prove ideal.wanted_level(moment, x, y) == sheet.value(levels, x, y)
  }
}

proof fn a_lamp_has_its_digits(ideal: Ideal, scanner: Scanner, moment: Int, x: Int, y: Int) {
  spec frame = scanner.newest()
  spec slot = ideal.wiring.slot(x, y)
  spec level = ideal.level(moment, x, y)

  require scanner.is_for(ideal.wiring, ideal.depth), ideal.wiring.face().has(x, y)
  require every plane in 0..ideal.depth {
    has_digit(level, plane)
      == (has_digit(frame.digits, plane)
        and is_set(scanner.planes(), 8 * plane * frame.plane_stride + slot))
  }

  claim level_in(ideal.wiring, ideal.depth, frame, x, y) == level

  same_digits(level_in(ideal.wiring, ideal.depth, frame, x, y), level, ideal.depth)
}
