part of scene

// Whether a canvas has the first `added` areas, with each marquee as it was last drawn.
spec fn Plan.is_staged<P: Pattern + Owned>(
  self,
  added: Int,
  marquees: [Marquee<P>],
  canvas: [u8],
) -> Bool {
  opaque

  (every i in 0..marquees.size {
    @has_marquee(added, marquees[i]) and @shows(marquees[i], canvas)
  })
    and are_apart(marquees)
    and every x in 0..@sheet.wiring.width() {
      every y in 0..@sheet.wiring.height() {
        is_moving(marquees, x, y) or @is_still(added, @sheet.value(canvas, x, y), x, y)
      }
    }
}

// Whether a lamp with this value is waiting for its area in the dark, or else is right for good.
spec fn Plan.is_still(self, added: Int, value: Int, x: Int, y: Int) -> Bool {
  if area_at(@areas, x, y) >= added {
    value == 0
  } else {
    every moment: Int { value == @value(moment, x, y) }
  }
}

spec fn Marquee.offset_at(self, moment: Int) -> Int {
  @shortcut.stored_offset(
    Columns(@playhead.motion.offset_at(@playhead.scroll, @playhead.offsets, moment))
  )
}

spec fn is_moving<P: Pattern + Owned>(marquees: [Marquee<P>], x: Int, y: Int) -> Bool {
  any i in 0..marquees.size { marquees[i].pattern.window().has(x, y) }
}

spec fn are_apart<P: Pattern + Owned>(marquees: [Marquee<P>]) -> Bool {
  every i in 0..marquees.size {
    every j in 0..marquees.size {
      i == j or not marquees[i].pattern.window().overlaps(marquees[j].pattern.window())
    }
  }
}

// Whether a marquee's lamps are in an area that has been added, and get the right text at any
// moment.
spec fn Plan.has_marquee<P: Pattern + Owned>(self, added: Int, marquee: Marquee<P>) -> Bool {
  (pattern, window) = (marquee.pattern, marquee.pattern.window())
  pattern.sheet() == @sheet
    and @sheet.wiring.holds(window)
    and every x in window.left..window.right() {
      every y in window.top..window.bottom() {
        area_at(@areas, x, y) < added and every moment: Int {
          @value(moment, x, y) == pattern.value(marquee.offset_at(moment), x, y)
        }
      }
    }
}

// Whether a canvas has a marquee's load, and its text if it has been drawn yet.
spec fn Plan.shows<P: Pattern + Owned>(self, marquee: Marquee<P>, canvas: [u8]) -> Bool {
  opaque

  (playhead, window) = (marquee.playhead, marquee.pattern.window())
  marquee.load == @sheet.load(canvas, window)
    and (playhead.steady.start >= playhead.steady.end or every x in window.left..window.right() {
      every y in window.top..window.bottom() {
        @sheet.value(canvas, x, y) == marquee.pattern.value(marquee.offset(), x, y)
      }
    })
}

// Whether none of the first `count` marquees moves during a span.
spec fn are_steady<P: Pattern + Owned>(marquees: [Marquee<P>], count: Int, span: Span) -> Bool {
  every i in 0..min(count, marquees.size) {
    marquees[i].playhead.steady.start <= span.start and span.end <= marquees[i].playhead.steady.end
  }
}

spec fn is_same_outside(sheet: Sheet, window: Rect, before: [u8], after: [u8]) -> Bool {
  every x in 0..sheet.wiring.width() {
    every y in 0..sheet.wiring.height() {
      window.has(x, y) or sheet.value(after, x, y) == sheet.value(before, x, y)
    }
  }
}

proof fn a_blank_canvas_is_staged(plan: Plan, canvas: [u8]) {
  require every byte in canvas { byte == 0 }

  claim plan.load(canvas) == 0
  claim every x in 0..plan.sheet.wiring.width() {
    every y in 0..plan.sheet.wiring.height() {
      plan.is_still(0, plan.sheet.value(canvas, x, y), x, y)
    }
  }

  prove every x in 0..plan.sheet.wiring.width() {
    every y in 0..plan.sheet.wiring.height() { plan.sheet.value(canvas, x, y) == 0 }
  }
}

proof fn a_dark_window_has_no_load(sheet: Sheet, canvas: [u8], window: Rect) {
  require every x in window.left..window.right() {
    every y in window.top..window.bottom() { sheet.value(canvas, x, y) == 0 }
  }

  claim sheet.load(canvas, window) == 0
}

proof fn the_load_changes_with_the_window(sheet: Sheet, window: Rect, before: [u8], after: [u8]) {
  require sheet.wiring.holds(window), is_same_outside(sheet, window, before, after)

  spec face = sheet.wiring.face()

  claim sheet.load(after, face) - sheet.load(before, face)
    == sheet.load(after, window) - sheet.load(before, window)

  prove every lamp in window.lamps() { face.lamps().has(lamp) } by {
    is_listed(face, face.height, lamp.0, lamp.1)
  }

  prove every lamp in face.lamps() {
    not window.has(lamp.0, lamp.1) or window.lamps().has(lamp)
  } by {
    is_listed(window, window.height, lamp.0, lamp.1)
  }

  sum_of_a_part(
    window.lamps(),
    face.lamps(),
    ((x, y)) => sheet.value(after, x, y) - sheet.value(before, x, y),
  )
}

proof fn a_marquee_is_left_alone<P: Pattern + Owned>(
  plan: Plan,
  marquee: Marquee<P>,
  window: Rect,
  before: [u8],
  after: [u8],
) {
  spec own = marquee.pattern.window()

  require plan.sheet.wiring.holds(own), not own.overlaps(window)
  require plan.shows(marquee, before), is_same_outside(plan.sheet, window, before, after)

  claim plan.shows(marquee, after)

  sum_same(
    own.lamps(),
    ((x, y)) => plan.sheet.value(before, x, y),
    ((x, y)) => plan.sheet.value(after, x, y),
  )
}

// The plan has nothing on an area's lamps but what its pattern draws.
proof fn a_pattern_follows_the_plan<P: Pattern + Owned>(
  plan: Plan,
  index: Int,
  pattern: P,
  x: Int,
  y: Int,
) {
  require can_show(plan.sheet.wiring, plan.areas), 0 <= index < plan.areas.size

  spec area = plan.areas[index]

  require area.is_cut_as(pattern, plan.sheet, plan.depth)

  claim if pattern.window().has(x, y) { area_at(plan.areas, x, y) == index }
  claim every moment: Int {
    if area_at(plan.areas, x, y) == index {
      plan.value(moment, x, y)
        == if pattern.window().has(x, y) {
          pattern.value(area.stored_offset_at(plan.motion, moment), x, y)
        } else {
          0
        }
    }
  } by {
    a_pattern_shows_its_area(area, pattern, plan.sheet, plan.depth, plan.motion, moment, x, y)
  }
}

// The next area's window is still dark, and no marquee draws there.
proof fn the_next_window_is_free<P: Pattern + Owned>(
  plan: Plan,
  added: Int,
  marquees: [Marquee<P>],
  canvas: [u8],
  pattern: P,
) {
  require can_show(plan.sheet.wiring, plan.areas), 0 <= added < plan.areas.size
  require plan.is_staged(added, marquees, canvas),
    plan.areas[added].is_cut_as(pattern, plan.sheet, plan.depth)

  spec window = pattern.window()

  claim plan.sheet.wiring.holds(window) and plan.sheet.load(canvas, window) == 0
  claim every i in 0..marquees.size { not marquees[i].pattern.window().overlaps(window) } by {
    other = marquees[i].pattern.window()
    a_pattern_follows_the_plan(
      plan,
      added,
      pattern,
      max(other.left, window.left),
      max(other.top, window.top),
    )
  }

  prove every x in window.left..window.right() {
    every y in window.top..window.bottom() { plan.sheet.value(canvas, x, y) == 0 }
  } by {
    a_pattern_follows_the_plan(plan, added, pattern, x, y)
    prove not is_moving(marquees, x, y)
  }

  a_dark_window_has_no_load(plan.sheet, canvas, window)
}

proof fn a_marquee_is_added<P: Pattern + Owned>(
  plan: Plan,
  added: Int,
  marquees: [Marquee<P>],
  canvas: [u8],
  marquee: Marquee<P>,
) {
  require can_show(plan.sheet.wiring, plan.areas), 0 <= added < plan.areas.size

  spec area = plan.areas[added]
  spec playhead = marquee.playhead

  require plan.is_staged(added, marquees, canvas),
    area.is_cut_as(marquee.pattern, plan.sheet, plan.depth)
  require area.moves(),
    area.scroll == playhead.scroll,
    playhead.motion == plan.motion,
    playhead.offsets == area.offsets(plan.motion)
  require marquee.shortcut == area.shortcut(),
    marquee.load == 0,
    playhead.steady.start >= playhead.steady.end

  claim plan.is_staged(added + 1, marquees + [marquee], canvas)

  (more, window) = (marquees + [marquee], marquee.pattern.window())
  the_next_window_is_free(plan, added, marquees, canvas, marquee.pattern)
  prove every x in window.left..window.right() {
    every y in window.top..window.bottom() {
      area_at(plan.areas, x, y) == added and every moment: Int {
        plan.value(moment, x, y) == marquee.pattern.value(marquee.offset_at(moment), x, y)
      }
    }
  } by {
    a_pattern_follows_the_plan(plan, added, marquee.pattern, x, y)
  }

  prove plan.has_marquee(added + 1, marquee) and plan.shows(marquee, canvas)

  prove every x in 0..plan.sheet.wiring.width() {
    every y in 0..plan.sheet.wiring.height() {
      is_moving(more, x, y) or plan.is_still(added + 1, plan.sheet.value(canvas, x, y), x, y)
    }
  } by {
    prove not more[marquees.size].pattern.window().has(x, y) and not is_moving(marquees, x, y)
  }
}

proof fn still_text_is_added<P: Pattern + Owned>(
  plan: Plan,
  added: Int,
  marquees: [Marquee<P>],
  before: [u8],
  after: [u8],
  pattern: P,
) {
  require can_show(plan.sheet.wiring, plan.areas), 0 <= added < plan.areas.size

  spec area = plan.areas[added]
  spec window = pattern.window()

  require plan.is_staged(added, marquees, before),
    area.is_cut_as(pattern, plan.sheet, plan.depth),
    not area.moves()
  require plan.sheet.is_filled(window, before, after, (x, y) => pattern.value(0, x, y))

  claim plan.is_staged(added + 1, marquees, after)
  claim plan.load(after) == plan.load(before) + plan.sheet.load(after, window)

  the_next_window_is_free(plan, added, marquees, before, pattern)
  the_load_changes_with_the_window(plan.sheet, window, before, after)
  prove every i in 0..marquees.size {
    plan.has_marquee(added + 1, marquees[i]) and plan.shows(marquees[i], after)
  } by {
    a_marquee_is_left_alone(plan, marquees[i], window, before, after)
  }

  prove every x in 0..plan.sheet.wiring.width() {
    every y in 0..plan.sheet.wiring.height() {
      is_moving(marquees, x, y) or plan.is_still(added + 1, plan.sheet.value(after, x, y), x, y)
    }
  } by {
    a_pattern_follows_the_plan(plan, added, pattern, x, y)
  }
}

proof fn a_marquee_moves<P: Pattern + Owned>(
  plan: Plan,
  added: Int,
  marquees: [Marquee<P>],
  before: [u8],
  after: [u8],
  index: Int,
  moved: Marquee<P>,
) {
  require plan.is_staged(added, marquees, before), 0 <= index < marquees.size

  spec window = moved.pattern.window()
  spec playhead = marquees[index].playhead

  require identical(moved.pattern, marquees[index].pattern),
    moved.shortcut == marquees[index].shortcut
  require moved.playhead.scroll == playhead.scroll,
    moved.playhead.offsets == playhead.offsets,
    moved.playhead.motion == playhead.motion
  require moved.pattern.sheet()
    .is_filled(window, before, after, (x, y) => moved.pattern.value(moved.offset(), x, y))
  require moved.load == moved.pattern.sheet().load(after, window)

  claim plan.is_staged(added, marquees.with_item_at(index, moved), after)
  claim plan.load(after) == plan.load(before) - marquees[index].load + moved.load

  now = marquees.with_item_at(index, moved)
  prove plan.has_marquee(added, marquees[index]) and plan.shows(marquees[index], before)
  the_load_changes_with_the_window(plan.sheet, window, before, after)
  prove every i in 0..now.size {
    plan.has_marquee(added, now[i]) and plan.shows(now[i], after)
  } by {
    if i != index {
      a_marquee_is_left_alone(plan, marquees[i], window, before, after)
    }
  }

  prove every x in 0..plan.sheet.wiring.width() {
    every y in 0..plan.sheet.wiring.height() {
      is_moving(now, x, y) or plan.is_still(added, plan.sheet.value(after, x, y), x, y)
    }
  } by {
    prove not is_moving(marquees, x, y)
  }
}

proof fn a_steady_scene_is_drawn<P: Pattern + Owned>(
  plan: Plan,
  marquees: [Marquee<P>],
  canvas: [u8],
  span: Span,
) {
  require plan.is_staged(plan.areas.size, marquees, canvas),
    are_steady(marquees, marquees.size, span)

  claim every moment in span.start..span.end { plan.is_drawn(canvas, moment) } by {
    prove every x in 0..plan.sheet.wiring.width() {
      every y in 0..plan.sheet.wiring.height() {
        plan.sheet.value(canvas, x, y) == plan.value(moment, x, y)
      }
    } by {
      if marquees.find_where(marquee => marquee.pattern.window().has(x, y)) is some(i) {
        prove plan.has_marquee(plan.areas.size, marquees[i]) and plan.shows(marquees[i], canvas)
      }
    }
  }
}
