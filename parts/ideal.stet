// Says what a sign should show, a lamp at a time. The real drawing is proved to give just this.

import ./area { Area, area_at, dot_level }
import ./page { Page }
import ./planes { Depth, highest_of }
import ./power { Power, Rest, lifted, shares_keep_to_the_limit }
import ./scanner { Frame }
import ./scroll { Motion, Span, all_time }
import ./wiring { Wiring }

part proofs/ideal

pub spec data Ideal {
  wiring: Wiring,
  depth: Depth,
  power: Power,
  areas: List<Area>,
  motion: Motion = :looping,
}

// What the same sign should show in each of a page's turns.
pub spec fn Ideal.of_page(self, page: Page) -> Ideal {
  Ideal { ..self, areas: page.areas, motion: :once }
}

// A lamp's level before any dimming, some microseconds after `show` or into a page's turn.
pub spec fn Ideal.wanted_level(self, moment: Int, x: Int, y: Int) -> u8 {
  opaque

  claim result < 1 << @depth

  area = @areas.get(area_at(@areas, x, y)) else return 0
  dot_level(area.shade_at(moment, x, y, @motion), area.brightness, @depth)
}

// Whether a lamp has a dot of shade 128 or more, in an area whose brightness is above 0.
pub spec fn Ideal.has_strong_dot(self, moment: Int, x: Int, y: Int) -> Bool {
  area = @areas.get(area_at(@areas, x, y)) else return false
  area.shade_at(moment, x, y, @motion) >= 128 and area.brightness > 0
}

pub spec fn Ideal.highest_level(self, moment: Int) -> u8 {
  opaque

  spec lamps = @wiring.face().lamps()

  claim every (x, y) in lamps { @wanted_level(moment, x, y) <= result }
  claim result == 0 or any (x, y) in lamps { @wanted_level(moment, x, y) == result }

  highest_of(@wiring.face().lamps().map(((x, y)) => @wanted_level(moment, x, y)))
}

// Whether the lit lamps don't all want the same level.
pub spec fn Ideal.has_contrast(self, moment: Int) -> Bool {
  opaque

  any (x, y) in @wiring.face().lamps() { 0 < @wanted_level(moment, x, y) < @highest_level(moment) }
}

// Whether a lamp wants the frame's highest level, and some other lit lamp wants less.
pub spec fn Ideal.stands_out(self, moment: Int, x: Int, y: Int) -> Bool {
  @has_contrast(moment) and @wanted_level(moment, x, y) == @highest_level(moment)
}

pub spec fn Ideal.load(self, moment: Int) -> Int {
  opaque

  claim result >= 0

  @wiring.face().lamps().sum(((x, y)) => Int(@wanted_level(moment, x, y)))
}

// Whether the limit, saved up over the longest rest, would pay for every lit lamp at this level.
pub spec fn Ideal.can_afford_level(self, moment: Int, level: u8) -> Bool {
  lit_lamps = @wiring.face().lamps().sum(((x, y)) => Int(@wanted_level(moment, x, y) > 0))
  @power.lamp_milliwatts * lit_lamps * level <= @power.limit_milliwatts * 65_535
}

pub spec fn Ideal.can_afford_text(self, moment: Int) -> Bool { @can_afford_level(moment, 1) }

pub spec fn Ideal.is_dimmed(self, moment: Int) -> Bool {
  not @power.allows(@load(moment), @wiring.row_groups, @depth)
}

// A lamp's level, if every lit lamp keeps the same share, or else level 1.
pub spec fn Ideal.scaled_level(self, moment: Int, x: Int, y: Int) -> u8 {
  @power.scaled_level(@wanted_level(moment, x, y), @load(moment), @wiring.row_groups, @depth)
}

pub spec fn Ideal.lifted_level(self, moment: Int, x: Int, y: Int) -> u8 {
  lifted(@wanted_level(moment, x, y), @highest_level(moment))
}

pub spec fn Ideal.lifted_load(self, moment: Int) -> Int {
  opaque

  @wiring.face().lamps().sum(((x, y)) => Int(@lifted_level(moment, x, y)))
}

// A frame is lifted if scaling would bring every lit lamp to level 1, though they don't all want
// the same level, and a rest can pay for lifting it.
pub spec fn Ideal.is_lifted(self, moment: Int) -> Bool {
  opaque

  @has_contrast(moment)
    and @power.allows_with_rest(@lifted_load(moment), @wiring.row_groups, @depth, 65_535)
    and every (x, y) in @wiring.face().lamps() { @scaled_level(moment, x, y) <= 1 }
}

// A lamp's level after any dimming.
pub spec fn Ideal.dimmed_level(self, moment: Int, x: Int, y: Int) -> u8 {
  if @is_lifted(moment) { @lifted_level(moment, x, y) } else { @scaled_level(moment, x, y) }
}

pub spec fn Ideal.dimmed_load(self, moment: Int) -> Int {
  opaque

  @wiring.face().lamps().sum(((x, y)) => Int(@dimmed_level(moment, x, y)))
}

// Whether even the longest rest would leave the dimmed frame over the limit.
pub spec fn Ideal.is_too_costly(self, moment: Int) -> Bool {
  @power.is_rest_for(none, @dimmed_load(moment), @wiring.row_groups, @depth)
}

// A lamp's final level.
pub spec fn Ideal.level(self, moment: Int, x: Int, y: Int) -> u8 {
  if @is_too_costly(moment) { 0 } else { @dimmed_level(moment, x, y) }
}

// Whether this is the shortest rest that pays for the final levels.
pub spec fn Ideal.has_rest(self, moment: Int, rest: Rest) -> Bool {
  if @is_too_costly(moment) { return rest == 0 }
  @power.is_rest_for(rest, @dimmed_load(moment), @wiring.row_groups, @depth)
}

// Whether a real frame has the final levels and the rest for a moment, and is rightly said to be
// dimmed or not.
internal spec fn is_ideal(ideal: Ideal, moment: Int, frame: Frame, is_dimmed: Bool) -> Bool {
  opaque

  is_dimmed == ideal.is_dimmed(moment)
    and ideal.has_rest(moment, frame.rest)
    and every x in 0..ideal.wiring.width() {
      every y in 0..ideal.wiring.height() {
        level_in(ideal.wiring, ideal.depth, frame, x, y) == ideal.level(moment, x, y)
      }
    }
}

internal spec fn is_within_limit(wiring: Wiring, depth: Depth, power: Power, frame: Frame) -> Bool {
  opaque

  lit_ticks = wiring.face().lamps().sum(((x, y)) => Int(level_in(wiring, depth, frame, x, y)))
  power.allows_with_rest(lit_ticks, wiring.row_groups, depth, frame.rest)
}

internal spec fn level_in(wiring: Wiring, depth: Depth, frame: Frame, x: Int, y: Int) -> u8 {
  frame.level(wiring.flash_bytes(), depth, wiring.slot(x, y))
}

internal spec fn is_right(ideal: Ideal, span: Span, frame: Frame, is_dimmed: Bool) -> Bool {
  is_within_limit(ideal.wiring, ideal.depth, ideal.power, frame)
    and every moment in span.start..span.end { is_ideal(ideal, moment, frame, is_dimmed) }
}

pub proof fn an_ideal_keeps_to_the_limit(ideal: Ideal, moment: Int, rest: Rest) {
  require ideal.has_rest(moment, rest)

  spec lit_ticks = ideal.wiring.face().lamps().sum(((x, y)) => Int(ideal.level(moment, x, y)))

  claim ideal.power.allows_with_rest(lit_ticks, ideal.wiring.row_groups, ideal.depth, rest)

  // The frame is either dark, or just what its rest was chosen for.
  prove lit_ticks == if ideal.is_too_costly(moment) { 0 } else { ideal.dimmed_load(moment) }
}

// A frame that's within the limit keeps its levels, and has no rest.
pub proof fn an_undimmed_frame_is_left_alone(ideal: Ideal, moment: Int) {
  require not ideal.is_dimmed(moment)

  claim every x: Int {
    every y: Int {
      ideal.level(moment, x, y) == ideal.wanted_level(moment, x, y)
    }
  }

  claim every rest: Rest { ideal.has_rest(moment, rest) == (rest == 0) }
  claim ideal.dimmed_load(moment) == ideal.load(moment)

  // Any contrast needs a level above 1, and scaling leaves that as it is.
  prove not ideal.is_lifted(moment)

  // So no lamp is changed.
  prove every x: Int {
    every y: Int {
      ideal.dimmed_level(moment, x, y) == ideal.wanted_level(moment, x, y)
    }
  }
}

// The shares alone keep to the limit, so a rest has at most one tick of each lit lamp to pay for.
pub proof fn affordable_text_stays_lit(ideal: Ideal, moment: Int) {
  claim if ideal.can_afford_text(moment) { not ideal.is_too_costly(moment) }

  (lamps, groups) = (ideal.wiring.face().lamps(), ideal.wiring.row_groups)
  load = ideal.load(moment)
  levels = lamps.map(((x, y)) => ideal.wanted_level(moment, x, y))
  shares_keep_to_the_limit(ideal.power, levels, load, groups, ideal.depth)
  shares = levels.sum(level => Int(ideal.power.share_of(level, load, groups, ideal.depth)))
  lit_lamps = lamps.sum(((x, y)) => Int(ideal.wanted_level(moment, x, y) > 0))
  if ideal.is_lifted(moment) {
    prove ideal.dimmed_load(moment) == ideal.lifted_load(moment)
  } else {
    // This step spares the prover a long search.
    sum_same(
      lamps,
      ((x, y)) => Int(ideal.dimmed_level(moment, x, y)),
      ((x, y)) => Int(ideal.scaled_level(moment, x, y)),
    )
    prove ideal.dimmed_load(moment) <= shares + lit_lamps
  }
}

// Either some lamp's share is above level 1, and then so is that of the highest, or it's lifted.
pub proof fn affordable_text_stays_above_level_1(ideal: Ideal, moment: Int, x: Int, y: Int) {
  require ideal.wiring.face().has(x, y)

  claim if ideal.can_afford_level(moment, 2) and ideal.stands_out(moment, x, y) {
    ideal.level(moment, x, y) > 1
  }

  if ideal.can_afford_level(moment, 2) and ideal.stands_out(moment, x, y) {
    (lamps, groups) = (ideal.wiring.face().lamps(), ideal.wiring.row_groups)
    lit_lamps = lamps.sum(((column, row)) => Int(ideal.wanted_level(moment, column, row) > 0))
    affordable_text_stays_lit(ideal, moment)
    prove ideal.lifted_load(moment) <= 2 * lit_lamps
    prove ideal.power.allows_with_rest(ideal.lifted_load(moment), groups, ideal.depth, 65_535)
    prove every (column, row) in lamps {
      ideal.scaled_level(moment, column, row) <= ideal.scaled_level(moment, x, y)
    }
  }
}
