// Says what a sign should show, a lamp at a time. The real drawing is proved to give just this.

import ./area { Area, area_at, dot_level }
import ./page { Page }
import ./planes { Depth, highest_of }
import ./power { Power, Rest, shares_keep_to_the_limit }
import ./scroll { Motion }
import ./wiring { Wiring }

pub spec data Ideal {
  wiring: Wiring,
  depth: Depth,
  power: Power,
  areas: List<Area>,
  motion: Motion = :looping,
}

// What the same sign should show in each of a page's turns.
pub spec fn Ideal.of_page(self, page: Page) -> Ideal {
  Ideal { ..self, areas: page.areas, motion: :once }
}

// A lamp's level before any dimming, some microseconds after `show` or into a page's turn.
pub spec fn Ideal.wanted_level(self, moment: Int, x: Int, y: Int) -> u8 {
  opaque

  claim result < 1 << @depth

  area = @areas.get(area_at(@areas, x, y)) else return 0
  dot_level(area.shade_at(moment, x, y, @motion), area.brightness, @depth)
}

// Whether a lamp has a dot of shade 128 or more, in an area whose brightness is above 0.
pub spec fn Ideal.has_strong_dot(self, moment: Int, x: Int, y: Int) -> Bool {
  area = @areas.get(area_at(@areas, x, y)) else return false
  area.shade_at(moment, x, y, @motion) >= 128 and area.brightness > 0
}

pub spec fn Ideal.highest_level(self, moment: Int) -> u8 {
  opaque

  spec lamps = @wiring.face().lamps()

  claim every (x, y) in lamps { @wanted_level(moment, x, y) <= result }
  claim result == 0 or any (x, y) in lamps { @wanted_level(moment, x, y) == result }

  highest_of(@wiring.face().lamps().map(((x, y)) => @wanted_level(moment, x, y)))
}

// Whether the lit lamps don't all want the same level.
pub spec fn Ideal.has_contrast(self, moment: Int) -> Bool {
  opaque

  any (x, y) in @wiring.face().lamps() { 0 < @wanted_level(moment, x, y) < @highest_level(moment) }
}

// Whether a lamp wants the frame's highest level, and some other lit lamp wants less.
pub spec fn Ideal.stands_out(self, moment: Int, x: Int, y: Int) -> Bool {
  @has_contrast(moment) and @wanted_level(moment, x, y) == @highest_level(moment)
}

pub spec fn Ideal.load(self, moment: Int) -> Int {
  opaque

  claim result >= 0

  @wiring.face().lamps().sum(((x, y)) => Int(@wanted_level(moment, x, y)))
}

// Whether the limit, saved up over the longest rest, would pay for every lit lamp at this level.
pub spec fn Ideal.can_afford_level(self, moment: Int, level: u8) -> Bool {
  lit_lamps = @wiring.face().lamps().sum(((x, y)) => Int(@wanted_level(moment, x, y) > 0))
  @power.lamp_milliwatts * lit_lamps * level <= @power.limit_milliwatts * 65_535
}

pub spec fn Ideal.can_afford_text(self, moment: Int) -> Bool { @can_afford_level(moment, 1) }

pub spec fn Ideal.is_dimmed(self, moment: Int) -> Bool {
  not @power.allows(@load(moment), @wiring.row_groups, @depth)
}

// A lamp's level after any dimming. Every lit lamp keeps the same share, or else level 1.
pub spec fn Ideal.dimmed_level(self, moment: Int, x: Int, y: Int) -> u8 {
  @power.dimmed_level(@wanted_level(moment, x, y), @load(moment), @wiring.row_groups, @depth)
}

pub spec fn Ideal.dimmed_load(self, moment: Int) -> Int {
  opaque

  @wiring.face().lamps().sum(((x, y)) => Int(@dimmed_level(moment, x, y)))
}

// Whether even the longest rest would leave the dimmed frame over the limit.
pub spec fn Ideal.is_too_costly(self, moment: Int) -> Bool {
  @power.is_rest_for(none, @dimmed_load(moment), @wiring.row_groups, @depth)
}

// A lamp's final level.
pub spec fn Ideal.level(self, moment: Int, x: Int, y: Int) -> u8 {
  if @is_too_costly(moment) { 0 } else { @dimmed_level(moment, x, y) }
}

// Whether this is the shortest rest that pays for the final levels.
pub spec fn Ideal.has_rest(self, moment: Int, rest: Rest) -> Bool {
  if @is_too_costly(moment) { return rest == 0 }
  @power.is_rest_for(rest, @dimmed_load(moment), @wiring.row_groups, @depth)
}

pub proof fn an_ideal_keeps_to_the_limit(ideal: Ideal, moment: Int, rest: Rest) {
  require ideal.has_rest(moment, rest)

  spec lit_ticks = ideal.wiring.face().lamps().sum(((x, y)) => Int(ideal.level(moment, x, y)))

  claim ideal.power.allows_with_rest(lit_ticks, ideal.wiring.row_groups, ideal.depth, rest)

  prove lit_ticks == if ideal.is_too_costly(moment) { 0 } else { ideal.dimmed_load(moment) }
}

// A frame that's within the limit keeps its levels, and has no rest.
pub proof fn an_undimmed_frame_is_left_alone(ideal: Ideal, moment: Int) {
  require not ideal.is_dimmed(moment)

  claim every x: Int {
    every y: Int {
      ideal.level(moment, x, y) == ideal.wanted_level(moment, x, y)
    }
  }

  claim every rest: Rest { ideal.has_rest(moment, rest) == (rest == 0) }
  claim ideal.dimmed_load(moment) == ideal.load(moment)

  sum_same(
    ideal.wiring.face().lamps(),
    ((x, y)) => Int(ideal.dimmed_level(moment, x, y)),
    ((x, y)) => Int(ideal.wanted_level(moment, x, y)),
  )
}

// The shares alone keep to the limit, so a rest has at most one tick of each lit lamp to pay for.
pub proof fn affordable_text_stays_lit(ideal: Ideal, moment: Int) {
  claim if ideal.can_afford_text(moment) { not ideal.is_too_costly(moment) }

  (lamps, groups) = (ideal.wiring.face().lamps(), ideal.wiring.row_groups)
  load = ideal.load(moment)
  levels = lamps.map(((x, y)) => ideal.wanted_level(moment, x, y))
  shares_keep_to_the_limit(ideal.power, levels, load, groups, ideal.depth)
  shares = levels.sum(level => Int(ideal.power.share_of(level, load, groups, ideal.depth)))
  lit_lamps = lamps.sum(((x, y)) => Int(ideal.wanted_level(moment, x, y) > 0))
  prove ideal.dimmed_load(moment) <= shares + lit_lamps
}
