// Says what a sign should show, a lamp at a time. The real drawing is proved to give just this.

import ./area { Area, area_at, nearest_level }
import ./planes { Depth }
import ./power { Power, no_frame_exceeds_the_limit }
import ./wiring { Wiring }

pub spec data Ideal { wiring: Wiring, depth: Depth, power: Power, areas: List<Area> }

// A lamp's level before any dimming, some microseconds after `show`.
pub spec fn Ideal.wanted_level(self, moment: Int, x: Int, y: Int) -> u8 {
  opaque

  claim result < 1 << @depth

  area = @areas.get(area_at(@areas, x, y)) else return 0
  nearest_level(area.shade_at(moment, x, y), area.brightness, @depth)
}

pub spec fn Ideal.load(self, moment: Int) -> Int {
  opaque

  claim result >= 0

  @wiring.face().lamps().sum(((x, y)) => Int(@wanted_level(moment, x, y)))
}

// Whether the limit, saved up over the longest rest, would pay for one tick of every lit lamp.
pub spec fn Ideal.can_afford_text(self, moment: Int) -> Bool {
  lit_lamps = @wiring.face().lamps().sum(((x, y)) => Int(@wanted_level(moment, x, y) > 0))
  @power.lamp_milliwatts * lit_lamps <= @power.limit_milliwatts * 65_535
}

pub spec fn Ideal.is_dimmed(self, moment: Int) -> Bool {
  not @power.allows(@load(moment), @wiring.row_groups, @depth)
}

// A lamp's final level. Every lamp keeps the same share.
pub spec fn Ideal.level(self, moment: Int, x: Int, y: Int) -> u8 {
  @share_of(moment, @wanted_level(moment, x, y))
}

spec fn Ideal.share_of(self, moment: Int, level: u8) -> u8 {
  @power.share_of(level, @load(moment), @wiring.row_groups, @depth)
}

pub proof fn an_ideal_keeps_to_the_limit(ideal: Ideal, moment: Int) {
  spec lit_ticks = ideal.wiring.face().lamps().sum(((x, y)) => Int(ideal.level(moment, x, y)))

  claim ideal.power.allows(lit_ticks, ideal.wiring.row_groups, ideal.depth)

  levels = ideal.wiring.face().lamps().map(((x, y)) => ideal.wanted_level(moment, x, y))
  no_frame_exceeds_the_limit(
    ideal.power,
    levels,
    ideal.load(moment),
    ideal.wiring.row_groups,
    ideal.depth,
  )
}
