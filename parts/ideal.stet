// Says what a sign should show, a lamp at a time. The real drawing is proved to give just this.

import ./area { Area, area_at, nearest_level }
import ./planes { Depth, Gain, final_level }
import ./power { Power, no_frame_exceeds_the_limit }
import ./wiring { Wiring }

pub spec data Ideal { wiring: Wiring, depth: Depth, power: Power, areas: List<Area> }

// A lamp's level before any dimming, some microseconds after `show`.
pub spec fn Ideal.wanted_level(self, moment: Int, x: Int, y: Int) -> u8 {
  opaque

  claim result < 1 << @depth

  area = @areas.get(area_at(@areas, x, y)) else return 0
  nearest_level(area.shade_at(moment, x, y), area.brightness, @depth)
}

pub spec fn Ideal.load(self, moment: Int) -> Int {
  opaque

  claim result >= 0

  @wiring.face().lamps().sum(((x, y)) => Int(@wanted_level(moment, x, y)))
}

pub spec fn Ideal.gain(self, moment: Int) -> Gain? {
  @power.exact_gain(@load(moment), @wiring.row_groups, @depth)
}

// A lamp's final level. Every lamp has the same gain.
pub spec fn Ideal.level(self, moment: Int, x: Int, y: Int) -> u8 {
  final_level(@wanted_level(moment, x, y), @gain(moment))
}

pub proof fn an_ideal_keeps_to_the_limit(ideal: Ideal, moment: Int) {
  spec lit_ticks = ideal.wiring.face().lamps().sum(((x, y)) => Int(ideal.level(moment, x, y)))

  claim ideal.power.allows(lit_ticks, ideal.wiring.row_groups, ideal.depth)

  levels = ideal.wiring.face().lamps().map(((x, y)) => ideal.wanted_level(moment, x, y))
  prove levels.sum(level => Int(final_level(level, ideal.gain(moment)))) == lit_ticks
  no_frame_exceeds_the_limit(
    ideal.power,
    levels,
    ideal.load(moment),
    ideal.wiring.row_groups,
    ideal.depth,
  )
}
