// Decides how far a frame has to be dimmed to stay within the power limit.
//
// A refresh lasts `row_groups * top_level` ticks, and each lamp is lit for as many of them as its
// level. So a frame's mean power goes by its load, which is the sum of its levels.

import ./planes { Depth, Gain, final_level, top_level }
import ./wiring { Count }

pub data Power {
  // What one lamp draws while it's lit.
  lamp_milliwatts: u32,

  // What all of the lamps may draw together, as a mean over one refresh.
  limit_milliwatts: u32,
}

// The gain that brings a frame within the limit, or none if it's within it already.
internal fn Power.gain(self, load: Int, row_groups: Count, depth: Depth) -> Gain? {
  require load >= 0

  claim (result is none) == @allows(load, row_groups, depth)

  // It's the limit's share of what the frame would draw, rounded down.
  claim if result is some(gain) {
    gain
      == 0x10000 * Int(@limit_milliwatts) * row_groups * ((1 << depth) - 1)
        / (@lamp_milliwatts * load)
  }

  claim result == @exact_gain(load, row_groups, depth)
  claim @is_gain_for(result, load, row_groups, depth)

  // Both are in milliwatt ticks.
  needed = i128(@lamp_milliwatts) * load
  allowed = i128(@limit_milliwatts) * row_groups * top_level(depth)
  if needed <= allowed { none } else { Gain(allowed * 0x10000 / needed) }
}

internal spec fn Power.exact_gain(self, load: Int, row_groups: Count, depth: Depth) -> Gain? {
  opaque

  claim (result is none) == @allows(load, row_groups, depth)

  if @allows(load, row_groups, depth) { return none }
  Gain(
    0x10000 * Int(@limit_milliwatts) * row_groups * ((1 << depth) - 1) / (@lamp_milliwatts * load)
  )
}

// Whether a gain dims just when it has to, and leaves every level its whole share.
internal spec fn Power.is_gain_for(
  self,
  gain: Gain?,
  load: Int,
  row_groups: Count,
  depth: Depth,
) -> Bool {
  (gain is none) == @allows(load, row_groups, depth) and every level: u8 {
    final_level(level, gain) == @share_of(level, load, row_groups, depth)
  }
}

// A level times the part of its frame's power that the limit allows, rounded down.
internal spec fn Power.share_of(
  self,
  level: u8,
  load: Int,
  row_groups: Count,
  depth: Depth,
) -> Int {
  if @allows(load, row_groups, depth) { return level }
  Int(level) * @limit_milliwatts * row_groups * ((1 << depth) - 1) / (@lamp_milliwatts * load)
}

// Whether lamps that are lit for this many ticks in all, in each refresh, keep to the limit.
pub spec fn Power.allows(self, lit_ticks: Int, row_groups: Int, depth: Depth) -> Bool {
  ticks_per_refresh = row_groups * ((1 << depth) - 1)
  @lamp_milliwatts * lit_ticks <= @limit_milliwatts * ticks_per_refresh
}

// Whatever a frame's levels are, they keep to the limit once each of them has been dimmed.
pub proof fn no_frame_exceeds_the_limit(
  power: Power,
  levels: [u8],
  load: Int,
  row_groups: Count,
  depth: Depth,
) {
  require load == levels.sum(level => Int(level))

  spec gain = power.exact_gain(load, row_groups, depth)

  claim power.allows(levels.sum(level => Int(final_level(level, gain))), row_groups, depth)

  if gain is some(share) {
    dimming_keeps_to_its_share(levels, share)
    allowed = power.limit_milliwatts * row_groups * ((1 << depth) - 1)
    lit_ticks = levels.sum(level => Int(final_level(level, gain)))
    a_share_stays_within(power.lamp_milliwatts, load, allowed, share, lit_ticks)
  }
}

proof fn dimming_keeps_to_its_share(levels: [u8], gain: Gain) {
  claim 0x10000 * levels.sum(level => Int(final_level(level, gain)))
    <= gain * levels.sum(level => Int(level))

  // Move the left side's factor inside its sum.
  sum_scaled(
    levels,
    0x10000,
    level => Int(final_level(level, gain)),
    level => 0x10000 * Int(final_level(level, gain)),
  )

  // Do the same on the right.
  sum_scaled(levels, gain, level => Int(level), level => Int(gain) * level)

  // Then compare the sums a lamp at a time.
  sum_le(levels, level => 0x10000 * Int(final_level(level, gain)), level => Int(gain) * level)
}

proof fn a_share_stays_within(
  milliwatts: Int,
  load: Int,
  allowed: Int,
  share: Int,
  lit_ticks: Int,
) {
  require milliwatts >= 0, 0 <= allowed < milliwatts * load
  require share == 0x10000 * allowed / (milliwatts * load), 0x10000 * lit_ticks <= share * load

  claim milliwatts * lit_ticks <= allowed
}
