// The arithmetic of the power limit: the gain, or the rest, that brings a load within it.
// dimming.stet says which of those a frame gets.
//
// A refresh lasts `row_groups * top_level` ticks and then its rest, and each lamp is lit for as
// many of them as its level. So a frame's mean power goes by its load, which is the sum of its
// levels.

import masks
import ./bits { word_has }
import ./planes {
  Depth, Gain, all_scale_to_level_1, highest_of, lit_range, scaled, scaled_level, scaled_load,
  share_at, top_level,
}
import ./wiring { Count }

part dimming, proofs/power

pub data Power {
  // What one lamp draws while it's lit.
  lamp_milliwatts: u32,

  // What all of the lamps may draw together, as a mean over one refresh.
  limit_milliwatts: u32,
}

// The ticks of darkness that end a refresh, which are 0 if it has no rest.
pub type Rest = u16

// The gain that gives each lamp its share of the limit, or none if the frame is within it already.
internal fn Power.gain(self, load: Int, row_groups: Count, depth: Depth) -> Gain? {
  require load >= 0

  claim @is_gain_for(result, load, row_groups, depth)

  // Both are in milliwatt ticks.
  needed = i128(@lamp_milliwatts) * load
  allowed = i128(@limit_milliwatts) * row_groups * top_level(depth)
  if needed <= allowed { none } else { gain_like(allowed, needed) }
}

// The shortest rest that brings a frame within the limit, or none if no rest is long enough.
internal fn Power.rest(self, load: Int, row_groups: Count, depth: Depth) -> Rest? {
  claim @is_rest_for(result, load, row_groups, depth)

  // Each tick of rest pays off the limit's worth of this.
  excess = i128(@lamp_milliwatts) * load - i128(@limit_milliwatts) * row_groups * top_level(depth)
  if excess <= 0 { return 0 }
  if excess > i128(@limit_milliwatts) * Rest.max_value() { return none }
  Rest(Int(excess).ceil_div(@limit_milliwatts))
}

// A gain that scales each level just as the fraction `part / whole` does.
//
// It's one of the two gains on either side of that fraction. Where they differ, the lower can cost
// a lamp a whole level, and the higher can give it one too many. Any such level tells which is
// right.
fn gain_like(part: i128, whole: i128) -> Gain {
  require 0 <= part < whole

  claim every level: u8 { level * result / 0x10000 == level * part / whole }

  below = Gain(part * 0x10000 / whole)
  telling = telling_level(below)
  is_short = (Int(share_at(telling, below)) + 1) * whole <= telling * part
  prove every level: u8 {
    level * (below + Int(is_short)) / 0x10000 == level * part / whole
  } by {
    one_level_tells_for_all(part, whole, below, telling, level)
  }

  if is_short { below + 1 } else { below }
}

// A level that the next gain up would dim differently, or 0 if there's none. Its product with that
// gain has just passed a multiple of 65,536.
simd fn telling_level(gain: Gain) -> u8 {
  claim is_telling(result, gain)
    or (result == 0 and every level in 0..256 { not is_telling(level, gain) })

  for block in 0..4 {
    invariant every level in 0..64 * block { not is_telling(level, gain) }

    found = masks.bitmask_x64(k => {
      level = u16(64 * block + k)
      level *% (gain +% 1) < level
    })

    prove every level in 64 * block..64 * block + 64 {
      word_has(found, level - 64 * block) == is_telling(level, gain)
    }

    if found != 0 { return u8(64 * block + found.trailing_zeros()) }
  }

  0
}

// Whether a gain dims just when it has to, and leaves every level its whole share.
internal spec fn Power.is_gain_for(
  self,
  gain: Gain?,
  load: Int,
  row_groups: Count,
  depth: Depth,
) -> Bool {
  (gain is none) == @allows(load, row_groups, depth) and every level: u8 {
    scaled_level(level, gain) == @scaled_level(level, load, row_groups, depth)
  }
}

// Whether a rest has the fewest ticks that keep to the limit, and is none just if 65,535 are too
// few.
internal spec fn Power.is_rest_for(
  self,
  rest: Rest?,
  load: Int,
  row_groups: Int,
  depth: Depth,
) -> Bool {
  ticks = rest else return not @allows_with_rest(load, row_groups, depth, 65_535)
  @allows_with_rest(load, row_groups, depth, ticks)
    and (ticks == 0 or not @allows_with_rest(load, row_groups, depth, ticks - 1))
}

// A lit lamp gets its share, or level 1 if that's more.
internal spec fn Power.scaled_level(
  self,
  level: u8,
  load: Int,
  row_groups: Count,
  depth: Depth,
) -> u8 {
  if level == 0 { 0 } else { max(@share_of(level, load, row_groups, depth), 1) }
}

// A level times the part of its frame's power that the limit allows, rounded down.
internal spec fn Power.share_of(self, level: u8, load: Int, row_groups: Count, depth: Depth) -> u8 {
  opaque

  claim result <= level

  if @allows(load, row_groups, depth) { return level }
  allowed = @limit_milliwatts * row_groups * ((1 << depth) - 1)
  u8(level * allowed / (@lamp_milliwatts * load))
}

// Whether lamps that are lit for this many ticks in all, in each refresh, keep to the limit.
pub spec fn Power.allows(self, lit_ticks: Int, row_groups: Int, depth: Depth) -> Bool {
  @allows_with_rest(lit_ticks, row_groups, depth, 0)
}

// The same, if each refresh ends with a rest of this many ticks.
pub spec fn Power.allows_with_rest(
  self,
  lit_ticks: Int,
  row_groups: Int,
  depth: Depth,
  rest: Int,
) -> Bool {
  ticks_per_refresh = row_groups * ((1 << depth) - 1) + rest
  @lamp_milliwatts * lit_ticks <= @limit_milliwatts * ticks_per_refresh
}

// Whatever a frame's levels are, their shares keep to the limit with no rest.
pub proof fn shares_keep_to_the_limit(
  power: Power,
  levels: [u8],
  load: Int,
  row_groups: Count,
  depth: Depth,
) {
  require load == levels.sum(level => Int(level))

  spec lit_ticks = levels.sum(level => Int(power.share_of(level, load, row_groups, depth)))

  claim power.allows(lit_ticks, row_groups, depth)

  if not power.allows(load, row_groups, depth) {
    needed = power.lamp_milliwatts * load
    allowed = power.limit_milliwatts * row_groups * ((1 << depth) - 1)
    sum_same(
      levels,
      level => Int(power.share_of(level, load, row_groups, depth)),
      level => level * allowed / needed,
    )
    dimming_keeps_to_its_share(levels, allowed, needed)
  }
}
