// The rule that keeps a frame within the power limit. A frame that's over it goes through three
// steps.
//
// 1. It's scaled. Each lamp gets its share of the limit, but a lit lamp keeps at least level 1.
// 2. It's lifted, if scaling would bring different levels all to 1. The highest gets level 2
//    instead, so long as a rest can pay for that. These are the lamps' dimmed levels.
// 3. A rest pays for the lamps that got more than their share. If none can, the frame is dark.
//    These are the lamps' final levels.

part of power

// The levels that a frame's lamps want: one level and how many lamps have it, or one for each lamp.
internal type Wanted = flat(u8, Int) | shaded([u8])

internal type Dimming =
  | undimmed
  | by_gain(Gain, Rest)
  | by_rest_alone(Rest)  // It's lifted, and its levels were just 2 and 1 already.
  | to_darkness

// `load` is the sum of the wanted levels.
internal inline fn Power.dim(
  self,
  wanted: Wanted,
  load: Int,
  row_groups: Count,
  depth: Depth,
) -> Dimming {
  claim @is_dimming_for(result, wanted, load, row_groups, depth)

  gain = @gain(load, row_groups, depth) else return :undimmed

  // Flat text is never lifted, since it has only one level, and so none to keep apart.
  if wanted is :shaded(levels) and @lift(levels, gain, row_groups, depth) is some(dimming) {
    return dimming
  }

  rest = @rest(wanted.load_at(gain), row_groups, depth) else return :to_darkness
  :by_gain(gain, rest)
}

// Returns none unless the gain would bring different levels all to 1, and a rest can pay for
// lifting the highest.
fn Power.lift(self, levels: [u8], gain: Gain, row_groups: Count, depth: Depth) -> Dimming? {
  claim (result is not none)
    == @lifts(levels, scaled_level(highest_of(levels), gain), row_groups, depth)
  claim if result is some(dimming) { @is_lifting_for(dimming, levels, row_groups, depth) }

  if not all_scale_to_level_1(levels, gain) { return none }
  (lowest, highest) = try lit_range(levels)
  if lowest == highest { return none }
  if highest == 2 {
    return :by_rest_alone(try @rest(levels.sum(level => Int(level)), row_groups, depth))
  }

  lifting = lifting_gain(highest)
  :by_gain(lifting, try @rest(scaled_load(levels, lifting), row_groups, depth))
}

// A gain that takes the highest level to exactly 2, and so every lower one that's lit to 1.
fn lifting_gain(highest: u8) -> Gain {
  require highest > 2

  claim every level: u8 {
    if level <= highest { scaled_level(level, result) == lifted(level, highest) }
  }

  gain_like(2, highest)
}

inline fn Wanted.load_at(self, gain: Gain) -> Int {
  match self {
    :flat(level, lit) => lit * scaled(level, gain)
    :shaded(levels) => scaled_load(levels, gain)
  }
}

// What the levels are multiplied by, if anything.
internal inline fn Dimming.gain(self) -> Gain? {
  if self is :by_gain(gain, _) { gain } else { none }
}

// This is none if no rest can pay for the frame.
internal inline fn Dimming.rest(self) -> Rest? {
  match self {
    :undimmed => 0
    :by_gain(_, rest) | :by_rest_alone(rest) => rest
    :to_darkness => none
  }
}

// Whether a frame is dimmed just when it has to be, and is then lifted or else scaled.
internal spec fn Power.is_dimming_for(
  self,
  dimming: Dimming,
  wanted: Wanted,
  load: Int,
  row_groups: Count,
  depth: Depth,
) -> Bool {
  if @allows(load, row_groups, depth) { return dimming is :undimmed }
  if dimming is :undimmed { return false }
  :shaded(levels) = wanted else return @is_scaling_for(dimming, wanted, load, row_groups, depth)
  scaled_highest = @scaled_level(highest_of(levels), load, row_groups, depth)
  if @lifts(levels, scaled_highest, row_groups, depth) {
    @is_lifting_for(dimming, levels, row_groups, depth)
  } else {
    @is_scaling_for(dimming, wanted, load, row_groups, depth)
  }
}

// Whether it gives each lamp its scaled level and the rest that pays for them, if any can.
spec fn Power.is_scaling_for(
  self,
  dimming: Dimming,
  wanted: Wanted,
  load: Int,
  row_groups: Count,
  depth: Depth,
) -> Bool {
  lit_ticks = match wanted {
    :flat(level, lit) => lit * @scaled_level(level, load, row_groups, depth)
    :shaded(levels) => levels.sum(level => Int(@scaled_level(level, load, row_groups, depth)))
  }

  @is_rest_for(dimming.rest(), lit_ticks, row_groups, depth)
    and (dimming is :to_darkness or every level: u8 {
      scaled_level(level, dimming.gain()) == @scaled_level(level, load, row_groups, depth)
    })
}

// Whether it gives each lamp its lifted level, and the rest that pays for them.
spec fn Power.is_lifting_for(
  self,
  dimming: Dimming,
  levels: [u8],
  row_groups: Count,
  depth: Depth,
) -> Bool {
  dimming is :by_gain(_, _) | :by_rest_alone(_)
    and @is_rest_for(dimming.rest(), lifted_load(levels), row_groups, depth)
    and every level in levels {
      scaled_level(level, dimming.gain()) == lifted(level, highest_of(levels))
    }
}

// Whether scaling would leave different levels all at 1, and a rest can pay for lifting them.
internal spec fn Power.lifts(
  self,
  levels: [u8],
  scaled_highest: u8,
  row_groups: Count,
  depth: Depth,
) -> Bool {
  levels.any(level => 0 < level < highest_of(levels))
    and scaled_highest == 1
    and @allows_with_rest(lifted_load(levels), row_groups, depth, 65_535)
}

// A lamp's level, if just those that want the highest level are kept above level 1.
internal spec fn lifted(level: u8, highest: u8) -> u8 {
  if level == 0 { 0 } else if level == highest { 2 } else { 1 }
}

spec fn lifted_load(levels: [u8]) -> Int {
  highest = highest_of(levels)
  levels.sum(level => Int(lifted(level, highest)))
}
