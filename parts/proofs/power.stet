part of power

// Whether the next gain up would dim this level to a higher one.
spec fn is_telling(level: Int, gain: Int) -> Bool {
  opaque

  level * (gain + 1) / 0x10000 > level * gain / 0x10000
}

proof fn one_level_tells_for_all(part: Int, whole: Int, below: Int, telling: Int, level: Int) {
  require 0 <= part < whole, below == part * 0x10000 / whole, 0 <= telling < 256, 0 <= level < 256
  require is_telling(telling, below) or (telling == 0 and not is_telling(level, below))

  spec is_short = (telling * below / 0x10000 + 1) * whole <= telling * part

  claim level * (below + Int(is_short)) / 0x10000 == level * part / whole

  a_share_lies_between(part, whole, below, level)
  if is_telling(level, below) { telling_levels_agree(below, telling, level) }
}

proof fn a_share_lies_between(part: Int, whole: Int, below: Int, level: Int) {
  require 0 <= part < whole, below == part * 0x10000 / whole, 0 <= level

  claim level * below / 0x10000 <= level * part / whole <= level * (below + 1) / 0x10000

  // These steps spare the prover a long search.
  fractions_keep_their_order(below, 0x10000, part, whole, level)

  // And likewise for the upper bound.
  fractions_keep_their_order(part, whole, below + 1, 0x10000, level)
}

proof fn fractions_keep_their_order(a: Int, b: Int, c: Int, d: Int, level: Int) {
  require a >= 0, b > 0, c >= 0, d > 0, level >= 0, a * d <= c * b

  claim level * a / b <= level * c / d

  // Multiply out both divisions.
  prove level * a / b * d * b <= level * a * d <= level * c * b

  // Then cancel the first divisor.
  prove level * a / b * d <= level * c
}

// Different fractions with denominators below 256 are more than one gain apart.
proof fn telling_levels_agree(gain: Int, a: Int, b: Int) {
  require 0 <= gain, 0 <= a < 256, 0 <= b < 256, is_telling(a, gain), is_telling(b, gain)

  claim (a * gain / 0x10000 + 1) * b == (b * gain / 0x10000 + 1) * a
}

proof fn dimming_keeps_to_its_share(levels: [u8], part: Int, whole: Int) {
  require 0 <= part < whole

  claim whole * levels.sum(level => level * part / whole) <= part * levels.sum(level => Int(level))

  // Move the left side's factor inside its sum.
  sum_scaled(levels, whole, level => level * part / whole, level => whole * (level * part / whole))

  // Do the same on the right.
  sum_scaled(levels, part, level => Int(level), level => part * level)

  // Then compare the sums a lamp at a time.
  sum_le(levels, level => whole * (level * part / whole), level => part * level)
}
