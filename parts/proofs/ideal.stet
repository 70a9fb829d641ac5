part of ideal

internal proof fn an_ideal_frame_is_within_limit(
  ideal: Ideal,
  moment: Int,
  frame: Frame,
  is_dimmed: Bool,
) {
  require is_ideal(ideal, moment, frame, is_dimmed)

  claim is_within_limit(ideal.wiring, ideal.depth, ideal.power, frame)

  an_ideal_keeps_to_the_limit(ideal, moment, frame.rest)
}

internal proof fn a_dark_frame_is_ideal(ideal: Ideal, frame: Frame) {
  require ideal.areas.is_empty(), frame.digits == 0, frame.rest == 0

  claim is_right(ideal, all_time, frame, false)

  prove every moment: Int { is_ideal(ideal, moment, frame, false) } by {
    sum_bounds(ideal.wiring.face().lamps(), ((x, y)) => Int(ideal.wanted_level(moment, x, y)), 0, 0)
    an_undimmed_frame_is_left_alone(ideal, moment)
  }

  an_ideal_frame_is_within_limit(ideal, 0, frame, false)
}

internal proof fn spare_room_draws_nothing(
  wiring: Wiring,
  depth: Depth,
  power: Power,
  frame: Frame,
  other: Frame,
) {
  require is_within_limit(wiring, depth, power, other)

  claim if frame.extends(other) { is_within_limit(wiring, depth, power, frame) } by {
    prove every (x, y) in wiring.face().lamps() {
      level_in(wiring, depth, frame, x, y) == level_in(wiring, depth, other, x, y)
    }
  }
}
