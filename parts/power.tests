test "a frame that needs twice the limit is halved" {
  power = Power { lamp_milliwatts: 50, limit_milliwatts: 1000 }
  expect power.gain(20 * 4 * 255, 4, 8) is none
  expect power.gain(40 * 4 * 255, 4, 8) == 0x8000
}

test "the ends of each range" {
  most = u32.max_value()
  expect Power { lamp_milliwatts: 0, limit_milliwatts: 0 }.gain(Int.max_value(), 1, 1) is none
  expect Power { lamp_milliwatts: 1, limit_milliwatts: 0 }.gain(1, 0xffff, 8) == 0
  expect Power { lamp_milliwatts: most, limit_milliwatts: most }.gain(Int.max_value(), 1, 1) == 0
  expect Power { lamp_milliwatts: most, limit_milliwatts: most }.gain(0xffff * 255 + 1, 0xffff, 8)
    == 0xffff
}

test "a rest at the ends of each range" {
  most = u32.max_value()
  greatest = Power { lamp_milliwatts: most, limit_milliwatts: most }
  expect Power { lamp_milliwatts: 0, limit_milliwatts: 0 }.rest(Int.max_value(), 1, 1) == 0
  expect Power { lamp_milliwatts: 1, limit_milliwatts: 0 }.rest(1, 0xffff, 8) is none
  expect greatest.rest(Int.max_value(), 1, 1) is none
  expect greatest.rest(0xffff * 255 + 65_535, 0xffff, 8) == 65_535
  expect greatest.rest(0xffff * 255 + 65_536, 0xffff, 8) is none
}

test "a gain matches its fraction at a whole level, and just either side of one" {
  fine = 1 << 40
  for whole in [3, 15, 127, 254, 255] {
    for part in 1..whole {
      for nudged in part * fine - 1..=part * fine + 1 {
        gain = gain_like(nudged, whole * fine)
        for level in 0..=255 {
          expect share_at(u8(level), gain) == level * nudged / (whole * fine)
        }
      }
    }
  }
}
