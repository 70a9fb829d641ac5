test "the route and the Chinese stand still while the English scrolls" {
  var sign = sheung_shui(10_000)
  before = watch(edit sign).lit_ticks
  sign.draw(1.5s + 5 * 30ms)
  after = watch(edit sign).lit_ticks

  expect before[4][..9] == [255, 255, 255, 255, 255, 255, 255, 255, 0]
  expect after[..16] == before[..16]
  expect before[17][28..].has(255) and after[17][28..75] == before[17][33..]
}

test "the via stop has its turn beside the same route, before the demo ends" {
  var sign = sheung_shui(10_000)
  first = watch(edit sign).lit_ticks
  round = sign.round_time() else panic("the demo shows pages")
  sign.draw(round - 3s)
  via = watch(edit sign).lit_ticks

  expect round < play_time and sign.page() == 1
  expect via[4][40..53] == List.filled(13, 255)
  for y, row in via { expect row[..28] == first[y][..28] }

  sign.draw(round)
  expect watch(edit sign).lit_ticks == first
}

test "a low limit dims the sign to just below it" {
  var sign = sheung_shui(1500)
  expect 1480 <= watch(edit sign).milliwatts() <= 1500 and sign.is_dimmed
}

test "the only argument is a limit" {
  expect limit_from([]) == 10_000 and limit_from(["1500"]) == 1500
  expect limit_from(each(["-1"], ["bright"], ["1", "2"])) is none
}
