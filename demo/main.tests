test "the route and the Chinese stand still while the English scrolls" {
  var sign = sheung_shui(10_000)
  before = watch(edit sign).lit_ticks
  sign.draw(1.5s + 5 * 30ms)
  after = watch(edit sign).lit_ticks

  expect before[4][..9] == [255, 255, 255, 255, 255, 255, 255, 255, 0]
  expect after[..16] == before[..16]
  expect before[17][28..].has(255) and after[17][28..75] == before[17][33..]
}

test "a low limit dims the sign to just below it" {
  var sign = sheung_shui(1500)
  expect 1480 <= watch(edit sign).milliwatts() <= 1500 and sign.is_dimmed
}

test "the only argument is a limit" {
  expect limit_from([]) == 10_000 and limit_from(["1500"]) == 1500
  expect limit_from(each(["-1"], ["bright"], ["1", "2"])) is none
}
