fn area_of(art: Str, brightness: u8 = 255) -> Area {
  rect = Rect { left: 0, top: 0, width: 9, height: 1 }
  Area { rect, text: Bitmap.from_art([art]), brightness }
}

test "areas have a common level just when all of their lit dots do" {
  expect common_level([], 4) == 0
  expect common_level([area_of("..."), area_of("#.#"), area_of("", 9)], 4) == 15
  expect common_level([area_of("8.8"), area_of("#", 136)], 4) == 8
  expect common_level([area_of("e.#")], 1) == 1
  expect common_level([area_of("e.#")], 4) is none
  expect common_level([area_of("1.#")], 1) is none
  expect common_level([area_of("#"), area_of("#", 136)], 4) is none
  expect common_level([area_of("#", 0), area_of("#")], 4) is none
}
