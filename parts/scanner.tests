// Each flash of these scanners is one byte.
fn Scanner.next_bytes(edit self, count: Size) -> List<u8> {
  var bytes = List<u8>()
  for _ in 0..count { @send_flash(flash => bytes.extend(flash.bits)) }
  bytes
}

test "a refresh sends every group of each plane, and each plane for twice as long as the last" {
  var scanner = Scanner(3, 2, 1), seen = List<(u8, Int, Int, Bool)>()
  scanner.draw((edit frame) => frame.copy_from([10, 11, 20, 21, 30, 31]))
  for _ in 0..7 {
    scanner.send_flash(
      flash => seen.push((flash.bits[0], flash.group, flash.ticks, flash.ends_refresh))
    )
  }

  expect seen == [
    (10, 0, 1, false),
    (11, 1, 1, false),
    (20, 0, 2, false),
    (21, 1, 2, false),
    (30, 0, 4, false),
    (31, 1, 4, true),
    (10, 0, 1, false),
  ]
}

test "frames that are drawn during a refresh wait for it to end, and the newest wins" {
  var scanner = Scanner(2, 2, 1)
  expect scanner.next_bytes(1) == [0]
  scanner.draw((edit frame) => frame.fill(1))
  expect scanner.next_bytes(1) == [0]
  scanner.draw((edit frame) => frame.fill(2))
  expect scanner.next_bytes(10) == [0, 0, 2, 2, 2, 2, 2, 2, 2, 2]
}

data CableFault {}

test "a flash that couldn't be sent is offered again" {
  var scanner = Scanner(2, 1, 1)
  scanner.draw((edit frame) => frame.copy_from([1, 2]))
  expect scanner.next_bytes(1) == [1]
  expect scanner.send_flash(_ => { fail CableFault {} }) fails CableFault {}
  expect scanner.next_bytes(2) == [2, 1]
}
