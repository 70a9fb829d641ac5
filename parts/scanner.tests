import ./common { CableFault, Seen, seen_of }

// Each flash of these scanners is one byte.
fn Scanner.next_bytes(edit self, count: Size) -> List<u8> {
  var bytes = List<u8>()
  for _ in 0..count { @send_flash(flash => bytes.extend(flash.bits)) }
  bytes
}

fn Scanner.draw_bytes(edit self, bytes: [u8], planes: Planes = :separate, rest: Rest = 0) {
  @reserve(bytes.size)
  @open_frame()
  @canvas()[..bytes.size].copy_from(bytes)
  @set_planes(planes, rest)
}

test "a refresh sends every group of each plane, and each plane for twice as long as the last" {
  var scanner = Scanner(3, 2, 1), seen = List<(u8, Int, Int, Bool)>()
  scanner.draw_bytes([10, 11, 20, 21, 30, 31])
  for _ in 0..7 {
    scanner.send_flash(
      flash => seen.push((flash.bits[0], flash.group, flash.ticks, flash.ends_refresh))
    )
  }

  expect seen == [
    (10, 0, 1, false),
    (11, 1, 1, false),
    (20, 0, 2, false),
    (21, 1, 2, false),
    (30, 0, 4, false),
    (31, 1, 4, true),
    (10, 0, 1, false),
  ]
}

test "frames that are drawn during a refresh wait for it to end, and the newest wins" {
  var scanner = Scanner(2, 2, 1)
  expect scanner.next_bytes(1) == [0]
  scanner.draw_bytes([1, 1, 1, 1])
  expect scanner.next_bytes(1) == [0]
  scanner.draw_bytes([2, 2, 2, 2])
  expect scanner.next_bytes(10) == [0, 0, 2, 2, 2, 2, 2, 2, 2, 2]
}

test "a shared plane is sent for each digit that its level has, and darkness for the others" {
  var scanner = Scanner(4, 2, 1)
  scanner.draw_bytes([7, 9], :shared(0b1101))
  expect scanner.next_bytes(8) == [7, 9, 0, 0, 7, 9, 7, 9]
}

test "a drawing changes the newest frame, whether that's being shown or is waiting" {
  var scanner = Scanner(1, 3, 1)
  scanner.draw_bytes([1, 2, 3])
  expect scanner.next_bytes(1) == [1]
  scanner.draw_bytes([4, 5])
  scanner.draw_bytes([6])
  expect scanner.next_bytes(2) == [2, 3]
  scanner.draw_bytes([7])
  expect scanner.next_bytes(3) == [7, 5, 3]
}

test "a flash that couldn't be sent is offered again" {
  var scanner = Scanner(2, 1, 1)
  scanner.draw_bytes([1, 2])
  expect scanner.next_bytes(1) == [1]
  expect scanner.send_flash(_ => { fail CableFault {} }) fails CableFault {}
  expect scanner.next_bytes(2) == [2, 1]
}

test "a rest is one dark flash for group 0, and only it ends its refresh" {
  (depth, row_groups) = (each(1, 3, 8), each(1, 2))
  var scanner = Scanner(depth, row_groups, 2), seen = List<Seen>()
  scanner.draw_bytes(
    List.filled(depth * row_groups * 2, u8(0xff)),
    each(:separate, :shared(0xff)),
    300,
  )
  scanner.send_refresh(flash => seen.push(seen_of(flash)))

  expect seen.pop() == ([0, 0], 0, 300, true)
  expect seen.size == depth * row_groups
    and seen.all(flash => flash.0 == [0xff, 0xff] and not flash.3)
}

test "a refresh keeps its own rest, or its lack of one, whatever is drawn during it" {
  (rest, next_rest) = (each(0, 7), each(0, 9))
  var scanner = Scanner(1, 2, 1), ticks = List<Int>()
  scanner.draw_bytes([1, 2], rest: u16(rest))
  expect scanner.next_bytes(1) == [1]
  scanner.draw_bytes([3, 4], rest: u16(next_rest))
  for _ in 0..2 { scanner.send_refresh(flash => ticks.push(flash.ticks)) }
  expect ticks == [1, rest, 1, 1, next_rest].filter(count => count > 0)
}

test "a refresh in one call is the same as a flash at a time, wherever it begins or fails" {
  (depth, row_groups, flash_size) = (3, 2, each(1, 64, 65, 128, 192, 256))
  var scanner = Scanner(depth, row_groups, flash_size)
  bytes = List.filled_by(depth * row_groups * flash_size, i => u8(1 + i % 251))
  scanner.draw_bytes(bytes, each(:separate, :shared(0b101)), each(0, 9))
  _ = scanner.next_bytes(each(0, 1, 2, 5, 6))
  scanner.draw_bytes([0], rest: each(0, 5))

  // A refresh has 6 flashes, or 7 with a rest, so a call that would fail at 7 gets to the end.
  var plain = copy scanner
  for failing_at in [7, 7, 0, 3, 1, 7, 6, 0, 7] {
    var expected = List<Seen>(), seen = List<Seen>()
    while expected.size < failing_at and not expected.any(flash => flash.3) {
      plain.send_flash(flash => expected.push(seen_of(flash)))
    }

    scanner.send_refresh(flash => {
      if seen.size == failing_at { fail CableFault {} }
      seen.push(seen_of(flash))
    }) catch _ {}

    expect seen == expected and scanner == plain
  }
}
