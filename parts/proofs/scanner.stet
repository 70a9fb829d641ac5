part of scanner

// A flash that's due has one digit of the level of each slot in its group.
pub proof fn a_flash_has_its_digits(scanner: Scanner, flash: Flash, later: Int, bit: Int) {
  require scanner.is_due(flash, later), later >= 0, 0 <= bit < 8 * scanner.flash_size

  spec slot = 8 * flash.group * scanner.flash_size + bit
  spec level = scanner.current().level(scanner.flash_size, scanner.depth, slot)

  claim is_set(flash.bits, bit) == has_digit(level, (scanner.sent() + later) / scanner.row_groups)
}

pub proof fn spare_room_is_dark(
  frame: Frame,
  other: Frame,
  flash_size: Int,
  depth: Int,
  slot: Int,
) {
  about frame.level(flash_size, depth, slot), other.level(flash_size, depth, slot)

  claim if frame.extends(other) {
    frame.level(flash_size, depth, slot) == other.level(flash_size, depth, slot)
  } by {
    prove every plane in 0..8 {
      frame.lights(flash_size, plane, slot) == other.lights(flash_size, plane, slot)
    }
  }
}
