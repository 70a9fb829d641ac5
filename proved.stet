// Rules about several calls, proved on the calls that a driver really makes.

import ./parts/scanner { Flash }
import ./parts/sign { Sign, one_more_flash, ticks_after }
import ./parts/wiring { Wiring }

// Puts a stopwatch on one lamp for a whole refresh.
pub fn lit_ticks(edit sign: Sign, x: Size, y: Size) -> Int {
  require x < sign.wiring.width(), y < sign.wiring.height()
  proved require sign.sent() == 0

  spec level = (old sign).level_drawn(x, y)

  // It's lit for exactly as many ticks as its level.
  claim result == level

  wiring = sign.wiring
  var ticks = 0
  for sent in 0..sign.depth * wiring.row_groups {
    invariant sign.wiring == wiring and sign.depth == old sign.depth
    invariant sign.sent() == sent % (sign.depth * wiring.row_groups)
    invariant sign.level_shown(x, y) == level and sign.level_drawn(x, y) == level
    invariant ticks == ticks_after(wiring, level, y, sent)

    spec before = sign
    sign.send_flash(flash => {
      proof one_more_flash(before, flash, x, y)
      if is_lit(wiring, flash, x, y) { ticks += flash.ticks }
    })
  }

  ticks
}

fn is_lit(wiring: Wiring, flash: Flash, x: Size, y: Size) -> Bool {
  require x < wiring.width(), y < wiring.height()

  claim result == flash.lights(wiring, x, y)

  place = wiring.place_of(x, y)
  byte = flash.bits[flash.bits.size - 1 - place.position / 8]
  flash.group == place.group and (byte >> (place.position % 8)) & 1 == 1
}
