// Rules about several calls, proved on the calls that a driver really makes.

import ./parts/area { Area, BadArea }
import ./parts/ideal { Ideal, affordable_text_stays_above_level_1, affordable_text_stays_lit }
import ./parts/page { BadLongestRound, BadPages, Page, page_at, time_in_turn }
import ./parts/scanner { Flash, Scanner, hand_over }
import ./parts/sign {
  Sign, a_flash_takes_its_time, a_refresh_pays_for_its_lamps, one_more_flash, ticks_after,
}
import ./parts/wiring { Wiring }

// Shows some areas on a sign that's in any state, lets its refresh end, and times a lamp in the
// next.
pub fn show_and_time(edit sign: Sign, areas: [Area], elapsed: Duration, x: Size, y: Size) -> Int
    fails BadArea {
  require x < sign.wiring.width(), y < sign.wiring.height()

  spec ideal = Ideal {
    wiring: old sign.wiring,
    depth: old sign.depth,
    power: old sign.power,
    areas,
  }

  // Its lit time matches its final level exactly.
  claim if succeeds { result == ideal.level(elapsed.micros(), x, y) }

  // However it's dimmed, a passenger sees all of the text and nothing else.
  claim if succeeds and ideal.can_afford_text(elapsed.micros()) {
    (result > 0) == (ideal.wanted_level(elapsed.micros(), x, y) > 0)
  }

  // Turning the sign down doesn't turn it off.
  claim if succeeds and ideal.can_afford_text(elapsed.micros()) {
    if ideal.has_strong_dot(elapsed.micros(), x, y) { result > 0 }
  }

  // Dimming doesn't bring text down to level 1 with its background.
  claim if succeeds and ideal.can_afford_level(elapsed.micros(), 2) {
    if ideal.stands_out(elapsed.micros(), x, y) { result > 1 }
  }

  proof affordable_text_stays_lit(ideal, elapsed.micros())
  proof affordable_text_stays_above_level_1(ideal, elapsed.micros(), x, y)
  sign.show(areas)
  sign.draw(elapsed)
  sign.send_refresh(_ => {})
  lit_ticks(edit sign, x, y)
}

// The same for pages, with or without a longest round. The lamp goes by the page whose turn it is,
// and by no other.
pub fn show_pages_and_time(
  edit sign: Sign,
  pages: [Page],
  longest_round: Duration?,
  elapsed: Duration,
  x: Size,
  y: Size,
) -> Int fails BadPages | BadLongestRound {
  require x < sign.wiring.width(), y < sign.wiring.height(), not pages.is_empty()

  spec page = page_at(pages, longest_round, elapsed.micros())
  spec moment = time_in_turn(pages, longest_round, elapsed.micros())
  spec ideal = Ideal {
    wiring: old sign.wiring,
    depth: old sign.depth,
    power: old sign.power,
    areas: pages[page].areas,
    motion: :once,
  }

  // Its lit time matches its final level exactly.
  claim if succeeds { result == ideal.level(moment, x, y) }

  // The sign says which page that is, and whether it's dimmed.
  claim if succeeds {
    sign.page() is some(shown) and shown == page and sign.is_dimmed == ideal.is_dimmed(moment)
  }

  // However it's dimmed, a passenger sees all of the text and nothing else.
  claim if succeeds and ideal.can_afford_text(moment) {
    (result > 0) == (ideal.wanted_level(moment, x, y) > 0)
  }

  // Turning the sign down doesn't turn it off.
  claim if succeeds and ideal.can_afford_text(moment) {
    if ideal.has_strong_dot(moment, x, y) { result > 0 }
  }

  // Dimming doesn't bring text down to level 1 with its background.
  claim if succeeds and ideal.can_afford_level(moment, 2) {
    if ideal.stands_out(moment, x, y) { result > 1 }
  }

  // Nobody waits longer than the longest round for the pages to come round.
  claim if succeeds and longest_round is some(longest) {
    sign.round_time() is some(round) and 0s < round <= longest
  }

  proof affordable_text_stays_lit(ideal, moment)
  proof affordable_text_stays_above_level_1(ideal, moment, x, y)
  if longest_round is some(longest) {
    sign.show_pages_within(pages, longest)
  } else {
    sign.show_pages(pages)
  }

  sign.draw(elapsed)
  sign.send_refresh(_ => {})
  lit_ticks(edit sign, x, y)
}

// Puts a stopwatch on one lamp for a whole refresh.
pub fn lit_ticks(edit sign: Sign, x: Size, y: Size) -> Int {
  require x < sign.wiring.width(), y < sign.wiring.height()
  proved require sign.sent() == 0

  spec level = (old sign).level_drawn(x, y)

  // It's lit for exactly as many ticks as its level.
  claim result == level

  wiring = sign.wiring
  var ticks = 0, is_over = false
  spec var sent = 0
  while not is_over {
    invariant sign.flashes() == (old sign).flashes()
      and sign.rest_drawn() == (old sign).rest_drawn()
    invariant if is_over { sent == sign.flashes() } else { sent == sign.sent() }
    invariant sign.level_shown(x, y) == level and sign.level_drawn(x, y) == level
    invariant ticks == ticks_after(wiring, level, y, sent)

    spec before = sign
    sign.send_flash(flash => {
      proof one_more_flash(before, flash, x, y)
      if is_lit(wiring, flash, x, y) { ticks += flash.ticks }
      is_over = flash.ends_refresh
    })

    spec sent += 1
  }

  ticks
}

// Puts a stopwatch on a whole refresh.
pub fn refresh_ticks(edit sign: Sign) -> Int {
  proved require sign.sent() == 0

  spec start = old sign

  // It lasts for its planes and its rest, and the lamps' mean power over all of that is within the
  // limit.
  claim result == start.wiring.row_groups * ((1 << start.depth) - 1) + start.rest_drawn()
  claim start.power.lamp_milliwatts * start.load_drawn() <= start.power.limit_milliwatts * result

  var ticks = 0, is_over = false
  spec var sent = 0
  while not is_over {
    invariant sign.rest_shown() == start.rest_drawn() and sign.rest_drawn() == start.rest_drawn()
    invariant if is_over { sent == sign.flashes() } else { sent == sign.sent() }
    invariant ticks == start.time_after(sent)

    spec before = sign
    sign.send_flash(flash => {
      proof a_flash_takes_its_time(before, flash)
      ticks += flash.ticks
      is_over = flash.ends_refresh
    })

    spec sent += 1
  }

  proof a_refresh_pays_for_its_lamps(start)
  ticks
}

fn is_lit(wiring: Wiring, flash: Flash, x: Size, y: Size) -> Bool {
  require x < wiring.width(), y < wiring.height()

  claim result == flash.lights(wiring, x, y)

  place = wiring.place_of(x, y)
  byte = flash.bits[flash.bits.size - 1 - place.position / 8]
  flash.group == place.group and (byte >> (place.position % 8)) & 1 == 1
}

pub data CableFault {}

// Takes what's left of a refresh over a cable that breaks after `lifetime` flashes. Returns how
// many it was offered.
pub fn take_refresh(edit sign: Sign, lifetime: Size) -> Int fails CableFault {
  // No flash is changed, lost or repeated on its way from the scanner to the driver.
  claim before receive(flash) { last Scanner.flash_at returned made and made == flash }
  claim receive.calls.size == hand_over.calls.size

  // The driver always hears of a break, so by `send_refresh`'s claim the lost flash is still next.
  claim if succeeds { result <= lifetime }

  var offered = 0
  sign.send_refresh(flash => {
    // Nothing is offered after a break.
    invariant offered <= lifetime

    receive(flash)
    offered += 1
    if offered > lifetime { fail CableFault {} }
  })

  offered
}

// The same, for a single flash.
pub fn take_flash(edit sign: Sign, is_broken: Bool) fails CableFault {
  claim before receive(flash) { (old sign).is_due(flash, 0) }
  claim receive.calls.size == 1 and fails == is_broken

  // A flash that follows the planes is the rest. It's dark, for group 0, and ends the refresh.
  claim before receive(flash) {
    if (old sign).sent() >= (old sign).depth * (old sign).wiring.row_groups {
      flash.group == 0
        and flash.ticks == (old sign).rest_shown()
        and flash.ends_refresh
        and every byte in flash.bits { byte == 0 }
    }
  }

  sign.send_flash(flash => {
    receive(flash)
    if is_broken { fail CableFault {} }
  })
}

fn receive(_flash: Flash) {}
