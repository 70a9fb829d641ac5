// A whole sign: it takes areas of text, and hands out the flashes that show them.

import ./area { Area, BadArea, check_areas }
import ./planes { Depth, transpose }
import ./scanner { Flash, Scanner }
import ./scroll { Scroll }
import ./strip { Strip, frame_size }
import ./wiring { Wiring }

// An area whose text is moving.
data Marquee { strip: Strip, scroll: Scroll }

pub type Sign {
  pub readonly wiring: Wiring,
  pub readonly depth: Depth,

  // The newest frame's brightness levels, in wire order. Text that stands still is drawn here only
  // once.
  levels: List<u8>,
  marquees: List<Marquee> = [],
  scanner: Scanner,
}

// The sign is dark until it's given something to show.
pub fn Sign.new(wiring: Wiring, depth: Depth) -> Sign {
  Sign {
    wiring,
    depth,
    levels: List.filled(frame_size(wiring), u8(0)),
    scanner: Scanner(depth, wiring.row_groups, wiring.flash_size()),
  }
}

// Replaces all that the sign shows, and draws its first frame. If it fails, nothing changes.
pub fn Sign.show(edit self, areas: [Area]) fails BadArea {
  claim if fails { identical(self, old self) }

  check_areas(@wiring, areas)
  @levels.fill(0)
  @marquees.clear()
  for area in areas {
    if area.scroll is some(scroll) and area.is_too_wide() {
      @marquees.push(Marquee { strip: area.looping_strip(@wiring, @depth, scroll.gap), scroll })
    } else {
      area.still_strip(@wiring, @depth).draw(0, edit @levels)
    }
  }

  @draw(0s)
}

// Draws the frame for the moment that's `elapsed` after `show`. The next refresh to begin shows it.
pub fn Sign.draw(edit self, elapsed: Duration) {
  claim never allocates

  for Marquee { strip, scroll } in @marquees {
    strip.draw(scroll.offset(strip.last_offset + 1, elapsed), edit @levels)
  }

  @scanner.draw((edit planes) => transpose(@levels, @depth, edit planes))
}

// Passes the next flash to `send`. If that fails, the flash is still the next one.
pub fn Sign.send_flash<E>(edit self, send: fn(Flash) fails E) fails E { @scanner.send_flash(send) }

// Passes flashes to `send` up to the end of a refresh.
pub fn Sign.send_refresh<E>(edit self, send: fn(Flash) fails E) fails E {
  var has_ended = false
  while not has_ended {
    @send_flash(flash => {
      send(flash)
      has_ended = flash.ends_refresh
    })
  }
}
