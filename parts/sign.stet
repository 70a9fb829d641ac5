// A whole sign: it takes areas of text, and hands out the flashes that show them.

import hint
import ./area { Area, BadArea, check_areas }
import ./planes { Depth, transpose }
import ./power { Power }
import ./scanner { Flash, Scanner }
import ./scroll { Playhead, Span, all_time }
import ./strip { Strip, frame_size }
import ./wiring { Wiring }

// An area whose text is moving.
data Marquee { strip: Strip, playhead: Playhead }

pub type Sign {
  pub readonly wiring: Wiring,
  pub readonly depth: Depth,
  pub readonly power: Power,

  // Whether the newest frame had to be dimmed.
  pub readonly is_dimmed: Bool = false,

  // The newest frame's brightness levels, in wire order and not yet dimmed. Text that stands still
  // is drawn here only once.
  levels: List<u8>,
  still_load: Int = 0,
  marquees: List<Marquee> = [],

  // The newest frame is the right one for all of these moments, since no text moves in them.
  steady: Span = all_time,
  scanner: Scanner,
}

// The sign is dark until it's given something to show.
pub fn Sign.new(wiring: Wiring, depth: Depth, power: Power) -> Sign {
  Sign {
    wiring,
    depth,
    power,
    levels: List.filled(frame_size(wiring), u8(0)),
    scanner: Scanner(depth, wiring.row_groups, wiring.flash_size()),
  }
}

// Replaces all that the sign shows, and draws its first frame. If it fails, nothing changes.
pub fn Sign.show(edit self, areas: [Area]) fails BadArea {
  claim if fails { identical(self, old self) }

  check_areas(@wiring, areas)
  @scanner.reserve(@levels.size / 8 * @depth)
  @levels.fill(0)
  @still_load = 0
  @marquees.clear()
  for area in areas {
    if area.scroll is some(scroll) and area.is_too_wide() {
      strip = area.looping_strip(@wiring, @depth, scroll.gap)
      @marquees.push(Marquee { strip, playhead: Playhead(scroll, strip.last_offset + 1) })
    } else {
      strip = area.still_strip(@wiring, @depth)
      strip.draw(0, edit @levels)
      @still_load += strip.load(0)
    }
  }

  @redraw(0s)
}

// Draws the frame for the moment that's `elapsed` after `show`. The next refresh to begin shows it.
pub inline fn Sign.draw(edit self, elapsed: Duration) {
  claim never allocates

  if not @steady.has(elapsed) { @redraw(elapsed) }
}

fn Sign.redraw(edit self, elapsed: Duration) {
  hint.no_inline()
  var load = @still_load
  @steady = all_time
  for edit marquee in @marquees {
    if not marquee.playhead.steady.has(elapsed) {
      marquee.playhead.seek(elapsed)
      marquee.strip.draw(marquee.playhead.offset, edit @levels)
    }

    load += marquee.strip.load(marquee.playhead.offset)
    @steady = @steady.overlap(marquee.playhead.steady)
  }

  gain = @power.gain(load, @wiring.row_groups, @depth)
  @is_dimmed = gain is not none
  @scanner.draw((edit planes) => {
    transpose(@levels, gain, @depth, edit planes)
    :separate
  })
}

// Passes the next flash to `send`. If that fails, the flash is still the next one.
pub fn Sign.send_flash<E>(edit self, send: fn(Flash) fails E) fails E { @scanner.send_flash(send) }

// Passes flashes to `send` up to the end of a refresh.
pub fn Sign.send_refresh<E>(edit self, send: fn(Flash) fails E) fails E {
  var has_ended = false
  while not has_ended {
    @send_flash(flash => {
      send(flash)
      has_ended = flash.ends_refresh
    })
  }
}
