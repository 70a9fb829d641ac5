// Hands a frame to the panels one flash at a time, and changes frames only between refreshes.
//
// A refresh flashes every row group with the lowest plane, then every group with the next plane,
// and so on. A frame's bytes are in just that order, so each flash is the next slice of them.

import ./planes { Depth }
import ./wiring { Count }

// One step of a refresh: shift `bits` into the panels, latch them, and light `group` for `ticks`.
pub data Flash {
  // Send these in order, each with its highest bit first. A 1 lights a lamp.
  bits: [u8],
  group: Size,

  // This is 1 for the lowest plane, and doubles with each plane. The caller chooses a tick's
  // length.
  ticks: Size,
  ends_refresh: Bool,
}

pub type Scanner {
  depth: Depth,
  row_groups: Count,
  flash_size: Size,
  shown: List<u8>,

  // Drawing goes on here, so that it never touches the frame that's being shown.
  waiting: List<u8>,
  has_waiting: Bool = false,

  // How many flashes of this refresh have been handed out.
  sent: Size = 0,
}
  claim @sent < @depth * @row_groups
  claim @shown.size == @depth * @row_groups * @flash_size and @waiting.size == @shown.size

  // Once a refresh has begun, nothing changes its frame.
  claim every method {
    if old @sent > 0 { @shown == old @shown }
  }

// The first frame is dark.
pub fn Scanner.new(depth: Depth, row_groups: Count, flash_size: Size) -> Scanner {
  dark = List.filled(depth * row_groups * flash_size, u8(0))
  Scanner { depth, row_groups, flash_size, shown: dark, waiting: dark }
}

// Has `paint` write the whole of the frame that the next refresh will show. It replaces a frame
// that was still waiting.
pub fn Scanner.draw(edit self, paint: fn(edit [u8])) {
  claim identical(self, Scanner { ..old self, waiting: @waiting, has_waiting: true })

  paint(edit @waiting)
  @has_waiting = true
}

// Passes the next flash to `send`. If that fails, the flash is still the next one.
pub fn Scanner.send_flash<E>(edit self, send: fn(Flash) fails E) fails E {
  // A refresh begins with the newest frame.
  claim if old @sent == 0 and old @has_waiting {
    @shown == old @waiting and not @has_waiting
  } else {
    @shown == old @shown and @waiting == old @waiting and @has_waiting == old @has_waiting
  }

  // No flash is skipped or repeated.
  claim @sent == if fails { old @sent } else { (old @sent + 1) % (@depth * @row_groups) }

  if @sent == 0 and @has_waiting {
    swap(edit @shown, edit @waiting)
    @has_waiting = false
  }

  flash = @next_flash()
  send(flash)
  @sent = if flash.ends_refresh { 0 } else { @sent + 1 }
}

fn Scanner.next_flash(self) -> Flash {
  // It's one group of one plane of the frame that's shown, lit for what that plane's digit is
  // worth.
  claim every plane in 0..@depth {
    every group in 0..@row_groups {
      if @sent == plane * @row_groups + group {
        result.group == group and result.ticks == 1 << plane
      }
    }
  }

  claim result.bits == @shown[@sent * @flash_size..][..@flash_size]
  claim result.ends_refresh == (@sent == @depth * @row_groups - 1)

  Flash {
    bits: @shown[@sent * @flash_size..(@sent + 1) * @flash_size],
    group: @sent % @row_groups,
    ticks: 1 << (@sent / @row_groups),
    ends_refresh: @sent + 1 == @depth * @row_groups,
  }
}
