// Hands a frame to the panels one flash at a time, and changes frames only between refreshes.
//
// A refresh flashes every row group with the lowest plane, then every group with the next plane,
// and so on. A frame's bytes are in just that order, so each flash is the next slice of them. Where
// all of the lit lamps have one level, each plane is either dark or the same as the others, and
// only one is stored.

import ./planes { Depth }
import ./wiring { Count }

// One step of a refresh: shift `bits` into the panels, latch them, and light `group` for `ticks`.
pub data Flash {
  // Send these in order, each with its highest bit first. A 1 lights a lamp.
  bits: [u8],
  group: Size,

  // This is 1 for the lowest plane, and doubles with each plane. The caller chooses a tick's
  // length.
  ticks: Size,
  ends_refresh: Bool,
}

// What a frame's bytes hold: a plane for each digit, or one plane of the lamps that have this
// level.
pub type Planes = separate | shared(u8)

data Frame {
  // A dark flash, and then the planes.
  bytes: List<u8>,

  // A bit for each plane, which is 0 if it sends the dark flash.
  digits: u8 = 0,

  // How far apart the planes are, which is 0 if they're shared.
  plane_stride: Size = 0,
}

pub type Scanner {
  depth: Depth,
  row_groups: Count,
  flash_size: Size,
  shown: Frame,

  // Drawing goes on here during a refresh, so that it never touches the frame that's being shown.
  waiting: Frame,
  has_waiting: Bool = false,

  // How many flashes of this refresh have been handed out.
  sent: Size = 0,
}
  claim @sent < @depth * @row_groups
  claim @shown.bytes.size >= @flash_size and @waiting.bytes.size == @shown.bytes.size

  // Once a refresh has begun, nothing changes its frame.
  claim every method {
    if old @sent > 0 { @shown.extends(old @shown) }
  }

// Whether this is the same frame, with at most some spare room after it.
spec fn Frame.extends(self, other: Frame) -> Bool {
  @digits == other.digits
    and @plane_stride == other.plane_stride
    and @bytes.size >= other.bytes.size
    and @bytes[..other.bytes.size] == other.bytes
}

// The first frame is dark.
pub fn Scanner.new(depth: Depth, row_groups: Count, flash_size: Size) -> Scanner {
  dark = Frame { bytes: List.filled(flash_size, u8(0)) }
  Scanner { depth, row_groups, flash_size, shown: dark, waiting: dark }
}

// Makes room for at least `size` bytes of planes in each frame.
pub fn Scanner.reserve(edit self, size: Size) {
  @shown.grow_to(@flash_size + size)
  @waiting.grow_to(@flash_size + size)
}

fn Frame.grow_to(edit self, size: Size) {
  if size <= @bytes.size { return }
  @bytes.reserve_exact(size - @bytes.size)
  @bytes.grow_to(size, 0)
}

// Has `paint` change the newest frame's planes into those that the next refresh will show.
pub inline fn Scanner.draw(edit self, paint: fn(edit [u8]) -> Planes) {
  if @sent > 0 and not @has_waiting {
    @waiting.bytes.copy_from(@shown.bytes)
    @has_waiting = true
  }

  edit frame = if @has_waiting { @waiting } else { @shown }
  (frame.digits, frame.plane_stride) = match paint(edit frame.bytes[@flash_size..]) {
    :separate => (0xff, @row_groups * @flash_size)
    :shared(level) => (level, 0)
  }
}

// Passes the next flash to `send`. If that fails, the flash is still the next one.
pub fn Scanner.send_flash<E>(edit self, send: fn(Flash) fails E) fails E {
  // A refresh begins with the newest frame.
  claim if old @sent == 0 and old @has_waiting {
    @shown == old @waiting and not @has_waiting
  } else {
    @shown == old @shown and @waiting == old @waiting and @has_waiting == old @has_waiting
  }

  // No flash is skipped or repeated.
  claim @sent == if fails { old @sent } else { (old @sent + 1) % (@depth * @row_groups) }

  if @sent == 0 and @has_waiting {
    swap(edit @shown, edit @waiting)
    @has_waiting = false
  }

  flash = @next_flash()
  send(flash)
  @sent = if flash.ends_refresh { 0 } else { @sent + 1 }
}

fn Scanner.next_flash(self) -> Flash {
  // It's one group of one plane of the frame that's shown, lit for what that plane's digit is
  // worth.
  claim every plane in 0..@depth {
    every group in 0..@row_groups {
      if @sent == plane * @row_groups + group {
        result.group == group and result.ticks == 1 << plane
      }
    }
  }

  claim result.bits
    == if (@shown.digits >> (@sent / @row_groups)) & 1 == 1 {
      @shown.bytes[
        @sent / @row_groups * @shown.plane_stride + (result.group + 1) * @flash_size..
      ][..@flash_size]
    } else {
      @shown.bytes[..@flash_size]
    }

  claim result.ends_refresh == (@sent == @depth * @row_groups - 1)

  (plane, group) = (@sent / @row_groups, @sent % @row_groups)
  digit = Int((@shown.digits >> plane) & 1)
  start = digit * (plane * @shown.plane_stride + (group + 1) * @flash_size)
  Flash {
    bits: @shown.bytes[start..start + @flash_size],
    group,
    ticks: 1 << plane,
    ends_refresh: @sent + 1 == @depth * @row_groups,
  }
}
