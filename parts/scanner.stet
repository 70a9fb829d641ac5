// Hands a frame to the panels one flash at a time, and changes frames only between refreshes.
//
// A refresh flashes every row group with the lowest plane, then every group with the next plane,
// and so on. A frame's bytes are in just that order, so each flash is the next slice of them. Where
// all of the lit lamps have one level, each plane is either dark or the same as the others, and
// only one is stored. If the frame has a rest, that's one more flash, after the last plane.

import cpu/simd512
import ./bits { from_digits, has_digit, is_set }
import ./planes { Depth }
import ./power { Rest }
import ./wiring { Count, Wiring, from_the_end }

part proofs/scanner

// One step of a refresh: shift `bits` into the panels, latch them, and light `group` for `ticks`.
pub data Flash {
  // Send these in order, each with its highest bit first. A 1 lights a lamp.
  bits: [u8],
  group: Size,

  // This is 1 for the lowest plane, and doubles with each plane. A rest has from 1 to 65,535. The
  // caller chooses a tick's length.
  ticks: Size,
  ends_refresh: Bool,
}

// Whether it lights the lamp in column x and row y. The last bit that's sent stays at the input.
pub spec fn Flash.lights(self, wiring: Wiring, x: Size, y: Size) -> Bool {
  y < wiring.height()
    and @group == wiring.course_of(y).group
    and is_set(@bits, from_the_end(@bits.size, wiring.position(x, y)))
}

// What a frame's bytes hold: a plane for each digit, or one plane of the lamps that have this
// level.
pub type Planes = separate | shared(u8)

// A rest counts as the plane after the last, and has only group 0.
type Plane = Int where 0 <= it <= 8

pub data Frame {
  // A dark flash, and then the planes.
  bytes: List<u8>,

  // A bit for each plane, which is 0 if it sends the dark flash.
  digits: u8 = 0,

  // How far apart the planes are, which is 0 if they're shared.
  plane_stride: Size = 0,
  rest: Rest = 0,
}

pub type Scanner {
  pub readonly depth: Depth,
  pub readonly row_groups: Count,
  pub readonly flash_size: Size,
  shown: Frame,

  // Drawing goes on here during a refresh, so that it never touches the frame that's being shown.
  waiting: Frame,
  has_waiting: Bool = false,

  // Which flash is next.
  plane: Plane = 0,
  group: Size = 0,
}
  claim @has_flash(@plane, @group)
  claim @shown.bytes.size >= @flash_size and @waiting.bytes.size == @shown.bytes.size
  claim every i in 0..@flash_size { @shown.bytes.get(i) == 0 and @waiting.bytes.get(i) == 0 }

  // Once a refresh has begun, nothing changes its frame. `canvas` only lends one that's open.
  claim every method except [canvas] {
    if (old self).sent() > 0 { @shown.extends(old @shown) }
  }

// Whether this is the same frame, with at most some spare room after it.
pub spec fn Frame.extends(self, other: Frame) -> Bool {
  @digits == other.digits
    and @plane_stride == other.plane_stride
    and @rest == other.rest
    and @bytes.size >= other.bytes.size
    and @bytes[..other.bytes.size] == other.bytes
    and every i in other.bytes.size..@bytes.size { @bytes[i] == 0 }
}

// The first frame is dark.
pub fn Scanner.new(depth: Depth, row_groups: Count, flash_size: Size) -> Scanner {
  claim result.depth == depth
    and result.row_groups == row_groups
    and result.flash_size == flash_size
  claim result.sent() == 0 and result.newest().digits == 0 and result.newest().rest == 0

  dark = Frame { bytes: List.filled(flash_size, u8(0)) }
  Scanner { depth, row_groups, flash_size, shown: dark, waiting: dark }
}

// Makes room for at least `size` bytes of planes in each frame.
pub fn Scanner.reserve(edit self, size: Size) {
  claim @newest().extends((old self).newest())

  @shown.grow_to(@flash_size + size)
  @waiting.grow_to(@flash_size + size)
}

fn Frame.grow_to(edit self, size: Size) {
  if size <= @bytes.size { return }
  @bytes.reserve_exact(size - @bytes.size)
  @bytes.grow_to(size, 0)
}

// Lets the newest frame be changed in place. If a refresh is showing it, that takes a copy.
pub inline fn Scanner.open_frame(edit self) {
  claim @is_open() and @newest() == (old self).newest()
  claim identical(self, Scanner { ..old self, waiting: @waiting, has_waiting: @has_waiting })

  if @is_mid_refresh() and not @has_waiting {
    @waiting.bytes.copy_from(@shown.bytes)
    (@waiting.digits, @waiting.plane_stride) = (@shown.digits, @shown.plane_stride)
    @waiting.rest = @shown.rest
    @has_waiting = true
  }
}

// The planes of the frame that the next refresh will begin with.
pub inline fn Scanner.canvas(edit self) -> edit [u8] {
  require @has_waiting or not @is_mid_refresh()

  if @has_waiting { @waiting.bytes[@flash_size..] } else { @shown.bytes[@flash_size..] }
}

// Says what the canvas holds, and how long a rest follows it.
pub inline fn Scanner.set_planes(edit self, planes: Planes, rest: Rest) {
  proved require @is_open()

  // A shared plane is sent for just the digits of its level.
  claim @newest().bytes == (old self).newest().bytes and match planes {
    :separate => @newest().digits == 0xff and @newest().plane_stride == @row_groups * @flash_size
    :shared(level) => @newest().digits == level and @newest().plane_stride == 0
  }

  claim @newest().rest == rest

  // It changes only the frame that the next refresh will begin with.
  claim if @has_waiting {
    identical(self, Scanner { ..old self, waiting: @waiting })
  } else {
    identical(self, Scanner { ..old self, shown: @shown })
  }

  edit frame = if @has_waiting { @waiting } else { @shown }
  (frame.digits, frame.plane_stride) = match planes {
    :separate => (0xff, @row_groups * @flash_size)
    :shared(level) => (level, 0)
  }

  frame.rest = rest
}

// Passes the next flash to `send`. If that fails, the flash is still the next one.
pub fn Scanner.send_flash<E>(edit self, send: fn(Flash) fails E) fails E {
  // A refresh begins with the newest frame.
  claim if (old self).sent() == 0 and old @has_waiting {
    @shown == old @waiting and not @has_waiting
  } else {
    @shown == old @shown and @waiting == old @waiting and @has_waiting == old @has_waiting
  }

  // No flash is skipped or repeated.
  claim @sent()
    == if fails { (old self).sent() } else { ((old self).sent() + 1) % (old self).flashes() }

  // `send` is given the flash whose turn it is.
  claim before hand_over(flash, _) { (old self).is_due(flash, 0) }
  claim hand_over.calls.size == 1

  if not @is_mid_refresh() { @take_waiting() }
  start = @digit(@plane) * (@plane * @shown.plane_stride + (@group + 1) * @flash_size)
  hand_over(@flash_at(@plane, @group, start, @flash_size), send)
  (@plane, @group) = if @is_last(@plane, @group) {
    (0, 0)
  } else if @group + 1 == @row_groups {
    (@plane + 1, 0)
  } else {
    (@plane, @group + 1)
  }
}

// Passes flashes to `send` up to the end of a refresh. If that fails, the flash is still the next.
//
// Most of a sign's time goes on reading the flashes, and `send` is compiled as a part of this
// function. So it gets the widest vectors that the processor has, and where a flash fills only a
// few of them, it also gets a copy in which that number is known, and its loop unrolls.
pub simd fn Scanner.send_refresh<E>(edit self, send: fn(Flash) fails E) fails E {
  // A refresh begins with the newest frame, and goes on to its end.
  claim @shown
    == if (old self).sent() == 0 and old @has_waiting { old @waiting } else { old @shown }
  claim if succeeds { @sent() == 0 }

  // `send` is given each of the refresh's remaining flashes, once and in order.
  claim before hand_over(flash, _) { (old self).is_due(flash, hand_over.calls.size) }
  claim (old self).sent() + hand_over.calls.size
    == if succeeds { (old self).flashes() } else { @sent() + 1 }

  simd512.enable()
  if @is_mid_refresh() { return @finish_refresh(send) }
  @take_waiting()
  match @flash_size {
    64 => @send_planes(64, send)
    128 => @send_planes(128, send)
    192 => @send_planes(192, send)
    256 => @send_planes(256, send)
    else => @send_planes(@flash_size, send)
  }

  if @shown.rest > 0 {
    @plane = @depth
    @send_flash(send)
  }
}

fn Scanner.finish_refresh<E>(edit self, send: fn(Flash) fails E) fails E {
  proved require @is_mid_refresh()

  claim before hand_over(flash, _) { (old self).is_due(flash, hand_over.calls.size) }
  claim (old self).sent() + hand_over.calls.size
    == if succeeds { (old self).flashes() } else { @sent() + 1 }
  claim identical(self, Scanner { ..old self, plane: @plane, group: @group })
  claim if succeeds { @sent() == 0 }

  while @is_mid_refresh() {
    invariant identical(self, Scanner { ..old self, plane: @plane, group: @group })
    invariant (old self).sent() + hand_over.calls.size
      == if @is_mid_refresh() { @sent() } else { (old self).flashes() }

    @send_flash(send)
  }
}

// Sends all of a refresh but its rest.
//
// Which planes are dark changes with the dimming, so it's done by masks and not by a branch.
inline fn Scanner.send_planes<E>(edit self, size: Size, send: fn(Flash) fails E) fails E {
  require size == @flash_size, not @is_mid_refresh()
  proved require not @has_waiting

  claim before hand_over(flash, _) { (old self).is_due(flash, hand_over.calls.size) }
  claim hand_over.calls.size == if succeeds { @depth * @row_groups } else { @sent() + 1 }

  for plane in 0..@depth {
    invariant hand_over.calls.size == plane * @row_groups

    lit_mask = -@digit(plane)
    step = size & lit_mask
    var start = (plane * @shown.plane_stride) & lit_mask
    for group in 0..@row_groups {
      invariant start == @digit(plane) * (plane * @shown.plane_stride + group * size)

      start += step
      hand_over(@flash_at(plane, group, start, size), send) catch e {
        (@plane, @group) = (plane, group)
        fail e
      }
    }
  }
}

// This is 0 for a plane that sends the dark flash, as a rest does.
inline fn Scanner.digit(self, plane: Plane) -> Int {
  if plane < @depth { Int((@shown.digits >> plane) & 1) } else { 0 }
}

spec fn Scanner.has_flash(self, plane: Int, group: Int) -> Bool {
  if plane < @depth {
    group < @row_groups
  } else {
    plane == @depth and group == 0 and @shown.rest > 0
  }
}

inline fn Scanner.is_last(self, plane: Plane, group: Size) -> Bool {
  if @shown.rest > 0 { plane == @depth } else { plane + 1 == @depth and group + 1 == @row_groups }
}

pub spec fn Scanner.is_for(self, wiring: Wiring, depth: Depth) -> Bool {
  @depth == depth and @row_groups == wiring.row_groups and @flash_size == wiring.flash_bytes()
}

// How many flashes this refresh has.
pub spec fn Scanner.flashes(self) -> Int { @depth * @row_groups + Int(@current().rest > 0) }

// How many of this refresh's flashes have been sent.
pub spec fn Scanner.sent(self) -> Int { @plane * @row_groups + @group }

// The frame that was drawn last.
pub spec fn Scanner.newest(self) -> Frame {
  if @has_waiting { @waiting } else { @shown }
}

// Whether no refresh has begun to show the newest frame.
pub spec fn Scanner.is_open(self) -> Bool { @has_waiting or @sent() == 0 }

// The bytes that `canvas` lends.
pub spec fn Scanner.planes(self) -> [u8] { @newest().bytes[@flash_size..] }

// The frame that the next flash comes from.
pub spec fn Scanner.current(self) -> Frame {
  if @sent() == 0 { @newest() } else { @shown }
}

// Whether it has come just as far as an earlier scanner, and any refresh that's under way still has
// the same frame.
pub spec fn Scanner.keeps_refresh_of(self, earlier: Scanner) -> Bool {
  @sent() == earlier.sent() and (@sent() == 0 or @current().extends(earlier.current()))
}

// Whether this is the flash that comes after `later` more of this refresh.
pub spec fn Scanner.is_due(self, flash: Flash, later: Int) -> Bool {
  number = @sent() + later
  (plane, group) = (number / @row_groups, number % @row_groups)
  frame = @current()
  start = if plane < @depth and has_digit(frame.digits, plane) {
    plane * frame.plane_stride + (group + 1) * @flash_size
  } else {
    0
  }

  0 <= number < @flashes()
    and flash.group == group
    and flash.ticks == (if plane < @depth { 1 << plane } else { frame.rest })
    and flash.ends_refresh == (number + 1 == @flashes())
    and flash.bits.size == @flash_size
    and appears_at(frame.bytes, flash.bits, start)
}

// Whether a frame's flashes of this plane light the lamp in a slot.
pub spec fn Frame.lights(self, flash_size: Int, plane: Int, slot: Int) -> Bool {
  has_digit(@digits, plane) and is_set(@bytes, 8 * (flash_size + plane * @plane_stride) + slot)
}

// The ticks of all the flashes that light it.
pub spec fn Frame.level(self, flash_size: Int, depth: Int, slot: Int) -> u8 {
  opaque

  claim every digits in 0..=8 {
    if digits >= depth { result < 1 << digits }
  }

  claim every plane in 0..8 {
    has_digit(result, plane) == (plane < depth and @lights(flash_size, plane, slot))
  }

  from_digits(plane => plane < depth and @lights(flash_size, plane, slot))
}

// Every flash goes out through here, since a claim can't name the calls of `send` itself.
pub inline fn hand_over<E>(flash: Flash, send: fn(Flash) fails E) fails E { send(flash) }

inline fn Scanner.is_mid_refresh(self) -> Bool { @plane > 0 or @group > 0 }

inline fn Scanner.take_waiting(edit self) {
  require not @is_mid_refresh()

  if @has_waiting {
    swap(edit @shown, edit @waiting)
    @has_waiting = false
  }
}

// The caller finds where the flash's bytes are, since it can often do that with one addition.
inline fn Scanner.flash_at(self, plane: Plane, group: Size, start: Int, size: Size) -> Flash {
  proved require @has_flash(plane, group), size == @flash_size
  proved require start == @digit(plane) * (plane * @shown.plane_stride + (group + 1) * size)

  // It's one group of one plane of the frame that's shown, lit for what that plane's digit is
  // worth, or else it's that frame's rest.
  claim result.group == group
    and result.ticks == if plane < @depth { 1 << plane } else { @shown.rest }
  claim result.bits
    == if plane < @depth and (@shown.digits >> plane) & 1 == 1 {
      @shown.bytes[@flash_size..][
        plane * @shown.plane_stride + group * @flash_size..
      ][..@flash_size]
    } else {
      @shown.bytes[..@flash_size]
    }

  claim result.ends_refresh
    == (plane * @row_groups + group == @depth * @row_groups - Int(@shown.rest == 0))

  Flash {
    bits: @shown.bytes[start..start + size],
    group,
    ticks: if plane < @depth { 1 << plane } else { @shown.rest },
    ends_refresh: @is_last(plane, group),
  }
}
