// A part of the sign and the text that it shows.

import ./bitmap { Bitmap }
import ./pattern { Pattern, Sheet }
import ./planes { Depth, top_level }
import ./rect { Rect }
import ./scroll { Columns, Motion, Scroll, Shortcut }
import ./stencil { Stencil }
import ./strip { Strip }
import ./weave { Weave }
import ./wiring { Wiring }

part proofs/area

pub type Align = left | center | right

pub data Area {
  rect: Rect,
  text: Bitmap,
  brightness: u8 = 255,

  // Where text that fits goes. From top to bottom, text is always centered.
  align: Align = :center,

  // How the text moves if it's too wide. With none, the area is fixed, and refuses such text.
  scroll: Scroll? = none,
}

// The shade of text that belongs on one of the area's lamps, some microseconds after `show` or into
// its page's turn. Text that fits stands still. Text that doesn't goes round and round, or else
// stops with its last column at the right edge.
pub spec fn Area.shade_at(self, moment: Int, x: Int, y: Int, motion: Motion) -> u8 {
  opaque

  spare = @rect.width - @text.width
  column = if spare < 0 and @scroll is some(scroll) {
    lap = @text.width + scroll.gap
    match motion {
      :looping => (x - @rect.left + scroll.offset_at(lap, moment)) % lap
      :once => x - @rect.left + motion.offset_at(scroll, 1 - spare, moment)
    }
  } else {
    x - @rect.left - match @align {
      :left => 0
      :center => spare / 2
      :right => spare
    }
  }

  @text.shade(column, y - @rect.top - (@rect.height - @text.height) / 2)
}

pub proof fn text_that_fits_stands_still(area: Area, motion: Motion, moment: Int, x: Int, y: Int) {
  require area.text.width <= area.rect.width

  claim area.shade_at(moment, x, y, motion) == area.shade_at(0, x, y, motion)
}

// Nothing is cropped: each dot of the text is on one of the area's lamps, if not always then at
// some moment of the first lap.
pub proof fn all_text_comes_into_view(wiring: Wiring, area: Area, column: Size, row: Size) {
  require area.fits(wiring), column < area.text.width, row < area.text.height

  spec x = area.window().left + if area.is_too_wide() { 0 } else { column }
  spec y = area.window().top + row
  spec moment = if area.scroll is some(scroll) { scroll.time_at_left_edge(column) } else { 0 }

  claim area.rect.has(x, y)
    and area.shade_at(moment, x, y, :looping) == area.text.shade(column, row)
}

// When a column of the text is first in view, in microseconds since its page's turn began.
pub spec fn Area.debut_of(self, column: Int) -> Int {
  if @scroll is some(scroll) and column >= @rect.width {
    scroll.time_at_left_edge(column - @rect.width + 1)
  } else {
    0
  }
}

// For how many microseconds a page has to keep each dot in view. Text that scrolls needs a whole
// step, or draws that are a step apart could miss a column.
pub spec fn Area.least_stay(self) -> Int {
  if @scroll is some(scroll) and @text.width > @rect.width {
    scroll.time_per_column.micros()
  } else {
    1
  }
}

// Whether every dot of the text has its least stay in a turn of this many microseconds.
pub spec fn Area.is_all_seen_in(self, turn: Int) -> Bool {
  turn > 0 and (@text.height == 0 or @debut_of(@text.width - 1) + @least_stay() <= turn)
}

// On a page, each dot is in view from the start, or else comes in at the right edge. It stays there
// for its least stay, within the time that the text needs.
pub proof fn all_text_comes_into_view_once(
  wiring: Wiring,
  area: Area,
  column: Size,
  row: Size,
  delay: Int,
) {
  require area.fits(wiring), column < area.text.width, row < area.text.height
  require 0 <= delay < area.least_stay()

  spec x = area.window().left + min(column, area.rect.width - 1)
  spec y = area.window().top + row
  spec moment = area.debut_of(column) + delay

  claim moment == 0 or 0 < moment < area.time_needed()
  claim moment <= area.debut_of(area.text.width - 1) + delay
  claim area.rect.has(x, y) and area.shade_at(moment, x, y, :once) == area.text.shade(column, row)
}

// Until then it's beyond the right edge, so a turn that ended sooner really would lose it.
pub proof fn no_column_comes_in_sooner(wiring: Wiring, area: Area, column: Size, moment: Int) {
  require area.fits(wiring), column < area.text.width, 0 <= moment < area.debut_of(column)

  claim area.offset_at(:once, moment) + area.rect.width <= column
}

// Whether each area is on the sign, has room for its text or can scroll it, and overlaps no other.
pub spec fn can_show(wiring: Wiring, areas: [Area]) -> Bool {
  every index, area in areas {
    area.fits(wiring) and every other in 0..index { not areas[other].rect.overlaps(area.rect) }
  }
}

pub spec fn Area.fits(self, wiring: Wiring) -> Bool {
  wiring.holds(@rect)
    and @text.height <= @rect.height
    and (@text.width <= @rect.width or (@scroll is not none and @rect.width > 0))
}

// Which area has the lamp in column x and row y, or -1 if none has.
pub spec fn area_at(areas: [Area], x: Int, y: Int) -> Int {
  opaque

  claim -1 <= result < areas.size

  areas.find_where(area => area.rect.has(x, y)) else -1
}

pub type AreaProblem = off_sign | overlaps(Size) | too_tall | too_wide

// Which area of a list can't be shown, and why.
pub data BadArea { index: Size, problem: AreaProblem }

// Whether it names the first area that can't be shown, and a problem which that area really has.
pub spec fn BadArea.is_true_of(self, wiring: Wiring, areas: [Area]) -> Bool {
  area = areas.get(@index) else return false
  can_show(wiring, areas[..@index]) and match @problem {
    :off_sign => not wiring.holds(area.rect)
    :overlaps(other) => other < @index and areas[other].rect.overlaps(area.rect)
    :too_tall => area.text.height > area.rect.height
    :too_wide => area.text.width > area.rect.width and (area.scroll is none or area.rect.width == 0)
  }
}

BadArea is Shown {
  fn text(self) -> Text { @describe("area {@index}") }
}

internal fn BadArea.describe(self, name: Str) -> Text {
  match @problem {
    :off_sign => "{name} reaches beyond the sign"
    :overlaps(other) => "{name} overlaps area {other}"
    :too_tall => "the text of {name} is too tall for it"
    :too_wide => "the text of {name} is too wide for it"
  }
}

internal fn check_areas(wiring: Wiring, areas: [Area]) fails BadArea {
  claim succeeds == can_show(wiring, areas)
  claim if fails BadArea(bad) { bad.is_true_of(wiring, areas) }

  for index, area in areas {
    if area.problem(wiring, areas[..index]) is some(problem) { fail BadArea { index, problem } }
  }
}

fn Area.problem(self, wiring: Wiring, earlier: [Area]) -> AreaProblem? {
  if @rect.right() > wiring.width() or @rect.bottom() > wiring.height() { return :off_sign }
  if earlier.find_where(area => area.rect.overlaps(@rect)) is some(other) {
    return :overlaps(other)
  }

  if @text.height > @rect.height { return :too_tall }
  if @is_too_wide() and (@scroll is none or @rect.width == 0) { return :too_wide }
  none
}

pub fn Area.is_too_wide(self) -> Bool { @text.width > @rect.width }

// Text with no rows has nothing to move, however wide it is.
internal fn Area.moves(self) -> Bool { @is_too_wide() and @text.height > 0 }

// How many microseconds its text needs on a page: a pause, a step for each column that it's too
// wide by, and as long again for its end to stand as its start did.
pub spec fn Area.time_needed(self) -> Int {
  opaque

  claim result >= 0

  scroll = @scroll else return 0
  if @text.width <= @rect.width or @text.height == 0 { return 0 }
  step_time = scroll.time_per_column.micros()
  (2 * scroll.pause.micros().ceil_div(step_time) + @text.width - @rect.width + 1) * step_time
}

internal fn Area.compute_time_needed(self) -> i128 {
  claim result == @time_needed()

  @time_to_scroll_once(pauses: 2)
}

// Whether a turn of this many microseconds is over before the text's end has stood for a step. So
// the pause at its end is all that a shortened turn can do without.
internal fn Area.is_cut_short_by(self, turn: Int) -> Bool {
  claim if turn > 0 { result != @is_all_seen_in(turn) }

  turn < @time_to_scroll_once(pauses: 1)
}

// The microseconds for a step at each offset, and for some pauses, or 0 if the text doesn't move.
// This can be far more than a Duration holds.
fn Area.time_to_scroll_once(self, pauses: Int) -> i128 {
  require 1 <= pauses <= 2

  if @scroll is some(scroll) and @moves() {
    steps = pauses * scroll.pause_steps() + @offsets(:once)
    i128(steps) * scroll.time_per_column.micros()
  } else {
    0
  }
}

// The columns of the text, and of the gap after it if it moves.
internal fn Area.lap(self) -> Columns {
  if @scroll is some(scroll) and @moves() { @text.width + scroll.gap } else { @text.width }
}

// How many of those come to the left edge, if the text moves. Text that scrolls once begins at
// offset 0 and stops at its overhang, and both of those count.
internal fn Area.offsets(self, motion: Motion) -> Columns {
  overhang = @text.width - @rect.width
  if motion is :once and @moves() { overhang + 1 } else { @lap() }
}

// A gap looks the same all the while that it fills the area, so only that much of it is stored.
internal fn Area.shortcut(self) -> Shortcut {
  Shortcut { start: @text.width, size: max(@lap() - @text.width - @rect.width, 0) }
}

fn Area.stored_lap(self) -> Int { @lap() - @shortcut().size }

fn Area.last_offset(self) -> Size {
  claim result <= @most_offsets()

  if @moves() { @stored_lap() - 1 } else { 0 }
}

// Each offset takes memory, which has to go by the dots and lamps that there really are.
spec fn Area.most_offsets(self) -> Int { @text.width * @text.height + @rect.width }

// The lamps that the text can light. Text that fits has a window of just its own size.
internal fn Area.window(self) -> Rect {
  require @text.height <= @rect.height

  width = min(@text.width, @rect.width)
  indent = match @align {
    :left => 0
    :center => (@rect.width - width) / 2
    :right => @rect.width - width
  }

  top = @rect.top + (@rect.height - @text.height) / 2
  Rect { left: @rect.left + indent, top, width, height: @text.height }
}

// The text's levels. Moving text is followed by the gap and by its own start again, so that no
// offset has to wrap around.
internal fn Area.strip(self, wiring: Wiring, depth: Depth) -> Strip {
  claim if @fits(wiring) {
    @is_cut_as(result, Sheet { wiring, is_packed: false }, depth)
  }

  claim result.last_offset <= @most_offsets()

  lap = @stored_lap()
  Strip(wiring, @window(), @last_offset(), (x, y) => {
    column = if x < lap { x } else { x - lap }
    if column < @text.width { level_of(@text.row(y)[column], @brightness, depth) } else { 0 }
  })
}

// The same, but only whether each dot is lit.
internal fn Area.stencil(self, wiring: Wiring, weave: Weave) -> Stencil {
  proved require weave.suits(wiring)

  claim every depth: Depth {
    if @fits(wiring) { @is_cut_as(result, Sheet { wiring, is_packed: true }, depth) }
  }

  claim result.last_offset <= @most_offsets()

  Stencil(wiring, weave, @window(), @last_offset(), @text, @stored_lap())
}

// The level of every dot that isn't dark, if they all have the same, as they do with a font's bits.
internal fn common_level(areas: [Area], depth: Depth) -> u8? {
  claim if result is some(level) {
    level <= top_level(depth) and every area in areas { area.has_level(depth, level) }
  }

  var common: u8? = none
  for done, area in areas {
    invariant every at in 0..done { areas[at].has_level(depth, common) }

    (faintest, brightest) = area.text.lit_shades() else continue
    level = common else level_of(faintest, area.brightness, depth)
    if level_of(faintest, area.brightness, depth) != level
        or level_of(brightest, area.brightness, depth) != level {
      return none
    }

    proof levels_keep_their_order(faintest, brightest, area.brightness, depth)
    common = level
  }

  common else 0
}

// Shade and brightness are both fractions of 255. Their product goes to the nearest level, but only
// a brightness of 0 puts out a dot that's more than half lit.
fn level_of(shade: u8, brightness: u8, depth: Depth) -> u8 {
  // A level has no digit that the planes would leave out.
  claim result <= top_level(depth)
  claim result == dot_level(shade, brightness, depth)

  full = 255 * 255
  nearest = u8((Int(shade) * brightness * top_level(depth) + full / 2) / full)
  max(nearest, u8(shade >= 128 and brightness > 0))
}

// A dot's level before any dimming.
pub spec fn dot_level(shade: u8, brightness: u8, depth: Depth) -> u8 {
  opaque

  claim result < 1 << depth and (shade > 0 or result == 0)

  nearest = nearest_level(shade, brightness, depth)
  if nearest == 0 and shade >= 128 and brightness > 0 { 1 } else { nearest }
}

spec fn nearest_level(shade: u8, brightness: u8, depth: Depth) -> u8 {
  opaque

  spec exact = Int(shade) * brightness * ((1 << depth) - 1)

  claim 2 * (255 * 255 * result - exact).abs() < 255 * 255
  claim result < 1 << depth and (shade > 0 or result == 0)

  u8((2 * Int(shade) * brightness * ((1 << depth) - 1) + 255 * 255) / (2 * 255 * 255))
}
