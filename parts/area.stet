// A part of the sign and the text that it shows.

import ./bitmap { Bitmap }
import ./planes { Depth, top_level }
import ./rect { Rect }
import ./scroll { Scroll }
import ./strip { Strip }
import ./wiring { Wiring }

pub type Align = left | center | right

pub data Area {
  rect: Rect,
  text: Bitmap,
  brightness: u8 = 255,

  // Where text that fits goes. From top to bottom, text is always centered.
  align: Align = :center,

  // How the text moves if it's too wide. With none, the area is fixed, and refuses such text.
  scroll: Scroll? = none,
}

pub type AreaProblem = off_sign | overlaps(Size) | too_tall | too_wide

// Which area of a list can't be shown, and why.
pub data BadArea { index: Size, problem: AreaProblem }

BadArea is Shown {
  fn text(self) -> Text {
    match @problem {
      :off_sign => "area {@index} reaches beyond the sign"
      :overlaps(other) => "area {@index} overlaps area {other}"
      :too_tall => "the text of area {@index} is too tall for it"
      :too_wide => "the text of area {@index} is too wide for it"
    }
  }
}

internal fn check_areas(wiring: Wiring, areas: [Area]) fails BadArea {
  for index, area in areas {
    if area.problem(wiring, areas[..index]) is some(problem) { fail BadArea { index, problem } }
  }
}

fn Area.problem(self, wiring: Wiring, earlier: [Area]) -> AreaProblem? {
  if @rect.right() > wiring.width() or @rect.bottom() > wiring.height() { return :off_sign }
  if earlier.find_where(area => area.rect.overlaps(@rect)) is some(other) {
    return :overlaps(other)
  }

  if @text.height > @rect.height { return :too_tall }
  if @is_too_wide() and (@scroll is none or @rect.width == 0) { return :too_wide }
  none
}

pub fn Area.is_too_wide(self) -> Bool { @text.width > @rect.width }

// The levels of text that fits, in a window of just its own size.
internal fn Area.still_strip(self, wiring: Wiring, depth: Depth) -> Strip {
  require not @is_too_wide()

  spare_columns = @rect.width - @text.width
  indent = match @align {
    :left => 0
    :center => spare_columns / 2
    :right => spare_columns
  }

  window = Rect { ..@text_rows(), left: @rect.left + indent, width: @text.width }
  Strip(wiring, window, 0, (x, y) => level_of(@text.row(y)[x], @brightness, depth))
}

// The levels of the text, the gap and the text's start again, so that no offset has to wrap around.
internal fn Area.looping_strip(self, wiring: Wiring, depth: Depth, gap: Size) -> Strip {
  require @is_too_wide()

  columns = @text.width + gap
  Strip(wiring, @text_rows(), columns - 1, (x, y) => {
    column = x % columns
    if column < @text.width { level_of(@text.row(y)[column], @brightness, depth) } else { 0 }
  })
}

fn Area.text_rows(self) -> Rect {
  require @text.height <= @rect.height

  Rect { ..@rect, top: @rect.top + (@rect.height - @text.height) / 2, height: @text.height }
}

// Shade and brightness are both fractions of 255. Their product goes to the nearest level.
fn level_of(shade: u8, brightness: u8, depth: Depth) -> u8 {
  // A level has no digit that the planes would leave out.
  claim result <= top_level(depth)

  full = 255 * 255
  u8((Int(shade) * brightness * top_level(depth) + full / 2) / full)
}
