// A part of the sign and the text that it shows.

import ./bitmap { Bitmap }
import ./planes { Depth, top_level }
import ./rect { Rect }
import ./strip { Strip }
import ./wiring { Wiring }

pub type Align = left | center | right

// The text is always centered from top to bottom.
pub data Area { rect: Rect, text: Bitmap, brightness: u8 = 255, align: Align = :center }

pub type AreaProblem = off_sign | overlaps(Size) | too_tall | too_wide

// Which area of a list can't be shown, and why.
pub data BadArea { index: Size, problem: AreaProblem }

BadArea is Shown {
  fn text(self) -> Text {
    match @problem {
      :off_sign => "area {@index} reaches beyond the sign"
      :overlaps(other) => "area {@index} overlaps area {other}"
      :too_tall => "the text of area {@index} is too tall for it"
      :too_wide => "the text of area {@index} is too wide for it"
    }
  }
}

internal fn check_areas(wiring: Wiring, areas: [Area]) fails BadArea {
  for index, area in areas {
    if area.problem(wiring, areas[..index]) is some(problem) { fail BadArea { index, problem } }
  }
}

fn Area.problem(self, wiring: Wiring, earlier: [Area]) -> AreaProblem? {
  if @rect.right() > wiring.width() or @rect.bottom() > wiring.height() { return :off_sign }
  if earlier.find_where(area => area.rect.overlaps(@rect)) is some(other) {
    return :overlaps(other)
  }

  if @text.height > @rect.height { return :too_tall }
  if @text.width > @rect.width { return :too_wide }
  none
}

// The text as brightness levels, in a window that's just large enough for it.
internal fn Area.strip(self, wiring: Wiring, depth: Depth) -> Strip {
  require @text.width <= @rect.width, @text.height <= @rect.height

  spare_columns = @rect.width - @text.width
  indent = match @align {
    :left => 0
    :center => spare_columns / 2
    :right => spare_columns
  }

  top = @rect.top + (@rect.height - @text.height) / 2
  window = Rect { left: @rect.left + indent, top, width: @text.width, height: @text.height }
  Strip(wiring, window, 0, (x, y) => level_of(@text.row(y)[x], @brightness, depth))
}

// Shade and brightness are both fractions of 255. Their product goes to the nearest level.
fn level_of(shade: u8, brightness: u8, depth: Depth) -> u8 {
  // A level has no digit that the planes would leave out.
  claim result <= top_level(depth)

  full = 255 * 255
  u8((Int(shade) * brightness * top_level(depth) + full / 2) / full)
}
