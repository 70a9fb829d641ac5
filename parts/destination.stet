// Lays out a minibus sign: the route number at the left, and the Chinese above the English.

import ./area { Area, can_show }
import ./bitmap { Bitmap }
import ./rect { Rect }
import ./scroll { Scroll }
import ./wiring { Wiring }

// The dark columns that keep moving text from running into the route number.
const route_gap = 2

pub data Destination {
  route: Bitmap? = none,
  chinese: Bitmap,
  english: Bitmap,
  brightness: u8 = 255,
  scroll: Scroll = Scroll {},
}

pub type BadDestination = route_too_wide | route_too_tall | lines_too_tall

BadDestination is Shown {
  fn text(self) -> Text {
    match self {
      :route_too_wide => "the route number leaves no room for the destination"
      :route_too_tall => "the route number is taller than the sign"
      :lines_too_tall => "the Chinese and the English together are taller than the sign"
    }
  }
}

// The areas to pass to `Sign.show`. The route number is fixed, and each line scrolls if it has to.
pub fn Destination.areas(self, wiring: Wiring) -> List<Area> fails BadDestination {
  // A sign never refuses them.
  claim if succeeds { can_show(wiring, result) }

  // The Chinese is above the English, and they share the spare rows.
  claim if succeeds {
    result.last_items(2) is [upper, lower]
      and upper
        == Area { rect: upper.rect, text: @chinese, brightness: @brightness, scroll: @scroll }
      and lower
        == Area { rect: lower.rect, text: @english, brightness: @brightness, scroll: @scroll }
      and upper.rect.top == 0
      and lower.rect.top == upper.rect.bottom()
      and lower.rect.bottom() == wiring.height()
      and 0 <= (upper.rect.height - @chinese.height) - (lower.rect.height - @english.height) <= 1
  }

  // The only other area is the route number's, which is fixed at the left.
  claim if succeeds {
    result.size == 2 + Int(@route is not none)
      and if @route is some(text) {
        rect = Rect { ..wiring.face(), width: text.width }
        result[0] == Area { rect, text, brightness: @brightness }
      }
  }

  // Each line has every column that the route number can spare, so it scrolls only if it has to.
  claim if succeeds {
    every line in result.last_items(2) {
      line.rect.left == @route_columns() and line.rect.right() == wiring.width()
    }
  }

  // A destination is refused just when there's no room for it.
  claim fails
    == (@chinese.height + @english.height > wiring.height()
      or @route_columns() >= wiring.width()
      or (@route is some(route) and route.height > wiring.height()))

  (width, height) = (wiring.width(), wiring.height())
  var areas = List<Area>(), left = 0
  if @route is some(text) {
    if text.width > 0 { left = text.width + route_gap }
    if left >= width { fail :route_too_wide }
    if text.height > height { fail :route_too_tall }
    rect = Rect { left: 0, top: 0, width: text.width, height }
    areas.push(Area { rect, text, brightness: @brightness })
  }

  // The lines share the spare rows. An odd one goes to the Chinese, which puts it between them.
  spare_rows = height - @chinese.height - @english.height
  if spare_rows < 0 { fail :lines_too_tall }
  upper = Rect {
    left,
    top: 0,
    width: width - left,
    height: @chinese.height + spare_rows.ceil_div(2),
  }

  lower = Rect { ..upper, top: upper.height, height: height - upper.height }
  areas.push(Area { rect: upper, text: @chinese, brightness: @brightness, scroll: @scroll })
  areas.push(Area { rect: lower, text: @english, brightness: @brightness, scroll: @scroll })
  areas
}

// The columns for the route number, and for the gap after it if there's a number to see.
spec fn Destination.route_columns(self) -> Int {
  if @route is some(route) and route.width > 0 { route.width + 2 } else { 0 }
}
