// Lays out a minibus sign: the route number at the left, and the Chinese above the English, or on
// the page before it.

import ./area { Area, can_show }
import ./bitmap { Bitmap }
import ./page { Page, usual_hold }
import ./rect { Rect }
import ./scroll { Scroll }
import ./wiring { Wiring }

// The dark columns that keep moving text from running into the route number.
const route_gap = 2

pub data Destination {
  route: Bitmap? = none,
  chinese: Bitmap,
  english: Bitmap,
  brightness: u8 = 255,
  scroll: Scroll = Scroll {},
}

pub type BadDestination = route_too_wide | route_too_tall | lines_too_tall

BadDestination is Shown {
  fn text(self) -> Text {
    match self {
      :route_too_wide => "the route number leaves no room for the destination"
      :route_too_tall => "the route number is taller than the sign"
      :lines_too_tall => "the Chinese and the English together are taller than the sign"
    }
  }
}

// A place that the minibus goes through, or to.
pub data Stop { chinese: Bitmap, english: Bitmap }

// Which stop has a line that's taller than the sign. The destination is stop 0.
pub data BadStop { number: Size }

BadStop is Shown {
  fn text(self) -> Text { "stop {@number} has a line that's taller than the sign" }
}

// The areas to pass to `Sign.show`. The route number is fixed, and each line scrolls if it has to.
pub fn Destination.areas(self, wiring: Wiring) -> List<Area> fails BadDestination {
  spec stop = Stop { chinese: @chinese, english: @english }

  // A sign never refuses them.
  claim if succeeds { can_show(wiring, result) }

  // They're laid out just as a page with both of a stop's lines is.
  claim if succeeds { @has_both(wiring, result, stop) }

  // A destination is refused just when there's no room for it.
  claim succeeds == (@route_problem(wiring) is none and stop.fits_one_page(wiring))

  var areas = List<Area>()
  room = @add_route(wiring, edit areas)
  if @chinese.height + @english.height > room.height { fail :lines_too_tall }
  @add_lines(room, @chinese, @english, edit areas)
  areas
}

// The pages to pass to `Sign.show_pages`: the destination's, and then each via stop's. A stop whose
// lines don't fit one above the other has a page for each that isn't blank, or for the Chinese if
// both are. A `BadDestination` is about the route number.
pub fn Destination.pages(
  self,
  wiring: Wiring,
  vias: [Stop] = [],
  hold: Duration = usual_hold,
) -> List<Page> fails BadDestination | BadStop {
  spec all = [Stop { chinese: @chinese, english: @english }] + vias

  // A sign never refuses their areas.
  claim if succeeds {
    every page in result { page.hold == hold and can_show(wiring, page.areas) }
  }

  claim if succeeds { @has_stops(wiring, all, all.size, result) }

  // They're refused just when there's no room for the route number, or else for a line.
  claim succeeds == (@route_problem(wiring) is none and every stop in all { stop.fits(wiring) })
  claim if fails BadDestination(bad) { @route_problem(wiring) == bad }
  claim if fails BadStop(bad) {
    @route_problem(wiring) is none and all.find_where(stop => not stop.fits(wiring)) == bad.number
  }

  var route = List<Area>(), pages = List<Page>()
  room = @add_route(wiring, edit route)
  var stops: List<Stop> = [Stop { chinese: @chinese, english: @english }]
  stops.extend(vias)
  for number, stop in stops {
    invariant @has_stops(wiring, all, number, pages)

    if max(stop.chinese.height, stop.english.height) > room.height { fail BadStop { number } }
    match stop.layout(room) {
      :together => {
        var areas = route
        @add_lines(room, stop.chinese, stop.english, edit areas)
        pages.push(Page { areas, hold })
      }
      :chinese_only => pages.push(@page_of_line(route, room, stop.chinese, hold))
      :english_only => pages.push(@page_of_line(route, room, stop.english, hold))
      :chinese_then_english => {
        pages.push(@page_of_line(route, room, stop.chinese, hold))
        pages.push(@page_of_line(route, room, stop.english, hold))
      }
    }
  }

  pages
}

// Which pages a stop gets.
type Layout = together | chinese_only | english_only | chinese_then_english

// The English is looked at first, so that a stop with two blank lines keeps the Chinese's page.
fn Stop.layout(self, room: Rect) -> Layout {
  if @chinese.height + @english.height <= room.height { return :together }
  if @english.is_blank() { return :chinese_only }
  if @chinese.is_blank() { return :english_only }
  :chinese_then_english
}

fn Destination.page_of_line(self, route: [Area], room: Rect, text: Bitmap, hold: Duration) -> Page {
  Page { areas: route + [@line(room, text)], hold }
}

// Adds any route number's area, and returns the room that's left for the lines.
fn Destination.add_route(self, wiring: Wiring, edit areas: List<Area>) -> Rect
    fails BadDestination {
  (width, height) = (wiring.width(), wiring.height())
  var left = 0
  if @route is some(text) {
    if text.width > 0 { left = text.width + route_gap }
    if left >= width { fail :route_too_wide }
    if text.height > height { fail :route_too_tall }
    rect = Rect { left: 0, top: 0, width: text.width, height }
    areas.push(Area { rect, text, brightness: @brightness })
  }

  Rect { left, top: 0, width: width - left, height }
}

// The lines share the spare rows. An odd one goes to the Chinese, which puts it between them.
fn Destination.add_lines(
  self,
  room: Rect,
  chinese: Bitmap,
  english: Bitmap,
  edit areas: List<Area>,
) {
  spare_rows = room.height - chinese.height - english.height
  upper = Rect { ..room, height: chinese.height + spare_rows.ceil_div(2) }
  areas.push(@line(upper, chinese))
  areas.push(@line(Rect { ..room, top: upper.height, height: room.height - upper.height }, english))
}

fn Destination.line(self, rect: Rect, text: Bitmap) -> Area {
  Area { rect, text, brightness: @brightness, scroll: @scroll }
}

// The columns for the route number, and for the gap after it if there's a number to see.
spec fn Destination.route_columns(self) -> Int {
  if @route is some(route) and route.width > 0 { route.width + 2 } else { 0 }
}

spec fn Destination.route_problem(self, wiring: Wiring) -> BadDestination? {
  if @route_columns() >= wiring.width() { return :route_too_wide }
  if @route is some(route) and route.height > wiring.height() { :route_too_tall } else { none }
}

spec fn Stop.fits(self, wiring: Wiring) -> Bool {
  @chinese.height <= wiring.height() and @english.height <= wiring.height()
}

// A stop has a second page only if both of its lines have something to show.
spec fn Stop.page_count(self, wiring: Wiring) -> Int {
  if not @fits_one_page(wiring) and @chinese.has_lit_dot() and @english.has_lit_dot() {
    2
  } else {
    1
  }
}

spec fn Stop.fits_one_page(self, wiring: Wiring) -> Bool {
  @chinese.height + @english.height <= wiring.height()
}

// Whether these are the pages of the first `count` stops, in order, and no others.
spec fn Destination.has_stops(
  self,
  wiring: Wiring,
  stops: [Stop],
  count: Int,
  pages: [Page],
) -> Bool {
  decreases count

  if count <= 0 { return pages.is_empty() }
  stop = stops.get(count - 1) else return false
  start = pages.size - stop.page_count(wiring)
  start >= 0
    and @has_stops(wiring, stops, count - 1, pages[..start])
    and @has_stop(wiring, stop, pages[start..])
}

// Whether it's one page with both lines, or else a whole page for each line that isn't blank. If
// both are, it's the Chinese's.
spec fn Destination.has_stop(self, wiring: Wiring, stop: Stop, pages: [Page]) -> Bool {
  opaque

  (chinese, english) = (stop.chinese, stop.english)
  match pages {
    [both] if stop.fits_one_page(wiring) => @has_both(wiring, both.areas, stop)
    [only] => @has_only(wiring, only.areas, if english.has_lit_dot() { english } else { chinese })
    [first, second] =>
      @has_only(wiring, first.areas, chinese) and @has_only(wiring, second.areas, english)
    else => false
  }
}

// Whether the areas are any route number, and then the Chinese above the English. The lines share
// the spare rows, and an odd one goes to the Chinese.
spec fn Destination.has_both(self, wiring: Wiring, areas: [Area], stop: Stop) -> Bool {
  (chinese, english, height) = (stop.chinese, stop.english, wiring.height())
  middle = chinese.height + (height - chinese.height - english.height + 1) / 2
  @has_route(wiring, areas, 2)
    and @is_line(wiring, areas[areas.size - 2], chinese, 0, middle)
    and @is_line(wiring, areas[areas.size - 1], english, middle, height)
}

// Whether they're any route number, and then one line that has the sign's whole height.
spec fn Destination.has_only(self, wiring: Wiring, areas: [Area], text: Bitmap) -> Bool {
  @has_route(wiring, areas, 1) and @is_line(wiring, areas[areas.size - 1], text, 0, wiring.height())
}

// Whether they're any route number, fixed at the left, and then just this many lines.
spec fn Destination.has_route(self, wiring: Wiring, areas: [Area], lines: Size) -> Bool {
  text = @route else return areas.size == lines
  rect = Rect { ..wiring.face(), width: text.width }
  areas.size == 1 + lines and areas[0] == Area { rect, text, brightness: @brightness }
}

// Whether an area has a text in these rows, and in every column that the route number can spare.
spec fn Destination.is_line(
  self,
  wiring: Wiring,
  area: Area,
  text: Bitmap,
  top: Int,
  bottom: Int,
) -> Bool {
  rect = area.rect
  area == Area { rect, text, brightness: @brightness, scroll: @scroll }
    and rect.left == @route_columns()
    and rect.right() == wiring.width()
    and rect.top == top
    and rect.bottom() == bottom
}
