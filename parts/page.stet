// Pages that take turns: how long each turn lasts, and whose turn it is at each moment.
//
// A page's full turn is the time that it asks for. Its fitted turn is the time that it gets, which
// is less if a longest round shortens it. Spec functions define these times, and `compute_x` is the
// code that's proved to give the spec's `x`.

import ./area { Area, BadArea, all_text_comes_into_view_once, can_show, check_areas }
import ./scroll { Span, all_time, last_moment }
import ./wiring { Wiring }
import ./zigzag { divides_into }

part proofs/page

pub const usual_hold = 3s

pub data Page {
  // With none, the page is dark.
  areas: List<Area> = [],

  // Its full turn lasts this long, or longer if its text needs that to scroll.
  hold: Duration = usual_hold,
}

// How many microseconds its turn lasts, unless a longest round shortens it.
pub spec fn Page.full_turn(self) -> Int {
  opaque

  claim result >= 0 and result >= @hold.micros()

  max(@hold.micros(), longest_need(@areas))
}

spec fn longest_need(areas: [Area]) -> Int {
  claim result >= 0 and every area in areas { area.time_needed() <= result }
  claim result == 0 or any area in areas { area.time_needed() == result }

  last = areas.last() else return 0
  max(longest_need(areas[..areas.size - 1]), last.time_needed())
}

fn Page.compute_full_turn(self) -> i128 {
  claim result == @full_turn()

  var turn = i128(max(@hold.micros(), 0))
  for area in @areas { turn = max(turn, area.compute_time_needed()) }

  turn
}

spec fn Page.is_all_seen_in(self, turn: Int) -> Bool {
  opaque

  turn > 0 and every area in @areas { area.is_all_seen_in(turn) }
}

fn Page.is_cut_short_by(self, turn: Int) -> Bool {
  claim result != @is_all_seen_in(turn)

  turn <= 0 or @areas.any(area => area.is_cut_short_by(turn))
}

// How long the turns of the first `count` pages last together, if none is shortened.
spec fn full_turns(pages: [Page], count: Int) -> Int {
  decreases count

  claim result >= 0

  if count <= 0 or count > pages.size { return 0 }
  full_turns(pages, count - 1) + pages[count - 1].full_turn()
}

pub spec fn full_round(pages: [Page]) -> Int { full_turns(pages, pages.size) }

// How long a page's turn really lasts, where `longest` is the longest round, if one was given.
pub spec fn fitted_turn(pages: [Page], longest: Duration?, index: Int) -> Int {
  opaque

  claim result >= 0

  page = pages.get(index) else return 0
  if longest is some(limit) and 0 < limit.micros() < full_round(pages) {
    page.full_turn() * limit.micros() / full_round(pages)
  } else {
    page.full_turn()
  }
}

// How long the turns of the first `count` pages really last together.
pub spec fn fitted_turns(pages: [Page], longest: Duration?, count: Int) -> Int {
  decreases count

  claim result >= 0

  if count <= 0 or count > pages.size { return 0 }
  fitted_turns(pages, longest, count - 1) + fitted_turn(pages, longest, count - 1)
}

pub spec fn fitted_round(pages: [Page], longest: Duration?) -> Int {
  fitted_turns(pages, longest, pages.size)
}

// How far into its round a moment is. Moments are microseconds since the pages were shown.
spec fn time_in_round(pages: [Page], longest: Duration?, moment: Int) -> Int {
  max(moment, 0) % max(fitted_round(pages, longest), 1)
}

// Whose turn it is at a moment.
pub spec fn page_at(pages: [Page], longest: Duration?, moment: Int) -> Int {
  opaque

  claim pages.is_empty() or 0 <= result < pages.size

  last_begun(pages, longest, pages.size - 1, time_in_round(pages, longest, moment))
}

// The last page, up to `index`, whose turn has begun by this time in a round.
spec fn last_begun(pages: [Page], longest: Duration?, index: Int, time: Int) -> Int {
  decreases index

  claim 0 <= result <= max(index, 0)

  if index <= 0 { return 0 }
  if fitted_turns(pages, longest, index) <= time {
    index
  } else {
    last_begun(pages, longest, index - 1, time)
  }
}

// How long ago that turn began.
pub spec fn time_in_turn(pages: [Page], longest: Duration?, moment: Int) -> Int {
  opaque

  time_in_round(pages, longest, moment)
    - fitted_turns(pages, longest, page_at(pages, longest, moment))
}

// When a page's turn begins, after some whole rounds.
spec fn start_of_turn(pages: [Page], longest: Duration?, rounds: Int, index: Int) -> Int {
  rounds * fitted_round(pages, longest) + fitted_turns(pages, longest, index)
}

// A longest round that the pages are already within changes nothing.
pub proof fn pages_within_it_keep_their_turns(pages: [Page], longest: Duration) {
  require full_round(pages) <= longest.micros()

  claim every count in 0..=pages.size {
    fitted_turns(pages, longest, count) == fitted_turns(pages, none, count)
  }
}

// In every round, every page has the whole of its turn.
pub proof fn every_page_has_its_turn(
  pages: [Page],
  longest: Duration?,
  rounds: Int,
  index: Size,
  time: Int,
) {
  require rounds >= 0, index < pages.size, 0 <= time < fitted_turn(pages, longest, index)

  spec moment = start_of_turn(pages, longest, rounds, index) + time

  claim page_at(pages, longest, moment) == index and time_in_turn(pages, longest, moment) == time

  divides_into(
    moment,
    fitted_round(pages, longest),
    rounds,
    fitted_turns(pages, longest, index) + time,
  )
  no_later_turn_has_begun(
    pages,
    longest,
    index,
    pages.size - 1,
    fitted_turns(pages, longest, index) + time,
  )
}

// In every round, each dot of a page's text is on one of its area's lamps for the whole of its
// least stay, while it's that page's turn. So draws at most a step apart show every column that
// scrolls.
pub proof fn no_page_is_turned_too_soon(
  wiring: Wiring,
  pages: [Page],
  longest: Duration?,
  rounds: Int,
  index: Size,
  area: Area,
  column: Size,
  row: Size,
  delay: Int,
) {
  require can_show_pages(wiring, pages),
    rounds >= 0,
    index < pages.size,
    pages[index].areas.has(area)
  require if longest is some(limit) { can_fit(pages, limit) }
  require column < area.text.width, row < area.text.height, 0 <= delay < area.least_stay()

  spec x = area.window().left + min(column, area.rect.width - 1)
  spec y = area.window().top + row
  spec moment = start_of_turn(pages, longest, rounds, index) + area.debut_of(column) + delay

  claim area.debut_of(column) + delay < fitted_turn(pages, longest, index)
    and page_at(pages, longest, moment) == index
  claim area.rect.has(x, y)
    and area.shade_at(time_in_turn(pages, longest, moment), x, y, :once)
      == area.text.shade(column, row)

  all_text_comes_into_view_once(wiring, area, column, row, delay)
  every_page_has_its_turn(pages, longest, rounds, index, area.debut_of(column) + delay)
}

pub spec fn can_show_pages(wiring: Wiring, pages: [Page]) -> Bool {
  pages.size > 0 and are_sound(wiring, pages, pages.size) and full_round(pages) <= 1 << 60
}

// Whether each of the first `count` pages has a hold, and areas that can be shown.
spec fn are_sound(wiring: Wiring, pages: [Page], count: Int) -> Bool {
  every index, page in pages {
    index >= count or (page.hold > 0s and can_show(wiring, page.areas))
  }
}

// Why a list of pages can't be shown. Pages count from 0.
pub type BadPages = empty | bad_hold(Size) | bad_area(Size, BadArea) | round_too_long

// Whether it names the first bad page and its first fault, or else a fault of the whole list.
pub spec fn BadPages.is_true_of(self, wiring: Wiring, pages: [Page]) -> Bool {
  match self {
    :empty => pages.is_empty()
    :bad_hold(index) =>
      index < pages.size and are_sound(wiring, pages, index) and pages[index].hold <= 0s
    :bad_area(index, bad) => index < pages.size
      and are_sound(wiring, pages, index)
      and pages[index].hold > 0s
      and bad.is_true_of(wiring, pages[index].areas)
    :round_too_long => are_sound(wiring, pages, pages.size) and full_round(pages) > 1 << 60
  }
}

BadPages is Shown {
  fn text(self) -> Text {
    match self {
      :empty => "there are no pages to show"
      :bad_hold(index) => "the hold of page {index} has to be above zero"
      :bad_area(index, bad) => bad.describe("area {bad.index} of page {index}")
      :round_too_long => "a round of these pages is longer than the clock can count"
    }
  }
}

pub spec fn can_fit(pages: [Page], longest: Duration) -> Bool {
  longest > 0s and (full_round(pages) <= longest.micros() or have_time(pages, longest, pages.size))
}

// Whether each of the first `count` pages has a turn, in which every dot has its least stay.
spec fn have_time(pages: [Page], longest: Duration, count: Int) -> Bool {
  every index, page in pages {
    index >= count or page.is_all_seen_in(fitted_turn(pages, longest, index))
  }
}

// Why pages that could otherwise be shown can't be kept within a longest round.
pub type BadLongestRound = not_above_zero | too_little_time(Size)

// Whether it names the longest round's own fault, or else the first page that has too little time.
pub spec fn BadLongestRound.is_true_of(self, pages: [Page], longest: Duration) -> Bool {
  match self {
    :not_above_zero => longest <= 0s
    :too_little_time(index) =>
      longest > 0s and have_time(pages, longest, index) and not have_time(pages, longest, index + 1)
  }
}

BadLongestRound is Shown {
  fn text(self) -> Text {
    match self {
      :not_above_zero => "the longest round has to be above zero"
      :too_little_time(index) => "the longest round leaves page {index} too little time"
    }
  }
}

fn check_pages(wiring: Wiring, pages: [Page]) fails BadPages {
  claim succeeds == (pages.size > 0 and are_sound(wiring, pages, pages.size))
  claim if fails BadPages(bad) { bad.is_true_of(wiring, pages) }

  if pages.is_empty() { fail :empty }
  for index, page in pages {
    if page.hold <= 0s { fail :bad_hold(index) }
    check_areas(wiring, page.areas) catch bad { fail :bad_area(index, bad) }
  }
}

// Returns each page's full turn, and their sum, if the pages can be shown.
fn measure_pages(wiring: Wiring, pages: [Page]) -> (List<Int>, Int) fails BadPages {
  claim succeeds == can_show_pages(wiring, pages)
  claim if fails BadPages(bad) { bad.is_true_of(wiring, pages) }
  claim if succeeds { are_turns_of(result.0, pages, none) }
  claim if succeeds {
    result.1 == full_round(pages) and result.1 == fitted_round(pages, none)
  }

  check_pages(wiring, pages)
  var turns = List<Int>(), sum = 0
  for done, page in pages {
    invariant turns.size == done and done <= sum <= last_moment
    invariant sum == full_turns(pages, done) and sum == fitted_turns(pages, none, done)

    turn = page.compute_full_turn()
    if sum + turn > last_moment { fail :round_too_long }
    turns.push(Int(turn))
    sum += Int(turn)
  }

  (turns, sum)
}

// Whether these are the pages' fitted turns, and none is 0.
spec fn are_turns_of(turns: [Int], pages: [Page], longest: Duration?) -> Bool {
  turns.size == pages.size
    and every index, turn in turns { turn > 0 and turn == fitted_turn(pages, longest, index) }
}

// The times of one turn of each page.
internal type Round {
  // When each turn begins, in microseconds since the round did.
  starts: List<Int>,
  pub readonly length: Duration,
  pub readonly pages: ProofOnly<List<Page>>,
  pub readonly longest: ProofOnly<Duration?>,
}
  claim if @longest is some(longest) { @length <= longest }
  claim @length.micros() == fitted_round(@pages, @longest) and @length > 0s
  claim @starts.size == @pages.size and @starts.size > 0
  claim every index, start in @starts { start == fitted_turns(@pages, @longest, index) }

internal fn Round.new(wiring: Wiring, pages: [Page]) -> Round fails BadPages {
  claim succeeds == can_show_pages(wiring, pages)
  claim if fails BadPages(bad) { bad.is_true_of(wiring, pages) }
  claim if succeeds { result.pages == pages and result.longest is none }
  claim if succeeds { result.length.micros() == full_round(pages) }

  (turns, _) = measure_pages(wiring, pages)
  Round.of_turns(turns, proof_only(pages), proof_only(none))
}

// The same, but if the round would be longer than `longest`, its turns are shortened in proportion.
internal fn Round.within(wiring: Wiring, pages: [Page], longest: Duration) -> Round
    fails BadPages | BadLongestRound {
  claim succeeds == (can_show_pages(wiring, pages) and can_fit(pages, longest))
  claim if fails BadPages(bad) { bad.is_true_of(wiring, pages) }
  claim if fails BadLongestRound(bad) {
    can_show_pages(wiring, pages) and bad.is_true_of(pages, longest)
  }

  claim if succeeds { result.pages == pages and result.longest == longest }

  var (turns, full) = measure_pages(wiring, pages)
  if longest <= 0s { fail BadLongestRound.not_above_zero }
  if full > longest.micros() {
    for index, page in pages {
      invariant turns.size == pages.size and every at, turn in turns {
        turn > 0
          and turn
            == if at < index { fitted_turn(pages, longest, at) } else { pages[at].full_turn() }
      }

      invariant have_time(pages, longest, index)

      // Each turn is rounded down, so together they never have more than their share.
      invariant fitted_turns(pages, longest, index) * full
        <= full_turns(pages, index) * longest.micros()

      turns[index] = Int(i128(turns[index]) * longest.micros() / full)
      if page.is_cut_short_by(turns[index]) { fail BadLongestRound.too_little_time(index) }
    }
  }

  Round.of_turns(turns, proof_only(pages), proof_only(longest))
}

// Each turn begins as the last ends.
fn Round.of_turns(
  turns: [Int],
  pages: ProofOnly<List<Page>>,
  longest: ProofOnly<Duration?>,
) -> Round {
  proved require pages.size > 0, are_turns_of(turns, pages, longest)
  proved require fitted_round(pages, longest) <= (longest?.micros() else last_moment)

  claim result.pages == pages and result.longest == longest

  var starts = List.filled(turns.size, 0), end = 0
  for index, turn in turns {
    invariant end == fitted_turns(pages, longest, index) and index <= end

    starts[index] = end
    end += turn
  }

  Round { starts, length: end * 1us, pages, longest }
}

// One page's turn, in microseconds since the pages were shown.
internal data Turn { page: Size, start: Int, end: Int }

// The moments of this turn that are in a span, which is timed from the turn's start. The very first
// turn also has every moment before the pages were shown.
internal fn Turn.moments_in(self, span: Span) -> Span {
  require 0 <= @start < @end

  start = @start + max(span.start, 0)
  Span {
    start: if start == 0 { all_time.start } else { start },
    end: @start + min(span.end, @end - @start),
  }
}

internal fn Round.turn_at(self, elapsed: Duration) -> Turn {
  claim 0 <= result.start <= max(elapsed.micros(), 0) < result.end and result.page < @pages.size
  claim every moment: Int {
    if result.start <= max(moment, 0) < result.end {
      page_at(@pages, @longest, moment) == result.page
        and time_in_turn(@pages, @longest, moment) == max(moment, 0) - result.start
    }
  }

  now = max(elapsed.micros(), 0)
  into_round = now % @length.micros()
  page = @starts.partition_point(start => start <= into_round) - 1
  end = if page + 1 < @starts.size { @starts[page + 1] } else { @length.micros() }
  Turn { page, start: now - into_round + @starts[page], end: now - into_round + end }
}
