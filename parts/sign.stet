// A whole sign: it takes areas of text, or pages of them, and hands out the flashes that show them.

import ./area { Area, BadArea, can_show, check_areas }
import ./bits { from_digits, has_digit }
import ./content { Content }
import ./ideal {
  Ideal, a_dark_frame_is_ideal, is_ideal, is_within_limit, level_in, spare_room_draws_nothing,
}
import ./page {
  BadLongestRound, BadPages, Page, Round, can_fit, can_show_pages, fitted_round, page_at,
}
import ./pager { Pager, is_of_page }
import ./planes { Depth }
import ./power { Power, Rest }
import ./scanner { Flash, Scanner, a_flash_has_its_digits, hand_over }
import ./scroll { Span, all_time }
import ./weave { Weave }
import ./wiring { Wiring, a_lamp_has_its_own_slot, from_the_end }
import ./zigzag { divides_into }

part proofs/sign

type Showing = plain(Content) | paged(Pager)

// The old content is freed before the new is made, so that the new can have its memory. This draws
// nothing, so the lamps don't go dark.
fn Showing.free(edit self) { self = :plain(:dark) }

pub type Sign {
  pub readonly wiring: Wiring,
  pub readonly depth: Depth,
  pub readonly power: Power,

  // Whether the newest frame had to be dimmed.
  pub readonly is_dimmed: Bool = false,

  // Content can't be flat without this.
  weave: Weave?,
  showing: Showing = :plain(:dark),

  // The newest frame is right for all of these moments, in which no text moves and no page turns.
  steady: Span = all_time,
  scanner: Scanner,

  // What was last shown. One of the lists is empty.
  pub readonly areas: ProofOnly<List<Area>> = proof_only([]),
  pub readonly pages: ProofOnly<List<Page>> = proof_only([]),
  pub readonly longest_round: ProofOnly<Duration?> = proof_only(none),
}
  claim @scanner.is_for(@wiring, @depth)
  claim if @weave is some(weave) { weave.suits(@wiring) }
  claim match @showing {
    :plain(content) => @pages.is_empty() and content.is_for(@ideal(), @scanner.planes())
    :paged(pager) => @areas.is_empty() and pager.round.pages == @pages and pager.is_for(@ideal())
  }
  claim @longest_round == if @showing is :paged(pager) { pager.round.longest } else { none }
  claim if @showing is :plain(:dark) { @steady == all_time }

  // The newest frame is right for as long as it's kept.
  claim every moment in @steady.start..@steady.end { @has_drawn(moment) }

  // Neither it nor the one that's being shown draws more than the limit.
  claim is_within_limit(@wiring, @depth, @power, @scanner.newest())
  claim is_within_limit(@wiring, @depth, @power, @scanner.current())

  // One refresh never mixes two frames: no call changes a lamp's level, or the rest, while a
  // refresh is under way.
  claim every pub method {
    if (old self).sent() > 0 and @sent() > 0 {
      @rest_shown() == (old self).rest_shown() and every x in 0..@wiring.width() {
        every y in 0..@wiring.height() { @level_shown(x, y) == (old self).level_shown(x, y) }
      }
    }
  }

  // Only sending a flash moves a refresh on, or ends it.
  claim every pub method except [send_flash, send_refresh] { @sent() == (old self).sent() }

  // Only showing changes the text, and nothing changes what the sign was made with.
  claim every pub method except [show, show_pages, show_pages_within] {
    @areas == old @areas and @pages == old @pages and @longest_round == old @longest_round
  }
  claim every pub method {
    @wiring == old @wiring and @depth == old @depth and @power == old @power
  }

  // Sending leaves the newest frame as it is, and keeps to the one that a refresh began with.
  claim every pub method except [show, show_pages, show_pages_within, draw] {
    @scanner.newest() == (old @scanner).newest()
      and @is_dimmed == old @is_dimmed
      and @page() == (old self).page()
      and (@sent() == 0 or @scanner.current() == (old @scanner).current())
  }

spec fn Sign.ideal(self) -> Ideal {
  Ideal { wiring: @wiring, depth: @depth, power: @power, areas: @areas }
}

// Whether the newest frame gives every lamp its final level for a moment, in microseconds since
// `show` or `show_pages`, and its rest, `is_dimmed` and `page` are true to it.
pub spec fn Sign.has_drawn(self, moment: Int) -> Bool {
  match @showing {
    :plain(_) => is_ideal(@ideal(), moment, @scanner.newest(), @is_dimmed)
    :paged(pager) => is_of_page(
      @ideal(),
      @pages,
      @longest_round,
      pager.page,
      moment,
      @scanner.newest(),
      @is_dimmed,
    )
  }
}

// How many flashes this refresh has.
pub spec fn Sign.flashes(self) -> Int {
  claim result == @depth * @wiring.row_groups + Int(@rest_shown() > 0)

  @scanner.flashes()
}

// How long this refresh's rest is.
pub spec fn Sign.rest_shown(self) -> Rest { @scanner.current().rest }

// How many of this refresh's flashes have been sent.
pub spec fn Sign.sent(self) -> Int { @scanner.sent() }

// A lamp's level in the frame that the next flash comes from.
pub spec fn Sign.level_shown(self, x: Int, y: Int) -> u8 {
  level_in(@wiring, @depth, @scanner.current(), x, y)
}

// A lamp's level in the frame that was drawn last.
pub spec fn Sign.level_drawn(self, x: Int, y: Int) -> u8 {
  claim if @sent() == 0 { result == @level_shown(x, y) }

  level_in(@wiring, @depth, @scanner.newest(), x, y)
}

// The sum of those levels.
pub spec fn Sign.load_drawn(self) -> Int {
  @wiring.face().lamps().sum(((x, y)) => Int(@level_drawn(x, y)))
}

// How long a rest the frame that was drawn last has.
pub spec fn Sign.rest_drawn(self) -> Rest {
  claim if @sent() == 0 { result == @rest_shown() }

  @scanner.newest().rest
}

// Whether this is the flash that comes after `later` more of this refresh.
pub spec fn Sign.is_due(self, flash: Flash, later: Int) -> Bool { @scanner.is_due(flash, later) }

// The sign is dark until it's given something to show.
pub fn Sign.new(wiring: Wiring, depth: Depth, power: Power) -> Sign {
  claim result.wiring == wiring and result.depth == depth and result.power == power
  claim result.areas.is_empty()
    and result.pages.is_empty()
    and result.has_drawn(0)
    and result.sent() == 0

  scanner = Scanner(depth, wiring.row_groups, wiring.flash_size())
  proof a_dark_frame_is_ideal(Ideal { wiring, depth, power, areas: [] }, scanner.newest())
  Sign { wiring, depth, power, weave: Weave.of(wiring), scanner }
}

// Replaces all that the sign shows, and draws its first frame. If it fails, nothing changes.
pub fn Sign.show(edit self, areas: [Area]) fails BadArea {
  claim if fails { identical(self, old self) }
  claim succeeds == can_show(@wiring, areas)
  claim if fails BadArea(bad) { bad.is_true_of(@wiring, areas) }
  claim if succeeds { @areas == areas and @pages.is_empty() and @has_drawn(0) }

  check_areas(@wiring, areas)
  @showing.free()
  var content = Content(@wiring, @depth, @weave, areas, :looping, edit @scanner)
  (@areas, @pages, @longest_round) = (proof_only(areas), proof_only([]), proof_only(none))
  (@steady, @is_dimmed) = content.redraw(
    0s,
    @power,
    edit @scanner,
    proof_only(Ideal { wiring: @wiring, depth: @depth, power: @power, areas }),
  )
  @showing = :plain(content)
  proof spare_room_draws_nothing(
    @wiring,
    @depth,
    @power,
    @scanner.current(),
    (old @scanner).current(),
  )
}

// Replaces all that the sign shows with pages that take turns, and draws the first one's first
// frame. If it fails, nothing changes.
pub fn Sign.show_pages(edit self, pages: [Page]) fails BadPages {
  claim if fails { identical(self, old self) }
  claim succeeds == can_show_pages(@wiring, pages)
  claim if fails BadPages(bad) { bad.is_true_of(@wiring, pages) }
  claim if succeeds { @pages == pages and @areas.is_empty() and @has_drawn(0) }
  claim if succeeds { @longest_round is none }

  @begin_round(Round(@wiring, pages), pages)
}

// The same, but the turns are shortened in proportion if a round would outlast `longest_round`.
pub fn Sign.show_pages_within(edit self, pages: [Page], longest_round: Duration)
    fails BadPages | BadLongestRound {
  claim if fails { identical(self, old self) }
  claim succeeds == (can_show_pages(@wiring, pages) and can_fit(pages, longest_round))
  claim if fails BadPages(bad) { bad.is_true_of(@wiring, pages) }
  claim if fails BadLongestRound(bad) {
    can_show_pages(@wiring, pages) and bad.is_true_of(pages, longest_round)
  }

  claim if succeeds { @pages == pages and @areas.is_empty() and @has_drawn(0) }
  claim if succeeds { @longest_round == longest_round }

  @begin_round(Round.within(@wiring, pages, longest_round), pages)
}

fn Sign.begin_round(edit self, take round: Round, pages: [Page]) {
  proved require round.pages == pages, can_show_pages(@wiring, pages)

  spec ideal = Ideal { wiring: @wiring, depth: @depth, power: @power, areas: [] }

  @showing.free()
  var pager = Pager(@wiring, @depth, @weave, round, pages, edit @scanner)
  (@areas, @pages, @longest_round) = (proof_only([]), proof_only(pages), pager.round.longest)
  (@steady, @is_dimmed) = pager.redraw(0s, @power, edit @scanner, proof_only(ideal))
  @showing = :paged(pager)
  proof spare_room_draws_nothing(
    @wiring,
    @depth,
    @power,
    @scanner.current(),
    (old @scanner).current(),
  )
}

// Which page the newest frame is of, counting from 0, or none unless pages are showing.
pub fn Sign.page(self) -> Size? {
  claim (result is none) == @pages.is_empty()
  claim every moment: Int {
    if result is some(page) and @has_drawn(moment) {
      page == page_at(@pages, @longest_round, moment)
    }
  }

  if @showing is :paged(pager) { pager.page } else { none }
}

// How long it takes for every page to have a turn, or none unless pages are showing.
pub fn Sign.round_time(self) -> Duration? {
  claim (result is none) == @pages.is_empty()
  claim if result is some(time) { time.micros() == fitted_round(@pages, @longest_round) }
  claim if result is some(time) and @longest_round is some(longest) { time <= longest }

  if @showing is :paged(pager) { pager.round.length } else { none }
}

// Draws the frame for the moment that's `elapsed` after `show` or `show_pages`. The next refresh to
// begin shows it. To keep its place when the same text is shown again, keep the earlier clock.
pub inline fn Sign.draw(edit self, elapsed: Duration) {
  claim @has_drawn(elapsed.micros())
  claim never allocates

  if not @steady.has(elapsed) {
    spec ideal = @ideal()
    (@steady, @is_dimmed) = match edit @showing {
      :plain(content) => content.redraw(elapsed, @power, edit @scanner, proof_only(ideal))
      :paged(pager) => pager.redraw(elapsed, @power, edit @scanner, proof_only(ideal))
    }
  }
}

// Passes the next flash to `send`. If that fails, the flash is still the next one.
pub fn Sign.send_flash<E>(edit self, send: fn(Flash) fails E) fails E {
  claim before hand_over(flash, _) { (old self).is_due(flash, 0) }
  claim hand_over.calls.size == 1
  claim @sent()
    == if fails { (old self).sent() } else { ((old self).sent() + 1) % (old self).flashes() }

  @scanner.send_flash(send)
}

// Passes flashes to `send` up to the end of a refresh.
pub fn Sign.send_refresh<E>(edit self, send: fn(Flash) fails E) fails E {
  claim before hand_over(flash, _) { (old self).is_due(flash, hand_over.calls.size) }
  claim (old self).sent() + hand_over.calls.size
    == if succeeds { (old self).flashes() } else { @sent() + 1 }
  claim if succeeds { @sent() == 0 }

  @scanner.send_refresh(send)
}
