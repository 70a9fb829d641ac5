// A whole sign: it takes areas of text, or pages of them, and hands out the flashes that show them.

import ./area { Area, BadArea, a_dot_has_the_level, area_at, can_show, check_areas, common_level }
import ./bits { from_digits, has_digit, is_set }
import ./ideal { Ideal, an_ideal_keeps_to_the_limit, an_undimmed_frame_is_left_alone }
import ./page {
  BadLongestRound, BadPages, Page, Round, can_fit, can_show_pages, page_at, time_in_turn,
  fitted_round,
}
import ./pattern { Sheet, a_sum_over_slots }
import ./planes { Depth, Gain, dimmed, final_level, has_digits, highest_of, transpose }
import ./power { Power, Rest, lifted }
import ./rect { is_listed }
import ./scanner { Flash, Frame, Planes, Scanner, a_flash_has_its_digits, hand_over }
import ./scene { Plan, Scene }
import ./scroll { Motion, Span, all_time }
import ./stencil { Stencil, padded_plane_size }
import ./strip { Strip, frame_size }
import ./weave { Weave }
import ./wiring { Wiring, a_lamp_has_its_own_slot, from_the_end }
import ./zigzag { divides_into }

part proofs/sign

// Every lit lamp has the same level, so the areas are drawn straight into one plane that all of the
// digits share, and dimming changes only that level. Loads count the lamps that are lit.
data Flat {
  level: u8,
  scene: Scene<Stencil>,

  // A page is drawn here and then copied, since the other pages overwrite the scanner's plane.
  own_plane: List<u8>? = none,
}

// The areas are drawn as levels in wire order, which are then dimmed and transposed into planes.
data Shaded { levels: List<u8>, scene: Scene<Strip> }

type Content = dark | flat(Flat) | shaded(Shaded)

// Every page's content is made beforehand, so that turning to it takes no memory.
data Pager {
  round: Round,
  contents: List<Content>,

  // Which page was drawn last.
  page: Size = 0,
}

type Showing = plain(Content) | paged(Pager)

pub type Sign {
  pub readonly wiring: Wiring,
  pub readonly depth: Depth,
  pub readonly power: Power,

  // Whether the newest frame had to be dimmed.
  pub readonly is_dimmed: Bool = false,

  // Content can't be flat without this.
  weave: Weave?,
  showing: Showing = :plain(:dark),

  // The newest frame is right for all of these moments, in which no text moves and no page turns.
  steady: Span = all_time,
  scanner: Scanner,

  // What was last shown. One of the lists is empty.
  pub readonly areas: ProofOnly<List<Area>> = proof_only([]),
  pub readonly pages: ProofOnly<List<Page>> = proof_only([]),
  pub readonly longest_round: ProofOnly<Duration?> = proof_only(none),
}
  claim is_for(@scanner, @wiring, @depth)
  claim if @weave is some(weave) { weave.suits(@wiring) }
  claim match @showing {
    :plain(content) => @pages.is_empty() and content.is_for(@ideal(), @scanner.planes())
    :paged(pager) => @areas.is_empty() and pager.round.pages == @pages and pager.is_for(@ideal())
  }
  claim @longest_round == if @showing is :paged(pager) { pager.round.longest } else { none }
  claim if @showing is :plain(:dark) { @steady == all_time }

  // The newest frame is right for as long as it's kept.
  claim every moment in @steady.start..@steady.end { @has_drawn(moment) }

  // Neither it nor the one that's being shown draws more than the limit.
  claim is_within_limit(@wiring, @depth, @power, @scanner.newest())
  claim is_within_limit(@wiring, @depth, @power, @scanner.current())

  // One refresh never mixes two frames: no call changes a lamp's level, or the rest, while a
  // refresh is under way.
  claim every pub method {
    if (old self).sent() > 0 and @sent() > 0 {
      @rest_shown() == (old self).rest_shown() and every x in 0..@wiring.width() {
        every y in 0..@wiring.height() { @level_shown(x, y) == (old self).level_shown(x, y) }
      }
    }
  }

  // Only sending a flash moves a refresh on, or ends it.
  claim every pub method except [send_flash, send_refresh] { @sent() == (old self).sent() }

  // Only showing changes the text, and nothing changes what the sign was made with.
  claim every pub method except [show, show_pages, show_pages_within] {
    @areas == old @areas and @pages == old @pages and @longest_round == old @longest_round
  }
  claim every pub method {
    @wiring == old @wiring and @depth == old @depth and @power == old @power
  }

  // Sending leaves the newest frame as it is, and keeps to the one that a refresh began with.
  claim every pub method except [show, show_pages, show_pages_within, draw] {
    @scanner.newest() == (old @scanner).newest()
      and @is_dimmed == old @is_dimmed
      and @page() == (old self).page()
      and (@sent() == 0 or @scanner.current() == (old @scanner).current())
  }

spec fn Sign.ideal(self) -> Ideal {
  Ideal { wiring: @wiring, depth: @depth, power: @power, areas: @areas }
}

// Whether the newest frame gives every lamp its final level for a moment, in microseconds since
// `show` or `show_pages`, and its rest, `is_dimmed` and `page` are true to it.
pub spec fn Sign.has_drawn(self, moment: Int) -> Bool {
  match @showing {
    :plain(_) => is_ideal(@ideal(), moment, @scanner.newest(), @is_dimmed)
    :paged(pager) => is_of_page(
      @ideal(),
      @pages,
      @longest_round,
      pager.page,
      moment,
      @scanner.newest(),
      @is_dimmed,
    )
  }
}

// Whether it's this page's turn at a moment, and a frame shows just that page, as far into its
// turn.
spec fn is_of_page(
  ideal: Ideal,
  pages: [Page],
  longest: Duration?,
  page: Size,
  moment: Int,
  frame: Frame,
  is_dimmed: Bool,
) -> Bool {
  page < pages.size
    and page == page_at(pages, longest, moment)
    and is_ideal(ideal.of_page(pages[page]), time_in_turn(pages, longest, moment), frame, is_dimmed)
}

spec fn is_ideal(ideal: Ideal, moment: Int, frame: Frame, is_dimmed: Bool) -> Bool {
  opaque

  is_dimmed == ideal.is_dimmed(moment)
    and ideal.has_rest(moment, frame.rest)
    and every x in 0..ideal.wiring.width() {
      every y in 0..ideal.wiring.height() {
        level_in(ideal.wiring, ideal.depth, frame, x, y) == ideal.level(moment, x, y)
      }
    }
}

spec fn is_within_limit(wiring: Wiring, depth: Depth, power: Power, frame: Frame) -> Bool {
  opaque

  lit_ticks = wiring.face().lamps().sum(((x, y)) => Int(level_in(wiring, depth, frame, x, y)))
  power.allows_with_rest(lit_ticks, wiring.row_groups, depth, frame.rest)
}

spec fn level_in(wiring: Wiring, depth: Depth, frame: Frame, x: Int, y: Int) -> u8 {
  frame.level(wiring.flash_bytes(), depth, wiring.slot(x, y))
}

// How many flashes this refresh has.
pub spec fn Sign.flashes(self) -> Int {
  claim result == @depth * @wiring.row_groups + Int(@rest_shown() > 0)

  @scanner.flashes()
}

// How long this refresh's rest is.
pub spec fn Sign.rest_shown(self) -> Rest { @scanner.current().rest }

// How many of this refresh's flashes have been sent.
pub spec fn Sign.sent(self) -> Int { @scanner.sent() }

// A lamp's level in the frame that the next flash comes from.
pub spec fn Sign.level_shown(self, x: Int, y: Int) -> u8 {
  level_in(@wiring, @depth, @scanner.current(), x, y)
}

// A lamp's level in the frame that was drawn last.
pub spec fn Sign.level_drawn(self, x: Int, y: Int) -> u8 {
  claim if @sent() == 0 { result == @level_shown(x, y) }

  level_in(@wiring, @depth, @scanner.newest(), x, y)
}

// The sum of those levels.
pub spec fn Sign.load_drawn(self) -> Int {
  @wiring.face().lamps().sum(((x, y)) => Int(@level_drawn(x, y)))
}

// How long a rest the frame that was drawn last has.
pub spec fn Sign.rest_drawn(self) -> Rest {
  claim if @sent() == 0 { result == @rest_shown() }

  @scanner.newest().rest
}

// Whether this is the flash that comes after `later` more of this refresh.
pub spec fn Sign.is_due(self, flash: Flash, later: Int) -> Bool { @scanner.is_due(flash, later) }

// The sign is dark until it's given something to show.
pub fn Sign.new(wiring: Wiring, depth: Depth, power: Power) -> Sign {
  claim result.wiring == wiring and result.depth == depth and result.power == power
  claim result.areas.is_empty()
    and result.pages.is_empty()
    and result.has_drawn(0)
    and result.sent() == 0

  scanner = Scanner(depth, wiring.row_groups, wiring.flash_size())
  proof a_dark_frame_is_ideal(Ideal { wiring, depth, power, areas: [] }, scanner.newest())
  Sign { wiring, depth, power, weave: Weave.of(wiring), scanner }
}

// Replaces all that the sign shows, and draws its first frame. If it fails, nothing changes.
pub fn Sign.show(edit self, areas: [Area]) fails BadArea {
  claim if fails { identical(self, old self) }
  claim succeeds == can_show(@wiring, areas)
  claim if fails BadArea(bad) { bad.is_true_of(@wiring, areas) }
  claim if succeeds { @areas == areas and @pages.is_empty() and @has_drawn(0) }

  check_areas(@wiring, areas)

  // The old content is freed first, so that the new can have its memory.
  @showing = :plain(:dark)
  var content: Content = if @weave is some(weave) and common_level(areas, @depth) is some(level) {
    @scanner.reserve(padded_plane_size(@wiring))
    @scanner.open_frame()
    :flat(Flat(@wiring, @depth, weave, level, areas, :looping, edit @scanner.canvas()))
  } else {
    @scanner.reserve(frame_size(@wiring) / 8 * @depth)
    :shaded(Shaded(@wiring, @depth, areas, :looping))
  }

  (@areas, @pages, @longest_round) = (proof_only(areas), proof_only([]), proof_only(none))
  (@steady, @is_dimmed) = content.redraw(
    0s,
    @power,
    edit @scanner,
    proof_only(Ideal { wiring: @wiring, depth: @depth, power: @power, areas }),
  )
  @showing = :plain(content)
  proof spare_room_draws_nothing(
    @wiring,
    @depth,
    @power,
    @scanner.current(),
    (old @scanner).current(),
  )
}

// Replaces all that the sign shows with pages that take turns, and draws the first one's first
// frame. If it fails, nothing changes.
pub fn Sign.show_pages(edit self, pages: [Page]) fails BadPages {
  claim if fails { identical(self, old self) }
  claim succeeds == can_show_pages(@wiring, pages)
  claim if fails BadPages(bad) { bad.is_true_of(@wiring, pages) }
  claim if succeeds { @pages == pages and @areas.is_empty() and @has_drawn(0) }
  claim if succeeds { @longest_round is none }

  @begin_round(Round(@wiring, pages), pages)
}

// The same, but the turns are shortened in proportion if a round would outlast `longest_round`.
pub fn Sign.show_pages_within(edit self, pages: [Page], longest_round: Duration)
    fails BadPages | BadLongestRound {
  claim if fails { identical(self, old self) }
  claim succeeds == (can_show_pages(@wiring, pages) and can_fit(pages, longest_round))
  claim if fails BadPages(bad) { bad.is_true_of(@wiring, pages) }
  claim if fails BadLongestRound(bad) {
    can_show_pages(@wiring, pages) and bad.is_true_of(pages, longest_round)
  }

  claim if succeeds { @pages == pages and @areas.is_empty() and @has_drawn(0) }
  claim if succeeds { @longest_round == longest_round }

  @begin_round(Round.within(@wiring, pages, longest_round), pages)
}

fn Sign.begin_round(edit self, take round: Round, pages: [Page]) {
  proved require round.pages == pages, can_show_pages(@wiring, pages)

  spec ideal = Ideal { wiring: @wiring, depth: @depth, power: @power, areas: [] }

  @showing = :plain(:dark)
  var contents = List<Content>()
  for page in pages {
    contents.push(Content.of_page(@wiring, @depth, @weave, page))
  }

  if contents.any(content => content is :flat(_)) { @scanner.reserve(padded_plane_size(@wiring)) }
  if contents.any(content => content is :shaded(_)) {
    @scanner.reserve(frame_size(@wiring) / 8 * @depth)
  }

  var pager = Pager { round, contents }
  (@areas, @pages, @longest_round) = (proof_only([]), proof_only(pages), pager.round.longest)
  (@steady, @is_dimmed) = pager.redraw(0s, @power, edit @scanner, proof_only(ideal))
  @showing = :paged(pager)
  proof spare_room_draws_nothing(
    @wiring,
    @depth,
    @power,
    @scanner.current(),
    (old @scanner).current(),
  )
}

// Which page the newest frame is of, counting from 0, or none unless pages are showing.
pub fn Sign.page(self) -> Size? {
  claim (result is none) == @pages.is_empty()
  claim every moment: Int {
    if result is some(page) and @has_drawn(moment) {
      page == page_at(@pages, @longest_round, moment)
    }
  }

  if @showing is :paged(pager) { pager.page } else { none }
}

// How long it takes for every page to have a turn, or none unless pages are showing.
pub fn Sign.round_time(self) -> Duration? {
  claim (result is none) == @pages.is_empty()
  claim if result is some(time) { time.micros() == fitted_round(@pages, @longest_round) }
  claim if result is some(time) and @longest_round is some(longest) { time <= longest }

  if @showing is :paged(pager) { pager.round.length } else { none }
}

fn Content.of_page(wiring: Wiring, depth: Depth, weave: Weave?, page: Page) -> Content {
  proved require can_show(wiring, page.areas), if weave is some(known) { known.suits(wiring) }

  claim every power: Power {
    result.is_for_page(Ideal { wiring, depth, power, areas: page.areas, motion: :once })
  }

  if weave is some(known) and common_level(page.areas, depth) is some(level) {
    var plane = List.filled(padded_plane_size(wiring), u8(0))
    var flat = Flat(wiring, depth, known, level, page.areas, :once, edit plane)
    flat.own_plane = plane
    :flat(flat)
  } else {
    :shaded(Shaded(wiring, depth, page.areas, :once))
  }
}

// The text that stands still goes straight into the plane, and stays there.
fn Flat.new(
  wiring: Wiring,
  depth: Depth,
  weave: Weave,
  level: u8,
  areas: [Area],
  motion: Motion,
  edit plane: [u8],
) -> Flat {
  proved require weave.suits(wiring), can_show(wiring, areas)

  spec plan = Plan { sheet: Sheet { wiring, is_packed: true }, depth, areas, motion }

  claim result.own_plane is none
  claim result.level == level and result.scene.is_at(plan, areas.size, plane)

  plane.fill(0)
  var scene = Scene<Stencil>.new(areas, proof_only(plan), proof_only(plane))
  for added, area in areas {
    invariant scene.is_at(plan, added, plane)

    scene.add(area, motion, area.stencil(wiring, weave), edit plane)
  }

  Flat { level, scene }
}

fn Shaded.new(wiring: Wiring, depth: Depth, areas: [Area], motion: Motion) -> Shaded {
  proved require can_show(wiring, areas)

  spec plan = Plan { sheet: Sheet { wiring, is_packed: false }, depth, areas, motion }

  claim result.levels.size == wiring.slots() and result.scene.is_at(plan, areas.size, result.levels)

  var levels = List.filled(frame_size(wiring), u8(0))
  var scene = Scene<Strip>.new(areas, proof_only(plan), proof_only(levels))
  for added, area in areas {
    invariant scene.is_at(plan, added, levels)

    scene.add(area, motion, area.strip(wiring, depth), edit levels)
  }

  Shaded { levels, scene }
}

// Draws the frame for the moment that's `elapsed` after `show` or `show_pages`. The next refresh to
// begin shows it. To keep its place when the same text is shown again, keep the earlier clock.
pub inline fn Sign.draw(edit self, elapsed: Duration) {
  claim @has_drawn(elapsed.micros())
  claim never allocates

  if not @steady.has(elapsed) {
    spec ideal = @ideal()
    (@steady, @is_dimmed) = match edit @showing {
      :plain(content) => content.redraw(elapsed, @power, edit @scanner, proof_only(ideal))
      :paged(pager) => pager.redraw(elapsed, @power, edit @scanner, proof_only(ideal))
    }
  }
}

// Draws the page whose turn it is. Returns what `Content.redraw` does.
fn Pager.redraw(
  edit self,
  elapsed: Duration,
  power: Power,
  edit scanner: Scanner,
  ideal: ProofOnly<Ideal>,
) -> (Span, Bool) {
  proved require @is_for(ideal), power == ideal.power, is_for(scanner, ideal.wiring, ideal.depth)

  claim @is_for(ideal)
    and @round.pages == old @round.pages
    and @round.longest == old @round.longest
    and is_for(scanner, ideal.wiring, ideal.depth)
  claim scanner.sent() == (old scanner).sent()
  claim if scanner.sent() > 0 { scanner.current() == (old scanner).current() }
  claim result.0.has(elapsed)
    and is_within_limit(ideal.wiring, ideal.depth, power, scanner.newest())
  claim every moment in result.0.start..result.0.end {
    is_of_page(ideal, @round.pages, @round.longest, @page, moment, scanner.newest(), result.1)
  }

  turn = @round.turn_at(elapsed)
  @page = turn.page
  (steady, is_dimmed) = @contents[turn.page].redraw(
    max(elapsed, 0s) - turn.start * 1us,
    power,
    edit scanner,
    proof_only(ideal.of_page(@round.pages[turn.page])),
  )
  (turn.moments_in(steady), is_dimmed)
}

// Returns the moments for which the new frame is right, and whether it had to be dimmed.
fn Content.redraw(
  edit self,
  elapsed: Duration,
  power: Power,
  edit scanner: Scanner,
  ideal: ProofOnly<Ideal>,
) -> (Span, Bool) {
  proved require self is not :dark,
    @is_for(ideal, scanner.planes()),
    power == ideal.power,
    is_for(scanner, ideal.wiring, ideal.depth)

  claim self is not :dark
    and @is_for(ideal, scanner.planes())
    and is_for(scanner, ideal.wiring, ideal.depth)
  claim scanner.sent() == (old scanner).sent()
  claim if scanner.sent() > 0 { scanner.current() == (old scanner).current() }
  claim result.0.has(elapsed) and is_right(ideal, result.0, scanner.newest(), result.1)

  depth = scanner.depth
  scanner.open_frame()
  match edit self {
    :dark => never
    :flat(flat) => {
      (lit, steady) = flat.advance(elapsed, edit scanner.canvas())
      gain = power.gain(lit * flat.level, scanner.row_groups, depth)
      level = if gain is some(share) { dimmed(flat.level, share) } else { flat.level }
      rest = power.rest(lit * level, scanner.row_groups, depth)
      finish_frame(edit scanner, :shared(level), rest)
      proof a_shared_plane_is_right(ideal, flat, steady, scanner, gain, rest)
      (steady, gain is not none)
    }
    :shaded(shaded) => {
      (load, steady) = shaded.scene.advance(elapsed, edit shaded.levels)
      share = power.gain(load, scanner.row_groups, depth)
      (gain, rest) = power.dim(shaded.levels, share, scanner.row_groups, depth)
      transpose(shaded.levels, gain, depth, edit scanner.canvas()[..shaded.levels.size / 8 * depth])
      finish_frame(edit scanner, :separate, rest)
      proof separate_planes_are_right(ideal, shaded, steady, scanner, share, gain, rest)
      (steady, share is not none)
    }
  }
}

// Leaves the plane for a moment in the canvas. Returns what `Scene.advance` does.
inline fn Flat.advance(edit self, elapsed: Duration, edit canvas: [u8]) -> (Int, Span) {
  spec plan = old @scene.plan

  proved require @has_plan(@scene.plan, canvas)

  claim @has_plan(plan, canvas) and (@own_plane is none) == (old @own_plane is none)
  claim result.0 == plan.load(canvas) and result.1.has(elapsed)
  claim every moment in result.1.start..result.1.end { plan.is_drawn(canvas, moment) }

  edit plane = @own_plane else return @scene.advance(elapsed, edit canvas)
  (lit, steady) = @scene.advance(elapsed, edit plane)
  canvas[..plane.size].copy_from(plane)

  // This spares the prover a long search, which would fail in a project that imports this one.
  proof a_copy_has_the_same_lamps(plan, plane, canvas)
  (lit, steady)
}

// A frame that no rest can pay for is dark.
inline fn finish_frame(edit scanner: Scanner, planes: Planes, rest: Rest?) {
  proved require scanner.is_open()

  if rest is some(ticks) {
    scanner.set_planes(planes, ticks)
  } else {
    scanner.set_planes(:shared(0), 0)
  }
}

// Passes the next flash to `send`. If that fails, the flash is still the next one.
pub fn Sign.send_flash<E>(edit self, send: fn(Flash) fails E) fails E {
  claim before hand_over(flash, _) { (old self).is_due(flash, 0) }
  claim hand_over.calls.size == 1
  claim @sent()
    == if fails { (old self).sent() } else { ((old self).sent() + 1) % (old self).flashes() }

  @scanner.send_flash(send)
}

// Passes flashes to `send` up to the end of a refresh.
pub fn Sign.send_refresh<E>(edit self, send: fn(Flash) fails E) fails E {
  claim before hand_over(flash, _) { (old self).is_due(flash, hand_over.calls.size) }
  claim (old self).sent() + hand_over.calls.size
    == if succeeds { (old self).flashes() } else { @sent() + 1 }
  claim if succeeds { @sent() == 0 }

  @scanner.send_refresh(send)
}
