// Keeps the content of every page, and draws the one whose turn it is.

import ./content { Content }
import ./ideal { Ideal, is_ideal, is_within_limit }
import ./page { Page, Round, can_show_pages, page_at, time_in_turn }
import ./planes { Depth }
import ./power { Power }
import ./scanner { Frame, Scanner }
import ./scroll { Span }
import ./weave { Weave }
import ./wiring { Wiring }

// Every page's content is made beforehand, so that turning to it takes no memory.
internal data Pager {
  round: Round,
  contents: List<Content>,

  // Which page was drawn last.
  page: Size = 0,
}

// Makes every page's content, and room for each in the scanner.
internal fn Pager.new(
  wiring: Wiring,
  depth: Depth,
  weave: Weave?,
  take round: Round,
  pages: [Page],
  edit scanner: Scanner,
) -> Pager {
  proved require round.pages == pages, can_show_pages(wiring, pages)
  proved require scanner.is_for(wiring, depth), if weave is some(known) { known.suits(wiring) }

  claim result.round.pages == pages and result.round.longest == (old round).longest
  claim every power: Power { result.is_for(Ideal { wiring, depth, power, areas: [] }) }
  claim scanner.is_for(wiring, depth) and scanner.keeps_refresh_of(old scanner)

  var contents = List<Content>()
  for page in pages {
    contents.push(Content(wiring, depth, weave, page.areas, :once, edit scanner))
  }

  Pager { round, contents }
}

// Draws the page whose turn it is. Returns what `Content.redraw` does.
internal fn Pager.redraw(
  edit self,
  elapsed: Duration,
  power: Power,
  edit scanner: Scanner,
  ideal: ProofOnly<Ideal>,
) -> (Span, Bool) {
  proved require @is_for(ideal), power == ideal.power, scanner.is_for(ideal.wiring, ideal.depth)

  claim @is_for(ideal)
    and @round.pages == old @round.pages
    and @round.longest == old @round.longest
    and scanner.is_for(ideal.wiring, ideal.depth)
  claim scanner.sent() == (old scanner).sent()
  claim if scanner.sent() > 0 { scanner.current() == (old scanner).current() }
  claim result.0.has(elapsed)
    and is_within_limit(ideal.wiring, ideal.depth, power, scanner.newest())
  claim every moment in result.0.start..result.0.end {
    is_of_page(ideal, @round.pages, @round.longest, @page, moment, scanner.newest(), result.1)
  }

  turn = @round.turn_at(elapsed)
  @page = turn.page
  (steady, is_dimmed) = @contents[turn.page].redraw(
    max(elapsed, 0s) - turn.start * 1us,
    power,
    edit scanner,
    proof_only(ideal.of_page(@round.pages[turn.page])),
  )
  (turn.moments_in(steady), is_dimmed)
}

// Whether it's this page's turn at a moment, and a frame shows just that page, as far into its
// turn.
internal spec fn is_of_page(
  ideal: Ideal,
  pages: [Page],
  longest: Duration?,
  page: Size,
  moment: Int,
  frame: Frame,
  is_dimmed: Bool,
) -> Bool {
  page < pages.size
    and page == page_at(pages, longest, moment)
    and is_ideal(ideal.of_page(pages[page]), time_in_turn(pages, longest, moment), frame, is_dimmed)
}

// Whether it has the content of each of its round's pages.
internal spec fn Pager.is_for(self, ideal: Ideal) -> Bool {
  @contents.size == @round.pages.size and every index, content in @contents {
    content.is_for_page(ideal.of_page(@round.pages[index]))
  }
}
