// Keeps the content of every page, and draws the one whose turn it is.

import ./content { Content }
import ./ideal { Ideal, is_ideal, is_within_limit }
import ./page { Page, Round, page_at, time_in_turn }
import ./power { Power }
import ./scanner { Frame, Scanner }
import ./scroll { Span }

// Every page's content is made beforehand, so that turning to it takes no memory.
internal data Pager {
  round: Round,
  contents: List<Content>,

  // Which page was drawn last.
  page: Size = 0,
}

// Draws the page whose turn it is. Returns what `Content.redraw` does.
internal fn Pager.redraw(
  edit self,
  elapsed: Duration,
  power: Power,
  edit scanner: Scanner,
  ideal: ProofOnly<Ideal>,
) -> (Span, Bool) {
  proved require @is_for(ideal), power == ideal.power, scanner.is_for(ideal.wiring, ideal.depth)

  claim @is_for(ideal)
    and @round.pages == old @round.pages
    and @round.longest == old @round.longest
    and scanner.is_for(ideal.wiring, ideal.depth)
  claim scanner.sent() == (old scanner).sent()
  claim if scanner.sent() > 0 { scanner.current() == (old scanner).current() }
  claim result.0.has(elapsed)
    and is_within_limit(ideal.wiring, ideal.depth, power, scanner.newest())
  claim every moment in result.0.start..result.0.end {
    is_of_page(ideal, @round.pages, @round.longest, @page, moment, scanner.newest(), result.1)
  }

  turn = @round.turn_at(elapsed)
  @page = turn.page
  (steady, is_dimmed) = @contents[turn.page].redraw(
    max(elapsed, 0s) - turn.start * 1us,
    power,
    edit scanner,
    proof_only(ideal.of_page(@round.pages[turn.page])),
  )
  (turn.moments_in(steady), is_dimmed)
}

// Whether it's this page's turn at a moment, and a frame shows just that page, as far into its
// turn.
internal spec fn is_of_page(
  ideal: Ideal,
  pages: [Page],
  longest: Duration?,
  page: Size,
  moment: Int,
  frame: Frame,
  is_dimmed: Bool,
) -> Bool {
  page < pages.size
    and page == page_at(pages, longest, moment)
    and is_ideal(ideal.of_page(pages[page]), time_in_turn(pages, longest, moment), frame, is_dimmed)
}

// Whether it has the content of each of its round's pages.
internal spec fn Pager.is_for(self, ideal: Ideal) -> Bool {
  @contents.size == @round.pages.size and every index, content in @contents {
    content.is_for_page(ideal.of_page(@round.pages[index]))
  }
}
