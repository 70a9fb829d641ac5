part of page

proof fn turns_are_in_order(pages: [Page], fewer: Int, more: Int) {
  require 0 <= fewer <= more <= pages.size
  decreases more

  claim time_of_turns(pages, fewer) <= time_of_turns(pages, more)

  if fewer < more { turns_are_in_order(pages, fewer, more - 1) }
}

proof fn no_later_turn_has_begun(pages: [Page], index: Int, last: Int, time: Int) {
  require 0 <= index <= last < pages.size
  require time_of_turns(pages, index) <= time < time_of_turns(pages, index + 1)
  decreases last

  claim last_begun(pages, last, time) == index

  if index < last {
    turns_are_in_order(pages, index + 1, last)
    no_later_turn_has_begun(pages, index, last - 1, time)
  }
}
