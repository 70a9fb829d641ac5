part of page

proof fn no_later_turn_has_begun(pages: [Page], index: Int, last: Int, time: Int) {
  require 0 <= index <= last < pages.size
  require time_of_turns(pages, index) <= time < time_of_turns(pages, index + 1)
  decreases last

  claim last_begun(pages, last, time) == index

  if index < last { no_later_turn_has_begun(pages, index, last - 1, time) }
}
