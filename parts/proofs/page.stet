part of page

proof fn no_later_turn_has_begun(
  pages: [Page],
  longest: Duration?,
  index: Int,
  last: Int,
  time: Int,
) {
  require 0 <= index <= last < pages.size
  require fitted_turns(pages, longest, index) <= time < fitted_turns(pages, longest, index + 1)
  decreases last

  claim last_begun(pages, longest, last, time) == index

  if index < last {
    no_later_turn_has_begun(pages, longest, index, last - 1, time)
  }
}
