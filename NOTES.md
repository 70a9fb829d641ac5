# Notes

## Open questions
None.

## What must always hold
1. Every dot of the text shows on the lamp where it belongs, however the panels are wired, and no other lamp lights.
2. In one refresh, each lamp is lit for exactly as many ticks as its final brightness level.
3. The sign never draws more than its power limit, as a mean over all of one refresh's ticks, rest included.
4. A frame that would draw too much is dimmed as a whole, and any other frame is left as it is.
5. Text that fits stands still. Text that doesn't fit scrolls, and all of it comes into view.
6. One refresh never mixes two frames, and its rest is that of its own frame.
7. Dimming never puts out a lit lamp, unless no rest of up to 65,535 ticks can pay for the frame. Then the whole frame is dark.
8. No page is turned until all of its text has come into view, and every page has its turn in every round.
9. A frame shows the page whose turn it is, with nothing left over from another, and one refresh never mixes two pages. Rules 1 to 7 hold on every page.
10. A round never lasts longer than the longest round that was given.
11. No brightness above 0 puts out a dot of shade 128 or more.
12. Draws at most a step apart show every column of a page's scrolling text, in every round.

## Other rules
- A lamp's level is its dot's shade times its area's brightness, to the nearest level that the depth has. But at any brightness above 0, a shade of 128 or more has at least level 1, before any dimming.
- Dimming multiplies every level by the limit's exact share of the frame's power, and rounds down. But a lit lamp keeps at least level 1, and a dark one stays dark.
- If that would bring every lit lamp to level 1, though they didn't all want the same level, those that wanted the frame's highest level get level 2, unless no rest can pay for that. Other shades can still merge.
- If those levels are still over the limit, each refresh of the frame ends with the shortest rest that brings it within. No other frame has a rest, and that includes one that dimming left wholly dark.
- Each frame is dimmed by its own load, so a sign that's near its limit can vary in brightness, and in the length of its refreshes, as the text scrolls.
- The power limit is on the mean over one refresh. The peak isn't limited.
- The limit is for the lamps alone. The caller subtracts whatever else the sign draws.
- A scroll goes left, a whole column at a time, and in a plain area it loops after a gap. It pauses each time that its start is at the left edge, and each area keeps its own time. A time before `show` counts as the start.
- Areas are refused if they overlap or reach beyond the sign. So is text that's too wide for a fixed area, or for a scrolling one with no columns.
- Text that's taller than its area is refused. It's never cropped, and never scrolls upward.
- Sizes have no limit but memory. A wiring, a text or a spacing that's too large for it ends the program.
- A wiring whose sizes don't divide is the caller's mistake, and panics.
- Where text can't be centered exactly, the odd column or row is left to its right or below it.
- A destination's route number is fixed at the left, with two dark columns after it, unless it has no columns of its own. The Chinese goes above the English, and they share the spare rows.
- If sending a flash fails, the same flash is offered next, even if it's a rest. If it was a refresh's first, that refresh hasn't begun, so a frame that's drawn meanwhile takes its place.

### Pages
- A sign shows either plain areas or a list of pages, and showing one replaces whichever was there. A page has areas, or none if it's dark, and a hold, which is 3 seconds unless given.
- Pages take turns in order, round and round, by the time since they were shown. Each turn begins at the microsecond that the last ends, and a negative time counts as 0. A frame depends only on the time asked for, so a clock that jumps can pass over a page.
- On a page, text that's too wide scrolls once in each turn, timed from the turn's start. It stops with its last column at the area's right edge, so its gap plays no part.
- Such text needs 2 × P + E + 1 steps of its time per column, where P is its pause in steps, rounded up, and E is how many columns too wide it is. Text that fits, or has no rows, needs no time. A turn lasts for the hold, or for the longest need if that's more, unless a longest round shortens it.
- A sign tells which page its newest frame is of, counting from 0, and how long a round lasts. Both are absent unless pages are showing.
- An empty list of pages is refused. Otherwise a refusal names the first bad page, and its hold if that's 0 or less, or else its first bad area. Last, a round of more than 2^60 microseconds, the longest Duration, is refused. A refusal changes nothing.
- Pages may be shown with a longest round, which is forgotten when anything else is shown. Pages that are within it keep their turns. Otherwise each turn is multiplied by the longest round, divided by the full round, and rounded down to a microsecond. The round is the sum of those turns. Text pauses and moves at its own pace all the same.
- With a longest round, the refusals above come first. Next, a longest round of 0 or less is refused. Last, a refusal names the first page whose turn would be 0, or would end before a scrolling text's end has stood for one whole step of its own, which is a turn of less than P + E + 1 steps. A page that stands still only needs a turn above 0.
- Drawing never allocates, even when a page turns.
- A destination's pages are for the destination, which is stop 0, and then each via stop in order. A stop whose lines fit one above the other gets one page, laid out as plain areas are. Any other gets two, Chinese and then English, each with the sign's whole height, but a blank line's page is left out. A line is blank if it has no shade above 0, whatever the brightness. If both are blank, the Chinese's page stays. All have the same hold, route number, brightness and scroll.
- Laying out pages refuses a route number as laying out areas does, and then the first stop that has a line taller than the sign. The hold and the round's length are checked only when the pages are shown.
