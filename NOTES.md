# Notes

## Open questions
None.

## What must always hold
1. Every dot of the text shows on the lamp where it belongs, however the panels are wired, and no other lamp lights.
2. In one refresh, each lamp is lit for exactly as many ticks as its final brightness level.
3. One refresh never mixes two frames or two pages, and its rest is that of its own frame.
4. The sign never draws more than its power limit, as a mean over all of one refresh's ticks, rest included. A frame that would draw more is dimmed as a whole, and no other is.
5. Text stays lit. No brightness above 0 puts out a dot of shade 128 or more. Dimming never puts out a lit lamp, unless no rest of up to 65,535 ticks can pay for the frame, and then the whole frame is dark.
6. Text that fits stands still. Text that doesn't fit scrolls, and all of it comes into view. On a page, draws at most a step apart show every column before the page is turned.
7. A frame shows the page whose turn it is, with nothing left over from another. Every page has its turn in every round, and no round lasts longer than the longest round that was given.

## Other rules
- Where text can't be centered exactly, the odd column or row is left to its right or below it.
- Text has no room in its area, and is refused, if it's too tall, or if it's too wide and the area is fixed or has no columns.
- A scroll goes left, a whole column at a time, and each area keeps its own time. In a plain area it loops after a gap, and pauses each time that its start is at the left edge.
- A negative time counts as 0.
- Each turn begins at the microsecond that the last ends, and its text is timed from then. Text that fits, or has no rows, needs no time.
- A page's hold is checked before its areas, and the refusal names its first bad area. Laying out pages checks neither the hold nor the round's length.
- A destination's route number has two dark columns after it, unless it has no columns of its own. The Chinese and the English share the spare rows, and a line on a page of its own has the sign's whole height.
- Each frame is dimmed by its own load, so a sign that's near its limit can vary in brightness, and in the length of its refreshes, as the text scrolls.
- The limit is for the lamps alone. The caller subtracts whatever else the sign draws.
- If sending a flash fails, the same flash is offered next, even if it's a rest. If it was a refresh's first, that refresh hasn't begun, so a frame that's drawn meanwhile takes its place.
- Sizes have no limit but memory. A wiring, a text or a spacing that's too large for it ends the program.
