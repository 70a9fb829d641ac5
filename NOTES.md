# Notes

## Open questions
- **May dimming blank the sign?** It does when the limit's share of the brightest level is below 1, and only `is_dimmed` is set. So a sign with one plane, or with text at level 1, goes blank as soon as it's over the limit, and can blink as its text scrolls. `show` could refuse such text instead, or each refresh could end with a dark wait.

## What must always hold
1. Every dot of the text shows on the lamp where it belongs, however the panels are wired, and no other lamp lights.
2. In one refresh, each lamp is lit for exactly as many ticks as its final brightness level.
3. The sign never draws more than its power limit, as a mean over one refresh.
4. A frame that would draw too much is dimmed as a whole, and any other frame is left as it is.
5. Text that fits stands still. Text that doesn't fit scrolls, and all of it comes into view.
6. One refresh never mixes two frames.

## Other rules
- A lamp's level is its dot's shade times its area's brightness, to the nearest level that the depth has.
- Dimming multiplies every level by the limit's exact share of the frame's power, and rounds down. So the faintest lamps can go dark.
- Each frame is dimmed by its own load, so a sign that's near its limit can vary in brightness as the text scrolls.
- The power limit is on the mean over one refresh. The peak isn't limited.
- The limit is for the lamps alone. The caller subtracts whatever else the sign draws.
- A scroll goes left, a whole column at a time, and loops after a gap. It pauses each time that its start is at the left edge, and each area keeps its own time. A time before `show` counts as the start.
- Areas are refused if they overlap or reach beyond the sign. So is text that's too wide for a fixed area, or for a scrolling one with no columns.
- Text that's taller than its area is refused. It's never cropped, and never scrolls upward.
- Sizes have no limit but memory. A wiring, a text or a spacing that's too large for it ends the program.
- A wiring whose sizes don't divide is the caller's mistake, and panics.
- Where text can't be centered exactly, the odd column or row is left to its right or below it.
- A destination's route number is fixed at the left, with two dark columns after it, unless it has no columns of its own. The Chinese goes above the English, and they share the spare rows.
- If sending a flash fails, the same flash is offered next. If it was a refresh's first, that refresh hasn't begun, so a frame that's drawn meanwhile takes its place.
