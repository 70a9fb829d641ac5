# Notes

## Open questions
- **Is the power limit on the mean or on the peak?** We take it as the mean over one refresh. Dimming only shortens the time for which a lamp is lit, so it can't lower the peak, which comes when a whole row group is lit. The supply has to ride out one flash of that.
- **Should text that's too tall scroll upward?** We take "doesn't fit" to be about width. Text that's taller than its area is refused, and never cropped.

## What must always hold
1. Every dot of the text shows on the lamp where it belongs, however the panels are wired, and no other lamp lights.
2. In one refresh, each lamp is lit for exactly as many ticks as its final brightness level.
3. The sign never draws more than its power limit.
4. A frame that would draw too much is dimmed as a whole, and any other frame is left as it is.
5. Text that fits stands still. Text that doesn't fit scrolls, and all of it comes into view.
6. One refresh never mixes two frames.
