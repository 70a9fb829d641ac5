# lampsign
A Stet package that draws scrolling bilingual destinations into the timed bit planes of chained lamp panels. SPEC.md is the brief, and NOTES.md has the rules.
