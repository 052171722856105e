# Notes

## Open questions
- The spec doesn't define a score. Here it's a dip's depth divided by that depth's standard error.
- The spec doesn't say how many dips make a repeat. Here two are enough.

## Rules that must always hold
1. A score is what I'd get by adding up the readings inside and outside the box directly, allowing
   for rounding.
2. A dip that wraps around the end of the fold counts like any other.
3. If the sample data has a strong, repeated transit, the top candidate is near its period, or a
   simple multiple or fraction of it.
4. A star that brightens, or that dims only once, is never offered to me as a planet.
5. The best candidate comes first, and each one's period is in the range that I asked for.
6. A line of my log is never misread or skipped in silence. If it's damaged, I'm told which it is.
