# Notes

## Rules that must always hold
Rules 1 to 8 hold with `--nightly` and `--airmass` too, within the limits that README.md gives for those.

1. A score is what adding up the readings inside and outside the box directly would give, allowing for
   rounding, even if the dip wraps around the end of the fold. Each reading has the weight
   (flux / uncertainty)², or 1.5 times the median weight of its whole night if that's less. With `--nightly`
   or `--airmass`, it's the corrected readings that are added up, and each weight is then divided by its
   night's variance.
2. The best candidate comes first, and each one's period is in the range that was asked for.
3. If the sample data has a strong, repeated transit, the top candidate is near its period, or a simple
   multiple or fraction of it. A ratio such as 4/3 counts where the log can't rule it out.
4. Within README.md's limits, weather and planets aren't taken for each other. One cloud or flare, mild or
   deep, sudden or gradual, doesn't pass for a planet, and nor do two like flares. One cloud or flare, or two
   like clouds, don't hide a planet that's plainly seen in three transits or more. A planet's own transits
   aren't thrown away as clouds, nor the hours around them as flares.
5. A line of the log is never misread or skipped in silence. If it's damaged, the error says which it is.
   A log with headings gives exactly the report that it would with a `#` before each of them.
6. The report tells of whatever is left out, and that plays no part in the nights' final fits and variances.
7. The report never suggests a number of periods that would be refused.
8. The count of duplicates is exact, whatever the order of the lines, and stays quick even if a million
   readings share one time.
9. With `--nightly`, adding any constant to one night's magnitudes changes no candidate, allowing for
   rounding. With `--airmass`, nor does adding any multiple of its airmass.
10. With those options, a transit that the top candidate's box covers keeps its whole depth, and doesn't
    make its night count as noisy. A night that's almost all transit doesn't give it a wild depth.

## Other rules
- Times are from -1e8 to 1e8, fluxes and uncertainties from 1e-30 to 1e30, and magnitudes from -50
  to 50, so a placeholder such as 99.999 is refused. Readings may share a time.
- In telling a heading from a damaged reading, a value is a number, or nan, inf, infinity, NA, N/A, null
  or None, in either case and perhaps with a sign. A name is any other column that has a letter in it.
- A heading may follow a byte-order mark on any line, since each joined file can begin with one.
- A heading that ends in a lone CR is refused, as a comment is, since it would hide the lines after it.
- A number is read to about 16 significant digits, so readings that differ only after those are
  duplicates. -0 is equal to 0.
- Periods, durations and the drift's window are from 0.001 to 1e8.
- Without `--max-period`, a log that doesn't cover `--min-period` twice is refused.
- A fold has a power of two bins, from 64 to 65,536: the fewest that put four in `--min-duration`.
- Box lengths are at most 10% apart before they're rounded to bins. A box is at least one bin and at
  most a quarter of the period, whatever the durations asked for.
- A weight is rounded up to a whole number of 2^-30ths of the log's total weight, so readings with
  far less weight than the rest count for a little more than they should.
- Noise is measured from the log's own scatter, transits included. So uncertainties only matter
  relative to each other, and no score is above the square root of the number of readings.
- A candidate has to keep a third of its score with any one of its transits left out, or else the
  rest have to score 5 and be like the strongest in depth.
- A period within 1% of a better candidate's isn't listed.
- A candidate has the "same dips as" a better one if over half of its missing light is in that one's
  transits.
- The drift is measured separately on each side of a gap of over 6 days and two drift windows, unless
  the log is so sparse that neither side has 15 readings in that long.
- In the drift's median, a reading counts in inverse proportion to its uncertainty, but for no more than
  the eighth most precise in its window. Windows with over ten times the uncertainty of one that's
  within two windows of them aren't used.
- A log is coarsely rounded if ten readings, and 1% of all, differ from two equal neighbors. Its drift
  is then a mean in which no reading counts as more than one such step away, and not a median.
- A reading is wild if it's over about 7 standard deviations from its neighbors, counting those
  within half of `--min-duration`, or if it's about that far above the drift. In a coarsely rounded
  log, it also has to be about three steps away. Its standard deviation is in proportion to its
  uncertainty.
- A cloud or a flare is looked for within one night, and within about a day. It needs 30 other readings
  to be judged by. A like dip within 6 hours isn't a repeat.
- Two like flares are left out only if neither has a like one once the other is gone.
- If the best box of all scores 7 or more and doesn't repeat, its strongest dip is left out and the
  search starts again, unless one of the 200 best has like dips and scores within 5% of it.
- If leaving dips out leaves nothing that scores 7, they're put back, provided that the top candidate
  then scores 7, and 4.5 without its strongest transit.
- If the top candidate scores 7 or more, the drift is measured again without its transits, and the
  report is of a second search.
- If a cloud or a flare was left out, or the planet has six transits or fewer, a planet is also looked
  for with four times the drift window. Then it's looked for with none, if a flare or several dips are
  still left out. It's reported if it's seen three times and, once the drift is measured without it,
  scores more than the first. It also has to have the first one's dips at a like depth and leave out no
  more, or just one cloud, or else account for 80% of the scatter and leave out less.
- A candidate is plainly seen three times if it scores 5.5 without its strongest transit, and 4 without
  its two strongest. It rests on two dips if it isn't, or if the rest are under 60% as deep as those two.
- The planet behind two such dips has to score 7, with over a quarter of its missing light outside the top
  candidate's transits. If the top candidate has a plain third dip, the two also have to be unlike that
  planet in depth. One of the two stays in if it's on the planet's schedule, or on a fraction of its
  period that adds little else, unless the planet is under 60% as deep. Dips are then named in order of time.
- That planet isn't plainly seen if it looks like nights that differ, in either of two ways:
  - It's faint and keeps time with the nights. It's faint if its transits score under 5 each and are
    shallower than a reading's noise. It keeps time if the number of periods in a day is within 0.05 of a
    whole one, or the number in 2, 3 or 4 days is within 0.005.
  - Without `--nightly` or `--airmass`, it scores under 4 against just the rest of its transits' own nights.
    That isn't asked if most readings are in nights of fewer than 10.
- Nights are those of the whole log. Leaving readings out never splits one, or makes it short.
- With an even number of nights, the median variance is halfway between the middle two.
- A log with only short nights is refused for that, even if it doesn't cover `--min-period` twice.
- With `--airmass`, a line whose columns don't match the earlier lines' is told of the airmass too.
- A reading within 1e-12 of its night's fit is on it. A corrected flux is kept from 1e-30 to 1e30, and a
  corrected weight is at least 1e-150.
- With `--nightly` or `--airmass`, what to leave out is settled first, by the rules above, in a rough
  correction. That fits each night without up to eight stretches that stand out by 5 standard
  deviations, and takes its noise from the jumps between its readings. It removes drift only if a night
  lasts over a day, and no wider window is tried. If it shows a planet, it's made again with that
  planet's light put back, and a flare at dusk or dawn that's about as high as the planet is deep is
  then taken for the end of a transit.
- In the second nightly search, a night's variance is of its readings outside the transits, if there are
  10 or they're half of it. So is its fit, unless its error under the transits would have over three
  times their own variance. Otherwise all are fitted, with the depth that suits every night best put
  back, or the night's own if it plainly differs. Plainly dim readings beside a box count as in the
  transit.
