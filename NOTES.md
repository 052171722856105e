# Notes

## Open questions
- The spec doesn't define a score. Here it's a dip's depth divided by that depth's standard error.
- Should a score allow for errors that readings share? It doesn't. In a sample with no planet, a zero
  point that shifts by 0.2% a night scores up to 28. Measuring the noise over a transit's length would
  cure that, but would change every score.
- Should a line that's in the log twice be refused? It counts twice, since rounded readings can be equal
  by chance. A log with no planet that's pasted in twice scores up to 9.5.
- Should the report warn of drift that it couldn't remove? It doesn't. With no planet, a drift of 20
  times the noise often scores over 7, and up to 25.
- Should several clouds be left out? Rule 4 covers one. With five of any depths, two are usually alike,
  and they then come first, ahead of a planet that's seen nine times. So can a few bad readings in a log
  that's too sparse to show them as spikes. Asking for three dips would help, but would lose the planets
  that are seen twice.
- Should a log that looks like magnitudes be refused without `--magnitudes`? It's read upside down, and
  the sample then gives half of its period, with a score of 13. No range of numbers tells the two apart.
- Should `--periods` have a limit? It has none, and memory grows with it. One mistyped date can make the
  report suggest billions.
- The spec doesn't say how many dips make a repeat. Here two are enough, though two clouds fit some
  period as well as two transits do.
- Where a log can't tell a cloud from a transit, rules 4 and 7 can't both hold. README.md gives the
  rule that decides, and its limits. "Several transits" is taken to be three or more. Is it enough that
  they nearly always hold? In drawn samples, one cloud hid 1 planet in about 2,000 that had four clear
  transits or more. With a month's log, long transits and a cloud of about their depth, it hid 1 to 3%.
  With no cloud, about 1 planet in 800 with transits of 3 to 8 hours had a piece of one named as a dip.
- The spec doesn't say how to weigh readings. The weight uses the measured flux, so of two readings
  with the same uncertainty the fainter counts for less, and one in a 1% transit has 2% less weight.
- The report has no line for a flare, and its form has to stay, so a flare's readings count as wild.
- If the log only catches every nth transit, any period that divides n of them may fit equally well.
  The top candidate can then be a ratio such as 4/3 of the true period. That's taken to be "a simple
  multiple or fraction".

## Rules that must always hold
1. A score is what I'd get by adding up the readings inside and outside the box directly, allowing
   for rounding. Each reading has the weight (flux / uncertainty)².
2. A dip that wraps around the end of the fold counts like any other.
3. If the sample data has a strong, repeated transit, the top candidate is near its period, or a
   simple multiple or fraction of it.
4. One cloud or flare, mild or deep, sudden or gradual, neither passes for a planet nor hides one
   that's plainly seen in several transits.
5. The best candidate comes first, and each one's period is in the range that I asked for.
6. A line of my log is never misread or skipped in silence. If it's damaged, I'm told which it is.
7. A planet's own transits aren't thrown away as clouds.
8. The report tells me of whatever is left out.

## Other rules
- Times are from -1e8 to 1e8, fluxes and uncertainties from 1e-30 to 1e30, and magnitudes from -50
  to 50, so a placeholder such as 99.999 is refused. Readings may share a time.
- Periods, durations and the drift's window are from 0.001 to 1e8.
- Without `--max-period`, a log that doesn't cover `--min-period` twice is refused.
- A fold has a power of two bins, from 64 to 65,536: the fewest that put four in `--min-duration`.
- Box lengths are at most 10% apart before they're rounded to bins. A box is at least one bin and at
  most a quarter of the period, whatever the durations asked for.
- A weight is rounded up to a whole number of 2^-30ths of the log's total weight, so readings with
  far less weight than the rest count for a little more than they should.
- Noise is measured from the log's own scatter, transits included. So uncertainties only matter
  relative to each other, and no score is above the square root of the number of readings.
- A candidate has to keep a third of its score with any one of its transits left out, or else the
  rest have to score 5 and be like the strongest in depth.
- A period within 1% of a better candidate's isn't listed.
- A candidate has the "same dips as" a better one if over half of its missing light is in that one's
  transits.
- The drift is measured separately on each side of a gap of over 6 days and two drift windows, unless
  the log is so sparse that neither side has 15 readings in that long.
- In the drift's median, a reading counts in inverse proportion to its uncertainty, but for no more than
  the eighth most precise in its window. Windows with over ten times the uncertainty of one that's
  within two windows of them aren't used.
- A log is coarsely rounded if ten readings, and 1% of all, differ from two equal neighbors. Its drift
  is then a mean in which no reading counts as more than one such step away, and not a median.
- A reading is wild if it's over about 7 standard deviations from its neighbors, counting those
  within half of `--min-duration`, or if it's about that far above the drift. In a coarsely rounded
  log, it also has to be about three steps away. Its standard deviation is in proportion to its
  uncertainty.
- A cloud or a flare is looked for within one night, which a gap of 4 hours ends, and within about a
  day. It needs 30 other readings to be judged by. A like dip within 6 hours isn't a repeat.
- A flare that has a like one stays in, apart from its readings that are wild by themselves.
- If the best box of all scores 7 or more and doesn't repeat, its strongest dip is left out and the
  search starts again, unless one of the 200 best has like dips and scores within 5% of it.
- If leaving dips out leaves nothing that scores 7, they're put back, provided that the top candidate
  then scores 7, and 4.5 without its strongest transit.
- If the top candidate scores 7 or more, the drift is measured again without its transits, and the
  report is of a second search.
- If a cloud or a flare was left out, or the planet has six transits or fewer, a planet is also looked
  for with four times the drift window. Then it's looked for with none, if a flare or several dips are
  still left out. It's reported if it's seen three times and, once the drift is measured without it,
  scores more than the first. It also has to have the first one's dips at a like depth and leave out no
  more, or just one cloud, or else account for 80% of the scatter and leave out less.
