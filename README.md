# transits

This command looks for planets in an amateur astronomer's log of one star's brightness. A planet that
crosses in front of its star dims it a little, once in every orbit. Each such dip is called a transit, and
is often too faint to see in the noise. So the command folds the log at thousands of trial periods, looks
for a box-shaped dip in each fold, and lists the best candidates.

## Searching a log
These commands build the program, make up a log with a 1% dip of 2.5 hours every 3.7 days, and search it.

    stet build -o tmp/transits
    tmp/transits sample > star.log
    tmp/transits search star.log

```
20,000 readings over 118.3 days, 10,000 periods from 0.5 to 59.1469 days

rank  period (d)  depth (%)  duration (h)   mid-transit  transits  score
   1     3.70041      0.939          2.60  2461069.6994         9   44.8
   2     1.85023      0.584          2.60  2461069.7003        15   35.1  same dips as 1
   3     7.40072      0.912          2.60  2461058.5973         5   34.8  same dips as 1
   4    11.09906      0.935          2.60  2461095.5963         4   29.8  same dips as 1
   5    25.89844      0.891          2.58  2461069.7042         3   29.2  same dips as 1
```

- The **score** is the depth divided by its standard error. Noise alone reaches 5 or 6, so look for 7 or
  more.
- The **mid-transit** is the middle of one observed transit, on the log's own clock. Add whole periods to
  predict others.
- The **transits** column counts those that have readings in them. A candidate needs at least two.
- **Same dips as** marks another period that fits a better candidate's dips. It isn't a second planet.

In your own log, each line has a time in days, a brightness and perhaps its uncertainty, separated by
spaces or by commas. Lines can be in any order. Headings are passed over, and `#` begins a comment.

    JD             flux    uncertainty
    2461000.52264  0.9982  0.004
    2461000.52381  1.0031  0.005

The brightness is a flux in any unit. With no file, the log comes from standard input. You may need these
options, and `search --help` and `sample --help` list the rest.

- Pass **`--magnitudes`** if the brightness is a magnitude, or else dips will be read as bumps.
- Pass **`--nightly`** if the zero point shifts from night to night, or if some nights are noisier than
  the log says.
- Pass **`--airmass`** if the star also dims toward the horizon. It implies `--nightly`, and each line then
  ends in an airmass from 0.9 to 40. If your nights already agree, use neither, since correcting them takes
  up some of any planet's signal.

The search removes slow drift, leaves out wild readings, clouds and flares, and tells you what it left
out. If a report looks odd, see [Limits](#limits).

## What's proved, and what's tested
The compiler proves these things, for every run that doesn't stop at one of the checks below.

- **The whole log is read,** provided that the file doesn't change meanwhile. The search is given one
  reading for each line that isn't blank, a comment or a heading, in order of time. Or else the first
  damaged line is refused by its number, and nothing is searched. Reading a line can't crash. Judging
  whether a line is damaged, and turning it into numbers, are only tested.
- **A heading is read just as it would be with a `#` before it,** and a line that begins with a digit, a
  sign or a point is never taken for one. Beyond that, telling which lines are headings is only tested.
- **A period's best box has the score that adding up its readings directly gives,** even if it wraps
  around the fold. The sums can't overflow, and no other box that's tried at that period is better. The
  weights are first capped, and the readings corrected for drift and rounded to whole numbers, which is only
  tested. So are the formulas for a phase, a score, a depth and a timing.
- **Every reading is accounted for.** The readings that were searched, those counted as wild or in short
  nights, and those within a named dip add up to the whole log. Which are left out is only tested.
- **The count of duplicates is exact.** It's the number of readings in the whole log whose time,
  brightness and uncertainty all equal an earlier one's.
- **Candidates are picked in order of score.** There are no more than were asked for, and each is within
  the range of periods and has a count of two transits or more. That they're the right ones, and that the
  count is right, are only tested.

The program checks that the readings stay in order of time, and that once they're rounded, each has some
weight and their differences from the mean add up to 0 and fit in 32 bits. Outside the log's reader, it also
checks that no index is out of range and that nothing overflows by accident. It stops if a check fails.

Everything else is only tested, including passing your options to those steps and printing their answers.

- **It isn't proved that a planet is found.** The tests plant strong transits, including ones that last most
  of a night, and find them with their depth, duration and timing.
- **It isn't proved that noise or weather never passes for a planet, or hides one.** The tests draw logs
  with one cloud or flare of any shape, two like clouds or flares, gaps between seasons, coarse rounding,
  noisy nights and wrong uncertainties.
- **None of the correcting by `--nightly` and `--airmass` is proved.** The tests compare it with a plain
  version, and search drawn seasons whose nights differ. They check that transits keep their depth, and
  that shifting a night's zero point changes nothing.
- **It isn't proved that the boxes that are skipped for speed couldn't have won.** The tests compare the
  candidates with those of a search of every box, on logs of up to 20,000 readings. Three steps of the bounds
  under [Speed](#speed) are proved. The screen's sums never come out too low, unless they're too large to hold,
  and then they set no limit. The sieve's quick test passes every box that an exact test of the same numbers
  would. A period's best box is kept for as long as it reaches the score to beat.
- **The cost of rounding is measured.** For up to 20,000 readings, scores agree with direct sums over the
  unrounded readings to about one part in 100,000 if the uncertainties are within a factor of 10. Within a
  factor of 100, it's one part in 2,000.
- **The quick code is compared with plain versions,** for reading a line, capping the weights, removing the
  drift and finding wild readings, clouds and flares. Both use the same medians for the drift, which are
  tested by themselves.

`stet prove --thorough` checks the proofs, and `stet test --thorough --scripts` runs the tests.

## Finer points
NOTES.md has the exact thresholds that aren't given here.

### Headings and errors
Lines end in LF or CR LF. A heading's first column begins with a letter from A to Z, in either case, perhaps
after a double quote. A log may have any number of headings, anywhere and with any number of columns, so each
night's file can be joined as it is. They count as lines when an error gives a number. Their names don't
reorder the columns, and don't stand in for `--magnitudes` or `--airmass`.

A reading whose time is damaged can begin with a letter too, as `NaN 0.998` and `l03.60 1.002` do. So a
line is refused if it has a number, or a word such as `NaN`, and no name after its first column.

The exit code is 1 for a log that can't be used, and 2 for a wrong option or a file that can't be read.
It's 102 if memory runs out.

### Periods and warnings
By default the search tries 10,000 periods, in equal ratios from half a day to half of the log's length,
and dips of 1 to 8 hours. Slow drift is divided out by a running median over 3 days.

These notices follow the report's first line in this order, whether or not there's a candidate.

1. The report tells you if the log is long enough to need more `--periods`. More than 10,000,000 are refused,
   so if it would need more than that, you're asked to check its first and last times for a mistyped one.
2. Without `--magnitudes`, it warns you if more than half of the readings have a brightness from 2 to 20
   inclusive. They're still read as fluxes.
3. It counts duplicates, since lines that were pasted twice inflate scores. Readings are duplicates if their
   time, brightness and any uncertainty are equal as numbers, whatever their airmass. One that's there three
   times counts as two. They're counted before anything is left out, and are all still searched.
4. It says how many nights were corrected, and then what was left out.

### Weights
Every sum and score gives a reading the weight (flux / uncertainty)². For magnitudes that's
(1.0857 / uncertainty)², and with no uncertainties every weight is 1.

No reading weighs more than 1.5 times the median weight of its night, since an uncertainty that's measured
from a few frames is often far too small. A heavier one is treated as if the log had given the uncertainty
that makes it weigh just that, except in counting duplicates, and the report doesn't mention it. A gap of over
4 hours ends a night. The median is of all its readings, before any is left out or corrected, and with an
even number it's halfway between the middle two.

### Clouds and flares
One cloud or flare is left out, with its fading edges, and so are two like flares. The report names a cloud
by the first and last readings that were left out, and counts flares and spikes as wild readings.

Two like dips are taken for transits, and a dip with no like one is taken for a cloud. Dips are alike if
the shallower is at least 60% as deep, as measured through the noise, and itself scores about 5. A planet
that's seen in three transits or more has a schedule, and then even a like dip is left out if it's off that
schedule.

If the top candidate rests on just two dips, the log is also searched without them. If another planet is then
plainly seen in three transits or more, that one is reported, and each of the two that's off its schedule is
left out and named.

A flare at dusk or dawn looks like the hours beside a long transit. So if either of two like flares is
there, both have to be 60% as high against the other nights as against their own, and those have to be two
thirds of the log. With `--nightly` or `--airmass`, other nights can't show that, so both flares stay in.

### Correcting nights
`--nightly` and `--airmass` take these steps. Here too, a gap of over 4 hours ends a night.

1. A night with fewer than 10 readings is left out, and a log that has only those is refused. Wild readings,
   clouds and flares are found in a rough correction, and left out too.
2. Each night is fitted in magnitudes by weighted least squares, with a constant or a line against airmass,
   and the fit is subtracted. If its airmasses are all equal, the fit is a constant.
3. A night's variance is the mean of weight × (distance from the fit)². Its weights are divided by that, or
   by a quarter of the median night's if that's more. If the median is 0, they stay. Slow drift is then
   removed as usual, and the log is searched.
4. If the top candidate scores 7 or more, the nights are measured again around its transits, which then have
   their whole depth, and the report is of a second search.
5. Deep transits make their nights look noisy, which can mislead the first search. So the second is also made
   around the rough correction's planet, if that's plainly seen three times and the top candidate's box misses
   over a tenth of it. The higher score is reported.
6. If nothing would otherwise score 7, the second search is made around the rough correction's planet, even
   one that's seen just twice. It's reported if it scores 7.

### Speed
These times are for four cores with AVX-512. `slow/load.sh` times the two years, and a survey of 40 stars.

| Search | Time | Memory |
|---|---|---|
| the example above | 0.02 s | 6 MB |
| two years, with 100,000 readings and a cloud, at 60,000 periods | 0.3 s | 17 MB |
| a million readings | 0.45 s | 110 MB |
| the same with `--airmass` | 1.1 s | 150 MB |

The report is the same as if every box were scored at every period, but few are. A box that scores less than
the last candidate can't matter, and two upper bounds rule out most of those. The **screen** adds up the most
that each transit of a long period can add to a score. For short periods, the **sieve** folds a small, rounded
sketch of the log. Only the phases that are left are folded from the readings, and scored 16 at a time.

## Limits
The limits are grouped by what you would see. "The nightly options" are `--nightly` and `--airmass`.

### A candidate scores 7 or more, but there's no planet
- A score assumes that each reading's error is independent of the others, so readings that are in the log
  twice can score well over 7. So can a zero point that shifts from night to night, noisy nights in a log with
  no uncertainties, and dimming toward the horizon. The nightly options are for those three.
- Without `--nightly`, one lasting change of zero point can score 7 to 10.
- If the star varies quickly, or by far more than the noise, what's left of the drift can pass for long,
  shallow dips, with no warning. Try a shorter `--drift-window`. The same goes for a log that's rounded in
  steps of over three times its noise, since that turns a slow drift into sudden jumps.
- Two like clouds can pass for a planet, with or without the nightly options. So can two pairs of bad frames.
- A cloud that scores less than 6 stays in. Rarely, one that's barely above the noise pairs up with noise to
  score 7 to 9.
- Three or more like flares stay in, apart from readings that are wild by themselves, and so may two that have
  an unlike third. Rarely, so do two mild ones, or two long ones on nights in a row. Two stay in if either
  reaches dusk or dawn, in a log of just a few nights or with the nightly options. Flares that stay in can pass
  for a planet. If your nights agree, search without those options too.
- If each uncertainty is measured from just three frames, noise reaches 7 in about one log in fifty.
- With the nightly options, several clouds, or a star that changes within a night, can still pass for a planet.
- Airmasses with just one decimal can make a planet at 1 day. Give two or more.

### A planet is missed, or the wrong period comes first
- With only two or three transits, many periods fit. If the log only catches every nth transit, a ratio such
  as 4/3 of the true period can come first.
- A cloud can pair up with a like transit of a planet that's seen only once or twice, or three times faintly.
  Rarely, clouds that are at most a few times as deep as a planet join up with its transits, and come ahead of
  one that's seen three to six times. That's most likely if the log is short and the transits are long.
- Two like clouds that outscore a planet still hide it if it looks like nights that differ. That's one whose
  transits are hardly seen to begin or end, or a faint one that keeps coming at the same hour.
- Several clouds may stay in. Of five, two are usually alike, and they can then come ahead of a planet that's
  seen nine times. So can a few bad readings in a log that's too sparse to show them as spikes.
- If a precise telescope shares a night with a poorer one that has most of its readings, the precise ones count
  for little more than those do, so a faint planet may be missed. Try the precise readings by themselves too.
- With the nightly options, faint planets score less and may be missed. A transit that lasts most of a night
  may be corrected away, or give the wrong period. A planet that's seen just twice may be given a wrong
  period, or be missed if one of its transits is on a noisy night.
- With `--airmass`, a planet whose transits come at dusk or dawn may be missed, or rarely given another period.

### Good readings are named as a dip, or counted as wild
- A planet's only transit is named as a dip that doesn't repeat. So is one whose partner is too faint, is under
  a cloud, is seen for just a few minutes, or fits none of the periods that are tried. Rarely, so is one of many
  long transits that come on night after night.
- If a log has only the transits and an hour on either side, a transit is occasionally named as a cloud.
  `--nightly` usually avoids that.
- Two like dips that are named in favor of a planet could be a second planet's transits, so look at those times. Rarely,
  nights that differ or steep drift pass for a planet, and a real one's two transits are named instead.
- Flares that stay in can get clear hours named as dips. Rarely, in a log of just a few nights, the hours
  beside two long transits are taken for flares, and the planet is lost.
- What's left of a quickly varying star's drift, or of a coarsely rounded log's, can be left out as a cloud or
  a flare.
- A log with no noise, such as `sample --noise 0 --seed 2`, can lose good readings as wild.
- With the nightly options, the rest of a night that's mostly transit may be counted as wild, and rarely two
  such transits are named as dips. Rarely, the noise in a night of under about 20 readings passes for a cloud.
- With `--airmass`, if a planet's transits come at dusk or dawn, the clearest may be named as a dip.

### A cloud or a flare isn't reported, or is reported as the other
- Two like clouds that score less than the planet may stay in. So may a cloud that touches a transit and is
  less than twice as deep.
- One that evenly covers several nights, or a night with no other near it, may be divided out as drift.
- With the nightly options, a night's level says nothing, so a dip at one end of a night is just like a flare
  at the other. It's taken for a dip if that's up to two thirds of the night. A cloud or a flare that fills
  most of its night may be reported as the other, or be corrected away without a word.
- With those options, a gradual cloud in a night of under about 20 readings may pass for noise, and just make
  that night count for less.

### A line is misread, or a warning is wrong
- A heading with numbers in place of names, such as `JD,1,2`, is refused. Put a `#` before it.
- A line that does pass for a heading is passed over whole, even if it's a damaged reading such as `l03.60`
  alone, or a reading has run into it.
- An airmass that's given without `--airmass` may be read as an uncertainty.
- Magnitudes outside 2 to 20 get no warning, and fluxes inside that range get a needless one.
- Rounded readings that are equal by chance get a needless warning of duplicates.

### The search is slow
- A cloud, a flare or a planet with only a few transits can take twice as long or more, since the search is
  repeated. Two like clouds that hid a planet, or uncertainties that vary widely, can take four times as long.
- Once `--max-duration` is over 64 times `--min-duration`, a search can take some 70 times as long.
- The bounds help little with a large `--top`, a very small log, a very narrow range of periods, or periods of
  less than four times `--min-duration`. Nor do they if every period is nearly as long as the log or longer.
  Each dip then has a search to itself, and the example above takes 20 s.
