# transits

Searches a star's brightness log for the small, repeating dips of a transiting planet. It folds the
readings at thousands of trial periods, and scores box-shaped dips of many lengths at every phase.

    stet build -o tmp/transits
    tmp/transits sample > star.log    # made-up data, with a 1% dip of 2.5 hours every 3.7 days
    tmp/transits search star.log

```
20,000 readings over 118.3 days, 10,000 periods from 0.5 to 59.1469 days

rank  period (d)  depth (%)  duration (h)   mid-transit  transits  score
   1     3.70041      0.939          2.60  2461069.6994         9   44.8
   2     1.85023      0.584          2.60  2461069.7003        15   35.1  same dips as 1
   3     7.40072      0.912          2.60  2461058.5973         5   34.8  same dips as 1
   4    11.09906      0.935          2.60  2461095.5963         4   29.8  same dips as 1
   5    25.89844      0.891          2.58  2461069.7042         3   29.2  same dips as 1
```

- **score** is the depth divided by its standard error. Noise alone reaches 5 or 6, so look for 7 or
  more.
- **mid-transit** is the middle of one observed transit, on the log's own clock. Add whole periods to
  predict others.
- **transits** counts those that have readings in them. Two are enough for a candidate, but with only
  two or three, many periods fit. If the log only catches every nth transit, a ratio such as 4/3 of the
  true period can come first.
- **same dips as** marks another period that fits a better candidate's dips, and not a second planet.

`search --help` and `sample --help` list the options. The exit code is 1 for a log that can't be
used, and 2 for a wrong option or a file that can't be read. It's 102 if memory runs out.

## The log
Each line has a time in days, a brightness and perhaps its uncertainty, separated by spaces or by
commas. Lines can be in any order, and `#` begins a comment. They end in LF or CR LF.

    JD             flux    uncertainty
    2461000.52264  0.9982  0.004
    2461000.52381  1.0031  0.005

Headings are passed over like comments, so each night's file can be joined as it is. A heading's first
column begins with a letter from A to Z, in either case, perhaps after a double quote. A log may have any
number of them, anywhere, with any number of columns. They count as lines when an error gives a number.

**The names mean nothing to the search.** They don't reorder the columns, and don't stand in for
`--magnitudes` or `--airmass`.

A reading whose time is damaged can begin with a letter too, as `NaN 0.998` and `l03.60 1.002` do. So a
line is refused if it has a number, or a word such as `NaN`, and no name after its first column. Put a `#`
before a heading like that, such as `JD,1,2`. A line that does have a name there is passed over whole,
even if a reading has run into it.

The brightness is a flux in any unit. **For magnitudes, pass `--magnitudes`**, or dips will be read
as bumps. With no file, the log comes from standard input.

Without `--magnitudes`, the report warns you if more than half of the readings have a brightness from 2
to 20 inclusive. They're still read as fluxes. No range is certain: magnitudes outside 2 to 20 get no
warning, and fluxes inside that range get a needless one.

The report also counts duplicates, since lines that were pasted twice inflate scores. Readings are
duplicates if their time, brightness and any uncertainty are equal as numbers, however they're written
and wherever they are in the log. One that's there three times counts as two. They're counted before
anything is left out, and are all still searched, because rounded readings can be equal by chance. Those
get a needless warning.

Warnings follow the report's first line, whether or not there's a candidate, in this order: periods,
magnitudes, duplicates, the nights that were corrected, and what was left out.

Every sum and score gives a reading the weight **(flux / uncertainty)²**, from its own line of the
log. For magnitudes that's (1.0857 / uncertainty)², and with no uncertainties every weight is 1.

**No reading weighs more than 1.5 times the median weight of its night,** since an uncertainty that's
measured from a few frames is often far too small. A heavier one is treated throughout as if the log had
given the uncertainty that makes it weigh just that. The report doesn't mention it, and duplicates are
still judged as written. A gap of over 4 hours ends a night. The median is of all its readings, before
any is left out or corrected, and with an even number it's halfway between the middle two. `--nightly`
and `--airmass` then divide each weight by its night's variance.

**The price is paid by a precise telescope that shares a night with a poorer one.** If the poorer one has
most of that night's readings, the precise ones count for little more than those do, so a faint planet
scores less and may be missed. Try the precise readings by themselves too.

With just three frames to an uncertainty, noise still reaches 7 in about one log in fifty.

## The search
By default it tries 10,000 periods, in equal ratios from half a day to half of the log's length, and
dips of 1 to 8 hours. It tells you if the log is long enough to need more `--periods`. More than
10,000,000 are refused. If the log would need more than that, the report asks you to check its earliest
and latest times, since one may be mistyped.

Slow drift is divided out by a running median over 3 days. If the star varies quickly, or by far more
than the noise, what's left can pass for long, shallow dips, or be left out as a cloud or a flare. The
report doesn't warn of that, so try a shorter `--drift-window`. The same goes for a log that's rounded
in steps of over three times its noise, since that turns a slow drift into sudden jumps.

**A score assumes that each reading's error is independent of the others.** These can score well over 7
with no planet: readings that are in the log twice, a zero point that shifts from night to night, noisy
nights in a log with no uncertainties, and dimming toward the horizon. The next section is for the last
three.

## Nights that differ
**Use `--nightly`** if the zero point shifts from night to night, or if some nights are noisier than the
log says. **Use `--airmass`** if the star also dims toward the horizon. It implies `--nightly`, and each
line then ends in an airmass from 0.9 to 40, which plays no part in what counts as a duplicate:

    JD             flux    uncertainty  airmass
    2461000.52264  0.9982  0.004        1.385

If your nights already agree, use neither, since a fit takes up some of any planet's signal.

- A gap of over 4 hours ends a night. One with fewer than 10 readings is left out, and a log that has
  only those is refused.
- Each night is fitted in magnitudes by weighted least squares, with a constant or a line against
  airmass, and the fit is subtracted. If its airmasses are all equal, it's a constant.
- A night's variance is the mean of weight × (distance from the fit)². Its weights are divided by that,
  or by a quarter of the median night's if that's more. If the median is 0, they stay. Slow drift is
  then removed as usual.
- If the top candidate scores 7 or more, the nights are measured again around its transits, which then
  have their whole depth, and the report is of a second search.
- Deep transits make their nights look noisy, which can put a wrong period first. So if a rougher
  correction shows another planet, plainly and in three transits or more, the second search is made around
  that one too, and the higher score is reported. It's another planet if the top candidate's box misses over
  a tenth of its readings.
- They can also leave nothing that scores 7. Then the second search is made around the rougher correction's
  planet, even one that's seen just twice, and is reported if it scores 7.
- Wild readings, clouds and flares are left out first, and play no part in those fits.

These are the limits:
- A transit that lasts most of a night may be corrected away. The rest of that night may then be counted
  as wild, or the period may be wrong. Rarely, two such transits are then named as dips.
- Faint planets score less and may be missed. With `--airmass`, so may those whose transits come at dusk or
  dawn. Then the clearest transit may be named as a dip that doesn't repeat, or rarely another period
  comes first.
- A planet that's seen just twice looks like a pair of clouds, so two like clouds may be listed where
  there's no planet. Such a planet may be given a wrong period, or be missed if one of its transits is on
  a noisy night.
- Several clouds, or a star that changes within a night, can still pass for a planet.
- An airmass given without `--airmass` may be read as an uncertainty.
- A night's level says nothing here, so a dip at one end of a night is just like a flare at the other.
  It's taken for a dip if that's up to two thirds of the night. A cloud or a flare that fills most of its
  night may be reported as the other, or be corrected away without a word.
- So two like flares are only left out if neither reaches dusk or dawn. Otherwise they may stay in, and the
  rest of their nights may pass for a planet or be named as dips. If your nights agree, search without
  these options too.
- In a night of under about 20 readings, a gradual cloud may pass for noise, and just make that night
  count for less. Rarely, such a night's noise passes for a cloud.

## Speed
On four cores with AVX-512:

| Search | Time | Memory |
|---|---|---|
| the example above | 0.02 s | 6 MB |
| two years, with 100,000 readings and a cloud, at 60,000 periods | 0.3 s | 17 MB |
| a million readings | 0.45 s | 110 MB |
| the same with `--airmass` | 1.1 s | 150 MB |

A cloud, a flare or a planet with only a few transits can take twice as long or more. The search is
then repeated without the main dips, and with a wider drift window in case a long transit was taken for
drift. Two like clouds that hid a planet, or uncertainties that vary widely, can take four times as long.
`slow/load.sh` times the two years, and a survey of 40 stars.

The report is the same as if every box were scored at every period, but few are. It lists only a few
candidates, so a box that scores less than the last of them can't matter, and upper bounds rule out
most of the rest:
1. The **screen** adds up, for each transit of a long period, the most that its stretch of the log can
   add to a score.
2. For short periods, the **sieve** folds a sketch of the log's running totals, rounded outward.
3. Only the phases that are left are folded from the readings. That adds whole numbers, so the totals
   are exact, and boxes are scored 16 phases at a time.

The bounds help little with a large `--top`, a very small log, a very narrow range of periods, or
periods of less than four times `--min-duration`. Nor do they if every period is nearly as long as the
log or longer: each dip then has a search to itself, and the example above takes 20 s.

## Clouds and flares
One cloud or flare is left out, with its fading edges. The report names a cloud by the first and last
readings that were left out, and counts flares and spikes as wild readings. Two like flares are each left
out, as one would be.

**Two like dips are taken for transits, and a dip with no like one is taken for a cloud.** Dips are
alike if the shallower is at least 60% as deep, as measured through the noise, and itself scores about
5. A planet that's seen in three transits or more has a schedule, and then even a like dip is left out
if it's off that schedule.

**If the top candidate rests on just two dips, the log is also searched without them.** If another planet
is then plainly seen in three transits or more, that one is reported, and each of the two that's off its
schedule is left out and named. **They could be a second planet's transits,** so look at those times.

These are the limits:
- Two like clouds can pass for a planet, and so can a cloud and a like transit of a planet that's seen
  only once or twice, or three times faintly. Rarely, clouds that are at most a few times as deep as a
  planet join up with its transits, and come ahead of one that's seen three to six times. That's most
  likely if the log is short and the transits are long.
- Two like clouds that score less than the planet may stay in.
- Two that score more still hide a planet that looks like nights that differ. That's one whose transits
  are hardly seen to begin or end, or a faint one that keeps coming at the same hour. Even so, such nights
  or steep drift can rarely pass for a planet, and a real one's two transits are then named as dips.
- Several clouds may stay in. Of five, two are usually alike, and they can then come ahead of a planet
  that's seen nine times. So can a few bad readings in a log that's too sparse to show them as spikes.
- Three or more like flares stay in, apart from readings that are wild by themselves, and so may two that
  have an unlike third. They can then pass for a planet, or get clear hours named as dips. Rarely, so can
  two mild ones, or two long ones on nights in a row.
- A flare at dusk or dawn looks like the hours beside a long transit, so it takes other nights to tell. If
  either of two does reach dusk or dawn, both have to be 60% as high against the other nights as against
  their own, and those have to be two thirds of the log. So in a log of just a few nights, two such flares stay in, and rarely two such transits are lost.
- A planet's only transit is named as a dip that doesn't repeat. So is one whose partner is too faint,
  is under a cloud, is seen for just a few minutes, or fits none of the periods that are tried.
  Rarely, so is one of many long transits that come on night after night.
- A cloud that scores less than 6 stays in, and so may one that touches a transit and is less than
  twice as deep. Rarely, a cloud that's barely above the noise pairs up with noise to score 7 to 9.
- A cloud or flare that evenly covers several nights, or a night with no other near it, may be divided
  out as drift, and isn't named then.

## What's proved, and what's tested
Proved, for runs that don't stop at one of the checks below:
- **The whole log is read,** provided that the file doesn't change meanwhile. The search is given one
  reading for each line that isn't blank, a comment or a heading, in order of time. Or else the first
  damaged line is refused by its number, and nothing is searched. Reading a line can't crash. Judging
  whether a line is damaged, and turning it into numbers, are only tested.
- **A heading is read just as it would be with a `#` before it,** and a line that begins with a digit, a
  sign or a point is never taken for one. Beyond that, telling which lines are headings is only tested.
- **A period's best box has the score that adding up its readings directly gives,** even if it wraps
  around the fold. The sums can't overflow, and no other box that's tried at that period is better. The
  weights are first capped, and the readings corrected for drift and rounded to whole numbers, which is only
  tested. So are the formulas for a phase, a score, a depth and a timing.
- **Every reading is accounted for.** The readings that were searched, those counted as wild or in short
  nights, and those within a named dip add up to the whole log. Which are left out is only tested.
- **The count of duplicates is exact.** It's the number of readings in the whole log whose time,
  brightness and uncertainty all equal an earlier one's.
- **Candidates are picked in order of score.** There are no more than were asked for, and each is within
  the range of periods and has a count of two transits or more. That they're the right ones, and that the
  count is right, are only tested.

These gaps apply throughout:
- **It isn't proved that a planet is found,** or that a cloud or noise doesn't pass for one.
- **It isn't proved that the boxes and periods that are skipped for speed couldn't have won.** Three
  steps of the bounds under "Speed" are. The screen's sums never come out too low, unless they're too
  large to hold, and then they set no limit. The sieve's quick test passes every box that an exact test of
  the same numbers would. A period's best box is kept for as long as it reaches the score to beat. Working
  out the bounds and that score, and folding every period that they leave, are only tested.
- Passing your options to these steps, and printing their answers in the report or an error, are only
  tested.

Checked as the program runs, which stops if one fails:
- The readings are still in order of time. Once they're rounded, each has some weight, and their
  differences from the mean add up to 0 and fit in 32 bits. The proofs about scores rest on these.
- Outside the log's reader, no index is out of range, and no arithmetic overflows unless it's meant to.

Tested:
- The candidates are those of a search of every box at every period, on small generated logs and
  options, on 20,000 readings at 10,000 periods, and on three years at 2,000 periods.
- The bounds lose no period's best box, even with the floor right at it, on drawn logs of up to 20,000
  readings that span up to decades. They're also tried where their 16 bits are fullest.
- The quick ways of reading a line, removing the drift and finding wild readings, clouds and flares
  give just what plain versions do. The drift's medians are shared by both, and tested by themselves.
- Scores agree with direct sums over the unrounded readings to about one part in 100,000, for up to
  20,000 readings whose uncertainties are within a factor of 10. Within a factor of 100, it's one part
  in 2,000.
- A strong transit that's seen four times or more comes first, in drawn samples of the usual size.
  Planted transits are found with their depth, duration and timing, in spite of drift, clouds and
  flares, and so are strong ones that last for most of a night.
- The warning of magnitudes comes just when its rule says, and a number of periods that the report
  suggests is accepted. Duplicates are counted in good time when a million readings share one time.
- Gaps between seasons, coarse rounding and noisy nights that have uncertainties make no planet.
  Those nights are up to 30 times as noisy as the rest, on a star that drifts or doesn't.
- One cloud or flare, drawn with any shape, strength and length, is reported, and neither passes for a
  planet nor hides one. Faint transits, cut-short ones and a second planet's are kept.
- Weights are capped as a plain version caps them. Uncertainties from three to eight frames make no planet
  in drawn months, and one that's far too small neither makes nor hides one.
- Two like clouds of any shape, 5% to 40% deep, don't hide a planet that's seen four times or more.
  Nights that differ a little don't displace one that's seen twice.
- Two like flares of any shape, 2% to 30% high, are counted, and neither make a planet nor hide one.
  The hours around two long transits aren't taken for flares.
- With `--nightly` and `--airmass`, none of whose correcting is proved:
  - The fits and weights are those of a plain version, and transits keep their depth and weight, even in
    a night that's nearly all transit.
  - Adding a constant to a night's magnitudes, or a multiple of its airmass, changes nothing that's
    left out, nor a candidate's period, depth or score.
  - Seasons with shifting zero points, noisy nights and dimming toward the horizon make no planet, and
    hide no strong one. Nor does one cloud or flare of any shape, and coarse rounding makes none.
  - A planet of 5% to 20% is found with its depth in logs that have a reading every 15 minutes, even if
    it's seen just twice.
  - A deep planet that's seen three times is found in five seasons where the first search misleads. In one
    log, two like clouds that the first search ranks below a planet stay below it.
  - Spikes and a sudden cloud or flare are reported, and the candidates are as they are without those
    readings.
