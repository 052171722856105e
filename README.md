# transits

Searches a star's brightness log for the small, repeating dips of a transiting planet. It folds the
readings at thousands of trial periods, and scores box-shaped dips of many lengths at every phase.

    stet build -o tmp/transits
    tmp/transits sample > star.log    # made-up data, with a 1% dip of 2.5 hours every 3.7 days
    tmp/transits search star.log

```
20,000 readings over 118.3 days, 10,000 periods from 0.5 to 59.1469 days

rank  period (d)  depth (%)  duration (h)   mid-transit  transits  score
   1     3.70041      0.939          2.60  2461069.6994         9   44.8
   2     1.85023      0.584          2.60  2461069.7003        15   35.1  same dips as 1
   3     7.40072      0.912          2.60  2461058.5973         5   34.8  same dips as 1
   4    11.09906      0.935          2.60  2461095.5963         4   29.8  same dips as 1
   5    25.89844      0.891          2.58  2461069.7042         3   29.2  same dips as 1
```

- **score** is the depth divided by its standard error. Noise alone reaches 5 or 6, so look for 7 or
  more.
- **mid-transit** is the middle of one observed transit, on the log's own clock. Add whole periods to
  predict others.
- **transits** counts those that have readings in them. With only two or three, many periods fit.
- **same dips as** marks another period that fits a better candidate's dips, and not a second planet.

`search --help` and `sample --help` list the options. The exit code is 1 for a log that can't be
used, and 2 for a wrong option or a file that can't be read.

## The log
Each line has a time in days, a brightness and perhaps its uncertainty, separated by spaces or by
commas. Lines can be in any order, and `#` begins a comment, so put one before a heading.

    # JD           flux    uncertainty
    2461000.52264  0.9982  0.004
    2461000.52381  1.0031  0.005

The brightness is a flux in any unit. **For magnitudes, pass `--magnitudes`**, or dips will be read
as bumps. With no file, the log comes from standard input.

## The search
By default it tries 10,000 periods, in equal ratios from half a day to half of the log's length, and
dips of 1 to 8 hours. It tells you if the log is long enough to need more `--periods`.

Slow drift is divided out by a running median over 3 days. If the star varies quickly, or by far more
than the noise, what's left can pass for long, shallow dips, or be left out as a cloud or a flare: try
a shorter `--drift-window`.

## Speed
On four cores with AVX-512:

| Search | Time | Memory |
|---|---|---|
| the example above | 0.02 s | 6 MB |
| two years, with 100,000 readings, at 60,000 periods | 0.12 s | 17 MB |
| a million readings | 0.45 s | 100 MB |

A planet with only two or three transits can take twice as long or more, since the search is repeated
without its main dips. `slow/load.sh` times the two years, and a survey of 40 stars.

The report is the same as if every box were scored at every period, but few are. It lists only a few
candidates, so a box that scores less than the last of them can't matter, and upper bounds rule out
most of the rest:
1. The **screen** adds up, for each transit of a long period, the most that its stretch of the log can
   add to a score.
2. For short periods, the **sieve** folds a sketch of the log's running totals, rounded outward.
3. Only the phases that are left are folded from the readings. That adds whole numbers, so the totals
   are exact, and boxes are scored 16 phases at a time.

The bounds help little with a large `--top`, a very small log, a very narrow range of periods, or
periods of less than four times `--min-duration`.

## Clouds and flares
One cloud or flare is left out, with its fading edges. The report names a cloud by the first and last
readings that were left out, and counts flares and spikes as wild readings.

**Two like dips are taken for transits, and a dip with no like one is taken for a cloud.** Dips are
alike if the shallower is at least 60% as deep, as measured through the noise, and itself scores about
5. A planet that's seen in three transits or more has a schedule, and then even a like dip is left out
if it's off that schedule. So these are the limits:
- Two like clouds can pass for a planet, and so can a cloud and a like transit of a planet that's seen
  only once or twice, or three times faintly.
- A planet's only transit is named as a dip that doesn't repeat. So is one whose partner is too faint,
  is under a cloud, is seen for just a few minutes, or fits none of the periods that are tried.
- A cloud that scores less than 6 stays in, and so may one that touches a transit and is less than
  twice as deep. Rarely, a cloud that's barely above the noise pairs up with noise to score 7 to 9.
- A cloud or flare that evenly covers several nights, or a night with no other near it, may be divided
  out as drift, and isn't named then.

## What's proved, and what's tested
Proved:
- Reading a log can't crash. Each batch of whole lines gives one reading for each line that has
  anything outside a comment, or else is refused, and sorting keeps the number of readings. Cutting
  the input into those batches, reporting a refusal and reading the numbers are only tested.
- The candidates that are picked are in order of score, no more than were asked for, within the range
  of periods, and have a count of two transits or more. That the right ones are picked, counted and
  printed is only tested.
- A weight and a dimming that share one word add up separately, while both sums fit in 32 bits. That
  they do fit is only tested.

Tested:
- The candidates are those of a search of every box at every period, on generated logs and options.
  No box scores above the screen's or the sieve's bound for it.
- The quick ways of reading a log, folding it, removing its drift and finding its wild readings, clouds
  and flares give just what plain versions do.
- The vector code picks exactly the box that adding up bins one by one does, and scores agree with
  direct sums over the readings to about one part in 100,000, for up to 20,000 readings.
- A dip scores the same at every phase, including where it wraps around the fold.
- Planted transits are found, with their depth, duration and timing, in spite of drift, clouds and
  flares.
- One cloud or flare, drawn with any shape, strength and length, is reported, and neither passes for a
  planet nor hides one. Faint transits, cut-short ones and a second planet's are kept.

Outside the log reader, indexes and arithmetic that the compiler can't prove safe are checked as the
program runs, apart from the totals and phases that wrap by design, and the bounds, which wrap or
saturate by design.
