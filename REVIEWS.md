# Reviews

## 2027-01-07, at eaa8eac
Three bugs were found. Each is a wrong answer with no warning. Below, `transits` is the built program.

### 1. Two like clouds nearly always hide a planet, however often it's seen
Dim the sample by 10% for about half an hour on each of two nights:

    transits sample | awk '(NR > 3000 && NR <= 3020) || (NR > 12000 && NR <= 12020) { $2 *= 0.9 } 1' |
      transits search

- **Right:** 3.70041 days comes first, and the clouds are named. The planet is seen nine times, and scores
  44.8. README.md says that with three transits or more "even a like dip is left out if it's off that
  schedule", and that a pair only "rarely" comes ahead of a planet that's seen four to six times. The owner
  accepted several clouds as a limit, but as README.md gives it, where it takes five to beat nine transits.
- **It did:** 26.46080 days comes first, with a score of 79.0. All five candidates are the clouds, 3.7
  isn't listed, and nothing is left out. With only the first cloud, or with `--nightly`, the answer is right.
- **How often:** in seeds 1 to 20, with 6 to 10 transits and the clouds at random times, the planet wasn't
  listed in 19. It wasn't first in 17 with two 3% clouds of 40 readings, nor in 19 with two pairs of bad
  frames at 30% of the flux.

### 2. With `--nightly` or `--airmass`, one uncertainty that's too small hides a planet or makes one
Give the sample its true uncertainty of 0.005, but mistype one of the 20,000:

    transits sample | awk '!/^#/ { print $0, (++n == 6250 ? "0.00005" : 0.005) }' | transits search --nightly

- **Right:** 3.70041 days comes first (rules 3 and 14). That's what it gives without `--nightly`, where the
  reading is named and left out. README.md's limits for these options don't include this.
- **It did:** 54.77141 days comes first, with a score of 66.5, and nothing is left out. `--airmass` does
  much the same. With `0.00001` it says "No repeating dip was found." With `0.0005` and `sample --depth 0`,
  it finds a planet at 8.26350 days that scores 9.9.
- **How often:** of 40 lines that were tried in turn, those three went wrong at 4, 8 and 3. Without
  `--nightly`, none did.

### 3. Plain noise scores as a planet if each uncertainty is the scatter of a few frames
Average every five frames, and give their standard error, as observers often do:

    transits sample --depth 0 | awk -v k=5 '!/^#/ {
      if ($1 - last > 0.1) n = t = f = q = 0
      last = $1; n++; t += $1; f += $2; q += $2 * $2
      if (n == k) { printf "%.6f %.6f %.6f\n", t/k, f/k, sqrt((q - f*f/k) / (k-1) / k); n = t = f = q = 0 }
    }' | transits search

- **Right:** nothing scores 7. There's no planet, the errors are independent, and no night differs.
  README.md says "Noise alone reaches 5 or 6", and its list of what can score more doesn't have this.
  Without the third column, the same log's best is 5.4.
- **It did:** five candidates score over 9, led by 1.56253 days in 16 transits.
- **How often:** seeds 1 to 20 all scored over 7: up to 19.6 with five frames, and from 15 to 55 with three.
  With ten, none did. With three and the usual planet, a wrong period came first in 5 of 20, such as
  0.64915 days for `--seed 4`. `--nightly` doesn't cure it.
- The weights are those that the owner settled on, so the owner may prefer a warning or a stated limit.

### Known gaps that could hurt, for the owner to decide
The airmass here is `1.05 + 25 * ((time - 0.5) % 1 - 0.17) ^ 2`, to three decimals.
- **`--airmass` can lose a very deep planet that's seen twice.** `sample --seed 58 --period 16.615 --depth 10`
  scores 120.8 without it, and gives "No repeating dip was found" with it, with nothing left out. This is
  NOTES.md's second question.
- **In a sparse log, even a very deep planet is called noise.** `sample --seed 163 --period 7.608
  --readings 2000 --duration 2.2 --depth 20` scores 42.6, but 6.3 with `--nightly`. `sample --seed 137
  --period 6.447 --readings 2000 --duration 2 --depth 10`, which is seen four times, goes from 40.9 to 6.7
  with `--airmass`. Both reports end "Noise alone often gives scores like these."
- **Two pairs of bad frames pass for a planet.** In `sample --depth 0`, set the flux to 0.8 on lines 3000,
  3001, 12000 and 12001. That scores 19.5, as a dip of 1.4% that lasts an hour.
- **Some damaged readings are taken for headings,** and skipped in silence in spite of rule 6:
  `l03.60` alone, `l03.60 1.0O2`, `INDEF INDEF`, and `JD,flux2461000.5,0.99`. Each loses just one reading.
  And `JD,1,2` is refused, though the ticket makes it a heading. This is NOTES.md's first question.

### Also tried, with no bug found
- About 50 odd headings and lines, a log that's cut short, joined to itself or reached through a link, and
  a report piped back in.
- About 3,000 odd logs with extreme options. None crashed. The slowest took 30 s, with `--min-duration 0.001`.
- About 1,000 samples with a strong planet. The misses were periods that fit the same dips. Rarely, a piece
  of a transit was named as a cloud.
- Seasons with spikes, two telescopes, two planets, an eclipsing binary, a mistyped time, or a night in
  other units. In 250 drawn logs, headings changed nothing. Shifting each night's magnitudes, or shuffling
  the lines, left the top period as it was, apart from one log whose readings shared times.
- A million readings (about 2 s at most), and ten million periods (46 s).

## 2027-01-07, again, at 0abcc31
The code is the same as above. This review looked at flares, other observing schedules and the search's
options. Three more bugs were found: two wrong answers with no warning, and a slow search.

### 1. Two like flares make a planet on a star that never dims
Add two flares of 5% to plain noise, each fading by a factor of e in two hours:

    transits sample --depth 0 |
      awk 'NR == 5000 || NR == 15000 { t = $1 } t { $2 *= 1 + 0.05 * exp(-12 * ($1 - t)) } 1' |
      transits search

- **Right:** nothing scores 7, and no dip is named, since readings were only made brighter. With either
  flare alone, the best is 6.0 or less. NOTES.md says that a flare with a like one stays in, but not that it
  then passes for a planet. README.md's limits on like pairs speak only of clouds, and its list of what
  can score over 7 has no flares.
- **It did:** five candidates score 15 or more, led by 49.83164 days at 29.6, with a depth of 0.858%. The
  clear hours before the first flare are named as "a dip that doesn't repeat". `--nightly` gives
  52.04404 days at 34.0.
- **How often:** in seeds 1 to 20, with the flares at random times, 17 scored 7 or more, and 12 with
  `--nightly`. With one flare, none did. Flares of 2% did it in 10. Pairs that fade in half an hour did
  no harm, but six of those did in 6. The sample's planet still came first, even at a depth of 0.5%.

### 2. If the star is only watched around its transits, they can be thrown away as clouds
Keep each transit and an hour on either side, as someone who's following up a candidate would:

    transits sample --seed 34 --period 7.3 |
      awk 'NR == 1 { t = $NF } !/^#/ && ($1 - t + 7.3 + 2.25 / 24) % 7.3 * 24 < 4.5' | transits search

- **Right:** a convincing candidate with four transits, and nothing left out (rules 3 and 7). The log has
  no cloud, and each of its transits has readings outside it on the same night. `--nightly` finds
  all four, at 15.5. README.md's reasons for naming a transit don't fit: these are alike, and 22 days apart.
- **It did:** the transits at 2461005.78 and 2461027.68 are each named as "a dip that doesn't repeat", and
  48 good readings are called wild. The best is 2.85658 days at 6.7, and the report ends "Noise alone often
  gives scores like these." `--seed 38` loses two of its five transits, and gives 2.65479 days at 13.4.
- **How often:** a transit was named in 15 of 480 such logs that had four or more, at periods of 5.8 and
  7.3 days, and in none of 199 at 3.7 days. The whole seasons had a dip named in 3 of those 480.

### 3. A slightly wider range of durations can make a search 50 times as slow

    transits sample > star.log
    transits search star.log --periods 68000 --min-duration 0.1 --max-duration 6    # 0.14 s
    transits search star.log --periods 68000 --min-duration 0.1                     # 7.3 s

- **Right:** about the same time for both. README.md's list of when the bounds help little doesn't have this.
- **It did:** the time jumps once `--max-duration` is over 64 times `--min-duration`: 0.19 s with
  `--min-duration 0.125`, and 6.4 s with 0.12. On two years (`sample --readings 100000 --nights 730
  --depth 0.5`), with `--min-duration 0.1` and about the 575,000 periods that the report asks for, it takes
  170 s, against 28 s with `--max-duration 6`. The answers are right.

### Known gaps that could hurt, for the owner to decide
- **One cloud can still replace a planet that's seen five times.** In `sample --seed 543 --period 10.591
  --duration 4`, dim lines 19466 to 19545 by 2%, which is twice the planet's depth. Then 8.82796 days comes
  first at 39.8, the planet isn't listed, and nothing is left out. It's as rare as README.md says: one cloud
  or flare displaced a planet of three to six transits in 2 of 1,880 searches.
- **One lasting change of zero point can pass for a planet.** With the flux 5% higher from one night on, as
  after changing a comparison star, 5 of 20 planetless samples scored 7.0 to 9.9. `--nightly` cures it.

### Also tried, with no bug found
- Rounded transits of 0.5% to 30% in continuous logs, surveys of a few readings a night, two sites, three
  seasons, short nights, weekends and evenings only, mostly with and without one cloud or flare. Planetless
  logs hardly ever scored 7. Nearly all of the misses were periods that fit the same dips, or came from
  `--nightly` on nights that are shorter than a transit, which README.md warns of.
- A patchy or opaque cloud, a whole dim or bright night, a cloud with a flare, dawn, times with two
  decimals, and a stray reading weeks after the rest, each also with `--nightly` and `--airmass`.
- About 25 settings of the periods, durations, drift window and `--top`, on the usual sample.
- In 200 samples with `--keep-drift`, the top score and depth were within 2% of direct sums over the box
  that the report prints.
