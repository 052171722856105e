# Reviews

## 2027-01-07, at eaa8eac
Three bugs were found. Each is a wrong answer with no warning. Below, `transits` is the built program.

### 1. Two like clouds nearly always hide a planet, however often it's seen
Dim the sample by 10% for about half an hour on each of two nights:

    transits sample | awk '(NR > 3000 && NR <= 3020) || (NR > 12000 && NR <= 12020) { $2 *= 0.9 } 1' |
      transits search

- **Right:** 3.70041 days comes first, and the clouds are named. The planet is seen nine times, and scores
  44.8. README.md says that with three transits or more "even a like dip is left out if it's off that
  schedule", and that a pair only "rarely" comes ahead of a planet that's seen four to six times. The owner
  accepted several clouds as a limit, but as README.md gives it, where it takes five to beat nine transits.
- **It did:** 26.46080 days comes first, with a score of 79.0. All five candidates are the clouds, 3.7
  isn't listed, and nothing is left out. With only the first cloud, or with `--nightly`, the answer is right.
- **How often:** in seeds 1 to 20, with 6 to 10 transits and the clouds at random times, the planet wasn't
  listed in 19. It wasn't first in 17 with two 3% clouds of 40 readings, nor in 19 with two pairs of bad
  frames at 30% of the flux.

### 2. With `--nightly` or `--airmass`, one uncertainty that's too small hides a planet or makes one
Give the sample its true uncertainty of 0.005, but mistype one of the 20,000:

    transits sample | awk '!/^#/ { print $0, (++n == 6250 ? "0.00005" : 0.005) }' | transits search --nightly

- **Right:** 3.70041 days comes first (rules 3 and 14). That's what it gives without `--nightly`, where the
  reading is named and left out. README.md's limits for these options don't include this.
- **It did:** 54.77141 days comes first, with a score of 66.5, and nothing is left out. `--airmass` does
  much the same. With `0.00001` it says "No repeating dip was found." With `0.0005` and `sample --depth 0`,
  it finds a planet at 8.26350 days that scores 9.9.
- **How often:** of 40 lines that were tried in turn, those three went wrong at 4, 8 and 3. Without
  `--nightly`, none did.

### 3. Plain noise scores as a planet if each uncertainty is the scatter of a few frames
Average every five frames, and give their standard error, as observers often do:

    transits sample --depth 0 | awk -v k=5 '!/^#/ {
      if ($1 - last > 0.1) n = t = f = q = 0
      last = $1; n++; t += $1; f += $2; q += $2 * $2
      if (n == k) { printf "%.6f %.6f %.6f\n", t/k, f/k, sqrt((q - f*f/k) / (k-1) / k); n = t = f = q = 0 }
    }' | transits search

- **Right:** nothing scores 7. There's no planet, the errors are independent, and no night differs.
  README.md says "Noise alone reaches 5 or 6", and its list of what can score more doesn't have this.
  Without the third column, the same log's best is 5.4.
- **It did:** five candidates score over 9, led by 1.56253 days in 16 transits.
- **How often:** seeds 1 to 20 all scored over 7: up to 19.6 with five frames, and from 15 to 55 with three.
  With ten, none did. With three and the usual planet, a wrong period came first in 5 of 20, such as
  0.64915 days for `--seed 4`. `--nightly` doesn't cure it.
- The weights are those that the owner settled on, so the owner may prefer a warning or a stated limit.

### Known gaps that could hurt, for the owner to decide
The airmass here is `1.05 + 25 * ((time - 0.5) % 1 - 0.17) ^ 2`, to three decimals.
- **`--airmass` can lose a very deep planet that's seen twice.** `sample --seed 58 --period 16.615 --depth 10`
  scores 120.8 without it, and gives "No repeating dip was found" with it, with nothing left out. This is
  NOTES.md's second question.
- **In a sparse log, even a very deep planet is called noise.** `sample --seed 163 --period 7.608
  --readings 2000 --duration 2.2 --depth 20` scores 42.6, but 6.3 with `--nightly`. `sample --seed 137
  --period 6.447 --readings 2000 --duration 2 --depth 10`, which is seen four times, goes from 40.9 to 6.7
  with `--airmass`. Both reports end "Noise alone often gives scores like these."
- **Two pairs of bad frames pass for a planet.** In `sample --depth 0`, set the flux to 0.8 on lines 3000,
  3001, 12000 and 12001. That scores 19.5, as a dip of 1.4% that lasts an hour.
- **Some damaged readings are taken for headings,** and skipped in silence in spite of rule 6:
  `l03.60` alone, `l03.60 1.0O2`, `INDEF INDEF`, and `JD,flux2461000.5,0.99`. Each loses just one reading.
  And `JD,1,2` is refused, though the ticket makes it a heading. This is NOTES.md's first question.

### Also tried, with no bug found
- About 50 odd headings and lines, a log that's cut short, joined to itself or reached through a link, and
  a report piped back in.
- About 3,000 odd logs with extreme options. None crashed. The slowest took 30 s, with `--min-duration 0.001`.
- About 1,000 samples with a strong planet. The misses were periods that fit the same dips. Rarely, a piece
  of a transit was named as a cloud.
- Seasons with spikes, two telescopes, two planets, an eclipsing binary, a mistyped time, or a night in
  other units. In 250 drawn logs, headings changed nothing. Shifting each night's magnitudes, or shuffling
  the lines, left the top period as it was, apart from one log whose readings shared times.
- A million readings (about 2 s at most), and ten million periods (46 s).
