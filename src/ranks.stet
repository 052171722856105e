// Finds a median or another quantile without copying or sorting the numbers, which is most of the
// work of removing the drift.
import masks
import math
import sorted
import cpu/simd512

// This many numbers are few enough to rank each against all the others.
const few = 16

// Noise takes four or five guesses. After this many, whatever is left is selected the usual way.
const max_guesses = 10

// A guess aims this many ranks past the one that's wanted, so as to end up on its other side.
const overshoot = 4

// Gives what `sorted.quantiles` does. None of `xs` is NaN or infinite.
pub fn quantile(xs: [F64], fraction: F64) -> F64 {
  require not xs.is_empty(), 0.0 <= fraction <= 1.0

  position = fraction * F64(xs.size - 1)
  rank = position.to_int() else panic("it's at most the size")
  (low, high) = pair_at(xs, rank, min(rank + 1, xs.size - 1))
  share = position - F64(rank)
  if share < 0.5 { low + (high - low) * share } else { high - (high - low) * (1.0 - share) }
}

pub fn median(xs: [F64]) -> F64 {
  require not xs.is_empty()

  quantile(xs, 0.5)
}

// The numbers that are at least `low` and less than `high` have the ranks `from..to`.
data Bracket { low: F64, high: F64, from: Int, to: Int }

// Returns the numbers that a sort would put at `first` and `second`, which is the same or the next.
simd fn pair_at(xs: [F64], first: Size, second: Size) -> (F64, F64) {
  simd512.enable()
  bracket = narrow(xs, first, second)
  if bracket.to - bracket.from > few {
    var inside = List<F64>()
    each_inside(xs, bracket, x => inside.push(x))
    sorted.select_nth(edit inside, second - bracket.from, (a, b) => a < b)
    high = inside[second - bracket.from]
    return (
      inside[..second - bracket.from + Int(first == second)].max() else panic("it has the first"),
      high,
    )
  }

  var row = [F64.infinity(); few], count = 0
  each_inside(xs, bracket, x => {
    row[count] = x
    count += 1
  })

  var low = -F64.infinity(), high = low
  for x in row[..count] {
    rank = bracket.from + masks.bitmask_x16(k => row[k] < x).count_ones()
    low = if (rank <= first) & (x > low) { x } else { low }
    high = if (rank <= second) & (x > high) { x } else { high }
  }

  (low, high)
}

// Closes in on two ranks by counting the numbers below one guess after another.
inline fn narrow(xs: [F64], first: Size, second: Size) -> Bracket {
  var bracket = Bracket { low: -F64.infinity(), high: F64.infinity(), from: 0, to: xs.size }
  if xs.size <= few { return bracket }
  mean = math.sum(xs) / F64(xs.size)

  // This is about how far apart normal noise is near its median.
  var guess = mean, spacing = 3.1 * math.sum_of(xs, x => (x - mean).abs()) / F64(xs.size).powi(2)
  for _ in 0..max_guesses {
    if bracket.to - bracket.from <= few or not bracket.low < guess < bracket.high { break }
    var below = 0
    for x in xs { below +%= Int(x < guess) }
    if below <= first { (bracket.low, bracket.from) = (guess, below) }
    if below > second { (bracket.high, bracket.to) = (guess, below) }
    if bracket.high - bracket.low < F64.infinity() and bracket.to - bracket.from > 4 * few {
      spacing = (bracket.high - bracket.low) / F64(bracket.to - bracket.from)
    }

    aim = if first - bracket.from > bracket.to - second {
      first - overshoot
    } else {
      second + overshoot
    }

    guess += F64(aim - below) * spacing
    if not bracket.low < guess < bracket.high { guess = (bracket.low + bracket.high) / 2.0 }
  }

  bracket
}

inline fn each_inside(xs: [F64], bracket: Bracket, visit: fn(F64)) {
  var at: Size = 0
  while at + 64 <= xs.size {
    var inside = masks.bitmask_x64(k => (xs[at + k] >= bracket.low) & (xs[at + k] < bracket.high))
    while inside != 0 {
      visit(xs[at + masks.first_set_bit(inside)])
      inside = masks.clear_first_set_bit(inside)
    }

    at += 64
  }

  for x in xs[at..] {
    if (x >= bracket.low) & (x < bracket.high) { visit(x) }
  }
}
