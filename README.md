# timewarp
Aligns two sampled series by dynamic time warping, within limits on stretching, and reports where
they differ in pace and where in value. It also carries markers from one series to the other, and
averages several series into a typical one.

Add it to a Stet program with `stet add PATH/TO/timewarp signals/timewarp`.

```stet
import signals/timewarp { Limits, absolute_difference, arithmetic_mean, squared_difference }

fn main() {
  usual: List<F64> = [0, 1, 2, 3, 4, 5, 6, 7, 8, 9]
  today: List<F64> = [0, 1, 1, 1, 2, 2, 2, 3, 3, 3, 4, 5, 6, 7.4, 8, 9]

  alignment = timewarp.align(usual, today, absolute_difference, Limits { max_stretch: 3 })
  Console.print("markers at {alignment.carry_to_second([2, 8])}")
  for stretch in alignment.stretches(tolerance: 0.25) {
    Console.print("{stretch.first.start}..{stretch.first.end} {stretch.verdict}")
  }

  cycles: List<List<F64>> = [[0, 8, 0, 0, 0], [0, 0, 9, 0, 0], [0, 0, 0, 10, 0]]
  Console.print("typical {timewarp.average(cycles, squared_difference, arithmetic_mean)}")
}
```
```text
markers at [5, 14]
0..1 alike
1..4 slower
4..7 alike
7..8 different
8..10 alike
typical [0, 0, 9, 0, 0]
```
demo/main.stet is a longer example, which compares two noisy cycles of a press.

## Calls
Samples can be of any type. The distance is your own function of two samples, and returns 0 or more.
An infinite distance keeps those two from being paired. Positions count from 0.

| Call | What it does |
|-|-|
| `align(first, second, distance, limits)` | Returns the cheapest `Alignment`, with its `pairs`, their `distances` and their `total`. It fails with `:no_pairing` if none fits the limits, `:bad_distance` for one that's negative or NaN, `:infinite_total` if no pairing that fits has a finite total, or `:too_long` for 2^31 samples or more. |
| `alignment.carry_to_second(markers)`, `carry_to_first(markers)` | Carries positions to the other series. A sample with several partners goes to the middle one. It fails for a position outside the series. |
| `alignment.stretches(tolerance, change)` | Divides both series into stretches where the second is `alike`, `faster`, `slower` or `different`. Each has its span in both series, its `speed()` and its `max_distance`. |
| `average(series, distance, mean, limits, effort)` | Returns a typical series of about the median length. Each of its samples is the `mean` of those that were paired with it. It refines a guess, so a better average may exist. |

| Option | Default | Meaning |
|-|-|-|
| `Limits.max_stretch` | none | No sample is paired with more than this many. Set it for noisy data, or flat parts will warp to fit their noise. |
| `Limits.max_drift` | none | How far the pairing may stray from an even stretch of one series over the other, in samples of the longer. Set it for long series. |
| `tolerance` | | Paired samples that are further apart than this are `different`, whatever the pace. |
| `PaceChange.min_ratio`, `min_shift` | 1.25, 5 | A stretch is faster or slower only if one series takes this many times as long, and this many samples more. |
| `Effort.max_starts`, `max_rounds` | 8, 20 | How many series `average` tries as its first guess, and how often it refines the best. |

## Time and memory
`align` tries every pair of samples within `max_drift`, and keeps 4 bytes for each. Two series of
10,000 samples take about a second and 400 MB with no limits. Two of a million take about 2.5
seconds and 550 MB with a drift of 50 and a stretch of 3. The time also grows with `max_stretch`: a
limit of 3 doubles it, and 100 takes 30 times as long. A limit above 8 costs nothing if the cheapest
pairing obeys it anyway. `average` aligns every series once for each start and each round.

## What's proved
- The pairing covers every sample of both series, never goes backward, and obeys the limits.
- No pairing that obeys them has a lower total. A total is the floating-point sum from the first pair
  to the last, so this is exact, rounding included.
- `align` says `:no_pairing` exactly when none fits (unless a series is too long), and its other
  failures only happen for the reasons above.
- Markers never swap order, though two may land on one sample. Each lands on a sample that it was
  paired with, and is refused only if it's outside its series.
- The stretches cover both series with no gap or overlap, and each pair that's beyond the tolerance
  is in a `different` one.

The proofs are about calls that return. They're checked for samples that are Ints, with any distance.
pairing.stet and limits.stet define their terms.

These are only tested:
- Which partner a marker lands on.
- That a `different` stretch has a real difference, the verdicts on pace, and `max_distance`.
- All of `average`, including that every sample of every series counts toward it.

The tests also compare `align` with a list of every possible pairing, for series of up to 6 samples.
The options' ranges are checked at run time, as are the indexes and sums that weren't proved safe.
