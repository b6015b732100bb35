# timewarp
Aligns two sampled series by dynamic time warping, within limits on stretching, and reports where
they differ in pace and where in value. It also carries markers from one series to the other, and
averages several series into a typical one.

Add it to a Stet program with `stet add PATH/TO/timewarp signals/timewarp`.

```stet
import signals/timewarp { Limits, absolute_difference, arithmetic_mean, squared_difference }

fn main() {
  usual: List<F64> = [0, 1, 2, 3, 4, 5, 6, 7, 8, 9]
  today: List<F64> = [0, 1, 1, 1, 2, 2, 2, 3, 3, 3, 4, 5, 6, 7.4, 8, 9]

  alignment = timewarp.align(usual, today, absolute_difference, Limits { max_stretch: 3 })
  Console.print("markers at {alignment.carry_to_second([2, 8])}")
  for stretch in alignment.stretches(tolerance: 0.25) {
    Console.print("{stretch.first.start}..{stretch.first.end} {stretch.verdict}")
  }

  cycles: List<List<F64>> = [[0, 8, 0, 0, 0], [0, 0, 9, 0, 0], [0, 0, 0, 10, 0]]
  Console.print("typical {timewarp.average(cycles, squared_difference, arithmetic_mean)}")
}
```
```text
markers at [5, 14]
0..1 alike
1..4 slower
4..7 alike
7..8 different
8..10 alike
typical [0, 0, 9, 0, 0]
```
demo/main.stet is a longer example, which compares two noisy cycles of a press.

## A price on lingering
A step *lingers* when one series stays on its sample while the other moves on. That's free unless you
set a price, so wherever a noisy recording is flat, the pairing bends to fit the noise. A pairing's
*cost* is the sum of its distances, plus the price for each step that lingers, even those that unequal
lengths make necessary. The price is in the units of your distance, so use the same distance throughout.

```stet
import random
import signals/timewarp { Limits, absolute_difference, arithmetic_mean }

// Stands in for a recording of a press, which waits, closes, holds, opens and rests.
fn record(hold: Size, edit noise: random.Rng) -> List<F64> {
  List.filled_by(hold + 400, at => {
    closed = min(at - 99, hold + 299 - at).clamp(0, 100)
    0.8 * F64(closed) + 0.2 * (noise.float() - 0.5)
  })
}

fn main() {
  var noise = random.new(1)
  good = List.filled_by(20, _ => record(200, edit noise))
  today = record(300, edit noise)
  limits = Limits { max_stretch: 3 }

  // Take a price from two good cycles, which are aligned with no price.
  price = timewarp.align(good[0], good[1], absolute_difference, limits).suggested_price()
  Console.print("price {price.to_fixed(2)}")

  // Average with it.
  typical = timewarp.average(good, absolute_difference, arithmetic_mean, limits, price: price)

  // Compare a new cycle with that average.
  alignment = timewarp.align(typical, today, absolute_difference, limits, price)
  Console.print("{alignment.lingering_steps()} steps linger, cost {alignment.cost.to_fixed(1)}")
  for stretch in alignment.stretches(tolerance: 1.0) {
    Console.print("{stretch.first.start}..{stretch.first.end} {stretch.verdict}")
  }
}
```
```text
price 1.08
100 steps linger, cost 141.6
0..245 alike
245..400 slower
400..600 alike
```

**Too high a price hides real changes of pace.** A pause that's made up for later pays for the steps
both ways. If that's more than it saves in distance, the series are paired sample by sample, so the
part is called `alike`, or `different` if the shift takes it beyond your tolerance, and markers aren't
moved with it. Small, brief features go first. In an average, such a moment may be blurred: a peak comes
out lower and wider, or as several. At a price that's some 10^16 times your distances, rounding loses
those from the cost altogether.

## Peaks in an average
- A moment is *worth reaching* if a series with the median timing, aligned with each recording at your
  price and within your limits, has that moment paired with the recording's own. It then comes out whole,
  at its median position, unless your distance rules that out.
- Where the recordings have their peaks in the same places, and aligning them within your limits pairs
  each peak with its own, the average has those peaks there, and no others.
- A peak that most recordings have isn't lost because of where the rest are in your list. The rest still
  count, so they lower it, and can move it some way from its median position.

`average` searches for these, and your effort can't always assure them:
- The first needs a `max_starts` of 3 or more, if you set a price or a limit.
- The third needs one of the starts to have the peak, which takes a `max_starts` of 2 or more. After the
  first, they're chosen by how they differ from those before, and not by their place in the list. That
  can still miss, mostly where different recordings lack different peaks, and few have them all. To try
  every recording, set `max_starts` to their number. If none has every peak, one may still be blurred.
- No effort assures them where one peak can be taken for another. That can happen to neighbors whose
  heights differ widely between recordings, and a peak may then be moved or split.

## Markers at the edge of a hold
Where the other series lingers, a marker has several partners, and only you know which one it means.
Choose `:first` for markers of where something starts, and `:last` for markers of its last sample. The
default, `:middle`, suits a peak. If you have markers of several kinds, carry each kind in its own call.

```stet
import signals/timewarp { absolute_difference }

fn main() {
  usual: List<F64> = [0, 5, 9]
  today: List<F64> = [0, 5, 5, 5, 5, 9]

  alignment = timewarp.align(usual, today, absolute_difference)
  Console.print("the hold starts at {alignment.carry_to_second([1], :first)}")
  Console.print("and ends at {alignment.carry_to_second([1], :last)}")
}
```
```text
the hold starts at [1]
and ends at [4]
```

## Bridging brief gaps
One event often comes back in pieces, with a few alike samples between them. A *gap* is an `alike`
stretch whose two neighbors have the same verdict. If it has no more than `max_gap` samples in each
series, it and its neighbors become one stretch, with their verdict. So do several such gaps in a row.

```stet
import signals/timewarp { absolute_difference }

fn main() {
  usual: List<F64> = [0, 10, 20, 30, 40, 50, 60, 70, 80, 90]
  today: List<F64> = [0, 10, 23, 30, 40, 54, 60, 70, 80, 90]

  alignment = timewarp.align(usual, today, absolute_difference)
  Console.print("{alignment.stretches(tolerance: 1.0).size} stretches with no gap bridged")
  for stretch in alignment.stretches(tolerance: 1.0, max_gap: 2) {
    Console.print("{stretch.first.start}..{stretch.first.end} {stretch.verdict}")
  }
}
```
```text
5 stretches with no gap bridged
0..2 alike
2..6 different
6..10 alike
```
A joined stretch's `speed()` and `max_distance` are those of all that it covers, gaps included.

**A gap stays if bridging it would make the verdict untrue.** A stretch that's called `faster` or
`slower` always meets both of `PaceChange`'s thresholds, so two short pauses that are far apart stay
two stretches at any `max_gap`. A brief gap between `different` stretches is always bridged.

## Calls
Samples can be of any type. The distance is your own function of two samples, and returns 0 or more.
An infinite distance keeps those two from being paired. Positions count from 0.

| Call | What it does |
|-|-|
| `align(first, second, distance, limits, price)` | Returns the `Alignment` that has the lowest `cost`, with its `pairs`, their `distances`, the `total` of those and its number of `lingering_steps()`. It fails with `:no_pairing` if none fits the limits, `:bad_distance` for one that's negative or NaN, `:infinite_total` if no pairing that fits has a finite cost, or `:too_long` for 2^31 samples or more. |
| `alignment.carry_to_second(markers, partner)`, `carry_to_first(markers, partner)` | Carries positions to the other series. A sample with several partners goes to the one that you choose. It fails for a position outside the series. |
| `alignment.stretches(tolerance, change, max_gap)` | Divides both series into stretches where the second is `alike`, `faster`, `slower` or `different`. Each has its span in both series, its `speed()` and its `max_distance`. |
| `alignment.suggested_price()` | Returns 40 times the median of the distances that are above 0, taking the lower of two middle ones. It's 0 if there are none, and the largest finite number if the product is too large. Ask it of two good recordings that were aligned with no price. |
| `average(series, distance, mean, limits, effort, price)` | Returns a typical series of about the median length. For each of its samples, each series gives one value, which is the `mean` of its own samples that were paired with that one, and the sample is the `mean` of those values. It moves one of the series to the median timing and refines it, so a better average may exist. The pairings that it's made from pay the price, though it also looks for the timing at a lower one. It passes over a guess whose cost is infinite, and fails if that leaves none. |

| Option | Default | Meaning |
|-|-|-|
| `Limits.max_stretch` | none | No sample is paired with more than this many. For noisy data, set a `price` too, or flat parts will warp to fit their noise. |
| `Limits.max_drift` | none | How far the pairing may stray from an even stretch of one series over the other, in samples of the longer. Set it for long series. |
| `price` | 0 | What each step that lingers adds to the cost. It's finite, and 0 or more. It's no part of `distances`, `total`, `max_distance` or the tolerance, and doesn't change which pairings fit the limits. |
| `partner` | `:middle` | Whether the markers all go to their `:first`, `:middle` or `:last` partner. Its type is `Partner`. |
| `tolerance` | | Paired samples that are further apart than this are `different`, whatever the pace. |
| `PaceChange.min_ratio`, `min_shift` | 1.25, 5 | A stretch is faster or slower only if one series takes this many times as long, and this many samples more. No part of an `alike` stretch meets both. |
| `max_gap` | 0 | The most samples that a gap may have in each series, and still be bridged. It's 0 or more. It doesn't change the pairing or the markers. |
| `Effort.max_starts`, `max_rounds` | 8, 20 | How many series `average` tries as its first guess, and how often it refines the best. The rules on peaks need 3 starts or more: see "Peaks in an average". |

## Rules and limits
- `max_stretch` and `max_drift` are the only limits on stretching, and both are off unless you set them.
- Markers "keep their order" by never swapping. Where one series lingers, two may land on one sample.
- You say how far apart two samples may be, since only you know the distance's units. Pace has
  defaults that you can change.
- A change of pace is reported whenever a run of pairs outside the `different` stretches meets both
  thresholds. Some of that run is then called faster or slower, though maybe not all of it. A sample
  keeps all its partners in one stretch, so one glitch in a long jam makes the whole jam `different`,
  and none of it slower.
- Each moment of the average, such as a peak or the end of a phase, comes at the median of its
  positions in the series, counted in samples from their start. Of two middle positions, it takes the
  earlier. If the limits move the average's length away from the median, the timing stretches evenly
  with it. If an infinite distance rules out the median timing, the average starts from the timing of
  one of the series instead.
- A series that your limits keep out of step still counts, and blurs the moments that it can't reach.
  A moment that isn't worth the price of reaching may be blurred in the same way.
- `average` doesn't look beyond the series for a start. Where infinite distances rule out every start
  that it tries, it fails, though an average may exist.
- The cost is exact, so a large `max_stretch` that binds is slow: 3,000 samples take over 10 seconds
  with a limit of 500, and 0.1 with none. That's so even where it only binds because of a price.
- An `Alignment` may gain fields, so end a pattern that takes one apart with `..`.
- No size is refused for its memory. With no `max_drift`, two series of 100,000 samples need 40 GB, and
  the program may run out.

## Time and memory
`align` tries every pair of samples within `max_drift`, and keeps 4 bytes for each. Two series of
10,000 samples take about a second and 400 MB with no limits. Two of a million take about 2.5
seconds and 550 MB with a drift of 50 and a stretch of 3. The time also grows with `max_stretch`: a
limit of 3 doubles it, 100 takes 30 times as long, and 500 about 150 times. Without `max_drift`, the
limit also takes 16 bytes or more times `max_stretch` for each sample of the second series. A limit
above 8 costs nothing if the cheapest pairing obeys it anyway. A price adds no time of its own, but
it changes the pairing, so it can change whether that's so. `average` aligns every series once for
each start and each round, and usually once more for the timing. With limits or a price it may do so
twice more. One of those has a quarter of the price, no `max_stretch` and about twice the `max_drift`,
which takes twice the memory.

## What's proved
All of this holds at any price, and with any `max_gap`.

**The pairing**
- It covers every sample of both series, never goes backward, and obeys the limits.
- No pairing that obeys them has a lower cost. A cost is the floating-point sum from the first pair
  to the last, with each step's price added just before the distance of the pair that it leads to, so
  this is exact, rounding included.
- Its `distances` are just those of the paired samples, and its `total` is their sum. Its `cost` is that
  pairing's own, is never below the total, and equals it at a price of 0.
- `lingering_steps()` is the number of steps that linger.
- A series only lingers where that, with its price, is strictly cheaper than reaching the same pair by
  moving on in both.
- `align` says `:no_pairing` exactly when none fits (unless a series is too long). Its other failures
  only happen for the reasons in the table of calls.

**The suggested price** is as the table of calls says, and is always a valid price.

**Markers**, whichever partner you choose
- They never swap order, though two may land on one sample.
- Each lands on the first, the middle or the last of its partners, as you chose. Of two middle ones it
  takes the earlier. It's refused only if it's outside its series.

**Stretches**
- Every sample is in exactly one stretch, along with all its partners. Neighbors differ in verdict.
- `max_distance` is the largest distance in the stretch, and the stretch is `different` exactly when
  that's beyond the tolerance. Its other samples may be within it.
- A `faster` or `slower` stretch meets both thresholds.
- An `alike` stretch doesn't meet both, and nor does any run of pairs inside it that keeps each sample
  with all its partners.

`min_ratio` is first rounded down to a multiple of 2^-32, so 55 samples against 50 reach a ratio of 1.1.
For ratios from 1.000001 to a million, that changes it by at most a billionth.

**Gaps**
- A sample that's `faster`, `slower` or `different` with a `max_gap` of 0 has that verdict with any.
- Only brief gaps are bridged, which are those with no more than `max_gap` samples in each series.
  Bridging joins whole stretches, and changes nothing else.
- A brief gap between `different` stretches is always bridged.
- One between `faster` or `slower` stretches is bridged whenever the joined stretch would meet both
  thresholds, and so are several in a row. But its neighbors count as they are once other gaps have
  been bridged, so a gap that's bridged at one `max_gap` may stay at a larger one.

**The average**
- Each series counts once toward each of its samples. That sample is the `mean` of one value from each
  series, and the value is the `mean` of the sample's partners there.
- Those partners come from a pairing that covers every sample of the series and obeys the limits. It
  needn't be the one that `align` gives for the finished average.
- `mean` is never given an empty list.
- The average can be paired with every series within the limits, at a finite total and cost.
- It only fails with `:no_series`, `:no_common_length` or `:bad_sample` when that's true. Its other
  failure, `:cannot_align`, names a series and one of `align`'s reasons. That's never `:no_pairing`, and
  is only `:too_long` if the series is.

**No panics.** `align`, `lingering_steps`, `suggested_price`, `carry_to_second`, `carry_to_first`,
`stretches` and `average` never panic, and always finish, as long as your `distance` and `mean` do the
same and memory doesn't run out. The built code still tests some indexes and sums, but those tests are
proved never to fail. Two mistakes by a caller are checked at run time, and do panic: an option that's
outside its range, such as a negative price or gap, and an empty list for `arithmetic_mean`.

**What the proofs cover.** Those of `align` and `average` are checked for samples that are Ints, with any
distance and mean, and for F64s with the distances and the mean that come with the package. Other samples
run the same code, but aren't checked. In your own project, `stet prove deps` repeats those proofs, and
doesn't extend them to your types. A `must not panic` or a `claim never panics` of your own can't yet be
proved across a call of `align` or `average`.

The proofs rely on what Stet's own library claims of itself. pairing.stet and limits.stet define their
terms, as do the `spec` functions beside each call.

## What's only tested
- The rest of the rule on equally cheap pairings, such as which series lingers. The tests compare
  `align` with a list of every possible pairing, at several prices, for series of up to 6 samples, and
  up to 3 by 14 under a generous limit on stretching.
- That a price keeps noise from being taken for pace, and out of the average. The tests draw noisy
  cycles of a press.
- That no change of pace hides in a stretch with the opposite verdict, across several stretches, or in
  a run that parts a sample from some of its partners. The tests try every run of pairs outside the
  `different` stretches.
- Which gaps are bridged, where several in a row can't all be. The tests compare `stretches` with a slow
  model.
- Where a change of pace or a difference begins and ends, `speed()`, and that `stretches` is quick on
  long series.
- That `average` succeeds on good data, that more effort doesn't lose an average to an infinite
  distance, and that a reason of `:bad_distance` or `:infinite_total` is true.
- That the average resembles the series: its length, its timing, its use of the price, and its choice
  of starts and rounds.
- The three rules on peaks in an average. The tests draw recordings, ask `align` which peaks are worth
  reaching, and compare the average with the known answer.
- The values of `arithmetic_mean` and the two distances.
