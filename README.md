# timewarp
Two recordings of the same gesture or machine cycle rarely run at the same speed. This Stet package
*aligns* them by dynamic time warping, which finds the cheapest way to pair their samples while letting
either one wait for the other. It then tells you where one ran faster, slower or really differently, and
carries your markers from one to the other. It can also average several recordings into a typical one.

Add it to a Stet program with `stet add PATH/TO/timewarp signals/timewarp`.

## Compare a new cycle with good ones
This program learns what a press usually does from 20 good cycles. It then finds that today's cycle held
for too long, and where in that cycle the usual markers fall. Put it in src/main.stet, and run it with
`stet run src/main.stet`.

```stet
import random
import signals/timewarp { Limits, absolute_difference, arithmetic_mean }

// Stands in for a recording of a press, which waits, closes, holds, opens and rests.
fn record(hold: Size, edit noise: random.Rng) -> List<F64> {
  List.filled_by(hold + 400, at => {
    closed = min(at - 99, hold + 299 - at).clamp(0, 100)
    0.8 * F64(closed) + 0.2 * (noise.float() - 0.5)
  })
}

fn main() {
  var noise = random.new(1)
  good = List.filled_by(20, _ => record(200, edit noise))
  today = record(300, edit noise)
  limits = Limits { max_stretch: 3 }

  // 1. Take a price from two good cycles, which are aligned with no price.
  price = timewarp.align(good[0], good[1], absolute_difference, limits).suggested_price()
  Console.print("price {price.to_fixed(2)}")

  // 2. Average the good cycles at that price.
  typical = timewarp.average(good, absolute_difference, arithmetic_mean, limits, price: price)

  // 3. Compare the new cycle with the average.
  alignment = timewarp.align(typical, today, absolute_difference, limits, price)
  for stretch in alignment.stretches(tolerance: 1.0) {
    Console.print("{stretch.first.start}..{stretch.first.end} {stretch.verdict}")
  }

  // 4. Carry markers over. In the average, the press is half closed at 149 and half open at 449.
  Console.print("markers at {alignment.carry_to_second([149, 449])}")
}
```
```text
price 1.08
0..245 alike
245..400 slower
400..600 alike
markers at [149, 549]
```
The *price* is charged each time that one recording waits for the other, which keeps noise from being
taken for a change of pace. The *tolerance* is how far apart two paired samples may be and still be alike.
Positions count from 0, and a span such as 0..245 leaves out its end. So samples 245 to 399 of the average
took longer today, and the press opened 100 samples late.

demo/main.stet is a longer example. The next sections give each call's options and limits, and the last
two say [what's proved](#whats-proved) and [what's only tested](#whats-only-tested).

## The calls
| Call | What it returns |
|-|-|
| `align(first, second, distance, limits, price)` | The cheapest `Alignment` of two series. |
| `alignment.suggested_price()` | A price that suits their noise. |
| `average(series, distance, mean, limits, effort, price)` | A typical series. |
| `alignment.stretches(tolerance, change, max_gap)` | Where they differ in pace or in value. |
| `alignment.carry_to_second(markers, partner)` | The markers' positions in the second series. |
| `alignment.carry_to_first(markers, partner)` | The markers' positions in the first series. |

| Option | Default | What it sets |
|-|-|-|
| `Limits.max_stretch` | none | The most samples that one may be paired with. |
| `Limits.max_drift` | none | How far the pairing may stray from an even stretch. |
| `price` | 0 | The cost of each step that lingers. |
| `Effort.max_starts` | 8 | How many series `average` tries as its first guess. |
| `Effort.max_rounds` | 20 | How often it may refine the best guess. |
| `PaceChange.min_ratio` | 1.25 | How many times as long a change of pace takes, at least. |
| `PaceChange.min_shift` | 5 | How many more samples it takes, at least. |
| `max_gap` | 0 | The most samples in a gap that's bridged. |
| `partner` | `:middle` | Which of several partners a marker goes to. |

A series is a list of samples, which can be of any type. The distance is your own function of two samples,
and returns 0 or more. An infinite distance keeps those two from being paired. For numbers, the package has
`absolute_difference`, `squared_difference` and `arithmetic_mean`.

## Aligning two series
A *pairing* goes from the first samples of both series to their last. A step *lingers* when one series
stays on its sample while the other moves on. The samples that one is paired with are its *partners*.

`align` returns the pairing's `pairs`, their `distances`, the `total` of those, and its number of
`lingering_steps()`. Its `cost` is the total, plus the price for each step that lingers, even those that
unequal lengths make necessary. An `Alignment` may gain fields, so end a pattern that takes one apart
with `..`.

`max_stretch` and `max_drift` are the only limits on stretching, and both are off unless you set them. Drift
is how far the pairing runs ahead of or behind an even stretch of one series over the other, in samples of
the longer. Set `max_drift` for long series, since it saves [time and memory](#time-and-memory).

`align` can fail in four ways:
- It says `:no_pairing` if none fits the limits.
- It says `:bad_distance` if a distance is negative or NaN.
- It says `:infinite_total` if no pairing that fits has a finite cost.
- It says `:too_long` if a series has 2^31 samples or more.

## Choosing a price
Without a price, the pairing bends to fit the noise wherever a recording is flat, even under a
`max_stretch`. A price is finite, and 0 or more. It's in the units of your distance, so use the same
distance throughout. It's no part of `distances`, `total`, `max_distance` or the tolerance, and doesn't
change which pairings fit the limits.

Ask for `suggested_price()` of two good recordings that were aligned with no price. It's 40 times the median
of the distances that are above 0, taking the lower of two middle ones. It's 0 if there are none, and the
largest finite number if the product is too large. It doesn't suit all data:
- **It's too high for recordings with no noise,** since a real difference is then taken for their noise.
  The 20 samples 0, 10, 20 and so on, and a copy with 3 added to one of them, suggest 120, or 360 by the
  squared difference.
- **By the squared difference, it can be too low for noise with spikes,** which is then taken for a change
  of pace. The absolute difference suits such noise better.

**Too high a price hides real changes of pace.** A pause that's made up for later pays for the steps
both ways. If that's more than it saves in distance, the series are paired sample by sample, so the
part is called `alike`, or `different` if the shift takes it beyond your tolerance, and markers aren't
moved with it. Small, brief features go first. At a price that's some 10^16 times your distances, rounding
loses those from the cost altogether.

## Averaging
`average` takes some of the series as first guesses, which are called *starts*. It moves the best of them
to the median timing, and refines it, so a better average may exist. The pairings that it's made from pay
the price, though it also looks for the timing at a lower one.

The average has about the median length. For each of its samples, each series gives one value, which is the
`mean` of that sample's partners there, and the sample is the `mean` of those values.

Each moment, such as a peak or the end of a phase, comes at the median of its positions in the series,
counted in samples from their start. Of two middle positions, it takes the earlier. If the limits move the
average's length away from the median, the timing stretches evenly with it.

A moment is *worth reaching* if a series with the median timing and the mean heights, aligned with each
recording at your price and within your limits, has that moment paired with the recording's own. One that
isn't may be *blurred*, so that a peak comes out lower and wider, or as several. A recording that your
limits keep out of step still counts, and blurs the moments that it can't reach.

`average` aims to keep three rules on peaks:
1. A moment that's worth reaching comes out whole, at its median position, unless your distance rules
   that out.
2. Where the recordings have their peaks in the same places, and aligning them within your limits pairs
   each peak with its own, the average has those peaks there, and no others.
3. A peak that most recordings have isn't lost because of where the rest are in your list. The rest still
   count, so they lower it, and can move it some way from its median position.

It searches for these, and your effort can't always assure them:
- The first needs a `max_starts` of 3 or more, if you set a price or a limit.
- A moment may be blurred if it's worth reaching from the median timing, but from none of the starts. By
  the absolute difference, [0,0,4,0,0,0] and [0,0,0,6,0,0] average to [0,0,5,0,0,0] at a price of 3. At a
  price of 4, neither is worth reaching from the other, and they give [0,0,2,3,0,0].
- The third needs one of the starts to have the peak, which takes a `max_starts` of 2 or more. After the
  first, they're chosen by how they differ from those before, and not by their place in the list. That
  can still miss, mostly where different recordings lack different peaks, and few have them all. To try
  every recording, set `max_starts` to their number. If none has every peak, one may still be blurred.
- No effort assures them where one peak can be taken for another. That can happen to neighbors whose
  heights differ widely between recordings, and a peak may then be moved or split.

`average` passes over a guess whose cost is infinite. If an infinite distance rules out the median timing,
it starts from the timing of one of the series instead. It doesn't look beyond the series for a start, so it
fails if every start that it tries is ruled out, though an average may exist.

## Finding differences
`stretches` divides both series into stretches where the second is `alike`, `faster`, `slower` or
`different`. Each has its `verdict`, its span in the `first` and the `second` series, its `speed()` and its
`max_distance`.

Paired samples that are further apart than the tolerance are `different`, whatever the pace. The tolerance
has no default, since only you know the distance's units. A sample keeps all its partners in one stretch, so
one glitch in a long jam makes the whole jam `different`, and none of it slower.

A stretch is faster or slower only if it meets both of `PaceChange`'s thresholds, so that one series takes
`min_ratio` times as long, and `min_shift` samples more. No part of an `alike` stretch meets both. A change
of pace is reported whenever a run of pairs outside the `different` stretches meets both. Some of that run
is then called faster or slower, though maybe not all of it. `min_ratio` is rounded down a little, so 55
samples against 50 reach a ratio of 1.1.

One event often comes back in pieces, with a few alike samples between them. A *gap* is an `alike` stretch
whose two neighbors have the same verdict. If it has no more than `max_gap` samples in each series, it's
*bridged*, so that it and its neighbors become one stretch with their verdict. So are several such gaps in a
row. The joined stretch's `speed()` and `max_distance` are those of all that it covers, gaps included.
`max_gap` is 0 or more, and doesn't change the pairing or the markers.

**A gap stays if bridging it would make the verdict untrue.** So two short pauses that are far apart stay
two stretches at any `max_gap`. A brief gap between `different` stretches is always bridged.

## Carrying markers
A marker is a position in one series, and is carried to one of its partners in the other. The call fails for
a position that's outside the series. Markers never swap order, but where one series lingers, two may land
on one sample.

Where the other series lingers, a marker has several partners, and only you know which one it means. So you
pass a `Partner`. Choose `:first` for markers of where something starts, and `:last` for markers of its last
sample. The default, `:middle`, suits a peak. If you align [0,5,9] with [0,5,5,5,5,9], then marker 1 goes
to 1 by `:first`, 2 by `:middle` and 4 by `:last`. If you have markers of several kinds, carry each kind in
its own call.

## Time and memory
`align` tries every pair of samples within `max_drift`, and keeps 4 bytes for each. Two series of
10,000 samples take about a second and 400 MB with no limits. Two of a million take about 2.5
seconds and 550 MB with a drift of 50 and a stretch of 3.

**No size is refused for its memory.** With no `max_drift`, two series of 100,000 samples need 40 GB, and
the program may run out.

**A large `max_stretch` that binds is slow,** since the cost is exact. A limit of 3 doubles the time, 100
takes 30 times as long, and 500 about 150 times. So 3,000 samples take over 10 seconds with a limit of 500,
and 0.1 with none. Without `max_drift`, the limit also takes 16 bytes or more times `max_stretch` for each
sample of the second series. A limit above 8 costs nothing if the cheapest pairing obeys it anyway. A price
adds no time of its own, but it changes the pairing, so it can make a limit bind.

`average` aligns every series once for each start and each round, and usually once more for the timing. With
limits or a price it may do so twice more. One of those has a quarter of the price, no `max_stretch` and
about twice the `max_drift`, which takes twice the memory.

## What's proved
`stet prove` checks all of this, which holds at any price and with any `max_gap`.

**The pairing**
- It covers every sample of both series, never goes backward, and obeys the limits.
- No pairing that obeys them has a lower cost. A cost is the floating-point sum from the first pair
  to the last, with each step's price added just before the distance of the pair that it leads to, so
  this is exact, rounding included.
- Its `distances` are just those of the paired samples, and its `total` is their sum. Its `cost` is that
  pairing's own, is never below the total, and equals it at a price of 0.
- `lingering_steps()` is the number of steps that linger.
- A series only lingers where that, with its price, is strictly cheaper than reaching the same pair by
  moving on in both.
- `align` says `:no_pairing` exactly when none fits (unless a series is too long). Its other failures
  only happen for the reasons under "Aligning two series".

**The suggested price** is worked out as "Choosing a price" says, and is always a valid price.

**Markers**
- They never swap order, whichever partner you choose, though two may land on one sample.
- Each lands on the first, the middle or the last of its partners, as you chose. Of two middle ones it
  takes the earlier. It's refused only if it's outside its series.

**Stretches**
- Every sample is in exactly one stretch, along with all its partners. Neighbors differ in verdict.
- `max_distance` is the largest distance in the stretch, and the stretch is `different` exactly when
  that's beyond the tolerance. Its other samples may be within it.
- A `faster` or `slower` stretch meets both thresholds.
- An `alike` stretch doesn't meet both, and nor does any run of pairs inside it that keeps each sample
  with all its partners.

`min_ratio` is first rounded to a multiple of 2^-32. For ratios from 1.000001 to a million, that
changes it by at most a billionth.

**Gaps**
- A sample that's `faster`, `slower` or `different` with a `max_gap` of 0 has that verdict with any.
- Only brief gaps are bridged, which are those with no more than `max_gap` samples in each series.
  Bridging joins whole stretches, and changes nothing else.
- A brief gap between `different` stretches is always bridged.
- One between `faster` or `slower` stretches is bridged whenever the joined stretch would meet both
  thresholds, and so are several in a row. But its neighbors count as they are once other gaps have
  been bridged, so a gap that's bridged at one `max_gap` may stay at a larger one.

**The average**
- Each series counts once toward each of its samples. That sample is the `mean` of one value from each
  series, and the value is the `mean` of the sample's partners there.
- Those partners come from a pairing that covers every sample of the series and obeys the limits. It
  needn't be the one that `align` gives for the finished average.
- `mean` is never given an empty list.
- The average can be paired with every series within the limits, at a finite total and cost.
- It only fails with `:no_series`, `:no_common_length` or `:bad_sample` when that's true. Its other
  failure, `:cannot_align`, names a series and one of `align`'s reasons. That's never `:no_pairing`, and
  is only `:too_long` if the series is.

**No panics.** `align`, `lingering_steps`, `suggested_price`, `carry_to_second`, `carry_to_first`,
`stretches` and `average` never panic, and always finish, as long as your `distance` and `mean` do the
same and memory doesn't run out. The built code still tests some indexes and sums, but those tests are
proved never to fail. Two mistakes by a caller are checked at run time, and do panic: an option that's
outside its range, such as a negative price or gap, and an empty list for `arithmetic_mean`.

**What the proofs cover.** Those of `align` and `average` are checked for samples that are Ints, with any
distance and mean, and for F64s with the distances and the mean that come with the package. Other samples
run the same code, but aren't checked. In your own project, `stet prove deps` repeats those proofs, and
doesn't extend them to your types. A `must not panic` or a `claim never panics` of your own can't yet be
proved across a call of `align` or `average`.

The proofs rely on what Stet's own library claims of itself. pairing.stet and limits.stet define their
terms, as do the `spec` functions beside each call.

## What's only tested
`stet test --scripts` tries these on examples and on drawn data, and nothing proves them.
- The rest of the rule on equally cheap pairings, such as which series lingers, is in NOTES.md. The tests
  compare `align` with a list of every possible pairing, at several prices, for series of up to 6 samples,
  and up to 3 by 14 under a generous limit on stretching.
- A price keeps noise from being taken for pace, and out of the average. The tests draw noisy cycles of a
  press.
- No change of pace hides in a stretch with the opposite verdict, across several stretches, or in a run
  that parts a sample from some of its partners. The tests try every run of pairs outside the `different`
  stretches.
- Where several gaps in a row can't all be bridged, the right ones are. The tests compare `stretches` with a
  slow model.
- A change of pace or a difference begins and ends where it should, `speed()` is right, and `stretches` is
  quick on long series.
- `average` succeeds on good data, and more effort doesn't lose an average to an infinite distance. Where it
  gives a reason of `:bad_distance` or `:infinite_total`, that's true.
- The average resembles the series. The tests check its length, its timing, its use of the price, and its
  choice of starts and rounds.
- The average keeps the three rules on peaks, within the limits that are given with them. The tests draw
  recordings, ask `align` which peaks are worth reaching, and compare the average with the known answer.
- `arithmetic_mean` and the two distances give the right values.
