# Reviews

## 2027-01-07, at 207e291
I tried the package through callers that aren't committed:
- `average` on cycles built from a known median timing, under seven sets of limits and four prices,
  on noisy peaks and presses, on eleven kinds of odd recording, and on 20,000 series at once. With no
  price, clean cycles always gave the median timing where the limits allowed it.
- `align`, markers and `stretches` on long holds, flat series that are all ties, and a million samples
  at gaps from 0 to the largest. The gap made little difference to the time.
- README.md's three examples, and samples that are records, from a project that adds the package.

### Bug: with a price, the average can miss a median timing that's worth reaching
**Input.** Average these in any order, with `squared_difference`, `arithmetic_mean`, no limits, the
default effort and a price of 30:

    [0,9,0,0,0,0,0]  [0,0,9,0]  [0,0,0,0,9,0,0,0]

**Right answer.** `[0,0,9,0,0,0,0]`, which is what prices of 0, 20 and 25 give. The peaks are at 1, 2
and 4, and README.md puts each moment at the median of its positions. It only lets a moment be blurred
if it isn't worth the price of reaching, and this one is: at a price of 30, `align` pairs that answer
with each of the three at a total of 0.

**What it did.** It returned `[0,3,0,0,6,0,0]`, with two peaks and nothing at the median.

It happens with equal lengths too. Five series of 7 samples, with a 9 at positions 1, 1, 3, 5 and 5, give
`[0,3.6,0,1.8,0,3.6,0]` at that price, and not `[0,0,0,9,0,0,0]`.

It also happens at the suggested price. Take five recordings of 200 samples, with noise of up to 0.1
and a pulse of height 10 and width 3 that starts at 75, 75, 100, 125 and 125. Use `absolute_difference`,
a `max_stretch` of 3, and the price that the first two suggest, which is about 1. In all 50 draws, `align`
paired the middle recording's pulse with each of the others at that price. In 23 of them, the average
lacked the full pulse at 100. One had a pulse of 6 at 75, one of 4 near 125 and none at 100, so the most
typical recording was `different` from it in three places. Of 39 sets of 21 such recordings, with pulses
drawn from 73 to 127 and all within reach of the median at a price of 1, 7 went wrong. One had its pulse at 111,
where the median was 103.

### For the owner to decide
README.md or NOTES.md allows each of these, but they could hurt a user. They use `absolute_difference`,
a tolerance of 1 and the default thresholds. A ramp of n is 0, 10, 20 and so on.
1. **A brief gap between changes of pace may stay, though the ticket bridges every one.** Align a ramp
   of 62 with a copy that has its first and last samples six times each. At a `max_gap` of 1,000 there
   are still two slower stretches. This is the open question in NOTES.md.
2. **A larger `max_gap` can part what a smaller one joined.** Align a ramp of 71 with a copy that has
   samples 0, 36 and 70 six times each. At a gap of 33, 36..71 is one slower stretch. At 35, 37..70 is
   alike again.
3. **One glitch hides a long jam.** Align a ramp of 20 with a copy that has sample 10 for 101 samples.
   That's slower. Add 2 to the middle one of those, and it's all `different`, with nothing slower.
   NOTES.md says so, but README.md's rules say that a change of pace is reported whenever a run of
   pairs with no real difference meets both thresholds, as the 50 on each side of the glitch do.
4. **A marker at the start of a clean hold lands well inside it.** Align two ramps of 20, which hold
   sample 10 for 300 and for 450 samples. Both holds start at 10, but marker 10 is carried to 85, with
   or without a price, since the tie gives it all the extra samples as partners. With a `max_stretch`
   of 3 it goes to 11.
5. **Clean recordings can suggest a very high price.** A ramp of 20 and a copy with 3 added to one sample
   suggest 120, since that one difference is taken for their noise.

## 2027-01-07, at f09e8a8
A second look, at what the review above doesn't mention. I used callers that aren't committed, and found
nothing wrong in these:
- `average` on peaks of unlike heights, widths and baselines, on presses that differ only in gain or
  offset, and with one recording that has a huge glitch, a step or an extra peak.
- The tickets' noisy cases that have to hold in "every draw": 5,000 draws each of the steady press, the
  long hold and the bridged difference, and 2,000 of the average with one late cycle.
- Samples that are words or vectors, series of two different types, and the messages of four failures,
  from a project that adds the package.

I found two bugs, both in `average`, on recordings with several peaks or with several odd ones together.
Both use `arithmetic_mean`, the default effort and no price, unless they say otherwise.

### Bug 1: under a limit, the average splits and moves peaks that every recording has in the same place
**Input.** Average these in this order, with `squared_difference` and a `max_stretch` of 2:

    [0,0,0,0,3,0,0,8,0,0]  [0,0,0,0,10,0,0,4,0,0]

**Right answer.** `[0,0,0,0,6.5,0,0,6,0,0]`. Both have their peaks at 4 and 7, and within that limit
`align` pairs them sample by sample, with each other and with that answer. README.md puts each moment at
the median of its positions, and neither series is out of step. It's also what the other order gives,
and what a `max_starts` of 2 gives.

**What it did.** It returned `[0,0,1.5,0,9,4,0,2,0,0]`, which has a peak at 2 that neither series has, and
only a third of the one at 7. Its cost against the two is 46.5, where the right answer's is 32.5.
`absolute_difference` gives nearly the same.

It isn't only short series, pairs, or one order. Take recordings of 100 samples with five strokes, which
peak at 10, 30, 50, 70 and 90 in every one, and fall evenly to 0 three samples to each side.
- With heights of [4,10,7,3,8], [4,3,10,5,3] and [5,6,3,10,8], `absolute_difference` and a `max_stretch`
  of 2, the third stroke comes out as 3.33 and not 6.67, and there's a small new one at 20. The reverse
  order gives the same.
- With two recordings, heights drawn from 3 to 10, noise of up to 0.1, `squared_difference` and a
  `max_stretch` of 2, some stroke lost over 40% of its height in 7 draws of 150, and in 10 at the suggested
  price. In all of those, `align` paired each stroke with its own. With a `max_starts` of 2, none went wrong.
  It's rarer with more recordings: 2 draws of 150 with five, and none with nine.
- It happens with `max_drift` too, though it's well short of the 20 samples between strokes. In one such
  draw of five recordings, with `absolute_difference` and a drift of 12, the stroke at 30 came out at 36.

### Bug 2: if the first eight recordings lack a peak, so does the average, though all the rest have it
**Input.** Average 100 recordings of 60 samples, with either distance and no limits. The first 8 are all
0, as if the machine were still idle. The other 92 are 0 but for one 9, which is at each of the positions
from 19 to 41 in turn, four times over.

**Right answer.** One peak of 8.28, at about 30. README.md puts a peak at the median of its positions, and
only lets a limit or a price blur it. The ticket on timing adds "however many recordings there are". The
same list in reverse gives 8.28 at 31, and a `max_starts` of 9 gives it at 29.

**What it did.** It returned 0.36 at every position from 19 to 41, with no peak and no failure. README.md
does say that a better average may exist, but this one resembles none of the recordings.

The first eight needn't be flat. Give all 100 a 9 at position 5, and make the other peak 4, and that peak
is lost in the same way. Nor need the data be clean. With 200 samples, noise of up to 0.1, a pulse of height
10 and width 3 that starts between 80 and 120, `absolute_difference` and a `max_stretch` of 3, the average
stayed below 7 in 19 draws of 20, and in all 20 at a price of 0.3. In reverse order it never did.

### For the owner to decide
6. **With `squared_difference`, the suggested price can be too low to keep noise from being taken for
   pace.** Take the ticket's press cycle of 1,000 samples, with normal noise of 0.02, and 0.6 added to one
   sample in 50. At the price that two such cycles suggest, with a `max_stretch` of 3 and a tolerance of 1,
   two more had a false finding in all of 30 draws. With `absolute_difference`, none did. The price is as
   README.md defines it, but README.md doesn't say that it suits one distance better than the other.
