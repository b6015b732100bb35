# Reviews

## 2027-01-07, at 207e291
I tried the package through callers that aren't committed:
- `average` on cycles built from a known median timing, under seven sets of limits and four prices,
  on noisy peaks and presses, on eleven kinds of odd recording, and on 20,000 series at once. With no
  price, clean cycles always gave the median timing where the limits allowed it.
- `align`, markers and `stretches` on long holds, flat series that are all ties, and a million samples
  at gaps from 0 to the largest. The gap made little difference to the time.
- README.md's three examples, and samples that are records, from a project that adds the package.

### Bug: with a price, the average can miss a median timing that's worth reaching
**Input.** Average these in any order, with `squared_difference`, `arithmetic_mean`, no limits, the
default effort and a price of 30:

    [0,9,0,0,0,0,0]  [0,0,9,0]  [0,0,0,0,9,0,0,0]

**Right answer.** `[0,0,9,0,0,0,0]`, which is what prices of 0, 20 and 25 give. The peaks are at 1, 2
and 4, and README.md puts each moment at the median of its positions. It only lets a moment be blurred
if it isn't worth the price of reaching, and this one is: at a price of 30, `align` pairs that answer
with each of the three at a total of 0.

**What it did.** It returned `[0,3,0,0,6,0,0]`, with two peaks and nothing at the median.

It happens with equal lengths too. Five series of 7 samples, with a 9 at positions 1, 1, 3, 5 and 5, give
`[0,3.6,0,1.8,0,3.6,0]` at that price, and not `[0,0,0,9,0,0,0]`.

It also happens at the suggested price. Take five recordings of 200 samples, with noise of up to 0.1
and a pulse of height 10 and width 3 that starts at 75, 75, 100, 125 and 125. Use `absolute_difference`,
a `max_stretch` of 3, and the price that the first two suggest, which is about 1. In all 50 draws, `align`
paired the middle recording's pulse with each of the others at that price. In 23 of them, the average
lacked the full pulse at 100. One had a pulse of 6 at 75, one of 4 near 125 and none at 100, so the most
typical recording was `different` from it in three places. Of 39 sets of 21 such recordings, with pulses
drawn from 73 to 127 and all within reach of the median at a price of 1, 7 went wrong. One had its pulse at 111,
where the median was 103.

### For the owner to decide
README.md or NOTES.md allows each of these, but they could hurt a user. They use `absolute_difference`,
a tolerance of 1 and the default thresholds. A ramp of n is 0, 10, 20 and so on.
1. **A brief gap between changes of pace may stay, though the ticket bridges every one.** Align a ramp
   of 62 with a copy that has its first and last samples six times each. At a `max_gap` of 1,000 there
   are still two slower stretches. This is the open question in NOTES.md.
2. **A larger `max_gap` can part what a smaller one joined.** Align a ramp of 71 with a copy that has
   samples 0, 36 and 70 six times each. At a gap of 33, 36..71 is one slower stretch. At 35, 37..70 is
   alike again.
3. **One glitch hides a long jam.** Align a ramp of 20 with a copy that has sample 10 for 101 samples.
   That's slower. Add 2 to the middle one of those, and it's all `different`, with nothing slower.
   NOTES.md says so, but README.md's rules say that a change of pace is reported whenever a run of
   pairs with no real difference meets both thresholds, as the 50 on each side of the glitch do.
4. **A marker at the start of a clean hold lands well inside it.** Align two ramps of 20, which hold
   sample 10 for 300 and for 450 samples. Both holds start at 10, but marker 10 is carried to 85, with
   or without a price, since the tie gives it all the extra samples as partners. With a `max_stretch`
   of 3 it goes to 11.
5. **Clean recordings can suggest a very high price.** A ramp of 20 and a copy with 3 added to one sample
   suggest 120, since that one difference is taken for their noise.
