# Notes

## Open questions about the spec
- **How tall is the series with the median timing, by which a moment is worth reaching?** A taller peak
  is worth more lingering. It's taken to have the mean heights, as the average does. But a moment may
  be blurred if it isn't also worth reaching from any of the series that are tried as starts.
- **Which of rules 15 and 16 wins where the series can be read both ways?** Peaks of 1 and 10 in one
  series, and 10 and 1 at the same places in another, are also one peak that moved, and some noise. If
  every start is paired with every series sample by sample, rule 15 wins. Otherwise the peak is taken to
  have moved if that leaves next to nothing unpaired, or gives a guess with a lower total.

## Rules that must always hold
1. The pairing covers every sample of both series, and never goes backward.
2. The pairing stays within my limits.
3. No other pairing within my limits has a lower cost, whatever the price. The cost is the sum of the
   distances, plus the price for each step that lingers.
4. I'm told that no pairing fits exactly when none does.
5. My markers keep their order, and each lands on a sample that it was paired with, whichever partner
   I choose.
6. Every sample is in exactly one stretch. No real difference is hidden, and a stretch that's called
   different, faster or slower really is. No part of an `alike` stretch is a change of pace.
7. Every sample of every series counts toward the average, which can be paired with each of them
   within my limits. My `mean` is never given an empty list.
8. No data makes the package panic or run forever.
9. Each series counts once toward each sample of the average, however long it lingers there.
10. One odd series among several that agree never sets the average's timing, wherever it is in my
    list, unless my limits or my distance rule out theirs.
11. The price is never part of the distance between two samples, and never changes whether a pairing
    fits my limits.
12. With a price of 0, every answer but the average is what it was before there was a price.
13. With a gap of 0, every answer but the average is what it was before gaps could be bridged.
14. A sample that's faster, slower or different with a gap of 0 has that same verdict at any gap.
15. Where the series have their peaks in the same places, and aligning them within my limits pairs each
    peak with its own, the average has those peaks there, and no others.
16. A moment that's worth reaching comes out whole, at its median position in the average, unless my
    distance rules that out. It's worth reaching if a series with the median timing, aligned with each
    series at my price and within my limits, has it paired with that series' own.
17. A peak that most of the series have isn't lost because of where the rest are in my list.

README.md says where my effort can't assure rules 15 to 17.

## Other rules
- Two empty series have an empty pairing. An empty series and another have none.
- Among equally cheap pairings, one that moves on in both series is preferred, working back from the
  end, and then one that moves on in the second. So a series is paired with itself sample by sample.
  If two costs only tie because they were rounded, either pairing may be taken.
- A cost is added up from the first pair to the last, and a step's price goes in just before the
  distance of the pair that it leads to.
- If no pairing that fits has a finite cost, the failure is `:infinite_total`, with its usual message,
  even if it's only the price that overflows.
- A bad distance is only noticed between samples within the limit on drift, though `average` also asks
  for distances further out.
- Of two middle partners, a marker goes to the earlier.
- Pace is counted in samples, so both series are taken to have the same sampling rate. A recording
  that's slower throughout is reported as slower.
- A difference in value ends a change of pace, and the parts on each side are judged separately.
- Where several brief gaps in a row can't all be bridged under rule 6, the earliest that can be goes
  first, and so on until none can. So a larger `max_gap` may bridge an earlier gap in place of a later.
- `min_ratio` is rounded down to a multiple of 2^-32, so 55 samples against 50 reach a ratio of 1.1.
- Of two middle lengths, the average has the shorter. Where the limits change its length, each moment
  goes to the sample nearest its stretched position.
- `average` tries starts in order of how near they are to the typical length. If it can't try them all,
  then once it has one, each next one is the series whose lowest total with a start is the median.
- It takes the start that has the least spread, which is the sum of the distances from each sample that
  went into a mean to that mean. A tie goes to the one nearest the median timing, and then to the one
  that it tried first. If the median timing is ruled out, it takes the start that's nearest to that
  timing and isn't.
- A round after the first is only kept if it lowers the cost, doesn't raise the spread, and takes the
  average no further from the median timing.
- `average` fails, and leaves nothing out, if it's given no series, a bad sample, a series that's
  too long or lengths that no one series could be paired with, or if it meets a bad distance.
- `average` passes over a guess that some series can only be aligned with at an infinite cost. If no
  start leads to an average, it fails, and names the series that ruled out the most guesses.
