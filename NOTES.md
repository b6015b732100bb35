# Notes

## Rules that must always hold
1. The pairing covers every sample of both series, never goes backward, and stays within my limits.
   I'm told that no pairing fits exactly when none does.
2. No other pairing within my limits has a lower cost, which is the sum of the distances, plus the price
   for each step that lingers. The price is never part of the distance between two samples, and never
   changes whether a pairing fits my limits.
3. My markers keep their order, and each lands on a sample that it was paired with, whichever partner
   I choose.
4. Every sample is in exactly one stretch. No real difference is hidden, and a stretch that's called
   different, faster or slower really is. No part of an `alike` stretch is a change of pace. A sample
   that's faster, slower or different with a gap of 0 has that same verdict at any gap.
5. Every sample of every series counts toward the average, which can be paired with each of them within
   my limits. Each series counts once toward each sample of the average, however long it lingers there,
   and my `mean` is never given an empty list.
6. One odd series among several that agree never sets the average's timing, wherever it is in my
   list, unless my limits or my distance rule out theirs.
7. Where the series have their peaks in the same places, and aligning them within my limits pairs each
   peak with its own, the average has those peaks there, and no others.
8. A moment that's worth reaching comes out whole, at its median position in the average, unless my
   distance rules that out. It's worth reaching if a series with the median timing and the mean heights,
   aligned with each series at my price and within my limits, has it paired with that series' own.
9. Where the series can be read both ways, as peaks that stay in place or as one that moved, the peaks
   stay in place if every start is paired with every series sample by sample. Otherwise they may be
   taken to have moved.
10. A peak that most of the series have isn't lost because of where the rest are in my list.
11. No data makes the package panic or run forever.

README.md says where my effort can't assure rules 7, 8 and 10.

## Other rules
- Two empty series have an empty pairing. An empty series and another have none.
- Among equally cheap pairings, one that moves on in both series is preferred, working back from the
  end, and then one that moves on in the second. So a series is paired with itself sample by sample.
  If two costs only tie because they were rounded, either pairing may be taken.
- If it's only the price that makes every cost overflow, `:infinite_total` still has its usual message.
- A bad distance is only noticed between samples within the limit on drift, though `average` also asks
  for distances further out.
- Pace is counted in samples, so both series are taken to have the same sampling rate. A recording
  that's slower throughout is reported as slower.
- A difference in value ends a change of pace, and the parts on each side are judged separately.
- Where several brief gaps in a row can't all be bridged under rule 4, the earliest that can be goes
  first, and so on until none can.
- Of two middle lengths, the average has the shorter. Where the limits change its length, each moment
  goes to the sample nearest its stretched position.
- `average` tries starts in order of how near they are to the typical length. If it can't try them all,
  then once it has one, each next one is the series whose lowest total with a start is the median.
- It takes the start that has the least spread, which is the sum of the distances from each sample that
  went into a mean to that mean. A tie goes to the one nearest the median timing, and then to the one
  that it tried first. If the median timing is ruled out, it takes the start that's nearest to that
  timing and isn't.
- Where rule 9 leaves it open, a peak is taken to have moved if that leaves next to nothing unpaired, or
  gives a guess with a lower total.
- A round after the first is only kept if it lowers the cost, doesn't raise the spread, and takes the
  average no further from the median timing.
- `average` fails, and leaves nothing out, if it's given no series, a bad sample, a series that's
  too long or lengths that no one series could be paired with, or if it meets a bad distance.
- If infinite costs leave no start that leads to an average, the failure names the series that ruled
  out the most guesses.
