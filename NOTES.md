# Notes

## Open questions about the spec
- **May `Alignment` gain a field, when today's programs have to build?** It's taken that it may, since
  an alignment can't tell its cost without keeping it. A program that takes one apart by a pattern that
  names every field, as in `Alignment { pairs, distances, total }`, has to add `..` to it.
- **Does "up to twice as long" cover a price that makes a generous `max_stretch` bind?** It's taken not
  to. A limit above 8 is free while the cheapest pairing obeys it anyway, and slow once it binds, at any
  price. A price changes the pairing, so it can tip that either way. Two cycles of 10,000 and 13,000
  samples under a limit of 26 took 1 s with no price, and 7 s with one. Ignoring the limit there, or
  settling for a dearer pairing, would break rule 2 or 3.

## Rules that must always hold
1. The pairing covers every sample of both series, and never goes backward.
2. The pairing stays within my limits.
3. No other pairing within my limits has a lower cost, whatever the price. The cost is the sum of the
   distances, plus the price for each step that lingers.
4. I'm told that no pairing fits exactly when none does.
5. My markers keep their order, and each lands on a sample that it was paired with.
6. Every sample is in exactly one stretch. No real difference is hidden, and a stretch that's called
   different, faster or slower really is. No part of an `alike` stretch is a change of pace.
7. Every sample of every series counts toward the average, which can be paired with each of them
   within my limits. My `mean` is never given an empty list.
8. No data makes the package panic or run forever.
9. Each series counts once toward each sample of the average, however long it lingers there.
10. One odd series among several that agree never sets the average's timing, wherever it is in my
    list, unless my limits or my distance rule out theirs.
11. The price is never part of the distance between two samples, and never changes whether a pairing
    fits my limits.
12. With a price of 0, every answer is what it was before there was a price.

## Other rules
- Two empty series have an empty pairing. An empty series and another have none.
- Among equally cheap pairings, one that moves on in both series is preferred, working back from the
  end, and then one that moves on in the second. So a series is paired with itself sample by sample.
  If two costs only tie because they were rounded, either pairing may be taken.
- A cost is added up from the first pair to the last, and a step's price goes in just before the
  distance of the pair that it leads to.
- If no pairing that fits has a finite cost, the failure is `:infinite_total`, with its usual message,
  even if it's only the price that overflows.
- A bad distance is only noticed between samples within the limit on drift, though `average` also asks
  for distances further out.
- Of two middle partners, a marker goes to the earlier.
- Pace is counted in samples, so both series are taken to have the same sampling rate. A recording
  that's slower throughout is reported as slower.
- A sample and all its partners are in the same stretch, so one real difference during a pause makes
  the whole pause `different`.
- A difference in value ends a change of pace, and the parts on each side are judged separately.
- `min_ratio` is rounded down to a multiple of 2^-32, so 55 samples against 50 reach a ratio of 1.1.
- Of two middle lengths, the average has the shorter. Where the limits change its length, each moment
  goes to the sample nearest its stretched position.
- `average` takes the start that has the lowest cost. A tie goes to the one nearest the median timing,
  and then to the one that it tried first. If the median timing is ruled out, it takes the start
  that's nearest to that timing and isn't.
- A round after the first is only kept if it lowers the cost, and takes the average no further from
  the median timing.
- `average` fails, and leaves nothing out, if it's given no series, a bad sample, a series that's
  too long or lengths that no one series could be paired with, or if it meets a bad distance.
- `average` passes over a guess that some series can only be aligned with at an infinite cost. If no
  start leads to an average, it fails, and names the series that ruled out the most guesses.
