# Notes

## Open questions about the spec
- **What are the "limits on stretching"?** There are two, and both are off unless the caller sets
  them: how many samples one sample may be paired with, and how far the pairing may drift from an
  even stretch of one series over the other.
- **May two markers land on the same sample?** Yes. Where one series lingers, several of its samples
  share a partner, so "keep their order" is read as "never swap".
- **When is a stretch "really different", "faster" or "slower"?** The caller says how far apart two
  samples may be, since only they know the distance's units. Pace has defaults that can be changed.

## Rules that must always hold
1. The pairing covers every sample of both series, and never goes backward.
2. The pairing stays within my limits.
3. No other pairing within my limits has a lower total distance.
4. I'm told that no pairing fits exactly when none does.
5. My markers keep their order, and each lands on a sample that it was paired with.
6. Every sample is in exactly one stretch. No real difference is hidden, and a stretch that's called
   faster or slower really is.
7. Every sample of every series counts toward the average.
