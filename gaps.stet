// Joins the stretches that only a brief gap keeps apart.

part of timewarp

// A number of samples.
pub type Gap = Int where it >= 0

// A join may strengthen a change of pace enough to bridge the gap before it, so that's tried again.
// Each join removes two stretches for good, which keeps the time linear.
fn bridge_gaps(pieces: [Stretch], max_gap: Gap, change: PaceChange) -> List<Stretch> {
  var stretches = List<Stretch>()
  for piece in pieces {
    var last = piece
    while stretches is [.., before, gap]
        and bridge(before, gap, last, max_gap, change) is some(whole) {
      stretches.truncate(stretches.size - 2)
      last = whole
    }

    stretches.push(last)
  }

  stretches
}

// Makes one stretch of three neighbors, if the middle one is a gap that can be bridged.
fn bridge(
  before: Stretch,
  gap: Stretch,
  after: Stretch,
  max_gap: Gap,
  change: PaceChange,
) -> Stretch? {
  if gap.verdict != :alike or before.verdict != after.verdict { return none }
  if gap.first.size() > max_gap or gap.second.size() > max_gap { return none }

  var whole = before
  whole.absorb(gap)
  whole.absorb(after)
  if whole.verdict == :different { return whole }

  // The gap dilutes a change of pace, and may even reverse it.
  pace = change.pace(is_slower: whole.verdict == :slower)
  lag = pace.lag(whole.first.size(), whole.second.size())
  if lag.shift >= pace.shift and lag.lead >= 0 { whole } else { none }
}
