// Joins the stretches that only a brief gap keeps apart.

part of timewarp

// A number of samples.
pub type Gap = Int where it >= 0

fn bridge_gaps(pieces: [Stretch], max_gap: Gap) -> List<Stretch> {
  var stretches = List<Stretch>()
  for piece in pieces {
    if stretches is [.., before, gap] and bridge(before, gap, piece, max_gap) is some(whole) {
      stretches.truncate(stretches.size - 2)
      stretches.push(whole)
    } else {
      stretches.push(piece)
    }
  }

  stretches
}

// Makes one stretch of three neighbors, if the middle one is a gap that can be bridged.
fn bridge(before: Stretch, gap: Stretch, after: Stretch, max_gap: Gap) -> Stretch? {
  if gap.verdict != :alike or before.verdict != after.verdict { return none }
  if gap.first.size() > max_gap or gap.second.size() > max_gap { return none }
  if before.verdict != :different { return none }

  var whole = before
  whole.absorb(gap)
  whole.absorb(after)
  whole
}
