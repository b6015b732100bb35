// Joins the stretches that only a brief gap keeps apart.

part of timewarp

// A number of samples.
pub type Gap = Int where it >= 0

// A join may strengthen a change of pace enough to bridge the gap before it, so that's tried again.
// Each join removes two stretches for good, which keeps the time linear.
fn bridge_gaps(pieces: [Stretch], max_gap: Gap, change: PaceChange) -> List<Stretch> {
  proved require is_chain(pieces) and are_judged(pieces, change)
  claim stands_for_pieces(result, pieces, pieces.size, max_gap, change)
  claim leaves_no_gap(result, result.size, max_gap, change)

  var stretches = List<Stretch>()
  for at, piece in pieces {
    invariant stands_for_pieces(stretches, pieces, at, max_gap, change)

    // No gap is left that could be bridged, so only the new piece can lead to a join.
    invariant leaves_no_gap(stretches, stretches.size, max_gap, change)

    proof piece_is_bridged(pieces, at, max_gap)
    stretches.push(piece)
    while stretches is [.., before, gap, after]
        and bridge(before, gap, after, max_gap, change) is some(whole) {
      invariant stands_for_pieces(stretches, pieces, at + 1, max_gap, change)
      invariant leaves_no_gap(stretches, stretches.size - 1, max_gap, change)
      decreases stretches.size

      proof gap_is_bridged(before, gap, after, whole, pieces, max_gap)
      stretches.truncate(stretches.size - 3)
      stretches.push(whole)
    }
  }

  stretches
}

// Makes one stretch of three neighbors, if the middle one is a gap that can be bridged.
fn bridge(
  before: Stretch,
  gap: Stretch,
  after: Stretch,
  max_gap: Gap,
  change: PaceChange,
) -> Stretch? {
  proved require touches(before, gap) and touches(gap, after) and before.verdict != gap.verdict
  claim (result is not none)
    == (is_brief_gap(before, gap, after, max_gap) and is_true_across(before, after, change))
  claim if result is some(whole) { is_made_of(whole, before, gap, after) }

  if gap.verdict != :alike or before.verdict != after.verdict { return none }
  if gap.first.size() > max_gap or gap.second.size() > max_gap { return none }

  var whole = before
  whole.absorb(gap)
  whole.absorb(after)
  if whole.verdict == :different { return whole }

  // The gap dilutes a change of pace, and may even reverse it.
  pace = change.pace(is_slower: whole.verdict == :slower)
  lag = pace.lag(whole.first.size(), whole.second.size())
  if lag.shift >= pace.shift and lag.lead >= 0 { whole } else { none }
}

// The claims about gaps are written in terms of these definitions, which are never compiled.

spec fn is_brief_gap(before: Stretch, gap: Stretch, after: Stretch, max_gap: Int) -> Bool {
  gap.verdict == :alike
    and before.verdict == after.verdict
    and gap.first.end - gap.first.start <= max_gap
    and gap.second.end - gap.second.start <= max_gap
}

// A change of pace from the start of one stretch to the end of a later one meets both thresholds.
spec fn is_true_across(first: Stretch, last: Stretch, change: PaceChange) -> Bool {
  in_first = last.first.end - first.first.start
  in_second = last.second.end - first.second.start
  match first.verdict {
    :slower => change.is_met(in_second, in_first)
    :faster => change.is_met(in_first, in_second)
    :alike | :different => true
  }
}

// No brief gap could be bridged, by itself or with several in a row.
spec fn leaves_no_run(stretches: [Stretch], max_gap: Int, change: PaceChange) -> Bool {
  every last in 0..stretches.size {
    every first in 0..last {
      if is_run(stretches, first, last, max_gap) {
        not is_true_across(stretches[first], stretches[last], change)
      }
    }
  }
}

// From the first to the last, every other stretch is a brief gap.
spec fn is_run(stretches: [Stretch], first: Int, last: Int, max_gap: Int) -> Bool {
  0 <= first < last < stretches.size and (last - first) % 2 == 0 and every at in first + 1..last {
    if (at - first) % 2 == 1 {
      is_brief_gap(stretches[at - 1], stretches[at], stretches[at + 1], max_gap)
    }
  }
}

// The stretch is made of the pieces from start up to end. Each has its verdict, or is a brief gap
// between two that do.
spec fn bridges(stretch: Stretch, pieces: [Stretch], start: Int, end: Int, max_gap: Int) -> Bool {
  spans(stretch, pieces, start, end)
    and pieces[start].verdict == stretch.verdict
    and pieces[end - 1].verdict == stretch.verdict
    and (if stretch.verdict == :alike { end == start + 1 })
    and every at in start + 1..end - 1 {
      pieces[at].verdict == stretch.verdict
        or is_brief_gap(pieces[at - 1], pieces[at], pieces[at + 1], max_gap)
    }
}

spec fn is_bridged(stretch: Stretch, pieces: [Stretch], max_gap: Int) -> Bool {
  any start in 0..pieces.size {
    any end in 1..=pieces.size { bridges(stretch, pieces, start, end, max_gap) }
  }
}

// Each piece that isn't alike lies inside a stretch that has its verdict.
spec fn keeps_verdicts(stretches: [Stretch], pieces: [Stretch]) -> Bool {
  every piece in pieces {
    if piece.verdict != :alike {
      any stretch in stretches { keeps(stretch, piece) }
    }
  }
}

spec fn keeps(stretch: Stretch, piece: Stretch) -> Bool {
  stretch.verdict == piece.verdict
    and stretch.first.start <= piece.first.start
    and piece.first.end <= stretch.first.end
    and stretch.second.start <= piece.second.start
    and piece.second.end <= stretch.second.end
}
