// The proof that bridging gaps keeps each stretch true of the pairs. Nothing here is compiled.

part of timewarp

// The stretches are made of the first `count` pieces.
spec fn stands_for_pieces(
  stretches: [Stretch],
  pieces: [Stretch],
  count: Int,
  max_gap: Int,
  change: PaceChange,
) -> Bool {
  0 <= count <= pieces.size
    and covers(stretches, rows_in(pieces, count), columns_in(pieces, count))
    and (every stretch in stretches { is_bridged(stretch, pieces, max_gap) })
    and are_judged(stretches, change)
    and if stretches.last() is some(last) {
      count > 0 and last.verdict == pieces[count - 1].verdict
    }
}

// Among the first `count` stretches, no brief gap could be bridged.
spec fn leaves_no_gap(stretches: [Stretch], count: Int, max_gap: Int, change: PaceChange) -> Bool {
  count <= stretches.size and every at in 2..count {
    if is_brief_gap(stretches[at - 2], stretches[at - 1], stretches[at], max_gap) {
      not is_true_across(stretches[at - 2], stretches[at], change)
    }
  }
}

spec fn touches(left: Stretch, right: Stretch) -> Bool {
  left.first.end == right.first.start and left.second.end == right.second.start
}

spec fn is_made_of(whole: Stretch, before: Stretch, gap: Stretch, after: Stretch) -> Bool {
  whole.verdict == before.verdict
    and whole.first.start == before.first.start
    and whole.second.start == before.second.start
    and whole.first.end == after.first.end
    and whole.second.end == after.second.end
    and identical(
      whole.max_distance,
      max(max(before.max_distance, gap.max_distance), after.max_distance),
    )
}

proof fn piece_is_bridged(pieces: [Stretch], at: Int, max_gap: Int) {
  require is_chain(pieces), 0 <= at < pieces.size
  claim is_bridged(pieces[at], pieces, max_gap)

  prove bridges(pieces[at], pieces, at, at + 1, max_gap)
}

proof fn gap_is_bridged(
  before: Stretch,
  gap: Stretch,
  after: Stretch,
  whole: Stretch,
  pieces: [Stretch],
  max_gap: Int,
) {
  require is_chain(pieces), touches(before, gap), touches(gap, after)
  require is_bridged(before, pieces, max_gap), is_bridged(gap, pieces, max_gap)
  require is_bridged(after, pieces, max_gap)
  require is_brief_gap(before, gap, after, max_gap), before.verdict != :alike
  require is_made_of(whole, before, gap, after)
  claim is_bridged(whole, pieces, max_gap)

  (start, middle) = run_of(before, pieces, max_gap)
  (gap_start, gap_end) = run_of(gap, pieces, max_gap)
  (resume, end) = run_of(after, pieces, max_gap)
  prove gap_start == middle and gap_end == middle + 1 and resume == middle + 1
  prove is_brief_gap(pieces[middle - 1], pieces[middle], pieces[middle + 1], max_gap)
  prove spans(whole, pieces, start, end)
  prove bridges(whole, pieces, start, end, max_gap)
}

// Where the pieces of a stretch start and end.
spec fn run_of(stretch: Stretch, pieces: [Stretch], max_gap: Int) -> (Int, Int) {
  opaque

  claim if is_chain(pieces) and is_bridged(stretch, pieces, max_gap) {
    bridges(stretch, pieces, result.0, result.1, max_gap)
  }

  start = pieces.find_where(piece => piece.first.start == stretch.first.start) else 0
  last = pieces.find_where(piece => piece.first.end == stretch.first.end) else 0
  (start, last + 1)
}

proof fn bridged_is_true(
  stretch: Stretch,
  pieces: [Stretch],
  alignment: Alignment,
  tolerance: F64,
  change: PaceChange,
  max_gap: Int,
) {
  spec pairs = alignment.pairs

  require are_pieces(pieces, alignment, tolerance, change), is_bridged(stretch, pieces, max_gap)

  claim is_summary(stretch, pairs, alignment.distances, pairs.size)
  claim (stretch.verdict == :different) == (stretch.max_distance > tolerance)
  claim if stretch.verdict == :alike { hides_no_change(stretch, pairs, change) }

  (start, end) = run_of(stretch, pieces, max_gap)
  joined_is_summary(stretch, pieces, start, end, alignment)
  prove if stretch.verdict == :alike {
    stretch.first == pieces[start].first and hides_no_change(pieces[start], pairs, change)
  }
}

proof fn verdict_is_kept(stretches: [Stretch], pieces: [Stretch], max_gap: Int, at: Int) {
  spec rows = rows_in(pieces, pieces.size)
  spec columns = columns_in(pieces, pieces.size)

  require is_chain(pieces), covers(stretches, rows, columns)
  require every stretch in stretches { is_bridged(stretch, pieces, max_gap) }
  require 0 <= at < pieces.size, pieces[at].verdict != :alike

  claim any stretch in stretches { keeps(stretch, pieces[at]) }

  row = pieces[at].first.start
  has_row(stretches, rows, columns, row)
}

proof fn bridging_is_true(
  stretches: [Stretch],
  pieces: [Stretch],
  alignment: Alignment,
  tolerance: F64,
  change: PaceChange,
  max_gap: Int,
) {
  spec pairs = alignment.pairs

  require are_pieces(pieces, alignment, tolerance, change)
  require covers(stretches, pairing.rows_of(pairs), pairing.columns_of(pairs))
  require identical(stretches, pieces)
    or every stretch in stretches { is_bridged(stretch, pieces, max_gap) }

  claim every stretch in stretches { is_bridged(stretch, pieces, max_gap) }
  claim are_summaries(stretches, alignment, tolerance, change)
  claim keeps_verdicts(stretches, pieces)
  claim every at, pair in pairs {
    if alignment.distances[at] > tolerance { is_flagged(stretches, pair) }
  }

  prove every at in 0..pieces.size { is_bridged(pieces[at], pieces, max_gap) } by {
    piece_is_bridged(pieces, at, max_gap)
  }

  prove every stretch in stretches {
    is_summary(stretch, pairs, alignment.distances, pairs.size)
      and (stretch.verdict == :different) == (stretch.max_distance > tolerance)
      and if stretch.verdict == :alike { hides_no_change(stretch, pairs, change) }
  } by {
    bridged_is_true(stretch, pieces, alignment, tolerance, change, max_gap)
  }

  prove every at in 0..pieces.size {
    if pieces[at].verdict != :alike {
      any stretch in stretches { keeps(stretch, pieces[at]) }
    }
  } by {
    verdict_is_kept(stretches, pieces, max_gap, at)
  }

  prove every at, pair in pairs {
    if alignment.distances[at] > tolerance { is_flagged(stretches, pair) }
  } by {
    has_row(stretches, pairing.rows_of(pairs), pairing.columns_of(pairs), pair.first)
  }
}

// If two changes of pace fall short when joined, the first has lost its lead by the end of the gap.
proof fn gap_outweighs(before: Stretch, after: Stretch, change: PaceChange) {
  spec pace = change.pace(before.verdict == :slower)

  require before.verdict is :slower | :faster, after.verdict == before.verdict
  require before.first.start <= after.first.start, before.second.start <= after.second.start
  require has_true_pace(after, change), not is_true_across(before, after, change)

  claim pace.is_met(after, after), not pace.is_met(before, after)
  claim pace.before(after).lead < pace.before(before).lead
}

proof fn run_falls_short(
  stretches: [Stretch],
  first: Int,
  last: Int,
  max_gap: Int,
  change: PaceChange,
) {
  require is_run(stretches, first, last, max_gap), are_judged(stretches, change)
  require covers(
    stretches,
    rows_in(stretches, stretches.size),
    columns_in(stretches, stretches.size),
  )
  require leaves_no_gap(stretches, stretches.size, max_gap, change)

  spec pace = change.pace(stretches[first].verdict == :slower)

  claim stretches[first].verdict is :slower | :faster
  claim stretches[last].verdict == stretches[first].verdict
  claim pace.before(stretches[last]).lead < pace.before(stretches[first]).lead
  claim pace.is_met(stretches[last], stretches[last])
  claim not pace.is_met(stretches[first], stretches[last])

  decreases last

  prove is_brief_gap(stretches[last - 2], stretches[last - 1], stretches[last], max_gap)
  gap_outweighs(stretches[last - 2], stretches[last], change)
  if first < last - 2 { run_falls_short(stretches, first, last - 2, max_gap, change) }
}

proof fn no_run_is_left(
  stretches: [Stretch],
  rows: Int,
  columns: Int,
  max_gap: Int,
  change: PaceChange,
) {
  require covers(stretches, rows, columns), are_judged(stretches, change)
  require leaves_no_gap(stretches, stretches.size, max_gap, change)
  claim leaves_no_run(stretches, max_gap, change)

  prove every last in 0..stretches.size {
    every first in 0..last {
      if is_run(stretches, first, last, max_gap) {
        not is_true_across(stretches[first], stretches[last], change)
      }
    }
  } by {
    run_falls_short(stretches, first, last, max_gap, change)
  }
}
