// Divides an alignment into stretches that differ in pace, in value or not at all.
//
// That takes three steps. Each gives a list of `Stretch` that covers both series, and each of the
// later two only joins neighbors in the list before it.
// 1. A *block* is a shortest part of the pairing that keeps each sample with all its partners. It's
//    judged by value alone, so it's `alike` or `different`, and its neighbor may be the same.
// 2. A *piece* is a run of blocks that's judged by pace as well (pace.stet). Neighboring pieces
//    have different verdicts.
// 3. A *stretch* is what the caller gets. It's one piece, or several that are joined across brief
//    gaps (gaps.stet). With a `max_gap` of 0, the stretches are the pieces.

part of timewarp

// How the second series compares with the first. It's faster where it takes fewer samples to do the
// same thing. Where the values differ, the pairing says little about pace, so `different` wins.
pub type Verdict = alike | faster | slower | different

pub data Stretch {
  verdict: Verdict,
  first: Span,
  second: Span,

  // The largest distance between two samples that are paired in this stretch.
  max_distance: F64,
}

// The second series' speed, as a multiple of the first's.
pub fn Stretch.speed(self) -> F64 { F64(@first.size()) / F64(@second.size()) }

pub type Tolerance = F64 where it >= 0.0

// Lists the stretches in order. They cover each series with no gap or overlap, and neighbors have
// different verdicts. Paired samples that are more than `tolerance` apart really differ, and any
// part of the pairing that meets both of `change`'s thresholds is kept out of an `alike` stretch.
// Two stretches with the same verdict are joined across an `alike` one that has no more than
// `max_gap` samples in each series, unless that would leave a change of pace short of a threshold.
pub fn Alignment.stretches(
  self,
  tolerance: Tolerance,
  change: PaceChange = PaceChange {},
  max_gap: Gap = 0,
) -> List<Stretch> {
  claim never panics
  claim terminates
  claim covers(result, pairing.rows_of(@pairs), pairing.columns_of(@pairs))
  claim every at, pair in @pairs {
    if @distances[at] > tolerance { is_flagged(result, pair) }
  }

  claim every stretch in result { is_summary(stretch, @pairs, @distances, @pairs.size) }
  claim every stretch in result {
    (stretch.verdict == :different) == (stretch.max_distance > tolerance)
  }

  claim every stretch in result { has_true_pace(stretch, change) }
  claim every stretch in result {
    if stretch.verdict == :alike { hides_no_change(stretch, @pairs, change) }
  }

  claim every at in 1..result.size { result[at - 1].verdict != result[at].verdict }

  // Only brief gaps are bridged, and one only stays where the joined verdict wouldn't be true.
  claim if max_gap == 0 { identical(result, @pieces(tolerance, change)) }
  claim every stretch in result { is_bridged(stretch, @pieces(tolerance, change), max_gap) }
  claim leaves_no_run(result, max_gap, change)
  claim keeps_verdicts(result, @pieces(tolerance, change))

  pieces = @pieces(tolerance, change)
  spec unbridged = pieces
  stretches = if max_gap == 0 { pieces } else { bridge_gaps(pieces, max_gap, change) }
  proof bridging_is_true(stretches, unbridged, self, tolerance, change, max_gap)
  proof no_run_is_left(
    stretches,
    pairing.rows_of(@pairs),
    pairing.columns_of(@pairs),
    max_gap,
    change,
  )
  stretches
}

// Joins the blocks into pieces.
fn Alignment.pieces(self, tolerance: Tolerance, change: PaceChange) -> List<Stretch> {
  claim are_pieces(result, self, tolerance, change)

  blocks = @blocks(tolerance)
  var pieces = List<Stretch>(), next: Size = 0
  while next < blocks.size {
    // Each pass ends with a finding, so an alike piece is never joined to another.
    invariant stands_for(pieces, blocks, next, change) and not ends_alike(pieces)
    decreases blocks.size - next

    found = next_finding(blocks, next, change) else {
      push_remainder(edit pieces, blocks, next, blocks.size, change)
      break
    }

    push_remainder(edit pieces, blocks, next, found.start, change)
    push_finding(edit pieces, blocks, found, proof_only(change))
    next = found.end
  }

  proof pieces_are_true(pieces, blocks, self, tolerance)
  proof alike_pieces_are_steady(pieces, blocks, self, tolerance, change)
  proof cover_is_in_order(pieces, pairing.rows_of(@pairs), pairing.columns_of(@pairs))
  pieces
}

// Cuts the pairing into blocks, wherever both series move on.
fn Alignment.blocks(self, tolerance: Tolerance) -> List<Stretch> {
  claim are_blocks(result, self, tolerance, @pairs.size)

  var blocks = List<Stretch>()
  for at, Pair { first, second } in @pairs {
    invariant are_blocks(blocks, self, tolerance, at)

    single = Stretch {
      verdict: if @distances[at] > tolerance { :different } else { :alike },
      first: Span { start: first, end: first + 1 },
      second: Span { start: second, end: second + 1 },
      max_distance: @distances[at],
    }

    spec earlier = blocks
    if edit blocks.last() is some(block)
        and (first < block.first.end or second < block.second.end) {
      block.absorb(single)
    } else {
      blocks.push(single)
    }

    proof blocks_grow(earlier, blocks, self, tolerance, at)
  }

  blocks
}

// Adds the blocks that lie between two findings. They're alike, apart from any faint changes of
// pace.
fn push_remainder(
  edit pieces: List<Stretch>,
  blocks: [Stretch],
  start: Size,
  end: Size,
  change: PaceChange,
) {
  proved require is_chain(blocks) and start <= end <= blocks.size
  proved require stands_for(pieces, blocks, start, change) and not ends_alike(pieces)
  proved require every at in start..end { blocks[at].verdict != :different }
  claim stands_for(pieces, blocks, end, change)

  var next = start
  while faint_change(blocks, next, end, change) is some(found) {
    decreases end - next

    push_alike(edit pieces, blocks, next, found.start, proof_only(change))
    push_finding(edit pieces, blocks, found, proof_only(change))
    next = found.end
  }

  push_alike(edit pieces, blocks, next, end, proof_only(change))
}

fn push_alike(
  edit pieces: List<Stretch>,
  blocks: [Stretch],
  start: Size,
  end: Size,
  change: ProofOnly<PaceChange>,
) {
  proved require is_steady(blocks, start, end, change)
  proved require is_chain(blocks) and start <= end <= blocks.size
  proved require stands_for(pieces, blocks, start, change) and not ends_alike(pieces)
  proved require every at in start..end { blocks[at].verdict != :different }
  claim stands_for(pieces, blocks, end, change)

  if start == end { return }
  next = joined(blocks, start, end, :alike)
  proof lags_match_lengths(blocks[start], blocks[end - 1], change)
  prove has_true_pace(next, change)
  prove is_steady_inside(next, blocks, change)
  pieces.push(next)
}

fn push_finding(
  edit pieces: List<Stretch>,
  blocks: [Stretch],
  found: Finding,
  change: ProofOnly<PaceChange>,
) {
  proved require is_chain(blocks) and is_true(found, blocks, change)
  proved require stands_for(pieces, blocks, found.start, change)
  claim stands_for(pieces, blocks, found.end, change) and not ends_alike(pieces)

  next = joined(blocks, found.start, found.end, found.verdict)
  prove has_true_pace(next, change)
  if edit pieces.last() is some(last) and last.verdict == next.verdict {
    spec earlier = last
    last.absorb(next)
    proof neighbors_join(earlier, next, last, blocks, found.start, found.end)
    prove has_true_pace(earlier, change)
    prove has_true_pace(last, change)
  } else {
    pieces.push(next)
  }
}

// Makes one piece of the blocks from start up to end.
fn joined(blocks: [Stretch], start: Size, end: Size, verdict: Verdict) -> Stretch {
  require start < end <= blocks.size
  proved require is_chain(blocks)
  proved require every at in start..end {
    (blocks[at].verdict == :different) == (verdict == :different)
  }

  claim result.verdict == verdict and joins(result, blocks, start, end)

  var piece = Stretch { ..blocks[start], verdict }
  for at in start + 1..end { piece.absorb(blocks[at]) }

  piece
}

// Extends a stretch to the end of a later one.
fn Stretch.absorb(edit self, later: Stretch) {
  proved require @first.start <= later.first.end and @second.start <= later.second.end

  if later.verdict == :different { @verdict = :different }
  @first = Span { start: @first.start, end: later.first.end }
  @second = Span { start: @second.start, end: later.second.end }
  @max_distance = max(@max_distance, later.max_distance)
}

// The claims above are written in terms of these definitions, which are never compiled.

// Each stretch has samples of both series, and starts where the one before it ended.
spec fn covers(stretches: [Stretch], rows: Int, columns: Int) -> Bool {
  last = stretches.last() else return rows == 0 and columns == 0
  stretches[0].first.start == 0
    and stretches[0].second.start == 0
    and last.first.end == rows
    and last.second.end == columns
    and (every it in stretches {
      it.first.start < it.first.end and it.second.start < it.second.end
    })
    and every at in 1..stretches.size {
      stretches[at].first.start == stretches[at - 1].first.end
        and stretches[at].second.start == stretches[at - 1].second.end
    }
}

// The stretch has the samples of the parts from start up to end, and the largest of their
// distances. The parts are blocks or pieces.
spec fn spans(stretch: Stretch, parts: [Stretch], start: Int, end: Int) -> Bool {
  0 <= start < end <= parts.size
    and stretch.first.start == parts[start].first.start
    and stretch.second.start == parts[start].second.start
    and stretch.first.end == parts[end - 1].first.end
    and stretch.second.end == parts[end - 1].second.end
    and (every at in start..end { parts[at].max_distance <= stretch.max_distance })
    and any at in start..end { parts[at].max_distance == stretch.max_distance }
}

spec fn flags(stretch: Stretch, pair: Pair) -> Bool {
  stretch.verdict == :different
    and stretch.first.start <= pair.first < stretch.first.end
    and stretch.second.start <= pair.second < stretch.second.end
}

spec fn is_flagged(stretches: [Stretch], pair: Pair) -> Bool {
  any at in 0..stretches.size { flags(stretches[at], pair) }
}

spec fn is_inside(span: Span, position: Int) -> Bool { span.start <= position < span.end }

// Of the first `count` pairs, the stretch has both samples or neither, and its `max_distance` is
// the largest distance among those that it has.
spec fn is_summary(stretch: Stretch, pairs: [Pair], distances: [F64], count: Int) -> Bool {
  0 <= count <= pairs.size
    and pairs.size == distances.size
    and (every at in 0..count {
      is_inside(stretch.first, pairs[at].first) == is_inside(stretch.second, pairs[at].second)
        and if is_inside(stretch.first, pairs[at].first) { distances[at] <= stretch.max_distance }
    })
    and any at in 0..count {
      is_inside(stretch.first, pairs[at].first) and distances[at] == stretch.max_distance
    }
}

// A stretch that's called faster or slower meets both thresholds, and one that's alike doesn't.
spec fn has_true_pace(stretch: Stretch, change: PaceChange) -> Bool {
  in_first = stretch.first.end - stretch.first.start
  in_second = stretch.second.end - stretch.second.start
  match stretch.verdict {
    :slower => change.is_met(in_second, in_first)
    :faster => change.is_met(in_first, in_second)
    :alike => not change.is_met_either_way(in_first, in_second)
    :different => true
  }
}

// Nor does any run of pairs inside it, among those that keep each sample with all its partners.
spec fn hides_no_change(stretch: Stretch, pairs: [Pair], change: PaceChange) -> Bool {
  every last in 0..pairs.size {
    every first in 0..=last {
      (from, to) = (pairs[first], pairs[last])
      if is_inside(stretch.first, from.first)
          and is_inside(stretch.first, to.first)
          and can_cut(pairs, first)
          and can_cut(pairs, last + 1) {
        not change.is_met_either_way(to.first - from.first + 1, to.second - from.second + 1)
      }
    }
  }
}

// No sample has partners on both sides of a cut just before this pair.
spec fn can_cut(pairs: [Pair], at: Int) -> Bool {
  at <= 0 or at >= pairs.size or not pairing.lingers(pairs[at - 1], pairs[at])
}
