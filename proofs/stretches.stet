// What's known of the blocks and of the pieces that are made from them, and the proof that this
// makes each piece true of the pairs. Nothing here is compiled.

part of timewarp

// Each block comes after all those before it, and touches the last of them.
spec fn is_chain(blocks: [Stretch]) -> Bool {
  covers(blocks, rows_in(blocks, blocks.size), columns_in(blocks, blocks.size))
    and (every block in blocks { block.max_distance >= 0.0 })
    and every later in 0..blocks.size {
      every earlier in 0..later {
        blocks[earlier].first.end <= blocks[later].first.start
          and blocks[earlier].second.end <= blocks[later].second.start
      }
    }
}

// How many samples of each series the first few blocks have.
spec fn rows_in(blocks: [Stretch], count: Int) -> Int {
  if 0 < count <= blocks.size { blocks[count - 1].first.end } else { 0 }
}

spec fn columns_in(blocks: [Stretch], count: Int) -> Int {
  if 0 < count <= blocks.size { blocks[count - 1].second.end } else { 0 }
}

// These are the blocks of the first `count` pairs.
spec fn are_blocks(blocks: [Stretch], alignment: Alignment, tolerance: F64, count: Int) -> Bool {
  pairs = alignment.pairs
  0 <= count <= pairs.size
    and is_chain(blocks)
    and rows_in(blocks, blocks.size) == (if count == 0 { 0 } else { pairs[count - 1].first + 1 })
    and columns_in(blocks, blocks.size)
      == (if count == 0 { 0 } else { pairs[count - 1].second + 1 })
    and (every block in blocks { is_summary(block, pairs, alignment.distances, count) })
    and (every block in blocks {
      (block.verdict == :different) == (block.max_distance > tolerance)
    })
    and every at in 0..count {
      if can_cut(pairs, at) {
        any k in 0..blocks.size { starts_at(blocks[k], pairs[at]) }
      }
    }
}

spec fn starts_at(block: Stretch, pair: Pair) -> Bool {
  block.first.start == pair.first and block.second.start == pair.second
}

// The next pair either starts a block, or extends the last.
proof fn blocks_grow(
  earlier: [Stretch],
  blocks: [Stretch],
  alignment: Alignment,
  tolerance: F64,
  at: Int,
) {
  require 0 <= at < alignment.pairs.size, are_blocks(earlier, alignment, tolerance, at)

  spec pairs = alignment.pairs
  spec pair = pairs[at]
  spec distance = alignment.distances[at]
  spec is_new = at == 0 or not pairing.lingers(pairs[at - 1], pair)

  require blocks.size > 0, blocks.size == earlier.size + Int(is_new)

  spec last = blocks[blocks.size - 1]

  require every k in 0..blocks.size - 1 { identical(blocks[k], earlier[k]) }
  require last.first.end == pair.first + 1, last.second.end == pair.second + 1
  require (last.verdict == :different) == (last.max_distance > tolerance)
  require if is_new {
    last.first.start == pair.first
      and last.second.start == pair.second
      and last.max_distance == distance
  } else {
    was = earlier[earlier.size - 1]
    last.first.start == was.first.start
      and last.second.start == was.second.start
      and last.max_distance == max(was.max_distance, distance)
  }

  claim are_blocks(blocks, alignment, tolerance, at + 1)

  if at > 0 { prove pairing.is_step(pairs[at - 1], pair) }
  prove distance >= 0.0

  prove is_chain(blocks)
  prove every k in 0..blocks.size - 1 { is_summary(blocks[k], pairs, alignment.distances, at + 1) }

  prove is_summary(last, pairs, alignment.distances, at + 1)
}

// The stretch is made of the blocks from start up to end, and is only different if they all are.
spec fn joins(stretch: Stretch, blocks: [Stretch], start: Int, end: Int) -> Bool {
  spans(stretch, blocks, start, end) and every at in start..end {
    (blocks[at].verdict == :different) == (stretch.verdict == :different)
  }
}

spec fn is_joined(stretch: Stretch, blocks: [Stretch]) -> Bool {
  any start in 0..blocks.size {
    any end in 1..=blocks.size { joins(stretch, blocks, start, end) }
  }
}

spec fn is_true(found: Finding, blocks: [Stretch], change: PaceChange) -> Bool {
  found.start < found.end <= blocks.size
    and found.verdict != :alike
    and (found.verdict == :different
      or change.pace(found.verdict == :slower).is_met(blocks[found.start], blocks[found.end - 1]))
    and every at in found.start..found.end {
      (blocks[at].verdict == :different) == (found.verdict == :different)
    }
}

// The pieces are made of the first `count` blocks.
spec fn stands_for(pieces: [Stretch], blocks: [Stretch], count: Int, change: PaceChange) -> Bool {
  0 <= count <= blocks.size
    and covers(pieces, rows_in(blocks, count), columns_in(blocks, count))
    and (every piece in pieces { is_joined(piece, blocks) })
    and (every piece in pieces { has_true_pace(piece, change) })
    and (every piece in pieces {
      if piece.verdict == :alike { is_steady_inside(piece, blocks, change) }
    })
    and every at in 1..pieces.size { pieces[at - 1].verdict != pieces[at].verdict }
}

spec fn ends_alike(pieces: [Stretch]) -> Bool {
  pieces.last() is some(last) and last.verdict == :alike
}

// Each verdict on pace is true, and differs from the one before.
spec fn are_judged(stretches: [Stretch], change: PaceChange) -> Bool {
  (every stretch in stretches { has_true_pace(stretch, change) })
    and every at in 1..stretches.size { stretches[at - 1].verdict != stretches[at].verdict }
}

// Each stretch is true of the values that it has, and none that's alike hides a change of pace.
spec fn are_summaries(
  stretches: [Stretch],
  alignment: Alignment,
  tolerance: F64,
  change: PaceChange,
) -> Bool {
  pairs = alignment.pairs
  (every stretch in stretches { is_summary(stretch, pairs, alignment.distances, pairs.size) })
    and (every stretch in stretches {
      (stretch.verdict == :different) == (stretch.max_distance > tolerance)
    })
    and every stretch in stretches {
      if stretch.verdict == :alike { hides_no_change(stretch, pairs, change) }
    }
}

spec fn are_pieces(
  pieces: [Stretch],
  alignment: Alignment,
  tolerance: F64,
  change: PaceChange,
) -> Bool {
  is_chain(pieces)
    and covers(pieces, pairing.rows_of(alignment.pairs), pairing.columns_of(alignment.pairs))
    and are_judged(pieces, change)
    and are_summaries(pieces, alignment, tolerance, change)
}

proof fn neighbors_join(
  left: Stretch,
  right: Stretch,
  both: Stretch,
  blocks: [Stretch],
  middle: Int,
  end: Int,
) {
  require is_chain(blocks), is_joined(left, blocks), joins(right, blocks, middle, end)
  require left.first.end == right.first.start
  require left.verdict == right.verdict, both.verdict == left.verdict
  require both.first.start == left.first.start, both.second.start == left.second.start
  require both.first.end == right.first.end, both.second.end == right.second.end
  require both.max_distance == max(left.max_distance, right.max_distance)
  claim is_joined(both, blocks)

  prove every start in 0..blocks.size {
    every stop in 1..=blocks.size {
      if joins(left, blocks, start, stop) { joins(both, blocks, start, end) }
    }
  } by {
    prove stop == middle
  }
}

proof fn cover_is_in_order(stretches: [Stretch], rows: Int, columns: Int) {
  require covers(stretches, rows, columns)
  claim every later in 0..stretches.size {
    every earlier in 0..later {
      stretches[earlier].first.end <= stretches[later].first.start
        and stretches[earlier].second.end <= stretches[later].second.start
    }
  }

  decreases stretches.size

  if stretches.last() is some(last) {
    cover_is_in_order(stretches[..stretches.size - 1], last.first.start, last.second.start)
  }
}

// Some stretch has each row that they cover.
proof fn has_row(stretches: [Stretch], rows: Int, columns: Int, row: Int) {
  require covers(stretches, rows, columns), 0 <= row < rows
  claim any at in 0..stretches.size { is_inside(stretches[at].first, row) }
  decreases stretches.size

  last = stretches[stretches.size - 1]
  if row < last.first.start {
    has_row(stretches[..stretches.size - 1], last.first.start, last.second.start, row)
  }
}

proof fn joined_is_summary(
  stretch: Stretch,
  blocks: [Stretch],
  start: Int,
  end: Int,
  alignment: Alignment,
) {
  spec pairs = alignment.pairs
  spec distances = alignment.distances

  require is_chain(blocks), covers(blocks, pairing.rows_of(pairs), pairing.columns_of(pairs))
  require every block in blocks { is_summary(block, pairs, distances, pairs.size) }
  require spans(stretch, blocks, start, end)

  claim is_summary(stretch, pairs, distances, pairs.size)

  prove every at in 0..pairs.size {
    is_inside(stretch.first, pairs[at].first) == is_inside(stretch.second, pairs[at].second)
      and if is_inside(stretch.first, pairs[at].first) { distances[at] <= stretch.max_distance }
  } by {
    has_row(blocks, pairing.rows_of(pairs), pairing.columns_of(pairs), pairs[at].first)
    if blocks.find_where(block => is_inside(block.first, pairs[at].first)) is some(k) {
      prove is_inside(blocks[k].second, pairs[at].second)
        and distances[at] <= blocks[k].max_distance
      prove is_inside(stretch.second, pairs[at].second) == (start <= k < end)
    }
  }
}

proof fn pieces_are_true(
  pieces: [Stretch],
  blocks: [Stretch],
  alignment: Alignment,
  tolerance: F64,
) {
  spec pairs = alignment.pairs
  spec distances = alignment.distances

  require are_blocks(blocks, alignment, tolerance, pairs.size)
  require every piece in pieces { is_joined(piece, blocks) }

  claim every piece in pieces {
    is_summary(piece, pairs, distances, pairs.size)
      and (piece.verdict == :different) == (piece.max_distance > tolerance)
  }

  prove every piece in pieces {
    every start in 0..blocks.size {
      every end in 1..=blocks.size {
        if joins(piece, blocks, start, end) {
          is_summary(piece, pairs, distances, pairs.size)
            and (piece.verdict == :different) == (piece.max_distance > tolerance)
        }
      }
    }
  } by {
    joined_is_summary(piece, blocks, start, end, alignment)
  }
}
