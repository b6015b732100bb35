// What the search for changes of pace keeps track of, and the proof that it leaves none inside an
// alike piece. Nothing here is compiled.

part of timewarp

// The run from one block through another meets both thresholds.
spec fn Pace.is_met(self, first: Stretch, last: Stretch) -> Bool {
  @after(last).shift - @before(first).shift >= @shift and @after(last).lead >= @before(first).lead
}

// Any run that meets them from the other block also does from this one.
spec fn Pace.is_no_worse(self, block: Stretch, other: Stretch) -> Bool {
  @before(block).shift <= @before(other).shift and @before(block).lead <= @before(other).lead
}

spec fn Pace.are_in_order(self, starts: [Size], blocks: [Stretch]) -> Bool {
  (every start in starts { start < blocks.size }) and every later in 0..starts.size {
    every earlier in 0..later {
      @before(blocks[starts[earlier]]).shift < @before(blocks[starts[later]]).shift
        and @before(blocks[starts[earlier]]).lead > @before(blocks[starts[later]]).lead
    }
  }
}

// The starts are among these blocks, and each of these blocks has a start that's no worse.
spec fn Pace.has_starts(self, starts: [Size], blocks: [Stretch], from: Int, to: Int) -> Bool {
  0 <= from
    and to <= blocks.size
    and @are_in_order(starts, blocks)
    and (every start in starts { from <= start < to })
    and every at in from..to {
      any k in 0..starts.size { @is_no_worse(blocks[starts[k]], blocks[at]) }
    }
}

spec fn is_change(first: Stretch, last: Stretch, change: PaceChange) -> Bool {
  change.pace(true).is_met(first, last) or change.pace(false).is_met(first, last)
}

// No run of these blocks is a change of pace.
spec fn is_steady(blocks: [Stretch], from: Int, to: Int, change: PaceChange) -> Bool {
  0 <= from and to <= blocks.size and every last in from..to {
    every first in from..=last { not is_change(blocks[first], blocks[last], change) }
  }
}

spec fn is_steady_inside(stretch: Stretch, blocks: [Stretch], change: PaceChange) -> Bool {
  every last in 0..blocks.size {
    every first in 0..=last {
      if stretch.first.start <= blocks[first].first.start
          and blocks[last].first.end <= stretch.first.end {
        not is_change(blocks[first], blocks[last], change)
      }
    }
  }
}

// Comparing two lags is the same as comparing the run's two lengths.
proof fn lags_match_lengths(first: Stretch, last: Stretch, change: PaceChange) {
  spec in_first = last.first.end - first.first.start
  spec in_second = last.second.end - first.second.start

  claim change.pace(true).is_met(first, last) == change.is_met(in_second, in_first)
  claim change.pace(false).is_met(first, last) == change.is_met(in_first, in_second)
}

proof fn run_is_steady(
  stretch: Stretch,
  blocks: [Stretch],
  alignment: Alignment,
  tolerance: F64,
  change: PaceChange,
  first: Int,
  last: Int,
) {
  spec pairs = alignment.pairs

  require are_blocks(blocks, alignment, tolerance, pairs.size)
  require is_joined(stretch, blocks), is_steady_inside(stretch, blocks, change)
  require 0 <= first <= last < pairs.size, can_cut(pairs, first), can_cut(pairs, last + 1)
  require is_inside(stretch.first, pairs[first].first), is_inside(stretch.first, pairs[last].first)

  claim not change.is_met_either_way(
    pairs[last].first - pairs[first].first + 1,
    pairs[last].second - pairs[first].second + 1,
  )

  prove any k in 0..blocks.size { starts_at(blocks[k], pairs[first]) }
  opening = blocks.find_where(block => starts_at(block, pairs[first])) else 0
  following = if last + 1 < pairs.size {
    blocks.find_where(block => starts_at(block, pairs[last + 1])) else 0
  } else {
    blocks.size
  }

  prove starts_at(blocks[opening], pairs[first])
  prove blocks[following - 1].first.end == pairs[last].first + 1
  prove blocks[following - 1].second.end == pairs[last].second + 1
  prove not is_change(blocks[opening], blocks[following - 1], change)
}

proof fn alike_pieces_are_steady(
  pieces: [Stretch],
  blocks: [Stretch],
  alignment: Alignment,
  tolerance: F64,
  change: PaceChange,
) {
  spec pairs = alignment.pairs

  require are_blocks(blocks, alignment, tolerance, pairs.size)
  require stands_for(pieces, blocks, blocks.size, change)

  claim every piece in pieces {
    if piece.verdict == :alike { hides_no_change(piece, pairs, change) }
  }

  prove every piece in pieces {
    every last in 0..pairs.size {
      every first in 0..=last {
        if piece.verdict == :alike
            and is_inside(piece.first, pairs[first].first)
            and is_inside(piece.first, pairs[last].first)
            and can_cut(pairs, first)
            and can_cut(pairs, last + 1) {
          not change.is_met_either_way(
            pairs[last].first - pairs[first].first + 1,
            pairs[last].second - pairs[first].second + 1,
          )
        }
      }
    }
  } by {
    run_is_steady(piece, blocks, alignment, tolerance, change, first, last)
  }
}
