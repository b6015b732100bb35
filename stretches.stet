// Divides an alignment into stretches that differ in pace, in value or not at all.

part of timewarp

// How the second series compares with the first. It's faster where it takes fewer samples to do the
// same thing. Where the values differ, the pairing says little about pace, so `different` wins.
pub type Verdict = alike | faster | slower | different

pub data Stretch {
  verdict: Verdict,
  first: Span,
  second: Span,

  // The largest distance between two samples that are paired in this stretch.
  max_distance: F64,
}

// The second series' speed, as a multiple of the first's.
pub fn Stretch.speed(self) -> F64 { F64(@first.size()) / F64(@second.size()) }

pub type Tolerance = F64 where it >= 0.0

// Lists the stretches in order. They cover each series with no gap or overlap, and neighbors have
// different verdicts. Paired samples that are more than `tolerance` apart really differ, and any
// part of the pairing that meets both of `change`'s thresholds is kept out of an `alike` stretch.
pub fn Alignment.stretches(
  self,
  tolerance: Tolerance,
  change: PaceChange = PaceChange {},
) -> List<Stretch> {
  claim covers(result, pairing.rows_of(@pairs), pairing.columns_of(@pairs))
  claim every at, pair in @pairs {
    if @distances[at] > tolerance { is_flagged(result, pair) }
  }

  blocks = @blocks(tolerance)
  var stretches = List<Stretch>(), next: Size = 0
  while next < blocks.size {
    decreases blocks.size - next

    found = next_finding(blocks, next, change) else {
      push_remainder(edit stretches, blocks, next, blocks.size, change)
      break
    }

    push_remainder(edit stretches, blocks, next, found.start, change)
    push_or_merge(edit stretches, joined(blocks, found.start, found.end, found.verdict))
    next = found.end
  }

  stretches
}

// Cuts the pairing wherever both series move on, which gives the shortest stretches that share no
// sample. They're judged by value alone.
fn Alignment.blocks(self, tolerance: Tolerance) -> List<Stretch> {
  claim covers(result, pairing.rows_of(@pairs), pairing.columns_of(@pairs))
  claim every at, pair in @pairs {
    if @distances[at] > tolerance { is_flagged(result, pair) }
  }

  var blocks = List<Stretch>()
  for at, Pair { first, second } in @pairs {
    invariant covers(blocks, pairing.rows_of(@pairs[..at]), pairing.columns_of(@pairs[..at]))
    invariant every done in 0..at {
      if @distances[done] > tolerance { is_flagged(blocks, @pairs[done]) }
    }

    single = Stretch {
      verdict: if @distances[at] > tolerance { :different } else { :alike },
      first: Span { start: first, end: first + 1 },
      second: Span { start: second, end: second + 1 },
      max_distance: @distances[at],
    }

    if edit blocks.last() is some(block)
        and (first < block.first.end or second < block.second.end) {
      block.absorb(single)
    } else {
      blocks.push(single)
    }
  }

  blocks
}

// Adds the blocks that lie between two findings. They're alike, apart from any faint changes of
// pace.
fn push_remainder(
  edit stretches: List<Stretch>,
  blocks: [Stretch],
  start: Size,
  end: Size,
  change: PaceChange,
) {
  var next = start
  while faint_change(blocks, next, end, change) is some(found) {
    decreases end - next

    if next < found.start { stretches.push(joined(blocks, next, found.start, :alike)) }
    push_or_merge(edit stretches, joined(blocks, found.start, found.end, found.verdict))
    next = found.end
  }

  if next < end { stretches.push(joined(blocks, next, end, :alike)) }
}

// Makes one stretch of the blocks from start up to end.
fn joined(blocks: [Stretch], start: Size, end: Size, verdict: Verdict) -> Stretch {
  require start < end <= blocks.size

  var stretch = Stretch { ..blocks[start], verdict }
  for at in start + 1..end { stretch.absorb(blocks[at]) }
  stretch
}

fn push_or_merge(edit stretches: List<Stretch>, next: Stretch) {
  proved require covers(stretches, next.first.start, next.second.start)
  proved require next.first.size() > 0 and next.second.size() > 0
  claim covers(stretches, next.first.end, next.second.end)
  claim every pair: Pair {
    if is_flagged(old stretches, pair) or flags(next, pair) { is_flagged(stretches, pair) }
  }

  if edit stretches.last() is some(last) and last.verdict == next.verdict {
    last.absorb(next)
  } else {
    stretches.push(next)
  }
}

// Extends a stretch to the end of a later one.
fn Stretch.absorb(edit self, later: Stretch) {
  if later.verdict == :different { @verdict = :different }
  @first = Span { start: @first.start, end: later.first.end }
  @second = Span { start: @second.start, end: later.second.end }
  @max_distance = max(@max_distance, later.max_distance)
}

// The claims above are written in terms of these definitions, which are never compiled.

// Each stretch has samples of both series, and starts where the one before it ended.
spec fn covers(stretches: [Stretch], rows: Int, columns: Int) -> Bool {
  last = stretches.last() else return rows == 0 and columns == 0
  stretches[0].first.start == 0
    and stretches[0].second.start == 0
    and last.first.end == rows
    and last.second.end == columns
    and (every it in stretches {
      it.first.start < it.first.end and it.second.start < it.second.end
    })
    and every at in 1..stretches.size {
      stretches[at].first.start == stretches[at - 1].first.end
        and stretches[at].second.start == stretches[at - 1].second.end
    }
}

spec fn flags(stretch: Stretch, pair: Pair) -> Bool {
  stretch.verdict == :different
    and stretch.first.start <= pair.first < stretch.first.end
    and stretch.second.start <= pair.second < stretch.second.end
}

spec fn is_flagged(stretches: [Stretch], pair: Pair) -> Bool {
  any at in 0..stretches.size { flags(stretches[at], pair) }
}
