// Divides an alignment into stretches that differ in pace, in value or not at all.

part of timewarp

// How the second series compares with the first. It's faster where it takes fewer samples to do the
// same thing. Where the values differ, the pairing says little about pace, so `different` wins.
pub type Verdict = alike | faster | slower | different

pub data Stretch {
  verdict: Verdict,
  first: Span,
  second: Span,

  // The largest distance between two samples that are paired in this stretch.
  max_distance: F64,
}

// The second series' speed, as a multiple of the first's.
pub fn Stretch.speed(self) -> F64 { F64(@first.size()) / F64(@second.size()) }

pub type Tolerance = F64 where it >= 0.0
pub type Ratio = F64 where it > 1.0

// What a stretch needs, to count as faster or slower. Noise makes a pairing wobble, so it needs
// both.
pub data PaceChange {
  // One series takes at least this many times as long as the other.
  min_ratio: Ratio = 1.25,

  // It takes at least this many samples more.
  min_shift: Positive = 5,
}

// Lists the stretches in order. They cover each series with no gap or overlap, and neighbors have
// different verdicts. Paired samples that are more than `tolerance` apart really differ.
pub fn Alignment.stretches(
  self,
  tolerance: Tolerance,
  change: PaceChange = PaceChange {},
) -> List<Stretch> {
  claim covers(result, pairing.rows_of(@pairs), pairing.columns_of(@pairs))
  claim every at, pair in @pairs {
    if @distances[at] > tolerance { is_flagged(result, pair) }
  }

  blocks = @blocks(tolerance)
  var stretches = List<Stretch>(), next: Size = 0
  while next < blocks.size {
    decreases blocks.size - next

    (verdict, count) = opening_verdict(blocks[next..], change)
    for at in next..next + count {
      invariant stands_for(stretches, blocks, at)

      push_or_merge(edit stretches, Stretch { ..blocks[at], verdict })
    }

    next += count
  }

  stretches
}

// Cuts the pairing wherever both series move on, which gives the shortest stretches that share no
// sample. They're judged by value alone.
fn Alignment.blocks(self, tolerance: Tolerance) -> List<Stretch> {
  claim covers(result, pairing.rows_of(@pairs), pairing.columns_of(@pairs))
  claim every at, pair in @pairs {
    if @distances[at] > tolerance { is_flagged(result, pair) }
  }

  var blocks = List<Stretch>()
  for at, Pair { first, second } in @pairs {
    invariant covers(blocks, pairing.rows_of(@pairs[..at]), pairing.columns_of(@pairs[..at]))
    invariant every done in 0..at {
      if @distances[done] > tolerance { is_flagged(blocks, @pairs[done]) }
    }

    single = Stretch {
      verdict: if @distances[at] > tolerance { :different } else { :alike },
      first: Span { start: first, end: first + 1 },
      second: Span { start: second, end: second + 1 },
      max_distance: @distances[at],
    }

    if edit blocks.last() is some(block)
        and (first < block.first.end or second < block.second.end) {
      block.absorb(single)
    } else {
      blocks.push(single)
    }
  }

  blocks
}

// Returns the verdict on the first block, and the number of blocks that it holds for.
//
// A change of pace begins where one series lingers. Its lead is the number of samples that it has
// taken beyond what the ratio asks for, and the change ends where that lead peaks. The search for a
// higher peak gives up once the lead has fallen by min_shift, so that two changes that are far
// apart aren't reported as one.
fn opening_verdict(blocks: [Stretch], change: PaceChange) -> (Verdict, Positive) {
  require not blocks.is_empty()
  claim result.1 <= blocks.size
  claim every at in 0..result.1 {
    (blocks[at].verdict == :different) == (result.0 == :different)
  }

  opening = blocks[0]
  if opening.verdict == :different { return (:different, 1) }

  is_slower = opening.second.size() > opening.first.size()
  var peak = 0.0, count = 0, shift = 0
  for at, block in blocks {
    invariant 0 <= count <= at and (count > 0 or shift == 0)

    if block.verdict == :different { break }

    in_first = block.first.end - opening.first.start
    in_second = block.second.end - opening.second.start
    (longer, shorter) = if is_slower { (in_second, in_first) } else { (in_first, in_second) }
    lead = F64(longer) - change.min_ratio * F64(shorter)
    if lead < 0.0 or lead < peak - F64(change.min_shift) { break }
    if lead >= peak { (peak, count, shift) = (lead, at + 1, longer - shorter) }
  }

  if shift < change.min_shift { return (:alike, 1) }
  (if is_slower { :slower } else { :faster }, count)
}

fn push_or_merge(edit stretches: List<Stretch>, next: Stretch) {
  proved require covers(stretches, next.first.start, next.second.start)
  proved require next.first.size() > 0 and next.second.size() > 0
  claim covers(stretches, next.first.end, next.second.end)
  claim every pair: Pair {
    if is_flagged(old stretches, pair) or flags(next, pair) { is_flagged(stretches, pair) }
  }

  if edit stretches.last() is some(last) and last.verdict == next.verdict {
    last.absorb(next)
  } else {
    stretches.push(next)
  }
}

// Extends a stretch to the end of a later one.
fn Stretch.absorb(edit self, later: Stretch) {
  if later.verdict == :different { @verdict = :different }
  @first = Span { start: @first.start, end: later.first.end }
  @second = Span { start: @second.start, end: later.second.end }
  @max_distance = max(@max_distance, later.max_distance)
}

// The claims above are written in terms of these definitions, which are never compiled.

// Each stretch has samples of both series, and starts where the one before it ended.
spec fn covers(stretches: [Stretch], rows: Int, columns: Int) -> Bool {
  last = stretches.last() else return rows == 0 and columns == 0
  stretches[0].first.start == 0
    and stretches[0].second.start == 0
    and last.first.end == rows
    and last.second.end == columns
    and (every it in stretches {
      it.first.start < it.first.end and it.second.start < it.second.end
    })
    and every at in 1..stretches.size {
      stretches[at].first.start == stretches[at - 1].first.end
        and stretches[at].second.start == stretches[at - 1].second.end
    }
}

spec fn flags(stretch: Stretch, pair: Pair) -> Bool {
  stretch.verdict == :different
    and stretch.first.start <= pair.first < stretch.first.end
    and stretch.second.start <= pair.second < stretch.second.end
}

spec fn is_flagged(stretches: [Stretch], pair: Pair) -> Bool {
  any at in 0..stretches.size { flags(stretches[at], pair) }
}

// The stretches cover the first few blocks, and flag all that those do.
spec fn stands_for(stretches: [Stretch], blocks: [Stretch], count: Int) -> Bool {
  require 0 <= count <= blocks.size

  if count == 0 { return stretches.is_empty() }
  covers(stretches, blocks[count - 1].first.end, blocks[count - 1].second.end)
    and every at in 0..count {
      every pair: Pair {
        if flags(blocks[at], pair) { is_flagged(stretches, pair) }
      }
    }
}
