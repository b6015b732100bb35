// Divides an alignment into stretches that differ in pace, in value or not at all.

part of timewarp

// How the second series compares with the first. It's faster where it takes fewer samples to do the
// same thing. Where the values differ, the pairing says little about pace, so `different` wins.
pub type Verdict = alike | faster | slower | different

pub data Stretch {
  verdict: Verdict,
  first: Span,
  second: Span,

  // The largest distance between two samples that are paired in this stretch.
  max_distance: F64,
}

// The second series' speed, as a multiple of the first's.
pub fn Stretch.speed(self) -> F64 { F64(@first.size()) / F64(@second.size()) }

pub type Tolerance = F64 where it >= 0.0
pub type Ratio = F64 where it > 1.0

// What a stretch needs, to count as faster or slower. Noise makes a pairing wobble, so it needs
// both.
pub data PaceChange {
  // One series takes at least this many times as long as the other.
  min_ratio: Ratio = 1.25,

  // It takes at least this many samples more.
  min_shift: Positive = 5,
}

// Lists the stretches in order. They cover each series with no gap or overlap, and neighbors have
// different verdicts. Paired samples that are more than `tolerance` apart really differ.
pub fn Alignment.stretches(
  self,
  tolerance: Tolerance,
  change: PaceChange = PaceChange {},
) -> List<Stretch> {
  blocks = @blocks(tolerance)
  var stretches = List<Stretch>(), next: Size = 0
  while next < blocks.size {
    (verdict, count) = opening_verdict(blocks[next..], change)
    for block in blocks[next..next + count] {
      push_or_merge(edit stretches, Stretch { ..block, verdict })
    }

    next += count
  }

  stretches
}

// Cuts the pairing wherever both series move on, which gives the shortest stretches that share no
// sample. They're judged by value alone.
fn Alignment.blocks(self, tolerance: Tolerance) -> List<Stretch> {
  var blocks = List<Stretch>()
  for at, Pair { first, second } in @pairs {
    single = Stretch {
      verdict: if @distances[at] > tolerance { :different } else { :alike },
      first: Span { start: first, end: first + 1 },
      second: Span { start: second, end: second + 1 },
      max_distance: @distances[at],
    }

    if edit blocks.last() is some(block)
        and (first < block.first.end or second < block.second.end) {
      block.absorb(single)
    } else {
      blocks.push(single)
    }
  }

  blocks
}

// Returns the verdict on the first block, and the number of blocks that it holds for.
//
// A change of pace begins where one series lingers. Its lead is the number of samples that it has
// taken beyond what the ratio asks for, and the change ends where that lead peaks. The search for a
// higher peak gives up once the lead has fallen by min_shift, so that two changes that are far
// apart aren't reported as one.
fn opening_verdict(blocks: [Stretch], change: PaceChange) -> (Verdict, Positive) {
  opening = blocks[0]
  if opening.verdict == :different { return (:different, 1) }

  is_slower = opening.second.size() > opening.first.size()
  var peak = 0.0, count = 0, shift = 0
  for at, block in blocks {
    if block.verdict == :different { break }

    in_first = block.first.end - opening.first.start
    in_second = block.second.end - opening.second.start
    (longer, shorter) = if is_slower { (in_second, in_first) } else { (in_first, in_second) }
    lead = F64(longer) - change.min_ratio * F64(shorter)
    if lead < 0.0 or lead < peak - F64(change.min_shift) { break }
    if lead >= peak { (peak, count, shift) = (lead, at + 1, longer - shorter) }
  }

  if shift < change.min_shift { return (:alike, 1) }
  (if is_slower { :slower } else { :faster }, count)
}

fn push_or_merge(edit stretches: List<Stretch>, next: Stretch) {
  if edit stretches.last() is some(last) and last.verdict == next.verdict {
    last.absorb(next)
  } else {
    stretches.push(next)
  }
}

// Extends a stretch to the end of a later one.
fn Stretch.absorb(edit self, later: Stretch) {
  if later.verdict == :different { @verdict = :different }
  @first = Span { start: @first.start, end: later.first.end }
  @second = Span { start: @second.start, end: later.second.end }
  @max_distance = max(@max_distance, later.max_distance)
}
