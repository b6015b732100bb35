// Finds the runs of blocks in which one series is faster or slower than the other.

part of timewarp

pub type Ratio = F64 where it > 1.0

// What a stretch needs, to count as faster or slower. Noise makes a pairing wobble, so it needs
// both.
pub data PaceChange {
  // One series takes at least this many times as long as the other. It's rounded down to a multiple
  // of 2^-32, so 11 samples against 10 reach a ratio of 1.1, though that float is a little more.
  min_ratio: Ratio = 1.25,

  // It takes at least this many samples more.
  min_shift: Positive = 5,
}

// Ratios are compared in whole numbers of 1 / ratio_unit. With floats, two changes that each reach
// the ratio could fall short of it once they're joined.
const ratio_unit = 1 << 32

type ScaledRatio = Int where it > ratio_unit

// The clamp changes no verdict, since two lengths under 2^31 have no ratio near either end of it.
fn PaceChange.scaled_ratio(self) -> ScaledRatio {
  claim if 1.000001 <= @min_ratio <= 1e6 {
    (F64(result) / F64(ratio_unit) - @min_ratio).abs() <= 1e-9
  }

  (@min_ratio * F64(ratio_unit)).to_int_clamped(ratio_unit + 1, Int.max_value())
}

// Whether taking `longer` samples to do what took `shorter` meets both thresholds.
spec fn PaceChange.is_met(self, longer: Int, shorter: Int) -> Bool {
  longer - shorter >= @min_shift and longer * ratio_unit >= shorter * @scaled_ratio()
}

spec fn PaceChange.is_met_either_way(self, a: Int, b: Int) -> Bool {
  @is_met(a, b) or @is_met(b, a)
}

// The blocks from start up to end, which aren't alike.
data Finding { verdict: Verdict, start: Size, end: Size }

// The thresholds, for a change in one direction.
data Pace { is_slower: Bool, ratio: ScaledRatio, shift: Positive }

fn PaceChange.pace(self, is_slower: Bool) -> Pace {
  Pace { is_slower, ratio: @scaled_ratio(), shift: @min_shift }
}

fn Pace.verdict(self) -> Verdict {
  if @is_slower { :slower } else { :faster }
}

// How many more samples the slow series has taken than the other, up to some point, and how many
// more than the ratio asks for, in units of 1 / ratio_unit. A run meets both thresholds if its
// shift grows by enough and its lead doesn't fall.
data Lag { shift: Int, lead: i128 }

fn Pace.lag(self, first: Size, second: Size) -> Lag {
  (slow, fast) = if @is_slower { (second, first) } else { (first, second) }
  Lag { shift: slow - fast, lead: i128(slow) * ratio_unit - i128(fast) * @ratio }
}

fn Pace.before(self, block: Stretch) -> Lag { @lag(block.first.start, block.second.start) }
fn Pace.after(self, block: Stretch) -> Lag { @lag(block.first.end, block.second.end) }

// Returns the first block that's different or the first clear change of pace, from this block on.
fn next_finding(blocks: [Stretch], from: Size, change: PaceChange) -> Finding? {
  claim if result is some(found) { from <= found.start and is_true(found, blocks, change) }
  claim every at in from..(result?.start else blocks.size) { blocks[at].verdict != :different }

  // If a lead peaks with too little shift, a later start on the way to that peak has even less.
  // Trying each of them would take quadratic time, so the search in that direction resumes there.
  var next_slower = from, next_faster = from
  for start in from..blocks.size {
    block = blocks[start]
    if block.verdict == :different {
      return Finding { verdict: :different, start, end: start + 1 }
    }

    if block.first.size() == block.second.size() { continue }
    pace = change.pace(is_slower: block.second.size() > block.first.size())
    edit next = if pace.is_slower { next_slower } else { next_faster }
    if start < next { continue }

    end = pace.end_of_climb(blocks, start)
    if start < end and pace.after(blocks[end - 1]).shift - pace.before(block).shift >= pace.shift {
      return Finding { verdict: pace.verdict(), start, end }
    }

    next = end
  }

  none
}

// A clear change begins where one series lingers, never loses its lead, and ends where that lead
// peaks. The search for a higher peak gives up once the lead has fallen by min_shift, so that two
// changes that are far apart aren't reported as one.
fn Pace.end_of_climb(self, blocks: [Stretch], start: Size) -> Size {
  require start < blocks.size
  claim start <= result <= blocks.size
  claim result == start or @after(blocks[result - 1]).lead >= @before(blocks[start]).lead
  claim every at in start..result { blocks[at].verdict != :different }

  opening = @before(blocks[start])
  var peak = opening, end = start
  for at in start..blocks.size {
    if blocks[at].verdict == :different { break }

    lag = @after(blocks[at])
    if lag.lead < opening.lead or lag.lead < peak.lead - i128(@shift) * ratio_unit { break }
    if lag.lead >= peak.lead { (peak, end) = (lag, at + 1) }
  }

  end
}

// Of all the runs between these blocks that meet both thresholds, returns one that ends first. This
// finds the changes that lose their lead on the way, or don't have enough shift until after its
// peak.
fn faint_change(blocks: [Stretch], from: Size, to: Size, change: PaceChange) -> Finding? {
  require from <= to <= blocks.size
  proved require is_chain(blocks) and every at in from..to { blocks[at].verdict != :different }
  claim is_steady(blocks, from, result?.start else to, change)
  claim if result is some(found) {
    from <= found.start and found.end <= to and is_true(found, blocks, change)
  }

  (slower, faster) = (change.pace(is_slower: true), change.pace(is_slower: false))
  var slower_starts = List<Size>(), faster_starts = List<Size>()
  for at in from..to {
    // Trying the starts that were kept is as good as trying every earlier block.
    invariant slower.has_starts(slower_starts, blocks, from, at)
      and faster.has_starts(faster_starts, blocks, from, at)
    invariant is_steady(blocks, from, at, change)

    slower.add_start(edit slower_starts, blocks, at, proof_only(from))
    faster.add_start(edit faster_starts, blocks, at, proof_only(from))
    if slower.change_ending(slower_starts, blocks, at) is some(found) { return found }
    if faster.change_ending(faster_starts, blocks, at) is some(found) { return found }
  }

  none
}

// Keeps the blocks at which a change might start, in order of rising shift and falling lead. Any
// other block has no less of either than one of these, so it would only make a weaker change.
fn Pace.add_start(
  self,
  edit starts: List<Size>,
  blocks: [Stretch],
  at: Size,
  from: ProofOnly<Size>,
) {
  proved require from <= at < blocks.size
    and is_chain(blocks)
    and @has_starts(starts, blocks, from, at)
  claim @has_starts(starts, blocks, from, at + 1)

  lag = @before(blocks[at])
  spec earlier = starts
  while starts.last() is some(last) and @before(blocks[last]).shift >= lag.shift {
    invariant starts.size <= earlier.size and every k in 0..starts.size { starts[k] == earlier[k] }
    invariant every k in starts.size..earlier.size { @is_no_worse(blocks[at], blocks[earlier[k]]) }

    _ = starts.pop()
  }

  if starts.last() is some(last) and @before(blocks[last]).lead <= lag.lead { return }
  starts.push(at)
}

// Of the runs that end with this block and have enough shift, the last to start gains the most
// lead.
fn Pace.change_ending(self, starts: [Size], blocks: [Stretch], at: Size) -> Finding? {
  proved require at < blocks.size and @are_in_order(starts, blocks)
  claim (result is not none) == any start in starts { @is_met(blocks[start], blocks[at]) }
  claim if result is some(found) {
    starts.has(found.start)
      and found.end == at + 1
      and found.verdict == @verdict()
      and @is_met(blocks[found.start], blocks[at])
  }

  end = @after(blocks[at])
  count = starts.partition_point(start => end.shift - @before(blocks[start]).shift >= @shift)
  start = try starts[..count].last()
  if end.lead < @before(blocks[start]).lead { return none }
  Finding { verdict: @verdict(), start, end: at + 1 }
}
