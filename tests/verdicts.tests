// Checks each stretch against the pairs that it stands for, by counting them.
import random
import timewarp { Alignment, Gap, Limits, PaceChange, Span, Stretch, absolute_difference, align }
import ./helpers { cycle }

fn covers(spans: [Span], size: Size) -> Bool {
  var next = 0
  for span in spans {
    if span.start != next or span.size() == 0 { return false }
    next = span.end
  }

  next == size
}

fn is_change(longer: Int, shorter: Int, change: PaceChange) -> Bool {
  longer - shorter >= change.min_shift and F64(longer) >= change.min_ratio * F64(shorter)
}

fn expect_truthful(stretch: Stretch, alignment: Alignment, tolerance: F64, change: PaceChange) {
  var distances = List<F64>(), partners = Map<Int, Int>(), partners_back = Map<Int, Int>()
  for at, pair in alignment.pairs {
    is_inside = stretch.first.start <= pair.first < stretch.first.end
    expect is_inside == (stretch.second.start <= pair.second < stretch.second.end)
    if not is_inside { continue }
    distances.push(alignment.distances[at])
    partners.increment(pair.first)
    partners_back.increment(pair.second)
  }

  expect stretch.max_distance == distances.max()
  expect (stretch.verdict == :different) == (stretch.max_distance > tolerance)
  if stretch.verdict == :different { return }

  // A change of pace is real, and no pause that's long enough by itself goes unreported.
  if stretch.verdict == :slower {
    expect is_change(stretch.second.size(), stretch.first.size(), change)
  } else {
    expect not partners.any((_, count) => is_change(count, 1, change))
  }

  if stretch.verdict == :faster {
    expect is_change(stretch.first.size(), stretch.second.size(), change)
  } else {
    expect not partners_back.any((_, count) => is_change(count, 1, change))
  }
}

// Tries the run from each pair to each later one. If it meets both thresholds and has no real
// difference, then some of it is reported as that change, and it isn't inside the opposite one.
fn expect_no_hidden_change(stretches: [Stretch], alignment: Alignment, change: PaceChange) {
  verdicts = alignment.pairs.map(pair => {
    stretches[stretches.count(stretch => stretch.first.end <= pair.first)].verdict
  })

  for start, from in alignment.pairs {
    var has_slower = false, has_faster = false
    for at in start..alignment.pairs.size {
      if verdicts[at] == :different { break }
      if verdicts[at] == :slower { has_slower = true }
      if verdicts[at] == :faster { has_faster = true }

      to = alignment.pairs[at]
      (in_first, in_second) = (to.first - from.first + 1, to.second - from.second + 1)
      expect has_slower or not is_change(in_second, in_first, change)
      expect has_faster or not is_change(in_first, in_second, change)
    }
  }
}

fn is_brief_gap(stretches: [Stretch], at: Int, max_gap: Gap) -> Bool {
  0 < at < stretches.size - 1
    and stretches[at].verdict == :alike
    and stretches[at - 1].verdict == stretches[at + 1].verdict
    and max(stretches[at].first.size(), stretches[at].second.size()) <= max_gap
}

// One stretch for all of these, or none if their verdict wouldn't be true of it.
fn as_one(run: [Stretch], change: PaceChange) -> Stretch? {
  last = try run.last()
  whole = Stretch {
    verdict: last.verdict,
    first: Span { start: run[0].first.start, end: last.first.end },
    second: Span { start: run[0].second.start, end: last.second.end },
    max_distance: try run.map(it => it.max_distance).max(),
  }

  is_true = match whole.verdict {
    :slower => is_change(whole.second.size(), whole.first.size(), change)
    :faster => is_change(whole.first.size(), whole.second.size(), change)
    else => true
  }

  if is_true { whole } else { none }
}

// A slow model. It makes one stretch of each run of brief gaps and their neighbors. Only where the
// verdict wouldn't be true of the whole run does it go gap by gap.
fn bridged(stretches: [Stretch], max_gap: Gap, change: PaceChange) -> List<Stretch> {
  var joined = List<Stretch>(), start = 0
  while start < stretches.size {
    var end = start + 1
    while is_brief_gap(stretches, end, max_gap) { end += 2 }

    run = stretches[start..end]
    joined += if as_one(run, change) is some(whole) { [whole] } else { gap_by_gap(run, change) }
    start = end
  }

  joined
}

fn gap_by_gap(run: [Stretch], change: PaceChange) -> List<Stretch> {
  for at in 1..run.size by 2 {
    if as_one(run[at - 1..at + 2], change) is some(whole) {
      return gap_by_gap(run[..at - 1] + [whole] + run[at + 2..], change)
    }
  }

  copy run
}

fn expect_verdicts_kept(before: [Stretch], after: [Stretch]) {
  for was in before {
    expect was.verdict == :alike or after.any(now => {
      now.verdict == was.verdict
        and now.first.start <= was.first.start
        and was.first.end <= now.first.end
        and now.second.start <= was.second.start
        and was.second.end <= now.second.end
    })
  }
}

fn expect_true_report(
  first: [F64],
  second: [F64],
  limits: Limits,
  tolerance: timewarp.Tolerance,
  change: PaceChange,
) {
  alignment = align(first, second, absolute_difference, limits)
  unbridged = alignment.stretches(tolerance, change)
  gaps: List<Gap> = [0, 2, 6, Int.max_value()]
  for max_gap in gaps {
    stretches = alignment.stretches(tolerance, change, max_gap)
    expect covers(stretches.map(stretch => stretch.first), first.size)
    expect covers(stretches.map(stretch => stretch.second), second.size)
    for at, stretch in stretches {
      expect at == 0 or stretches[at - 1].verdict != stretch.verdict
      expect_truthful(stretch, alignment, tolerance, change)
    }

    expect_no_hidden_change(stretches, alignment, change)
    expect_verdicts_kept(unbridged, stretches)
    expect stretches == bridged(unbridged, max_gap, change)
  }
}

fn noisy_cycle(edit rng: random.Rng) -> List<F64> {
  holds: List<Size> = List.filled_by(30, _ => if rng.below(3) == 0 { 1 + rng.below(7) } else { 1 })
  cycle(holds).map(value => value + if rng.below(25) == 0 { 0.4 } else { 0.1 * rng.float() })
}

test "stretches cover both series, and each verdict is true" (seed: u32) {
  var rng = random.new(seed)
  first = noisy_cycle(edit rng)
  second = noisy_cycle(edit rng)
  change = PaceChange { min_ratio: 1.01 + 2.0 * rng.float(), min_shift: 1 + rng.below(6) }
  expect_true_report(first, second, Limits { max_stretch: 7 }, 0.25, change)
}

test "the verdicts are true of any series, tolerance and thresholds" (
  first: List<u8>,
  second: List<u8>,
  tolerance: timewarp.Tolerance,
  change: PaceChange,
) {
  if first.is_empty() != second.is_empty() { return }
  expect_true_report(
    first.map(it => F64(it)),
    second.map(it => F64(it)),
    Limits {},
    tolerance,
    change,
  )
}

// Makes two series that rise by 1 at each step. A positive step holds its value for that many more
// samples in the second series, and a negative one in the first. At none, their values differ.
fn rising(steps: [Int?]) -> (List<F64>, List<F64>) {
  var first = List<F64>(), second = List<F64>()
  for value, step in steps {
    first.grow_by(1 + max(-(step else 0), 0), F64(value))
    second.grow_by(1 + max(step else 0, 0), F64(value) + if step is none { 0.4 } else { 0.0 })
  }

  (first, second)
}

test "the verdicts are true of every short pattern of pauses and differences" {
  change = PaceChange { min_ratio: each(1.25, 2.0), min_shift: each(1, 3) }
  choices: List<Int?> = [0, 1, 2, -1, -2, none]
  for pattern in 0..6.pow(5) {
    (first, second) = rising(List.filled_by(5, at => choices[pattern / 6.pow(at) % 6]))
    expect_true_report(first, second, Limits {}, 0.25, change)
  }
}

// Pauses of a sample or two, scattered thinly, add up to changes that only just count.
test "the verdicts are true of a pace that's near the thresholds" (seed: u32) {
  var rng = random.new(seed)
  (pauses, hurries) = (rng.below(5), rng.below(5))
  (first, second) = rising(List.filled_by(80, _ => {
    draw = rng.below(12)
    if draw < pauses {
      1 + rng.below(3)
    } else if draw < pauses + hurries {
      -1 - rng.below(3)
    } else {
      0
    }
  }))

  change = PaceChange { min_ratio: 1.0 + F64(1 + rng.below(8)) / 8.0, min_shift: 1 + rng.below(9) }
  expect_true_report(first, second, Limits {}, 0.25, change)
}

// Short pauses far apart are too weak to join, until a long one comes after them.
test "the verdicts are true of pauses of all sizes, with gaps between them" (seed: u32) {
  var rng = random.new(seed), steps = List<Int?>()
  direction = if rng.below(2) == 0 { 1 } else { -1 }
  for _ in 0..8 {
    steps.push(direction * (3 + rng.below(if rng.below(4) == 0 { 20 } else { 2 })))
    for _ in 0..rng.below(12) {
      steps.push(if rng.below(6) == 0 { -direction } else { 0 })
    }
  }

  (first, second) = rising(steps)
  change = PaceChange { min_ratio: 1.0 + F64(1 + rng.below(8)) / 8.0, min_shift: 3 }
  expect_true_report(first, second, Limits {}, 0.25, change)
}
