// Each moment of the average comes at the median of its positions in the recordings.
import random
import timewarp { Effort, Limits, align, arithmetic_mean, average }
import ../helpers {
  Peak, cycle, distance_up_to_one, expect_typical, phase_distance, press_cycle, typical, with_peaks,
}

test "one early recording doesn't set the timing, though its height is the most typical" {
  expect_typical(
    [[0, 9, 0, 0, 0, 0], [0, 0, 0, 0, 7, 0], [0, 0, 0, 0, 10, 0], [0, 0, 0, 0, 10, 0]],
    [0, 0, 0, 0, 9, 0],
  )
}

test "a peak comes at its median position" {
  expect_typical(
    [[0, 9, 0, 0, 0, 0, 0], [0, 0, 0, 8, 0, 0, 0], [0, 0, 0, 0, 0, 10, 0]],
    [0, 0, 0, 9, 0, 0, 0],
  )
}

test "of two middle positions, the earlier is taken" {
  expect_typical([[0, 0, 0, 0, 10, 0], [0, 0, 8, 0, 0, 0]], [0, 0, 9, 0, 0, 0])
}

test "a recording with odd timing isn't taken as the start, though its values fit as well" {
  early: List<F64> = [0.0, 9.0, 0.0, 0.0, 0.0, 0.0]
  usual: List<F64> = [0.0, 0.0, 0.0, 0.0, 9.0, 0.0]
  expect typical([early, usual, usual, usual]) == usual
}

test "if cycles differ only in timing and most are the same, that one is the average" (seed: u32) {
  var rng = random.new(seed)
  usual = cycle(List.filled_by(4, _ => 1 + rng.below(6)))
  var cycles = List.filled_by(rng.below(4), _ => cycle(List.filled_by(4, _ => 1 + rng.below(6))))
  cycles.grow_by(cycles.size + 1, usual)
  rng.shuffle(edit cycles)
  expect typical(cycles) == usual
}

test "the timing is the median even if no one recording has it" {
  series: List<List<F64>> = [
    [1, 1, 5, 5, 9, 9, 9, 9, 9, 9],
    [1, 1, 1, 1, 5, 5, 5, 5, 5, 9, 9, 9],
    [1, 1, 1, 1, 1, 1, 5, 9],
  ]

  expect_typical(series, [1, 1, 1, 1, 5, 5, 5, 9, 9, 9])
}

test "every recording has a say in the timing, even if there are more than the starts" {
  early: List<F64> = [0, 9, 0, 0, 0, 0]
  usual: List<F64> = [0, 0, 0, 0, 9, 0]
  expect_typical(List.filled(9, early) + List.filled(11, usual), usual)
}

fn step_up(zeros: Size) -> List<F64> { List.filled(zeros, 0.0) + List.filled(12 - zeros, 9.0) }

test "if the median timing is ruled out, the average has one that isn't" {
  var series = [2, 2, 2, 10].map(zeros => step_up(zeros))
  series.insert(each(0..=4), step_up(6))
  if each(false, true) { series.reverse() }
  expect average(series, phase_distance, arithmetic_mean, Limits { max_stretch: 3 }) == step_up(6)
}

test "of the timings that are left, it has the one nearest the median, whatever the heights" {
  var series = [2, 2, 2, 2, 6, 9].map(zeros => step_up(zeros))
  series.insert(each(0..=6), step_up(3).map(sample => sample + 0.25))
  expect rounded(average(series, distance_up_to_one, arithmetic_mean, Limits { max_stretch: 3 }))
    == step_up(3)
}

// Counts up through four phases, which each last from `shortest` to `longest` samples.
fn draw_cycle(shortest: Size, longest: Size, edit rng: random.Rng) -> List<F64> {
  cycle(List.filled_by(4, _ => shortest + rng.below(longest - shortest + 1)))
}

// The cycle in which each phase ends at the median of where it ends in these.
fn median_cycle(cycles: [List<F64>]) -> List<F64> {
  var samples = List<F64>()
  for phase in 0..4 {
    ends = cycles.map(other => other.count(sample => sample <= F64(phase))).sorted()
    samples.grow_to(ends[(ends.size - 1) / 2], F64(phase))
  }

  samples
}

// Gives each phase of each cycle its own height, and adds noise. Rounding undoes both.
fn roughened(cycles: [List<F64>], edit rng: random.Rng) -> List<List<F64>> {
  cycles.map(samples => {
    offsets = List.filled_by(4, _ => 0.1 * rng.float())
    samples.map(phase => phase + offsets[phase.to_int_clamped(0, 3)] + 0.02 * rng.float())
  })
}

fn rounded(samples: [F64]) -> List<F64> { samples.map(sample => sample.round()) }

test "each phase ends at its median position, for any heights, number and effort" (seed: u32) {
  var rng = random.new(seed)
  cycles = List.filled_by(1 + rng.below(12), _ => draw_cycle(1, 6, edit rng))
  effort = Effort { max_starts: 1 + rng.below(8), max_rounds: 1 + rng.below(8) }
  wanted = median_cycle(cycles)
  expect rounded(typical(roughened(cycles, edit rng), effort: effort)) == wanted
  expect average(cycles, phase_distance, arithmetic_mean, effort: effort) == wanted
}

fn can_match(samples: [F64], other: [F64], limits: Limits) -> Bool {
  _ = align(samples, other, phase_distance, limits) catch _ { return false }
  true
}

// The cycles needn't be within the limits of each other.
test "the timing is the median whenever that's within the limits of every cycle" {
  var rng = random.new(1), tried = 0
  limits = each(
    Limits { max_stretch: 2 },
    Limits { max_stretch: 3 },
    Limits { max_drift: 1 },
    Limits { max_stretch: 3, max_drift: 2 },
  )

  while tried < 100 {
    cycles = List.filled_by(2 + rng.below(4), _ => draw_cycle(1, 6, edit rng))
    wanted = median_cycle(cycles)
    if not cycles.all(other => can_match(wanted, other, limits)) { continue }
    expect typical(cycles, limits) == wanted
    tried += 1
  }
}

test "one very long recording doesn't set the timing under a limit on drift" {
  usual = cycle([6, 2, 2, 2])
  var cycles = List.filled_by(7, index => usual.map(phase => phase + 0.01 * F64(index)))
  cycles.insert(each(0..=7), cycle([6, 7, 7, 8]).map(phase => phase + 0.03))
  expect rounded(typical(cycles, Limits { max_drift: 2 })) == usual
}

test "with a price, what's worth reaching still comes at its median position" {
  expect_typical(
    [[0, 9, 0, 0, 0, 0], [0, 0, 0, 0, 7, 0], [0, 0, 0, 0, 10, 0], [0, 0, 0, 0, 10, 0]],
    [0, 0, 0, 0, 9, 0],
    price: 1.0,
  )
}

// Under limits, the timing is looked for again with wider ones. If lingering were free there, these
// would average to [0, 1.5, 1.5].
test "the price is paid in finding the timing too" {
  limits = each(Limits {}, Limits { max_stretch: 2 }, Limits { max_drift: 2 })
  expect_typical([[0, 3, 3, 0], [0, 0, 3]], [0, 1.5, 2.25], limits, 100.0)
}

test "one odd recording doesn't set the timing at any price, though it may be blurred in" (
  seed: u32,
) {
  var rng = random.new(seed)
  (usual, odd) = (1 + rng.below(10), 1 + rng.below(10))
  var peaks =
    List.filled_by(2 + rng.below(6), _ => Peak { at: usual, height: F64(7 + rng.below(4)) })
  peaks.insert(rng.below(peaks.size + 1), Peak { at: odd, height: F64(7 + rng.below(4)) })
  series = peaks.map(peak => with_peaks(12, [peak]))
  effort = Effort { max_starts: 1 + rng.below(8) }
  result = typical(series, effort: effort, price: each(0.1, 3.0, 10.0, 30.0, 1000.0))
  expect result.find_max_by(sample => sample) == usual
}

test "if the limits make the average longer, its timing stretches evenly" (seed: u32) {
  expect_even_stretch(seed)
}

test "it does so even where another timing would be nearer to the long recording" {
  expect_even_stretch(237)
}

fn expect_even_stretch(seed: u32) {
  var rng = random.new(seed)
  var cycles = List.filled_by(7, _ => draw_cycle(4, 6, edit rng))
  median = median_cycle(cycles)

  // One more is so long that the average has to be twice the median length.
  cycles.push(cycle([24, 24, 24, 6 * median.size - 72]))
  rng.shuffle(edit cycles)
  expect rounded(typical(cycles, Limits { max_stretch: 3 }))
    == median.flat_map(phase => List.filled(2, phase))
}

test "if the limits make the average shorter, a brief peak keeps its place in it" {
  position = each(2..14)
  usual = with_peaks(16, [Peak { at: position, height: 6 }])
  result = typical(List.filled(5, usual) + [List.filled(4, 0.0)], Limits { max_stretch: 3 })
  peak = result.find_max_by(sample => sample) else panic("it's empty")
  expect result.size == 12 and result[peak] == 5.0
  expect (F64(peak) - 0.75 * F64(position)).abs() < 1.0
}

// Waits, closes, holds, opens and rests, in 200 samples. Its force varies from cycle to cycle.
fn press_waiting(wait: Size, edit rng: random.Rng) -> List<F64> {
  force = 80.0 * (0.96 + 0.08 * rng.float())
  press_cycle([(wait, 0.0), (30, force), (60, force), (30, 0.0), (80 - wait, 0.0)], edit rng)
}

// Averages eight cycles, of which one is 25 samples late.
fn expect_press_on_time(limits: Limits, edit rng: random.Rng) {
  late = rng.below(8)
  cycles = List.filled_by(8, index => press_waiting(if index == late { 65 } else { 40 }, edit rng))
  result = typical(cycles, limits)
  expect result.find_where(force => force > 40.0) is some(first) and (first - 55).abs() <= 2
  expect result.find_last_where(force => force > 40.0) is some(last) and (last - 143).abs() <= 2
}

test "one late cycle of a noisy press doesn't make the average late" {
  set_time_limit(120s)
  var rng = random.new(1)
  for _ in 0..20 {
    expect_press_on_time(Limits {}, edit rng)
    expect_press_on_time(Limits { max_stretch: 3 }, edit rng)
  }
}

test "nor does it pull the average along, round by round, if the limits keep it out of step" {
  var rng = random.new(1)
  for _ in 0..5 { expect_press_on_time(Limits { max_drift: 20 }, edit rng) }
}
