// Series that several files of tests are built from, and the calls that they make on them.
import random
import timewarp {
  Effort, Gap, Limits, PaceChange, Price, Stretch, Tolerance, absolute_difference, align,
  arithmetic_mean, average, squared_difference,
}

// Series of these lengths, whose samples are all 1.
pub fn flat(lengths: [Size]) -> List<List<F64>> { lengths.map(length => List.filled(length, 1.0)) }

// Counts up from 0, and stays in each phase for as many samples as it's told.
pub fn cycle(holds: [Size]) -> List<F64> {
  var samples = List<F64>()
  for phase, hold in holds { samples.grow_by(hold, F64(phase)) }
  samples
}

// The samples 0, 10, 20 and so on. Each hold is one of their positions, and how many times the
// sample there comes.
pub fn ramp(count: Size, holds: [(Int, Size)] = []) -> List<F64> {
  cycle(List.filled_by(count, at => holds.first_where(hold => hold.0 == at)?.1 else 1))
    .map(phase => 10.0 * phase)
}

// Only samples from the same phase of a cycle may be paired.
pub fn phase_distance(a: F64, b: F64) -> F64 {
  if a == b { 0.0 } else { F64.infinity() }
}

// Samples may be paired if they're no more than 1 apart.
pub fn distance_up_to_one(a: F64, b: F64) -> F64 {
  if (a - b).abs() <= 1.0 { (a - b).abs() } else { F64.infinity() }
}

pub data Peak { at: Size, height: F64 }

// Is 0 but for its peaks, which are one sample wide.
pub fn with_peaks(length: Size, peaks: [Peak]) -> List<F64> {
  var samples = List.filled(length, 0.0)
  for peak in peaks { samples[peak.at] = peak.height }
  samples
}

// The force of a press, with noise. Each phase is a number of samples, and the force that it ends
// at.
pub fn press_cycle(phases: [(Size, F64)], edit rng: random.Rng) -> List<F64> {
  var samples = List<F64>(), force = 0.0
  for (count, target) in phases {
    for step in 1..=count {
      samples.push(force + (target - force) * F64(step) / F64(count) + 0.2 * (rng.float() - 0.5))
    }

    force = target
  }

  samples
}

// Waits, rises, holds, falls in two parts and rests. That takes 1,000 samples with a hold of 300.
pub fn press_holding(hold: Size, edit rng: random.Rng) -> List<F64> {
  press_cycle(
    [(100, 0.0), (150, 80.0), (hold, 80.0), (100, 30.0), (150, 0.0), (200, 0.0)],
    edit rng,
  )
}

// The stretches of an alignment by the absolute difference.
pub fn stretches(
  first: [F64],
  second: [F64],
  tolerance: Tolerance,
  change: PaceChange = PaceChange {},
  max_gap: Gap = 0,
) -> List<Stretch> {
  align(first, second, absolute_difference).stretches(tolerance, change, max_gap)
}

// Those stretches as text. It gives one span where that's the same in both series.
pub fn report(
  first: [F64],
  second: [F64],
  tolerance: Tolerance,
  change: PaceChange = PaceChange {},
  max_gap: Gap = 0,
) -> Text {
  stretches(first, second, tolerance, change, max_gap)
    .map(it => {
      in_first = "{it.verdict} {it.first.start}..{it.first.end}"
      if it.first == it.second { in_first } else { "{in_first} {it.second.start}..{it.second.end}" }
    })
    .join(", ")
}

pub type Difference = absolute | squared

pub fn Difference.between(self, a: F64, b: F64) -> F64 {
  match self {
    :absolute => absolute_difference(a, b)
    :squared => squared_difference(a, b)
  }
}

// The average, by the arithmetic mean.
pub fn typical(
  series: [List<F64>],
  limits: Limits = Limits {},
  effort: Effort = Effort {},
  price: Price = 0.0,
  difference: Difference = :squared,
) -> List<F64> {
  average(series, (a, b) => difference.between(a, b), arithmetic_mean, limits, effort, price)
}

// They're the same, but for rounding.
pub fn expect_near(result: [F64], wanted: [F64]) {
  expect result.map(it => it.to_fixed(9)) == wanted.map(it => it.to_fixed(9))
}

// This is their average, however they're shuffled.
pub fn expect_typical(
  series: [List<F64>],
  wanted: [F64],
  limits: Limits = Limits {},
  price: Price = 0.0,
) {
  var rng = random.new(1), shuffled = copy series
  for _ in 0..100 {
    expect_near(typical(shuffled, limits, price: price), wanted)
    rng.shuffle(edit shuffled)
  }
}
