// The average's length, and what each of its samples is made of.
import random
import timewarp {
  Effort, Limits, absolute_difference, align, arithmetic_mean, average, squared_difference,
}
import ../helpers { cycle, expect_typical, flat, phase_distance, press_holding, typical }

test "copies of a series average to that series" {
  series: List<F64> = [0.1, 0.7, 0.7, 1e150]
  expect typical(List.filled(each(1, 3), series)) == series
}

test "the mean of huge numbers with opposite signs doesn't overflow" {
  expect arithmetic_mean([1e308, -1e308]) == 0.0
  expect arithmetic_mean([-1.6e308, 1.6e308, 1.6e308, 1.6e308]) == 0.8e308
  expect arithmetic_mean([F64.infinity(), 1.0]) == F64.infinity()
  expect average([[1e308], [-1e308]], (a, b) => min((a - b).abs(), 1.0), arithmetic_mean) == [0.0]
}

test "it averages even where that's no nearer than one of the series" {
  expect average([[0.0], [0.0], [3.0]], absolute_difference, arithmetic_mean) == [1.0]
}

test "a recording that lingers at its peak counts once toward the height" {
  expect_typical(
    [[0, 0, 4, 0, 0, 0, 0], [0, 0, 4, 0, 0, 0, 0], [0, 0, 7, 7, 7, 7, 0]],
    [0, 0, 5, 0, 0, 0, 0],
  )
}

test "the length is the median, or the nearest that the limits allow" {
  expect typical(flat([40, 10, 20, 10, 30])).size == 20
  expect typical(flat([10, 10, 40]), Limits { max_stretch: 2 }).size == 20
  expect typical(flat([10, 35, 35]), Limits { max_stretch: 3, max_drift: 0 }).size == 30
  expect typical(flat([10, 35, 35]), Limits { max_stretch: Int.max_value() }).size == 35
  expect typical(flat([0, 0])).is_empty()
}

test "cycles with the same phases have an average, which has them too" (seed: u32) {
  var rng = random.new(seed)
  cycles = List.filled_by(1 + rng.below(6), _ => cycle(List.filled_by(4, _ => 1 + rng.below(6))))
  var phases = average(cycles, phase_distance, arithmetic_mean)
  phases.dedup()
  expect phases == [0.0, 1.0, 2.0, 3.0]
}

test "a peak has the mean of the heights, however long each is held" (seed: u32) {
  var rng = random.new(seed)
  heights = List.filled_by(1 + rng.below(12), _ => 9.0 + 2.0 * rng.float())
  series = heights.map(height => {
    List.filled(1 + rng.below(6), 0.0) + List.filled(1 + rng.below(20), height) + [0.0]
  })

  peak = typical(series).filter(sample => sample != 0.0)
  expect not peak.is_empty()
  for sample in peak { expect (sample - arithmetic_mean(heights)).abs() < 1e-9 }
}

// Each sample is a set with one name in it, and the mean is their union.
test "every sample of every series counts" (values: List<List<u8>>) {
  if values.is_empty() or values.any(samples => samples.is_empty()) { return }
  series = List.filled_by(values.size, index => List.filled_by(values[index].size, at => {
    (F64(values[index][at]), Set.of([(index, at)]))
  }))

  result = average(
    series,
    (a, b) => squared_difference(a.0, b.0),
    group => {
      (arithmetic_mean(group.map(it => it.0)), Set.of(group.flat_map(it => it.1.keys())))
    },
  )

  expect Set.of(result.flat_map(it => it.1.keys())).size == values.sum(samples => samples.size)
  for (_, names) in result { expect Set.of(names.map(name => name.0)).size == values.size }
}

// A sample's value, and the series and position of each sample that went into it.
data Traced { value: F64, sources: List<(Int, Int)> }

fn traced_mean(group: [Traced]) -> Traced {
  Traced {
    value: arithmetic_mean(group.map(it => it.value)),
    sources: group.flat_map(it => it.sources),
  }
}

// The samples that one series gave to the average run from its first to its last, with none left
// out or repeated, and keep to the limits.
fn expect_paired(typical: [Traced], index: Int, size: Int, limits: Limits) {
  var pairs = List<(Int, Int)>()
  for row, sample in typical {
    for (from, column) in sample.sources {
      if from == index { pairs.push((row, column)) }
    }
  }

  expect pairs[0] == (0, 0) and pairs[pairs.size - 1] == (typical.size - 1, size - 1)
  for at, (row, column) in pairs {
    expect at == 0
      or [(row - 1, column - 1), (row - 1, column), (row, column - 1)].has(pairs[at - 1])
    if limits.max_stretch is some(most) {
      expect pairs.count(it => it.0 == row) <= most and pairs.count(it => it.1 == column) <= most
    }

    if limits.max_drift is some(most) {
      gap = max(row * size - (column + 1) * typical.size, column * typical.size - (row + 1) * size)
      expect gap < most * min(size, typical.size)
    }
  }
}

test "within limits too, every sample counts, and the average can be paired with each series" (
  seed: u32,
) {
  var rng = random.new(seed)
  stretches: List<timewarp.Positive?> = [none, 1, 2, 2, 3, 9]
  drifts: List<Size?> = [none, 0, 1, 3]
  limits = Limits { max_stretch: stretches[rng.below(6)], max_drift: drifts[rng.below(4)] }
  effort = Effort { max_starts: 1 + rng.below(3), max_rounds: 1 + rng.below(3) }
  sizes = List.filled_by(1 + rng.below(4), _ => 1 + rng.below(14))
  series = List.filled_by(sizes.size, index => List.filled_by(sizes[index], at => {
    Traced { value: F64(rng.below(5)), sources: [(index, at)] }
  }))

  price = each(0.0, 0.5, 4.0, 1000.0)
  most = limits.max_stretch else 14
  lengths = List
    .filled_by(14, at => at + 1)
    .filter(length => sizes.all(size => length <= most * size and size <= most * length))
  result = average(series, traced_distance, traced_mean, limits, effort, price) catch e {
    expect e == :no_common_length and lengths.is_empty()
    return
  }

  median = sizes.sorted()[(sizes.size - 1) / 2]
  expect result.size == lengths.min_by(length => (length - median).abs())
  for sample in result {
    values = List.filled_by(series.size, index => {
      own = sample.sources.filter(it => it.0 == index)
      arithmetic_mean(own.map(it => series[index][it.1].value))
    })

    expect sample.value == arithmetic_mean(values)
  }

  for index, samples in series {
    expect_paired(result, index, samples.size, limits)
    expect align(result, samples, traced_distance, limits, price).cost.is_finite()
  }
}

fn traced_distance(a: Traced, b: Traced) -> F64 { squared_difference(a.value, b.value) }

fn deviation(samples: [F64]) -> F64 {
  mean = arithmetic_mean(samples)
  arithmetic_mean(samples.map(sample => (sample - mean) * (sample - mean))).sqrt()
}

test "the average of 20 cycles keeps little of their noise" {
  set_time_limit(120s)
  var rng = random.new(1)
  cycles = List.filled_by(20, _ => press_holding(300, edit rng))
  expect deviation(typical(cycles, Limits { max_stretch: 3 }, price: 1.0)[260..541]) < 0.02
}

test "the average blurs what isn't worth the price of reaching" {
  expect_typical([[1, 0, 1, 0, 1, 0], [0, 1, 0, 1, 0, 1]], List.filled(6, 0.5), price: 10.0)
}
