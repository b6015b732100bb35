import random
import timewarp {
  Effort, Limits, absolute_difference, align, arithmetic_mean, average, squared_difference,
}
import ./helpers { cycle, distance_up_to_one, expect_typical, phase_distance, typical }

fn flat(lengths: [Size]) -> List<List<F64>> { lengths.map(length => List.filled(length, 1.0)) }

test "peaks at different times average to one peak" {
  expect typical([[0.0, 8.0, 0.0, 0.0, 0.0], [0.0, 0.0, 9.0, 0.0, 0.0], [0.0, 0.0, 0.0, 10.0, 0.0]])
    == [0.0, 0.0, 9.0, 0.0, 0.0]
}

test "copies of a series average to that series" {
  series: List<F64> = [0.1, 0.7, 0.7, 1e150]
  expect typical(List.filled(each(1, 3), series)) == series
}

test "the mean of huge numbers with opposite signs doesn't overflow" {
  expect arithmetic_mean([1e308, -1e308]) == 0.0
  expect arithmetic_mean([-1.6e308, 1.6e308, 1.6e308, 1.6e308]) == 0.8e308
  expect arithmetic_mean([F64.infinity(), 1.0]) == F64.infinity()
  expect average([[1e308], [-1e308]], (a, b) => min((a - b).abs(), 1.0), arithmetic_mean) == [0.0]
}

test "it averages even where that's no nearer than one of the series" {
  expect average([[0.0], [0.0], [3.0]], absolute_difference, arithmetic_mean) == [1.0]
}

test "an odd recording isn't taken as the start" {
  series: List<List<F64>> = [[0.0, 0.0, 0.0, 0.0], [0.0, 6.0, 0.0, 0.0], [0.0, 0.0, 6.0, 0.0]]
  expect typical(series) == [0.0, 4.0, 0.0, 0.0]
  expect typical(series, effort: Effort { max_starts: 1 }) == [0.0, 2.0, 2.0, 0.0]
}

test "a recording with odd timing isn't taken as the start, though its values fit as well" {
  early: List<F64> = [0.0, 9.0, 0.0, 0.0, 0.0, 0.0]
  usual: List<F64> = [0.0, 0.0, 0.0, 0.0, 9.0, 0.0]
  expect typical([early, usual, usual, usual]) == usual
}

test "a recording that lingers at its peak counts once toward the height" {
  expect_typical(
    [[0, 0, 4, 0, 0, 0, 0], [0, 0, 4, 0, 0, 0, 0], [0, 0, 7, 7, 7, 7, 0]],
    [0, 0, 5, 0, 0, 0, 0],
  )
}

test "the series nearest the typical length is the first start" {
  series: List<List<F64>> = [List.filled(5, 0.0), [0.0, 6.0, 0.0, 0.0], [0.0, 6.0, 0.0]]
  expect typical(series, effort: Effort { max_starts: 1, max_rounds: 1 }) == [0.0, 4.0, 0.0, 0.0]
}

test "the length is the median, or the nearest that the limits allow" {
  expect typical(flat([40, 10, 20, 10, 30])).size == 20
  expect typical(flat([10, 10, 40]), Limits { max_stretch: 2 }).size == 20
  expect typical(flat([10, 35, 35]), Limits { max_stretch: 3, max_drift: 0 }).size == 30
  expect typical(flat([10, 35, 35]), Limits { max_stretch: Int.max_value() }).size == 35
  expect typical(flat([0, 0])).is_empty()
}

test "it says why there's no average" {
  expect typical([]) fails :no_series
  expect typical(flat([10, 41]), Limits { max_stretch: 2 }) fails :no_common_length
  expect typical(flat([0, 3])) fails :no_common_length
  expect typical([[1.0, 2.0], [1.0, F64.nan()]]) fails :bad_sample(1, 1)
  expect typical([[1.0], [1e200]]) fails :cannot_align(1, :infinite_total)
  expect "{timewarp.AverageError.cannot_align(1, :too_long)}".starts_with("can't align series 1")
}

test "a start that can't be aligned with every series is passed over" {
  // Shrinking the second series to three samples leaves out its 2.
  cycles: List<List<F64>> = [[1.0, 2.0, 3.0], [1.0, 1.0, 1.0, 2.0, 3.0, 3.0]]
  expect average(cycles, phase_distance, arithmetic_mean) == [1.0, 2.0, 3.0]
  expect average([[0.0], [1.0], [2.0]], distance_up_to_one, arithmetic_mean) == [1.0]
}

test "the nearest start is passed over too, if its first round can't be aligned" {
  var series: List<List<F64>> = [[1.0, 3.0, 1.0], [2.0, 0.0, 1.0], [1.0, 2.0, 2.0]]
  expect average(series, distance_up_to_one, arithmetic_mean) == [1.0, 2.0, 4.0 / 3.0]

  // Here no start is left. The first leads to [7/6, 7/3, 7/6], which has no partner for a 0.
  series[2] = [1.0, 0.0, 2.0]
  expect average(series, distance_up_to_one, arithmetic_mean) fails :cannot_align(
    _, :infinite_total,
  )
}

test "if every start is ruled out, it names the series that's in the way" {
  var series = List.filled(3, List.filled(1, 0.0))
  odd = each(0..=3)
  series.insert(odd, [5.0])
  expect average(series, distance_up_to_one, arithmetic_mean) fails :cannot_align(
    named, :infinite_total,
  ) and named == odd
}

test "a bad distance from a guess isn't passed over" {
  expect average([[1.0], [2.0]], absolute_difference, _ => F64.nan()) fails :cannot_align(
    0,
    :bad_distance(_),
  )
}

test "cycles with the same phases have an average, which has them too" (seed: u32) {
  var rng = random.new(seed)
  cycles = List.filled_by(1 + rng.below(6), _ => cycle(List.filled_by(4, _ => 1 + rng.below(6))))
  var phases = average(cycles, phase_distance, arithmetic_mean)
  phases.dedup()
  expect phases == [0.0, 1.0, 2.0, 3.0]
}

test "if cycles differ only in timing and most are the same, that one is the average" (seed: u32) {
  var rng = random.new(seed)
  usual = cycle(List.filled_by(4, _ => 1 + rng.below(6)))
  var cycles = List.filled_by(rng.below(4), _ => cycle(List.filled_by(4, _ => 1 + rng.below(6))))
  cycles.grow_by(cycles.size + 1, usual)
  rng.shuffle(edit cycles)
  expect typical(cycles) == usual
}

test "a peak has the mean of the heights, however long each is held" (seed: u32) {
  var rng = random.new(seed)
  heights = List.filled_by(1 + rng.below(12), _ => 9.0 + 2.0 * rng.float())
  series = heights.map(height => {
    List.filled(1 + rng.below(6), 0.0) + List.filled(1 + rng.below(20), height) + [0.0]
  })

  peak = typical(series).filter(sample => sample != 0.0)
  expect not peak.is_empty()
  for sample in peak { expect (sample - arithmetic_mean(heights)).abs() < 1e-9 }
}

fn has_average(series: [List<F64>], limits: Limits, effort: Effort) -> Bool {
  _ = average(series, distance_up_to_one, arithmetic_mean, limits, effort) catch _ { return false }
  true
}

test "more effort never turns an average into a failure" (seed: u32) {
  var rng = random.new(seed)
  limits = Limits { max_stretch: timewarp.Positive.of(rng.below(4)) }
  for _ in 0..20 {
    series = List.filled_by(4, _ => List.filled_by(3 + rng.below(3), _ => 2.0 * rng.float()))
    for max_starts in 1..=3 {
      if not has_average(series, limits, Effort { max_starts, max_rounds: 1 }) { continue }
      expect has_average(series, limits, Effort { max_starts: max_starts + 1, max_rounds: 1 })
      expect has_average(series, limits, Effort { max_starts, max_rounds: 20 })
    }
  }
}

// Each sample is a set with one name in it, and the mean is their union.
test "every sample of every series counts" (values: List<List<u8>>) {
  if values.is_empty() or values.any(samples => samples.is_empty()) { return }
  series = List.filled_by(values.size, index => List.filled_by(values[index].size, at => {
    (F64(values[index][at]), Set.of([(index, at)]))
  }))

  result = average(
    series,
    (a, b) => squared_difference(a.0, b.0),
    group => {
      (arithmetic_mean(group.map(it => it.0)), Set.of(group.flat_map(it => it.1.keys())))
    },
  )

  expect Set.of(result.flat_map(it => it.1.keys())).size == values.sum(samples => samples.size)
  for (_, names) in result { expect Set.of(names.map(name => name.0)).size == values.size }
}

// A sample's value, and the series and position of each sample that went into it.
data Traced { value: F64, sources: List<(Int, Int)> }

fn traced_mean(group: [Traced]) -> Traced {
  Traced {
    value: arithmetic_mean(group.map(it => it.value)),
    sources: group.flat_map(it => it.sources),
  }
}

// The samples that one series gave to the average run from its first to its last, with none left
// out or repeated, and keep to the limits.
fn expect_paired(typical: [Traced], index: Int, size: Int, limits: Limits) {
  var pairs = List<(Int, Int)>()
  for row, sample in typical {
    for (from, column) in sample.sources {
      if from == index { pairs.push((row, column)) }
    }
  }

  expect pairs[0] == (0, 0) and pairs[pairs.size - 1] == (typical.size - 1, size - 1)
  for at, (row, column) in pairs {
    expect at == 0
      or [(row - 1, column - 1), (row - 1, column), (row, column - 1)].has(pairs[at - 1])
    if limits.max_stretch is some(most) {
      expect pairs.count(it => it.0 == row) <= most and pairs.count(it => it.1 == column) <= most
    }

    if limits.max_drift is some(most) {
      gap = max(row * size - (column + 1) * typical.size, column * typical.size - (row + 1) * size)
      expect gap < most * min(size, typical.size)
    }
  }
}

test "within limits too, every sample counts, and the average can be paired with each series" (
  seed: u32,
) {
  var rng = random.new(seed)
  stretches: List<timewarp.Positive?> = [none, 1, 2, 2, 3, 9]
  drifts: List<Size?> = [none, 0, 1, 3]
  limits = Limits { max_stretch: stretches[rng.below(6)], max_drift: drifts[rng.below(4)] }
  effort = Effort { max_starts: 1 + rng.below(3), max_rounds: 1 + rng.below(3) }
  sizes = List.filled_by(1 + rng.below(4), _ => 1 + rng.below(14))
  series = List.filled_by(sizes.size, index => List.filled_by(sizes[index], at => {
    Traced { value: F64(rng.below(5)), sources: [(index, at)] }
  }))

  price = each(0.0, 0.5, 4.0, 1000.0)
  most = limits.max_stretch else 14
  lengths = List
    .filled_by(14, at => at + 1)
    .filter(length => sizes.all(size => length <= most * size and size <= most * length))
  result = average(series, traced_distance, traced_mean, limits, effort, price) catch e {
    expect e == :no_common_length and lengths.is_empty()
    return
  }

  median = sizes.sorted()[(sizes.size - 1) / 2]
  expect result.size == lengths.min_by(length => (length - median).abs())
  for sample in result {
    values = List.filled_by(series.size, index => {
      own = sample.sources.filter(it => it.0 == index)
      arithmetic_mean(own.map(it => series[index][it.1].value))
    })

    expect sample.value == arithmetic_mean(values)
  }

  for index, samples in series {
    expect_paired(result, index, samples.size, limits)
    expect align(result, samples, traced_distance, limits, price).cost.is_finite()
  }
}

fn traced_distance(a: Traced, b: Traced) -> F64 { squared_difference(a.value, b.value) }

// The totals of aligning these samples with each series, added up.
fn summed_totals(samples: [F64], series: [List<F64>], limits: Limits) -> F64 {
  var total = 0.0
  for other in series {
    total += align(samples, other, squared_difference, limits).total
  }

  total
}

test "rounds help, and with no lingering the average is as near as any of the series" (
  values: [[u8; 6]; 4],
) {
  series = values.map(samples => samples.map(value => F64(value)))
  limits = Limits { max_stretch: 3 }
  rough = summed_totals(typical(series, limits, Effort { max_rounds: 1 }), series, limits)
  expect summed_totals(typical(series, limits), series, limits) <= rough

  // The mean is rounded, so it can miss the best value by a little.
  even = Limits { max_stretch: 1 }
  plain = summed_totals(typical(series, even, Effort { max_rounds: 1 }), series, even)
  for samples in series { expect plain <= summed_totals(samples, series, even) + 1e-6 }
}

// The total counts each pair, and the average counts each series.
test "a series that lingers counts once, even if that leaves the average further from them all" {
  series: List<List<F64>> = [
    [0, 0, 0, 0, 0, 0],
    [0, 0, 0, 0, 0, 0],
    [0, 0, 0, 2, 5, 0],
    [0, 0, 0, 0, 2, 0],
  ]
  limits = Limits { max_stretch: 3 }
  result = typical(series, limits, Effort { max_rounds: 1 })
  expect result == [0.0, 0.0, 0.0, 0.0, (3.5 + 2.0) / 4.0, 0.0]
  expect summed_totals(result, series, limits) > summed_totals(series[3], series, limits)
}

// A mean doesn't minimize absolute differences, so with those a round can make the guess worse.
test "a later round is kept if it helps, and only then" {
  price = each(0.0, 1.0, 3.0)
  var rng = random.new(1), helped = 0
  for _ in 0..50 {
    series = List.filled_by(4, _ => List.filled_by(8, _ => F64(rng.below(10))))
    var costs = List<F64>()
    for max_rounds in 1..=4 {
      result = average(
        series,
        absolute_difference,
        arithmetic_mean,
        effort: Effort { max_rounds },
        price: price,
      )
      var cost = 0.0
      for other in series {
        cost += align(result, other, absolute_difference, price: price).cost
      }

      costs.push(cost)
    }

    expect costs.reversed().is_sorted()
    if costs[3] < costs[0] { helped += 1 }
  }

  expect helped > 0
}
