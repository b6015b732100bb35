// How the average is searched for: its starts, its rounds, and why it may fail.
import random
import timewarp {
  Effort, Limits, absolute_difference, align, arithmetic_mean, average, squared_difference,
}
import ../helpers { distance_up_to_one, flat, phase_distance, typical }

test "an odd recording isn't taken as the start" {
  series: List<List<F64>> = [[0.0, 0.0, 0.0, 0.0], [0.0, 6.0, 0.0, 0.0], [0.0, 0.0, 6.0, 0.0]]
  expect typical(series) == [0.0, 4.0, 0.0, 0.0]
  expect typical(series, effort: Effort { max_starts: 1 }) == [0.0, 2.0, 2.0, 0.0]
}

test "the series nearest the typical length is the first start" {
  series: List<List<F64>> = [List.filled(5, 0.0), [0.0, 6.0, 0.0, 0.0], [0.0, 6.0, 0.0]]
  expect typical(series, effort: Effort { max_starts: 1, max_rounds: 1 }) == [0.0, 4.0, 0.0, 0.0]
}

test "a start that can't be aligned with every series is passed over" {
  // Shrinking the second series to three samples leaves out its 2.
  cycles: List<List<F64>> = [[1.0, 2.0, 3.0], [1.0, 1.0, 1.0, 2.0, 3.0, 3.0]]
  expect average(cycles, phase_distance, arithmetic_mean) == [1.0, 2.0, 3.0]
  expect average([[0.0], [1.0], [2.0]], distance_up_to_one, arithmetic_mean) == [1.0]
}

test "the nearest start is passed over too, if its first round can't be aligned" {
  var series: List<List<F64>> = [[1.0, 3.0, 1.0], [2.0, 0.0, 1.0], [1.0, 2.0, 2.0]]
  expect average(series, distance_up_to_one, arithmetic_mean) == [1.0, 2.0, 4.0 / 3.0]

  // Here no start is left. The first leads to [7/6, 7/3, 7/6], which has no partner for a 0.
  series[2] = [1.0, 0.0, 2.0]
  expect average(series, distance_up_to_one, arithmetic_mean) fails :cannot_align(
    _, :infinite_total,
  )
}

fn has_average(series: [List<F64>], limits: Limits, effort: Effort) -> Bool {
  _ = average(series, distance_up_to_one, arithmetic_mean, limits, effort) catch _ { return false }
  true
}

test "more effort never turns an average into a failure" (seed: u32) {
  var rng = random.new(seed)
  limits = Limits { max_stretch: timewarp.Positive.of(rng.below(4)) }
  for _ in 0..20 {
    series = List.filled_by(4, _ => List.filled_by(3 + rng.below(3), _ => 2.0 * rng.float()))
    for max_starts in 1..=3 {
      if not has_average(series, limits, Effort { max_starts, max_rounds: 1 }) { continue }
      expect has_average(series, limits, Effort { max_starts: max_starts + 1, max_rounds: 1 })
      expect has_average(series, limits, Effort { max_starts, max_rounds: 20 })
    }
  }
}

// The totals of aligning these samples with each series, added up.
fn summed_totals(samples: [F64], series: [List<F64>], limits: Limits) -> F64 {
  var total = 0.0
  for other in series {
    total += align(samples, other, squared_difference, limits).total
  }

  total
}

test "rounds help, and with no lingering the average is as near as any of the series" (
  values: [[u8; 6]; 4],
) {
  series = values.map(samples => samples.map(value => F64(value)))
  limits = Limits { max_stretch: 3 }
  rough = summed_totals(typical(series, limits, Effort { max_rounds: 1 }), series, limits)
  expect summed_totals(typical(series, limits), series, limits) <= rough

  // The mean is rounded, so it can miss the best value by a little.
  even = Limits { max_stretch: 1 }
  plain = summed_totals(typical(series, even, Effort { max_rounds: 1 }), series, even)
  for samples in series { expect plain <= summed_totals(samples, series, even) + 1e-6 }
}

// The total counts each pair, and the average counts each series.
test "a series that lingers counts once, even if that leaves the average further from them all" {
  series: List<List<F64>> = [
    [0, 0, 0, 0, 0, 0],
    [0, 0, 0, 0, 0, 0],
    [0, 0, 0, 2, 5, 0],
    [0, 0, 0, 0, 2, 0],
  ]
  limits = Limits { max_stretch: 3 }
  result = typical(series, limits, Effort { max_rounds: 1 })
  expect result == [0.0, 0.0, 0.0, 0.0, (3.5 + 2.0) / 4.0, 0.0]
  expect summed_totals(result, series, limits) > summed_totals(series[3], series, limits)
}

// A mean doesn't minimize absolute differences, so with those a round can make the guess worse.
test "a later round is kept if it helps, and only then" {
  price = each(0.0, 1.0, 3.0)
  var rng = random.new(1), helped = 0
  for _ in 0..50 {
    series = List.filled_by(4, _ => List.filled_by(8, _ => F64(rng.below(10))))
    var costs = List<F64>()
    for max_rounds in 1..=4 {
      result = average(
        series,
        absolute_difference,
        arithmetic_mean,
        effort: Effort { max_rounds },
        price: price,
      )
      var cost = 0.0
      for other in series {
        cost += align(result, other, absolute_difference, price: price).cost
      }

      costs.push(cost)
    }

    expect costs.reversed().is_sorted()
    if costs[3] < costs[0] { helped += 1 }
  }

  expect helped > 0
}

test "it says why there's no average" {
  expect typical([]) fails :no_series
  expect typical(flat([10, 41]), Limits { max_stretch: 2 }) fails :no_common_length
  expect typical(flat([0, 3])) fails :no_common_length
  expect typical([[1.0, 2.0], [1.0, F64.nan()]]) fails :bad_sample(1, 1)
  expect typical([[1.0], [1e200]]) fails :cannot_align(1, :infinite_total)
  expect "{timewarp.AverageError.cannot_align(1, :too_long)}".starts_with("can't align series 1")
}

fn failure_message(series: [List<F64>], limits: Limits = Limits {}) -> Text? {
  _ = typical(series, limits) catch e { return "{e}" }
  none
}

test "its messages say what's wrong with the series" {
  expect failure_message([]) == "there are no series to average"
  expect failure_message([[1], [1, 2, 3, 4, 5]], Limits { max_stretch: 2 })
    == "no series could be paired with all of these within the limits"
  expect failure_message([[1, 2], [1, 2], [1, F64.nan(), 3]])
    == "sample 1 of series 2 has no valid distance from itself"
}

test "if every start is ruled out, it names the series that's in the way" {
  var series = List.filled(3, List.filled(1, 0.0))
  odd = each(0..=3)
  series.insert(odd, [5.0])
  expect average(series, distance_up_to_one, arithmetic_mean) fails :cannot_align(
    named, :infinite_total,
  ) and named == odd
}

test "a bad distance from a guess isn't passed over" {
  expect average([[1.0], [2.0]], absolute_difference, _ => F64.nan()) fails :cannot_align(
    0,
    :bad_distance(_),
  )
}

test "there's no average if the price makes every start's cost too large to hold" {
  late: List<F64> = [0, 0, 1, 0, 0]
  early: List<F64> = [0, 1, 0, 0, 0]
  expect average([late, early], phase_distance, arithmetic_mean, price: 1000.0) == early
  expect average([late, early], phase_distance, arithmetic_mean, price: 1e308) fails :cannot_align(
    _, :infinite_total,
  )
}

test "a bad distance beyond the limit on drift doesn't make it fail" {
  rising: List<F64> = [0, 1, 2, 3, 4]
  expect average(
    [rising, rising.map(sample => sample + 0.5)],
    (a, b) => if (a - b).abs() <= 2.0 { (a - b) * (a - b) } else { F64.nan() },
    arithmetic_mean,
    Limits { max_drift: 1 },
  ) == rising.map(sample => sample + 0.25)
}
