// The average has each of the recordings' peaks, whole and in its place, and no others.
import random
import timewarp {
  Limits, Price, absolute_difference, align, arithmetic_mean, average, squared_difference,
}

type Difference = absolute | squared

data Options { difference: Difference = :squared, limits: Limits = Limits {}, price: Price = 0.0 }

fn Options.distance(self, a: F64, b: F64) -> F64 {
  match @difference {
    :absolute => absolute_difference(a, b)
    :squared => squared_difference(a, b)
  }
}

fn Options.typical(self, series: [List<F64>]) -> List<F64> {
  average(series, (a, b) => @distance(a, b), arithmetic_mean, @limits, price: @price)
}

fn expect_near(result: [F64], wanted: [F64]) {
  expect result.map(it => it.to_fixed(9)) == wanted.map(it => it.to_fixed(9))
}

test "under a limit, peaks that are in the same places stay there" {
  var series: List<List<F64>> = [[0, 0, 0, 0, 3, 0, 0, 8, 0, 0], [0, 0, 0, 0, 10, 0, 0, 4, 0, 0]]
  if each(false, true) { series.reverse() }
  options = Options { difference: each(Difference.all), limits: Limits { max_stretch: 2 } }
  expect_near(options.typical(series), [0, 0, 0, 0, 6.5, 0, 0, 6, 0, 0])
}

// Five strokes, which peak at 10, 30 and so on, and fall evenly to 0 three samples to each side.
fn strokes(heights: [F64]) -> List<F64> {
  List.filled_by(100, at => heights[at / 20] * F64(max(3 - (at % 20 - 10).abs(), 0)) / 3.0)
}

test "so do strokes of unlike heights, and none is added" {
  var series: List<List<F64>> = [strokes([4, 10, 7, 3, 8]), strokes([4, 3, 10, 5, 3])]
  if each(false, true) { series.reverse() }
  series.insert(each(0..=2), strokes([5, 6, 3, 10, 8]))

  result = Options { difference: :absolute, limits: Limits { max_stretch: 2 } }.typical(series)
  for place in 10..100 by 20 {
    expect result[place - 1..place + 2].any(sample => sample > 4.0)
  }

  for at, sample in result { expect sample == 0.0 or (at % 20 - 10).abs() <= 5 }
}
