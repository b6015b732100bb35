import timewarp { Effort, Limits, align, arithmetic_mean, average, squared_difference }

fn typical(
  series: [List<F64>],
  limits: Limits = Limits {},
  effort: Effort = Effort {},
) -> List<F64> {
  average(series, squared_difference, arithmetic_mean, limits, effort)
}

fn flat(lengths: [Size]) -> List<List<F64>> { lengths.map(length => List.filled(length, 1.0)) }

test "peaks at different times average to one peak" {
  expect typical([[0.0, 8.0, 0.0, 0.0, 0.0], [0.0, 0.0, 9.0, 0.0, 0.0], [0.0, 0.0, 0.0, 10.0, 0.0]])
    == [0.0, 0.0, 9.0, 0.0, 0.0]
}

test "copies of a series average to that series" {
  series: List<F64> = [0.1, 0.7, 0.7, 1e150]
  expect typical(List.filled(each(1, 3), series)) == series
}

test "it averages even where that's no nearer than one of the series" {
  expect average([[0.0], [0.0], [3.0]], timewarp.absolute_difference, arithmetic_mean) == [1.0]
}

test "an odd recording isn't taken as the start" {
  series: List<List<F64>> = [[0.0, 0.0, 0.0, 0.0], [0.0, 6.0, 0.0, 0.0], [0.0, 0.0, 6.0, 0.0]]
  expect typical(series) == [0.0, 4.0, 0.0, 0.0]
  expect typical(series, effort: Effort { max_starts: 1 }) == [0.0, 2.0, 2.0, 0.0]
}

test "the length is the median, or the nearest that the limits allow" {
  expect typical(flat([40, 10, 20, 10, 30])).size == 20
  expect typical(flat([10, 10, 40]), Limits { max_stretch: 2 }).size == 20
  expect typical(flat([10, 35, 35]), Limits { max_stretch: 3, max_drift: 0 }).size == 30
  expect typical(flat([10, 35, 35]), Limits { max_stretch: Int.max_value() }).size == 35
  expect typical(flat([0, 0])).is_empty()
}

test "it says why there's no average" {
  expect typical([]) fails :no_series
  expect typical(flat([10, 41]), Limits { max_stretch: 2 }) fails :no_common_length
  expect typical(flat([0, 3])) fails :no_common_length
  expect typical([[1.0, 2.0], [1.0, F64.nan()]]) fails :bad_sample(1, 1)
  expect typical([[1.0], [1e200]]) fails :cannot_align(1, :infinite_total)
  expect "{timewarp.AverageError.cannot_align(1, :too_long)}".starts_with("can't align series 1")
}

// Each sample is a set with one name in it, and the mean is their union.
test "every sample of every series counts" (values: List<List<u8>>) {
  if values.is_empty() or values.any(samples => samples.is_empty()) { return }
  series = List.filled_by(values.size, index => List.filled_by(values[index].size, at => {
    (F64(values[index][at]), Set.of([(index, at)]))
  }))

  result = average(
    series,
    (a, b) => squared_difference(a.0, b.0),
    group => {
      (arithmetic_mean(group.map(it => it.0)), Set.of(group.flat_map(it => it.1.keys())))
    },
  )

  expect Set.of(result.flat_map(it => it.1.keys())).size == values.sum(samples => samples.size)
  for (_, names) in result { expect Set.of(names.map(name => name.0)).size == values.size }
}

fn spread(samples: [F64], series: [List<F64>], limits: Limits) -> F64 {
  var total = 0.0
  for other in series {
    total += align(samples, other, squared_difference, limits).total
  }

  total
}

test "the average is as near to the series as any of them is, and rounds help" (
  values: [[u8; 6]; 4],
) {
  series = values.map(samples => samples.map(value => F64(value)))
  limits = Limits { max_stretch: 3 }
  rough = spread(typical(series, limits, Effort { max_rounds: 1 }), series, limits)
  expect spread(typical(series, limits), series, limits) <= rough

  // The mean is rounded, so it can miss the best value by a little.
  for samples in series { expect rough <= spread(samples, series, limits) + 1e-6 }
}
