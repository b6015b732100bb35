fn positions(alignment: Alignment) -> List<(Int, Int)> {
  alignment.pairs.map(pair => (pair.first, pair.second))
}

test "either series may linger" {
  alignment = align([0.0, 1.0, 1.0, 2.0], [0.0, 0.0, 1.0, 2.5], absolute_difference)
  expect positions(alignment) == [(0, 0), (0, 1), (1, 2), (2, 2), (3, 3)]
  expect alignment.distances == [0.0, 0.0, 0.0, 0.0, 0.5]
  expect alignment.total == 0.5
}

test "a series is paired with itself sample by sample, even where it's flat" {
  series = [1.0, 1.0, 1.0, 2.0]
  expect positions(align(series, series, squared_difference)) == [(0, 0), (1, 1), (2, 2), (3, 3)]
}

test "a tighter limit costs more" {
  early = [0.0, 9.0, 9.0, 9.0, 9.0]
  late = [0.0, 0.0, 0.0, 0.0, 9.0]
  expect align(early, late, absolute_difference).total == 0.0
  expect align(early, late, absolute_difference, Limits { max_stretch: 4 }).total == 0.0
  expect align(early, late, absolute_difference, Limits { max_stretch: 3 }).total == 9.0
  expect align(early, late, absolute_difference, Limits { max_stretch: 1 }).total == 27.0
  expect align(early, late, absolute_difference, Limits { max_drift: 1 }).total == 18.0
}

test "a generous limit holds, whether or not it binds" {
  early = [0.0] + List.filled(12, 9.0)
  late = List.filled(12, 0.0) + [9.0]
  expect align(early, late, absolute_difference, Limits { max_stretch: 12 }).total == 0.0
  expect align(early, late, absolute_difference, Limits { max_stretch: 11 }).total == 9.0

  limits = Limits { max_stretch: 11 }
  expect align([0.0, 9.0], late, absolute_difference, limits).total == 9.0
  expect align(late, [0.0, 9.0], absolute_difference, limits).total == 9.0
}

test "it says so when no pairing fits" {
  limits = Limits { max_stretch: 2 }
  expect align([1.0], [1.0, 1.0, 1.0], absolute_difference, limits) fails :no_pairing
  expect align([1.0], List<F64>(), absolute_difference) fails :no_pairing
  expect align(List<F64>(), [1.0], absolute_difference) fails :no_pairing
}

test "two empty series have an empty pairing" {
  alignment = align(List<F64>(), List<F64>(), absolute_difference)
  expect alignment.pairs.is_empty() and alignment.total == 0.0
}

test "a bad distance is refused, with the samples that gave it" {
  expect align([1.0, F64.nan()], [1.0], absolute_difference) fails :bad_distance(Pair {
    first: 1,
    second: 0,
  })

  expect align([1.0], [1.0, 2.0], (a, b) => a - b) fails :bad_distance(Pair { first: 0, second: 1 })
}

test "a bad distance is only noticed within the limit on drift" {
  series = [1.0, 2.0, 3.0]
  alignment = align(series, series, (a, b) => a - b, Limits { max_drift: 0 })
  expect positions(alignment) == [(0, 0), (1, 1), (2, 2)] and alignment.total == 0.0
  expect align(series, series, (a, b) => a - b, Limits { max_drift: 1 }) fails :bad_distance(Pair {
    first: 0,
    second: 1,
  })
}

test "an infinite distance keeps two samples apart, and the series may differ in type" {
  distance_of = [[0.0, F64.infinity()], [F64.infinity(), 0.0]]
  alignment = align([0, 1, 1], [false, true], (a, b) => distance_of[a][Int(b)])
  expect positions(alignment) == [(0, 0), (1, 1), (2, 1)]
  expect align([1, 0], [false, true], (a, b) => distance_of[a][Int(b)]) fails :infinite_total
}

test "a total that overflows is refused" {
  expect align([1e308, 1e308], [0.0], absolute_difference) fails :infinite_total
}

test "each failure has a message" {
  expect "{AlignError.no_pairing}" == "no pairing of the two series fits the limits"
  expect "{AlignError.bad_distance(Pair { first: 3, second: 4 })}".contains("samples 3 and 4")
  expect "{AlignError.infinite_total}".contains("infinite")
  expect "{AlignError.too_long}".contains("2147483647")
}
