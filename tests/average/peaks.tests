// The average has each of the recordings' peaks, whole and in its place, and no others.
import random
import timewarp { Effort, Limits, Price, align, arithmetic_mean }
import ../helpers { Difference, Peak, expect_near, expect_typical, typical, with_peaks }

test "peaks at different times average to one peak" {
  expect typical([[0.0, 8.0, 0.0, 0.0, 0.0], [0.0, 0.0, 9.0, 0.0, 0.0], [0.0, 0.0, 0.0, 10.0, 0.0]])
    == [0.0, 0.0, 9.0, 0.0, 0.0]
}

test "under a limit, peaks that are in the same places stay there" {
  var series: List<List<F64>> = [[0, 0, 0, 0, 3, 0, 0, 8, 0, 0], [0, 0, 0, 0, 10, 0, 0, 4, 0, 0]]
  if each(false, true) { series.reverse() }
  result = typical(series, Limits { max_stretch: 2 }, difference: each(Difference.all))
  expect_near(result, [0, 0, 0, 0, 6.5, 0, 0, 6, 0, 0])
}

// Five strokes, which peak at 10, 30 and so on, and fall evenly to 0 three samples to each side.
fn strokes(heights: [F64]) -> List<F64> {
  List.filled_by(100, at => heights[at / 20] * F64(max(3 - (at % 20 - 10).abs(), 0)) / 3.0)
}

test "so do strokes of unlike heights, and none is added" {
  var series: List<List<F64>> = [strokes([4, 10, 7, 3, 8]), strokes([4, 3, 10, 5, 3])]
  if each(false, true) { series.reverse() }
  series.insert(each(0..=2), strokes([5, 6, 3, 10, 8]))

  result = typical(series, Limits { max_stretch: 2 }, difference: :absolute)
  for place in 10..100 by 20 {
    expect result[place - 1..place + 2].any(sample => sample > 4.0)
  }

  for at, sample in result { expect sample == 0.0 or (at % 20 - 10).abs() <= 5 }
}

// Each peak at the median of its positions, with the mean of its heights.
fn median_peaks(drawn: [List<Peak>]) -> List<Peak> {
  List.filled_by(drawn[0].size, nth => {
    positions = drawn.map(peaks => peaks[nth].at).sorted()
    height = arithmetic_mean(drawn.map(peaks => peaks[nth].height))
    Peak { at: positions[(positions.size - 1) / 2], height }
  })
}

data Options { difference: Difference = :squared, limits: Limits = Limits {}, price: Price = 0.0 }

// Whether aligning two recordings pairs each peak with its own, and with nothing else.
fn Options.pairs_peaks(self, length: Size, first: [Peak], second: [Peak]) -> Bool {
  (one, other) = (with_peaks(length, first), with_peaks(length, second))
  align(one, other, (a, b) => @difference.between(a, b), @limits, @price).pairs.all(pair => {
    first.find_where(it => it.at == pair.first) == second.find_where(it => it.at == pair.second)
  })
}

fn Options.expect_median_peaks(self, length: Size, drawn: [List<Peak>]) {
  series = drawn.map(peaks => with_peaks(length, peaks))
  result = typical(series, @limits, price: @price, difference: @difference)
  expect_near(result, with_peaks(length, median_peaks(drawn)))
}

test "peaks in the same places stay there, whenever aligning pairs each with its own" {
  options = Options {
    difference: each(Difference.all),
    limits: each(
      Limits { max_stretch: 2 },
      Limits { max_drift: 3 },
      Limits { max_stretch: 3, max_drift: 5 },
    ),
  }

  var rng = random.new(1), tried = 0
  while tried < 300 {
    drawn = List.filled_by(2 + rng.below(3), _ => {
      List.filled_by(4, nth => Peak { at: 4 + 4 * nth, height: 2.0 + 8.0 * rng.float() })
    })

    if not drawn.all(one => drawn.all(other => options.pairs_peaks(20, one, other))) { continue }
    options.expect_median_peaks(20, drawn)
    tried += 1
  }
}

test "with a price, a peak that's worth reaching comes out whole, at its median position" {
  expect_typical(
    [[0, 9, 0, 0, 0, 0, 0], [0, 0, 9, 0], [0, 0, 0, 0, 9, 0, 0, 0]],
    [0, 0, 9, 0, 0, 0, 0],
    price: 30.0,
  )
}

test "it needn't be worth reaching from the other recordings, but from the median it must" {
  series = [1, 1, 3, 5, 5].map(at => with_peaks(7, [Peak { at, height: 9 }]))
  expect_typical(series, [0, 0, 0, 9, 0, 0, 0], price: 30.0)
  expect_typical(series, [0, 3.6, 0, 1.8, 0, 3.6, 0], price: 100.0)
}

// 200 noisy samples, with a pulse of three.
fn pulse(start: Size, height: F64, edit rng: random.Rng) -> List<F64> {
  List.filled_by(200, at => {
    0.2 * (rng.float() - 0.5) + if start <= at < start + 3 { height } else { 0.0 }
  })
}

test "a noisy pulse that's worth reaching comes out whole" {
  var rng = random.new(each(0..40))
  var series = [75, 75, 100, 125, 125].map(start => pulse(start, 10.0, edit rng))
  rng.shuffle(edit series)
  for at, sample in typical(series, Limits { max_stretch: 3 }, price: 1.0, difference: :absolute) {
    expect if 100 <= at < 103 { sample > 9.0 } else { sample < 1.0 }
  }
}

test "peaks come out whole at their median positions, whenever they're worth reaching" {
  set_time_limit(120s)
  difference = each(Difference.all)
  limits = each(Limits {}, Limits { max_stretch: 3 }, Limits { max_drift: 5 })
  var rng = random.new(1), tried = 0
  while tried < 150 {
    count = 1 + rng.below(3)
    length = 20 * count + 10
    drawn = List.filled_by(2 + rng.below(10), _ => List.filled_by(count, nth => {
      Peak { at: 20 * nth + 10 + rng.below(11), height: 7.0 + 3.0 * rng.float() }
    }))

    // At the highest of these prices, a peak is worth reaching from about three samples away.
    price = rng.float() * difference.between(9.0, 0.0) / 3.0
    options = Options { difference, limits, price }
    wanted = median_peaks(drawn)
    if not drawn.all(peaks => options.pairs_peaks(length, wanted, peaks)) { continue }
    options.expect_median_peaks(length, drawn)
    tried += 1
  }
}

test "a peak that's worth reaching comes out whole beside one that isn't" {
  (tall, low) = each((5, 15), (15, 5))
  height = each(-3.0, -6.0, -7.0)
  series = [-2, -2, 0, 2, 2].map(shift => {
    with_peaks(21, [Peak { at: tall + shift, height: 9 }, Peak { at: low - 2 * shift, height }])
  })

  result = typical(series, price: 30.0)
  expect_near(result[tall - 3..tall + 4], [0, 0, 0, 9, 0, 0, 0])
}

// At a lower price, each peak of the second would be paired with the one before it in the first.
test "peaks in the same places stay there if it's the price that pairs each with its own" {
  drawn: List<List<Peak>> = [
    [Peak { at: 6, height: 9 }, Peak { at: 11, height: 9 }, Peak { at: 16, height: 4 }],
    [Peak { at: 6, height: 4 }, Peak { at: 11, height: 9 }, Peak { at: 16, height: 10 }],
  ]

  options = Options { price: 4.0 }
  expect options.pairs_peaks(22, drawn[0], drawn[1])
  options.expect_median_peaks(22, drawn)
}

test "peaks that can be read both ways stay in place, if the series are paired sample by sample" {
  series: List<List<F64>> = [[0, 1, 0, 0, 10, 0, 0], [0, 10, 0, 0, 1, 0, 0]]
  expect_typical(series, [0, 5.5, 0, 0, 5.5, 0, 0], price: 100.0)
  expect_typical(series, [0, 5.5, 0, 0, 5.5, 0, 0], Limits { max_stretch: 2 })

  // With nothing to keep them in step, the tall peak is taken to have moved.
  expect_typical(series, [0.125, 10, 0, 0, 0.5, 0, 0])
}

test "a peak is blurred if it isn't worth reaching from any start" {
  var series: List<List<F64>> = [[0, 0, 4, 0, 0, 0], [0, 0, 0, 6, 0, 0]]
  if each(false, true) { series.reverse() }
  expect_near(typical(series, price: 3.0, difference: :absolute), [0, 0, 5, 0, 0, 0])
  expect_near(typical(series, price: 4.0, difference: :absolute), [0, 0, 2, 3, 0, 0])
}

test "a peak that only the median can reach needs some drift, and three starts" {
  series = [1, 3, 5].map(at => with_peaks(7, [Peak { at, height: 9 }]))
  expect_near(typical(series, Limits { max_drift: 0 }), [0, 3, 0, 3, 0, 3, 0])

  limits = Limits { max_drift: 2 }
  expect_near(typical(series, limits, Effort { max_starts: 3 }), [0, 0, 0, 9, 0, 0, 0])
  expect_near(typical(series, limits, Effort { max_starts: 2 }), [0, 6, 0, 0, 0, 3, 0])
}

// 100 recordings have the common peaks. All but the first eight have one more, from 19 to 41.
fn expect_late_peak(common: [Peak], height: F64) {
  var series = List.filled(8, with_peaks(60, common))
    + List.filled_by(92, index => with_peaks(60, common + [Peak { at: 19 + index % 23, height }]))
  var rng = random.new(1)
  match each("as made", "reversed", "shuffled") {
    "reversed" => series.reverse()
    "shuffled" => rng.shuffle(edit series)
    else => {}
  }

  result = typical(series, difference: each(Difference.all))
  at = result.find_last_where(sample => sample > 0.0) else panic("there's no peak")
  expect 29 <= at <= 31
  expect_near(result, with_peaks(60, common + [Peak { at, height: 0.92 * height }]))
}

test "a peak isn't lost because the first eight recordings are idle" { expect_late_peak([], 9.0) }

test "nor because they only have another peak" {
  expect_late_peak([Peak { at: 5, height: 9 }], 4.0)
}

// Every recording has a dip, whose depth matters more to its cost than the peak does.
fn with_dip(length: Size, peaks: [Peak], edit rng: random.Rng) -> List<F64> {
  with_peaks(length, peaks + [Peak { at: 2, height: -20.0 - 10.0 * rng.float() }])
}

test "a peak that most recordings have is kept, wherever the rest are and whatever their length" {
  set_time_limit(120s)
  difference = each(Difference.all)
  options = each(
    Options { difference },
    Options { difference, limits: Limits { max_drift: 8 } },
    Options { difference, limits: Limits { max_stretch: 3 }, price: 0.2 },
  )

  var rng = random.new(1)
  for _ in 0..15 {
    lacking = 8 + rng.below(8)
    having = lacking + 1 + rng.below(30)
    spare = rng.below(2)
    var series = List.filled_by(having, _ => {
      length = 24 - spare + 2 * rng.below(spare + 1)
      with_dip(length, [Peak { at: 10 + rng.below(7), height: 5 }], edit rng)
    })

    // The rest come first, or at every second or third place from there.
    step = 1 + rng.below(3)
    for nth in 0..lacking {
      series.insert(min(nth * step, series.size), with_dip(24, [], edit rng))
    }

    result = typical(series, options.limits, price: options.price, difference: difference)
    peak = result.filter(sample => sample > 0.0)
    expect_near(peak, [5.0 * F64(having) / F64(series.size)])
  }
}
