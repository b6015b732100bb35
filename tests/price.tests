import random
import sim
import tasks
import timewarp {
  Effort, Limits, Pair, Price, absolute_difference, align, arithmetic_mean, average,
}
import ./helpers { Peak, expect_typical, phase_distance, typical, with_peaks }

const late: List<F64> = [0, 0, 1, 0, 0]
const early: List<F64> = [0, 1, 0, 0, 0]

test "a series lingers where that's worth the price" {
  alignment = align(late, early, absolute_difference, price: 0.5)
  expect (alignment.cost, alignment.total, alignment.lingering_steps()) == (1.0, 0.0, 2)
  expect alignment.carry_to_second([2]) == [1]
}

test "where lingering would gain nothing, they're paired sample by sample" {
  alignment = align(late, early, absolute_difference, price: 1.0)
  expect alignment.pairs == List.filled_by(5, at => Pair { first: at, second: at })
  expect (alignment.cost, alignment.total, alignment.lingering_steps()) == (2.0, 2.0, 0)
  expect alignment.carry_to_second([2]) == [2]
}

test "lingering is free unless a price is set" {
  alignment = align(late, early, absolute_difference)
  expect (alignment.cost, alignment.total, alignment.lingering_steps()) == (0.0, 0.0, 2)
}

const short: List<F64> = [0, 5, 9]
const long: List<F64> = [0, 5, 5, 5, 9]

test "lingering that the lengths make necessary is paid for, but is no part of a distance" {
  alignment = align(short, long, absolute_difference, price: 100.0)
  expect (alignment.cost, alignment.total, alignment.lingering_steps()) == (200.0, 0.0, 2)
  expect alignment.stretches(0.0).map(it => (it.verdict, it.max_distance)) == [(:alike, 0.0)]
}

test "the limits hold at any price" {
  alignment = align(short, long, absolute_difference, Limits { max_stretch: 2 }, 100.0)
  expect alignment.pairs.map(it => (it.first, it.second))
    == [(0, 0), (1, 1), (1, 2), (2, 3), (2, 4)]
  expect (alignment.cost, alignment.total) == (204.0, 4.0)
  expect align(short, long, absolute_difference, Limits { max_stretch: 1 }, 100.0) fails :no_pairing
}

test "any price is paid to avoid an infinite distance, until the cost is too large to hold" {
  alignment = align(late, early, phase_distance, price: 1000.0)
  expect (alignment.cost, alignment.total) == (2000.0, 0.0)
  expect align(late, early, phase_distance, price: 1e308) fails :infinite_total
}

test "a price that's negative, infinite or not a number is refused" {
  price = each(-1.0, -5e-324, F64.infinity(), -F64.infinity(), F64.nan())
  expect Price.of(price) is none

  sim.allow_panics(2)
  expect tasks.isolated(
    () => align(late, early, absolute_difference, price: price).cost
  ) fails tasks.StopReport(_)

  expect tasks.isolated(() => typical([late], price: price).size) fails tasks.StopReport(_)
}

fn suggested(first: [F64], second: [F64]) -> F64 {
  align(first, second, absolute_difference).suggested_price()
}

test "the suggestion is 40 times the lower median of the distances above 0" {
  expect suggested([0, 10, 20, 30, 40, 50], [0, 10, 21, 32, 43, 54]) == 80.0
  expect suggested([0, 10, 20, 30, 40, 50], [3, 10, 21, 30, 42, 50]) == 80.0
  expect suggested([0.0], [5e-324]) == 40.0 * 5e-324
}

test "with no distance above 0, the suggestion is 0" {
  expect suggested(long, long) == 0.0
  expect suggested([], []) == 0.0
}

test "a suggestion that's too large to hold is the largest price" {
  price = suggested([0.0], [1e308])
  expect price == F64.max_value()
  expect align(late, early, absolute_difference, price: price).cost == 2.0
}

test "half of the distances above 0 are on each side of the suggestion's" (values: List<u8>) {
  zeros = List.filled(values.size, u8(0))
  alignment = align(values, zeros, (value, _) => F64(value % 8), Limits { max_drift: 0 })
  median = alignment.suggested_price() / 40.0
  above_zero = alignment.distances.filter(distance => distance != 0.0)
  if above_zero.is_empty() {
    expect median == 0.0
  } else {
    expect 2 * above_zero.count(distance => distance < median) < above_zero.size
    expect 2 * above_zero.count(distance => distance > median) <= above_zero.size
  }
}

test "the average blurs what isn't worth the price of reaching" {
  expect_typical([[1, 0, 1, 0, 1, 0], [0, 1, 0, 1, 0, 1]], List.filled(6, 0.5), price: 10.0)
}

test "what's worth reaching still comes at its median position" {
  expect_typical(
    [[0, 9, 0, 0, 0, 0], [0, 0, 0, 0, 7, 0], [0, 0, 0, 0, 10, 0], [0, 0, 0, 0, 10, 0]],
    [0, 0, 0, 0, 9, 0],
    price: 1.0,
  )
}

test "there's no average if the price makes every start's cost too large to hold" {
  expect average([late, early], phase_distance, arithmetic_mean, price: 1000.0) == early
  expect average([late, early], phase_distance, arithmetic_mean, price: 1e308) fails :cannot_align(
    _, :infinite_total,
  )
}

// Under limits, the timing is looked for again with wider ones. If lingering were free there, these
// would average to [0, 1.5, 1.5].
test "the price is paid in finding the timing too" {
  limits = each(Limits {}, Limits { max_stretch: 2 }, Limits { max_drift: 2 })
  expect_typical([[0, 3, 3, 0], [0, 0, 3]], [0, 1.5, 2.25], limits, 100.0)
}

test "one odd recording doesn't set the timing at any price, though it may be blurred in" (
  seed: u32,
) {
  var rng = random.new(seed)
  (usual, odd) = (1 + rng.below(10), 1 + rng.below(10))
  var peaks =
    List.filled_by(2 + rng.below(6), _ => Peak { at: usual, height: F64(7 + rng.below(4)) })
  peaks.insert(rng.below(peaks.size + 1), Peak { at: odd, height: F64(7 + rng.below(4)) })
  series = peaks.map(peak => with_peaks(12, [peak]))
  effort = Effort { max_starts: 1 + rng.below(8) }
  result = typical(series, effort: effort, price: each(0.1, 3.0, 10.0, 30.0, 1000.0))
  expect result.find_max_by(sample => sample) == usual
}
