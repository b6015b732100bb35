import sim
import tasks
import timewarp { Limits, Pair, Price, absolute_difference, align, squared_difference }
import ./helpers { phase_distance, ramp, typical }

const late: List<F64> = [0, 0, 1, 0, 0]
const early: List<F64> = [0, 1, 0, 0, 0]

test "a series lingers where that's worth the price" {
  alignment = align(late, early, absolute_difference, price: 0.5)
  expect (alignment.cost, alignment.total, alignment.lingering_steps()) == (1.0, 0.0, 2)
  expect alignment.carry_to_second([2]) == [1]
}

test "where lingering would gain nothing, they're paired sample by sample" {
  alignment = align(late, early, absolute_difference, price: 1.0)
  expect alignment.pairs == List.filled_by(5, at => Pair { first: at, second: at })
  expect (alignment.cost, alignment.total, alignment.lingering_steps()) == (2.0, 2.0, 0)
  expect alignment.carry_to_second([2]) == [2]
}

test "lingering is free unless a price is set" {
  alignment = align(late, early, absolute_difference)
  expect (alignment.cost, alignment.total, alignment.lingering_steps()) == (0.0, 0.0, 2)
}

const short: List<F64> = [0, 5, 9]
const long: List<F64> = [0, 5, 5, 5, 9]

test "lingering that the lengths make necessary is paid for, but is no part of a distance" {
  alignment = align(short, long, absolute_difference, price: 100.0)
  expect (alignment.cost, alignment.total, alignment.lingering_steps()) == (200.0, 0.0, 2)
  expect alignment.stretches(0.0).map(it => (it.verdict, it.max_distance)) == [(:alike, 0.0)]
}

test "the limits hold at any price" {
  alignment = align(short, long, absolute_difference, Limits { max_stretch: 2 }, 100.0)
  expect alignment.pairs.map(it => (it.first, it.second))
    == [(0, 0), (1, 1), (1, 2), (2, 3), (2, 4)]
  expect (alignment.cost, alignment.total) == (204.0, 4.0)
  expect align(short, long, absolute_difference, Limits { max_stretch: 1 }, 100.0) fails :no_pairing
}

test "any price is paid to avoid an infinite distance, until the cost is too large to hold" {
  alignment = align(late, early, phase_distance, price: 1000.0)
  expect (alignment.cost, alignment.total) == (2000.0, 0.0)
  expect align(late, early, phase_distance, price: 1e308) fails :infinite_total
}

test "a price that's negative, infinite or not a number is refused" {
  price = each(-1.0, -5e-324, F64.infinity(), -F64.infinity(), F64.nan())
  expect Price.of(price) is none

  sim.allow_panics(2)
  expect tasks.isolated(
    () => align(late, early, absolute_difference, price: price).cost
  ) fails tasks.StopReport(_)

  expect tasks.isolated(() => typical([late], price: price).size) fails tasks.StopReport(_)
}

fn suggested(first: [F64], second: [F64]) -> F64 {
  align(first, second, absolute_difference).suggested_price()
}

test "the suggestion is 40 times the lower median of the distances above 0" {
  expect suggested([0, 10, 20, 30, 40, 50], [0, 10, 21, 32, 43, 54]) == 80.0
  expect suggested([0, 10, 20, 30, 40, 50], [3, 10, 21, 30, 42, 50]) == 80.0
  expect suggested([0.0], [5e-324]) == 40.0 * 5e-324
}

test "with no distance above 0, the suggestion is 0" {
  expect suggested(long, long) == 0.0
  expect suggested([], []) == 0.0
}

test "with no noise, one difference is taken for the noise, and sets the suggestion" {
  var bumped = ramp(20)
  bumped[7] += 3.0
  expect suggested(ramp(20), bumped) == 120.0
  expect align(ramp(20), bumped, squared_difference).suggested_price() == 360.0
}

test "a suggestion that's too large to hold is the largest price" {
  price = suggested([0.0], [1e308])
  expect price == F64.max_value()
  expect align(late, early, absolute_difference, price: price).cost == 2.0
}

test "half of the distances above 0 are on each side of the suggestion's" (values: List<u8>) {
  zeros = List.filled(values.size, u8(0))
  alignment = align(values, zeros, (value, _) => F64(value % 8), Limits { max_drift: 0 })
  median = alignment.suggested_price() / 40.0
  above_zero = alignment.distances.filter(distance => distance != 0.0)
  if above_zero.is_empty() {
    expect median == 0.0
  } else {
    expect 2 * above_zero.count(distance => distance < median) < above_zero.size
    expect 2 * above_zero.count(distance => distance > median) <= above_zero.size
  }
}
