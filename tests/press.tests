// The price on lingering, tried on noisy cycles of a press.
import random
import timewarp { Alignment, Limits, absolute_difference, align, arithmetic_mean, average }
import ./helpers { press_holding }

const limits = Limits { max_stretch: 3 }

test "noise isn't taken for pace" (seed: u32) {
  var rng = random.new(seed)
  (first, second) = (press_holding(300, edit rng), press_holding(300, edit rng))
  alignment = align(first, second, absolute_difference, limits, 1.0)
  expect alignment.stretches(1.0).map(stretch => stretch.verdict) == [:alike]
}

test "a hold that ran long is the only change of pace" (seed: u32) {
  var rng = random.new(seed)
  (first, second) = (press_holding(300, edit rng), press_holding(450, edit rng))
  expect_long_hold(align(first, second, absolute_difference, limits, 1.0))
}

test "a hold that ran long is one stretch, once its gaps are bridged" (seed: u32) {
  var rng = random.new(seed)
  (first, second) = (press_holding(300, edit rng), press_holding(450, edit rng))
  stretches = align(first, second, absolute_difference, limits, 1.0).stretches(1.0, max_gap: 300)
  expect stretches.map(stretch => stretch.verdict) == [:alike, :slower, :alike]
}

// The second cycle held for 450 samples, and the first for 300.
fn expect_long_hold(alignment: Alignment) {
  found = alignment.stretches(1.0).filter(stretch => stretch.verdict != :alike)
  expect not found.is_empty()
  for stretch in found {
    expect stretch.verdict == :slower and stretch.first.start >= 245 and stretch.first.end <= 555
  }

  wanted: List<Int> = [99, 249, 699, 799, 949]
  for at, carried in alignment.carry_to_second([99, 249, 549, 649, 799]) {
    expect (carried - wanted[at]).abs() <= 2
  }
}

test "a hold at the edge of the tolerance is one difference, once its gaps are bridged" (
  seed: u32,
) {
  var rng = random.new(seed)
  first = press_holding(300, edit rng)
  var second = press_holding(300, edit rng)
  for at in 250..550 { second[at] += 1.0 }

  stretches = align(first, second, absolute_difference, limits, 1.0).stretches(1.0, max_gap: 30)
  expect stretches.map(stretch => stretch.verdict) == [:alike, :different, :alike]
  for span in [stretches[1].first, stretches[1].second] {
    expect span.start >= 250 and span.end <= 550
  }
}

test "a suggested price serves to average good cycles, and to compare a new one with them" {
  set_time_limit(120s)
  var rng = random.new(1)
  good = List.filled_by(4, _ => press_holding(300, edit rng))
  price = align(good[0], good[1], absolute_difference, limits).suggested_price()
  usual = average(good, absolute_difference, arithmetic_mean, limits, price: price)

  steady = align(usual, press_holding(300, edit rng), absolute_difference, limits, price)
  expect steady.stretches(1.0).map(stretch => stretch.verdict) == [:alike]
  expect_long_hold(align(usual, press_holding(450, edit rng), absolute_difference, limits, price))
}
