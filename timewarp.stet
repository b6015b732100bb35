// Aligns two sampled series by dynamic time warping, within limits on stretching, and reports where
// they differ in pace and where in value.

pub module

part markers, stretches, pace, gaps, price, average, starts, timing, guesses
part proofs/stretches, proofs/pace, proofs/gaps, proofs/price, proofs/average

import ./limits { Grid, Length }
import ./pairing { can_pair, fits, total_distance }
import ./proofs/costs
import ./proofs/lengths
import ./search

pub type Limits = limits.Limits
pub type Positive = limits.Positive
pub type Price = limits.Price
pub type Span = limits.Span
pub type Pair = pairing.Pair
pub type AlignError = search.AlignError

// The cheapest pairing of two series.
pub type Alignment {
  // From the first sample of each series to the last. Each pair is one sample further than the pair
  // before it, in one series or in both.
  pub readonly pairs: List<Pair>,

  // The distance between the two samples of each pair.
  pub readonly distances: List<F64>,

  // The sum of those distances.
  pub readonly total: F64,

  // The same sum, plus the price for each step that lingers.
  pub readonly cost: F64,
}
  claim pairing.is_pairing(@pairs, pairing.rows_of(@pairs), pairing.columns_of(@pairs))
  claim pairing.never_goes_back(@pairs)
  claim every pair in @pairs {
    pair.first < limits.max_samples and pair.second < limits.max_samples
  }
  claim @distances.size == @pairs.size
  claim every distance in @distances { distance >= 0.0 }

// Finds the pairing that has the lowest cost within the limits. That's its total distance, plus the
// price for each step on which one series lingers. A distance is 0 or more, and an infinite one
// keeps those two samples from being paired.
pub fn align<A, B>(
  first: [A],
  second: [B],
  distance: pure fn(A, B) -> F64,
  limits: Limits = Limits {},
  price: Price = 0.0,
) -> Alignment fails AlignError {
  claim never panics
  claim terminates
  claim if succeeds { fits(result.pairs, first.size, second.size, limits) }
  claim if succeeds { result.total <= result.cost < F64.infinity() }
  claim if succeeds and price == 0.0 { result.cost == result.total }
  claim if succeeds {
    identical(
      result.total,
      total_distance(result.pairs, (i, j) => apart(first, second, distance, i, j)),
    )
  }

  claim if succeeds {
    identical(
      result.cost,
      pairing.cost(result.pairs, (i, j) => apart(first, second, distance, i, j), price),
    )
  }

  claim if succeeds {
    every other: List<Pair> {
      if fits(other, first.size, second.size, limits) {
        result.cost <= pairing.cost(other, (i, j) => apart(first, second, distance, i, j), price)
      }
    }
  }

  // Where it costs no more, both series move on.
  claim if succeeds {
    pairing.lingers_only_to_gain(
      result.pairs,
      first.size,
      second.size,
      limits,
      (i, j) => apart(first, second, distance, i, j),
      price,
    )
  }

  claim if succeeds {
    result.distances.size == result.pairs.size and every at, pair in result.pairs {
      pair.first < first.size
        and pair.second < second.size
        and identical(result.distances[at], distance(first[pair.first], second[pair.second]))
    }
  }

  // It only gives up for the reason that it names.
  claim if not (fails :too_long) {
    (fails :no_pairing)
      == not any pairs: List<Pair> { fits(pairs, first.size, second.size, limits) }
  }

  claim if fails :infinite_total {
    every other: List<Pair> {
      if fits(other, first.size, second.size, limits) {
        pairing.cost(other, (i, j) => apart(first, second, distance, i, j), price) == F64.infinity()
      }
    }
  }

  claim if fails :bad_distance(pair) {
    pair.first < first.size
      and pair.second < second.size
      and not (distance(first[pair.first], second[pair.second]) >= 0.0)
  }

  claim if fails :too_long { max(first.size, second.size) >= 1 << 31 }

  if first.is_empty() and second.is_empty() {
    return Alignment { pairs: [], distances: [], total: 0.0, cost: 0.0 }
  }

  if first.is_empty() or second.is_empty() { fail :no_pairing }
  rows = Length.of(first.size) else fail :too_long
  columns = Length.of(second.size) else fail :too_long
  grid = Grid { rows, columns, limits, price }
  proof lengths.has_pairing_is_exact(grid)
  if not grid.has_pairing() { fail :no_pairing }

  (pairs, cost) = search.cheapest_pairing(grid, (i, j) => apart(first, second, distance, i, j))
  prove every other: List<Pair> {
    if fits(other, first.size, second.size, limits) {
      cost <= pairing.cost(other, (i, j) => apart(first, second, distance, i, j), price)
    }
  }

  prove pairing.lingers_only_to_gain(
    pairs,
    first.size,
    second.size,
    limits,
    (i, j) => apart(first, second, distance, i, j),
    price,
  )
  proof pairing.steps_go_forward(pairs, rows, columns)
  distances = pairs.map(pair => distance(first[pair.first], second[pair.second]))
  total = add_up(pairs, distances, (i, j) => apart(first, second, distance, i, j))
  proof costs.total_is_within_cost(pairs, (i, j) => apart(first, second, distance, i, j), price)
  Alignment { pairs, distances, total, cost }
}

// The total of the pairs' distances. Only the proof uses `distance`.
fn add_up(pairs: [Pair], distances: [F64], distance: pure fn(Int, Int) -> F64) -> F64 {
  proved require distances.size == pairs.size
    and every at, pair in pairs { identical(distances[at], distance(pair.first, pair.second)) }

  claim identical(result, total_distance(pairs, distance))

  var total = 0.0
  for at in 0..pairs.size { total += distances[at] }

  total
}

// How many steps of the pairing leave one series on its sample while the other moves on.
pub fn Alignment.lingering_steps(self) -> Size {
  claim never panics
  claim terminates
  claim result == pairing.lingering_steps(@pairs)

  proof costs.lingering_follows_from_sizes(@pairs)

  // Each pair brings in a new sample of both series, or of only one if the step to it lingers.
  last = @pairs.last() else return 0
  2 * @pairs.size - (last.first + 1) - (last.second + 1)
}

// The distance between the samples at two positions. The search never asks about a position that's
// outside its series, but the claims need an answer for those, and this one would be refused.
fn apart<A, B>(first: [A], second: [B], distance: pure fn(A, B) -> F64, i: Int, j: Int) -> F64 {
  claim if 0 <= i < first.size and 0 <= j < second.size {
    identical(result, distance(first[i], second[j]))
  }

  if 0 <= i < first.size and 0 <= j < second.size {
    distance(first[i], second[j])
  } else {
    F64.nan()
  }
}

// The two usual distances between numbers.
pub fn absolute_difference(a: F64, b: F64) -> F64 { (a - b).abs() }
pub fn squared_difference(a: F64, b: F64) -> F64 { (a - b) * (a - b) }
