// Aligns two sampled series by dynamic time warping, within limits on stretching, and reports where
// they differ in pace and where in value.

pub module

part markers, stretches, average

import ./limits { Grid, Length }
import ./pairing
import ./search

pub type Limits = limits.Limits
pub type Positive = limits.Positive
pub type Span = limits.Span
pub type Pair = pairing.Pair
pub type AlignError = search.AlignError

// The cheapest pairing of two series.
pub type Alignment {
  // From the first sample of each series to the last. Each pair is one sample further than the pair
  // before it, in one series or in both.
  pub readonly pairs: List<Pair>,

  // The distance between the two samples of each pair.
  pub readonly distances: List<F64>,

  // The sum of those distances.
  pub readonly total: F64,
}

// Finds the pairing that has the lowest total distance within the limits. A distance is 0 or more,
// and an infinite one keeps those two samples from being paired.
pub fn align<A, B>(
  first: [A],
  second: [B],
  distance: pure fn(A, B) -> F64,
  limits: Limits = Limits {},
) -> Alignment fails AlignError {
  if first.is_empty() and second.is_empty() {
    return Alignment { pairs: [], distances: [], total: 0.0 }
  }

  if first.is_empty() or second.is_empty() { fail :no_pairing }
  rows = Length.of(first.size) else fail :too_long
  columns = Length.of(second.size) else fail :too_long
  grid = Grid { rows, columns, limits }
  if not grid.has_pairing() { fail :no_pairing }

  (pairs, total) = search.cheapest_pairing(grid, (i, j) => distance(first[i], second[j]))
  distances = pairs.map(pair => distance(first[pair.first], second[pair.second]))
  Alignment { pairs, distances, total }
}

// The two usual distances between numbers.
pub fn absolute_difference(a: F64, b: F64) -> F64 { (a - b).abs() }
pub fn squared_difference(a: F64, b: F64) -> F64 { (a - b) * (a - b) }
