// Compares the package with a model that lists every pairing, corners and all, and shares none of
// its code.
import random
import timewarp { Limits, Pair, Price }

fn all_pairings(rows: Int, columns: Int) -> List<List<Pair>> {
  if rows == 0 and columns == 0 { return [[]] }
  if rows == 0 or columns == 0 { return [] }

  last = Pair { first: rows - 1, second: columns - 1 }
  if rows == 1 and columns == 1 { return [[last]] }
  earlier = all_pairings(rows - 1, columns - 1)
    + all_pairings(rows - 1, columns)
    + all_pairings(rows, columns - 1)
  earlier.map(pairs => pairs + [last])
}

// Each sample takes up an equal share of its series' time. The drift is the time between two
// samples' shares, and has to be under the limit.
fn is_near(pair: Pair, rows: Int, columns: Int, max_drift: Int) -> Bool {
  gap = max(
    pair.first * columns - (pair.second + 1) * rows,
    pair.second * rows - (pair.first + 1) * columns,
  )

  gap * max(rows, columns) < max_drift * rows * columns
}

fn obeys(pairs: [Pair], rows: Int, columns: Int, limits: Limits) -> Bool {
  for pair in pairs {
    if limits.max_drift is some(most) and not is_near(pair, rows, columns, most) { return false }
    if limits.max_stretch is some(most) {
      if pairs.count(other => other.first == pair.first) > most { return false }
      if pairs.count(other => other.second == pair.second) > most { return false }
    }
  }

  true
}

fn total(pairs: [Pair], distances: [List<F64>]) -> F64 {
  var sum = 0.0
  for pair in pairs { sum += distances[pair.first][pair.second] }
  sum
}

fn lingers(pairs: [Pair], at: Int) -> Bool {
  at > 0 and (pairs[at].first == pairs[at - 1].first or pairs[at].second == pairs[at - 1].second)
}

fn cost(pairs: [Pair], distances: [List<F64>], price: F64) -> F64 {
  var sum = 0.0
  for at, pair in pairs {
    if lingers(pairs, at) { sum += price }
    sum += distances[pair.first][pair.second]
  }

  sum
}

// Few values make for many ties. The tenths round, and 1e16 swallows what's added to it.
const choices = [0.0, 0.0, 0.1, 0.2, 0.3, 1.0, 1.0, 2.0, 7.0, 1e16, F64.infinity()]

// Two steps at the last price overflow.
const prices: List<Price> = [0.0, 0.1, 1.0, 2.5, 1e16, 1e308]

test "align finds the cheapest of all the pairings that fit, or says why it can't" {
  rows = each(0..=6)
  columns = each(0..=6)
  price = prices[each(0..prices.size)]
  pairings = all_pairings(rows, columns)
  first = List.filled_by(rows, i => i)
  second = List.filled_by(columns, j => j)
  stretches: List<timewarp.Positive?> = [none, 1, 2, 3, 4]
  drifts: List<Size?> = [none, 0, 1, 2]
  var rng = random.new(1)
  for max_stretch in stretches {
    for max_drift in drifts {
      limits = Limits { max_stretch, max_drift }
      allowed = pairings.filter(pairs => obeys(pairs, rows, columns, limits))
      for _ in 0..12 {
        distances = first.map(_ => second.map(_ => choices[rng.below(choices.size)]))
        lowest = allowed.map(pairs => cost(pairs, distances, price)).min()
        alignment = timewarp.align(
          first,
          second,
          (i, j) => distances[i][j],
          limits,
          price,
        ) catch e {
          expect e == if lowest is none { :no_pairing } else { :infinite_total }
          expect lowest is none or lowest == F64.infinity()
          continue
        }

        expect allowed.has(alignment.pairs)
        expect alignment.cost == lowest and alignment.cost.is_finite()
        expect alignment.cost == cost(alignment.pairs, distances, price)
        expect alignment.lingering_steps() == steps_back(alignment.pairs).count(step => step != 0)
        expect alignment.total == total(alignment.pairs, distances)
        expect alignment.distances == alignment.pairs.map(at => distances[at.first][at.second])
      }
    }
  }
}

// A pairing's steps from the last to the first. Each is 0 if both series move on, 1 if only the
// second does, and 2 if only the first does.
fn steps_back(pairs: [Pair]) -> List<Int> {
  var steps = List<Int>()
  for at in reverse 1..pairs.size {
    (from, to) = (pairs[at - 1], pairs[at])
    steps.push(if from.first == to.first { 1 } else if from.second == to.second { 2 } else { 0 })
  }

  steps
}

// The distances are small whole numbers and the prices are halves, so ties are common and none of
// them comes from rounding.
fn expect_preferred(rows: Int, columns: Int, limits: Limits, pairings: [List<Pair>]) {
  allowed = pairings.filter(pairs => obeys(pairs, rows, columns, limits))
  if allowed.is_empty() { return }

  first = List.filled_by(rows, i => i)
  second = List.filled_by(columns, j => j)
  var rng = random.new(1)
  for round in 0..48 {
    price = 0.5 * F64(round / 12)
    distances = first.map(_ => second.map(_ => F64(rng.below(1 + round % 4))))
    lowest = allowed.map(pairs => cost(pairs, distances, price)).min()
    cheapest = allowed.filter(pairs => cost(pairs, distances, price) == lowest)
    alignment = timewarp.align(first, second, (i, j) => distances[i][j], limits, price)
    expect alignment.pairs == cheapest.min_by(pairs => steps_back(pairs))
  }
}

test "of the cheapest pairings, align takes the one whose last steps move on in both series" {
  rows = each(1..=6)
  columns = each(1..=6)
  pairings = all_pairings(rows, columns)
  stretches: List<timewarp.Positive?> = [none, 2, 3]
  drifts: List<Size?> = [none, 0, 1]
  for max_stretch in stretches {
    for max_drift in drifts {
      expect_preferred(rows, columns, Limits { max_stretch, max_drift }, pairings)
    }
  }
}

// Above a limit of 8, align first searches without the limit.
test "a generous limit on stretching breaks ties the same way" {
  (rows, columns) = each((2, 14), (14, 2), (3, 14), (14, 3))
  limits = Limits { max_stretch: each(9, 11, 14) }
  expect_preferred(rows, columns, limits, all_pairings(rows, columns))
}
