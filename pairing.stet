// What a pairing is, when it fits the limits, and what it costs. The package's claims are written
// in these terms. Only Pair is compiled.

import ./limits { Limits, Price }

// A position in the first series, and one in the second.
pub data Pair { first: Size, second: Size }

// Moves on by one sample, in one series or in both.
pub spec fn is_step(from: Pair, to: Pair) -> Bool {
  0 <= to.first - from.first <= 1 and 0 <= to.second - from.second <= 1 and from != to
}

// A step on which one series stays where it is.
pub spec fn lingers(from: Pair, to: Pair) -> Bool {
  from.first == to.first or from.second == to.second
}

pub spec fn lingering_steps(pairs: [Pair]) -> Int {
  if pairs.size < 2 { return 0 }
  lingering_steps(pairs[..pairs.size - 1])
    + Int(lingers(pairs[pairs.size - 2], pairs[pairs.size - 1]))
}

// Goes step by step from the first samples of two series, with these lengths, to their last.
pub spec fn is_pairing(pairs: [Pair], rows: Int, columns: Int) -> Bool {
  last = pairs.last() else return rows == 0 and columns == 0
  pairs[0] == Pair { first: 0, second: 0 }
    and last.first == rows - 1
    and last.second == columns - 1
    and every at in 1..pairs.size { is_step(pairs[at - 1], pairs[at]) }
}

// The lengths of the two series that a pairing covers.
pub spec fn rows_of(pairs: [Pair]) -> Int {
  if pairs.last() is some(last) { last.first + 1 } else { 0 }
}

pub spec fn columns_of(pairs: [Pair]) -> Int {
  if pairs.last() is some(last) { last.second + 1 } else { 0 }
}

pub spec fn never_goes_back(pairs: [Pair]) -> Bool {
  every later in 0..pairs.size {
    every earlier in 0..later {
      pairs[earlier].first <= pairs[later].first and pairs[earlier].second <= pairs[later].second
    }
  }
}

// A pairing never goes backward, and leaves no sample out.
pub proof fn steps_go_forward(pairs: [Pair], rows: Int, columns: Int) {
  require is_pairing(pairs, rows, columns)
  claim never_goes_back(pairs)
  claim every row in 0..rows { pairs.any(pair => pair.first == row) }
  claim every column in 0..columns { pairs.any(pair => pair.second == column) }
  decreases pairs.size

  if pairs.size > 1 {
    previous = pairs[pairs.size - 2]
    steps_go_forward(pairs[..pairs.size - 1], previous.first + 1, previous.second + 1)
  }
}

// While one series lingers, the other moves on by a sample for each pair.
pub proof fn partners_are_consecutive(pairs: [Pair]) {
  require is_pairing(pairs, rows_of(pairs), columns_of(pairs))
  claim every later in 0..pairs.size {
    every earlier in 0..later {
      (from, to) = (pairs[earlier], pairs[later])
      if lingers(from, to) {
        to.first - from.first + to.second - from.second == later - earlier
      }
    }
  }

  decreases pairs.size

  steps_go_forward(pairs, rows_of(pairs), columns_of(pairs))
  if pairs.size > 1 { partners_are_consecutive(pairs[..pairs.size - 1]) }
}

// How many samples one sample of the first series is paired with.
pub spec fn in_row(pairs: [Pair], row: Int) -> Int { pairs.count(pair => pair.first == row) }

// The same, for a sample of the second.
pub spec fn in_column(pairs: [Pair], column: Int) -> Int {
  pairs.count(pair => pair.second == column)
}

pub spec fn obeys(pairs: [Pair], rows: Int, columns: Int, limits: Limits) -> Bool {
  every pair in pairs {
    limits.allows_drift(rows, columns, pair.first, pair.second)
      and limits.allows_stretch(in_row(pairs, pair.first))
      and limits.allows_stretch(in_column(pairs, pair.second))
  }
}

pub spec fn fits(pairs: [Pair], rows: Int, columns: Int, limits: Limits) -> Bool {
  is_pairing(pairs, rows, columns) and obeys(pairs, rows, columns, limits)
}

// Whether any pairing of two series with these lengths fits the limits.
pub spec fn can_pair(rows: Int, columns: Int, limits: Limits) -> Bool {
  any pairs: List<Pair> { fits(pairs, rows, columns, limits) }
}

// The sum of the pairs' distances, added up from the first in floating point.
pub spec fn total_distance(pairs: [Pair], distance: pure fn(Int, Int) -> F64) -> F64 {
  last = pairs.last() else return 0.0
  total_distance(pairs[..pairs.size - 1], distance) + distance(last.first, last.second)
}

// The same sum, with the price added for each step that lingers, just before the distance of the
// pair that it leads to.
pub spec fn cost(pairs: [Pair], distance: pure fn(Int, Int) -> F64, price: Price) -> F64 {
  opaque
  last = pairs.last() else return 0.0
  rest = pairs[..pairs.size - 1]
  if rest.last() is some(previous) and lingers(previous, last) {
    cost(rest, distance, price) + price + distance(last.first, last.second)
  } else {
    cost(rest, distance, price) + distance(last.first, last.second)
  }
}

// A step only lingers if the pairing up to it, with the step's price, is strictly cheaper than any
// within the limits from which both series could have moved on to the same pair.
pub spec fn lingers_only_to_gain(
  pairs: [Pair],
  rows: Int,
  columns: Int,
  limits: Limits,
  distance: pure fn(Int, Int) -> F64,
  price: Price,
) -> Bool {
  opaque
  every at in 1..pairs.size {
    every other: List<Pair> {
      if lingers(pairs[at - 1], pairs[at])
          and is_pairing(other, pairs[at].first, pairs[at].second)
          and obeys(other, rows, columns, limits) {
        cost(pairs[..at], distance, price) + price < cost(other, distance, price)
      }
    }
  }
}
