// Steps in the proofs about an alignment's total and its lingering steps. Nothing here is compiled.

import ../limits { Price }
import ../pairing { Pair, columns_of, cost, is_pairing, lingering_steps, rows_of, total_distance }
import ./routes { adding_keeps_order }

// Rounding never takes the cost below the total, and a price of 0 leaves them equal.
pub proof fn total_is_within_cost(pairs: [Pair], distance: pure fn(Int, Int) -> F64, price: Price) {
  require every pair in pairs { distance(pair.first, pair.second) >= 0.0 }
  claim 0.0 <= total_distance(pairs, distance) <= cost(pairs, distance, price)
  claim if price == 0.0 {
    cost(pairs, distance, price) == total_distance(pairs, distance)
  }

  decreases pairs.size

  last = pairs.last() else return
  rest = pairs[..pairs.size - 1]
  total_is_within_cost(rest, distance, price)
  (total, so_far) = (total_distance(rest, distance), cost(rest, distance, price))
  apart = distance(last.first, last.second)
  adding_keeps_order(total, so_far, price)
  adding_keeps_order(0.0, total, apart)
  adding_keeps_order(total, so_far, apart)
  adding_keeps_order(total, so_far + price, apart)
}

pub proof fn lingering_follows_from_sizes(pairs: [Pair]) {
  require is_pairing(pairs, rows_of(pairs), columns_of(pairs))
  claim lingering_steps(pairs) == 2 * pairs.size - rows_of(pairs) - columns_of(pairs)
  claim 0 <= lingering_steps(pairs) <= pairs.size
  decreases pairs.size

  if pairs.size > 1 { lingering_follows_from_sizes(pairs[..pairs.size - 1]) }
}
