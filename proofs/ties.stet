// The proof that the recurrence in routes.stet breaks a tie by moving on in both series. Nothing
// here is compiled.

import ../limits { Grid }
import ../pairing { Pair, lingers, lingers_only_to_gain }
import ./routes { allowance, best, ends_down, has_valid_distances, less_one, reaches, route }

// Before each step that lingers, the pairing and the price are cheaper than the best route to the
// diagonal cell.
spec fn beats_diagonals(pairs: [Pair], grid: Grid, distance: pure fn(Int, Int) -> F64) -> Bool {
  every at in 1..pairs.size {
    if lingers(pairs[at - 1], pairs[at]) {
      pairing.cost(pairs[..at], distance, grid.price) + grid.price
        < best(grid, distance, pairs[at].first - 1, pairs[at].second - 1).cost
    }
  }
}

proof fn route_beats_diagonals(
  grid: Grid,
  distance: pure fn(Int, Int) -> F64,
  row: Int,
  column: Int,
  is_down: Bool,
  most: Int,
) {
  spec found = route(grid, distance, row, column, is_down, most)

  require most <= allowance(grid), found.cost < F64.infinity()

  claim beats_diagonals(found.pairs, grid, distance)

  decreases max(row + column + 2, 0)

  prove grid.is_open(row, column) and most >= 1
  before = best(grid, distance, row - 1, column - 1)
  (last_row, last_column) = if is_down { (row - 1, column) } else { (row, column - 1) }
  earlier = route(grid, distance, last_row, last_column, is_down, less_one(grid, most))
  if earlier.cost + grid.price < before.cost {
    route_beats_diagonals(grid, distance, last_row, last_column, is_down, less_one(grid, most))
    routes.route_is_sound(grid, distance, last_row, last_column, is_down, less_one(grid, most))
    prove found.pairs == earlier.pairs + [Pair { first: row, second: column }]
    prove every at in 0..=earlier.pairs.size { found.pairs[..at] == earlier.pairs[..at] }
  } else {
    prove before.cost < F64.infinity()
    if row > 0 or column > 0 {
      came_down = ends_down(grid, distance, row - 1, column - 1)
      route_beats_diagonals(grid, distance, row - 1, column - 1, came_down, allowance(grid))
    }
  }
}

proof fn best_beats(grid: Grid, distance: pure fn(Int, Int) -> F64, other: [Pair], next: Pair) {
  require has_valid_distances(grid, distance, grid.rows)
  require next.first < grid.rows, next.second < grid.columns
  require reaches(other, grid, next.first - 1, next.second - 1)
  claim best(grid, distance, next.first - 1, next.second - 1).cost
    <= pairing.cost(other, distance, grid.price)

  if not other.is_empty() {
    routes.route_is_cheapest(
      grid,
      distance,
      other,
      next.first - 1,
      next.second - 1,
      allowance(grid),
    )
  }
}

pub proof fn best_lingers_only_to_gain(grid: Grid, distance: pure fn(Int, Int) -> F64) {
  spec found = best(grid, distance, grid.rows - 1, grid.columns - 1)

  require has_valid_distances(grid, distance, grid.rows), found.cost < F64.infinity()

  claim lingers_only_to_gain(
    found.pairs, grid.rows, grid.columns, grid.limits, distance, grid.price,
  )

  is_down = ends_down(grid, distance, grid.rows - 1, grid.columns - 1)
  route_beats_diagonals(grid, distance, grid.rows - 1, grid.columns - 1, is_down, allowance(grid))
  routes.route_is_sound(grid, distance, grid.rows - 1, grid.columns - 1, is_down, allowance(grid))
  routes.stays_inside(found.pairs, grid.rows, grid.columns)
  prove every next in found.pairs {
    every other: List<Pair> {
      if reaches(other, grid, next.first - 1, next.second - 1) {
        best(grid, distance, next.first - 1, next.second - 1).cost
          <= pairing.cost(other, distance, grid.price)
      }
    }
  } by {
    best_beats(grid, distance, other, next)
  }
}
