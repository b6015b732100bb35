// The search's recurrence, written as plain recursion, with the proofs that its answer fits the
// limits and that no pairing which fits them is cheaper. Nothing here is compiled.

import ../limits { Grid }
import ../pairing { Pair, fits, in_column, in_row, is_pairing, obeys }

// A pairing from the first cell to some other, its cost, and the number of pairs in its last
// block.
pub spec data Route { pairs: [Pair], cost: F64, length: Int }

pub spec fn no_route() -> Route { Route { pairs: [], cost: F64.infinity(), length: 1 } }

// With no limit on stretching, a block has an allowance of 1 that's never used up.
pub spec fn allowance(grid: Grid) -> Int { grid.limits.max_stretch else 1 }

pub spec fn less_one(grid: Grid, most: Int) -> Int {
  if grid.limits.max_stretch is none { most } else { most - 1 }
}

// The cheapest route to a cell whose last block runs down its column, or else along its row, and
// has at most `most` pairs.
pub spec fn route(
  grid: Grid,
  distance: pure fn(Int, Int) -> F64,
  row: Int,
  column: Int,
  is_down: Bool,
  most: Int,
) -> Route {
  decreases (max(row + column + 2, 0), 0)
  claim result.cost >= 0.0 and result.length >= 1
  claim result.length <= max(if is_down { row } else { column }, 0) + 1

  if most < 1 or not grid.is_open(row, column) { return no_route() }
  apart = distance(row, column)
  if not (apart >= 0.0) { return no_route() }

  pair = Pair { first: row, second: column }
  before = best(grid, distance, row - 1, column - 1)
  earlier = if is_down {
    route(grid, distance, row - 1, column, true, less_one(grid, most))
  } else {
    route(grid, distance, row, column - 1, false, less_one(grid, most))
  }

  if earlier.cost + grid.price < before.cost {
    Route {
      pairs: earlier.pairs + [pair],
      cost: earlier.cost + grid.price + apart,
      length: earlier.length + 1,
    }
  } else {
    Route { pairs: before.pairs + [pair], cost: before.cost + apart, length: 1 }
  }
}

pub spec fn ends_down(
  grid: Grid,
  distance: pure fn(Int, Int) -> F64,
  row: Int,
  column: Int,
) -> Bool {
  decreases (max(row + column + 2, 0), 1)

  route(grid, distance, row, column, true, allowance(grid)).cost
    < route(grid, distance, row, column, false, allowance(grid)).cost
}

// The cheapest route to a cell.
pub spec fn best(grid: Grid, distance: pure fn(Int, Int) -> F64, row: Int, column: Int) -> Route {
  decreases (max(row + column + 2, 0), 2)
  claim result.cost >= 0.0 and result.length >= 1

  if row == -1 and column == -1 { return Route { pairs: [], cost: 0.0, length: 1 } }
  route(grid, distance, row, column, ends_down(grid, distance, row, column), allowance(grid))
}

// A pairing of the series up to a cell, within the whole grid's limits.
pub spec fn reaches(pairs: [Pair], grid: Grid, row: Int, column: Int) -> Bool {
  is_pairing(pairs, row + 1, column + 1) and obeys(pairs, grid.rows, grid.columns, grid.limits)
}

pub proof fn stays_inside(pairs: [Pair], rows: Int, columns: Int) {
  require is_pairing(pairs, rows, columns)
  claim every pair in pairs { pair.first < rows and pair.second < columns }
  claim every row: Int {
    if row >= rows { in_row(pairs, row) == 0 }
  }

  claim every column: Int {
    if column >= columns { in_column(pairs, column) == 0 }
  }

  decreases pairs.size

  if pairs.size > 1 {
    previous = pairs[pairs.size - 2]
    stays_inside(pairs[..pairs.size - 1], previous.first + 1, previous.second + 1)
  }
}

pub proof fn counts_grow(pairs: [Pair], next: Pair) {
  claim every row: Int {
    in_row(pairs + [next], row) == in_row(pairs, row) + Int(next.first == row)
  }

  claim every column: Int {
    in_column(pairs + [next], column) == in_column(pairs, column) + Int(next.second == column)
  }
}

pub proof fn can_extend(pairs: [Pair], grid: Grid, row: Int, column: Int, next: Pair) {
  require reaches(pairs, grid, row, column), grid.is_open(next.first, next.second)
  require 0 <= next.first - row <= 1, 0 <= next.second - column <= 1
  require next.first != row or next.second != column
  require grid.limits.allows_stretch(in_row(pairs, next.first) + 1)
  require grid.limits.allows_stretch(in_column(pairs, next.second) + 1)
  claim reaches(pairs + [next], grid, next.first, next.second)
}

// A route that has a finite cost is a real pairing, and costs what it says.
pub proof fn route_is_sound(
  grid: Grid,
  distance: pure fn(Int, Int) -> F64,
  row: Int,
  column: Int,
  is_down: Bool,
  most: Int,
) {
  spec found = route(grid, distance, row, column, is_down, most)

  require most <= allowance(grid), found.cost < F64.infinity()

  claim reaches(found.pairs, grid, row, column)
  claim identical(found.cost, pairing.cost(found.pairs, distance, grid.price))
  claim in_row(found.pairs, row) == if is_down { 1 } else { found.length }
  claim in_column(found.pairs, column) == if is_down { found.length } else { 1 }
  claim grid.limits.max_stretch is none or found.length <= most

  decreases max(row + column + 2, 0)

  prove grid.is_open(row, column) and most >= 1
  pair = Pair { first: row, second: column }
  before = best(grid, distance, row - 1, column - 1)
  (last_row, last_column) = if is_down { (row - 1, column) } else { (row, column - 1) }
  earlier = route(grid, distance, last_row, last_column, is_down, less_one(grid, most))
  if earlier.cost + grid.price < before.cost {
    route_is_sound(grid, distance, last_row, last_column, is_down, less_one(grid, most))
    stays_inside(earlier.pairs, last_row + 1, last_column + 1)
    counts_grow(earlier.pairs, pair)
    can_extend(earlier.pairs, grid, last_row, last_column, pair)
    prove found.pairs == earlier.pairs + [pair]
    prove found.pairs[..found.pairs.size - 1] == earlier.pairs
  } else {
    prove before.cost < F64.infinity()
    if row > 0 or column > 0 {
      came_down = ends_down(grid, distance, row - 1, column - 1)
      route_is_sound(grid, distance, row - 1, column - 1, came_down, allowance(grid))
    }

    prove reaches(before.pairs, grid, row - 1, column - 1)
    stays_inside(before.pairs, row, column)
    counts_grow(before.pairs, pair)
    can_extend(before.pairs, grid, row - 1, column - 1, pair)
    prove found.pairs == before.pairs + [pair]
    prove found.pairs[..found.pairs.size - 1] == before.pairs
  }
}

pub spec fn has_valid_distances(grid: Grid, distance: pure fn(Int, Int) -> F64, rows: Int) -> Bool {
  every row in 0..rows {
    every column in 0..grid.columns {
      if grid.is_open(row, column) { distance(row, column) >= 0.0 }
    }
  }
}

pub proof fn can_shorten(pairs: [Pair], grid: Grid, row: Int, column: Int) {
  require reaches(pairs, grid, row, column), pairs.size > 1
  claim reaches(
    pairs[..pairs.size - 1],
    grid,
    pairs[pairs.size - 2].first,
    pairs[pairs.size - 2].second,
  )
}

pub proof fn adding_keeps_order(a: F64, b: F64, apart: F64) {
  require 0.0 <= a <= b, apart >= 0.0
  claim a + apart <= b + apart and b <= b + apart
}

// No pairing beats the route to its last cell. If one lingers in a column, then it also costs at
// least as much as the best route to the cell above, which is why turning a corner gains nothing.
pub proof fn route_is_cheapest(
  grid: Grid,
  distance: pure fn(Int, Int) -> F64,
  pairs: [Pair],
  row: Int,
  column: Int,
  most: Int,
) {
  spec total = pairing.cost(pairs, distance, grid.price)

  require 0 <= row < grid.rows, 0 <= column < grid.columns, reaches(pairs, grid, row, column)
  require has_valid_distances(grid, distance, grid.rows)
  require most
    >= if grid.limits.max_stretch is none {
      1
    } else {
      max(in_row(pairs, row), in_column(pairs, column))
    }

  claim in_row(pairs, row) >= 1 and in_column(pairs, column) >= 1
  claim in_row(pairs, row) == 1 or in_column(pairs, column) == 1
  claim if in_column(pairs, column) == 1 {
    route(grid, distance, row, column, false, most).cost <= total
  } else {
    best(grid, distance, row - 1, column).cost <= total
  }

  claim if in_row(pairs, row) == 1 {
    route(grid, distance, row, column, true, most).cost <= total
  } else {
    best(grid, distance, row, column - 1).cost <= total
  }

  decreases pairs.size

  last = pairs[pairs.size - 1]
  rest = pairs[..pairs.size - 1]
  apart = distance(row, column)
  so_far = pairing.cost(rest, distance, grid.price)
  prove grid.is_open(row, column) and apart >= 0.0
  prove pairs == rest + [last]
  counts_grow(rest, last)
  before = best(grid, distance, row - 1, column - 1).cost
  if pairs.size == 1 { return }

  previous = pairs[pairs.size - 2]
  prove pairing.is_step(previous, last)
  can_shorten(pairs, grid, row, column)
  stays_inside(rest, previous.first + 1, previous.second + 1)
  prove grid.limits.allows_stretch(in_row(rest, previous.first))
  prove grid.limits.allows_stretch(in_column(rest, previous.second))
  route_is_cheapest(grid, distance, rest, previous.first, previous.second, allowance(grid))
  prove best(grid, distance, previous.first, previous.second).cost <= so_far
  adding_keeps_order(0.0, so_far, grid.price)
  paid = so_far + grid.price
  adding_keeps_order(0.0, paid, apart)
  if previous.first < row and previous.second < column {
    prove identical(total, so_far + apart)
    step_is_bounded(grid, distance, row, column, false, most, so_far)
    step_is_bounded(grid, distance, row, column, true, most, so_far)
  } else if previous.first == row {
    prove identical(total, paid + apart)
    if in_column(rest, column - 1) == 1 {
      route_is_cheapest(grid, distance, rest, row, column - 1, less_one(grid, most))
      earlier = route(grid, distance, row, column - 1, false, less_one(grid, most))
      adding_keeps_order(earlier.cost, so_far, grid.price)
    }

    step_is_bounded(grid, distance, row, column, false, most, paid)
  } else {
    prove identical(total, paid + apart)
    if in_row(rest, row - 1) == 1 {
      route_is_cheapest(grid, distance, rest, row - 1, column, less_one(grid, most))
      earlier = route(grid, distance, row - 1, column, true, less_one(grid, most))
      adding_keeps_order(earlier.cost, so_far, grid.price)
    }

    step_is_bounded(grid, distance, row, column, true, most, paid)
  }
}

// A bound on either of the two ways into a cell is a bound on its route, once the distance is
// added.
proof fn step_is_bounded(
  grid: Grid,
  distance: pure fn(Int, Int) -> F64,
  row: Int,
  column: Int,
  is_down: Bool,
  most: Int,
  bound: F64,
) {
  spec before = best(grid, distance, row - 1, column - 1).cost
  spec earlier = if is_down {
    route(grid, distance, row - 1, column, true, less_one(grid, most)).cost + grid.price
  } else {
    route(grid, distance, row, column - 1, false, less_one(grid, most)).cost + grid.price
  }

  require most >= 1, grid.is_open(row, column), distance(row, column) >= 0.0
  require before <= bound or earlier <= bound

  claim route(grid, distance, row, column, is_down, most).cost <= bound + distance(row, column)

  adding_keeps_order(if earlier < before { earlier } else { before }, bound, distance(row, column))
}
