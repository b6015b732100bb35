// What the search's variables hold, in terms of the recurrence in routes.stet.

part of search

import ./routes { Route, allowance, ends_down, less_one, route }

// The cheapest way whose last block has at most this many pairs.
spec fn Lane.within(self, most: Int) -> Way {
  if most < 1 { no_way } else if most <= @shorter.size { @shorter[most - 1] } else { @cheapest }
}

// A block can't be longer than a series, so its length has room to grow.
spec fn Way.is_short(self) -> Bool { @length <= limits.max_samples + 2 }

spec fn follows(next: Way, way: Way, price: Price, before: F64, distance: F64) -> Bool {
  if way.cost + price < before {
    identical(next.cost, way.cost + price + distance) and next.length == way.length + 1
  } else {
    identical(next.cost, before + distance) and next.length == 1
  }
}

spec fn is_way(way: Way, found: Route) -> Bool {
  identical(way.cost, found.cost) and way.length == found.length
}

spec fn is_lane(
  lane: Lane,
  grid: Grid,
  distance: pure fn(Int, Int) -> F64,
  row: Int,
  column: Int,
  is_down: Bool,
) -> Bool {
  lane.shorter.size < allowance(grid) and every most in 1..allowance(grid) + 1 {
    is_way(lane.within(most), route(grid, distance, row, column, is_down, most))
  }
}

// The search has just finished this row.
spec fn has_searched(
  grid: Grid,
  distance: pure fn(Int, Int) -> F64,
  row: Int,
  totals: Totals,
  columns: [Lane],
) -> Bool {
  columns.size == grid.columns
    and (every at in 0..columns.size { is_lane(columns[at], grid, distance, row, at, true) })
    and (every at in -1..columns.size {
      identical(totals.at(at), best(grid, distance, row, at).cost)
    })
    and totals.start
      == if row < 0 { -1 } else if row < grid.rows { grid.band(Size(row)).start } else { 0 }
}

spec fn last_block(grid: Grid, distance: pure fn(Int, Int) -> F64, row: Int, column: Int) -> Int {
  length = best(grid, distance, row, column).length
  if ends_down(grid, distance, row, column) { -length } else { length }
}

spec fn has_blocks(
  grid: Grid,
  distance: pure fn(Int, Int) -> F64,
  row: Int,
  blocks: Blocks,
) -> Bool {
  every column in 0..grid.columns {
    if grid.is_open(row, column) {
      0 <= column - blocks.start < blocks.lengths.size
        and blocks.lengths[column - blocks.start] == last_block(grid, distance, row, column)
    }
  }
}

// The goal starts with `left`, and ends with `traced` in reverse. The two share `overlap` pairs.
spec fn has_traced(goal: [Pair], left: [Pair], overlap: Int, traced: [Pair]) -> Bool {
  0 <= overlap <= traced.size <= goal.size
    and left.size + traced.size - overlap == goal.size
    and (every at in 0..left.size { left[at] == goal[at] })
    and every back in 0..traced.size { traced[back] == goal[goal.size - 1 - back] }
}

spec fn is_bad(grid: Grid, distance: pure fn(Int, Int) -> F64, pair: Pair) -> Bool {
  grid.is_open(pair.first, pair.second) and not (distance(pair.first, pair.second) >= 0.0)
}

spec fn costs_at_least(grid: Grid, distance: pure fn(Int, Int) -> F64, bound: F64) -> Bool {
  every other: List<Pair> {
    if fits(other, grid.rows, grid.columns, grid.limits) {
      bound <= pairing.cost(other, distance, grid.price)
    }
  }
}

proof fn best_is_cheapest(grid: Grid, distance: pure fn(Int, Int) -> F64) {
  spec lowest = best(grid, distance, grid.rows - 1, grid.columns - 1).cost

  require has_valid_distances(grid, distance, grid.rows)

  claim costs_at_least(grid, distance, lowest)

  prove every other: List<Pair> {
    if fits(other, grid.rows, grid.columns, grid.limits) {
      lowest <= pairing.cost(other, distance, grid.price)
    }
  } by {
    routes.route_is_cheapest(
      grid,
      distance,
      other,
      grid.rows - 1,
      grid.columns - 1,
      allowance(grid),
    )
  }
}

proof fn best_is_sound(grid: Grid, distance: pure fn(Int, Int) -> F64, row: Int, column: Int) {
  spec found = best(grid, distance, row, column)

  require row >= 0, found.cost < F64.infinity()

  claim routes.reaches(found.pairs, grid, row, column)
  claim identical(found.cost, pairing.cost(found.pairs, distance, grid.price))

  routes.route_is_sound(
    grid,
    distance,
    row,
    column,
    ends_down(grid, distance, row, column),
    allowance(grid),
  )
}

// A route is the best route to the cell before its last block, and then that block.
proof fn ends_in_block(
  grid: Grid,
  distance: pure fn(Int, Int) -> F64,
  row: Int,
  column: Int,
  is_down: Bool,
  most: Int,
) {
  spec found = route(grid, distance, row, column, is_down, most)
  spec before = if is_down {
    best(grid, distance, row - found.length, column - 1)
  } else {
    best(grid, distance, row - 1, column - found.length)
  }

  require found.cost < F64.infinity()

  claim before.cost < F64.infinity()
  claim found.pairs.size == before.pairs.size + found.length
  claim every at in 0..before.pairs.size { found.pairs[at] == before.pairs[at] }
  claim every at in before.pairs.size..found.pairs.size {
    back = found.pairs.size - 1 - at
    found.pairs[at].first == (if is_down { row - back } else { row })
      and found.pairs[at].second == (if is_down { column } else { column - back })
  }

  decreases max(row + column + 2, 0)

  (last_row, last_column) = if is_down { (row - 1, column) } else { (row, column - 1) }
  earlier = route(grid, distance, last_row, last_column, is_down, less_one(grid, most))
  if earlier.cost + grid.price < best(grid, distance, row - 1, column - 1).cost {
    ends_in_block(grid, distance, last_row, last_column, is_down, less_one(grid, most))
  }
}
