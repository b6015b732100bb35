// Finds the cheapest pairing, by dynamic programming over the grid.
//
// The search builds a pairing out of blocks. In each, one sample lingers while one or more samples
// of the other series go by, and the next block moves on in both series. That leaves out pairings
// that turn a corner, with one series lingering straight after the other. None of those is needed,
// since dropping the corner's pair breaks no limit and adds no cost.

part proofs/search

import ./limits { Grid, Limits, Positive, Price }
import ./pairing { Pair, fits, in_column, in_row, lingers_only_to_gain }
import ./proofs/routes { best, has_valid_distances }
import ./proofs/ties

pub type AlignError =
  // No pairing fits the limits.
  | no_pairing
  // The distance between these two samples is negative or isn't a number.
  | bad_distance(Pair)
  // Some pairings fit the limits, but each has an infinite distance, or a cost that overflows.
  | infinite_total
  // A series has more than 2^31 - 1 samples.
  | too_long

pub AlignError is Shown {
  fn text(self) -> Text {
    match self {
      :no_pairing => "no pairing of the two series fits the limits"
      :bad_distance(Pair { first, second }) =>
        "the distance between samples {first} and {second} is negative or isn't a number"
      :infinite_total => "every pairing that fits the limits has an infinite total distance"
      :too_long => "a series has more than {limits.max_samples} samples"
    }
  }
}

// A way to reach a cell: its cost so far, and the number of pairs in its last block.
data Way { cost: F64, length: Int }

const no_way = Way { cost: F64.infinity(), length: 1 }

// Goes one cell further, by lingering or by starting a new block after a pairing that cost
// `before`. A tie starts a new block, so that nothing is stretched for no gain.
fn Way.advanced(self, price: Price, before: F64, distance: F64) -> Way {
  proved require @is_short()

  if @cost + price < before {
    Way { cost: @cost + price + distance, length: @length + 1 }
  } else {
    Way { cost: before + distance, length: 1 }
  }
}

// The best ways to reach the latest cell of one row or column, with a last block that runs along
// it. Under a limit on stretching, the cheapest way may be unable to linger any more, so shorter[n]
// keeps the cheapest whose block has at most n + 1 pairs.
data Lane { cheapest: Way = no_way, shorter: List<Way> = [] }

fn Lane.advance(edit self, max_stretch: Positive?, price: Price, before: F64, distance: F64) {
  proved require @shorter.size < (max_stretch else 1)
  proved require @cheapest.is_short() and every way in @shorter { way.is_short() }
  claim @shorter.size < (max_stretch else 1)
  claim if max_stretch is some(most) {
    every n in 0..most {
      follows(@within(n + 1), (old self).within(n), price, before, distance)
    }
  } else {
    follows(@cheapest, old @cheapest, price, before, distance)
  }

  most = max_stretch else {
    @cheapest = @cheapest.advanced(price, before, distance)
    return
  }

  if @shorter.size < most - 1 { @shorter.push(@cheapest) }
  prove not (no_way.cost + price < before)
  var way = Way { cost: before + distance, length: 1 }
  spec earlier = self
  for at, edit slot in @shorter {
    invariant every n in 0..at {
      follows(@shorter[n], earlier.within(n), price, before, distance)
    }

    longer = slot.advanced(price, before, distance)
    slot = way
    way = longer
  }

  @cheapest = way
}

// The lowest costs of the pairings that end in one row, from column `start` on.
data Totals { start: Int, costs: List<F64> } where -1 <= start <= limits.max_samples

fn Totals.at(self, column: Int) -> F64 {
  if @start <= column < @start + @costs.size { @costs[column - @start] } else { F64.infinity() }
}

// The last blocks of those pairings. Each is a number of pairs, which is positive if the block runs
// along the row, and negative if it runs down the column. They take most of the search's memory.
data Blocks { start: Size, lengths: List<i32> }

// Above this limit on stretching, a search takes several times as long as one with no limit.
const costly_stretch = 8

// Returns the pairs in order, and their cost.
pub fn cheapest_pairing(grid: Grid, distance: pure fn(Int, Int) -> F64) -> (List<Pair>, F64)
    fails AlignError {
  claim if succeeds { fits(result.0, grid.rows, grid.columns, grid.limits) }
  claim if succeeds {
    identical(result.1, pairing.cost(result.0, distance, grid.price))
  }

  claim if succeeds { has_valid_distances(grid, distance, grid.rows) }
  claim if succeeds {
    result.1 < F64.infinity() and costs_at_least(grid, distance, result.1)
  }

  claim if succeeds {
    lingers_only_to_gain(result.0, grid.rows, grid.columns, grid.limits, distance, grid.price)
  }

  claim if fails :infinite_total { costs_at_least(grid, distance, F64.infinity()) }
  claim if fails :bad_distance(pair) { is_bad(grid, distance, pair) }
  claim not (fails :no_pairing) and not (fails :too_long)

  // A generous limit seldom binds, and if the cheapest pairing without it obeys it, that's the
  // answer.
  if grid.limits.max_stretch is some(most) and most > costly_stretch {
    loose = Grid { ..grid, limits: Limits { ..grid.limits, max_stretch: none } }
    found = search_grid(loose, distance)
    if stretches_at_most(grid, found.0, most) { return found }
  }

  search_grid(grid, distance)
}

fn stretches_at_most(grid: Grid, pairs: [Pair], most: Positive) -> Bool {
  proved require every pair in pairs { pair.first < grid.rows and pair.second < grid.columns }
  claim if result {
    every pair in pairs {
      in_row(pairs, pair.first) <= most and in_column(pairs, pair.second) <= most
    }
  }

  var in_rows = List.filled(grid.rows, 0), in_columns = List.filled(grid.columns, 0)
  for at, pair in pairs {
    invariant every row, count in in_rows { count == in_row(pairs[..at], row) }
    invariant every column, count in in_columns { count == in_column(pairs[..at], column) }

    in_rows[pair.first] += 1
    in_columns[pair.second] += 1
  }

  in_rows.all(count => count <= most) and in_columns.all(count => count <= most)
}

fn search_grid(grid: Grid, distance: pure fn(Int, Int) -> F64) -> (List<Pair>, F64)
    fails AlignError {
  claim if succeeds { fits(result.0, grid.rows, grid.columns, grid.limits) }
  claim if succeeds {
    identical(result.1, pairing.cost(result.0, distance, grid.price))
  }

  claim if succeeds { has_valid_distances(grid, distance, grid.rows) }
  claim if succeeds {
    result.1 < F64.infinity() and costs_at_least(grid, distance, result.1)
  }

  claim if succeeds {
    lingers_only_to_gain(result.0, grid.rows, grid.columns, grid.limits, distance, grid.price)
  }

  claim if fails :infinite_total { costs_at_least(grid, distance, F64.infinity()) }
  claim if fails :bad_distance(pair) { is_bad(grid, distance, pair) }
  claim not (fails :no_pairing) and not (fails :too_long)

  // Every pairing starts from a free cell, which is diagonally before the first.
  var above = Totals { start: -1, costs: [0.0] }
  var columns = List.filled(grid.columns, Lane {}), rows = List<Blocks>()
  for row in 0..grid.rows {
    // The search's variables hold what the recurrence in proofs/routes.stet gives.
    invariant has_searched(grid, distance, row - 1, above, columns)

    (totals, blocks) = search_row(grid, distance, row, above, edit columns)
    above = totals
    rows.push(blocks)
  }

  cost = above.at(grid.columns - 1)
  proof best_is_cheapest(grid, distance)
  if cost == F64.infinity() { fail :infinite_total }

  proof best_is_sound(grid, distance, grid.rows - 1, grid.columns - 1)
  proof ties.best_lingers_only_to_gain(grid, distance)
  (trace_back(grid, distance, rows), cost)
}

fn search_row(
  grid: Grid,
  distance: pure fn(Int, Int) -> F64,
  row: Size,
  above: Totals,
  edit columns: [Lane],
) -> (Totals, Blocks) fails AlignError {
  require row < grid.rows, columns.size == grid.columns
  proved require has_searched(grid, distance, row - 1, above, columns)
  claim if succeeds { has_searched(grid, distance, row, result.0, columns) }
  claim if succeeds { has_blocks(grid, distance, row, result.1) }
  claim if succeeds {
    every column in 0..grid.columns {
      if grid.is_open(row, column) { distance(row, column) >= 0.0 }
    }
  }

  claim if fails { fails :bad_distance(pair) and is_bad(grid, distance, pair) }

  band = grid.band(row)

  // The band only moves right, so the columns that it has left can give their memory back.
  for column in max(above.start, 0)..band.start {
    // An empty lane is the right one for a column that's outside this row's band.
    invariant every at in 0..column { is_lane(columns[at], grid, distance, row, at, true) }

    columns[column] = Lane {}
  }

  var across = Lane {}, costs = List<F64>(), lengths = List<i32>()
  costs.reserve(band.size())
  lengths.reserve(band.size())
  for column in band.start..band.end {
    invariant every at in 0..column { is_lane(columns[at], grid, distance, row, at, true) }
    invariant every at in column..columns.size {
      is_lane(columns[at], grid, distance, row - 1, at, true)
    }

    invariant is_lane(across, grid, distance, row, column - 1, false)
    invariant costs.size == column - band.start and lengths.size == costs.size
    invariant every at in band.start..column {
      identical(costs[at - band.start], best(grid, distance, row, at).cost)
    }

    invariant every at in band.start..column {
      lengths[at - band.start] == last_block(grid, distance, row, at)
    }

    apart = distance(row, column)
    if not (apart >= 0.0) { fail :bad_distance(Pair { first: row, second: column }) }

    before = above.at(column - 1)
    edit down = columns[column]
    across.advance(grid.limits.max_stretch, grid.price, before, apart)
    down.advance(grid.limits.max_stretch, grid.price, before, apart)
    prove is_lane(across, grid, distance, row, column, false)
    prove is_lane(down, grid, distance, row, column, true)
    prove is_way(across.cheapest, route(grid, distance, row, column, false, allowance(grid)))
    prove is_way(down.cheapest, route(grid, distance, row, column, true, allowance(grid)))

    is_down = down.cheapest.cost < across.cheapest.cost
    costs.push(if is_down { down.cheapest.cost } else { across.cheapest.cost })
    lengths.push(i32(if is_down { -down.cheapest.length } else { across.cheapest.length }))
  }

  (Totals { start: band.start, costs }, Blocks { start: band.start, lengths })
}

// Follows the blocks back from the last cell, and returns their pairs from the first. Only the
// proof uses `distance`.
fn trace_back(grid: Grid, distance: pure fn(Int, Int) -> F64, rows: [Blocks]) -> List<Pair> {
  spec goal = best(grid, distance, grid.rows - 1, grid.columns - 1)
  proved require goal.cost < F64.infinity() and rows.size == grid.rows
  proved require every at in 0..rows.size { has_blocks(grid, distance, at, rows[at]) }
  claim result == goal.pairs

  var pairs = List<Pair>(), row = grid.rows - 1, column = grid.columns - 1
  while row >= 0 {
    invariant best(grid, distance, row, column).cost < F64.infinity()

    // What's left to trace is the best route to this cell.
    invariant has_traced(goal.pairs, best(grid, distance, row, column).pairs, 0, pairs)
    decreases row + 1

    prove grid.is_open(row, column)
    proof ends_in_block(
      grid,
      distance,
      row,
      column,
      routes.ends_down(grid, distance, row, column),
      routes.allowance(grid),
    )
    length = Int(rows[row].lengths[column - rows[row].start])
    for back in 0..length.abs() {
      invariant has_traced(goal.pairs, best(grid, distance, row, column).pairs, back, pairs)

      pairs.push(
        if length < 0 {
          Pair { first: row - back, second: column }
        } else {
          Pair { first: row, second: column - back }
        }
      )
    }

    row -= max(-length, 1)
    column -= max(length, 1)
  }

  pairs.reverse()
  pairs
}
