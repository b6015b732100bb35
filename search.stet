// Finds the cheapest pairing, by dynamic programming over the grid.
//
// The search builds a pairing out of blocks. In each, one sample lingers while one or more samples
// of the other series go by, and the next block moves on in both series. That leaves out pairings
// that turn a corner, with one series lingering straight after the other. None of those is needed,
// since dropping the corner's pair breaks no limit and adds no cost.

import ./limits { Grid, Positive }
import ./pairing { Pair }
import ./proofs/routes

pub type AlignError =
  // No pairing fits the limits.
  | no_pairing
  // The distance between these two samples is negative or isn't a number.
  | bad_distance(Pair)
  // Some pairings fit the limits, but each has an infinite distance, or a total that overflows.
  | infinite_total
  // A series has more than 2^31 - 1 samples.
  | too_long

pub AlignError is Shown {
  fn text(self) -> Text {
    match self {
      :no_pairing => "no pairing of the two series fits the limits"
      :bad_distance(Pair { first, second }) =>
        "the distance between samples {first} and {second} is negative or isn't a number"
      :infinite_total => "every pairing that fits the limits has an infinite total distance"
      :too_long => "a series has more than {limits.max_samples} samples"
    }
  }
}

// A way to reach a cell: its total distance so far, and the number of pairs in its last block.
data Way { cost: F64, length: Size }

const no_way = Way { cost: F64.infinity(), length: 1 }

// Goes one cell further, by lingering or by starting a new block after a pairing that cost
// `before`. A tie starts a new block, so that nothing is stretched for no gain.
fn Way.advanced(self, before: F64, distance: F64) -> Way {
  if @cost < before {
    Way { cost: @cost + distance, length: @length + 1 }
  } else {
    Way { cost: before + distance, length: 1 }
  }
}

// The best ways to reach the latest cell of one row or column, with a last block that runs along
// it. Under a limit on stretching, the cheapest way may be unable to linger any more, so shorter[n]
// keeps the cheapest whose block has at most n + 1 pairs.
data Lane { cheapest: Way = no_way, shorter: List<Way> = [] }

fn Lane.advance(edit self, max_stretch: Positive?, before: F64, distance: F64) {
  most = max_stretch else {
    @cheapest = @cheapest.advanced(before, distance)
    return
  }

  if @shorter.size < most - 1 { @shorter.push(@cheapest) }
  var way = no_way.advanced(before, distance)
  for edit slot in @shorter {
    longer = slot.advanced(before, distance)
    slot = way
    way = longer
  }

  @cheapest = way
}

// The lowest totals of the pairings that end in one row, from column `start` on.
data Totals { start: Int, costs: List<F64> }

fn Totals.at(self, column: Int) -> F64 {
  if @start <= column < @start + @costs.size { @costs[column - @start] } else { F64.infinity() }
}

// The last blocks of those pairings. Each is a number of pairs, which is positive if the block runs
// along the row, and negative if it runs down the column. They take most of the search's memory.
data Blocks { start: Size, lengths: List<i32> }

// Returns the pairs in order, and their total distance. The grid has to have a pairing.
pub fn cheapest_pairing(grid: Grid, distance: pure fn(Int, Int) -> F64) -> (List<Pair>, F64)
    fails AlignError {
  // Every pairing starts from a free cell, which is diagonally before the first.
  var above = Totals { start: -1, costs: [0.0] }
  var columns = List.filled(grid.columns, Lane {}), rows = List<Blocks>()
  for row in 0..grid.rows {
    (totals, blocks) = search_row(grid, distance, row, above, edit columns)
    above = totals
    rows.push(blocks)
  }

  total = above.at(grid.columns - 1)
  if total == F64.infinity() { fail :infinite_total }
  (trace_back(grid, rows), total)
}

fn search_row(
  grid: Grid,
  distance: pure fn(Int, Int) -> F64,
  row: Size,
  above: Totals,
  edit columns: [Lane],
) -> (Totals, Blocks) fails AlignError {
  band = grid.band(row)

  // The band only moves right, so the columns that it has left can give their memory back.
  for column in max(above.start, 0)..band.start { columns[column] = Lane {} }

  var across = Lane {}, costs = List<F64>(), lengths = List<i32>()
  costs.reserve(band.size())
  lengths.reserve(band.size())
  for column in band.start..band.end {
    apart = distance(row, column)
    if not (apart >= 0.0) { fail :bad_distance(Pair { first: row, second: column }) }

    before = above.at(column - 1)
    edit down = columns[column]
    across.advance(grid.limits.max_stretch, before, apart)
    down.advance(grid.limits.max_stretch, before, apart)

    is_down = down.cheapest.cost < across.cheapest.cost
    costs.push(if is_down { down.cheapest.cost } else { across.cheapest.cost })
    lengths.push(i32(if is_down { -down.cheapest.length } else { across.cheapest.length }))
  }

  (Totals { start: band.start, costs }, Blocks { start: band.start, lengths })
}

// Follows the blocks back from the last cell, and then lists their pairs from the first.
fn trace_back(grid: Grid, rows: [Blocks]) -> List<Pair> {
  var ends = List<Pair>(), row = grid.rows - 1, column = grid.columns - 1
  while row >= 0 {
    ends.push(Pair { first: row, second: column })
    length = Int(rows[row].lengths[column - rows[row].start])
    row -= max(-length, 1)
    column -= max(length, 1)
  }

  var pairs = List<Pair>(), start = Pair { first: 0, second: 0 }
  for end in reverse ends {
    for first in start.first..=end.first {
      for second in start.second..=end.second { pairs.push(Pair { first, second }) }
    }

    start = Pair { first: end.first + 1, second: end.second + 1 }
  }

  pairs
}
