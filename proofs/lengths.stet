// The proof that two series' lengths alone decide whether any pairing fits the limits. Nothing here
// is compiled.

import ../limits { Grid }
import ../pairing { Pair, fits, in_column, in_row }
import ./routes { reaches }

pub proof fn has_pairing_is_exact(grid: Grid) {
  claim grid.has_pairing()
    == any pairs: List<Pair> { fits(pairs, grid.rows, grid.columns, grid.limits) }

  longest = max(grid.rows, grid.columns)
  if grid.has_pairing() {
    even_stretch_fits(grid, longest - 1)
  } else if grid.limits.max_stretch is some(most) {
    prove every pairs: List<Pair> {
      if fits(pairs, grid.rows, grid.columns, grid.limits) {
        longest <= most * grid.rows and longest <= most * grid.columns
      }
    } by {
      size_is_bounded(pairs, grid, grid.rows - 1, grid.columns - 1, most)
    }
  }
}

// A pairing has a pair for each sample of the longer series, and at most `most` for any sample.
proof fn size_is_bounded(pairs: [Pair], grid: Grid, row: Int, column: Int, most: Int) {
  require row >= 0, reaches(pairs, grid, row, column)
  require grid.limits.max_stretch is some(limit) and limit == most
  claim pairs.size > max(row, column)
  claim pairs.size <= most * row + in_row(pairs, row) and in_row(pairs, row) <= most
  claim pairs.size <= most * column + in_column(pairs, column) and in_column(pairs, column) <= most
  decreases pairs.size

  last = pairs[pairs.size - 1]
  rest = pairs[..pairs.size - 1]
  if pairs.size > 1 {
    previous = pairs[pairs.size - 2]
    prove pairing.is_step(previous, last)
    size_is_bounded(rest, grid, previous.first, previous.second, most)
  }
}

// Where an even stretch is in both series, when it's at this sample of the longer one.
spec fn even_pair(grid: Grid, at: Int) -> Pair {
  require 0 <= at < max(grid.rows, grid.columns)

  if grid.rows >= grid.columns {
    Pair { first: Size(at), second: Size(at * grid.columns / grid.rows) }
  } else {
    Pair { first: Size(at * grid.rows / grid.columns), second: Size(at) }
  }
}

spec fn even_stretch(grid: Grid, at: Int) -> [Pair] {
  require -1 <= at < max(grid.rows, grid.columns)
  claim result.size == at + 1
  decreases at + 1

  if at < 0 { [] } else { even_stretch(grid, at - 1) + [even_pair(grid, at)] }
}

proof fn even_step(shorter: Int, longer: Int, at: Int) {
  require 1 <= shorter <= longer, 0 <= at < longer
  claim 0 <= at * shorter / longer < shorter
  claim if at > 0 {
    0 <= at * shorter / longer - (at - 1) * shorter / longer <= 1
  }

  claim at * shorter / longer * longer <= at * shorter < (at * shorter / longer + 1) * longer
}

proof fn even_stretch_fits(grid: Grid, at: Int) {
  require 0 <= at < max(grid.rows, grid.columns), grid.has_pairing()
  claim reaches(even_stretch(grid, at), grid, even_pair(grid, at).first, even_pair(grid, at).second)
  claim if grid.rows >= grid.columns {
    column = even_pair(grid, at).second
    (in_column(even_stretch(grid, at), column) - 1) * grid.columns
      <= at * grid.columns - column * grid.rows
  } else {
    row = even_pair(grid, at).first
    (in_row(even_stretch(grid, at), row) - 1) * grid.rows <= at * grid.rows - row * grid.columns
  }

  decreases at

  (shorter, longer) = (min(grid.rows, grid.columns), max(grid.rows, grid.columns))
  next = even_pair(grid, at)
  rest = even_stretch(grid, at - 1)
  (row, column) = if at == 0 {
    (-1, -1)
  } else {
    (Int(even_pair(grid, at - 1).first), Int(even_pair(grid, at - 1).second))
  }

  if at > 0 { even_stretch_fits(grid, at - 1) }
  even_step(shorter, longer, at)
  routes.stays_inside(rest, row + 1, column + 1)
  routes.counts_grow(rest, next)
  partners = if grid.rows >= grid.columns {
    in_column(rest, next.second)
  } else {
    in_row(rest, next.first)
  }

  prove partners * shorter <= at * shorter - at * shorter / longer * longer
  if grid.limits.max_stretch is some(most) {
    prove longer <= most * shorter
    prove partners < most
  }
}
