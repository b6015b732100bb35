fn bands(rows: Length, columns: Length, max_drift: Size?) -> List<(Int, Int)> {
  grid = Grid { rows, columns, limits: Limits { max_drift } }
  List.filled_by(rows, row => (grid.band(row).start, grid.band(row).end))
}

test "with no limit on drift, every column is open" { expect bands(2, 3, none) == [(0, 3), (0, 3)] }

test "for equal lengths, the drift is the gap between positions" {
  expect bands(3, 3, 0) == [(0, 1), (1, 2), (2, 3)]
  expect bands(4, 4, 1) == [(0, 2), (0, 3), (1, 4), (2, 4)]
}

test "for unequal lengths, the band follows an even stretch" {
  expect bands(3, 6, 0) == [(0, 2), (2, 4), (4, 6)]
  expect bands(3, 6, 1) == [(0, 3), (1, 5), (3, 6)]
  expect bands(2, 3, 0) == [(0, 2), (1, 3)]
}

test "the band is the same whichever series comes first" {
  rows = each(1..7)
  columns = each(1..7)
  drift = each(0..4)
  forward = bands(rows, columns, drift)
  backward = bands(columns, rows, drift)
  for row, (left, right) in forward {
    for column, (top, bottom) in backward {
      expect (left <= column < right) == (top <= row < bottom)
    }
  }
}

test "the longest series and the loosest limit don't overflow" {
  grid = Grid { rows: max_samples, columns: max_samples, limits: Limits { max_drift: 1 << 56 } }
  expect grid.band(each(0, max_samples - 1)) == Span { start: 0, end: max_samples }
}

test "a pairing exists unless one series is too long for the other to stretch over" {
  limits = Limits { max_stretch: 2, max_drift: 0 }
  expect Grid { rows: 3, columns: 6, limits }.has_pairing()
  expect not Grid { rows: 3, columns: 7, limits }.has_pairing()
  expect not Grid { rows: 7, columns: 3, limits }.has_pairing()
  expect Grid { rows: 1, columns: 1000, limits: Limits {} }.has_pairing()
}
