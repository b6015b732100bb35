// The limits on stretching, which pairs of samples they leave open, and the price of lingering.

// The search keeps a count of samples in 32 bits for each pair that it tries.
pub const max_samples = 0x7fff_ffff

pub type Length = Int where 1 <= it <= max_samples
pub type Positive = Int where it >= 1

// What it costs for one series to stay on its sample while the other moves on by one. It's in the
// units of the distance.
pub type Price = F64 where 0.0 <= it <= F64.max_value()

// A limit that's none isn't applied.
pub data Limits {
  // The most samples of the other series that any one sample may be paired with.
  max_stretch: Positive? = none,

  // How far the pairing may run ahead of or behind an even stretch of one series over the other, in
  // samples of the longer one. For series of equal length, it's the largest gap between two paired
  // positions, which is known as a Sakoe-Chiba band.
  max_drift: Size? = none,
}

pub spec fn Limits.allows_stretch(self, partners: Int) -> Bool {
  most = @max_stretch else return true
  partners <= most
}

// If each series lasts rows * columns, then a sample of the first lasts `columns`, and one of the
// second lasts `rows`. Each of the two samples has to start before the other ends, give or take the
// drift.
pub spec fn Limits.allows_drift(self, rows: Int, columns: Int, row: Int, column: Int) -> Bool {
  drift = @max_drift else return true
  slack = drift * min(rows, columns)
  row * columns < (column + 1) * rows + slack and column * rows < (row + 1) * columns + slack
}

// The positions from start up to end, which is left out.
pub data Span { start: Size, end: Size } where start <= end

pub fn Span.size(self) -> Size { @end - @start }

// Every pair of samples, with a row for each sample of the first series and a column for each of
// the second. Each step along a row or down a column costs the price.
pub data Grid { rows: Length, columns: Length, limits: Limits, price: Price = 0.0 }

// Whether a cell is in the grid, and within the limit on drift.
pub spec fn Grid.is_open(self, row: Int, column: Int) -> Bool {
  0 <= row < @rows and 0 <= column < @columns and @limits.allows_drift(@rows, @columns, row, column)
}

// Whether any pairing fits the limits. The drift doesn't matter, since an even stretch has none.
pub fn Grid.has_pairing(self) -> Bool {
  most = @limits.max_stretch else return true
  @rows.ceil_div(@columns) <= most and @columns.ceil_div(@rows) <= most
}

// The columns of a row that are within the limit on drift.
pub fn Grid.band(self, row: Size) -> Span {
  require row < @rows
  claim result.end <= @columns
  claim every column: Int {
    @is_open(row, column) == (result.start <= column < result.end)
  }

  drift = @limits.max_drift else return Span { start: 0, end: @columns }

  // To stay in whole numbers, time is counted so that each series lasts rows * columns. No pair
  // drifts by more than that.
  slack = min(drift, max(@rows, @columns)) * min(@rows, @columns)
  earliest = row * @columns - slack
  latest = (row + 1) * @columns + slack
  Span { start: max(earliest, 0) / @rows, end: min(latest.ceil_div(@rows), @columns) }
}
