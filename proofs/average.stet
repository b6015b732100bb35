// Steps in the proofs about `average`. Nothing here is compiled.

part of timewarp

// Neither length is too long for the other to stretch over.
spec fn are_near(rows: Int, columns: Int, limits: Limits) -> Bool {
  if rows == 0 or columns == 0 { return rows == columns }
  most = limits.max_stretch else return true
  rows <= most * columns and columns <= most * rows
}

proof fn pairing_needs_near_lengths(rows: SampleCount, columns: SampleCount, limits: Limits) {
  claim can_pair(rows, columns, limits) == are_near(rows, columns, limits)

  if rows > 0 and columns > 0 {
    lengths.has_pairing_is_exact(Grid { rows, columns, limits })
  } else if rows == columns {
    prove fits(List<Pair>(), 0, 0, limits)
  }
}
