// Steps in the proofs about `average`. Nothing here is compiled.

part of timewarp

// The guess can be aligned with every series, and refining it gives an average of them.
spec fn Averaging.is_assessed<T: Owned + Copy>(
  self,
  guess: Guess<T>,
  distance: pure fn(T, T) -> F64,
  mean: pure fn([T]) -> T,
) -> Bool {
  guess.samples.size == @length
    and guess.totals.size == @series.size
    and is_average(guess.refined, @series, mean, @limits)
    and every other in @series { can_align(guess.samples, other, distance, @limits, @price) }
}

spec fn Averaging.is_start<T: Owned + Copy>(
  self,
  start: Start<T>,
  distance: pure fn(T, T) -> F64,
  mean: pure fn([T]) -> T,
) -> Bool {
  start.source < @series.size and @is_assessed(start.guess, distance, mean)
}

// The guess is an average itself too, so its samples may be returned.
spec fn Averaging.is_answer<T: Owned + Copy>(
  self,
  guess: Guess<T>,
  distance: pure fn(T, T) -> F64,
  mean: pure fn([T]) -> T,
) -> Bool {
  @is_assessed(guess, distance, mean) and is_average(guess.samples, @series, mean, @limits)
}

// The failure names a series, and a reason that checking the input couldn't have found.
spec fn Averaging.could_stop(self, index: Int, reason: AlignError) -> Bool {
  index < @series.size and reason != :no_pairing and reason != :too_long
}

// Neither length is too long for the other to stretch over.
spec fn are_near(rows: Int, columns: Int, limits: Limits) -> Bool {
  if rows == 0 or columns == 0 { return rows == columns }
  most = limits.max_stretch else return true
  rows <= most * columns and columns <= most * rows
}

proof fn pairing_needs_near_lengths(rows: SampleCount, columns: SampleCount, limits: Limits) {
  claim can_pair(rows, columns, limits) == are_near(rows, columns, limits)

  if rows > 0 and columns > 0 {
    lengths.has_pairing_is_exact(Grid { rows, columns, limits })
  } else if rows == columns {
    prove fits(List<Pair>(), 0, 0, limits)
  }
}
