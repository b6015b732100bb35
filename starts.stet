// Chooses the series that `average` starts from, and ranks them.

part of timewarp

// A first guess, which is the series at index `source`, brought to the length of the average.
data Start<T: Owned> { source: Size, guess: Guess<T> }

// Tries as many series as the effort allows, and returns the starts that aren't ruled out.
fn Averaging.try_starts<T: Owned + Copy>(
  edit self,
  distance: pure fn(T, T) -> F64,
  mean: pure fn([T]) -> T,
) -> List<Start<T>> fails AverageError {
  claim if succeeds {
    every start in result { @is_start(start, distance, mean) }
  }

  claim if succeeds and result.is_empty() { not @obstacles.is_empty() }
  claim if fails {
    fails :cannot_align(index, reason) and @could_stop(index, reason)
  }

  var candidates = Candidates.new(@series, @length, @effort), starts = List<Start<T>>()
  for tried in 0..min(@effort.max_starts, @series.size) {
    invariant candidates.untried.size == @series.size - tried
    invariant candidates.lowest_totals.size == @series.size
    invariant starts.size + @obstacles.size >= tried
    invariant every start in starts { @is_start(start, distance, mean) }

    source = candidates.take_next()
    guess = @assess(with_length(@series[source], @length), distance, mean) else continue
    candidates.note_start(guess.totals)
    starts.push(Start { source, guess })
  }

  starts
}

// Stretches or shrinks a series evenly, by repeating or leaving out samples.
fn with_length<T: Owned + Copy>(samples: [T], length: Length) -> List<T> {
  require 1 <= samples.size <= limits.max_samples

  List.filled_by(length, at => samples[at * samples.size / length])
}

// The series that may still be tried as starts.
type Candidates {
  // Their indexes. At first, those nearest the length of the average come first.
  untried: List<Size>,
  can_try_all: Bool,
  has_start: Bool = false,

  // The lowest total that each series has had with a start.
  lowest_totals: List<F64>,
}
  claim every index in @untried { index < @lowest_totals.size }

fn Candidates.new<T: Owned>(series: [List<T>], length: Length, effort: Effort) -> Candidates {
  claim result.untried.size == series.size and result.lowest_totals.size == series.size

  var untried: List<Size> = List.filled_by(series.size, index => index)
  untried.sort_by(index => (series[index].size - length).abs())
  Candidates {
    untried,
    can_try_all: series.size <= effort.max_starts,
    lowest_totals: List.filled(series.size, F64.infinity()),
  }
}

// Removes the series to try next, and returns its index.
fn Candidates.take_next(edit self) -> Size {
  proved require not @untried.is_empty()
  claim result < @lowest_totals.size and @untried.size == (old @untried).size - 1

  if @can_try_all or not @has_start { return @untried.remove(0) }

  // Where most have a peak that the starts so far lack, the series at the median total is likely to
  // have it too, and it's seldom an odd one.
  @untried.sort_by(index => @lowest_totals[index])
  @untried.remove(@untried.size / 2)
}

// Takes in the totals of a start's alignments with each series.
fn Candidates.note_start(edit self, totals: [F64]) {
  proved require totals.size == @lowest_totals.size
  claim @lowest_totals.size == totals.size

  @has_start = true
  for index, edit lowest in @lowest_totals { lowest = min(lowest, totals[index]) }
}

// One try at an average. The start is moved to the median timing, and if that's ruled out, the
// fallback is taken as it is.
data Attempt<T: Owned> { start: read Start<T>, fallback: read Start<T> }

// The first attempt has the start with the least spread, and falls back on the one that's nearest
// the median timing. The second has the next best by each measure, and so on. Cost would be a poor
// guide, since a start that lacks a peak pays nothing to reach it.
fn ranked_attempts<T: Owned>(starts: [Start<T>]) -> List<Attempt<T>> {
  claim result.size == starts.size
  claim every attempt in result {
    (any start in starts { identical(start, attempt.start) })
      and any start in starts { identical(start, attempt.fallback) }
  }

  var by_spread = List.filled_by(starts.size, at => at)
  by_spread.sort_by(at => (starts[at].guess.spreads.sum(), starts[at].guess.total_shift))
  by_timing = by_spread.sorted_by(at => starts[at].guess.total_shift)
  List.filled_by(starts.size, rank => {
    Attempt { start: starts[by_spread[rank]], fallback: starts[by_timing[rank]] }
  })
}
