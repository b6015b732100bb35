// Moves a guess at the average to the median timing of the series.

part of timewarp

// The guesses that a start gives once it's moved to the median timing, with the likeliest first.
fn retimed_guesses<T: Owned + Copy>(
  start: Guess<T>,
  source: [T],
  series: [List<T>],
  distance: pure fn(T, T) -> F64,
  mean: pure fn([T]) -> T,
  limits: Limits,
  effort: Effort,
) -> List<List<T>> {
  proved require not series.is_empty() and 1 <= source.size < 1 << 31
  proved require 1 <= start.samples.size < 1 << 31
  claim every guess in result { guess.size == start.samples.size }

  length = start.samples.size
  guess = retimed(start.samples, start.timing, length, mean)

  // The limits may keep the start from reaching a moment in another series, though both are within
  // them of the median timing. So it's aligned again, with no limit on stretching, and twice the
  // drift plus a sample for rounding. Beside a single start, that drift would take too long.
  var wider = Limits { max_drift: limits.max_drift }
  if limits.max_drift is some(drift) and min(effort.max_starts, series.size) > 1 {
    wider.max_drift = Size.of(2 * drift + 1)
  }

  if wider == limits { return [guess] }

  // The start may have left out a brief peak of its source, so that's used, unless it's very long.
  whole = resampled(source, min(source.size, 2 * duration(start.timing)))

  // A bad distance beyond the caller's limits is no reason to fail.
  partners = series.map(other => align(whole, other, distance, wider).partners()) catch _ {
    return [guess]
  }

  timing = median_timing(partners)
  if timing == start.timing { [guess] } else { [retimed(whole, timing, length, mean), guess] }
}

// How far a guess is from what it would be at the median timing. It's measured by the distance, so
// that a shift in a flat part, which may only follow the noise, counts for little.
fn Guess.timing_error<T: Owned + Copy>(
  self,
  distance: pure fn(T, T) -> F64,
  mean: pure fn([T]) -> T,
) -> F64 {
  proved require 1 <= @samples.size < 1 << 31

  var error = 0.0
  for at, sample in retimed(@samples, @timing, @samples.size, mean) {
    error += distance(@samples[at], sample)
  }

  error
}

// How far the samples of a guess would have to move to have this timing, added up.
fn total_shift(timing: [Partners]) -> i128 {
  proved require 1 <= timing.size <= limits.max_samples

  var total: i128 = 0
  for at, own in timing {
    total += (own.first - rescaled(at, timing.size, duration(timing))).abs()
  }

  total
}

// Where each sample of a guess is in the series: the medians of where its partners begin and end.
fn median_timing(partners: [List<Partners>]) -> List<Partners> {
  proved require not partners.is_empty() and every own in partners { own.size == partners[0].size }
  claim result.size == partners[0].size

  List.filled_by(partners[0].size, at => Partners {
    first: median(partners.map(own => own[at].first)),
    last: median(partners.map(own => own[at].last)),
  })
}

// Of two middle positions, it's the earlier.
fn median(take positions: List<Position>) -> Position {
  proved require not positions.is_empty()

  positions.sort()
  positions[(positions.size - 1) / 2]
}

// The length of a series that has this timing, which is the median length.
fn duration(timing: [Partners]) -> Length {
  proved require not timing.is_empty()

  timing[timing.size - 1].last + 1
}

// Moves each sample to its positions in the timing, once that's stretched evenly to the length.
// Samples that meet are merged, since leaving one out could lose a brief peak.
fn retimed<T: Owned + Copy>(
  samples: [T],
  timing: [Partners],
  length: Length,
  mean: pure fn([T]) -> T,
) -> List<T> {
  proved require not samples.is_empty() and timing.size == samples.size
  claim result.size == length

  var moved = List<T>(), start = 0
  for at in 0..length {
    invariant moved.size == at and 0 <= start < samples.size

    from = rescaled(at, length, duration(timing))
    to = rescaled(at + 1, length, duration(timing))
    while timing[start].last < from {
      invariant 0 <= start < samples.size
      decreases samples.size - start

      start += 1
    }

    var end = start + 1
    while end < samples.size and timing[end].first < max(to, from + 1) {
      invariant start < end <= samples.size
      decreases samples.size - end

      end += 1
    }

    moved.push(mean(samples[start..end]))
  }

  moved
}

// Where a position falls when its series is stretched evenly from one length to another. It's
// rounded so that a boundary moves to the nearest sample, whichever length is the greater.
fn rescaled(at: Size, length: Length, new_length: Length) -> Int {
  proved require at <= length
  claim at == length or result < new_length

  (at * new_length + min(length, new_length) / 2) / length
}
