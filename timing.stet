// Moves a guess at the average to the median timing of the series.

part of timewarp

// The positions that one sample of a guess has at the median timing. Like a Span, it leaves out its
// end. A timing is a slot for each sample.
data Slot { start: SampleCount, end: Length }

// Guesses at the median timing. The likeliest is first, unless that's in doubt, and then it's the
// one whose alignments have the lowest total.
data Retiming<T: Owned> { guesses: List<List<T>>, is_in_doubt: Bool = false }

// The guesses that a start gives once it's refined and moved to the median timing. There are none
// if it's known to have that timing already. It was made from the series at index `source`.
fn Averaging.retimed_guesses<T: Owned + Copy>(
  self,
  start: Guess<T>,
  source: Size,
  distance: pure fn(T, T) -> F64,
  mean: pure fn([T]) -> T,
) -> Retiming<T> {
  proved require source < @series.size and 1 <= @series[source].size < 1 << 31
  proved require 1 <= start.samples.size < 1 << 31
  claim every guess in result.guesses { guess.size == start.samples.size }

  on_callers_terms = moved_to_timing(start.refined, start.timing, start.samples.size, mean)
  within_limits = Retiming<T> {
    guesses: if start.total_shift > 0 { [on_callers_terms] } else { [] },
  }

  // The limits or the price may keep the start from reaching a moment in another series, though
  // the median timing reaches both. Looking further would take too long beside only a start or two.
  // With no drift at all, every pairing is even, and there's nothing to find.
  may_bind = (@limits != Limits {} or @price > 0.0) and @limits.max_drift != 0 and start.cost > 0.0
  if not may_bind or @effort.max_starts < 3 { return within_limits }

  // The start may have left out a brief peak of its source, so that's used, unless it's very long.
  whole = with_length(@series[source], min(@series[source].size, 2 * duration(start.timing)))
  var partners = List<List<Span>>()
  for index, other in @series {
    invariant partners.size == index
    invariant every done, own in partners {
      own.size == whole.size and every it in own { it.start < it.end <= @series[done].size }
    }

    wider = if index == source {
      Limits { max_drift: 0 }
    } else {
      widened(@limits, max(start.samples.size, other.size), whole.size)
    }

    // The start may be twice as far from a moment as the median is, which calls for half the price.
    // That's halved again, since a start with a low peak gains less by reaching another.
    alignment = align(whole, other, distance, wider, @price / 4.0) catch _ {
      // A bad distance beyond the caller's limits is no reason to fail.
      return within_limits
    }

    partners.push(alignment.partner_spans())
  }

  refined = List.filled_by(whole.size, at => mean_of_means(at, partners, @series, mean))
  on_wider_terms = moved_to_timing(refined, median_timing(partners), start.samples.size, mean)
  wider_spreads = with_length(spreads(refined, partners, @series, distance), start.samples.size)

  // The wider pairings may have taken a peak for its neighbor, and then their guess seldom has the
  // lower total. Totals only settle a doubt, since they favor blurring what's out of reach.
  if only_gains(start.spreads, wider_spreads) {
    Retiming { guesses: [on_wider_terms, on_callers_terms] }
  } else {
    Retiming { guesses: [on_callers_terms, on_wider_terms], is_in_doubt: true }
  }
}

// Whether the wider pairings lose next to nothing, beside their largest gain. Pairing a moment with
// its own lowers the spread there, and only noise raises it elsewhere. Pairing a peak with a
// neighbor that's more like it in height leaves another peak with no partner, which raises it by
// more.
fn only_gains(spreads: [F64], wider_spreads: [F64]) -> Bool {
  proved require spreads.size == wider_spreads.size

  var gain = 0.0, loss = 0.0
  for at, spread in spreads {
    gain = max(gain, spread - wider_spreads[at])
    loss = max(loss, wider_spreads[at] - spread)
  }

  loss <= 0.02 * gain
}

// Limits that leave room to pair two series that are each within these of a third, with a sample
// more for rounding. Drift is counted in samples of the longer series, so it grows if that does.
fn widened(limits: Limits, longer: Positive, new_length: Size) -> Limits {
  drift = limits.max_drift else return Limits {}
  wider = (2 * drift + 1).mul_div(max(longer, new_length), longer, :ceiling) else return Limits {}
  Limits { max_drift: Size.of(wider) }
}

// How far a guess is from what it would be at the median timing. It's measured by the distance, so
// that a shift in a flat part, which may only follow the noise, counts for little.
fn Guess.timing_error<T: Owned + Copy>(
  self,
  distance: pure fn(T, T) -> F64,
  mean: pure fn([T]) -> T,
) -> F64 {
  proved require 1 <= @samples.size < 1 << 31

  var error = 0.0
  for at, sample in moved_to_timing(@samples, @timing, @samples.size, mean) {
    error += distance(@samples[at], sample)
  }

  error
}

// How far the samples of a guess would have to move to have this timing, added up.
fn total_shift(timing: [Slot]) -> i128 {
  proved require 1 <= timing.size <= limits.max_samples

  var total: i128 = 0
  for at, slot in timing {
    total += (slot.start - scaled_position(at, timing.size, duration(timing))).abs()
  }

  total
}

// Where each sample of a guess is in the series: the medians of where its partners start and end.
fn median_timing(partners: [List<Span>]) -> List<Slot> {
  proved require not partners.is_empty() and every own in partners { own.size == partners[0].size }
  proved require every own in partners {
    every span in own { span.start < span.end <= limits.max_samples }
  }

  claim result.size == partners[0].size

  var starts: List<SampleCount> = List.filled(partners.size, 0)
  var ends: List<Length> = List.filled(partners.size, 1)
  var timing = List<Slot>()
  for at in 0..partners[0].size {
    for index, own in partners {
      starts[index] = own[at].start
      ends[index] = own[at].end
    }

    timing.push(Slot { start: median(edit starts), end: median(edit ends) })
  }

  timing
}

// Sorts the values, and returns the middle one, or the lower of the middle two.
fn median<N: Ordered + Plain>(edit values: [N]) -> N {
  proved require not values.is_empty()

  values.sort()
  values[(values.size - 1) / 2]
}

// The length of a series that has this timing, which is the median length.
fn duration(timing: [Slot]) -> Length {
  proved require not timing.is_empty()

  timing[timing.size - 1].end
}

// Moves each sample to its positions in the timing, once that's stretched evenly to the length.
// Samples that meet are merged, since leaving one out could lose a brief peak.
fn moved_to_timing<T: Owned + Copy>(
  samples: [T],
  timing: [Slot],
  length: Length,
  mean: pure fn([T]) -> T,
) -> List<T> {
  proved require not samples.is_empty() and timing.size == samples.size
  claim result.size == length

  var moved = List<T>(), start = 0
  for at in 0..length {
    from = scaled_position(at, length, duration(timing))
    to = scaled_position(at + 1, length, duration(timing))
    while timing[start].end <= from {
      decreases samples.size - start

      start += 1
    }

    var end = start + 1
    while end < samples.size and timing[end].start < max(to, from + 1) {
      decreases samples.size - end

      end += 1
    }

    moved.push(mean(samples[start..end]))
  }

  moved
}

// Where a position falls when its series is stretched evenly from one length to another. It's
// rounded so that a boundary moves to the nearest sample, whichever length is the greater.
fn scaled_position(at: Size, length: Length, new_length: Length) -> Int {
  proved require at <= length
  claim at == length or result < new_length

  (at * new_length + min(length, new_length) / 2) / length
}
