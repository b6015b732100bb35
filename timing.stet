// Moves a guess at the average to the median timing of the series.
//
// A start finds that timing from its own alignments, which are on the caller's *terms*: their
// limits and their price. Those may keep it from reaching a moment in another series, though the
// median timing reaches both. So the search may *look further*, by aligning again on wider terms.

part of timewarp

// The positions that one sample of a guess has at the median timing. Like a Span, it leaves out its
// end. A timing is a slot for each sample.
data Slot { start: SampleCount, end: Length }

// Refines a start, moves it to the median timing, and returns the guesses from that which aren't
// ruled out, with the likeliest first. Looking further makes two guesses. Otherwise there's one, or
// none if the start has that timing already.
fn Averaging.guesses_at_median_timing<T: Owned + Copy>(
  edit self,
  start: Start<T>,
  all_starts: [Start<T>],
  distance: pure fn(T, T) -> F64,
  mean: pure fn([T]) -> T,
) -> List<Guess<T>> fails AverageError {
  proved require @is_start(start, distance, mean)
  claim if succeeds {
    every guess in result { @is_assessed(guess, distance, mean) }
  }

  claim if fails {
    fails :cannot_align(index, reason) and @could_stop(index, reason)
  }

  wider = @look_further(start, all_starts, distance, mean) else {
    if start.guess.total_shift == 0 { return [] }
    return @assess_each([start.guess.refined_at_median_timing(@length, mean)], distance, mean)
  }

  on_callers_terms = start.guess.refined_at_median_timing(@length, mean)
  on_wider_terms = wider.refined_at_median_timing(@length, mean)
  if only_gains(start.guess.spreads, with_length(wider.spreads, @length)) {
    return @assess_each([on_wider_terms, on_callers_terms], distance, mean)
  }

  // The wider pairings may have taken a peak for its neighbor, and then their guess seldom has the
  // lower total. Totals only settle a doubt, since they favor blurring what's out of reach.
  var guesses = @assess_each([on_callers_terms, on_wider_terms], distance, mean)
  guesses.sort_by(guess => guess.totals.sum())
  guesses
}

// Assesses a start's source on wider terms. Returns none if that's not worth doing, or fails.
fn Averaging.look_further<T: Owned + Copy>(
  self,
  start: Start<T>,
  all_starts: [Start<T>],
  distance: pure fn(T, T) -> F64,
  mean: pure fn([T]) -> T,
) -> Guess<T>? {
  proved require start.source < @series.size and start.guess.samples.size == @length
  claim if result is some(wider) { 1 <= wider.samples.size < 1 << 31 }

  if not @should_look_further(start, all_starts) { return none }

  // The start may have left out a brief peak of its source, so that's used, unless it's very long.
  source = @series[start.source]
  whole = with_length(source, min(source.size, 2 * duration(start.guess.timing)))

  // The start may be twice as far from a moment as the median is, which calls for half the price.
  // That's halved again, since a start with a low peak gains less by reaching another.
  price = @price / 4.0
  @assess_on_terms(
    whole,
    (index, length) => if index == start.source {
      Limits { max_drift: 0 }
    } else {
      widened(@limits, max(@length, length), whole.size)
    },
    price,
    distance,
    mean,
  ) catch _ {
    // A bad distance beyond the caller's limits is no reason to fail.
    return none
  }
}

fn Averaging.should_look_further(self, start: Start<T>, all_starts: [Start<T>]) -> Bool {
  // It would take too long beside only a start or two.
  if @effort.max_starts < 3 { return false }

  // With no limits and no price, or at no cost, nothing held the start back.
  if @limits == Limits {} and @price == 0.0 or start.guess.cost == 0.0 { return false }

  // With no drift at all, every pairing is even, and there's nothing to find.
  if @limits.max_drift == 0 { return false }

  // A moment that's elsewhere in some series, and is worth reaching, makes some start linger. If
  // none does, looking further could only take one peak for another.
  not all_starts.all(it => it.guess.is_in_step)
}

// Limits that leave room to pair two series that are each within these of a third, with a sample
// more for rounding. Drift is counted in samples of the longer series, so it grows if that does.
fn widened(limits: Limits, longer: Positive, new_length: Size) -> Limits {
  drift = limits.max_drift else return Limits {}
  wider = (2 * drift + 1).mul_div(max(longer, new_length), longer, :ceiling) else return Limits {}
  Limits { max_drift: Size.of(wider) }
}

// The most that wider pairings may lose, as a share of their largest gain, and still be trusted.
// It's not 0, since noise always loses a little. It's small, since trusting wrongly can move a
// peak, and a needless doubt only leaves the choice to the totals. The figure itself comes from
// trials on drawn peaks like those in tests/average/peaks.tests, and not from theory.
const negligible_loss = 0.02

// Whether the wider pairings lose next to nothing, beside their largest gain. Pairing a moment with
// its own lowers the spread there, and only noise raises it elsewhere. Pairing a peak with a
// neighbor that's more like it in height leaves another peak with no partner, which raises it by
// more.
fn only_gains(spreads: [F64], wider_spreads: [F64]) -> Bool {
  proved require spreads.size == wider_spreads.size

  var gain = 0.0, loss = 0.0
  for at, spread in spreads {
    gain = max(gain, spread - wider_spreads[at])
    loss = max(loss, wider_spreads[at] - spread)
  }

  loss <= negligible_loss * gain
}

fn Guess.refined_at_median_timing<T: Owned + Copy>(
  self,
  length: Length,
  mean: pure fn([T]) -> T,
) -> List<T> {
  proved require not @samples.is_empty()
  claim result.size == length

  moved_to_timing(@refined, @timing, length, mean)
}

// How far a guess is from what it would be at the median timing. It's measured by the distance, so
// that a shift in a flat part, which may only follow the noise, counts for little.
fn Guess.timing_error<T: Owned + Copy>(
  self,
  distance: pure fn(T, T) -> F64,
  mean: pure fn([T]) -> T,
) -> F64 {
  proved require 1 <= @samples.size < 1 << 31

  var error = 0.0
  for at, sample in moved_to_timing(@samples, @timing, @samples.size, mean) {
    error += distance(@samples[at], sample)
  }

  error
}

// How far the samples of a guess would have to move to have this timing, added up.
fn total_shift(timing: [Slot]) -> i128 {
  proved require 1 <= timing.size <= limits.max_samples

  var total: i128 = 0
  for at, slot in timing {
    total += (slot.start - scaled_position(at, timing.size, duration(timing))).abs()
  }

  total
}

// Where each sample of a guess is in the series: the medians of where its partners start and end.
fn median_timing(partners: [List<Span>]) -> List<Slot> {
  proved require not partners.is_empty() and every own in partners { own.size == partners[0].size }
  proved require every own in partners {
    every span in own { span.start < span.end <= limits.max_samples }
  }

  claim result.size == partners[0].size

  var starts: List<Size> = List.filled(partners.size, 0), ends = copy starts
  List.filled_by(partners[0].size, at => {
    for index, own in partners {
      starts[index] = own[at].start
      ends[index] = own[at].end
    }

    Slot { start: median(edit starts), end: median(edit ends) }
  })
}

// Sorts the positions, and returns the middle one, or the earlier of the middle two.
fn median(edit positions: [Size]) -> Size {
  proved require not positions.is_empty()
  claim (old positions).has(result)

  positions.sort()
  positions[(positions.size - 1) / 2]
}

// The length of a series that has this timing, which is the median length.
fn duration(timing: [Slot]) -> Length {
  proved require not timing.is_empty()

  timing[timing.size - 1].end
}

// Moves each sample to its positions in the timing, once that's stretched evenly to the length.
// Samples that meet are merged, since leaving one out could lose a brief peak.
fn moved_to_timing<T: Owned + Copy>(
  samples: [T],
  timing: [Slot],
  length: Length,
  mean: pure fn([T]) -> T,
) -> List<T> {
  proved require not samples.is_empty() and timing.size == samples.size
  claim result.size == length

  var moved = List<T>(), start = 0
  for at in 0..length {
    from = scaled_position(at, length, duration(timing))
    to = scaled_position(at + 1, length, duration(timing))
    while timing[start].end <= from {
      decreases samples.size - start

      start += 1
    }

    var end = start + 1
    while end < samples.size and timing[end].start < max(to, from + 1) {
      decreases samples.size - end

      end += 1
    }

    moved.push(mean(samples[start..end]))
  }

  moved
}

// Where a position falls when its series is stretched evenly from one length to another. It's
// rounded so that a boundary moves to the nearest sample, whichever length is the greater.
fn scaled_position(at: Size, length: Length, new_length: Length) -> Int {
  proved require at <= length
  claim at == length or result < new_length

  (at * new_length + min(length, new_length) / 2) / length
}
