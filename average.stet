// Averages several series into a typical one, by DTW barycenter averaging (Petitjean, Ketterlin and
// Gancarski, 2011). To *assess* a guess is to align it with every series (guesses.stet). That also
// *refines* it, by putting the mean of each sample's partners in its place. `average` has five
// steps:
// 1. Check the series, and choose the length of the average.
// 2. Assess some of the series as first guesses, called *starts*, and rank them (starts.stet).
// 3. Move the best start to the median timing (timing.stet).
// 4. Refine that once, in the first *round*. If an infinite cost rules it out, refine a fallback
//    start as it is. If that's ruled out too, go back to step 3 with the next start.
// 5. Refine it in later rounds, for as long as they help.

part of timewarp

// Each start and each round costs one alignment for every series, and the timing up to three more.
pub data Effort {
  // How many of the series to try as the first guess. One nearest the typical length comes first.
  max_starts: Positive = 8,

  // How often to refine the best guess. It stops sooner if a round doesn't help.
  max_rounds: Positive = 20,
}

pub type AverageError =
  | no_series
  // The lengths are so far apart that no series could be paired with them all.
  | no_common_length
  // A sample's distance from itself is negative or isn't a number. This holds the index of its
  // series, and its position there.
  | bad_sample(Size, Size)
  // The series with this index, taken as the second, couldn't be aligned with a guess. An infinite
  // total is only reported if no start led to an average, for the series that ruled out the most.
  | cannot_align(Size, AlignError)

AverageError is Shown {
  fn text(self) -> Text {
    match self {
      :no_series => "there are no series to average"
      :no_common_length => "no series could be paired with all of these within the limits"
      :bad_sample(index, at) => "sample {at} of series {index} has no valid distance from itself"
      :cannot_align(index, reason) => "can't align series {index} with the average: {reason}"
    }
  }
}

// Returns a typical series. For each of its samples, each series gives the `mean` of its own that
// were paired with that one, and the sample is the `mean` of those values. `mean` is never given an
// empty list. The result has the median length and timing, as far as the limits and the distance
// allow. It's found by refining a guess, so a better one may exist. The pairings that it's made
// from pay the price for lingering, so a moment that isn't worth reaching from the median may be
// blurred.
pub fn average<T: Owned + Copy>(
  series: [List<T>],
  distance: pure fn(T, T) -> F64,
  mean: pure fn([T]) -> T,
  limits: Limits = Limits {},
  effort: Effort = Effort {},
  price: Price = 0.0,
) -> List<T> fails AverageError {
  claim never panics
  claim terminates
  claim if succeeds { is_average(result, series, mean, limits) }
  claim if succeeds {
    every other in series { can_align(result, other, distance, limits, price) }
  }

  // It only gives up for the reason that it names.
  claim (fails :no_series) == series.is_empty()
  claim if fails :no_common_length {
    every length: SampleCount {
      any other in series { not can_pair(length, other.size, limits) }
    }
  }

  claim if fails :bad_sample(index, at) {
    index < series.size
      and at < series[index].size
      and not (distance(series[index][at], series[index][at]) >= 0.0)
  }

  claim if fails :cannot_align(index, reason) {
    index < series.size
      and reason != :no_pairing
      and (reason != :too_long or series[index].size >= 1 << 31)
  }

  if series.is_empty() { fail :no_series }
  if series.all(samples => samples.is_empty()) {
    prove fits(List<Pair>(), 0, 0, limits)
    spec partners = series.map(_ => List<Span>())
    prove every index, own in partners { are_partners(own, series[index].size, limits) }
    return []
  }

  length = checked_length(series, distance, limits)
  var averaging = Averaging { series, limits, effort, price, length }
  starts = averaging.try_starts(distance, mean)
  for rank, Attempt { start, fallback } in ranked_attempts(starts) {
    invariant not averaging.obstacles.is_empty() or rank == 0 and not starts.is_empty()

    guesses = averaging.guesses_at_median_timing(start, starts, distance, mean)
    first = averaging.first_round(guesses, fallback.guess, distance, mean) else continue
    return averaging.later_rounds(first, distance, mean)
  }

  fail :cannot_align(averaging.commonest_obstacle(), :infinite_total)
}

// The usual mean of some numbers.
pub fn arithmetic_mean(numbers: [F64]) -> F64 {
  require not numbers.is_empty()
  claim never panics
  claim terminates

  // Going by offsets from the first keeps the mean of equal numbers exact, however large they are.
  var offset = 0.0
  for number in numbers { offset += (number - numbers[0]) / F64(numbers.size) }
  if (numbers[0] + offset).is_finite() { return numbers[0] + offset }

  // An offset overflows if two huge numbers have opposite signs, though their mean doesn't.
  var mean = 0.0
  for number in numbers { mean += number / F64(numbers.size) }
  mean
}

type SampleCount = Int where 0 <= it <= limits.max_samples

// Returns the length of the average, or fails if there's something wrong with the series.
fn checked_length<T: Owned + Copy>(
  series: [List<T>],
  distance: pure fn(T, T) -> F64,
  limits: Limits,
) -> Length fails AverageError {
  proved require series.any(samples => not samples.is_empty())
  claim if succeeds {
    every other in series {
      1 <= other.size < 1 << 31 and can_pair(result, other.size, limits)
    }
  }

  lengths = List.filled_by(series.size, index => {
    SampleCount.of(series[index].size) else fail AverageError.cannot_align(index, :too_long)
  })

  length = typical_length(lengths, limits) else fail :no_common_length

  // If a bad sample got into a guess, the failure would name whichever series it met first.
  for index, samples in series {
    if samples.find_where(sample => not (distance(sample, sample) >= 0.0)) is some(at) {
      fail :bad_sample(index, at)
    }
  }

  length
}

// The length nearest the median that can be paired with all of these.
fn typical_length(lengths: [SampleCount], limits: Limits) -> Length? {
  require not lengths.is_empty()
  claim if result is some(length) {
    every other in lengths { can_pair(length, other, limits) }
  } else {
    lengths.all(other => other == 0) or every length: SampleCount {
      any other in lengths { not can_pair(length, other, limits) }
    }
  }

  sorted = lengths.sorted()
  (shortest, median, longest) = (sorted[0], sorted[(sorted.size - 1) / 2], sorted[sorted.size - 1])
  prove lengths.has(shortest) and lengths.has(longest)
  prove every length: SampleCount {
    every other in lengths {
      can_pair(length, other, limits) == are_near(length, other, limits)
    }
  } by {
    pairing_needs_near_lengths(length, other, limits)
  }

  if shortest == 0 { return none }

  most = min(limits.max_stretch else longest, longest)
  (low, high) = (longest.ceil_div(most), shortest * most)
  if low <= high { median.clamp(low, high) } else { none }
}

// Refines the guesses in turn, and then the fallback, and returns the first result that isn't ruled
// out. This round is always kept, or the answer could be just one of the series.
fn Averaging.first_round<T: Owned + Copy>(
  edit self,
  guesses: [Guess<T>],
  fallback: Guess<T>,
  distance: pure fn(T, T) -> F64,
  mean: pure fn([T]) -> T,
) -> Guess<T>? fails AverageError {
  proved require every guess in guesses { @is_assessed(guess, distance, mean) }
  proved require @is_assessed(fallback, distance, mean)
  claim if succeeds and result is some(first) { @is_answer(first, distance, mean) }
  claim if succeeds and result is none { not @obstacles.is_empty() }
  claim if fails {
    fails :cannot_align(index, reason) and @could_stop(index, reason)
  }

  for guess in guesses { return @assess(guess.refined, distance, mean) else continue }

  @assess(fallback.refined, distance, mean)
}

// Refines a guess until a round doesn't help or the effort is spent, and returns its samples.
fn Averaging.later_rounds<T: Owned + Copy>(
  edit self,
  take first: Guess<T>,
  distance: pure fn(T, T) -> F64,
  mean: pure fn([T]) -> T,
) -> List<T> fails AverageError {
  proved require @is_answer(first, distance, mean)
  claim if succeeds {
    is_average(result, @series, mean, @limits)
      and every other in @series { can_align(result, other, distance, @limits, @price) }
  }

  claim if fails {
    fails :cannot_align(index, reason) and @could_stop(index, reason)
  }

  var best = first
  for _ in 1..@effort.max_rounds {
    invariant @is_answer(best, distance, mean)

    next = @assess(best.refined, distance, mean) else break
    if next.cost >= best.cost { break }

    // Blurring a peak saves the price of reaching it, so the rounds could wear it away.
    if next.spreads.sum() > best.spreads.sum() { break }

    // A series that the limits keep out of step would pull the timing further with each round.
    if next.timing_error(distance, mean) > best.timing_error(distance, mean) { break }
    best = next
  }

  best.samples
}

// The index of the series that ruled out the most guesses. A guess that's made from an odd series
// is ruled out by a good one, so any other could be the wrong one to name.
fn Averaging.commonest_obstacle(self) -> Size {
  proved require not @obstacles.is_empty()
  claim result < @series.size

  @obstacles.max_by(index => @obstacles.count(other => other == index))
    else panic("a guess was ruled out")
}

// The claims above are written in terms of these definitions, which are never compiled.

// Some pairing of the two fits the limits, and has a finite total and a finite cost.
spec fn can_align<T: Owned + Copy>(
  first: [T],
  second: [T],
  distance: pure fn(T, T) -> F64,
  limits: Limits,
  price: Price,
) -> Bool {
  any pairs: List<Pair> {
    fits(pairs, first.size, second.size, limits)
      and total_distance(pairs, (i, j) => apart(first, second, distance, i, j)) < F64.infinity()
      and pairing.cost(pairs, (i, j) => apart(first, second, distance, i, j), price)
        < F64.infinity()
  }
}

// Each typical sample is the mean of one value from each series, and that value is the mean of the
// sample's partners there.
spec fn is_average<T: Owned + Copy>(
  typical: [T],
  series: [List<T>],
  mean: pure fn([T]) -> T,
  limits: Limits,
) -> Bool {
  any partners: List<List<Span>> {
    partners.size == series.size
      and (every index, own in partners {
        own.size == typical.size and are_partners(own, series[index].size, limits)
      })
      and every at, sample in typical { is_mean_of_means(sample, at, partners, series, mean) }
  }
}

spec fn is_mean_of_means<T: Owned + Copy>(
  sample: T,
  at: Int,
  partners: [List<Span>],
  series: [List<T>],
  mean: pure fn([T]) -> T,
) -> Bool {
  any values: List<T> {
    values.size == series.size
      and not values.is_empty()
      and identical(sample, mean(values))
      and every index, value in values {
        partners.get(index)?.get(at) is some(own)
          and own.start < own.end <= series[index].size
          and identical(value, mean(series[index][own.start..own.end]))
      }
  }
}

// By some pairing that fits the limits, these are all the partners that each sample has in a series
// of this length.
spec fn are_partners(partners: [Span], length: Int, limits: Limits) -> Bool {
  (every own in partners { own.start < own.end <= length }) and any pairs: List<Pair> {
    fits(pairs, partners.size, length, limits) and lists(partners, pairs)
  }
}

spec fn lists(partners: [Span], pairs: [Pair]) -> Bool {
  every at, own in partners {
    every position: Size {
      pairs.has(Pair { first: at, second: position }) == (own.start <= position < own.end)
    }
  }
}
