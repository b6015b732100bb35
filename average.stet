// Averages several series into a typical one, by DTW barycenter averaging (Petitjean, Ketterlin and
// Gancarski, 2011).

part of timewarp

// Each start and each round costs one alignment for every series, and the timing up to three more.
pub data Effort {
  // How many of the series to try as the first guess. One nearest the typical length comes first.
  max_starts: Positive = 8,

  // How often to refine the best guess. It stops sooner if a round doesn't help.
  max_rounds: Positive = 20,
}

pub type AverageError =
  | no_series
  // The lengths are so far apart that no series could be paired with them all.
  | no_common_length
  // A sample's distance from itself is negative or isn't a number. This holds the index of its
  // series, and its position there.
  | bad_sample(Size, Size)
  // The series with this index, taken as the second, couldn't be aligned with a guess. An infinite
  // total is only reported if no start led to an average, for the series that ruled out the most.
  | cannot_align(Size, AlignError)

AverageError is Shown {
  fn text(self) -> Text {
    match self {
      :no_series => "there are no series to average"
      :no_common_length => "no series could be paired with all of these within the limits"
      :bad_sample(index, at) => "sample {at} of series {index} has no valid distance from itself"
      :cannot_align(index, reason) => "can't align series {index} with the average: {reason}"
    }
  }
}

// Returns a typical series. For each of its samples, each series gives the `mean` of its own that
// were paired with that one, and the sample is the `mean` of those values. `mean` is never given an
// empty list. The result has the median length and timing, as far as the limits and the distance
// allow. It's found by refining a guess, so a better one may exist. The pairings that it's made
// from pay the price for lingering, so a moment that isn't worth reaching from the median may be
// blurred.
pub fn average<T: Owned + Copy>(
  series: [List<T>],
  distance: pure fn(T, T) -> F64,
  mean: pure fn([T]) -> T,
  limits: Limits = Limits {},
  effort: Effort = Effort {},
  price: Price = 0.0,
) -> List<T> fails AverageError {
  claim never panics
  claim terminates
  claim if succeeds { is_average(result, series, mean, limits) }
  claim if succeeds {
    every other in series { can_align(result, other, distance, limits, price) }
  }

  // It only gives up for the reason that it names.
  claim (fails :no_series) == series.is_empty()
  claim if fails :no_common_length {
    every length: SampleCount {
      any other in series { not can_pair(length, other.size, limits) }
    }
  }

  claim if fails :bad_sample(index, at) {
    index < series.size
      and at < series[index].size
      and not (distance(series[index][at], series[index][at]) >= 0.0)
  }

  claim if fails :cannot_align(index, reason) {
    index < series.size
      and reason != :no_pairing
      and (reason != :too_long or series[index].size >= 1 << 31)
  }

  if series.is_empty() { fail :no_series }
  if series.all(samples => samples.is_empty()) {
    prove fits(List<Pair>(), 0, 0, limits)
    spec partners = series.map(_ => List<Span>())
    prove every index, own in partners { are_partners(own, series[index].size, limits) }
    return []
  }

  lengths = List.filled_by(series.size, index => {
    SampleCount.of(series[index].size) else fail AverageError.cannot_align(index, :too_long)
  })

  length = typical_length(lengths, limits) else fail :no_common_length

  prove every other in series {
    other.size < 1 << 31 and can_pair(length, other.size, limits)
  }

  // If a bad sample got into a guess, the failure would name whichever series it met first.
  for index, samples in series {
    if samples.find_where(sample => not (distance(sample, sample) >= 0.0)) is some(at) {
      fail :bad_sample(index, at)
    }
  }

  var averaging = Averaging { series, limits, effort, price, length }
  var untried = List.filled_by(series.size, index => index)
  untried.sort_by(index => (series[index].size - length).abs())

  // The lowest total that each series has had with a start.
  var lowest_totals = List.filled(series.size, F64.infinity())
  var starts = List<(Size, Guess<T>)>()
  for tried in 0..min(effort.max_starts, series.size) {
    invariant untried.size == series.size - tried
      and every index in untried { 0 <= index < series.size }
    invariant starts.size + averaging.obstacles.size >= tried
    invariant every (source, start) in starts {
      source < series.size
        and start.samples.size == length
        and is_average(start.refined, series, mean, limits)
    }

    // If they can't all be tried, the next is the one at the median total. Where most have a peak
    // that the starts so far lack, it's likely to have it too, and it's seldom an odd series.
    must_choose = series.size > effort.max_starts and not starts.is_empty()
    if must_choose { untried.sort_by(index => lowest_totals[index]) }
    index = untried.remove(if must_choose { untried.size / 2 } else { 0 })

    guess = with_length(series[index], length)
    start = averaging.assess(guess, distance, mean) else continue
    for other, edit lowest in lowest_totals { lowest = min(lowest, start.totals[other]) }
    starts.push((index, start))
  }

  // The start with the least spread is moved to the median timing. Its cost would be a poor guide,
  // since a start that lacks a peak pays nothing to reach it. If that's ruled out, the one
  // that's nearest in timing is taken as it is. If that is too, the next of each is tried.
  starts.sort_by(((_, start)) => (start.spreads.sum(), start.total_shift))
  fallbacks = starts.map(((_, start)) => start).sorted_by(start => start.total_shift)
  for tried, (index, start) in starts {
    invariant not averaging.obstacles.is_empty() or tried == 0 and not starts.is_empty()

    // A moment that's elsewhere in some series, and is worth reaching, makes some start linger. If
    // none does, looking further could only take one peak for another.
    retiming = if starts.all(((_, it)) => it.is_in_step) {
      Retiming<T> { guesses: [] }
    } else {
      averaging.retimed_guesses(start, index, distance, mean)
    }

    // The first round is always kept, or the answer could be just one of the series.
    var best = averaging.first_round(retiming, fallbacks[tried], distance, mean) else continue
    for _ in 1..effort.max_rounds {
      next = averaging.assess(best.refined, distance, mean) else break
      if next.cost >= best.cost { break }

      // Blurring a peak saves the price of reaching it, so the rounds could wear it away.
      if next.spreads.sum() > best.spreads.sum() { break }

      // A series that the limits keep out of step would pull the timing further with each round.
      if next.timing_error(distance, mean) > best.timing_error(distance, mean) { break }
      best = next
    }

    return best.samples
  }

  // A guess made from an odd series is ruled out by a good one, so the commonest is named.
  obstacles = averaging.obstacles
  commonest = obstacles.max_by(index => obstacles.count(other => other == index))
  fail :cannot_align(commonest else panic("a guess was ruled out"), :infinite_total)
}

// The usual mean of some numbers.
pub fn arithmetic_mean(numbers: [F64]) -> F64 {
  require not numbers.is_empty()
  claim never panics
  claim terminates

  // Going by offsets from the first keeps the mean of equal numbers exact, however large they are.
  var offset = 0.0
  for number in numbers { offset += (number - numbers[0]) / F64(numbers.size) }
  if (numbers[0] + offset).is_finite() { return numbers[0] + offset }

  // An offset overflows if two huge numbers have opposite signs, though their mean doesn't.
  var mean = 0.0
  for number in numbers { mean += number / F64(numbers.size) }
  mean
}

type SampleCount = Int where 0 <= it <= limits.max_samples

// The length nearest the median that can be paired with all of these.
fn typical_length(lengths: [SampleCount], limits: Limits) -> Length? {
  require not lengths.is_empty()
  claim if result is some(length) {
    every other in lengths { can_pair(length, other, limits) }
  } else {
    lengths.all(other => other == 0) or every length: SampleCount {
      any other in lengths { not can_pair(length, other, limits) }
    }
  }

  sorted = lengths.sorted()
  (shortest, median, longest) = (sorted[0], sorted[(sorted.size - 1) / 2], sorted[sorted.size - 1])
  prove lengths.has(shortest) and lengths.has(longest)
  prove every length: SampleCount {
    every other in lengths {
      can_pair(length, other, limits) == are_near(length, other, limits)
    }
  } by {
    pairing_needs_near_lengths(length, other, limits)
  }

  if shortest == 0 { return none }

  most = min(limits.max_stretch else longest, longest)
  (low, high) = (longest.ceil_div(most), shortest * most)
  if low <= high { median.clamp(low, high) } else { none }
}

// Stretches or shrinks a series evenly, by repeating or leaving out samples.
fn with_length<T: Owned + Copy>(samples: [T], length: Length) -> List<T> {
  require 1 <= samples.size <= limits.max_samples

  List.filled_by(length, at => samples[at * samples.size / length])
}

// Refines the likeliest of the guesses that isn't ruled out, or else the fallback. Returns none if
// that's ruled out too.
fn Averaging.first_round<T: Owned + Copy>(
  edit self,
  retiming: Retiming<T>,
  fallback: Guess<T>,
  distance: pure fn(T, T) -> F64,
  mean: pure fn([T]) -> T,
) -> Guess<T>? fails AverageError {
  proved require every guess in retiming.guesses { guess.size == @length }
  proved require @is_assessed(fallback, distance, mean)
  claim if succeeds and result is some(first) { @is_answer(first, distance, mean) }
  claim if succeeds and result is none { not @obstacles.is_empty() }
  claim if fails {
    fails :cannot_align(index, reason) and @could_stop(index, reason)
  }

  var assessed = List<Guess<T>>()
  for guess in retiming.guesses {
    invariant every moved in assessed { @is_assessed(moved, distance, mean) }

    assessed.push(@assess(guess, distance, mean) else continue)
  }

  if retiming.is_in_doubt { assessed.sort_by(moved => moved.totals.sum()) }
  for moved in assessed { return @assess(moved.refined, distance, mean) else continue }

  @assess(fallback.refined, distance, mean)
}

// The claims above are written in terms of these definitions, which are never compiled.

// Some pairing of the two fits the limits, and has a finite total and a finite cost.
spec fn can_align<T: Owned + Copy>(
  first: [T],
  second: [T],
  distance: pure fn(T, T) -> F64,
  limits: Limits,
  price: Price,
) -> Bool {
  any pairs: List<Pair> {
    fits(pairs, first.size, second.size, limits)
      and total_distance(pairs, (i, j) => apart(first, second, distance, i, j)) < F64.infinity()
      and pairing.cost(pairs, (i, j) => apart(first, second, distance, i, j), price)
        < F64.infinity()
  }
}

// Each typical sample is the mean of one value from each series, and that value is the mean of the
// sample's partners there.
spec fn is_average<T: Owned + Copy>(
  typical: [T],
  series: [List<T>],
  mean: pure fn([T]) -> T,
  limits: Limits,
) -> Bool {
  any partners: List<List<Span>> {
    partners.size == series.size
      and (every index, own in partners {
        own.size == typical.size and are_partners(own, series[index].size, limits)
      })
      and every at, sample in typical { is_mean_of_means(sample, at, partners, series, mean) }
  }
}

spec fn is_mean_of_means<T: Owned + Copy>(
  sample: T,
  at: Int,
  partners: [List<Span>],
  series: [List<T>],
  mean: pure fn([T]) -> T,
) -> Bool {
  any values: List<T> {
    values.size == series.size
      and not values.is_empty()
      and identical(sample, mean(values))
      and every index, value in values {
        partners.get(index)?.get(at) is some(own)
          and own.start < own.end <= series[index].size
          and identical(value, mean(series[index][own.start..own.end]))
      }
  }
}

// By some pairing that fits the limits, these are all the partners that each sample has in a series
// of this length.
spec fn are_partners(partners: [Span], length: Int, limits: Limits) -> Bool {
  (every own in partners { own.start < own.end <= length }) and any pairs: List<Pair> {
    fits(pairs, partners.size, length, limits) and lists(partners, pairs)
  }
}

spec fn lists(partners: [Span], pairs: [Pair]) -> Bool {
  every at, own in partners {
    every position: Size {
      pairs.has(Pair { first: at, second: position }) == (own.start <= position < own.end)
    }
  }
}
