// Averages several series into a typical one, by DTW barycenter averaging (Petitjean, Ketterlin and
// Gancarski, 2011).

part of timewarp

// Each start and each round costs one alignment for every series.
pub data Effort {
  // How many of the series to try as the first guess. Those nearest the typical length come first.
  max_starts: Positive = 8,

  // How often to refine the best guess. It stops sooner if a round doesn't help.
  max_rounds: Positive = 20,
}

pub type AverageError =
  | no_series
  // The lengths are so far apart that no series could be paired with them all.
  | no_common_length
  // A sample's distance from itself is negative or isn't a number. This holds the index of its
  // series, and its position there.
  | bad_sample(Size, Size)
  // The series with this index, taken as the second, couldn't be aligned with a guess.
  | cannot_align(Size, AlignError)

AverageError is Shown {
  fn text(self) -> Text {
    match self {
      :no_series => "there are no series to average"
      :no_common_length => "no series could be paired with all of these within the limits"
      :bad_sample(index, at) => "sample {at} of series {index} has no valid distance from itself"
      :cannot_align(index, reason) => "can't align series {index} with the average: {reason}"
    }
  }
}

// Returns a typical series, each sample of which is the `mean` of those that were paired with it.
// `mean` is never given an empty list. The result has the median length, or the nearest that the
// limits allow. It's found by refining a guess, so a better one may exist.
pub fn average<T: Owned + Copy>(
  series: [List<T>],
  distance: pure fn(T, T) -> F64,
  mean: pure fn([T]) -> T,
  limits: Limits = Limits {},
  effort: Effort = Effort {},
) -> List<T> fails AverageError {
  if series.is_empty() { fail :no_series }
  if series.all(samples => samples.is_empty()) { return [] }
  lengths = List.filled_by(series.size, index => {
    SampleCount.of(series[index].size) else fail AverageError.cannot_align(index, :too_long)
  })

  length = typical_length(lengths, limits) else fail :no_common_length

  // If a bad sample got into a guess, the failure would name whichever series it met first.
  for index, samples in series {
    if samples.find_where(sample => not (distance(sample, sample) >= 0.0)) is some(at) {
      fail :bad_sample(index, at)
    }
  }

  var indexes = List.filled_by(series.size, index => index)
  indexes.sort_by(index => (series[index].size - length).abs())
  starts = indexes.first_items(effort.max_starts)
    .map(index => assess(resampled(series[index], length), series, distance, mean, limits))
  start = starts.min_by(guess => guess.total) else panic("there's at least one start")

  // The first round is always kept, or the answer could be just one of the series.
  var best = assess(start.refined, series, distance, mean, limits)
  for _ in 1..effort.max_rounds {
    next = assess(best.refined, series, distance, mean, limits)
    if next.total >= best.total { break }
    best = next
  }

  best.samples
}

// The usual mean of some numbers.
pub fn arithmetic_mean(numbers: [F64]) -> F64 {
  require not numbers.is_empty()

  // Going by offsets from the first keeps the mean of equal numbers exact, however large they are.
  var offset = 0.0
  for number in numbers { offset += (number - numbers[0]) / F64(numbers.size) }
  if (numbers[0] + offset).is_finite() { return numbers[0] + offset }

  // An offset overflows if two huge numbers have opposite signs, though their mean doesn't.
  var mean = 0.0
  for number in numbers { mean += number / F64(numbers.size) }
  mean
}

type SampleCount = Int where 0 <= it <= limits.max_samples

// The length nearest the median that can be paired with all of these.
fn typical_length(lengths: [SampleCount], limits: Limits) -> Length? {
  require not lengths.is_empty()

  sorted = lengths.sorted()
  (shortest, median, longest) = (sorted[0], sorted[(sorted.size - 1) / 2], sorted[sorted.size - 1])
  if shortest == 0 { return none }

  most = min(limits.max_stretch else longest, longest)
  (low, high) = (longest.ceil_div(most), shortest * most)
  if low <= high { median.clamp(low, high) } else { none }
}

// Stretches or shrinks a series evenly, by repeating or leaving out samples.
fn resampled<T: Owned + Copy>(samples: [T], length: Size) -> List<T> {
  List.filled_by(length, at => samples[at * samples.size / length])
}

// A guess at the average, its total distance from all the series, and the guess that follows it.
data Guess<T: Owned> { samples: List<T>, total: F64, refined: List<T> }

fn assess<T: Owned + Copy>(
  samples: [T],
  series: [List<T>],
  distance: pure fn(T, T) -> F64,
  mean: pure fn([T]) -> T,
  limits: Limits,
) -> Guess<T> fails AverageError {
  var partners = List.filled(samples.size, List<T>()), total = 0.0
  for index, other in series {
    alignment = align(samples, other, distance, limits) catch e { fail :cannot_align(index, e) }
    total += alignment.total
    for pair in alignment.pairs { partners[pair.first].push(other[pair.second]) }
  }

  Guess { samples, total, refined: partners.map(group => mean(group)) }
}
