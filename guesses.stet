// Aligns a guess at the average with every series, which judges it and gives the next guess.

part of timewarp

// What one call of `average` works on, once that's been checked. A closure can't be stored, so the
// caller's distance and mean are passed beside it.
type Averaging<T: Owned> {
  series: [List<T>],
  limits: Limits,
  effort: Effort,
  price: Price,

  // The length of the average.
  length: Length,

  // For each guess that was ruled out, the index of the series that it couldn't be aligned with.
  obstacles: List<Size> = [],
}
  claim not @series.is_empty()
  claim every other in @series {
    1 <= other.size < 1 << 31 and can_pair(@length, other.size, @limits)
  }
  claim every index in @obstacles { index < @series.size }

// A guess at the average, and what came of aligning it with all the series.
data Guess<T: Owned> {
  samples: List<T>,
  cost: F64,

  // The total of its alignment with each series.
  totals: List<F64>,
  timing: List<Slot>,
  total_shift: i128,

  // Whether it was paired with every series sample by sample.
  is_in_step: Bool,

  // The guess that follows it.
  refined: List<T>,

  // How far the partners of each sample are from their mean.
  spreads: List<F64>,
}
  where timing.size == samples.size
    and refined.size == samples.size
    and spreads.size == samples.size

// Returns none if the guess is ruled out, because a series can only be aligned with it at an
// infinite cost. Another guess may still do.
fn Averaging.assess<T: Owned + Copy>(
  edit self,
  samples: [T],
  distance: pure fn(T, T) -> F64,
  mean: pure fn([T]) -> T,
) -> Guess<T>? fails AverageError {
  proved require samples.size == @length
  claim if succeeds and result is some(guess) {
    identical(guess.samples, samples) and @is_assessed(guess, distance, mean)
  }

  claim if succeeds {
    @obstacles.size == (old @obstacles).size + Int(result is none)
  }

  claim if fails {
    fails :cannot_align(index, reason) and @could_stop(index, reason)
  }

  @assess_on_terms(
    samples,
    (_, _) => @limits,
    @price,
    distance,
    mean,
  ) catch :cannot_align(index, :infinite_total) {
    @obstacles.push(index)
    return none
  }
}

// Assesses the guesses in order, and leaves out those that are ruled out.
fn Averaging.assess_each<T: Owned + Copy>(
  edit self,
  guesses: [List<T>],
  distance: pure fn(T, T) -> F64,
  mean: pure fn([T]) -> T,
) -> List<Guess<T>> fails AverageError {
  proved require every samples in guesses { samples.size == @length }
  claim if succeeds {
    every guess in result { @is_assessed(guess, distance, mean) }
  }

  claim if fails {
    fails :cannot_align(index, reason) and @could_stop(index, reason)
  }

  var assessed = List<Guess<T>>()
  for samples in guesses {
    assessed.push(@assess(samples, distance, mean) else continue)
  }

  assessed
}

// Aligns a guess with each series at this price, and within the limits for that series' index and
// length. It fails at the first that it can't be aligned with.
fn Averaging.assess_on_terms<T: Owned + Copy>(
  self,
  samples: [T],
  limits_for: pure fn(Size, Size) -> Limits,
  price: Price,
  distance: pure fn(T, T) -> F64,
  mean: pure fn([T]) -> T,
) -> Guess<T> fails AverageError {
  proved require 1 <= samples.size < 1 << 31

  spec has_callers_limits = every index, other in @series {
    limits_for(index, other.size) == @limits
  }

  claim if succeeds {
    identical(result.samples, samples) and result.totals.size == @series.size
  }

  claim if succeeds and has_callers_limits { is_average(result.refined, @series, mean, @limits) }
  claim if succeeds {
    every index, other in @series {
      can_align(samples, other, distance, limits_for(index, other.size), price)
    }
  }

  claim if fails and has_callers_limits and samples.size == @length {
    fails :cannot_align(index, reason) and @could_stop(index, reason)
  }

  var partners = List<List<Span>>(), totals = List<F64>(), cost = 0.0, is_in_step = true
  for index, other in @series {
    invariant partners.size == index and totals.size == index
    invariant every done, own in partners {
      own.size == samples.size
        and are_partners(own, @series[done].size, limits_for(done, @series[done].size))
    }

    alignment = align(samples, other, distance, limits_for(index, other.size), price) catch e {
      fail :cannot_align(index, e)
    }

    cost += alignment.cost
    totals.push(alignment.total)
    if alignment.lingering_steps() > 0 { is_in_step = false }
    partners.push(alignment.partner_spans())
  }

  refined = List.filled_by(samples.size, at => mean_of_means(at, partners, @series, mean))
  timing = median_timing(partners)
  Guess {
    samples,
    cost,
    totals,
    timing,
    total_shift: total_shift(timing),
    is_in_step,
    refined,
    spreads: spreads(refined, partners, @series, distance),
  }
}

// For each sample of the first series, the span of the second that it's paired with.
fn Alignment.partner_spans(self) -> List<Span> {
  claim result.size == pairing.rows_of(@pairs) and lists(result, @pairs)
  claim every own in result { own.start < own.end <= pairing.columns_of(@pairs) }

  var partners = List<Span>()
  if @pairs.last() is some(last) { partners.reserve(last.first + 1) }
  for at, pair in @pairs {
    invariant partners.size == pairing.rows_of(@pairs[..at]) and lists(partners, @pairs[..at])
    invariant at == 0 or partners[partners.size - 1].end == @pairs[at - 1].second + 1

    if pair.first < partners.size {
      partners[pair.first].end = pair.second + 1
    } else {
      partners.push(Span { start: pair.second, end: pair.second + 1 })
    }
  }

  partners
}

// Each series gives one value, however many of its samples are paired with this one.
fn mean_of_means<T: Owned + Copy>(
  at: Size,
  partners: [List<Span>],
  series: [List<T>],
  mean: pure fn([T]) -> T,
) -> T {
  proved require not series.is_empty() and partners.size == series.size
  proved require every index, own in partners {
    at < own.size and own[at].start < own[at].end <= series[index].size
  }

  claim is_mean_of_means(result, at, partners, series, mean)

  mean(List.filled_by(series.size, index => {
    own = partners[index][at]
    mean(series[index][own.start..own.end])
  }))
}

// For each sample of a refined guess, the sum of its distances from those that went into it.
fn spreads<T: Owned + Copy>(
  refined: [T],
  partners: [List<Span>],
  series: [List<T>],
  distance: pure fn(T, T) -> F64,
) -> List<F64> {
  proved require partners.size == series.size
  proved require every index, own in partners {
    own.size == refined.size and every it in own { it.start < it.end <= series[index].size }
  }

  claim result.size == refined.size

  var sums = List.filled(refined.size, 0.0)
  for index, own in partners {
    for at, sample in refined {
      for paired in series[index][own[at].start..own[at].end] {
        sums[at] += distance(sample, paired)
      }
    }
  }

  sums
}
