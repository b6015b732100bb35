// Runs each part of the package on long recordings, whose right answers are known.
import random
import tasks
import timewarp { Alignment, Limits, PaceChange, Price, absolute_difference, arithmetic_mean }

data Wrong { what: Text }

fn ensure(holds: Bool, what: Str) {
  if not holds { fail Wrong { what } }
}

// A sawtooth, which runs at half speed for `slow` samples from its middle on.
fn sawtooth(length: Size, slow: Size) -> List<F64> {
  var samples = List<F64>()
  for at in 0..length {
    samples.grow_by(if length / 2 <= at < length / 2 + slow { 2 } else { 1 }, F64(at % 997))
  }

  samples
}

fn compare(length: Size, limits: Limits, price: Price = 0.0) {
  alignment =
    timewarp.align(sawtooth(length, 0), sawtooth(length, 40), absolute_difference, limits, price)
  ensure(alignment.total == 0.0, "the total")
  ensure(alignment.lingering_steps() == 40 and alignment.cost == 40.0 * price, "the cost")

  verdicts = alignment.stretches(0.0).map(stretch => stretch.verdict)
  ensure(verdicts == [:alike, :slower, :alike], "the stretches")

  carried = alignment.carry_to_second(List.filled_by(length, at => at))
  ensure(carried.is_sorted() and carried[length - 1] == length + 39, "the markers")
}

// Every 100 samples there are two pauses, which only count as a change of pace together.
fn find_faint_changes(length: Size) {
  even = sawtooth(length, 0)
  var halting = List<F64>()
  for at, sample in even {
    halting.grow_by(if at % 100 == 40 { 5 } else if at % 100 == 45 { 2 } else { 1 }, sample)
  }

  alignment = timewarp.align(even, halting, absolute_difference, Limits { max_drift: 8 })
  slower = alignment.stretches(0.0).filter(stretch => stretch.verdict == :slower)
  ensure(slower.size == length / 100, "the number of faint changes")
  ensure(slower.all(it => it.first.size() == 6 and it.second.size() == 11), "their lengths")
}

// Every other sample is different, which gives as many gaps as there can be.
fn bridge_most_gaps(length: Size) {
  even = List.filled_by(length, at => F64(10 * at))
  bumpy = List.filled_by(length, at => F64(10 * at + at % 2))
  alignment =
    timewarp.align(even, bumpy, absolute_difference, Limits { max_stretch: 1, max_drift: 0 })
  ensure(alignment.stretches(0.0).size == length, "the number of pieces")

  verdicts = alignment.stretches(0.0, max_gap: 1).map(stretch => stretch.verdict)
  ensure(verdicts == [:alike, :different], "the joined difference")
}

data TooSlow { pauses: Int, hurries: Int, change: PaceChange, max_gap: Int }

// Of every 12 values, about `pauses` are held in the second series, and `hurries` in the first.
fn uneven(pauses: Int, hurries: Int, edit rng: random.Rng) -> Alignment {
  var first = List<F64>(), second = List<F64>()
  for value in 0..150_000 {
    draw = rng.below(12)
    second.grow_by(if draw < pauses { 2 } else { 1 }, F64(value))
    first.grow_by(if pauses <= draw < pauses + hurries { 2 } else { 1 }, F64(value))
  }

  timewarp.align(first, second, absolute_difference, Limits { max_drift: 50 })
}

// Listing the stretches is quick, whatever the pace, the thresholds and the gap.
fn judge_quickly() {
  var rng = random.new(1)
  ratios: List<timewarp.Ratio> = [1.0 + F64.epsilon(), 1.1, 1.25, 1.5, 2.0, F64.infinity()]
  shifts: List<timewarp.Positive> = [1, 5, 1000, 50_000, Int.max_value()]
  gaps: List<timewarp.Gap> = [0, 5, Int.max_value()]
  for (pauses, hurries) in [(3, 0), (0, 3), (12, 0), (0, 12), (6, 2), (2, 6), (4, 4)] {
    alignment = uneven(pauses, hurries, edit rng)
    for min_ratio in ratios {
      for min_shift in shifts {
        change = PaceChange { min_ratio, min_shift }

        // Each call takes about 10 ms. The tolerance lets no difference cut a search short.
        for max_gap in gaps {
          _ = tasks.isolated(
            limits: tasks.Limits { cpu: :total(1s) },
            () => alignment.stretches(F64.infinity(), change, max_gap).size,
          ) catch tasks.StopReport(_) {
            fail TooSlow { pauses, hurries, change, max_gap }
          }
        }
      }
    }
  }
}

// The first eight recordings are idle. The rest have a peak, which is only worth reaching in them
// all from its median position.
fn average_peaks(length: Size, copies: Size) {
  var series = List.filled(8, List.filled(length, 0.0))
  for shift in [-2, 2, 0] {
    series.grow_by(copies, List.filled_by(length, at => if at == length / 2 + shift {
      9.0
    } else {
      0.0
    }))
  }

  limits = Limits { max_stretch: 3, max_drift: 5 }
  typical = timewarp.average(series, absolute_difference, arithmetic_mean, limits, price: 3.0)
  ensure(typical.count(sample => sample != 0.0) == 1 and typical[length / 2] > 7.0, "the peak")
}

// Samples that hold nothing take no memory, so a series of them can be longer than the limit.
data Blank {}

fn refuse_too_long() {
  series = List.filled_by(2, index => List.filled((1 << 32) + index, Blank {}))
  _ = timewarp.average(series, (_, _) => 0.0, _ => Blank {}) catch e {
    return ensure(e == :cannot_align(0, :too_long), "the reason that there's no average")
  }

  fail Wrong { what: "an average of series that are too long" }
}

fn main() {
  compare(5_000, Limits {})
  compare(5_000, Limits { max_stretch: Int.max_value() })
  compare(2_000, Limits { max_stretch: 8 })
  compare(2_000, Limits { max_stretch: 20 })
  compare(500_000, Limits { max_stretch: 2, max_drift: 25 })
  compare(10_000, Limits {}, 0.5)
  compare(500_000, Limits { max_stretch: 2, max_drift: 25 }, 0.5)
  find_faint_changes(500_000)
  bridge_most_gaps(1_000_000)
  judge_quickly()
  refuse_too_long()
  average_peaks(20_000, 10)
  average_peaks(20, 10_000)

  cycles = List.filled_by(50, slow => sawtooth(500, slow))
  typical = timewarp.average(cycles, absolute_difference, arithmetic_mean)
  ensure(typical == sawtooth(500, 24), "the average")
}
