// Runs each part of the package on long recordings, whose right answers are known.
import timewarp { Limits, absolute_difference, arithmetic_mean }

data Wrong { what: Text }

fn ensure(holds: Bool, what: Str) {
  if not holds { fail Wrong { what } }
}

// A sawtooth, which runs at half speed for `slow` samples from its middle on.
fn sawtooth(length: Size, slow: Size) -> List<F64> {
  var samples = List<F64>()
  for at in 0..length {
    samples.grow_by(if length / 2 <= at < length / 2 + slow { 2 } else { 1 }, F64(at % 997))
  }

  samples
}

fn compare(length: Size, limits: Limits) {
  alignment = timewarp.align(sawtooth(length, 0), sawtooth(length, 40), absolute_difference, limits)
  ensure(alignment.total == 0.0, "the total")

  verdicts = alignment.stretches(0.0).map(stretch => stretch.verdict)
  ensure(verdicts == [:alike, :slower, :alike], "the stretches")

  carried = alignment.carry_to_second(List.filled_by(length, at => at))
  ensure(carried.is_sorted() and carried[length - 1] == length + 39, "the markers")
}

fn main() {
  compare(5_000, Limits {})
  compare(5_000, Limits { max_stretch: Int.max_value() })
  compare(2_000, Limits { max_stretch: 8 })
  compare(2_000, Limits { max_stretch: 20 })
  compare(500_000, Limits { max_stretch: 2, max_drift: 25 })

  cycles = List.filled_by(50, slow => sawtooth(500, slow))
  typical = timewarp.average(cycles, absolute_difference, arithmetic_mean)
  ensure(typical == sawtooth(500, 24), "the average")
}
