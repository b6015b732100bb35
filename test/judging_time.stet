// Listing the stretches of a long recording is quick, whatever its pace and the thresholds.
import random
import tasks
import timewarp { Alignment, Limits, PaceChange, absolute_difference }

data TooSlow { pauses: Int, hurries: Int, change: PaceChange }

// Of every 12 values, about `pauses` are held in the second series, and `hurries` in the first.
fn uneven(pauses: Int, hurries: Int, edit rng: random.Rng) -> Alignment {
  var first = List<F64>(), second = List<F64>()
  for value in 0..150_000 {
    draw = rng.below(12)
    second.grow_by(if draw < pauses { 2 } else { 1 }, F64(value))
    first.grow_by(if pauses <= draw < pauses + hurries { 2 } else { 1 }, F64(value))
  }

  timewarp.align(first, second, absolute_difference, Limits { max_drift: 50 })
}

fn main() {
  var rng = random.new(1)
  ratios: List<timewarp.Ratio> = [1.0 + F64.epsilon(), 1.1, 1.25, 1.5, 2.0, F64.infinity()]
  shifts: List<timewarp.Positive> = [1, 5, 1000, 50_000, Int.max_value()]
  for (pauses, hurries) in [(3, 0), (0, 3), (12, 0), (0, 12), (6, 2), (2, 6), (4, 4)] {
    alignment = uneven(pauses, hurries, edit rng)
    for min_ratio in ratios {
      for min_shift in shifts {
        change = PaceChange { min_ratio, min_shift }

        // Each call takes about 10 ms. The tolerance lets no difference cut a search short.
        _ = tasks.isolated(
          limits: tasks.Limits { cpu: :total(1s) },
          () => alignment.stretches(F64.infinity(), change).size,
        ) catch tasks.StopReport(_) {
          fail TooSlow { pauses, hurries, change }
        }
      }
    }
  }
}
