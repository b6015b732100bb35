// Compares two cycles of a press, whose force is sampled 100 times a second. In the second, the ram
// is slow to close, the force spikes while it's held, and the ram opens fast.
import random
import timewarp { Limits, absolute_difference, arithmetic_mean, squared_difference }

// Makes up a recording. Each phase is a number of samples, and the force that it ends at.
fn record(phases: [(Size, F64)], edit noise: random.Rng) -> List<F64> {
  var samples = List<F64>(), force = 0.0
  for (count, target) in phases {
    for step in 1..=count {
      samples.push(force + (target - force) * F64(step) / F64(count) + 0.2 * (noise.float() - 0.5))
    }

    force = target
  }

  samples
}

fn chart(samples: [F64]) -> Text {
  bars = ["▁", "▂", "▃", "▄", "▅", "▆", "▇", "█"]
  samples.chunks(2).map(pair => bars[(pair[0] / 14.0).to_int_clamped(0, 7)]).join("")
}

fn main() {
  var noise = random.new(7)
  usual = record([(20, 30.0), (25, 80.0), (30, 60.0), (40, 0.0)], edit noise)
  today = record(
    [(20, 30.0), (50, 80.0), (12, 72.0), (3, 105.0), (3, 68.0), (12, 60.0), (20, 0.0)],
    edit noise,
  )

  Console.print("usual   {chart(usual)}")
  Console.print("today   {chart(today)}\n")

  limits = Limits { max_stretch: 3 }
  alignment = timewarp.align(usual, today, absolute_difference, limits)
  for stretch in alignment.stretches(tolerance: 5.0) {
    samples = "{stretch.first.start}..{stretch.first.end}".pad_end(8)
      + " -> "
      + "{stretch.second.start}..{stretch.second.end}".pad_end(8)
    Console.print("{samples} {stretch.verdict.name.pad_end(9)} at {stretch.speed().to_fixed(2)}x")
  }

  markers: List<Int> = [19, 44, 74]  // The ram touches, is closed, and starts to open.
  Console.print("\nmarkers {markers} -> {alignment.carry_to_second(markers)}\n")

  cycles = List.filled_by(9, _ => {
    close = 15 + noise.below(20)
    record([(20, 30.0), (close, 80.0), (25 + noise.below(10), 60.0), (40, 0.0)], edit noise)
  })

  typical = timewarp.average(cycles, squared_difference, arithmetic_mean, limits)
  Console.print("typical {chart(typical)}")
}
