// A step in the proof about `suggested_price`. Nothing here is compiled.

part of timewarp

// A distance's position in a sorted list says how many are below it, give or take those equal to
// it.
proof fn has_rank(sorted: [F64], at: Int) {
  require 0 <= at < sorted.size, every distance in sorted { distance > 0.0 }
  require every later in 0..sorted.size {
    every earlier in 0..later { sorted[earlier] <= sorted[later] }
  }

  claim sorted.count(distance => 0.0 < distance < sorted[at]) <= at
  claim at < sorted.count(distance => 0.0 < distance <= sorted[at])
  decreases sorted.size

  if at < sorted.size - 1 { has_rank(sorted[..sorted.size - 1], at) }
}
