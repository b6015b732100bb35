// Suggests a price for lingering, from the noise in an alignment.

part of timewarp

// A price at which lingering isn't worth it just to fit the noise, if this is an alignment of two
// good recordings with no price. It only suits the distance that they were aligned by.
pub fn Alignment.suggested_price(self) -> Price {
  claim never panics
  claim terminates
  claim @distances.any(distance => distance > 0.0) or result == 0.0
  claim @distances.all(distance => distance == 0.0) or any distance in @distances {
    is_median_above_zero(distance, @distances) and result == min(40.0 * distance, F64.max_value())
  }

  // A coarse sensor gives so many zeros that they'd hide its noise.
  sorted = @distances.filter(distance => distance > 0.0).sorted_by(distance => distance)
  if sorted.is_empty() { return 0.0 }

  middle = (sorted.size - 1) / 2
  median = sorted[middle]
  proof has_rank(sorted, middle)
  prove sorted.count(distance => 0.0 < distance < median)
    == @distances.count(distance => 0.0 < distance < median)
  prove sorted.count(distance => 0.0 < distance <= median)
    == @distances.count(distance => 0.0 < distance <= median)
  prove any distance in @distances { identical(distance, median) }
  min(40.0 * median, F64.max_value())
}

// Of the distances above 0, fewer than half are below this one, and at least half aren't above it.
spec fn is_median_above_zero(median: F64, distances: [F64]) -> Bool {
  count = distances.count(distance => distance > 0.0)
  2 * distances.count(distance => 0.0 < distance < median) < count
    and count <= 2 * distances.count(distance => 0.0 < distance <= median)
}
