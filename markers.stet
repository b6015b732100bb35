// Carries markers from one series to the other.

part of timewarp

// A marker isn't the position of a sample in the series that it was to be carried from.
pub data NoSuchSample { marker: Int }

NoSuchSample is Shown {
  fn text(self) -> Text { "there's no sample at position {@marker}" }
}

// Carries positions in the first series to the second. They needn't be sorted, and the answers are
// listed as the markers were. A sample that has several partners is carried to the middle one.
pub fn Alignment.carry_to_second(self, markers: [Int]) -> List<Int> fails NoSuchSample {
  claim succeeds == markers.all(marker => @pairs.any(pair => pair.first == marker))
  claim if succeeds { keeps_order(markers, result) }
  claim if succeeds {
    every at, marker in markers {
      @pairs.any(pair => pair.first == marker and pair.second == result[at])
    }
  }

  claim if succeeds {
    every at, marker in markers { is_middle(@pairs, true, marker, result[at]) }
  }

  proof pairing.partners_are_consecutive(@pairs)
  markers.map(marker => @pairs[middle_pair(@pairs, marker, pair => pair.first)].second)
}

// The same, from the second series to the first.
pub fn Alignment.carry_to_first(self, markers: [Int]) -> List<Int> fails NoSuchSample {
  claim succeeds == markers.all(marker => @pairs.any(pair => pair.second == marker))
  claim if succeeds { keeps_order(markers, result) }
  claim if succeeds {
    every at, marker in markers {
      @pairs.any(pair => pair.second == marker and pair.first == result[at])
    }
  }

  claim if succeeds {
    every at, marker in markers { is_middle(@pairs, false, marker, result[at]) }
  }

  proof pairing.partners_are_consecutive(@pairs)
  markers.map(marker => @pairs[middle_pair(@pairs, marker, pair => pair.second)].first)
}

spec fn keeps_order(markers: [Int], carried: [Int]) -> Bool {
  carried.size == markers.size and every a in 0..markers.size {
    every b in 0..markers.size {
      if markers[a] <= markers[b] { carried[a] <= carried[b] }
    }
  }
}

// Halfway from the marker's first partner to its last, rounded down.
spec fn is_middle(pairs: [Pair], is_in_first: Bool, marker: Int, carried: Int) -> Bool {
  every low: Int {
    every high: Int {
      if has_partners(pairs, is_in_first, marker, low, high) { carried == (low + high) / 2 }
    }
  }
}

spec fn has_partners(pairs: [Pair], is_in_first: Bool, marker: Int, low: Int, high: Int) -> Bool {
  (any pair in pairs { sides(pair, is_in_first) == (marker, low) })
    and (any pair in pairs { sides(pair, is_in_first) == (marker, high) })
    and every pair in pairs {
      (position, partner) = sides(pair, is_in_first)
      position != marker or low <= partner <= high
    }
}

spec fn sides(pair: Pair, is_in_first: Bool) -> (Int, Int) {
  if is_in_first { (pair.first, pair.second) } else { (pair.second, pair.first) }
}

// Finds the middle one of the pairs that have this position, or the earlier of the middle two.
fn middle_pair(pairs: [Pair], marker: Int, position: fn(Pair) -> Int) -> Size fails NoSuchSample {
  start = pairs.partition_point(pair => position(pair) < marker)
  end = pairs.partition_point(pair => position(pair) <= marker)
  if start == end { fail NoSuchSample { marker } }
  (start + end - 1) / 2
}
