// Carries markers from one series to the other.

part of timewarp

// A marker isn't the position of a sample in the series that it was to be carried from.
pub data NoSuchSample { marker: Int }

NoSuchSample is Shown {
  fn text(self) -> Text { "there's no sample at position {@marker}" }
}

// Carries positions in the first series to the second. They needn't be sorted, and the answers are
// listed as the markers were. A sample that has several partners is carried to the middle one.
pub fn Alignment.carry_to_second(self, markers: [Int]) -> List<Int> fails NoSuchSample {
  claim never panics
  claim terminates
  claim succeeds == markers.all(marker => @pairs.any(pair => pair.first == marker))
  claim if succeeds { keeps_order(markers, result) }
  claim if succeeds {
    every at, marker in markers {
      @pairs.any(pair => pair.first == marker and pair.second == result[at])
    }
  }

  claim if succeeds {
    every at, marker in markers { is_middle(@pairs, true, marker, result[at]) }
  }

  markers.map(marker => @middle_partner(marker, is_in_first: true))
}

// The same, from the second series to the first.
pub fn Alignment.carry_to_first(self, markers: [Int]) -> List<Int> fails NoSuchSample {
  claim never panics
  claim terminates
  claim succeeds == markers.all(marker => @pairs.any(pair => pair.second == marker))
  claim if succeeds { keeps_order(markers, result) }
  claim if succeeds {
    every at, marker in markers {
      @pairs.any(pair => pair.second == marker and pair.first == result[at])
    }
  }

  claim if succeeds {
    every at, marker in markers { is_middle(@pairs, false, marker, result[at]) }
  }

  markers.map(marker => @middle_partner(marker, is_in_first: false))
}

spec fn keeps_order(markers: [Int], carried: [Int]) -> Bool {
  carried.size == markers.size and every a in 0..markers.size {
    every b in 0..markers.size {
      if markers[a] <= markers[b] { carried[a] <= carried[b] }
    }
  }
}

// Halfway from the marker's first partner to its last, rounded down.
spec fn is_middle(pairs: [Pair], is_in_first: Bool, marker: Int, carried: Int) -> Bool {
  every low: Int {
    every high: Int {
      if has_partners(pairs, is_in_first, marker, low, high) { carried == (low + high) / 2 }
    }
  }
}

spec fn has_partners(pairs: [Pair], is_in_first: Bool, marker: Int, low: Int, high: Int) -> Bool {
  (any pair in pairs { sides(pair, is_in_first) == (marker, low) })
    and (any pair in pairs { sides(pair, is_in_first) == (marker, high) })
    and every pair in pairs {
      (position, partner) = sides(pair, is_in_first)
      position != marker or low <= partner <= high
    }
}

// A pair's position in the marker's series, and its position in the other.
spec fn sides(pair: Pair, is_in_first: Bool) -> (Int, Int) {
  if is_in_first { (pair.first, pair.second) } else { (pair.second, pair.first) }
}

fn position(pair: Pair, is_in_first: Bool) -> Int {
  if is_in_first { pair.first } else { pair.second }
}

// Finds the middle one of a sample's partners, or the earlier of the middle two.
fn Alignment.middle_partner(self, marker: Int, is_in_first: Bool) -> Int fails NoSuchSample {
  claim succeeds == @pairs.any(pair => sides(pair, is_in_first).0 == marker)
  claim if succeeds {
    @pairs.any(pair => sides(pair, is_in_first) == (marker, result))
  }

  claim if succeeds { is_middle(@pairs, is_in_first, marker, result) }

  start = @pairs.partition_point(pair => position(pair, is_in_first) < marker)
  end = @pairs.partition_point(pair => position(pair, is_in_first) <= marker)
  prove every at, pair in @pairs {
    (sides(pair, is_in_first).0 == marker) == (start <= at < end)
  }

  if start == end { fail NoSuchSample { marker } }

  // The partners are consecutive, so the middle pair has the middle one.
  proof pairing.partners_are_consecutive(@pairs)
  spec earliest = sides(@pairs[start], is_in_first).1
  prove every at in start..end { sides(@pairs[at], is_in_first).1 == earliest + at - start }

  position(@pairs[(start + end - 1) / 2], not is_in_first)
}
