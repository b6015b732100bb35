// Carries markers from one series to the other.

part of timewarp

// A marker isn't the position of a sample in the series that it was to be carried from.
pub data NoSuchSample { marker: Int }

NoSuchSample is Shown {
  fn text(self) -> Text { "there's no sample at position {@marker}" }
}

// Which of a sample's partners a marker goes to. Of two middle ones, it takes the earlier.
pub type Partner = first | middle | last

// Carries positions in the first series to the second. They needn't be sorted, and the answers are
// listed as the markers were. A sample that has several partners is carried to the chosen one:
// the first suits the start of a phase, the middle a peak, and the last an end.
pub fn Alignment.carry_to_second(self, markers: [Int], partner: Partner = :middle) -> List<Int>
    fails NoSuchSample {
  claim never panics
  claim terminates
  claim succeeds == markers.all(marker => @pairs.any(pair => pair.first == marker))
  claim if succeeds { keeps_order(markers, result) }
  claim if succeeds {
    every at, marker in markers {
      @pairs.any(pair => pair.first == marker and pair.second == result[at])
    }
  }

  claim if succeeds {
    every at, marker in markers { is_chosen(@pairs, true, marker, partner, result[at]) }
  }

  markers.map(marker => @carry(marker, partner, is_in_first: true))
}

// The same, from the second series to the first.
pub fn Alignment.carry_to_first(self, markers: [Int], partner: Partner = :middle) -> List<Int>
    fails NoSuchSample {
  claim never panics
  claim terminates
  claim succeeds == markers.all(marker => @pairs.any(pair => pair.second == marker))
  claim if succeeds { keeps_order(markers, result) }
  claim if succeeds {
    every at, marker in markers {
      @pairs.any(pair => pair.second == marker and pair.first == result[at])
    }
  }

  claim if succeeds {
    every at, marker in markers { is_chosen(@pairs, false, marker, partner, result[at]) }
  }

  markers.map(marker => @carry(marker, partner, is_in_first: false))
}

spec fn keeps_order(markers: [Int], carried: [Int]) -> Bool {
  carried.size == markers.size and every a in 0..markers.size {
    every b in 0..markers.size {
      if markers[a] <= markers[b] { carried[a] <= carried[b] }
    }
  }
}

// The marker's first partner, its last, or halfway between them, rounded down.
spec fn is_chosen(
  pairs: [Pair],
  is_in_first: Bool,
  marker: Int,
  partner: Partner,
  carried: Int,
) -> Bool {
  every low: Int {
    every high: Int {
      if has_partners(pairs, is_in_first, marker, low, high) {
        match partner {
          :first => carried == low
          :middle => carried == (low + high) / 2
          :last => carried == high
        }
      }
    }
  }
}

spec fn has_partners(pairs: [Pair], is_in_first: Bool, marker: Int, low: Int, high: Int) -> Bool {
  (any pair in pairs { sides(pair, is_in_first) == (marker, low) })
    and (any pair in pairs { sides(pair, is_in_first) == (marker, high) })
    and every pair in pairs {
      (here, there) = sides(pair, is_in_first)
      here != marker or low <= there <= high
    }
}

// A pair's position in the marker's series, and its position in the other.
spec fn sides(pair: Pair, is_in_first: Bool) -> (Int, Int) {
  if is_in_first { (pair.first, pair.second) } else { (pair.second, pair.first) }
}

fn position(pair: Pair, is_in_first: Bool) -> Int {
  if is_in_first { pair.first } else { pair.second }
}

// Finds the chosen one of a sample's partners.
fn Alignment.carry(self, marker: Int, partner: Partner, is_in_first: Bool) -> Int
    fails NoSuchSample {
  claim succeeds == @pairs.any(pair => sides(pair, is_in_first).0 == marker)
  claim if succeeds {
    @pairs.any(pair => sides(pair, is_in_first) == (marker, result))
  }

  claim if succeeds { is_chosen(@pairs, is_in_first, marker, partner, result) }

  start = @pairs.partition_point(pair => position(pair, is_in_first) < marker)
  end = @pairs.partition_point(pair => position(pair, is_in_first) <= marker)
  prove every at, pair in @pairs {
    (sides(pair, is_in_first).0 == marker) == (start <= at < end)
  }

  if start == end { fail NoSuchSample { marker } }

  // The partners are consecutive, so the middle pair has the middle one.
  proof pairing.partners_are_consecutive(@pairs)
  spec earliest = sides(@pairs[start], is_in_first).1
  prove every at in start..end { sides(@pairs[at], is_in_first).1 == earliest + at - start }

  chosen = match partner {
    :first => start
    :middle => (start + end - 1) / 2
    :last => end - 1
  }

  position(@pairs[chosen], not is_in_first)
}
