import timewarp { Alignment, NoSuchSample, absolute_difference, align }

fn example() -> Alignment {
  align([0.0, 5.0, 9.0, 9.0, 2.0], [0.0, 5.0, 5.0, 5.0, 9.0, 2.0], absolute_difference)
}

test "a marker goes to the middle of its partners" {
  expect example().carry_to_second([0, 1, 2, 3, 4]) == [0, 2, 4, 4, 5]
  expect example().carry_to_first([0, 1, 2, 3, 4, 5]) == [0, 1, 1, 1, 2, 4]
}

test "markers may be unsorted, repeated or absent" {
  expect example().carry_to_second([4, 1, 4]) == [5, 2, 5]
  expect example().carry_to_second([]).is_empty()
}

test "a marker outside its series is refused" {
  marker = each(Int.min_value(), -1, 5, Int.max_value())
  expect example().carry_to_second([0, marker]) fails NoSuchSample { .. }
  expect example().carry_to_first([6]) fails NoSuchSample { marker: 6 }
  expect "{NoSuchSample { marker: 6 }}" == "there's no sample at position 6"

  empty = align(List<F64>(), List<F64>(), absolute_difference)
  expect empty.carry_to_first([0]) fails NoSuchSample { marker: 0 }
}

test "markers keep their order, and land on a partner" (first: List<u8>, second: List<u8>) {
  if first.is_empty() or second.is_empty() { return }
  alignment = align(first, second, (a, b) => absolute_difference(F64(a), F64(b)))
  forward = alignment.carry_to_second(List.filled_by(first.size, i => i))
  backward = alignment.carry_to_first(List.filled_by(second.size, j => j))
  expect forward.is_sorted() and backward.is_sorted()
  for i, j in forward {
    expect alignment.pairs.any(pair => pair.first == i and pair.second == j)
  }

  for j, i in backward {
    expect alignment.pairs.any(pair => pair.first == i and pair.second == j)
  }
}

// With only four values, samples often have several partners.
type Level = u8 where it < 4

test "a marker goes to the middle partner, or the earlier of the middle two" (
  first: List<Level>,
  second: List<Level>,
) {
  if first.is_empty() or second.is_empty() { return }
  alignment = align(first, second, (a, b) => absolute_difference(F64(a), F64(b)))
  for i in 0..first.size {
    partners = alignment.pairs.filter(pair => pair.first == i).map(pair => Int(pair.second))
    expect alignment.carry_to_second([i]) == [partners[(partners.size - 1) / 2]]
  }

  for j in 0..second.size {
    partners = alignment.pairs.filter(pair => pair.second == j).map(pair => Int(pair.first))
    expect alignment.carry_to_first([j]) == [partners[(partners.size - 1) / 2]]
  }
}
