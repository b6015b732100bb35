import timewarp { Alignment, Limits, NoSuchSample, Partner, absolute_difference, align }
import ./helpers { ramp }

fn example() -> Alignment {
  align([0.0, 5.0, 9.0, 9.0, 2.0], [0.0, 5.0, 5.0, 5.0, 9.0, 2.0], absolute_difference)
}

test "a marker goes to the middle of its partners" {
  expect example().carry_to_second([0, 1, 2, 3, 4]) == [0, 2, 4, 4, 5]
  expect example().carry_to_first([0, 1, 2, 3, 4, 5]) == [0, 1, 1, 1, 2, 4]
}

test "a marker at the edge of a hold goes to the partner that I choose" {
  price = each(0.0, 1.0)
  (short, long) = (ramp(20, [(10, 300)]), ramp(20, [(10, 450)]))
  forward = align(short, long, absolute_difference, price: price)
  backward = align(long, short, absolute_difference, price: price)
  markers: List<Int> = [9, 10, 309, 310]
  (partner, start) = each((Partner.first, 10), (Partner.middle, 85), (Partner.last, 160))
  expect forward.carry_to_second(markers, partner) == [9, start, 459, 460]
  expect backward.carry_to_first(markers, partner) == [9, start, 459, 460]
  expect forward.carry_to_second(markers) == [9, 85, 459, 460]
  expect backward.carry_to_first(markers) == [9, 85, 459, 460]
}

test "the choice only matters to a sample that has several partners" {
  alignment = align([0.0, 5.0, 9.0], [0.0, 5.0, 5.0, 5.0, 5.0, 9.0], absolute_difference)
  (partner, five) = each((Partner.first, 1), (Partner.middle, 2), (Partner.last, 4))
  expect alignment.carry_to_second([2, 1, 0], partner) == [5, five, 0]
  expect alignment.carry_to_first([1, 4, 5], partner) == [1, 1, 2]
  expect alignment.carry_to_second([3], partner) fails NoSuchSample { marker: 3 }
}

test "a limit on stretching shares a hold among the markers beside it" {
  held = [0.0, 5.0, 5.0, 5.0, 5.0, 5.0, 9.0]
  alignment = align([0.0, 5.0, 9.0], held, absolute_difference, Limits { max_stretch: 3 })
  expect alignment.total == 8.0
  expect alignment.carry_to_second([0, 1, 2], :first) == [0, 1, 4]
  expect alignment.carry_to_second([0, 1, 2], :middle) == [0, 2, 5]
  expect alignment.carry_to_second([0, 1, 2], :last) == [0, 3, 6]
}

test "markers may be unsorted, repeated or absent" {
  expect example().carry_to_second([4, 1, 4]) == [5, 2, 5]
  expect example().carry_to_second([]).is_empty()
}

test "a marker outside its series is refused" {
  marker = each(Int.min_value(), -1, 5, Int.max_value())
  expect example().carry_to_second([0, marker]) fails NoSuchSample { .. }
  expect example().carry_to_first([6]) fails NoSuchSample { marker: 6 }
  expect "{NoSuchSample { marker: 6 }}" == "there's no sample at position 6"

  empty = align(List<F64>(), List<F64>(), absolute_difference)
  expect empty.carry_to_first([0]) fails NoSuchSample { marker: 0 }
}

test "markers keep their order, and land on a partner" (first: List<u8>, second: List<u8>) {
  if first.is_empty() or second.is_empty() { return }
  alignment = align(first, second, (a, b) => absolute_difference(F64(a), F64(b)))
  partner = each(Partner.all)
  forward = alignment.carry_to_second(List.filled_by(first.size, i => i), partner)
  backward = alignment.carry_to_first(List.filled_by(second.size, j => j), partner)
  expect forward.is_sorted() and backward.is_sorted()
  for i, j in forward {
    expect alignment.pairs.any(pair => pair.first == i and pair.second == j)
  }

  for j, i in backward {
    expect alignment.pairs.any(pair => pair.first == i and pair.second == j)
  }
}

// With only four values, samples often have several partners.
type Level = u8 where it < 4

test "a marker goes to the middle partner, or the earlier of the middle two" (
  first: List<Level>,
  second: List<Level>,
) {
  if first.is_empty() or second.is_empty() { return }
  alignment = align(first, second, (a, b) => absolute_difference(F64(a), F64(b)))
  for i in 0..first.size {
    partners = alignment.pairs.filter(pair => pair.first == i).map(pair => Int(pair.second))
    expect alignment.carry_to_second([i]) == [partners[(partners.size - 1) / 2]]
  }

  for j in 0..second.size {
    partners = alignment.pairs.filter(pair => pair.second == j).map(pair => Int(pair.first))
    expect alignment.carry_to_first([j]) == [partners[(partners.size - 1) / 2]]
  }
}
