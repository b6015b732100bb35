import timewarp { Limits, PaceChange, absolute_difference, align }

// Counts up from 0, and holds each number for as many samples as it's told.
fn ramp(holds: [Size]) -> List<F64> {
  var samples = List<F64>()
  for value, hold in holds { samples.grow_by(hold, F64(value)) }
  samples
}

fn steady(count: Size, hold: Size = 1) -> List<Size> { List.filled(count, hold) }

fn report(first: [F64], second: [F64], change: PaceChange = PaceChange {}) -> Text {
  align(first, second, absolute_difference)
    .stretches(0.25, change)
    .map(it => "{it.verdict} {it.first.start}..{it.first.end} {it.second.start}..{it.second.end}")
    .join(", ")
}

test "equal series are alike throughout, and empty ones have no stretches" {
  expect report(ramp(steady(9)), ramp(steady(9))) == "alike 0..9 0..9"
  expect report([], []) == ""
}

test "a stretch at half speed is slower, and faster the other way around" {
  even = ramp(steady(30))
  dragging = ramp(steady(10) + steady(10, 2) + steady(10))
  expect report(even, dragging) == "alike 0..10 0..10, slower 10..20 10..30, alike 20..30 30..40"
  expect report(dragging, even) == "alike 0..10 0..10, faster 10..30 10..20, alike 30..40 20..30"
  expect align(even, dragging, absolute_difference).stretches(0.0)[1].speed() == 0.5
}

test "a mild change is one stretch, if it reaches the ratio" {
  even = ramp(steady(60))
  dragging = ramp(List.filled_by(60, i => if i % 3 == 2 { 2 } else { 1 }))
  expect report(even, dragging) == "alike 0..2 0..2, slower 2..60 2..80"
  expect report(even, dragging, PaceChange { min_ratio: 1.5 }) == "alike 0..60 0..80"
}

test "a pause counts once it reaches the shift" {
  expect report(ramp([1, 1, 1]), ramp([1, 5, 1])) == "alike 0..3 0..7"
  expect report(ramp([1, 1, 1]), ramp([1, 6, 1]))
    == "alike 0..1 0..1, slower 1..2 1..7, alike 2..3 7..8"
}

test "pauses that are too short by themselves count together" {
  (even, dragging) = (ramp(steady(6)), ramp([5, 1, 1, 1, 1, 2]))
  expect report(even, dragging) == "slower 0..6 0..11"
  expect report(dragging, even) == "faster 0..11 0..6"
}

test "a change is found inside a long stretch that's alike as a whole" {
  expect report(ramp(steady(72)), ramp(steady(30) + [2] + steady(10) + [5] + steady(30)))
    == "alike 0..30 0..30, slower 30..42 30..47, alike 42..72 47..77"
}

test "a wobble some way before a change isn't part of it" {
  expect report(ramp(steady(21)), ramp([2] + steady(10) + steady(10, 2)))
    == "alike 0..11 0..12, slower 11..21 12..32"
}

// None of these ratios is exact as a float, and 1.1 * 50.0 is more than 55.
test "a change that's exactly at the ratio counts" {
  (shorter, longer, min_ratio) = each((50, 55, 1.1), (100, 115, 1.15), (9, 15, 5.0 / 3.0))
  change = PaceChange { min_ratio, min_shift: longer - shorter }
  dragging = ramp([longer - shorter] + steady(shorter - 2) + [2])
  expect report(ramp(steady(shorter)), dragging, change) == "slower 0..{shorter} 0..{longer}"
  expect report(ramp(steady(shorter)), dragging, PaceChange {
    ..change,
    min_ratio: min_ratio + 1e-9,
  }) == "alike 0..{shorter} 0..{longer}"
}

test "thresholds may be as tight or as loose as their types allow" {
  (even, paused) = (ramp(steady(3)), ramp([1, 2, 1]))
  expect report(even, paused, PaceChange { min_ratio: 1.0 + F64.epsilon(), min_shift: 1 })
    == "alike 0..1 0..1, slower 1..2 1..3, alike 2..3 3..4"
  expect report(even, paused, PaceChange { min_ratio: F64.infinity(), min_shift: 1 })
    == "alike 0..3 0..4"
  expect report(even, paused, PaceChange { min_shift: Int.max_value() }) == "alike 0..3 0..4"
}

// This fails by running out of time, if the rest of the recording is searched from every pause.
test "a long delay that stays under the shift is judged quickly" {
  (even, dragging) = (ramp(steady(100_000)), ramp(steady(100_000, 2)))
  alignment = align(even, dragging, absolute_difference, Limits { max_drift: 0 })
  expect alignment.stretches(0.25, PaceChange { min_shift: 100_001 }).map(it => it.verdict)
    == [:alike]
}

test "two pauses that are far apart are two stretches" {
  expect report(ramp(steady(32)), ramp([50] + steady(30) + [50]))
    == "slower 0..1 0..50, alike 1..31 50..80, slower 31..32 80..130"
}

test "a hurry doesn't cancel the delay before it" {
  expect report(ramp(steady(6) + steady(6, 2)), ramp(steady(6, 2) + steady(6)))
    == "slower 0..6 0..12, faster 6..18 12..18"
}

test "values differ only beyond the tolerance" {
  expect report([0.0, 1.0, 2.0, 3.0, 4.0], [0.25, 1.0, 2.3, 3.3, 4.0])
    == "alike 0..2 0..2, different 2..4 2..4, alike 4..5 4..5"
}

test "a difference in value interrupts a change of pace" {
  var dragging = ramp(steady(13, 2))
  dragging[12] += 0.4
  expect report(ramp(steady(13)), dragging)
    == "slower 0..6 0..12, different 6..7 12..14, slower 7..13 14..26"
}

test "one glitch in a long jam makes all of it different, and none of it slower" {
  even = ramp(steady(20)).map(sample => 10.0 * sample)
  var jammed = ramp(steady(10) + [101] + steady(9)).map(sample => 10.0 * sample)
  jammed[60] += 2.0

  stretches = align(even, jammed, absolute_difference).stretches(1.0)
  expect stretches.map(it => "{it.verdict} {it.second.start}..{it.second.end}")
    == ["alike 0..10", "different 10..111", "alike 111..120"]
  expect (stretches[1].speed(), stretches[1].max_distance) == (1.0 / 101.0, 2.0)
}
