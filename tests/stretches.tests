import timewarp { Limits, PaceChange, absolute_difference, align }
import ./helpers { cycle, ramp, report }

// The holds of this many phases that all last as long.
fn steady(count: Size, hold: Size = 1) -> List<Size> { List.filled(count, hold) }

test "equal series are alike throughout, and empty ones have no stretches" {
  expect report(cycle(steady(9)), cycle(steady(9)), 0.25) == "alike 0..9"
  expect report([], [], 0.25) == ""
}

test "a stretch at half speed is slower, and faster the other way around" {
  even = cycle(steady(30))
  dragging = cycle(steady(10) + steady(10, 2) + steady(10))
  expect report(even, dragging, 0.25) == "alike 0..10, slower 10..20 10..30, alike 20..30 30..40"
  expect report(dragging, even, 0.25) == "alike 0..10, faster 10..30 10..20, alike 30..40 20..30"
  expect align(even, dragging, absolute_difference).stretches(0.0)[1].speed() == 0.5
}

test "a mild change is one stretch, if it reaches the ratio" {
  even = cycle(steady(60))
  dragging = cycle(List.filled_by(60, i => if i % 3 == 2 { 2 } else { 1 }))
  expect report(even, dragging, 0.25) == "alike 0..2, slower 2..60 2..80"
  expect report(even, dragging, 0.25, PaceChange { min_ratio: 1.5 }) == "alike 0..60 0..80"
}

test "a pause counts once it reaches the shift" {
  expect report(cycle([1, 1, 1]), cycle([1, 5, 1]), 0.25) == "alike 0..3 0..7"
  expect report(cycle([1, 1, 1]), cycle([1, 6, 1]), 0.25)
    == "alike 0..1, slower 1..2 1..7, alike 2..3 7..8"
}

test "pauses that are too short by themselves count together" {
  (even, dragging) = (cycle(steady(6)), cycle([5, 1, 1, 1, 1, 2]))
  expect report(even, dragging, 0.25) == "slower 0..6 0..11"
  expect report(dragging, even, 0.25) == "faster 0..11 0..6"
}

test "a change is found inside a long stretch that's alike as a whole" {
  expect report(cycle(steady(72)), cycle(steady(30) + [2] + steady(10) + [5] + steady(30)), 0.25)
    == "alike 0..30, slower 30..42 30..47, alike 42..72 47..77"
}

test "a wobble some way before a change isn't part of it" {
  expect report(cycle(steady(21)), cycle([2] + steady(10) + steady(10, 2)), 0.25)
    == "alike 0..11 0..12, slower 11..21 12..32"
}

// None of these ratios is exact as a float, and 1.1 * 50.0 is more than 55.
test "a change that's exactly at the ratio counts" {
  (shorter, longer, min_ratio) = each((50, 55, 1.1), (100, 115, 1.15), (9, 15, 5.0 / 3.0))
  change = PaceChange { min_ratio, min_shift: longer - shorter }
  dragging = cycle([longer - shorter] + steady(shorter - 2) + [2])
  expect report(cycle(steady(shorter)), dragging, 0.25, change) == "slower 0..{shorter} 0..{longer}"
  expect report(cycle(steady(shorter)), dragging, 0.25, PaceChange {
    ..change,
    min_ratio: min_ratio + 1e-9,
  }) == "alike 0..{shorter} 0..{longer}"
}

test "thresholds may be as tight or as loose as their types allow" {
  (even, paused) = (cycle(steady(3)), cycle([1, 2, 1]))
  expect report(even, paused, 0.25, PaceChange { min_ratio: 1.0 + F64.epsilon(), min_shift: 1 })
    == "alike 0..1, slower 1..2 1..3, alike 2..3 3..4"
  expect report(even, paused, 0.25, PaceChange { min_ratio: F64.infinity(), min_shift: 1 })
    == "alike 0..3 0..4"
  expect report(even, paused, 0.25, PaceChange { min_shift: Int.max_value() }) == "alike 0..3 0..4"
}

// This fails by running out of time, if the rest of the recording is searched from every pause.
test "a long delay that stays under the shift is judged quickly" {
  (even, dragging) = (cycle(steady(100_000)), cycle(steady(100_000, 2)))
  alignment = align(even, dragging, absolute_difference, Limits { max_drift: 0 })
  expect alignment.stretches(0.25, PaceChange { min_shift: 100_001 }).map(it => it.verdict)
    == [:alike]
}

test "two pauses that are far apart are two stretches" {
  expect report(cycle(steady(32)), cycle([50] + steady(30) + [50]), 0.25)
    == "slower 0..1 0..50, alike 1..31 50..80, slower 31..32 80..130"
}

test "a hurry doesn't cancel the delay before it" {
  expect report(cycle(steady(6) + steady(6, 2)), cycle(steady(6, 2) + steady(6)), 0.25)
    == "slower 0..6 0..12, faster 6..18 12..18"
}

test "values differ only beyond the tolerance" {
  expect report([0.0, 1.0, 2.0, 3.0, 4.0], [0.25, 1.0, 2.3, 3.3, 4.0], 0.25)
    == "alike 0..2, different 2..4, alike 4..5"
}

test "a difference in value interrupts a change of pace" {
  var dragging = cycle(steady(13, 2))
  dragging[12] += 0.4
  expect report(cycle(steady(13)), dragging, 0.25)
    == "slower 0..6 0..12, different 6..7 12..14, slower 7..13 14..26"
}

test "one glitch in a long jam makes all of it different, and none of it slower" {
  even = ramp(20)
  var jammed = ramp(20, [(10, 101)])
  jammed[60] += 2.0

  stretches = align(even, jammed, absolute_difference).stretches(1.0)
  expect stretches.map(it => "{it.verdict} {it.second.start}..{it.second.end}")
    == ["alike 0..10", "different 10..111", "alike 111..120"]
  expect (stretches[1].speed(), stretches[1].max_distance) == (1.0 / 101.0, 2.0)
}
