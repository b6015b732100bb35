import sim
import tasks
import timewarp { Gap, absolute_difference, align }
import ./helpers { ramp, report, stretches }

const two_bumps: List<F64> = [0, 10, 23, 30, 40, 54, 60, 70, 80, 90]

test "a gap that's too long stays, and so does any unless I ask" {
  expect report(ramp(10), two_bumps, 1.0, max_gap: each(0, 1))
    == "alike 0..2, different 2..3, alike 3..5, different 5..6, alike 6..10"
  expect align(ramp(10), two_bumps, absolute_difference).stretches(1.0)
    == stretches(ramp(10), two_bumps, 1.0, max_gap: 0)
}

test "a brief gap is bridged, but the alike stretches at the ends stay" {
  max_gap = each(2, 1000, Int.max_value())
  expect report(ramp(10), two_bumps, 1.0, max_gap: max_gap)
    == "alike 0..2, different 2..6, alike 6..10"
  expect stretches(ramp(10), two_bumps, 1.0, max_gap: max_gap)[1].max_distance == 4.0
}

test "several gaps in a row give one stretch" {
  bumpy: List<F64> = [0, 13, 20, 33, 40, 53, 60, 70, 80, 93, 100, 110]
  expect report(ramp(12), bumpy, 1.0, max_gap: 1)
    == "alike 0..1, different 1..6, alike 6..9, different 9..10, alike 10..12"
  expect report(ramp(12), bumpy, 1.0, max_gap: 3) == "alike 0..1, different 1..10, alike 10..12"
}

test "a gap has to be brief in both series" {
  held: List<F64> = [0, 10, 23, 30, 40, 40, 40, 50, 63, 70, 80, 90]
  expect stretches(ramp(10), held, 1.0, max_gap: 4).size == 5
  expect stretches(held, ramp(10), 1.0, max_gap: 4).size == 5
  expect report(ramp(10), held, 1.0, max_gap: 5)
    == "alike 0..2, different 2..7 2..9, alike 7..10 9..12"
  expect report(held, ramp(10), 1.0, max_gap: 5)
    == "alike 0..2, different 2..9 2..7, alike 9..12 7..10"
}

test "a joined change of pace has the speed and the largest distance of all that it covers" {
  dragging = ramp(100, [(10, 11), (40, 11)]).map(it => if it == 300.0 { 300.5 } else { it })
  expect report(ramp(100), dragging, 1.0, max_gap: 28)
    == "alike 0..10, slower 10..11 10..21, alike 11..40 21..50, slower 40..41 50..61, "
      + "alike 41..100 61..120"
  expect report(ramp(100), dragging, 1.0, max_gap: 29)
    == "alike 0..10, slower 10..41 10..61, alike 41..100 61..120"
  expect report(dragging, ramp(100), 1.0, max_gap: 29)
    == "alike 0..10, faster 10..61 10..41, alike 61..120 41..100"

  (slower, faster) = (
    stretches(ramp(100), dragging, 1.0, max_gap: 29)[1],
    stretches(dragging, ramp(100), 1.0, max_gap: 29)[1],
  )
  expect (slower.speed(), slower.max_distance) == (31.0 / 51.0, 0.5)
  expect (faster.speed(), faster.max_distance) == (51.0 / 31.0, 0.5)
}

test "a gap stays if the joined stretch would fall short of the ratio" {
  expect report(ramp(40), ramp(40, [(0, 6), (39, 6)]), 1.0, max_gap: 1000) == "slower 0..40 0..50"
  expect report(ramp(41), ramp(41, [(0, 6), (40, 6)]), 1.0, max_gap: 1000)
    == "slower 0..1 0..6, alike 1..40 6..45, slower 40..41 45..51"
  expect report(ramp(41, [(0, 6), (40, 6)]), ramp(41), 1.0, max_gap: 1000)
    == "faster 0..6 0..1, alike 6..45 1..40, faster 45..51 40..41"
}

test "a stretch that ran faster as a whole is never called slower" {
  hurried = ramp(200, List.filled_by(15, step => (30 + 10 * step, 2)))
  expect report(hurried, ramp(200, [(0, 6), (199, 6)]), 1.0, max_gap: 1000)
    == "slower 0..1 0..6, alike 1..214 6..204, slower 214..215 204..210"
}

test "gaps in a row give one stretch if the whole is a change, though its start alone isn't" {
  expect report(ramp(121), ramp(121, [(0, 6), (60, 6), (120, 31)]), 1.0, max_gap: 59)
    == "slower 0..121 0..161"

  // No two of the short pauses can be joined, until the long one at the end carries them all.
  halting = ramp(501, List.filled_by(10, step => (50 * step, 6)) + [(500, 101)])
  expect report(ramp(501), halting, 1.0, max_gap: 49) == "slower 0..501 0..651"
}

test "of gaps in a row that can't all be bridged, the earliest that can be goes first" {
  expect report(ramp(71), ramp(71, [(0, 6), (35, 6), (70, 6)]), 1.0, max_gap: 34)
    == "slower 0..36 0..46, alike 36..70 46..80, slower 70..71 80..86"
  expect report(ramp(96), ramp(96, [(0, 6), (60, 6), (95, 6)]), 1.0, max_gap: 59)
    == "slower 0..1 0..6, alike 1..60 6..65, slower 60..96 65..111"
}

test "a larger gap may bridge an earlier one in place of a later" {
  halting = ramp(71, [(0, 6), (36, 6), (70, 6)])
  expect report(ramp(71), halting, 1.0, max_gap: 33)
    == "slower 0..1 0..6, alike 1..36 6..41, slower 36..71 41..86"
  expect report(ramp(71), halting, 1.0, max_gap: 35)
    == "slower 0..37 0..47, alike 37..70 47..80, slower 70..71 80..86"
}

test "an alike stretch between unlike verdicts stays, and empty series have no stretches" {
  max_gap = each(0, 1, 2, 7, 1000, Int.max_value())
  mixed: List<F64> = [0, 10, 23, 30, 40, 50, 50, 50, 50, 50, 50, 50, 60, 70, 83, 90, 100, 110]
  expect report(ramp(12), mixed, 1.0, max_gap: max_gap)
    == "alike 0..2, different 2..3, alike 3..5, slower 5..6 5..12, alike 6..8 12..14, "
      + "different 8..9 14..15, alike 9..12 15..18"
  expect report([], [], 1.0, max_gap: max_gap) == ""
}

test "a negative gap is refused" {
  max_gap = each(-1, Int.min_value())
  expect Gap.of(max_gap) is none

  sim.allow_panics(1)
  alignment = align(ramp(10), two_bumps, absolute_difference)
  expect tasks.isolated(
    () => alignment.stretches(1.0, max_gap: max_gap).size
  ) fails tasks.StopReport(_)
}
