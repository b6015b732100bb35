import sim
import tasks
import timewarp { Gap, Stretch, absolute_difference, align }

fn ramp(count: Size) -> List<F64> { List.filled_by(count, at => F64(10 * at)) }

fn stretches(first: [F64], second: [F64], max_gap: Gap) -> List<Stretch> {
  align(first, second, absolute_difference).stretches(1.0, max_gap: max_gap)
}

// Gives one span where it's the same in both series.
fn report(first: [F64], second: [F64], max_gap: Gap) -> Text {
  stretches(first, second, max_gap)
    .map(it => {
      in_first = "{it.verdict} {it.first.start}..{it.first.end}"
      if it.first == it.second { in_first } else { "{in_first} {it.second.start}..{it.second.end}" }
    })
    .join(", ")
}

const two_bumps: List<F64> = [0, 10, 23, 30, 40, 54, 60, 70, 80, 90]

test "a gap that's too long stays, and so does any unless I ask" {
  expect report(ramp(10), two_bumps, each(0, 1))
    == "alike 0..2, different 2..3, alike 3..5, different 5..6, alike 6..10"
  expect align(ramp(10), two_bumps, absolute_difference).stretches(1.0)
    == stretches(ramp(10), two_bumps, 0)
}

test "a brief gap is bridged, but the alike stretches at the ends stay" {
  max_gap = each(2, 1000, Int.max_value())
  expect report(ramp(10), two_bumps, max_gap) == "alike 0..2, different 2..6, alike 6..10"
  expect stretches(ramp(10), two_bumps, max_gap)[1].max_distance == 4.0
}

test "several gaps in a row give one stretch" {
  bumpy: List<F64> = [0, 13, 20, 33, 40, 53, 60, 70, 80, 93, 100, 110]
  expect report(ramp(12), bumpy, 1)
    == "alike 0..1, different 1..6, alike 6..9, different 9..10, alike 10..12"
  expect report(ramp(12), bumpy, 3) == "alike 0..1, different 1..10, alike 10..12"
}

test "a gap has to be brief in both series" {
  held: List<F64> = [0, 10, 23, 30, 40, 40, 40, 50, 63, 70, 80, 90]
  expect stretches(ramp(10), held, 4).size == 5
  expect stretches(held, ramp(10), 4).size == 5
  expect report(ramp(10), held, 5) == "alike 0..2, different 2..7 2..9, alike 7..10 9..12"
  expect report(held, ramp(10), 5) == "alike 0..2, different 2..9 2..7, alike 9..12 7..10"
}

test "an alike stretch between unlike verdicts stays, and empty series have no stretches" {
  max_gap = each(0, 1, 2, 7, 1000, Int.max_value())
  mixed: List<F64> = [0, 10, 23, 30, 40, 50, 50, 50, 50, 50, 50, 50, 60, 70, 83, 90, 100, 110]
  expect report(ramp(12), mixed, max_gap)
    == "alike 0..2, different 2..3, alike 3..5, slower 5..6 5..12, alike 6..8 12..14, "
      + "different 8..9 14..15, alike 9..12 15..18"
  expect report([], [], max_gap) == ""
}

test "a negative gap is refused" {
  max_gap = each(-1, Int.min_value())
  expect Gap.of(max_gap) is none

  sim.allow_panics(1)
  alignment = align(ramp(10), two_bumps, absolute_difference)
  expect tasks.isolated(
    () => alignment.stretches(1.0, max_gap: max_gap).size
  ) fails tasks.StopReport(_)
}
