import timewarp { Limits, arithmetic_mean, average }
import ./average as averaging { expect_typical, phase_distance }

test "one early recording doesn't set the timing, though its height is the most typical" {
  expect_typical(
    [[0, 9, 0, 0, 0, 0], [0, 0, 0, 0, 7, 0], [0, 0, 0, 0, 10, 0], [0, 0, 0, 0, 10, 0]],
    [0, 0, 0, 0, 9, 0],
  )
}

test "a peak comes at its median position" {
  expect_typical(
    [[0, 9, 0, 0, 0, 0, 0], [0, 0, 0, 8, 0, 0, 0], [0, 0, 0, 0, 0, 10, 0]],
    [0, 0, 0, 9, 0, 0, 0],
  )
}

test "of two middle positions, the earlier is taken" {
  expect_typical([[0, 0, 0, 0, 10, 0], [0, 0, 8, 0, 0, 0]], [0, 0, 9, 0, 0, 0])
}

test "the timing is the median even if no one recording has it" {
  series: List<List<F64>> = [
    [1, 1, 5, 5, 9, 9, 9, 9, 9, 9],
    [1, 1, 1, 1, 5, 5, 5, 5, 5, 9, 9, 9],
    [1, 1, 1, 1, 1, 1, 5, 9],
  ]

  expect_typical(series, [1, 1, 1, 1, 5, 5, 5, 9, 9, 9])
}

test "every recording has a say in the timing, even if there are more than the starts" {
  early: List<F64> = [0, 9, 0, 0, 0, 0]
  usual: List<F64> = [0, 0, 0, 0, 9, 0]
  expect_typical(List.filled(9, early) + List.filled(11, usual), usual)
}

fn step_up(zeros: Size) -> List<F64> { List.filled(zeros, 0.0) + List.filled(12 - zeros, 9.0) }

test "if the median timing is ruled out, the average has one that isn't" {
  var series = [2, 2, 2, 10].map(zeros => step_up(zeros))
  series.insert(each(0..=4), step_up(6))
  if each(false, true) { series.reverse() }
  expect average(series, phase_distance, arithmetic_mean, Limits { max_stretch: 3 }) == step_up(6)
}
