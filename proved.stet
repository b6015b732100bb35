// Proves a rule about the calls that `average` makes of its caller's function. Nothing calls this.

import ./timewarp { Effort, Limits, Price }

// `arithmetic_mean` panics on an empty list, so this shows that `mean` is never given one.
pub fn average_numbers(
  series: [List<F64>],
  limits: Limits,
  effort: Effort,
  price: Price,
) -> List<F64> {
  claim never panics

  timewarp.average(
    series, timewarp.squared_difference, timewarp.arithmetic_mean, limits, effort, price,
  )
}
