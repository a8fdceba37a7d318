// Series of durations, for the tests of trends.
import random
import time { Date }
import ../rules/verdicts { Measure }

// Adds normal noise, whose deviation is `percent` of each value.
pub fn noisy(values: [Int], percent: Int, seed: Int) -> List<Int> {
  var rng = random.new(seed), result = List<Int>()
  for value in values {
    result.push(
      (F64(value) * (1.0 + F64(percent) / 100.0 * rng.normal())).to_int_clamped(0, 1 << 30)
    )
  }

  result
}

// Each pair is a number of nights, and the minutes that each of them takes.
pub fn levels(stretches: [(Int, Int)]) -> List<Int> {
  stretches.flat_map(((nights, minutes)) => List.filled(nights, minutes * 60))
}

pub fn day(number: Int) -> Date { Date.from_day_number(20_000 + number) }

pub fn daily(values: [Int], every_days: Int = 1) -> List<Measure> {
  List.filled_by(values.size, i => Measure {
    date: day(i * every_days),
    kind: :ordinary,
    seconds: values[i],
  })
}
