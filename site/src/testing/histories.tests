// Series of durations, for the tests of trends.
import random
import time { Date }
import ../rules/analysis { series_of }
import ../rules/trends { Series, Trend }
import ../rules/verdicts { Measure }

// Adds normal noise, whose deviation is `percent` of each value.
pub fn noisy(values: [Int], percent: Int, seed: Int) -> List<Int> {
  var rng = random.new(seed), result = List<Int>()
  for value in values {
    result.push(
      (F64(value) * (1.0 + F64(percent) / 100.0 * rng.normal())).to_int_clamped(0, 1 << 30)
    )
  }

  result
}

// Each pair is a number of nights, and the minutes that each of them takes.
pub fn levels(stretches: [(Int, Int)]) -> List<Int> {
  stretches.flat_map(((nights, minutes)) => List.filled(nights, minutes * 60))
}

pub fn day(number: Int) -> Date { Date.from_day_number(20_000 + number) }

// Ordinary nights come four in a row, and the other kinds a week or a month apart.
pub type Rhythm = nightly | four_a_week | weekly | monthly

pub fn Rhythm.day_of(self, night: Int) -> Int {
  match self {
    :nightly => night
    :four_a_week => 7 * (night / 4) + night % 4
    :weekly => 7 * night
    :monthly => 30 * night
  }
}

pub fn measures(values: [Int], rhythm: Rhythm = :nightly) -> List<Measure> {
  List.filled_by(values.size, i => Measure {
    date: day(rhythm.day_of(i)),
    kind: :ordinary,
    seconds: values[i],
  })
}

pub fn series(values: [Int], rhythm: Rhythm = :nightly) -> Series {
  series_of(:ordinary, measures(values, rhythm))
}

pub fn trend(values: [Int], rhythm: Rhythm = :nightly) -> Trend {
  series(values, rhythm).trend else panic("there are enough nights")
}

// This is the tests' own reading of the rule. It mustn't call `least_change`, which it checks.
pub fn smallest_change(level: Int) -> Int { max(60, min(level.abs() / 10, 600)) }

pub type JobLevel = Int where 120 <= it <= 18_000

// A margin's level can be below zero.
pub type AnyLevel = Int where -3600 <= it <= 30_000

// `extra` is how far a change goes past the smallest one.
pub type Extra = Int where 0 <= it <= 7200
pub data Move { is_up: Bool, extra: Extra }

pub fn Move.applied_to(self, level: Int) -> Int {
  gap = smallest_change(level) + @extra
  if @is_up { level + gap } else { level - gap }
}

pub fn rising(nights: Int, from: Int, by: Int) -> List<Int> {
  List.filled_by(nights, i => from + by * i)
}
