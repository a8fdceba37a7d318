import random
import time { Date, TimeOfDay }
import tzdata
import ./hours { Hours }
import ./verdicts { Measure }

pub fn on(text: Str) -> Date { Date.parse(text) else panic("the test's date is real") }

pub fn utc(text: Str) -> Moment {
  time.parse("{text.replace(" ", "T")}:00Z") else panic("the test's time is real")
}

// A bank in London that opens at 07:00, and starts a new business date at noon.
pub fn london() -> Hours {
  Hours {
    zone: tzdata.load("Europe/London") else panic("London has a zone"),
    opens: TimeOfDay.parse("07:00") else panic("that's a time"),
    cutover: TimeOfDay.parse("12:00") else panic("that's a time"),
  }
}

// Adds normal noise, whose deviation is `percent` of each value.
pub fn noisy(values: [Int], percent: Int, seed: Int) -> List<Int> {
  var rng = random.new(seed), result = List<Int>()
  for value in values {
    result.push(
      (F64(value) * (1.0 + F64(percent) / 100.0 * rng.normal())).to_int_clamped(0, 1 << 30)
    )
  }

  result
}

// Each pair is a number of nights, and the minutes that each of them takes.
pub fn levels(stretches: [(Int, Int)]) -> List<Int> {
  stretches.flat_map(((nights, minutes)) => List.filled(nights, minutes * 60))
}

pub fn day(number: Int) -> Date { Date.from_day_number(20_000 + number) }

pub fn daily(values: [Int], every_days: Int = 1) -> List<Measure> {
  List.filled_by(values.size, i => Measure {
    date: day(i * every_days),
    kind: :ordinary,
    seconds: values[i],
  })
}
