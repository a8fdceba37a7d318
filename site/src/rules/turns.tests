// Draws years of up to three legs, each of which creeps up, creeps down or holds its level.
import ./helpers { daily, levels, noisy }
import ./steps { least_change }
import ./trends { Series, Trend, series_of }
import ./year { finding_of }

// A leg's pace is in seconds a night, or none if it's level.
type Nights = Int where 50 <= it <= 100
type Speed = Int where 20 <= it <= 60
type Pace = level | up(Speed) | down(Speed)
data Leg { nights: Nights, pace: Pace }
type Legs = List<Leg> where 1 <= it.size <= 3

fn Pace.seconds(self) -> Int {
  match self {
    :level => 0
    :up(speed) => speed
    :down(speed) => -speed
  }
}

fn times_of(legs: [Leg]) -> List<Int> {
  var times: List<Int> = [20_000]
  for leg in legs {
    for _ in 0..leg.nights { times.push(times[times.size - 1] + leg.pace.seconds()) }
  }

  times
}

fn series(values: [Int]) -> Series { series_of(:ordinary, daily(values)) }
fn trend(values: [Int]) -> Trend { series(values).trend else panic("there are enough nights") }

test "whatever came before, a trend begins and ends where its nights do, and goes their way" (
  legs: Legs,
) {
  set_time_limit(120s)
  times = times_of(legs)
  (found, first, last) = (trend(times), times[0], times[times.size - 1])
  expect (found.first_level() - first).abs() < least_change(first)
  expect (found.last_level() - last).abs() < least_change(last)

  pace = legs[legs.size - 1].pace
  if pace is not :level {
    expect found.ongoing_rate().map(rate => rate > 0) == (pace is :up(_))
  }
}

// Of 50 nights, one at each end can happen to jump, and make the whole dip pass for a spell.
test "creep that turned upward is found under noise" {
  (nights, expected) = each((50, 48), (200, 50))
  times = List.filled_by(nights, i => 3600 + (4800 * i / nights - 2400).abs())
  found = List.filled_by(50, seed => finding_of(series(noisy(times, 4, seed))))
  expect found.count(finding => finding == :creeping) >= expected
}

test "the far side of a spell that noise hides is seldom taken for creep" {
  times = levels([(28, 60), (15, 42), (7, 60)])
  expect List
      .filled_by(50, seed => finding_of(series(noisy(times, 10, seed))))
      .count(finding => finding == :creeping)
    <= 5
}
