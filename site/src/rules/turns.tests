// Draws years of up to three legs, each of which creeps up, creeps down or holds its level.
import ../testing/histories { levels, noisy, series, smallest_change, trend }
import ./year { finding_of }

// A speed is in seconds a night.
type Nights = Int where 50 <= it <= 100
type Speed = Int where 20 <= it <= 60
type Pace = level | up(Speed) | down(Speed)
data Leg { nights: Nights, pace: Pace }
type Legs = List<Leg> where 1 <= it.size <= 3

fn Pace.seconds(self) -> Int {
  match self {
    :level => 0
    :up(speed) => speed
    :down(speed) => -speed
  }
}

fn times_of(legs: [Leg]) -> List<Int> {
  var times: List<Int> = [20_000]
  for leg in legs {
    for _ in 0..leg.nights { times.push(times[times.size - 1] + leg.pace.seconds()) }
  }

  times
}

fn expect_to_follow(legs: [Leg]) {
  times = times_of(legs)
  (found, first, last) = (trend(times), times[0], times[times.size - 1])
  expect (found.first_level() - first).abs() < smallest_change(first)
  expect (found.last_level() - last).abs() < smallest_change(last)

  pace = legs[legs.size - 1].pace
  if pace is not :level {
    expect found.ongoing_rate().map(rate => rate > 0) == (pace is :up(_))
  }
}

test "whatever came before, a trend begins and ends where its nights do, and goes their way" (
  legs: Legs,
) {
  set_time_limit(120s)
  expect_to_follow(legs)
}

fn leg_of(nights: Nights, pace: Pace) -> Leg { Leg { nights, pace } }

test "a trend follows its nights where a turn falls far from any twelfth of them" {
  legs = each(
    [leg_of(59, :level), leg_of(92, :up(46)), leg_of(50, :up(20))],
    [leg_of(56, :level), leg_of(92, :up(40)), leg_of(60, :down(20))],
    [leg_of(70, :up(21)), leg_of(60, :down(20)), leg_of(50, :level)],
    [leg_of(90, :up(21)), leg_of(50, :down(29)), leg_of(50, :level)],
    [leg_of(72, :up(20)), leg_of(66, :down(60)), leg_of(53, :up(20))],
    [leg_of(85, :down(20)), leg_of(99, :up(56)), leg_of(52, :up(20))],
    [leg_of(63, :down(23)), leg_of(99, :down(58)), leg_of(98, :level)],
    [leg_of(88, :down(49)), leg_of(99, :up(59)), leg_of(50, :down(20))],
  )
  expect_to_follow(legs)
}

// Of 50 nights, one at each end can happen to jump, and make the whole dip pass for a spell.
test "creep that turned upward is found under noise" {
  (nights, expected) = each((50, 48), (200, 50))
  times = List.filled_by(nights, i => 3600 + (4800 * i / nights - 2400).abs())
  found = List.filled_by(50, seed => finding_of(series(noisy(times, 4, seed))))
  expect found.count(finding => finding == :creeping) >= expected
}

test "the far side of a spell that noise hides is seldom taken for creep" {
  times = levels([(28, 60), (15, 42), (7, 60)])
  expect List
      .filled_by(50, seed => finding_of(series(noisy(times, 10, seed))))
      .count(finding => finding == :creeping)
    <= 5
}
