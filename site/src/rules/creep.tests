import ../testing/histories { day, levels, noisy, rising, series, smallest_change, trend }
import ./findings { finding_of }
import ./trends { Creep }

fn creep_in(values: [Int]) -> Creep { trend(values).creeps.last() else panic("there's creep") }

test "steady creep is measured exactly" {
  found = trend(rising(101, 3000, 12))
  expect found.creeps == [Creep { from: day(0), to: day(100), rise: 1200, fate: :ongoing }]
  expect found.levels == rising(101, 3000, 12) and found.shifts.is_empty()
  expect found.creeps.last()?.per_month() == 365
}

test "creep is found under noise and freak nights" {
  var values = noisy(rising(200, 3000, 6), 5, each(0..20))
  (values[3], values[198]) = (20_000, 0)
  found = creep_in(values)
  expect 1050 < found.rise < 1350 and found.fate == :ongoing
}

test "a year of month ends is enough to show creep" {
  found = trend(noisy(rising(12, 6000, 300), 3, each(0..20)), :monthly).creeps.last()
  expect found is some(creeping) and creeping.fate == :ongoing and 250 < creeping.per_month() < 400
}

test "one disaster among twelve month ends doesn't drag the latest level with it" {
  margins = [117, 100, 105, 90, 86, 68, 35, 50, 29, 29, -82, 25].map(minutes => minutes * 60)
  expect 0 < trend(margins, :monthly).last_level() < 25 * 60
}

type Growth = Int where 1200 <= it <= 3600

test "one freak night, wherever it is, doesn't hide steady creep" (growth: Growth, position: u8) {
  (nights, freak) = (each(12, 25, 50), each(600, 14_400))
  var values = rising(nights, 3600, growth / nights)
  values[Int(position) % nights] = freak
  expect trend(values).ongoing_rate() is some(rate) and rate > 0
}

test "one freak night seldom hides the creep of twelve month ends which vary a little" {
  (night, freak) = (each(0..12), each(600, 14_400))
  var seen = 0
  for seed in 0..20 {
    var values = noisy(rising(12, 3600, 120), 2, seed)
    values[night] = freak
    if (trend(values).ongoing_rate() else 0) > 0 { seen += 1 }
  }

  expect seen >= 18
}

test "creep that began late, or that stopped, is dated" {
  late = creep_in(levels([(90, 50)]) + rising(31, 3000, 30))
  expect late == Creep { from: day(90), to: day(120), rise: 900, fate: :ongoing }
  stopped = creep_in(rising(60, 3000, 10) + levels([(61, 60)]))
  expect stopped == Creep { from: day(0), to: day(60), rise: 600, fate: :leveled_off }
}

// The rest draw years of up to three legs, each of which creeps up, creeps down or holds its level.

// A speed is in seconds a night.
type Nights = Int where 50 <= it <= 100
type Speed = Int where 20 <= it <= 60
type Pace = level | up(Speed) | down(Speed)
data Leg { nights: Nights, pace: Pace }
type Legs = List<Leg> where 1 <= it.size <= 3

fn Pace.seconds(self) -> Int {
  match self {
    :level => 0
    :up(speed) => speed
    :down(speed) => -speed
  }
}

fn times_of(legs: [Leg]) -> List<Int> {
  var times: List<Int> = [20_000]
  for leg in legs {
    for _ in 0..leg.nights { times.push(times[times.size - 1] + leg.pace.seconds()) }
  }

  times
}

fn expect_to_follow(legs: [Leg]) {
  times = times_of(legs)
  (found, first, last) = (trend(times), times[0], times[times.size - 1])
  expect (found.first_level() - first).abs() < smallest_change(first)
  expect (found.last_level() - last).abs() < smallest_change(last)

  pace = legs[legs.size - 1].pace
  if pace is not :level {
    expect found.ongoing_rate().map(rate => rate > 0) == (pace is :up(_))
  }
}

test "whatever came before, a trend begins and ends where its nights do, and goes their way" (
  legs: Legs,
) {
  set_time_limit(120s)
  expect_to_follow(legs)
}

fn leg_of(nights: Nights, pace: Pace) -> Leg { Leg { nights, pace } }

test "a trend follows its nights where a turn falls far from any twelfth of them" {
  legs = each(
    [leg_of(59, :level), leg_of(92, :up(46)), leg_of(50, :up(20))],
    [leg_of(56, :level), leg_of(92, :up(40)), leg_of(60, :down(20))],
    [leg_of(70, :up(21)), leg_of(60, :down(20)), leg_of(50, :level)],
    [leg_of(90, :up(21)), leg_of(50, :down(29)), leg_of(50, :level)],
    [leg_of(72, :up(20)), leg_of(66, :down(60)), leg_of(53, :up(20))],
    [leg_of(85, :down(20)), leg_of(99, :up(56)), leg_of(52, :up(20))],
    [leg_of(63, :down(23)), leg_of(99, :down(58)), leg_of(98, :level)],
    [leg_of(88, :down(49)), leg_of(99, :up(59)), leg_of(50, :down(20))],
  )
  expect_to_follow(legs)
}

// Of 50 nights, one at each end can happen to jump, and make the whole dip pass for a spell.
test "creep that turned upward is found under noise" {
  (nights, expected) = each((50, 48), (200, 50))
  times = List.filled_by(nights, i => 3600 + (4800 * i / nights - 2400).abs())
  found = List.filled_by(50, seed => finding_of(series(noisy(times, 4, seed))))
  expect found.count(finding => finding == :creeping) >= expected
}

test "the far side of a spell that noise hides is seldom taken for creep" {
  times = levels([(28, 60), (15, 42), (7, 60)])
  expect List
      .filled_by(50, seed => finding_of(series(noisy(times, 10, seed))))
      .count(finding => finding == :creeping)
    <= 5
}
