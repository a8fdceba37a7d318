import random

fn measure(day: Int, kind: Kind, minutes: Int) -> Measure {
  Measure { date: Date.from_day_number(20_000 + day), kind, seconds: minutes * 60 }
}

// Every tenth night is a month end, which takes twice as long.
fn history(days: Int) -> List<Measure> {
  List.filled_by(days, day => if day % 10 == 9 {
    measure(day, :month_end, 600)
  } else {
    measure(day, :ordinary, 300)
  })
}

fn pace(night: Measure, days: Int) -> Pace? { judge(night, history(days)).comparison?.pace }

test "the same length is usual for a month end and long for an ordinary night" {
  expect pace(measure(60, :month_end, 600), 60) == :usual
  expect pace(measure(60, :ordinary, 600), 60) == :long
  expect pace(measure(60, :month_end, 300), 60) == :short
}

test "four month ends give no verdict, however many other nights there are" {
  expect pace(measure(49, :month_end, 2000), 100) is none
  expect pace(measure(59, :month_end, 2000), 100) == :long
  expect pace(measure(99, :after_holiday, 2000), 100) is none
}

test "only the latest twenty peers count" {
  earlier = List.filled_by(50, day => measure(day, :ordinary, if day < 30 { 100 } else { 200 }))
  verdict = judge(measure(50, :ordinary, 200), earlier)
  expect verdict.peers == earlier[30..]
  expect verdict.comparison == Comparison { usual: 12_000, tolerance: 600, pace: :usual }
}

test "the tolerance grows with the peers' scatter, but not with one disaster" {
  expect compare(0, [3000, 3900, 90_000, 3300, 3600])?.tolerance == 1500
  expect compare(0, [60, 60, 60, 60, 60])?.tolerance == 180
  expect compare(240, [60, 60, 60, 60, 60])?.pace == :usual
  expect compare(241, [60, 60, 60, 60, 60])?.pace == :long
}

test "creep among the peers doesn't excuse more of it" {
  creeping = List.filled_by(11, month => 25_000 + 700 * month)
  expect compare(32_700, creeping) == Comparison { usual: 28_500, tolerance: 2500, pace: :long }
}

// Day 1 is a Saturday, and so are the month ends on days 29 and 99.
fn weekday_peers(day: Int, kind: Kind) -> List<Int> {
  judge(measure(day, kind, 300), history(400), likeness: :same_kind_and_weekday).peers
    .map(peer => peer.date.day_number() - 20_000)
}

test "a weekday narrows a kind, and never lets another kind in" {
  expect weekday_peers(43, :ordinary) == [1, 8, 15, 22, 36]
  expect weekday_peers(169, :month_end) == [29, 99]
  expect weekday_peers(1, :ordinary) == []
}

// Most nights are ordinary, so that some have over twenty peers on their weekday.
test "peers are what a walk back through the days finds" (seed: u32, likeness: Likeness) {
  var rng = random.new(seed), nights = List<Measure>()
  for day in 0..300 {
    kind = if rng.chance(0.8) { Kind.ordinary } else { Kind.all[rng.below(Kind.all.size)] }
    if rng.chance(0.9) { nights.push(measure(day, kind, 60 + rng.below(60))) }
  }

  stride = if likeness == :same_kind { 1 } else { 7 }
  by_day = Map.of(nights, night => (night.date.day_number(), night))
  for night in nights {
    var found = List<Measure>(), day = night.date.day_number() - stride
    while day >= 20_000 and found.size < 20 {
      if by_day.get(day) is some(other) and other.kind == night.kind { found.insert(0, other) }
      day -= stride
    }

    verdict = judge(night, nights, likeness: likeness)
    expect verdict.peers == found and (verdict.comparison is none) == (found.size < 5)
  }
}
