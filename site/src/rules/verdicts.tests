fn measure(day: Int, kind: Kind, minutes: Int) -> Measure {
  Measure { date: Date.from_day_number(20_000 + day), kind, seconds: minutes * 60 }
}

// Every tenth night is a month end, which takes twice as long.
fn history(days: Int) -> List<Measure> {
  List.filled_by(days, day => if day % 10 == 9 {
    measure(day, :month_end, 600)
  } else {
    measure(day, :ordinary, 300)
  })
}

fn pace(night: Measure, days: Int) -> Pace? { judge(night, history(days)).comparison?.pace }

test "the same length is usual for a month end and long for an ordinary night" {
  expect pace(measure(60, :month_end, 600), 60) == :usual
  expect pace(measure(60, :ordinary, 600), 60) == :long
  expect pace(measure(60, :month_end, 300), 60) == :short
}

test "four month ends give no verdict, however many other nights there are" {
  expect pace(measure(49, :month_end, 2000), 100) is none
  expect pace(measure(59, :month_end, 2000), 100) == :long
  expect pace(measure(99, :after_holiday, 2000), 100) is none
}

test "only the latest twenty peers count" {
  earlier = List.filled_by(50, day => measure(day, :ordinary, if day < 30 { 100 } else { 200 }))
  verdict = judge(measure(50, :ordinary, 200), earlier)
  expect verdict.peers == earlier[30..]
  expect verdict.comparison == Comparison { usual: 12_000, tolerance: 600, pace: :usual }
}

test "the tolerance grows with the peers' scatter, but not with one disaster" {
  expect compare(0, [3000, 3900, 90_000, 3300, 3600])?.tolerance == 1500
  expect compare(0, [60, 60, 60, 60, 60])?.tolerance == 180
  expect compare(240, [60, 60, 60, 60, 60])?.pace == :usual
  expect compare(241, [60, 60, 60, 60, 60])?.pace == :long
}

test "creep among the peers doesn't excuse more of it" {
  creeping = List.filled_by(11, month => 25_000 + 700 * month)
  expect compare(32_700, creeping) == Comparison { usual: 28_500, tolerance: 2500, pace: :long }
}
