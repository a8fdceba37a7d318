// Draws years of ordinary nights, and expects the same story whichever weekdays are heavy or light.
import time { Date }
import ../testing/histories { noisy }
import ../testing/pastes { on }
import ./analysis { series_of }
import ./calendar { Calendar }
import ./trends { Trend }

// The nights run from Tuesday to Friday, and lack the month ends.
fn ordinary_dates(days: Int) -> List<Date> {
  first = on("2026-01-01")
  first.through(Date.from_day_number(first.day_number() + days))
    .filter(date => Calendar {}.kind_of(date) == :ordinary)
}

fn measured_on(dates: [Date], seconds: [Int]) -> List<Measure> {
  List.filled_by(dates.size, i => Measure { date: dates[i], kind: :ordinary, seconds: seconds[i] })
}

fn trend_on(dates: [Date], seconds: [Int]) -> Trend {
  series_of(:ordinary, measured_on(dates, seconds)).trend else panic("there are enough nights")
}

// Each story is told from a day, and goes up or down by `size` seconds, or a hundredth of it a day.
type Day = Int where 0 <= it <= 365
type Length = Int where 1 <= it <= 60
type Amount = Int where -3600 <= it <= 3600
type Plot = step | spell(Length) | climb | climb_for(Length)
data Story { plot: Plot, from: Day, size: Amount }

fn Story.seconds_on(self, date: Date, days: Int) -> Int {
  since = date.day_of_year() - @from % days
  if since < 0 { return 0 }
  match @plot {
    :step => @size
    :spell(length) => if since < length { @size } else { 0 }
    :climb => @size / 100 * since
    :climb_for(length) => @size / 100 * min(since, length)
  }
}

// This is all that a trend says, apart from the level that it's given at.
fn told(found: Trend) -> Text {
  shifts = found.shifts.map(shift => "{shift.date} by {shift.after - shift.before}")
  spells = found.spells.map(spell => "{spell.first} to {spell.last} by {spell.excess}")
  creeps = found.creeps.map(creep => "{creep.from} to {creep.to} by {creep.rise}")
  "shifts {shifts.join(", ")}; spells {spells.join(", ")}; creep {creeps.join(", ")}; change {found.net_change()}"
}

type Days = Int where 90 <= it <= 364

test "weekdays that are heavier or lighter throughout make no difference to a trend" (
  story: Story,
  days: Days,
  extras: [Amount; 4],
) {
  set_time_limit(120s)

  // At this level, the smallest change is ten minutes on every weekday.
  dates = ordinary_dates(days)
  plain = dates.map(date => 30_000 + story.seconds_on(date, days))
  weekly = List.filled_by(dates.size, i => plain[i] + extras[dates[i].weekday() - 2])
  expect told(trend_on(dates, weekly)) == told(trend_on(dates, plain))
}

fn year_of(seconds: fn(Date) -> Int) -> List<Measure> {
  ordinary_dates(351).map(date => Measure { date, kind: :ordinary, seconds: seconds(date) })
}

test "a weekday that changes partway is left as it ran" {
  (weekday, month, is_mended) = (each(2..=5), each(3..=11), each(true, false))
  nights = year_of(date => {
    if date.weekday() == weekday and (date.month < month) == is_mended { 9000 } else { 3600 }
  })

  expect evened(nights) == nights
}

test "a weekday that grows every week is left as it ran, though a heavy one beside it is evened" {
  nights = year_of(date => 3600 + if date.weekday() == 5 { 85 * date.day_of_year() } else { 0 })
  with_heavy = nights.map(night => Measure {
    ..night,
    seconds: night.seconds + if night.date.weekday() == 3 { 1800 } else { 0 },
  })

  expect evened(nights) == nights and evened(with_heavy) == nights
}

test "slow nights that came in January, and have kept coming back, are left as they ran" {
  nights =
    year_of(date => if date >= on("2026-01-19") and date.weekday() != 4 { 7200 } else { 3600 })
  expect evened(nights) == nights
}

test "a run of equal steps isn't taken for a weekly pattern" {
  days = each(8..=20)
  nights = year_of(date => 3600 + 600 * (date.day_of_year() / days))
  expect evened(nights) == nights
}

test "noise alone is seldom taken for a weekly pattern" {
  dates = ordinary_dates(351)
  years =
    List.filled_by(50, seed => measured_on(dates, noisy(List.filled(dates.size, 3600), 4, seed)))
  expect years.count(nights => evened(nights) == nights) >= 47
}

test "a shift is dated through both noise and heavy weekdays" {
  (dates, first_heavy) = (ordinary_dates(351), each(3, 4, 5))
  seconds = dates.map(date => {
    3600
      + (if date.weekday() >= first_heavy { 1800 } else { 0 })
      + if date.month >= 7 { 1200 } else { 0 }
  })

  found = trend_on(dates, noisy(seconds, 2, each(0..10)))
  expect found.shifts.map(shift => shift.date) == [on("2026-07-01")] and found.creeps.is_empty()
}
