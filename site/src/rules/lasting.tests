// Draws jobs that change for good, and expects each change to be reported on its very night.
import ./helpers { daily, day }
import ./trends { series_of }
import ./year { Finding, finding_of }

type Level = Int where 120 <= it <= 18_000
type Nights = Int where 5 <= it <= 40

// `extra` is how far a change goes past the smallest one.
type Extra = Int where 0 <= it <= 7200
data Change { is_up: Bool, extra: Extra }

fn smallest_change(level: Int) -> Int { max(60, min(level / 10, 600)) }

fn Change.applied_to(self, level: Int) -> Int {
  gap = smallest_change(level) + @extra
  if @is_up { level + gap } else { max(1, level - gap) }
}

fn expect_shift(values: [Int], night: Int, before: Int, after: Int) {
  series = series_of(:ordinary, daily(values))
  trend = series.trend else panic("there are enough nights")
  expect trend.shifts.map(shift => (shift.date, shift.before, shift.after))
    == [(day(night), before, after)]
  expect (trend.first_level(), trend.last_level()) == (before, after) and trend.creep is none
  expect finding_of(series) == if after > before { Finding.slower } else { Finding.faster }
}

test "a step that lasted is reported" (
  level: Level,
  change: Change,
  before: Nights,
  after: Nights,
) {
  moved = change.applied_to(level)
  expect_shift(List.filled(before, Int(level)) + List.filled(after, moved), before, level, moved)
}

test "one that's a second short of the smallest change is not" (
  level: Level,
  is_up: Bool,
  before: Nights,
  after: Nights,
) {
  gap = smallest_change(level) - 1
  moved = if is_up { level + gap } else { level - gap }
  series = series_of(:ordinary, daily(List.filled(before, Int(level)) + List.filled(after, moved)))
  expect finding_of(series) == :steady and series.trend?.shifts.is_empty() == true
}

test "a drop is held to a tenth of the level that it left, and not of the one that it reached" {
  series = series_of(:ordinary, daily(List.filled(20, 6000) + List.filled(40, each(5410, 5430))))
  expect finding_of(series) == :steady and series.trend?.creep is none
}
