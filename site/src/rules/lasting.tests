// Draws jobs that change for good, and expects each change to be reported on its very night.
import ../testing/histories { daily, day, noisy }
import ./trends { series_of }
import ./year { Finding, finding_of }

type Level = Int where 120 <= it <= 18_000
type Nights = Int where 5 <= it <= 40

// `extra` is how far a change goes past the smallest one.
type Extra = Int where 0 <= it <= 7200
data Move { is_up: Bool, extra: Extra }

fn smallest_change(level: Int) -> Int { max(60, min(level / 10, 600)) }

fn Move.applied_to(self, level: Int) -> Int {
  gap = smallest_change(level) + @extra
  if @is_up { level + gap } else { max(1, level - gap) }
}

fn expect_shift(values: [Int], night: Int, before: Int, after: Int) {
  series = series_of(:ordinary, daily(values))
  trend = series.trend else panic("there are enough nights")
  expect trend.shifts.map(shift => (shift.date, shift.before, shift.after))
    == [(day(night), before, after)]
  expect (trend.first_level(), trend.last_level()) == (before, after) and trend.creep is none
  expect finding_of(series) == if after > before { Finding.slower } else { Finding.faster }
}

test "a step that lasted is reported" (level: Level, change: Move, before: Nights, after: Nights) {
  moved = change.applied_to(level)
  expect_shift(List.filled(before, Int(level)) + List.filled(after, moved), before, level, moved)
}

test "one that's a second short of the smallest change is not" (
  level: Level,
  is_up: Bool,
  before: Nights,
  after: Nights,
) {
  gap = smallest_change(level) - 1
  moved = if is_up { level + gap } else { level - gap }
  series = series_of(:ordinary, daily(List.filled(before, Int(level)) + List.filled(after, moved)))
  expect finding_of(series) == :steady and series.trend?.shifts.is_empty() == true
}

test "a drop is held to a tenth of the level that it left, and not of the one that it reached" {
  series = series_of(:ordinary, daily(List.filled(20, 6000) + List.filled(40, each(5410, 5430))))
  expect finding_of(series) == :steady and series.trend?.creep is none
}

type Length = Int where 1 <= it <= 15
data Detour { change: Move, before: Nights, length: Length, after: Nights }

fn Detour.nights_at(self, level: Int) -> List<Int> {
  List.filled(@before, level)
    + List.filled(@length, @change.applied_to(level))
    + List.filled(@after, level)
}

test "a step that lasted isn't lost with a spell before it" (
  level: Level,
  spell: Detour,
  change: Move,
  after: Nights,
) {
  (earlier, moved) = (spell.nights_at(level), change.applied_to(level))
  expect_shift(earlier + List.filled(after, moved), earlier.size, level, moved)
}

// The spell goes further the same way, since one that went back could be read as the step's end.
test "or with one after it" (level: Level, before: Nights, extra: Extra, spell: Detour) {
  change = Move { is_up: spell.change.is_up, extra }
  moved = change.applied_to(level)

  // A job that's down to under a minute has no room for a shorter spell.
  if not change.is_up and moved <= 60 { return }
  expect_shift(List.filled(before, Int(level)) + spell.nights_at(moved), before, level, moved)
}

// With its one slow night left in, the step passes for part of the creep.
test "a step on top of creep is dated, though a spell beside it leaves the creep much the same" {
  values = List.filled_by(
    48,
    i => 3600 + 1500 * i / 48 + if i == 22 { 4000 } else if i >= 24 { 450 } else { 0 },
  )
  trend =
    series_of(:ordinary, daily(noisy(values, 2, 9))).trend else panic("there are enough nights")
  expect trend.shifts.map(shift => shift.date) == [day(24)] and trend.ongoing_rate() is not none
}
