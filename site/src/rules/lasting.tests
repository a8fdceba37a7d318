// Draws jobs that change for good, and expects each change to be reported on its very night.
import ../testing/histories { Extra, JobLevel, Move, day, noisy, series, smallest_change, trend }
import ./year { Finding, finding_of }

type Nights = Int where 5 <= it <= 40

// No job takes under a second.
fn job_after(move: Move, level: Int) -> Int { max(1, move.applied_to(level)) }

fn expect_shift(values: [Int], night: Int, before: Int, after: Int) {
  found = trend(values)
  expect found.shifts.map(shift => (shift.date, shift.before, shift.after))
    == [(day(night), before, after)]
  expect (found.first_level(), found.last_level()) == (before, after) and found.creep is none
  expect finding_of(series(values)) == if after > before { Finding.slower } else { Finding.faster }
}

test "a step that lasted is reported as a shift" (
  level: JobLevel,
  change: Move,
  before: Nights,
  after: Nights,
) {
  moved = job_after(change, level)
  expect_shift(List.filled(before, Int(level)) + List.filled(after, moved), before, level, moved)
}

test "a step that's a second short of the smallest change isn't reported" (
  level: JobLevel,
  is_up: Bool,
  before: Nights,
  after: Nights,
) {
  gap = smallest_change(level) - 1
  moved = if is_up { level + gap } else { level - gap }
  values = List.filled(before, Int(level)) + List.filled(after, moved)
  expect finding_of(series(values)) == :steady and trend(values).shifts.is_empty()
}

test "a drop is held to a tenth of the level that it left, and not of the one that it reached" {
  values = List.filled(20, 6000) + List.filled(40, each(5410, 5430))
  expect finding_of(series(values)) == :steady and trend(values).creep is none
}

type Length = Int where 1 <= it <= 15
data Detour { change: Move, before: Nights, length: Length, after: Nights }

fn Detour.nights_at(self, level: Int) -> List<Int> {
  List.filled(@before, level)
    + List.filled(@length, job_after(@change, level))
    + List.filled(@after, level)
}

test "a step that lasted isn't lost with a spell before it" (
  level: JobLevel,
  spell: Detour,
  change: Move,
  after: Nights,
) {
  (earlier, moved) = (spell.nights_at(level), job_after(change, level))
  expect_shift(earlier + List.filled(after, moved), earlier.size, level, moved)
}

// The spell goes further the same way, since one that went back could be read as the step's end.
test "a step that lasted isn't lost with a spell after it" (
  level: JobLevel,
  before: Nights,
  extra: Extra,
  spell: Detour,
) {
  change = Move { is_up: spell.change.is_up, extra }
  moved = job_after(change, level)

  // A job that's down to under a minute has no room for a shorter spell.
  if not change.is_up and moved <= 60 { return }
  expect_shift(List.filled(before, Int(level)) + spell.nights_at(moved), before, level, moved)
}

// With its one slow night left in, the step passes for part of the creep.
test "a step on top of creep is dated, though a spell beside it leaves the creep much the same" {
  values = List.filled_by(
    48,
    i => 3600 + 1500 * i / 48 + if i == 22 { 4000 } else if i >= 24 { 450 } else { 0 },
  )
  found = trend(noisy(values, 2, 9))
  expect found.shifts.map(shift => shift.date) == [day(24)] and found.ongoing_rate() is not none
}
