// What a trend says about one duration, over the nights of one kind. analysis.stet works it out.
import time { Date }
import ./calendar { Kind }
import ./points { Point }
import ./recent { RecentStep }
import ./steps { Step, is_a_change, least_change }
import ./verdicts { Measure }

pub const fewest_for_trend = 10

// `date` is the first night of this kind that was at the new level.
pub type Shift { pub readonly key date: Date, pub readonly before: Int, pub readonly after: Int }
  claim is_a_change(@before, (@after - @before).abs())

pub fn shift_at(step: Step, points: [Point]) -> Shift {
  proved require is_a_change(step.before, (step.after - step.before).abs())

  Shift { date: points[step.at].date, before: step.before, after: step.after }
}

// It covers `first` to `last`, including both. `excess` is the furthest that it got from the level
// before. If `went_back` is false, it ended near that level, but noise hides how near.
pub data Spell { key first: Date, last: Date, excess: Int, had_stages: Bool, went_back: Bool }

// What became of one part of creep. It's `:overtaken` if a later part took over from it, or spells
// that keep coming back did.
pub type Fate = ongoing | leveled_off | overtaken | job_stopped

pub data Creep { from: Date, to: Date, rise: Int, fate: Fate }

pub fn Creep.per_month(self) -> Int { @rise * 365 / (12 * time.days_between(@from, @to)) }

// Each part gave way to the next, so only the last can still be going on.
pub spec fn are_in_turn(creeps: [Creep]) -> Bool {
  every i in 0..creeps.size - 1 { creeps[i].fate == :overtaken }
}

// Returns the creep that's still going on, if any is.
pub fn ongoing_part(creeps: [Creep]) -> Creep? {
  if creeps.last() is some(last) and last.fate == :ongoing { last } else { none }
}

// `levels` has the underlying level on each night, without the noise, and ends at the level where
// the series has settled. `doubt` is the gap that noise alone could put between its two ends.
// `creeps` has each part of its creep, in order. If spells keep coming back, the levels end among
// them, and `between_spells` is the level that they leave.
pub data Trend {
  shifts: List<Shift>,
  spells: List<Spell>,
  creeps: List<Creep>,
  recent: RecentStep?,
  between_spells: Int?,
  levels: List<Int>,
  doubt: Int,
} where not levels.is_empty()

pub fn Trend.first_level(self) -> Int { @levels[0] }
pub fn Trend.last_level(self) -> Int { @levels[@levels.size - 1] }
pub fn Trend.net_change(self) -> Int { @last_level() - @first_level() }

pub fn Trend.has_changed(self) -> Bool {
  @net_change().abs() >= max(least_change(@first_level()), @doubt)
}

pub fn Trend.ongoing_creep(self) -> Creep? { ongoing_part(@creeps) }

// Returns the seconds that the level moves each month, or none if it isn't creeping any more.
pub fn Trend.ongoing_rate(self) -> Int? { @ongoing_creep()?.per_month() }

// There's no trend if there are too few nights.
pub data Series { key kind: Kind, measures: List<Measure>, trend: Trend? }
