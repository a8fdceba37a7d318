// What happened to one duration over the nights of one kind.
import time { Date }
import ./calendar { Kind }
import ./course { Course }
import ./creep { fit_creep }
import ./shifts { settled_night, sort_out }
import ./steps { Step, find_steps, least_change }
import ./verdicts { Measure }

pub const fewest_for_trend = 10

// `date` is the first night of this kind that was at the new level.
pub data Shift { key date: Date, before: Int, after: Int }

// It covers `first` to `last`, including both. `excess` is the furthest that it got from the level
// before. If `went_back` is false, it ended near that level, but noise hides how near.
pub data Spell { key first: Date, last: Date, excess: Int, had_stages: Bool, went_back: Bool }

pub data Creep { from: Date, to: Date, rise: Int, is_ongoing: Bool }

pub fn Creep.per_month(self) -> Int { @rise * 365 / (12 * time.days_between(@from, @to)) }

// `levels` has the underlying level on each night, without the noise, and ends at the level where
// the series has settled. `doubt` is the gap that noise alone could put between its two ends.
pub data Trend {
  shifts: List<Shift>,
  spells: List<Spell>,
  creep: Creep?,
  levels: List<Int>,
  doubt: Int,
} where not levels.is_empty()

pub fn Trend.first_level(self) -> Int { @levels[0] }
pub fn Trend.last_level(self) -> Int { @levels[@levels.size - 1] }
pub fn Trend.lasting_change(self) -> Int { @last_level() - @first_level() }

pub fn Trend.has_changed(self) -> Bool {
  @lasting_change().abs() >= max(least_change(@first_level()), @doubt)
}

// Returns the seconds that the level moves each month, or none if it isn't creeping any more.
pub fn Trend.ongoing_rate(self) -> Int? {
  if @creep is some(found) and found.is_ongoing { found.per_month() } else { none }
}

// There's no trend if there are too few nights.
pub data Series { key kind: Kind, measures: List<Measure>, trend: Trend? }

fn shift_at(step: Step, measures: [Measure]) -> Shift {
  Shift { date: measures[step.at].date, before: step.before, after: step.after }
}

fn trend_of(measures: [Measure]) -> Trend {
  values = measures.map(measure => measure.seconds)
  found = find_steps(values)
  days = measures.map(measure => Int(measure.date.day_number()))
  fit = fit_creep(days, values, found.map(step => step.at))
  course = Course { values, steps: found, levels: fit.levels }
  changes = sort_out(course)
  settled = settled_night(course, changes)
  Trend {
    shifts: changes.shifts.map(step => shift_at(step, measures)),
    spells: changes.spells.map(spell => Spell {
      first: measures[spell.start().at].date,
      last: measures[spell.end.at - 1].date,
      excess: spell.excess(),
      had_stages: spell.stages.size > 1,
      went_back: spell.went_back,
    }),
    creep: fit.ramp.map(ramp => Creep {
      from: measures[ramp.from].date,
      to: measures[ramp.to].date,
      rise: ramp.rise,
      is_ongoing: ramp.to == measures.size - 1,
    }),
    levels: fit.levels[..values.size - 1].list() + [fit.levels[settled]],
    doubt: course.doubt(0, settled),
  }
}

// `history` is in order of date, with no date twice.
pub fn series_of(kind: Kind, history: [Measure]) -> Series {
  claim result.kind == kind and result.measures == history.filter(measure => measure.kind == kind)
  claim (result.trend is none) == (history.count(measure => measure.kind == kind) < 10)

  measures = history.filter(measure => measure.kind == kind)
  trend = if measures.size < fewest_for_trend { none } else { some(trend_of(measures)) }
  Series { kind, measures, trend }
}

// Returns a series for each kind of night that `history` has.
pub fn series_by_kind(history: [Measure]) -> List<Series> {
  Kind.all.map(kind => series_of(kind, history)).filter(series => not series.measures.is_empty())
}
