// What happened to one duration over the nights of one kind.
import time { Date }
import ./calendar { Kind }
import ./climbs { Climb, find_climb }
import ./course { Course }
import ./creep { Fit, fit_creep }
import ./definitions { is_cut_from, is_level_until_a_step, now_after }
import ./points { Point, are_by_date }
import ./ramps { Ramp }
import ./recent { RecentStep, find_recent_step }
import ./recurring { find_recurring }
import ./shifts { is_for_good, settled_night, sort_out }
import ./spells { without_spells }
import ./stats { are_all, median }
import ./steps { Step, find_steps, is_a_change, least_change, shortest_level }
import ./verdicts { Measure }
import ./weeks { evened }

pub const fewest_for_trend = 10

// `date` is the first night of this kind that was at the new level.
pub type Shift { pub readonly key date: Date, pub readonly before: Int, pub readonly after: Int }
  claim is_a_change(@before, (@after - @before).abs())

// It covers `first` to `last`, including both. `excess` is the furthest that it got from the level
// before. If `went_back` is false, it ended near that level, but noise hides how near.
pub data Spell { key first: Date, last: Date, excess: Int, had_stages: Bool, went_back: Bool }

// What became of one part of creep. It's `:overtaken` if a later part took over from it, or spells
// that keep coming back did.
pub type Fate = ongoing | leveled_off | overtaken | job_stopped

pub data Creep { from: Date, to: Date, rise: Int, fate: Fate }

pub fn Creep.per_month(self) -> Int { @rise * 365 / (12 * time.days_between(@from, @to)) }

// `levels` has the underlying level on each night, without the noise, and ends at the level where
// the series has settled. `doubt` is the gap that noise alone could put between its two ends.
// `creeps` has each part of its creep, in order. If spells keep coming back, the levels end among
// them, and `between_spells` is the level that they leave.
pub data Trend {
  shifts: List<Shift>,
  spells: List<Spell>,
  creeps: List<Creep>,
  recent: RecentStep?,
  between_spells: Int? = none,
  levels: List<Int>,
  doubt: Int,
} where not levels.is_empty()

pub fn Trend.first_level(self) -> Int { @levels[0] }
pub fn Trend.last_level(self) -> Int { @levels[@levels.size - 1] }
pub fn Trend.net_change(self) -> Int { @last_level() - @first_level() }

pub fn Trend.has_changed(self) -> Bool {
  @net_change().abs() >= max(least_change(@first_level()), @doubt)
}

// Returns the creep that's still going on, which can only be the last part.
pub fn Trend.ongoing_creep(self) -> Creep? {
  if @creeps.last() is some(last) and last.fate == :ongoing { last } else { none }
}

// Returns the seconds that the level moves each month, or none if it isn't creeping any more.
pub fn Trend.ongoing_rate(self) -> Int? { @ongoing_creep()?.per_month() }

// There's no trend if there are too few nights.
pub data Series { key kind: Kind, measures: List<Measure>, trend: Trend? }

fn shift_at(step: Step, points: [Point]) -> Shift {
  proved require is_a_change(step.before, (step.after - step.before).abs())

  Shift { date: points[step.at].date, before: step.before, after: step.after }
}

fn positions(count: Int) -> List<Int> { List.filled_by(count, i => i) }

// A stand-in says nothing about creep, so it's left out, and gets the level of the night before.
fn fit_to(points: [Point], cuts: [Int]) -> Fit {
  claim result.levels.size == points.size
  claim every ramp in result.ramps { 0 <= ramp.to < points.size }
  claim if are_all(points.map(point => point.seconds), points[0].seconds) {
    result.ramps.is_empty()
  }

  real = positions(points.size).filter(i => not points[i].is_stand_in)
  fit = fit_creep(
    real.map(i => Int(points[i].date.day_number())),
    real.map(i => points[i].seconds),
    positions(real.size).filter(k => k > 0 and cuts.any(cut => real[k - 1] < cut <= real[k])),
  )
  Fit {
    ramps: fit.ramps.map(ramp => Ramp { ..ramp, from: real[ramp.from], to: real[ramp.to] }),
    levels: List.filled_by(points.size, i => fit.levels[real.partition_point(at => at <= i) - 1]),
  }
}

// The step is dated as a shift, or else it begins, ends or falls inside a spell that's told.
spec fn Trend.tells_of(self, step: Step, points: [Point]) -> Bool {
  eve = points.get(step.at - 1) else return false
  first = points.get(step.at) else return false
  (any shift in @shifts {
    (shift.date, shift.before, shift.after) == (first.date, step.before, step.after)
  }) or any spell in @spells { spell.first <= first.date and eve.date <= spell.last }
}

spec fn Shift.is_for_good_in(self, points: [Point]) -> Bool {
  opaque

  any step: Step {
    is_for_good(step, points.map(point => point.seconds))
      and (@date, @before, @after) == (points[step.at].date, step.before, step.after)
  }
}

// Returns how many nights come before a recent step or a climb.
fn nights_before(points: [Point], recent: RecentStep?, climb: Climb?) -> Int {
  if climb is some(found) { return points.count(point => point.date <= found.from) }
  points.size - (recent?.nights else 0)
}

// Steps and creep are sought in the nights before a `recent` step or a `climb`. Its own nights
// still count toward whether an earlier step was for good.
fn estimate(points: [Point], recent: RecentStep?, climb: Climb?) -> Trend {
  proved require recent is none or climb is none
  spec times = points.map(point => point.seconds)
  spec searched = times[..nights_before(points, recent, climb)]
  claim if are_by_date(points) {
    every step in find_steps(searched) {
      if is_for_good(step, times) { result.tells_of(step, points) }
    }
  }

  // Nothing else is called a shift.
  claim every shift in result.shifts { shift.is_for_good_in(points) }

  claim if result.creeps.last() is some(creep) and are_by_date(points) {
    (creep.fate == :ongoing) == (creep.to == points.last()?.date)
  }

  claim if are_by_date(points) {
    every spell in result.spells { spell.last < points[points.size - 1].date }
  }

  claim result.recent == recent and result.levels.size == points.size
  claim if recent is some(step) and step.nights > 0 {
    result.ongoing_creep() is none and if step.moved_to is some(now) { result.last_level() == now }
  }

  claim if climb is none and are_all(searched, times[0]) { result.creeps.is_empty() }

  values = points.map(point => point.seconds)
  end = nights_before(points, recent, climb)
  found = find_steps(values[..end])
  cuts = positions(end).filter(i => points[i].starts_afresh or found.any(step => step.at == i))
  fit = fit_to(points[..end], cuts)
  levels = fit.levels + points[end..].map(point => match climb {
    some(line) => line.level_on(point.date)
    none => recent?.moved_to else fit.levels[end - 1]
  })

  course = Course { values, steps: found, cuts: cuts + [end], levels }
  changes = sort_out(course)
  settled = match recent {
    some(step) => if step.moved_to is none { end - 1 } else { end }
    none => if climb is none { settled_night(course, changes) } else { values.size - 1 }
  }

  var creeps = fit.ramps.map(ramp => Creep {
    from: points[ramp.from].date,
    to: points[ramp.to].date,
    rise: ramp.rise,
    fate: if climb is not none or ramp != fit.ramps.last() {
      :overtaken
    } else if ramp.to == points.size - 1 {
      :ongoing
    } else {
      :leveled_off
    },
  })

  if climb is some(line) {
    to = points[points.size - 1].date
    creeps.push(Creep { from: line.from, to, rise: line.rise, fate: :ongoing })
  }

  trend = Trend {
    shifts: changes.shifts.map(step => shift_at(step, points)),
    spells: changes.spells.map(spell => Spell {
      first: points[spell.start().at].date,
      last: points[spell.end.at - 1].date,
      excess: spell.excess(),
      had_stages: spell.stages.size > 1,
      went_back: spell.went_back,
    }),
    creeps,
    recent,
    levels: levels[..values.size - 1].list() + [levels[settled]],
    doubt: course.doubt(0, settled),
  }

  // Each step that was for good is told by `changes`, and so by the trend that gives those their
  // dates.
  prove course.steps == find_steps(searched)
  prove every step in course.steps {
    if is_for_good(step, times) { changes.tells_of(step) }
  }

  prove every i, spell in changes.spells {
    0 <= spell.stages[0].at < points.size
      and 0 < spell.end.at <= points.size
      and trend.spells[i].first == points[spell.stages[0].at].date
      and trend.spells[i].last == points[spell.end.at - 1].date
  }

  prove if are_by_date(points) {
    every step in course.steps {
      if changes.tells_of(step) and is_for_good(step, times) { trend.tells_of(step, points) }
    }
  }

  trend
}

// A climb is only measured by itself where the fit to all the nights would get it wrong.
fn best_estimate(points: [Point], recent: RecentStep?) -> Trend {
  overall = estimate(points, recent, none)
  if recent is not none { return overall }
  climb = find_climb(points) else return overall
  is_better = climb.is_better_than(
    overall.shifts.count(shift => shift.date > climb.from),
    date => overall.levels[points.partition_point(point => point.date < date)],
  )

  if is_better { estimate(points, none, climb) } else { overall }
}

// Returns whether this shows the other's creep, as near as noise can tell, and no more shifts.
fn Trend.creeps_like(self, other: Trend) -> Bool {
  (creep, others) = (@creeps.last() else return false, other.creeps.last() else return false)
  (creep.rise > 0, creep.fate) == (others.rise > 0, others.fate)
    and @shifts.size <= other.shifts.size
    and @creeps.size == other.creeps.size
    and (@first_level() - other.first_level()).abs() <= other.doubt
    and (@last_level() - other.last_level()).abs() <= other.doubt
}

fn points_of(measures: [Measure]) -> List<Point> {
  measures.map(measure => Point { date: measure.date, seconds: measure.seconds })
}

// Returns the nights outside the spells that are over. A climb that passes through an old level is
// no jump back to it, so the level that it left isn't a spell.
fn nights_outside_spells(points: [Point]) -> List<Point> {
  claim is_cut_from(result, points)
  claim if are_by_date(points) { are_by_date(result) }
  claim result == without_spells(points)
    or (find_climb(points) is some(found) and {
      at = nights_before(points, none, found)
      result == without_spells(points[..at]) + points[at..]
    })

  rest = without_spells(points)
  if rest.size == points.size { return rest }
  climb = find_climb(points) else return rest
  end = nights_before(points, none, climb)
  if rest.any(kept => kept.date == points[end - 1].date) { return rest }
  without_spells(points[..end]) + points[end..].list()
}

// There's none on top of creep, since the nights can't show how much of the jump is a step.
fn recent_step_in(points: [Point], rest: [Point]) -> RecentStep? {
  spec run_times = points.map(point => point.seconds)
  claim if result is some(step) {
    step.nights > 0 and result == find_recent_step(run_times, rest.map(point => point.seconds))
  }

  claim every count in 1..=4 {
    if is_level_until_a_step(run_times, rest.map(point => point.seconds), count) {
      result is some(step)
        and step.nights == count
        and step.moved_to == now_after(rest[0].seconds, run_times[run_times.size - count..])
    }
  }

  step = try find_recent_step(points.map(point => point.seconds), rest.map(point => point.seconds))
  before = rest[..rest.size - step.nights]

  // Over a weekend, a steady climb can gain enough to pass for a jump.
  held = before.last_items(shortest_level)
  if find_climb(rest) is some(climb) and climb.had_left(step.level, held) { return none }
  earlier = estimate(before, none, none)
  if earlier.ongoing_creep() is none { step } else { none }
}

// Spells are told from all the nights, and all else comes from those outside the spells that are
// over. But creep that's the same either way is measured on all the nights. Shifts never are,
// since a spell beside one can hide it.
fn trend_outside_spells(points: [Point], rest: [Point]) -> Trend {
  proved require rest == nights_outside_spells(points)
  spec run_times = points.map(night => night.seconds)
  spec outside_spells = best_estimate(rest, recent_step_in(points, rest))
  claim result.shifts == outside_spells.shifts
  claim every shift in result.shifts { shift.is_for_good_in(rest) }
  claim result.creeps == outside_spells.creeps or result.creeps_like(outside_spells)

  // Creep is still going on just when it lasts to the latest night.
  claim if result.creeps.last() is some(creep) and are_by_date(points) {
    (creep.fate == :ongoing) == (creep.to == points.last()?.date)
  }

  // A recent step is never carried forward, and "Now" is where its nights put it.
  claim result.recent == recent_step_in(points, rest)
  claim if result.recent is not none { result.ongoing_creep() is none }
  claim if result.recent?.moved_to is some(now) and are_by_date(points) {
    result.last_level() == now
  }

  // After level nights, a step is always seen, and there's no creep at all.
  claim every count in 1..=4 {
    if is_level_until_a_step(run_times, rest.map(night => night.seconds), count) {
      result.creeps.is_empty()
        and result.recent is some(step)
        and step.moved_to == now_after(rest[0].seconds, run_times[run_times.size - count..])
    }
  }

  recent = recent_step_in(points, rest)
  as_run = best_estimate(points, recent)
  if rest == points { return as_run }
  outside = best_estimate(rest, recent)

  shifts_are_outside = as_run.shifts.all(
    shift => rest.any(point => point.date == shift.date and not point.is_stand_in)
  )
  if shifts_are_outside and as_run.creeps_like(outside) {
    return Trend { ..as_run, shifts: outside.shifts }
  }

  levels = List.filled_by(points.size, i => {
    date = points[i].date
    if as_run.spells.any(spell => spell.first <= date <= spell.last) {
      as_run.levels[i]
    } else {
      outside.levels[rest.partition_point(point => point.date <= date) - 1]
    }
  })

  prove if are_by_date(points) { levels[points.size - 1] == outside.last_level() }
  Trend { ..outside, spells: as_run.spells, levels }
}

// Spells that keep coming back outrank all that. The level between them has its own shifts and
// creep, but the trend ends where most of the latest nights are.
fn trend_of(measures: [Measure]) -> Trend {
  spec nights = points_of(measures)
  spec left = nights_outside_spells(nights)
  claim if find_recurring(nights, left) is none {
    result == trend_outside_spells(nights, left)
  } else {
    result.last_level()
        == median(measures[max(0, measures.size - 20)..].map(night => night.seconds))
      and (every creep in result.creeps { creep.fate == :overtaken })
      and result.recent is none
  }

  // A shift that's dated meets the rule for shifts, among the nights between the spells.
  claim if find_recurring(nights, left) is some(found) {
    calm = nights_outside_spells(found.calmed)
    every shift in result.shifts { shift.is_for_good_in(calm) }
  }

  points = points_of(measures)
  rest = nights_outside_spells(points)
  recurring = find_recurring(points, rest) else return trend_outside_spells(points, rest)
  between = trend_outside_spells(recurring.calmed, nights_outside_spells(recurring.calmed))
  first_spell = recurring.calmed.first_where(point => point.is_stand_in) else panic("it has spells")
  levels = List.filled_by(points.size, i => if i < recurring.from {
    between.levels[i]
  } else {
    recurring.now
  })

  prove points[max(0, points.size - 20)..].map(point => point.seconds)
    == measures[max(0, measures.size - 20)..].map(night => night.seconds)

  Trend {
    ..between,
    // Among the spells, too few nights are left at the level to date a shift in it.
    shifts: between.shifts.filter(shift => shift.date < first_spell.date),
    creeps: between.creeps.map(creep => Creep { ..creep, fate: :overtaken }),
    recent: none,
    between_spells: between.last_level(),
    levels,
  }
}

// `history` is in order of date, with no date twice.
pub fn series_of(kind: Kind, history: [Measure]) -> Series {
  claim result.kind == kind and result.measures == history.filter(measure => measure.kind == kind)
  claim (result.trend is none) == (history.count(measure => measure.kind == kind) < 10)
  claim if result.trend is some(found) {
    found == trend_of(if kind == :ordinary { evened(result.measures) } else { result.measures })
  }

  measures = history.filter(measure => measure.kind == kind)
  if measures.size < fewest_for_trend { return Series { kind, measures, trend: none } }
  trend = trend_of(if kind == :ordinary { evened(measures) } else { measures })
  Series { kind, measures, trend }
}

// Each kind of night in `history` has a series, of just those nights, with a trend if there are
// ten.
pub spec fn are_drawn_from(all_series: [Series], history: [Measure]) -> Bool {
  (every night in history {
    any series in all_series { series.kind == night.kind }
  })
    and every series in all_series {
      series.measures == history.filter(night => night.kind == series.kind)
        and (series.trend is none) == (series.measures.size < 10)
    }
}

// Returns a series for each kind of night that `history` has.
pub fn series_by_kind(history: [Measure]) -> List<Series> {
  claim are_drawn_from(result, history)
  claim every series in result { series == series_of(series.kind, history) }

  Kind.all.map(kind => series_of(kind, history)).filter(series => not series.measures.is_empty())
}
