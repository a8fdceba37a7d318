// Works out a trend from the nights of one kind. These are the stages, in order.
//
// 1. On ordinary nights, the weekly pattern is taken off (weeks.stet).
// 2. The spells that are over are set aside (spells.stet).
// 3. If spells keep coming back (recurring.stet), they decide where the trend ends, and the other
//    stages follow only the level between them.
// 4. A recent step (recent.stet) takes the last few nights as its tail.
// 5. Failing that, a steady climb (climbs.stet) does, if it fits them better than stage 6 would.
// 6. The nights before any tail are searched for shifts and creep (estimates.stet).
// 7. Stages 5 and 6 are run both with the spells that are over and without, and the two are merged.
//
// Where two stages could explain the same nights, stage 3 outranks all the others, and otherwise
// the earlier one wins. There are two exceptions. A climb overrules stage 2 or 4 if that took one
// of its own gains for a jump, and creep that's still going on overrules stage 4.
import ./calendar { Kind }
import ./climbs { Climb, find_climb }
import ./definitions { is_cut_from, is_level_until_a_step, now_after }
import ./estimates { Estimate, estimate, is_a_shift_in }
import ./points { Point, are_by_date }
import ./recent { RecentStep, find_recent_step }
import ./recurring { Recurring, find_recurring }
import ./spells { without_spells }
import ./stats { median }
import ./steps { shortest_level }
import ./trends { Creep, Series, Trend, are_in_turn, fewest_for_trend, ongoing_part }
import ./verdicts { Measure }
import ./weeks { evened }

// Each kind of night in `history` has a series, of just those nights, with a trend if there are
// ten.
pub spec fn are_drawn_from(all_series: [Series], history: [Measure]) -> Bool {
  (every night in history {
    any series in all_series { series.kind == night.kind }
  })
    and every series in all_series {
      series.measures == history.filter(night => night.kind == series.kind)
        and (series.trend is none) == (series.measures.size < 10)
    }
}

// Returns a series for each kind of night that `history` has.
pub fn series_by_kind(history: [Measure]) -> List<Series> {
  claim are_drawn_from(result, history)
  claim every series in result { series == series_of(series.kind, history) }

  Kind.all.map(kind => series_of(kind, history)).filter(series => not series.measures.is_empty())
}

// `history` is in order of date, with no date twice.
pub fn series_of(kind: Kind, history: [Measure]) -> Series {
  claim result.kind == kind and result.measures == history.filter(measure => measure.kind == kind)
  claim (result.trend is none) == (history.count(measure => measure.kind == kind) < 10)
  claim if result.trend is some(found) {
    found == trend_of(if kind == :ordinary { evened(result.measures) } else { result.measures })
  }

  measures = history.filter(measure => measure.kind == kind)
  if measures.size < fewest_for_trend { return Series { kind, measures, trend: none } }

  // Stage 1.
  trend = trend_of(if kind == :ordinary { evened(measures) } else { measures })
  Series { kind, measures, trend }
}

// A run of nights, and the steady climb that it ends in, which stages 2, 4 and 5 all go by.
type Track { points: List<Point>, climb: Climb? }
  claim identical(@climb, find_climb(@points))

fn Track.new(take points: List<Point>) -> Track { Track { climb: find_climb(points), points } }

fn points_of(measures: [Measure]) -> List<Point> {
  measures.map(measure => Point { date: measure.date, seconds: measure.seconds })
}

// Stages 2 and 3, and then the rest.
fn trend_of(measures: [Measure]) -> Trend {
  spec nights = Track(points_of(measures))
  spec left = nights.outside_spells()
  claim if find_recurring(nights.points, left) is none {
    result == underlying_trend(nights, left)
  } else {
    result.last_level()
        == median(measures[max(0, measures.size - 20)..].map(night => night.seconds))
      and (every creep in result.creeps { creep.fate == :overtaken })
      and result.recent is none
  }

  // A shift that's dated meets the rule for shifts, among the nights between the spells.
  claim if find_recurring(nights.points, left) is some(found) {
    calm = Track(found.calmed).outside_spells()
    every shift in result.shifts { is_a_shift_in(shift, calm) }
  }

  // Its own nights can't show that a job has stopped.
  claim are_in_turn(result.creeps) and result.creeps.last()?.fate != :job_stopped

  all = Track(points_of(measures))
  kept = all.outside_spells()
  recurring = find_recurring(all.points, kept) else return underlying_trend(all, kept)

  prove all.points[max(0, all.points.size - 20)..].map(point => point.seconds)
    == measures[max(0, measures.size - 20)..].map(night => night.seconds)

  calmed = Track(recurring.calmed)
  trend_among_spells(recurring, underlying_trend(calmed, calmed.outside_spells()))
}

// Stage 2. A climb that passes through an old level is no jump back to it, so the level that the
// climb left isn't a spell.
fn Track.outside_spells(self) -> List<Point> {
  claim is_cut_from(result, @points)
  claim if are_by_date(@points) { are_by_date(result) }
  claim result == without_spells(@points)
    or (@climb is some(found) and {
      at = found.nights_before(@points)
      result == without_spells(@points[..at]) + @points[at..]
    })

  kept = without_spells(@points)
  climb = @climb else return kept
  end = climb.nights_before(@points)
  if kept.any(point => point.date == @points[end - 1].date) { return kept }
  without_spells(@points[..end]) + @points[end..].list()
}

// Stage 3. `between` is the trend of the level between the spells. That keeps its own story, but
// this one ends where most of the latest nights are.
fn trend_among_spells(recurring: Recurring, between: Trend) -> Trend {
  first_spell = recurring.calmed.first_where(point => point.is_stand_in) else panic("it has spells")
  Trend {
    // Among the spells, too few nights are left at the level to date a shift in it.
    shifts: between.shifts.filter(shift => shift.date < first_spell.date),
    spells: between.spells,
    creeps: between.creeps.map(creep => Creep { ..creep, fate: :overtaken }),
    recent: none,
    between_spells: between.last_level(),
    levels: List.filled_by(recurring.calmed.size, i => if i < recurring.from {
      between.levels[i]
    } else {
      recurring.now
    }),
    doubt: between.doubt,
  }
}

// Stages 4 to 7, which follow the level that the nights come back to after any spell.
fn underlying_trend(all: Track, kept: [Point]) -> Trend {
  proved require kept == all.outside_spells()
  spec run_times = all.points.map(night => night.seconds)
  spec left = if kept == all.points { all } else { Track(kept.list()) }
  spec step_found = recent_step_in(all.points, left)
  spec with_spells = all.estimate_with_best_tail(step_found)
  spec without = left.estimate_with_best_tail(step_found)
  claim result.shifts == without.shifts
  claim every shift in result.shifts { is_a_shift_in(shift, kept) }
  claim result.creeps == without.creeps
    or (with_spells.creeps_like(without)
      and result.creeps == with_spells.creeps
      and result.levels == with_spells.levels)

  // Creep is still going on just when it lasts to the latest night.
  claim are_in_turn(result.creeps)
  claim if result.creeps.last() is some(creep) {
    creep.fate is :ongoing | :leveled_off
      and if are_by_date(all.points) {
        (creep.fate == :ongoing) == (creep.to == all.points.last()?.date)
      }
  }

  // A recent step is never carried forward, and "Now" is where its nights put it.
  claim result.recent == step_found
  claim if result.recent is not none { result.creeps.last()?.fate != :ongoing }
  claim if result.recent?.moved_to is some(now) and are_by_date(all.points) {
    result.last_level() == now
  }

  // After level nights, a step is always seen, and there's no creep at all.
  claim every count in 1..=4 {
    if is_level_until_a_step(run_times, kept.map(night => night.seconds), count) {
      result.creeps.is_empty()
        and result.recent is some(step)
        and step.moved_to == now_after(kept[0].seconds, run_times[run_times.size - count..])
    }
  }

  // With no spell to set aside, one run serves for both.
  if kept == all.points {
    recent = recent_step_in(all.points, all)
    only = all.estimate_with_best_tail(recent)
    return merge_estimates(only, only, recent, all.points, kept)
  }

  rest = Track(kept.list())
  recent = recent_step_in(all.points, rest)
  merge_estimates(
    all.estimate_with_best_tail(recent),
    rest.estimate_with_best_tail(recent),
    recent,
    all.points,
    kept,
  )
}

// Stage 4. `points` has all the nights, and `rest` those outside the spells that are over.
fn recent_step_in(points: [Point], rest: Track) -> RecentStep? {
  spec run_times = points.map(point => point.seconds)
  spec rest_times = rest.points.map(point => point.seconds)
  claim if result is some(step) {
    step.nights > 0 and result == find_recent_step(run_times, rest_times)
  }

  claim every count in 1..=4 {
    if is_level_until_a_step(run_times, rest_times, count) {
      result is some(step)
        and step.nights == count
        and step.moved_to == now_after(rest.points[0].seconds, run_times[run_times.size - count..])
    }
  }

  step = try find_recent_step(
    points.map(point => point.seconds),
    rest.points.map(point => point.seconds),
  )
  before = rest.points[..rest.points.size - step.nights]

  // Over a weekend, a steady climb can gain enough to pass for a jump.
  held = before.last_items(shortest_level)
  if rest.climb is some(climb) and climb.had_left(step.level, held) { return none }

  // On top of creep, the nights can't show how much of the jump is a step.
  if ongoing_part(estimate(before, :nothing).creeps) is none { step } else { none }
}

// Stages 5 and 6. A climb is only measured by itself where a search of all the nights would get it
// wrong.
fn Track.estimate_with_best_tail(self, recent: RecentStep?) -> Estimate {
  if recent is some(step) { return estimate(@points, :step(step)) }
  overall = estimate(@points, :nothing)
  climb = @climb else return overall
  is_better = climb.is_better_than(
    overall.shifts.count(shift => shift.date > climb.from),
    date => overall.levels[@points.partition_point(point => point.date < date)],
  )

  if is_better { estimate(@points, :climb(climb)) } else { overall }
}

// Stage 7. `as_run` is the estimate from all the `points`, and `outside` is from those that were
// `kept`. Only the first can tell of spells. Shifts come from the second, since a spell beside one
// can hide it. So does creep, unless it's the same either way, when more nights measure it better.
fn merge_estimates(
  as_run: Estimate,
  outside: Estimate,
  recent: RecentStep?,
  points: [Point],
  kept: [Point],
) -> Trend {
  is_same_either_way = kept == points
    or (as_run.creeps_like(outside)
      and as_run.shifts.all(
        shift => kept.any(point => point.date == shift.date and not point.is_stand_in)
      ))

  measured = if is_same_either_way { as_run } else { outside }
  Trend {
    shifts: outside.shifts,
    spells: as_run.spells,
    creeps: measured.creeps,
    recent,
    between_spells: none,
    levels: if is_same_either_way {
      as_run.levels
    } else {
      merge_levels(as_run, outside, points, kept)
    },
    doubt: measured.doubt,
  }
}

// Returns a level for each of `points`. It follows the spells that are told, and passes over the
// others.
fn merge_levels(as_run: Estimate, outside: Estimate, points: [Point], kept: [Point]) -> List<Int> {
  List.filled_by(points.size, i => {
    date = points[i].date
    if as_run.spells.any(spell => spell.first <= date <= spell.last) {
      as_run.levels[i]
    } else {
      outside.levels[kept.partition_point(point => point.date <= date) - 1]
    }
  })
}
