// Searches one run of nights for shifts, spells and creep, and dates what it finds. analysis.stet
// decides which nights those are, and what their tail is.
import time { Date }
import ./climbs { Climb }
import ./course { Course }
import ./creep { Fit, fit_creep }
import ./points { Point, are_by_date }
import ./ramps { Ramp }
import ./recent { RecentStep }
import ./shifts { is_for_good, settled_night, sort_out }
import ./stats { are_all }
import ./steps { Step, find_steps }
import ./trends { Creep, Shift, Spell, are_in_turn, shift_at }

// The latest nights may follow a rule of their own, and are then left out of the search.
pub type Tail = nothing | step(RecentStep) | climb(Climb)

// Returns how many of the nights come before it.
pub fn Tail.start(self, points: [Point]) -> Int {
  match self {
    :nothing => points.size
    :step(recent) => points.size - recent.nights
    :climb(found) => found.nights_before(points)
  }
}

// Returns none unless it has a level of its own.
fn Tail.level_on(self, date: Date) -> Int? {
  match self {
    :nothing => none
    :step(recent) => recent.moved_to
    :climb(found) => found.level_on(date)
  }
}

// Its fields mean what a Trend's do.
pub data Estimate {
  shifts: List<Shift>,
  spells: List<Spell>,
  creeps: List<Creep>,
  levels: List<Int>,
  doubt: Int,
} where not levels.is_empty()

pub fn Estimate.last_level(self) -> Int { @levels[@levels.size - 1] }

// Returns whether this shows the other's creep, as near as noise can tell, and no more shifts.
pub fn Estimate.creeps_like(self, other: Estimate) -> Bool {
  (creep, others) = (@creeps.last() else return false, other.creeps.last() else return false)
  (creep.rise > 0, creep.fate) == (others.rise > 0, others.fate)
    and @shifts.size <= other.shifts.size
    and @creeps.size == other.creeps.size
    and (@levels[0] - other.levels[0]).abs() <= other.doubt
    and (@last_level() - other.last_level()).abs() <= other.doubt
}

// The step is dated as a shift, or else it begins, ends or falls inside a spell that's told.
spec fn Estimate.tells_of(self, step: Step, points: [Point]) -> Bool {
  eve = points.get(step.at - 1) else return false
  first = points.get(step.at) else return false
  (any shift in @shifts {
    (shift.date, shift.before, shift.after) == (first.date, step.before, step.after)
  }) or any spell in @spells { spell.first <= first.date and eve.date <= spell.last }
}

pub spec fn is_a_shift_in(shift: Shift, points: [Point]) -> Bool {
  opaque

  any step: Step {
    is_for_good(step, points.map(point => point.seconds))
      and (shift.date, shift.before, shift.after) == (points[step.at].date, step.before, step.after)
  }
}

fn positions(count: Int) -> List<Int> { List.filled_by(count, i => i) }

// A stand-in says nothing about creep, so it's left out, and gets the level of the night before.
fn fit_to(points: [Point], cuts: [Int]) -> Fit {
  claim result.levels.size == points.size
  claim every ramp in result.ramps { 0 <= ramp.to < points.size }
  claim if are_all(points.map(point => point.seconds), points[0].seconds) {
    result.ramps.is_empty()
  }

  real = positions(points.size).filter(i => not points[i].is_stand_in)
  fit = fit_creep(
    real.map(i => Int(points[i].date.day_number())),
    real.map(i => points[i].seconds),
    positions(real.size).filter(k => k > 0 and cuts.any(cut => real[k - 1] < cut <= real[k])),
  )
  Fit {
    ramps: fit.ramps.map(ramp => Ramp { ..ramp, from: real[ramp.from], to: real[ramp.to] }),
    levels: List.filled_by(points.size, i => fit.levels[real.partition_point(at => at <= i) - 1]),
  }
}

// Each ramp is a part of the creep, and so is a climb that follows them.
fn creeps_of(ramps: [Ramp], tail: Tail, points: [Point]) -> List<Creep> {
  latest = points.size - 1
  var parts = ramps.map(ramp => Creep {
    from: points[ramp.from].date,
    to: points[ramp.to].date,
    rise: ramp.rise,
    fate: if ramp.to == latest { :ongoing } else { :leveled_off },
  })

  if tail is :climb(found) {
    parts.push(Creep {
      from: found.from,
      to: points[latest].date,
      rise: found.rise,
      fate: :ongoing,
    })
  }

  for edit earlier in parts[..max(0, parts.size - 1)] { earlier.fate = :overtaken }
  parts
}

// Steps and creep are sought in the nights before the tail. Its own nights still count toward
// whether an earlier step was for good.
pub fn estimate(points: [Point], tail: Tail) -> Estimate {
  spec times = points.map(point => point.seconds)
  spec searched = times[..tail.start(points)]
  claim result.levels.size == points.size

  // Each step that was for good is told, and nothing else is called a shift.
  claim if are_by_date(points) {
    every step in find_steps(searched) {
      if is_for_good(step, times) { result.tells_of(step, points) }
    }
  }

  claim every shift in result.shifts { is_a_shift_in(shift, points) }

  claim if are_by_date(points) {
    every spell in result.spells { spell.last < points[points.size - 1].date }
  }

  claim are_in_turn(result.creeps)
  claim if result.creeps.last() is some(creep) {
    creep.fate is :ongoing | :leveled_off
      and if are_by_date(points) {
        (creep.fate == :ongoing) == (creep.to == points.last()?.date)
      }
  }

  claim if tail is :step(recent) and recent.nights > 0 {
    result.creeps.last()?.fate != :ongoing
      and if recent.moved_to is some(now) { result.last_level() == now }
  }

  claim if tail is not :climb(_) and are_all(searched, times[0]) { result.creeps.is_empty() }

  values = points.map(point => point.seconds)
  (end, latest) = (tail.start(points), points.size - 1)
  found = find_steps(values[..end])
  cuts = positions(end).filter(i => points[i].starts_afresh or found.any(step => step.at == i))
  fit = fit_to(points[..end], cuts)
  levels =
    fit.levels + points[end..].map(point => tail.level_on(point.date) else fit.levels[end - 1])
  course = Course { values, steps: found, cuts: cuts + [end], levels }
  changes = sort_out(course)

  // This is the night whose level is "Now".
  settled = if tail is :nothing {
    settled_night(course, changes)
  } else if tail.level_on(points[latest].date) is none {
    end - 1
  } else {
    latest
  }

  dated = Estimate {
    shifts: changes.shifts.map(step => shift_at(step, points)),
    spells: changes.spells.map(spell => Spell {
      first: points[spell.start().at].date,
      last: points[spell.end.at - 1].date,
      excess: spell.excess(),
      had_stages: spell.stages.size > 1,
      went_back: spell.went_back,
    }),
    creeps: creeps_of(fit.ramps, tail, points),
    levels: levels[..latest].list() + [levels[settled]],
    doubt: course.doubt(0, settled),
  }

  // Each step that was for good is told by `changes`, and so by the estimate that dates them.
  prove course.steps == find_steps(searched)
  prove every step in course.steps {
    if is_for_good(step, times) { changes.tells_of(step) }
  }

  prove every i, spell in changes.spells {
    0 <= spell.stages[0].at < points.size
      and 0 < spell.end.at <= points.size
      and dated.spells[i].first == points[spell.stages[0].at].date
      and dated.spells[i].last == points[spell.end.at - 1].date
  }

  prove if are_by_date(points) {
    every step in course.steps {
      if changes.tells_of(step) and is_for_good(step, times) { dated.tells_of(step, points) }
    }
  }

  dated
}
