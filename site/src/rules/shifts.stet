// Tells the steps that lasted from those that were undone.
import ./course { Course }
import ./stats { median }
import ./steps { Step, least_change, shortest_level }

// A stretch at another level, after which the series went back to where it had been.
pub data Spell { start: Step, end: Step }

pub data Changes { shifts: List<Step> = [], spells: List<Spell> = [] }

fn is_undone_by(step: Step, next: Step) -> Bool {
  remainder = (step.jump() + next.jump()).abs()
  (step.jump() > 0) != (next.jump() > 0) and remainder < max(step.threshold, step.jump().abs() / 4)
}

fn is_clear_of_old_level(step: Step, value: Int) -> Bool {
  distance = if step.after > step.before { value - step.before } else { step.before - value }
  distance > max(0, step.threshold / 2)
}

// The search only proposes a step. This decides whether it was for good.
fn has_lasted(step: Step, values: [Int]) -> Bool {
  if not (shortest_level <= step.at <= values.size - shortest_level) { return false }
  since = values[step.at..]
  latest = values[values.size - shortest_level..]
  step.jump().abs() >= least_change(step.before)
    and 5 * since.count(value => is_clear_of_old_level(step, value)) >= 4 * since.size
    and latest.count(value => is_clear_of_old_level(step, value)) >= 3
}

// There are five nights on each side of it. Four in five of all the nights since, and most of the
// latest five, are on the new side of the old level.
spec fn is_for_good(step: Step, values: [Int]) -> Bool {
  5 <= step.at <= values.size - 5
    and (step.after - step.before).abs() >= 60
    and 5 * count_moved(step, values[step.at..]) >= 4 * (values.size - step.at)
    and count_moved(step, values[values.size - 5..]) >= 3
}

spec fn count_moved(step: Step, values: [Int]) -> Int {
  values.count(value => if step.after > step.before {
    value > step.before
  } else {
    value < step.before
  })
}

pub fn sort_out(steps: [Step], values: [Int]) -> Changes {
  claim every shift in result.shifts { is_for_good(shift, values) }

  var changes = Changes {}, i = 0
  while i < steps.size {
    if i + 1 < steps.size and is_undone_by(steps[i], steps[i + 1]) {
      changes.spells.push(Spell { start: steps[i], end: steps[i + 1] })
      i += 2
    } else {
      if has_lasted(steps[i], values) { changes.shifts.push(steps[i]) }
      i += 1
    }
  }

  changes
}

// Returns a night at the level where the series has settled. That's its last, unless the last step
// wasn't for good and has been undone too recently for the search to see.
pub fn settled_night(course: Course, changes: Changes) -> Int {
  last = course.values.size - 1
  step = course.steps.last() else return last
  if changes.shifts.has(step) or changes.spells.any(spell => spell.end == step) { return last }
  latest = median(course.values.last_items(shortest_level))
  fitted = median(course.levels.last_items(shortest_level))
  if (latest - fitted).abs() <= (latest - step.before).abs() { return last }

  // Such a return can be fitted as steep creep, which bends the levels just ahead of the step.
  earlier = List.filled_by(step.at, night => night)
  earlier.min_by(night => (course.levels[night] - step.before).abs()) else last
}
