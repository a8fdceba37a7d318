// Tells the steps that were for good from those that were undone.
import ./course { Course }
import ./stats { median }
import ./steps { Step, is_a_change, least_change, shortest_level }

// The steps that make up a spell. Each of `stages` begins another level, and after `end` the series
// can't be told from its level before. If noise leaves room for doubt, `went_back` is false.
pub data SpellSteps { stages: List<Step>, end: Step, went_back: Bool } where not stages.is_empty()

pub fn SpellSteps.start(self) -> Step { @stages[0] }

// Returns the furthest that it got from the level before.
pub fn SpellSteps.excess(self) -> Int {
  @stages.map(step => step.after - @start().before).max_by(gap => gap.abs()) else 0
}

pub data Changes { shifts: List<Step> = [], spells: List<SpellSteps> = [] }

// Returns the spell that the first of `steps` begins, or none if the series never came back.
fn spell_from(steps: [Step], course: Course) -> SpellSteps? {
  claim if result is some(spell) {
    spell.stages.size < steps.size
      and spell.stages == steps[..spell.stages.size]
      and spell.end == steps[spell.stages.size]
  }

  eve = steps[0].at - 1
  least = least_change(course.levels[eve])
  for i in 1..steps.size {
    remainder = (course.levels[steps[i].at] - course.levels[eve]).abs()
    if remainder < max(least, course.doubt(eve, steps[i].at)) {
      return SpellSteps { stages: steps[..i].list(), end: steps[i], went_back: remainder < least }
    }
  }

  none
}

fn is_clear_of_old_level(step: Step, value: Int) -> Bool {
  distance = if step.after > step.before { value - step.before } else { step.before - value }
  distance > max(0, step.threshold / 2)
}

// The search only proposes a step. This decides whether it was for good.
fn holds_for_good(step: Step, values: [Int]) -> Bool {
  claim result == is_for_good(step, values)

  if not (shortest_level <= step.at <= values.size - shortest_level) { return false }
  since = values[step.at..]
  latest = values[values.size - shortest_level..]
  step.jump().abs() >= least_change(step.before)
    and 5 * since.count(value => is_clear_of_old_level(step, value)) >= 4 * since.size
    and latest.count(value => is_clear_of_old_level(step, value)) >= 3
}

// It's at least the smallest change, with five nights on each side. Four in five of all the nights
// since, and most of the latest five, are on the new side of the old level and clear of it.
pub spec fn is_for_good(step: Step, values: [Int]) -> Bool {
  5 <= step.at <= values.size - 5
    and is_a_change(step.before, (step.after - step.before).abs())
    and 5 * count_moved(step, values[step.at..]) >= 4 * (values.size - step.at)
    and count_moved(step, values[values.size - 5..]) >= 3
}

spec fn count_moved(step: Step, values: [Int]) -> Int {
  values.count(value => if step.after > step.before {
    value > step.before and 2 * (value - step.before) > step.threshold
  } else {
    value < step.before and 2 * (step.before - value) > step.threshold
  })
}

spec fn is_back(spell: SpellSteps, levels: [Int]) -> Bool {
  before = levels.get(spell.stages[0].at - 1) else return false
  after = levels.get(spell.end.at) else return false
  not is_a_change(before, (after - before).abs())
}

// The later step leads to a level that can't be told from the one before the earlier step.
spec fn undoes(later: Step, earlier: Step, course: Course) -> Bool {
  before = course.levels.get(earlier.at - 1) else return false
  after = course.levels.get(later.at) else return false
  gap = (after - before).abs()
  not is_a_change(before, gap) or gap < course.doubt(earlier.at - 1, later.at)
}

pub spec fn Changes.tells_of(self, step: Step) -> Bool {
  @shifts.has(step) or any spell in @spells { spell.stages[0].at <= step.at <= spell.end.at }
}

pub fn sort_out(course: Course) -> Changes {
  require course.steps.is_sorted_by(step => step.at)
  claim every shift in result.shifts { is_for_good(shift, course.values) }
  claim every spell in result.spells { spell.went_back == is_back(spell, course.levels) }

  // A step that's for good is a shift, unless it's part of a spell. Only a return makes a spell.
  claim every step in course.steps {
    if is_for_good(step, course.values) { result.tells_of(step) }
  }

  claim every spell in result.spells { undoes(spell.end, spell.stages[0], course) }

  var changes = Changes {}, i = 0
  while i < course.steps.size {
    invariant every step in course.steps[..i] {
      if is_for_good(step, course.values) { changes.tells_of(step) }
    }

    if spell_from(course.steps[i..], course) is some(spell) {
      i += spell.stages.size + 1
      changes.spells.push(spell)
    } else {
      if holds_for_good(course.steps[i], course.values) { changes.shifts.push(course.steps[i]) }
      i += 1
    }
  }

  changes
}

// Returns a night at the level where the series has settled. That's its last, unless the last step
// wasn't for good and has been undone too recently for the search to see.
pub fn settled_night(course: Course, changes: Changes) -> Int {
  last = course.values.size - 1
  step = course.steps.last() else return last
  if changes.shifts.has(step) or changes.spells.any(spell => spell.end == step) { return last }
  latest = median(course.values.last_items(shortest_level))
  fitted = median(course.levels.last_items(shortest_level))
  if (latest - fitted).abs() <= (latest - step.before).abs() { return last }

  // Such a return can be fitted as steep creep, which bends the levels just ahead of the step.
  earlier = List.filled_by(step.at, night => night)
  earlier.min_by(night => (course.levels[night] - step.before).abs()) else last
}
