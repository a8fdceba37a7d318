// Finds the places where a series of durations jumps from one level to another.
import ./stats { jump_factor, median, noise_of }

// A level has to hold for this many nights to be a level at all.
pub const shortest_level = 5

// A jump is measured over this many nights on each side, which is too few for creep to add up in.
pub const window = 12

// `at` is the position of the first night at the new level. `threshold` is the smallest jump that
// would have stood out from the nights around it.
pub data Step { at: Int, before: Int, after: Int, threshold: Int }

pub fn Step.jump(self) -> Int { @after - @before }

// A change is worth reporting from a tenth of the level, but always from ten minutes, and never
// under one.
pub fn least_change(level: Int) -> Int {
  claim is_a_change(level, result) and not is_a_change(level, result - 1)

  (level.abs() / 10).clamp(60, 600)
}

// This is what claims mean by a change, in seconds.
pub spec fn is_a_change(level: Int, gap: Int) -> Bool {
  gap >= 60 and (gap >= 600 or gap >= level.abs() / 10)
}

// A night that's this far from a level is plainly away from it, whatever the noise did.
pub fn clear_gap(level: Int, noise: Int) -> Int { max(least_change(level), jump_factor * noise) }

fn distances(values: [Int], level: Int) -> List<Int> { values.map(value => (value - level).abs()) }

// Returns the total distance of the values from a straight line through them.
fn misfit_of_line(values: [Int]) -> Int {
  half = values.size / 2
  rise = median(List.filled_by(values.size - half, i => values[i + half] - values[i]))
  leveled = List.filled_by(values.size, i => values[i] - rise * i / half)
  distances(leveled, median(leveled)).sum()
}

// Returns the position at which a change between these two levels fits the values best.
fn best_cut(values: [Int], before: Int, after: Int) -> Int {
  var best = 0, saving = 0, best_saving = 0
  for i, value in values {
    saving += (value - after).abs() - (value - before).abs()
    if saving > best_saving { (best, best_saving) = (i + 1, saving) }
  }

  best
}

type Search = first_look | other_edge

// This is how many times the noise a jump has to be. A few nights are less sure than a full window,
// and less is asked of a jump that's already expected.
table noise_factor(search: Search, has_full_window: Bool) -> Int {
  :first_look | true  => 5
  :first_look | false => 7
  :other_edge | _     => 3
}

// `gain` is how much closer two levels come to the nights than one level does.
data Candidate { step: Step, gain: Int }

// Returns how many of a window's nights to measure a jump over, given the nearest first, and their
// median. A window that's split evenly between two levels has its median at neither, so it gives up
// a night.
fn reach(nights: [Int]) -> (Int, Int) {
  level = median(nights)
  if nights.size < window { return (nights.size, level) }
  nearer = median(nights[..window - 1])
  if (level - nearer).abs() < least_change(nearer) { (window, level) } else { (window - 1, nearer) }
}

fn candidate_at(values: [Int], at: Int, noise: Int, search: Search) -> Candidate? {
  (back, before) = reach(values[..at].last_items(window).reversed())
  (ahead, after) = reach(values[at..].first_items(window))
  (earlier, later) = (values[at - back..at], values[at..at + ahead])
  around = values[at - back..at + ahead]
  jump = (after - before).abs()
  if jump < least_change(before) or best_cut(around, before, after) != earlier.size { return none }

  misfits = distances(earlier, before) + distances(later, after)
  factor = noise_factor(search, around.size == 2 * window)
  threshold = max(least_change(before), factor * max(noise, median(misfits)))
  if jump < threshold { return none }

  // Steep creep also leaves two different medians, but a line fits it better than a step does.
  if misfits.sum() + jump / 2 > misfit_of_line(around) { return none }
  gain = distances(around, median(around)).sum() - misfits.sum()
  Candidate { step: Step { at, before, after, threshold }, gain }
}

fn clearest_step(values: [Int], search: Search) -> Step? {
  if values.size < 2 * shortest_level { return none }
  noise = noise_of(values)
  var candidates = List<Candidate>()
  for at in shortest_level..=values.size - shortest_level {
    if candidate_at(values, at, noise, search) is some(found) { candidates.push(found) }
  }

  candidates.max_by(found => found.gain)?.step
}

// Cuts the series at its clearest step, and then searches the two sides in the same way.
pub fn find_steps(values: [Int]) -> List<Step> {
  claim result.is_sorted_by(step => step.at)

  var steps = List<Step>()
  var unsearched: List<(Int, Int)> = [(0, values.size)]
  while unsearched.pop() is some((from, to)) {
    step = clearest_step(values[from..to], :first_look) else continue
    at = from + step.at
    unsearched.extend([(from, at), (at, to)])
    steps.push(Step { ..step, at })
  }

  steps.sort_by(step => step.at)
  steps.append(other_edges(steps, values))
  remeasure(steps.sorted_by(step => step.at), values)
}

fn mirrors(step: Step, other: Step) -> Bool {
  (step.jump() > 0) != (other.jump() > 0) and 2 * step.jump().abs() >= other.jump().abs()
}

// If noise hid one edge of a spell, the other would pass for a shift. So the nights on each side
// of a step get a second look, for a jump in the opposite direction.
fn other_edges(steps: [Step], values: [Int]) -> List<Step> {
  if steps.is_empty() { return [] }
  cuts = cuts_at(steps, values)
  var edges = List<Step>()
  for i in 0..=steps.size {
    edge = clearest_step(values[cuts[i]..cuts[i + 1]], :other_edge) else continue
    neighbors = steps[max(0, i - 1)..min(i + 1, steps.size)]
    neighbor = neighbors.first_where(step => mirrors(edge, step)) else continue
    edges.push(Step { ..edge, at: cuts[i] + edge.at, threshold: neighbor.threshold })
  }

  edges
}

fn cuts_at(steps: [Step], values: [Int]) -> List<Int> {
  [0] + steps.map(step => step.at) + [values.size]
}

// A step that was found early may have been measured across one that was found later.
fn remeasure(steps: [Step], values: [Int]) -> List<Step> {
  cuts = cuts_at(steps, values)
  List.filled_by(steps.size, i => Step {
    ..steps[i],
    before: median(values[cuts[i]..cuts[i + 1]].last_items(window)),
    after: median(values[cuts[i + 1]..cuts[i + 2]].first_items(window)),
  })
}
