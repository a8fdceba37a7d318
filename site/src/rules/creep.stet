// Finds slow creep, by fitting ramps to what's left of a series once its steps are allowed for.
// A ramp can begin and end partway, since a job that has crept since the autumn would otherwise
// be hidden by its own quiet spring. Creep that turns, or takes up again, gets a ramp for each
// part.
//
// A step that wasn't found can pass for creep, and would be carried forward. There are three tests
// for that, since each sort of fit can afford a different amount of doubt.
//
// - A single ramp is all that shows the creep in twelve noisy month ends, where two levels often
//   fit as well. So it only gives way if the nights are exactly a step, by `is_a_plain_step`.
// - Several ramps have a simpler fit to fall back on. They give way if two levels fit the last
//   ramp's nights as well as it does, by `ends_in_a_step`.
// - A climb overrules shifts and recent steps, so it has to fit plainly better than two levels, by
//   `beats_a_step` in climbs.stet.
import ./freaks { pulled_to_fit, pulled_to_neighbors, without_freak_ends }
import ./ramps { Ramp, Stretch, best_ramps, progress, remeasured, spread, whole }
import ./stats { are_all, median }
import ./steps { least_change }

const most_ramps = 3
const refinements = 3

// The ramps are in order, and don't overlap. `levels` has the fitted value for each night.
pub data Fit { ramps: List<Ramp>, levels: List<Int> }

fn Fit.new(ramps: [Ramp], stretches: [Stretch], days: [Int]) -> Fit {
  Fit { ramps: ramps.list(), levels: stretches.flat_map(stretch => stretch.levels(ramps, days)) }
}

fn Fit.reaches_the_end(self) -> Bool { @ramps.last() is some(ramp) and ramp.to == @levels.size - 1 }

// Returns whether the creep that's still going on is upward, or none if there isn't any.
fn Fit.is_rising(self) -> Bool? {
  if @reaches_the_end() { @ramps.last().map(ramp => ramp.rise > 0) } else { none }
}

fn Fit.misses_from(self, night: Int, values: [F64]) -> List<F64> {
  List.filled_by(values.size - night, i => values[night + i] - F64(@levels[night + i]))
}

// Returns whether the last ramp may only be a step that noise hid.
fn Fit.ends_in_a_step(self, days: [Int], values: [F64]) -> Bool {
  ramp = @ramps.last() else return false
  if not @reaches_the_end() { return false }

  // Going by the misses leaves out any step that was found.
  misses = @misses_from(ramp.from, values)
  along = progress(days[ramp.from..], days[ramp.from], days[ramp.to])
  climb = List.filled_by(along.size, i => misses[i] + along[i] * F64(ramp.rise))
  Stretch { days: days[ramp.from..].list(), values: climb }.is_like_a_step()
}

// More ramps are only worth telling of if they begin or end differently.
fn Fit.corrects(self, simpler: Fit, values: [F64], level: Int) -> Bool {
  // They can spend themselves on hidden steps, so only plainly level nights show that creep
  // stopped.
  if simpler.reaches_the_end() and not @reaches_the_end() {
    stop = @ramps.last()?.to else return false
    return 2.0 * spread(@misses_from(stop, values)) < spread(simpler.misses_from(stop, values))
  }

  @is_rising() != simpler.is_rising()
    or [0, @levels.size - 1].any(
      end => (@levels[end] - simpler.levels[end]).abs() >= least_change(level) / 2
    )
}

// A ramp can overshoot, and make the smallest change out of nights that are never that far from
// either end.
fn is_flat(values: [F64]) -> Bool {
  claim every level: Int {
    if every value in values { identical(value, F64(level)) } { result }
  }

  (first, last) = (values[0], values[values.size - 1])
  least = F64(least_change(whole(first)))
  values.all(value => max((value - first).abs(), (value - last).abs()) < least)
}

fn stretches_of(days: [Int], values: [F64], cuts: [Int]) -> List<Stretch> {
  List.filled_by(cuts.size - 1, i => Stretch {
    days: days[cuts[i]..cuts[i + 1]].list(),
    values: values[cuts[i]..cuts[i + 1]].list(),
  })
}

// A single ramp is sought afresh each time. Several are slow to search for, and keep their places.
fn Fit.refined(self, days: [Int], values: [Int], cuts: [Int], level: Int) -> Fit {
  var fit = self
  for _ in 0..refinements {
    if fit.ramps.is_empty() { break }
    pulled = pulled_to_fit(fit.levels, values)
    stretches = stretches_of(days, pulled, cuts)
    ramps = if fit.ramps.size > 1 {
      remeasured(fit.ramps, stretches, days)
    } else if is_flat(pulled) {
      []
    } else {
      best_ramps(stretches, days, level, 1).flatten()
    }

    fit = Fit(ramps, stretches, days)
  }

  fit
}

fn best_fit(days: [Int], values: [Int], starts: [Int]) -> Fit {
  claim if are_all(values, values[0]) { result.ramps.is_empty() }

  cuts = [0] + starts.list() + [values.size]
  level = median(values)
  first_guess =
    List.filled_by(cuts.size - 1, i => pulled_to_neighbors(values[cuts[i]..cuts[i + 1]])).flatten()
  prove if are_all(values, values[0]) {
    every value in first_guess { identical(value, F64(values[0])) }
  }

  stretches = stretches_of(days, first_guess, cuts)
  var fit = Fit([], stretches, days)
  if is_flat(first_guess) { return fit }
  for ramps in best_ramps(stretches, days, level, most_ramps) {
    rough = Fit(ramps, stretches, days)
    if ramps.size > 1 and rough.ends_in_a_step(days, first_guess) { continue }
    closer = rough.refined(days, values, cuts, level)
    if ramps.size == 1 or closer.corrects(fit, first_guess, level) { fit = closer }
  }

  fit
}

fn is_a_plain_step(values: [Int]) -> Bool {
  at = values.find_where(value => value != values[0]) else return false
  values[at..].all(value => value == values[at])
}

// `days` are day numbers in rising order, and the level is measured afresh from each of `starts`.
pub fn fit_creep(days: [Int], values: [Int], starts: [Int]) -> Fit {
  claim if are_all(values, values[0]) { result.ramps.is_empty() }

  fit = best_fit(days, values, starts)

  // A step that's too early to be found can pass for a line, if a weekend falls beside it.
  if fit.reaches_the_end() and is_a_plain_step(values) {
    return Fit { ramps: [], levels: values.list() }
  }

  mended = without_freak_ends(values)
  if fit.reaches_the_end() or mended == values { return fit }

  // A freak at either end may have hidden the creep.
  second_look = best_fit(days, mended, starts)
  if second_look.reaches_the_end() { second_look } else { fit }
}
