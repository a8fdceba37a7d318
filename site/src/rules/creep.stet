// Finds slow creep, by fitting a ramp to what's left of a series once its steps are allowed for.
// The ramp can begin and end partway, since a job that has crept since the autumn would otherwise
// be hidden by its own quiet spring.
import ./stats { are_all, median, noise_of, scatter }
import ./steps { least_change, shortest_level, window }

const shortest_ramp = 6
const ramp_positions = 12
const refinements = 3

// How many standard errors a rise has to be. It's high because many ramps are tried.
const least_certainty = 5.0

// `from` and `to` are the positions of the ramp's first and last nights.
pub data Ramp { from: Int, to: Int, rise: Int }

// `levels` has the fitted value for each night.
pub data Fit { ramp: Ramp?, levels: List<Int> }

// The nights between two steps. Each stretch has its own level, and they all share the ramp.
data Stretch { days: List<Int>, values: List<F64> }

// Pulls each freak night in toward its neighbors, so that it can't tilt the fit.
fn tamed(values: [Int]) -> List<F64> {
  claim every level: Int {
    if are_all(values, level) {
      every value in result { identical(value, F64(level)) }
    }
  }

  if values.size < 3 { return values.map(value => F64(value)) }
  noise = noise_of(values)
  width = 2 * (values.size / 8).clamp(1, 4) + 1
  List.filled_by(values.size, i => {
    first = (i - width / 2).clamp(0, values.size - width)
    nearby = median(values[first..first + width])
    limit = max(6 * noise, least_change(nearby))
    F64(values[i].clamp(nearby - limit, nearby + limit))
  })
}

fn mean(values: [F64]) -> F64 { values.sum() / F64(values.size) }

// Returns how far along the ramp each night is, from 0 to 1, less the stretch's average.
fn Stretch.progress(self, first_day: Int, last_day: Int) -> List<F64> {
  along =
    @days.map(day => F64(day.clamp(first_day, last_day) - first_day) / F64(last_day - first_day))
  average = mean(along)
  along.map(fraction => fraction - average)
}

data Trial { ramp: Ramp, error: F64, certainty: F64 }

// This is a least-squares fit. There's none if the stretches are too short to show a slope.
fn try_ramp(stretches: [Stretch], days: [Int], from: Int, to: Int) -> Trial? {
  var xx = 0.0, xy = 0.0, yy = 0.0
  for stretch in stretches {
    level = mean(stretch.values)
    for i, x in stretch.progress(days[from], days[to]) {
      y = stretch.values[i] - level
      xx += x * x
      xy += x * y
      yy += y * y
    }
  }

  spare_nights = days.size - stretches.size - 1
  if xx == 0.0 or spare_nights < 1 { return none }

  // Times are whole seconds, so even a perfect fit is given an error of one second a night.
  count = F64(days.size)
  rise = xy / xx
  error = max(yy - rise * xy, count)
  certainty = rise.abs() * (xx * F64(spare_nights) / error).sqrt()

  // A later start or an earlier end has to earn its place, and saying that creep has stopped is the
  // more dangerous mistake.
  start_cost = if from > 0 { 6.0 } else { 0.0 }
  end_cost = if to < days.size - 1 { 12.0 } else { 0.0 }
  Trial {
    ramp: Ramp { from, to, rise: whole(rise) },
    error: error * (1.0 + (start_cost + end_cost) / count),
    certainty,
  }
}

fn whole(seconds: F64) -> Int { seconds.round().to_int() else panic("a fit is finite") }

// Creep isn't said to have stopped until enough nights have passed without it.
fn is_worth_trying(from: Int, to: Int, nights: Int) -> Bool {
  nights_after = nights - 1 - to
  to - from + 1 >= shortest_ramp and (nights_after == 0 or nights_after >= shortest_level)
}

fn best_ramp(stretches: [Stretch], days: [Int], level: Int) -> Ramp? {
  var trials = List<Trial>()
  for start in 0..ramp_positions {
    for end in start + 1..=ramp_positions {
      from = (days.size - 1) * start / ramp_positions
      to = (days.size - 1) * end / ramp_positions
      if not is_worth_trying(from, to, days.size) { continue }
      trials.push(try_ramp(stretches, days, from, to) else continue)
    }
  }

  trials.sort_with((a, b) => a.error < b.error)
  best = try trials.first()
  if best.certainty < least_certainty or best.ramp.rise.abs() < least_change(level) { return none }
  best.ramp
}

fn Stretch.levels(self, found: Ramp?, days: [Int]) -> List<Int> {
  ramp = found else return List.filled(@days.size, median(@values.map(value => whole(value))))
  level = mean(@values)
  @progress(days[ramp.from], days[ramp.to]).map(x => whole(level + x * F64(ramp.rise)))
}

// A ramp can overshoot, and make the smallest change out of nights that are never that far from
// either end.
fn is_flat(values: [F64]) -> Bool {
  claim every level: Int {
    if every value in values { identical(value, F64(level)) } { result }
  }

  (first, last) = (values[0], values[values.size - 1])
  least = F64(least_change(whole(first)))
  values.all(value => max((value - first).abs(), (value - last).abs()) < least)
}

fn fit_once(days: [Int], values: [F64], cuts: [Int], level: Int) -> Fit {
  claim if is_flat(values) { result.ramp is none }

  stretches = List.filled_by(cuts.size - 1, i => Stretch {
    days: days[cuts[i]..cuts[i + 1]].list(),
    values: values[cuts[i]..cuts[i + 1]].list(),
  })

  ramp = if is_flat(values) { none } else { best_ramp(stretches, days, level) }
  Fit { ramp, levels: stretches.flat_map(stretch => stretch.levels(ramp, days)) }
}

// In a short, steep series, a freak night can pass for normal until there's a line to hold it to.
fn pulled_toward(levels: [Int], values: [Int]) -> List<F64> {
  misses = List.filled_by(values.size, i => values[i] - levels[i])
  limit = max(3 * scatter(misses), 60)
  List.filled_by(values.size, i => F64(levels[i] + misses[i].clamp(-limit, limit)))
}

fn refined_fit(days: [Int], values: [Int], starts: [Int]) -> Fit {
  claim if are_all(values, values[0]) { result.ramp is none }

  cuts = [0] + starts.list() + [values.size]
  level = median(values)
  first_guess = List.filled_by(cuts.size - 1, i => tamed(values[cuts[i]..cuts[i + 1]])).flatten()
  prove if are_all(values, values[0]) {
    every value in first_guess { identical(value, F64(values[0])) }
  }

  var fit = fit_once(days, first_guess, cuts, level)
  for _ in 0..refinements {
    if fit.ramp is not none {
      fit = fit_once(days, pulled_toward(fit.levels, values), cuts, level)
    }
  }

  fit
}

fn Fit.is_ongoing(self) -> Bool { @ramp is some(found) and found.to == @levels.size - 1 }

// Returns the time of an end night, or the median of the three nearest if it's a freak. `beside`
// has the nights next to it, nearest first.
fn unless_freak(seconds: Int, beside: [Int]) -> Int {
  claim if are_all(beside, seconds) { result == seconds }

  nearby = median(beside.first_items(3))
  noise = max(noise_of(beside), noise_of(beside.first_items(window)))
  if (seconds - nearby).abs() > max(6 * noise, least_change(nearby)) { nearby } else { seconds }
}

fn without_freak_ends(values: [Int]) -> List<Int> {
  claim result.size == values.size and if are_all(values, values[0]) { result == values }

  var mended = values.list()
  if values.size < shortest_ramp { return mended }
  last = values.size - 1
  mended[0] = unless_freak(values[0], values[1..])
  mended[last] = unless_freak(values[last], values[..last].reversed())
  mended
}

// `days` are day numbers in rising order, and the level is measured afresh from each of `starts`.
pub fn fit_creep(days: [Int], values: [Int], starts: [Int]) -> Fit {
  claim if are_all(values, values[0]) { result.ramp is none }

  fit = refined_fit(days, values, starts)
  mended = without_freak_ends(values)
  if fit.is_ongoing() or mended == values { return fit }

  // A freak at either end pulls so hard on a line that it can hide creep, even once it's tamed.
  second_look = refined_fit(days, mended, starts)
  if second_look.is_ongoing() { second_look } else { fit }
}
