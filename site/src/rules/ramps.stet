// Searches for the ramps that fit a series best, by least squares.
import ./stats { median, solve }
import ./steps { least_change, shortest_level }

pub const shortest_ramp = 6
const ramp_positions = 12

// How many standard errors a rise has to be. It's high because many ramps are tried.
pub const least_certainty = 5.0

// A third ramp is slow to search for, so that's only done if a second shows this much promise.
const least_promise = 3.0

// Some level stretch can always be found that fits the noise a little better, so each has to earn
// its place. One before a ramp has to cut the squared misses by this many nights' worth. One after
// the last ramp takes twice that, since saying that creep has stopped is the more dangerous
// mistake.
const late_start_cost = 6.0
const early_end_cost = 12.0

// `from` and `to` are the positions of the ramp's first and last nights.
pub data Ramp { from: Int, to: Int, rise: Int }

// The nights between two steps. Each stretch has its own level, and they all share the ramps.
pub data Stretch { days: List<Int>, values: List<F64> }

fn mean(values: [F64]) -> F64 { values.sum() / F64(values.size) }

// Returns the sum of the squared distances from the mean.
pub fn spread(values: [F64]) -> F64 {
  level = mean(values)
  values.map(value => (value - level) * (value - level)).sum()
}

// Returns how far along the ramp each night is, from 0 to 1.
pub fn progress(days: [Int], first_day: Int, last_day: Int) -> List<F64> {
  days.map(day => F64(day.clamp(first_day, last_day) - first_day) / F64(last_day - first_day))
}

// A place for a ramp, with the sums that least squares needs. There x is a night's progress and y
// is its time, each less its stretch's average. `averages` has each stretch's average progress.
data Place { from: Int, to: Int, averages: List<F64>, xx: F64 = 0.0, xy: F64 = 0.0 }

fn Place.new(stretches: [Stretch], days: [Int], from: Int, to: Int) -> Place {
  var place = Place { from, to, averages: [] }
  for stretch in stretches {
    along = progress(stretch.days, days[from], days[to])
    (average, level) = (mean(along), mean(stretch.values))
    place.averages.push(average)
    for i, fraction in along {
      place.xx += (fraction - average) * (fraction - average)
      place.xy += (fraction - average) * (stretch.values[i] - level)
    }
  }

  place
}

// Returns the sum of the products of two places' x. The earlier ramp is complete on every night
// that has begun the later one, so their averages are enough to go by.
fn Place.times(self, other: Place, stretches: [Stretch]) -> F64 {
  if @from == other.from { return @xx }
  if @from > other.from { return other.times(self, stretches) }
  var sum = 0.0
  for i, stretch in stretches {
    sum += F64(stretch.days.size) * other.averages[i] * (1.0 - @averages[i])
  }

  sum
}

// `explained` and `left` are the squared misses that the ramps remove and that remain. `error` adds
// the cost of their shape to what's left.
data RampTrial { ramps: List<Ramp>, explained: F64, left: F64, error: F64 }

fn RampTrial.turns(self) -> List<Int> { @ramps.flat_map(ramp => [ramp.from, ramp.to]) }

fn RampTrial.has_slight_ramp(self, level: Int) -> Bool {
  @ramps.any(ramp => ramp.rise.abs() < least_change(level))
}

// Several ramps can make up for a misplaced turn with a slight one, or by stopping just short of
// the end, and neither would be real.
fn RampTrial.may_be_misfit(self, level: Int, nights: Int) -> Bool {
  nights_after = nights - 1 - @ramps[@ramps.size - 1].to
  @has_slight_ramp(level) or 0 < nights_after < nights / 8
}

// This is a least-squares fit, and `yy` is the squared misses with no ramp. There's none if the
// stretches are too short to show these slopes.
fn try_ramps(places: [Frozen<Place>], stretches: [Stretch], nights: Int, yy: F64) -> RampTrial? {
  // Each stretch's level and each ramp's rise uses up a night, and one has to be left to judge by.
  if nights - stretches.size - places.size < 1 { return none }
  rises =
    try solve(places.map(place => places.map(other => place.times(other, stretches)) + [place.xy]))
  explained = List.filled_by(places.size, i => rises[i] * places[i].xy).sum()

  // Times are whole seconds, so even a perfect fit is given an error of one second a night.
  left = max(yy - explained, F64(nights))

  var cost = 0.0, end = 0
  for place in places {
    if place.from > end { cost += late_start_cost }
    end = place.to
  }

  if end < nights - 1 { cost += early_end_cost }
  RampTrial {
    ramps: List.filled_by(places.size, i => Ramp {
      from: places[i].from,
      to: places[i].to,
      rise: whole(rises[i]),
    }),
    explained,
    left,
    error: left * (1.0 + cost / F64(nights)),
  }
}

pub fn whole(seconds: F64) -> Int { seconds.round().to_int() else panic("a fit is finite") }

// A ramp reaches at least from one position to the next. Creep isn't said to have stopped until
// enough nights have passed without it.
fn is_worth_trying(from: Int, to: Int, nights: Int) -> Bool {
  nights_after = nights - 1 - to
  to - from >= max(shortest_ramp - 1, (nights - 1) / ramp_positions)
    and (nights_after == 0 or nights_after >= shortest_level)
}

// Returns a place for each ramp that's worth trying between two of these nights.
fn places_between(turns: [Int], stretches: [Stretch], days: [Int]) -> List<Frozen<Place>> {
  var places = List<Frozen<Place>>()
  for i, from in turns {
    for to in turns[i + 1..] {
      if is_worth_trying(from, to, days.size) {
        places.push(Frozen.of(Place(stretches, days, from, to)))
      }
    }
  }

  places
}

fn total_spread(stretches: [Stretch]) -> F64 {
  stretches.map(stretch => spread(stretch.values)).sum()
}

// Returns the `count` ramps that fit best, of those that begin and end on `turns`.
fn best_ramp_trial(
  count: Int,
  turns: [Int],
  stretches: [Stretch],
  days: [Int],
  level: Int,
) -> RampTrial? {
  places = places_between(turns, stretches, days)
  var choices: List<List<Frozen<Place>>> = [[]]
  for _ in 0..count {
    choices = choices.flat_map(earlier => {
      free_from = earlier.last()?.to else 0
      places.filter(place => place.from >= free_from).map(place => earlier + [place])
    })
  }

  yy = total_spread(stretches)
  var best: RampTrial? = none
  for choice in choices {
    trial = try_ramps(choice, stretches, days.size, yy) else continue
    if count > 1 and trial.may_be_misfit(level, days.size) { continue }
    if best is some(rival) and rival.error <= trial.error { continue }
    best = trial
  }

  best
}

// Returns none unless the ramps are in order, and each is worth trying.
fn trial_at(ramps: [Ramp], stretches: [Stretch], days: [Int]) -> RampTrial? {
  for i, ramp in ramps {
    free_from = if i == 0 { 0 } else { ramps[i - 1].to }
    if ramp.from < free_from or not is_worth_trying(ramp.from, ramp.to, days.size) { return none }
  }

  places = ramps.map(ramp => Frozen.of(Place(stretches, days, ramp.from, ramp.to)))
  try_ramps(places, stretches, days.size, total_spread(stretches))
}

fn Ramp.with_turn_moved(self, turn: Int, by: Int) -> Ramp {
  Ramp {
    ..self,
    from: if @from == turn { turn + by } else { @from },
    to: if @to == turn { turn + by } else { @to },
  }
}

// Moves each turn toward the night that fits best, in ever smaller strides.
fn RampTrial.sharpened(self, stretches: [Stretch], days: [Int]) -> RampTrial {
  var best = self, stride = days.size / ramp_positions / 2
  while stride > 0 {
    for turn in best.turns() {
      if turn == 0 or turn == days.size - 1 { continue }
      for by in [-stride, stride] {
        moved = best.ramps.map(ramp => ramp.with_turn_moved(turn, by))
        if trial_at(moved, stretches, days) is some(trial) and trial.error < best.error {
          best = trial
        }
      }
    }

    stride /= 2
  }

  best
}

// Returns the best single ramp, the best two and so on, up to `most`. Each is left out unless it
// fits far better than one ramp fewer, and all its ramps make the smallest change.
pub fn best_ramps(stretches: [Stretch], days: [Int], level: Int, most: Int) -> List<List<Ramp>> {
  var turns = List.filled_by(ramp_positions + 1, i => (days.size - 1) * i / ramp_positions)
  var found = List<List<Ramp>>(), explained = 0.0
  for count in 1..=most {
    rough = best_ramp_trial(count, turns, stretches, days, level) else break
    sharp = if most > 1 { rough.sharpened(stretches, days) } else { copy rough }

    // A single ramp is close enough as it is, since its pace doesn't hang on another's turn.
    winner = if count == 1 { rough } else { sharp }
    spare_nights = days.size - stretches.size - count
    certainty = (max(winner.explained - explained, 0.0) * F64(spare_nights) / winner.left).sqrt()
    if certainty >= least_certainty and not winner.has_slight_ramp(level) {
      found.push(winner.ramps)
    }

    if count > 1 and certainty < least_promise { break }

    // The next search starts from the exact turns, or it would spend its extra ramp on them.
    explained = sharp.explained
    for i, turn in rough.turns() {
      turns = turns.map(other => if other == turn { sharp.turns()[i] } else { other })
    }

    turns.sort()
  }

  found
}

// Returns ramps in the same places, with the rises that fit these stretches.
pub fn remeasured(ramps: [Ramp], stretches: [Stretch], days: [Int]) -> List<Ramp> {
  (trial_at(ramps, stretches, days) else panic("these places were solved before")).ramps
}

// Returns whether two levels fit these nights as well as a straight line does.
pub fn Stretch.is_like_a_step(self) -> Bool {
  line = Place([self], @days, 0, @days.size - 1)
  left = spread(@values) - line.xy * line.xy / line.xx
  any at in 1..@values.size { spread(@values[..at]) + spread(@values[at..]) <= left }
}

pub fn Stretch.levels(self, ramps: [Ramp], days: [Int]) -> List<Int> {
  if ramps.is_empty() {
    return List.filled(@days.size, median(@values.map(value => whole(value))))
  }

  var levels = List.filled(@days.size, mean(@values))
  for ramp in ramps {
    along = progress(@days, days[ramp.from], days[ramp.to])
    average = mean(along)
    for i, fraction in along { levels[i] += (fraction - average) * F64(ramp.rise) }
  }

  levels.map(level => whole(level))
}
