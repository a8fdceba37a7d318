// Finds a steady climb, or fall, that leaves a level and lasts to the latest night. The other
// searches weigh all the nights alike, so a long level drowns such a climb, or cuts it into steps.
//
// This shares no fitting with ramps.stet. That tries a few places for several ramps, among levels
// that steps have parted. This tries every night for one knee, which may fall between two nights.
import time { Date }
import ./freaks { without_freaks }
import ./points { Point }
import ./ramps { least_certainty, shortest_ramp, whole }
import ./stats { low_noise_of, noise_of }
import ./steps { least_change, shortest_level }

// One fit is plainly better than another if its squared misses are less by this many nights' worth,
// which is about three standard errors.
const plain_lead = 10.0

// The nights held `level` until the day `knee`, and have gained `pace` seconds each day since.
data Line { level: F64, knee: F64, pace: F64 }

fn Line.at(self, date: Date) -> F64 { @level + @pace * max(0.0, day_of(date) - @knee) }

fn day_of(date: Date) -> F64 { F64(date.day_number()) }

// The sums that least squares needs. There x is a night's day, counted from the latest so as to
// keep the sums small, and y is its time.
data Sums { n: F64 = 0.0, x: F64 = 0.0, y: F64 = 0.0, xx: F64 = 0.0, xy: F64 = 0.0, yy: F64 = 0.0 }

// Returns the sums from each night to the latest, and then those of no nights.
fn sums_from(nights: [Point]) -> List<Sums> {
  today = day_of(nights[nights.size - 1].date)
  var all = List.filled(nights.size + 1, Sums {})
  for i, night in reverse nights {
    (x, y, later) = (day_of(night.date) - today, F64(night.seconds), all[i + 1])
    all[i] = Sums {
      n: later.n + 1.0,
      x: later.x + x,
      y: later.y + y,
      xx: later.xx + x * x,
      xy: later.xy + x * y,
      yy: later.yy + y * y,
    }
  }

  all
}

// Returns the sum of the squared distances from the mean, of these nights less the `later` ones.
fn Sums.spread_before(self, later: Sums) -> F64 {
  @yy - later.yy - (@y - later.y) * (@y - later.y) / (@n - later.n)
}

// A line through the nights from position `first` on. `explained` and `left` are the squared misses
// that it removes and that remain, and `variance` is one night's worth of what's left.
data ClimbTrial { first: Int, line: Line, explained: F64, left: F64, variance: F64 }

// The nights are level from `first` to `eve`, and the climb begins before the next one.
fn try_climb(first: Int, eve: Int, nights: [Point], sums: [Sums]) -> ClimbTrial {
  (all, up, today) = (sums[first], sums[eve + 1], day_of(nights[nights.size - 1].date))
  (earliest, latest) = (day_of(nights[eve].date) - today, day_of(nights[eve + 1].date) - today)

  // The knee is where a line through just the climbing nights meets the level.
  level = (all.y - up.y) / (all.n - up.n)
  slope = (up.xy - up.x * up.y / up.n) / (up.xx - up.x * up.x / up.n)
  crossing = if slope == 0.0 { earliest } else { (up.x - (up.y - level * up.n) / slope) / up.n }
  knee = crossing.clamp(earliest, latest)

  // With x counted from the knee, and zero before it, the whole is one straight line.
  x = up.x - knee * up.n
  xx = up.xx - 2.0 * knee * up.x + knee * knee * up.n - x * x / all.n
  xy = up.xy - knee * up.y - x * all.y / all.n
  pace = xy / xx
  left = all.spread_before(Sums {}) - pace * xy
  ClimbTrial {
    first,
    line: Line { level: (all.y - pace * x) / all.n, knee: today + knee, pace },
    explained: pace * xy,
    left,

    // Times are whole seconds, so even a perfect fit is given the error of that rounding.
    variance: max(left / (all.n - 3.0), 1.0 / 12.0),
  }
}

// Only five nights of the level are looked at, so it makes no difference how long that held, or
// what came before it.
fn best_climb_trial(nights: [Point], sums: [Sums]) -> ClimbTrial? {
  eves = List.filled_by(nights.size - 2, eve => eve)
  clearest = try eves.max_by(eve => {
    trial = try_climb(max(0, eve + 1 - shortest_level), eve, nights, sums)
    trial.explained / trial.variance
  })

  // That leans toward an early knee, which takes in more nights.
  first = max(0, clearest + 1 - shortest_level)
  eves[clearest..].map(eve => try_climb(first, eve, nights, sums)).min_by(trial => trial.left)
}

// Returns whether the line fits plainly better than any two levels. This goes by the running sums,
// since a climb can be years long, while ramps.stet's `is_like_a_step` adds up each split afresh.
fn ClimbTrial.beats_a_step(self, sums: [Sums]) -> Bool {
  every at in @first + 1..sums.size - 1 {
    sums[@first].spread_before(sums[at]) + sums[at].spread_before(Sums {})
      > @left + plain_lead * @variance
  }
}

// Returns whether the nights keep as close to the line as their noise allows. The first five and
// the last five have to by themselves, or a long climb would excuse a slope or a pause there.
fn Line.is_kept_to(self, nights: [Point]) -> Bool {
  misses = nights.map(night => night.seconds - whole(@at(night.date)))
  times = nights.map(night => night.seconds)

  // Steps have gaps in their misses and few in their times, unless they're only rounded minutes.
  noise = min(noise_of(misses), max(noise_of(times), low_noise_of(times)))
  limit = max(3 * noise, 1)
  [misses.first_items(shortest_level), misses[..], misses.last_items(shortest_level)].all(
    part => part.sum(miss => miss * miss) <= part.size * limit * limit
  )
}

// It left its level on `from`, and has gained `rise` since. `nights` are those that it was fitted
// to, and `variance` is how far a typical one misses, squared.
pub type Climb {
  pub readonly from: Date,
  pub readonly rise: Int,
  line: Line,
  nights: List<Point>,
  variance: F64,
}

// Returns how many of these nights came before it, including its last at the level.
pub fn Climb.nights_before(self, points: [Point]) -> Int {
  points.count(point => point.date <= @from)
}

pub fn Climb.level_on(self, date: Date) -> Int { whole(@line.at(date)) }

// Returns whether this is a better account of its nights than another, which gives them the levels
// `level_on`, with the help of some `shifts`. Each of those has to earn its place.
pub fn Climb.is_better_than(self, shifts: Int, level_on: fn(Date) -> Int) -> Bool {
  lead = @nights.sum(night => {
    (night.seconds - level_on(night.date)).pow(2) - (night.seconds - @level_on(night.date)).pow(2)
  })

  // It's rounded down, so that a perfect fit wins a tie.
  F64(lead) >= (plain_lead * @variance).floor() * F64(1 - 2 * shifts)
}

// Returns whether these nights are closer to this than to `level`, and so had begun to climb.
pub fn Climb.had_left(self, level: Int, nights: [Point]) -> Bool {
  claim if every night in nights { night.seconds == level } { not result }

  nights.sum(night => (night.seconds - @level_on(night.date)).abs())
    < nights.sum(night => (night.seconds - level).abs())
}

// `points` are a kind's nights, without the spells that are over.
pub fn find_climb(points: [Point]) -> Climb? {
  if points.size < shortest_ramp { return none }
  nights = without_freaks(points)
  if nights.size < shortest_ramp { return none }
  sums = sums_from(nights)
  trial = try best_climb_trial(nights, sums)
  (line, last) = (trial.line, nights[nights.size - 1].date)
  from = Date.from_day_number(whole(line.knee))

  // Its six nights include the last at the level, as a ramp's do.
  is_a_climb = nights.count(night => night.date > from) >= shortest_ramp - 1
    and whole(line.at(last) - line.level).abs() >= least_change(whole(line.level))
    and trial.explained >= least_certainty * least_certainty * trial.variance
    and trial.beats_a_step(sums)
    and line.is_kept_to(nights[trial.first..])
  if not is_a_climb { return none }

  Climb {
    from,
    rise: whole(line.pace * (day_of(last) - day_of(from))),
    line,
    nights: nights[trial.first..].list(),
    variance: trial.variance,
  }
}
