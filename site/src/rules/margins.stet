// Where the margin before opening time is heading, for one kind of night.
import time { Date }
import ./nights { Night }
import ./trends { Creep, Series, Trend }

// A line isn't followed further than this, since a year of nights says little about later ones.
const horizon_days = 730

// Month ends are at most five weeks apart, and three nights are enough to move a trend.
pub const longest_silence_days = 45
const fewest_unfinished = 3

pub type Outlook = too_few | holding | shrinking | runs_out(Date) | gone

pub fn Outlook.is_urgent(self) -> Bool { self is :gone | :runs_out(_) }

// Returns the number of days until `margin` is used up, if `loss` of it goes every `days`.
fn days_left(margin: Int, loss: Int, days: Int) -> Int {
  require margin > 0 and loss > 0 and days > 0

  // It's rounded down, so it never promises a day that the margin won't last for.
  claim result * loss <= margin * days < (result + 1) * loss

  margin * days / loss
}

// Returns whether a margin is below zero this many days after the creep's last night, if it goes
// on falling at the same pace.
spec fn is_overdrawn(margin: Int, creep: Creep, days_on: Int) -> Bool {
  margin * (creep.to.day_number() - creep.from.day_number()) + creep.rise * days_on < 0
}

spec fn is_falling(trend: Trend) -> Bool {
  trend.creeps.last() is some(creep) and creep.fate == :ongoing and creep.rise < 0
}

// Only creep that's still going on is carried forward. A shift happened once, and is already in
// the latest level.
pub fn outlook_of(margins: Series) -> Outlook {
  claim (result == :too_few) == (margins.trend is none)
  claim if margins.trend is some(known) {
    (result == :gone) == (known.last_level() <= 0)
      and (result == :holding) == (known.last_level() > 0 and not is_falling(known))
  }

  // The date is the last that the margin lasts to, and is two years ahead at most.
  claim if result is :runs_out(last_day)
      and margins.trend is some(known)
      and known.creeps.last() is some(fall) {
    days_on = last_day.day_number() - fall.to.day_number()
    0 <= days_on <= 730
      and not is_overdrawn(known.last_level(), fall, days_on)
      and is_overdrawn(known.last_level(), fall, days_on + 1)
  }

  // Nobody is told that a margin lasts over two years if it won't. No run is read from after 2999.
  claim if result == :shrinking
      and margins.trend is some(known)
      and known.creeps.last() is some(fall) {
    fall.to.year > 9990 or not is_overdrawn(known.last_level(), fall, 731)
  }

  trend = margins.trend else return :too_few
  if trend.last_level() <= 0 { return :gone }
  creep = trend.ongoing_creep() else return :holding
  if creep.rise >= 0 { return :holding }
  days = days_left(trend.last_level(), -creep.rise, time.days_between(creep.from, creep.to))
  if days <= horizon_days and creep.to.plus_days(days) is some(date) { return :runs_out(date) }
  :shrinking
}

spec fn room(margins: Series) -> Int { margins.trend?.last_level() else 0 }

spec fn is_more_pressing(one: Series, other: Series) -> Bool {
  match (outlook_of(one), outlook_of(other)) {
    (:too_few, _) => false
    (_, :too_few) => true
    (:runs_out(date), :runs_out(other_date)) => date < other_date
    (:runs_out(_), rival) => rival != :gone
    (own, :runs_out(_)) => own == :gone
    else => room(one) < room(other)
  }
}

// Returns the kind of night that will be in trouble first, or else the one with the least room.
pub fn most_pressing(margins: [Series]) -> read Series? {
  claim (result is none) == margins.is_empty()
  claim if result is some(chosen) {
    margins.has(chosen) and every other in margins { not is_more_pressing(other, chosen) }
  }

  margins.min_by(series => {
    level = series.trend?.last_level() else 0
    match outlook_of(series) {
      :gone => (0, level)
      :runs_out(date) => (1, Int(date.day_number()))
      :shrinking | :holding => (2, level)
      :too_few => (3, 0)
    }
  })
}

// A trend only knows the nights that finished. If it's out of date, because its kind has stopped
// running or keeps failing, this returns the last of them. `nights` is the whole year, by date.
pub fn out_of_date_since(margins: Series, nights: [Night]) -> Date? {
  if margins.trend is none { return none }
  last_finished = (try margins.measures.last()).date
  later = nights.filter(night => night.date > last_finished)
  is_silent = time.days_between(last_finished, (try later.last()).date) > longest_silence_days
  is_failing = later.count(night => night.kind == margins.kind) >= fewest_unfinished
  if is_silent or is_failing { last_finished } else { none }
}
