// Where the margin before opening time is heading, for one kind of night.
import time { Date }
import ./trends { Series }

// A line isn't followed further than this, since a year of nights says little about later ones.
const horizon_days = 730

pub type Outlook = too_few | holding | shrinking | runs_out(Date) | gone

// Returns the number of days until `margin` is used up, if `loss` of it goes every `days`.
fn days_left(margin: Int, loss: Int, days: Int) -> Int {
  require margin > 0 and loss > 0 and days > 0

  // It's rounded down, so it never promises a day that the margin won't last for.
  claim result * loss <= margin * days < (result + 1) * loss

  margin * days / loss
}

// Only creep that's still going on is carried forward. A shift happened once, and is already in
// the latest level.
pub fn outlook_of(margins: Series) -> Outlook {
  claim (result == :too_few) == (margins.trend is none)

  trend = margins.trend else return :too_few
  if trend.last_level() <= 0 { return :gone }
  creep = trend.creep else return :holding
  if not creep.is_ongoing or creep.rise >= 0 { return :holding }
  days = days_left(trend.last_level(), -creep.rise, time.days_between(creep.from, creep.to))
  if days <= horizon_days and creep.to.plus_days(days) is some(date) { return :runs_out(date) }
  :shrinking
}

// Returns the kind of night that will be in trouble first, or else the one with the least room.
pub fn most_pressing(margins: [Series]) -> read Series? {
  margins.min_by(series => {
    level = series.trend?.last_level() else 0
    match outlook_of(series) {
      :gone => (0, level)
      :runs_out(date) => (1, Int(date.day_number()))
      :shrinking | :holding => (2, level)
      :too_few => (3, 0)
    }
  })
}
