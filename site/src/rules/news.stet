// Decides what the headline tells. A trend can lag behind the nights, and leaves out those that
// didn't finish, so the latest nights also speak for themselves.
import time { Date }
import ./calendar { Kind }
import ./margins { longest_silence_days, most_pressing, outlook_of }
import ./nights { Night }
import ./trends { Series }
import ./verdicts { Measure }

pub const nights_told = 3

// This is how many seconds below its trend a night's margin has to be.
const least_shortfall = 1800

// Only the nights whose margin is known have a say.
fn known_margins(kind: Kind, nights: [Night]) -> List<Measure> {
  claim result.size == known_nights(kind, nights).size
  claim every i, night in known_nights(kind, nights) {
    result[i].date == night.date and result[i].seconds == night.margin()
  }

  nights
    .filter(night => night.kind == kind and night.has_known_margin())
    .map(night => night.measure(night.margin()))
}

spec fn known_nights(kind: Kind, nights: [Night]) -> [Night] {
  nights.filter(night => night.kind == kind and (night.is_finished() or night.is_late()))
}

spec fn end_late(nights: [Night], count: Int) -> Bool {
  count <= nights.size and every i in nights.size - count..nights.size { nights[i].is_late() }
}

spec fn known_on(weekday: Int, nights: [Night]) -> [Night] {
  known_nights(:ordinary, nights.filter(night => night.date.weekday() == weekday))
}

// Its last three ordinary nights were late, and the last of those is within 45 days of the latest
// night.
spec fn is_late_weekly(weekday: Int, nights: [Night]) -> Bool {
  known = known_on(weekday, nights)
  end_late(known, 3)
    and nights[nights.size - 1].date.day_number() - known[known.size - 1].date.day_number() <= 45
}

// The last `nights` of this kind were late, and the latest of them is `last`. If it `is_weekly`,
// only the nights on that one's weekday are counted.
pub data LateRun { kind: Kind, nights: Int, last: Date, is_weekly: Bool = false }

// It has three nights or more, and the one before it wasn't late.
spec fn LateRun.is_true_of(self, nights: [Night]) -> Bool {
  known = if @is_weekly { known_on(@last.weekday(), nights) } else { known_nights(@kind, nights) }
  @nights >= 3
    and (@kind == :ordinary or not @is_weekly)
    and end_late(known, @nights)
    and not end_late(known, @nights + 1)
    and known.last()?.date == @last
}

fn late_run(kind: Kind, nights: [Night]) -> LateRun? {
  claim (result is not none) == end_late(known_nights(kind, nights), 3)
  claim if result is some(run) {
    run.kind == kind and not run.is_weekly and run.is_true_of(nights)
  }

  known = known_margins(kind, nights)
  count = known.size - 1 - (known.find_last_where(margin => margin.seconds >= 0) else -1)
  if count < nights_told { return none }
  LateRun { kind, nights: count, last: known[known.size - 1].date }
}

fn weekly_late_run(weekday: Int, nights: [Night]) -> LateRun? {
  claim (result is not none) == is_late_weekly(weekday, nights)
  claim if result is some(run) {
    run.is_weekly and run.last.weekday() == weekday and run.is_true_of(nights)
  }

  run = try late_run(:ordinary, nights.filter(night => night.date.weekday() == weekday))
  if time.days_between(run.last, nights[nights.size - 1].date) > longest_silence_days {
    return none
  }

  LateRun { ..run, is_weekly: true }
}

// What the trend of the most pressing margin says.
pub type Prospect = too_few | gone(Kind) | runs_out(Kind, Date) | stands(Kind, Int)

fn prospect_of(margins: [Series]) -> Prospect {
  series = most_pressing(margins) else return :too_few
  trend = series.trend else return :too_few
  match outlook_of(series) {
    :gone => :gone(series.kind)
    :runs_out(date) => :runs_out(series.kind, date)
    else => :stands(series.kind, trend.last_level())
  }
}

// Late nights lead, and the prospect may then follow them.
pub type News = late(LateRun, Prospect?) | ahead(Prospect)

// `nights` is the whole year, by date.
pub fn news_of(margins: [Series], nights: [Night]) -> News {
  spec has_late_kind = any kind: Kind { end_late(known_nights(kind, nights), 3) }
  claim (result is :late(_, _))
    == (has_late_kind or any weekday in 1..=7 { is_late_weekly(weekday, nights) })

  claim if result is :late(run, _) {
    run.is_true_of(nights) and every kind: Kind {
      known = known_nights(kind, nights)
      if end_late(known, 3) { not run.is_weekly and known[known.size - 1].date <= run.last }
    }
  }

  claim if result is :late(run, _) and run.is_weekly {
    is_late_weekly(run.last.weekday(), nights) and every weekday in 1..=7 {
      known = known_on(weekday, nights)
      if is_late_weekly(weekday, nights) { known[known.size - 1].date <= run.last }
    }
  }

  // Nobody is told where a margin stands while any kind's last three nights were late.
  claim if result is :ahead(:stands(_, _)) | :late(_, some(:stands(_, _))) {
    every kind: Kind { not end_late(known_nights(kind, nights), 3) }
  }

  // Nor while the batch is late week after week.
  claim if result is :ahead(:stands(_, _)) | :late(_, some(:stands(_, _))) {
    every weekday in 1..=7 { not is_late_weekly(weekday, nights) }
  }

  // Any other prospect is still told.
  claim prospect_of(margins) is :stands(_, _) or match result {
    :late(_, told) => told == prospect_of(margins)
    :ahead(told) => told == prospect_of(margins)
  }

  prospect = prospect_of(margins)
  of_kinds = Kind.all.filter_map(kind => late_run(kind, nights))
  of_weekdays = [1, 2, 3, 4, 5, 6, 7].filter_map(weekday => weekly_late_run(weekday, nights))
  runs = if of_kinds.is_empty() { of_weekdays } else { of_kinds }
  latest = runs.max_by(run => run.last) else return :ahead(prospect)
  :late(latest, if prospect is :stands(_, _) { none } else { some(prospect) })
}

// If a kind's last three nights weren't all late, but were all much tighter than its trend, this
// returns the most that any of them had to spare.
pub fn tight_margin(margins: Series, nights: [Night]) -> Int? {
  spec known = known_nights(margins.kind, nights)
  spec last_three = known[max(0, known.size - 3)..]
  claim (result is not none)
    == (margins.trend is some(fitted)
      and known.size >= 3
      and not end_late(known, 3)
      and every night in last_three { fitted.last_level() - night.margin() >= 30 * 60 })

  claim if result is some(spare) {
    (any night in last_three { night.margin() == spare })
      and every night in last_three { night.margin() <= spare }
  }

  trend = try margins.trend
  latest = known_margins(margins.kind, nights).last_items(nights_told).map(margin => margin.seconds)
  most = try latest.max()
  is_tight = latest.size == nights_told and 0 <= most <= trend.last_level() - least_shortfall
  if is_tight { most } else { none }
}
