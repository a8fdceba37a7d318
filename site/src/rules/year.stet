// Puts the rules together, and works out everything that the page shows about a source.
import time { Date }
import ./analysis { are_drawn_from, series_by_kind, series_of }
import ./calendar { Calendar, read_calendar }
import ./hours { Hours }
import ./nights { Night, gather_nights, is_missing_from_latest, miss_just_their_jobs, nights_with }
import ./reading { most_jobs, read_runs }
import ./source { Source }
import ./steps { is_a_change }
import ./trends { Creep, Fate, Series, Trend }
import ./verdicts { Likeness, Measure, Verdict, judge }

// A job has stopped once it has missed this many nights, which is more than a month of them.
const nights_to_stop = 40

// These are in the order that they need attention.
pub table Finding | label: Str {
  creeping        | "Creeping"
  slower          | "Slower"
  faster          | "Faster"
  steady          | "Steady"
  stopped         | "Stopped"
  too_few         | "No verdict"
}

pub fn Finding.is_worse(self) -> Bool { self is :creeping | :slower }

pub fn finding_of(series: Series) -> Finding {
  claim (result == :too_few) == (series.trend is none) and result != :stopped
  claim (result == :creeping)
    == (series.trend?.creeps.last() is some(found) and found.fate == :ongoing and found.rise > 0)

  // Noise alone never makes it Slower or Faster.
  claim if series.trend is some(known) and result is :slower | :faster {
    (known.last_level() - known.first_level()).abs() >= known.doubt
  }

  claim if series.trend is some(known) and result == :slower {
    is_a_change(known.first_level(), known.last_level() - known.first_level())
  }

  claim if series.trend is some(known) and result == :faster {
    is_a_change(known.first_level(), known.first_level() - known.last_level())
  }

  claim if series.trend is some(known) and result == :steady {
    gap = (known.last_level() - known.first_level()).abs()
    not is_a_change(known.first_level(), gap) or gap < known.doubt
  }

  trend = series.trend else return :too_few
  if trend.ongoing_creep() is some(creep) and creep.rise > 0 { return :creeping }
  if not trend.has_changed() { return :steady }
  if trend.net_change() > 0 { :slower } else { :faster }
}

// Which way a job had gone on one kind of night when it last ran, from least pressing to most.
pub type Drift = unknown | level | better | worse

pub fn drift_of(series: Series) -> Drift {
  // A job that was creeping up when it stopped isn't Creeping now, but that's still its story.
  if series.trend?.creeps.last() is some(creep) and creep.fate == :job_stopped and creep.rise > 0 {
    return :worse
  }

  match finding_of(series) {
    :creeping | :slower => :worse
    :faster => :better
    :steady => :level
    :stopped | :too_few => :unknown
  }
}

// `history` has each night on which the job finished, and `series` has the same nights by kind. If
// it no longer runs, `stopped_on` is the night of its last attempt.
pub type Job {
  pub readonly key name: Text,
  pub readonly history: List<Measure>,
  pub readonly series: List<Series>,
  pub readonly retries: Int,
  pub readonly stopped_on: Date?,
}
  claim are_drawn_from(@series, @history)
  claim every one in @series {
    as_it_ran = held_to_its_nights(series_of(one.kind, @history))
    one == if @stopped_on is none { as_it_ran } else { after_stopping(as_it_ran) }
  }

  // No creep goes on once its job has stopped, and none is said to have stopped with one that runs.
  claim every one in @series {
    if one.trend?.creeps.last() is some(creep) {
      creep.fate != if @stopped_on is none { Fate.job_stopped } else { Fate.ongoing }
    }
  }

  // "At first" and "Now" are never shorter than the shortest night of that kind, or longer than the
  // longest.
  claim every one in @series {
    if one.trend is some(trend) {
      is_among(trend.first_level(), one.measures) and is_among(trend.last_level(), one.measures)
    }
  }

spec fn is_among(level: Int, nights: [Measure]) -> Bool {
  (any night in nights { night.seconds <= level })
    and (any night in nights { night.seconds >= level })
}

// The higher this is, the more a kind of night needs attention.
spec fn concern(series: Series) -> Int {
  last = series.trend?.creeps.last()
  if last is some(creep) and creep.fate == :job_stopped and creep.rise > 0 { return 3 }
  match finding_of(series) {
    :creeping | :slower => 3
    :faster => 2
    :steady => 1
    :stopped | :too_few => 0
  }
}

// A job is summed up by a kind of night on which it got worse, or failing that one on which it
// changed. Among those, the kind with the most nights dates a change best.
pub fn Job.main_series(self) -> read Series? {
  claim (result is none) == @series.is_empty()
  claim if result is some(chosen) {
    @series.has(chosen) and every other in @series {
      concern(other) < concern(chosen)
        or (concern(other) == concern(chosen) and other.measures.size <= chosen.measures.size)
    }
  }

  @series.max_by(series => (Int(drift_of(series)), series.measures.size))
}

pub fn Job.finding(self) -> Finding {
  claim (result == :stopped) == (@stopped_on is not none and result != :too_few)
  claim if @main_series() is some(chosen) and result != :stopped { result == finding_of(chosen) }

  // A job that still runs, and got worse on one kind of night, can't hide behind the others.
  claim (result is :creeping | :slower)
    == (@stopped_on is none and any one in @series { finding_of(one) is :creeping | :slower })

  // It has no verdict just when it never finished on ten nights of one kind.
  claim (result == :too_few)
    == every night in @history { @history.count(other => other.kind == night.kind) < 10 }

  prove every one in @series {
    every night in @history {
      if night.kind == one.kind {
        @history.count(other => other.kind == night.kind) == one.measures.size
      }
    }
  }

  finding = finding_of(@main_series() else return :too_few)
  if @stopped_on is none or finding == :too_few { finding } else { :stopped }
}

pub fn Job.change(self) -> Int? {
  claim match @main_series()?.trend {
    some(trend) => result is some(gap) and gap == trend.last_level() - trend.first_level()
    none => result is none
  }

  @main_series()?.trend?.net_change()
}

fn measure_of(night: Night, seconds: Int) -> Measure {
  Measure { date: night.date, kind: night.kind, seconds }
}

// A fitted line can run past every night, to a time that the job never took.
fn held_to_its_nights(series: Series) -> Series {
  claim if series.trend is some(fitted) {
    result.trend is some(held) and held == Trend { ..fitted, levels: held.levels }
  }

  trend = series.trend else return series
  values = series.measures.map(measure => measure.seconds)
  shortest = values.min() else panic("a trend has nights")
  longest = values.max() else panic("a trend has nights")
  levels = trend.levels.map(level => level.clamp(shortest, longest))
  Series { ..series, trend: Trend { ..trend, levels } }
}

// These are a job's times on just the nights when it finished, whatever the other jobs did.
spec fn times_of(name: Str, nights: [Night]) -> [Measure] {
  nights.filter_map(night => if night.job_seconds(name) is some(seconds) {
    some(Measure { date: night.date, kind: night.kind, seconds })
  } else {
    none
  })
}

spec fn finished_lengths(nights: [Night]) -> [Measure] {
  nights
    .filter(night => night.is_finished())
    .map(night => Measure { date: night.date, kind: night.kind, seconds: night.seconds() })
}

spec fn finished_margins(nights: [Night]) -> [Measure] {
  nights
    .filter(night => night.is_finished())
    .map(night => Measure { date: night.date, kind: night.kind, seconds: night.margin() })
}

spec fn has_no_margin(night: Night, margins: [Series]) -> Bool {
  every one in margins {
    every margin in one.measures { margin.date != night.date }
  }
}

proof fn unfinished_latest_has_no_margin(nights: [Night], margins: [Series]) {
  require nights.size > 0 and every i in 1..nights.size { nights[i - 1].date < nights[i].date }
  require are_drawn_from(margins, finished_margins(nights))
  claim nights[nights.size - 1].is_finished() or has_no_margin(nights[nights.size - 1], margins)

  spec latest = nights[nights.size - 1]
  prove every i in 0..nights.size - 1 { nights[i].date < latest.date }
  prove latest.is_finished()
    or every margin in finished_margins(nights) { margin.date != latest.date }
}

spec fn is_last_night(date: Date, name: Str, nights: [Night]) -> Bool {
  any i, night in nights {
    night.date == date and night.has_job(name) and not has_run(name, nights[i + 1..])
  }
}

fn night_stopped(name: Str, nights: [Night]) -> Date? {
  claim (result is not none) == (has_run(name, nights) and not still_runs(name, nights))
  claim if result is some(date) { is_last_night(date, name, nights) }

  last = try nights.find_last_where(night => night.job(name) is not none)
  if last < nights.size - nights_to_stop { nights[last].date } else { none }
}

// Creep that lasted to a job's last night ended there.
fn after_stopping(series: Series) -> Series {
  trend = series.trend else return series
  creeps = trend.creeps.map(creep => if creep.fate == :ongoing {
    Creep { ..creep, fate: :job_stopped }
  } else {
    creep
  })

  Series { ..series, trend: Trend { ..trend, creeps } }
}

fn job_named(name: Str, nights: [Night]) -> Job {
  claim result.name == name and result.history == times_of(name, nights)
  claim result.stopped_on == night_stopped(name, nights)

  history = nights.filter_map(night => measure_of(night, try night.job_seconds(name)))
  retries = nights.sum(night => night.job(name)?.retries() else 0)
  stopped_on = night_stopped(name, nights)
  as_it_ran = series_by_kind(history).map(one => held_to_its_nights(one))
  series = if stopped_on is none { as_it_ran } else { as_it_ran.map(one => after_stopping(one)) }
  Job { name, series, history, retries, stopped_on }
}

spec fn has_run(name: Str, nights: [Night]) -> Bool {
  any night in nights {
    any ran in night.jobs { ran.name == name }
  }
}

// It has an attempt in the latest 40 nights.
pub spec fn still_runs(name: Str, nights: [Night]) -> Bool {
  has_run(name, nights[max(0, nights.size - 40)..])
}

// The jobs that need attention come first, and the rest are in the order that they were first run.
fn jobs_of(nights: [Night]) -> List<Job> {
  claim every job in result { job.history == times_of(job.name, nights) }
  claim every job in result { job.stopped_on == night_stopped(job.name, nights) }
  claim every night in nights {
    every ran in night.jobs {
      any job in result { job.name == ran.name }
    }
  }

  claim result.all_distinct(job => job.name) and every job in result { has_run(job.name, nights) }

  var names = Set<Text>()
  for done, night in nights {
    invariant every earlier in nights[..done] {
      every ran in earlier.jobs { names.has(ran.name) }
    }

    invariant every name in names { has_run(name, nights) }

    for job in night.jobs { names.add(job.name) }
  }

  var jobs = List<Job>()
  for name in names { jobs.push(job_named(name, nights)) }

  jobs.sort_by(
    job => (Int(job.finding()), if job.finding().is_worse() { -(job.change() else 0) } else { 0 })
  )
  jobs
}

pub type Year {
  pub readonly hours: Hours,
  pub readonly calendar: Calendar,
  pub readonly nights: List<Night>,
  pub readonly jobs: List<Job>,
  pub readonly lengths: List<Measure>,
  pub readonly margins: List<Series>,
  pub readonly lines_left_out: Int,
} where not nights.is_empty()
  claim every night in @nights { night.is_measured_by(@calendar, @hours) }
  claim every night in @nights { night.has_no_job_twice() }
  claim every i in 1..@nights.size { @nights[i - 1].date < @nights[i].date }
  claim miss_just_their_jobs(@nights)

  // The page works out and draws something for every job, and can't load with many more.
  claim @jobs.size <= 5000

  // A latest night that's cut off didn't finish, so it has no verdict, and it isn't in the margins.
  claim every name: Text {
    if is_missing_from_latest(name, @nights) {
      latest = @nights[@nights.size - 1]
      not latest.is_finished() and has_no_margin(latest, @margins)
    }
  }

  // Lengths and margins come from all the nights that finished, and from no others.
  claim @lengths == finished_lengths(@nights)
  claim are_drawn_from(@margins, finished_margins(@nights))
  claim every one in @margins { one == series_of(one.kind, finished_margins(@nights)) }

  // Every job that ran is here, with just the nights on which it finished.
  claim every night in @nights {
    every ran in night.jobs {
      any job in @jobs { job.name == ran.name }
    }
  }
  claim every job in @jobs { job.history == times_of(job.name, @nights) }

  // A job has stopped just when the latest 40 nights lack it, and it's then given its last.
  claim every job in @jobs {
    (job.stopped_on is none) == still_runs(job.name, @nights)
      and if job.stopped_on is some(date) { is_last_night(date, job.name, @nights) }
  }

  // No job is said to be changing, for better or worse, once it no longer runs.
  claim every job in @jobs {
    if job.finding() returns finding and finding is :creeping | :slower | :faster {
      still_runs(job.name, @nights)
    }
  }

// Returns none if the source's hours are wrong, if it has no run that can be read, or if it has too
// many jobs.
pub fn Year.from_source(given: Source) -> Year? {
  claim if given.hours() returns known {
    found = read_runs(given.runs, known.zone)
    (result is none) == (found.runs.is_empty() or found.job_names().size > 5000)
  }

  claim if result is some(year) {
    runs_read = read_runs(given.runs, year.hours.zone)
    dates_read = read_calendar(given.calendar, given.workdays)
    identical(year.hours, given.hours())
      and identical(year.calendar, dates_read.0)
      and year.nights == gather_nights(runs_read.runs, year.calendar, year.hours)
      and year.lines_left_out == runs_read.problems.size + dates_read.1.size
  }

  // Every attempt that's kept is in exactly one night.
  claim if result is some(year) {
    every run in read_runs(given.runs, year.hours.zone).runs { nights_with(run, year.nights) == 1 }
  }

  bank_hours = given.hours() catch _ { return none }
  (business_days, bad_dates) = read_calendar(given.calendar, given.workdays)
  pasted = read_runs(given.runs, bank_hours.zone)
  names = pasted.job_names()
  if names.size > most_jobs { return none }
  all_nights = gather_nights(pasted.runs, business_days, bank_hours)
  if all_nights.is_empty() { return none }
  finished = all_nights.filter(night => night.is_finished())
  by_kind = series_by_kind(finished.map(night => measure_of(night, night.margin())))
  proof unfinished_latest_has_no_margin(all_nights, by_kind)
  all_jobs = jobs_of(all_nights)
  proof pigeonhole(all_jobs, job => job.name, names)
  Year {
    jobs: all_jobs,
    lengths: finished.map(night => measure_of(night, night.seconds())),
    margins: by_kind,
    lines_left_out: pasted.problems.size + bad_dates.size,
    hours: bank_hours,
    calendar: business_days,
    nights: all_nights,
  }
}

pub fn Year.first_date(self) -> Date { @nights[0].date }
pub fn Year.last_date(self) -> Date { @nights[@nights.size - 1].date }
pub fn Year.job(self, name: Str) -> read Job? { @jobs.first_where(job => job.name == name) }

// Returns none for a night that didn't finish.
pub fn Year.verdict(self, night: Night, likeness: Likeness = :same_kind) -> Verdict? {
  claim if result is some(verdict) {
    every peer in verdict.peers { peer.kind == night.kind and peer.date < night.date }
  }

  claim (result is not none) == night.is_finished()
  claim if result is some(verdict) {
    verdict == judge(
      Measure { date: night.date, kind: night.kind, seconds: night.seconds() },
      @lengths,
      likeness: likeness,
    )
  }

  // A batch that died halfway never sets the standard for another night.
  claim if result is some(verdict) {
    every peer in verdict.peers {
      any other in @nights { other.date == peer.date and other.is_finished() }
    }
  }

  if not night.is_finished() { return none }
  judge(measure_of(night, night.seconds()), @lengths, likeness: likeness)
}

// Returns none if the job didn't finish that night.
pub fn Year.job_verdict(
  self,
  night: Night,
  name: Str,
  likeness: Likeness = :same_kind,
) -> Verdict? {
  claim if result is some(verdict) {
    every peer in verdict.peers { peer.kind == night.kind and peer.date < night.date }
  }

  claim if @nights.has(night) { (result is none) == (night.job_seconds(name) is none) }
  claim if result is some(verdict) {
    night.job_seconds(name) is some(took) and any job in @jobs {
      job.name == name
        and verdict == judge(
          Measure { date: night.date, kind: night.kind, seconds: took },
          job.history,
          likeness: likeness,
        )
    }
  }

  seconds = try night.job_seconds(name)
  judge(measure_of(night, seconds), (try @job(name)).history, likeness: likeness)
}
