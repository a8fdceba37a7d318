// Puts the rules together, and works out everything that the page shows about a source.
import time { Date }
import ./analysis { are_drawn_from, series_by_kind, series_of }
import ./calendar { Calendar, read_calendar }
import ./hours { Hours }
import ./jobs { Job, jobs_of, times_of }
import ./nights { Night, gather_nights, is_missing_from_latest, miss_just_their_jobs, nights_with }
import ./reading { read_runs }
import ./source { Source }
import ./stopping { is_last_night, still_runs }
import ./trends { Series }
import ./verdicts { Likeness, Measure, Verdict, judge }

pub type Year {
  pub readonly hours: Hours,
  pub readonly calendar: Calendar,
  pub readonly nights: List<Night>,
  pub readonly jobs: List<Job>,
  pub readonly lengths: List<Measure>,
  pub readonly margins: List<Series>,
  pub readonly lines_left_out: Int,
} where not nights.is_empty()
  claim every night in @nights { night.is_measured_by(@calendar, @hours) }
  claim every night in @nights { night.has_no_job_twice() }
  claim every i in 1..@nights.size { @nights[i - 1].date < @nights[i].date }
  claim miss_just_their_jobs(@nights)

  // The page works out and draws something for every job, and can't load with many more.
  claim @jobs.size <= 5000

  // A latest night that's cut off didn't finish, so it has no verdict, and it isn't in the margins.
  claim every name: Text {
    if is_missing_from_latest(name, @nights) {
      latest = @nights[@nights.size - 1]
      not latest.is_finished() and has_no_margin(latest, @margins)
    }
  }

  // Lengths and margins come from all the nights that finished, and from no others.
  claim @lengths == finished_lengths(@nights)
  claim are_drawn_from(@margins, finished_margins(@nights))
  claim every one in @margins { one == series_of(one.kind, finished_margins(@nights)) }

  // Every job that ran is here, with just the nights on which it finished.
  claim every night in @nights {
    every ran in night.jobs {
      any job in @jobs { job.name == ran.name }
    }
  }
  claim every job in @jobs { job.history == times_of(job.name, @nights) }

  // A job has stopped just when the latest 40 nights lack it, and it's then given its last.
  claim every job in @jobs {
    (job.stopped_on is none) == still_runs(job.name, @nights)
      and if job.stopped_on is some(date) { is_last_night(date, job.name, @nights) }
  }

  // No job is said to be changing, for better or worse, once it no longer runs.
  claim every job in @jobs {
    if job.finding() returns finding and finding is :creeping | :slower | :faster {
      still_runs(job.name, @nights)
    }
  }

spec fn finished_lengths(nights: [Night]) -> [Measure] {
  nights
    .filter(night => night.is_finished())
    .map(night => Measure { date: night.date, kind: night.kind, seconds: night.seconds() })
}

spec fn finished_margins(nights: [Night]) -> [Measure] {
  nights
    .filter(night => night.is_finished())
    .map(night => Measure { date: night.date, kind: night.kind, seconds: night.margin() })
}

spec fn has_no_margin(night: Night, margins: [Series]) -> Bool {
  every one in margins {
    every margin in one.measures { margin.date != night.date }
  }
}

proof fn unfinished_latest_has_no_margin(nights: [Night], margins: [Series]) {
  require nights.size > 0 and every i in 1..nights.size { nights[i - 1].date < nights[i].date }
  require are_drawn_from(margins, finished_margins(nights))
  claim nights[nights.size - 1].is_finished() or has_no_margin(nights[nights.size - 1], margins)

  spec latest = nights[nights.size - 1]
  prove every i in 0..nights.size - 1 { nights[i].date < latest.date }
  prove latest.is_finished()
    or every margin in finished_margins(nights) { margin.date != latest.date }
}

// Why a source gives no year.
pub type NoYear = bad_hours | no_runs | too_many_jobs(count: Int)

pub fn Year.from_source(given: Source) -> Year fails NoYear {
  claim if given.hours() returns known {
    found = read_runs(given.runs, known.zone)
    fails == (found.runs.is_empty() or found.job_names().size > 5000)
  }

  claim if succeeds {
    runs_read = read_runs(given.runs, result.hours.zone)
    dates_read = read_calendar(given.calendar, given.workdays)
    identical(result.hours, given.hours())
      and identical(result.calendar, dates_read.0)
      and result.nights == gather_nights(runs_read.runs, result.calendar, result.hours)
      and result.lines_left_out == runs_read.problems.size + dates_read.1.size
  }

  // Every attempt that's kept is in exactly one night.
  claim if succeeds {
    every run in read_runs(given.runs, result.hours.zone).runs {
      nights_with(run, result.nights) == 1
    }
  }

  bank_hours = given.hours() catch _ { fail NoYear.bad_hours }
  (business_days, bad_dates) = read_calendar(given.calendar, given.workdays)
  pasted = read_runs(given.runs, bank_hours.zone)
  if pasted.too_many_jobs() is some(count) { fail NoYear.too_many_jobs(count) }
  all_nights = gather_nights(pasted.runs, business_days, bank_hours)
  if all_nights.is_empty() { fail NoYear.no_runs }
  finished = all_nights.filter(night => night.is_finished())
  by_kind = series_by_kind(finished.map(night => night.measure(night.margin())))
  proof unfinished_latest_has_no_margin(all_nights, by_kind)
  all_jobs = jobs_of(all_nights)
  proof pigeonhole(all_jobs, job => job.name, pasted.job_names())
  Year {
    jobs: all_jobs,
    lengths: finished.map(night => night.measure(night.seconds())),
    margins: by_kind,
    lines_left_out: pasted.problems.size + bad_dates.size,
    hours: bank_hours,
    calendar: business_days,
    nights: all_nights,
  }
}

pub fn Year.first_date(self) -> Date { @nights[0].date }
pub fn Year.last_date(self) -> Date { @nights[@nights.size - 1].date }
pub fn Year.job(self, name: Str) -> read Job? { @jobs.first_where(job => job.name == name) }

// Returns none for a night that didn't finish.
pub fn Year.verdict(self, night: Night, likeness: Likeness = :same_kind) -> Verdict? {
  claim if result is some(verdict) {
    every peer in verdict.peers { peer.kind == night.kind and peer.date < night.date }
  }

  claim (result is not none) == night.is_finished()
  claim if result is some(verdict) {
    verdict == judge(
      Measure { date: night.date, kind: night.kind, seconds: night.seconds() },
      @lengths,
      likeness: likeness,
    )
  }

  // A batch that died halfway never sets the standard for another night.
  claim if result is some(verdict) {
    every peer in verdict.peers {
      any other in @nights { other.date == peer.date and other.is_finished() }
    }
  }

  if not night.is_finished() { return none }
  judge(night.measure(night.seconds()), @lengths, likeness: likeness)
}

// Returns none if the job didn't finish that night.
pub fn Year.job_verdict(
  self,
  night: Night,
  name: Str,
  likeness: Likeness = :same_kind,
) -> Verdict? {
  claim if result is some(verdict) {
    every peer in verdict.peers { peer.kind == night.kind and peer.date < night.date }
  }

  claim if @nights.has(night) { (result is none) == (night.job_seconds(name) is none) }
  claim if result is some(verdict) {
    night.job_seconds(name) is some(took) and any job in @jobs {
      job.name == name
        and verdict == judge(
          Measure { date: night.date, kind: night.kind, seconds: took },
          job.history,
          likeness: likeness,
        )
    }
  }

  seconds = try night.job_seconds(name)
  judge(night.measure(seconds), (try @job(name)).history, likeness: likeness)
}
