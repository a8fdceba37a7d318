// A night is one business date's batch, arranged by job.
import time { Date }
import ./batches { Batch, DatedRun, gather_batches }
import ./calendar { Calendar, Kind }
import ./hours { Hours }
import ./runs { Run, seconds_between }
import ./verdicts { Measure }

// A job is expected on the latest night if it ran on this many of that kind before it.
const nights_to_expect = 5

// All that one job did on one night, in the order that it started.
pub data JobNight { key name: Text, attempts: List<Run> }

pub spec fn JobNight.ended_well(self) -> Bool {
  @attempts.size > 0 and not @attempts[@attempts.size - 1].has_failed
}

pub fn JobNight.is_finished(self) -> Bool { @attempts.last() is some(last) and not last.has_failed }

// Failed attempts are left out, so that a retry isn't mistaken for a slower job.
pub fn JobNight.seconds(self) -> Int? {
  claim (result is not none) == @ended_well()
  claim if result is some(total) {
    total
      == @attempts.filter(run => not run.has_failed).sum(run => seconds_between(run.start, run.end))
  }

  if not @is_finished() { return none }
  @attempts.filter(run => not run.has_failed).sum(run => run.seconds())
}

pub fn JobNight.retries(self) -> Int {
  failures = @attempts.count(run => run.has_failed)
  if @is_finished() { failures } else { failures - 1 }
}

pub data Night {
  key date: Date,
  kind: Kind,
  start: Moment,
  end: Moment,
  deadline: Moment,
  jobs: List<JobNight>,

  // If an export cut this night off, these are the usual jobs that it lacks.
  missing: List<Text> = [],
}

pub fn Night.seconds(self) -> Int {
  claim result == seconds_between(@start, @end)

  (@end - @start).seconds()
}

// This is negative if the batch was still running at opening time.
pub fn Night.margin(self) -> Int {
  claim result == seconds_between(@end, @deadline)

  // A late night never shows time to spare, however little it was late by.
  claim (result < 0) == @is_late()

  (@deadline - @end).seconds()
}

pub fn Night.is_late(self) -> Bool { @end > @deadline }

// A batch that died or was cut off halfway ends early, which mustn't be taken for a good night.
pub fn Night.is_finished(self) -> Bool {
  claim result == (@missing.is_empty() and every job in @jobs { job.ended_well() })

  @missing.is_empty() and @jobs.all(job => job.is_finished())
}

pub fn Night.is_troubled(self) -> Bool { @is_late() or not @is_finished() }

// A night that stopped unfinished before opening time might have been late or not.
pub fn Night.has_known_margin(self) -> Bool { @is_finished() or @is_late() }

pub fn Night.measure(self, seconds: Int) -> Measure {
  Measure { date: @date, kind: @kind, seconds }
}

pub fn Night.job(self, name: Str) -> read JobNight? { @jobs.first_where(job => job.name == name) }

// Returns none if the job didn't run that night, or didn't finish.
pub fn Night.job_seconds(self, name: Str) -> Int? {
  claim if result is not none {
    any job in @jobs { job.name == name and job.seconds() == result }
  }

  claim if result is none and (any job in @jobs { job.name == name }) {
    any job in @jobs { job.name == name and not job.ended_well() }
  }

  @job(name)?.seconds()
}

pub spec fn Night.has_job(self, name: Str) -> Bool {
  any job in @jobs { job.name == name }
}

// The night lacks this job, which ran on each of the five nights of its kind before it.
spec fn Night.lacks_usual(self, name: Str, earlier: [Night]) -> Bool {
  alike = earlier.filter(night => night.kind == @kind)
  alike.size >= 5
    and not @has_job(name)
    and every night in alike[alike.size - 5..] { night.has_job(name) }
}

pub spec fn is_missing_from_latest(name: Str, nights: [Night]) -> Bool {
  nights.last() is some(latest) and latest.lacks_usual(name, nights[..nights.size - 1])
}

// Only the latest night can have been cut off. An earlier one may lack a job that was retired.
pub spec fn miss_just_their_jobs(nights: [Night]) -> Bool {
  every i, night in nights {
    every name: Text {
      night.missing.has(name) == (i == nights.size - 1 and is_missing_from_latest(name, nights))
    }
  }
}

fn usual_jobs_lacking(latest: Night, earlier: [Night]) -> List<Text> {
  claim every name: Text { result.has(name) == latest.lacks_usual(name, earlier) }

  alike = earlier.filter(night => night.kind == latest.kind).last_items(nights_to_expect)
  if alike.size < nights_to_expect { return [] }
  alike[nights_to_expect - 1].jobs
    .map(job => job.name)
    .filter(name => latest.job(name) is none and alike.all(night => night.job(name) is not none))
}

fn mark_cut_off(edit nights: List<Night>) {
  proved require every night in nights { night.missing.is_empty() }
  claim miss_just_their_jobs(nights)
  claim nights.size == old nights.size and every i, night in nights {
    identical(night, Night { ..(old nights)[i], missing: night.missing })
  }

  if nights.is_empty() { return }
  last = nights.size - 1
  nights[last].missing = usual_jobs_lacking(nights[last], nights[..last])
}

spec fn Night.has_attempt(self, run: Run) -> Bool {
  any job in @jobs { job.name == run.job and job.attempts.has(run) }
}

pub spec fn nights_with(run: Run, nights: [Night]) -> Int {
  nights.count(night => night.has_attempt(run))
}

// It starts as its first run starts, and ends as its last one ends.
spec fn Night.spans_its_runs(self) -> Bool {
  (every job in @jobs {
    every run in job.attempts { @start <= run.start and run.end <= @end }
  })
    and (any job in @jobs {
      any run in job.attempts { run.start == @start }
    })
    and (any job in @jobs {
      any run in job.attempts { run.end == @end }
    })
}

// Its kind, its deadline and its two ends are right for its date and its runs.
pub spec fn Night.is_measured_by(self, calendar: Calendar, hours: Hours) -> Bool {
  @kind == calendar.kind_of(@date) and @deadline == hours.deadline(@date) and @spans_its_runs()
}

pub spec fn Night.has_no_job_twice(self) -> Bool {
  every i, job in @jobs {
    every j in 0..i { @jobs[j].name != job.name }
  }
}

// Each of the batch's jobs is there once, with just its own attempts, in the batch's order.
spec fn Night.is_made_from(self, batch: Batch) -> Bool {
  runs = batch.runs.map(dated => dated.run)
  @date == batch.date
    and (every run in runs { @has_attempt(run) })
    and (every job in @jobs {
      job.attempts.size > 0 and job.attempts == runs.filter(run => run.job == job.name)
    })
    and @has_no_job_twice()
}

fn night_of(batch: Batch, calendar: Calendar, hours: Hours) -> Night {
  claim result.date == batch.date and result.kind == calendar.kind_of(batch.date)
  claim result.is_made_from(batch) and result.missing.is_empty()
  claim result.is_measured_by(calendar, hours)
  claim every job in result.jobs {
    any dated in batch.runs { dated.run.job == job.name }
  }

  // The margin is never flattered by a job that started early and ended last.
  claim every dated in batch.runs {
    result.start <= dated.run.start and dated.run.end <= result.end
  }

  runs = batch.runs.map(dated => dated.run)
  Night {
    date: batch.date,
    kind: calendar.kind_of(batch.date),
    start: runs.map(run => run.start).min() else panic("a batch has a run"),
    end: runs.map(run => run.end).max() else panic("a batch has a run"),
    deadline: hours.deadline(batch.date),
    jobs: runs.group_by(run => run.job).map((name, attempts) => JobNight { name, attempts }),
  }
}

proof fn nights_repeat_no_run(run: Run, nights: [Night], batches: [Batch]) {
  require nights.size == batches.size
  require every i, night in nights { night.is_made_from(batches[i]) }
  claim nights_with(run, nights)
    <= batches.flat_map(batch => batch.runs).count(dated => dated.run == run)

  if nights.size > 0 {
    spec last = nights.size - 1
    nights_repeat_no_run(run, nights[..last], batches[..last])
    prove if nights[last].has_attempt(run) {
      batches[last].runs.count(dated => dated.run == run) >= 1
    }
  }
}

fn dated_in_order(runs: [Run], hours: Hours) -> List<DatedRun> {
  claim is_permutation(result.map(dated => dated.run), runs)
  claim every run in runs {
    result.count(dated => dated.run == run) == runs.count(other => other == run)
  }

  claim every dated in result { runs.has(dated.run) }
  claim every dated in result { hours.is_during(dated.date, dated.run.start) }
  claim result.is_sorted_by(dated => (dated.date.day_number(), dated.run.start))

  // A failure that took no time comes before its retry.
  claim every i, later in result {
    every earlier in result[..i] {
      if later.run.failed_at_once()
          and earlier.date == later.date
          and (earlier.run.job, earlier.run.start) == (later.run.job, later.run.start) {
        earlier.run.failed_at_once()
      }
    }
  }

  var dated = runs.map(run => DatedRun { run, date: hours.batch_date(run.start) })
  dated.sort_by(
    it => (it.date.day_number(), it.run.start, it.run.job[..], not it.run.failed_at_once())
  )
  dated
}

// The runs can be in any order, and the nights are returned by date.
pub fn gather_nights(runs: [Run], calendar: Calendar, hours: Hours) -> List<Night> {
  spec batches = gather_batches(dated_in_order(runs, hours))
  claim result.size == batches.size and every i, night in result { night.is_made_from(batches[i]) }
  claim every night in result { night.is_measured_by(calendar, hours) }
  claim every night in result { night.has_no_job_twice() }
  claim every i in 1..result.size { result[i - 1].date < result[i].date }
  claim miss_just_their_jobs(result)

  // No run goes missing.
  claim every run in runs {
    any night in result { night.has_attempt(run) }
  }

  // No job is made up.
  claim every night in result {
    every job in night.jobs {
      any run in runs { run.job == job.name }
    }
  }

  // A run that's given once is in one night only.
  claim every run in runs {
    nights_with(run, result) <= runs.count(other => other == run)
  }

  in_order = dated_in_order(runs, hours)
  var nights = gather_batches(in_order).map(batch => night_of(batch, calendar, hours))
  mark_cut_off(edit nights)

  prove every i, batch in batches {
    every dated in batch.runs { nights[i].has_attempt(dated.run) }
  }

  prove every dated in in_order {
    any night in nights { night.has_attempt(dated.run) }
  }

  prove every i, night in nights {
    every job in night.jobs {
      any dated in batches[i].runs { dated.run.job == job.name }
    }
  }

  prove every batch in batches {
    every dated in batch.runs { runs.has(dated.run) }
  }

  prove every run in runs {
    nights_with(run, nights) <= in_order.count(dated => dated.run == run)
  } by {
    nights_repeat_no_run(run, nights, batches)
  }

  nights
}
