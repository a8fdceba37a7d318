// A night is one business date's batch, arranged by job.
import time { Date }
import ./batches { Batch, DatedRun, gather_batches }
import ./calendar { Calendar, Kind }
import ./hours { Hours }
import ./runs { Run }

// All that one job did on one night, in the order that it started.
pub data JobNight { key name: Text, attempts: List<Run> }

pub fn JobNight.is_finished(self) -> Bool { @attempts.last() is some(last) and not last.has_failed }

// Failed attempts are left out, so that a retry isn't mistaken for a slower job.
pub fn JobNight.seconds(self) -> Int? {
  if not @is_finished() { return none }
  @attempts.filter(run => not run.has_failed).sum(run => run.seconds())
}

pub fn JobNight.retries(self) -> Int {
  failures = @attempts.count(run => run.has_failed)
  if @is_finished() { failures } else { failures - 1 }
}

pub data Night {
  key date: Date,
  kind: Kind,
  start: Moment,
  end: Moment,
  deadline: Moment,
  jobs: List<JobNight>,
}

pub fn Night.seconds(self) -> Int { (@end - @start).seconds() }

// This is negative if the batch was still running at opening time.
pub fn Night.margin(self) -> Int { (@deadline - @end).seconds() }

pub fn Night.is_late(self) -> Bool { @end > @deadline }

// A batch that died halfway ends early, which mustn't be taken for a good night.
pub fn Night.is_finished(self) -> Bool { @jobs.all(job => job.is_finished()) }

pub fn Night.job(self, name: Str) -> read JobNight? { @jobs.first_where(job => job.name == name) }

fn night_of(batch: Batch, calendar: Calendar, hours: Hours) -> Night {
  claim result.date == batch.date and result.kind == calendar.kind_of(batch.date)

  // The margin is never flattered by a job that started early and ended last.
  claim every dated in batch.runs {
    result.start <= dated.run.start and dated.run.end <= result.end
  }

  runs = batch.runs.map(dated => dated.run)
  Night {
    date: batch.date,
    kind: calendar.kind_of(batch.date),
    start: runs.map(run => run.start).min() else panic("a batch has a run"),
    end: runs.map(run => run.end).max() else panic("a batch has a run"),
    deadline: hours.deadline(batch.date),
    jobs: runs.group_by(run => run.job).map((name, attempts) => JobNight { name, attempts }),
  }
}

// The runs can be in any order, and the nights are returned by date.
pub fn gather_nights(runs: [Run], calendar: Calendar, hours: Hours) -> List<Night> {
  var dated = runs.map(run => DatedRun { run, date: hours.batch_date(run.start) })
  dated.sort_by(it => (it.date.day_number(), it.run.start, it.run.job[..]))
  gather_batches(dated).map(batch => night_of(batch, calendar, hours))
}
