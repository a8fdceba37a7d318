// Decides which business date each run belongs to.
import time { Date }
import ./runs { Run }

// A batch that has been quiet for longer than this by the next cutover is over.
const longest_pause = 2h

// `date` is the business date that a batch would have if this run began it.
pub data DatedRun { run: Run, date: Date }

pub data Batch { date: Date, runs: List<DatedRun> }

fn Batch.has_succeeded(self, job: Str) -> Bool {
  claim result == not is_yet_to_succeed(job, @runs)

  @runs.any(earlier => earlier.run.job == job and not earlier.run.has_failed)
}

fn runs_on(date: Date, runs: [DatedRun]) -> [DatedRun] {
  proved require runs.is_sorted_by(dated => dated.date.day_number())
  claim every dated in result { dated.date == date and runs.has(dated) }
  claim every dated in runs { dated.date != date or result.has(dated) }

  from = runs.partition_point(dated => dated.date.day_number() < date.day_number())
  to = runs.partition_point(dated => dated.date.day_number() <= date.day_number())
  runs[from..to]
}

// A job that succeeds and then starts again on one date has run for two batches.
fn Batch.is_mended_by(self, attempt: DatedRun, runs: [DatedRun]) -> Bool {
  proved require runs.is_sorted_by(dated => dated.date.day_number())
  claim result == is_rerun(attempt, @runs, runs)

  job = attempt.run.job
  if @has_succeeded(job) or not @runs.any(earlier => earlier.run.job == job) { return false }
  attempts = runs_on(attempt.date, runs).filter(dated => dated.run.job == job)
  attempts.any(dated => {
    not dated.run.has_failed
      and dated.run.start >= attempt.run.start
      and attempts.any(again => again.run.start > dated.run.start)
  })
}

// Times in whole minutes often tie, so all that start together are judged together, whatever their
// names. If one has already succeeded, it's the next batch that's beginning.
fn Batch.is_resumed_with(self, next: DatedRun, runs: [DatedRun]) -> Bool {
  proved require runs.is_sorted_by(dated => dated.date.day_number())
  claim result == starts_with_a_rerun(next, @runs, runs)

  together = runs_on(next.date, runs).filter(dated => dated.run.start == next.run.start)
  prove every dated in together { runs.has(dated) and start_together(dated, next) }
  prove every dated in runs { not start_together(dated, next) or together.has(dated) }
  if together.any(dated => @has_succeeded(dated.run.job)) { return false }
  prove every dated in together { is_yet_to_succeed(dated.run.job, @runs) }
  together.any(dated => @is_mended_by(dated, runs))
}

// A batch keeps its remaining jobs if it's so late that it's still going at the next cutover, or if
// a rerun takes it up again. A job that has already succeeded is the next batch's, or else one late
// night could swallow a week.
fn Batch.keeps(self, next: DatedRun, runs: [DatedRun]) -> Bool {
  proved require runs.is_sorted_by(dated => dated.date.day_number())
  claim result == is_late_part(next, @date, @runs, runs)

  next.date.day_number() == @date.day_number() + 1
    and not @has_succeeded(next.run.job)
    and (@runs.any(earlier => next.run.start <= earlier.run.end + longest_pause)
      or @is_resumed_with(next, runs))
}

// A batch has the date that its first run started on. No run is put on a later date than its own,
// or more than one day back.
spec fn is_well_dated(batch: Batch) -> Bool {
  batch.runs.size > 0
    and batch.runs[0].date == batch.date
    and every dated in batch.runs { 0 <= dated.date.day_number() - batch.date.day_number() <= 1 }
}

spec fn are_in_order(batches: [Batch]) -> Bool {
  every i in 1..batches.size {
    batches[i - 1].date.day_number() < batches[i].date.day_number()
  }
}

// `earlier` is the batch so far, here and below, and `all` has every run of every batch.
spec fn is_yet_to_succeed(job: Str, earlier: [DatedRun]) -> Bool {
  every dated in earlier { dated.run.job != job or dated.run.has_failed }
}

spec fn is_same_job_and_date(one: DatedRun, other: DatedRun) -> Bool {
  one.run.job == other.run.job and one.date == other.date
}

// Its job has only failed in the batch. From this attempt on, the job succeeds on the attempt's own
// date, and then starts again on it.
spec fn is_rerun(attempt: DatedRun, earlier: [DatedRun], all: [DatedRun]) -> Bool {
  (any dated in earlier { dated.run.job == attempt.run.job and dated.run.has_failed })
    and is_yet_to_succeed(attempt.run.job, earlier)
    and any success in all {
      is_same_job_and_date(success, attempt)
        and not success.run.has_failed
        and success.run.start >= attempt.run.start
        and any again in all {
          is_same_job_and_date(again, attempt) and again.run.start > success.run.start
        }
    }
}

spec fn start_together(one: DatedRun, other: DatedRun) -> Bool {
  one.date == other.date and one.run.start == other.run.start
}

// It's a rerun or starts at the same instant as one, and nothing begins the next batch just then.
spec fn starts_with_a_rerun(next: DatedRun, earlier: [DatedRun], all: [DatedRun]) -> Bool {
  (any dated in all {
    start_together(dated, next) and is_rerun(dated, earlier, all)
  })
    and every dated in all {
      if start_together(dated, next) { is_yet_to_succeed(dated.run.job, earlier) }
    }
}

// A run is a late part of a batch if it's from the next business date, is of a job that the batch
// hasn't finished, and either comes after a pause of two hours at most or starts with a rerun.
spec fn is_late_part(next: DatedRun, date: Date, earlier: [DatedRun], all: [DatedRun]) -> Bool {
  next.date.day_number() == date.day_number() + 1
    and is_yet_to_succeed(next.run.job, earlier)
    and ((any dated in earlier { next.run.start - dated.run.end <= 2h })
      or starts_with_a_rerun(next, earlier, all))
}

spec fn has_only_its_own(batch: Batch, all: [DatedRun]) -> Bool {
  every i, dated in batch.runs {
    dated.date == batch.date or is_late_part(dated, batch.date, batch.runs[..i], all)
  }
}

spec fn none_is_cut_short(batches: [Batch], all: [DatedRun]) -> Bool {
  every i in 1..batches.size {
    if batches[i].runs.first() is some(first) {
      not is_late_part(first, batches[i - 1].date, batches[i - 1].runs, all)
    }
  }
}

pub fn gather_batches(runs: [DatedRun]) -> List<Batch> {
  require runs.is_sorted_by(dated => dated.date.day_number())
  claim result.flat_map(batch => batch.runs) == runs
  claim every dated in runs {
    any batch in result { batch.runs.has(dated) }
  }

  claim every batch in result {
    every dated in batch.runs { runs.has(dated) }
  }

  claim every batch in result { is_well_dated(batch) }

  // No date has two batches, so midnight can't cut one in half.
  claim are_in_order(result)

  // A run from after the cutover stays with the batch before it just when it's a late part of it.
  claim every batch in result { has_only_its_own(batch, runs) }
  claim none_is_cut_short(result, runs)

  var batches = List<Batch>()
  for at, next in runs {
    invariant batches.flat_map(batch => batch.runs) == runs[..at]
    invariant if batches.last() is some(last) {
      at > 0 and last.date.day_number() <= runs[at - 1].date.day_number()
    }

    invariant are_in_order(batches)

    if edit batches.last() is some(batch) and (next.date == batch.date or batch.keeps(next, runs)) {
      batch.runs.push(next)
    } else {
      batches.push(Batch { date: next.date, runs: [next] })
    }
  }

  batches
}
