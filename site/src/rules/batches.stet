// Decides which business date each run belongs to.
import time { Date }
import ./runs { Run }

// A batch that has been quiet for longer than this by the next cutover is over.
const longest_pause = 2h

// `date` is the business date that a batch would have if this run began it.
pub data DatedRun { run: Run, date: Date }

pub data Batch { date: Date, runs: List<DatedRun> }

// A batch that's so late that it's still going at the next cutover keeps its remaining jobs. A job
// that has already succeeded is the next batch's, or else one late night could swallow a week.
fn Batch.is_overrun_by(self, next: DatedRun) -> Bool {
  claim result == is_late_part(next, @date, @runs)

  next.date.day_number() == @date.day_number() + 1
    and @runs.any(earlier => next.run.start <= earlier.run.end + longest_pause)
    and not @runs.any(earlier => earlier.run.job == next.run.job and not earlier.run.has_failed)
}

// A batch has the date that its first run started on. No run is put on a later date than its own,
// or more than one day back.
spec fn is_well_dated(batch: Batch) -> Bool {
  batch.runs.size > 0
    and batch.runs[0].date == batch.date
    and every dated in batch.runs { 0 <= dated.date.day_number() - batch.date.day_number() <= 1 }
}

spec fn are_in_order(batches: [Batch]) -> Bool {
  every i in 1..batches.size {
    batches[i - 1].date.day_number() < batches[i].date.day_number()
  }
}

// A run is a late part of a batch if it's from the next business date, comes after a pause of two
// hours at most, and is of a job that the batch hasn't finished. `earlier` is the batch so far.
spec fn is_late_part(next: DatedRun, date: Date, earlier: [DatedRun]) -> Bool {
  next.date.day_number() == date.day_number() + 1
    and (any dated in earlier { next.run.start - dated.run.end <= 2h })
    and every dated in earlier { dated.run.job != next.run.job or dated.run.has_failed }
}

spec fn has_only_its_own(batch: Batch) -> Bool {
  every i, dated in batch.runs {
    dated.date == batch.date or is_late_part(dated, batch.date, batch.runs[..i])
  }
}

spec fn none_is_cut_short(batches: [Batch]) -> Bool {
  every i in 1..batches.size {
    if batches[i].runs.first() is some(first) {
      not is_late_part(first, batches[i - 1].date, batches[i - 1].runs)
    }
  }
}

pub fn gather_batches(runs: [DatedRun]) -> List<Batch> {
  require runs.is_sorted_by(dated => dated.date.day_number())
  claim result.flat_map(batch => batch.runs) == runs
  claim every dated in runs {
    any batch in result { batch.runs.has(dated) }
  }

  claim every batch in result { is_well_dated(batch) }

  // No date has two batches, so midnight can't cut one in half.
  claim are_in_order(result)

  // A run from after the cutover stays with the batch before it just when it's a late part of it.
  claim every batch in result { has_only_its_own(batch) }
  claim none_is_cut_short(result)

  var batches = List<Batch>()
  for at, next in runs {
    invariant batches.flat_map(batch => batch.runs) == runs[..at]
    invariant if batches.last() is some(last) {
      at > 0 and last.date.day_number() <= runs[at - 1].date.day_number()
    }

    invariant are_in_order(batches)

    if edit batches.last() is some(batch)
        and (next.date == batch.date or batch.is_overrun_by(next)) {
      batch.runs.push(next)
    } else {
      batches.push(Batch { date: next.date, runs: [next] })
    }
  }

  batches
}
