// A finished night's chain, which is the jobs that held it up, and where the chain's time went.
import ./nights { Night }
import ./runs { Run }
import ./waits { Habits, JobSpan, Wait, have_no_job_twice, last_to_end }

// `waits` has what each of `spans` waits for, and `chain` has positions in them, first to last.
pub type Schedule {
  pub readonly spans: List<JobSpan>,
  pub readonly waits: List<Wait?>,
  pub readonly chain: List<Int>,
}
  claim have_no_job_twice(@spans)
  claim @waits.size == @spans.size and look_back(@waits, @spans)
  claim leads_to_the_end(@chain, @waits, @spans) and @waits[@chain[0]] is none

// A job only waits for earlier ones, and the last of them had ended by its start.
spec fn look_back(waits: [Wait?], spans: [JobSpan]) -> Bool {
  every i, entry in waits {
    if entry is some(wait) {
      0 <= wait.last < i and wait.jobs.has(wait.last) and every at in wait.jobs {
        0 <= at < i and spans[at].end <= spans[wait.last].end <= spans[i].start
      }
    }
  }
}

// It ends with the job that ended last, and before each job comes the last of those it waits for.
spec fn leads_to_the_end(chain: [Int], waits: [Wait?], spans: [JobSpan]) -> Bool {
  chain.size > 0
    and (every at in chain { 0 <= at < spans.size })
    and (every span in spans { not span.outlasts(spans[chain[chain.size - 1]]) })
    and every link in 1..chain.size { waits[chain[link]]?.last == chain[link - 1] }
}

// `habits` are those of the night's kind.
pub fn schedule_of(spans: [JobSpan], habits: Habits) -> Schedule {
  proved require spans.is_sorted_by(span => span.start) and have_no_job_twice(spans)
  claim result.spans == spans
  claim every i, span in spans { habits.explain(span, result.waits[i], spans) }

  waits = habits.waits_in(spans)
  prove every i, span in spans {
    every at in 0..spans.size { spans[at].start >= span.start or at < i }
  }

  prove look_back(waits, spans)
  last = last_to_end(List.filled_by(spans.size, at => at), spans) else panic("a night has a job")
  var chain: List<Int> = [last]
  while waits[chain[0]] is some(wait) { chain.insert(0, wait.last) }

  Schedule { spans: spans.list(), waits, chain }
}

pub fn Schedule.chain_names(self) -> List<Text> {
  claim result == @chain.map(at => @spans[at].name)

  @chain.map(at => @spans[at].name)
}

// These are in seconds. A failure can take no time, so `has_failures` says whether there were any.
pub data Split { work: Int, failed: Int, waiting: Int, has_failures: Bool }

pub fn Split.total(self) -> Int { @work + @failed + @waiting }

// Returns how many seconds had at least one of these running. They're in order of start.
fn seconds_covered(runs: [Run]) -> Int {
  var covered = 0, until = (runs.first() else return 0).start.seconds()
  for run in runs {
    (from, to) = (max(until, run.start.seconds()), max(until, run.end.seconds()))
    covered += to - from
    until = to
  }

  covered
}

// A job's attempts can overlap. That time counts once, and as work if any of them succeeded.
pub fn Schedule.split(self, night: Night) -> Split {
  claim result.work + result.failed + result.waiting
    == @spans[@chain[@chain.size - 1]].end - @spans[@chain[0]].start

  names = Set.of(@chain_names())
  runs = night.jobs
    .filter(job => names.has(job.name))
    .flat_map(job => job.attempts)
    .sorted_by(run => run.start)
  total = @spans[@chain[@chain.size - 1]].end - @spans[@chain[0]].start
  busy = seconds_covered(runs)
  work = seconds_covered(runs.filter(run => not run.has_failed))
  Split {
    work,
    failed: busy - work,
    waiting: total - busy,
    has_failures: runs.any(run => run.has_failed),
  }
}
