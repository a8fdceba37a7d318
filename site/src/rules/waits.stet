// Reads who waits for whom from the times that the jobs ran, since an export doesn't say.
import ./nights { JobNight, Night }

// A job that starts more than this many seconds after those it follows starts by the clock.
const longest_gap = 900

// A job's night, from its first start to its last end, in seconds since 1970. `last_attempt` is
// how long that one took.
pub data Span { name: Text, start: Int, end: Int, last_attempt: Int }
  where 0 <= last_attempt <= end - start

pub spec fn Span.is_of(self, job: JobNight) -> Bool {
  @name == job.name
    and (every run in job.attempts { @start <= run.start.seconds() and run.end.seconds() <= @end })
    and (any run in job.attempts { run.start.seconds() == @start })
    and (any run in job.attempts { run.end.seconds() == @end })
    and job.attempts.last() is some(last)
    and @last_attempt == last.end.seconds() - last.start.seconds()
}

fn span_of(job: JobNight) -> Span {
  claim result.is_of(job)

  last = job.attempts.last() else panic("a job has an attempt")
  Span {
    name: job.name,
    start: job.attempts.map(run => run.start.seconds()).min() else panic("a job has an attempt"),
    end: job.attempts.map(run => run.end.seconds()).max() else panic("a job has an attempt"),
    last_attempt: last.end.seconds() - last.start.seconds(),
  }
}

pub spec fn have_no_job_twice(spans: [Span]) -> Bool {
  every i, span in spans {
    every j in 0..i { spans[j].name != span.name }
  }
}

// They're in order of start, so a job comes after all that it could wait for.
pub fn spans_of(night: Night) -> List<Span> {
  claim result.size == night.jobs.size and result.is_sorted_by(span => span.start)
  claim if night.has_no_job_twice() { have_no_job_twice(result) }
  claim every job in night.jobs {
    any span in result { span.is_of(job) }
  }

  claim every span in result {
    any job in night.jobs { span.is_of(job) }
  }

  night.jobs.map(job => span_of(job)).sorted_by(span => span.start)
}

fn Span.precedes(self, later: Span) -> Bool { @start < later.start and @end <= later.start }

// It ended later than the other, or as late and wins the tie.
pub spec fn Span.outlasts(self, other: Span) -> Bool {
  @end > other.end
    or (@end == other.end and @start < other.start)
    or (@end == other.end and @start == other.start and @name < other.name)
}

// Returns whichever of these positions has the job that ended last.
pub fn last_to_end(positions: [Int], spans: [Span]) -> Int? {
  claim (result is none) == positions.is_empty()
  claim if result is some(last) {
    positions.has(last) and every other in positions { not spans[other].outlasts(spans[last]) }
  }

  positions.min_by(at => (-spans[at].end, spans[at].start, spans[at].name[..]))
}

// These count the nights that have both jobs, and those of them on which `first` came first. No
// night has a job twice.
spec fn nights_shared(first: Str, second: Str, nights: [List<Span>]) -> Int {
  nights.sum(spans => if spans.any(span => span.name == second) {
    spans.count(span => span.name == first)
  } else {
    0
  })
}

spec fn nights_in_turn(first: Str, second: Str, nights: [List<Span>]) -> Int {
  nights.sum(spans => match spans.first_where(span => span.name == second) {
    some(b) => spans.count(a => a.name == first and a.start < b.start and a.end <= b.start)
    none => 0
  })
}

spec fn are_scores_against(name: Str, scores: Map<Text, Int>, nights: [List<Span>]) -> Bool {
  every other: Text {
    (scores.get(other) else 0)
      == 10 * nights_in_turn(other, name, nights) - 9 * nights_shared(other, name, nights)
  }
}

// Each night that has both jobs adds 1 if the other came first, and takes off 9 if it didn't. So
// the other's score is zero or more just when it came first on nine nights in ten.
fn scores_against(name: Str, nights: [List<Span>]) -> Map<Text, Int> {
  claim are_scores_against(name, result, nights)

  var scores = Map<Text, Int>()
  for done, spans in nights {
    invariant are_scores_against(name, scores, nights[..done])

    later = spans.first_where(span => span.name == name) else continue
    spec before = scores
    for at, other in spans {
      invariant every job: Text {
        (scores.get(job) else 0)
          == (before.get(job) else 0)
            + 10 * spans[..at].count(
              a => a.name == job and a.start < later.start and a.end <= later.start
            )
            - 9 * spans[..at].count(a => a.name == job)
      }

      scores.get_or_insert(other.name, 0) += if other.precedes(later) { 1 } else { -9 }
    }
  }

  scores
}

// For each job, this has the scores of the others that it has shared a night with.
pub type Habits { scores: Map<Text, Map<Text, Int>> }

pub spec fn Habits.are_from(self, nights: [List<Span>]) -> Bool {
  every name, against in @scores { are_scores_against(name, against, nights) }
}

pub fn habits_of(nights: [List<Span>]) -> Habits {
  claim result.are_from(nights)

  var scores = Map<Text, Map<Text, Int>>()
  for spans in nights {
    for span in spans {
      if not scores.has(span.name) { scores[span.name] = scores_against(span.name, nights) }
    }
  }

  Habits { scores }
}

spec fn Habits.follows(self, later: Span, earlier: Span) -> Bool {
  earlier.start < later.start
    and earlier.end <= later.start
    and @scores.get(later.name) is some(against)
    and (against.get(earlier.name) else 0) >= 0
}

// Returns the positions of the jobs that this one follows.
fn Habits.followed_by(self, job: Span, spans: [Span]) -> List<Int> {
  claim every at: Int {
    result.has(at) == (0 <= at < spans.size and @follows(job, spans[at]))
  }

  scores = @scores.get(job.name) else panic("the night is one of those that the habits are from")
  List
    .filled_by(spans.size, at => at)
    .filter(at => spans[at].precedes(job) and (scores.get(spans[at].name) else 0) >= 0)
}

// These are positions in the night. `last` is the one of `jobs` that ended last.
pub data Wait { jobs: List<Int>, last: Int }

// Returns none for a job that starts by the clock.
pub fn Habits.wait_of(self, job: Span, spans: [Span]) -> Wait? {
  claim (result is not none)
    == any other in spans { @follows(job, other) and job.start - other.end <= 15 * 60 }
  claim if result is some(wait) {
    (every at: Int {
      wait.jobs.has(at) == (0 <= at < spans.size and @follows(job, spans[at]))
    })
      and wait.jobs.has(wait.last)
      and every at in wait.jobs { not spans[at].outlasts(spans[wait.last]) }
  }

  jobs = @followed_by(job, spans)
  last = try last_to_end(jobs, spans)
  if job.start - spans[last].end > longest_gap { none } else { Wait { jobs, last } }
}
