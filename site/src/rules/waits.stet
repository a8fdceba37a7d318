// Reads who waits for whom from the times that the jobs ran, since an export doesn't say.
import ./nights { JobNight, Night }

// A job that starts more than this many seconds after those it follows starts by the clock.
const longest_gap = 900

// A job's night, from its first start to its last end, in seconds since 1970. `last_attempt` is
// how long that one took.
pub data JobSpan { name: Text, start: Int, end: Int, last_attempt: Int }
  where 0 <= last_attempt <= end - start

pub spec fn JobSpan.is_of(self, job: JobNight) -> Bool {
  @name == job.name
    and (every run in job.attempts { @start <= run.start.seconds() and run.end.seconds() <= @end })
    and (any run in job.attempts { run.start.seconds() == @start })
    and (any run in job.attempts { run.end.seconds() == @end })
    and job.attempts.last() is some(last)
    and @last_attempt == last.end.seconds() - last.start.seconds()
}

fn span_of(job: JobNight) -> JobSpan {
  claim result.is_of(job)

  last = job.attempts.last() else panic("a job has an attempt")
  JobSpan {
    name: job.name,
    start: job.attempts.map(run => run.start.seconds()).min() else panic("a job has an attempt"),
    end: job.attempts.map(run => run.end.seconds()).max() else panic("a job has an attempt"),
    last_attempt: last.end.seconds() - last.start.seconds(),
  }
}

pub spec fn have_no_job_twice(spans: [JobSpan]) -> Bool {
  every i, span in spans {
    every j in 0..i { spans[j].name != span.name }
  }
}

// They're in order of start, so a job comes after all that it could wait for.
pub fn spans_of(night: Night) -> List<JobSpan> {
  claim result.size == night.jobs.size and result.is_sorted_by(span => span.start)
  claim if night.has_no_job_twice() { have_no_job_twice(result) }
  claim every job in night.jobs {
    any span in result { span.is_of(job) }
  }

  claim every span in result {
    any job in night.jobs { span.is_of(job) }
  }

  night.jobs.map(job => span_of(job)).sorted_by(span => span.start)
}

fn JobSpan.precedes(self, later: JobSpan) -> Bool { @start < later.start and @end <= later.start }

// It ended later than the other, or as late and wins the tie.
pub spec fn JobSpan.outlasts(self, other: JobSpan) -> Bool {
  @end > other.end
    or (@end == other.end and @start < other.start)
    or (@end == other.end and @start == other.start and @name < other.name)
}

// Returns whichever of these positions has the job that ended last.
pub fn last_to_end(positions: [Int], spans: [JobSpan]) -> Int? {
  claim (result is none) == positions.is_empty()
  claim if result is some(last) {
    positions.has(last) and every other in positions { not spans[other].outlasts(spans[last]) }
  }

  positions.min_by(at => (-spans[at].end, spans[at].start, spans[at].name[..]))
}

// These count the nights that have both jobs, and those of them on which `first` came first. No
// night has a job twice.
spec fn nights_shared(first: Str, second: Str, nights: [List<JobSpan>]) -> Int {
  nights.sum(spans => if spans.any(span => span.name == second) {
    spans.count(span => span.name == first)
  } else {
    0
  })
}

spec fn nights_in_turn(first: Str, second: Str, nights: [List<JobSpan>]) -> Int {
  nights.sum(spans => match spans.first_where(span => span.name == second) {
    some(b) => spans.count(a => a.name == first and a.start < b.start and a.end <= b.start)
    none => 0
  })
}

// Gives each job a number, since a night can have thousands, and every pair of them is compared.
type Roster { numbers: Map<Text, Int> = Map() }
  claim every name, number in @numbers {
    0 <= number < @numbers.size and every other, its in @numbers { its != number or other == name }
  }

fn Roster.add(edit self, name: Str) {
  if not @numbers.has(name) { @numbers[name] = @numbers.size }
}

spec fn Roster.has_numbered(self, spans: [JobSpan], numbers: [Int]) -> Bool {
  numbers.size == spans.size and every at, span in spans { @numbers.get(span.name) == numbers[at] }
}

fn Roster.number(self, spans: [JobSpan]) -> List<Int> {
  claim @has_numbered(spans, result)

  spans.map(span => @numbers.get(span.name) else panic("the night's jobs are on the roster"))
}

// `leads` says for each job, by its number, whether it usually comes before this one.
spec fn Roster.tells_leaders(self, name: Str, leads: [Bool], nights: [List<JobSpan>]) -> Bool {
  every other, number in @numbers {
    leads.get(number)
      == (10 * nights_in_turn(other, name, nights) >= 9 * nights_shared(other, name, nights))
  }
}

// Each night that has both jobs adds 1 if the other came first, and takes off 9 if it didn't. So
// the other's score is zero or more just when it came first on nine nights in ten.
fn Roster.leaders_of(
  self,
  name: Str,
  nights: [List<JobSpan>],
  numbered: [List<Int>],
) -> List<Bool> {
  proved require numbered.size == nights.size
    and every i, spans in nights { @has_numbered(spans, numbered[i]) }
  claim @tells_leaders(name, result, nights)

  var scores = List.filled(@numbers.size, 0)
  for done, spans in nights {
    invariant scores.size == @numbers.size and every job, number in @numbers {
      scores[number]
        == 10 * nights_in_turn(job, name, nights[..done])
          - 9 * nights_shared(job, name, nights[..done])
    }

    later = spans.first_where(span => span.name == name) else continue
    spec before = scores
    for at, other in spans {
      invariant scores.size == @numbers.size and every job, number in @numbers {
        scores[number]
          == before[number]
            + 10 * spans[..at].count(
              a => a.name == job and a.start < later.start and a.end <= later.start
            )
            - 9 * spans[..at].count(a => a.name == job)
      }

      scores[numbered[done][at]] += if other.precedes(later) { 1 } else { -9 }
    }
  }

  scores.map(score => score >= 0)
}

// Which jobs usually come before each one, on the nights of one kind.
pub type Habits { roster: Roster, leaders: Map<Text, List<Bool>> }

pub spec fn Habits.are_from(self, nights: [List<JobSpan>]) -> Bool {
  every name, leads in @leaders { @roster.tells_leaders(name, leads, nights) }
}

pub fn habits_of(nights: [List<JobSpan>]) -> Habits {
  claim result.are_from(nights)

  var roster = Roster {}
  for spans in nights {
    for span in spans { roster.add(span.name) }
  }

  numbered = nights.map(spans => roster.number(spans))
  var leaders = Map<Text, List<Bool>>()
  for name, _ in roster.numbers { leaders[name] = roster.leaders_of(name, nights, numbered) }

  Habits { roster, leaders }
}

spec fn Habits.follows(self, later: JobSpan, earlier: JobSpan) -> Bool {
  earlier.start < later.start
    and earlier.end <= later.start
    and @leaders.get(later.name) is some(leads)
    and @roster.numbers.get(earlier.name) is some(number)
    and leads.get(number) == true
}

// These are positions in the night. `last` is the one of `jobs` that ended last.
pub data Wait { jobs: List<Int>, last: Int }

// The job waits for just those that it follows, unless none ended within 15 minutes of its start.
pub spec fn Habits.explain(self, job: JobSpan, entry: Wait?, spans: [JobSpan]) -> Bool {
  is_close = any other in spans { @follows(job, other) and job.start - other.end <= 15 * 60 }
  wait = entry else return not is_close
  is_close
    and (every at: Int {
      wait.jobs.has(at) == (0 <= at < spans.size and @follows(job, spans[at]))
    })
    and wait.jobs.has(wait.last)
    and every at in wait.jobs { not spans[at].outlasts(spans[wait.last]) }
}

fn Habits.wait_of(self, job: JobSpan, spans: [JobSpan], numbers: [Int]) -> Wait? {
  proved require @roster.has_numbered(spans, numbers)
  claim @explain(job, result, spans)

  leads = @leaders.get(job.name) else panic("the night's jobs are on the roster")
  var jobs = List<Int>()
  for done, other in spans {
    invariant every at: Int {
      jobs.has(at) == (0 <= at < done and @follows(job, spans[at]))
    }

    if other.precedes(job) and leads[numbers[done]] { jobs.push(done) }
  }

  last = try last_to_end(jobs, spans)
  if job.start - spans[last].end > longest_gap { none } else { Wait { jobs, last } }
}

// Returns what each job waits for, which is none if it starts by the clock. The night is one of
// those that the habits are from.
pub fn Habits.waits_in(self, spans: [JobSpan]) -> List<Wait?> {
  claim result.size == spans.size and every i, job in spans { @explain(job, result[i], spans) }

  numbers = @roster.number(spans)
  spans.map(job => @wait_of(job, spans, numbers))
}
