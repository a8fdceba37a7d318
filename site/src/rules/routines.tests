// Compares chains and wins with a slow, plain reading of their rules, on drawn nights.
import ../testing/pastes { london, weekdays }
import ./calendar { Calendar }
import ./nights { JobNight, gather_nights }
import ./runs { Run }

// Times are in steps of five minutes, so that ties and gaps of just 15 minutes are common.
type Steps = Int where 0 <= it <= 5
type Name = a | b | c | d | e
data Attempt { name: Name, after_last: Bool, delay: Steps, length: Steps, has_failed: Bool }
type Batch = List<Attempt> where 1 <= it.size <= 8

// Most nights run the usual batch, so that some orders hold on nine in ten and others just miss.
type Position = Int where 0 <= it < 16
data Upset { night: Position, batch: Batch, may_fail: Bool }
type Upsets = List<Upset> where it.size <= 4

fn runs_from(evening: Moment, batch: [Attempt], may_fail: Bool) -> List<Run> {
  var runs = List<Run>()
  for attempt in batch {
    ready = if attempt.after_last { runs.last()?.end } else { runs.last()?.start }
    start = (ready else evening) + 5m * attempt.delay
    end = start + 5m * attempt.length
    is_retried = batch[runs.size + 1..].any(later => later.name == attempt.name)
    has_failed = attempt.has_failed and (is_retried or may_fail)
    runs.push(Run { job: attempt.name.name, start, end, has_failed })
  }

  runs
}

// There are twelve ordinary nights and four after a weekend. Some end after opening time.
fn drawn_nights(usual: Batch, upsets: Upsets) -> List<Night> {
  dates = weekdays(first: "2026-01-05", last: "2026-01-26")
  var runs = List<Run>()
  for i, date in dates {
    upset = upsets.first_where(other => other.night == i)
    evening = date.start_of_day() + 29h + 30m * (i % 4)
    runs.append(runs_from(evening, upset?.batch else usual, upset?.may_fail else false))
  }

  gather_nights(runs, Calendar {}, london())
}

fn start(job: JobNight) -> Moment { job.attempts.map(run => run.start).sorted()[0] }
fn end(job: JobNight) -> Moment { job.attempts.map(run => run.end).sorted().reversed()[0] }
fn came_first(a: JobNight, b: JobNight) -> Bool { start(a) < start(b) and end(a) <= start(b) }

fn follows(b: JobNight, a: JobNight, alike: [Night]) -> Bool {
  outcomes = alike.filter_map(night => came_first(try night.job(a.name), try night.job(b.name)))
  came_first(a, b) and 10 * outcomes.count(it => it) >= 9 * outcomes.size
}

fn waits_for(b: JobNight, night: Night, alike: [Night]) -> List<JobNight> {
  followed = night.jobs.filter(a => follows(b, a, alike))
  if followed.any(a => start(b) - end(a) <= 15m) { followed } else { [] }
}

fn ended_last(jobs: [JobNight]) -> JobNight? {
  latest = jobs.filter(job => jobs.all(other => end(other) <= end(job)))
  earliest = latest.filter(job => latest.all(other => start(job) <= start(other)))
  earliest.sorted_by(job => job.name).first()
}

fn plain_chain(night: Night, alike: [Night]) -> List<JobNight> {
  var chain = List<JobNight>(), choices = copy night.jobs
  while ended_last(choices) is some(job) {
    choices = waits_for(job, night, alike)
    chain.push(job)
  }

  chain.reversed()
}

// Looks at each five minutes in turn, and returns the seconds of work, failures and waiting.
fn plain_split(chain: [JobNight]) -> (Int, Int, Int) {
  var work = 0, failed = 0, waiting = 0, now = start(chain[0])
  while now < end(chain[chain.size - 1]) {
    running = chain.flat_map(job => job.attempts).filter(run => run.start <= now < run.end)
    if running.is_empty() {
      waiting += 300
    } else if running.all(run => run.has_failed) {
      failed += 300
    } else {
      work += 300
    }

    now += 5m
  }

  (work, failed, waiting)
}

fn finished_like(night: Night, nights: [Night]) -> List<Night> {
  nights.filter(other => other.kind == night.kind and other.is_finished())
}

test "each finished night has the chain that the rules give, split as they say" (
  usual: Batch,
  upsets: Upsets,
) {
  nights = drawn_nights(usual, upsets)
  routines = routines_of(nights)
  for night in nights {
    found = schedule_for(night, routines)
    expect (found is not none) == night.is_finished()
    schedule = found else continue
    chain = plain_chain(night, finished_like(night, nights))
    expect schedule.chain_names() == chain.map(job => job.name)
    split = schedule.split(night)
    expect (split.work, split.failed, split.waiting) == plain_split(chain)
  }
}

// Replays the jobs one at a time, taking any whose turn has come, and returns the seconds won.
fn plain_win(night: Night, alike: [Night], cuts: Cuts) -> Int {
  var ends = Map<Text, Moment>()
  while ends.size < night.jobs.size {
    for job in night.jobs {
      awaited = waits_for(job, night, alike)
      if not awaited.all(other => ends.has(other.name)) { continue }
      new_start = match ended_last(awaited) {
        some(last) =>
          latest_of(awaited.filter_map(other => ends.get(other.name))) + (start(job) - end(last))
        none => start(job)
      }

      attempt = job.attempts[job.attempts.size - 1]
      cut = min(1s * (cuts.get(job.name) else 0), attempt.end - attempt.start)
      ends[job.name] = new_start + (end(job) - start(job)) - cut
    }
  }

  (night.end - latest_of(ends.values())).seconds()
}

fn latest_of(ends: [Moment]) -> Moment { ends.sorted().reversed()[0] }

type Minutes = Int where 0 <= it <= 30
type Plan = List<(Name, Minutes)> where it.size <= 5

test "nights and kinds win what the rules give, and as many late nights are on time" (
  usual: Batch,
  upsets: Upsets,
  plan: Plan,
) {
  var cuts = Cuts()
  for (job, minutes) in plan { cuts[job.name] = 60 * minutes }
  nights = drawn_nights(usual, upsets)
  routines = routines_of(nights)
  for routine in routines {
    own = nights.filter(night => night.kind == routine.kind and night.is_finished())
    wins = own.map(night => plain_win(night, own, cuts))
    expect own.map(
      night => night_win(schedule_for(night, routines) else panic("it finished"), cuts)
    ) == wins
    if own.size >= 5 { expect routine.win(cuts) == wins.last_items(5).sorted()[2] }

    late = List.filled_by(own.size, i => i).filter(i => own[i].end > own[i].deadline)
    expect routine.late.size == late.size
    expect routine.rescued(cuts) == late.count(i => own[i].end - 1s * wins[i] <= own[i].deadline)
  }
}
