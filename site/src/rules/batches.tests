import random
import ../testing/pastes { london, nights_in, outline, utc }
import ./calendar { Calendar }
import ./nights { Night, gather_nights }

test "a batch that's held up until after midnight keeps its date" {
  expect outline("A,2026-03-11 00:20,2026-03-11 01:00") == ["2026-03-10 A"]
}

test "a batch that runs past the cutover keeps its last jobs, but not the next batch" {
  text = """
    A,2026-03-10 21:00,2026-03-10 22:00
    B,2026-03-10 22:00,2026-03-11 11:40,failed
    B,2026-03-11 12:30,2026-03-11 19:00
    C,2026-03-11 19:00,2026-03-11 20:30
    A,2026-03-11 21:00,2026-03-11 22:00
    B,2026-03-11 22:00,2026-03-11 23:00
    """
  expect outline(text) == ["2026-03-10 A B C", "2026-03-11 A B"]
  expect nights_in(text)[0].is_late() and nights_in(text)[0].margin() == -(13 * 3600 + 1800)
}

test "a late batch can pause for two hours, and not a second more" {
  late = "A,2026-03-10 21:00,2026-03-11 11:00"
  expect outline("{late}\nB,2026-03-11 13:00:00,2026-03-11 14:00") == ["2026-03-10 A B"]
  expect outline("{late}\nB,2026-03-11 13:00:01,2026-03-11 14:00")
    == ["2026-03-10 A", "2026-03-11 B"]
}

test "a job that failed last night is not retried by running tonight" {
  text = "A,2026-03-10 21:00,2026-03-10 22:00,failed\nA,2026-03-11 21:00,2026-03-11 22:00"
  expect nights_in(text).map(night => night.is_finished()) == [false, true]
  expect nights_in(text)[0].jobs[0].seconds() is none and nights_in(text)[0].jobs[0].retries() == 0
}

const failed_overnight = """
  A,2026-03-10 21:00,2026-03-10 22:00
  B,2026-03-10 22:00,2026-03-10 22:10,failed
  """

const next_batch = "A,2026-03-11 21:00,2026-03-11 22:00\nB,2026-03-11 22:00,2026-03-11 23:00"

fn attempt_counts(between: Str) -> List<Int> {
  nights_in("{failed_overnight}\n{between}\n{next_batch}")
    .map(night => night.jobs.sum(job => job.attempts.size))
}

test "the two-hour rule goes on from a rerun" {
  rerun = "B,2026-03-11 14:00,2026-03-11 15:00"
  expect attempt_counts("{rerun}\nC,2026-03-11 17:00:00,2026-03-11 18:00") == [4, 2]
  expect attempt_counts("{rerun}\nC,2026-03-11 17:00:01,2026-03-11 18:00") == [3, 3]
}

test "a job can be rerun more than once, however long each pause is" {
  expect attempt_counts(
    "B,2026-03-11 13:00,2026-03-11 13:05,failed\nB,2026-03-11 18:00,2026-03-11 19:00"
  ) == [4, 2]
}

test "a rerun that the times can't settle is the next night's" {
  between = each(
    // The job never failed, or it had already succeeded.
    "C,2026-03-11 14:00,2026-03-11 15:00\nC,2026-03-11 23:00,2026-03-11 23:30",
    "A,2026-03-11 14:00,2026-03-11 15:00\nA,2026-03-11 15:00,2026-03-11 16:00",
    // The next night has begun, or begins at the same instant.
    "A,2026-03-11 13:00,2026-03-11 14:00\nB,2026-03-11 14:00,2026-03-11 15:00",
    "A,2026-03-11 14:00,2026-03-11 15:00\nB,2026-03-11 14:00,2026-03-11 15:00",
    // It only succeeds in the next batch.
    "B,2026-03-11 14:00,2026-03-11 14:05,failed\nB,2026-03-11 15:00,2026-03-11 15:05,failed",
  )
  expect attempt_counts(between) == [2, 4]
}

test "a rerun keeps its own date if it's two dates on, or its job only starts again on a later date" {
  (rerun, again) = each(("12", "12"), ("11", "12"))
  found = outline("""
    {failed_overnight}
    B,2026-03-{rerun} 14:00,2026-03-{rerun} 15:00
    B,2026-03-{again} 22:00,2026-03-{again} 23:00
    """)
  expect found[1] == "2026-03-{rerun} B"
}

// The last test draws a batch that fails and is picked up the next day, and knows which night each
// attempt is for.

type Place = Int where 0 <= it <= 3
type Tries = Int where 0 <= it <= 2
type Minutes = Int where 0 <= it <= 30
type Wait = Int where 0 <= it <= 240

// Four jobs run in turn, and the one at `failing` stops the batch. From `wait` minutes after noon
// it's tried again, and the rest follow it. The next batch may have false starts of its own.
data Recovery {
  failing: Place,
  wait: Wait,
  failed_reruns: Tries,
  false_starts: Tries,
  minutes: Minutes,
  seed: u8,
}

// A job that takes no time shares its start with the next.
fn in_turn(start: Moment, minutes: Int, attempts: [(Text, Bool)]) -> List<Run> {
  var runs = List<Run>(), ready = start
  for (job, has_failed) in attempts {
    end = ready + 1m * if has_failed { 5 } else { minutes }
    runs.push(Run { job, start: ready, end, has_failed })
    ready = end
  }

  runs
}

fn succeeding(jobs: [Text]) -> List<(Text, Bool)> { jobs.map(job => (job, false)) }
fn sorted(runs: [Run]) -> List<Run> { runs.sorted_by(run => (run.start, run.job[..])) }
fn attempts_of(night: Night) -> List<Run> { sorted(night.jobs.flat_map(job => job.attempts)) }

test "each attempt is in the night that it was run for, and in no other" (drawn: Recovery) {
  var jobs: List<Text> = ["A", "B", "C", "D"], rng = random.new(drawn.seed)
  rng.shuffle(edit jobs)
  failure = (jobs[drawn.failing], true)
  stopped = in_turn(utc("2026-03-10 22:00"), 20, succeeding(jobs[..drawn.failing]) + [failure])
  rerun = in_turn(
    utc("2026-03-11 12:00") + 1m * drawn.wait,
    drawn.minutes,
    List.filled(drawn.failed_reruns, failure) + succeeding(jobs[drawn.failing..]),
  )

  next = in_turn(
    utc("2026-03-11 22:00"),
    20,
    List.filled(drawn.false_starts, (jobs[0], true)) + succeeding(jobs),
  )

  // Without its own batch after it, a rerun can't be told from the next night.
  (parts, expected) = each(
    (stopped + rerun + next, [stopped + rerun, next]),
    (stopped + next, [stopped, next]),
    (stopped + rerun, [stopped, rerun]),
  )

  var runs = parts
  rng.shuffle(edit runs)
  expect gather_nights(runs, Calendar {}, london()).map(night => attempts_of(night))
    == expected.map(night => sorted(night))
}
