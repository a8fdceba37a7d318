// Draws a batch that fails and is picked up the next day, and knows which night each attempt is
// for.
import random
import ../testing/pastes { london, utc }
import ./calendar { Calendar }
import ./nights { Night, gather_nights }
import ./runs { Run }

type Place = Int where 0 <= it <= 3
type Tries = Int where 0 <= it <= 2
type Minutes = Int where 0 <= it <= 30
type Wait = Int where 0 <= it <= 240

// Four jobs run in turn, and the one at `failing` stops the batch. From `wait` minutes after noon
// it's tried again, and the rest follow it. The next batch may have false starts of its own.
data Recovery {
  failing: Place,
  wait: Wait,
  failed_reruns: Tries,
  false_starts: Tries,
  minutes: Minutes,
  seed: u8,
}

// A job that takes no time shares its start with the next.
fn in_turn(start: Moment, minutes: Int, attempts: [(Text, Bool)]) -> List<Run> {
  var runs = List<Run>(), ready = start
  for (job, has_failed) in attempts {
    end = ready + 1m * if has_failed { 5 } else { minutes }
    runs.push(Run { job, start: ready, end, has_failed })
    ready = end
  }

  runs
}

fn succeeding(jobs: [Text]) -> List<(Text, Bool)> { jobs.map(job => (job, false)) }
fn sorted(runs: [Run]) -> List<Run> { runs.sorted_by(run => (run.start, run.job[..])) }
fn attempts_of(night: Night) -> List<Run> { sorted(night.jobs.flat_map(job => job.attempts)) }

test "each attempt is in the night that it was run for, and in no other" (drawn: Recovery) {
  var jobs: List<Text> = ["A", "B", "C", "D"], rng = random.new(drawn.seed)
  rng.shuffle(edit jobs)
  failure = (jobs[drawn.failing], true)
  stopped = in_turn(utc("2026-03-10 22:00"), 20, succeeding(jobs[..drawn.failing]) + [failure])
  rerun = in_turn(
    utc("2026-03-11 12:00") + 1m * drawn.wait,
    drawn.minutes,
    List.filled(drawn.failed_reruns, failure) + succeeding(jobs[drawn.failing..]),
  )

  next = in_turn(
    utc("2026-03-11 22:00"),
    20,
    List.filled(drawn.false_starts, (jobs[0], true)) + succeeding(jobs),
  )

  // Without its own batch after it, a rerun can't be told from the next night.
  (parts, expected) = each(
    (stopped + rerun + next, [stopped + rerun, next]),
    (stopped + next, [stopped, next]),
    (stopped + rerun, [stopped, rerun]),
  )

  var runs = parts
  rng.shuffle(edit runs)
  expect gather_nights(runs, Calendar {}, london()).map(night => attempts_of(night))
    == expected.map(night => sorted(night))
}
