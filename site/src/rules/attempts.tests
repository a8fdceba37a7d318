// Draws one job's attempts in whole minutes, and pastes them in any order and any number of times.
import random
import ../testing/pastes { london, utc }
import ./calendar { Calendar }
import ./nights { gather_nights }
import ./reading { read_runs }
import ./runs { Run }

type Minutes = Int where 0 <= it <= 2
type Copies = Int where 1 <= it <= 3
data Attempt { minutes: Minutes, has_failed: Bool, copies: Copies }
type Attempts = List<Attempt> where 1 <= it.size <= 8

fn is_instant(attempt: Attempt) -> Bool { attempt.has_failed and attempt.minutes == 0 }

test "each attempt is in its night once, in the order that they ran" (drawn: Attempts, seed: u8) {
  var ran = List<Run>(), lines = List<Text>(), start = utc("2026-03-10 22:00")
  for i, attempt in drawn {
    end = start + 1m * attempt.minutes
    ran.push(Run { job: "A", start, end, has_failed: attempt.has_failed })
    status = if attempt.has_failed { "failed" } else { "ok" }
    lines.append(List.filled(attempt.copies, "A,{start},{end},{status}"))

    // Two such failures in one minute would be the same line.
    is_retried_at_once = is_instant(attempt) and drawn.get(i + 1).map(is_instant) == false
    start = if is_retried_at_once { end } else { max(end, start + 1m) }
  }

  var rng = random.new(seed)
  rng.shuffle(edit lines)
  reading = read_runs(lines.join("\n"), london().zone)
  expect reading.problems.size == lines.size - ran.size
  expect gather_nights(reading.runs, Calendar {}, london())[0].jobs[0].attempts == ran
}
