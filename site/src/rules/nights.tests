import random
import ../testing/pastes { london, nights_in, on, outline, utc }
import ./reading { read_runs }

const turn_of_month = """
  A,2026-03-31 21:00,2026-03-31 23:50
  B,2026-03-31 23:50,2026-04-01 05:00
  C,2026-04-01 00:10,2026-04-01 01:00
  A,2026-04-01 21:00,2026-04-01 22:00
  """

test "a run after midnight belongs to the night before, even in a new month" {
  expect outline(turn_of_month) == ["2026-03-31 A B C", "2026-04-01 A"]
  expect nights_in(turn_of_month).map(night => night.kind) == [:month_end, :ordinary]
}

test "the margin runs from the job that ends last, and not the one that starts last" {
  night = nights_in(turn_of_month)[0]
  expect night.margin() == 2 * 3600 and night.seconds() == 8 * 3600
}

test "the order of the pasted lines doesn't change the nights" (seed: u8) {
  var lines = turn_of_month.lines().map(line => Text(line)), rng = random.new(seed)
  rng.shuffle(edit lines)
  expect nights_in(lines.join("\n")) == nights_in(turn_of_month)
}

test "a retry adds to the night, but not to the job's own time" {
  night = nights_in("""
    A,2026-03-10 21:00,2026-03-10 21:20,failed
    A,2026-03-10 21:30,2026-03-10 21:35,failed
    A,2026-03-10 22:00,2026-03-10 23:00,ok
    """)[0]
  expect night.jobs[0].seconds() == 3600 and night.jobs[0].retries() == 2
  expect night.seconds() == 7200 and night.is_finished()
}

test "a clock change alters neither a night's length nor its margin" {
  spring = nights_in("A,2026-03-28 22:00,2026-03-29 00:30\nB,2026-03-29 00:30,2026-03-29 00:45")[0]
  expect spring.date == on("2026-03-28") and spring.margin() == 5 * 3600 + 900
  autumn = nights_in("A,2026-10-24 22:00,2026-10-25 03:00")[0]
  expect autumn.seconds() == 6 * 3600 and autumn.margin() == 4 * 3600
}

test "a batch that ends on the stroke of opening is not late" {
  expect not nights_in("A,2026-03-10 21:00,2026-03-11 07:00:00")[0].is_late()
  expect nights_in("A,2026-03-10 21:00,2026-03-11 07:00:01")[0].is_late()
}

// A runs on each of these Wednesdays, and B on those that are marked. B also runs on each Monday.
test "a job is missing just when it ran on the five like nights before the latest" {
  (pattern, missing) = each(
    ("BBBBB-", "B"),
    ("-BBFBB-", "B"),
    ("BBBB-", ""),
    ("B-BBBB-", ""),
    ("BBBBB--", ""),
    ("BBBBBB", ""),
  )

  var text = ""
  for week, mark in pattern.bytes {
    start = utc("2026-01-07 22:00") + 168h * week
    text.add("A,{start},{start + 1h}\nB,{start - 48h},{start - 47h}\n")
    if mark != '-' {
      text.add("B,{start},{start + 1h},{if mark == 'F' { "failed" } else { "ok" }}\n")
    }
  }

  found = nights_in(text)
  expect found.flat_map(night => night.missing).join(" ") == missing
  expect found.last()?.is_finished() == missing.is_empty()
}

// The last test draws one job's attempts in whole minutes, and pastes them in any order and any
// number of times.

type Minutes = Int where 0 <= it <= 2
type Copies = Int where 1 <= it <= 3
data Attempt { minutes: Minutes, has_failed: Bool, copies: Copies }
type Attempts = List<Attempt> where 1 <= it.size <= 8

fn is_instant(attempt: Attempt) -> Bool { attempt.has_failed and attempt.minutes == 0 }

test "each attempt is in its night once, in the order that they ran" (drawn: Attempts, seed: u8) {
  var ran = List<Run>(), lines = List<Text>(), start = utc("2026-03-10 22:00")
  for i, attempt in drawn {
    end = start + 1m * attempt.minutes
    ran.push(Run { job: "A", start, end, has_failed: attempt.has_failed })
    status = if attempt.has_failed { "failed" } else { "ok" }
    lines.append(List.filled(attempt.copies, "A,{start},{end},{status}"))

    // Two such failures in one minute would be the same line.
    is_retried_at_once = is_instant(attempt) and drawn.get(i + 1).map(is_instant) == false
    start = if is_retried_at_once { end } else { max(end, start + 1m) }
  }

  var rng = random.new(seed)
  rng.shuffle(edit lines)
  reading = read_runs(lines.join("\n"), london().zone)
  expect reading.problems.size == lines.size - ran.size
  expect gather_nights(reading.runs, Calendar {}, london())[0].jobs[0].attempts == ran
}
