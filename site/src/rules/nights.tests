import random
import ../testing/pastes { london, on, utc }
import ./reading { read_runs }

fn nights(text: Str) -> List<Night> {
  reading = read_runs(text, london().zone)
  expect reading.problems.is_empty()
  gather_nights(reading.runs, Calendar {}, london())
}

fn outline(text: Str) -> List<Text> {
  nights(text).map(night => "{night.date} {night.jobs.map(job => job.name).join(" ")}")
}

const turn_of_month = """
  A,2026-03-31 21:00,2026-03-31 23:50
  B,2026-03-31 23:50,2026-04-01 05:00
  C,2026-04-01 00:10,2026-04-01 01:00
  A,2026-04-01 21:00,2026-04-01 22:00
  """

test "a run after midnight belongs to the night before, even in a new month" {
  expect outline(turn_of_month) == ["2026-03-31 A B C", "2026-04-01 A"]
  expect nights(turn_of_month).map(night => night.kind) == [:month_end, :ordinary]
}

test "the margin runs from the job that ends last, and not the one that starts last" {
  night = nights(turn_of_month)[0]
  expect night.margin() == 2 * 3600 and night.seconds() == 8 * 3600
}

test "the order of the pasted lines doesn't change the nights" (seed: u8) {
  var lines = turn_of_month.lines().map(line => Text(line)), rng = random.new(seed)
  rng.shuffle(edit lines)
  expect nights(lines.join("\n")) == nights(turn_of_month)
}

test "a batch that's held up until after midnight keeps its date" {
  expect outline("A,2026-03-11 00:20,2026-03-11 01:00") == ["2026-03-10 A"]
}

test "a batch that runs past the cutover keeps its last jobs, but not the next batch" {
  text = """
    A,2026-03-10 21:00,2026-03-10 22:00
    B,2026-03-10 22:00,2026-03-11 11:40,failed
    B,2026-03-11 12:30,2026-03-11 19:00
    C,2026-03-11 19:00,2026-03-11 20:30
    A,2026-03-11 21:00,2026-03-11 22:00
    B,2026-03-11 22:00,2026-03-11 23:00
    """
  expect outline(text) == ["2026-03-10 A B C", "2026-03-11 A B"]
  expect nights(text)[0].is_late() and nights(text)[0].margin() == -(13 * 3600 + 1800)
}

test "a late batch can pause for two hours, and not a second more" {
  late = "A,2026-03-10 21:00,2026-03-11 11:00"
  expect outline("{late}\nB,2026-03-11 13:00:00,2026-03-11 14:00") == ["2026-03-10 A B"]
  expect outline("{late}\nB,2026-03-11 13:00:01,2026-03-11 14:00")
    == ["2026-03-10 A", "2026-03-11 B"]
}

test "a job that failed last night is not retried by running tonight" {
  text = "A,2026-03-10 21:00,2026-03-10 22:00,failed\nA,2026-03-11 21:00,2026-03-11 22:00"
  expect nights(text).map(night => night.is_finished()) == [false, true]
  expect nights(text)[0].jobs[0].seconds() is none and nights(text)[0].jobs[0].retries() == 0
}

test "a retry adds to the night, but not to the job's own time" {
  night = nights("""
    A,2026-03-10 21:00,2026-03-10 21:20,failed
    A,2026-03-10 21:30,2026-03-10 21:35,failed
    A,2026-03-10 22:00,2026-03-10 23:00,ok
    """)[0]
  expect night.jobs[0].seconds() == 3600 and night.jobs[0].retries() == 2
  expect night.seconds() == 7200 and night.is_finished()
}

test "a clock change alters neither a night's length nor its margin" {
  spring = nights("A,2026-03-28 22:00,2026-03-29 00:30\nB,2026-03-29 00:30,2026-03-29 00:45")[0]
  expect spring.date == on("2026-03-28") and spring.margin() == 5 * 3600 + 900
  autumn = nights("A,2026-10-24 22:00,2026-10-25 03:00")[0]
  expect autumn.seconds() == 6 * 3600 and autumn.margin() == 4 * 3600
}

test "a batch that ends on the stroke of opening is not late" {
  expect not nights("A,2026-03-10 21:00,2026-03-11 07:00:00")[0].is_late()
  expect nights("A,2026-03-10 21:00,2026-03-11 07:00:01")[0].is_late()
}

// A runs on each of these Wednesdays, and B on those that are marked. B also runs on each Monday.
test "a job is missing just when it ran on the five like nights before the latest" {
  (pattern, missing) = each(
    ("BBBBB-", "B"),
    ("-BBFBB-", "B"),
    ("BBBB-", ""),
    ("B-BBBB-", ""),
    ("BBBBB--", ""),
    ("BBBBBB", ""),
  )

  var text = ""
  for week, mark in pattern.bytes {
    start = utc("2026-01-07 22:00") + 168h * week
    text.add("A,{start},{start + 1h}\nB,{start - 48h},{start - 47h}\n")
    if mark != '-' {
      text.add("B,{start},{start + 1h},{if mark == 'F' { "failed" } else { "ok" }}\n")
    }
  }

  found = nights(text)
  expect found.flat_map(night => night.missing).join(" ") == missing
  expect found.last()?.is_finished() == missing.is_empty()
}

const failed_overnight = """
  A,2026-03-10 21:00,2026-03-10 22:00
  B,2026-03-10 22:00,2026-03-10 22:10,failed
  """

const next_batch = "A,2026-03-11 21:00,2026-03-11 22:00\nB,2026-03-11 22:00,2026-03-11 23:00"

fn attempt_counts(between: Str) -> List<Int> {
  nights("{failed_overnight}\n{between}\n{next_batch}")
    .map(night => night.jobs.sum(job => job.attempts.size))
}

test "the two-hour rule goes on from a rerun" {
  rerun = "B,2026-03-11 14:00,2026-03-11 15:00"
  expect attempt_counts("{rerun}\nC,2026-03-11 17:00:00,2026-03-11 18:00") == [4, 2]
  expect attempt_counts("{rerun}\nC,2026-03-11 17:00:01,2026-03-11 18:00") == [3, 3]
}

test "a job can be rerun more than once, however long each pause is" {
  expect attempt_counts(
    "B,2026-03-11 13:00,2026-03-11 13:05,failed\nB,2026-03-11 18:00,2026-03-11 19:00"
  ) == [4, 2]
}

test "a rerun that the times can't settle is the next night's" {
  between = each(
    // The job never failed, or it had already succeeded.
    "C,2026-03-11 14:00,2026-03-11 15:00\nC,2026-03-11 23:00,2026-03-11 23:30",
    "A,2026-03-11 14:00,2026-03-11 15:00\nA,2026-03-11 15:00,2026-03-11 16:00",
    // The next night has begun, or begins at the same instant.
    "A,2026-03-11 13:00,2026-03-11 14:00\nB,2026-03-11 14:00,2026-03-11 15:00",
    "A,2026-03-11 14:00,2026-03-11 15:00\nB,2026-03-11 14:00,2026-03-11 15:00",
    // It only succeeds in the next batch.
    "B,2026-03-11 14:00,2026-03-11 14:05,failed\nB,2026-03-11 15:00,2026-03-11 15:05,failed",
  )
  expect attempt_counts(between) == [2, 4]
}

test "a rerun keeps its own date if it's two dates on, or its job only starts again on a later date" {
  (rerun, again) = each(("12", "12"), ("11", "12"))
  found = outline("""
    {failed_overnight}
    B,2026-03-{rerun} 14:00,2026-03-{rerun} 15:00
    B,2026-03-{again} 22:00,2026-03-{again} 23:00
    """)
  expect found[1] == "2026-03-{rerun} B"
}
