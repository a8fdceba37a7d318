// Each job is its name, and the minutes at which it starts and ends.
fn night(jobs: [(Str, Int, Int)]) -> List<JobSpan> {
  jobs.map(((name, start, end)) => JobSpan {
    name,
    start: 60 * start,
    end: 60 * end,
    last_attempt: 0,
  })
}

// Names those that the last job of the last night waits for, and then the one that ended last.
fn awaited(nights: [List<JobSpan>]) -> Text {
  spans = nights[nights.size - 1]
  wait = habits_of(nights).waits_in(spans)[spans.size - 1] else return "the clock"
  "{wait.jobs.map(at => spans[at].name).join("")}, then {spans[wait.last].name}"
}

const in_turn = night([("A", 0, 60), ("B", 60, 90)])
const side_by_side = night([("A", 0, 61), ("B", 60, 90)])

test "a job follows another on nine in ten of the nights that have both" {
  expect awaited([side_by_side] + [in_turn].repeat(9)) == "A, then A"
  expect awaited([side_by_side] + [in_turn].repeat(8)) == "the clock"
  expect awaited([side_by_side].repeat(2) + [in_turn].repeat(17)) == "the clock"

  apart = [night([("A", 0, 61)]), night([("B", 0, 90)])].repeat(20)
  expect awaited(apart + [in_turn]) == "A, then A"
  expect awaited(apart + [side_by_side] + [in_turn].repeat(8)) == "the clock"
}

test "a job follows another only if it came after it on this night too" {
  expect awaited([in_turn].repeat(30) + [side_by_side]) == "the clock"
}

test "a job that took no time isn't followed by one that starts with it" {
  expect awaited([night([("A", 5, 5), ("B", 5, 9)])]) == "the clock"
  expect awaited([night([("A", 5, 5), ("B", 6, 6)])]) == "A, then A"
}

test "a job waits for all that it follows, unless the last ended over 15 minutes before" {
  earlier = night([("A", 0, 10), ("B", 0, 60)])
  start = 75 * 60
  expect awaited([earlier + [JobSpan { name: "C", start, end: 9000, last_attempt: 0 }]])
    == "AB, then B"
  expect awaited([earlier + [JobSpan { name: "C", start: start + 1, end: 9000, last_attempt: 0 }]])
    == "the clock"
}

test "a tie for the last to end goes to the earlier start, and then the first name" {
  expect awaited([night([("B", 0, 60), ("A", 1, 60), ("C", 60, 70)])]) == "BA, then B"
  expect awaited([night([("B", 0, 60), ("A", 0, 60), ("C", 60, 70)])]) == "BA, then A"
}
