import ../testing/pastes { attempt, on, runs_on }

// Returns the lines of a job that starts at 20:00 on each date in the first half of 2026.
fn nightly(job: Str, minutes: fn(Date) -> Int) -> Text {
  dates = on("2026-01-01").through(on("2026-06-30"))
  runs_on(dates, date => attempt(job, date, 1m * minutes(date), delay: -2h))
}

fn year_of(runs: Str) -> Year { Year.from_source(Source { runs }) else panic("it has runs") }

fn latest_peers(verdict: Verdict?) -> List<Date> {
  (verdict else panic("it has a verdict")).peers.last_items(2).map(peer => peer.date)
}

test "the jobs that got worse come first" {
  year = year_of(
    nightly("Level", _ => 30)
      + nightly("Tuned", date => if date < on("2026-03-04") { 60 } else { 30 })
      + nightly("Small step", date => if date < on("2026-03-04") { 30 } else { 40 })
      + nightly("Big step", date => if date < on("2026-03-04") { 30 } else { 90 })
      + nightly("Growing", date => 30 + date.day_of_year() / 5)
      + "Once,2026-01-05 20:00,2026-01-05 20:10"
  )
  expect year.jobs.map(job => "{job.name}: {job.finding().label}") == [
    "Growing: Creeping",
    "Big step: Slower",
    "Small step: Slower",
    "Tuned: Faster",
    "Level: Steady",
    "Once: No verdict",
  ]
  expect year.job("Big step")?.change() == 3600
}

test "a job that only got worse on one kind of night is still found" {
  year = year_of(nightly("A", date => if date.weekday() == 1 and date.month > 3 { 90 } else { 30 }))
  expect year.jobs[0].finding() == :slower and year.jobs[0].main_series()?.kind == :after_weekend
}

test "getting worse on a few nights outweighs getting faster on the rest" {
  year = year_of(nightly("A", date => if date.month <= 3 {
    60
  } else if date.weekday() == 1 {
    90
  } else {
    30
  }))

  expect year.jobs[0].finding() == :slower and year.jobs[0].change() == 1800
}

test "a night that didn't finish is neither judged nor compared with" {
  year = year_of(nightly("A", _ => 30) + "B,2026-06-24 21:00,2026-06-24 21:05,failed")
  expect year.nights.filter(night => year.verdict(night) is none).map(night => night.date)
    == [on("2026-06-24")]
  expect year.lengths.size == 180 and year.margins.sum(series => series.measures.size) == 180
  expect year.job("B")?.finding() == :too_few
}

test "a job's peers leave out the nights when it failed, but not those when another job did" {
  year = year_of(
    nightly("A", _ => 30)
      + "A,2026-06-23 21:00,2026-06-23 21:05,failed\nB,2026-06-24 21:00,2026-06-24 21:05,failed"
  )
  night = year.nights.first_where(one => one.date == on("2026-06-25")) else panic("it ran then")
  expect latest_peers(year.job_verdict(night, "A")) == [on("2026-06-19"), on("2026-06-24")]
  expect latest_peers(year.verdict(night)) == [on("2026-06-18"), on("2026-06-19")]
}

test "there's no year without a run, or with hours that make no sense" {
  runs = "A,2026-01-05 20:00,2026-01-05 20:10"
  expect Year.from_source(Source { runs: "job,start,end" }) is none
  expect Year.from_source(Source { runs, zone: "Mars/Olympus" }) is none
  expect Year.from_source(Source { runs, opens: source.at_hour(12) }) is none
}
