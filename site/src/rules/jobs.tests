import ../testing/pastes { nightly, on, year_of }

test "the jobs that got worse come first" {
  year = year_of(
    nightly("Level", _ => 30)
      + nightly("Tuned", date => if date < on("2026-03-04") { 60 } else { 30 })
      + nightly("Small step", date => if date < on("2026-03-04") { 30 } else { 40 })
      + nightly("Big step", date => if date < on("2026-03-04") { 30 } else { 90 })
      + nightly("Growing", date => 30 + date.day_of_year() / 5)
      + "Once,2026-01-05 20:00,2026-01-05 20:10"
  )
  expect year.jobs.map(job => "{job.name}: {job.finding().label}") == [
    "Growing: Creeping",
    "Big step: Slower",
    "Small step: Slower",
    "Tuned: Faster",
    "Level: Steady",
    "Once: No verdict",
  ]
  expect year.job("Big step")?.change() == 3600
}

test "a job that only got worse on one kind of night is still found" {
  year = year_of(nightly("A", date => if date.weekday() == 1 and date.month > 3 { 90 } else { 30 }))
  expect year.jobs[0].finding() == :slower and year.jobs[0].main_series()?.kind == :after_weekend
}

test "getting worse on a few nights outweighs getting faster on the rest" {
  year = year_of(nightly("A", date => if date.month <= 3 {
    60
  } else if date.weekday() == 1 {
    90
  } else {
    30
  }))

  expect year.jobs[0].finding() == :slower and year.jobs[0].change() == 1800
}
