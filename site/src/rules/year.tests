import ../testing/pastes { nightly, on, year_of }

fn latest_peers(verdict: Verdict?) -> List<Date> {
  (verdict else panic("it has a verdict")).peers.last_items(2).map(peer => peer.date)
}

test "a night that didn't finish is neither judged nor compared with" {
  year = year_of(nightly("A", _ => 30) + "B,2026-06-24 21:00,2026-06-24 21:05,failed")
  expect year.nights.filter(night => year.verdict(night) is none).map(night => night.date)
    == [on("2026-06-24")]
  expect year.lengths.size == 180 and year.margins.sum(series => series.measures.size) == 180
  expect year.job("B")?.finding() == :too_few
}

test "a job's peers leave out the nights when it failed, but not those when another job did" {
  year = year_of(
    nightly("A", _ => 30)
      + "A,2026-06-23 21:00,2026-06-23 21:05,failed\nB,2026-06-24 21:00,2026-06-24 21:05,failed"
  )
  night = year.nights.first_where(one => one.date == on("2026-06-25")) else panic("it ran then")
  expect latest_peers(year.job_verdict(night, "A")) == [on("2026-06-19"), on("2026-06-24")]
  expect latest_peers(year.verdict(night)) == [on("2026-06-18"), on("2026-06-19")]
}

test "there's no year without a run, or with hours that make no sense" {
  runs = "A,2026-01-05 20:00,2026-01-05 20:10"
  expect Year.from_source(Source { runs: "job,start,end" }) fails NoYear.no_runs
  expect Year.from_source(Source { runs, zone: "Mars/Olympus" }) fails NoYear.bad_hours
  expect Year.from_source(Source { runs, opens: source.at_hour(12) }) fails NoYear.bad_hours
}

test "too many job names give no year, and are counted" {
  runs = List.filled_by(5001, job => "J{job},2026-01-05 20:00,2026-01-05 20:10").join("\n")
  expect Year.from_source(Source { runs }) fails NoYear.too_many_jobs(5001)
}
