// Draws runs, writes them out as different programs would, and expects to read them all back.
import zone
import ./helpers { london, utc }
import ./reading { read_runs }
import ./runs { Run }

table Ending | text: Str {
  lf         | "\n"
  cr_lf      | "\r\n"
  cr         | "\r"
}

data Attempt { minutes: u8, has_failed: Bool }
data Export { ending: Ending, has_header: Bool, attempts: List<Attempt> }

fn Export.line(self, cells: [Text]) -> Text { cells.join(",") + @ending.text }

fn stamp(instant: Moment) -> Text { zone.format("%F %RZ", instant) }

test "every run is read, however the files that hold them were written" (exports: List<Export>) {
  var files = List<Text>(), runs = List<Run>()
  for written in exports {
    var file = if written.has_header { written.line(["job", "start", "end", "status"]) } else { "" }
    for attempt in written.attempts {
      start = utc("2026-01-05 20:00") + 1h * runs.size
      end = start + 1m * attempt.minutes
      status = if attempt.has_failed { "failed" } else { "ok" }
      file.add(written.line(["Ledger", stamp(start), stamp(end), status]))
      runs.push(Run { job: "Ledger", start, end, has_failed: attempt.has_failed })
    }

    files.push(file)
  }

  reading = read_runs(files.join("\n"), london().zone)
  expect reading.runs == runs and reading.problems.is_empty()
}
