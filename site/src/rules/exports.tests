// Draws runs, writes them out as different programs would, and expects to read them all back.
import zone
import ../testing/pastes { london, utc }
import ./reading { read_runs }
import ./runs { Run }

table Ending | text: Str {
  lf         | "\n"
  cr_lf      | "\r\n"
  cr         | "\r"
}

table Separator | text: Str {
  comma         | ","
  tab           | "\t"
  semicolon     | ";"
  bar           | "|"
}

// A name or a remark has words with these between them, which needn't be the file's separator.
type Phrase = List<Separator> where it.size <= 6

fn text_of(phrase: Phrase) -> Text { "GL" + phrase.map(mark => "{mark.text}post").join("") }

data Attempt { job: Phrase, minutes: u8, has_failed: Bool, remark: Phrase }
data Export { separator: Separator, ending: Ending, has_header: Bool, attempts: List<Attempt> }

fn Export.line(self, cells: [Text]) -> Text {
  quoted = cells.map(cell => if cell.contains(@separator.text) { "\"{cell}\"" } else { cell })
  quoted.join(@separator.text) + @ending.text
}

fn stamp(instant: Moment) -> Text { zone.format("%F %RZ", instant) }

test "every run is read, however the files that hold them were written" (exports: List<Export>) {
  var files = List<Text>(), runs = List<Run>()
  for written in exports {
    var file = ""
    if written.has_header {
      file.add(written.line(["job", "start", "end", "status", "remark"]))
    }

    for attempt in written.attempts {
      start = utc("2026-01-05 20:00") + 1h * runs.size
      end = start + 1m * attempt.minutes
      status = if attempt.has_failed { "failed" } else { "ok" }
      job = text_of(attempt.job)
      file.add(written.line([job, stamp(start), stamp(end), status, text_of(attempt.remark)]))
      runs.push(Run { job, start, end, has_failed: attempt.has_failed })
    }

    files.push(file)
  }

  reading = read_runs(files.join("\n"), london().zone)
  expect reading.runs == runs and reading.problems.is_empty()
}
