import zone
import ../testing/pastes { london, utc }

fn read(text: Str) -> Reading { read_runs(text, london().zone) }
fn minutes(line: Str) -> List<Int> { read(line).runs.map(run => run.seconds() / 60) }
fn faults(text: Str) -> List<Fault> { read(text).problems.map(problem => problem.fault) }

const ledger = Run { job: "Ledger", start: utc("2026-07-01 22:00"), end: utc("2026-07-01 23:30") }

test "columns are found by name, or else by position" {
  text = each(
    "Ledger,2026-07-01 23:00,2026-07-02 00:30",
    "Ledger, 2026-07-01T22:00:00Z, 2026-07-01T19:30:00-04:00, OK\r\n\r\n",
    "Status\tEnd_Time\tHost\tJob Name\tStart_Time\nEnded OK\t2026-07-02 00:30\tx\tLedger\t2026-07-01 23:00",
    "\u{feff}job;start;end;note\n\"Ledger\";2026-07-01 23:00:00.250;2026-07-02 00:30;slow\n;;;",
  )
  expect read(text) == Reading { runs: [ledger], lacks_status: text.contains(";note") }
}

const hour = "A,2026-01-05 20:00,2026-01-05 21:00"

fn failures(text: Str) -> List<Bool> { read(text).runs.map(run => run.has_failed) }

test "the status column has a known name, or else the first name whose last word is status" {
  name = each("Job Status", "RUN_STATUS", "last-exit-status", "Job  Status_")
  expect failures("job,start,end,{name},Other Status\n{hour},failed,ok") == [true]
  expect failures("job,start,end,{name},Result\n{hour},ok,failed") == [true]
  expect faults("job,start,end,{name}\n{hour},running") == [:bad_status("running")]
}

test "a header's lack of a status is noted just when a run is read under it" {
  expect read(
    "job,start,end,{each("JobStatus", "Status Code", "Substatus")}\n{hour},x"
  ).lacks_status
  expect read("job,start,end\n{hour}\njob,start,end,status\nB{hour},ok").lacks_status
  expect not read("job,start,end\nA,soon,later\njob,start,end,status\n{hour},ok").lacks_status
  expect not read(hour).lacks_status
}

test "a success that another column calls a failure is noted" {
  reading = read("""
    job,start,end,State,Exit Status
    A,2026-01-05 20:00,2026-01-05 21:00,completed,failed
    B,2026-01-05 20:00,2026-01-05 21:00,failed,failed
    Error,2026-01-05 20:00,2026-01-05 21:00,completed,ok
    C,2026-01-05 20:00,2026-01-05 21:00,,ABEND
    """)
  expect reading.runs.map(run => run.has_failed) == [false, true, false, false]
  expect reading.disputed_lines == [2, 5] and not reading.lacks_status
}

test "a run across a clock change has its true length" {
  expect minutes("A,2026-03-29 00:30,2026-03-29 02:30") == [60]
  expect minutes("A,2026-10-25 00:30,2026-10-25 02:30") == [180]
  expect minutes("A,2026-10-25 01:50,2026-10-25 01:10") == [20]
  expect minutes("A,2026-10-25 01:10+01:00,2026-10-25 01:50+00:00") == [100]
}

test "a time that never happened, or happened twice, is not guessed at" {
  expect faults("A,2026-03-29 00:30,2026-03-29 01:30") == [:skipped_time("2026-03-29 01:30")]
  expect faults("A,2026-10-25 00:30,2026-10-25 01:30") == [:repeated_hour]
}

test "whatever a clock showed, a run that's accepted has its true length" {
  start = utc(each("2026-03-28 23:00", "2026-10-24 22:00")) + 15m * each(0..16)
  length_quarters = each(1..12)
  end = start + 15m * length_quarters
  bank_zone = london().zone
  plain = "A,{bank_zone.format("%F %R", start)},{bank_zone.format("%F %R", end)}"
  exact = "A,{bank_zone.format("%F %R%:z", start)},{bank_zone.format("%F %R%:z", end)}"
  expect minutes(exact) == [15 * length_quarters]
  expect minutes(plain) == minutes(exact) or faults(plain) == [:repeated_hour]
}

test "each bad line is reported by its number, and the good ones are kept" {
  reading = read("""
    job,start,end,status
    A,2026-01-05 20:00,2026-01-05 21:00,ABEND

    "B,2026-01-05 20:00,2026-01-05 21:00
    ,2026-01-05 20:00,2026-01-05 21:00
    B,2026-01-05 20:00
    B,2026-01-05,2026-01-06
    B,2026-01-05 20:00,9999-12-31 23:59
    B,2026-01-05 23:00,2026-01-05 01:00
    B,2026-01-05 20:00,2026-02-05 21:00
    B,2026-01-05 20:00,2026-01-05 21:00,running
    A,2026-01-05 20:00,2026-01-05 21:00,ok
    job,start,end,status
    A,2026-01-05 21:05,2026-01-05 22:00,ok
    """)
  expect reading.runs.map(run => run.has_failed) == [true, false]
  expect reading.problems.map(problem => (problem.line, problem.fault)) == [
    (4, :bad_quotes),
    (5, :no_job),
    (6, :no_time),
    (7, :bad_time("2026-01-05")),
    (8, :bad_time("9999-12-31 23:59")),
    (9, :backward),
    (10, :too_long),
    (11, :bad_status("running")),
    (12, :duplicate(2)),
  ]
}

test "a run can last 48 hours, and not a second more" {
  expect minutes("A,2026-01-05 20:00,2026-01-07 20:00:00") == [48 * 60]
  expect faults("A,2026-01-05 20:00,2026-01-07 20:00:01") == [:too_long]
}

test "no text makes the reader panic" (text: Text) {
  reading = read(text)
  expect reading.runs.size + reading.problems.size <= lines_of(text).size
}

table Heading | text: Str {
  status      | "status"
  state       | "State"
  job_status  | "Job Status"
  run_status  | "RUN_STATUS"
  exit_status | "last-exit-status"
  one_word    | "JobStatus"
  status_code | "Status Code"
  remark      | "remark"
}

table Entry | text: Str {
  blank     | ""
  ok        | "ok"
  failed    | "failed"
  abend     | "ABEND"
  other     | "x"
}

test "a failure in any column is read as one, or else the reader says more" (
  columns: List<(Heading, Entry)>,
  marked: Heading,
  place: u8,
) {
  var extra = columns.first_items(3).list()
  extra.insert(Int(place) % (extra.size + 1), (marked, :failed))
  reading = read("""
    job,start,end,{extra.map(column => column.0.text).join(",")}
    A,2026-01-05 20:00,2026-01-05 21:00,{extra.map(column => column.1.text).join(",")}
    """)
  has_more_to_say = reading != Reading { runs: reading.runs }
  expect reading.runs.any(run => run.has_failed) or has_more_to_say
}

test "rows from a spreadsheet can be pasted under rows from a CSV file" {
  pasted = "B\t2026-01-05 21:00\t2026-01-05 21:30\tfailed"
  expect failures("job,start,end,status\n{hour},ok\n{pasted}") == [false, true]
}

test "a remark that's full of semicolons doesn't split its line" {
  remark = "rc=8;step=2;disk=full;node=a;retry=no;queue=3"
  expect failures("{hour},failed,{remark}\nB{hour},ok,{remark}") == [true, false]
}

test "quotation marks in the middle of a cell are part of its text" {
  line = "{hour},failed,Table \"FEES\" is locked"
  expect failures(each(line, line.replace(",", "\t"))) == [true]
}

test "a no-break space around a cell, as from a web page, doesn't make another job" {
  reading =
    read("A\u{a0}\t2026-01-05 20:00\t2026-01-05 21:00\n\u{a0}A\t2026-01-06 20:00\t2026-01-06 21:00")
  expect reading.runs.map(run => run.job) == ["A", "A"]
}

test "lines with one job and one start are repeats, unless just one failed as it started" {
  (first, second) = each(
    ("20:00,failed", "20:00,abend"),
    ("20:00,ok", "21:00,ok"),
    ("20:00,ok", "21:00,failed"),
    ("20:01,failed", "21:00,ok"),
  )
  start = "A,2026-01-05 20:00,2026-01-05"
  expect faults("{start} {first}\n{start} {second}") == [:duplicate(1)]
  expect faults("{start} {second}\n{start} {first}") == [:duplicate(1)]
}

// The last test draws runs, writes them out as different programs would, and reads them all back.

table Ending | text: Str {
  lf         | "\n"
  cr_lf      | "\r\n"
  cr         | "\r"
}

table Separator | text: Str {
  comma         | ","
  tab           | "\t"
  semicolon     | ";"
  bar           | "|"
}

// A name or a remark has words with these between them, which needn't be the file's separator.
type Phrase = List<Separator> where it.size <= 6

fn text_of(phrase: Phrase) -> Text { "GL" + phrase.map(mark => "{mark.text}post").join("") }

data Attempt { job: Phrase, minutes: u8, has_failed: Bool, remark: Phrase }
data Export { separator: Separator, ending: Ending, has_header: Bool, attempts: List<Attempt> }

fn Export.line(self, cells: [Text]) -> Text {
  quoted = cells.map(cell => if cell.contains(@separator.text) { "\"{cell}\"" } else { cell })
  quoted.join(@separator.text) + @ending.text
}

fn stamp(instant: Moment) -> Text { zone.format("%F %RZ", instant) }

test "every run is read, however the files that hold them were written" (exports: List<Export>) {
  var files = List<Text>(), runs = List<Run>()
  for written in exports {
    var file = ""
    if written.has_header {
      file.add(written.line(["job", "start", "end", "status", "remark"]))
    }

    for attempt in written.attempts {
      start = utc("2026-01-05 20:00") + 1h * runs.size
      end = start + 1m * attempt.minutes
      status = if attempt.has_failed { "failed" } else { "ok" }
      job = text_of(attempt.job)
      file.add(written.line([job, stamp(start), stamp(end), status, text_of(attempt.remark)]))
      runs.push(Run { job, start, end, has_failed: attempt.has_failed })
    }

    files.push(file)
  }

  reading = read_runs(files.join("\n"), london().zone)
  expect reading.runs == runs and reading.problems.is_empty()
}
