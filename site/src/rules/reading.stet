// Reads pasted run times. Each line gives a run or a problem, so nothing is dropped in silence.
import csv
import unicode
import zone { Zone }
import ./runs { Run, settle }

// Anything longer is far likelier to be a mistyped date than an overnight job.
const longest_run = 48h

pub const most_jobs = 5000

const separators: List<csv.Separator> = [',', '\t', ';', '|']

pub type Fault =
  | bad_quotes
  | no_job
  | no_time
  | bad_time(Text)
  | skipped_time(Text)
  | repeated_hour
  | backward
  | too_long
  | bad_status(Text)
  | duplicate(of_line: Int)

pub data Problem { key line: Int, fault: Fault }

pub data Reading {
  runs: List<Run> = [],
  problems: List<Problem> = [],

  // Some run was under a header with no status column, and so counts as a success.
  lacks_status: Bool = false,

  // These lines count as successes by their status, though another of their columns says otherwise.
  disputed_lines: List<Int> = [],
}

// Returns each name once.
pub fn Reading.job_names(self) -> List<Text> {
  claim result.all_distinct(name => name)
  claim every name: Text {
    result.has(name) == any run in @runs { run.job == name }
  }

  Set.of(@runs.map(run => run.job)).keys()
}

// Returns the number of job names if that's over the limit, and otherwise none.
pub fn Reading.too_many_jobs(self) -> Int? {
  count = @job_names().size
  if count > most_jobs { count } else { none }
}

pub fn Fault.explanation(self) -> Text {
  match self {
    :bad_quotes => "Its quotation marks don't pair up."
    :no_job => "It doesn't name a job."
    :no_time => "It needs both a start and an end."
    :bad_time(text) => "“{text}” isn't a time like 2026-03-09 22:15."
    :skipped_time(text) => "The clocks went forward past “{text}”, so that time never happened."
    :repeated_hour =>
      "The clocks went back and showed that time twice. Add its UTC offset, as in 01:30+01:00."
    :backward => "It ends before it starts. An end after midnight needs the next day's date."
    :too_long => "It lasts more than two days, so a date is probably wrong."
    :bad_status(text) => "“{text}” isn't a known status. Use ok or failed."
    :duplicate(of_line) => "It repeats the job and the start on line {of_line}."
  }
}

// With no header, the columns are taken to be in this order.
data Columns { job: Int = 0, start: Int = 1, end: Int = 2, status: Int? = 3 }

fn plain_name(cell: Str) -> Text { cell.lower_ascii().replace("_", " ").replace("-", " ") }

fn read_header(cells: [Text]) -> Columns? {
  names = cells.map(cell => plain_name(cell))
  Columns {
    job: try names.find_where(name => name is "job" | "job name" | "jobname" | "name" | "task"),
    start: try names.find_where(name => name is "start" | "started" | "start time" | "started at"),
    end: try names.find_where(
      name => name is "end" | "ended" | "end time" | "ended at" | "finished"
    ),
    status: names.find_where(name => name is "status" | "result" | "outcome" | "state")
      else names.find_where(name => " {name.trim()}".ends_with(" status")),
  }
}

// Returns none if this isn't a known status.
fn is_failure(status: Str) -> Bool? {
  match plain_name(status) {
    "" | "ok" | "ended ok" | "success" | "succeeded" | "complete" | "completed" | "done" => false
    "failed" | "fail" | "failure" | "ended not ok" | "error" | "abend" | "killed" => true
    else => none
  }
}

// A job may well be named "Error", so its name doesn't count.
fn mentions_failure(cells: [Text], columns: Columns) -> Bool {
  any i in 0..cells.size { i != columns.job and is_failure(cells[i]) == true }
}

// Returns each instant that the text could mean. A time with no offset is on the bank's clock.
fn read_time(text: Str, bank_zone: Zone) -> List<Moment> fails Fault {
  if text.is_empty() { fail Fault.no_time }
  parsed = zone.parse_iso8601(text) else fail Fault.bad_time(text)

  // A bare date would be read as midnight, and exports use the years 1 and 9999 for "never".
  has_time_of_day = text.has(':') or text.has('T')
  if not has_time_of_day or parsed.local_time().date.year is not 1971..=2999 {
    fail Fault.bad_time(text)
  }

  match parsed.moment_in(bank_zone) {
    :unique(instant) => [instant.round_down(1s)]
    :ambiguous(first, second) => [first.round_down(1s), second.round_down(1s)]
    :skipped(_, _) => fail Fault.skipped_time(text)
  }
}

fn read_run(cells: [Text], columns: Columns, bank_zone: Zone) -> Run fails Fault {
  claim if succeeds {
    cells.get(columns.job) == result.job and result.end - result.start <= 48h
  }

  claim if succeeds {
    could_start = read_time(cells.get(columns.start) else "", bank_zone)
    could_end = read_time(cells.get(columns.end) else "", bank_zone)
    (result.start, result.end) == settle(could_start, could_end)
  }

  job = cells.get(columns.job) else ""
  if job.is_empty() { fail Fault.no_job }
  starts = read_time(cells.get(columns.start) else "", bank_zone)
  ends = read_time(cells.get(columns.end) else "", bank_zone)
  (start, end) = settle(starts, ends) catch unsettled {
    fail if unsettled == :backward { Fault.backward } else { Fault.repeated_hour }
  }

  if end - start > longest_run { fail Fault.too_long }
  status = if columns.status is some(column) { cells.get(column) else "" } else { "" }
  Run { job, start, end, has_failed: is_failure(status) else fail Fault.bad_status(status) }
}

// Files from old Macs end their lines with a lone CR, which a text field shows as a new line too.
pub fn lines_of(text: Str) -> List<Text> {
  text.replace("\r\n", "\n").replace("\r", "\n").lines().map(line => Text(line))
}

fn split_at(line: Str, separator: csv.Separator) -> List<Text> fails Fault {
  repaired =
    csv.repair(line, separator, csv.Leniency { quotes: :allow_bare, trim_around_quotes: true })
  rows = csv.rows(repaired, separator) catch _ { fail Fault.bad_quotes }
  rows.flatten().map(cell => Text(unicode.trim(cell)))
}

// The right separator gives a header or a run's two times. Failing that, it gives the most cells.
fn fit_of(line: Str, separator: csv.Separator) -> (Bool, Int) {
  cells = split_at(line, separator) catch _ { return (false, 0) }
  has_times = cells.count(cell => zone.parse_iso8601(cell) is not none) >= 2
  (has_times or read_header(cells) is not none, cells.size)
}

// Each line is split by itself, so that exports of different kinds can follow each other, and a
// stray quotation mark can't swallow the lines after it.
fn split_cells(line: Str) -> List<Text> fails Fault {
  present = separators.filter(separator => line.has(separator))
  if present is [only] { return split_at(line, only) }
  split_at(line, present.max_by(separator => fit_of(line, separator)) else ',')
}

fn identity_of(run: Run) -> (Text, Moment, Bool) { (run.job, run.start, run.failed_at_once()) }

// Every line is meant as a run, unless it's blank or a header.
spec fn is_meant_as_run(line: Str) -> Bool {
  if split_cells(line) returns cells {
    (any cell in cells { not cell.is_empty() }) and read_header(cells) is none
  }
}

// These are the columns that the last header among the lines names.
spec fn columns_after(lines: [Text]) -> Columns {
  last = lines.last() else return Columns {}
  if split_cells(last) returns cells and read_header(cells) is some(named) { return named }

  columns_after(lines[..lines.size - 1])
}

// Returns none if this line can't be read as a run.
spec fn run_on_line(lines: [Text], index: Int, bank_zone: Zone) -> Run? {
  cells = split_cells(try lines.get(index)) catch _ { return none }
  read_run(cells, columns_after(lines[..index]), bank_zone) catch _ { return none }
}

// They have one job and one start, and both or neither is a failure that ends as it starts.
spec fn repeats(run: Run, other: Run) -> Bool {
  run.job == other.job
    and run.start == other.start
    and (run.has_failed and run.start == run.end) == (other.has_failed and other.start == other.end)
}

// A line that can be read is only left out if it repeats a run that's kept.
spec fn accounts_for(runs: [Run], problems: [Problem], line: Int, found: Run?) -> Bool {
  is_reported = any problem in problems { problem.line == line }
  run = found else return is_reported
  runs.has(run) or (is_reported and any kept in runs { repeats(run, kept) })
}

pub fn read_runs(text: Str, bank_zone: Zone) -> Reading {
  spec lines = lines_of(text)

  // Each line that's meant as a run gives one run or one problem, and no other line gives either.
  claim result.runs.size + result.problems.size == lines.count(line => is_meant_as_run(line))
  claim every i, line in lines {
    if is_meant_as_run(line) {
      accounts_for(result.runs, result.problems, i + 1, run_on_line(lines, i, bank_zone))
    }
  }

  claim every run in result.runs { result.runs.count(other => other == run) == 1 }
  claim every i, run in result.runs {
    every j in 0..i { not repeats(run, result.runs[j]) }
  }

  var reading = Reading {}, columns = Columns {}
  var first_lines = Map<(Text, Moment, Bool), Int>()
  for index, line in lines_of(text) {
    invariant reading.runs.size + reading.problems.size
      == lines[..index].count(earlier => is_meant_as_run(earlier))
    invariant columns == columns_after(lines[..index])
    invariant every seen, _ in first_lines {
      any kept in reading.runs { identity_of(kept) == seen }
    }

    invariant every kept in reading.runs { first_lines.has(identity_of(kept)) }
    invariant every i in 0..index {
      if is_meant_as_run(lines[i]) {
        accounts_for(reading.runs, reading.problems, i + 1, run_on_line(lines, i, bank_zone))
      }
    }

    {
      cells = split_cells(line)
      if cells.all(cell => cell.is_empty()) { continue }

      // A paste of several exports has a header at the top of each.
      if read_header(cells) is some(named) {
        columns = named
        continue
      }

      run = read_run(cells, columns, bank_zone)
      if first_lines.get(identity_of(run)) is some(first) { fail Fault.duplicate(first) }
      first_lines[identity_of(run)] = index + 1
      if columns.status is none {
        reading.lacks_status = true
      } else if not run.has_failed and mentions_failure(cells, columns) {
        reading.disputed_lines.push(index + 1)
      }

      reading.runs.push(run)
    } catch fault {
      reading.problems.push(Problem { line: index + 1, fault })
    }
  }

  reading
}
