// An invented London bank's 2026. It's written out as text, and read like anything that's pasted.
import random { Rng }
import time { Date }
import zone { Zone }
import ./rules/calendar { Kind, read_calendar }
import ./rules/source { Source, at_hour }

const holidays = """
  2026-01-01, New Year's Day
  2026-04-03, Good Friday
  2026-04-06, Easter Monday
  2026-05-04, Early May bank holiday
  2026-05-25, Spring bank holiday
  2026-08-31, Summer bank holiday
  2026-12-25, Christmas Day
  2026-12-28, Boxing Day
  """

// `load` is how much a job feels a busy night, and `month_end` is its extra minutes on that night.
table Task   | title: Str           | minutes: F64 | load: F64 | month_end: F64 {
  close      | "Close of day"       | 20.0         | 0.3       | 4.0
  cards      | "Card settlement"    | 42.0         | 1.0       | 0.0
  payments   | "Payments clearing"  | 52.0         | 1.0       | 0.0
  posting    | "Post transactions"  | 66.0         | 1.0       | 0.0
  interest   | "Interest accrual"   | 56.0         | 0.0       | 14.0
  fraud      | "Fraud scoring"      | 50.0         | 0.5       | 0.0
  fees       | "Fees and charges"   | 18.0         | 0.0       | 0.0
  ledger     | "General ledger"     | 48.0         | 0.3       | 8.0
  statements | "Statements"         | 36.0         | 0.0       | 16.0
  returns    | "Regulatory returns" | 22.0         | 0.0       | 10.0
  reindex    | "Rebuild indexes"    | 165.0        | 0.0       | 0.0
  archive    | "Archive"            | 130.0        | 0.0       | 0.0
  backup     | "Backup"             | 44.0         | 0.0       | 0.0
}

// The tasks in a stage run side by side, and the next stage waits for all of them.
fn stages(kind: Kind) -> List<List<Task>> {
  if kind == :closed { return [[:reindex], [:archive], [:backup]] }
  var plan: List<List<Task>> = [[:close], [:cards], [:payments], [:posting], [:interest, :fraud]]
  if kind == :month_end { plan.push([:fees]) }
  plan.extend([[:ledger], [:statements, :returns], [:backup]])
  plan
}

table busyness(kind: Kind) -> F64 {
  :ordinary or :closed => 0.0
  :after_weekend       => 0.17
  :month_end           => 0.15
  :after_holiday       => 0.45
}

// These are the stories that the page should find.
fn extra_minutes(task: Task, date: Date) -> F64 {
  day = (Int(date.month), Int(date.day))
  match task {
    :interest => 62.0 * F64(date.day_of_year()) / 365.0
    :returns => F64(max(0, date.day_of_year() - 212)) / 10.0
    :cards if day >= (6, 9) => 21.0
    :ledger if day >= (9, 22) => 16.0
    :fraud if day >= (3, 17) => -19.0
    :payments if (7, 14) <= day <= (8, 7) => 24.0
    else => 0.0
  }
}

fn planned_failures(task: Task, date: Date) -> Int {
  match (task, Int(date.month), Int(date.day)) {
    (:posting, 10, 15) => 3
    (:interest, 11, 30) | (:payments, 12, 29) | (:ledger, 2, 18) => 1
    else => 0
  }
}

fn is_abandoned(task: Task, date: Date) -> Bool {
  task == :ledger and (date.month, date.day) == (2, 18)
}

type Scheduler { bank_zone: Zone, rng: Rng, log: Text = "job,start,end,status\n" }

// Only a time that the clock showed twice needs its offset.
fn Scheduler.stamp(self, instant: Moment) -> Text {
  shown = @bank_zone.to_local(instant)
  is_repeated = @bank_zone.to_moment(shown) is :ambiguous(_, _)
  @bank_zone.format(if is_repeated { "%F %T%:z" } else { "%F %T" }, instant)
}

fn Scheduler.attempt(edit self, task: Task, start: Moment, minutes: F64, status: Str) -> Moment {
  end = start + 1s * (minutes * 60.0).to_int_clamped(1, 86_400)
  line = "{task.title},{@stamp(start)},{@stamp(end)},{status}\n"
  @log.add(line)
  end
}

// Returns when the task succeeded, or none if it never did.
fn Scheduler.run(edit self, task: Task, date: Date, kind: Kind, ready: Moment) -> Moment? {
  base = task.minutes
    + extra_minutes(task, date)
    + if kind == :month_end { task.month_end } else { 0.0 }
  minutes = base * (1.0 + task.load * busyness(kind)) * (1.0 + 0.03 * @rng.normal())
  is_unlucky = kind != :month_end and @rng.chance(0.008)
  var start = ready + 1s * @rng.between(20, 90)
  for _ in 0..max(planned_failures(task, date), if is_unlucky { 1 } else { 0 }) {
    wasted = minutes * (0.3 + 0.5 * @rng.float())
    start = @attempt(task, start, wasted, "failed") + 1m * @rng.between(8, 20)
  }

  if is_abandoned(task, date) { return none }
  @attempt(task, start, minutes, "ok")
}

fn Scheduler.run_night(edit self, date: Date, kind: Kind) {
  evening = @bank_zone.start_of_day(date) + if kind == :closed { 21h } else { 20h }
  var ready = evening + 1s * @rng.below(240)
  for stage in stages(kind) {
    var done = ready
    for task in stage { done = max(done, @run(task, date, kind, ready) else return) }
    ready = done
  }
}

pub fn sample_source() -> Source {
  blank = Source { calendar: holidays, zone: "Europe/London", opens: at_hour(6) }
  (business_days, _) = read_calendar(holidays, blank.workdays)
  hours = blank.hours() catch _ { panic("the sample's hours are right") }
  var scheduler = Scheduler { bank_zone: hours.zone, rng: random.new(2026) }
  for date in Date { year: 2026, month: 1, day: 1 }.through(Date {
    year: 2026,
    month: 12,
    day: 31,
  }) {
    is_saturday = date.weekday() == 6
    if business_days.is_open(date) or is_saturday {
      scheduler.run_night(date, business_days.kind_of(date))
    }
  }

  Source { ..blank, runs: scheduler.log }
}
