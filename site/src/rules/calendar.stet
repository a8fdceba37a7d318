// The business calendar, which says what kind of night each date has.
import time { Date }
import unicode

pub table Kind  | label: Str        | plural: Str              | meaning: Str {
  ordinary      | "Ordinary"        | "ordinary nights"        | "Any other business day"
  after_weekend | "After a weekend" | "nights after a weekend" | "The first business day of the week"
  after_holiday | "After a holiday" | "nights after a holiday" | "The first business day after a holiday"
  month_end     | "Month end"       | "month ends"             | "The last business day of the month"
  closed        | "Closed day"      | "closed days"            | "A weekend or a holiday"
}

pub data Calendar {
  // Monday is 1, and Sunday is 7.
  workdays: List<Int> = [1, 2, 3, 4, 5],
  holidays: Map<Date, Text> = Map(),
  // A month that has no date here ends on its last business day.
  month_ends: List<Date> = [],
}

pub fn day_before(date: Date) -> Date {
  claim result.day_number() == date.day_number() - 1

  Date.from_day_number(date.day_number() - 1)
}

pub fn day_after(date: Date) -> Date {
  claim result.day_number() == date.day_number() + 1

  Date.from_day_number(date.day_number() + 1)
}

fn Calendar.is_workday(self, date: Date) -> Bool { @workdays.has(date.weekday()) }

pub fn Calendar.is_open(self, date: Date) -> Bool {
  claim result == (@workdays.has(date.weekday()) and not @holidays.has(date))

  @is_workday(date) and not @holidays.has(date)
}

fn Calendar.names_month_end(self, date: Date) -> Bool {
  claim result == any named in @month_ends { named.year_month() == date.year_month() }

  @month_ends.any(named => named.year == date.year and named.month == date.month)
}

fn Calendar.is_last_business_day(self, date: Date) -> Bool {
  claim result
    == (@is_open(date) and every day in date.day + 1..=31 {
      if Date.of(date.year, date.month, day) is some(later) { not @is_open(later) }
    })

  for day in date.day + 1..=time.days_in_month(date.year, date.month) {
    if @is_open(Date { ..date, day }) { return false }
  }

  @is_open(date)
}

fn Calendar.is_month_end(self, date: Date) -> Bool {
  if @names_month_end(date) { @month_ends.has(date) } else { @is_last_business_day(date) }
}

spec fn days_before(date: Date, days: Int) -> Date {
  time.date_of_epoch_day(date.day_number() - days)
}

// The bank lost a workday to a holiday this many days ago, and has had no workday since.
spec fn Calendar.lost_its_last_workday(self, date: Date, days_ago: Int) -> Bool {
  holiday = days_before(date, days_ago)
  @holidays.has(holiday)
    and @workdays.has(holiday.weekday())
    and every since in 1..days_ago { not @workdays.has(days_before(date, since).weekday()) }
}

// A holiday that falls on a weekend leaves no extra work behind, so it doesn't count.
fn Calendar.follows_holiday(self, date: Date) -> Bool {
  claim result == any days_ago in 1..=7 { @lost_its_last_workday(date, days_ago) }

  var earlier = date
  for days_ago in 0..7 {
    invariant earlier == days_before(date, days_ago)
    invariant earlier.day_number() == date.day_number() - days_ago
    invariant every since in 1..=days_ago { not @workdays.has(days_before(date, since).weekday()) }

    earlier = day_before(earlier)
    if @is_workday(earlier) { return @holidays.has(earlier) }
  }

  false
}

// A month end is a month end first, even if it also follows a holiday or a weekend.
pub fn Calendar.kind_of(self, date: Date) -> Kind {
  claim if @names_month_end(date) {
    (result == :month_end) == @month_ends.has(date)
  } else {
    (result == :month_end) == @is_last_business_day(date)
  }

  claim if result != :month_end { (result == :closed) == not @is_open(date) }
  claim if result is not :month_end | :closed {
    (result == :after_holiday) == any days_ago in 1..=7 { @lost_its_last_workday(date, days_ago) }
  }

  claim if result is :after_weekend | :ordinary {
    (result == :after_weekend) == not @workdays.has(days_before(date, 1).weekday())
  }

  // A night that has a closed day's work to catch up on is never among the ordinary ones.
  claim if result == :ordinary { @is_open(days_before(date, 1)) }

  if @is_month_end(date) { return :month_end }
  if not @is_open(date) { return :closed }
  if @follows_holiday(date) { return :after_holiday }
  if @is_workday(day_before(date)) { :ordinary } else { :after_weekend }
}

pub table CalendarFault | explanation: Str {
  no_date               | "It doesn't begin with a date like 2026-04-03."
  two_dates             | "It has a second date. Put each date on a line of its own."
  unclear_month_end     | "To move a month end, write only “month end” after the date."
}

pub data BadLine { line: Int, fault: CalendarFault }

fn words_of(line: Str) -> List<Text> {
  unicode.words(line.replace(",", " ").replace(";", " ").replace("\"", " ")).map(word => Text(word))
}

fn name_in(words: [Text]) -> Text {
  if words.size > 1 { words[1..].join(" ") } else { "Holiday" }
}

// This leaves out case, spaces and punctuation.
fn spelling_of(name: Str) -> List<u8> {
  name.lower_ascii().bytes.filter(byte => byte is 'a'..='z' | '0'..='9')
}

fn says_only_month_end(name: Str) -> Bool { spelling_of(name) == "monthend".bytes }
fn speaks_of_month_end(name: Str) -> Bool { spelling_of(name).contains("monthend") }

fn names_another_date(name: Str, date: Date) -> Bool {
  unicode.words(name).any(word => Date.parse(word) is some(other) and other != date)
}

// Returns the word that should be this line's date and the name after it, or none for a blank line,
// a comment or a header.
spec fn entry_on(lines: [Str], index: Int) -> (Text, Text)? {
  words = words_of(try lines.get(index))
  first = try words.first()
  if first.starts_with("#") or (index == 0 and first.lower_ascii() == "date") {
    none
  } else {
    (first, name_in(words))
  }
}

spec fn accounts_for(calendar: Calendar, is_reported: Bool, entry: (Text, Text)?) -> Bool {
  (written, name) = entry else return not is_reported
  date = Date.parse(written) else return is_reported
  if names_another_date(name, date) { return is_reported }
  if says_only_month_end(name) { return not is_reported and calendar.month_ends.has(date) }
  if speaks_of_month_end(name) {
    is_reported
  } else {
    not is_reported and calendar.holidays.has(date)
  }
}

// Reads one date to a line, followed by a holiday's name or by the words "month end". It also
// returns the lines that it couldn't read.
pub fn read_calendar(text: Str, workdays: [Int]) -> (Calendar, List<BadLine>) {
  claim result.0.workdays == workdays
  claim every i in 0..text.lines().size {
    accounts_for(result.0, any bad in result.1 { bad.line == i + 1 }, entry_on(text.lines(), i))
  }

  // The bank is never closed by a line that speaks of a month end, and no date is lost in a name.
  claim every date, name in result.0.holidays {
    not speaks_of_month_end(name) and not names_another_date(name, date)
  }

  var calendar = Calendar { workdays: workdays.list() }
  var bad_lines = List<BadLine>()
  for index, line in text.lines() {
    invariant every bad in bad_lines { bad.line <= index }
    invariant every i in 0..index {
      accounts_for(calendar, any bad in bad_lines { bad.line == i + 1 }, entry_on(text.lines(), i))
    }

    words = words_of(line)
    first = words.first() else continue
    if first.starts_with("#") or (index == 0 and first.lower_ascii() == "date") { continue }
    {
      date = Date.parse(first) else fail CalendarFault.no_date
      name = name_in(words)
      if names_another_date(name, date) { fail CalendarFault.two_dates }
      if says_only_month_end(name) {
        calendar.month_ends.push(date)
      } else if speaks_of_month_end(name) {
        fail CalendarFault.unclear_month_end
      } else {
        calendar.holidays[date] = name
      }
    } catch fault {
      bad_lines.push(BadLine { line: index + 1, fault })
    }
  }

  (calendar, bad_lines)
}
