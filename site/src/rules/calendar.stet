// The business calendar, which says what kind of night each date has.
import time { Date }
import unicode

pub table Kind  | label: Str        | plural: Str              | meaning: Str {
  ordinary      | "Ordinary"        | "ordinary nights"        | "Any other business day"
  after_weekend | "After a weekend" | "nights after a weekend" | "The first business day of the week"
  after_holiday | "After a holiday" | "nights after a holiday" | "The first business day after a holiday"
  month_end     | "Month end"       | "month ends"             | "The last business day of the month"
  closed        | "Closed day"      | "closed days"            | "A weekend or a holiday"
}

pub data Calendar {
  // Monday is 1, and Sunday is 7.
  workdays: List<Int> = [1, 2, 3, 4, 5],
  holidays: Map<Date, Text> = Map(),
  // A month that has no date here ends on its last business day.
  month_ends: List<Date> = [],
}

pub fn day_before(date: Date) -> Date {
  claim result.day_number() == date.day_number() - 1

  Date.from_day_number(date.day_number() - 1)
}

pub fn day_after(date: Date) -> Date {
  claim result.day_number() == date.day_number() + 1

  Date.from_day_number(date.day_number() + 1)
}

fn Calendar.is_workday(self, date: Date) -> Bool { @workdays.has(date.weekday()) }

pub fn Calendar.is_open(self, date: Date) -> Bool {
  claim result == (@workdays.has(date.weekday()) and not @holidays.has(date))

  @is_workday(date) and not @holidays.has(date)
}

fn Calendar.names_month_end(self, date: Date) -> Bool {
  claim result == any named in @month_ends { named.year_month() == date.year_month() }

  @month_ends.any(named => named.year == date.year and named.month == date.month)
}

fn Calendar.is_last_business_day(self, date: Date) -> Bool {
  claim result
    == (@is_open(date) and every day in date.day + 1..=31 {
      if Date.of(date.year, date.month, day) is some(later) { not @is_open(later) }
    })

  for day in date.day + 1..=time.days_in_month(date.year, date.month) {
    if @is_open(Date { ..date, day }) { return false }
  }

  @is_open(date)
}

fn Calendar.is_month_end(self, date: Date) -> Bool {
  if @names_month_end(date) { @month_ends.has(date) } else { @is_last_business_day(date) }
}

spec fn days_before(date: Date, days: Int) -> Date {
  time.date_of_epoch_day(date.day_number() - days)
}

// The bank lost a workday to a holiday this many days ago, and has had no workday since.
spec fn Calendar.lost_its_last_workday(self, date: Date, days_ago: Int) -> Bool {
  holiday = days_before(date, days_ago)
  @holidays.has(holiday)
    and @workdays.has(holiday.weekday())
    and every since in 1..days_ago { not @workdays.has(days_before(date, since).weekday()) }
}

// A holiday that falls on a weekend leaves no extra work behind, so it doesn't count.
fn Calendar.follows_holiday(self, date: Date) -> Bool {
  claim result == any days_ago in 1..=7 { @lost_its_last_workday(date, days_ago) }

  var earlier = date
  for days_ago in 0..7 {
    invariant earlier == days_before(date, days_ago)
    invariant earlier.day_number() == date.day_number() - days_ago
    invariant every since in 1..=days_ago { not @workdays.has(days_before(date, since).weekday()) }

    earlier = day_before(earlier)
    if @is_workday(earlier) { return @holidays.has(earlier) }
  }

  false
}

// A month end is a month end first, even if it also follows a holiday or a weekend.
pub fn Calendar.kind_of(self, date: Date) -> Kind {
  claim if @names_month_end(date) {
    (result == :month_end) == @month_ends.has(date)
  } else {
    (result == :month_end) == @is_last_business_day(date)
  }

  claim if result != :month_end { (result == :closed) == not @is_open(date) }
  claim if result is not :month_end | :closed {
    (result == :after_holiday) == any days_ago in 1..=7 { @lost_its_last_workday(date, days_ago) }
  }

  claim if result is :after_weekend | :ordinary {
    (result == :after_weekend) == not @workdays.has(days_before(date, 1).weekday())
  }

  // A night that has a closed day's work to catch up on is never among the ordinary ones.
  claim if result == :ordinary { @is_open(days_before(date, 1)) }

  if @is_month_end(date) { return :month_end }
  if not @is_open(date) { return :closed }
  if @follows_holiday(date) { return :after_holiday }
  if @is_workday(day_before(date)) { :ordinary } else { :after_weekend }
}

fn words_of(line: Str) -> List<Text> {
  line.replace(",", " ").replace(";", " ").replace("\"", " ").words().list().map(word => Text(word))
}

fn letters_of(name: Str) -> List<u8> { name.lower_ascii().bytes.filter(byte => byte is 'a'..='z') }

fn speaks_of_month_end(name: Str) -> Bool { letters_of(name).contains("monthend") }

fn names_another_date(name: Str, date: Date) -> Bool {
  unicode.words(name).any(word => Date.parse(word) is some(other) and other != date)
}

// Returns the word that should be this line's date, or none for a blank line, a comment or a
// header.
spec fn date_word(lines: [Str], index: Int) -> Text? {
  first = try words_of(try lines.get(index)).first()
  if first.starts_with("#") or (index == 0 and first.lower_ascii() == "date") {
    none
  } else {
    first
  }
}

spec fn accounts_for(calendar: Calendar, is_reported: Bool, word: Text?) -> Bool {
  written = word else return not is_reported
  date = Date.parse(written) else return is_reported
  not is_reported and (calendar.holidays.has(date) or calendar.month_ends.has(date))
}

// Reads one date to a line, followed by a holiday's name or by the words "month end". It also
// returns the numbers of the lines that it couldn't read.
pub fn read_calendar(text: Str, workdays: [Int]) -> (Calendar, List<Int>) {
  claim result.0.workdays == workdays
  claim every i in 0..text.lines().size {
    accounts_for(result.0, result.1.has(i + 1), date_word(text.lines(), i))
  }

  // The bank is never closed by a line that speaks of a month end, and no date is lost in a name.
  claim every date, name in result.0.holidays {
    not speaks_of_month_end(name) and not names_another_date(name, date)
  }

  var calendar = Calendar { workdays: workdays.list() }
  var bad_lines = List<Int>()
  for index, line in text.lines() {
    invariant every number in bad_lines { number <= index }
    invariant every i in 0..index {
      accounts_for(calendar, bad_lines.has(i + 1), date_word(text.lines(), i))
    }

    words = words_of(line)
    first = words.first() else continue
    if first.starts_with("#") or (index == 0 and first.lower_ascii() == "date") { continue }
    date = Date.parse(first) else {
      bad_lines.push(index + 1)
      continue
    }

    name = words[1..].join(" ")
    if name.lower_ascii() is "month end" | "month-end" | "month_end" {
      calendar.month_ends.push(date)
    } else {
      calendar.holidays[date] = if name.is_empty() { "Holiday" } else { name }
    }
  }

  (calendar, bad_lines)
}
