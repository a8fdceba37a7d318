import ../testing/pastes { on }

fn kind(date: Str, lines: Str = "", workdays: [Int] = [1, 2, 3, 4, 5]) -> Kind {
  read_calendar(lines, workdays).0.kind_of(on(date))
}

test "a plain week has a night after a weekend, ordinary nights and closed days" {
  expect kind("2026-03-09") == :after_weekend
  expect kind("2026-03-10") == :ordinary and kind("2026-03-13") == :ordinary
  expect kind("2026-03-14") == :closed and kind("2026-03-15") == :closed
}

test "a month ends on its last business day" {
  expect kind("2026-03-31") == :month_end
  expect kind("2026-05-29") == :month_end and kind("2026-05-31") == :closed
  expect kind("2026-08-28") == :ordinary
  expect kind("2026-08-28", "2026-08-31 Summer bank holiday") == :month_end
  expect kind("2028-02-28") == :after_weekend and kind("2028-02-29") == :month_end
}

test "a month end that follows a holiday is still a month end" {
  expect kind("2026-03-31", "2026-03-30") == :month_end
}

test "the calendar can move a month end" {
  moved = "2026-05-30, Month end"
  expect kind("2026-05-30", moved) == :month_end and kind("2026-05-29", moved) == :ordinary
  expect kind("2026-06-30", moved) == :month_end and kind("2027-05-31", moved) == :month_end
}

test "a holiday's backlog waits over the weekend" {
  expect kind("2026-04-03", "2026-04-03") == :closed
  expect kind("2026-04-06", "2026-04-03") == :after_holiday
  expect kind("2026-04-07", "2026-04-03") == :ordinary
  expect kind("2026-04-06", "2026-04-05 Easter Sunday") == :after_weekend
}

test "a bank that works one day a week catches up a whole week after its holiday" {
  expect kind("2026-03-16", "2026-03-09", workdays: [1]) == :after_holiday
  expect kind("2026-03-23", "2026-03-09", workdays: [1]) == :after_weekend
}

test "the week can run from Sunday to Thursday, or never stop" {
  expect kind("2026-03-08", workdays: [7, 1, 2, 3, 4]) == :after_weekend
  expect kind("2026-03-13", workdays: [7, 1, 2, 3, 4]) == :closed
  expect kind("2026-03-09", workdays: [1, 2, 3, 4, 5, 6, 7]) == :ordinary
}

test "a calendar is read as people paste it" {
  text = "Date,Name\n2026-01-01,\"New Year's Day\"\n\n# Easter\n2026-04-03\tGood Friday\n2026-02-30\nsoon"
  (calendar, bad_lines) = read_calendar(text, [1])
  expect calendar.holidays.values() == ["New Year's Day", "Good Friday"]
  expect bad_lines == [BadLine { line: 6, fault: :no_date }, BadLine { line: 7, fault: :no_date }]
}

test "a month end is moved however its two words are set off" {
  line = "2026-12-30{each(" - month end", ", Month end.", ",MonthEnd", "\u{a0}month\u{a0}end")}"
  expect kind("2026-12-30", line) == :month_end and kind("2026-12-31", line) == :ordinary
}

test "a line that says more than a holiday's name is reported" {
  (line, fault) = each(
    ("2026-12-30, month end, moved", CalendarFault.unclear_month_end),
    ("2026-12-25, 2026-12-28", CalendarFault.two_dates),
    ("2026-12-24 to 2026-12-28", CalendarFault.two_dates),
  )
  (calendar, bad_lines) = read_calendar(line, [1])
  expect calendar.holidays.size == 0 and bad_lines == [BadLine { line: 1, fault }]
}

test "a holiday may give its own date again, as its last day" {
  expect kind("2026-12-25", "2026-12-25,2026-12-25,Christmas Day") == :closed
}
