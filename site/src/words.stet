// How lengths of time and dates are written.
import time { Date }
import zone

// Seconds are only shown where they matter, which is under ten minutes. The sign is left off.
pub fn length_text(seconds: Int) -> Text {
  size = seconds.abs()
  minutes = (size + 30) / 60
  if 0 < size < 60 { return "{size} s" }
  if size < 600 and size % 60 != 0 { return "{size / 60} min {size % 60} s" }
  if minutes < 60 { return "{minutes} min" }
  if minutes % 60 == 0 { "{minutes / 60} h" } else { "{minutes / 60} h {minutes % 60} min" }
}

// This is never rounded, for parts that have to add up.
pub fn exact_text(seconds: Int) -> Text {
  (whole_minutes, rest) = (length_text(seconds - seconds % 60), seconds % 60)
  if rest == 0 or seconds < 60 { length_text(seconds) } else { "{whole_minutes} {rest} s" }
}

// This has a sign only if it's negative.
pub fn signed_text(seconds: Int) -> Text {
  if seconds < 0 { "−{length_text(seconds)}" } else { length_text(seconds) }
}

pub fn change_text(seconds: Int) -> Text {
  if seconds > 0 { "+{length_text(seconds)}" } else { signed_text(seconds) }
}

pub fn margin_text(seconds: Int) -> Text {
  if seconds < 0 { "{length_text(seconds)} late" } else { "{length_text(seconds)} to spare" }
}

pub fn date_text(date: Date) -> Text { zone.format("%-d %b %Y", date.start_of_day()) }
pub fn night_text(date: Date) -> Text { zone.format("%a %-d %b %Y", date.start_of_day()) }
pub fn weekday_text(date: Date) -> Text { zone.format("%A", date.start_of_day()) }
pub fn month_text(date: Date) -> Text { zone.format("%B %Y", date.start_of_day()) }
pub fn short_month_text(date: Date) -> Text { zone.format("%b", date.start_of_day()) }

pub fn clock_text(shown: time.TimeOfDay) -> Text {
  "{shown.hour.zero_pad(2)}:{shown.minute.zero_pad(2)}"
}

expect [0, 45, 60, 200, 629, 630, 3569, 3570, 3900, 90_000].map(seconds => length_text(seconds))
  == [
    "0 min", "45 s", "1 min", "3 min 20 s", "10 min", "11 min", "59 min", "1 h", "1 h 5 min",
    "25 h",
  ]

expect [0, 45, 60, 629, 3599, 3601].map(seconds => exact_text(seconds))
  == ["0 min", "45 s", "1 min", "10 min 29 s", "59 min 59 s", "1 h 1 s"]

expect margin_text(-1) == "1 s late" and margin_text(0) == "0 min to spare"
expect change_text(-120) == "−2 min" and change_text(120) == "+2 min"
expect night_text(Date { year: 2026, month: 6, day: 9 }) == "Tue 9 Jun 2026"
