import tzdata
import ../testing/pastes { london, on, utc }

test "the business date turns at the cutover, by the bank's own clock" {
  expect london().batch_date(utc("2026-01-06 00:30")) == on("2026-01-05")
  expect london().batch_date(utc("2026-01-06 11:59")) == on("2026-01-05")
  expect london().batch_date(utc("2026-01-06 12:00")) == on("2026-01-06")
  expect london().batch_date(utc("2026-07-06 11:00")) == on("2026-07-06")
  expect london().batch_date(utc("2026-01-01 03:00")) == on("2025-12-31")
}

test "the deadline is the next morning's opening time, whatever the clocks did" {
  expect london().deadline(on("2026-03-27")) == utc("2026-03-28 07:00")
  expect london().deadline(on("2026-03-28")) == utc("2026-03-29 06:00")
  expect london().deadline(on("2026-10-24")) == utc("2026-10-25 07:00")
}

test "an opening time that's shown twice is due at the first, and one that's skipped comes late" {
  early = Hours { ..london(), opens: TimeOfDay { hour: 1, minute: 30, second: 0, ms: 0 } }
  expect early.deadline(on("2026-10-24")) == utc("2026-10-25 00:30")
  expect early.deadline(on("2026-03-28")) == utc("2026-03-29 01:30")
}

fn bank_in(name: Str) -> Hours {
  Hours { ..london(), zone: tzdata.load(name) else panic("the test's zone is real") }
}

test "a bank far from UTC goes by its own date" {
  expect bank_in("Pacific/Auckland").batch_date(utc("2026-01-05 23:00")) == on("2026-01-06")
  expect bank_in("Pacific/Auckland").deadline(on("2026-01-06")) == utc("2026-01-06 18:00")
  expect bank_in("America/Los_Angeles").batch_date(utc("2026-01-06 19:59")) == on("2026-01-05")
  expect bank_in("America/Los_Angeles").deadline(on("2026-03-07")) == utc("2026-03-08 14:00")
}

test "a clock change is noticed" {
  expect london().seconds_put_forward(utc("2026-03-28 20:00"), utc("2026-03-29 06:00")) == 3600
  expect london().seconds_put_forward(utc("2026-10-24 20:00"), utc("2026-10-25 06:00")) == -3600
  expect london().seconds_put_forward(utc("2026-10-25 20:00"), utc("2026-10-26 06:00")) == 0
}
