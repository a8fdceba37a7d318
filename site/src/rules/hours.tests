import ./helpers { london, on, utc }

test "the business date turns at the cutover, by the bank's own clock" {
  expect london().batch_date(utc("2026-01-06 00:30")) == on("2026-01-05")
  expect london().batch_date(utc("2026-01-06 11:59")) == on("2026-01-05")
  expect london().batch_date(utc("2026-01-06 12:00")) == on("2026-01-06")
  expect london().batch_date(utc("2026-07-06 11:00")) == on("2026-07-06")
  expect london().batch_date(utc("2026-01-01 03:00")) == on("2025-12-31")
}

test "the deadline is the next morning's opening time, whatever the clocks did" {
  expect london().deadline(on("2026-03-27")) == utc("2026-03-28 07:00")
  expect london().deadline(on("2026-03-28")) == utc("2026-03-29 06:00")
  expect london().deadline(on("2026-10-24")) == utc("2026-10-25 07:00")
}

test "a clock change is noticed" {
  expect london().seconds_put_forward(utc("2026-03-28 20:00"), utc("2026-03-29 06:00")) == 3600
  expect london().seconds_put_forward(utc("2026-10-24 20:00"), utc("2026-10-25 06:00")) == -3600
  expect london().seconds_put_forward(utc("2026-10-25 20:00"), utc("2026-10-26 06:00")) == 0
}
