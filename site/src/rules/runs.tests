import ../testing/pastes { utc }

// London's clocks showed 01:00 to 02:00 twice on this night.
fn repeated(minute: Int) -> List<Moment> {
  [utc("2026-10-25 00:{minute}"), utc("2026-10-25 01:{minute}")]
}

test "times in the repeated hour are settled if only one reading is in order" {
  expect settle(repeated(50), repeated(10)) == (utc("2026-10-25 00:50"), utc("2026-10-25 01:10"))
}

test "a run that could have two lengths is refused" {
  expect settle(repeated(10), repeated(50)) fails Unsettled.ambiguous
  expect settle([utc("2026-10-24 23:00")], repeated(50)) fails Unsettled.ambiguous
  expect settle(repeated(10), [utc("2026-10-25 03:00")]) fails Unsettled.ambiguous
}

test "a run can take no time, but can't end before it starts" {
  (early, late) = (utc("2026-01-05 20:00"), utc("2026-01-05 21:00"))
  expect settle([early], [early]) == (early, early)
  expect settle([late], [early]) fails Unsettled.backward
}
