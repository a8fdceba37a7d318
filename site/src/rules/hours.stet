// The bank's own clock, which ties instants to business dates and to opening time.
import time { Date, TimeOfDay }
import zone { LocalTime, Zone }
import ./calendar { day_after, day_before }

// The cutover is the time of day from which a batch that starts is that day's.
pub data Hours { zone: Zone, opens: TimeOfDay, cutover: TimeOfDay } where opens < cutover

// Returns the business date of a batch that starts when the clock shows `shown`.
pub fn business_date(shown: LocalTime, cutover: TimeOfDay) -> Date {
  claim if shown.time >= cutover { result == shown.date }
  claim if shown.time < cutover { result.day_number() == shown.date.day_number() - 1 }

  if shown.time < cutover { day_before(shown.date) } else { shown.date }
}

// At this instant, the bank's clock is between the cutover on `date` and the next day's.
pub spec fn Hours.is_during(self, date: Date, instant: Moment) -> Bool {
  shown = @zone.to_local(instant)
  days_on = shown.date.day_number() - date.day_number()
  days_on == if shown.time < @cutover { 1 } else { 0 }
}

pub fn Hours.batch_date(self, start: Moment) -> Date {
  claim @is_during(result, start)

  business_date(@zone.to_local(start), @cutover)
}

// This is the first instant at which the bank's clock shows opening time on the morning after
// `date`, if it ever does. Zones promise nothing of the calendar's first and last years.
pub spec fn Hours.is_opening_after(self, date: Date, instant: Moment) -> Bool {
  opening = LocalTime { date: time.date_of_epoch_day(date.day_number() + 1), time: @opens }
  if 0 < opening.date.year < 9999 {
    every other: Moment {
      if @zone.shows(other, opening) { @zone.shows(instant, opening) and instant <= other }
    }
  }
}

// Every batch is due the next morning, even on a Friday, so that all margins measure one thing.
pub fn Hours.deadline(self, date: Date) -> Moment {
  claim @is_opening_after(date, result)

  // If the clocks jump over opening time, it's when they would have shown it without the jump.
  claim if @zone.to_moment(LocalTime { date: day_after(date), time: @opens })
      is :skipped(_, by_old_clock) {
    result == by_old_clock
  }

  match @zone.to_moment(LocalTime { date: day_after(date), time: @opens }) {
    :unique(instant) => instant
    :ambiguous(first, _) => first
    :skipped(_, later) => later
  }
}

// Returns how far the clocks were put forward between two instants, which is negative if they were
// put back.
pub fn Hours.seconds_put_forward(self, from: Moment, to: Moment) -> Int {
  @zone.offset_at(to).seconds - @zone.offset_at(from).seconds
}
