// The bank's own clock, which ties instants to business dates and to opening time.
import time { Date, TimeOfDay }
import zone { LocalTime, Zone }
import ./calendar { day_after, day_before }

// The cutover is the time of day from which a batch that starts is that day's.
pub data Hours { zone: Zone, opens: TimeOfDay, cutover: TimeOfDay } where opens < cutover

// Returns the business date of a batch that starts when the clock shows `shown`.
pub fn business_date(shown: LocalTime, cutover: TimeOfDay) -> Date {
  claim if shown.time >= cutover { result == shown.date }
  claim if shown.time < cutover { result.day_number() == shown.date.day_number() - 1 }

  if shown.time < cutover { day_before(shown.date) } else { shown.date }
}

pub fn Hours.batch_date(self, start: Moment) -> Date {
  business_date(@zone.to_local(start), @cutover)
}

// Every batch is due the next morning, even on a Friday, so that all margins measure one thing.
pub fn Hours.deadline(self, date: Date) -> Moment {
  match @zone.to_moment(LocalTime { date: day_after(date), time: @opens }) {
    :unique(instant) => instant
    :ambiguous(first, _) => first
    :skipped(_, later) => later
  }
}

// Returns how far the clocks were put forward between two instants, which is negative if they were
// put back.
pub fn Hours.seconds_put_forward(self, from: Moment, to: Moment) -> Int {
  @zone.offset_at(to).seconds - @zone.offset_at(from).seconds
}
