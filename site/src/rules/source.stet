// All that an operator gives the page, just as it was pasted.
import json { Json }
import time { TimeOfDay }
import tzdata
import ./hours { Hours }

pub data Source {
  runs: Text = "",
  calendar: Text = "",
  zone: Text = "UTC",
  opens: TimeOfDay = at_hour(7),
  cutover: TimeOfDay = at_hour(12),
  workdays: List<Int> = [1, 2, 3, 4, 5],
}

pub Source is Json

pub fn at_hour(hour: time.Hour) -> TimeOfDay { TimeOfDay { hour, minute: 0, second: 0, ms: 0 } }

pub table BadHours | explanation: Str {
  unknown_zone     | "Choose a time zone from the list, such as Europe/London."
  opens_too_late   | "The bank has to open earlier in the day than a new business date starts."
}

pub fn Source.hours(self) -> Hours fails BadHours {
  claim if succeeds { result.opens == @opens and result.cutover == @cutover }

  bank_zone = tzdata.load(@zone.trim()) else fail BadHours.unknown_zone
  if @opens >= @cutover { fail BadHours.opens_too_late }
  Hours { zone: bank_zone, opens: @opens, cutover: @cutover }
}
