import time { Date, TimeOfDay }
import tzdata
import ./hours { Hours }

pub fn on(text: Str) -> Date { Date.parse(text) else panic("the test's date is real") }

pub fn utc(text: Str) -> Moment {
  time.parse("{text.replace(" ", "T")}:00Z") else panic("the test's time is real")
}

// A bank in London that opens at 07:00, and starts a new business date at noon.
pub fn london() -> Hours {
  Hours {
    zone: tzdata.load("Europe/London") else panic("London has a zone"),
    opens: TimeOfDay.parse("07:00") else panic("that's a time"),
    cutover: TimeOfDay.parse("12:00") else panic("that's a time"),
  }
}
