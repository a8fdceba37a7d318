import time { Date }

pub fn on(text: Str) -> Date { Date.parse(text) else panic("the test's date is real") }
