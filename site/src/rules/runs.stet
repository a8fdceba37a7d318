// One attempt at a job. Its times are instants, and never what a clock showed, so a clock change
// can't add an hour to it or take one away.

pub data Run { job: Text, start: Moment, end: Moment, has_failed: Bool = false } where start <= end

// This is what claims mean by the time that really passed, which is rounded down to the second.
pub spec fn seconds_between(from: Moment, to: Moment) -> Int {
  (to.micros() - from.micros()).floor_div(1_000_000)
}

pub fn Run.seconds(self) -> Int {
  claim result == seconds_between(@start, @end)

  (@end - @start).seconds()
}

// In a log of whole minutes, such an attempt can share its start with its retry.
pub fn Run.failed_at_once(self) -> Bool { @has_failed and @start == @end }

pub type Unsettled = backward | ambiguous

// A time in the hour that the clocks repeat could be either of two instants. This takes all that
// a run's start and end could be, and returns the one pair that's in order. It never guesses
// between two, since a wrong guess would be out by an hour.
pub fn settle(starts: [Moment], ends: [Moment]) -> (Moment, Moment) fails Unsettled {
  claim if succeeds {
    starts.has(result.0) and ends.has(result.1) and result.0 <= result.1
  }

  claim if succeeds {
    every start in starts {
      every end in ends { end < start or (start, end) == result }
    }
  }

  claim if starts.size == 1 and ends.size == 1 { succeeds == (starts[0] <= ends[0]) }

  start = starts.min() else fail Unsettled.backward
  end = ends.max() else fail Unsettled.backward
  if end < start { fail Unsettled.backward }
  if starts.any(other => start < other <= end) or ends.any(other => start <= other < end) {
    fail Unsettled.ambiguous
  }

  (start, end)
}
