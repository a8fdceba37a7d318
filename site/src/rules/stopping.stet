// Decides whether a job has stopped running.
import time { Date }
import ./nights { Night }
import ./trends { Creep, Series, Trend }

// A job has stopped once it has missed this many nights, which is more than a month of them.
const nights_to_stop = 40

pub spec fn job_ran_in(name: Str, nights: [Night]) -> Bool {
  any night in nights {
    any ran in night.jobs { ran.name == name }
  }
}

// It has an attempt in the latest 40 nights.
pub spec fn still_runs(name: Str, nights: [Night]) -> Bool {
  job_ran_in(name, nights[max(0, nights.size - 40)..])
}

pub spec fn is_last_night(date: Date, name: Str, nights: [Night]) -> Bool {
  any i, night in nights {
    night.date == date and night.has_job(name) and not job_ran_in(name, nights[i + 1..])
  }
}

// Returns the date of its last attempt, or none if it still runs.
pub fn night_stopped(name: Str, nights: [Night]) -> Date? {
  claim (result is not none) == (job_ran_in(name, nights) and not still_runs(name, nights))
  claim if result is some(date) { is_last_night(date, name, nights) }

  last = try nights.find_last_where(night => night.job(name) is not none)
  if last < nights.size - nights_to_stop { nights[last].date } else { none }
}

// Creep that lasted to a job's last night ended there.
pub fn after_stopping(series: Series) -> Series {
  claim if series.trend is some(before) {
    result.trend is some(after)
      and after == Trend { ..before, creeps: after.creeps }
      and after.creeps.size == before.creeps.size
      and every i, creep in before.creeps {
        after.creeps[i]
          == Creep { ..creep, fate: if creep.fate == :ongoing { :job_stopped } else { creep.fate } }
      }
  }

  trend = series.trend else return series
  creeps = trend.creeps.map(creep => if creep.fate == :ongoing {
    Creep { ..creep, fate: :job_stopped }
  } else {
    creep
  })

  Series { ..series, trend: Trend { ..trend, creeps } }
}
