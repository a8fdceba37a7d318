// Each job's trends, and the one kind of night that sums it up.
import time { Date }
import ./analysis { are_drawn_from, series_by_kind, series_of }
import ./findings { Finding, drift_of, finding_of }
import ./nights { Night }
import ./stopping { after_stopping, job_ran_in, night_stopped }
import ./trends { Fate, Series, Trend }
import ./verdicts { Measure }

// `history` has each night on which the job finished, and `series` has the same nights by kind. If
// it no longer runs, `stopped_on` is the night of its last attempt.
pub type Job {
  pub readonly key name: Text,
  pub readonly history: List<Measure>,
  pub readonly series: List<Series>,
  pub readonly retries: Int,
  pub readonly stopped_on: Date?,
}
  claim are_drawn_from(@series, @history)
  claim every one in @series {
    as_it_ran = held_to_its_nights(series_of(one.kind, @history))
    one == if @stopped_on is none { as_it_ran } else { after_stopping(as_it_ran) }
  }

  // No creep goes on once its job has stopped, and none is said to have stopped with one that runs.
  claim every one in @series {
    if one.trend?.creeps.last() is some(creep) {
      creep.fate != if @stopped_on is none { Fate.job_stopped } else { Fate.ongoing }
    }
  }

  // "At first" and "Now" are never shorter than the shortest night of that kind, or longer than the
  // longest.
  claim every one in @series {
    if one.trend is some(trend) {
      is_among(trend.first_level(), one.measures) and is_among(trend.last_level(), one.measures)
    }
  }

// These are a job's times on just the nights when it finished, whatever the other jobs did.
pub spec fn times_of(name: Str, nights: [Night]) -> [Measure] {
  nights.filter_map(night => if night.job_seconds(name) is some(seconds) {
    some(Measure { date: night.date, kind: night.kind, seconds })
  } else {
    none
  })
}

spec fn is_among(level: Int, nights: [Measure]) -> Bool {
  (any night in nights { night.seconds <= level })
    and (any night in nights { night.seconds >= level })
}

// The higher this is, the more a kind of night needs attention.
spec fn concern(series: Series) -> Int {
  last = series.trend?.creeps.last()
  if last is some(creep) and creep.fate == :job_stopped and creep.rise > 0 { return 3 }
  match finding_of(series) {
    :creeping | :slower => 3
    :faster => 2
    :steady => 1
    :stopped | :too_few => 0
  }
}

// A job is summed up by a kind of night on which it got worse, or failing that one on which it
// changed. Among those, the kind with the most nights dates a change best.
pub fn Job.main_series(self) -> read Series? {
  claim (result is none) == @series.is_empty()
  claim if result is some(chosen) {
    @series.has(chosen) and every other in @series {
      concern(other) < concern(chosen)
        or (concern(other) == concern(chosen) and other.measures.size <= chosen.measures.size)
    }
  }

  @series.max_by(series => (Int(drift_of(series)), series.measures.size))
}

pub fn Job.finding(self) -> Finding {
  claim (result == :stopped) == (@stopped_on is not none and result != :too_few)
  claim if @main_series() is some(chosen) and result != :stopped { result == finding_of(chosen) }

  // A job that still runs, and got worse on one kind of night, can't hide behind the others.
  claim (result is :creeping | :slower)
    == (@stopped_on is none and any one in @series { finding_of(one) is :creeping | :slower })

  // It has no verdict just when it never finished on ten nights of one kind.
  claim (result == :too_few)
    == every night in @history { @history.count(other => other.kind == night.kind) < 10 }

  prove every one in @series {
    every night in @history {
      if night.kind == one.kind {
        @history.count(other => other.kind == night.kind) == one.measures.size
      }
    }
  }

  finding = finding_of(@main_series() else return :too_few)
  if @stopped_on is none or finding == :too_few { finding } else { :stopped }
}

pub fn Job.change(self) -> Int? {
  claim match @main_series()?.trend {
    some(trend) => result is some(gap) and gap == trend.last_level() - trend.first_level()
    none => result is none
  }

  @main_series()?.trend?.net_change()
}

// A fitted line can run past every night, to a time that the job never took.
fn held_to_its_nights(series: Series) -> Series {
  claim if series.trend is some(fitted) {
    result.trend is some(held) and held == Trend { ..fitted, levels: held.levels }
  }

  trend = series.trend else return series
  values = series.measures.map(measure => measure.seconds)
  shortest = values.min() else panic("a trend has nights")
  longest = values.max() else panic("a trend has nights")
  levels = trend.levels.map(level => level.clamp(shortest, longest))
  Series { ..series, trend: Trend { ..trend, levels } }
}

fn job_named(name: Str, nights: [Night]) -> Job {
  claim result.name == name and result.history == times_of(name, nights)
  claim result.stopped_on == night_stopped(name, nights)

  history = nights.filter_map(night => night.measure(try night.job_seconds(name)))
  retries = nights.sum(night => night.job(name)?.retries() else 0)
  stopped_on = night_stopped(name, nights)
  as_it_ran = series_by_kind(history).map(one => held_to_its_nights(one))
  series = if stopped_on is none { as_it_ran } else { as_it_ran.map(one => after_stopping(one)) }
  Job { name, series, history, retries, stopped_on }
}

// The jobs that need attention come first, and the rest are in the order that they were first run.
pub fn jobs_of(nights: [Night]) -> List<Job> {
  claim every job in result { job.history == times_of(job.name, nights) }
  claim every job in result { job.stopped_on == night_stopped(job.name, nights) }
  claim every night in nights {
    every ran in night.jobs {
      any job in result { job.name == ran.name }
    }
  }

  claim result.all_distinct(job => job.name)
    and every job in result { job_ran_in(job.name, nights) }

  var names = Set<Text>()
  for done, night in nights {
    invariant every earlier in nights[..done] {
      every ran in earlier.jobs { names.has(ran.name) }
    }

    invariant every name in names { job_ran_in(name, nights) }

    for job in night.jobs { names.add(job.name) }
  }

  var jobs = List<Job>()
  for name in names { jobs.push(job_named(name, nights)) }

  jobs.sort_by(
    job => (Int(job.finding()), if job.finding().is_worse() { -(job.change() else 0) } else { 0 })
  )
  jobs
}
