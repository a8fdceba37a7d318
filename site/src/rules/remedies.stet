// What mending the jobs that got worse would win on one kind of night.
import fields
import ./calendar { Kind }
import ./cuts { Cuts }
import ./findings { finding_of }
import ./jobs { Job }
import ./routines { Routine }
import ./stopping { still_runs }
import ./trends { Series }
import ./year { Year }

// Returns none unless the kind's margin has a trend.
pub fn trending_margin(kind: Kind, year: Year) -> read Series? {
  claim (result is none) == every one in year.margins { one.kind != kind or one.trend is none }
  claim if result is some(found) {
    year.margins.has(found) and found.kind == kind and found.trend is not none
  }

  year.margins.first_where(series => series.kind == kind and series.trend is not none)
}

// `routine` is one of the year's. Returns none if there's no verdict.
pub fn kind_win(routine: Routine, cuts: Cuts, year: Year) -> Int? {
  claim (result is none) == (trending_margin(routine.kind, year) is none)
  claim if result is some(won) { won == routine.win(cuts) }

  if trending_margin(routine.kind, year) is none { none } else { routine.win(cuts) }
}

// Returns none unless the job still runs, and is Creeping or Slower on this kind. One that's
// Creeping may still be quicker than at first, and then has no growth.
fn growth_of(job: Job, kind: Kind) -> Size? {
  claim (result is not none)
    == (job.stopped_on is none
      and any one in job.series { one.kind == kind and finding_of(one) is :creeping | :slower })

  claim if result is some(growth) {
    any one in job.series {
      one.kind == kind
        and one.trend is some(trend)
        and growth == max(0, trend.last_level() - trend.first_level())
    }
  }

  if job.stopped_on is not none { return none }
  worse = try job.series.first_where(one => one.kind == kind and finding_of(one).is_worse())
  max(0, (worse.trend else panic("a finding takes a trend")).net_change())
}

// `chains` is how many of the kind's latest chains the job is on, and `win` is what cutting its
// growth alone would win.
pub data Remedy { job: Text, growth: Size, chains: Int, win: Int? }
pub Remedy is fields.Fields

fn remedy_for(job: Job, routine: Routine, year: Year) -> Remedy? {
  claim result?.growth == growth_of(job, routine.kind)
  claim if result is some(remedy) { remedy.job == job.name }

  growth = try growth_of(job, routine.kind)
  var alone = Cuts()
  alone[job.name] = growth
  Remedy {
    job: job.name,
    growth,
    chains: routine.latest.count(schedule => schedule.chain_names().has(job.name)),
    win: kind_win(routine, alone, year),
  }
}

// They're in order of largest win, and then of name.
pub fn remedies_for(routine: Routine, year: Year) -> List<Remedy> {
  claim is_permutation(result, year.jobs.filter_map(job => remedy_for(job, routine, year)))

  // Nobody is told to mend a job that no longer runs.
  claim every remedy in result { still_runs(remedy.job, year.nights) }

  claim every i in 1..result.size {
    (above, below) = (result[i - 1].win else 0, result[i].win else 0)
    above > below or (above == below and result[i - 1].job <= result[i].job)
  }

  year.jobs
    .filter_map(job => remedy_for(job, routine, year))
    .sorted_by(remedy => (-(remedy.win else 0), remedy.job[..]))
}

pub fn joint_win(remedies: [Remedy], routine: Routine, year: Year) -> Int? {
  kind_win(routine, Map.of(remedies, remedy => (remedy.job, remedy.growth)), year)
}
