// The stack's time axis, and the bars along it. Everything is placed by its real distance from
// that night's opening time, so lengths and margins stay true when the clocks change.
import ../rules/nights { Night }
import ../rules/runs { Run }
import ../rules/year { Year }

pub fn offset_of(night: Night, instant: Moment) -> Int { (instant - night.deadline).seconds() }

// Both ends are in seconds from opening time.
pub data Axis { from: Int, to: Int } where from < to

pub fn axis_of(nights: [Night]) -> Axis {
  earliest = nights.map(night => offset_of(night, night.start)).min() else 0
  latest = nights.map(night => offset_of(night, night.end)).max() else 0
  Axis { from: min(earliest, -3600) - 900, to: max(latest, 1800) + 900 }
}

pub fn Axis.percent(self, offset: Int) -> F64 { 100.0 * F64(offset - @from) / F64(@to - @from) }

// Returns up to eight offsets, a whole number of hours apart, counted from `origin`.
pub fn Axis.ticks(self, origin: Int) -> List<Int> {
  step = (@to - @from).ceil_div(8 * 3600) * 3600
  first = (@from - origin).ceil_div(step)
  last = (@to - origin).floor_div(step)
  List.filled_by(last - first + 1, i => origin + (first + i) * step)
}

// Warm colors are kept for the jobs that got worse, so that the picture points at them.
pub type Tone = dim | cool_1 | cool_2 | cool_3 | lit | warm_1 | warm_2 | warm_3 | warm_4 | failed

const cool_tones: List<Tone> = [:cool_1, :cool_2, :cool_3]
const warm_tones: List<Tone> = [:warm_1, :warm_2, :warm_3, :warm_4]

fn tone_of(analyzed: Year, job: Str) -> Tone {
  rank = analyzed.jobs.find_where(other => other.name == job) else panic("the job is the year's")
  tones = if analyzed.jobs[rank].finding().is_worse() { warm_tones } else { cool_tones }
  tones[rank % tones.size]
}

// With one job in the spotlight, all the others are dimmed.
pub fn tones_of(analyzed: Year, spotlight: Text?) -> Map<Text, Tone> {
  Map.of(analyzed.jobs, job => {
    tone: Tone = if spotlight is not none and spotlight != job.name {
      :dim
    } else if spotlight is not none and not job.finding().is_worse() {
      :lit
    } else {
      tone_of(analyzed, job.name)
    }

    (job.name, tone)
  })
}

// Returns the offset at which a job's good attempt began, or none if it had none that night.
pub fn job_offset(night: Night, job: Str) -> Int? {
  good = try night.job(job)?.attempts.first_where(run => not run.has_failed)
  offset_of(night, good.start)
}

// All of a night's bars of one tone are a single SVG path, one unit high, which keeps a year of
// them quick to draw.
pub data Shape { key tone: Tone, path: Text }

fn bar_path(night: Night, run: Run) -> Text {
  "M{offset_of(night, run.start)} 0H{offset_of(night, run.end)}V1H{offset_of(night, run.start)}Z"
}

// The warm tones and the failures come last, so that a job beside them can't hide them.
pub fn shapes_of(night: Night, tones: Map<Text, Tone>) -> List<Shape> {
  var paths = Map<Tone, Text>()
  for job in night.jobs {
    tone = tones.get(job.name) else continue
    for run in job.attempts {
      paths.get_or_insert(if run.has_failed and tone != :dim { :failed } else { tone }, "")
        .add(bar_path(night, run))
    }
  }

  paths.map((tone, path) => Shape { tone, path }).sorted_by(shape => Int(shape.tone))
}

expect Axis { from: -37_000, to: 4000 }.ticks(0) == [-36_000, -28_800, -21_600, -14_400, -7200, 0]
expect Axis { from: -5000, to: 3000 }.ticks(-1000) == [-4600, -1000, 2600]
