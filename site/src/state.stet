// Which year the page is showing, and what's picked out in it.
import storage
import time { Date }
import ./drawing/bars { Tone, axis_of, tones_of }
import ./drawing/rows { Lens, Order, lay_out, lens_height }
import ./rules/chains { Schedule }
import ./rules/jobs { Job }
import ./rules/routines { routines_of, schedule_for }
import ./rules/source { Source }
import ./rules/verdicts { Likeness }
import ./rules/year { NoYear, Year }
import ./sample { sample_source }
import ./sentences { too_many_jobs_text }

type Outcome = loaded(Year) | refused(NoYear)

pub var order = Order.by_date
pub var likeness = Likeness.same_kind
var open_date: Date? = none
var charted_name: Text? = none
var is_lined_up = false

live saved = storage.slot("source", Source {})
live prefers_sample = storage.slot("prefers_sample", false)

// The operator's own source has no runs until they've pasted some.
pub live own_source: Source = @saved.value
pub live has_own = not @own_source.runs.is_empty()

live own = load(@own_source)

// The editor refuses runs with too many jobs, but an earlier version of the page saved them.
pub live own_refusal: Text? = match @own {
  :refused(:too_many_jobs(count)) => too_many_jobs_text(count)
  else => none
}

live sample_year = Year.from_source(sample_source()) catch _ { panic("the sample has runs") }
pub live is_sample = @prefers_sample.value or @own is :refused(_)
pub live shown: Year = if not @is_sample and @own is :loaded(found) { found } else { @sample_year }

// This is none for the sample.
pub live shown_source: Source? = if @is_sample { none } else { @own_source }

// This is the job that the stack is lined up on, if any.
pub live spotlight: Job? = if @is_lined_up { @shown.job(@charted_name else "") } else { none }
pub live tones = tones_of(@shown, @spotlight?.name)
live usual_tones = tones_of(@shown, none)
pub live axis = axis_of(@shown.nights)
pub live routines = routines_of(@shown.nights)

// Until a job is chosen, the chart shows the one that most needs attention.
pub live charted: Job = @shown.job(@charted_name else "") else @shown.jobs[0]

// This is the position of the night that's magnified.
pub live open_night: Int? = @shown.nights.find_where(night => night.date == @open_date)

pub live open_schedule: Schedule? = if @open_night is some(night) {
  schedule_for(@shown.nights[night], @routines)
} else {
  none
}

live lens =
  @open_night.map(night => Lens { night, height: lens_height(@shown.nights[night].jobs.size) })

pub live layout = lay_out(@shown.nights.map(night => night.kind), @order, @lens)

fn load(given: Source) -> Outcome {
  :loaded(Year.from_source(given) catch reason { return :refused(reason) })
}

pub fn tone(job: Str) -> Tone { @usual_tones.get(job) else :cool_1 }
pub fn chart(job: Str) { (@charted_name, @is_lined_up) = (some(job), false) }
pub fn set_order(chosen: Order) { @order = chosen }
pub fn set_likeness(chosen: Likeness) { @likeness = chosen }

pub fn show_sample(is_wanted: Bool) {
  @prefers_sample.set(is_wanted)
  close()
}

pub fn use_source(given: Source) {
  @saved.set(given)
  show_sample(false)
}

pub fn line_up(job: Str) {
  (@charted_name, @is_lined_up, @order, @open_date) = (some(job), true, :by_kind, none)
}

// The lens is drawn in clock time, so opening a night ends a line-up.
fn open_on(date: Date?) { (@open_date, @is_lined_up) = (date, false) }

pub fn open(night: Int) { open_on(@shown.nights.get(night)?.date) }
pub fn close() { open_on(none) }

// Opens a night, and scrolls to it if it's out of sight.
pub action show_night(date: Date) {
  restart if running

  open_on(date)
  await next_draw()
  Window.scroll_into_view("lens")
}

// Moves the lens down the stack, or up it if `rows` is negative. If it's shut, it starts from the
// latest night.
pub fn move_lens(rows: Int) {
  night = if @open_night is some(current) { @layout.night_from(current, rows) } else { none }
  show_night(@shown.nights[night else @shown.nights.size - 1].date)
}
