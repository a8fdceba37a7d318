// Which year the page is showing, and what's picked out in it.
import time { Date }
import ./drawing/bars { Tone, axis_of, tone_of }
import ./drawing/rows { Lens, Order, lay_out, lens_height }
import ./rules/year { Year }
import ./sample { sample_source }

pub var order = Order.by_date
var open_date: Date? = none

pub live shown: Year = Year.from_source(sample_source()) else panic("the sample has runs")
pub live tones: Map<Text, Tone> = Map.of(@shown.jobs, job => (job.name, tone_of(@shown, job.name)))
pub live axis = axis_of(@shown.nights)

// This is the position of the night that's magnified.
pub live open_night: Int? = @shown.nights.find_where(night => night.date == @open_date)

live lens =
  @open_night.map(night => Lens { night, height: lens_height(@shown.nights[night].jobs.size) })

pub live layout = lay_out(@shown.nights.map(night => night.kind), @order, @lens)

pub fn tone(job: Str) -> Tone { @tones.get(job) else :cool_1 }
pub fn set_order(chosen: Order) { @order = chosen }

pub fn open(night: Int) { @open_date = @shown.nights.get(night)?.date }
pub fn close() { @open_date = none }

// Opens a night, and scrolls to it if it's out of sight.
pub action show_night(date: Date) {
  restart if running

  @open_date = date
  await next_draw()
  Window.scroll_into_view("lens")
}

// Moves the lens down the stack, or up it if `rows` is negative. If it's shut, it starts from the
// latest night.
pub fn move_lens(rows: Int) {
  night = if @open_night is some(current) { @layout.night_from(current, rows) } else { none }
  show_night(@shown.nights[night else @shown.nights.size - 1].date)
}
