// The scales and paths of a chart of seconds against dates. Positions are percentages of its size.
import time { Date }
import ../rules/trends { Series }
import ../rules/verdicts { Measure }

const tick_minutes = [1, 2, 5, 10, 15, 30, 60, 120, 240, 480, 960]
const most_ticks = 7

// The chart always includes zero, so that a small change can't be made to look large.
pub data Frame { first_day: Int, last_day: Int, low: Int, high: Int, step: Int }
  where first_day < last_day and low < high and step > 0

// `days_ahead` leaves room for a forecast.
pub fn frame_for(measures: [Measure], days_ahead: Int) -> Frame {
  days = measures.map(measure => Int(measure.date.day_number()))
  (first, last) = (days.min() else 0, (days.max() else 0) + days_ahead)
  values = measures.map(measure => measure.seconds)
  (low, high) = (min(values.min() else 0, 0), max(values.max() else 0, 0))
  step =
    60 * (tick_minutes.first_where(minutes => minutes * 60 * most_ticks > high - low) else 1440)
  border = max(1, (last - first) / 60)
  Frame {
    first_day: first - border,
    last_day: last + border,
    low: if low < 0 { low - step / 4 } else { 0 },
    high: high + step / 4,
    step,
  }
}

pub fn Frame.x(self, date: Date) -> F64 {
  (100.0 * F64(date.day_number() - @first_day) / F64(@last_day - @first_day)).round_to(2)
}

pub fn Frame.y(self, seconds: Int) -> F64 {
  (100.0 * F64(@high - seconds) / F64(@high - @low)).round_to(2)
}

pub fn Frame.value_ticks(self) -> List<Int> {
  first = @low.ceil_div(@step)
  List.filled_by(@high / @step - first + 1, i => (first + i) * @step)
}

pub fn Frame.is_weeks_long(self) -> Bool { @last_day - @first_day < 70 }

// Returns up to eight evenly spaced dates that have room for a label. They're the first days of
// months, unless the chart is only weeks long.
pub fn Frame.date_ticks(self) -> List<Date> {
  dates = Date.from_day_number(@first_day).through(Date.from_day_number(@last_day))
  choices = dates.filter(date => (date.day == 1 or @is_weeks_long()) and @x(date) < 96.0)
  stride = max(1, choices.size.ceil_div(8))
  List.filled_by(choices.size.ceil_div(stride), i => choices[i * stride])
}

// A stroke with no length and a round cap is a dot, which stays round however the chart stretches.
pub fn Frame.dots_path(self, measures: [Measure]) -> Text {
  measures.map(measure => "M{@x(measure.date)} {@y(measure.seconds)}h0").join("")
}

pub fn Frame.trend_path(self, series: Series) -> Text? {
  levels = try series.trend?.levels
  points = List.filled_by(levels.size, i => "{@x(series.measures[i].date)} {@y(levels[i])}")
  "M{points.join("L")}"
}

// Returns the night whose dot is nearest to a pointer, if any is within a fingertip of it.
pub fn Frame.dot_near(self, measures: [Measure], pointer: PointerEvent) -> Measure? {
  var nearest: Measure? = none, least = 24.0 * 24.0
  for measure in measures {
    dx = @x(measure.date) * pointer.width / 100.0 - pointer.x
    dy = @y(measure.seconds) * pointer.height / 100.0 - pointer.y
    if dx * dx + dy * dy < least { (nearest, least) = (some(measure), dx * dx + dy * dy) }
  }

  nearest
}

test "a frame has room for every night, and for zero" (nights: List<(u16, i16)>, days_ahead: u8) {
  measures = nights.map(((day, seconds)) => Measure {
    date: Date.from_day_number(day),
    kind: :ordinary,
    seconds,
  })

  frame = frame_for(measures, days_ahead)
  expect measures.all(
    measure => 0.0 < frame.x(measure.date) < 100.0 and 0.0 < frame.y(measure.seconds) <= 100.0
  )
  expect frame.value_ticks().has(0)
    and frame.value_ticks().size <= 8
    and 1 <= frame.date_ticks().size <= 8
}
