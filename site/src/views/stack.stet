// The year, with each night as a thin row on one time axis.
import ../drawing/bars { job_offset, shapes_of }
import ../drawing/rows { Layout, Order }
import ../rules/nights { Night }
import ../rules/stats { median }
import ../state
import ../words { change_text, clock_text, date_text, short_month_text }
import ./lens { Lens }
import ./scrubber { Scrubber }

// In a line-up, each night slides sideways until the job starts here, which is where it usually
// does.
live anchor: Int? = usual_offset(state.spotlight?.name)

fn usual_offset(job: Text?) -> Int? {
  name = try job
  offsets = state.shown.nights.filter_map(night => job_offset(night, name))
  if offsets.is_empty() { none } else { median(offsets) }
}

fn slide_percent(night: Night) -> F64 {
  target = @anchor else return 0.0
  offset = job_offset(night, state.spotlight?.name else "") else return 0.0
  state.axis.percent(target) - state.axis.percent(offset)
}

pub view Stack() {
  <section class="stack-card" aria-label="The year, night by night">
    <div id="stack-tools" class="toolbar">
      <div class="segmented" role="group" aria-label="Order of the nights">
        for order in Order.all {
          <button aria-pressed={state.order == order} on.click={state.set_order(order)}>
            {order.label}
          </button>
        }
      </div>
      <Hint/>
    </div>
    <TimeAxis/>
    <div class="nights" class.lined-up={@anchor is not none} style.height="{state.layout.height}px">
      <div class="dawn" style.width="{state.axis.percent(0)}%"></div>
      <Rows/>
      <MonthLabels/>
      for heading in state.layout.headings {
        <h3 style.top="{heading.top}px">
          {heading.kind.label} <small>{heading.count.with_noun("night", "nights")}</small>
        </h3>
      }
      <ShiftMarks/>
      <Scrubber/>
      if state.open_night is some(night) and state.layout.row_of(night) is some(row) {
        <Lens night={state.shown.nights[night]} row={row}/>
      }
    </div>
    if state.spotlight is none { <Legend/> }
  </section>
}

view Hint() {
  if state.spotlight is some(job) {
    <p class="hint">"Each night is lined up on the start of " <b>{job.name}</b> "."</p>
    <button class="small" on.click={state.close()}>"Back to clock time"</button>
  } else {
    <p class="hint">
      "Each row is one night. Pick one to magnify it. "
      <span class="wide-only">"Drag, or use ↑ and ↓, to move along."</span>
    </p>
  }
}

fn tick_text(tick: Int) -> Text {
  if @anchor is some(start) {
    return if tick == start { "Starts" } else { change_text(tick - start) }
  }

  shown_time = clock_text(state.shown.hours.opens.plus(1s * tick))
  if tick == 0 { "Opens {shown_time}" } else { shown_time }
}

view TimeAxis() {
  origin = @anchor else 0

  <div class="time-axis">
    for tick in state.axis.ticks(origin) {
      <span class.opening={tick == origin} style.left="{state.axis.percent(tick)}%">
        {tick_text(tick)}
      </span>
    }
  </div>
}

view ShiftMarks() {
  for shift in state.spotlight?.main_series()?.trend?.shifts else [] {
    night = state.shown.nights.find_where(other => other.date == shift.date) else continue
    row = state.layout.row_of(night) else continue
    <div class="shift-mark" style.top="{row.top}px">
      <span>"{change_text(shift.after - shift.before)} from {date_text(shift.date)}"</span>
    </div>
  }
}

view Rows() {
  // The elements stay in order of date whatever the layout, so that they can slide to a new place.
  live places = state.layout.rows.sorted_by(row => row.night)

  <div class="rows" aria-hidden="true">
    for tick in state.axis.ticks(@anchor else 0) { <hr style.left="{state.axis.percent(tick)}%"/> }
    for i, night in state.shown.nights {
      row = @places.get(i) else continue
      <svg
        class="night"
        class.open={state.open_night == i}
        data-date="{night.date}"
        viewBox="{state.axis.from} 0 {state.axis.to - state.axis.from} 1"
        preserveAspectRatio="none"
        style.left="{slide_percent(night)}%"
        style.top="{row.top}px"
        style.height="{if row.height > 2 { row.height - 1 } else { row.height }}px"
      >
        <Bars night={night}/>
      </svg>
    }
  </div>
}

view Bars(night: Night) {
  for shape in shapes_of(night, state.tones) {
    <path class="tone-{shape.tone.name}" d={shape.path}/>
  }
}

// Returns the top of each month's first row and its name, leaving out any that would overlap.
fn month_labels(placed: Layout, nights: [Night]) -> List<(Int, Text)> {
  var labels = List<(Int, Text)>()
  for at, row in placed.rows {
    date = nights[row.night].date
    is_new = at == 0 or nights[placed.rows[at - 1].night].date.year_month() != date.year_month()
    has_room = if labels.last() is some((top, _)) { row.top - top >= 16 } else { true }
    name = if date.month == 1 and date.year > nights[0].date.year {
      "{date.year}"
    } else {
      short_month_text(date)
    }

    if is_new and has_room { labels.push((row.top, name)) }
  }

  labels
}

view MonthLabels() {
  for i, (top, name) in month_labels(state.layout, state.shown.nights) key i {
    <span class="month" style.top="{top}px">{name}</span>
  }
  if state.order == :by_date {
    for row in state.layout.rows {
      kind = state.shown.nights[row.night].kind
      if kind is :month_end | :after_holiday {
        <i class="kind-mark kind-{kind.name}" style.top="{row.top}px"></i>
      }
    }
  }
}

view Legend() {
  <ul class="legend">
    for job in state.shown.jobs if job.finding().is_worse() {
      <li><i class="swatch tone-{state.tone(job.name).name}"></i>{job.name}</li>
    }
    <li><i class="swatch tone-cool_2"></i>"Other jobs"</li>
    <li><i class="swatch tone-failed"></i>"Failed attempt"</li>
    if state.order == :by_date {
      <li><i class="dot kind-month_end"></i>"Month end"</li>
      <li><i class="dot kind-after_holiday"></i>"After a holiday"</li>
    }
  </ul>
}
