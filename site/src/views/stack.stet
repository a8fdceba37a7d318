// The year, with each night as a thin row on one time axis.
import ../drawing/bars { shapes_of }
import ../drawing/rows { Layout, Order }
import ../rules/nights { Night }
import ../state
import ../words { clock_text, short_month_text }
import ./lens { Lens }
import ./scrubber { Scrubber }

pub view Stack() {
  <section class="stack-card" aria-label="The year, night by night">
    <div class="toolbar">
      <div class="segmented" role="group" aria-label="Order of the nights">
        for order in Order.all {
          <button aria-pressed={state.order == order} on.click={state.set_order(order)}>
            {order.label}
          </button>
        }
      </div>
      <p class="hint">
        "Pick a night to magnify it. "
        <span class="wide-only">"Drag, or use ↑ and ↓, to move through the year."</span>
      </p>
    </div>
    <TimeAxis/>
    <div class="nights" style.height="{state.layout.height}px">
      <div class="dawn" style.width="{state.axis.percent(0)}%"></div>
      <Rows/>
      <MonthLabels/>
      for heading in state.layout.headings {
        <h3 style.top="{heading.top}px">
          {heading.kind.label} <small>{heading.count.with_noun("night", "nights")}</small>
        </h3>
      }
      <Scrubber/>
      if state.open_night is some(night) and state.layout.row_of(night) is some(row) {
        <Lens night={state.shown.nights[night]} row={row}/>
      }
    </div>
    <Legend/>
  </section>
}

view TimeAxis() {
  <div class="time-axis">
    for tick in state.axis.ticks(0) {
      shown_time = clock_text(state.shown.hours.opens.plus(1s * tick))
      <span class.opening={tick == 0} style.left="{state.axis.percent(tick)}%">
        if tick == 0 { "Opens {shown_time}" } else { {shown_time} }
      </span>
    }
  </div>
}

view Rows() {
  // The elements stay in order of date whatever the layout, so that they can slide to a new place.
  live places = state.layout.rows.sorted_by(row => row.night)

  <div class="rows" aria-hidden="true">
    for tick in state.axis.ticks(0) { <hr style.left="{state.axis.percent(tick)}%"/> }
    for i, night in state.shown.nights {
      row = @places.get(i) else continue
      <svg
        class="night"
        class.open={state.open_night == i}
        data-date="{night.date}"
        viewBox="{state.axis.from} 0 {state.axis.to - state.axis.from} 1"
        preserveAspectRatio="none"
        style.top="{row.top}px"
        style.height="{if row.height > 2 { row.height - 1 } else { row.height }}px"
      >
        <Bars night={night}/>
      </svg>
    }
  </div>
}

view Bars(night: Night) {
  for shape in shapes_of(night, state.tones) {
    <path class="tone-{shape.tone.name}" d={shape.path}/>
  }
}

// Returns the top of each month's first row and its name, leaving out any that would overlap.
fn month_labels(placed: Layout, nights: [Night]) -> List<(Int, Text)> {
  var labels = List<(Int, Text)>()
  for at, row in placed.rows {
    date = nights[row.night].date
    is_new = at == 0 or nights[placed.rows[at - 1].night].date.year_month() != date.year_month()
    has_room = if labels.last() is some((top, _)) { row.top - top >= 16 } else { true }
    if is_new and has_room { labels.push((row.top, short_month_text(date))) }
  }

  labels
}

view MonthLabels() {
  for i, (top, name) in month_labels(state.layout, state.shown.nights) key i {
    <span class="month" style.top="{top}px">{name}</span>
  }
  if state.order == :by_date {
    for row in state.layout.rows {
      kind = state.shown.nights[row.night].kind
      if kind is :month_end | :after_holiday {
        <i class="kind-mark kind-{kind.name}" style.top="{row.top}px"></i>
      }
    }
  }
}

view Legend() {
  <ul class="legend">
    for job in state.shown.jobs if job.finding().is_worse() {
      <li><i class="swatch tone-{state.tone(job.name).name}"></i>{job.name}</li>
    }
    <li><i class="swatch tone-cool_2"></i>"Jobs that aren't getting worse"</li>
    <li><i class="swatch tone-failed"></i>"Failed attempt"</li>
    if state.order == :by_date {
      <li><i class="dot kind-month_end"></i>"Month end"</li>
      <li><i class="dot kind-after_holiday"></i>"After a holiday"</li>
    }
  </ul>
}
