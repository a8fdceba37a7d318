// A dot for each night, and a line through each kind of night that has enough of them.
import time { Date }
import ../drawing/plot { Frame }
import ../rules/trends { Series }
import ../rules/verdicts { Measure }
import ../state
import ../words { night_text, short_month_text, signed_text }

// The children are drawn over the chart, in percentages of its size.
pub view Chart(label: Str, frame: Frame, series: [Series], children: view()) {
  var pointer: PointerEvent? = none
  live measures = series.flat_map(one => one.measures)
  live hovered = if @pointer is some(at) { frame.dot_near(@measures, at) } else { none }

  <div class="chart">
    <div class="plot" role="img" aria-label={label}>
      <Scales frame={frame}/>
      children()
      <svg viewBox="0 0 100 100" preserveAspectRatio="none">
        for one in series {
          <g class="kind-{one.kind.name}">
            <path
              class="dots"
              class.few={one.measures.size <= 24}
              d={frame.dots_path(one.measures)}
            />
            if frame.trend_path(one) is some(path) { <path class="trend" d={path}/> }
          </g>
        }
      </svg>
      if @hovered is some(measure) { <Readout frame={frame} measure={measure}/> }

      // A dot is a shortcut for the pointer. The keys reach every night through the stack.
      <div
        class="surface"
        class.can-open={@hovered is not none}
        role="presentation"
        on.pointermove={@pointer = event}
        on.pointerleave={@pointer = none}
        on.click={state.show_night(frame.dot_near(@measures, event)?.date else return)}
      ></div>
    </div>
  </div>
}

view Scales(frame: Frame) {
  for seconds in frame.value_ticks() {
    <div class="rule" style.top="{frame.y(seconds)}%">
      <span>
        {if seconds == 0 { "0" } else { signed_text(seconds) }}
      </span>
    </div>
  }

  ticks = frame.date_ticks()

  for i, date in ticks key i {
    (upper, lower) = tick_label(frame, date)
    <span class="date-tick" style.left="{frame.x(date)}%">
      {upper}
      if i == 0 or lower != tick_label(frame, ticks[i - 1]).1 { <br/>{lower} }
    </span>
  }
}

// A label has two lines, and the lower one is only drawn where it changes.
fn tick_label(frame: Frame, date: Date) -> (Text, Text) {
  if frame.is_weeks_long() {
    ("{date.day}", short_month_text(date))
  } else {
    (short_month_text(date), "{date.year}")
  }
}

view Readout(frame: Frame, measure: Measure) {
  x = frame.x(measure.date)

  <div class="readout" style.left="{x}%" style.top="{frame.y(measure.seconds)}%">
    <span style.translate="{-x}%">
      "{night_text(measure.date)} · {measure.kind.label} · {signed_text(measure.seconds)}"
    </span>
  </div>
}
