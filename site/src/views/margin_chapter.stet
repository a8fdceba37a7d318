// The margin before opening time on each kind of night, and where it's heading.
import fields
import time { Date }
import extra/data_table
import ../drawing/plot { Frame, frame_for }
import ../rules/calendar { Kind }
import ../rules/margins { Outlook, outlook_of }
import ../rules/trends { Series, fewest_for_trend }
import ../state
import ../words { change_text }
import ./cells { OutlookCell, or_dash, time_cell }
import ./chart { Chart }

fn run_out_date(series: Series) -> Date? {
  if outlook_of(series) is :runs_out(date) { date } else { none }
}

// The chart reaches a little past the first margin to run out, unless that would squeeze the year.
fn days_ahead() -> Int {
  soonest = state.shown.margins.filter_map(series => run_out_date(series)).min() else return 0
  length = time.days_between(state.shown.first_date(), state.shown.last_date())
  (time.days_between(state.shown.last_date(), soonest) + 14).clamp(0, length / 2)
}

pub view Margins() {
  live frame = frame_for(state.shown.margins.flat_map(series => series.measures), days_ahead())

  <section class="chapter margins">
    <hgroup>
      <h2>"The margin before opening"</h2>
      <p>
        "Each dot is the time that a finished night had to spare. Each line follows one kind of night, "
        "and is dashed where its creep is carried forward. A kind needs {fewest_for_trend} nights to have a line."
      </p>
    </hgroup>
    <div class="panel">
      if not state.shown.margins.is_empty() {
        <Chart label="The margin on each night" frame={@frame} series={state.shown.margins}>
          <div class="late-zone" style.top="{@frame.y(0)}%"><span>"Opening time"</span></div>
          <svg viewBox="0 0 100 100" preserveAspectRatio="none">
            for series in state.shown.margins { <Forecast frame={@frame} series={series}/> }
          </svg>
        </Chart>
      }
      <MarginTable/>
    </div>
  </section>
}

view Forecast(frame: Frame, series: Series) {
  date = run_out_date(series) else return
  (last, trend) = (series.measures.last() else return, series.trend else return)

  <line
    class="kind-{series.kind.name}"
    x1={frame.x(last.date)}
    y1={frame.y(trend.last_level())}
    x2={frame.x(date)}
    y2={frame.y(0)}
  />
}

data MarginRow {
  kind: Kind,
  nights: Int,
  first: Int?,
  latest: Int?,
  rate: Int?,
  tightest: Int?,
  outlook: Outlook,
}

MarginRow is fields.Fields

fn row_for(series: Series) -> MarginRow {
  MarginRow {
    kind: series.kind,
    nights: series.measures.size,
    first: series.trend?.first_level(),
    latest: series.trend?.last_level(),
    rate: series.trend?.ongoing_rate(),
    tightest: series.measures.map(measure => measure.seconds).min(),
    outlook: outlook_of(series),
  }
}

view MarginTable() {
  live rows = state.shown.margins.map(series => row_for(series))
  live columns = [
    data_table.column("kind", "Kind of night"),
    data_table.column("nights", "Nights", numeric: true),
    data_table.column("first", "Trend at first", numeric: true),
    data_table.column("latest", "Trend now", numeric: true),
    data_table.column("rate", "Creep a month", numeric: true),
    data_table.column("tightest", "Tightest night", numeric: true),
    data_table.column("outlook", "Outlook", sortable: false),
  ]
  live table = data_table.table(@rows, row => row.kind.name, @columns)

  <data_table.Table
    table={@table}
    label="Margins"
    empty="No night finished, so there's no margin to measure."
  >
    view cell(row, field) {
      match field {
        "kind" => <span class="named" tabindex="0" data-tip={row.kind.meaning}>
          <i class="dot kind-{row.kind.name}"></i>{row.kind.label}
        </span>
        "nights" => "{row.nights}"
        "first" => "{time_cell(row.first)}"
        "latest" => "{time_cell(row.latest)}"
        "rate" => "{or_dash(row.rate.map(change_text))}"
        "tightest" => "{time_cell(row.tightest)}"
        else => <OutlookCell outlook={row.outlook}/>
      }
    }
  </data_table.Table>
}
