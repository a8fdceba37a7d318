// Every job's finding, and the chosen job's nights in full.
import fields
import extra/data_table
import ../drawing/plot { frame_for }
import ../rules/findings { Finding, drift_of }
import ../rules/jobs { Job }
import ../sentences { job_story }
import ../state
import ../words { date_text }
import ./cells { time_cell }
import ./chart { Chart }

pub view Jobs() {
  is_long = state.shown.jobs.size > 25

  <section class="chapter jobs">
    <hgroup>
      <h2>"Job by job"</h2>
      <p>
        "A job's time leaves out its failed attempts. Each kind of night is followed separately, so a "
        "heavy month end can't pass for a trend, or hide one. The table sums up a job by the kind that "
        "shows its change best, which is usually ordinary nights."
      </p>
    </hgroup>
    <div class="pair">
      // The key starts the table afresh when its search box goes, so that the search goes too.
      <div class="panel"><JobTable key={is_long} has_search={is_long}/></div>
      <JobDetail job={state.charted}/>
    </div>
  </section>
}

pub view FindingBadge(finding: Finding) {
  <span class="badge" class.warning={finding.is_worse()} class.success={finding == :faster}>
    {finding.label}
  </span>
}

data JobRow { name: Text, finding: Finding, first: Int?, latest: Int?, retries: Int }
JobRow is fields.Fields

fn row_for(job: Job) -> JobRow {
  trend = job.main_series()?.trend
  JobRow {
    name: job.name,
    finding: job.finding(),
    first: trend?.first_level(),
    latest: trend?.last_level(),
    retries: job.retries,
  }
}

fn choose(job: Str) {
  state.chart(job)
  Window.scroll_into_view("job-detail")
}

view JobTable(has_search: Bool) {
  live rows = state.shown.jobs.map(job => row_for(job))
  live columns = [
    data_table.column("name", "Job"),
    data_table.column("finding", "Finding"),
    data_table.column("first", "At first", numeric: true),
    data_table.column("latest", "Now", numeric: true),
    data_table.column("retries", "Retries", numeric: true),
  ]
  live table = data_table.table(@rows, row => row.name, @columns)

  if has_search { <data_table.Search table={@table} label="Find a job"/> }
  <data_table.Table table={@table} label="Jobs" cards={false} class="compact">
    view cell(row, field) {
      match field {
        "name" => {
          <button
            class="plain row-link"
            aria-current={if state.charted.name == row.name { some("true") } else { none }}
            on.click={choose(row.name)}
          >
            {row.name}
          </button>
        }
        "finding" => <FindingBadge finding={row.finding}/>
        "first" => "{time_cell(row.first)}"
        "latest" => "{time_cell(row.latest)}"
        else => "{row.retries}"
      }
    }
  </data_table.Table>
  if @table.page_count > 1 { <data_table.Footer table={@table}/> }
}

view JobDetail(job: Job) {
  live frame = frame_for(job.history, 0)
  live shifts = job.main_series()?.trend?.shifts else []

  <div id="job-detail" class="panel">
    <h3>{job.name}</h3>
    if job.finding() == :stopped and job.stopped_on is some(last) {
      <p>"Stopped. Its last night was {date_text(last)}."</p>
    }
    if job.history.is_empty() {
      <p class="muted">"This job never finished, so it has no times to show."</p>
    } else {
      <Chart label="How long {job.name} took on each night" frame={@frame} series={job.series}>
        for shift in @shifts {
          <div class="shift" style.left="{@frame.x(shift.date)}%">
            <span>{date_text(shift.date)}</span>
          </div>
        }
      </Chart>
    }
    <dl class="stories">
      for series in job.series {
        <dt>
          <span class="named"><i class="dot kind-{series.kind.name}"></i>{series.kind.label}</span>
        </dt>
        <dd class.muted={drift_of(series) is :level | :unknown}>{job_story(series)}</dd>
      }
    </dl>
  </div>
}
