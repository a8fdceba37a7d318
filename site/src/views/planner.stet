// A field for each job's cut, and what the plan would win. Nothing else can see the plan.
import page
import extra/data_table
import ../rules/plans { Forecast, cuts_of, forecast_for, longest_cut, read_cut }
import ../sentences { rescued_text, win_text }
import ../state
import ./cells { OutlookCell, or_dash, time_cell }

pub view Planner() {
  var typed = Map<Text, Text>()
  live cuts = cuts_of(@typed)
  live forecasts = state.routines.map(routine => forecast_for(routine, @cuts, state.shown))
  live rescued = state.routines.sum(routine => routine.rescued(@cuts))

  <div class="panel planner">
    <header>
      <h3>"Try a plan"</h3>
      <button class="small" on.click={@typed = Map()}>"Clear the plan"</button>
    </header>
    <div class="halves">
      <fieldset>
        <legend>"Minutes to cut from each job"</legend>
        <div class="cuts">
          for job in state.shown.jobs {
            <CutField
              job={job.name}
              text={@typed.get(job.name) else ""}
              on.type={@typed[job.name] = value}
            />
          }
        </div>
      </fieldset>
      <div class="stack">
        <ForecastTable forecasts={@forecasts}/>
        <p class="outcome" role="status">
          {rescued_text(@rescued, state.routines.sum(routine => routine.late.size))}
        </p>
      </div>
    </div>
  </div>
}

view CutField(job: Str, text: Str, on.type: Text) {
  var id = page.uuid()
  is_wrong = read_cut(text) is none

  <label>
    <span>{job}</span>
    <input
      inputmode="numeric"
      autocomplete="off"
      aria-label="Cut {job}"
      aria-invalid={is_wrong}
      aria-describedby="cut-problem-{@id}"
      value={text}
      on.input={on.type(value)}
    />
    <small id="cut-problem-{@id}" class="danger" aria-live="polite">
      if is_wrong {
        "No cut. Type whole minutes from 0 to {longest_cut.with_commas()}."
      }
    </small>
  </label>
}

view ForecastTable(forecasts: List<Forecast>) {
  live columns = [
    data_table.column("kind", "Kind of night", sortable: false, cell_class: "wraps"),
    data_table.column("win", "Wins", sortable: false, numeric: true),
    data_table.column("now", "Trend now", sortable: false, numeric: true),
    data_table.column("outlook", "Outlook", sortable: false, cell_class: "wraps"),
  ]
  live table = data_table.table(forecasts, row => row.kind.name, @columns)

  <data_table.Table table={@table} label="Margins with the plan" cards={false} class="compact">
    view cell(row, field) {
      match field {
        "kind" => <span class="named">
          <i class="dot kind-{row.kind.name}"></i>{row.kind.label}
        </span>
        "win" => "{or_dash(row.win.map(win => win_text(win)))}"
        "now" => "{time_cell(row.now)}"
        else => <OutlookCell outlook={row.outlook}/>
      }
    }
  </data_table.Table>
}
