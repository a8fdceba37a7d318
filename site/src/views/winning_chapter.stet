// What mending the jobs that got worse would win back.
import extra/data_table
import ../rules/calendar { Kind }
import ../rules/margins { most_pressing }
import ../rules/remedies { joint_win, remedies_for }
import ../rules/routines { Routine, nights_replayed }
import ../sentences { remedies_text, win_text }
import ../state
import ./cells { time_cell }
import ./planner { Planner }

pub view Winning() {
  var kind: Kind = most_pressing(state.shown.margins)?.kind else state.routines[0].kind

  <section class="chapter winning">
    <hgroup>
      <h2>"Winning it back"</h2>
      <p>
        "A job only holds a night up if it's on that night's chain. A win is the median of what a kind's "
        "latest {nights_replayed} finished nights gain when they're replayed. Who waits for whom is read from the "
        "times, so check it against your scheduler."
      </p>
    </hgroup>
    <div class="panel remedies">
      <header>
        <h3>"Jobs that got worse"</h3>
        <label>
          "Kind of night"
          <select value={edit @kind}>
            for routine in state.routines {
              <option value={routine.kind.name}>{routine.kind.label}</option>
            }
          </select>
        </label>
      </header>
      for routine in state.routines if routine.kind == @kind { <Remedies routine={routine}/> }
    </div>
    <Planner/>
  </section>
}

view Remedies(routine: Routine) {
  live rows = remedies_for(routine, state.shown)
  live columns = [
    data_table.column("job", "Job", sortable: false, cell_class: "wraps"),
    data_table.column("growth", "Grown by", sortable: false, numeric: true),
    data_table.column("chains", "On chains", sortable: false, numeric: true),
    data_table.column("win", "Would win", sortable: false, numeric: true),
  ]
  live table = data_table.table(@rows, row => row.job, @columns)

  if not @rows.is_empty() {
    <data_table.Table table={@table} label="Jobs that got worse" cards={false} class="compact">
      view cell(row, field) {
        match field {
          "growth" => "{time_cell(if row.growth > 0 { row.growth } else { none })}"
          "chains" => "{row.chains} of {routine.latest.size}"
          "win" => "{win_text(row.win)}"
          else => "{row.job}"
        }
      }
    </data_table.Table>
    if @table.page_count > 1 { <data_table.Footer table={@table}/> }
  }
  <p class="outcome">
    {remedies_text(routine.kind, @rows.size, joint_win(@rows, routine, state.shown))}
  </p>
}
