// The dialog in which an operator pastes run times and a business calendar.
import locale
import text_search
import tzdata
import uploads
import extra/code_view { CodeField, Mark }
import widgets/combobox { Combobox }
import widgets/dialog
import ../rules/calendar { read_calendar }
import ../rules/reading { Reading, lines_of, read_runs }
import ../rules/source { Source }
import ../sample { sample_source }
import ../sentences { too_many_jobs_text }
import ../state

const problems_listed = 5
const weekday_names: List<Text> = ["Mon", "Tue", "Wed", "Thu", "Fri", "Sat", "Sun"]

const runs_example = """
  job,start,end,status
  Card settlement,2026-03-09 22:15,2026-03-09 23:02,failed
  Card settlement,2026-03-09 23:10,2026-03-10 00:04,ok
  """

const calendar_example = "2026-04-03, Good Friday\n2026-12-30, month end"

pub var is_open = false

// The draft outlasts the dialog, so that a stray click outside it doesn't lose a paste.
var draft = Source {}
var draft_began_as: Source? = none
var file_problem: Text? = none

live runs_text = @draft.runs
live bank_zone = tzdata.load(@draft.zone.trim())
live pasted = if @bank_zone is some(known) { read_runs(@runs_text, known) } else { Reading {} }
live bad_dates = read_calendar(@draft.calendar, @draft.workdays).1
live left_out = @pasted.problems.size + @bad_dates.size
live obstacle = obstacle_in(@draft, @pasted)

fn obstacle_in(given: Source, found: Reading) -> Text? {
  _ = given.hours() catch fault { return fault.explanation }
  if given.workdays.is_empty() { return "Tick at least one business day." }
  if given.runs.is_blank() { return "Paste some run times to begin." }
  if found.runs.is_empty() { return "None of those lines could be read as a run." }
  too_many_jobs_text(try found.too_many_jobs())
}

pub fn open() {
  if @draft_began_as != state.own_source {
    @draft = state.own_source
    @draft_began_as = state.own_source
    if not state.has_own { @draft.zone = locale.zone_name() else "UTC" }
  }

  (@is_open, @file_problem) = (true, none)
}

fn submit() {
  if @obstacle is not none { return }
  state.use_source(@draft)
  (@is_open, @draft_began_as) = (false, none)
}

action read_files(files: List<File>) {
  restart if running

  var texts = List<Text>()
  for file in files {
    texts.push(await Files.read_text(file) else {
      @file_problem = "That file isn't UTF-8 text. Save it as CSV, and try again."
      return
    })
  }

  if not texts.is_empty() { (@draft.runs, @file_problem) = (texts.join("\n"), none) }
}

fn set_workday(weekday: Int, is_workday: Bool) {
  @draft.workdays.retain(other => other != weekday)
  if is_workday { @draft.workdays.push(weekday) }
}

pub view Editor() {
  <dialog.Dialog class="editor" aria-labelledby="editor-title" on.close={@is_open = false}>
    <form on.submit={submit()}>
      <hgroup>
        <h2 id="editor-title">"Your own nights"</h2>
        <p>"They're read and kept in this browser, and are never sent anywhere."</p>
      </hgroup>
      <div class="halves"><RunsField/><CalendarFields/></div>
      <footer>
        <p role="status">{@obstacle else "{@pasted.runs.size.with_noun("run", "runs")} read."}</p>
        <button type="button" on.click={@is_open = false}>"Close"</button>
        <button class="primary" disabled={@obstacle is not none}>
          if @left_out == 0 {
            "Stack the nights"
          } else {
            "Stack without {@left_out.with_noun("line", "lines")}"
          }
        </button>
      </footer>
    </form>
  </dialog.Dialog>
}

fn marks_for(text: Str, found: Reading) -> List<Mark> {
  lines = lines_of(text)
  found.problems.first_items(100).filter_map(problem => {
    Mark { line: try Size.of(problem.line), start: 0, end: (try lines.get(problem.line - 1)).size }
  })
}

view RunsField() {
  <uploads.DropZone class="stack" on.files={read_files(value)}>
    <div class="row">
      <h3>"Run times"</h3>
      <uploads.FileButton class="small end" accept=".csv,.tsv,.txt" on.files={read_files(value)}>
        "Open a file"
      </uploads.FileButton>
      if @draft.runs.is_blank() and @draft.calendar.is_blank() {
        <button type="button" class="small" on.click={@draft = sample_source()}>
          "Fill in the sample"
        </button>
      }
    </div>
    <CodeField
      aria-label="Run times"
      autofocus
      placeholder={runs_example}
      marks={marks_for(@runs_text, @pasted)}
      value={edit @draft.runs}
    />
    <small class="muted">
      "One attempt to a line, split by commas, tabs or semicolons. A time is on the bank's clock, "
      "unless it ends in Z or an offset. The status can be left out."
    </small>
    <StatusNotices/>
    <div class="problems">
      if @file_problem is some(message) { <p>{message}</p> }
      for problem in @pasted.problems.first_items(problems_listed) {
        <p><b>"Line {problem.line}: "</b>{problem.fault.explanation()}</p>
      }
      if @pasted.problems.size > problems_listed {
        <p>"And {@pasted.problems.size - problems_listed} more."</p>
      }
    </div>
  </uploads.DropZone>
}

// These leave no line out.
view StatusNotices() {
  if @pasted.lacks_status {
    <p class="notice alert warning" role="status">
      "Found no status column in a header, so the lines under it all count as successes."
    </p>
  }
  if @pasted.disputed_lines.first() is some(line) {
    others = @pasted.disputed_lines.size - 1
    <p class="notice alert warning" role="status">
      "Line {line} counts as a success by its status, though another column says that it failed."
      if others > 0 {
        " So {if others == 1 { "does" } else { "do" }} {others.with_commas()} more."
      }
    </p>
  }
}

view CalendarFields() {
  live zones =
    tzdata.names().filter(name => text_search.contains(name, @draft.zone.trim().replace(" ", "_")))

  <div class="stack">
    <h3>"Business calendar"</h3>
    <label>
      "Holidays"
      <textarea
        aria-label="Holidays"
        placeholder={calendar_example}
        value={edit @draft.calendar}
      ></textarea>
      <small>
        "A month ends on its last business day, unless you mark another date “month end”."
      </small>
    </label>
    if @bad_dates.first() is some(bad) {
      <div class="problems">
        <p><b>"Line {bad.line}: "</b>{bad.fault.explanation}</p>
      </div>
    }
    <fieldset>
      <legend>"Business days"</legend>
      for i, name in weekday_names key i {
        <label>
          <input
            type="checkbox"
            checked={@draft.workdays.has(i + 1)}
            on.change={set_workday(i + 1, checked)}
          />
          {name}
        </label>
      }
    </fieldset>
    <label>
      "Time zone"
      <Combobox
        text={@draft.zone}
        options={@zones.first_items(40)}
        on.input={@draft.zone = value}
        on.pick={@draft.zone = value}
      >
        view row(name) { {name} }
      </Combobox>
    </label>
    <div class="times">
      <label>"The bank opens at" <input type="time" required value={edit @draft.opens}/></label>
      <label>
        "A new date starts at" <input type="time" required value={edit @draft.cutover}/>
      </label>
    </div>
    <small class="muted">"Until the new date starts, runs belong to the night before."</small>
  </div>
}
