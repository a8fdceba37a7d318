// The jobs that changed and the nights that went wrong, each of which leads into the stack.
import ../rules/jobs { Job }
import ../rules/nights { Night }
import ../sentences { job_story, outcome_text }
import ../state
import ../words { change_text, night_text }
import ./job_chapter { FindingBadge }

const jobs_listed = 8
const nights_listed = 5

pub view Findings() {
  live changed = state.shown.jobs.filter(job => job.finding() is :creeping | :slower | :faster)
  live unjudged = state.shown.jobs.count(job => job.finding() == :too_few)
  live troubled = state.shown.nights.filter(night => night.is_troubled())

  <section class="panel findings" aria-label="Findings">
    <hgroup>
      <h2>"What changed"</h2>
      <p>
        if @changed.is_empty() {
          "No job shows a lasting change."
        } else {
          "Pick a job to line the nights up on it."
        }
        if @unjudged > 0 {
          " {@unjudged.with_noun("job has", "jobs have")} too few like nights for a verdict."
        }
      </p>
    </hgroup>
    if not @changed.is_empty() {
      <ul>
        for job in @changed.first_items(jobs_listed) { <JobFinding job={job}/> }
      </ul>
    }
    if @changed.size > jobs_listed {
      <p class="muted">"{@changed.size - jobs_listed} more are under “Job by job”."</p>
    }
    <h3>"Late or unfinished nights"</h3>
    if @troubled.is_empty() {
      <p class="muted">"Every night finished before opening time."</p>
    } else {
      <ul>
        for night in @troubled.last_items(nights_listed).reversed() {
          <TroubledNight night={night}/>
        }
      </ul>
    }
    if @troubled.size > nights_listed {
      <p class="muted">"Those are the latest of {@troubled.size}."</p>
    }
  </section>
}

fn toggle_line_up(job: Str) {
  if state.spotlight?.name == job { return state.close() }
  state.line_up(job)
  Window.scroll_into_view("stack-tools")
}

view JobFinding(job: Job) {
  series = job.main_series() else return

  <li>
    <button
      class="plain job"
      aria-pressed={state.spotlight?.name == job.name}
      on.click={toggle_line_up(job.name)}
    >
      <span class="title">
        <i class="swatch tone-{state.tone(job.name).name}"></i>
        <b>{job.name}</b>
        <FindingBadge finding={job.finding()}/>
        <span class="change">{change_text(job.change() else 0)}</span>
      </span>
      <small>
        if series.kind != :ordinary { "On {series.kind.plural}: " }
        {job_story(series)}
      </small>
    </button>
  </li>
}

// The button goes when the night opens, so the focus moves to where the arrow keys work.
fn visit(night: Night) {
  Window.focus("nights")
  state.show_night(night.date)
}

view TroubledNight(night: Night) {
  <li>
    <button class="plain title troubled" on.click={visit(night)}>
      <i class="dot kind-{night.kind.name}"></i>
      {night_text(night.date)}
      <span class="change danger">{outcome_text(night)}</span>
    </button>
  </li>
}
