// The open night, magnified into a lane for each job and a bar for each attempt.
import ../drawing/bars { offset_of }
import ../drawing/rows { Row }
import ../rules/nights { JobNight, Night }
import ../rules/runs { Run }
import ../sentences { outcome_text }
import ../state
import ../words { length_text, night_text }

fn percent_at(night: Night, instant: Moment) -> F64 {
  state.axis.percent(offset_of(night, instant))
}

pub view Lens(night: Night, row: Row) {
  live chain = state.open_schedule?.chain_names() else []

  <div id="lens" class="lens" style.top="{row.top}px" style.height="{row.height}px">
    <header>
      <strong>{night_text(night.date)}</strong>
      <span class.danger={night.is_troubled()}>{outcome_text(night)}</span>
    </header>
    for job in night.jobs {
      <Lane night={night} job={job} link={@chain.find(job.name).map(at => at + 1)}/>
    }
  </div>
}

fn attempt_text(run: Run) -> Text {
  bank_zone = state.shown.hours.zone
  (start, end) = (bank_zone.format("%T %Z", run.start), bank_zone.format("%T %Z", run.end))
  "{start} to {end}, {if run.has_failed { "failed after " } else { "" }}{length_text(run.seconds())}"
}

fn lane_note(job: JobNight) -> Text {
  took = length_text(job.seconds() else return "failed")
  if job.retries() == 0 {
    took
  } else {
    "{took}, after {job.retries().with_noun("failure", "failures")}"
  }
}

// `link` is the job's place on the night's chain, counting from 1.
view Lane(night: Night, job: JobNight, link: Int?) {
  left = percent_at(night, job.attempts.map(run => run.start).min() else night.start)
  right = percent_at(night, job.attempts.map(run => run.end).max() else night.end)

  // The label goes on whichever side of the bars has more room.
  is_label_first = left > 100.0 - right

  <div class="lane tone-{state.tone(job.name).name}" class.on-chain={link is not none}>
    for i, run in job.attempts key i {
      <i
        class.tone-failed={run.has_failed}
        role="img"
        tabindex="0"
        aria-label={attempt_text(run)}
        data-tip={attempt_text(run)}
        style.left="{percent_at(night, run.start).round_to(2)}%"
        style.width="{(percent_at(night, run.end) - percent_at(night, run.start)).round_to(2)}%"
      ></i>
    }
    <span
      class.first={is_label_first}
      data-link={link}
      style.left="{if is_label_first { 0.0 } else { right }}%"
      style.right="{if is_label_first { 100.0 - left } else { 0.0 }}%"
    >
      "{job.name} " <small>{lane_note(job)}</small>
    </span>
  </div>
}
