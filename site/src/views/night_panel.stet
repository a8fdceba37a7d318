// The open night's figures, and how it compares with earlier nights of its kind.
import fields
import icons { Icon }
import extra/data_table
import ../rules/calendar { Kind }
import ../rules/chains { Schedule }
import ../rules/nights { JobNight, Night }
import ../rules/verdicts { Pace, Verdict }
import ../sentences { clock_change_text, pace_label, split_text, verdict_text }
import ../state
import ../words { length_text, margin_text, night_text }
import ./cells { time_cell }

pub view NightPanel(night: Night) {
  live verdict = state.shown.verdict(night, likeness: state.likeness)
  bank_zone = state.shown.hours.zone

  <section class="panel night-panel" aria-label="The open night">
    <header>
      <hgroup>
        <h2>{night_text(night.date)}</h2>
        <p class="kind">
          <i class="dot kind-{night.kind.name}"></i>
          {night.kind.label}
          if state.shown.calendar.holidays.get(night.date) is some(holiday) { " · {holiday}" }
        </p>
      </hgroup>
      <Controls/>
    </header>
    <dl class="figures">
      <div>
        <dt>"Ran"</dt>
        <dd>"{bank_zone.format("%R", night.start)}–{bank_zone.format("%R", night.end)}"</dd>
      </div>
      <div><dt>"Took"</dt><dd>{length_text(night.seconds())}</dd></div>
      <div>
        <dt>"Margin"</dt>
        <dd class.danger={night.is_late()}>
          if night.has_known_margin() { {margin_text(night.margin())} } else { "Unknown" }
        </dd>
      </div>
    </dl>
    if clock_change_text(night, state.shown.hours) is some(note) {
      <p class="clock-change">{note}</p>
    }
    <WeekdayBox kind={night.kind}/>
    <p class="verdict">
      <PaceBadge pace={@verdict?.comparison?.pace}/>
      " {verdict_text(night, @verdict, state.likeness)}"
    </p>
    if @verdict is some(judged) and judged.comparison is not none {
      <Peers night={night} verdict={judged}/>
    }
    if state.open_schedule is some(schedule) { <Chain night={night} schedule={schedule}/> }
    <JobTable night={night}/>
  </section>
}

view Controls() {
  live is_top = state.layout.rows.first()?.night == state.open_night
  live is_bottom = state.layout.rows.last()?.night == state.open_night

  <button
    class="ghost icon"
    aria-label="Night above"
    disabled={@is_top}
    on.click={state.move_lens(-1)}
  >
    <Icon name={icons.chevron_up}/>
  </button>
  <button
    class="ghost icon"
    aria-label="Night below"
    disabled={@is_bottom}
    on.click={state.move_lens(1)}
  >
    <Icon name={icons.chevron_down}/>
  </button>
  <button class="ghost icon" aria-label="Close this night" on.click={state.close()}>
    <Icon name={icons.x}/>
  </button>
}

// This goes above the verdict, so that it stays put when the sentence changes length.
view WeekdayBox(kind: Kind) {
  live is_ticked = state.likeness == :same_kind_and_weekday

  <div class="weekday">
    <label>
      <input
        type="checkbox"
        checked={@is_ticked}
        on.change={state.set_likeness(if checked { :same_kind_and_weekday } else { :same_kind })}
      />
      "Same weekday"
    </label>
    if @is_ticked { <small class="muted">"Only {kind.plural} count."</small> }
  </div>
}

view PaceBadge(pace: Pace?) {
  <span class="badge" class.danger={pace == :long} class.success={pace == :short}>
    {pace_label(pace)}
  </span>
}

// The night's length is marked among its peers', over a band that shows what counts as usual.
view Peers(night: Night, verdict: Verdict) {
  comparison = verdict.comparison else return
  (shortest, longest) =
    (comparison.usual - comparison.tolerance, comparison.usual + comparison.tolerance)
  lengths = verdict.peers.map(peer => peer.seconds) + [night.seconds(), shortest, longest]
  low = lengths.min() else shortest
  scale = 100.0 / F64((lengths.max() else longest) - low)

  <figure class="peers kind-{night.kind.name}">
    <div>
      <span
        class="band"
        style.left="{F64(shortest - low) * scale}%"
        style.width="{F64(longest - shortest) * scale}%"
      ></span>
      for peer in verdict.peers {
        <i
          class="dot"
          data-tip="{night_text(peer.date)}: {length_text(peer.seconds)}"
          style.left="{F64(peer.seconds - low) * scale}%"
        ></i>
      }
      <b style.left="{F64(night.seconds() - low) * scale}%"></b>
    </div>
    <figcaption>
      "The bar is this night. Dots are the earlier ones, and the band is what's usual."
    </figcaption>
  </figure>
}

view Chain(night: Night, schedule: Schedule) {
  <div class="chain">
    <h3>"The chain that held it up"</h3>
    <ol>
      for name in schedule.chain_names() { <li>{name}</li> }
    </ol>
    <p>{split_text(schedule.split(night))}</p>
  </div>
}

data JobRow { name: Text, took: Int?, usual: Int?, pace: Pace? }
JobRow is fields.Fields

fn row_for(night: Night, job: JobNight) -> JobRow {
  comparison = state.shown.job_verdict(night, job.name, likeness: state.likeness)?.comparison
  JobRow { name: job.name, took: job.seconds(), usual: comparison?.usual, pace: comparison?.pace }
}

view JobTable(night: Night) {
  live rows = night.jobs.map(job => row_for(night, job))
  live columns = [
    data_table.column("name", "Job"),
    data_table.column("took", "Took", numeric: true),
    data_table.column("usual", "Usual", numeric: true),
    data_table.column("pace", "Verdict", sortable: false),
  ]
  live table = data_table.table(@rows, row => row.name, @columns)

  <data_table.Table table={@table} label="This night's jobs" cards={false} class="compact">
    view cell(row, field) {
      match field {
        "took" => if row.took is some(seconds) { "{length_text(seconds)}" } else { "Failed" }
        "usual" => "{time_cell(row.usual)}"
        "pace" => if row.pace is some(:long | :short) {
          <PaceBadge pace={row.pace}/>
        } else {
          <span class="muted">{pace_label(row.pace)}</span>
        }
        else => "{row.name}"
      }
    }
  </data_table.Table>
  if @table.page_count > 1 { <data_table.Footer table={@table}/> }
}
