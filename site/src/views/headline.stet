// The one thing that an operator most needs to know, and the year's totals.
import ../rules/margins { most_pressing }
import ../sentences { headline, margin_story, out_of_date_text, unjudged_text }
import ../state

pub view Headline() {
  live pressing = most_pressing(state.shown.margins)
  nights = state.shown.nights

  <section class="headline">
    <hgroup>
      <h2>{headline(@pressing)}</h2>
      <p>
        {margin_story(@pressing)}
        if out_of_date_text(state.shown.margins, nights) is some(caveat) { " {caveat}" }
        if unjudged_text(state.shown.margins, nights) is some(caveat) { " {caveat}" }
      </p>
    </hgroup>
    <dl>
      <Total label="Nights" count={nights.size}/>
      <Total label="Late" count={nights.count(night => night.is_late())}/>
      <Total label="Retries" count={state.shown.jobs.sum(job => job.retries)}/>
      <Total label="Jobs worse" count={state.shown.jobs.count(job => job.finding().is_worse())}/>
    </dl>
  </section>
}

view Total(label: Str, count: Int) {
  <div><dt>{label}</dt><dd>{count.with_commas()}</dd></div>
}
