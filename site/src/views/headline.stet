// The one thing that an operator most needs to know, and the year's totals.
import ../rules/news { news_of }
import ../sentences { headline, standfirst, tight_text }
import ../state

pub view Headline() {
  live news = news_of(state.shown.margins, state.shown.nights)
  live sentences = standfirst(@news, state.shown.margins, state.shown.nights)
  nights = state.shown.nights

  <section class="headline">
    <hgroup>
      <h2>{headline(@news)}</h2>
      if not @sentences.is_empty() { <p>{@sentences.join(" ")}</p> }
      for series in state.shown.margins {
        if tight_text(series, nights) is some(line) { <p class="danger">{line}</p> }
      }
    </hgroup>
    <dl>
      <Total label="Nights" count={nights.size}/>
      <Total label="Late" count={nights.count(night => night.is_late())}/>
      <Total label="Retries" count={state.shown.jobs.sum(job => job.retries)}/>
      <Total label="Jobs worse" count={state.shown.jobs.count(job => job.finding().is_worse())}/>
    </dl>
  </section>
}

view Total(label: Str, count: Int) {
  <div><dt>{label}</dt><dd>{count.with_commas()}</dd></div>
}
