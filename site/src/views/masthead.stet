import icons { Icon }
import widgets/toasts
import ../rules/source { Source }
import ../state
import ../words { date_text }
import ./editor

action forget() {
  overlap if running

  forgotten = copy state.own_source
  state.use_source(Source {})

  // Undo mustn't overwrite nights that were pasted while the toast was showing.
  if await toasts.show_with_button("Your nights were removed from this browser.", "Undo") {
    if state.has_own {
      toasts.show("Newer nights have taken their place.")
    } else {
      state.use_source(forgotten)
    }
  }
}

pub view Masthead() {
  <header class="masthead">
    <h1><Icon name={icons.moon_star}/>"Overnight Batch Year"</h1>
    <p class="source">
      if state.is_sample { "Sample: an invented London bank" } else { "Your nights" }
      ", {date_text(state.shown.first_date())} to {date_text(state.shown.last_date())}"
    </p>
    <div class="row end">
      if state.has_own {
        if state.own_refusal is none {
          <button class="ghost" on.click={state.show_sample(not state.is_sample)}>
            if state.is_sample { "Back to your nights" } else { "See the sample" }
          </button>
        }
        <button class="ghost" on.click={forget()}>"Forget your nights"</button>
      }
      <button class="primary" on.click={editor.open()}>
        <Icon name={icons.clipboard_paste}/>
        if state.has_own { "Edit your nights" } else { "Paste your own nights" }
      </button>
    </div>
  </header>
  if state.own_refusal is some(reason) {
    <p class="alert warning">
      "Your nights can't be shown, so this is the sample. {reason} Edit your nights, or forget them."
    </p>
  }
  if state.shown.lines_left_out > 0 {
    <p class="alert warning">
      "{state.shown.lines_left_out.with_noun("line was", "lines were")} left out, so some nights may look "
      "shorter than they were. Edit your nights to see why."
    </p>
  }
}
