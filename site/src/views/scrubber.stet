// The clear sheet over the stack that takes the pointer and the keys.
import widgets/list_keys
import ../drawing/rows { Row }
import ../sentences { outcome_text }
import ../state
import ../words { night_text }

const rows_per_page = 20

// A drag is measured from where it began, since the rows move under the pointer as the lens does.
data Drag { night: Int, start_y: F64, row_height: F64 }

fn summary(night: Int) -> Text {
  found = state.shown.nights.get(night) else return ""
  "{night_text(found.date)} · {found.kind.label} · {outcome_text(found)}"
}

fn row_at(y: F64) -> Row? { state.layout.row_at(try y.floor().to_int()) }

fn show_row(at: Int) {
  state.show_night(state.shown.nights[state.layout.rows[at].night].date)
}

fn press_key(event: KeyEvent) {
  if event.ctrl or event.alt or event.meta { return }
  move = list_keys.move_for(event.key, :column) else return
  match move {
    :previous => state.move_lens(-1)
    :next => state.move_lens(1)
    :previous_page => state.move_lens(-rows_per_page)
    :next_page => state.move_lens(rows_per_page)
    :first => show_row(0)
    :last => show_row(state.layout.rows.size - 1)
  }

  event.prevent_default()
}

pub view Scrubber() {
  var drag: Drag? = none
  var pointer_y: F64? = none
  live hovered = if @pointer_y is some(y) and @drag is none { row_at(y) } else { none }
  live position = state.layout.rows.find_where(row => row.night == state.open_night)

  // A finger may be starting to scroll, so it only opens a night when it's lifted.
  fn press(event: PointerEvent) {
    if event.touch or event.button != 0 { return }
    row = row_at(event.y) else return
    thinnest = state.layout.rows.map(other => other.height).min() else row.height
    @drag = Drag { night: row.night, start_y: event.client_y, row_height: F64(thinnest) }
    state.open(row.night)
  }

  fn follow(event: PointerEvent) {
    if event.touch { return }
    @pointer_y = event.y
    held = @drag else return
    distance = ((event.client_y - held.start_y) / held.row_height).to_int() else return
    state.open(state.layout.night_from(held.night, distance) else return)
  }

  fn release(event: PointerEvent) {
    chosen = if event.touch {
      row_at(event.y)?.night
    } else if @drag is none {
      none
    } else {
      state.open_night
    }

    (@drag, @pointer_y) = (none, none)
    if chosen is some(night) { state.show_night(state.shown.nights[night].date) }
  }

  <div
    id="nights"
    class="scrubber"
    role="slider"
    tabindex="0"
    aria-label="Night to magnify"
    aria-orientation="vertical"
    aria-valuemin="1"
    aria-valuemax={state.shown.nights.size}
    aria-valuenow={(@position else 0) + 1}
    aria-valuetext={if state.open_night is some(night) { summary(night) } else { "None" }}
    on.pointerdown={press(event)}
    on.pointermove={follow(event)}
    on.pointerup={release(event)}
    on.pointercancel={@drag = none}
    on.pointerleave={@pointer_y = none}
    on.keydown={press_key(event)}
  >
    if @hovered is some(row) and row.night != state.open_night {
      <div class="hovered" style.top="{row.top}px" style.height="{row.height}px">
        <span>{summary(row.night)}</span>
      </div>
    }
  </div>
}
