// What the page says about nights, jobs and margins.
import ./rules/nights { Night }
import ./words { margin_text }

pub fn outcome_text(night: Night) -> Text {
  if night.is_finished() { return margin_text(night.margin()) }
  if night.is_late() { "didn't finish, {margin_text(night.margin())}" } else { "didn't finish" }
}
