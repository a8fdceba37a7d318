// The cells that several tables have.
import ../rules/margins { Outlook }
import ../sentences { outlook_text }
import ../words { signed_text }

pub fn or_dash(text: Text?) -> Text { text else "–" }
pub fn time_cell(seconds: Int?) -> Text { or_dash(seconds.map(signed_text)) }

pub view OutlookCell(outlook: Outlook) {
  <span class.danger={outlook.is_urgent()}>{outlook_text(outlook)}</span>
}
