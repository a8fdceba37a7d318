// A plan of cuts as it's typed, and where it would leave each kind's margin.
import fields
import unicode
import ./calendar { Kind }
import ./cuts { Cuts }
import ./margins { Outlook, outlook_of }
import ./remedies { trending_margin }
import ./routines { Routine }
import ./trends { Series, Trend }
import ./year { Year }

pub const longest_cut = 1440
pub type Minutes = Int where 0 <= it <= longest_cut

// A blank is a cut of 0. Returns none for anything else that isn't whole minutes within the limit.
pub fn read_cut(typed: Str) -> Minutes? {
  text = unicode.trim(typed)
  if text.is_empty() { return 0 }
  minutes = try Minutes.of(try text.replace(",", "").bytes.parse_digits(10))

  // The page writes the limit as 1,440, but in 1,5 the comma is a decimal mark.
  if text.has(',') and text != minutes.with_commas() { none } else { minutes }
}

// `typed` has what's in each job's field.
pub fn cuts_of(typed: Map<Text, Text>) -> Cuts {
  claim every job: Text {
    (result.get(job) else 0)
      == if typed.get(job) is some(text) and read_cut(text) is some(minutes) {
        60 * minutes
      } else {
        0
      }
  }

  var cuts = Cuts()
  for job, text in typed {
    if read_cut(text) is some(minutes) { cuts[job] = 60 * minutes }
  }

  cuts
}

// It has more room on every night, and creeps just as it did.
fn lifted(margins: Series, win: Int) -> Series {
  claim if margins.trend is some(before) {
    result.trend is some(after)
      and after.last_level() == before.last_level() + win
      and after.creeps == before.creeps
  }

  trend = margins.trend else return margins
  Series { ..margins, trend: Trend { ..trend, levels: trend.levels.map(level => level + win) } }
}

// `now` is "Trend now" with the win added. Both are none if there's no verdict.
pub data Forecast { kind: Kind, win: Int?, now: Int?, outlook: Outlook }
pub Forecast is fields.Fields

// `routine` is one of the year's.
pub fn forecast_for(routine: Routine, cuts: Cuts, year: Year) -> Forecast {
  claim result.kind == routine.kind
  claim match trending_margin(routine.kind, year) {
    some(series) => result.win is some(won)
      and won == routine.win(cuts)
      and series.trend is some(trend)
      and result.now is some(level)
      and level == trend.last_level() + won
      and result.outlook == outlook_of(lifted(series, won))
    none => result.win is none and result.now is none and result.outlook == :too_few
  }

  kind = routine.kind
  margins = trending_margin(kind, year)
    else return Forecast { kind, win: none, now: none, outlook: :too_few }
  win = routine.win(cuts)
  mended = lifted(margins, win)
  Forecast { kind, win, now: mended.trend?.last_level(), outlook: outlook_of(mended) }
}

expect ["", " \u{a0}", "0", " 20 ", "007", "1440", "1,440"].map(text => read_cut(text))
  == [0, 0, 0, 20, 7, 1440, 1440]

expect [
  "-5",
  "-0",
  "+5",
  "1.5",
  "1,5",
  ",",
  "1441",
  "1,441",
  "ten",
  "1e2",
  "2 0",
  "9".repeat(30),
].all(text => read_cut(text) is none)
