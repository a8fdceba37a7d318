// What the page says about nights, jobs and margins.
import ./rules/calendar { Kind }
import ./rules/chains { Split }
import ./rules/hours { Hours }
import ./rules/margins { Outlook, most_pressing, out_of_date_since }
import ./rules/news { News, Prospect, nights_told, tight_margin }
import ./rules/nights { Night }
import ./rules/reading { most_jobs }
import ./rules/trends { Creep, Series, Shift, Spell, Trend, fewest_for_trend }
import ./rules/verdicts { Likeness, Pace, Verdict, fewest_peers }
import ./words {
  date_text, exact_text, length_text, margin_text, month_text, signed_text, weekday_text,
}

pub fn too_many_jobs_text(count: Int) -> Text {
  "There are {count.with_commas()} different job names, and the limit is {most_jobs.with_commas()}. "
    + "A date in a name makes each run a new job."
}

pub fn outcome_text(night: Night) -> Text {
  if night.is_finished() { return margin_text(night.margin()) }
  if night.is_late() { "didn't finish, {margin_text(night.margin())}" } else { "didn't finish" }
}

pub table pace_label(pace: Pace?) -> Str {
  some(:long)  => "Long"
  some(:usual) => "Usual"
  some(:short) => "Short"
  none         => "No verdict"
}

fn unfinished_text(night: Night) -> Text {
  failed = night.jobs.filter(job => not job.is_finished()).map(job => job.name)
  var reasons = List<Text>()
  if not failed.is_empty() {
    reasons.push("{failed.join(" and ")} failed and never finished")
  }

  if not night.missing.is_empty() {
    verb = if night.missing.size == 1 { "is" } else { "are" }
    reasons.push("{night.missing.join(" and ")} {verb} missing")
  }

  "{reasons.join(", and ")}, so this night isn't compared with others."
}

// The rarer kinds are named, since most nights on their weekday aren't among the peers.
fn peers_text(night: Night, likeness: Likeness) -> Text {
  if likeness == :same_kind { return night.kind.plural }
  weekday = weekday_text(night.date)
  match night.kind {
    :ordinary | :after_weekend => "{weekday}s"
    :after_holiday => "{weekday}s after a holiday"
    :month_end => "{weekday} month ends"
    :closed => "closed {weekday}s"
  }
}

pub fn verdict_text(night: Night, judged: Verdict?, likeness: Likeness) -> Text {
  verdict = judged else return unfinished_text(night)
  (count, peers) = (verdict.peers.size, peers_text(night, likeness))
  comparison = verdict.comparison
    else return "It takes {fewest_peers} earlier {peers} to judge this one, and it has {count}."
  difference = length_text(night.seconds() - comparison.usual)
  usual = "the median of the {count} {peers} before it, which is {length_text(comparison.usual)}"
  match comparison.pace {
    :long => "It took {difference} longer than {usual}."
    :short => "It took {difference} less than {usual}."
    :usual => "It was within {length_text(comparison.tolerance)} of {usual}."
  }
}

pub fn split_text(split: Split) -> Text {
  failed = if split.has_failures { "{exact_text(split.failed)} of" } else { "no" }
  waiting = if split.waiting > 0 { "{exact_text(split.waiting)} of" } else { "no" }
  "It took {exact_text(split.total())}, with {exact_text(split.work)} of work, "
    + "{failed} failed attempts and {waiting} waiting."
}

// Returns none unless the clocks changed between the batch's start and opening time.
pub fn clock_change_text(night: Night, bank: Hours) -> Text? {
  change = bank.seconds_put_forward(night.start, max(night.end, night.deadline))
  if change == 0 { return none }
  direction = if change > 0 { "forward" } else { "back" }
  "The clocks went {direction} {length_text(change)} this night. "
    + "Every length is the time that really passed, and the axis shows the clock after the change."
}

pub fn outlook_text(outlook: Outlook) -> Text {
  match outlook {
    :too_few => "No verdict"
    :holding => "Holding"
    :shrinking => "Lasts over two years"
    :runs_out(date) => "Runs out in {month_text(date)}"
    :gone => "Already gone"
  }
}

fn prospect_text(prospect: Prospect) -> Text {
  match prospect {
    :too_few => "There are too few like nights to show a trend."
    :gone(kind) => "There's no margin left on {kind.plural}."
    :runs_out(kind, date) => "At this pace, {kind.plural} run out of margin in {month_text(date)}."
    :stands(kind, margin) => "On {kind.plural}, the margin stands at {length_text(margin)}."
  }
}

pub fn headline(news: News) -> Text {
  match news {
    :late(run, _) if run.is_weekly =>
      "The last {run.nights} ordinary {weekday_text(run.last)}s were late."
    :late(run, _) => "The last {run.nights} {run.kind.plural} were late."
    :ahead(prospect) => prospect_text(prospect)
  }
}

// Returns the sentences that go under the headline, which may be none.
pub fn standfirst(news: News, margins: [Series], nights: [Night]) -> List<Text> {
  story = margin_story(most_pressing(margins))
  told: List<Text> = match news {
    :ahead(_) => [story]
    :late(_, some(prospect)) => [prospect_text(prospect), story]
    :late(_, none) => []
  }

  caveats = [out_of_date_text(margins, nights), unjudged_text(margins, nights)]
  told + caveats.filter_map(caveat => caveat)
}

pub fn tight_text(margins: Series, nights: [Night]) -> Text? {
  most = try tight_margin(margins, nights)
  "The last {nights_told} {margins.kind.plural} had at most {length_text(most)} to spare."
}

fn move_text(from: Int, to: Int) -> Text { "from {signed_text(from)} to {signed_text(to)}" }
fn ends_text(trend: Trend) -> Text { move_text(trend.first_level(), trend.last_level()) }

fn margin_story(pressing: Series?) -> Text {
  trend = pressing?.trend else return "It takes {fewest_for_trend} finished nights of one kind."
  change = "The trend has gone {ends_text(trend)}"
  if trend.ongoing_rate() is some(rate) and rate < 0 {
    "{change}, and is shrinking by {length_text(rate)} a month."
  } else if trend.has_changed() {
    "{change}, and isn't creeping down now."
  } else {
    "It shows no lasting change."
  }
}

// The headline can only speak for the kinds of night that have a trend, and the others may well be
// tighter. This names them.
fn unjudged_text(margins: [Series], nights: [Night]) -> Text? {
  judged = margins.filter(series => series.trend is not none).map(series => series.kind)
  others = Kind.all.filter(kind => nights.any(night => night.kind == kind) and not judged.has(kind))
  if others.is_empty() or judged.is_empty() { return none }
  "There are too few {others.map(kind => Text(kind.plural)).join(" or ")} to tell."
}

fn out_of_date_text(margins: [Series], nights: [Night]) -> Text? {
  kinds = margins.filter_map(series => {
    last_finished = try out_of_date_since(series, nights)
    "{series.kind.plural} (last finished {date_text(last_finished)})"
  })

  if kinds.is_empty() { none } else { "The trend is out of date for {kinds.join(" and ")}." }
}

fn shift_text(shift: Shift) -> Text {
  (before, after) = (length_text(shift.before), length_text(shift.after))
  unbroken_date = date_text(shift.date).replace(" ", "\u{a0}")
  "Shifted for good from {before} to {after}, first seen on {unbroken_date}."
}

fn creep_text(creep: Creep) -> Text {
  (direction, from) = (if creep.rise > 0 { "up" } else { "down" }, month_text(creep.from))
  if creep.fate == :ongoing {
    return "Creeping {direction} by {length_text(creep.per_month())} a month since {from}."
  }

  crept = "Crept {direction} by {length_text(creep.rise)} from {from} to {month_text(creep.to)}"
  if creep.fate == :leveled_off { "{crept}, and then leveled off." } else { "{crept}." }
}

fn spell_text(spell: Spell) -> Text {
  amount = "{if spell.had_stages { "up to " } else { "" }}{length_text(spell.excess)}"
  direction = if spell.excess > 0 { "longer" } else { "shorter" }
  ran = "Ran {amount} {direction} from {date_text(spell.first)} to {date_text(spell.last)}"
  if spell.went_back { return "{ran}, and then went back." }
  "{ran}. The nights vary too much to tell whether a change is left."
}

// Tells what happened to a job on one kind of night.
pub fn job_story(series: Series) -> Text {
  trend = series.trend
    else return "It takes {fewest_for_trend} nights to show a trend, and this has {series.measures.size}."
  var story = trend.shifts.map(shift => shift_text(shift))
  story.append(trend.creeps.map(creep => creep_text(creep)))
  if story.is_empty() and trend.has_changed() {
    story.push("It has gone {ends_text(trend)}.")
  } else if trend.recent is some(step) and step.moved_to is some(now) {
    story.push("It has gone {move_text(step.level, now)}.")
  } else if trend.between_spells is some(level) {
    story.push("It has gone {move_text(level, trend.last_level())}.")
  }

  story.append(trend.spells.map(spell => spell_text(spell)))
  if story.is_empty() {
    "No lasting change. It takes about {length_text(trend.last_level())}."
  } else {
    story.join(" ")
  }
}

pub fn win_text(win: Int?) -> Text {
  seconds = win else return "No verdict"
  if seconds == 0 { "Nothing" } else { length_text(seconds) }
}

// Ends the list of the jobs that are worse on a kind, given what cutting all their growth wins.
pub fn remedies_text(kind: Kind, jobs: Int, win: Int?) -> Text {
  if win is none {
    lead = if jobs == 0 { "No job is known to be worse, and there's" } else { "There's" }
    return "{lead} no verdict, since it takes {fewest_for_trend} finished {kind.plural}."
  }

  if jobs == 0 { return "No job is worse on {kind.plural}." }
  "Cutting all this growth together would win {win_text(win).lower_ascii()} on {kind.plural}."
}

pub fn rescued_text(rescued: Int, late: Int) -> Text {
  if late == 0 { return "No night that finished was late." }
  "Of the {late.with_noun("late night", "late nights")} that finished, {rescued.with_commas()} would have been on time."
}
