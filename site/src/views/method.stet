// The page's rules, in an operator's words.
import ../rules/trends { fewest_for_trend }
import ../rules/verdicts { fewest_peers, most_peers }
import ../state
import ../words { clock_text }

pub view Method() {
  (opens, cutover) = (clock_text(state.shown.hours.opens), clock_text(state.shown.hours.cutover))

  <section class="chapter">
    <hgroup><h2>"How it decides"</h2></hgroup>
    <div class="method">
      <Rule title="A night keeps its date">
        "Runs before {cutover} belong to the night before, and so do the last jobs of a batch that's "
        "still going then. So does a rerun of a job that failed, if it runs again for the next night. "
        "Every night is due at {opens} the next morning, even before a weekend."
      </Rule>
      <Rule title="Like is compared with like">
        "A night is held against up to {most_peers} earlier nights of its own kind, so a month end only "
        "meets month ends. With fewer than {fewest_peers} there's no verdict, and a trend takes {fewest_for_trend}. "
        "Tick “Same weekday” to hold the open night and its jobs against just the nights of that kind "
        "that fell on its weekday."
      </Rule>
      <Rule title="A shift has to last">
        "It has to stand out from the noise, and hold on four in five of the nights since. A step "
        "that's too faint to date may show as creep, or not at all."
      </Rule>
      <Rule title="Time is time that passed">
        "Clock times are read in {state.shown.hours.zone.name() else "the bank's zone"}. A run from "
        "before a clock change to after it is given its real length, and not what the clock suggests."
      </Rule>
    </div>
  </section>
}

view Rule(title: Str, children: view()) {
  <div><h3>{title}</h3><p>children()</p></div>
}
