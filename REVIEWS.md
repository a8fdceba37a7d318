# Reviews

Bugs 1 to 4 and 7 have been fixed since, and late weekdays now take the headline. Bug 9's inputs
without noise now get creep alone. Bugs 5, 6 and 8 are still open.

## 9 January 2027, at 386a5c8

**Tried,** on the built page in Chromium:

- Six random years in six time zones, against a model written apart from the code. Each night's
  kind, length, margin, chain, count of peers and medians agreed, with "Same weekday" ticked and
  not. So did a plan's wins on each year.
- 489 random pastes of jumps, creep, failures and overlaps. None panicked.
- Odd headers, times, names and calendars, several files at once, a paste too large to save (it says
  so), Forget and Undo, paging, the keys, and widths from 320 pixels.
- Known creep and steps under weekly and monthly patterns, and most gaps that README.md names.

Unless it says otherwise, each input below is in UTC with the default hours and no holidays. It has
one run at 22:00 on each weekday from 1 January to 18 December 2026, with no noise.

### Bugs, worst first

**1. With heavy Fridays, steady creep gets shifts that never happened, and a wrong pace and
headline.**

- Input: A takes 1 h, but 90 min on Fridays, as in the owner's ticket. Every night also takes 30 s
  more for each day since 1 September.
- Right: Creeping by about 15 min a month, with no shift, and a "Now" of about 1 h 54 min. No
  weekday ever jumps, and Fridays are only 5 of the latest 20 nights. Without the Friday extra, the
  page says 14 min a month, 1 h 53 min, and that the margin lasts over two years.
- Seen: "Shifted for good from 1 h to 1 h 37 min, first seen on 4 Sep 2026. Creeping up by 30 min a
  month since October 2026." "Now" is 2 h 24 min, mending A would win 1 h 24 min, and the headline
  is "At this pace, ordinary nights run out of margin in January 2028." With the last night left
  off, the same shift is told, and the pace is 4 min 38 s a month.
- With 20 s a day and 3 h on Fridays, it says "Shifted for good from 1 h 7 min to 3 h 14 min" on
  2 October, and from there to 1 h 22 min on 27 October. Only Fridays ever took over 1 h 36 min.

**2. A paste with many job names crashes the tab, and then crashes it on every visit.**

- Input: 150 jobs of 3 min in turn, on every weekday of 2026, each with its date in its name, as in
  `J7_20260309`. That's 39,150 runs and 2.2 MB. Open it as a file, and press "Stack the nights".
- Right: it loads, or is refused, and the page can still be used. README.md only warns of thousands
  of jobs in one night, and 36,500 runs under 100 steady names load in about 1 s.
- Seen: the editor says "39,150 runs read.", and the tab crashes after 17 s. Each new tab then
  crashes after 10 s, so "Forget your nights" can't be reached. With 100 such jobs on all 365 days,
  it loads in 22 s and 2.7 GB.

**3. With heavy weekdays, a clean step is given the wrong date, or the wrong direction.**

- Input: A takes 1 h, but 90 min on Fridays. From 1 July, every night takes 20 min more.
- Right: a shift on 1 July, since SPEC.md asks for the date and nothing changed before it.
- Seen: "first seen on 26 Jun 2026", a Friday that took 90 min like all those before it.
- If Thursdays take 90 min too, and the runs end on 17 December, ordinary nights have "Shifted for
  good from 1 h 30 min to 1 h 20 min". Their margin "has gone from 7 h 30 min to 7 h 40 min", though
  every night lost 20 min. With a step of 30 min, the headline says "It shows no lasting change."

**4. A job that was retired months ago is still Creeping.**

- Input: Ledger takes 1 h all year. Old feed takes 30 min, plus 1 min for each day of the year, and
  last runs on 30 April.
- Right: its creep ended in April, or the page says that it's out of date, as it does for a margin.
  README.md expects jobs to be retired, and said that creep is still going on just when it lasts to
  the latest night of its kind.
- Seen: "Old feed, Creeping, +1 h 58 min. Creeping up by 30 min a month since January 2026." It
  leads "What changed", counts in "Jobs worse" and is listed in "Winning it back". No sentence says
  that it stopped running.

**5. A calendar line's second date is lost without a word if punctuation touches it.**

- Input: the calendar lines `2026-12-25, Christmas` and
  `2026-12-26, Boxing Day (observed 2026-12-28)`, with no runs on the 25th or 28th.
- Right: the second line is left out and explained, as README.md says and as happens without the
  brackets.
- Seen: there's no warning, 28 December stays open, and 29 December is Ordinary instead of After a
  holiday. `2026-12-25, Christmas, closed until 2026-12-28.` does the same.

**6. After a very late night, a job's name decides which night it belongs to.**

- Input, as the whole paste:

      Load,2026-03-12 18:00,2026-03-12 19:00
      Ledger,2026-03-12 19:00,2026-03-13 16:30
      Load,2026-03-13 18:00,2026-03-13 19:00
      Archive,2026-03-13 18:00,2026-03-13 23:00

- Right: Archive is Friday's. It starts with Load, which has already succeeded on Thursday, so by
  README.md the next night has begun. Thursday is 9 h 30 min late, and Friday has 8 h to spare. The
  page says just that if the job is named "Weekly archive".
- Seen: Archive is Thursday's, which is 16 h late, and Friday has 12 h to spare.

### For the owner to decide

These follow README.md, or it leaves them open, but each could mislead. All were seen.

- **Trouble on one weekday never reaches the headline or the findings.** A takes 1 h, but its
  Fridays start at 90 min and grow by 10 min a week, so the last five are late. The headline is "On
  ordinary nights, the margin stands at 8 h. It shows no lasting change." No job is worse, and the
  outlook is Holding. Only the count and list of late nights, and "Tightest night", tell of it. It's
  the same with 25 late Fridays in a row. This matters most, since the weekly work is on Fridays.
- **A weekly pattern can turn one step into creep.** A takes 8 h, but 8 h 30 min on Wednesdays and
  Fridays, and 20 min more from 1 July. It's "Creeping", and runs out of margin in August 2027.
- **The pace of creep can be a third too low, even without noise.** A takes 1 h, and 1 min more for
  each day since 1 September. That's 30 min a month, but nights after a weekend get 21 min.
- **Any other words after a date close the bank.** `2026-12-30, end of month` and `2026-12-30, EOM`
  make that night a Closed day, with no warning.
- **A month end can't be moved into the next month.** `2026-02-02, month end` leaves 30 January a
  month end, and makes 27 February Ordinary.
- **A column called "name" is taken for the job if it comes first.** Under
  `name,job,start,end,status`, three jobs with one `name` became one job, and the failure of the
  second passed for a retry. There was no warning.
- **One mistyped year hides creep.** With one more line dated 2062, a job that grows all year has
  "leveled off" in November.
- **A month end that's cut off looks good,** until there are five before it. One that lacks its 7 h
  job shows 8 h to spare, where it would have had 1 h.
- **A night that finished can be called unfinished.** B runs Monday to Thursday, and the runs end on
  Friday 7 August. "B is missing", since the Friday before was a month end.
- **A Friday failure that's rerun at 13:00 on Saturday** is a Closed day with 11 h to spare, and
  Friday isn't counted as late.
- **A run that's "aborted" is left out, and its night counts as finished.** One that ran an hour
  past opening left 8 h to spare. The page only says that a line was left out.
- **One daytime run makes a night late.** A report at 09:00 made the night before 2 h 10 min late.
- **A win can be imaginary.** B starts at midnight by the clock, and A has grown to end at 23:50.
  Cutting A's 50 min is said to win all 50. The page does say to check this against the scheduler.

## 9 January 2027, second review, at d6acc06

**Tried,** on the built page in Chromium, where the first review didn't look:

- Creep that starts late, is mended, ends in a jump or is reset each quarter. Also gaps in an export,
  heavy quarter ends, and several years in one paste.
- Steady jobs with noise, for false alarms. There were none in 40 jobs that varied by 2% or 10%, one
  in 20 at 30%, and two in 20 where slow nights came in runs.
- Two tabs, replacing saved nights, typing the hours and zone, Escape after the focus is lost, touch,
  and sorting a table while moving between nights.
- Byte order marks, 24:00, odd offsets, a half-hour clock change, and names such as `__proto__`.
- 300 noisy jobs for a year, ten years of 20 jobs, one job run 280 times a night, and 20,000
  failures of one job. Each stacked in 6 s or less. Nothing panicked.

Inputs are as in the first review: one run at 22:00 UTC on each weekday from 1 January to
18 December 2026, unless it says otherwise. None of these has a weekly pattern.

### Bugs, worst first

**7. A job that has grown every night for two weeks is taken for one shift, so the headline misses
that the batch is about to be late.**

- Input: A takes 7 h, and 3 min more for each day since 4 December.
- Right: Creeping by about 1 h 30 min a month, with no shift, and out of margin in mid-January. Each
  of the last eight ordinary nights is longer than the one before, and they've gained 42 min.
  README.md says that a part of creep takes six nights and the smallest change.
- Seen: "On ordinary nights, the margin stands at 1 h 27 min. The trend has gone from 2 h to
  1 h 27 min, and isn't creeping down now." The outlook is Holding. A has "Shifted for good from 7 h
  to 7 h 35 min, first seen on 10 Dec 2026", a night that took 3 min more than the one before.
- At 5 min a day, the batch is late on 29 December. The headline says June 2027, at 12 min a month
  in place of 2 h 32 min. It does say December 2026 if the nights before November are left out. With
  2 min of noise, 8 years in 20 said "isn't creeping down now", and none gave a date before February.
- A longer history hides older creep too. A takes 6 h, and 1 min more for each day since 1 October,
  so it runs out at the end of March 2027. The headline says so, but with the same steady nights
  back to 2022, it says December 2027, at 11 min a month.

**8. Creep that ended in a jump is still going on, however level the nights since.**

- Input: A takes 1 h, and 1 min more for each day since 1 January. It's mended on 3 December, and
  takes exactly 1 h from then on.
- Right: on ordinary nights, it crept until December and is now 1 h, with the margin Holding. Ten of
  them have taken 1 h, so this is no recent step. The page says just that of a mend on 1 December.
- Seen: it dates the shift to 1 h, and then says "Creeping up by 30 min a month since January 2026."
  "Now" is 1 h 7 min, and the ordinary margin is losing 30 min a month and "Runs out in April 2028".
  It was the same for each mend from 3 to 11 December.
- It happens after a jump up too. A takes 2 h and grows in the same way, and then takes exactly 8 h
  from 2 November. Six nights after a weekend have had just 1 h to spare, but the headline is "At
  this pace, nights after a weekend run out of margin in February 2027."

**9. Steady creep gets a dated shift that never happened, if the export lacks a month.**

- Input: A takes 1 h, and 1 min more for each day since 1 January. July's lines are missing.
- Right: creep alone, as when three weeks are missing. Every night is on one straight line.
- Seen: beside the creep, "Shifted for good from 3 h 48 min to 4 h 44 min, first seen on 4 Aug
  2026." That sends an operator looking for a change that wasn't made. Without July and August, and
  with 2% of noise, 20 jobs in 20 got such a shift.
- Weekly nights need no gap. A takes 6 h, and 1 min more for each day since 1 October. Nights after
  a weekend have "Shifted for good from 6 h to 6 h 46 min, first seen on 26 Oct 2026". That night
  took 6 h 25 min, which is 7 min more than the Monday before, like each Monday after it.

### For the owner to decide

These follow README.md, or it leaves them open, but each could mislead. All were seen.

- **A job that runs both first and last hides every win.** Backup takes 10 min before Ledger and
  10 min after it, and Ledger has grown by 5 h 51 min. The chain is Backup alone, with "6 h 50 min
  of waiting", and mending Ledger would win "Nothing". README.md's warnings about wins don't name
  this.
- **Opening a file replaces the saved year, with no warning or Undo.** In "Edit your nights", open a
  file of one new night and stack it, and that night is all that's left. Before it's stacked,
  neither Ctrl+Z nor Close brings the old lines back to the editor.
- **An editor left open in a second tab overwrites newer nights.** One tab saved nights to December.
  The other then stacked its older draft with a holiday added, and both ended in February.
- **Quarter ends that are all late never reach the headline.** Month ends take 2 h, but quarter ends
  are 20 min late in March, and an hour later each quarter. The headline is "On month ends, the
  margin stands at 7 h. It shows no lasting change." The job is Steady.
- **A mended job stays Creeping for weeks, by its rarer nights.** Mend the A of bug 8 on 3 November.
  It's Creeping, with a "Now" of 6 h 2 min, and month ends run out in May 2027. Every night since,
  including a month end, took 1 h.
- **A jump after a fall can be Steady.** Twelve month ends fall from 6 h 40 min by 20 min a month,
  and the last three take 8 h 20 min. It's "No lasting change. It takes about 5 h 50 min." The
  margin "stands at 3 h 10 min", above a line that says the last three had at most 40 min.
- **Two exports that overlap can count a run twice.** One has `22:00` to `23:00`, and the other
  `22:00:12` to `23:00:40`. The job took 2 h, in a night of 1 h 1 min, with no warning.
- **A failure with a message of two lines is left out,** and its night counts as finished. The page
  only says that lines were left out. Under `state,result`, a run that's `completed,timeout` is a
  success, with no warning at all.
- **Times in whole minutes can make a short, steady job Slower.** It happened to 2 in 20 jobs of 1
  to 10 min. One had "Shifted for good from 9 min to 10 min".
- **Only the first bad calendar line is explained.** With three, the other two are only counted.
