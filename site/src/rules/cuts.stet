// Replays a night with some of its jobs cut, to see what that would have won.
import ./chains { Schedule }

// These are seconds, by the job's name.
pub type Cuts = Map<Text, Size>

fn cut_for(job: Str, cuts: Cuts) -> Size { cuts.get(job) else 0 }

// Given the replayed `ends` of the jobs before it, this job ends at `end`. It takes as long as it
// did, less its cut, and keeps either its start or its gap after the last of those it waits for.
spec fn is_replayed_to(end: Int, at: Int, ends: [Int], schedule: Schedule, cuts: Cuts) -> Bool {
  span = schedule.spans[at]
  start = end - (span.end - span.start - min(cut_for(span.name, cuts), span.last_attempt))
  wait = schedule.waits[at] else return start == span.start
  gap = span.start - schedule.spans[wait.last].end
  (every other in wait.jobs { ends[other] + gap <= start })
    and any other in wait.jobs { ends[other] + gap == start }
}

// Returns when each job would have ended.
fn replay(schedule: Schedule, cuts: Cuts) -> List<Int> {
  claim result.size == schedule.spans.size
  claim every at, end in result { is_replayed_to(end, at, result, schedule, cuts) }
  claim every at, end in result { end <= schedule.spans[at].end }

  var ends = List<Int>()
  for at, span in schedule.spans {
    head_start = if schedule.waits[at] is some(wait) {
      ready = wait.jobs.max_by(other => ends[other]) else panic("it waits for a job")
      schedule.spans[wait.last].end - ends[ready]
    } else {
      0
    }

    ends.push(span.end - head_start - min(cut_for(span.name, cuts), span.last_attempt))
  }

  ends
}

// Each job's cut is counted once, so theirs add up to no more than all the cuts do.
proof fn cuts_count_once(jobs: [Text], cuts: [MapEntry<Text, Size>]) {
  require every i, job in jobs {
    every j in 0..i { jobs[j] != job }
  }

  require every i, cut in cuts {
    every j in 0..i { cuts[j].key != cut.key }
  }

  claim jobs.sum(job => Int(map_get(cuts, job) else 0)) <= cuts.sum(cut => Int(cut.value))

  if jobs.last() is some(last) {
    spec others = map_without_key(cuts, last)
    cuts_count_once(jobs[..jobs.size - 1], others)
    map_sum_without(cuts, last, cut => Int(cut.value))
    sum_same(
      jobs[..jobs.size - 1],
      job => Int(map_get(cuts, job) else 0),
      job => Int(map_get(others, job) else 0),
    )
  }
}

spec fn cuts_on(links: [Int], schedule: Schedule, cuts: Cuts) -> Int {
  links.sum(at => Int(cut_for(schedule.spans[at].name, cuts)))
}

proof fn chain_has_some_of_the_cuts(schedule: Schedule, cuts: Cuts) {
  claim cuts_on(schedule.chain, schedule, cuts) <= cuts.values().sum()

  spec chain = schedule.chain
  prove every link in 1..chain.size { chain[link - 1] < chain[link] }
  prove every i in 0..chain.size {
    every j in 0..i { chain[j] < chain[i] }
  }

  cuts_count_once(chain.map(at => schedule.spans[at].name), cuts.entry_list())
}

// A job on the chain can't end sooner by more than the chain's cuts up to it.
proof fn chain_limits_the_gain(link: Int, ends: [Int], schedule: Schedule, cuts: Cuts) {
  require 0 <= link < schedule.chain.size and ends.size == schedule.spans.size
  require every at, end in ends { is_replayed_to(end, at, ends, schedule, cuts) }
  claim schedule.spans[schedule.chain[link]].end - ends[schedule.chain[link]]
    <= cuts_on(schedule.chain[..link + 1], schedule, cuts)

  if link > 0 { chain_limits_the_gain(link - 1, ends, schedule, cuts) }
}

// Returns the seconds of margin that the night would have gained.
pub fn night_win(schedule: Schedule, cuts: Cuts) -> Int {
  claim schedule.spans.map(span => span.end).max() is some(ran_to)
    and replay(schedule, cuts).max() is some(replayed_to)
    and result == ran_to - replayed_to

  // It never wins less than nothing, or more than the cuts add up to.
  claim 0 <= result <= cuts.values().sum()

  // It wins nothing unless a job on its chain is cut.
  claim result == 0 or any at in schedule.chain { cut_for(schedule.spans[at].name, cuts) > 0 }

  proof chain_limits_the_gain(schedule.chain.size - 1, replay(schedule, cuts), schedule, cuts)
  proof chain_has_some_of_the_cuts(schedule, cuts)
  last = schedule.chain[schedule.chain.size - 1]
  schedule.spans[last].end - (replay(schedule, cuts).max() else panic("a night has a job"))
}
