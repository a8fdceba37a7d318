// Judges one night against earlier nights of its own kind. The same rule serves for a whole batch
// and for a single job.
import time { Date }
import ./calendar { Kind }
import ./stats { median, noise_of, scatter }

pub const fewest_peers = 5
pub const most_peers = 20

// How long something took on one night.
pub data Measure { key date: Date, kind: Kind, seconds: Int }

pub type Pace = short | usual | long

pub data Comparison { usual: Int, tolerance: Int, pace: Pace }

// Which earlier nights may be a night's peers. A weekday only narrows its kind, so that a month end
// never meets an ordinary night.
pub type Likeness = same_kind | same_kind_and_weekday

spec fn earlier_alike(night: Measure, history: [Measure], likeness: Likeness) -> [Measure] {
  history.filter(
    other => other.kind == night.kind
      and other.date < night.date
      and (likeness == :same_kind or other.date.weekday() == night.date.weekday())
  )
}

// A night's peers are all in its past, so its verdict doesn't change when later nights are added.
// `history` is in order of date.
pub fn peers_of(night: Measure, history: [Measure], likeness: Likeness) -> List<Measure> {
  spec alike = earlier_alike(night, history, likeness)
  claim result == alike[max(0, alike.size - 20)..]

  // A month end is only compared with month ends, and no night with itself or a later one.
  claim every peer in result { peer.kind == night.kind and peer.date < night.date }

  // Judged by its weekday, a night only meets those that are a whole number of weeks away.
  claim if likeness == :same_kind_and_weekday {
    every peer in result { (night.date.day_number() - peer.date.day_number()) % 7 == 0 }
  }

  earlier = history.filter(
    other => other.kind == night.kind
      and other.date < night.date
      and (likeness == :same_kind or other.date.weekday() == night.date.weekday())
  )
  earlier.last_items(most_peers).list()
}

// Creep spreads the peers out, and would excuse itself if only their scatter were used. The floors
// keep a very regular job from being flagged over a few seconds.
fn tolerance_of(usual: Int, peers: [Int]) -> Int {
  max(5 * min(scatter(peers), noise_of(peers)), max(usual / 20, 180))
}

fn compare(seconds: Int, peers: [Int]) -> Comparison? {
  claim (result is none) == (peers.size < 5)
  claim if result is some(found) {
    (found.pace == :long) == (seconds > found.usual + found.tolerance)
      and (found.pace == :short) == (seconds < found.usual - found.tolerance)
  }

  // What's usual is the peers' median, and the tolerance is never under a twentieth of that.
  claim if result is some(found) {
    found.usual == median(peers) and found.tolerance >= found.usual / 20
  }

  // Nothing is called long unless it's minutes longer than a peer, and likewise for short.
  claim if result?.pace == :long {
    any peer in peers { seconds > peer + 180 }
  }

  claim if result?.pace == :short {
    any peer in peers { seconds < peer - 180 }
  }

  if peers.size < fewest_peers { return none }
  usual = median(peers)
  tolerance = tolerance_of(usual, peers)
  excess = seconds - usual
  pace: Pace = if excess > tolerance {
    :long
  } else if excess < -tolerance {
    :short
  } else {
    :usual
  }

  Comparison { usual, tolerance, pace }
}

// There's no comparison if there are too few peers.
pub data Verdict { peers: List<Measure>, comparison: Comparison? }

pub fn judge(night: Measure, history: [Measure], likeness: Likeness = :same_kind) -> Verdict {
  claim (result.comparison is none) == (earlier_alike(night, history, likeness).size < 5)
  claim every peer in result.peers { peer.kind == night.kind and history.has(peer) }
  claim result.peers == peers_of(night, history, likeness)
  claim result.comparison == compare(night.seconds, result.peers.map(peer => peer.seconds))

  peers = peers_of(night, history, likeness)
  Verdict { comparison: compare(night.seconds, peers.map(peer => peer.seconds)), peers }
}

// However long a night of another kind took, it can't sway a verdict.
pub proof fn other_kinds_have_no_say(
  night: Measure,
  before: [Measure],
  other: Measure,
  after: [Measure],
  with_other: [Measure],
  without: [Measure],
  likeness: Likeness,
) {
  require other.kind != night.kind
  require with_other == before + [other] + after and without == before + after
  claim judge(night, with_other, likeness: likeness) == judge(night, without, likeness: likeness)
}
