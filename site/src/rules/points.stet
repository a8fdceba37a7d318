// The nights that the searches for a trend work on.
import time { Date }

// One night, as a trend sees it. A stand-in takes the place of a night in a brief spell, so that
// the night still counts toward how long its level has held. Where a spell may have left a step
// behind, the level `starts_afresh` on the night after it.
pub data Point { date: Date, seconds: Int, is_stand_in: Bool = false, starts_afresh: Bool = false }

pub spec fn are_by_date(points: [Point]) -> Bool {
  every later in 0..points.size {
    every earlier in 0..later { points[earlier].date < points[later].date }
  }
}
