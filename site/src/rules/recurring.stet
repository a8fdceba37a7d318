// Finds brief spells that keep coming back. Each one alone is over, but together they're most of
// the latest nights. The search for spells can't be relied on for these, since it takes nights that
// mostly jump for noise, and a run of spells for one long one.
import time { Date }
import ./points { Point }
import ./stats { jump_factor, low_noise_of, median }
import ./steps { clear_gap, least_change, shortest_level, window }

const nights_counted = 20
const fewest_filled = 11

// A level is followed by this many of its nights, so that it can creep.
const nights_followed = 3

// `calmed` is every night, with a stand-in for each that's in a brief spell. `from` is the position
// of the first of those among the latest 20 nights, and `now` is the median of the 20.
pub data Recurring { calmed: List<Point>, from: Int, now: Int }

// One reading of the nights, in which their level is now `level`. It goes back as far as `from`. If
// the latest five in a row that were all at the level or all away were at it, `held` is the first.
data Trace { level: Int, calmed: List<Point>, from: Int = 0, held: Date? = none }

// It has the same nights, and only a stand-in differs from the night as it ran.
spec fn only_stands_in(calmed: [Point], points: [Point]) -> Bool {
  calmed.size == points.size and every i, point in calmed {
    point.date == points[i].date and (point.is_stand_in or point == points[i])
  }
}

// Follows a level back from the last night, which may be in a spell that hasn't ended. Once it's
// past the latest 20, it stops at five nights in a row that are all at the level, or all away.
fn trace_back(points: [Point], latest_level: Int, noise: Int) -> Trace {
  claim only_stands_in(result.calmed, points)

  var trace = Trace { level: latest_level, calmed: points.list() }
  var at_level: List<Int> = [latest_level], away = 0, held = 0, has_stayed = false
  for night, point in reverse points {
    level = median(at_level.last_items(nights_followed))
    if (point.seconds - level).abs() >= clear_gap(level, noise) {
      (away, held) = (away + 1, 0)
    } else {
      if away < shortest_level {
        for edit brief in trace.calmed[night + 1..night + 1 + away] {
          (brief.seconds, brief.is_stand_in) = (level, true)
        }
      }

      at_level.push(point.seconds)
      (away, held) = (0, held + 1)
    }

    if max(away, held) < shortest_level { continue }
    if held > 0 and not has_stayed { trace.held = point.date }
    has_stayed = true
    if night <= points.size - nights_counted {
      trace.from = night
      break
    }
  }

  trace
}

// Either of two levels could be called the spell. The last to hold for five nights wins, unless
// that was in a spell that's over. Otherwise it's the one that's left once the spells are out.
fn readings(points: [Point], rest: [Point], now: Int) -> List<Trace> {
  claim every trace in result { only_stands_in(trace.calmed, points) }

  values = points.map(point => point.seconds)
  noise = low_noise_of(values)

  // Most jobs have no night of late that's far enough from the others.
  least = clear_gap(0, noise)
  if values.last_items(nights_counted).all(value => (value - now).abs() < least) { return [] }

  // No brief spell has five nights, so one of the latest five is at the level.
  latest = values.last_items(shortest_level).reversed()
  traces = latest.map(level => trace_back(points, level, noise))
  sure = traces.filter(trace => rest.any(kept => kept.date == trace.held and not kept.is_stand_in))
  if not sure.is_empty() or rest.last_items(nights_counted) == points.last_items(nights_counted) {
    return sure
  }

  // A spell that hasn't ended is still in `rest`, and is under half of this many nights.
  left = median(rest.last_items(2 * shortest_level - 1).map(point => point.seconds))
  traces.filter(trace => (left - trace.level).abs() < (left - now).abs())
}

// A job varies more once it has grown, so the noise before the spells can be far above the year's.
fn Trace.stands_out(self, now: Int, points: [Point]) -> Bool {
  before = points[..max(@from + shortest_level, min(window, points.size))].last_items(window)
  (now - @level).abs() >= jump_factor * low_noise_of(before.map(point => point.seconds))
}

// Returns the positions of the latest 20 nights that are in a spell to the same side as `now`.
fn Trace.filled(self, now: Int, points: [Point]) -> List<Int> {
  counted = min(points.size, nights_counted)
  List.filled_by(counted, i => points.size - counted + i).filter(night => {
    (level, seconds) = (@calmed[night].seconds, points[night].seconds)
    (if now > @level { seconds - level } else { level - seconds }) >= least_change(level)
  })
}

// `rest` is `points` without the spells that are over.
pub fn find_recurring(points: [Point], rest: [Point]) -> Recurring? {
  claim if result is some(found) {
    found.from < points.size
      and only_stands_in(found.calmed, points)
      and found.now == median(points[max(0, points.size - 20)..].map(point => point.seconds))
  }

  now = median(points.last_items(nights_counted).map(point => point.seconds))
  for trace in readings(points, rest, now) {
    filled = trace.filled(now, points)
    is_current = filled.any(night => night >= points.size - shortest_level)
    if filled.size >= fewest_filled and is_current and trace.stands_out(now, points) {
      return Recurring { calmed: trace.calmed, from: filled[0], now }
    }
  }

  none
}
