// Keeps one freak night from tilting a least-squares fit. A night is a freak if it's `clear_gap`
// from its neighbors, but what's done about it depends on the fit.
//
// - The search for ramps has to give every night a level, so it keeps them all, and starts from
//   `pulled_to_neighbors`.
// - In a short, steep series, a freak can pass for normal among its neighbors. So once there's a
//   line, that's refined on `pulled_to_fit`.
// - A freak at either end can hide creep even once it's pulled in. But it may as well be the start
//   of a change, so `without_freak_ends` is only for a second look.
// - A climb has to keep close to its line, which a night that was pulled in wouldn't. So that
//   search goes by `without_freaks`.
import ./points { Point }
import ./ramps { shortest_ramp }
import ./stats { are_all, median, noise_of, scatter }
import ./steps { clear_gap, window }

// Pulls each freak night in toward the median of the three to nine nights around it.
pub fn pulled_to_neighbors(values: [Int]) -> List<F64> {
  claim every level: Int {
    if are_all(values, level) {
      every value in result { identical(value, F64(level)) }
    }
  }

  if values.size < 3 { return values.map(value => F64(value)) }
  noise = noise_of(values)
  width = 2 * (values.size / 8).clamp(1, 4) + 1
  List.filled_by(values.size, i => {
    first = (i - width / 2).clamp(0, values.size - width)
    nearby = median(values[first..first + width])
    limit = clear_gap(nearby, noise)
    F64(values[i].clamp(nearby - limit, nearby + limit))
  })
}

// Pulls each night in toward its fitted level. A line is a surer guide than a few neighbors, so
// this allows only three times the typical miss, or else the minute that rounding can cause.
pub fn pulled_to_fit(levels: [Int], values: [Int]) -> List<F64> {
  misses = List.filled_by(values.size, i => values[i] - levels[i])
  limit = max(3 * scatter(misses), 60)
  List.filled_by(values.size, i => F64(levels[i] + misses[i].clamp(-limit, limit)))
}

// Returns the time of an end night, or the median of the three nearest if it's a freak. `beside`
// has the nights next to it, nearest first.
fn unless_freak(seconds: Int, beside: [Int]) -> Int {
  claim if are_all(beside, seconds) { result == seconds }

  nearby = median(beside.first_items(3))
  noise = max(noise_of(beside), noise_of(beside.first_items(window)))
  if (seconds - nearby).abs() > clear_gap(nearby, noise) { nearby } else { seconds }
}

// Replaces the first night and the last if they're freaks.
pub fn without_freak_ends(values: [Int]) -> List<Int> {
  claim result.size == values.size
  claim every level: Int {
    if are_all(values, level) { result == values }
  }

  var mended = values.list()
  if values.size < shortest_ramp { return mended }
  last = values.size - 1
  mended[0] = unless_freak(values[0], values[1..])
  mended[last] = unless_freak(values[last], values[..last].reversed())
  mended
}

// Leaves out each night that's far beyond both its neighbors, and the stand-ins. On a climb those
// neighbors differ, so the search for spells may have missed it.
pub fn without_freaks(points: [Point]) -> List<Point> {
  noise = noise_of(points.map(point => point.seconds))
  var nights = List<Point>()
  for i, point in points {
    if 0 < i < points.size - 1 {
      (before, after) = (points[i - 1].seconds, points[i + 1].seconds)
      nearest = point.seconds.clamp(min(before, after), max(before, after))
      if (point.seconds - nearest).abs() >= clear_gap(nearest, noise) { continue }
    }

    if not point.is_stand_in { nights.push(point) }
  }

  nights
}
