// Takes the weekly pattern out of ordinary nights. A weekday that's always heavy would otherwise
// look like a jump every week, and be taken for spells, noise or the start of a shift.
import time
import ./stats { doubt_between, median, noise_of, scatter }
import ./verdicts { Measure }

// It takes this many weeks to know how heavy a weekday is.
const fewest_weeks = 5

// A night is `seconds` above the line between the two nights of another weekday on either side of
// it. Creep makes no difference to that, and a step only does in its own week.
data Excess { weekday: Int, seconds: Int }

fn excesses_over(other: Int, measures: [Measure]) -> List<Excess> {
  by_day = Map.of(measures, night => (Int(night.date.day_number()), night.seconds))
  measures.filter_map(night => {
    (day, weekday) = (Int(night.date.day_number()), night.date.weekday())
    since = (weekday - other).floor_mod(7)
    (before, after) = (try by_day.get(day - since), try by_day.get(day - since + 7))
    Excess { weekday, seconds: night.seconds - before - (after - before) * since / 7 }
  })
}

// Returns how much one weekday's `excesses` are throughout, or 0 if noise could explain them.
// There's no answer if its first or last weeks lack that amount, since that's a change and not a
// pattern.
fn steady_excess(excesses: [Int]) -> Int? {
  if excesses.size < fewest_weeks { return none }
  (usual, noise) = (median(excesses), min(scatter(excesses), noise_of(excesses)))
  if usual.abs() <= doubt_between(excesses.size, excesses.size, noise) { return 0 }

  doubt = doubt_between(fewest_weeks, excesses.size, noise)
  ends = [median(excesses.first_items(fewest_weeks)), median(excesses.last_items(fewest_weeks))]
  if ends.all(end => (end - usual).abs() <= max(end.abs(), doubt)) { usual } else { none }
}

// Returns how far each weekday is above the middle one, or the lower of the middle two.
fn weekly_pattern(measures: [Measure]) -> Map<Int, Int> {
  // They're measured against whichever is nearest to the rest, and so isn't changing by itself.
  excesses = [1, 2, 3, 4, 5, 6, 7]
      .map(weekday => excesses_over(weekday, measures))
      .filter(found => 2 * found.size > measures.size)
      .min_by(found => found.sum(excess => excess.seconds.abs()) / found.size)
    else return Map()

  var amounts = Map<Int, Int>()
  for weekday, own in excesses.group_by(excess => excess.weekday) {
    amounts[weekday] = steady_excess(own.map(excess => excess.seconds)) else continue
  }

  middle = amounts.values().sorted().get((amounts.size - 1) / 2) else return Map()
  for _, edit amount in amounts { amount -= middle }
  amounts
}

// Returns how far the nights go back on themselves, which is nothing if they only go one way.
fn roughness(measures: [Measure]) -> Int {
  gaps = List.filled_by(measures.size - 1, i => measures[i + 1].seconds - measures[i].seconds)
  gaps.sum(gap => gap.abs()) - gaps.sum().abs()
}

// `measures` are the ordinary nights, in order of date.
pub fn evened(measures: [Measure]) -> List<Measure> {
  claim result.size == measures.size and every i, night in result { night.date == measures[i].date }

  // No change is hidden, since the gap between any two nights on one weekday stays as it was.
  claim every i, one in measures {
    every j, other in measures {
      if one.date.weekday() == other.date.weekday() {
        result[i].seconds - result[j].seconds == one.seconds - other.seconds
      }
    }
  }

  pattern = weekly_pattern(measures)
  level = measures.map(night => Measure {
    ..night,
    seconds: night.seconds - (pattern.get(night.date.weekday()) else 0),
  })

  // A step in most weeks can pass for a pattern, and so can weekly spells that began early on. But
  // taking those out would make all the nights rougher, or the first three weeks.
  opening = measures.count(night => time.days_between(measures[0].date, night.date) < 21)
  is_smoother =
    [opening, measures.size].all(end => roughness(level[..end]) <= roughness(measures[..end]))
  if is_smoother { level } else { measures.list() }
}
