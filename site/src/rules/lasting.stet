// What claims mean by a spell that's over, and by a change that lasts. None of this is shared with
// the code that looks for spells.
import time { Date }
import ./spells { Point }
import ./steps { is_a_change }

pub spec fn times(points: [Point]) -> [Int] { points.map(point => point.seconds) }

// A night is at the level if it's less than the smallest change from it, and nearer than the
// spell's first night. Noise can excuse more, but never half of the jump.
pub spec fn is_at(level: Int, seconds: Int, first_away: Int, noise: Int) -> Bool {
  (gap, jump) = ((seconds - level).abs(), (first_away - level).abs())
  (gap < jump and not is_a_change(level, gap)) or (2 * gap < jump and gap < 10 * noise)
}

pub spec fn is_a_jump(values: [Int], night: Int, noise: Int) -> Bool {
  0 < night < values.size and (values[night] - values[night - 1]).abs() >= max(30, 6 * noise)
}

pub spec fn is_level_before(values: [Int], night: Int, level: Int) -> Bool {
  0 < night <= values.size
    and (any i in max(0, night - 3)..night { values[i] <= level })
    and (any i in max(0, night - 3)..night { values[i] >= level })
}

// The nights jump away from a level at `from`, and back at `to`. There's one night at the level on
// each side, or three if the spell lasted five nights or more.
pub spec fn is_over(values: [Int], from: Int, to: Int, level: Int, noise: Int) -> Bool {
  beside = if to - from < 5 { 1 } else { 3 }
  beside <= from < to <= values.size - beside
    and is_level_before(values, from, level)
    and is_a_jump(values, from, noise)
    and is_a_jump(values, to, noise)
    and (every i in from - beside..from { is_at(level, values[i], values[from], noise) })
    and (every i in to..to + beside { is_at(level, values[i], values[from], noise) })
}

pub spec fn is_a_spell(values: [Int], from: Int, to: Int, noise: Int) -> Bool {
  any level: Int { is_over(values, from, to, level, noise) }
}

pub spec fn is_in_a_spell(values: [Int], night: Int, noise: Int) -> Bool {
  any from in 0..=night {
    any to in night + 1..values.size { is_a_spell(values, from, to, noise) }
  }
}

pub spec fn are_alike(one: Point, other: Point) -> Bool {
  one.date == other.date and one.seconds == other.seconds and one.is_stand_in == other.is_stand_in
}

// Each night is still there as it was, unless it's in a spell that's over.
pub spec fn loses_only_spells(points: [Point], rest: [Point], noise: Int) -> Bool {
  every night in 0..points.size {
    (any kept in rest { are_alike(kept, points[night]) })
      or is_in_a_spell(times(points), night, noise)
  }
}

// It has the same first and last nights, and no time that's made up, apart from a stand-in's.
pub spec fn is_cut_from(rest: [Point], points: [Point]) -> Bool {
  (if points.size > 0 {
    rest.size > 0
      and are_alike(rest[0], points[0])
      and are_alike(rest[rest.size - 1], points[points.size - 1])
  })
    and every kept in rest {
      kept.is_stand_in or any night in points { are_alike(kept, night) }
    }
}

// A gap between two times, which the nights cross on `date`.
pub data Change { date: Date, before: Int, after: Int }
pub type Side = before | between | after

pub spec fn Change.side_of(self, seconds: Int) -> Side {
  if @before < @after {
    if seconds <= @before { :before } else if seconds >= @after { :after } else { :between }
  } else {
    if seconds >= @before { :before } else if seconds <= @after { :after } else { :between }
  }
}

// The gap is at least the smallest change and ten times the noise. No night is inside it, and none
// crosses back. On either side, the nights may do anything.
pub spec fn Change.divides(self, values: [Int], noise: Int) -> Bool {
  gap = (@after - @before).abs()
  is_a_change(@before, gap)
    and gap >= 10 * noise
    and (every i in 0..values.size { @side_of(values[i]) != :between })
    and every later in 0..values.size {
      every earlier in 0..later {
        @side_of(values[earlier]) != :after or @side_of(values[later]) == :after
      }
    }
}

// The nights cross the gap once, on its date, and that night is no stand-in.
pub spec fn Change.lasts_in(self, points: [Point], noise: Int) -> Bool {
  @divides(times(points), noise) and any night in 1..points.size { @is_crossed_at(points, night) }
}

pub spec fn Change.is_crossed_at(self, points: [Point], night: Int) -> Bool {
  0 < night < points.size
    and @side_of(points[night - 1].seconds) == :before
    and @side_of(points[night].seconds) == :after
    and points[night].date == @date
    and not points[night].is_stand_in
}

// No lasting change comes between this night's time and `seconds`.
pub spec fn is_on_its_side(values: [Int], night: Int, seconds: Int, noise: Int) -> Bool {
  0 <= night < values.size and every change: Change {
    if change.divides(values, noise) { change.side_of(seconds) == change.side_of(values[night]) }
  }
}

// The nights just before and after this stretch are on the same side of the gap.
pub spec fn Change.is_outside(self, points: [Point], from: Int, to: Int) -> Bool {
  0 < from <= to < points.size
    and @side_of(points[from - 1].seconds) == @side_of(points[to].seconds)
}
