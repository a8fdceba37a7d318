// What claims mean by a spell that's over, a clean change and a recent step. None of this is
// shared with the code that looks for them.
import time { Date }
import ./points { Point }
import ./stats { median }
import ./steps { is_a_change }

pub spec fn times(points: [Point]) -> [Int] { points.map(point => point.seconds) }

// A night is at the level if it's less than the smallest change from it, and nearer than the
// spell's first night. Noise can excuse more, but never half of the jump.
pub spec fn is_at(level: Int, seconds: Int, first_away: Int, noise: Int) -> Bool {
  (gap, jump) = ((seconds - level).abs(), (first_away - level).abs())
  (gap < jump and not is_a_change(level, gap)) or (2 * gap < jump and gap < 10 * noise)
}

pub spec fn is_a_jump(values: [Int], night: Int, noise: Int) -> Bool {
  0 < night < values.size and (values[night] - values[night - 1]).abs() >= max(30, 6 * noise)
}

pub spec fn is_level_before(values: [Int], night: Int, level: Int) -> Bool {
  0 < night <= values.size
    and (any i in max(0, night - 3)..night { values[i] <= level })
    and (any i in max(0, night - 3)..night { values[i] >= level })
}

// The nights jump away from a level at `from`, and back at `to`. There's one night at the level on
// each side, or three if the spell lasted five nights or more.
pub spec fn is_over(values: [Int], from: Int, to: Int, level: Int, noise: Int) -> Bool {
  beside = if to - from < 5 { 1 } else { 3 }
  beside <= from < to <= values.size - beside
    and is_level_before(values, from, level)
    and is_a_jump(values, from, noise)
    and is_a_jump(values, to, noise)
    and (every i in from - beside..from { is_at(level, values[i], values[from], noise) })
    and (every i in to..to + beside { is_at(level, values[i], values[from], noise) })
}

pub spec fn is_a_spell(values: [Int], from: Int, to: Int, noise: Int) -> Bool {
  any level: Int { is_over(values, from, to, level, noise) }
}

pub spec fn is_in_a_spell(values: [Int], night: Int, noise: Int) -> Bool {
  any from in 0..=night {
    any to in night + 1..values.size { is_a_spell(values, from, to, noise) }
  }
}

pub spec fn are_alike(one: Point, other: Point) -> Bool {
  one.date == other.date and one.seconds == other.seconds and one.is_stand_in == other.is_stand_in
}

// Each night is still there as it was, unless it's in a spell that's over.
pub spec fn loses_only_spells(points: [Point], rest: [Point], noise: Int) -> Bool {
  every night in 0..points.size {
    (any kept in rest { are_alike(kept, points[night]) })
      or is_in_a_spell(times(points), night, noise)
  }
}

// It has the same first and last nights, and no time that's made up, apart from a stand-in's.
pub spec fn is_cut_from(rest: [Point], points: [Point]) -> Bool {
  (if points.size > 0 {
    rest.size > 0
      and are_alike(rest[0], points[0])
      and are_alike(rest[rest.size - 1], points[points.size - 1])
  })
    and every kept in rest {
      kept.is_stand_in or any night in points { are_alike(kept, night) }
    }
}

// A gap between two times, which the nights cross on `date` and never cross back.
pub data CleanChange { date: Date, before: Int, after: Int }
pub type Side = before | between | after

pub spec fn CleanChange.side_of(self, seconds: Int) -> Side {
  if @before < @after {
    if seconds <= @before { :before } else if seconds >= @after { :after } else { :between }
  } else {
    if seconds >= @before { :before } else if seconds <= @after { :after } else { :between }
  }
}

// The gap is at least the smallest change and ten times the noise. No night is inside it, and none
// crosses back. On either side, the nights may do anything.
pub spec fn CleanChange.divides(self, values: [Int], noise: Int) -> Bool {
  gap = (@after - @before).abs()
  is_a_change(@before, gap)
    and gap >= 10 * noise
    and (every i in 0..values.size { @side_of(values[i]) != :between })
    and every later in 0..values.size {
      every earlier in 0..later {
        @side_of(values[earlier]) != :after or @side_of(values[later]) == :after
      }
    }
}

// The nights cross the gap once, on its date, and that night is no stand-in.
pub spec fn CleanChange.is_in(self, points: [Point], noise: Int) -> Bool {
  @divides(times(points), noise) and any night in 1..points.size { @is_crossed_at(points, night) }
}

pub spec fn CleanChange.is_crossed_at(self, points: [Point], night: Int) -> Bool {
  0 < night < points.size
    and @side_of(points[night - 1].seconds) == :before
    and @side_of(points[night].seconds) == :after
    and points[night].date == @date
    and not points[night].is_stand_in
}

// No clean change comes between this night's time and `seconds`.
pub spec fn is_on_its_side(values: [Int], night: Int, seconds: Int, noise: Int) -> Bool {
  0 <= night < values.size and every change: CleanChange {
    if change.divides(values, noise) { change.side_of(seconds) == change.side_of(values[night]) }
  }
}

// The nights just before and after this stretch are on the same side of the gap.
pub spec fn CleanChange.is_outside(self, points: [Point], from: Int, to: Int) -> Bool {
  0 < from <= to < points.size
    and @side_of(points[from - 1].seconds) == @side_of(points[to].seconds)
}

// One to four nights jump from the level by the smallest change, and don't keep going at that pace.
pub spec fn step_from(level: Int, latest: [Int]) -> Bool {
  1 <= latest.size <= 4
    and is_a_change(level, (latest[0] - level).abs())
    and (latest.size == 1 or any i in 1..latest.size {
      gain = if latest[0] > level { latest[i] - latest[i - 1] } else { latest[i - 1] - latest[i] }
      not is_a_change(level, gain)
    })
}

// This is where the nights of a recent step put "Now", or none if they leave it at the level.
pub spec fn now_after(level: Int, latest: [Int]) -> Int? {
  if latest.size < 3 { return none }
  last = latest[latest.size - 1]
  if every night in latest { is_a_change(level, night - level) } {
    some(min(median(latest), last))
  } else if every night in latest { is_a_change(level, level - night) } {
    some(max(median(latest), last))
  } else {
    none
  }
}

// At least five nights take just the same time, and the rest are a recent step. `rest` is `as_run`
// without the spells that are over, and the step's first night is in none of them.
pub spec fn is_level_until_a_step(as_run: [Int], rest: [Int], nights: Int) -> Bool {
  1 <= nights <= min(rest.size - 5, as_run.size)
    and (every i in 0..rest.size - nights { rest[i] == rest[0] })
    and rest[rest.size - nights] == as_run[as_run.size - nights]
    and step_from(rest[0], as_run[as_run.size - nights..])
}
