// Finds a jump that's too recent for the search for steps, which needs five nights at each level.
import ./definitions { is_level_until_a_step, now_after, step_from }
import ./stats { are_all, jump_factor, low_noise_of, median, stray_factor }
import ./steps { least_change, shortest_level, window }

// One or two nights may be freaks, and are too few to move "Now".
const fewest_to_move = 3

// The gap between two nights can be off by this many times the noise.
const gap_factor = 4

// The last `nights` jumped from `level`. They move "Now" only if there's a `moved_to`.
pub data RecentStep { nights: Int, level: Int, moved_to: Int? }

// The `latest` nights of a series, and the five before them, which `held` around `level`.
data Ending { held: List<Int>, latest: List<Int>, level: Int, noise: Int }

fn Ending.new(earlier: [Int], latest: [Int]) -> Ending {
  claim if are_all(earlier, earlier[0]) { result.level == earlier[0] and result.noise == 0 }

  held = earlier.last_items(shortest_level)
  noise = max(low_noise_of(earlier), low_noise_of(earlier.last_items(window)))
  Ending { held: held.list(), latest: latest.list(), level: median(held), noise }
}

fn Ending.least(self) -> Int { least_change(@level) }
fn Ending.eve(self) -> Int { @held[@held.size - 1] }
fn Ending.last(self) -> Int { @latest[@latest.size - 1] }

// Returns how far one time is beyond another, the way that the latest nights first went.
fn Ending.gain(self, from: Int, to: Int) -> Int {
  if @latest[0] > @level { to - from } else { from - to }
}

fn Ending.overnight(self) -> Int { @gain(@eve(), @latest[0]) }

// Noise makes late creep uneven, and one of its nights can then look like a jump. That's only in
// question if the first night made under two thirds of the whole move. With under three nights to
// go by, the move includes any drift before them.
fn Ending.is_abrupt(self) -> Bool {
  from = if @latest.size < fewest_to_move { @level } else { @eve() }
  3 * @overnight() >= 2 * @gain(from, @last())
}

fn Ending.slack(self) -> Int {
  if @is_abrupt() { 0 } else { gap_factor * @noise }
}

fn Ending.is_a_jump(self) -> Bool {
  jump = @gain(@level, @latest[0])
  reach = max(@least(), min(stray_factor * @noise, jump / 2))
  @held.all(value => (value - @level).abs() < reach)
    and jump >= @least()
    and @overnight() >= jump_factor * @noise
    and (@is_abrupt() or @overnight() >= @least() + @slack())
}

fn Ending.is_a_climb(self) -> Bool {
  gains = List.filled_by(@latest.size - 1, i => @gain(@latest[i], @latest[i + 1]))
  not gains.is_empty() and gains.all(gain => gain >= @least() - @slack())
}

// The latest night limits the move, so that a job which has been mended isn't shown at its worst.
fn Ending.moved_to(self) -> Int? {
  if @latest.size < fewest_to_move or @latest.any(value => @gain(@level, value) < @least()) {
    return none
  }

  middle = median(@latest)
  if @gain(@last(), middle) > 0 { @last() } else { middle }
}

// `as_run` has every night's time, and `rest` those outside the spells that are over. The level
// comes from the rest, and a spell's jump is no step.
pub fn find_recent_step(as_run: [Int], rest: [Int]) -> RecentStep? {
  require rest.size <= as_run.size
  claim if result is some(step) {
    1 <= step.nights <= rest.size - 5
      and step.level == median(rest[rest.size - step.nights - 5..rest.size - step.nights])
      and step_from(step.level, as_run[as_run.size - step.nights..])
      and step.moved_to == now_after(step.level, as_run[as_run.size - step.nights..])
  }

  claim every nights in 1..=4 {
    if is_level_until_a_step(as_run, rest, nights) {
      result is some(step) and step.nights == nights and step.level == rest[0]
    }
  }

  for at in max(shortest_level, rest.size - shortest_level + 1)..rest.size {
    invariant every nights in 1..=4 {
      if is_level_until_a_step(as_run, rest, nights) { at <= rest.size - nights }
    }

    latest = as_run.last_items(rest.size - at)
    if latest[0] != rest[at] { continue }
    ending = Ending(rest[..at], latest)
    if not ending.is_a_jump() { continue }
    if ending.is_a_climb() { return none }
    return RecentStep { nights: latest.size, level: ending.level, moved_to: ending.moved_to() }
  }

  none
}
