// Measures of a series' level and its noise. They go by medians, so that one terrible night can't
// move them. Creep and climbs are fitted by least squares instead, which `solve` is for, and rely
// on freaks.stet for that protection.

// This is how many times the noise a jump has to be.
pub const jump_factor = 6

// A night can be this many times the noise from a level, and still be at it.
pub const stray_factor = 10

// The standard error of a median is about twice the noise, over the square root of its nights. This
// is three of those.
pub const doubt_factor = 6

// For an even count, this is halfway between the middle two, rounded down.
pub fn median(values: [Int]) -> Int {
  require not values.is_empty()
  claim (any value in values { value <= result }) and (any value in values { value >= result })

  // At least half of the values are on each side of it, or at it.
  claim 2 * values.count(value => value <= result) >= values.size
  claim 2 * values.count(value => value >= result) >= values.size

  in_order = values.sorted()
  low = in_order[(values.size - 1) / 2]
  high = in_order[values.size / 2]
  low + (high - low) / 2
}

pub spec fn are_all(values: [Int], level: Int) -> Bool {
  every value in values { value == level }
}

// Returns how far a typical value is from the median.
pub fn scatter(values: [Int]) -> Int {
  require not values.is_empty()

  middle = median(values)
  median(values.map(value => (value - middle).abs()))
}

// Returns the gap between the lowest value and the highest.
pub fn extent(values: [Int]) -> Int {
  (values.max() else panic("there are values")) - (values.min() else panic("there are values"))
}

// Estimates how far a typical night is from its level, from the differences between neighbors,
// which steps and creep hardly affect. Two nights differ by about 1.4 times that distance.
pub fn noise_of(values: [Int]) -> Int {
  require values.size >= 2

  median(gaps_in(values)) * 5 / 7
}

fn gaps_in(values: [Int]) -> List<Int> {
  List.filled_by(values.size - 1, i => (values[i + 1] - values[i]).abs())
}

// This is the noise too, but it stays low when spells make up to three in four of the gaps between
// neighbors. In plain noise, the smallest quarter of them reach about two thirds of it.
pub fn low_noise_of(values: [Int]) -> Int {
  require values.size >= 2
  claim result >= 0 and if are_all(values, values[0]) { result == 0 }

  gaps = gaps_in(values).sorted()

  // Times that were rounded to the minute are often equal, and show their noise by flickering.
  if 4 * gaps.count(gap => gap == 60) >= gaps.size { return max(30, noise_of(values)) }
  min(noise_of(values), 4 * gaps[gaps.size / 4])
}

// Returns the gap that noise alone could put between the medians of this many nights, which is
// about three standard errors.
pub fn doubt_between(first_count: Int, second_count: Int, noise: Int) -> Int {
  spread = (1.0 / F64(first_count) + 1.0 / F64(second_count)).sqrt()
  (F64(doubt_factor) * F64(noise) * spread).to_int() else panic("each side has nights")
}

// Solves the equations of a least-squares fit. Each row has a factor for each unknown, and then its
// total. There's no answer if the data can't tell one unknown from the others.
pub fn solve(take rows: List<List<F64>>) -> List<F64>? {
  for i in 0..rows.size {
    if rows[i][i] < 1e-9 { return none }
    for j in 0..rows.size {
      if j == i { continue }
      share = rows[j][i] / rows[i][i]
      for k in i..=rows.size { rows[j][k] -= share * rows[i][k] }
    }
  }

  List.filled_by(rows.size, i => rows[i][rows.size] / rows[i][i])
}

expect solve([[2.0, 1.0, 4.0], [1.0, 1.0, 1.0]]) == [3.0, -2.0]
expect solve([[1.0, 1.0, 4.0], [1.0, 1.0, 4.0]]) is none
expect median([7]) == 7 and median([9, 1, 500]) == 9 and median([-4, 10, 1, -9]) == -2
expect scatter([10, 12, 14, 15, 900]) == 2
expect noise_of([0, 7, 14, 21, 500, 507]) == 5
expect low_noise_of([0, 7, 14, 21, 500, 507]) == 5 and low_noise_of([0, 0, 0, 900, 0, 700, 0]) == 0
expect low_noise_of([600, 600, 600, 660, 600, 600]) == 30

test "half of the values are on each side of the median" (first: i32, rest: List<i32>) {
  values = [Int(first)] + rest.map(value => Int(value))
  middle = median(values)
  expect 2 * values.count(value => value <= middle) >= values.size
  expect 2 * values.count(value => value >= middle) >= values.size
}
