import ../testing/histories { levels }
import ../testing/pastes { on }
import ./analysis { series_of }
import ./calendar { Kind }
import ./verdicts { Measure }

// The first night is the first of January, 2026.
fn from_new_year(values: [Int], kind: Kind = :ordinary) -> Series {
  first = on("2026-01-01").day_number()
  series_of(kind, List.filled_by(values.size, i => Measure {
    date: Date.from_day_number(first + i),
    kind,
    seconds: values[i],
  }))
}

// It loses a minute a night through January.
fn falling_from(minutes: Int) -> List<Int> { List.filled_by(31, i => (minutes - i) * 60) }

test "a shrinking margin is carried forward to the day that it runs out" {
  expect outlook_of(from_new_year(falling_from(40))) == :runs_out(on("2026-02-10"))
  expect outlook_of(from_new_year(falling_from(25))) == :gone
  expect outlook_of(from_new_year(List.filled_by(301, i => 20_000 - 3 * i))) == :shrinking
}

test "one drop, or a margin that grows, is not carried forward" {
  expect outlook_of(from_new_year(levels([(30, 120), (30, 20)]))) == :holding
  expect outlook_of(from_new_year(falling_from(40).reversed())) == :holding
  expect outlook_of(from_new_year(falling_from(40) + levels([(30, 10)]))) == :holding
}

test "nine nights give no outlook" {
  expect outlook_of(from_new_year(falling_from(10)[..9])) == :too_few
}

test "the margin that runs out first is the most pressing" {
  tight = from_new_year(levels([(30, 5)]), :ordinary)
  later = from_new_year(falling_from(90), :after_weekend)
  sooner = from_new_year(falling_from(60), :month_end)
  unknown = from_new_year([0], :closed)
  expect most_pressing([unknown, tight, later, sooner])?.kind == :month_end
  expect most_pressing([unknown, from_new_year(levels([(30, 50)]), :month_end), tight])?.kind
    == :ordinary
}

test "a margin that has already gone is more pressing than one that's about to" {
  gone = from_new_year(levels([(30, 0)]), :month_end)
  expect most_pressing([from_new_year(falling_from(31)), gone])?.kind == :month_end
}

// It loses 30 seconds a night, and has `seconds` left on 31 January.
fn falling_to(seconds: Int) -> Series {
  from_new_year(List.filled_by(31, i => seconds + 30 * (30 - i)))
}

test "creep is carried forward for 730 days, and not for 731" {
  expect outlook_of(falling_to(30 * 730)) == :runs_out(on("2028-01-31"))
  expect outlook_of(falling_to(30 * 731)) == :shrinking
}
