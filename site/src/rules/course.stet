// The levels that a series passed through, and how well its nights tell two of them apart.
import ./stats { doubt_between, median }
import ./steps { Step }

// `levels` has the underlying level on each night, without the noise. It's measured afresh from
// each of `cuts`, which include the steps.
pub data Course { values: List<Int>, steps: List<Step>, cuts: List<Int>, levels: List<Int> }

// Returns how far each night is from its level, between the cuts on either side of this night.
fn Course.misses_around(self, night: Int) -> List<Int> {
  from = @cuts.last_where(cut => cut <= night) else 0
  to = @cuts.first_where(cut => cut > night) else @values.size
  List.filled_by(to - from, i => (@values[from + i] - @levels[from + i]).abs())
}

// Returns the gap that noise alone could put between the levels on these two nights.
pub fn Course.doubt(self, earlier: Int, later: Int) -> Int {
  (first, second) = (@misses_around(earlier), @misses_around(later))
  doubt_between(first.size, second.size, median(first + second))
}
