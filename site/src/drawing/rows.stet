// Where each night goes in the stack, in pixels from its top.
import ../rules/calendar { Kind }

const ideal_height = 620
const ideal_group_height = 72
const heading_height = 30

// The rows beside the open one are magnified too, less and less with distance.
const neighbor_heights = [11, 8, 5, 3]

pub table Order | label: Str {
  by_date       | "By date"
  by_kind       | "Like with like"
}

// `night` is a position in the year's list of nights.
pub data Row { key night: Int, top: Int, height: Int }
pub data Heading { key kind: Kind, top: Int, count: Int }
pub data Lens { night: Int, height: Int }

// The lens has a line for the date, a lane for each job, and a little room below them.
pub fn lens_height(jobs: Int) -> Int { 32 + 19 * jobs + 8 }

// The rows are in order from top to bottom.
pub data Layout { rows: List<Row> = [], headings: List<Heading> = [], height: Int = 0 }

// Returns the nights' positions in the order that they're drawn.
pub fn sequence_of(kinds: [Kind], order: Order) -> List<Int> {
  claim is_permutation(result, List.filled_by(kinds.size, night => night))

  nights = List.filled_by(kinds.size, night => night)
  if order == :by_kind { nights.sorted_by(night => Int(kinds[night])) } else { nights }
}

// `kinds` has each night's kind, in order of date.
pub fn lay_out(kinds: [Kind], order: Order, lens: Lens?) -> Layout {
  thin = (ideal_height / max(1, kinds.size)).clamp(2, 16)
  sequence = sequence_of(kinds, order)
  open_at = if lens is some(open) { sequence.find(open.night) } else { none }
  var layout = Layout {}, height = thin
  for at, night in sequence {
    kind = kinds[night]
    if order == :by_kind and layout.headings.last()?.kind != kind {
      count = kinds.count(other => other == kind)
      layout.headings.push(Heading { kind, top: layout.height, count })
      layout.height += heading_height

      // A year has so few month ends that their shape would be lost in the thinnest rows.
      height = max(thin, min(ideal_group_height / count, 7))
    }

    row = Row { night, top: layout.height, height: magnified(height, at, open_at, lens) }
    layout.height += row.height
    layout.rows.push(row)
  }

  layout
}

fn magnified(height: Int, at: Int, open_at: Int?, lens: Lens?) -> Int {
  distance = (at - (open_at else return height)).abs()
  if distance == 0 { return lens?.height else height }
  max(height, neighbor_heights.get(distance - 1) else 0)
}

pub fn Layout.row_of(self, night: Int) -> Row? { @rows.first_where(row => row.night == night) }

// Returns none for a point that's on a heading or outside the stack.
pub fn Layout.row_at(self, y: Int) -> Row? {
  @rows.first_where(row => row.top <= y < row.top + row.height)
}

// Returns the night that's drawn `distance` rows below another, stopping at the stack's ends.
pub fn Layout.night_from(self, night: Int, distance: Int) -> Int? {
  at = try @rows.find_where(row => row.night == night)
  @rows[(at + distance).clamp(0, @rows.size - 1)].night
}

test "every night has one row, and the rows and headings fill the stack" (
  kinds: List<Kind>,
  order: Order,
  open: u8,
) {
  layout = lay_out(kinds, order, Lens { night: open, height: 200 })
  expect layout.rows.map(row => row.night).sorted() == List.filled_by(kinds.size, night => night)
  expect layout.rows.sum(row => row.height) + 30 * layout.headings.size == layout.height
  for row in layout.rows {
    expect layout.row_at(row.top) == row and layout.row_at(row.top + row.height - 1) == row
    expect (row.height == 200) == (row.night == open)
  }
}

test "like nights are drawn together, still in order of date" {
  layout = lay_out([:month_end, :ordinary, :month_end, :ordinary], :by_kind, none)
  expect layout.rows.map(row => (row.night, row.top)) == [(1, 30), (3, 46), (0, 92), (2, 108)]
  expect layout.row_at(70) is none
  expect layout.night_from(3, 1) == 0 and layout.night_from(3, -9) == 1
}

test "the lens swells the rows around the open one" {
  layout = lay_out(List.filled(300, Kind.ordinary), :by_date, Lens { night: 1, height: 200 })
  expect layout.rows[..8].map(row => row.height) == [11, 200, 11, 8, 5, 3, 2, 2]
}
