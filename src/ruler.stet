// Measures a line as it's extended, one boundary at a time, without building its chain each time.

part proofs/ruler

import ./fraction { Fraction }
import ./grid { Grid, Length, Needs }
import ./line { Boundary, are_apart, can_fit, unit_weight, weight }
import ./springs { next_joint }

// A line's width when it's squeezed as far as it can be, and when its springs are at rest.
pub data Widths { least: Int, natural: Int }

// The columns so far, packed to the left, and the furthest that their symbols reach.
type Packing { positions: List<Int> = [], reach: Int = 0 }

pub type Ruler {
  pub readonly grid: read Grid,
  unit_space: Length,
  pub readonly first_column: Size,
  // The time of the last column, or of the line's start if there's no column yet.
  time: Fraction,
  squeezed: Packing = Packing {},
  at_rest: Packing = Packing {},
}
  claim @at_rest.positions.size == @squeezed.positions.size
  claim @squeezed.holds(@grid.needs, @first_column) and @at_rest.holds(@grid.needs, @first_column)
  claim @squeezed.is_tight(@grid.needs, @first_column)

// A gap that's this wide at rest is over twice the widest line. No choice depends on how far over,
// so it's counted as this, which keeps the sums in range.
const overlong = 1 << 34

pub fn Ruler.new(grid: Grid, unit_space: Length, start: Boundary) -> Ruler {
  require start.column <= grid.times.size

  claim identical(result.grid, grid) and result.first_column == start.column

  Ruler { grid, unit_space, first_column: start.column, time: start.time }
}

// Returns the widths of the line if it stops at `end`, which has to be after any earlier one.
pub fn Ruler.extend_to(edit self, end: Boundary) -> Widths {
  require @next_column() < end.column <= @grid.times.size

  claim identical(@grid, old @grid) and @first_column == old @first_column
  claim result.are_of(@grid, @first_column, end.column)

  for column in @next_column()..end.column {
    invariant @next_column() == column and @at_rest.positions.size == @squeezed.positions.size
    invariant @squeezed.holds(@grid.needs, @first_column)
      and @at_rest.holds(@grid.needs, @first_column)
    invariant @squeezed.is_tight(@grid.needs, @first_column)

    time = @grid.times[column]
    least_gap = if @squeezed.positions.is_empty() { 0 } else { 1 }
    natural_gap = max(least_gap, @natural_gap_to(time))
    @squeezed.add(least_gap, @grid.needs[column])
    @at_rest.add(natural_gap, @grid.needs[column])
    @time = time
  }

  widths = Widths { least: @squeezed.width(0), natural: @at_rest.width(@natural_gap_to(end.time)) }
  proof packing_fits(@squeezed, @grid.needs, @first_column)
  proof packing_fits(@at_rest, @grid.needs, @first_column)
  proof nothing_is_narrower(@squeezed, @grid.needs, @first_column)
  prove can_fit(@grid.needs[@first_column..end.column], widths.natural)
  widths
}

fn Ruler.next_column(self) -> Int { @first_column + @squeezed.positions.size }

// Rounds up, so that symbols which are clear at their exact positions don't collide.
fn Ruler.natural_gap_to(self, time: Fraction) -> Int {
  exact = i128(@unit_space) * weight(@time, time)
  Int(min((exact + unit_weight - 1) / unit_weight, overlong))
}

fn Packing.add(edit self, gap: Int, needs: Needs) {
  allowed = if @positions.is_empty() { gap } else { next_joint(@positions, gap, needs.rods) }
  position = max(allowed, needs.left)
  @positions.push(position)
  @reach = max(@reach, position + needs.right)
}

fn Packing.width(self, last_gap: Int) -> Int {
  max(@reach, @positions[@positions.size - 1] + last_gap)
}

// The claims above are written in these terms.

// The columns `first..end` fit in just the widths from `least` up, and `natural` is one of those.
pub spec fn Widths.are_of(self, grid: Grid, first: Int, end: Int) -> Bool {
  0 <= first < end <= grid.needs.size
    and @least <= @natural
    and every width: Int { can_fit(grid.needs[first..end], width) == (@least <= width) }
}
