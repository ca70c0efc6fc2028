// Measures a line as it's extended, one boundary at a time, without building its chain each time.

import ./fraction { Fraction }
import ./grid { Grid, Length, Needs }
import ./line { Boundary, unit_weight, weight }
import ./springs { next_joint }

// A line's width when it's squeezed as far as it can be, and when its springs are at rest.
pub data Widths { least: Int, natural: Int }

// The columns so far, packed to the left, and the furthest that their symbols reach.
type Packing { positions: List<Int> = [], reach: Int = 0 }

pub type Ruler {
  grid: read Grid,
  unit_space: Length,
  next_column: Size,
  // The time of the last column, or of the line's start if there's no column yet.
  time: Fraction,
  squeezed: Packing = Packing {},
  at_rest: Packing = Packing {},
}

// A gap that's this wide at rest is over twice the widest line. No choice depends on how far over,
// so it's counted as this, which keeps the sums in range.
const overlong = 1 << 34

pub fn Ruler.new(grid: Grid, unit_space: Length, start: Boundary) -> Ruler {
  Ruler { grid, unit_space, next_column: start.column, time: start.time }
}

// Returns the widths of the line if it stops at `end`, which has to be after any earlier one.
pub fn Ruler.extend_to(edit self, end: Boundary) -> Widths {
  require @next_column < end.column

  for column in @next_column..end.column {
    time = @grid.times[column]
    least_gap = if @squeezed.positions.is_empty() { 0 } else { 1 }
    natural_gap = max(least_gap, @natural_gap_to(time))
    @squeezed.add(least_gap, @grid.needs[column])
    @at_rest.add(natural_gap, @grid.needs[column])
    @time = time
  }

  @next_column = end.column
  Widths { least: @squeezed.width(0), natural: @at_rest.width(@natural_gap_to(end.time)) }
}

fn Ruler.natural_gap_to(self, time: Fraction) -> Int {
  Int(min(i128(@unit_space) * weight(@time, time) / unit_weight, overlong))
}

fn Packing.add(edit self, gap: Int, needs: Needs) {
  allowed = if @positions.is_empty() { gap } else { next_joint(@positions, gap, needs.rods) }
  position = max(allowed, needs.left)
  @positions.push(position)
  @reach = max(@reach, position + needs.right)
}

fn Packing.width(self, last_gap: Int) -> Int {
  max(@reach, @positions[@positions.size - 1] + last_gap)
}
