// Measures a line as it's extended, one boundary at a time, without building its chain each time.

part proofs/ruler

import ./boundary { Boundary, Edge }
import ./fraction { Fraction }
import ./grid { Grid, Needs }
import ./length { Length }
import ./line { can_fit, from_left_edge, least_gap, unit_weight, weight }

// A line's width when it's squeezed as far as it can be, and when its springs are at rest.
pub data Widths { least: Int, natural: Int }

// The stops so far, packed to the left.
type Packing {
  positions: List<Int> = [],
  // The furthest that their symbols reach.
  reach: Int = 0,
  // The right sides of the last stop and of the last block, which may each be the opening one.
  stops_end: Int,
  signs_end: Int,
}

pub type Ruler {
  pub readonly grid: read Grid,
  unit_space: Length,
  pub readonly start: read Boundary,
  // The widths that the last line would have with no closing signs. No longer line is narrower.
  pub readonly unclosed: Widths = Widths { least: 0, natural: 0 },
  // The time of the last stop, or of the line's start if there's no stop yet.
  time: Fraction,
  squeezed: Packing,
  at_rest: Packing,
}
  claim @at_rest.positions.size == @squeezed.positions.size
  claim @squeezed.holds(@grid, @start) and @at_rest.holds(@grid, @start)
  claim @squeezed.is_tight(@grid, @start)

// A gap that's this wide at rest is over twice the widest line. No choice depends on how far over,
// so it's counted as this, which keeps the sums in range.
const overlong = 1 << 34

pub fn Ruler.new(grid: Grid, unit_space: Length, start: Boundary) -> Ruler {
  require start.first_stop <= grid.times.size

  claim identical(result.grid, grid) and identical(result.start, start)
  claim result.positions().size == 0

  empty = Packing { stops_end: start.opening.block.width, signs_end: start.opening.block.width }
  Ruler { grid, unit_space, start, time: start.time, squeezed: empty, at_rest: empty }
}

// Returns the widths of the line if it stops at `end`, which has to be after any earlier one.
pub fn Ruler.extend_to(edit self, end: Boundary) -> Widths {
  require @next_stop() <= end.end_stop <= @grid.times.size

  claim identical(@grid, old @grid) and identical(@start, old @start)
  claim result.are_of(@grid, @start, end) and is_floor(@grid, @start, end.end_stop, @unclosed.least)
  claim line.is_placement(@grid, @start, end, @positions(), result.natural)
  claim every at, x in (old self).positions() { @positions()[at] == x }

  for stop in @next_stop()..end.end_stop {
    invariant @next_stop() == stop and @at_rest.positions.size == @squeezed.positions.size
    invariant @squeezed.holds(@grid, @start) and @at_rest.holds(@grid, @start)

    spec (squeezed, at_rest) = (@squeezed, @at_rest)
    time = @grid.times[stop]
    (least, left) = (least_gap(@grid, @start, stop), from_left_edge(@grid, @start, stop))
    natural = max(least, @natural_gap_to(time))
    (needs, width) = (@grid.needs[stop], @grid.blocks[stop].width)
    @squeezed.add(needs, width, least, left)
    @at_rest.add(needs, width, natural, left)
    proof adding_keeps_tight(squeezed, @squeezed, @grid, @start, least)
    @time = time
  }

  last_gap = @natural_gap_to(end.time)
  @unclosed = Widths {
    least: @squeezed.unclosed_width(0),
    natural: @at_rest.unclosed_width(last_gap),
  }

  widths = if end.closing.block.width == 0 {
    @unclosed
  } else {
    Widths {
      least: @squeezed.width(0, end.closing.value, @start.first_stop, @grid.padding),
      natural: @at_rest.width(last_gap, end.closing.value, @start.first_stop, @grid.padding),
    }
  }

  proof packing_fits(@squeezed, @grid, @start, end, widths.least)
  proof nothing_is_narrower(@squeezed, @grid, @start, end, widths.least)
  proof no_longer_line_is_narrower(@squeezed, @grid, @start, @unclosed.least)
  prove can_fit(@grid, @start, end, widths.natural)
  widths
}

// Where the line's stops are when it's at rest.
pub fn Ruler.positions(self) -> [Int] { @at_rest.positions }

pub fn Ruler.next_stop(self) -> Int { @start.first_stop + @squeezed.positions.size }

// Rounds up, so that symbols which are clear at their exact positions don't collide.
fn Ruler.natural_gap_to(self, time: Fraction) -> Int {
  exact = i128(@unit_space) * weight(@time, time)
  Int(min((exact + unit_weight - 1) / unit_weight, overlong))
}

// Adds a stop that's at least `gap` past the last, and `left` from the line's edge.
fn Packing.add(edit self, needs: Needs, width: Size, gap: Int, left: Int) {
  claim is_added(old self, needs, width, gap, left, self)

  var position = max(@stops_end + gap, left)
  for rod in needs.rods {
    if rod.span <= @positions.size {
      position = max(position, @positions[@positions.size - rod.span] + rod.length)
    }
  }

  @positions.push(position)
  @reach = max(@reach, position + needs.right)
  @stops_end = position + width
  if width > 0 { @signs_end = @stops_end }
}

fn Packing.unclosed_width(self, last_gap: Int) -> Int { max(@reach, @stops_end + last_gap) }

// The width with some closing signs. The packing's first stop is the grid's stop `first`.
fn Packing.width(self, last_gap: Int, closing: Edge, first: Size, padding: Length) -> Int {
  proved require last_gap >= 0 and closing.block.width > 0

  claim @is_closed_by(closing, first, padding, result)
  claim if last_gap == 0 { @is_just_closed_by(closing, first, padding, result) }

  var closing_x = @stops_end + last_gap
  if @signs_end > 0 { closing_x = max(closing_x, @signs_end + padding) }
  for stop, distance in closing.clearances {
    if stop >= first {
      closing_x = max(closing_x, @positions[stop - first] + distance)
    }
  }

  max(@reach, closing_x + closing.block.width)
}

// The claims above are written in these terms.

// The line fits in just the widths from `least` up, and `natural` is one of those.
pub spec fn Widths.are_of(self, grid: Grid, start: Boundary, end: Boundary) -> Bool {
  0 <= @least <= @natural
    and every width: Int { can_fit(grid, start, end, width) == (@least <= width) }
}

// No line that has all the stops up to `end_stop` is narrower.
pub spec fn is_floor(grid: Grid, start: Boundary, end_stop: Int, floor: Int) -> Bool {
  every end: Boundary {
    every width: Int {
      if end_stop <= end.end_stop and can_fit(grid, start, end, width) { floor <= width }
    }
  }
}
