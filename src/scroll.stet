// The whole piece at rest on one line, from which a shorter line's natural width can be read.
//
// A line's first few stops may be placed differently from the scroll's, since it has its own
// opening signs and nothing earlier pushes on it. But it usually soon falls into step. From there
// on, its natural width at any end is the scroll's there, less a fixed shift.

part proofs/scroll

import ./boundary { Boundary }
import ./grid { Grid }
import ./length { Length }
import ./line { can_fit }
import ./ruler { Ruler }

pub type Scroll {
  // The natural width from the piece's start to each boundary.
  pub readonly widths: List<Int>,
  // Each stop's position.
  xs: List<Int>,
  // For each stop, the furthest right that anything before it reaches.
  rights: List<Int>,
  // For each stop, the furthest left that anything from there on reaches.
  lefts: List<Int>,
}

pub fn Scroll.new(grid: Grid, boundaries: [Boundary], unit_space: Length) -> Scroll {
  require boundaries.size >= 2, boundaries[0].first_stop == 0

  claim result.is_of(grid, boundaries)

  var ruler = Ruler(grid, unit_space, boundaries[0]), widths: List<Int> = [0]
  for end in 1..boundaries.size {
    invariant widths.size == end and are_placed(grid, boundaries, ruler.positions(), widths)

    widths.push(ruler.extend_to(boundaries[end]).natural)
  }

  xs = copy ruler.positions()
  var rights: List<Int> = [boundaries[0].opening.block.width]
  for stop, x in xs { rights.push(max(rights[stop], x + right_side(grid, stop))) }

  Scroll { widths, xs, rights, lefts: furthest_lefts(grid, xs) }
}

fn furthest_lefts(grid: Grid, xs: [Int]) -> List<Int> {
  require xs.size <= grid.times.size

  claim are_lefts(grid, xs, result)

  var lefts = List.filled_by(xs.size, stop => xs[stop] - grid.needs[stop].left)
  for stop in reverse 1..xs.size { lefts[stop - 1] = min(lefts[stop - 1], lefts[stop]) }
  lefts
}

// How far a stop's symbols or signs reach to the right.
fn right_side(grid: Grid, stop: Size) -> Int {
  max(grid.needs[stop].right, grid.blocks[stop].width)
}

// Returns the shift for any later end of the ruler's line, or none if it's not yet in step.
pub fn Scroll.shift(self, ruler: Ruler) -> Int? {
  claim result is none or ruler.positions().size >= 2

  (first, xs) = (ruler.start.first_stop, ruler.positions())
  if xs.size < 2 { return none }

  // The stops from `in_step` to the last but one have the same shift.
  last = xs.size - 1
  shift = @xs[first + last - 1] - xs[last - 1]
  var in_step = last - 1
  while in_step > 0 and @xs[first + in_step - 1] - xs[in_step - 1] == shift { in_step -= 1 }

  // So will the rest, if nothing earlier comes within the padding of them, here or on the scroll.
  // Then nothing earlier can decide the line's width either.
  var right = max(@rights[first + in_step], ruler.start.opening.block.width + shift)
  for at in 0..in_step {
    right = max(right, xs[at] + right_side(ruler.grid, first + at) + shift)
  }

  if right + ruler.grid.padding < @lefts[first + last] { shift } else { none }
}

// A line from this boundary that has a stop is sure to fit in `width`, if the scroll is no wider
// than this at its end. Its stops could keep their places on the scroll, all moved by the same
// amount.
pub fn Scroll.room_from(
  self,
  grid: Grid,
  boundaries: [Boundary],
  from: Boundary,
  width: Length,
) -> Int {
  proved require @is_of(grid, boundaries)

  claim every end in 1..boundaries.size {
    if from.first_stop < boundaries[end].end_stop and @widths[end] <= result {
      can_fit(grid, from, boundaries[end], width)
    }
  }

  var margin = from.opening.block.width + grid.padding
  for _, distance in from.opening.clearances { margin = max(margin, distance) }
  shift = @lefts[from.first_stop] - margin
  prove every end in 1..boundaries.size {
    if from.first_stop < boundaries[end].end_stop and @widths[end] <= width + shift {
      can_fit(grid, from, boundaries[end], width)
    }
  } by {
    moved_stops_fit(self, grid, boundaries, from, end, margin, width)
  }

  width + shift
}

// The claims above are written in these terms.

pub spec fn Scroll.is_of(self, grid: Grid, boundaries: [Boundary]) -> Bool {
  @widths.size == boundaries.size
    and are_placed(grid, boundaries, @xs, @widths)
    and are_lefts(grid, @xs, @lefts)
}

// The stops have the room that they need, on the line from the piece's start to each boundary.
spec fn are_placed(grid: Grid, boundaries: [Boundary], xs: [Int], widths: [Int]) -> Bool {
  0 < widths.size <= boundaries.size
    and boundaries[0].first_stop == 0
    and line.are_apart(grid, boundaries[0], xs)
    and every end in 1..widths.size {
      boundaries[end].end_stop <= xs.size and every stop in 0..boundaries[end].end_stop {
        xs[stop] + line.right_need(grid, boundaries[end], stop) <= widths[end]
      }
    }
}

spec fn are_lefts(grid: Grid, xs: [Int], lefts: [Int]) -> Bool {
  lefts.size == xs.size and xs.size <= grid.times.size and every later, x in xs {
    every stop in 0..=later { lefts[stop] <= x - grid.needs[later].left }
  }
}
