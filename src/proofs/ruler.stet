// Lemmas about stops that are packed to the left.

part of ruler

// The stops have the room that they need, and none goes past what the packing has noted.
spec fn Packing.holds(self, grid: Grid, start: Boundary) -> Bool {
  line.are_apart(grid, start, @positions)
    and start.opening.block.width <= @signs_end <= @stops_end
    and every at, x in @positions {
      (stop, width) = (start.first_stop + at, grid.blocks[start.first_stop + at].width)
      x + grid.needs[stop].right <= @reach
        and x + width <= @stops_end
        and (width == 0 or 0 < x + width <= @signs_end)
    }
}

// No stop could be further left, and what the packing has noted is no more than it has to be.
spec fn Packing.is_tight(self, grid: Grid, start: Boundary) -> Bool {
  (first, count, opening) = (start.first_stop, @positions.size, start.opening.block.width)
  first + count <= grid.times.size
    and (every at in 0..count { is_pushed(grid, start, @positions, at) })
    and (@reach == 0
      or any at in 0..count { @positions[at] + grid.needs[first + at].right == @reach })
    and @stops_end
      == (if count == 0 {
        opening
      } else {
        @positions[count - 1] + grid.blocks[first + count - 1].width
      })
    and (@signs_end == opening or any at in 0..count {
      grid.blocks[first + at].width > 0
        and @positions[at] + grid.blocks[first + at].width == @signs_end
    })
}

spec fn is_pushed(grid: Grid, start: Boundary, xs: [Int], at: Int) -> Bool {
  stop = start.first_stop + at
  0 <= at < xs.size
    and stop < grid.times.size
    and (xs[at] == line.left_need(grid, start, stop)
      or at > 0 and xs[at] == xs[at - 1] + line.least_step(grid, stop)
      or any rod in grid.needs[stop].rods {
        rod.span <= at and xs[at] == xs[at - rod.span] + rod.length
      })
}
