// Lemmas about stops that are packed to the left.

part of ruler

// The stops have the room that they need, and none goes past what the packing has noted.
spec fn Packing.holds(self, grid: Grid, start: Boundary) -> Bool {
  line.are_apart(grid, start, @positions)
    and start.opening.block.width <= @signs_end <= @stops_end
    and every at, x in @positions {
      (stop, width) = (start.first_stop + at, grid.blocks[start.first_stop + at].width)
      x + grid.needs[stop].right <= @reach
        and x + width <= @stops_end
        and (width == 0 or 0 < x + width <= @signs_end)
    }
}

// No stop could be further left, and what the packing has noted is no more than it has to be.
spec fn Packing.is_tight(self, grid: Grid, start: Boundary) -> Bool {
  (first, count, opening) = (start.first_stop, @positions.size, start.opening.block.width)
  first + count <= grid.times.size
    and (every at in 0..count { is_pushed(grid, start, @positions, at) })
    and (@reach == 0
      or any at in 0..count { @positions[at] + grid.needs[first + at].right == @reach })
    and @stops_end
      == (if count == 0 {
        opening
      } else {
        @positions[count - 1] + grid.blocks[first + count - 1].width
      })
    and (@signs_end == opening or any at in 0..count {
      grid.blocks[first + at].width > 0
        and @positions[at] + grid.blocks[first + at].width == @signs_end
    })
}

spec fn is_pushed(grid: Grid, start: Boundary, xs: [Int], at: Int) -> Bool {
  stop = start.first_stop + at
  0 <= at < xs.size
    and stop < grid.times.size
    and (xs[at] == line.left_need(grid, start, stop)
      or at > 0 and xs[at] == xs[at - 1] + line.least_step(grid, stop)
      or any rod in grid.needs[stop].rods {
        rod.span <= at and xs[at] == xs[at - rod.span] + rod.length
      })
}

spec fn is_added(
  before: Packing,
  needs: Needs,
  width: Int,
  gap: Int,
  left: Int,
  after: Packing,
) -> Bool {
  count = before.positions.size
  if after.positions.size != count + 1 { return false }
  x = after.positions[count]
  (every at, position in before.positions { after.positions[at] == position })
    and x >= max(before.stops_end + gap, left)
    and (every rod in needs.rods {
      rod.span > count or before.positions[count - rod.span] + rod.length <= x
    })
    and (x == max(before.stops_end + gap, left) or any rod in needs.rods {
      rod.span <= count and before.positions[count - rod.span] + rod.length == x
    })
    and after.reach == max(before.reach, x + needs.right)
    and after.stops_end == x + width
    and after.signs_end == if width > 0 { x + width } else { before.signs_end }
}

// The next stop has been added, with at least this gap before it.
spec fn is_extended(
  before: Packing,
  after: Packing,
  grid: Grid,
  start: Boundary,
  gap: Int,
) -> Bool {
  stop = start.first_stop + before.positions.size
  stop < grid.times.size
    and is_added(
      before,
      grid.needs[stop],
      grid.blocks[stop].width,
      gap,
      line.left_need(grid, start, stop),
      after,
    )
}

spec fn least_gap_at(grid: Grid, start: Boundary, stop: Int) -> Int {
  if start.first_stop < stop < grid.times.size {
    line.least_step(grid, stop) - grid.blocks[stop - 1].width
  } else {
    0
  }
}

proof fn adding_keeps_tight(
  before: Packing,
  after: Packing,
  grid: Grid,
  start: Boundary,
  gap: Int,
) {
  require before.is_tight(grid, start), is_extended(before, after, grid, start, gap)
  require gap == least_gap_at(grid, start, start.first_stop + before.positions.size)

  claim after.is_tight(grid, start)
}

// This width leaves room for the closing signs after the packing.
spec fn Packing.is_closed_by(self, closing: Edge, first: Int, padding: Int, width: Int) -> Bool {
  x = width - closing.block.width
  @reach <= width
    and @stops_end <= x
    and if closing.block.width > 0 {
      (@signs_end <= 0 or @signs_end + padding <= x)
        and every stop, distance in closing.clearances {
          not (0 <= stop - first < @positions.size) or @positions[stop - first] + distance <= x
        }
    }
}

// Something would be in the way if it were any less.
spec fn Packing.is_just_closed_by(
  self,
  closing: Edge,
  first: Int,
  padding: Int,
  width: Int,
) -> Bool {
  x = width - closing.block.width
  @reach == width
    or @stops_end == x
    or closing.block.width > 0
      and (@signs_end > 0 and @signs_end + padding == x or any at in 0..@positions.size {
        0 <= first + at <= 1 << 56
          and closing.clearances.get(first + at) is some(distance)
          and @positions[at] + distance == x
      })
}

proof fn packing_fits(packing: Packing, grid: Grid, start: Boundary, end: Boundary, least: Int) {
  require packing.holds(grid, start), start.first_stop + packing.positions.size == end.end_stop
  require packing.is_closed_by(end.closing.value, start.first_stop, grid.padding, least)

  claim every width: Int {
    if least <= width { can_fit(grid, start, end, width) }
  }
}

proof fn nothing_is_narrower(
  packing: Packing,
  grid: Grid,
  start: Boundary,
  end: Boundary,
  least: Int,
) {
  require packing.is_tight(grid, start), start.first_stop + packing.positions.size == end.end_stop
  require packing.is_just_closed_by(end.closing.value, start.first_stop, grid.padding, least)

  claim every width: Int {
    if can_fit(grid, start, end, width) { least <= width }
  }

  prove every width: Int {
    every xs: List<Int> {
      if line.is_placement(grid, start, end, xs, width) { least <= width }
    }
  } by {
    packing_is_leftmost(packing, grid, start, xs, packing.positions.size)
  }
}

proof fn no_longer_line_is_narrower(packing: Packing, grid: Grid, start: Boundary, floor: Int) {
  require packing.is_tight(grid, start), floor == max(packing.reach, packing.stops_end)

  spec end_stop = start.first_stop + packing.positions.size
  claim is_floor(grid, start, end_stop, floor)

  prove every end: Boundary {
    every width: Int {
      every xs: List<Int> {
        if end_stop <= end.end_stop and line.is_placement(grid, start, end, xs, width) {
          floor <= width
        }
      }
    }
  } by {
    packing_is_leftmost(packing, grid, start, xs, packing.positions.size)
  }
}

proof fn packing_is_leftmost(packing: Packing, grid: Grid, start: Boundary, xs: [Int], count: Int) {
  require packing.is_tight(grid, start), line.are_apart(grid, start, xs)
  require 0 <= count <= min(packing.positions.size, xs.size)
  decreases count

  claim every at in 0..count { packing.positions[at] <= xs[at] }

  if count > 0 { packing_is_leftmost(packing, grid, start, xs, count - 1) }
}
