// Lemmas about finishing a piece from one of its boundaries.

part of breaking

// Its widest line is its first, or else the widest of the finish that follows that.
spec fn is_finish(
  grid: Grid,
  boundaries: [Boundary],
  limit: Fraction?,
  finishes: [Finish],
  start: Int,
  from: Boundary,
  finish: Finish,
) -> Bool {
  Finish { next, widest } = finish
  start < next < min(boundaries.size, finishes.size)
    and keeps_to(limit, from.time, boundaries[next].time)
    and finishes[next].widest.needed <= widest.needed
    and (every width: Int {
      if widest.needed <= width { can_fit(grid, from, boundaries[next], width) }
    })
    and (is_need_of(grid, from, boundaries[next], widest)
      or widest.needed > 0 and widest == finishes[next].widest)
}

spec fn are_finishes(
  grid: Grid,
  boundaries: [Boundary],
  limit: Fraction?,
  finishes: [Finish],
  first: Int,
) -> Bool {
  0 <= first < boundaries.size
    and finishes.size == boundaries.size
    and finishes[finishes.size - 1].widest.needed == 0
    and every start in first..boundaries.size - 1 {
      is_finish(grid, boundaries, limit, finishes, start, boundaries[start], finishes[start])
    }
}

// No first line that ends before boundary `tried` leads to a finish that's usefully narrower.
spec fn is_best(
  grid: Grid,
  boundaries: [Boundary],
  limit: Fraction?,
  finishes: [Finish],
  start: Int,
  from: Boundary,
  enough: Int,
  needed: Int,
  tried: Int,
) -> Bool {
  0 <= start and tried <= min(boundaries.size, finishes.size) and every end in start + 1..tried {
    every width: Int {
      if max(enough, finishes[end].widest.needed) <= width
          and keeps_to(limit, from.time, boundaries[end].time)
          and can_fit(grid, from, boundaries[end], width) {
        needed <= width
      }
    }
  }
}

spec fn are_narrowest(
  grid: Grid,
  boundaries: [Boundary],
  limit: Fraction?,
  finishes: [Finish],
  first: Int,
  enough: Int,
) -> Bool {
  0 <= first and every start in first..finishes.size {
    every width: Int {
      if enough <= width and can_finish(grid, boundaries, limit, start, width) {
        finishes[start].widest.needed <= width
      }
    }
  }
}

// From a boundary whose finish fits, a line that fits leads to another such boundary.
spec fn lead_on(
  grid: Grid,
  boundaries: [Boundary],
  limit: Fraction?,
  finishes: [Finish],
  endings: [Ending],
  width: Int,
) -> Bool {
  finishes.size == boundaries.size
    and endings.size == boundaries.size
    and every start in 0..boundaries.size - 1 {
      if finishes[start].widest.needed <= width {
        fits(grid, boundaries, limit, start, endings[start].end, width)
          and finishes[endings[start].end].widest.needed <= width
      }
    }
}

proof fn finish_is_added(
  grid: Grid,
  boundaries: [Boundary],
  limit: Fraction?,
  before: [Finish],
  after: [Finish],
  start: Int,
  enough: Int,
) {
  require 0 <= start,
    are_finishes(grid, boundaries, limit, before, start + 1),
    after.size == before.size
  require every later in start + 1..before.size { after[later] == before[later] }
  require are_narrowest(grid, boundaries, limit, before, start + 1, enough)
  require is_finish(grid, boundaries, limit, before, start, boundaries[start], after[start])
  require is_best(
    grid,
    boundaries,
    limit,
    before,
    start,
    boundaries[start],
    enough,
    after[start].widest.needed,
    boundaries.size,
  )

  claim are_finishes(grid, boundaries, limit, after, start)
    and are_narrowest(grid, boundaries, limit, after, start, enough)
}

proof fn finish_holds(
  grid: Grid,
  boundaries: [Boundary],
  limit: Fraction?,
  finishes: [Finish],
  start: Int,
) {
  require are_finishes(grid, boundaries, limit, finishes, 0), 0 <= start < boundaries.size
  decreases boundaries.size - start

  claim every width: Int {
    if finishes[start].widest.needed <= width { can_finish(grid, boundaries, limit, start, width) }
  }

  claim start == boundaries.size - 1 or names_a_line(grid, boundaries, finishes[start].widest)

  if start < boundaries.size - 1 {
    finish_holds(grid, boundaries, limit, finishes, finishes[start].next)
  }
}

spec fn is_unopened(start: Boundary, unopened: Boundary) -> Bool {
  unopened.time == start.time
    and unopened.first_stop == start.first_stop
    and unopened.opening.block.width == 0
}

// Any way to set the piece has a line that starts at boundary `start` or before, and ends after it.
proof fn some_line_passes(
  grid: Grid,
  boundaries: [Boundary],
  limit: Fraction?,
  finishes: [Finish],
  start: Int,
  unopened: Boundary,
  enough: Int,
  bound: Int,
) {
  require run_in_order(boundaries),
    can_be_kept(limit, boundaries),
    0 <= start < boundaries.size - 1,
    is_unopened(boundaries[start], unopened)
  require are_narrowest(grid, boundaries, limit, finishes, start, enough)
  require is_best(
    grid, boundaries, limit, finishes, start, unopened, enough, bound, boundaries.size,
  )

  claim every width: Int {
    if enough <= width and can_finish(grid, boundaries, limit, 0, width) { bound <= width }
  } by {
    rest_fits(grid, boundaries, limit, 0, start, unopened, width)
  }
}

proof fn rest_fits(
  grid: Grid,
  boundaries: [Boundary],
  limit: Fraction?,
  from: Int,
  start: Int,
  unopened: Boundary,
  width: Int,
) {
  require run_in_order(boundaries),
    can_be_kept(limit, boundaries),
    0 <= from <= start < boundaries.size - 1
  require is_unopened(boundaries[start], unopened), can_finish(grid, boundaries, limit, from, width)
  decreases start - from

  claim any end in start + 1..boundaries.size {
    keeps_to(limit, unopened.time, boundaries[end].time)
      and can_fit(grid, unopened, boundaries[end], width)
      and can_finish(grid, boundaries, limit, end, width)
  }

  prove every next in from + 1..boundaries.size {
    if fits(grid, boundaries, limit, from, next, width)
        and can_finish(grid, boundaries, limit, next, width) {
      any end in start + 1..boundaries.size {
        keeps_to(limit, unopened.time, boundaries[end].time)
          and can_fit(grid, unopened, boundaries[end], width)
          and can_finish(grid, boundaries, limit, end, width)
      }
    }
  } by {
    if next <= start {
      rest_fits(grid, boundaries, limit, next, start, unopened, width)
    } else {
      tail_fits(grid, boundaries[from], unopened, boundaries[next], width)
    }
  }
}

proof fn finishes_when_wider(
  grid: Grid,
  boundaries: [Boundary],
  limit: Fraction?,
  start: Int,
  width: Int,
  wider: Int,
) {
  require can_finish(grid, boundaries, limit, start, width), width <= wider
  decreases boundaries.size - start

  claim can_finish(grid, boundaries, limit, start, wider)

  prove every end in start + 1..boundaries.size {
    if fits(grid, boundaries, limit, start, end, width)
        and can_finish(grid, boundaries, limit, end, width) {
      fits(grid, boundaries, limit, start, end, wider)
        and can_finish(grid, boundaries, limit, end, wider)
    }
  } by {
    finishes_when_wider(grid, boundaries, limit, end, width, wider)
  }
}

// A line still fits without its opening signs and its first few stops.
proof fn tail_fits(grid: Grid, start: Boundary, unopened: Boundary, end: Boundary, width: Int) {
  require can_fit(grid, start, end, width), unopened.opening.block.width == 0
  require start.first_stop <= unopened.first_stop <= end.end_stop

  claim can_fit(grid, unopened, end, width)

  prove every xs: List<Int> {
    if line.is_placement(grid, start, end, xs, width) { can_fit(grid, unopened, end, width) }
  } by {
    spec skipped = unopened.first_stop - start.first_stop
    spec tail = xs[skipped..]
    prove every at in 0..tail.size { line.is_clear(grid, unopened, tail, at) }
  }
}

// Two neighboring boundaries have to share a line, so they're within the limit if the piece can be
// finished at any width.
pub proof fn neighbors_are_within(
  grid: Grid,
  boundaries: [Boundary],
  limit: Fraction,
  start: Int,
  at: Int,
  width: Int,
) {
  require time_limit.are_in_time_order(boundaries), 0 <= start < at < boundaries.size
  require can_finish(grid, boundaries, limit, start, width)
  decreases at - start

  claim fraction.is_within(boundaries[at - 1].time, boundaries[at].time, limit)

  prove every next in start + 1..boundaries.size {
    if fits(grid, boundaries, limit, start, next, width)
        and can_finish(grid, boundaries, limit, next, width) {
      fraction.is_within(boundaries[at - 1].time, boundaries[at].time, limit)
    }
  } by {
    if next < at {
      neighbors_are_within(grid, boundaries, limit, next, at, width)
    } else {
      time_limit.inner_line_is_within(boundaries, limit, start, at - 1, at, next)
    }
  }
}
