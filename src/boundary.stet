// The times at which a line may start or end, and the signs that it would show there.

part proofs/boundary

import ./block { Block, Sign, Timetable }
import ./fraction { Fraction, is_earlier }
import ./grid { Clearances, Grid, Side, are_clearances, are_sorted_by, are_stops }
import ./sorted_times { are_in_order }
import ./symbol { Symbol }

// The signs at one end of a line, and how far the line's stops have to be from their left edge.
pub data Edge { block: Block = Block {}, clearances: Clearances = Clearances() }

// A line that ends here has the stops before `end_stop`, and one that starts here has those from
// `first_stop` on. They differ if there's a middle block at this time, since neither line shows it.
// Most edges may be bare, so those are shared.
pub data Boundary {
  time: Fraction,
  end_stop: Size,
  first_stop: Size,
  closing: Frozen<Edge>,
  opening: Frozen<Edge>,
}

// Returns a boundary for each of the times at which a line may start, and one for the piece's end.
pub fn boundaries_at(
  grid: Grid,
  rows: [List<Symbol>],
  timetable: Timetable,
  starts: [Fraction],
  end: Fraction,
) -> List<Boundary> {
  proved require are_in_order(starts) and are_stops(grid.times, grid.blocks)
  proved require are_sorted_by(grid.columns, grid.orders) and grid.padding == timetable.padding

  claim are_at(starts, result) and result[starts.size].time == end
  claim are_boundaries(grid, rows, timetable.signs, result)

  bare = Frozen.of(Edge {})
  var times = copy starts
  times.push(end)
  var boundaries = List<Boundary>(), end_stop = 0
  boundaries.reserve(times.size)
  for at, time in times {
    invariant boundaries.size == at and 0 <= end_stop <= grid.times.size
    invariant every done, boundary in boundaries {
      boundary.time == times[done]
        and is_boundary(grid, rows, timetable.signs, boundary, done == times.size - 1)
    }

    invariant at >= times.size - 1
      or every stop in 0..end_stop { is_earlier(grid.times[stop], times[at]) }

    // The last line also has any column that's at its very end.
    is_last = at == times.size - 1
    while end_stop < grid.times.size and (is_last or grid.times[end_stop].is_before(time)) {
      end_stop += 1
    }

    is_hidden = end_stop < grid.times.size
      and grid.blocks[end_stop].width > 0
      and not time.is_before(grid.times[end_stop])
    first_stop = if is_hidden { end_stop + 1 } else { end_stop }
    if not is_last {
      proof stops_are_parted(grid.times, grid.blocks, time, end_stop, first_stop)
    }

    closing = edge_at(grid, rows, timetable, time, end_stop, :before) else bare
    opening = edge_at(grid, rows, timetable, time, first_stop, :after) else bare
    boundaries.push(Boundary { time, end_stop, first_stop, closing, opening })
  }

  boundaries
}

// The edge of a line that's on this side of stop `cut`, or none if it shows no signs.
fn edge_at(
  grid: Grid,
  rows: [List<Symbol>],
  timetable: Timetable,
  time: Fraction,
  cut: Size,
  side: Side,
) -> Frozen<Edge>? {
  proved require are_sorted_by(grid.columns, grid.orders) and grid.padding == timetable.padding

  claim if result is some(edge) {
    is_edge(grid, rows, timetable.signs, time, cut, side, edge.value)
  }

  claim if result is none {
    is_edge(grid, rows, timetable.signs, time, cut, side, Edge {})
  }

  block = timetable.block(time, if side is :before { :closing } else { :opening })
  if block.width == 0 { return none }
  clearances = grid.clearances(rows, timetable.signs, block, cut, side)
  Frozen.of(Edge { block, clearances })
}

// The claims above are written in these terms.

// There's a boundary at each of the starts, and then one more.
pub spec fn are_at(starts: [Fraction], boundaries: [Boundary]) -> Bool {
  boundaries.size == starts.size + 1 and every at, time in starts { boundaries[at].time == time }
}

pub spec fn are_boundaries(
  grid: Grid,
  rows: [List<Symbol>],
  signs: [Sign],
  boundaries: [Boundary],
) -> Bool {
  every at, boundary in boundaries {
    is_boundary(grid, rows, signs, boundary, at == boundaries.size - 1)
  }
}

pub spec fn is_boundary(
  grid: Grid,
  rows: [List<Symbol>],
  signs: [Sign],
  boundary: Boundary,
  is_last: Bool,
) -> Bool {
  Boundary { time, end_stop, first_stop, closing, opening } = boundary
  end_stop <= first_stop <= grid.times.size
    and (if is_last {
      end_stop == grid.times.size
    } else {
      are_parted(grid.times, grid.blocks, time, end_stop, first_stop)
    })
    and is_edge(grid, rows, signs, time, end_stop, :before, closing.value)
    and is_edge(grid, rows, signs, time, first_stop, :after, opening.value)
}

pub spec fn are_parted(
  times: [Fraction],
  blocks: [Block],
  time: Fraction,
  end_stop: Int,
  first_stop: Int,
) -> Bool {
  blocks.size == times.size and every stop, own in times {
    (stop < end_stop) == is_earlier(own, time)
      and (stop < first_stop)
        == (is_earlier(own, time) or blocks[stop].width > 0 and not is_earlier(time, own))
  }
}

pub spec fn is_edge(
  grid: Grid,
  rows: [List<Symbol>],
  signs: [Sign],
  time: Fraction,
  cut: Int,
  side: Side,
  edge: Edge,
) -> Bool {
  edge.block.joins(signs, grid.padding, time, if side is :before { :closing } else { :opening })
    and are_clearances(
      grid.columns, rows, signs, grid.padding, edge.block, cut, side, edge.clearances,
    )
}
