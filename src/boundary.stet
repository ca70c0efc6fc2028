// The times at which a line may start or end, and the signs that it would show there.

part proofs/boundary

import ./block { Block, Sign, Timetable }
import ./fraction { Fraction, is_earlier, times_are_ordered }
import ./grid {
  Clearances, Grid, Side, Symbol, are_clearances, are_in_order, are_sorted_by, are_stops, column_at,
}

// The signs at one end of a line, and how far the line's stops have to be from their left edge.
pub data Edge { block: Block = Block {}, clearances: Clearances = Clearances() }

// A line that ends here has the stops before `end_stop`, and one that starts here has those from
// `first_stop` on. They differ if there's a middle block at this time, since neither line shows it.
// Most edges may be bare, so those are shared.
pub data Boundary {
  time: Fraction,
  end_stop: Size,
  first_stop: Size,
  closing: Frozen<Edge>,
  opening: Frozen<Edge>,
}

// Returns the piece's start, the breaks that count in order, and its end.
pub fn permitted_boundaries(
  grid: Grid,
  rows: [List<Symbol>],
  timetable: Timetable,
  breaks: [Fraction],
  end: Fraction,
) -> List<Boundary> {
  require grid.anchors.size > 0
  proved require are_in_order(grid.anchors) and are_stops(grid.times, grid.blocks)
  proved require are_sorted_by(grid.columns, grid.orders) and grid.padding == timetable.padding

  claim are_boundaries(grid, rows, timetable.signs, breaks, end, result)
  claim misses_no_break(grid.anchors, breaks, result)

  bare = Frozen.of(Edge {})
  var times = breaks_that_count(grid.anchors, breaks)
  spec counted = times
  times.insert(0, grid.anchors[0])
  times.push(end)
  proof anchors_part_the_times(grid.anchors, breaks, counted, times)
  var boundaries = List<Boundary>(), end_stop = 0
  boundaries.reserve(times.size)
  for at, time in times {
    invariant boundaries.size == at and 0 <= end_stop <= grid.times.size
    invariant every done, boundary in boundaries {
      boundary.time == times[done]
        and is_boundary(grid, rows, timetable.signs, boundary, done == times.size - 1)
    }

    invariant at >= times.size - 1
      or every stop in 0..end_stop { is_earlier(grid.times[stop], times[at]) }

    // The last line also has any column that's at its very end.
    is_last = at == times.size - 1
    while end_stop < grid.times.size and (is_last or grid.times[end_stop].is_before(time)) {
      end_stop += 1
    }

    is_hidden = end_stop < grid.times.size
      and grid.blocks[end_stop].width > 0
      and not time.is_before(grid.times[end_stop])
    first_stop = if is_hidden { end_stop + 1 } else { end_stop }
    if not is_last {
      proof stops_are_parted(grid.times, grid.blocks, time, end_stop, first_stop)
    }

    // The stops that have been passed are before the next break too.
    if at + 2 < times.size {
      proof stops_stay_behind(grid.anchors, grid.times, end_stop, time, times[at + 1])
    }

    closing = edge_at(grid, rows, timetable, time, end_stop, :before) else bare
    opening = edge_at(grid, rows, timetable, time, first_stop, :after) else bare
    boundaries.push(Boundary { time, end_stop, first_stop, closing, opening })
  }

  // Each break that counts has the boundary one past its own place in the list.
  prove every at, time in counted { boundaries[at + 1].time == time }
  boundaries
}

// The edge of a line that's on this side of stop `cut`, or none if it shows no signs.
fn edge_at(
  grid: Grid,
  rows: [List<Symbol>],
  timetable: Timetable,
  time: Fraction,
  cut: Size,
  side: Side,
) -> Frozen<Edge>? {
  proved require are_sorted_by(grid.columns, grid.orders) and grid.padding == timetable.padding

  claim if result is some(edge) {
    is_edge(grid, rows, timetable.signs, time, cut, side, edge.value)
  }

  claim if result is none {
    is_edge(grid, rows, timetable.signs, time, cut, side, Edge {})
  }

  block = timetable.block(time, if side is :before { :closing } else { :opening })
  if block.width == 0 { return none }
  clearances = grid.clearances(rows, timetable.signs, block, cut, side)
  Frozen.of(Edge { block, clearances })
}

// No line is left without an anchor, so of the breaks between two anchors only the last counts, and
// those outside them all don't.
fn breaks_that_count(anchors: [Fraction], breaks: [Fraction]) -> List<Fraction> {
  proved require are_in_order(anchors)

  claim are_counted(anchors, breaks, result, anchors.size)

  var latest = List<Fraction?>.filled(anchors.size, none)
  for at, time in breaks {
    invariant every next, kept in latest {
      if kept is some(last) { breaks.has(last) and is_just_before(anchors, next, last) }
    }

    invariant every done in 0..at {
      every next, kept in latest {
        if is_just_before(anchors, next, breaks[done]) {
          kept is some(last) and not is_earlier(last, breaks[done])
        }
      }
    }

    next = column_at(anchors, time)
    if next == 0 or next == anchors.size { continue }
    if latest[next] is some(other) and time.is_before(other) { continue }
    latest[next] = time
  }

  var counted = List<Fraction>()
  for next, kept in latest {
    invariant are_counted(anchors, breaks, counted, next)
    invariant every time in counted { next > 0 and not is_earlier(anchors[next - 1], time) }

    prove every time in counted { not is_earlier(anchors[next], time) } by {
      times_are_ordered(anchors[next - 1], time, anchors[next])
    }

    if kept is some(time) { counted.push(time) }
  }

  counted
}

// The claims above are written in these terms.

// They lead from the piece's start to its end by permitted breaks, and leave each line an anchor.
pub spec fn are_boundaries(
  grid: Grid,
  rows: [List<Symbol>],
  signs: [Sign],
  breaks: [Fraction],
  end: Fraction,
  boundaries: [Boundary],
) -> Bool {
  last = boundaries.size - 1
  last > 0
    and grid.anchors.size > 0
    and boundaries[0].time == grid.anchors[0]
    and boundaries[last].time == end
    and (every at, boundary in boundaries { is_boundary(grid, rows, signs, boundary, at == last) })
    and (every at in 1..last { breaks.has(boundaries[at].time) })
    and every b in 1..=last {
      every a in 0..b {
        has_anchor(grid.anchors, boundaries[a].time, boundaries[b].time, b == last)
      }
    }
}

// The last line also has whatever starts at its very end.
pub spec fn has_anchor(anchors: [Fraction], start: Fraction, end: Fraction, is_last: Bool) -> Bool {
  any anchor in anchors {
    not is_earlier(anchor, start) and (is_last or is_earlier(anchor, end))
  }
}

pub spec fn is_boundary(
  grid: Grid,
  rows: [List<Symbol>],
  signs: [Sign],
  boundary: Boundary,
  is_last: Bool,
) -> Bool {
  Boundary { time, end_stop, first_stop, closing, opening } = boundary
  end_stop <= first_stop <= grid.times.size
    and (if is_last {
      end_stop == grid.times.size
    } else {
      are_parted(grid.times, grid.blocks, time, end_stop, first_stop)
    })
    and is_edge(grid, rows, signs, time, end_stop, :before, closing.value)
    and is_edge(grid, rows, signs, time, first_stop, :after, opening.value)
}

pub spec fn are_parted(
  times: [Fraction],
  blocks: [Block],
  time: Fraction,
  end_stop: Int,
  first_stop: Int,
) -> Bool {
  blocks.size == times.size and every stop, own in times {
    (stop < end_stop) == is_earlier(own, time)
      and (stop < first_stop)
        == (is_earlier(own, time) or blocks[stop].width > 0 and not is_earlier(time, own))
  }
}

pub spec fn is_edge(
  grid: Grid,
  rows: [List<Symbol>],
  signs: [Sign],
  time: Fraction,
  cut: Int,
  side: Side,
  edge: Edge,
) -> Bool {
  edge.block.joins(signs, grid.padding, time, if side is :before { :closing } else { :opening })
    and are_clearances(
      grid.columns, rows, signs, grid.padding, edge.block, cut, side, edge.clearances,
    )
}

// Each break that's between two anchors has a boundary there, at the same time or later.
pub spec fn misses_no_break(
  anchors: [Fraction],
  breaks: [Fraction],
  boundaries: [Boundary],
) -> Bool {
  every time in breaks {
    every next in 1..anchors.size {
      if is_just_before(anchors, next, time) {
        any at in 1..boundaries.size - 1 {
          is_just_before(anchors, next, boundaries[at].time)
            and not is_earlier(boundaries[at].time, time)
        }
      }
    }
  }
}

// A break at this time would make anchor `next` the first on its line.
pub spec fn is_just_before(anchors: [Fraction], next: Int, time: Fraction) -> Bool {
  0 < next < anchors.size
    and is_earlier(anchors[next - 1], time)
    and not is_earlier(anchors[next], time)
}
