// The times at which a line may start or end, and the signs that it would show there.

import ./block { Block, Sign, Timetable }
import ./fraction { Fraction, is_earlier }
import ./grid { Clearances, Grid, Side, Symbol, are_in_order, column_at }

// The signs at one end of a line, and how far the line's stops have to be from their left edge.
pub data Edge { block: Block = Block {}, clearances: Clearances = Clearances() }

// A line that ends here has the stops before `end_stop`, and one that starts here has those from
// `first_stop` on. They differ if there's a middle block at this time, since neither line shows it.
// Most edges may be bare, so those are shared.
pub data Boundary {
  time: Fraction,
  end_stop: Size,
  first_stop: Size,
  closing: Frozen<Edge>,
  opening: Frozen<Edge>,
}

// Returns the piece's start, the breaks that count in order, and its end.
pub fn permitted_boundaries(
  grid: Grid,
  rows: [List<Symbol>],
  timetable: Timetable,
  breaks: [Fraction],
  end: Fraction,
) -> List<Boundary> {
  require grid.anchors.size > 0

  bare = Frozen.of(Edge {})
  var times = breaks_that_count(grid.anchors, breaks)
  times.insert(0, grid.anchors[0])
  times.push(end)
  var boundaries = List<Boundary>(), end_stop = 0
  boundaries.reserve(times.size)
  for at, time in times {
    // The last line also has any column that's at its very end.
    is_last = at == times.size - 1
    while end_stop < grid.times.size and (is_last or grid.times[end_stop].is_before(time)) {
      end_stop += 1
    }

    is_hidden = end_stop < grid.times.size
      and grid.blocks[end_stop].width > 0
      and not time.is_before(grid.times[end_stop])
    first_stop = if is_hidden { end_stop + 1 } else { end_stop }
    closing = edge_at(grid, rows, timetable, time, end_stop, :before) else bare
    opening = edge_at(grid, rows, timetable, time, first_stop, :after) else bare
    boundaries.push(Boundary { time, end_stop, first_stop, closing, opening })
  }

  boundaries
}

// The edge of a line that's on this side of stop `cut`, or none if it shows no signs.
fn edge_at(
  grid: Grid,
  rows: [List<Symbol>],
  timetable: Timetable,
  time: Fraction,
  cut: Size,
  side: Side,
) -> Frozen<Edge>? {
  block = timetable.block(time, if side is :before { :closing } else { :opening })
  if block.width == 0 { return none }
  clearances = grid.clearances(rows, timetable.signs, block, cut, side)
  Frozen.of(Edge { block, clearances })
}

// No line is left without an anchor, so of the breaks between two anchors only the last counts, and
// those outside them all don't.
fn breaks_that_count(anchors: [Fraction], breaks: [Fraction]) -> List<Fraction> {
  var latest = List<Fraction?>.filled(anchors.size, none)
  for time in breaks {
    next = column_at(anchors, time)
    if next == 0 or next == anchors.size { continue }
    if latest[next] is some(other) and time.is_before(other) { continue }
    latest[next] = time
  }

  latest.filter_map(time => time)
}
