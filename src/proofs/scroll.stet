// Why a line fits if its part of the scroll does.

part of scroll

proof fn moved_stops_fit(
  scroll: Scroll,
  grid: Grid,
  boundaries: [Boundary],
  from: Boundary,
  end: Int,
  margin: Int,
  width: Int,
) {
  require scroll.is_of(grid, boundaries), 0 < end < boundaries.size

  spec to = boundaries[end]

  require from.first_stop < to.end_stop, from.opening.block.width + grid.padding <= margin
  require every _, distance in from.opening.clearances { distance <= margin }

  spec shift = scroll.lefts[from.first_stop] - margin

  require scroll.widths[end] <= width + shift, width <= 0xffff_ffff

  claim can_fit(grid, from, to, width)

  spec xs = range_list(from.first_stop, to.end_stop).map(stop => scroll.xs[stop] - shift)
  prove every at in 0..xs.size { line.is_clear(grid, from, xs, at) } by {
    prove line.is_clear(grid, boundaries[0], scroll.xs, from.first_stop + at)
  }

  prove line.is_placement(grid, from, to, xs, width)
}
