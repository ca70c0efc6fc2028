// The first search, for some way to make the rest of the piece fit from each boundary. It only
// looks at least widths, and not at balance.

part of breaking

// A way to set the rest of the piece from some boundary. Its first line ends at boundary `next`.
data Finish { next: Size, widest: TooNarrow }

fn Finish.fits(self, page: Page) -> Bool { @widest.needed <= page.width }

// Finds a finish from each boundary. The first fits the page if any does, and is otherwise the
// narrowest. A break can make a line wider, so it's not enough to try breaking everywhere.
fn narrow_finishes(grid: Grid, boundaries: [Boundary], page: Page) -> List<Finish> {
  require boundaries.size >= 2
  proved require run_in_order(boundaries) and can_be_kept(page.limit_in_force, boundaries)

  claim are_finishes(grid, boundaries, page.limit_in_force, result, 0)
  claim every width: Int {
    if page.width <= width and can_finish(grid, boundaries, page.limit_in_force, 0, width) {
      result[0].widest.needed <= width
    }
  }

  last = boundaries.size - 1
  nothing = TooNarrow { needed: 0, start: boundaries[last].time, end: boundaries[last].time }
  var finishes = List.filled(boundaries.size, Finish { next: last, widest: nothing })

  // There's no use in a finish that's narrower than this, so most searches end at their first try.
  var enough: Int = page.width
  for start in reverse 0..last {
    invariant every width: Int {
      if page.width <= width and can_finish(grid, boundaries, page.limit_in_force, 0, width) {
        enough <= width
      }
    }

    spec before = finishes
    finishes[start] =
      narrow_finish(grid, boundaries, finishes, start, boundaries[start], enough, page)
    proof finish_is_added(grid, boundaries, page.limit_in_force, before, finishes, start, enough)
    if finishes[start].widest.needed <= enough { continue }

    // Some line has what follows this boundary, though it may start earlier and not show its signs.
    unopened = Boundary { ..boundaries[start], opening: Frozen.of(Edge {}) }
    bound = narrow_finish(grid, boundaries, finishes, start, unopened, enough, page)
    proof some_line_passes(
      grid, boundaries, page.limit_in_force, finishes, start, unopened, enough, bound.widest.needed,
    )
    enough = max(enough, bound.widest.needed)
  }

  finishes
}

// Finds a finish that's within `enough`, or else the narrowest, given those from later boundaries.
// Its first line starts at `from`, which stands for boundary `start`.
fn narrow_finish(
  grid: Grid,
  boundaries: [Boundary],
  finishes: [Finish],
  start: Size,
  from: Boundary,
  enough: Int,
  page: Page,
) -> Finish {
  require start + 1 < boundaries.size, finishes.size == boundaries.size
  proved require run_in_order(boundaries) and can_be_kept(page.limit_in_force, boundaries)
  proved require from.time == boundaries[start].time

  claim is_finish(grid, boundaries, page.limit_in_force, finishes, start, from, result)
  claim is_best(
    grid, boundaries, page.limit_in_force, finishes, start, from, enough, result.widest.needed,
    boundaries.size,
  )

  var ruler = Ruler(grid, page.unit_space, from), best = finishes[start]
  for end in start + 1..boundaries.size {
    invariant end == start + 1
      or is_finish(grid, boundaries, page.limit_in_force, finishes, start, from, best)

    if not allows(page.limit_in_force, from, boundaries[end]) { break }
    needed = ruler.extend_to(boundaries[end]).least
    own = TooNarrow { needed, start: from.time, end: boundaries[end].time }
    widest = if needed >= finishes[end].widest.needed { own } else { finishes[end].widest }
    if end == start + 1 or widest.needed < best.widest.needed {
      best = Finish { next: end, widest }
    }

    if best.widest.needed <= max(enough, ruler.unclosed.least) { break }
  }

  best
}
