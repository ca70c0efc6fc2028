// Chooses where the lines break. As in Knuth and Plass's method for paragraphs, it weighs all the
// lines together, so that a good first line isn't bought with a bad later one.

part shortcut, proofs/breaking

import ./back_ruler { BackRuler }
import ./badness { Badness, badness, unbearable }
import ./boundary { Boundary, Edge }
import ./fraction { Fraction }
import ./grid { Grid }
import ./length { Length }
import ./line { can_fit }
import ./ruler { Ruler, Widths }
import ./scroll { Scroll }
import ./time_limit { allows, can_be_kept, keeps_to }

// `needed` is the least width that would do, because of the line from `start` to `end`.
pub data TooNarrow { needed: Int, start: Fraction, end: Fraction }

pub TooNarrow is Shown {
  fn text(self) -> Text {
    "the symbols from {@start} to {@end} need a width of {@needed}"
  }
}

// Whether the last line is stretched to the full width, or stops at its natural one.
pub type LastLine = justified | natural

// What the lines are to be fitted to.
pub data Page {
  width: Length,
  unit_space: Length,
  last_line: LastLine,
  // The caller's `max_duration`, or none if the whole piece is within that.
  limit_in_force: Fraction?,
}

// A way to set the rest of the piece from some boundary. Its first line ends at boundary `next`.
data Finish { next: Size, widest: TooNarrow }

// Returns the numbers of the boundaries that the lines run between, from the first to the last.
pub fn choose(grid: Grid, boundaries: [Boundary], page: Page) -> List<Size> fails TooNarrow {
  require boundaries.size >= 2
  proved require run_in_order(boundaries) and can_be_kept(page.limit_in_force, boundaries)

  claim if succeeds {
    is_choice(grid, boundaries, page.limit_in_force, result, page.width)
  }

  claim if fails TooNarrow(problem) {
    page.width < problem.needed and is_least_width(grid, boundaries, page.limit_in_force, problem)
  }

  // This also keeps a very wide page from having every pair of boundaries tried.
  last = boundaries.size - 1
  if allows(page.limit_in_force, boundaries[0], boundaries[last])
      and measure(grid, boundaries[0], boundaries[last], page).natural <= page.width {
    return [0, last]
  }

  finishes = narrow_finishes(grid, boundaries, page)
  proof finish_holds(grid, boundaries, page.limit_in_force, finishes, 0)
  prove every width: Int {
    if width < page.width and can_finish(grid, boundaries, page.limit_in_force, 0, width) {
      can_finish(grid, boundaries, page.limit_in_force, 0, page.width)
    }
  } by {
    finishes_when_wider(grid, boundaries, page.limit_in_force, 0, width, page.width)
  }

  if finishes[0].widest.needed > page.width { fail finishes[0].widest }
  next = best_line_ends(grid, boundaries, finishes, page)
  var chosen: List<Size> = [0], at = 0
  while at < last {
    invariant 0 <= at <= last and finishes[at].fits(page)

    decreases last - at

    at = next[at]
    chosen.push(at)
  }

  chosen
}

// The width to stretch a line to.
pub fn Page.target(self, widths: Widths, is_last: Bool) -> Int {
  if is_last and @last_line is :natural { min(widths.natural, @width) } else { @width }
}

pub fn measure(grid: Grid, start: Boundary, end: Boundary, page: Page) -> Widths {
  claim result.are_of(grid, start, end)

  var ruler = Ruler(grid, page.unit_space, start)
  ruler.extend_to(end)
}

// Finds a finish from each boundary. The first fits the page if any does, and is otherwise the
// narrowest. A break can make a line wider, so it's not enough to try breaking everywhere.
fn narrow_finishes(grid: Grid, boundaries: [Boundary], page: Page) -> List<Finish> {
  require boundaries.size >= 2
  proved require run_in_order(boundaries) and can_be_kept(page.limit_in_force, boundaries)

  claim are_finishes(grid, boundaries, page.limit_in_force, result, 0)
  claim every width: Int {
    if page.width <= width and can_finish(grid, boundaries, page.limit_in_force, 0, width) {
      result[0].widest.needed <= width
    }
  }

  last = boundaries.size - 1
  nothing = TooNarrow { needed: 0, start: boundaries[last].time, end: boundaries[last].time }
  var finishes = List.filled(boundaries.size, Finish { next: last, widest: nothing })

  // There's no use in a finish that's narrower than this, so most searches end at their first try.
  var enough: Int = page.width
  for start in reverse 0..last {
    invariant every width: Int {
      if page.width <= width and can_finish(grid, boundaries, page.limit_in_force, 0, width) {
        enough <= width
      }
    }

    spec before = finishes
    finishes[start] =
      narrow_finish(grid, boundaries, finishes, start, boundaries[start], enough, page)
    proof finish_is_added(grid, boundaries, page.limit_in_force, before, finishes, start, enough)
    if finishes[start].widest.needed <= enough { continue }

    // Some line has what follows this boundary, though it may start earlier and not show its signs.
    unopened = Boundary { ..boundaries[start], opening: Frozen.of(Edge {}) }
    bound = narrow_finish(grid, boundaries, finishes, start, unopened, enough, page)
    proof some_line_passes(
      grid, boundaries, page.limit_in_force, finishes, start, unopened, enough, bound.widest.needed,
    )
    enough = max(enough, bound.widest.needed)
  }

  finishes
}

// Finds a finish that's within `enough`, or else the narrowest, given those from later boundaries.
// Its first line starts at `from`, which stands for boundary `start`.
fn narrow_finish(
  grid: Grid,
  boundaries: [Boundary],
  finishes: [Finish],
  start: Size,
  from: Boundary,
  enough: Int,
  page: Page,
) -> Finish {
  require start + 1 < boundaries.size, finishes.size == boundaries.size
  proved require run_in_order(boundaries) and can_be_kept(page.limit_in_force, boundaries)
  proved require from.time == boundaries[start].time

  claim is_finish(grid, boundaries, page.limit_in_force, finishes, start, from, result)
  claim is_best(
    grid, boundaries, page.limit_in_force, finishes, start, from, enough, result.widest.needed,
    boundaries.size,
  )

  var ruler = Ruler(grid, page.unit_space, from), best = finishes[start]
  for end in start + 1..boundaries.size {
    invariant end == start + 1
      or is_finish(grid, boundaries, page.limit_in_force, finishes, start, from, best)

    if not allows(page.limit_in_force, from, boundaries[end]) { break }
    needed = ruler.extend_to(boundaries[end]).least
    own = TooNarrow { needed, start: from.time, end: boundaries[end].time }
    widest = if needed >= finishes[end].widest.needed { own } else { finishes[end].widest }
    if end == start + 1 or widest.needed < best.widest.needed {
      best = Finish { next: end, widest }
    }

    if best.widest.needed <= max(enough, ruler.unclosed.least) { break }
  }

  best
}

// For each boundary whose finish fits, finds where a line that starts there should end, so that it
// and the lines after it have the least total badness.
fn best_line_ends(
  grid: Grid,
  boundaries: [Boundary],
  finishes: [Finish],
  page: Page,
) -> List<Size> {
  require finishes.size == boundaries.size
  proved require run_in_order(boundaries) and can_be_kept(page.limit_in_force, boundaries)
  proved require are_finishes(grid, boundaries, page.limit_in_force, finishes, 0)

  claim lead_on(grid, boundaries, page.limit_in_force, finishes, result, page.width)

  last = boundaries.size - 1
  var ends: List<Size> = finishes.map(finish => finish.next)
  var totals = List.filled(boundaries.size, unbearable)
  totals[last] = 0
  unbreakable = unbreakable_ends(grid, boundaries, finishes, page)
  is_reached = reached_by(unbreakable)
  var shortcut = if page.limit_in_force is none {
    none
  } else {
    some(Shortcut(grid, boundaries, page))
  }

  // No line from this far back may end after `latest`.
  var latest: Size = last
  for start in reverse 0..last {
    invariant lead_on(grid, boundaries, page.limit_in_force, finishes, ends, page.width)
    invariant start <= latest <= last
    invariant every at, total in totals { total >= unbearable or finishes[at].fits(page) }
    invariant if shortcut is some(known) { known.scroll.is_of(grid, boundaries) }

    if edit shortcut is some(known) { known.add(start + 1, totals) }
    while not allows(page.limit_in_force, boundaries[start], boundaries[latest]) {
      invariant start < latest <= last

      latest -= 1
    }

    if not is_reached[start] or not finishes[start].fits(page) { continue }
    furthest = unbreakable[start].last() else panic("a finish that fits has a first line")
    var ruler = Ruler(grid, page.unit_space, boundaries[start]), best = unbearable
    for end in start + 1..=latest {
      // Each try looks at the whole line so far, so they get further apart.
      if shortcut is some(known)
          and (end - start).is_power_of_two()
          and known.best_end(ruler, boundaries, totals, end, latest, ends[start + 1], page)
            is some(rest) {
        if rest.total <= best { (best, ends[start]) = (rest.total, rest.end) }
        break
      }

      widths = ruler.extend_to(boundaries[end])
      if end > furthest and is_overfull(ruler.unclosed, page.width) { break }
      if widths.least > page.width or not finishes[end].fits(page) { continue }
      if is_overfull(widths, page.width) and not unbreakable[start].has(end) { continue }

      // Of two lines that tie, the longer one wins.
      total = badness(widths, page.target(widths, end == last)) + totals[end]
      if total <= best {
        best = total
        ends[start] = end
      }
    }

    totals[start] = best
  }

  ends
}

// Finds the boundaries that lines with these ends lead to from the first. Any other gets no total,
// so the shortcut needn't wonder whether a line could be squeezed to end there.
fn reached_by(ends: [List<Size>]) -> List<Bool> {
  var is_reached = List.filled_by(ends.size, at => at == 0)
  for start, its_ends in ends {
    if not is_reached[start] { continue }
    for end in its_ends { is_reached[end] = true }
  }

  is_reached
}

// For each boundary, lists the ends of the lines from it that fit, but can't be broken into parts
// that do. It leaves out a line after which the piece can't be finished.
fn unbreakable_ends(
  grid: Grid,
  boundaries: [Boundary],
  finishes: [Finish],
  page: Page,
) -> List<List<Size>> {
  require boundaries.size >= 2, finishes.size == boundaries.size

  earliest = earliest_starts(finishes, page)
  var ends = List.filled(boundaries.size, List<Size>())

  // The latest end that each boundary was found to lead to, by one line or several.
  var leads_to = List<Size>.filled(boundaries.size, 0)
  for end in 1..boundaries.size {
    if not finishes[end].fits(page) { continue }

    // The finish from any boundary before `doubtful` passes one that's known to lead to this end.
    // So the search only goes on, and only measures a line, if some break near the end is blocked.
    var ruler = BackRuler(grid, boundaries[end]), doubtful = earliest[end]
    for start in reverse 0..end {
      if start < doubtful { break }
      if not finishes[start].fits(page) { continue }
      if ends[start].any(middle => leads_to[middle] == end) {
        leads_to[start] = end
        continue
      }

      if finishes[start].next != end {
        if not allows(page.limit_in_force, boundaries[start], boundaries[end]) { break }
        if ruler.extend_to(boundaries[start]) > page.width {
          if ruler.unopened > page.width { break }
          doubtful = min(doubtful, earliest[start])
          continue
        }
      }

      ends[start].push(end)
      leads_to[start] = end
    }
  }

  ends
}

// For each boundary, finds the earliest whose finish fits and has a first line that gets that far.
fn earliest_starts(finishes: [Finish], page: Page) -> List<Size> {
  var earliest: List<Size> = List.filled_by(finishes.size, at => at)
  for start, finish in finishes {
    if finish.fits(page) { earliest[finish.next] = min(earliest[finish.next], start) }
  }

  for at in reverse 1..finishes.size { earliest[at - 1] = min(earliest[at - 1], earliest[at]) }
  earliest
}

fn Finish.fits(self, page: Page) -> Bool { @widest.needed <= page.width }

// A line is only squeezed to under half its natural width if it can't be broken.
fn is_overfull(widths: Widths, width: Length) -> Bool {
  widths.least > width or widths.natural > 2 * width
}

// The claims above are written in these terms.

pub spec fn run_in_order(boundaries: [Boundary]) -> Bool {
  every b in 0..boundaries.size {
    every a in 0..b {
      boundaries[a].first_stop <= boundaries[b].end_stop <= boundaries[b].first_stop
    }
  }
}

// The chosen boundaries lead from the first to the last, and the lines between them fit.
pub spec fn is_choice(
  grid: Grid,
  boundaries: [Boundary],
  limit: Fraction?,
  chosen: [Size],
  width: Int,
) -> Bool {
  chosen.size >= 2
    and chosen[0] == 0
    and chosen[chosen.size - 1] == boundaries.size - 1
    and every at in 1..chosen.size {
      fits(grid, boundaries, limit, chosen[at - 1], chosen[at], width)
    }
}

pub spec fn fits(
  grid: Grid,
  boundaries: [Boundary],
  limit: Fraction?,
  start: Int,
  end: Int,
  width: Int,
) -> Bool {
  0 <= start < end < boundaries.size
    and keeps_to(limit, boundaries[start].time, boundaries[end].time)
    and can_fit(grid, boundaries[start], boundaries[end], width)
}

// The rest of the piece, from boundary `start`, can be broken into lines that fit.
pub spec fn can_finish(
  grid: Grid,
  boundaries: [Boundary],
  limit: Fraction?,
  start: Int,
  width: Int,
) -> Bool {
  decreases boundaries.size - start

  start == boundaries.size - 1 or any end in start + 1..boundaries.size {
    fits(grid, boundaries, limit, start, end, width)
      and can_finish(grid, boundaries, limit, end, width)
  }
}

// The piece fits in just the widths from `needed` up, and so does the line that's named.
pub spec fn is_least_width(
  grid: Grid,
  boundaries: [Boundary],
  limit: Fraction?,
  problem: TooNarrow,
) -> Bool {
  names_a_line(grid, boundaries, problem) and every width: Int {
    can_finish(grid, boundaries, limit, 0, width) == (problem.needed <= width)
  }
}

spec fn names_a_line(grid: Grid, boundaries: [Boundary], problem: TooNarrow) -> Bool {
  any end in 1..boundaries.size {
    any start in 0..end {
      is_need_of(grid, boundaries[start], boundaries[end], problem)
    }
  }
}

spec fn is_need_of(grid: Grid, start: Boundary, end: Boundary, problem: TooNarrow) -> Bool {
  start.time == problem.start and end.time == problem.end and every width: Int {
    can_fit(grid, start, end, width) == (problem.needed <= width)
  }
}
