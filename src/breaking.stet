// Chooses where the lines break. As in Knuth and Plass's method for paragraphs, it weighs all the
// lines together, so that a good first line isn't bought with a bad later one.
//
// It takes three searches over the boundaries, and each uses the answers of those before it.
// 1. finishes.stet finds the boundaries from which the rest of the piece can be made to fit, or
//    else the width that's needed. It alone decides whether the piece is refused.
// 2. unbreakable.stet finds the lines between those boundaries that can't be broken into parts that
//    fit. Only these may be squeezed to under half their natural width.
// 3. balancing.stet picks the lines with the least total badness. Under a limit, shortcut.stet
//    saves it from measuring most of them.

part finishes, unbreakable, balancing, shortcut, proofs/breaking

import ./back_ruler { BackRuler }
import ./badness { Badness, badness, unbearable }
import ./boundary { Boundary, Edge }
import ./fraction { Fraction }
import ./grid { Grid }
import ./length { Length }
import ./line { can_fit }
import ./ruler { Ruler, Widths }
import ./scroll { Scroll }
import ./time_limit { allows, can_be_kept, keeps_to }

// `needed` is the least width that would do, because of the line from `start` to `end`.
pub data TooNarrow { needed: Int, start: Fraction, end: Fraction }

pub TooNarrow is Shown {
  fn text(self) -> Text {
    "the symbols from {@start} to {@end} need a width of {@needed}"
  }
}

// Whether the last line is stretched to the full width, or stops at its natural one.
pub type LastLine = justified | natural

// What the lines are to be fitted to.
pub data Page {
  width: Length,
  unit_space: Length,
  last_line: LastLine,
  // The caller's `max_duration`, or none if the whole piece is within that.
  limit_in_force: Fraction?,
}

// Returns the numbers of the boundaries that the lines run between, from the first to the last.
pub fn choose(grid: Grid, boundaries: [Boundary], page: Page) -> List<Size> fails TooNarrow {
  require boundaries.size >= 2
  proved require run_in_order(boundaries) and can_be_kept(page.limit_in_force, boundaries)

  claim if succeeds {
    is_choice(grid, boundaries, page.limit_in_force, result, page.width)
  }

  claim if fails TooNarrow(problem) {
    page.width < problem.needed and is_least_width(grid, boundaries, page.limit_in_force, problem)
  }

  // This also keeps a very wide page from having every pair of boundaries tried.
  last = boundaries.size - 1
  if allows(page.limit_in_force, boundaries[0], boundaries[last])
      and measure(grid, boundaries[0], boundaries[last], page).natural <= page.width {
    return [0, last]
  }

  finishes = narrow_finishes(grid, boundaries, page)
  proof finish_holds(grid, boundaries, page.limit_in_force, finishes, 0)
  prove every width: Int {
    if width < page.width and can_finish(grid, boundaries, page.limit_in_force, 0, width) {
      can_finish(grid, boundaries, page.limit_in_force, 0, page.width)
    }
  } by {
    finishes_when_wider(grid, boundaries, page.limit_in_force, 0, width, page.width)
  }

  if finishes[0].widest.needed > page.width { fail finishes[0].widest }
  endings = best_endings(grid, boundaries, finishes, page)
  var chosen: List<Size> = [0], at = 0
  while at < last {
    invariant 0 <= at <= last and finishes[at].fits(page)

    decreases last - at

    at = endings[at].end
    chosen.push(at)
  }

  chosen
}

// The width to stretch a line to.
pub fn Page.target(self, widths: Widths, is_last: Bool) -> Int {
  if is_last and @last_line is :natural { min(widths.natural, @width) } else { @width }
}

pub fn measure(grid: Grid, start: Boundary, end: Boundary, page: Page) -> Widths {
  claim result.are_of(grid, start, end)

  var ruler = Ruler(grid, page.unit_space, start)
  ruler.extend_to(end)
}

// The claims above are written in these terms.

pub spec fn run_in_order(boundaries: [Boundary]) -> Bool {
  every b in 0..boundaries.size {
    every a in 0..b {
      boundaries[a].first_stop <= boundaries[b].end_stop <= boundaries[b].first_stop
    }
  }
}

// The chosen boundaries lead from the first to the last, and the lines between them fit.
pub spec fn is_choice(
  grid: Grid,
  boundaries: [Boundary],
  limit: Fraction?,
  chosen: [Size],
  width: Int,
) -> Bool {
  chosen.size >= 2
    and chosen[0] == 0
    and chosen[chosen.size - 1] == boundaries.size - 1
    and every at in 1..chosen.size {
      fits(grid, boundaries, limit, chosen[at - 1], chosen[at], width)
    }
}

pub spec fn fits(
  grid: Grid,
  boundaries: [Boundary],
  limit: Fraction?,
  start: Int,
  end: Int,
  width: Int,
) -> Bool {
  0 <= start < end < boundaries.size
    and keeps_to(limit, boundaries[start].time, boundaries[end].time)
    and can_fit(grid, boundaries[start], boundaries[end], width)
}

// The rest of the piece, from boundary `start`, can be broken into lines that fit.
pub spec fn can_finish(
  grid: Grid,
  boundaries: [Boundary],
  limit: Fraction?,
  start: Int,
  width: Int,
) -> Bool {
  decreases boundaries.size - start

  start == boundaries.size - 1 or any end in start + 1..boundaries.size {
    fits(grid, boundaries, limit, start, end, width)
      and can_finish(grid, boundaries, limit, end, width)
  }
}

// The piece fits in just the widths from `needed` up, and so does the line that's named.
pub spec fn is_least_width(
  grid: Grid,
  boundaries: [Boundary],
  limit: Fraction?,
  problem: TooNarrow,
) -> Bool {
  names_a_line(grid, boundaries, problem) and every width: Int {
    can_finish(grid, boundaries, limit, 0, width) == (problem.needed <= width)
  }
}

spec fn names_a_line(grid: Grid, boundaries: [Boundary], problem: TooNarrow) -> Bool {
  any end in 1..boundaries.size {
    any start in 0..end {
      is_need_of(grid, boundaries[start], boundaries[end], problem)
    }
  }
}

spec fn is_need_of(grid: Grid, start: Boundary, end: Boundary, problem: TooNarrow) -> Bool {
  start.time == problem.start and end.time == problem.end and every width: Int {
    can_fit(grid, start, end, width) == (problem.needed <= width)
  }
}
