// Chooses where the lines break. As in Knuth and Plass's method for paragraphs, it weighs all the
// lines together, so that a good first line isn't bought with a bad later one.

import ./boundary { Boundary }
import ./fraction { Fraction }
import ./grid { Grid, Length }
import ./line { can_fit }
import ./ruler { Ruler, Widths }

// `needed` is the least width that would do, because of what lies between `start` and `end`.
pub data TooNarrow { needed: Int, start: Fraction, end: Fraction }

pub TooNarrow is Shown {
  fn text(self) -> Text {
    "the symbols from {@start} to {@end} need a width of {@needed}"
  }
}

// Whether the last line is stretched to the full width, or stops at its natural one.
pub type LastLine = justified | natural

// What the lines are to be fitted to.
pub data Page { width: Length, unit_space: Length, last_line: LastLine }

// Returns the numbers of the boundaries that the lines run between, from the first to the last.
pub fn choose(grid: Grid, boundaries: [Boundary], page: Page) -> List<Size> fails TooNarrow {
  require boundaries.size >= 2

  claim if succeeds { is_choice(grid, boundaries, result, page.width) }
  claim if fails TooNarrow(problem) {
    page.width < problem.needed and is_widest_section(grid, boundaries, problem)
  }

  // This also keeps a very wide page from having every pair of boundaries tried.
  last = boundaries.size - 1
  if measure(grid, boundaries[0], boundaries[last], page).natural <= page.width { return [0, last] }

  check_width(grid, boundaries, page)
  next = best_line_ends(grid, boundaries, page)
  var chosen: List<Size> = [0], at = 0
  while at < last {
    decreases last - at

    at = next[at]
    chosen.push(at)
  }

  chosen
}

// The width to stretch a line to.
pub fn Page.target(self, widths: Widths, is_last: Bool) -> Int {
  if is_last and @last_line is :natural { min(widths.natural, @width) } else { @width }
}

pub fn measure(grid: Grid, start: Boundary, end: Boundary, page: Page) -> Widths {
  claim result.are_of(grid, start, end)

  var ruler = Ruler(grid, page.unit_space, start)
  ruler.extend_to(end)
}

// Joining lines never makes them narrower, so a layout exists if breaking everywhere gives one.
fn check_width(grid: Grid, boundaries: [Boundary], page: Page) fails TooNarrow {
  claim if succeeds { all_fit(grid, boundaries, page.width) }
  claim if fails TooNarrow(problem) {
    page.width < problem.needed and is_widest_section(grid, boundaries, problem)
  }

  sections = List.filled_by(boundaries.size - 1, at => {
    (start, end) = (boundaries[at], boundaries[at + 1])
    TooNarrow { needed: measure(grid, start, end, page).least, start: start.time, end: end.time }
  })

  if sections.max_by(section => section.needed) is some(widest) and widest.needed > page.width {
    fail widest
  }
}

// For each boundary but the last, finds where a line that starts there should end, so that it and
// the lines after it have the least total badness.
fn best_line_ends(grid: Grid, boundaries: [Boundary], page: Page) -> List<Size> {
  proved require all_fit(grid, boundaries, page.width)

  claim every start, end in result {
    start < end < boundaries.size and can_fit(grid, boundaries[start], boundaries[end], page.width)
  }

  claim result.size == boundaries.size - 1

  last = boundaries.size - 1
  var ends: List<Size> = List.filled_by(last, start => start + 1)
  var totals = List.filled(boundaries.size, 0.0)
  for start in reverse 0..last {
    var ruler = Ruler(grid, page.unit_space, boundaries[start]), best = F64.infinity()
    for end in start + 1..boundaries.size {
      widths = ruler.extend_to(boundaries[end])
      if end > start + 1 and is_overfull(widths, page.width) { break }

      // Of two lines that tie, the longer one wins.
      total = badness(widths, page.target(widths, end == last)) + totals[end]
      if total <= best {
        best = total
        ends[start] = end
      }
    }

    totals[start] = best
  }

  ends
}

// A line that could be broken is never squeezed to under half its natural width.
fn is_overfull(widths: Widths, width: Length) -> Bool {
  widths.least > width or widths.natural > 2 * width
}

// Stretching to twice the natural width is as bad as giving up half of the room that can be given
// up. The 1s keep a line that has no width, or no such room, from dividing by zero.
fn badness(widths: Widths, width: Int) -> F64 {
  rigid = if widths.natural > width { widths.least } else { 0 }
  strain = (F64(width - rigid + 1) / F64(widths.natural - rigid + 1)).ln()
  strain * strain
}

// The claims above are written in these terms.

// The chosen boundaries lead from the first to the last, and the lines between them fit.
pub spec fn is_choice(grid: Grid, boundaries: [Boundary], chosen: [Size], width: Int) -> Bool {
  chosen.size >= 2
    and chosen[0] == 0
    and chosen[chosen.size - 1] == boundaries.size - 1
    and every at in 1..chosen.size { fits(grid, boundaries, chosen[at - 1], chosen[at], width) }
}

pub spec fn fits(grid: Grid, boundaries: [Boundary], start: Int, end: Int, width: Int) -> Bool {
  0 <= start < end < boundaries.size and can_fit(grid, boundaries[start], boundaries[end], width)
}

pub spec fn all_fit(grid: Grid, boundaries: [Boundary], width: Int) -> Bool {
  every at in 1..boundaries.size { can_fit(grid, boundaries[at - 1], boundaries[at], width) }
}

// Every section fits in `needed`, and the one that's named fits in no less.
pub spec fn is_widest_section(grid: Grid, boundaries: [Boundary], problem: TooNarrow) -> Bool {
  all_fit(grid, boundaries, problem.needed) and any at in 1..boundaries.size {
    (start, end) = (boundaries[at - 1], boundaries[at])
    start.time == problem.start and end.time == problem.end and every width: Int {
      if can_fit(grid, start, end, width) { problem.needed <= width }
    }
  }
}
