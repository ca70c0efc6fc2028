// Chooses where the lines break. As in Knuth and Plass's method for paragraphs, it weighs all the
// lines together, so that a good first line isn't bought with a bad later one.

import ./fraction { Fraction, is_earlier }
import ./grid { Grid, Length, are_in_order, column_at }
import ./line { Boundary, can_fit }
import ./ruler { Ruler, Widths }

// `needed` is the least width that would do, because of what lies between `start` and `end`.
pub data TooNarrow { needed: Int, start: Fraction, end: Fraction }

pub TooNarrow is Shown {
  fn text(self) -> Text {
    "the symbols from {@start} to {@end} need a width of {@needed}"
  }
}

// Whether the last line is stretched to the full width, or stops at its natural one.
pub type LastLine = justified | natural

// What the lines are to be fitted to.
pub data Page { width: Length, unit_space: Length, last_line: LastLine }

// Returns the start, the permitted breaks in order, and the end. No line is left without a column,
// so of the breaks between two columns only the last counts, and those outside them all don't.
pub fn permitted_boundaries(
  times: [Fraction],
  breaks: [Fraction],
  end: Fraction,
) -> List<Boundary> {
  require times.size > 0

  claim run_in_order(result) and result[0] == Boundary { time: times[0], column: 0 }
  claim result[result.size - 1] == Boundary { time: end, column: times.size }
  claim every boundary in result { is_permitted(times, breaks, boundary) }
  claim if are_in_order(times) { misses_no_break(times, breaks, result) }

  var latest = List<Fraction?>.filled(times.size, none)
  for at, time in breaks {
    invariant if are_in_order(times) {
      every done in 0..at {
        every column in 1..times.size {
          if is_just_before(times, column, breaks[done]) { latest[column] is not none }
        }
      }
    }

    invariant every column in 1..times.size {
      if latest[column] is some(kept) {
        is_permitted(times, breaks, Boundary { time: kept, column })
      }
    }

    column = column_at(times, time)
    if column == times.size { continue }
    if latest[column] is some(other) and time.is_before(other) { continue }
    latest[column] = time
  }

  var boundaries: List<Boundary> = [Boundary { time: times[0], column: 0 }]
  for column in 1..times.size {
    invariant if are_in_order(times) { misses_no_break(times, breaks, boundaries) }
    invariant every skipped in boundaries[boundaries.size - 1].column + 1..column {
      latest[skipped] is none
    }

    if latest[column] is some(time) { boundaries.push(Boundary { time, column }) }
  }

  boundaries.push(Boundary { time: end, column: times.size })
  boundaries
}

// Returns the boundaries that the lines run between, from the first to the last.
pub fn choose(grid: Grid, boundaries: [Boundary], page: Page) -> List<Boundary> fails TooNarrow {
  require boundaries.size >= 2

  claim if succeeds and run_in_order(boundaries) {
    run_in_order(result)
      and result[0] == boundaries[0]
      and result[result.size - 1] == boundaries[boundaries.size - 1]
  }

  claim if succeeds {
    every boundary in result { boundaries.has(boundary) }
  }

  claim if succeeds { all_fit(grid, result, page.width) }
  claim if fails TooNarrow(problem) {
    page.width < problem.needed and is_widest_section(grid, boundaries, problem)
  }

  // Without this, a very wide page would have every pair of boundaries tried.
  last = boundaries.size - 1
  if measure(grid, boundaries[0], boundaries[last], page).natural <= page.width {
    return [boundaries[0], boundaries[last]]
  }

  check_width(grid, boundaries, page)
  next = best_line_ends(grid, boundaries, page)
  var chosen: List<Boundary> = [boundaries[0]], at = 0
  while at < last {
    invariant 0 <= at <= last and chosen.size > 0 and (at == 0) == (chosen.size == 1)
    invariant chosen[0] == boundaries[0] and chosen[chosen.size - 1] == boundaries[at]
    invariant if run_in_order(boundaries) and at > 0 { run_in_order(chosen) }
    decreases last - at

    at = next[at]
    chosen.push(boundaries[at])
  }

  chosen
}

// The width to stretch a line to.
pub fn Page.target(self, widths: Widths, is_last: Bool) -> Int {
  if is_last and @last_line is :natural { min(widths.natural, @width) } else { @width }
}

pub fn measure(grid: Grid, start: Boundary, end: Boundary, page: Page) -> Widths {
  claim result.are_of(grid, start.column, end.column)

  var ruler = Ruler(grid, page.unit_space, start)
  ruler.extend_to(end)
}

// Joining lines never makes them narrower, so a layout exists if breaking everywhere gives one.
fn check_width(grid: Grid, boundaries: [Boundary], page: Page) fails TooNarrow {
  claim if succeeds { all_fit(grid, boundaries, page.width) }
  claim if fails TooNarrow(problem) {
    page.width < problem.needed and is_widest_section(grid, boundaries, problem)
  }

  sections = List.filled_by(boundaries.size - 1, at => {
    (start, end) = (boundaries[at], boundaries[at + 1])
    TooNarrow { needed: measure(grid, start, end, page).least, start: start.time, end: end.time }
  })

  if sections.max_by(section => section.needed) is some(widest) and widest.needed > page.width {
    fail widest
  }
}

// For each boundary but the last, finds where a line that starts there should end, so that it and
// the lines after it have the least total badness.
fn best_line_ends(grid: Grid, boundaries: [Boundary], page: Page) -> List<Size> {
  proved require all_fit(grid, boundaries, page.width)

  claim every start, end in result {
    start < end < boundaries.size
      and fits_between(grid, boundaries[start], boundaries[end], page.width)
  }

  claim result.size == boundaries.size - 1

  last = boundaries.size - 1
  var ends: List<Size> = List.filled_by(last, start => start + 1)
  var totals = List.filled(boundaries.size, 0.0)
  for start in reverse 0..last {
    var ruler = Ruler(grid, page.unit_space, boundaries[start]), best = F64.infinity()
    for end in start + 1..boundaries.size {
      widths = ruler.extend_to(boundaries[end])
      if end > start + 1 and is_overfull(widths, page.width) { break }

      // Of two lines that tie, the longer one wins.
      total = badness(widths, page.target(widths, end == last)) + totals[end]
      if total <= best {
        best = total
        ends[start] = end
      }
    }

    totals[start] = best
  }

  ends
}

// A line that could be broken is never squeezed to under half its natural width.
fn is_overfull(widths: Widths, width: Length) -> Bool {
  widths.least > width or widths.natural > 2 * width
}

// Stretching to twice the natural width is as bad as giving up half of the room that can be given
// up. The 1s keep a line that has no width, or no such room, from dividing by zero.
fn badness(widths: Widths, width: Int) -> F64 {
  rigid = if widths.natural > width { widths.least } else { 0 }
  strain = (F64(width - rigid + 1) / F64(widths.natural - rigid + 1)).ln()
  strain * strain
}

// The claims above are written in these terms.

pub spec fn run_in_order(boundaries: [Boundary]) -> Bool {
  boundaries.size >= 2 and every b in 0..boundaries.size {
    every a in 0..b { boundaries[a].column < boundaries[b].column }
  }
}

pub spec fn all_fit(grid: Grid, boundaries: [Boundary], width: Int) -> Bool {
  every at in 1..boundaries.size {
    fits_between(grid, boundaries[at - 1], boundaries[at], width)
  }
}

pub spec fn fits_between(grid: Grid, start: Boundary, end: Boundary, width: Int) -> Bool {
  start.column < end.column <= grid.needs.size
    and can_fit(grid.needs[start.column..end.column], width)
}

// Every section fits in `needed`, and the one that's named fits in no less.
pub spec fn is_widest_section(grid: Grid, boundaries: [Boundary], problem: TooNarrow) -> Bool {
  all_fit(grid, boundaries, problem.needed) and any at in 1..boundaries.size {
    (start, end) = (boundaries[at - 1], boundaries[at])
    start.time == problem.start and end.time == problem.end and every width: Int {
      if fits_between(grid, start, end, width) { problem.needed <= width }
    }
  }
}

pub spec fn misses_no_break(times: [Fraction], breaks: [Fraction], boundaries: [Boundary]) -> Bool {
  every at in 1..boundaries.size {
    is_unbreakable(times, breaks, boundaries[at - 1].column, boundaries[at].column)
  }
}

pub spec fn is_unbreakable(times: [Fraction], breaks: [Fraction], first: Int, end: Int) -> Bool {
  every column in first + 1..end {
    every time in breaks { not is_just_before(times, column, time) }
  }
}

// A break at this time would make `column` the first on its line.
pub spec fn is_just_before(times: [Fraction], column: Int, time: Fraction) -> Bool {
  0 < column < times.size
    and is_earlier(times[column - 1], time)
    and not is_earlier(times[column], time)
}

// It's the start, the end, or a break that the caller gave and that lies just before its column.
pub spec fn is_permitted(times: [Fraction], breaks: [Fraction], boundary: Boundary) -> Bool {
  Boundary { time, column } = boundary
  column == 0 or column == times.size or breaks.has(time) and is_just_before(times, column, time)
}
