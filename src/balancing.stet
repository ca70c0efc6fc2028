// The third search, for the best balanced lines. It works back from the piece's end, so the best
// way on from each of a line's possible ends is already known.

part of breaking

// A line that ends at boundary `end`, and the total badness of it and the lines after it.
data Ending { end: Size, total: Badness }

// Compares two endings of lines with the same start. If they tie, the longer line wins.
fn Ending.is_as_good_as(self, other: Ending) -> Bool {
  @total < other.total or @total == other.total and @end >= other.end
}

fn better_of(one: Ending, other: Ending) -> Ending {
  if one.is_as_good_as(other) { one } else { other }
}

// For each boundary whose finish fits, finds where a line that starts there should end, so that it
// and the lines after it have the least total badness.
fn best_line_ends(
  grid: Grid,
  boundaries: [Boundary],
  finishes: [Finish],
  page: Page,
) -> List<Size> {
  require finishes.size == boundaries.size
  proved require run_in_order(boundaries) and can_be_kept(page.limit_in_force, boundaries)
  proved require are_finishes(grid, boundaries, page.limit_in_force, finishes, 0)

  claim lead_on(grid, boundaries, page.limit_in_force, finishes, result, page.width)

  last = boundaries.size - 1
  var ends: List<Size> = finishes.map(finish => finish.next)
  var totals = List.filled(boundaries.size, unbearable)
  totals[last] = 0
  unbreakable = unbreakable_ends(grid, boundaries, finishes, page)
  is_reached = reached_by(unbreakable)
  var shortcut = if page.limit_in_force is none {
    none
  } else {
    some(Shortcut(grid, boundaries, page))
  }

  // No line from this far back may end after `latest`.
  var latest: Size = last
  for start in reverse 0..last {
    invariant lead_on(grid, boundaries, page.limit_in_force, finishes, ends, page.width)
    invariant start <= latest <= last
    invariant every at, total in totals { total >= unbearable or finishes[at].fits(page) }
    invariant if shortcut is some(known) { known.scroll.is_of(grid, boundaries) }

    if edit shortcut is some(known) { known.add(start + 1, totals) }
    while not allows(page.limit_in_force, boundaries[start], boundaries[latest]) {
      invariant start < latest <= last

      latest -= 1
    }

    if not is_reached[start] or not finishes[start].fits(page) { continue }
    furthest = unbreakable[start].last() else panic("a finish that fits has a first line")
    var ruler = Ruler(grid, page.unit_space, boundaries[start])
    var best = Ending { end: ends[start], total: unbearable }
    for end in start + 1..=latest {
      // Each try looks at the whole line so far, so they get further apart.
      if shortcut is some(known)
          and (end - start).is_power_of_two()
          and known.best_end(ruler, boundaries, totals, end, latest, ends[start + 1], page)
            is some(rest) {
        best = better_of(rest, best)
        break
      }

      widths = ruler.extend_to(boundaries[end])
      if end > furthest and is_overfull(ruler.unclosed, page.width) { break }
      if widths.least > page.width or not finishes[end].fits(page) { continue }
      if is_overfull(widths, page.width) and not unbreakable[start].has(end) { continue }

      total = badness(widths, page.target(widths, end == last)) + totals[end]
      best = better_of(Ending { end, total }, best)
    }

    (ends[start], totals[start]) = (best.end, best.total)
  }

  ends
}

// Finds the boundaries that lines with these ends lead to from the first. Any other gets no total,
// so the shortcut needn't wonder whether a line could be squeezed to end there.
fn reached_by(ends: [List<Size>]) -> List<Bool> {
  var is_reached = List.filled_by(ends.size, at => at == 0)
  for start, its_ends in ends {
    if not is_reached[start] { continue }
    for end in its_ends { is_reached[end] = true }
  }

  is_reached
}

// A line is only squeezed to under half its natural width if it can't be broken.
fn is_overfull(widths: Widths, width: Length) -> Bool {
  widths.least > width or widths.natural > 2 * width
}
