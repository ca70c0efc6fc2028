// The third search, for the best balanced lines. It works back from the piece's end, so the best
// way on from each of a line's possible ends is already known.

part of breaking

// For each boundary whose finish fits, finds where a line that starts there should end, so that it
// and the lines after it have the least total badness.
fn best_line_ends(
  grid: Grid,
  boundaries: [Boundary],
  finishes: [Finish],
  page: Page,
) -> List<Size> {
  require finishes.size == boundaries.size
  proved require run_in_order(boundaries) and can_be_kept(page.limit_in_force, boundaries)
  proved require are_finishes(grid, boundaries, page.limit_in_force, finishes, 0)

  claim lead_on(grid, boundaries, page.limit_in_force, finishes, result, page.width)

  last = boundaries.size - 1
  var ends: List<Size> = finishes.map(finish => finish.next)
  var totals = List.filled(boundaries.size, unbearable)
  totals[last] = 0
  unbreakable = unbreakable_ends(grid, boundaries, finishes, page)
  is_reached = reached_by(unbreakable)
  var shortcut = if page.limit_in_force is none {
    none
  } else {
    some(Shortcut(grid, boundaries, page))
  }

  // No line from this far back may end after `latest`.
  var latest: Size = last
  for start in reverse 0..last {
    invariant lead_on(grid, boundaries, page.limit_in_force, finishes, ends, page.width)
    invariant start <= latest <= last
    invariant every at, total in totals { total >= unbearable or finishes[at].fits(page) }
    invariant if shortcut is some(known) { known.scroll.is_of(grid, boundaries) }

    if edit shortcut is some(known) { known.add(start + 1, totals) }
    while not allows(page.limit_in_force, boundaries[start], boundaries[latest]) {
      invariant start < latest <= last

      latest -= 1
    }

    if not is_reached[start] or not finishes[start].fits(page) { continue }
    furthest = unbreakable[start].last() else panic("a finish that fits has a first line")
    var ruler = Ruler(grid, page.unit_space, boundaries[start]), best = unbearable
    for end in start + 1..=latest {
      // Each try looks at the whole line so far, so they get further apart.
      if shortcut is some(known)
          and (end - start).is_power_of_two()
          and known.best_end(ruler, boundaries, totals, end, latest, ends[start + 1], page)
            is some(rest) {
        if rest.total <= best { (best, ends[start]) = (rest.total, rest.end) }
        break
      }

      widths = ruler.extend_to(boundaries[end])
      if end > furthest and is_overfull(ruler.unclosed, page.width) { break }
      if widths.least > page.width or not finishes[end].fits(page) { continue }
      if is_overfull(widths, page.width) and not unbreakable[start].has(end) { continue }

      // Of two lines that tie, the longer one wins.
      total = badness(widths, page.target(widths, end == last)) + totals[end]
      if total <= best {
        best = total
        ends[start] = end
      }
    }

    totals[start] = best
  }

  ends
}

// Finds the boundaries that lines with these ends lead to from the first. Any other gets no total,
// so the shortcut needn't wonder whether a line could be squeezed to end there.
fn reached_by(ends: [List<Size>]) -> List<Bool> {
  var is_reached = List.filled_by(ends.size, at => at == 0)
  for start, its_ends in ends {
    if not is_reached[start] { continue }
    for end in its_ends { is_reached[end] = true }
  }

  is_reached
}

// A line is only squeezed to under half its natural width if it can't be broken.
fn is_overfull(widths: Widths, width: Length) -> Bool {
  widths.least > width or widths.natural > 2 * width
}
