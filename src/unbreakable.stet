// The second search, for the lines that can't be broken. Any line that fits is one of these, or can
// be broken into several.

part of breaking

// For each boundary, lists the ends of the lines from it that fit, but can't be broken into parts
// that do. It leaves out a line after which the piece can't be finished.
fn unbreakable_ends(
  grid: Grid,
  boundaries: [Boundary],
  finishes: [Finish],
  page: Page,
) -> List<List<Size>> {
  require boundaries.size >= 2, finishes.size == boundaries.size

  earliest = earliest_starts(finishes, page)
  var ends = List.filled(boundaries.size, List<Size>())

  // The latest end that each boundary was found to lead to, by one line or several.
  var leads_to = List<Size>.filled(boundaries.size, 0)
  for end in 1..boundaries.size {
    if not finishes[end].fits(page) { continue }

    // The finish from any boundary before `doubtful` passes one that's known to lead to this end.
    // So the search only goes on, and only measures a line, if some break near the end is blocked.
    var ruler = BackRuler(grid, boundaries[end]), doubtful = earliest[end]
    for start in reverse 0..end {
      if start < doubtful { break }
      if not finishes[start].fits(page) { continue }
      if ends[start].any(middle => leads_to[middle] == end) {
        leads_to[start] = end
        continue
      }

      if finishes[start].next != end {
        if not allows(page.limit_in_force, boundaries[start], boundaries[end]) { break }
        if ruler.extend_to(boundaries[start]) > page.width {
          if ruler.unopened > page.width { break }
          doubtful = min(doubtful, earliest[start])
          continue
        }
      }

      ends[start].push(end)
      leads_to[start] = end
    }
  }

  ends
}

// For each boundary, finds the earliest whose finish fits and has a first line that gets that far.
fn earliest_starts(finishes: [Finish], page: Page) -> List<Size> {
  var earliest: List<Size> = List.filled_by(finishes.size, at => at)
  for start, finish in finishes {
    if finish.fits(page) { earliest[finish.next] = min(earliest[finish.next], start) }
  }

  for at in reverse 1..finishes.size { earliest[at - 1] = min(earliest[at - 1], earliest[at]) }
  earliest
}
