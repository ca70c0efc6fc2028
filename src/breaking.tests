import random
import ./block { Timetable }
import ./drawn { drawn_piece }
import ./symbol { Symbol }

// The total badness of the lines between these boundaries, or none if one of them isn't allowed.
// Every column has a boundary before it.
fn total_badness(grid: Grid, chosen: [Boundary], page: Page) -> Badness? {
  var total: Badness = 0
  for at in 1..chosen.size {
    widths = measure(grid, chosen[at - 1], chosen[at], page)
    could_break = chosen[at].end_stop > chosen[at - 1].end_stop + 1
    if widths.least > page.width or could_break and widths.natural > 2 * page.width { return none }
    total += badness(widths, page.target(widths, at == chosen.size - 1))
  }

  total
}

test "the lower total wins, and the longer line only breaks a tie" {
  (short, long) = (Ending { end: 1, total: 5 }, Ending { end: 2, total: 5 })
  expect better_of(short, long) == long and better_of(long, short) == long
  expect better_of(Ending { ..long, total: 6 }, short) == short
}

type Reach = Int where 0 <= it <= 50

test "no other choice of breaks is better" (
  reaches: [Reach; 8],
  spare: u8,
  unit_space: Reach,
  last_line: LastLine,
) {
  row = List.filled_by(8, at => {
    Symbol { start: Fraction(at * at, 4), duration: Fraction(1), right: reaches[at] }
  })

  timetable = Timetable([], 0)
  grid = Grid([row], timetable)
  page = Page { width: 50 + spare, unit_space, last_line, limit_in_force: none }
  permitted = boundary.boundaries_at(grid, [row], timetable, grid.times, Fraction(53, 4))
  chosen = choose(grid, permitted, page).map(at => permitted[at])
  best = total_badness(grid, chosen, page) else panic("a line is overfull")

  for taken in 0..128 {
    other = permitted.filter(it => it.end_stop % 8 == 0 or (taken >> (it.end_stop - 1)) & 1 == 1)
    if total_badness(grid, other, page) is some(total) { expect best <= total }
  }
}

test "the unbreakable lines are those that fit when no parts of them do" (seed: u64) {
  var rng = random.new(seed)
  (grid, boundaries) = drawn_piece(edit rng, 20)
  limit_in_force = Fraction(3 + rng.below(30))
  page = Page { width: 5 + rng.below(70), unit_space: 0, last_line: :justified, limit_in_force }
  last = boundaries.size - 1
  if any at in 0..last {
    not allows(limit_in_force, boundaries[at], boundaries[at + 1])
  } {
    return
  }

  finishes = narrow_finishes(grid, boundaries, page)
  if not finishes[0].fits(page) { return }

  // The boundaries that each one leads to, by lines that fit.
  var reached = List.filled(boundaries.size, Set<Int>())
  found = unbreakable_ends(grid, boundaries, finishes, page)
  for start in reverse 0..last {
    ends = List.filled_by(last - start, at => start + 1 + at).filter(end => {
      allows(limit_in_force, boundaries[start], boundaries[end])
        and measure(grid, boundaries[start], boundaries[end], page).least <= page.width
        and (end == last or reached[end].has(last))
    })

    expect found[start] == ends.filter(end => not ends.any(middle => reached[middle].has(end)))
    reached[start] = Set.of(ends + ends.flat_map(end => reached[end].keys()))
  }
}

test "the shortcut takes the same lines as trying every one" (seed: u64, last_line: LastLine) {
  var rng = random.new(seed)
  (grid, boundaries) = drawn_piece(edit rng, 70)
  unit_space = rng.below(40) >> rng.below(4)
  limit_in_force = Fraction(10 + rng.below(50))
  last = boundaries.size - 1
  if allows(limit_in_force, boundaries[0], boundaries[last]) or any at in 0..last {
    not allows(limit_in_force, boundaries[at], boundaries[at + 1])
  } {
    return
  }

  // Some of the lines are squeezed on the narrower pages, but none to under half.
  var lines = List<(Int, Int, Widths)>()
  var page = Page { width: 0, unit_space, last_line, limit_in_force }
  for start in reverse 0..last {
    var ruler = Ruler(grid, unit_space, boundaries[start])
    for end in start + 1..=last {
      if not allows(limit_in_force, boundaries[start], boundaries[end]) { break }
      lines.push((start, end, ruler.extend_to(boundaries[end])))
    }
  }

  widest = lines.map(line => line.2.natural).max() else 0
  page.width = widest.ceil_div(2) + rng.below(1 + 2 * widest)

  var best = List.filled(boundaries.size, (unbearable, List<Size>()))
  best[last] = (0, [last])
  for (start, end, widths) in lines {
    if widths.least > page.width { continue }
    total = badness(widths, page.target(widths, end == last)) + best[end].0
    if total <= best[start].0 { best[start] = (total, [Size(start)].list() + best[end].1) }
  }

  if best[0].0 < unbearable { expect choose(grid, boundaries, page) == best[0].1 }
}
