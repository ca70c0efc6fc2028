import ./block { Timetable }
import ./grid { Symbol }

// The total badness of the lines between these boundaries, or none if one of them isn't allowed.
// Every column has a boundary before it.
fn total_badness(grid: Grid, chosen: [Boundary], page: Page) -> F64? {
  var total = 0.0
  for at in 1..chosen.size {
    widths = measure(grid, chosen[at - 1], chosen[at], page)
    could_break = chosen[at].column > chosen[at - 1].column + 1
    if widths.least > page.width or could_break and widths.natural > 2 * page.width { return none }
    total += badness(widths, page.target(widths, at == chosen.size - 1))
  }

  total
}

type Reach = Int where 0 <= it <= 50

test "no other choice of breaks is better" (
  reaches: [Reach; 8],
  spare: u8,
  unit_space: Reach,
  last_line: LastLine,
) {
  row = List.filled_by(8, at => {
    Symbol { start: Fraction(at * at, 4), duration: Fraction(1), right: reaches[at] }
  })

  grid = Grid([row], Timetable([], 0))
  page = Page { width: 50 + spare, unit_space, last_line }
  permitted = permitted_boundaries(grid.times, grid.times, Fraction(53, 4))
  best = total_badness(grid, choose(grid, permitted, page), page) else panic("a line is overfull")

  for taken in 0..128 {
    other = permitted.filter(it => it.column % 8 == 0 or (taken >> (it.column - 1)) & 1 == 1)
    if total_badness(grid, other, page) is some(total) { expect best <= total + 1e-9 }
  }
}
