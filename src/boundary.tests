// The boundaries of a piece with one row, given where its lines may start. Times are in quarters.
fn boundaries_of(starts: [Int], signs: [Sign], line_starts: [Int]) -> List<Boundary> {
  row = starts.map(start => {
    Symbol { start: Fraction(start, 4), duration: Fraction(0), left: 3, right: 5 }
  })

  timetable = Timetable(signs, 2)
  grid = Grid([row], timetable)
  end = grid.end else panic("the piece isn't empty")
  boundaries_at(grid, [row], timetable, line_starts.map(time => Fraction(time, 4)), end)
}

test "the piece's end is a boundary of its own, even if a line may start there" {
  line_starts = [0, 7, 8][..each(1..=3)]
  last_sign = Sign { time: Fraction(2), rows: [] }
  expect boundaries_of([0, 8][..each(1, 2)], [last_sign], line_starts)
      .map(boundary => boundary.time)
    == line_starts.map(time => Fraction(time, 4)) + [Fraction(2)]
}

test "a break shows its signs' closing and opening forms, and hides their middle ones" {
  key = Sign { time: Fraction(1), rows: [0], opening: 30, middle: 20, closing: 10 }
  boundary = boundaries_of([0, 1, 4, 5], [key], [0, 4])[1]
  expect boundary.end_stop == 2 and boundary.first_stop == 3
  expect boundary.closing.block.width == 10 and boundary.opening.block.width == 30
  expect boundary.closing.clearances == Map.of_pairs([(1, 7)])
  expect boundary.opening.clearances == Map.of_pairs([(3, 35)])
}
