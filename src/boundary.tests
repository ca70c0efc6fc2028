import ./counting

// The boundaries of a piece with one row, whose times are in quarters.
fn boundaries_of(starts: [Int], signs: [Sign], breaks: [Int]) -> List<Boundary> {
  row = starts.map(start => {
    Symbol { start: Fraction(start, 4), duration: Fraction(0), left: 3, right: 5 }
  })

  timetable = Timetable(signs, 2)
  grid = Grid([row], timetable)
  end = grid.end else panic("the piece isn't empty")
  times = counting.line_starts(grid.anchors, breaks.map(time => Fraction(time, 4)), end, none)
  boundaries_at(grid, [row], timetable, times, end)
}

fn quarters(boundaries: [Boundary]) -> List<Int> {
  boundaries.map(boundary => 4 * boundary.time.numerator / boundary.time.denominator)
}

fn unseen(time: Int) -> Sign { Sign { time: Fraction(time, 4), rows: [] } }

test "a sign's time is like a start in deciding which breaks count, even if it's never shown" {
  breaks = [1, 2, 3, 4, 5, 6, 7]
  expect quarters(boundaries_of([0, 8], [], breaks)) == [0, 7, 8]
  expect quarters(boundaries_of([0, 8], [unseen(2), unseen(4)], breaks)) == [0, 2, 4, 7, 8]
}

test "a sign permits no break by itself" {
  expect quarters(boundaries_of([0, 8], [unseen(4)], [])) == [0, 8]
}

test "a sign at the end of the piece makes no break count, though a symbol there does" {
  expect quarters(boundaries_of([0], [unseen(8)], [4, 8])) == [0, 8]
  expect quarters(boundaries_of([0, 8], [unseen(8)], [4, 8])) == [0, 8, 8]
}

test "a break shows its signs' closing and opening forms, and hides their middle ones" {
  key = Sign { time: Fraction(1), rows: [0], opening: 30, middle: 20, closing: 10 }
  boundary = boundaries_of([0, 1, 4, 5], [key], [4])[1]
  expect boundary.end_stop == 2 and boundary.first_stop == 3
  expect boundary.closing.block.width == 10 and boundary.opening.block.width == 30
  expect boundary.closing.clearances == Map.of_pairs([(1, 7)])
  expect boundary.opening.clearances == Map.of_pairs([(3, 35)])
}
