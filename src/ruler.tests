import ./block { Timetable }
import ./line { least_sizes, springs_between }
import ./springs
import ./symbol { Symbol }

fn quarter(beat: Int, left: Length, right: Length) -> Symbol {
  Symbol { start: Fraction(beat, 4), duration: Fraction(1, 4), left, right }
}

fn before_beat(beat: Size) -> Boundary {
  bare = Frozen.of(Edge {})
  Boundary {
    time: Fraction(beat, 4),
    end_stop: beat,
    first_stop: beat,
    closing: bare,
    opening: bare,
  }
}

test "a line is measured again each time that it's extended" {
  grid = Grid([[quarter(0, 5, 10), quarter(1, 0, 70), quarter(2, 2, 10)]], Timetable([], 0))
  start = before_beat(0)
  var ruler = Ruler(grid, 80, start)
  expect ruler.extend_to(before_beat(1)) == Widths { least: 15, natural: 45 }
  expect ruler.extend_to(before_beat(3)) == Widths { least: 97, natural: 157 }
}

test "the least width is the length of the line's chain" (drawn: [(Bool, u8, u8)], skipped: u8) {
  var rows: List<List<Symbol>> = [[], []]
  for beat, (is_upper, left, right) in drawn {
    rows[Int(is_upper)].push(quarter(beat, left, right))
  }

  if drawn.is_empty() { return }

  grid = Grid(rows, Timetable([], 3))
  start = before_beat(Int(skipped) % drawn.size)
  var ruler = Ruler(grid, 80, start)
  for beat in start.first_stop + 1..=drawn.size {
    chain = springs_between(grid, start, before_beat(beat))
    expect ruler.extend_to(before_beat(beat)).least
      == springs.length(chain, least_sizes(grid, start, before_beat(beat)))
  }
}
