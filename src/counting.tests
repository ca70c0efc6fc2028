import ./block { Sign, Timetable }
import ./outline { Outline }
import ./symbol { Symbol }

// The times at which a line may start, in a piece with one row and no limit. All are in quarters.
fn line_starts_of(starts: [Int], signs: [Sign], breaks: [Int]) -> List<Int> {
  row = starts.map(start => Symbol { start: Fraction(start, 4), duration: Fraction(0) })
  outline = Outline([row], Timetable(signs, 0))
  end = outline.end else panic("the piece isn't empty")
  line_starts(outline.anchors, breaks.map(time => Fraction(time, 4)), end, none)
    .map(time => 4 * time.numerator / time.denominator)
}

fn unseen(time: Int) -> Sign { Sign { time: Fraction(time, 4), rows: [] } }

test "a sign's time is like a start in deciding which breaks count, even if it's never shown" {
  breaks = [1, 2, 3, 4, 5, 6, 7]
  expect line_starts_of([0, 8], [], breaks) == [0, 7]
  expect line_starts_of([0, 8], [unseen(2), unseen(4)], breaks) == [0, 2, 4, 7]
}

test "a sign permits no break by itself" { expect line_starts_of([0, 8], [unseen(4)], []) == [0] }

test "a sign at the end of the piece makes no break count, though a symbol there does" {
  expect line_starts_of([0], [unseen(8)], [4, 8]) == [0]
  expect line_starts_of([0, 8], [unseen(8)], [4, 8]) == [0, 8]
}
