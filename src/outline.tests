fn beat(start: Int, duration: Int = 1) -> Symbol {
  Symbol { start: Fraction(start), duration: Fraction(duration) }
}

test "the end is the latest of any symbol's, and not the last one's" {
  expect Outline([[beat(0, 9), beat(1)]], Timetable([], 0)).end == Fraction(9)
  expect Outline([[]], Timetable([], 0)).end is none
}

test "a sign at the piece's start is an anchor, but only those strictly inside it are inner" {
  signs = [4, -1, 2, 2].map(time => Sign { time: Fraction(time), rows: [] })
  expect Outline([[beat(3), beat(0)], [beat(0)]], Timetable(signs, 0)) == Outline {
    starts: [Fraction(0), Fraction(3)],
    inner: [Fraction(2)],
    anchors: [-1, 0, 2, 3].map(time => Fraction(time)),
    end: Fraction(4),
  }
}
