const signs: List<Sign> = [
  Sign { time: Fraction(2), rows: [0], middle: 4, closing: 4 },
  Sign { time: Fraction(1), rows: [0], middle: 4, closing: 4 },
  Sign { time: Fraction(1), rows: [0, 1], opening: 30 },
  Sign { time: Fraction(1), rows: [], opening: 20, middle: 10 },
]

test "the signs of one time and form stand in the order given, the padding apart" {
  block = Timetable(signs, 2).block(Fraction(1), :middle)
  expect block.width == 16
  expect block.signs == [
    ShownSign { number: 1, form: :middle, x: 0, width: 4 },
    ShownSign { number: 3, form: :middle, x: 6, width: 10 },
  ]
}

test "a form of width 0 isn't shown, and takes no room" {
  timetable = Timetable(signs, 2)
  expect timetable.block(Fraction(1), :opening).signs.map(shown => shown.number) == [2, 3]
  expect timetable.block(Fraction(1), :closing).width == 4
  expect timetable.block(Fraction(2), :opening) == Block {}
  expect timetable.block(Fraction(each(0, 3, 5), 2), :middle) == Block {}
}

test "the first sign that's in a row that doesn't exist is named" {
  expect check_rows(signs, 2) succeeds
  expect check_rows(signs, 1) fails BadSign { number: 2, row: 1 }
  expect check_rows(signs, 0) fails BadSign { number: 0, row: 0 }
  expect check_rows([Sign { time: Fraction(0), rows: [-1] }], 2) fails BadSign { row: -1, .. }
}

expect "{BadSign { number: 2, row: 1 }}" == "sign 2 stands in row 1, which doesn't exist"
