fn symbol(sixths: Int, left: Length = 0, right: Length = 0) -> Symbol {
  Symbol { start: Fraction(sixths, 6), duration: Fraction(1, 3), left, right }
}

test "triplets and duplets share a column only where they start together" {
  grid = Grid([[symbol(0), symbol(2), symbol(4)], [symbol(0), symbol(3)]], Timetable([], 0))
  expect grid.times == [Fraction(0), Fraction(1, 3), Fraction(1, 2), Fraction(2, 3)]
  expect grid.columns == [[0, 1, 3], [0, 2]]
  expect grid.end == Fraction(1)
}

test "a row may be in any order, and may start before time 0" {
  grid = Grid([[symbol(4, left: 1), symbol(-2, right: 20)], [], [symbol(0)]], Timetable([], 0))
  expect grid.columns == [[2, 0], [], [1]]
  expect grid.needs[2].rods == [Rod { span: 2, length: 21 }]
}

test "a symbol's column is found however far it is from the one before" {
  every_sixth = List.filled_by(200, sixths => symbol(sixths))
  leaps = [0, 31, 63, 96, 95, 199, 1]
  grid = Grid([every_sixth, leaps.map(sixths => symbol(sixths))], Timetable([], 0))
  expect grid.columns[1] == [0, 31, 63, 96, 95, 199, 1]
}

test "a column needs the most that any row asks of it" {
  grid = Grid(
    [[symbol(0, 1, 9), symbol(1, 2, 3)], [symbol(0, 4, 5), symbol(1, 1, 7)]],
    Timetable([], 100),
  )
  expect grid.needs[0] == Needs { left: 4, right: 9 }
  expect grid.needs[1] == Needs { left: 2, right: 7, rods: [Rod { span: 1, length: 111 }] }
}

fn sign(sixths: Int, middle: Length, rows: List<Int> = []) -> Sign {
  Sign { time: Fraction(sixths, 6), rows, middle }
}

test "middle signs make a stop, just before the column of their time" {
  signs = [sign(3, 7), sign(2, 4), sign(1, 0), sign(2, 5)]
  grid = Grid([[symbol(0), symbol(2)]], Timetable(signs, 1))
  expect grid.times == [0, 2, 2, 3].map(sixths => Fraction(sixths, 6))
  expect grid.blocks.map(block => block.width) == [0, 10, 0, 7]
  expect grid.columns == [[0, 2]]
}

test "a block has rods to the nearest symbols in its signs' rows, and to the block before" {
  rows: List<List<Symbol>> = [
    [symbol(3, 1, 2), symbol(0, 3, 40)],
    [symbol(0, 0, 90), symbol(2, 80, 0)],
  ]
  signs = [sign(1, 7), sign(2, 4), sign(2, 5, [0])]
  grid = Grid(rows, Timetable(signs, 1))
  expect grid.columns == [[4, 0], [0, 3]]
  expect grid.needs[1].rods == []
  expect grid.needs[2].rods == [Rod { span: 2, length: 36 }, Rod { span: 1, length: 8 }]
  expect grid.needs[3].rods == [Rod { span: 3, length: 171 }]
  expect grid.needs[4].rods == [Rod { span: 4, length: 42 }, Rod { span: 2, length: 12 }]
}

test "the piece runs from the earliest start or sign to the latest end or sign" {
  signs = [sign(-6, 4), sign(6, 0), sign(12, 4)]
  grid = Grid([[symbol(0)]], Timetable(signs, 0))
  expect grid.anchors == [Fraction(-1), Fraction(0), Fraction(1)] and grid.end == Fraction(2)

  // Signs at its ends are never in the middle of a line.
  expect grid.times == [Fraction(0)]
}

test "a lone sign makes a piece" {
  signs = [sign(6, 4)]
  grid = Grid([], Timetable(signs, 0))
  expect grid.anchors == [Fraction(1)] and grid.end == Fraction(1) and grid.times == []
}

test "a symbol that can't be placed is named" {
  first = SymbolId { row: 1, index: 0 }
  expect Grid([[], [symbol(1), symbol(0), symbol(1)]], Timetable([], 0)) fails BadSymbol.same_start(
    first,
    SymbolId { row: 1, index: 2 },
  )

  backward = Symbol { start: Fraction(0), duration: Fraction(-1, 4) }
  expect Grid([[], [backward]], Timetable([], 0)) fails BadSymbol.negative_duration(first)

  endless = Symbol { start: Fraction(Int.max_value()), duration: Fraction(1) }
  expect Grid([[], [endless]], Timetable([], 0)) fails BadSymbol.end_out_of_range(first)
}

expect "{BadSymbol.negative_duration(SymbolId { row: 1, index: 2 })}"
  == "symbol 2 of row 1 has a negative duration"
