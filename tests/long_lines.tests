// A long line is cut into runs for speed, which shouldn't show. So a crowded bar has to be spaced
// the same among many others as it is on a line of its own.
import random
import spacing { Fraction, Options, Symbol, TooNarrow, lay_out }

const row_count = 4
const ticks_per_bar = 24
const options = Options { unit_space: 80 }

// Every row has a symbol on the bar line, which its last symbol of the bar before has to clear.
fn random_bar(edit rng: random.Rng, number: Int) -> List<List<Symbol>> {
  var rows = List<List<Symbol>>()
  for _ in 0..row_count {
    var row = List<Symbol>(), tick = 0
    while tick < ticks_per_bar {
      ticks = min(1 + rng.below(6), ticks_per_bar - tick)
      row.push(Symbol {
        start: Fraction(number * ticks_per_bar + tick, ticks_per_bar),
        duration: Fraction(ticks, ticks_per_bar),
        right: 1 + rng.below(200 * ticks),
      })

      tick += ticks
    }

    rows.push(row)
  }

  rows
}

fn least_width(rows: [List<Symbol>]) -> Int {
  _ = lay_out(rows, 0, options) catch TooNarrow(problem) { return problem.needed }
  0
}

test "a crowded bar is spaced the same on a long line as on its own" (seed: u64) {
  var rng = random.new(seed), rows = List.filled(row_count, List<Symbol>())
  var expected = List<Int>(), width = 0
  for number in 0..20 + rng.below(60) {
    bar = random_bar(edit rng, number)
    alone = lay_out(bar, least_width(bar), options).lines[0]
    expected.append(alone.columns.map(column => width + column.x))
    width += alone.width
    for row, symbols in bar { rows[row].extend(symbols) }
  }

  columns = lay_out(rows, width, options).lines[0].columns
  expect columns.size == expected.size
  for at, column in columns { expect (column.x - expected[at]).abs() <= 1 }
}

// Sixteenths in rows that take turns, which reach this far to the right.
fn in_turn(reaches: [Int], turns: Size) -> List<List<Symbol>> {
  var rows = List.filled(turns, List<Symbol>())
  for at, right in reaches {
    rows[at % turns].push(Symbol { start: Fraction(at, 16), duration: Fraction(1, 16), right })
  }

  rows
}

test "a crowded line of 14 bars is spaced evenly" {
  rows = in_turn(List.filled_by(224, at => 1000 + at * at % 31), 12)
  columns = lay_out(rows, 19476, Options { unit_space: 100 }).lines[0].columns
  expect columns[211..=216].map(column => column.x) == [17466, 17616, 17766, 17917, 18067, 18205]
}
