// Of two choices of breaks that tie, the one with the longer line first has to win.
import spacing { Fraction, Options, Sign, Symbol, lay_out }

// The number of notes on each line, if they run end to end and a break is permitted at each.
fn lines_of(durations: [Int], reach: Int, width: Int, options: Options) -> List<Int> {
  var row = List<Symbol>(), now = 0
  for duration in durations {
    row.push(Symbol {
      start: Fraction(now),
      duration: Fraction(duration),
      left: reach,
      right: reach,
    })

    now += duration
  }

  layout = lay_out([row], width, Options { ..options, breaks: row.map(symbol => symbol.start) })
  layout.lines.map(line => line.columns.size)
}

fn equal_bars(count: Size, width: Int, limit: Int?, signs: List<Sign> = []) -> List<Int> {
  max_duration = limit.map(bars => Fraction(bars))
  options = Options { unit_space: 100, padding: 2, signs, max_duration }
  lines_of(List.filled(count, 1), 5, width, options)
}

test "the short lines of a piece of equal bars come last" {
  expect equal_bars(11, each(1000, 805), 4) == [4, 4, 3]
  expect equal_bars(14, 450, 4) == [4, 4, 3, 3]
  expect equal_bars(15, 805, 4) == [4, 4, 4, 3]
  expect equal_bars(18, 450, none) == [5, 5, 4, 4]
}
