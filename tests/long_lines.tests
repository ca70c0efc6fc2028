// A long line is cut into runs for speed, which shouldn't show. So a crowded bar has to be spaced
// the same among many others as it is on a line of its own, and a line that never comes apart
// has to agree with a plain model.
import random
import spacing { Fraction, Options, Symbol, lay_out }
import ./helpers { needed_width }

const row_count = 4
const ticks_per_bar = 24
const options = Options { unit_space: 80 }

// Every row has a symbol on the bar line, which its last symbol of the bar before has to clear.
fn random_bar(edit rng: random.Rng, number: Int) -> List<List<Symbol>> {
  var rows = List<List<Symbol>>()
  for _ in 0..row_count {
    var row = List<Symbol>(), tick = 0
    while tick < ticks_per_bar {
      ticks = min(1 + rng.below(6), ticks_per_bar - tick)
      row.push(Symbol {
        start: Fraction(number * ticks_per_bar + tick, ticks_per_bar),
        duration: Fraction(ticks, ticks_per_bar),
        right: 1 + rng.below(200 * ticks),
      })

      tick += ticks
    }

    rows.push(row)
  }

  rows
}

test "a crowded bar is spaced the same on a long line as on its own" (seed: u64) {
  var rng = random.new(seed), rows = List.filled(row_count, List<Symbol>())
  var expected = List<Int>(), width = 0
  for number in 0..20 + rng.below(60) {
    bar = random_bar(edit rng, number)
    alone = lay_out(bar, needed_width(bar, options), options).lines[0]
    expected.append(alone.columns.map(column => width + column.x))
    width += alone.width
    for row, symbols in bar { rows[row].extend(symbols) }
  }

  columns = lay_out(rows, width, options).lines[0].columns
  expect columns.size == expected.size
  for at, column in columns { expect (column.x - expected[at]).abs() <= 1 }
}

// Sixteenths in rows that take turns, which reach this far to the right.
fn in_turn(reaches: [Int], turns: Size) -> List<List<Symbol>> {
  var rows = List.filled(turns, List<Symbol>())
  for at, right in reaches {
    rows[at % turns].push(Symbol { start: Fraction(at, 16), duration: Fraction(1, 16), right })
  }

  rows
}

test "a crowded line of 14 bars is spaced evenly" {
  rows = in_turn(List.filled_by(224, at => 1000 + at * at % 31), 12)
  columns = lay_out(rows, 19476, Options { unit_space: 100 }).lines[0].columns
  expect columns[211..=216].map(column => column.x) == [17466, 17616, 17766, 17917, 18067, 18205]
}

// A way from the line's left edge to a column, over gaps and symbols. Its last step is from column
// `from`, and it has `open` gaps whose sizes aren't settled yet.
data Way { length: F64, open: Int, from: Int }

// Finds the longest way to each column and to the right edge, if each open gap has this size.
fn longest_ways(reaches: [Int], turns: Size, gaps: [F64?], size: F64) -> List<Way> {
  var ways: List<Way> = [Way { length: 0.0, open: 0, from: 0 }]
  for at, gap in gaps {
    var way = Way {
      length: ways[at].length + (gap else size),
      open: ways[at].open + Int(gap is none),
      from: at,
    }

    // A symbol has to end by the next one in its row, or else by the edge.
    for from in max(at + 1 - turns, 0)..if at + 1 < gaps.size { at + 2 - turns } else { at + 1 } {
      length = ways[from].length + F64(reaches[from])
      if length > way.length { way = Way { length, open: ways[from].open, from } }
    }

    ways.push(way)
  }

  ways
}

// The open gaps all get as much as they can. Those on a way that then fills the line are settled,
// and the rest go again. Returns the columns' exact positions.
fn evenest(reaches: [Int], turns: Size, width: F64) -> List<F64> {
  var gaps = List<F64?>.filled(reaches.size, none)
  while gaps.has(none) {
    var size = width, tightest = List<Way>()
    loop {
      ways = longest_ways(reaches, turns, gaps, size)
      excess = ways[gaps.size].length - width
      if excess < 1e-6 { break }
      size -= excess / F64(ways[gaps.size].open)
      tightest = ways
    }

    var at = gaps.size
    while at > 0 {
      from = tightest[at].from
      if tightest[at].open > tightest[from].open { gaps[from] = size }
      at = from
    }
  }

  longest_ways(reaches, turns, gaps, 0.0).map(way => way.length)
}

// Symbols of nearly one width interlock all along the line.
fn expect_evenest(edit rng: random.Rng, column_count: Size) {
  (turns, spread) = (8 + rng.below(16), 20 + rng.below(1000))
  reaches = List.filled_by(column_count, _ => 9000 + rng.below(spread))
  rows = in_turn(reaches, turns)
  width = needed_width(rows, options) + 1000 + rng.below(3000)
  exact = evenest(reaches, turns, F64(width))
  for at, column in lay_out(rows, width, options).lines[0].columns {
    expect (F64(column.x) - exact[at]).abs() < 0.51
  }
}

test "the most squeezed gap is as wide as it can be, then the next, and so on" (seed: u64) {
  set_time_limit(120s)
  var rng = random.new(seed)
  expect_evenest(edit rng, 150 + rng.below(200))
}

test "a line of 1,000 columns gives up no evenness" {
  set_time_limit(120s)
  var rng = random.new(each(1, 2))
  expect_evenest(edit rng, 1000)
}
