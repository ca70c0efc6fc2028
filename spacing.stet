// Spaces rows of timed symbols, so that simultaneous ones line up, longer durations get more room
// and wide symbols never collide.

pub module

import ./src/fraction
import ./src/grid { Grid }
import ./src/line { Boundary, least_sizes, springs_between }
import ./src/springs

pub type Fraction = fraction.Fraction
pub type Denominator = fraction.Denominator
pub type Length = grid.Length
pub type Symbol = grid.Symbol
pub type SymbolId = grid.SymbolId
pub type BadSymbol = grid.BadSymbol

pub data Options {
  // The least clear space between two symbols in a row.
  padding: Length = 0,
}

// A line's number, from 0, and a distance from its left edge.
pub data Place { line: Size, x: Int }

pub data Column { time: Fraction, x: Int }

// A line runs from time `start`, at 0, to time `end`, at `width`.
pub data Line { start: Fraction, end: Fraction, width: Int, columns: List<Column> }

// `places[row][index]` is where `rows[row][index]` goes.
pub data Layout { lines: List<Line>, places: List<List<Place>> }

// `needed` is the least width that would do, because of what lies between `start` and `end`.
pub data TooNarrow { needed: Int, start: Fraction, end: Fraction }

pub TooNarrow is Shown {
  fn text(self) -> Text {
    "the symbols from {@start} to {@end} need a width of {@needed}"
  }
}

// Finds a place for each symbol. The symbols in a row may be in any order.
pub fn lay_out(rows: [List<Symbol>], width: Length, options: Options) -> Layout
    fails BadSymbol | TooNarrow {
  merged = Grid(rows, options.padding)
  end_time = merged.end else return Layout { lines: [], places: rows.map(_ => List<Place>()) }
  start = Boundary { time: merged.times[0], column: 0 }
  end = Boundary { time: end_time, column: merged.times.size }
  chain = springs_between(merged, start, end)
  needed = springs.length(chain, least_sizes(chain.size))
  if needed > width { fail TooNarrow { needed, start: start.time, end: end.time } }

  only = set_line(merged, start, end, width)
  places =
    merged.columns.map(row => row.map(column => Place { line: 0, x: only.columns[column].x }))
  Layout { lines: [only], places }
}

fn set_line(merged: Grid, start: Boundary, end: Boundary, width: Length) -> Line {
  chain = springs_between(merged, start, end)
  joints = springs.stretch(chain, least_sizes(chain.size), width)
  columns = List.filled_by(end.column - start.column, at => {
    Column { time: merged.times[start.column + at], x: joints[at + 1] }
  })

  Line { start: start.time, end: end.time, width: joints[chain.size], columns }
}
