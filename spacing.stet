// Spaces rows of timed symbols, so that simultaneous ones line up, longer durations get more room
// and wide symbols never collide.

pub module

import ./src/breaking { Page }
import ./src/fraction
import ./src/grid { Grid }
import ./src/line { Boundary, least_sizes, springs_between }
import ./src/springs

pub type Fraction = fraction.Fraction
pub type Denominator = fraction.Denominator
pub type Length = grid.Length
pub type Symbol = grid.Symbol
pub type SymbolId = grid.SymbolId
pub type BadSymbol = grid.BadSymbol
pub type LastLine = breaking.LastLine
pub type TooNarrow = breaking.TooNarrow

pub data Options {
  // The room that a gap of one unit of time would ideally get. It decides how much goes on a line.
  unit_space: Length,
  // The times at which a new line may start, in any order.
  breaks: List<Fraction> = [],
  // The least clear space between two symbols in a row.
  padding: Length = 0,
  last_line: LastLine = :justified,
}

// A line's number, from 0, and a distance from its left edge.
pub data Place { line: Size, x: Int }

pub data Column { time: Fraction, x: Int }

// A line runs from time `start`, at 0, to time `end`, at `width`.
pub data Line { start: Fraction, end: Fraction, width: Int, columns: List<Column> }

// `places[row][index]` is where `rows[row][index]` goes.
pub data Layout { lines: List<Line>, places: List<List<Place>> }

// Finds a place for each symbol. The symbols in a row may be in any order.
pub fn lay_out(rows: [List<Symbol>], width: Length, options: Options) -> Layout
    fails BadSymbol | TooNarrow {
  merged = Grid(rows, options.padding)
  end_time = merged.end else return Layout { lines: [], places: rows.map(_ => List<Place>()) }
  permitted = breaking.permitted_boundaries(merged.times, options.breaks, end_time)
  page = Page { width, unit_space: options.unit_space, last_line: options.last_line }
  chosen = breaking.choose(merged, permitted, page)

  var lines = List<Line>(), column_places = List<Place>()
  for number in 0..chosen.size - 1 {
    set = set_line(merged, chosen[number], chosen[number + 1], page)
    for column in set.columns { column_places.push(Place { line: number, x: column.x }) }
    lines.push(set)
  }

  Layout { lines, places: merged.columns.map(row => row.map(column => column_places[column])) }
}

fn set_line(merged: Grid, start: Boundary, end: Boundary, page: Page) -> Line {
  width = page.target(breaking.measure(merged, start, end, page), end.column == merged.times.size)
  chain = springs_between(merged, start, end)
  joints = springs.stretch(chain, least_sizes(chain.size), width)
  columns = List.filled_by(end.column - start.column, at => {
    Column { time: merged.times[start.column + at], x: joints[at + 1] }
  })

  Line { start: start.time, end: end.time, width: joints[chain.size], columns }
}
