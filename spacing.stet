// Spaces rows of timed symbols, so that simultaneous ones line up, longer durations get more room
// and wide symbols never collide.

pub module

part src/rules

import ./src/block { Timetable }
import ./src/boundary { Boundary }
import ./src/breaking { Page }
import ./src/fraction { is_earlier, is_same_time }
import ./src/grid { Grid }
import ./src/line { Setting, set_line }

pub type Fraction = fraction.Fraction
pub type Denominator = fraction.Denominator
pub type Length = grid.Length
pub type Symbol = grid.Symbol
pub type SymbolId = grid.SymbolId
pub type BadSymbol = grid.BadSymbol
pub type Sign = block.Sign
pub type Form = block.Form
pub type ShownSign = block.ShownSign
pub type BadSign = block.BadSign
pub type Column = line.Column
pub type Line = line.Line
pub type LastLine = breaking.LastLine
pub type TooNarrow = breaking.TooNarrow

pub data Options {
  // The room that a gap of one unit of time would ideally get. It decides how much goes on a line.
  unit_space: Length,
  // The times at which a new line may start, in any order.
  breaks: List<Fraction> = [],
  // The least clear space between two symbols in a row, and beside a sign.
  padding: Length = 0,
  last_line: LastLine = :justified,
  // Bar lines, clefs and whatever else takes room but no time, in any order of time.
  signs: List<Sign> = [],
}

// A line's number, from 0, and a distance from its left edge.
pub data Place { line: Size, x: Int }

// `places[row][index]` is where `rows[row][index]` goes.
pub data Layout { lines: List<Line>, places: List<List<Place>> }

// Finds a place for each symbol and sign. The symbols in a row may be in any order.
pub fn lay_out(rows: [List<Symbol>], width: Length, options: Options) -> Layout
    fails BadSymbol | BadSign | TooNarrow {
  claim if succeeds { places_every_symbol(rows, result) }
  claim if succeeds { follows_time(rows, result) }
  claim if succeeds { keeps_rows_apart(rows, options.padding, result) }
  claim if succeeds { spaces_evenly(rows, options.padding, result) }
  claim if succeeds { stays_inside(rows, width, result) }
  claim if succeeds { fills_the_width(width, options.last_line, result) }
  claim if succeeds { breaks_as_permitted(rows, options.breaks, result) }
  claim if succeeds { has_only_used_columns(rows, result) }
  claim if succeeds { spans_the_piece(rows, result) }

  // A bad symbol is never let through, and a refusal is never made up.
  claim if succeeds { has_no_bad_symbol(rows) }
  claim if fails BadSymbol(problem) { grid.is_true_of(rows, problem) }
  claim if fails TooNarrow(problem) {
    width < problem.needed and nothing_is_narrower(rows, options, problem.needed)
  }

  block.check_rows(options.signs, rows.size)
  timetable = Timetable(options.signs, options.padding)
  merged = Grid(rows, timetable)
  end_time = merged.end else return Layout { lines: [], places: rows.map(_ => List<Place>()) }
  permitted = boundary.permitted_boundaries(merged, rows, timetable, options.breaks, end_time)
  page = Page { width, unit_space: options.unit_space, last_line: options.last_line }
  chosen = breaking.choose(merged, permitted, page)
  settings = set_lines(merged, permitted, chosen, page)
  spots = spots_of(merged.times.size, permitted, chosen, settings)
  places = merged.columns.map(row => row.map(column => spots[column]))
  var lines = List<Line>()
  for setting in take settings { lines.push(setting.line) }
  Layout { lines, places }
}

fn set_lines(merged: Grid, permitted: [Boundary], chosen: [Size], page: Page) -> List<Setting> {
  List.filled_by(chosen.size - 1, number => {
    (start, end) = (permitted[chosen[number]], permitted[chosen[number + 1]])

    // Only the last line's width can depend on what's in it.
    width = if number < chosen.size - 2 {
      page.width
    } else {
      page.target(breaking.measure(merged, start, end, page), is_last: true)
    }

    set_line(merged, start, end, width)
  })
}

// The place of each stop. A middle block at a break isn't on any line, and its place means nothing.
fn spots_of(
  count: Size,
  permitted: [Boundary],
  chosen: [Size],
  settings: [Setting],
) -> List<Place> {
  var spots = List.filled(count, Place { line: 0, x: 0 })
  for number, setting in settings {
    first = permitted[chosen[number]].first_stop
    for at, x in setting.xs { spots[first + at] = Place { line: number, x } }
  }

  spots
}
