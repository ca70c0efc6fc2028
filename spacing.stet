// Spaces rows of timed symbols, so that simultaneous ones line up, longer durations get more room
// and wide symbols never collide.

pub module

part src/rules, src/proofs/layout, src/proofs/refusal

import ./src/block { Timetable }
import ./src/breaking { Page }
import ./src/fraction { is_earlier, is_same_time }
import ./src/grid { Grid }
import ./src/line { Boundary, is_evenly_set, is_set, set_line }

pub type Fraction = fraction.Fraction
pub type Denominator = fraction.Denominator
pub type Length = grid.Length
pub type Symbol = grid.Symbol
pub type SymbolId = grid.SymbolId
pub type BadSymbol = grid.BadSymbol
pub type Column = line.Column
pub type Line = line.Line
pub type LastLine = breaking.LastLine
pub type TooNarrow = breaking.TooNarrow

pub data Options {
  // The room that a gap of one unit of time would ideally get. It decides how much goes on a line.
  unit_space: Length,
  // The times at which a new line may start, in any order.
  breaks: List<Fraction> = [],
  // The least clear space between two symbols in a row.
  padding: Length = 0,
  last_line: LastLine = :justified,
}

// A line's number, from 0, and a distance from its left edge.
pub data Place { line: Size, x: Int }

// `places[row][index]` is where `rows[row][index]` goes.
pub data Layout { lines: List<Line>, places: List<List<Place>> }

// Finds a place for each symbol. The symbols in a row may be in any order.
pub fn lay_out(rows: [List<Symbol>], width: Length, options: Options) -> Layout
    fails BadSymbol | TooNarrow {
  claim if succeeds { places_every_symbol(rows, result) }
  claim if succeeds { follows_time(rows, result) }
  claim if succeeds { keeps_rows_apart(rows, options.padding, result) }
  claim if succeeds { spaces_evenly(rows, options.padding, result) }
  claim if succeeds { stays_inside(rows, width, result) }
  claim if succeeds { fills_the_width(width, options.last_line, result) }
  claim if succeeds { breaks_as_permitted(rows, options.breaks, result) }
  claim if succeeds { has_only_used_columns(rows, result) }
  claim if succeeds { spans_the_piece(rows, result) }

  // A bad symbol is never let through, and a refusal is never made up.
  claim if succeeds { has_no_bad_symbol(rows) }
  claim if fails BadSymbol(problem) { grid.is_true_of(rows, problem) }
  claim if fails TooNarrow(problem) {
    width < problem.needed and nothing_is_narrower(rows, options, problem.needed)
  }

  merged = Grid(rows, Timetable([], options.padding))
  proof symbols_are_sound(rows, options.padding, merged)
  end_time = merged.end else return Layout { lines: [], places: rows.map(_ => List<Place>()) }
  permitted = breaking.permitted_boundaries(merged.times, options.breaks, end_time)
  page = Page { width, unit_space: options.unit_space, last_line: options.last_line }
  proof sections_need_their_room(rows, options, merged, permitted)
  chosen = breaking.choose(merged, permitted, page)
  (lines, spots) = set_lines(merged, chosen, page)
  layout = Layout { lines, places: merged.columns.map(row => row.map(column => spots[column])) }

  proof symbols_follow_time(rows, options.padding, merged, spots, layout)
  proof rows_are_apart(rows, options.padding, merged, spots, layout)
  proof symbols_are_on_their_lines(rows, options, merged, chosen, spots, layout)
  proof columns_are_used(rows, options.padding, merged, chosen, spots, layout)
  proof earlier_lines_take_time(rows, options.breaks, layout)
  proof gaps_are_even(rows, options.padding, merged, chosen, spots, layout)
  layout
}

// Returns the lines, and the place of each of the grid's columns.
fn set_lines(merged: Grid, chosen: [Boundary], page: Page) -> (List<Line>, List<Place>) {
  proved require chosen.size > 0 and chosen[0].column == 0
  proved require breaking.all_fit(merged, chosen, page.width)

  claim result.0.size == chosen.size - 1 and are_set(merged, chosen, result.0, result.1)
  claim every set in result.0 { set.width <= page.width }
  claim every number, set in result.0 {
    if is_earlier(set.start, set.end)
        and (page.last_line is :justified or chosen[number + 1].column != merged.times.size) {
      set.width == page.width
    }
  }

  var lines = List<Line>(), spots = List<Place>()
  for number in 0..chosen.size - 1 {
    (start, end) = (chosen[number], chosen[number + 1])
    widths = breaking.measure(merged, start, end, page)
    set = set_line(merged, start, end, page.target(widths, end.column == merged.times.size))
    spots.append(set.columns.map(column => Place { line: number, x: column.x }))
    lines.push(set)
  }

  (lines, spots)
}
