// Spaces rows of timed symbols, so that simultaneous ones line up, longer durations get more room
// and wide symbols never collide.

pub module

part src/rules, src/sign_rules, src/limit_rules
part src/proofs/evenness
part src/proofs/fitting
part src/proofs/layout
part src/proofs/limit
part src/proofs/refusal
part src/proofs/signs

import ./src/block { Block, Timetable }
import ./src/boundary { Boundary }
import ./src/breaking { Page }
import ./src/counting
import ./src/fraction { is_earlier, is_same_time, same_times_agree, times_are_ordered }
import ./src/grid { Grid }
import ./src/length
import ./src/outline
import ./src/sorted_times { are_in_order, has_time }
import ./src/springs
import ./src/symbol { all_run_forward, is_a_start, is_true_of }
import ./src/time_limit { keeps_to }
import ./src/line {
  Setting, block_at, is_evenly_set, is_moved, is_placement, is_set, left_at, set_line, time_of,
}

pub type Fraction = fraction.Fraction
pub type Denominator = fraction.Denominator
pub type Length = length.Length
pub type Symbol = symbol.Symbol
pub type SymbolId = symbol.SymbolId
pub type BadSymbol = symbol.BadSymbol
pub type Sign = block.Sign
pub type Form = block.Form
pub type ShownSign = block.ShownSign
pub type BadSign = block.BadSign
pub type Column = line.Column
pub type Line = line.Line
pub type LastLine = breaking.LastLine
pub type TooNarrow = breaking.TooNarrow
pub type BadLimit = time_limit.BadLimit
pub type TooLong = time_limit.TooLong

pub data Options {
  // The room that a gap of one unit of time would ideally get. It decides how much goes on a line.
  unit_space: Length,
  // The times at which a new line may start, in any order.
  breaks: List<Fraction> = [],
  // The least clear space between two symbols in a row, and beside a sign.
  padding: Length = 0,
  last_line: LastLine = :justified,
  // Bar lines, clefs and whatever else takes room but no time, in any order of time.
  signs: List<Sign> = [],
  // The longest time that a line may last, from its start to its end. None means no limit.
  max_duration: Fraction? = none,
}

// A line's number, from 0, and a distance from its left edge.
pub data Place { line: Size, x: Int }

// `places[row][index]` is where `rows[row][index]` goes.
pub data Layout { lines: List<Line>, places: List<List<Place>> }

// Finds a place for each symbol and sign. The symbols in a row may be in any order.
pub fn lay_out(rows: [List<Symbol>], width: Length, options: Options) -> Layout
    fails BadSymbol | BadSign | BadLimit | TooLong | TooNarrow {
  claim if succeeds { places_every_symbol(rows, result) }
  claim if succeeds { follows_time(rows, result) }
  claim if succeeds { keeps_rows_apart(rows, options.padding, result) }
  claim if succeeds { spaces_evenly(rows, options.signs, options.padding, result) }
  claim if succeeds { stays_inside(rows, width, result) }
  claim if succeeds { fills_the_width(width, options.last_line, result) }
  claim if succeeds { breaks_as_permitted(rows, options.breaks, result) }
  claim if succeeds { has_only_used_columns(rows, result) }
  claim if succeeds { has_no_empty_line(rows, options, result) }
  claim if succeeds { spans_the_piece(rows, options.signs, result) }
  claim if succeeds { dodges_no_sign(rows, options, result) }
  claim if succeeds { shows_signs(options.signs, options.padding, result) }
  claim if succeeds {
    keeps_signs_clear(rows, options.signs, options.padding, result)
  }

  claim if succeeds { keeps_to_the_limit(options.max_duration, result) }
  claim if succeeds { dodges_no_limit(rows, options, result) }

  // A bad symbol or sign is never let through, and a refusal is never made up.
  claim fails BadSymbol
    or fails BadSign
    or has_no_bad_symbol(rows) and block.are_in_rows(options.signs, rows.size)
  claim fails BadSymbol or fails BadSign or (fails BadLimit) == is_bad_limit(options.max_duration)

  claim if fails BadSign(problem) { block.is_misplaced(options.signs, rows.size, problem) }
  claim if fails BadSymbol(problem) { is_true_of(rows, problem) }
  claim if fails BadLimit(problem) { options.max_duration == problem.limit }
  claim if fails TooLong(problem) {
    is_too_long(rows, options, problem) and nothing_is_legal(rows, options)
  }

  claim if fails TooNarrow(problem) {
    width < problem.needed and nothing_is_narrower(rows, options, problem.needed)
  }

  // What's needed doesn't depend on the width that was asked for.
  claim if fails TooNarrow(problem) {
    prepare(rows, options) returns prepared
      and time_limit.in_force(options.max_duration, prepared.1) returns limit
      and breaking.is_least_width(prepared.0, prepared.1, limit, problem)
  }

  (merged, permitted) = prepare(rows, options)
  proof too_long_stretches_are_refused(rows, options, merged, permitted)
  limit_in_force = time_limit.in_force(options.max_duration, permitted)
  if permitted.is_empty() {
    return Layout { lines: [], places: rows.map(_ => List<Place>()) }
  }

  page = Page {
    width,
    unit_space: options.unit_space,
    last_line: options.last_line,
    limit_in_force,
  }

  proof boundaries_run_in_order(rows, options, merged, permitted)
  proof lines_need_their_room(rows, options, merged, permitted, limit_in_force)
  numbers = breaking.choose(merged, permitted, page)
  chosen = numbers.map(number => permitted[number])
  proof choice_is_sound(rows, options, merged, permitted, limit_in_force, numbers, chosen, width)
  settings = set_lines(merged, chosen, page)
  spots = spots_of(merged, chosen, settings)
  places = merged.columns.map(row => row.map(column => spots[column]))
  spec set = settings
  layout = Layout { lines: lines_of(settings), places }

  proof symbols_are_placed(rows, options, merged, chosen, set, spots, layout)
  proof symbols_follow_time(rows, options, merged, chosen, set, layout)
  proof rows_are_apart(rows, options, merged, chosen, set, layout)
  proof symbols_are_on_their_lines(rows, options, merged, chosen, set, layout)
  proof columns_are_used(rows, options, merged, chosen, set, layout)
  proof lines_have_anchors(rows, options, merged, chosen, set, layout)
  proof signs_are_set(rows, options, merged, chosen, set, layout)
  proof no_line_dodges(rows, options, merged, permitted, limit_in_force, numbers, layout, width)
  proof limit_is_kept(rows, options, merged, permitted, limit_in_force, numbers, layout, width)
  proof gaps_are_even(rows, options, merged, chosen, set, layout)
  layout
}

// Merges the rows, and finds the boundaries that lines may run between. The limit decides which
// breaks count, but nothing here depends on the width. A piece with nothing in it has no
// boundaries.
fn prepare(rows: [List<Symbol>], options: Options) -> (Grid, List<Boundary>)
    fails BadSymbol | BadSign {
  claim if succeeds {
    has_no_bad_symbol(rows) and block.are_in_rows(options.signs, rows.size)
  }

  claim if succeeds { time_limit.are_in_time_order(result.1) }
  claim if succeeds and result.1.size == 0 { outline.is_blank(rows, options.signs) }
  claim if succeeds and result.1.size > 0 {
    are_bounds(rows, options, result.0, result.1)
      and has_all_boundaries(options, result.0, result.1)
  }

  claim if fails BadSign(problem) { block.is_misplaced(options.signs, rows.size, problem) }
  claim if fails BadSymbol(problem) { is_true_of(rows, problem) }

  block.check_rows(options.signs, rows.size)
  timetable = Timetable(options.signs, options.padding)
  merged = Grid(rows, timetable)
  proof symbols_are_sound(rows, options, merged)
  end = merged.end else return (merged, [])
  starts = counting.line_starts(merged.anchors, options.breaks, end, options.max_duration)
  permitted = boundary.boundaries_at(merged, rows, timetable, starts, end)
  prove starts_of(permitted) == starts
  (merged, permitted)
}

fn set_lines(merged: Grid, chosen: [Boundary], page: Page) -> List<Setting> {
  proved require all_fit(merged, chosen, page.width)

  claim result.size == chosen.size - 1 and are_set(merged, chosen, result)
  claim every number, setting in result {
    set = setting.line
    0 <= set.width <= page.width
      and if is_earlier(set.start, set.end)
          and (page.last_line is :justified or number < result.size - 1) {
            set.width == page.width
          }
  }

  var settings = List<Setting>()
  for number in 0..chosen.size - 1 {
    invariant settings.size == number
    invariant every done, setting in settings {
      set = setting.line
      if is_earlier(set.start, set.end)
          and (page.last_line is :justified or done < chosen.size - 2) {
        set.width == page.width
      }
    }

    (start, end) = (chosen[number], chosen[number + 1])

    // Only the last line's width can depend on what's in it.
    width = if number < chosen.size - 2 {
      page.width
    } else {
      page.target(breaking.measure(merged, start, end, page), is_last: true)
    }

    settings.push(set_line(merged, start, end, width))
  }

  settings
}

// The place of each stop. A middle block at a break isn't on any line, and its place means nothing.
fn spots_of(merged: Grid, chosen: [Boundary], settings: [Setting]) -> List<Place> {
  proved require breaking.run_in_order(chosen) and are_set(merged, chosen, settings)

  claim result.size == merged.times.size and are_spots(chosen, settings, result)

  var spots = List.filled(merged.times.size, Place { line: 0, x: 0 })
  for number, setting in settings {
    first = chosen[number].first_stop
    for at, x in setting.xs { spots[first + at] = Place { line: number, x } }
  }

  spots
}

fn lines_of(take settings: List<Setting>) -> List<Line> {
  claim result.size == (old settings).size
  claim every number, set in result { identical(set, (old settings)[number].line) }

  var lines = List<Line>()
  for setting in take settings { lines.push(setting.line) }
  lines
}
