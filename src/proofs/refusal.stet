// Lemmas that lead from any legal layout, however it was made, to a way to fit each section. So if
// a section can't fit, there's no such layout.

part of spacing

proof fn sections_need_their_room(
  rows: [List<Symbol>],
  options: Options,
  merged: Grid,
  permitted: [Boundary],
) {
  require is_grid_of(rows, options.padding, merged), breaking.run_in_order(permitted)
  require permitted[permitted.size - 1].column == merged.times.size
  require breaking.misses_no_break(merged.times, options.breaks, permitted)

  claim every problem: TooNarrow {
    if breaking.is_widest_section(merged, permitted, problem) {
      nothing_is_narrower(rows, options, problem.needed)
    }
  }

  prove every layout: Layout {
    every width: Int {
      every at in 1..permitted.size {
        if is_legal(rows, width, options, layout) {
          breaking.fits_between(merged, permitted[at - 1], permitted[at], width)
        }
      }
    }
  } by {
    spec spots = range_list(0, merged.times.size).map(column => spot_of(merged, layout, column))
    spec (first, end) = (permitted[at - 1].column, permitted[at].column)
    columns_have_spots(rows, options.padding, merged, spots, layout)
    section_is_on_one_line(rows, options, merged, spots, layout, first, end)
    section_fits(rows, width, options.padding, merged, spots, layout, first, end)
  }
}

// The place of some symbol in this column.
spec fn spot_of(merged: Grid, layout: Layout, column: Int) -> Place {
  opaque
  if merged.columns.find_where(columns => columns.any(other => other == column)) is some(row)
      and merged.columns[row].find_where(other => other == column) is some(index)
      and row < layout.places.size
      and index < layout.places[row].size {
    layout.places[row][index]
  } else {
    Place { line: 0, x: 0 }
  }
}

spec fn are_ascending(spots: [Place]) -> Bool {
  every b in 0..spots.size {
    every a in 0..b { comes_before(spots[a], spots[b]) }
  }
}

proof fn columns_have_spots(
  rows: [List<Symbol>],
  padding: Int,
  merged: Grid,
  spots: [Place],
  layout: Layout,
) {
  require is_grid_of(rows, padding, merged), follows_time(rows, layout)
  require spots.size == merged.times.size
  require every column, spot in spots { spot == spot_of(merged, layout, column) }

  claim are_looked_up(merged, spots, layout) and are_ascending(spots)

  prove every row, columns in merged.columns {
    every index, column in columns {
      every other_row, others in merged.columns {
        every other_index, other in others {
          (if column == other {
            layout.places[row][index] == layout.places[other_row][other_index]
          })
            and if column < other {
              comes_before(layout.places[row][index], layout.places[other_row][other_index])
            }
        }
      }
    }
  } by {
    columns_compare(
      merged.times,
      column,
      rows[row][index].start,
      other,
      rows[other_row][other_index].start,
    )
  }
}

proof fn section_is_on_one_line(
  rows: [List<Symbol>],
  options: Options,
  merged: Grid,
  spots: [Place],
  layout: Layout,
  first: Int,
  end: Int,
) {
  require is_grid_of(rows, options.padding, merged),
    are_looked_up(merged, spots, layout),
    are_ascending(spots)
  require breaks_as_permitted(rows, options.breaks, layout), has_only_used_columns(rows, layout)
  require 0 <= first < end <= spots.size
  require breaking.is_unbreakable(merged.times, options.breaks, first, end)
  decreases end

  claim every column in first..end { spots[column].line == spots[first].line }

  if first + 1 < end {
    section_is_on_one_line(rows, options, merged, spots, layout, first, end - 1)
    if spots[end - 2].line < spots[end - 1].line {
      new_line_needs_a_break(rows, options, merged, spots, layout, end - 1)
    }
  }
}

proof fn new_line_needs_a_break(
  rows: [List<Symbol>],
  options: Options,
  merged: Grid,
  spots: [Place],
  layout: Layout,
  column: Int,
) {
  require is_grid_of(rows, options.padding, merged),
    are_looked_up(merged, spots, layout),
    are_ascending(spots)
  require breaks_as_permitted(rows, options.breaks, layout), has_only_used_columns(rows, layout)
  require 0 < column < spots.size, spots[column - 1].line < spots[column].line

  spec number = spots[column].line
  spec time = layout.lines[number].start
  claim options.breaks.has(time) and breaking.is_just_before(merged.times, column, time)

  // The line before isn't empty, so it has the column before.
  prove is_used(rows, layout, number - 1, layout.lines[number - 1].columns[0])

  prove every row, columns in merged.columns {
    every index, other in columns {
      (if other == column { not is_earlier(merged.times[other], time) })
        and if other == column - 1 { is_earlier(merged.times[other], time) }
    }
  } by {
    fraction.times_are_ordered(rows[row][index].start, merged.times[other], time)
  }

  prove grid.is_occupied(merged.columns, column - 1) and grid.is_occupied(merged.columns, column)
}

proof fn section_fits(
  rows: [List<Symbol>],
  width: Int,
  padding: Int,
  merged: Grid,
  spots: [Place],
  layout: Layout,
  first: Int,
  end: Int,
) {
  require is_grid_of(rows, padding, merged),
    are_looked_up(merged, spots, layout),
    are_ascending(spots)
  require keeps_rows_apart(rows, padding, layout), stays_inside(rows, width, layout), padding >= 0
  require 0 <= first < end <= spots.size
  require every column in first..end { spots[column].line == spots[first].line }

  claim line.can_fit(merged.needs[first..end], width)

  prove every column in first..end {
    merged.needs[column].left <= spots[column].x <= width - merged.needs[column].right
  } by {
    prove grid.is_occupied(merged.columns, column)
    prove 0 <= spots[column].x <= width
  }

  prove every column in first..end {
    every rod in merged.needs[column].rods {
      if column - rod.span >= first { spots[column - rod.span].x + rod.length <= spots[column].x }
    }
  } by {
    prove spots[column - rod.span].x < spots[column].x
    prove any row in 0..rows.size {
      grid.needs_rod(rows[row], merged.columns[row], padding, column, rod)
    }
  }

  spec xs = spots[first..end].map(spot => spot.x)
  prove line.are_apart(merged.needs[first..end], xs)
}

// Two symbols that started together would have been given the same column.
proof fn symbols_are_sound(rows: [List<Symbol>], padding: Int, merged: Grid) {
  require merged.describes(rows, padding), grid.all_run_forward(rows)
  require if merged.end is some(last) {
    grid.is_latest_end(rows, last)
  } else {
    every row in rows { row.size == 0 }
  }

  claim has_no_bad_symbol(rows)

  prove every row, symbols in rows {
    every a in 0..symbols.size {
      every b in 0..symbols.size {
        if merged.columns[row][a] < merged.columns[row][b] {
          is_earlier(symbols[a].start, symbols[b].start)
        }
      }
    }
  } by {
    spec (first, second) =
      (merged.times[merged.columns[row][a]], merged.times[merged.columns[row][b]])
    fraction.times_are_ordered(first, symbols[a].start, second)
  }
}
