// Lemmas that lead from what's known of the grid and of each line to the rules.

part of spacing

spec fn is_grid_of(rows: [List<Symbol>], padding: Int, merged: Grid) -> Bool {
  merged.describes(rows, padding)
    and grid.are_all_needed(merged.needs, rows, merged.columns, padding)
    and every at in 0..merged.times.size { grid.is_occupied(merged.columns, at) }
}

// The lines run between the first of the chosen boundaries, and `spots` has their columns' places.
spec fn are_set(merged: Grid, chosen: [Boundary], lines: [Line], spots: [Place]) -> Bool {
  lines.size < chosen.size
    and spots.size == chosen[lines.size].column
    and (every number, set in lines { is_set(set, merged, chosen[number], chosen[number + 1]) })
    and (every number, set in lines {
      is_evenly_set(set, merged.needs[chosen[number].column..chosen[number + 1].column])
    })
    and every column, spot in spots {
      spot.line < lines.size
        and chosen[spot.line].column <= column < chosen[spot.line + 1].column
        and spot.x == lines[spot.line].columns[column - chosen[spot.line].column].x
    }
}

// Each symbol has its column's place.
spec fn are_looked_up(merged: Grid, spots: [Place], layout: Layout) -> Bool {
  spots.size == merged.times.size
    and (every spot in spots { spot.line < layout.lines.size })
    and layout.places.size == merged.columns.size
    and every row, columns in merged.columns {
      layout.places[row].size == columns.size and every index, column in columns {
        column < spots.size and layout.places[row][index] == spots[column]
      }
    }
}

spec fn are_spaced(needs: [grid.Needs], spots: [Place]) -> Bool {
  spots.size == needs.size
    and (every b in 0..spots.size {
      every a in 0..b { comes_before(spots[a], spots[b]) }
    })
    and every column, spot in spots {
      every rod in needs[column].rods {
        rod.span > column
          or spots[column - rod.span].line != spot.line
          or spots[column - rod.span].x + rod.length <= spot.x
      }
    }
}

proof fn symbols_follow_time(
  rows: [List<Symbol>],
  padding: Int,
  merged: Grid,
  spots: [Place],
  layout: Layout,
) {
  require merged.describes(rows, padding),
    are_spaced(merged.needs, spots),
    are_looked_up(merged, spots, layout)

  claim follows_time(rows, layout)

  prove every row, symbols in rows {
    every index, symbol in symbols {
      every other_row, others in rows {
        every other_index, other in others {
          is_earlier(symbol.start, other.start)
            == (merged.columns[row][index] < merged.columns[other_row][other_index])
        }
      }
    }
  }
}

proof fn columns_compare(times: [Fraction], a: Int, at_a: Fraction, b: Int, at_b: Fraction) {
  require grid.are_in_order(times), 0 <= a < times.size, 0 <= b < times.size
  require is_same_time(times[a], at_a), is_same_time(times[b], at_b)

  claim is_earlier(at_a, at_b) == (a < b)
}

proof fn rows_are_apart(
  rows: [List<Symbol>],
  padding: Int,
  merged: Grid,
  spots: [Place],
  layout: Layout,
) {
  require merged.describes(rows, padding),
    are_spaced(merged.needs, spots),
    are_looked_up(merged, spots, layout)
  require padding >= 0

  claim keeps_rows_apart(rows, padding, layout)

  prove every row, symbols in rows {
    every a in 0..symbols.size {
      every b in 0..symbols.size {
        if merged.columns[row][a] < merged.columns[row][b]
            and layout.places[row][a].line == layout.places[row][b].line {
          space_between(symbols[a], layout.places[row][a], symbols[b], layout.places[row][b])
            >= padding
        }
      }
    }
  } by {
    pair_is_apart(merged.needs, spots, symbols, merged.columns[row], padding, a, b)
  }
}

// Two symbols either have a rod between them, or another symbol that each is clear of.
proof fn pair_is_apart(
  needs: [grid.Needs],
  spots: [Place],
  symbols: [Symbol],
  columns: [Size],
  padding: Int,
  a: Int,
  b: Int,
) {
  require are_spaced(needs, spots), grid.covers(needs, symbols, columns, padding), padding >= 0
  require 0 <= a < columns.size, 0 <= b < columns.size, columns[a] < columns[b]
  require spots[columns[a]].line == spots[columns[b]].line
  decreases columns[b] - columns[a]

  claim space_between(symbols[a], spots[columns[a]], symbols[b], spots[columns[b]]) >= padding

  if columns.find_where(column => columns[a] < column < columns[b]) is some(middle) {
    pair_is_apart(needs, spots, symbols, columns, padding, a, middle)
    pair_is_apart(needs, spots, symbols, columns, padding, middle, b)
  }
}

proof fn symbols_are_on_their_lines(
  rows: [List<Symbol>],
  options: Options,
  merged: Grid,
  chosen: [Boundary],
  spots: [Place],
  layout: Layout,
) {
  require merged.describes(rows, options.padding), are_looked_up(merged, spots, layout)
  require are_set(merged, chosen, layout.lines, spots), layout.lines.size == chosen.size - 1
  require breaking.run_in_order(chosen),
    chosen[0].column == 0,
    merged.times.size > 0,
    chosen[0].time == merged.times[0]
  require every boundary in chosen {
    breaking.is_permitted(merged.times, options.breaks, boundary)
  }

  claim places_every_symbol(rows, layout)
  claim breaks_as_permitted(rows, options.breaks, layout)
  claim every width: Int {
    if every set in layout.lines { set.width <= width } { stays_inside(rows, width, layout) }
  }

  prove every row, symbols in rows {
    every index, symbol in symbols {
      place = layout.places[row][index]
      set = layout.lines[place.line]
      (any column in set.columns {
        column.x == place.x and is_same_time(column.time, symbol.start)
      })
        and symbol.left <= place.x <= set.width - symbol.right
        and not is_earlier(symbol.start, set.start)
        and (place.line == layout.lines.size - 1 or is_earlier(symbol.start, set.end))
    }
  } by {
    spec column = merged.columns[row][index]
    spec number = spots[column].line
    spec (start, end) = (chosen[number], chosen[number + 1])
    prove is_set(layout.lines[number], merged, start, end)
    prove layout.lines[number].columns[column - start.column].time == merged.times[column]
    prove grid.has_room(merged.needs, column, symbol)
    if number < layout.lines.size - 1 {
      columns_compare(
        merged.times,
        end.column - 1,
        merged.times[end.column - 1],
        column,
        symbol.start,
      )
    }
  }
}

proof fn columns_are_used(
  rows: [List<Symbol>],
  padding: Int,
  merged: Grid,
  chosen: [Boundary],
  spots: [Place],
  layout: Layout,
) {
  require is_grid_of(rows, padding, merged), are_looked_up(merged, spots, layout)
  require are_set(merged, chosen, layout.lines, spots), breaking.run_in_order(chosen)

  claim has_only_used_columns(rows, layout)

  prove has_shape(rows, layout)
  prove every number, set in layout.lines {
    every at, column in set.columns { is_used(rows, layout, number, column) }
  } by {
    spec shared = chosen[number].column + at
    prove grid.is_occupied(merged.columns, shared)
  }
}

// A line before the last has a symbol that starts before its end.
proof fn earlier_lines_take_time(rows: [List<Symbol>], breaks: [Fraction], layout: Layout) {
  require breaks_as_permitted(rows, breaks, layout), has_only_used_columns(rows, layout)

  claim every number in 0..layout.lines.size - 1 {
    is_earlier(layout.lines[number].start, layout.lines[number].end)
  }
}

proof fn gaps_are_even(
  rows: [List<Symbol>],
  padding: Int,
  merged: Grid,
  chosen: [Boundary],
  spots: [Place],
  layout: Layout,
) {
  require is_grid_of(rows, padding, merged)
  require are_set(merged, chosen, layout.lines, spots), breaking.run_in_order(chosen)
  require are_looked_up(merged, spots, layout)

  claim spaces_evenly(rows, padding, layout)

  prove every number, set in layout.lines {
    every a in 0..=set.columns.size {
      every b in 0..=set.columns.size {
        if set.favors(a, b) { is_forced_wider(rows, padding, layout, number, a, b) }
      }
    }
  } by {
    spec (start, end) = (chosen[number], chosen[number + 1])
    spec needs = merged.needs[start.column..end.column]
    prove line.is_held_open(set, needs, a, b)

    prove every from in 0..=a {
      every to in a + 1..=set.columns.size + 1 {
        if line.has_no_slack(set, needs, from, to) {
          collide(rows, padding, layout, number, from, to)
        }
      }
    } by {
      need_is_a_collision(rows, padding, merged, spots, layout, number, start, end, from, to)
    }
  }
}

// A need with no slack belongs to symbols that touch.
proof fn need_is_a_collision(
  rows: [List<Symbol>],
  padding: Int,
  merged: Grid,
  spots: [Place],
  layout: Layout,
  number: Int,
  start: Boundary,
  end: Boundary,
  from: Int,
  to: Int,
) {
  require is_grid_of(rows, padding, merged), are_looked_up(merged, spots, layout)
  require 0 <= number < layout.lines.size, is_set(layout.lines[number], merged, start, end)
  require every k, column in layout.lines[number].columns {
    spots[start.column + k].line == number and spots[start.column + k].x == column.x
  }

  require line.has_no_slack(layout.lines[number], merged.needs[start.column..end.column], from, to)

  claim collide(rows, padding, layout, number, from, to)

  if from == 0 {
    spec column = start.column + to - 1
    prove grid.is_occupied(merged.columns, column)
  }
}
