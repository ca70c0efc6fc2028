// Lemmas that lead from what's known of the grid and of each line to the rules for symbols.

part of spacing

spec fn is_grid_of(rows: [List<Symbol>], options: Options, merged: Grid) -> Bool {
  merged.describes(rows, options.signs, options.padding)
    and block.are_in_rows(options.signs, rows.size)
}

// They lead from the piece's start to its end, by breaks that count.
spec fn are_bounds(
  rows: [List<Symbol>],
  options: Options,
  merged: Grid,
  bounds: [Boundary],
) -> Bool {
  last = bounds.size - 1
  is_grid_of(rows, options, merged)
    and boundary.are_boundaries(merged, rows, options.signs, bounds)
    and last > 0
    and merged.anchors.size > 0
    and bounds[0].time == merged.anchors[0]
    and merged.end is some(end)
    and bounds[last].time == end
    and (every b in 0..last {
      not is_earlier(end, bounds[b].time)
        and every a in 0..b { is_earlier(bounds[a].time, bounds[b].time) }
    })
    and every at in 1..last {
      counting.counts(merged.anchors, options.breaks, end, options.max_duration, bounds[at].time)
    }
}

// The boundaries have all the breaks that count.
spec fn has_all_boundaries(options: Options, merged: Grid, permitted: [Boundary]) -> Bool {
  (anchors, limit, starts) = (merged.anchors, options.max_duration, starts_of(permitted))
  merged.end is some(end)
    and counting.are_line_starts(anchors, options.breaks, end, limit, starts)
    and counting.misses_no_break(anchors, options.breaks, end, limit, starts)
}

spec fn starts_of(bounds: [Boundary]) -> [Fraction] {
  bounds[..max(bounds.size - 1, 0)].map(bound => bound.time)
}

// The last line also has whatever starts at its very end.
spec fn has_anchor(anchors: [Fraction], start: Fraction, end: Fraction, is_last: Bool) -> Bool {
  any anchor in anchors {
    not is_earlier(anchor, start) and (is_last or is_earlier(anchor, end))
  }
}

spec fn all_fit(merged: Grid, chosen: [Boundary], width: Int) -> Bool {
  chosen.size > 0 and every number in 0..chosen.size - 1 {
    line.can_fit(merged, chosen[number], chosen[number + 1], width)
      and line.are_packed(merged, chosen[number], chosen[number + 1])
  }
}

// The lines run between the first of the chosen boundaries.
spec fn are_set(merged: Grid, chosen: [Boundary], settings: [Setting]) -> Bool {
  settings.size < chosen.size and every number, setting in settings {
    is_set(setting, merged, chosen[number], chosen[number + 1])
      and is_evenly_set(setting, merged, chosen[number], chosen[number + 1])
  }
}

spec fn are_spots(chosen: [Boundary], settings: [Setting], spots: [Place]) -> Bool {
  settings.size < chosen.size and every number, setting in settings {
    every at, x in setting.xs {
      stop = chosen[number].first_stop + at
      stop < spots.size and spots[stop].line == number and spots[stop].x == x
    }
  }
}

// Line `number` has just the symbols of the stops from `first` on, which are at `xs`.
spec fn holds_symbols(merged: Grid, layout: Layout, number: Int, first: Int, xs: [Int]) -> Bool {
  layout.places.size == merged.columns.size and every row, columns in merged.columns {
    layout.places[row].size == columns.size and every index, stop in columns {
      place = layout.places[row][index]
      if first <= stop < first + xs.size {
        place.line == number and place.x == xs[stop - first]
      } else {
        place.line != number
      }
    }
  }
}

spec fn is_arranged(
  rows: [List<Symbol>],
  options: Options,
  merged: Grid,
  chosen: [Boundary],
  settings: [Setting],
  layout: Layout,
) -> Bool {
  are_bounds(rows, options, merged, chosen)
    and breaking.run_in_order(chosen)
    and are_set(merged, chosen, settings)
    and has_shape(rows, layout)
    and settings.size == chosen.size - 1
    and layout.lines.size == settings.size
    and every number, setting in settings {
      identical(layout.lines[number], setting.line)
        and holds_symbols(merged, layout, number, chosen[number].first_stop, setting.xs)
    }
}

// A line may run between these two boundaries.
spec fn is_frame(
  rows: [List<Symbol>],
  options: Options,
  merged: Grid,
  start: Boundary,
  end: Boundary,
  is_last: Bool,
) -> Bool {
  is_grid_of(rows, options, merged)
    and boundary.is_boundary(merged, rows, options.signs, start, false)
    and boundary.is_boundary(merged, rows, options.signs, end, is_last)
    and start.first_stop <= end.end_stop
    and merged.anchors.size > 0
    and merged.end is some(last)
    and not is_earlier(start.time, merged.anchors[0])
    and not is_earlier(end.time, start.time)
    and if is_last {
      end.time == last
    } else {
      is_earlier(start.time, end.time) and not is_earlier(last, end.time)
    }
}

proof fn anchor_is_between(merged: Grid, start: Fraction, end: Fraction) {
  require has_anchor(merged.anchors, start, end, false)

  claim is_earlier(start, end)
}

proof fn boundaries_frame_a_line(
  rows: [List<Symbol>],
  options: Options,
  merged: Grid,
  bounds: [Boundary],
  a: Int,
  b: Int,
) {
  require are_bounds(rows, options, merged, bounds), 0 <= a < b < bounds.size

  claim is_frame(rows, options, merged, bounds[a], bounds[b], b == bounds.size - 1)

  if b < bounds.size - 1 and bounds[a].first_stop > 0 {
    times_are_ordered(bounds[a].time, merged.times[bounds[a].first_stop - 1], bounds[b].time)
  }
}

proof fn boundaries_run_in_order(
  rows: [List<Symbol>],
  options: Options,
  merged: Grid,
  bounds: [Boundary],
) {
  require are_bounds(rows, options, merged, bounds)

  claim breaking.run_in_order(bounds)

  prove every b in 0..bounds.size {
    every a in 0..b {
      bounds[a].first_stop <= bounds[b].end_stop <= bounds[b].first_stop
    }
  } by {
    boundaries_frame_a_line(rows, options, merged, bounds, a, b)
  }
}

proof fn numbers_ascend(numbers: [Size], count: Int) {
  require 0 <= count <= numbers.size, every at in 1..numbers.size { numbers[at - 1] < numbers[at] }
  decreases count

  claim every b in 0..count {
    every a in 0..b { numbers[a] < numbers[b] }
  }

  if count > 0 { numbers_ascend(numbers, count - 1) }
}

proof fn choice_is_sound(
  rows: [List<Symbol>],
  options: Options,
  merged: Grid,
  permitted: [Boundary],
  limit: Fraction?,
  numbers: [Size],
  chosen: [Boundary],
  width: Int,
) {
  require are_bounds(rows, options, merged, permitted),
    breaking.is_choice(merged, permitted, limit, numbers, width)
  require chosen.size == numbers.size
  require every at, number in numbers {
    number < permitted.size and identical(chosen[at], permitted[number])
  }

  claim are_bounds(rows, options, merged, chosen) and breaking.run_in_order(chosen)
  claim all_fit(merged, chosen, width)

  numbers_ascend(numbers, numbers.size)
}

// A column that's before boundary `count` is on one of the lines before that.
proof fn column_is_on_a_line(
  rows: [List<Symbol>],
  options: Options,
  merged: Grid,
  chosen: [Boundary],
  stop: Int,
  count: Int,
) {
  require are_bounds(rows, options, merged, chosen), 0 <= count < chosen.size
  require 0 <= stop < min(chosen[count].end_stop, merged.blocks.size),
    merged.blocks[stop].width == 0
  decreases count

  claim any number in 0..count {
    chosen[number].first_stop <= stop < chosen[number + 1].end_stop
  }

  if count == 0 {
    prove every row, columns in merged.columns {
      every index, other in columns { not is_earlier(merged.times[other], merged.anchors[0]) }
    } by {
      same_times_agree(merged.times[other], rows[row][index].start, merged.anchors[0])
    }
  } else {
    if stop < chosen[count - 1].first_stop {
      column_is_on_a_line(rows, options, merged, chosen, stop, count - 1)
    }
  }
}

proof fn symbols_are_placed(
  rows: [List<Symbol>],
  options: Options,
  merged: Grid,
  chosen: [Boundary],
  settings: [Setting],
  spots: [Place],
  layout: Layout,
) {
  require are_bounds(rows, options, merged, chosen), breaking.run_in_order(chosen)
  require are_set(merged, chosen, settings), are_spots(chosen, settings, spots)
  require settings.size == chosen.size - 1, layout.lines.size == settings.size
  require every number, set in layout.lines { identical(set, settings[number].line) }
  require layout.places.size == merged.columns.size
  require every row, columns in merged.columns {
    layout.places[row].size == columns.size and every index, stop in columns {
      stop < spots.size and layout.places[row][index] == spots[stop]
    }
  }

  claim is_arranged(rows, options, merged, chosen, settings, layout)

  prove boundary.is_boundary(merged, rows, options.signs, chosen[chosen.size - 1], true)
  prove every columns in merged.columns {
    every stop in columns {
      number = spots[stop].line
      number < settings.size and chosen[number].first_stop <= stop < chosen[number + 1].end_stop
    }
  } by {
    column_is_on_a_line(rows, options, merged, chosen, stop, chosen.size - 1)
  }
}

// What's known of one of the lines.
spec fn is_line(
  rows: [List<Symbol>],
  options: Options,
  merged: Grid,
  chosen: [Boundary],
  settings: [Setting],
  layout: Layout,
  number: Int,
) -> Bool {
  0 <= number < min(settings.size, layout.lines.size)
    and number + 1 < chosen.size
    and is_frame(
      rows,
      options,
      merged,
      chosen[number],
      chosen[number + 1],
      number == layout.lines.size - 1,
    )
    and is_set(settings[number], merged, chosen[number], chosen[number + 1])
    and identical(layout.lines[number], settings[number].line)
    and has_shape(rows, layout)
    and holds_symbols(merged, layout, number, chosen[number].first_stop, settings[number].xs)
}

proof fn pick_line(
  rows: [List<Symbol>],
  options: Options,
  merged: Grid,
  chosen: [Boundary],
  settings: [Setting],
  layout: Layout,
  number: Int,
) {
  require is_arranged(rows, options, merged, chosen, settings, layout),
    0 <= number < layout.lines.size

  claim is_line(rows, options, merged, chosen, settings, layout, number)
}

proof fn columns_compare(
  rows: [List<Symbol>],
  merged: Grid,
  row: Int,
  index: Int,
  other_row: Int,
  other_index: Int,
) {
  require grid.are_stops(merged.times, merged.blocks),
    grid.are_at_columns(rows, merged.times, merged.blocks, merged.columns)
  require 0 <= row < rows.size, 0 <= index < rows[row].size
  require 0 <= other_row < rows.size, 0 <= other_index < rows[other_row].size

  spec a = merged.columns[row][index]
  spec b = merged.columns[other_row][other_index]
  claim is_earlier(rows[row][index].start, rows[other_row][other_index].start) == (a < b)

  same_times_agree(merged.times[a], rows[row][index].start, merged.times[b])
}

// Two symbols that started together would have been given the same column.
proof fn symbols_are_sound(rows: [List<Symbol>], options: Options, merged: Grid) {
  require is_grid_of(rows, options, merged), all_run_forward(rows)

  claim has_no_bad_symbol(rows)

  prove every row, symbols in rows {
    every a in 0..symbols.size {
      every b in 0..a { not is_same_time(symbols[b].start, symbols[a].start) }
    }
  } by {
    prove grid.makes_room_for(merged.needs, symbols, merged.columns[row], options.padding)
    columns_compare(rows, merged, row, a, row, b)
  }
}

proof fn symbols_follow_time(
  rows: [List<Symbol>],
  options: Options,
  merged: Grid,
  chosen: [Boundary],
  settings: [Setting],
  layout: Layout,
) {
  require is_arranged(rows, options, merged, chosen, settings, layout)

  claim follows_time(rows, layout)

  prove every row, symbols in rows {
    every index, symbol in symbols {
      every other_row, others in rows {
        every other_index, other in others {
          place = layout.places[row][index]
          other_place = layout.places[other_row][other_index]
          (if is_same_time(symbol.start, other.start) { place == other_place })
            and if is_earlier(symbol.start, other.start) { comes_before(place, other_place) }
        }
      }
    }
  } by {
    spec (stop, other_stop) = (merged.columns[row][index], merged.columns[other_row][other_index])
    columns_compare(rows, merged, row, index, other_row, other_index)
    columns_compare(rows, merged, other_row, other_index, row, index)
    symbol_is_on_its_line(rows, options, merged, chosen, settings, layout, row, index)
    symbol_is_on_its_line(rows, options, merged, chosen, settings, layout, other_row, other_index)
  }
}

proof fn symbol_is_on_its_line(
  rows: [List<Symbol>],
  options: Options,
  merged: Grid,
  chosen: [Boundary],
  settings: [Setting],
  layout: Layout,
  row: Int,
  index: Int,
) {
  require is_arranged(rows, options, merged, chosen, settings, layout),
    0 <= row < rows.size,
    0 <= index < rows[row].size

  spec number = layout.places[row][index].line
  spec stop = merged.columns[row][index]
  claim is_line(rows, options, merged, chosen, settings, layout, number)
    and stop < merged.blocks.size
    and merged.blocks[stop].width == 0
  claim chosen[number].first_stop <= stop < chosen[number + 1].end_stop
  claim layout.places[row][index].x == settings[number].xs[stop - chosen[number].first_stop]
}

proof fn rows_are_apart(
  rows: [List<Symbol>],
  options: Options,
  merged: Grid,
  chosen: [Boundary],
  settings: [Setting],
  layout: Layout,
) {
  require is_arranged(rows, options, merged, chosen, settings, layout)

  claim keeps_rows_apart(rows, options.padding, layout)

  prove every row, symbols in rows {
    grid.makes_room_for(merged.needs, symbols, merged.columns[row], options.padding)
  }

  prove every row, symbols in rows {
    every a in 0..symbols.size {
      every b in 0..symbols.size {
        if merged.columns[row][a] < merged.columns[row][b]
            and layout.places[row][a].line == layout.places[row][b].line {
          space_between(symbols[a], layout.places[row][a], symbols[b], layout.places[row][b])
            >= options.padding
        }
      }
    }
  } by {
    spec number = layout.places[row][a].line
    pair_is_apart(merged, chosen[number], settings[number].xs, symbols, merged.columns[row], a, b)
  }
}

// Two symbols either have a rod between them, or another symbol that each is clear of.
proof fn pair_is_apart(
  merged: Grid,
  start: Boundary,
  xs: [Int],
  symbols: [Symbol],
  columns: [Size],
  a: Int,
  b: Int,
) {
  require line.are_apart(merged, start, xs),
    grid.makes_room_for(merged.needs, symbols, columns, merged.padding)
  require 0 <= a < columns.size, 0 <= b < columns.size
  require start.first_stop <= columns[a] < columns[b] < start.first_stop + xs.size
  decreases columns[b] - columns[a]

  claim xs[columns[a] - start.first_stop] + symbols[a].right + merged.padding + symbols[b].left
    <= xs[columns[b] - start.first_stop]

  if columns.find_where(column => columns[a] < column < columns[b]) is some(middle) {
    pair_is_apart(merged, start, xs, symbols, columns, a, middle)
    pair_is_apart(merged, start, xs, symbols, columns, middle, b)
  }
}

// A symbol is among a boundary's later stops if it doesn't start before it.
proof fn symbol_meets_boundary(
  rows: [List<Symbol>],
  options: Options,
  merged: Grid,
  bound: Boundary,
  row: Int,
  index: Int,
) {
  require is_grid_of(rows, options, merged),
    boundary.is_boundary(merged, rows, options.signs, bound, false)
  require 0 <= row < rows.size, 0 <= index < rows[row].size

  spec stop = merged.columns[row][index]
  spec is_before = is_earlier(rows[row][index].start, bound.time)
  claim (stop < bound.end_stop) == is_before and (stop < bound.first_stop) == is_before

  same_times_agree(merged.times[stop], rows[row][index].start, bound.time)
}

proof fn symbols_are_on_their_lines(
  rows: [List<Symbol>],
  options: Options,
  merged: Grid,
  chosen: [Boundary],
  settings: [Setting],
  layout: Layout,
) {
  require is_arranged(rows, options, merged, chosen, settings, layout)

  claim places_every_symbol(rows, layout)
  claim breaks_as_permitted(rows, options.breaks, layout)
  claim every width: Int {
    if every set in layout.lines { 0 <= set.width <= width } { stays_inside(rows, width, layout) }
  }

  prove every row, symbols in rows {
    every index, symbol in symbols {
      place = layout.places[row][index]
      set = layout.lines[place.line]
      (any column in set.columns {
        column.x == place.x and is_same_time(column.time, symbol.start)
      })
        and symbol.left <= place.x <= set.width - symbol.right
        and not is_earlier(symbol.start, set.start)
        and (place.line == layout.lines.size - 1 or is_earlier(symbol.start, set.end))
    }
  } by {
    spec (stop, number) = (merged.columns[row][index], layout.places[row][index].line)
    symbol_is_on_its_line(rows, options, merged, chosen, settings, layout, row, index)
    prove grid.has_room(merged.needs, stop, symbol)
    if number < layout.lines.size - 1 {
      symbol_meets_boundary(rows, options, merged, chosen[number + 1], row, index)
    }
  }
}

proof fn columns_are_used(
  rows: [List<Symbol>],
  options: Options,
  merged: Grid,
  chosen: [Boundary],
  settings: [Setting],
  layout: Layout,
) {
  require is_arranged(rows, options, merged, chosen, settings, layout)

  claim has_only_used_columns(rows, layout)

  prove every number, set in layout.lines {
    every at, column in set.columns {
      (at == 0 or set.columns[at - 1].x < column.x) and is_used(rows, layout, number, column)
    }
  } by {
    pick_line(rows, options, merged, chosen, settings, layout, number)
    spec (first, xs) = (chosen[number].first_stop, settings[number].xs)
    prove every k, x in xs {
      if merged.blocks[first + k].width == 0
          and column.time == merged.times[first + k]
          and column.x == x {
        is_used(rows, layout, number, column)
      }
    } by {
      prove grid.is_occupied(merged.columns, first + k)
    }
  }
}

// A line is only left without an anchor by a fallback break.
proof fn neighbors_have_an_anchor(
  rows: [List<Symbol>],
  options: Options,
  merged: Grid,
  bounds: [Boundary],
  at: Int,
) {
  require are_bounds(rows, options, merged, bounds), 0 <= at < bounds.size - 1

  spec (start, end) = (bounds[at].time, bounds[at + 1].time)
  claim is_earlier(start, end) and is_in_sparse_passage(rows, options, start)
    or has_anchor(merged.anchors, start, end, at == bounds.size - 2)
  claim bounds.size == 2 or is_earlier(merged.anchors[0], bounds[bounds.size - 1].time)

  if at > 0 { boundary_counts(rows, options, merged, bounds, at) }
}

proof fn lines_have_anchors(
  rows: [List<Symbol>],
  options: Options,
  merged: Grid,
  chosen: [Boundary],
  settings: [Setting],
  layout: Layout,
) {
  require is_arranged(rows, options, merged, chosen, settings, layout),
    places_every_symbol(rows, layout)

  claim has_no_empty_line(rows, options, layout) and spans_the_piece(rows, options.signs, layout)
  claim every number in 0..layout.lines.size - 1 {
    is_earlier(layout.lines[number].start, layout.lines[number].end)
  } by {
    pick_line(rows, options, merged, chosen, settings, layout, number)
  }

  prove every number, set in layout.lines {
    set.columns.size > 0
      or is_earlier(set.start, set.end) and is_in_sparse_passage(rows, options, set.start)
      or any sign in options.signs {
        not is_earlier(sign.time, set.start)
          and (is_earlier(sign.time, set.end) or layout.lines.size == 1)
      }
  } by {
    spec is_last = number == layout.lines.size - 1
    pick_line(rows, options, merged, chosen, settings, layout, number)
    neighbors_have_an_anchor(rows, options, merged, chosen, number)
    prove every row, symbols in rows {
      every index, symbol in symbols {
        if not is_earlier(symbol.start, set.start)
            and (is_last or is_earlier(symbol.start, set.end)) {
          set.columns.size > 0
        }
      }
    } by {
      symbol_meets_boundary(rows, options, merged, chosen[number], row, index)

      prove layout.places[row][index].line == number
    }
  }
}
