// What `lay_out` is proved to do, in terms of just its input and its result.

part of spacing

// Each symbol is at a column that has its start time.
pub spec fn places_every_symbol(rows: [List<Symbol>], layout: Layout) -> Bool {
  has_shape(rows, layout) and every row, symbols in rows {
    every index, symbol in symbols {
      place = layout.places[row][index]
      any column in layout.lines[place.line].columns {
        column.x == place.x and is_same_time(column.time, symbol.start)
      }
    }
  }
}

// No line is empty, its columns run from left to right, and each has a symbol that starts then.
pub spec fn has_only_used_columns(rows: [List<Symbol>], layout: Layout) -> Bool {
  has_shape(rows, layout) and every number, set in layout.lines {
    set.columns.size > 0 and every at, column in set.columns {
      (at == 0 or set.columns[at - 1].x < column.x) and is_used(rows, layout, number, column)
    }
  }
}

spec fn is_used(rows: [List<Symbol>], layout: Layout, number: Int, column: Column) -> Bool {
  has_shape(rows, layout) and any row in 0..rows.size {
    any index in 0..rows[row].size {
      place = layout.places[row][index]
      place.line == number
        and place.x == column.x
        and is_same_time(column.time, rows[row][index].start)
    }
  }
}

// The first line starts with its first column, and the last ends when the last symbol does.
pub spec fn spans_the_piece(rows: [List<Symbol>], layout: Layout) -> Bool {
  lines = layout.lines
  lines.size == 0
    or lines[0].columns.size > 0
      and lines[0].start == lines[0].columns[0].time
      and grid.is_latest_end(rows, lines[lines.size - 1].end)
}

// Symbols that start together share a place, and one that starts later comes after.
pub spec fn follows_time(rows: [List<Symbol>], layout: Layout) -> Bool {
  has_shape(rows, layout) and every row, symbols in rows {
    every index, symbol in symbols {
      every other_row, others in rows {
        every other_index, other in others {
          place = layout.places[row][index]
          other_place = layout.places[other_row][other_index]
          (if is_same_time(symbol.start, other.start) { place == other_place })
            and if is_earlier(symbol.start, other.start) { comes_before(place, other_place) }
        }
      }
    }
  }
}

// Any two symbols in a row are on different lines, or have at least the padding between them.
pub spec fn keeps_rows_apart(rows: [List<Symbol>], padding: Int, layout: Layout) -> Bool {
  has_shape(rows, layout) and every row, symbols in rows {
    places = layout.places[row]
    every a in 0..symbols.size {
      every b in 0..symbols.size {
        a == b
          or places[a].line != places[b].line
          or space_between(symbols[a], places[a], symbols[b], places[b]) >= padding
          or space_between(symbols[b], places[b], symbols[a], places[a]) >= padding
      }
    }
  }
}

// A gap is at most a unit wider than any on its line that lasts as long, unless it's forced to be.
// The gaps between the columns and the line's edges count too.
pub spec fn spaces_evenly(rows: [List<Symbol>], padding: Int, layout: Layout) -> Bool {
  every number, set in layout.lines {
    every a in 0..=set.columns.size {
      every b in 0..=set.columns.size {
        if set.favors(a, b) { is_forced_wider(rows, padding, layout, number, a, b) }
      }
    }
  }
}

// Gap a couldn't give a unit to gap b, because a collision spans a and not b.
spec fn is_forced_wider(
  rows: [List<Symbol>],
  padding: Int,
  layout: Layout,
  number: Int,
  a: Int,
  b: Int,
) -> Bool {
  0 <= number < layout.lines.size and any from in 0..=a {
    any to in a + 1..=layout.lines[number].columns.size + 1 {
      not (from <= b < to) and collide(rows, padding, layout, number, from, to)
    }
  }
}

// These two joints of a line can't come any closer. Either one is an edge, which a symbol at the
// other touches, or they have two symbols of one row with only the padding between them.
spec fn collide(
  rows: [List<Symbol>],
  padding: Int,
  layout: Layout,
  number: Int,
  from: Int,
  to: Int,
) -> Bool {
  has_shape(rows, layout) and 0 <= number < layout.lines.size and any row in 0..rows.size {
    (symbols, places, set) = (rows[row], layout.places[row], layout.lines[number])
    any a in 0..symbols.size {
      if from == 0 {
        is_at(places[a], number, set, to) and places[a].x == symbols[a].left
      } else if to > set.columns.size {
        is_at(places[a], number, set, from) and places[a].x + symbols[a].right == set.width
      } else {
        is_at(places[a], number, set, from) and any b in 0..symbols.size {
          is_at(places[b], number, set, to)
            and space_between(symbols[a], places[a], symbols[b], places[b]) == padding
        }
      }
    }
  }
}

spec fn is_at(place: Place, number: Int, set: Line, joint: Int) -> Bool {
  0 < joint <= set.columns.size and place.line == number and place.x == set.x_at(joint)
}

// No symbol reaches past an edge of its line, and no line is wider than was asked for.
pub spec fn stays_inside(rows: [List<Symbol>], width: Int, layout: Layout) -> Bool {
  has_shape(rows, layout)
    and (every set in layout.lines { set.width <= width })
    and every row, symbols in rows {
      every index, symbol in symbols {
        place = layout.places[row][index]
        symbol.left <= place.x <= layout.lines[place.line].width - symbol.right
      }
    }
}

// Every line is as wide as was asked for, except for a last one that's natural or takes no time.
pub spec fn fills_the_width(width: Int, last_line: LastLine, layout: Layout) -> Bool {
  every number, set in layout.lines {
    set.width == width
      or number == layout.lines.size - 1
        and (last_line is :natural or not is_earlier(set.start, set.end))
  }
}

// Lines meet at permitted times, and each symbol is on the line whose time it starts in.
pub spec fn breaks_as_permitted(rows: [List<Symbol>], breaks: [Fraction], layout: Layout) -> Bool {
  lines = layout.lines
  has_shape(rows, layout)
    and (every number in 1..lines.size {
      breaks.has(lines[number].start) and lines[number - 1].end == lines[number].start
    })
    and every row, symbols in rows {
      every index, symbol in symbols {
        number = layout.places[row][index].line
        not is_earlier(symbol.start, lines[number].start)
          and (number == lines.size - 1 or is_earlier(symbol.start, lines[number].end))
      }
    }
}

// Each symbol has a start to itself in its row, and runs forward to an end that a Fraction holds.
pub spec fn has_no_bad_symbol(rows: [List<Symbol>]) -> Bool {
  every symbols in rows {
    every index, symbol in symbols {
      symbol.duration.numerator >= 0
        and (any end: Fraction { fraction.is_sum(symbol.start, symbol.duration, end) })
        and every other in 0..index { not is_same_time(symbols[other].start, symbol.start) }
    }
  }
}

// Every layout that keeps the rules on order, overlap and breaks is at least `needed` wide, however
// unevenly it's spaced.
pub spec fn nothing_is_narrower(rows: [List<Symbol>], options: Options, needed: Int) -> Bool {
  every layout: Layout {
    every width: Int {
      if is_legal(rows, width, options, layout) { needed <= width }
    }
  }
}

// A caller who's told what width is needed isn't refused again at that width, or at a larger one.
pub proof fn needed_is_enough(
  rows: [List<Symbol>],
  width: Length,
  wider: Length,
  options: Options,
) {
  claim if lay_out(rows, width, options) fails TooNarrow(problem) and problem.needed <= wider {
    not (lay_out(rows, wider, options) fails)
  }
}

spec fn is_legal(rows: [List<Symbol>], width: Int, options: Options, layout: Layout) -> Bool {
  follows_time(rows, layout)
    and keeps_rows_apart(rows, options.padding, layout)
    and stays_inside(rows, width, layout)
    and breaks_as_permitted(rows, options.breaks, layout)
    and has_only_used_columns(rows, layout)
}

spec fn has_shape(rows: [List<Symbol>], layout: Layout) -> Bool {
  layout.places.size == rows.size and every row, places in layout.places {
    places.size == rows[row].size and every place in places { place.line < layout.lines.size }
  }
}

spec fn comes_before(a: Place, b: Place) -> Bool {
  a.line < b.line or a.line == b.line and a.x < b.x
}

spec fn space_between(
  first: Symbol,
  first_place: Place,
  second: Symbol,
  second_place: Place,
) -> Int {
  (second_place.x - second.left) - (first_place.x + first.right)
}
