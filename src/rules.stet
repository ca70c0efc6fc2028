// What `lay_out` is proved to do, in terms of just its input and its result.

part of spacing

// Each symbol is at a column that has its start time.
pub spec fn places_every_symbol(rows: [List<Symbol>], layout: Layout) -> Bool {
  has_shape(rows, layout) and every row, symbols in rows {
    every index, symbol in symbols {
      place = layout.places[row][index]
      any column in layout.lines[place.line].columns {
        column.x == place.x and is_same_time(column.time, symbol.start)
      }
    }
  }
}

// A line's columns run from left to right, and each has a symbol that starts then.
pub spec fn has_only_used_columns(rows: [List<Symbol>], layout: Layout) -> Bool {
  has_shape(rows, layout) and every number, set in layout.lines {
    every at, column in set.columns {
      (at == 0 or set.columns[at - 1].x < column.x) and is_used(rows, layout, number, column)
    }
  }
}

spec fn is_used(rows: [List<Symbol>], layout: Layout, number: Int, column: Column) -> Bool {
  has_shape(rows, layout) and any row in 0..rows.size {
    any index in 0..rows[row].size {
      place = layout.places[row][index]
      place.line == number
        and place.x == column.x
        and is_same_time(column.time, rows[row][index].start)
    }
  }
}

// Each line has a column, or else the time of a sign, which may be at its end if it's the only
// line. Only one that takes time, and starts inside a sparse passage, may have neither.
pub spec fn has_no_empty_line(rows: [List<Symbol>], options: Options, layout: Layout) -> Bool {
  every set in layout.lines {
    set.columns.size > 0
      or is_earlier(set.start, set.end) and is_in_sparse_passage(rows, options, set.start)
      or any sign in options.signs {
        not is_earlier(sign.time, set.start)
          and (is_earlier(sign.time, set.end) or layout.lines.size == 1)
      }
  }
}

// The first line starts at the earliest start or sign, and the last ends at the latest end or sign.
pub spec fn spans_the_piece(rows: [List<Symbol>], signs: [Sign], layout: Layout) -> Bool {
  lines = layout.lines
  if lines.size == 0 { return outline.is_blank(rows, signs) }
  outline.starts_the_piece(rows, signs, lines[0].start)
    and outline.ends_the_piece(rows, signs, lines[lines.size - 1].end)
}

// Symbols that start together share a place, and one that starts later comes after.
pub spec fn follows_time(rows: [List<Symbol>], layout: Layout) -> Bool {
  has_shape(rows, layout) and every row, symbols in rows {
    every index, symbol in symbols {
      every other_row, others in rows {
        every other_index, other in others {
          place = layout.places[row][index]
          other_place = layout.places[other_row][other_index]
          (if is_same_time(symbol.start, other.start) { place == other_place })
            and if is_earlier(symbol.start, other.start) { comes_before(place, other_place) }
        }
      }
    }
  }
}

// Any two symbols in a row are on different lines, or have at least the padding between them.
pub spec fn keeps_rows_apart(rows: [List<Symbol>], padding: Int, layout: Layout) -> Bool {
  has_shape(rows, layout) and every row, symbols in rows {
    places = layout.places[row]
    every a in 0..symbols.size {
      every b in 0..symbols.size {
        a == b
          or places[a].line != places[b].line
          or space_between(symbols[a], places[a], symbols[b], places[b]) >= padding
          or space_between(symbols[b], places[b], symbols[a], places[a]) >= padding
      }
    }
  }
}

// A column, the middle signs of one time, or an edge of a line with the signs that are there.
spec data Joint { time: Fraction, left: Int, right: Int }

// All of a line's joints, from left to right. Gap n follows joint n.
spec data Joints { all: [Joint] }

// A gap is at most a unit wider than any on its line that lasts as long, unless it's forced to be.
// The gaps beside the line's signs and edges count too.
pub spec fn spaces_evenly(
  rows: [List<Symbol>],
  signs: [Sign],
  padding: Int,
  layout: Layout,
) -> Bool {
  every number in 0..layout.lines.size {
    any joints: Joints { is_even(rows, signs, padding, layout, number, joints) }
  }
}

spec fn is_even(
  rows: [List<Symbol>],
  signs: [Sign],
  padding: Int,
  layout: Layout,
  number: Int,
  joints: Joints,
) -> Bool {
  0 <= number < layout.lines.size
    and are_joints_of(signs, layout.lines[number], joints.all)
    and every a in 0..joints.all.size - 1 {
      every b in 0..joints.all.size - 1 {
        if favors(joints.all, a, b) {
          is_forced_wider(rows, signs, padding, layout, number, joints.all, a, b)
        }
      }
    }
}

// There's only one such list: it has every column and sign, has nothing else, and repeats nothing.
spec fn are_joints_of(signs: [Sign], set: Line, joints: [Joint]) -> Bool {
  last = joints.size - 1
  last > 0
    and joints[0].time == set.start
    and joints[0].left == 0
    and joints[last].time == set.end
    and joints[last].right == set.width
    and (every at, joint in joints {
      if joint.left == joint.right {
        at == 0 or at == last or is_a_column(set, joint)
      } else {
        is_made_of_signs(set, joint)
      }
    })
    and (every column in set.columns {
      any at in 1..last {
        joints[at].time == column.time
          and joints[at].left == column.x
          and joints[at].right == column.x
      }
    })
    and (every shown in set.signs {
      shown.number < signs.size and any at in 0..=last {
        holds_sign(joints[at], shown)
          and is_same_time(signs[shown.number].time, joints[at].time)
          and shown.form == form_at(at, last)
      }
    })
    and every b in 0..=last {
      every a in 0..b {
        joints[a].right <= joints[b].left
          and (a == 0
            or b == last
            or is_earlier(joints[a].time, joints[b].time)
            or joints[a].left < joints[a].right and joints[b].left == joints[b].right)
      }
    }
}

spec fn form_at(joint: Int, last: Int) -> Form {
  if joint == 0 { :opening } else if joint < last { :middle } else { :closing }
}

spec fn is_a_column(set: Line, joint: Joint) -> Bool {
  any column in set.columns { column.time == joint.time and column.x == joint.left }
}

spec fn is_made_of_signs(set: Line, joint: Joint) -> Bool {
  (any shown in set.signs { holds_sign(joint, shown) and shown.x == joint.left })
    and any shown in set.signs {
      holds_sign(joint, shown) and shown.x + shown.width == joint.right
    }
}

spec fn holds_sign(joint: Joint, shown: ShownSign) -> Bool {
  joint.left <= shown.x and shown.x + shown.width <= joint.right
}

// Gap a is over a unit wider than gap b, though it lasts no longer.
spec fn favors(joints: [Joint], a: Int, b: Int) -> Bool {
  0 <= a < joints.size - 1
    and 0 <= b < joints.size - 1
    and fraction.is_no_longer(
      joints[a].time,
      joints[a + 1].time,
      joints[b].time,
      joints[b + 1].time,
    )
    and joints[a + 1].left - joints[a].right > joints[b + 1].left - joints[b].right + 1
}

// Gap a couldn't give a unit to gap b, because a collision spans a and not b.
spec fn is_forced_wider(
  rows: [List<Symbol>],
  signs: [Sign],
  padding: Int,
  layout: Layout,
  number: Int,
  joints: [Joint],
  a: Int,
  b: Int,
) -> Bool {
  any from in 0..=a {
    any to in a + 1..joints.size {
      not (from <= b < to) and collide(rows, signs, padding, layout, number, joints, from, to)
    }
  }
}

// These two joints of a line can't come any closer.
spec fn collide(
  rows: [List<Symbol>],
  signs: [Sign],
  padding: Int,
  layout: Layout,
  number: Int,
  joints: [Joint],
  from: Int,
  to: Int,
) -> Bool {
  0 <= number < layout.lines.size
    and 0 <= from < to < joints.size
    and (symbols_collide(rows, padding, layout, number, joints, from, to)
      or sign_collides(rows, signs, padding, layout, number, joints, from, to)
      or sign_collides(rows, signs, padding, layout, number, joints, to, from)
      or signs_collide(layout.lines[number], padding, joints[from], joints[to]))
}

// Either one joint is an edge, which a symbol at the other touches, or they have two symbols of one
// row with only the padding between them.
spec fn symbols_collide(
  rows: [List<Symbol>],
  padding: Int,
  layout: Layout,
  number: Int,
  joints: [Joint],
  from: Int,
  to: Int,
) -> Bool {
  has_shape(rows, layout) and 0 <= number < layout.lines.size and any row in 0..rows.size {
    (symbols, places, set) = (rows[row], layout.places[row], layout.lines[number])
    any a in 0..symbols.size {
      if from == 0 {
        is_at(places[a], number, joints, to) and places[a].x == symbols[a].left
      } else if to == joints.size - 1 {
        is_at(places[a], number, joints, from) and places[a].x + symbols[a].right == set.width
      } else {
        is_at(places[a], number, joints, from) and any b in 0..symbols.size {
          is_at(places[b], number, joints, to)
            and space_between(symbols[a], places[a], symbols[b], places[b]) == padding
        }
      }
    }
  }
}

// A sign at one joint has only the padding between it and a symbol of its rows at the other.
spec fn sign_collides(
  rows: [List<Symbol>],
  signs: [Sign],
  padding: Int,
  layout: Layout,
  number: Int,
  joints: [Joint],
  at: Int,
  other: Int,
) -> Bool {
  has_shape(rows, layout)
    and 0 <= number < layout.lines.size
    and 0 <= at < joints.size
    and any shown in layout.lines[number].signs {
      holds_sign(joints[at], shown)
        and shown.number < signs.size
        and any row in signs[shown.number].rows {
          0 <= row < rows.size and any index in 0..rows[row].size {
            place = layout.places[row][index]
            is_at(place, number, joints, other)
              and space_beside(shown, rows[row][index], place, other < at) == padding
          }
        }
    }
}

spec fn signs_collide(set: Line, padding: Int, from: Joint, to: Joint) -> Bool {
  any first in set.signs {
    any second in set.signs {
      holds_sign(from, first)
        and holds_sign(to, second)
        and first.x + first.width + padding == second.x
    }
  }
}

spec fn is_at(place: Place, number: Int, joints: [Joint], at: Int) -> Bool {
  0 < at < joints.size - 1
    and place.line == number
    and joints[at].left == place.x
    and joints[at].right == place.x
}

// No symbol reaches past an edge of its line, and no line is wider than was asked for.
pub spec fn stays_inside(rows: [List<Symbol>], width: Int, layout: Layout) -> Bool {
  has_shape(rows, layout)
    and (every set in layout.lines { 0 <= set.width <= width })
    and every row, symbols in rows {
      every index, symbol in symbols {
        place = layout.places[row][index]
        symbol.left <= place.x <= layout.lines[place.line].width - symbol.right
      }
    }
}

// Every line is as wide as was asked for, except for a last one that's natural or takes no time.
pub spec fn fills_the_width(width: Int, last_line: LastLine, layout: Layout) -> Bool {
  every number, set in layout.lines {
    set.width == width
      or number == layout.lines.size - 1
        and (last_line is :natural or not is_earlier(set.start, set.end))
  }
}

// Lines meet at permitted times, and each symbol is on the line whose time it starts in.
pub spec fn breaks_as_permitted(rows: [List<Symbol>], breaks: [Fraction], layout: Layout) -> Bool {
  lines = layout.lines
  has_shape(rows, layout)
    and (every number in 1..lines.size {
      breaks.has(lines[number].start) and lines[number - 1].end == lines[number].start
    })
    and every row, symbols in rows {
      every index, symbol in symbols {
        number = layout.places[row][index].line
        not is_earlier(symbol.start, lines[number].start)
          and (number == lines.size - 1 or is_earlier(symbol.start, lines[number].end))
      }
    }
}

// Each symbol has a start to itself in its row, and runs forward to an end that a Fraction holds.
pub spec fn has_no_bad_symbol(rows: [List<Symbol>]) -> Bool {
  every symbols in rows {
    every index, symbol in symbols {
      symbol.duration.numerator >= 0
        and (any end: Fraction { fraction.is_sum(symbol.start, symbol.duration, end) })
        and every other in 0..index { not is_same_time(symbols[other].start, symbol.start) }
    }
  }
}

// Every layout that keeps the rules on order, overlap, signs, breaks and time is at least `needed`
// wide, however unevenly it's spaced.
pub spec fn nothing_is_narrower(rows: [List<Symbol>], options: Options, needed: Int) -> Bool {
  every layout: Layout {
    every width: Int {
      if is_legal(rows, width, options, layout) { needed <= width }
    }
  }
}

// A caller who's told what width is needed isn't refused again at that width, or at a larger one.
pub proof fn needed_is_enough(
  rows: [List<Symbol>],
  width: Length,
  wider: Length,
  options: Options,
) {
  claim if lay_out(rows, width, options) fails TooNarrow(problem) and problem.needed <= wider {
    not (lay_out(rows, wider, options) fails)
  }
}

spec fn is_legal(rows: [List<Symbol>], width: Int, options: Options, layout: Layout) -> Bool {
  follows_time(rows, layout)
    and keeps_rows_apart(rows, options.padding, layout)
    and stays_inside(rows, width, layout)
    and breaks_as_permitted(rows, options.breaks, layout)
    and has_only_used_columns(rows, layout)
    and has_no_empty_line(rows, options, layout)
    and spans_the_piece(rows, options.signs, layout)
    and shows_signs(options.signs, options.padding, layout)
    and keeps_signs_clear(rows, options.signs, options.padding, layout)
    and dodges_no_sign(rows, options, layout)
    and keeps_to_the_limit(options.max_duration, layout)
    and dodges_no_limit(rows, options, layout)
}

spec fn has_shape(rows: [List<Symbol>], layout: Layout) -> Bool {
  layout.places.size == rows.size and every row, places in layout.places {
    places.size == rows[row].size and every place in places { place.line < layout.lines.size }
  }
}

spec fn comes_before(a: Place, b: Place) -> Bool {
  a.line < b.line or a.line == b.line and a.x < b.x
}

spec fn space_between(
  first: Symbol,
  first_place: Place,
  second: Symbol,
  second_place: Place,
) -> Int {
  (second_place.x - second.left) - (first_place.x + first.right)
}
