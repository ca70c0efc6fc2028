// What `lay_out` is proved to do with signs, in terms of just its input and its result.

part of spacing

pub spec fn shows_signs(signs: [Sign], padding: Int, layout: Layout) -> Bool {
  every set in layout.lines {
    shows_what_belongs(signs, set)
      and orders_signs(signs, padding, set)
      and packs_signs(signs, padding, set)
  }
}

// The line has just the forms that belong on it and aren't 0 wide, each at its own width.
spec fn shows_what_belongs(signs: [Sign], set: Line) -> Bool {
  (every shown in set.signs {
    shown.number < signs.size
      and belongs(signs[shown.number].time, shown.form, set.start, set.end)
      and shown.width == signs[shown.number].width(shown.form)
      and shown.width > 0
  })
    and every number, sign in signs {
      every form: Form {
        if sign.width(form) > 0 and belongs(sign.time, form, set.start, set.end) {
          any shown in set.signs { shown.number == number and shown.form == form }
        }
      }
    }
}

spec fn belongs(time: Fraction, form: Form, start: Fraction, end: Fraction) -> Bool {
  match form {
    :opening => is_same_time(time, start)
    :middle => is_earlier(start, time) and is_earlier(time, end)
    :closing => is_same_time(time, end)
  }
}

// The signs are inside the line, and are listed from left to right with at least the padding
// between any two. So none is listed twice.
spec fn orders_signs(signs: [Sign], padding: Int, set: Line) -> Bool {
  every b, second in set.signs {
    0 <= second.x <= set.width - second.width and every a in 0..b {
      first = set.signs[a]
      precedes(signs, first, second) and first.x + first.width + padding <= second.x
    }
  }
}

// Signs go by time, then opening before closing, and then in the order that they were given.
spec fn precedes(signs: [Sign], first: ShownSign, second: ShownSign) -> Bool {
  if first.number >= signs.size or second.number >= signs.size { return false }
  (a, b) = (signs[first.number].time, signs[second.number].time)
  is_earlier(a, b)
    or not is_earlier(b, a)
      and (first.form is :opening and second.form is :closing
        or first.form == second.form and first.number < second.number)
}

// Signs of one time and form are exactly the padding apart. Opening ones begin at the line's left
// edge, and closing ones end at its right edge.
spec fn packs_signs(signs: [Sign], padding: Int, set: Line) -> Bool {
  if set.signs.size == 0 { return true }
  (leftmost, rightmost) = (set.signs[0], set.signs[set.signs.size - 1])
  (leftmost.form is not :opening or leftmost.x == 0)
    and (rightmost.form is not :closing or rightmost.x + rightmost.width == set.width)
    and every first in set.signs {
      every second in set.signs {
        if first.form == second.form and is_next(signs, first.form, first.number, second.number) {
          first.x + first.width + padding == second.x
        }
      }
    }
}

// Of the signs that have sign a's time and are shown in this form, sign b was given next.
spec fn is_next(signs: [Sign], form: Form, a: Int, b: Int) -> Bool {
  0 <= a < b < signs.size
    and is_same_time(signs[a].time, signs[b].time)
    and every between in a + 1..b {
      signs[between].width(form) == 0 or not is_same_time(signs[between].time, signs[a].time)
    }
}

// Every symbol on a line is at the proper side of each of its signs. If the sign stands in its row,
// there's at least the padding between them.
pub spec fn keeps_signs_clear(
  rows: [List<Symbol>],
  signs: [Sign],
  padding: Int,
  layout: Layout,
) -> Bool {
  has_shape(rows, layout) and every row, symbols in rows {
    every index, symbol in symbols {
      place = layout.places[row][index]
      every shown in layout.lines[place.line].signs {
        is_clear_of(signs, padding, shown, row, symbol, place)
      }
    }
  }
}

spec fn is_clear_of(
  signs: [Sign],
  padding: Int,
  shown: ShownSign,
  row: Int,
  symbol: Symbol,
  place: Place,
) -> Bool {
  if shown.number >= signs.size { return false }
  is_left = is_left_of(symbol, signs[shown.number], shown.form)
  (if is_left { place.x <= shown.x } else { shown.x + shown.width <= place.x })
    and if signs[shown.number].rows.has(row) {
      space_beside(shown, symbol, place, is_left) >= padding
    }
}

spec fn is_left_of(symbol: Symbol, sign: Sign, form: Form) -> Bool {
  form is :closing or form is :middle and is_earlier(symbol.start, sign.time)
}

spec fn space_beside(shown: ShownSign, symbol: Symbol, place: Place, is_left: Bool) -> Int {
  if is_left {
    shown.x - (place.x + symbol.right)
  } else {
    place.x - symbol.left - (shown.x + shown.width)
  }
}

// Outside a sparse passage, only the main break in a silence counts. That makes no difference to
// what fits, unless it's at a sign. So no line may start earlier in the same silence as such a
// break.
pub spec fn dodges_no_sign(rows: [List<Symbol>], options: Options, layout: Layout) -> Bool {
  every number in 1..layout.lines.size {
    start = layout.lines[number].start
    is_in_sparse_passage(rows, options, start) or not is_a_dodge(rows, options, start)
  }
}

spec fn is_a_dodge(rows: [List<Symbol>], options: Options, start: Fraction) -> Bool {
  any sign in options.signs {
    is_earlier(start, sign.time)
      and has_time(options.breaks, sign.time)
      and is_silent(rows, options.signs, start, sign.time)
  }
}

// No symbol starts and no sign stands from `start` until just before `end`.
spec fn is_silent(rows: [List<Symbol>], signs: [Sign], start: Fraction, end: Fraction) -> Bool {
  (every sign in signs {
    is_earlier(sign.time, start) or not is_earlier(sign.time, end)
  })
    and every symbols in rows {
      every symbol in symbols {
        is_earlier(symbol.start, start) or not is_earlier(symbol.start, end)
      }
    }
}
