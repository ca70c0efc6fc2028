// Lemmas about finding a grid's stops, and adding rows to it.

part of grid

spec fn are_times_of(signs: [Sign], times: [Fraction]) -> Bool {
  are_in_order(times)
    and (every time in times { is_a_sign_time(signs, time) })
    and every sign in signs { has_time(times, sign.time) }
}

spec fn are_starts_of(rows: [List<Symbol>], times: [Fraction]) -> Bool {
  are_in_order(times) and (every time in times { is_a_start(rows, time) }) and every row in rows {
    every symbol in row { has_time(times, symbol.start) }
  }
}

proof fn no_sign_is_later(signs: [Sign], times: [Fraction], last: Fraction) {
  require are_times_of(signs, times), times.size > 0, not is_earlier(last, times[times.size - 1])

  claim every sign in signs { not is_earlier(last, sign.time) }
}

spec fn are_early(times: [Fraction], end: Fraction?, early: [Fraction]) -> Bool {
  (every time in early {
    times.has(time) and end is some(last) and is_earlier(time, last)
  })
    and every time in times {
      if end is some(last) and is_earlier(time, last) { early.has(time) }
    }
}

proof fn anchors_are_found(
  rows: [List<Symbol>],
  signs: [Sign],
  starts: [Fraction],
  sign_times: [Fraction],
  early: [Fraction],
  anchors: [Fraction],
  end: Fraction?,
) {
  require are_starts_of(rows, starts), are_times_of(signs, sign_times), all_run_forward(rows)
  require are_early(sign_times, end, early), are_in_order(anchors)
  require if end is some(last) { ends_the_piece(rows, signs, last) }
  require if starts.size == 0 and early.size == 0 {
    anchors == sign_times
  } else {
    (every time in anchors { starts.has(time) or early.has(time) })
      and (every time in starts { has_time(anchors, time) })
      and every time in early { has_time(anchors, time) }
  }

  claim if end is some(last) { are_anchors(rows, signs, last, anchors) }

  if end is some(last) {
    prove every symbols in rows {
      every symbol in symbols {
        has_time(anchors, symbol.start) and not is_earlier(last, symbol.start)
      }
    } by {
      starts_by_its_end(symbol, last)
    }

    prove every sign in signs {
      if is_earlier(sign.time, last) { has_time(anchors, sign.time) }
    } by {
      if sign_times.first_where(time => is_same_time(time, sign.time)) is some(time) {
        has_each_time(early, anchors, sign.time)
      }
    }

    prove anchors.size > 0
    if starts.size == 0 and early.size == 0 and anchors.size > 1 {
      times_are_ordered(anchors[0], last, anchors[1])
    }
  }
}

proof fn has_each_time(times: [Fraction], others: [Fraction], time: Fraction) {
  require has_time(times, time), every each in times { has_time(others, each) }

  claim has_time(others, time)
}

// The stops with no signs are at just these times.
spec fn has_columns(starts: [Fraction], times: [Fraction], blocks: [Block]) -> Bool {
  blocks.size == times.size
    and (every stop, own in blocks {
      own.width > 0 or own.signs.size == 0 and starts.has(times[stop])
    })
    and every start in starts {
      any stop in 0..times.size { blocks[stop].width == 0 and times[stop] == start }
    }
}

// The other stops have just the middle signs at these times.
spec fn has_blocks(
  signs: [Sign],
  padding: Int,
  sign_times: [Fraction],
  times: [Fraction],
  blocks: [Block],
) -> Bool {
  blocks.size == times.size
    and (every stop, own in blocks {
      own.width == 0
        or own.joins(signs, padding, times[stop], :middle) and sign_times.has(times[stop])
    })
    and every time in sign_times {
      has_no_middle(signs, time)
        or any stop in 0..times.size { blocks[stop].width > 0 and times[stop] == time }
    }
}

spec fn has_no_middle(signs: [Sign], time: Fraction) -> Bool {
  every sign in signs { sign.middle == 0 or not is_same_time(sign.time, time) }
}

// The stops so far come before any that are yet to be made.
spec fn come_before(
  times: [Fraction],
  blocks: [Block],
  starts: [Fraction],
  sign_times: [Fraction],
) -> Bool {
  blocks.size == times.size and every stop, time in times {
    (every later in sign_times { is_earlier(time, later) }) and every later in starts {
      is_earlier(time, later) or blocks[stop].width > 0 and not is_earlier(later, time)
    }
  }
}

proof fn blocks_are_found(
  signs: [Sign],
  padding: Int,
  sign_times: [Fraction],
  early: [Fraction],
  inner: [Fraction],
  anchors: [Fraction],
  end: Fraction?,
  times: [Fraction],
  blocks: [Block],
) {
  require are_times_of(signs, sign_times), are_early(sign_times, end, early)
  require has_blocks(signs, padding, inner, times, blocks)
  require every own in blocks { own.width > 0 or own.signs.size == 0 }
  require every time in inner { is_inner(anchors, end, time) }
  require every time in early { not is_inner(anchors, end, time) or inner.has(time) }

  claim are_middle_blocks(signs, padding, anchors, end, times, blocks)

  prove every sign in signs {
    if is_inner(anchors, end, sign.time) { has_time(inner, sign.time) }
  } by {
    if sign_times.first_where(time => is_same_time(time, sign.time)) is some(time)
        and end is some(last) {
      fraction.same_times_agree(time, sign.time, anchors[0])
    }
  }
}

spec fn is_last_stop(times: [Fraction], time: Fraction, stop: Int) -> Bool {
  0 <= stop < times.size
    and is_same_time(times[stop], time)
    and every later in stop + 1..times.size { is_earlier(time, times[later]) }
}

spec fn are_last_stops(times: [Fraction], symbols: [Symbol], stops: [Size]) -> Bool {
  stops.size == symbols.size
    and every index, stop in stops { is_last_stop(times, symbols[index].start, stop) }
}

proof fn last_stop_is_found(times: [Fraction], time: Fraction, stop: Int) {
  require never_go_back(times), has_time(times, time), -1 <= stop < times.size
  require stop < 0 or not is_earlier(time, times[stop])
  require stop + 1 == times.size or is_earlier(time, times[stop + 1])

  claim is_last_stop(times, time, stop)

  prove every later in stop + 1..times.size { is_earlier(time, times[later]) }
}

proof fn columns_are_found(
  rows: [List<Symbol>],
  starts: [Fraction],
  times: [Fraction],
  blocks: [Block],
  columns: [List<Size>],
) {
  require are_starts_of(rows, starts), are_stops(times, blocks), has_columns(starts, times, blocks)
  require columns.size == rows.size
  require every number, row in rows { are_last_stops(times, row, columns[number]) }

  claim are_at_columns(rows, times, blocks, columns)
}

// Whatever a column needs, some row's symbols need exactly that.
spec fn are_all_needed(
  needs: [Needs],
  rows: [List<Symbol>],
  columns: [List<Size>],
  padding: Int,
) -> Bool {
  columns.size <= rows.size and every at, column in needs {
    is_reached(rows, columns, at, column)
      and every rod in column.rods { is_symbol_rod(rows, columns, padding, at, rod) }
  }
}

spec fn only_grew(before: [Needs], after: [Needs]) -> Bool {
  after.size == before.size and every at, was in before {
    after[at].left >= was.left
      and after[at].right >= was.right
      and every rod in was.rods { includes(after[at].rods, rod.span, rod.length) }
  }
}

proof fn row_keeps_its_room(
  before: [Needs],
  after: [Needs],
  symbols: [Symbol],
  columns: [Size],
  padding: Int,
) {
  require only_grew(before, after), makes_room_for(before, symbols, columns, padding)

  claim makes_room_for(after, symbols, columns, padding)
}

// Symbols that are neighbors in time are next to each other in `order`.
proof fn neighbors_are_adjacent(
  needs: [Needs],
  symbols: [Symbol],
  columns: [Size],
  padding: Int,
  order: [Int],
) {
  require columns.size == symbols.size, order.size == symbols.size
  require every index in order { 0 <= index < symbols.size }
  require every index in 0..symbols.size { order.has(index) }
  require every b in 0..order.size {
    every a in 0..b { columns[order[a]] <= columns[order[b]] }
  }

  require every rank in 0..order.size {
    has_room(needs, columns[order[rank]], symbols[order[rank]])
  }

  require every rank in 1..order.size {
    has_rod(
      needs,
      columns[order[rank - 1]],
      columns[order[rank]],
      symbols[order[rank - 1]].right + padding + symbols[order[rank]].left,
    )
  }

  claim makes_room_for(needs, symbols, columns, padding) and is_sorted_by(columns, order)

  prove every b in 0..order.size {
    every a in 0..b { columns[order[a]] < columns[order[b]] }
  }
}

// Whatever is new in `after` is exactly what some of these symbols need.
spec fn only_added_for(
  before: [Needs],
  after: [Needs],
  symbols: [Symbol],
  columns: [Size],
  padding: Int,
) -> Bool {
  after.size == before.size and every at, now in after {
    (now.left == before[at].left or reaches_left(symbols, columns, at, now.left))
      and (now.right == before[at].right or reaches_right(symbols, columns, at, now.right))
      and every rod in now.rods {
        before[at].rods.has(rod) or needs_rod(symbols, columns, padding, at, rod)
      }
  }
}
