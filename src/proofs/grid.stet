// Lemmas about finding a grid's stops, and adding rows to it.

part of grid

// The stops with no signs are at just these times.
spec fn has_columns(starts: [Fraction], times: [Fraction], blocks: [Block]) -> Bool {
  blocks.size == times.size
    and (every stop, own in blocks {
      own.width > 0 or own.signs.size == 0 and starts.has(times[stop])
    })
    and every start in starts {
      any stop in 0..times.size { blocks[stop].width == 0 and times[stop] == start }
    }
}

// The other stops have just the middle signs at these times.
spec fn has_blocks(
  signs: [Sign],
  padding: Int,
  sign_times: [Fraction],
  times: [Fraction],
  blocks: [Block],
) -> Bool {
  blocks.size == times.size
    and (every stop, own in blocks {
      own.width == 0
        or own.joins(signs, padding, times[stop], :middle) and sign_times.has(times[stop])
    })
    and every time in sign_times {
      has_no_middle(signs, time)
        or any stop in 0..times.size { blocks[stop].width > 0 and times[stop] == time }
    }
}

spec fn has_no_middle(signs: [Sign], time: Fraction) -> Bool {
  every sign in signs { sign.middle == 0 or not is_same_time(sign.time, time) }
}

// The stops so far come before any that are yet to be made.
spec fn come_before(
  times: [Fraction],
  blocks: [Block],
  starts: [Fraction],
  sign_times: [Fraction],
) -> Bool {
  blocks.size == times.size and every stop, time in times {
    (every later in sign_times { is_earlier(time, later) }) and every later in starts {
      is_earlier(time, later) or blocks[stop].width > 0 and not is_earlier(later, time)
    }
  }
}

proof fn blocks_are_found(
  signs: [Sign],
  padding: Int,
  inner: [Fraction],
  anchors: [Fraction],
  end: Fraction?,
  times: [Fraction],
  blocks: [Block],
) {
  require are_inner_times(signs, anchors, end, inner)
  require has_blocks(signs, padding, inner, times, blocks)
  require every own in blocks { own.width > 0 or own.signs.size == 0 }

  claim are_middle_blocks(signs, padding, anchors, end, times, blocks)
}

spec fn is_last_stop(times: [Fraction], time: Fraction, stop: Int) -> Bool {
  0 <= stop < times.size
    and is_same_time(times[stop], time)
    and every later in stop + 1..times.size { is_earlier(time, times[later]) }
}

spec fn are_last_stops(times: [Fraction], symbols: [Symbol], stops: [Size]) -> Bool {
  stops.size == symbols.size
    and every index, stop in stops { is_last_stop(times, symbols[index].start, stop) }
}

proof fn last_stop_is_found(times: [Fraction], time: Fraction, stop: Int) {
  require never_go_back(times), has_time(times, time), -1 <= stop < times.size
  require stop < 0 or not is_earlier(time, times[stop])
  require stop + 1 == times.size or is_earlier(time, times[stop + 1])

  claim is_last_stop(times, time, stop)

  prove every later in stop + 1..times.size { is_earlier(time, times[later]) }
}

proof fn columns_are_found(
  rows: [List<Symbol>],
  starts: [Fraction],
  times: [Fraction],
  blocks: [Block],
  columns: [List<Size>],
) {
  require are_starts_of(rows, starts), are_stops(times, blocks), has_columns(starts, times, blocks)
  require columns.size == rows.size
  require every number, row in rows { are_last_stops(times, row, columns[number]) }

  claim are_at_columns(rows, times, blocks, columns)
}

// Whatever a column needs, some row's symbols need exactly that.
spec fn are_all_needed(
  needs: [Needs],
  rows: [List<Symbol>],
  columns: [List<Size>],
  padding: Int,
) -> Bool {
  columns.size <= rows.size and every at, column in needs {
    is_reached(rows, columns, at, column)
      and every rod in column.rods { is_symbol_rod(rows, columns, padding, at, rod) }
  }
}

spec fn only_grew(before: [Needs], after: [Needs]) -> Bool {
  after.size == before.size and every at, was in before {
    after[at].left >= was.left
      and after[at].right >= was.right
      and every rod in was.rods { includes(after[at].rods, rod.span, rod.length) }
  }
}

proof fn row_keeps_its_room(
  before: [Needs],
  after: [Needs],
  symbols: [Symbol],
  columns: [Size],
  padding: Int,
) {
  require only_grew(before, after), makes_room_for(before, symbols, columns, padding)

  claim makes_room_for(after, symbols, columns, padding)
}

// Symbols that are neighbors in time are next to each other in `order`.
proof fn neighbors_are_adjacent(
  needs: [Needs],
  symbols: [Symbol],
  columns: [Size],
  padding: Int,
  order: [Int],
) {
  require columns.size == symbols.size, order.size == symbols.size
  require every index in order { 0 <= index < symbols.size }
  require every index in 0..symbols.size { order.has(index) }
  require every b in 0..order.size {
    every a in 0..b { columns[order[a]] <= columns[order[b]] }
  }

  require every rank in 0..order.size {
    has_room(needs, columns[order[rank]], symbols[order[rank]])
  }

  require every rank in 1..order.size {
    has_rod(
      needs,
      columns[order[rank - 1]],
      columns[order[rank]],
      symbols[order[rank - 1]].right + padding + symbols[order[rank]].left,
    )
  }

  claim makes_room_for(needs, symbols, columns, padding) and is_sorted_by(columns, order)

  prove every b in 0..order.size {
    every a in 0..b { columns[order[a]] < columns[order[b]] }
  }
}

// Whatever is new in `after` is exactly what some of these symbols need.
spec fn only_added_for(
  before: [Needs],
  after: [Needs],
  symbols: [Symbol],
  columns: [Size],
  padding: Int,
) -> Bool {
  after.size == before.size and every at, now in after {
    (now.left == before[at].left or reaches_left(symbols, columns, at, now.left))
      and (now.right == before[at].right or reaches_right(symbols, columns, at, now.right))
      and every rod in now.rods {
        before[at].rods.has(rod) or needs_rod(symbols, columns, padding, at, rod)
      }
  }
}
