// Lemmas that lead from one line of a legal layout to a placement of the stops that it has.

part of spacing

// The line has the same signs and symbols as one between these boundaries, and keeps the rules.
spec fn stands_for(
  rows: [List<Symbol>],
  options: Options,
  merged: Grid,
  start: Boundary,
  end: Boundary,
  is_last: Bool,
  layout: Layout,
  number: Int,
) -> Bool {
  is_frame(rows, options, merged, start, end, is_last)
    and 0 <= number < layout.lines.size
    and is_last == (number == layout.lines.size - 1)
    and are_alike(rows, options, merged, layout.lines[number].start, start.time)
    and are_alike(rows, options, merged, layout.lines[number].end, end.time)
    and shows_what_belongs(options.signs, layout.lines[number])
    and orders_signs(options.signs, options.padding, layout.lines[number])
    and packs_signs(options.signs, options.padding, layout.lines[number])
    and keeps_signs_clear(rows, options.signs, options.padding, layout)
    and follows_time(rows, layout)
    and keeps_rows_apart(rows, options.padding, layout)
}

// And its stops are at `xs`.
spec fn is_read(
  rows: [List<Symbol>],
  options: Options,
  merged: Grid,
  start: Boundary,
  end: Boundary,
  is_last: Bool,
  layout: Layout,
  number: Int,
  xs: [Int],
) -> Bool {
  stands_for(rows, options, merged, start, end, is_last, layout, number)
    and start.first_stop + xs.size == end.end_stop
    and holds_symbols(merged, layout, number, start.first_stop, xs)
    and (every row, symbols in rows {
      every index, symbol in symbols {
        place = layout.places[row][index]
        symbol.left <= place.x <= layout.lines[place.line].width - symbol.right
      }
    })
    and every joint in 0..=xs.size + 1 {
      line.shows(
        layout.lines[number].signs,
        block_at(merged, start, end, joint),
        left_at(end, xs, layout.lines[number].width, joint),
      )
    }
}

// The position of some symbol in this column.
spec fn column_x(merged: Grid, layout: Layout, column: Int) -> Int {
  opaque

  claim Int.min_value() <= result <= Int.max_value()

  if merged.columns.find_where(columns => columns.any(other => other == column)) is some(row)
      and merged.columns[row].find_where(other => other == column) is some(index)
      and row < layout.places.size
      and index < layout.places[row].size {
    layout.places[row][index].x
  } else {
    0
  }
}

// The position of a block's first sign.
spec fn block_x(set: Line, joined: Block) -> Int {
  opaque

  claim Int.min_value() <= result <= Int.max_value()

  if joined.signs.size == 0 { return 0 }
  own = joined.signs[0]
  set.signs.first_where(shown => shown.number == own.number and shown.form == own.form)?.x else 0
}

proof fn symbol_has_its_columns_x(
  rows: [List<Symbol>],
  options: Options,
  merged: Grid,
  layout: Layout,
  row: Int,
  index: Int,
) {
  require is_grid_of(rows, options, merged), follows_time(rows, layout)
  require 0 <= row < rows.size, 0 <= index < rows[row].size

  spec column = merged.columns[row][index]
  claim layout.places[row][index].x == column_x(merged, layout, column)

  prove every other_row, others in merged.columns {
    every other_index, other in others {
      if other == column {
        layout.places[other_row][other_index].x == layout.places[row][index].x
      }
    }
  } by {
    columns_compare(rows, merged, row, index, other_row, other_index)
  }
}

proof fn symbol_is_on_this_line(
  rows: [List<Symbol>],
  options: Options,
  merged: Grid,
  start: Boundary,
  end: Boundary,
  is_last: Bool,
  layout: Layout,
  number: Int,
  row: Int,
  index: Int,
) {
  require stands_for(rows, options, merged, start, end, is_last, layout, number),
    is_broken(rows, options, layout)
  require 0 <= row < rows.size, 0 <= index < rows[row].size

  spec own = layout.places[row][index].line
  claim (own == number) == (start.first_stop <= merged.columns[row][index] < end.end_stop)

  spec time = rows[row][index].start
  symbol_meets_boundary(rows, options, merged, start, row, index)
  if not is_last {
    symbol_meets_boundary(rows, options, merged, end, row, index)
  }

  if own < number {
    times_are_ordered(time, layout.lines[number].start, layout.lines[own].end)
  } else if number < own {
    lines_follow_time(rows, options, layout, number, own)
  }
}

// Each of a block's first `count` signs is just the padding past the one before.
proof fn block_stays_together(
  signs: [Sign],
  padding: Int,
  set: Line,
  joined: Block,
  time: Fraction,
  form: Form,
  count: Int,
) {
  require shows_what_belongs(signs, set),
    packs_signs(signs, padding, set),
    joined.joins(signs, padding, time, form)
  require every own in joined.signs { belongs(signs[own.number].time, form, set.start, set.end) }
  require 0 <= count <= joined.signs.size
  decreases count

  claim every at in 0..count {
    any shown in set.signs { is_moved(joined.signs[at], block_x(set, joined), shown) }
  }

  if count > 0 {
    spec own = joined.signs[count - 1]
    block_stays_together(signs, padding, set, joined, time, form, count - 1)
    prove signs[own.number].width(form) > 0
    if count > 1 {
      spec previous = joined.signs[count - 2]
      prove every other in 0..signs.size {
        is_same_time(signs[other].time, signs[previous.number].time)
          == is_same_time(signs[other].time, time)
      } by {
        same_times_agree(signs[previous.number].time, time, signs[other].time)
      }

      prove is_next(signs, form, previous.number, own.number)
    }
  }
}

proof fn joint_is_shown(
  rows: [List<Symbol>],
  options: Options,
  merged: Grid,
  start: Boundary,
  end: Boundary,
  is_last: Bool,
  layout: Layout,
  number: Int,
  joint: Int,
) {
  require stands_for(rows, options, merged, start, end, is_last, layout, number),
    0 <= joint <= last_joint(start, end)

  spec set = layout.lines[number]
  spec joined = block_at(merged, start, end, joint)
  claim line.shows(set.signs, joined, block_x(set, joined))

  joint_belongs(rows, options, merged, start, end, is_last, joint)
  if joined.width > 0 {
    spec form = form_at(joint, last_joint(start, end))

    spec time = time_of(merged, start, end, joint)
    block_stays_together(options.signs, options.padding, set, joined, time, form, joined.signs.size)
  }
}

proof fn earlier_signs_are_left(signs: [Sign], padding: Int, set: Line) {
  require orders_signs(signs, padding, set)

  claim every first in set.signs {
    every second in set.signs {
      if precedes(signs, first, second) { first.x + first.width + padding <= second.x }
    }
  }
}

// No sign on the line comes before the opening block's first, or after the closing block's last.
proof fn edges_are_shown(
  rows: [List<Symbol>],
  options: Options,
  merged: Grid,
  start: Boundary,
  end: Boundary,
  is_last: Bool,
  layout: Layout,
  number: Int,
) {
  require stands_for(rows, options, merged, start, end, is_last, layout, number)

  spec set = layout.lines[number]
  spec opening = start.opening.block
  spec closing = end.closing.block
  claim line.shows(set.signs, opening, 0)
    and line.shows(set.signs, closing, set.width - closing.width)

  spec signs = options.signs
  joint_belongs(rows, options, merged, start, end, is_last, 0)
  joint_belongs(rows, options, merged, start, end, is_last, last_joint(start, end))
  joint_is_shown(rows, options, merged, start, end, is_last, layout, number, 0)
  joint_is_shown(rows, options, merged, start, end, is_last, layout, number, last_joint(start, end))
  prove every shown in set.signs {
    shown.number < signs.size
      and belongs(signs[shown.number].time, shown.form, start.time, end.time)
  }

  if opening.width > 0 {
    block_shows_its_ends(set, opening, options.padding, block_x(set, opening))
    spec (own, leftmost) = (opening.signs[0], set.signs[0])
    spec time = signs[leftmost.number].time
    same_times_agree(signs[own.number].time, start.time, time)

    prove not precedes(signs, leftmost, own)
    prove block_x(set, opening) == 0
  }

  if closing.width > 0 {
    block_shows_its_ends(set, closing, options.padding, block_x(set, closing))
    spec (own, rightmost) = (closing.signs[closing.signs.size - 1], set.signs[set.signs.size - 1])
    spec time = signs[rightmost.number].time
    same_times_agree(signs[own.number].time, end.time, time)

    prove not precedes(signs, own, rightmost)
    prove block_x(set, closing) == set.width - closing.width
  }
}

// One of a joint's signs is clear of a symbol on the line.
proof fn sign_is_read(
  rows: [List<Symbol>],
  options: Options,
  merged: Grid,
  start: Boundary,
  end: Boundary,
  is_last: Bool,
  layout: Layout,
  number: Int,
  xs: [Int],
  joint: Int,
  own: ShownSign,
  row: Int,
  index: Int,
) {
  require is_read(rows, options, merged, start, end, is_last, layout, number, xs),
    0 <= joint <= xs.size + 1
  require block_at(merged, start, end, joint).signs.has(own),
    0 <= row < rows.size,
    0 <= index < rows[row].size

  spec at = merged.columns[row][index] - start.first_stop

  require 0 <= at < xs.size

  spec x = left_at(end, xs, layout.lines[number].width, joint)
  claim if at + 1 < joint { xs[at] <= x + own.x } else { x + own.x + own.width <= xs[at] }
  claim own.number < options.signs.size
    and if options.signs[own.number].rows.has(row) {
      if at + 1 < joint {
        xs[at] + grid.clearance(own, rows[row][index], options.padding, :before) <= x
      } else {
        x + grid.clearance(own, rows[row][index], options.padding, :after) <= xs[at]
      }
    }

  joints_order_symbol(rows, options, merged, start, end, is_last, joint, own, row, index)
  spec place = layout.places[row][index]
  prove any shown in layout.lines[number].signs {
    is_moved(own, x, shown)
      and is_clear_of(options.signs, options.padding, shown, row, rows[row][index], place)
  }
}

proof fn clearance_is_kept(
  rows: [List<Symbol>],
  options: Options,
  merged: Grid,
  start: Boundary,
  end: Boundary,
  is_last: Bool,
  layout: Layout,
  number: Int,
  xs: [Int],
  joint: Int,
  at: Int,
  side: grid.Side,
  distance: Int,
) {
  require is_read(rows, options, merged, start, end, is_last, layout, number, xs),
    0 <= joint <= xs.size + 1,
    0 <= at < xs.size
  require (side is :before) == (at + 1 < joint)

  spec joined = block_at(merged, start, end, joint)

  require grid.asks_for(
    merged.columns,
    rows,
    options.signs,
    options.padding,
    joined,
    side,
    start.first_stop + at,
    distance,
  )

  spec x = left_at(end, xs, layout.lines[number].width, joint)
  claim if side is :before { xs[at] + distance <= x } else { x + distance <= xs[at] }

  prove every own in joined.signs {
    every row in 0..rows.size {
      every index, symbol in rows[row] {
        if own.number < options.signs.size
            and options.signs[own.number].rows.has(row)
            and merged.columns[row][index] == start.first_stop + at
            and distance == grid.clearance(own, symbol, options.padding, side) {
          if side is :before { xs[at] + distance <= x } else { x + distance <= xs[at] }
        }
      }
    }
  } by {
    sign_is_read(
      rows, options, merged, start, end, is_last, layout, number, xs, joint, own, row, index,
    )
  }
}

proof fn joint_is_inside(
  rows: [List<Symbol>],
  options: Options,
  merged: Grid,
  start: Boundary,
  end: Boundary,
  is_last: Bool,
  layout: Layout,
  number: Int,
  xs: [Int],
  joint: Int,
) {
  require is_read(rows, options, merged, start, end, is_last, layout, number, xs),
    0 <= joint <= xs.size + 1

  spec set = layout.lines[number]
  spec joined = block_at(merged, start, end, joint)
  spec x = left_at(end, xs, set.width, joint)
  claim if joined.width > 0 or 0 < joint <= xs.size { 0 <= x <= set.width - joined.width }

  joint_belongs(rows, options, merged, start, end, is_last, joint)
  if joined.width > 0 {} else if 0 < joint <= xs.size {
    prove grid.is_occupied(merged.columns, start.first_stop + joint - 1)
  }
}

proof fn joints_are_apart(
  rows: [List<Symbol>],
  options: Options,
  merged: Grid,
  start: Boundary,
  end: Boundary,
  is_last: Bool,
  layout: Layout,
  number: Int,
  xs: [Int],
  a: Int,
  b: Int,
) {
  require is_read(rows, options, merged, start, end, is_last, layout, number, xs),
    0 <= a < b <= xs.size + 1,
    layout.lines[number].width >= 0

  spec set = layout.lines[number]
  spec first = block_at(merged, start, end, a)
  spec second = block_at(merged, start, end, b)
  spec x = left_at(end, xs, set.width, a)
  spec y = left_at(end, xs, set.width, b)
  claim x + line.pair_width(first, second, options.padding) <= y + second.width
  claim if a > 0 and b <= xs.size and first.width + second.width == 0 { x < y }

  spec (from, to) = (start.first_stop + a - 1, start.first_stop + b - 1)
  joint_belongs(rows, options, merged, start, end, is_last, b)
  joint_is_inside(rows, options, merged, start, end, is_last, layout, number, xs, a)
  joint_is_inside(rows, options, merged, start, end, is_last, layout, number, xs, b)
  if first.width > 0 and second.width > 0 {
    block_shows_its_ends(set, first, options.padding, x)
    joints_order_signs(
      rows,
      options,
      merged,
      start,
      end,
      is_last,
      a,
      first.signs[first.signs.size - 1],
      b,
      second.signs[0],
    )
    earlier_signs_are_left(options.signs, options.padding, set)
  } else if first.width > 0 and b <= xs.size {
    prove every row, columns in merged.columns {
      every index, stop in columns {
        if stop == to { x + first.width <= y }
      }
    } by {
      sign_is_read(
        rows,
        options,
        merged,
        start,
        end,
        is_last,
        layout,
        number,
        xs,
        a,
        first.signs[first.signs.size - 1],
        row,
        index,
      )
    }
  } else if second.width > 0 and a > 0 {
    prove grid.is_occupied(merged.columns, from)
    prove every row, columns in merged.columns {
      every index, stop in columns {
        if stop == from { x <= y }
      }
    } by {
      sign_is_read(
        rows,
        options,
        merged,
        start,
        end,
        is_last,
        layout,
        number,
        xs,
        b,
        second.signs[0],
        row,
        index,
      )
    }
  } else if a > 0 and b <= xs.size {
    prove every row, columns in merged.columns {
      every index, stop in columns {
        every other_row, others in merged.columns {
          every other_index, other in others {
            if stop == from and other == to { x < y }
          }
        }
      }
    } by {
      columns_compare(rows, merged, row, index, other_row, other_index)
    }
  }
}

proof fn rod_is_kept(
  rows: [List<Symbol>],
  options: Options,
  merged: Grid,
  start: Boundary,
  end: Boundary,
  is_last: Bool,
  layout: Layout,
  number: Int,
  xs: [Int],
  at: Int,
  rod: springs.Rod,
) {
  require is_read(rows, options, merged, start, end, is_last, layout, number, xs),
    layout.lines[number].width >= 0
  require rod.span <= at < xs.size, merged.needs[start.first_stop + at].rods.has(rod)

  claim xs[at - rod.span] + rod.length <= xs[at]

  spec (from, to) = (start.first_stop + at - rod.span, start.first_stop + at)
  spec (signs, padding) = (options.signs, options.padding)
  joints_are_apart(
    rows,
    options,
    merged,
    start,
    end,
    is_last,
    layout,
    number,
    xs,
    at - rod.span + 1,
    at + 1,
  )
  if grid.asks_for(
    merged.columns,
    rows,
    signs,
    padding,
    merged.blocks[to],
    :before,
    from,
    rod.length,
  ) {
    clearance_is_kept(
      rows,
      options,
      merged,
      start,
      end,
      is_last,
      layout,
      number,
      xs,
      at + 1,
      at - rod.span,
      :before,
      rod.length,
    )
  } else if grid.asks_for(
    merged.columns,
    rows,
    signs,
    padding,
    merged.blocks[from],
    :after,
    to,
    rod.length,
  ) {
    clearance_is_kept(
      rows,
      options,
      merged,
      start,
      end,
      is_last,
      layout,
      number,
      xs,
      at - rod.span + 1,
      at,
      :after,
      rod.length,
    )
  } else if grid.is_symbol_rod(rows, merged.columns, padding, to, rod) {} else {
    prove grid.is_sign_rod(merged.blocks, merged.columns, rows, signs, padding, to, rod)
  }
}

proof fn stop_has_its_room(
  rows: [List<Symbol>],
  options: Options,
  merged: Grid,
  start: Boundary,
  end: Boundary,
  is_last: Bool,
  layout: Layout,
  number: Int,
  xs: [Int],
  at: Int,
) {
  require is_read(rows, options, merged, start, end, is_last, layout, number, xs),
    layout.lines[number].width >= 0,
    0 <= at < xs.size

  spec stop = start.first_stop + at
  claim line.is_clear(merged, start, xs, at)
  claim xs[at] + line.right_need(merged, end, stop) <= layout.lines[number].width

  joints_are_apart(rows, options, merged, start, end, is_last, layout, number, xs, 0, at + 1)
  joints_are_apart(rows, options, merged, start, end, is_last, layout, number, xs, at, at + 1)
  joints_are_apart(
    rows,
    options,
    merged,
    start,
    end,
    is_last,
    layout,
    number,
    xs,
    at + 1,
    xs.size + 1,
  )
  prove grid.is_reached(rows, merged.columns, stop, merged.needs[stop])
  if start.opening.clearances.get(stop) is some(distance) {
    clearance_is_kept(
      rows,
      options,
      merged,
      start,
      end,
      is_last,
      layout,
      number,
      xs,
      0,
      at,
      :after,
      distance,
    )
  }

  if end.closing.clearances.get(stop) is some(distance) {
    clearance_is_kept(
      rows,
      options,
      merged,
      start,
      end,
      is_last,
      layout,
      number,
      xs,
      xs.size + 1,
      at,
      :before,
      distance,
    )
  }

  prove every rod in merged.needs[stop].rods {
    if rod.span <= at { xs[at - rod.span] + rod.length <= xs[at] }
  } by {
    rod_is_kept(rows, options, merged, start, end, is_last, layout, number, xs, at, rod)
  }
}

proof fn legal_line_fits(
  rows: [List<Symbol>],
  options: Options,
  merged: Grid,
  start: Boundary,
  end: Boundary,
  is_last: Bool,
  layout: Layout,
  number: Int,
  width: Int,
) {
  require is_frame(rows, options, merged, start, end, is_last),
    is_legal(rows, width, options, layout)
  require 0 <= number < layout.lines.size, is_last == (number == layout.lines.size - 1)
  require are_alike(rows, options, merged, layout.lines[number].start, start.time)
  require are_alike(rows, options, merged, layout.lines[number].end, end.time)

  claim line.can_fit(merged, start, end, width)

  spec set = layout.lines[number]
  spec xs = range_list(start.first_stop, end.end_stop).map(stop => {
    if merged.blocks[stop].width > 0 {
      block_x(set, merged.blocks[stop])
    } else {
      column_x(merged, layout, stop)
    }
  })

  prove every row, columns in merged.columns {
    every index, stop in columns {
      place = layout.places[row][index]
      if start.first_stop <= stop < end.end_stop {
        place.line == number and place.x == xs[stop - start.first_stop]
      } else {
        place.line != number
      }
    }
  } by {
    symbol_is_on_this_line(rows, options, merged, start, end, is_last, layout, number, row, index)
    symbol_has_its_columns_x(rows, options, merged, layout, row, index)
  }

  edges_are_shown(rows, options, merged, start, end, is_last, layout, number)
  prove every joint in 0..=xs.size + 1 {
    line.shows(set.signs, block_at(merged, start, end, joint), left_at(end, xs, set.width, joint))
  } by {
    joint_belongs(rows, options, merged, start, end, is_last, joint)
    joint_is_shown(rows, options, merged, start, end, is_last, layout, number, joint)
  }

  prove is_read(rows, options, merged, start, end, is_last, layout, number, xs)
  prove every at, x in xs {
    line.is_clear(merged, start, xs, at)
      and x + line.right_need(merged, end, start.first_stop + at) <= set.width
  } by {
    stop_has_its_room(rows, options, merged, start, end, is_last, layout, number, xs, at)
  }

  joints_are_apart(rows, options, merged, start, end, is_last, layout, number, xs, 0, xs.size + 1)
}
