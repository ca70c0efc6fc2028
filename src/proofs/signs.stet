// Lemmas that lead from a line's blocks to the rules for signs.

part of spacing

// The number of the joint that's the line's right edge.
spec fn last_joint(start: Boundary, end: Boundary) -> Int { end.end_stop - start.first_stop + 1 }

// A joint is a column, or else has all the signs of a time and form that belong on the line.
proof fn joint_belongs(
  rows: [List<Symbol>],
  options: Options,
  merged: Grid,
  start: Boundary,
  end: Boundary,
  is_last: Bool,
  joint: Int,
) {
  require is_frame(rows, options, merged, start, end, is_last), 0 <= joint <= last_joint(start, end)

  spec own = block_at(merged, start, end, joint)
  spec time = time_of(merged, start, end, joint)
  spec form = form_at(joint, last_joint(start, end))
  claim own.is_packed(options.padding)
  claim if own.width > 0 or form is not :middle {
    own.joins(options.signs, options.padding, time, form)
      and belongs(time, form, start.time, end.time)
  }
}

// One of a joint's signs.
proof fn sign_belongs(
  rows: [List<Symbol>],
  options: Options,
  merged: Grid,
  start: Boundary,
  end: Boundary,
  is_last: Bool,
  joint: Int,
  own: ShownSign,
) {
  require is_frame(rows, options, merged, start, end, is_last), 0 <= joint <= last_joint(start, end)
  require block_at(merged, start, end, joint).signs.has(own)

  claim own.number < options.signs.size and own.form == form_at(joint, last_joint(start, end))
  claim own.width == options.signs[own.number].width(own.form)
  claim 0 <= own.x < own.x + own.width <= block_at(merged, start, end, joint).width
  claim is_same_time(options.signs[own.number].time, time_of(merged, start, end, joint))
  claim belongs(options.signs[own.number].time, own.form, start.time, end.time)

  joint_belongs(rows, options, merged, start, end, is_last, joint)
}

proof fn sign_has_a_joint(
  rows: [List<Symbol>],
  options: Options,
  merged: Grid,
  start: Boundary,
  end: Boundary,
  is_last: Bool,
  number: Int,
  form: Form,
) {
  require is_frame(rows, options, merged, start, end, is_last), 0 <= number < options.signs.size
  require options.signs[number].width(form) > 0,
    belongs(options.signs[number].time, form, start.time, end.time)

  claim any joint in 0..=last_joint(start, end) {
    any own in block_at(merged, start, end, joint).signs {
      own.number == number and own.form == form
    }
  }

  spec time = options.signs[number].time
  if form is :opening {
    joint_belongs(rows, options, merged, start, end, is_last, 0)
  } else if form is :closing {
    joint_belongs(rows, options, merged, start, end, is_last, last_joint(start, end))
  } else if merged.end is some(last) {
    times_are_ordered(start.time, merged.anchors[0], time)
    prove every stop, middle in merged.blocks {
      if middle.width > 0 and is_same_time(merged.times[stop], time) {
        start.first_stop <= stop < end.end_stop
          and any own in block_at(merged, start, end, stop - start.first_stop + 1).signs {
            own.number == number and own.form == form
          }
      }
    } by {
      same_times_agree(merged.times[stop], time, start.time)
      same_times_agree(merged.times[stop], time, end.time)
    }
  }
}

proof fn joints_order_signs(
  rows: [List<Symbol>],
  options: Options,
  merged: Grid,
  start: Boundary,
  end: Boundary,
  is_last: Bool,
  a: Int,
  first: ShownSign,
  b: Int,
  second: ShownSign,
) {
  require is_frame(rows, options, merged, start, end, is_last), 0 <= a < b <= last_joint(start, end)
  require block_at(merged, start, end, a).signs.has(first),
    block_at(merged, start, end, b).signs.has(second)

  claim precedes(options.signs, first, second)
  claim first.form != second.form
    or is_earlier(options.signs[first.number].time, options.signs[second.number].time)

  sign_belongs(rows, options, merged, start, end, is_last, a, first)
  sign_belongs(rows, options, merged, start, end, is_last, b, second)
  spec (time_a, time_b) = (time_of(merged, start, end, a), time_of(merged, start, end, b))
  prove is_earlier(time_a, time_b)
    or a == 0 and b == last_joint(start, end) and not is_earlier(time_b, time_a)
}

proof fn joints_order_symbol(
  rows: [List<Symbol>],
  options: Options,
  merged: Grid,
  start: Boundary,
  end: Boundary,
  is_last: Bool,
  joint: Int,
  own: ShownSign,
  row: Int,
  index: Int,
) {
  require is_frame(rows, options, merged, start, end, is_last), 0 <= joint <= last_joint(start, end)
  require block_at(merged, start, end, joint).signs.has(own),
    0 <= row < rows.size,
    0 <= index < rows[row].size

  spec stop = merged.columns[row][index]

  require start.first_stop <= stop < end.end_stop

  claim own.number < options.signs.size and stop - start.first_stop + 1 != joint
  claim is_left_of(rows[row][index], options.signs[own.number], own.form)
    == (stop - start.first_stop + 1 < joint)

  sign_belongs(rows, options, merged, start, end, is_last, joint, own)
  same_times_agree(
    options.signs[own.number].time,
    time_of(merged, start, end, joint),
    merged.times[stop],
  )
}

// Two blocks either have a rod between them, or another block that each is clear of.
proof fn blocks_are_apart(
  rows: [List<Symbol>],
  options: Options,
  merged: Grid,
  start: Boundary,
  end: Boundary,
  is_last: Bool,
  xs: [Int],
  width: Int,
  a: Int,
  b: Int,
) {
  require is_frame(rows, options, merged, start, end, is_last),
    is_placement(merged, start, end, xs, width),
    0 <= a < b <= xs.size + 1
  require block_at(merged, start, end, a).width > 0, block_at(merged, start, end, b).width > 0
  decreases b - a

  claim left_at(end, xs, width, a) + block_at(merged, start, end, a).width + options.padding
    <= left_at(end, xs, width, b)

  if b <= xs.size {
    prove line.is_clear(merged, start, xs, b - 1)
    if a > 0 {
      spec (from, to) = (start.first_stop + a - 1, start.first_stop + b - 1)
      if merged.blocks[from + 1..to].find_where(own => own.width > 0) is some(between) {
        blocks_are_apart(rows, options, merged, start, end, is_last, xs, width, a, a + 1 + between)
        blocks_are_apart(rows, options, merged, start, end, is_last, xs, width, a + 1 + between, b)
      } else {
        prove every between in from + 1..to { merged.blocks[between].width == 0 }
        prove grid.has_rod(merged.needs, from, to, merged.blocks[from].width + options.padding)
      }
    }
  }
}

// The symbol that's nearest to a sign has a rod or a clearance, and the rest are clear of that one.
proof fn symbol_is_clear(
  rows: [List<Symbol>],
  options: Options,
  merged: Grid,
  start: Boundary,
  end: Boundary,
  is_last: Bool,
  xs: [Int],
  width: Int,
  joint: Int,
  own: ShownSign,
  row: Int,
  index: Int,
) {
  require is_frame(rows, options, merged, start, end, is_last),
    is_placement(merged, start, end, xs, width),
    0 <= joint <= xs.size + 1
  require block_at(merged, start, end, joint).signs.has(own), own.number < options.signs.size
  require options.signs[own.number].rows.has(row), 0 <= row < rows.size, 0 <= index < rows[row].size

  spec columns = merged.columns[row]
  spec at = columns[index] - start.first_stop

  require 0 <= at < xs.size, at + 1 != joint
  decreases (at + 1 - joint).abs()

  spec x = left_at(end, xs, width, joint)
  claim if at + 1 < joint {
    xs[at] + grid.clearance(own, rows[row][index], options.padding, :before) <= x
  } else {
    x + grid.clearance(own, rows[row][index], options.padding, :after) <= xs[at]
  }

  spec stop = start.first_stop + joint - 1
  sign_belongs(rows, options, merged, start, end, is_last, joint, own)
  prove grid.makes_room_for(merged.needs, rows[row], columns, merged.padding)
  if columns.find_where(other => columns[index] < other < stop) is some(between) {
    symbol_is_clear(rows, options, merged, start, end, is_last, xs, width, joint, own, row, between)
    pair_is_apart(merged, start, xs, rows[row], columns, index, between)
  } else if columns.find_where(other => stop < other < columns[index]) is some(between) {
    symbol_is_clear(rows, options, merged, start, end, is_last, xs, width, joint, own, row, between)
    pair_is_apart(merged, start, xs, rows[row], columns, between, index)
  } else if at + 1 < joint {
    prove grid.is_nearest(columns, stop, :before, index)
    spec length = grid.clearance(own, rows[row][index], options.padding, :before)
    if joint <= xs.size {
      prove grid.has_rod(merged.needs, columns[index], stop, length)
    } else {
      prove end.closing.clearances.get(columns[index]) is some(distance) and distance >= length
    }
  } else {
    prove grid.is_nearest(columns, stop + 1, :after, index)
    spec length = grid.clearance(own, rows[row][index], options.padding, :after)
    if joint > 0 {
      prove grid.has_rod(merged.needs, stop, columns[index], length)
    } else {
      prove start.opening.clearances.get(columns[index]) is some(distance) and distance >= length
    }
  }
}

proof fn line_shows_what_belongs(
  rows: [List<Symbol>],
  options: Options,
  merged: Grid,
  start: Boundary,
  end: Boundary,
  is_last: Bool,
  setting: Setting,
) {
  require is_frame(rows, options, merged, start, end, is_last), is_set(setting, merged, start, end)

  spec set = setting.line
  claim shows_what_belongs(options.signs, set)
  claim every shown in set.signs { 0 <= shown.x <= set.width - shown.width }

  prove every joint in 0..=last_joint(start, end) {
    every own in block_at(merged, start, end, joint).signs {
      own.number < options.signs.size
        and belongs(options.signs[own.number].time, own.form, set.start, set.end)
        and own.width == options.signs[own.number].width(own.form)
        and own.width > 0
        and 0 <= left_at(end, setting.xs, set.width, joint) + own.x <= set.width - own.width
    }
  } by {
    sign_belongs(rows, options, merged, start, end, is_last, joint, own)
  }

  prove every number, sign in options.signs {
    every form: Form {
      if sign.width(form) > 0 and belongs(sign.time, form, set.start, set.end) {
        any shown in set.signs { shown.number == number and shown.form == form }
      }
    }
  } by {
    sign_has_a_joint(rows, options, merged, start, end, is_last, number, form)
  }
}

// What the rules ask of two signs on one line, whichever is further left.
spec fn are_in_step(signs: [Sign], padding: Int, first: ShownSign, second: ShownSign) -> Bool {
  (if first.x < second.x {
    precedes(signs, first, second) and first.x + first.width + padding <= second.x
  })
    and if first.form == second.form and is_next(signs, first.form, first.number, second.number) {
      first.x + first.width + padding == second.x
    }
}

proof fn block_is_in_step(
  signs: [Sign],
  padding: Int,
  joined: Block,
  time: Fraction,
  form: Form,
  x: Int,
  a: Int,
  first: ShownSign,
  b: Int,
  second: ShownSign,
) {
  require joined.joins(signs, padding, time, form), padding >= 0
  require 0 <= a < joined.signs.size, is_moved(joined.signs[a], x, first)
  require 0 <= b < joined.signs.size, is_moved(joined.signs[b], x, second)

  claim are_in_step(signs, padding, first, second)

  same_times_agree(signs[first.number].time, time, signs[second.number].time)
  if a + 1 < b {
    prove first.number < joined.signs[a + 1].number < second.number
    same_times_agree(signs[first.number].time, time, signs[joined.signs[a + 1].number].time)
  }
}

proof fn line_orders_signs(
  rows: [List<Symbol>],
  options: Options,
  merged: Grid,
  start: Boundary,
  end: Boundary,
  is_last: Bool,
  setting: Setting,
) {
  require is_frame(rows, options, merged, start, end, is_last), is_set(setting, merged, start, end)

  spec set = setting.line
  claim every first in set.signs {
    every second in set.signs { are_in_step(options.signs, options.padding, first, second) }
  } by {
    prove every a in 0..=last_joint(start, end) {
      every b in 0..=last_joint(start, end) {
        every i, own in block_at(merged, start, end, a).signs {
          every j, other in block_at(merged, start, end, b).signs {
            if is_moved(own, left_at(end, setting.xs, set.width, a), first)
                and is_moved(other, left_at(end, setting.xs, set.width, b), second) {
              are_in_step(options.signs, options.padding, first, second)
            }
          }
        }
      }
    } by {
      sign_belongs(rows, options, merged, start, end, is_last, a, own)
      sign_belongs(rows, options, merged, start, end, is_last, b, other)
      if a < b {
        joints_order_signs(rows, options, merged, start, end, is_last, a, own, b, other)
        blocks_are_apart(rows, options, merged, start, end, is_last, setting.xs, set.width, a, b)
      } else if b < a {
        joints_order_signs(rows, options, merged, start, end, is_last, b, other, a, own)
        blocks_are_apart(rows, options, merged, start, end, is_last, setting.xs, set.width, b, a)
      } else {
        block_is_in_step(
          options.signs,
          options.padding,
          block_at(merged, start, end, a),
          time_of(merged, start, end, a),
          own.form,
          left_at(end, setting.xs, set.width, a),
          i,
          first,
          j,
          second,
        )
      }
    }
  }
}

// A joint that has signs shows one at each of its sides.
proof fn block_shows_its_ends(set: Line, joined: Block, padding: Int, x: Int) {
  require line.shows(set.signs, joined, x), joined.is_packed(padding), joined.width > 0

  claim any shown in set.signs { is_moved(joined.signs[0], x, shown) and shown.x == x }
  claim any shown in set.signs {
    is_moved(joined.signs[joined.signs.size - 1], x, shown)
      and shown.x + shown.width == x + joined.width
  }
}

proof fn line_shows_signs(
  rows: [List<Symbol>],
  options: Options,
  merged: Grid,
  start: Boundary,
  end: Boundary,
  is_last: Bool,
  setting: Setting,
) {
  require is_frame(rows, options, merged, start, end, is_last), is_set(setting, merged, start, end)

  spec set = setting.line
  claim shows_what_belongs(options.signs, set) and orders_signs(options.signs, options.padding, set)
  claim packs_signs(options.signs, options.padding, set)

  line_shows_what_belongs(rows, options, merged, start, end, is_last, setting)
  line_orders_signs(rows, options, merged, start, end, is_last, setting)
  if set.signs.size > 0 and set.signs[0].form is :opening {
    block_shows_its_ends(set, block_at(merged, start, end, 0), options.padding, 0)
  }

  if set.signs.size > 0 and set.signs[set.signs.size - 1].form is :closing {
    block_shows_its_ends(
      set,
      block_at(merged, start, end, last_joint(start, end)),
      options.padding,
      left_at(end, setting.xs, set.width, last_joint(start, end)),
    )
  }
}

proof fn line_keeps_symbol_clear(
  rows: [List<Symbol>],
  options: Options,
  merged: Grid,
  start: Boundary,
  end: Boundary,
  is_last: Bool,
  setting: Setting,
  row: Int,
  index: Int,
  place: Place,
) {
  require is_frame(rows, options, merged, start, end, is_last), is_set(setting, merged, start, end)
  require 0 <= row < rows.size, 0 <= index < rows[row].size

  spec at = merged.columns[row][index] - start.first_stop

  require 0 <= at < setting.xs.size, place.x == setting.xs[at]

  claim every shown in setting.line.signs {
    is_clear_of(options.signs, options.padding, shown, row, rows[row][index], place)
  } by {
    spec (xs, width) = (setting.xs, setting.line.width)
    prove every joint in 0..=last_joint(start, end) {
      every own in block_at(merged, start, end, joint).signs {
        if is_moved(own, left_at(end, xs, width, joint), shown) {
          is_clear_of(options.signs, options.padding, shown, row, rows[row][index], place)
        }
      }
    } by {
      sign_belongs(rows, options, merged, start, end, is_last, joint, own)
      joints_order_symbol(rows, options, merged, start, end, is_last, joint, own, row, index)
      line.joints_ascend(merged, start, end, xs, width, min(joint, at + 1), max(joint, at + 1))
      if options.signs[own.number].rows.has(row) {
        symbol_is_clear(
          rows, options, merged, start, end, is_last, xs, width, joint, own, row, index,
        )
      }
    }
  }
}

proof fn signs_are_set(
  rows: [List<Symbol>],
  options: Options,
  merged: Grid,
  chosen: [Boundary],
  settings: [Setting],
  layout: Layout,
) {
  require is_arranged(rows, options, merged, chosen, settings, layout)

  claim shows_signs(options.signs, options.padding, layout)
  claim keeps_signs_clear(rows, options.signs, options.padding, layout)

  prove every number, set in layout.lines {
    shows_what_belongs(options.signs, set)
      and orders_signs(options.signs, options.padding, set)
      and packs_signs(options.signs, options.padding, set)
  } by {
    spec is_last = number == layout.lines.size - 1
    line_shows_signs(
      rows,
      options,
      merged,
      chosen[number],
      chosen[number + 1],
      is_last,
      settings[number],
    )
  }

  prove every row, symbols in rows {
    every index, symbol in symbols {
      place = layout.places[row][index]
      every shown in layout.lines[place.line].signs {
        is_clear_of(options.signs, options.padding, shown, row, symbol, place)
      }
    }
  } by {
    spec place = layout.places[row][index]
    spec (start, end) = (chosen[place.line], chosen[place.line + 1])
    spec is_last = place.line == layout.lines.size - 1
    line_keeps_symbol_clear(
      rows,
      options,
      merged,
      start,
      end,
      is_last,
      settings[place.line],
      row,
      index,
      place,
    )
  }
}

// A boundary is the main break of its silence, unless it's a fallback break.
proof fn boundary_is_no_dodge(
  rows: [List<Symbol>],
  options: Options,
  merged: Grid,
  permitted: [Boundary],
  at: Int,
) {
  require are_bounds(rows, options, merged, permitted), 0 < at < permitted.size - 1

  spec start = permitted[at].time
  claim is_in_sparse_passage(rows, options, start) or not is_a_dodge(rows, options, start)

  prove every sign in options.signs {
    every time in options.breaks {
      if is_earlier(start, sign.time) and is_same_time(time, sign.time) {
        is_in_sparse_passage(rows, options, start)
          or not is_silent(rows, options.signs, start, sign.time)
      }
    }
  } by {
    boundary_ends_its_silence(rows, options, merged, permitted, at, time)
  }
}

proof fn no_line_dodges(
  rows: [List<Symbol>],
  options: Options,
  merged: Grid,
  permitted: [Boundary],
  limit: Fraction?,
  numbers: [Size],
  layout: Layout,
  width: Int,
) {
  require are_bounds(rows, options, merged, permitted),
    breaking.is_choice(merged, permitted, limit, numbers, width)
  require layout.lines.size == numbers.size - 1
  require every at, set in layout.lines {
    numbers[at] < permitted.size and set.start == permitted[numbers[at]].time
  }

  claim dodges_no_sign(rows, options, layout)

  prove every at in 1..layout.lines.size {
    start = layout.lines[at].start
    is_in_sparse_passage(rows, options, start) or not is_a_dodge(rows, options, start)
  } by {
    boundary_is_no_dodge(rows, options, merged, permitted, numbers[at])
  }
}
