// Lemmas that lead from any legal layout, however it was made, to a choice of boundaries whose
// lines fit. So if there's no such choice, there's no such layout.

part of spacing

proof fn lines_need_their_room(
  rows: [List<Symbol>],
  options: Options,
  merged: Grid,
  permitted: [Boundary],
  limit: Fraction?,
) {
  require limit is none or limit == options.max_duration
  require are_bounds(rows, options, merged, permitted)
  require has_all_boundaries(options, merged, permitted)

  claim every problem: TooNarrow {
    if breaking.is_least_width(merged, permitted, limit, problem) {
      nothing_is_narrower(rows, options, problem.needed)
    }
  }

  prove every layout: Layout {
    every width: Int {
      if is_legal(rows, width, options, layout) {
        breaking.can_finish(merged, permitted, limit, 0, width)
      }
    }
  } by {
    ends_are_alike(rows, options, merged, permitted, layout)
    rest_can_be_finished(rows, width, options, merged, permitted, limit, layout, 0, 0)
  }
}

// No sign tells these two times apart.
spec fn look_alike(signs: [Sign], a: Fraction, b: Fraction) -> Bool {
  every sign in signs {
    is_earlier(sign.time, a) == is_earlier(sign.time, b)
      and is_earlier(a, sign.time) == is_earlier(b, sign.time)
  }
}

// Nor does a symbol or an anchor.
spec fn are_alike(
  rows: [List<Symbol>],
  options: Options,
  merged: Grid,
  a: Fraction,
  b: Fraction,
) -> Bool {
  look_alike(options.signs, a, b)
    and (every anchor in merged.anchors { is_earlier(anchor, a) == is_earlier(anchor, b) })
    and every symbols in rows {
      every symbol in symbols { is_earlier(symbol.start, a) == is_earlier(symbol.start, b) }
    }
}

proof fn piece_ends_once(rows: [List<Symbol>], signs: [Sign], a: Fraction, b: Fraction) {
  require outline.ends_the_piece(rows, signs, a), outline.ends_the_piece(rows, signs, b)

  claim not is_earlier(a, b)

  prove every symbols in rows {
    every symbol in symbols {
      every end: Fraction {
        if fraction.is_sum(symbol.start, symbol.duration, b)
            and fraction.is_sum(symbol.start, symbol.duration, end)
            and not is_earlier(a, end) {
          not is_earlier(a, b)
        }
      }
    }
  } by {
    fraction.sums_agree(symbol.start, symbol.duration, end, b)
  }
}

proof fn ends_are_alike(
  rows: [List<Symbol>],
  options: Options,
  merged: Grid,
  permitted: [Boundary],
  layout: Layout,
) {
  require are_bounds(rows, options, merged, permitted), spans_the_piece(rows, options.signs, layout)

  claim layout.lines.size > 0
    and are_alike(rows, options, merged, layout.lines[0].start, permitted[0].time)
  claim is_same_time(permitted[0].time, layout.lines[0].start)
  claim is_same_time(layout.lines[layout.lines.size - 1].end, permitted[permitted.size - 1].time)

  prove outline.starts_the_piece(rows, options.signs, permitted[0].time)

  spec (own_end, end) =
    (layout.lines[layout.lines.size - 1].end, permitted[permitted.size - 1].time)
  piece_ends_once(rows, options.signs, own_end, end)
}

// The layout's lines follow one another in time, and only one in a sparse passage is empty.
spec fn is_broken(rows: [List<Symbol>], options: Options, layout: Layout) -> Bool {
  breaks_as_permitted(rows, options.breaks, layout)
    and has_only_used_columns(rows, layout)
    and has_no_empty_line(rows, options, layout)
}

// Something starts on the line, and before its end unless it's the last, or else it may be empty.
proof fn line_has_a_start(rows: [List<Symbol>], options: Options, layout: Layout, number: Int) {
  require is_broken(rows, options, layout), 0 <= number < layout.lines.size, layout.lines.size > 1

  spec set = layout.lines[number]
  claim number == layout.lines.size - 1 or is_earlier(set.start, set.end)
  claim is_earlier(set.start, set.end) and is_in_sparse_passage(rows, options, set.start)
    or (any sign in options.signs {
      not is_earlier(sign.time, set.start) and is_earlier(sign.time, set.end)
    })
    or any symbols in rows {
      any symbol in symbols {
        not is_earlier(symbol.start, set.start)
          and (number == layout.lines.size - 1 or is_earlier(symbol.start, set.end))
      }
    }
}

proof fn lines_follow_time(rows: [List<Symbol>], options: Options, layout: Layout, a: Int, b: Int) {
  require is_broken(rows, options, layout), 0 <= a < b < layout.lines.size
  decreases b

  claim not is_earlier(layout.lines[b].start, layout.lines[a].end)

  if a + 1 < b {
    lines_follow_time(rows, options, layout, a, b - 1)
    line_has_a_start(rows, options, layout, b - 1)
  }
}

proof fn time_is_an_anchor(
  merged: Grid,
  time: Fraction,
  start: Fraction,
  end: Fraction,
  is_last: Bool,
) {
  require has_time(merged.anchors, time),
    not is_earlier(time, start),
    is_last or is_earlier(time, end)

  claim has_anchor(merged.anchors, start, end, is_last)
}

// Whatever starts in this time is an anchor, if the time ends within the piece.
proof fn sound_has_an_anchor(
  rows: [List<Symbol>],
  options: Options,
  merged: Grid,
  start: Fraction,
  end: Fraction,
  last: Fraction,
) {
  require outline.are_anchors(rows, options.signs, last, merged.anchors), not is_earlier(last, end)
  require not is_silent(rows, options.signs, start, end)

  claim has_anchor(merged.anchors, start, end, false)

  prove every sign in options.signs {
    if not is_earlier(sign.time, start) and is_earlier(sign.time, end) {
      has_anchor(merged.anchors, start, end, false)
    }
  } by {
    time_is_an_anchor(merged, sign.time, start, end, false)
  }
}

// Each line starts within the piece, and has an anchor unless it may be empty.
proof fn line_has_an_anchor(
  rows: [List<Symbol>],
  options: Options,
  merged: Grid,
  layout: Layout,
  last: Fraction,
  number: Int,
) {
  require is_broken(rows, options, layout), 0 <= number < layout.lines.size, layout.lines.size > 1
  require outline.are_anchors(rows, options.signs, last, merged.anchors)
  require is_same_time(layout.lines[layout.lines.size - 1].end, last)
  decreases layout.lines.size - number

  spec set = layout.lines[number]
  claim not is_earlier(last, set.start)
  claim is_in_sparse_passage(rows, options, set.start)
    or has_anchor(merged.anchors, set.start, set.end, number == layout.lines.size - 1)

  line_has_a_start(rows, options, layout, number)
  if number < layout.lines.size - 1 {
    line_has_an_anchor(rows, options, merged, layout, last, number + 1)
  }

  if not is_silent(rows, options.signs, set.start, set.end) {
    sound_has_an_anchor(rows, options, merged, set.start, set.end, last)
  }
}

// A time in a silence comes after just the anchors before that.
proof fn silence_parts_anchors(anchors: [Fraction], next: Int, time: Fraction) {
  require are_in_order(anchors), counting.is_just_before(anchors, next, time)

  claim every at, anchor in anchors { is_earlier(anchor, time) == (at < next) }
}

proof fn breaks_are_alike(
  rows: [List<Symbol>],
  options: Options,
  merged: Grid,
  last: Fraction,
  next: Int,
  taken: Fraction,
  moved: Fraction,
) {
  require outline.are_anchors(rows, options.signs, last, merged.anchors)
  require counting.is_just_before(merged.anchors, next, taken),
    counting.is_just_before(merged.anchors, next, moved)
  require not is_earlier(moved, taken), options.breaks.has(moved)
  require not is_a_dodge(rows, options, taken)

  claim are_alike(rows, options, merged, taken, moved)

  silence_parts_anchors(merged.anchors, next, moved)
  if not is_silent(rows, options.signs, taken, moved) {
    sound_has_an_anchor(rows, options, merged, taken, moved, last)
  }

  prove is_silent(rows, options.signs, taken, moved)

  prove every sign in options.signs {
    if is_earlier(taken, sign.time) { is_earlier(moved, sign.time) }
  }
}

// A legal layout's break stands for a later one that's alike, or for itself if it's a fallback.
spec fn is_moved_to(
  rows: [List<Symbol>],
  options: Options,
  merged: Grid,
  taken: Fraction,
  moved: Fraction,
) -> Bool {
  are_alike(rows, options, merged, taken, moved)
    and not is_earlier(moved, taken)
    and if is_earlier(taken, moved) { not is_in_sparse_passage(rows, options, taken) }
}

proof fn same_times_are_alike(
  rows: [List<Symbol>],
  options: Options,
  merged: Grid,
  a: Fraction,
  b: Fraction,
) {
  require is_same_time(a, b)

  claim are_alike(rows, options, merged, a, b)
}

proof fn break_has_a_boundary(
  rows: [List<Symbol>],
  options: Options,
  merged: Grid,
  permitted: [Boundary],
  layout: Layout,
  number: Int,
) {
  require are_bounds(rows, options, merged, permitted)
  require has_all_boundaries(options, merged, permitted)
  require is_broken(rows, options, layout),
    dodges_no_sign(rows, options, layout),
    0 < number < layout.lines.size
  require is_same_time(layout.lines[0].start, permitted[0].time)
  require is_same_time(layout.lines[layout.lines.size - 1].end, permitted[permitted.size - 1].time)

  spec time = layout.lines[number].start
  claim any at in 1..permitted.size - 1 {
    is_moved_to(rows, options, merged, time, permitted[at].time)
  }

  spec (last, starts) = (permitted[permitted.size - 1].time, starts_of(permitted))
  line_has_a_start(rows, options, layout, 0)
  lines_follow_time(rows, options, layout, 0, number)
  prove is_earlier(merged.anchors[0], time) and options.breaks.has(time)
  line_has_an_anchor(rows, options, merged, layout, last, number)
  if is_in_sparse_passage(rows, options, time) {
    fallback_breaks_agree(rows, options, merged.anchors, last, time)
    if starts.find_where(start => is_same_time(start, time)) is some(at) {
      same_times_are_alike(rows, options, merged, time, permitted[at].time)
    }
  } else if merged.anchors.find_where(anchor => not is_earlier(anchor, time)) is some(next) {
    prove counting.is_just_before(merged.anchors, next, time)
    prove every at, start in starts {
      if counting.is_just_before(merged.anchors, next, start) and not is_earlier(start, time) {
        at > 0 and is_moved_to(rows, options, merged, time, permitted[at].time)
      }
    } by {
      breaks_are_alike(rows, options, merged, last, next, time, start)
    }
  }
}

proof fn rest_can_be_finished(
  rows: [List<Symbol>],
  width: Int,
  options: Options,
  merged: Grid,
  permitted: [Boundary],
  limit: Fraction?,
  layout: Layout,
  number: Int,
  at: Int,
) {
  require limit is none or limit == options.max_duration
  require are_bounds(rows, options, merged, permitted), is_legal(rows, width, options, layout)
  require has_all_boundaries(options, merged, permitted)
  require 0 <= number < layout.lines.size, 0 <= at < permitted.size - 1
  require is_moved_to(rows, options, merged, layout.lines[number].start, permitted[at].time)
  decreases layout.lines.size - number

  claim breaking.can_finish(merged, permitted, limit, at, width)

  spec (set, last) = (layout.lines[number], permitted.size - 1)
  ends_are_alike(rows, options, merged, permitted, layout)
  if number == layout.lines.size - 1 {
    legal_line_fits(
      rows,
      options,
      merged,
      permitted[at],
      permitted[last],
      true,
      layout,
      number,
      width,
    )
    moved_line_is_within(rows, options, layout, number, permitted[at].time, permitted[last].time)
    prove breaking.fits(merged, permitted, limit, at, last, width)
      and breaking.can_finish(merged, permitted, limit, last, width)
  } else {
    break_has_a_boundary(rows, options, merged, permitted, layout, number + 1)
    line_has_an_anchor(rows, options, merged, layout, permitted[last].time, number)
    prove every next in 1..last {
      if is_moved_to(rows, options, merged, set.end, permitted[next].time) {
        at < next
          and breaking.fits(merged, permitted, limit, at, next, width)
          and breaking.can_finish(merged, permitted, limit, next, width)
      }
    } by {
      line_has_a_start(rows, options, layout, number)
      if not is_in_sparse_passage(rows, options, set.start) {
        anchor_is_between(merged, permitted[at].time, permitted[next].time)
      } else {
        times_are_ordered(permitted[at].time, permitted[next].time, set.end)
      }

      boundaries_frame_a_line(rows, options, merged, permitted, at, next)
      legal_line_fits(
        rows,
        options,
        merged,
        permitted[at],
        permitted[next],
        false,
        layout,
        number,
        width,
      )
      moved_line_is_within(rows, options, layout, number, permitted[at].time, permitted[next].time)
      rest_can_be_finished(rows, width, options, merged, permitted, limit, layout, number + 1, next)
    }
  }
}
