// Lemmas that lead from the boundaries' times to the rules for a limit.

part of spacing

// Something starts or stands between a boundary and any later break.
proof fn boundary_ends_its_silence(
  rows: [List<Symbol>],
  options: Options,
  merged: Grid,
  permitted: [Boundary],
  at: Int,
  later: Fraction,
) {
  require are_bounds(rows, options, merged, permitted), 0 < at < permitted.size - 1
  require boundary.misses_no_break(merged.anchors, options.breaks, permitted)
  require options.breaks.has(later), is_earlier(permitted[at].time, later)

  spec start = permitted[at].time
  claim not is_silent(rows, options.signs, start, later)

  spec anchors = merged.anchors
  if anchors.find_where(anchor => not is_earlier(anchor, start)) is some(next) {
    silence_parts_anchors(anchors, next, start)
    prove every other in 1..permitted.size - 1 {
      if boundary.is_just_before(anchors, next, permitted[other].time) { other == at }
    } by {
      silence_parts_anchors(anchors, next, permitted[other].time)
    }

    prove is_earlier(anchors[next], later)
  }
}

proof fn limit_is_kept(
  rows: [List<Symbol>],
  options: Options,
  merged: Grid,
  permitted: [Boundary],
  limit: Fraction?,
  numbers: [Size],
  layout: Layout,
  width: Int,
) {
  require are_bounds(rows, options, merged, permitted), time_limit.are_in_time_order(permitted)
  require boundary.misses_no_break(merged.anchors, options.breaks, permitted)
  require limit == options.max_duration or time_limit.covers(options.max_duration, permitted)
  require breaking.is_choice(merged, permitted, limit, numbers, width)
  require layout.lines.size == numbers.size - 1, every number in numbers { number < permitted.size }
  require every at, set in layout.lines {
    set.start == permitted[numbers[at]].time and set.end == permitted[numbers[at + 1]].time
  }

  claim keeps_to_the_limit(options.max_duration, layout) and dodges_no_limit(rows, options, layout)

  prove every at, set in layout.lines { keeps_to(options.max_duration, set.start, set.end) } by {
    if options.max_duration is some(given) and time_limit.covers(given, permitted) {
      time_limit.inner_line_is_within(
        permitted,
        given,
        0,
        numbers[at],
        numbers[at + 1],
        permitted.size - 1,
      )
    }
  }

  prove every at in 0..layout.lines.size - 1 {
    every later in options.breaks {
      if is_earlier(layout.lines[at].end, later) {
        not is_silent(rows, options.signs, layout.lines[at].end, later)
      }
    }
  } by {
    boundary_ends_its_silence(rows, options, merged, permitted, numbers[at + 1], later)
  }
}

// A break between two neighboring boundaries is one that didn't count.
proof fn skipped_break_is_silent(
  rows: [List<Symbol>],
  options: Options,
  merged: Grid,
  permitted: [Boundary],
  at: Int,
  time: Fraction,
) {
  require are_bounds(rows, options, merged, permitted), time_limit.are_in_time_order(permitted)
  require boundary.misses_no_break(merged.anchors, options.breaks, permitted)
  require 0 < at < permitted.size, options.breaks.has(time)
  require is_earlier(permitted[at - 1].time, time), is_earlier(time, permitted[at].time)

  claim is_silent(rows, options.signs, time, permitted[at].time)

  spec (end, last) = (permitted[at].time, permitted[permitted.size - 1].time)
  if not is_silent(rows, options.signs, time, end) {
    sound_has_an_anchor(rows, options, merged, time, end, last)
    if merged.anchors.find_where(anchor => not is_earlier(anchor, time)) is some(next) {
      prove every anchor in merged.anchors {
        if not is_earlier(anchor, time) and is_earlier(anchor, end) {
          is_earlier(merged.anchors[next], end)
        }
      } by {
        times_are_ordered(anchor, merged.anchors[next], end)
      }

      prove every other in 1..permitted.size - 1 {
        not (boundary.is_just_before(merged.anchors, next, permitted[other].time)
          and not is_earlier(permitted[other].time, time))
      }
    }
  }
}

proof fn long_steps_are_refused(
  rows: [List<Symbol>],
  options: Options,
  merged: Grid,
  permitted: [Boundary],
) {
  require time_limit.are_in_time_order(permitted)
  require permitted.size == 0
    or are_bounds(rows, options, merged, permitted)
      and boundary.misses_no_break(merged.anchors, options.breaks, permitted)

  claim every problem: TooLong {
    if options.max_duration == problem.limit and time_limit.is_long_step(permitted, problem) {
      is_too_long(rows, options, problem) and nothing_is_legal(rows, options)
    }
  } by {
    prove every at in 1..permitted.size {
      if permitted[at - 1].time == problem.start and permitted[at].time == problem.end {
        is_too_long(rows, options, problem) and nothing_is_legal(rows, options)
      }
    } by {
      long_step_is_refused(rows, options, merged, permitted, at, problem)
    }
  }
}

proof fn long_step_is_refused(
  rows: [List<Symbol>],
  options: Options,
  merged: Grid,
  permitted: [Boundary],
  at: Int,
  problem: TooLong,
) {
  require are_bounds(rows, options, merged, permitted), time_limit.are_in_time_order(permitted)
  require boundary.misses_no_break(merged.anchors, options.breaks, permitted)
  require 0 < at < permitted.size, options.max_duration == problem.limit
  require permitted[at - 1].time == problem.start, permitted[at].time == problem.end
  require not fraction.is_within(problem.start, problem.end, problem.limit)

  claim is_too_long(rows, options, problem) and nothing_is_legal(rows, options)

  prove every time in options.breaks {
    if is_earlier(problem.start, time) and is_earlier(time, problem.end) {
      is_silent(rows, options.signs, time, problem.end)
    }
  } by {
    skipped_break_is_silent(rows, options, merged, permitted, at, time)
  }

  prove every layout: Layout {
    every width: Int { not is_legal(rows, width, options, layout) }
  } by {
    if is_legal(rows, width, options, layout) {
      ends_are_alike(rows, options, merged, permitted, layout)
      rest_can_be_finished(rows, width, options, merged, permitted, problem.limit, layout, 0, 0)
      breaking.step_is_within(merged, permitted, problem.limit, 0, at, width)
    }
  }
}

// A line of a legal layout still keeps to the limit when it's moved to the breaks that count.
proof fn moved_line_is_within(
  rows: [List<Symbol>],
  options: Options,
  layout: Layout,
  number: Int,
  start: Fraction,
  end: Fraction,
) {
  require keeps_to_the_limit(options.max_duration, layout), dodges_no_limit(rows, options, layout)
  require 0 <= number < layout.lines.size, not is_earlier(start, layout.lines[number].start)
  require not is_earlier(layout.lines[number].end, end)
    or number < layout.lines.size - 1
      and options.breaks.has(end)
      and is_silent(rows, options.signs, layout.lines[number].end, end)

  claim keeps_to(options.max_duration, start, end)

  spec set = layout.lines[number]
  if options.max_duration is some(limit) {
    spec latest = if is_earlier(set.end, end) { end } else { set.end }
    fraction.part_is_within(set.start, start, end, latest, limit)
  }
}

proof fn limit_covers_the_piece(
  rows: [List<Symbol>],
  options: Options,
  merged: Grid,
  permitted: [Boundary],
  start: Fraction,
  end: Fraction,
  limit: Fraction,
) {
  require permitted.size == 0 or are_bounds(rows, options, merged, permitted)
  require is_piece_within(rows, options.signs, start, end, limit)

  claim time_limit.covers(limit, permitted)

  if permitted.size > 0 {
    spec (first, last) = (permitted[0].time, permitted[permitted.size - 1].time)
    piece_ends_once(rows, options.signs, end, last)
    fraction.part_is_within(start, first, last, end, limit)
  }
}
