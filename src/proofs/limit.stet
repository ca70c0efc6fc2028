// Lemmas that lead from the boundaries' times to the rules for a limit.

part of spacing

// The rules speak of starts and signs where the code has anchors, but they pick the same breaks.
proof fn main_breaks_agree(
  rows: [List<Symbol>],
  options: Options,
  anchors: [Fraction],
  last: Fraction,
  end: Fraction,
  time: Fraction,
) {
  require outline.are_anchors(rows, options.signs, last, anchors), is_same_time(end, last)
  require is_earlier(anchors[0], time)

  claim is_main_break_in(rows, options, end, time)
    == counting.is_main_break(anchors, options.breaks, time)

  prove every next: Fraction {
    if counting.is_last_by(options.breaks, time, next) and has_time(anchors, next) {
      counting.is_main_break(anchors, options.breaks, time)
    }
  }
}

proof fn sparse_passages_agree(
  rows: [List<Symbol>],
  options: Options,
  anchors: [Fraction],
  last: Fraction,
  passage: Passage,
) {
  require outline.are_anchors(rows, options.signs, last, anchors)
  require outline.ends_the_piece(rows, options.signs, last)
  require outline.starts_the_piece(rows, options.signs, passage.start)
  require outline.ends_the_piece(rows, options.signs, passage.end)

  spec (from, to) = (passage.from, passage.to)
  claim passage.is_sparse(rows, options)
    == counting.is_sparse_passage(anchors, options.breaks, last, options.max_duration, from, to)

  piece_ends_once(rows, options.signs, passage.end, last)
  piece_ends_once(rows, options.signs, last, passage.end)
  prove is_same_time(passage.start, anchors[0])
  if not is_earlier(from, anchors[0]) {
    prove every time in options.breaks {
      if counting.is_inside(from, time, to) {
        is_main_break_in(rows, options, passage.end, time)
          == counting.is_main_break(anchors, options.breaks, time)
      }
    } by {
      main_breaks_agree(rows, options, anchors, last, passage.end, time)
    }
  }
}

proof fn fallback_breaks_agree(
  rows: [List<Symbol>],
  options: Options,
  anchors: [Fraction],
  last: Fraction,
  time: Fraction,
) {
  require outline.are_anchors(rows, options.signs, last, anchors)
  require outline.ends_the_piece(rows, options.signs, last)

  spec (breaks, limit) = (options.breaks, options.max_duration)
  claim is_in_sparse_passage(rows, options, time)
    == counting.is_fallback(anchors, breaks, last, limit, time)

  // A sparse passage in either's terms is one in the other's.
  prove every passage: Passage {
    if passage.is_sparse(rows, options) {
      counting.is_sparse_passage(anchors, breaks, last, limit, passage.from, passage.to)
    }
  } by {
    // The same lemma serves for both directions.
    sparse_passages_agree(rows, options, anchors, last, passage)
  }

  prove every from: Fraction {
    every to: Fraction {
      if counting.is_inside(from, time, to)
          and counting.is_sparse_passage(anchors, breaks, last, limit, from, to) {
        is_in_sparse_passage(rows, options, time)
      }
    }
  } by {
    spec passage = Passage { start: anchors[0], from, to, end: last }
    sparse_passages_agree(rows, options, anchors, last, passage)
  }
}

proof fn boundary_counts(
  rows: [List<Symbol>],
  options: Options,
  merged: Grid,
  bounds: [Boundary],
  at: Int,
) {
  require are_bounds(rows, options, merged, bounds), 0 < at < bounds.size - 1

  spec (time, end) = (bounds[at].time, bounds[bounds.size - 1].time)
  claim is_in_sparse_passage(rows, options, time) and is_earlier(time, end)
    or counting.is_main_break(merged.anchors, options.breaks, time)

  fallback_breaks_agree(rows, options, merged.anchors, end, time)
}

// Something starts or stands between a boundary and any later break, unless it's a fallback break.
proof fn boundary_ends_its_silence(
  rows: [List<Symbol>],
  options: Options,
  merged: Grid,
  permitted: [Boundary],
  at: Int,
  later: Fraction,
) {
  require are_bounds(rows, options, merged, permitted), 0 < at < permitted.size - 1
  require options.breaks.has(later), is_earlier(permitted[at].time, later)

  spec start = permitted[at].time
  claim is_in_sparse_passage(rows, options, start)
    or not is_silent(rows, options.signs, start, later)

  boundary_counts(rows, options, merged, permitted, at)
  prove every anchor in merged.anchors {
    if counting.is_last_by(options.breaks, start, anchor) {
      not is_silent(rows, options.signs, start, later)
    }
  }
}

proof fn limit_is_kept(
  rows: [List<Symbol>],
  options: Options,
  merged: Grid,
  permitted: [Boundary],
  limit: Fraction?,
  numbers: [Size],
  layout: Layout,
  width: Int,
) {
  require are_bounds(rows, options, merged, permitted), time_limit.are_in_time_order(permitted)
  require limit == options.max_duration or time_limit.is_loose(options.max_duration, permitted)
  require breaking.is_choice(merged, permitted, limit, numbers, width)
  require layout.lines.size == numbers.size - 1, every number in numbers { number < permitted.size }
  require every at, set in layout.lines {
    set.start == permitted[numbers[at]].time and set.end == permitted[numbers[at + 1]].time
  }

  claim keeps_to_the_limit(options.max_duration, layout) and dodges_no_limit(rows, options, layout)

  prove every at, set in layout.lines { keeps_to(options.max_duration, set.start, set.end) } by {
    if options.max_duration is some(given) and time_limit.is_loose(given, permitted) {
      time_limit.inner_line_is_within(
        permitted,
        given,
        0,
        numbers[at],
        numbers[at + 1],
        permitted.size - 1,
      )
    }
  }

  prove every at in 0..layout.lines.size - 1 {
    every later in options.breaks {
      if is_earlier(layout.lines[at].end, later) {
        is_in_sparse_passage(rows, options, layout.lines[at].end)
          or not is_silent(rows, options.signs, layout.lines[at].end, later)
      }
    }
  } by {
    boundary_ends_its_silence(rows, options, merged, permitted, numbers[at + 1], later)
  }
}

// A break between two neighboring boundaries that are too far apart would have counted.
proof fn too_long_stretch_has_no_break(
  rows: [List<Symbol>],
  options: Options,
  merged: Grid,
  permitted: [Boundary],
  at: Int,
  time: Fraction,
) {
  require are_bounds(rows, options, merged, permitted),
    has_all_boundaries(options, merged, permitted)
  require 0 < at < permitted.size, options.breaks.has(time)
  require not keeps_to(options.max_duration, permitted[at - 1].time, permitted[at].time)

  claim not counting.is_inside(permitted[at - 1].time, time, permitted[at].time)

  spec (end, limit) = (permitted[permitted.size - 1].time, options.max_duration)
  spec starts = starts_of(permitted)
  counting.passage_between_far_starts_is_sparse(
    merged.anchors,
    options.breaks,
    end,
    limit,
    limit,
    starts,
    at - 1,
  )
  spec (from, to) = (permitted[at - 1].time, permitted[at].time)
  if counting.is_inside(from, time, to) {
    prove has_time(starts, time)
    prove every start in starts { not counting.is_inside(from, start, to) }
  }
}

proof fn too_long_stretches_are_refused(
  rows: [List<Symbol>],
  options: Options,
  merged: Grid,
  permitted: [Boundary],
) {
  require time_limit.are_in_time_order(permitted)
  require permitted.size == 0
    or are_bounds(rows, options, merged, permitted)
      and has_all_boundaries(options, merged, permitted)

  claim every problem: TooLong {
    if options.max_duration == problem.limit
        and time_limit.is_too_long_between(permitted, problem) {
      is_too_long(rows, options, problem) and nothing_is_legal(rows, options)
    }
  } by {
    prove every at in 1..permitted.size {
      if permitted[at - 1].time == problem.start and permitted[at].time == problem.end {
        is_too_long(rows, options, problem) and nothing_is_legal(rows, options)
      }
    } by {
      too_long_stretch_is_refused(rows, options, merged, permitted, at, problem)
    }
  }
}

proof fn too_long_stretch_is_refused(
  rows: [List<Symbol>],
  options: Options,
  merged: Grid,
  permitted: [Boundary],
  at: Int,
  problem: TooLong,
) {
  require are_bounds(rows, options, merged, permitted), time_limit.are_in_time_order(permitted)
  require has_all_boundaries(options, merged, permitted)
  require 0 < at < permitted.size, options.max_duration == problem.limit
  require permitted[at - 1].time == problem.start, permitted[at].time == problem.end
  require not fraction.is_within(problem.start, problem.end, problem.limit)

  claim is_too_long(rows, options, problem) and nothing_is_legal(rows, options)

  prove every time in options.breaks {
    not counting.is_inside(problem.start, time, problem.end)
  } by {
    too_long_stretch_has_no_break(rows, options, merged, permitted, at, time)
  }

  prove every layout: Layout {
    every width: Int { not is_legal(rows, width, options, layout) }
  } by {
    if is_legal(rows, width, options, layout) {
      ends_are_alike(rows, options, merged, permitted, layout)
      rest_can_be_finished(rows, width, options, merged, permitted, problem.limit, layout, 0, 0)
      breaking.neighbors_are_within(merged, permitted, problem.limit, 0, at, width)
    }
  }
}

// A line of a legal layout still keeps to the limit when it's moved to the breaks that count.
proof fn moved_line_is_within(
  rows: [List<Symbol>],
  options: Options,
  layout: Layout,
  number: Int,
  start: Fraction,
  end: Fraction,
) {
  require keeps_to_the_limit(options.max_duration, layout), dodges_no_limit(rows, options, layout)
  require 0 <= number < layout.lines.size, not is_earlier(start, layout.lines[number].start)
  require not is_earlier(layout.lines[number].end, end)
    or number < layout.lines.size - 1
      and options.breaks.has(end)
      and not is_in_sparse_passage(rows, options, layout.lines[number].end)
      and is_silent(rows, options.signs, layout.lines[number].end, end)

  claim keeps_to(options.max_duration, start, end)

  spec set = layout.lines[number]
  if options.max_duration is some(limit) {
    spec latest = if is_earlier(set.end, end) { end } else { set.end }
    fraction.part_is_within(set.start, start, end, latest, limit)
  }
}

proof fn limit_is_loose(
  rows: [List<Symbol>],
  options: Options,
  merged: Grid,
  permitted: [Boundary],
  start: Fraction,
  end: Fraction,
  limit: Fraction,
) {
  require permitted.size == 0 or are_bounds(rows, options, merged, permitted)
  require is_piece_within(rows, options.signs, start, end, limit)

  claim time_limit.is_loose(limit, permitted)

  if permitted.size > 0 {
    spec (first, last) = (permitted[0].time, permitted[permitted.size - 1].time)
    piece_ends_once(rows, options.signs, end, last)
    fraction.part_is_within(start, first, last, end, limit)
  }
}
