// Lemmas about the breaks that count.

part of counting

// These are the main breaks before the first `count` anchors, in order.
spec fn are_main_breaks(
  anchors: [Fraction],
  breaks: [Fraction],
  main: [Fraction],
  count: Int,
) -> Bool {
  (every b, time in main {
    breaks.has(time) and any next in 1..count {
      is_just_before(anchors, next, time)
        and every a in 0..b { not is_earlier(anchors[next - 1], main[a]) }
    }
  })
    and every time in breaks {
      every next in 1..count {
        if is_just_before(anchors, next, time) {
          any kept in main {
            is_just_before(anchors, next, kept) and not is_earlier(kept, time)
          }
        }
      }
    }
}

// They're the piece's start and the main breaks, in order.
spec fn are_main_starts(
  anchors: [Fraction],
  breaks: [Fraction],
  end: Fraction,
  main_starts: [Fraction],
) -> Bool {
  are_in_order(anchors)
    and are_line_starts(anchors, breaks, end, none, main_starts)
    and ends_each_silence(anchors, breaks, main_starts)
}

proof fn main_starts_are_found(
  anchors: [Fraction],
  breaks: [Fraction],
  end: Fraction,
  main: [Fraction],
  main_starts: [Fraction],
) {
  require are_in_order(anchors), anchors.size > 0
  require every time in anchors { not is_earlier(end, time) }
  require are_main_breaks(anchors, breaks, main, anchors.size)
  require main_starts.size == main.size + 1, main_starts[0] == anchors[0]
  require every at, time in main { main_starts[at + 1] == time }

  claim are_main_starts(anchors, breaks, end, main_starts)

  prove every at in 1..main_starts.size { main_starts[at] == main[at - 1] }
  prove every time in main { is_earlier(anchors[0], time) and not is_earlier(end, time) }
  prove are_in_order(main)
  prove are_in_order(main_starts)
  prove every at in 0..main.size { is_main_break(anchors, breaks, main[at]) } by {
    kept_break_is_main(anchors, breaks, main, at)
  }
}

proof fn kept_break_is_main(anchors: [Fraction], breaks: [Fraction], main: [Fraction], at: Int) {
  require are_in_order(anchors), are_main_breaks(anchors, breaks, main, anchors.size)
  require 0 <= at < main.size

  spec time = main[at]
  claim is_main_break(anchors, breaks, time)

  prove every next in 1..anchors.size {
    if is_just_before(anchors, next, time) { is_last_by(breaks, time, anchors[next]) }
  } by {
    prove every other, kept in main {
      if is_just_before(anchors, next, kept) { other == at }
    }
  }
}

// No main break is passed over.
pub proof fn main_break_is_a_start(
  anchors: [Fraction],
  breaks: [Fraction],
  end: Fraction,
  limit: Fraction?,
  starts: [Fraction],
  time: Fraction,
) {
  require are_in_order(anchors), are_line_starts(anchors, breaks, end, limit, starts)
  require ends_each_silence(anchors, breaks, starts)
  require breaks.has(time), is_earlier(anchors[0], time), is_main_break(anchors, breaks, time)

  claim has_time(starts, time)

  if anchors.find_where(anchor => not is_earlier(anchor, time)) is some(next) {
    prove is_just_before(anchors, next, time) and is_last_by(breaks, time, anchors[next])
  }
}

// The piece's end follows the last start.
spec fn next_start(starts: [Fraction], end: Fraction, at: Int) -> Fraction {
  if 0 <= at + 1 < starts.size { starts[at + 1] } else { end }
}

// It's strictly between two neighboring starts that are further apart than the limit.
spec fn is_between_far_starts(
  starts: [Fraction],
  end: Fraction,
  limit: Fraction?,
  time: Fraction,
) -> Bool {
  any at in 0..starts.size {
    is_inside(starts[at], time, next_start(starts, end, at))
      and not keeps_to(limit, starts[at], next_start(starts, end, at))
  }
}

spec fn are_between_far_starts(
  starts: [Fraction],
  end: Fraction,
  breaks: [Fraction],
  limit: Fraction?,
  found: [Fraction],
) -> Bool {
  (every time in found {
    breaks.has(time) and is_between_far_starts(starts, end, limit, time)
  })
    and every time in breaks {
      if is_between_far_starts(starts, end, limit, time) { found.has(time) }
    }
}

// The passage between two such starts is sparse.
pub proof fn passage_between_far_starts_is_sparse(
  anchors: [Fraction],
  breaks: [Fraction],
  end: Fraction,
  limit: Fraction?,
  starts_limit: Fraction?,
  starts: [Fraction],
  at: Int,
) {
  require are_in_order(anchors), are_line_starts(anchors, breaks, end, starts_limit, starts)
  require ends_each_silence(anchors, breaks, starts), 0 <= at < starts.size

  spec to = next_start(starts, end, at)

  require not keeps_to(limit, starts[at], to)

  claim is_sparse_passage(anchors, breaks, end, limit, starts[at], to)

  prove every time in breaks {
    if is_inside(starts[at], time, to) { not is_main_break(anchors, breaks, time) }
  } by {
    if is_main_break(anchors, breaks, time) {
      main_break_is_a_start(anchors, breaks, end, starts_limit, starts, time)
    }
  }
}

// And a sparse passage lies between two neighboring main starts, which are then that far apart.
proof fn sparse_passage_is_between_far_starts(
  anchors: [Fraction],
  breaks: [Fraction],
  end: Fraction,
  limit: Fraction?,
  main_starts: [Fraction],
  from: Fraction,
  time: Fraction,
  to: Fraction,
) {
  require are_main_starts(anchors, breaks, end, main_starts), is_inside(from, time, to)
  require is_sparse_passage(anchors, breaks, end, limit, from, to)

  claim is_between_far_starts(main_starts, end, limit, time)

  spec next = main_starts.find_where(start => not is_earlier(start, time)) else main_starts.size
  spec (first, last) = (main_starts[next - 1], next_start(main_starts, end, next - 1))
  prove not is_earlier(from, first) and not is_earlier(last, to)
  if limit is some(given) and keeps_to(limit, first, last) {
    fraction.part_is_within(first, from, to, last, given)
  }
}

proof fn fallback_breaks_are_added(
  anchors: [Fraction],
  breaks: [Fraction],
  end: Fraction,
  limit: Fraction?,
  main_starts: [Fraction],
  fallbacks: [Fraction],
  starts: [Fraction],
) {
  require are_main_starts(anchors, breaks, end, main_starts), are_in_order(starts)
  require are_between_far_starts(main_starts, end, breaks, limit, fallbacks)
  require every time in starts { main_starts.has(time) or fallbacks.has(time) }
  require every time in main_starts { has_time(starts, time) }
  require every time in fallbacks { has_time(starts, time) }

  claim are_line_starts(anchors, breaks, end, limit, starts)
  claim misses_no_break(anchors, breaks, end, limit, starts)
  claim if keeps_to(limit, anchors[0], end) { fallbacks.size == 0 }

  prove every time in fallbacks { is_fallback(anchors, breaks, end, limit, time) } by {
    prove every at in 0..main_starts.size {
      if not keeps_to(limit, main_starts[at], next_start(main_starts, end, at)) {
        is_sparse_passage(
          anchors,
          breaks,
          end,
          limit,
          main_starts[at],
          next_start(main_starts, end, at),
        )
      }
    } by {
      passage_between_far_starts_is_sparse(anchors, breaks, end, limit, none, main_starts, at)
    }
  }

  prove every time in breaks {
    every from: Fraction {
      every to: Fraction {
        if is_inside(from, time, to) and is_sparse_passage(anchors, breaks, end, limit, from, to) {
          fallbacks.has(time)
        }
      }
    }
  } by {
    sparse_passage_is_between_far_starts(anchors, breaks, end, limit, main_starts, from, time, to)
  }

  prove every time in fallbacks { is_earlier(anchors[0], time) and is_earlier(time, end) }
  prove has_time(starts, anchors[0]) and not is_earlier(anchors[0], starts[0])
  prove starts[0] == anchors[0]
  prove every time in breaks {
    every next in 1..anchors.size {
      every start in main_starts {
        if is_just_before(anchors, next, start) and not is_earlier(start, time) {
          any same in starts {
            is_just_before(anchors, next, same) and not is_earlier(same, time)
          }
        }
      }
    }
  } by {
    prove has_time(starts, start)
  }

  if limit is some(given) and keeps_to(limit, anchors[0], end) {
    prove every at in 0..main_starts.size {
      keeps_to(limit, main_starts[at], next_start(main_starts, end, at))
    } by {
      fraction.part_is_within(
        anchors[0],
        main_starts[at],
        next_start(main_starts, end, at),
        end,
        given,
      )
    }
  }
}
