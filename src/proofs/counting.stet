// Lemmas about the breaks that count.

part of counting

// These are the last breaks just before each of the first `count` anchors, in order.
spec fn are_counted(
  anchors: [Fraction],
  breaks: [Fraction],
  counted: [Fraction],
  count: Int,
) -> Bool {
  (every b, time in counted {
    breaks.has(time) and any next in 1..count {
      is_just_before(anchors, next, time)
        and every a in 0..b { not is_earlier(anchors[next - 1], counted[a]) }
    }
  })
    and every time in breaks {
      every next in 1..count {
        if is_just_before(anchors, next, time) {
          any kept in counted {
            is_just_before(anchors, next, kept) and not is_earlier(kept, time)
          }
        }
      }
    }
}

// They're the starts that there would be with no limit.
spec fn are_usual(
  anchors: [Fraction],
  breaks: [Fraction],
  end: Fraction,
  usual: [Fraction],
) -> Bool {
  are_in_order(anchors)
    and are_line_starts(anchors, breaks, end, none, usual)
    and ends_each_silence(anchors, breaks, usual)
}

proof fn last_breaks_are_usual(
  anchors: [Fraction],
  breaks: [Fraction],
  end: Fraction,
  counted: [Fraction],
  usual: [Fraction],
) {
  require are_in_order(anchors), anchors.size > 0
  require every time in anchors { not is_earlier(end, time) }
  require are_counted(anchors, breaks, counted, anchors.size)
  require usual.size == counted.size + 1, usual[0] == anchors[0]
  require every at, time in counted { usual[at + 1] == time }

  claim are_usual(anchors, breaks, end, usual)

  prove every at in 1..usual.size { usual[at] == counted[at - 1] }
  prove every time in counted { is_earlier(anchors[0], time) and not is_earlier(end, time) }
  prove are_in_order(counted)
  prove are_in_order(usual)
  prove every at in 0..counted.size { is_last_break(anchors, breaks, counted[at]) } by {
    counted_break_is_last(anchors, breaks, counted, at)
  }
}

proof fn counted_break_is_last(
  anchors: [Fraction],
  breaks: [Fraction],
  counted: [Fraction],
  at: Int,
) {
  require are_in_order(anchors), are_counted(anchors, breaks, counted, anchors.size)
  require 0 <= at < counted.size

  spec time = counted[at]
  claim is_last_break(anchors, breaks, time)

  prove every next in 1..anchors.size {
    if is_just_before(anchors, next, time) { is_last_by(breaks, time, anchors[next]) }
  } by {
    prove every other, kept in counted {
      if is_just_before(anchors, next, kept) { other == at }
    }

    prove every later in breaks {
      if is_earlier(time, later) and not is_earlier(anchors[next], later) {
        is_just_before(anchors, next, later)
      }
    }
  }
}

// No silence's last break is passed over.
pub proof fn last_break_is_a_start(
  anchors: [Fraction],
  breaks: [Fraction],
  end: Fraction,
  limit: Fraction?,
  starts: [Fraction],
  time: Fraction,
) {
  require are_in_order(anchors), are_line_starts(anchors, breaks, end, limit, starts)
  require ends_each_silence(anchors, breaks, starts)
  require breaks.has(time), is_earlier(anchors[0], time), is_last_break(anchors, breaks, time)

  claim has_time(starts, time)

  if anchors.find_where(anchor => not is_earlier(anchor, time)) is some(next) {
    prove is_just_before(anchors, next, time) and is_last_by(breaks, time, anchors[next])
  }
}

spec fn step_end(starts: [Fraction], end: Fraction, at: Int) -> Fraction {
  if 0 <= at + 1 < starts.size { starts[at + 1] } else { end }
}

spec fn is_in_long_step(
  starts: [Fraction],
  end: Fraction,
  limit: Fraction?,
  time: Fraction,
) -> Bool {
  any at in 0..starts.size {
    is_inside(starts[at], time, step_end(starts, end, at))
      and not keeps_to(limit, starts[at], step_end(starts, end, at))
  }
}

spec fn are_in_long_steps(
  starts: [Fraction],
  end: Fraction,
  breaks: [Fraction],
  limit: Fraction?,
  found: [Fraction],
) -> Bool {
  (every time in found {
    breaks.has(time) and is_in_long_step(starts, end, limit, time)
  })
    and every time in breaks {
      if is_in_long_step(starts, end, limit, time) { found.has(time) }
    }
}

// A step that's too long is a long stretch.
pub proof fn long_step_is_a_stretch(
  anchors: [Fraction],
  breaks: [Fraction],
  end: Fraction,
  limit: Fraction?,
  counted_under: Fraction?,
  starts: [Fraction],
  at: Int,
) {
  require are_in_order(anchors), are_line_starts(anchors, breaks, end, counted_under, starts)
  require ends_each_silence(anchors, breaks, starts), 0 <= at < starts.size

  spec to = step_end(starts, end, at)

  require not keeps_to(limit, starts[at], to)

  claim is_long_stretch(anchors, breaks, end, limit, starts[at], to)

  prove every time in breaks {
    if is_inside(starts[at], time, to) { not is_last_break(anchors, breaks, time) }
  } by {
    if is_last_break(anchors, breaks, time) {
      last_break_is_a_start(anchors, breaks, end, counted_under, starts, time)
    }
  }
}

// And a long stretch is part of one of the usual steps, which is then too long.
proof fn long_stretch_is_in_a_step(
  anchors: [Fraction],
  breaks: [Fraction],
  end: Fraction,
  limit: Fraction?,
  usual: [Fraction],
  from: Fraction,
  time: Fraction,
  to: Fraction,
) {
  require are_usual(anchors, breaks, end, usual), is_inside(from, time, to)
  require is_long_stretch(anchors, breaks, end, limit, from, to)

  claim is_in_long_step(usual, end, limit, time)

  spec next = usual.find_where(start => not is_earlier(start, time)) else usual.size
  spec (first, last) = (usual[next - 1], step_end(usual, end, next - 1))
  prove not is_earlier(from, first) and not is_earlier(last, to)
  if limit is some(given) and keeps_to(limit, first, last) {
    fraction.part_is_within(first, from, to, last, given)
  }
}

proof fn needed_breaks_are_added(
  anchors: [Fraction],
  breaks: [Fraction],
  end: Fraction,
  limit: Fraction?,
  usual: [Fraction],
  needed: [Fraction],
  starts: [Fraction],
) {
  require are_usual(anchors, breaks, end, usual), are_in_order(starts)
  require are_in_long_steps(usual, end, breaks, limit, needed)
  require every time in starts { usual.has(time) or needed.has(time) }
  require every time in usual { has_time(starts, time) }
  require every time in needed { has_time(starts, time) }

  claim are_line_starts(anchors, breaks, end, limit, starts)
  claim misses_no_break(anchors, breaks, end, limit, starts)
  claim if keeps_to(limit, anchors[0], end) { needed.size == 0 }

  prove every time in needed { is_needed(anchors, breaks, end, limit, time) } by {
    prove every at in 0..usual.size {
      if not keeps_to(limit, usual[at], step_end(usual, end, at)) {
        is_long_stretch(anchors, breaks, end, limit, usual[at], step_end(usual, end, at))
      }
    } by {
      long_step_is_a_stretch(anchors, breaks, end, limit, none, usual, at)
    }
  }

  prove every time in breaks {
    every from: Fraction {
      every to: Fraction {
        if is_inside(from, time, to) and is_long_stretch(anchors, breaks, end, limit, from, to) {
          needed.has(time)
        }
      }
    }
  } by {
    long_stretch_is_in_a_step(anchors, breaks, end, limit, usual, from, time, to)
  }

  prove every time in needed { is_earlier(anchors[0], time) and is_earlier(time, end) }
  prove has_time(starts, anchors[0]) and not is_earlier(anchors[0], starts[0])
  prove starts[0] == anchors[0]
  prove every time in breaks {
    every next in 1..anchors.size {
      every start in usual {
        if is_just_before(anchors, next, start) and not is_earlier(start, time) {
          any same in starts {
            is_just_before(anchors, next, same) and not is_earlier(same, time)
          }
        }
      }
    }
  } by {
    prove has_time(starts, start)
  }

  if limit is some(given) and keeps_to(limit, anchors[0], end) {
    prove every at in 0..usual.size { keeps_to(limit, usual[at], step_end(usual, end, at)) } by {
      fraction.part_is_within(anchors[0], usual[at], step_end(usual, end, at), end, given)
    }
  }
}
