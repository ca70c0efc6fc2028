// Decides which of the permitted breaks count. There are two kinds.
//
// A main break is the last in its silence, and always counts. A sparse passage is a part of the
// piece that lasts longer than the caller's limit, and has no main break inside it. Any break
// inside one counts too, as a fallback break.

part proofs/counting

import ./fraction { Fraction, is_earlier, lasts_at_most, times_are_ordered }
import ./sorted_times { are_in_order, count_before, has_time, union }
import ./time_limit { keeps_to }

// Returns the piece's start, and then the breaks that count in order.
pub fn line_starts(
  anchors: [Fraction],
  breaks: [Fraction],
  end: Fraction,
  max_duration: Fraction?,
) -> List<Fraction> {
  require anchors.size > 0
  proved require are_in_order(anchors) and every time in anchors { not is_earlier(end, time) }

  claim are_line_starts(anchors, breaks, end, max_duration, result)
  claim misses_no_break(anchors, breaks, end, max_duration, result)
  claim if keeps_to(max_duration, anchors[0], end) {
    result == [anchors[0]] + main_breaks(anchors, breaks)
  }

  var main_starts = main_breaks(anchors, breaks)
  spec main = main_starts
  main_starts.insert(0, anchors[0])
  proof main_starts_are_found(anchors, breaks, end, main, main_starts)
  fallbacks = fallback_breaks(main_starts, end, breaks, max_duration)
  starts = union(main_starts, fallbacks)
  proof fallback_breaks_are_added(
    anchors, breaks, end, max_duration, main_starts, fallbacks, starts,
  )
  starts
}

// Returns the last break between each two anchors, in order. These leave no line without an anchor.
fn main_breaks(anchors: [Fraction], breaks: [Fraction]) -> List<Fraction> {
  proved require are_in_order(anchors)

  claim are_main_breaks(anchors, breaks, result, anchors.size)

  var latest = List<Fraction?>.filled(anchors.size, none)
  for at, time in breaks {
    invariant every next, kept in latest {
      if kept is some(last) { breaks.has(last) and is_just_before(anchors, next, last) }
    }

    invariant every done in 0..at {
      every next, kept in latest {
        if is_just_before(anchors, next, breaks[done]) {
          kept is some(last) and not is_earlier(last, breaks[done])
        }
      }
    }

    next = count_before(anchors, time)
    if next == 0 or next == anchors.size { continue }
    if latest[next] is some(other) and time.is_before(other) { continue }
    latest[next] = time
  }

  var main = List<Fraction>()
  for next, kept in latest {
    invariant are_main_breaks(anchors, breaks, main, next)
    invariant every time in main { next > 0 and not is_earlier(anchors[next - 1], time) }

    prove every time in main { not is_earlier(anchors[next], time) } by {
      times_are_ordered(anchors[next - 1], time, anchors[next])
    }

    if kept is some(time) { main.push(time) }
  }

  main
}

// Returns the breaks that are strictly inside a sparse passage. `starts` are the piece's start and
// the main breaks, so it's enough to try the passage from each to the next, or from the last to
// `end`.
fn fallback_breaks(
  starts: [Fraction],
  end: Fraction,
  breaks: [Fraction],
  max_duration: Fraction?,
) -> List<Fraction> {
  proved require are_in_order(starts)

  claim are_between_far_starts(starts, end, breaks, max_duration, result)

  limit = max_duration else return []
  is_sparse = List.filled_by(starts.size, at => {
    not lasts_at_most(starts[at], starts.get(at + 1) else end, limit)
  })

  if not is_sparse.has(true) { return [] }
  breaks.filter(time => {
    next = count_before(starts, time)
    next > 0 and is_sparse[next - 1] and time.is_before(starts.get(next) else end)
  })
}

// The claims above are written in these terms.

// They're the piece's start and some of the breaks that count, in order.
pub spec fn are_line_starts(
  anchors: [Fraction],
  breaks: [Fraction],
  end: Fraction,
  limit: Fraction?,
  starts: [Fraction],
) -> Bool {
  starts.size > 0
    and anchors.size > 0
    and starts[0] == anchors[0]
    and are_in_order(starts)
    and (every time in starts { not is_earlier(end, time) })
    and every at in 1..starts.size { counts(anchors, breaks, end, limit, starts[at]) }
}

pub spec fn counts(
  anchors: [Fraction],
  breaks: [Fraction],
  end: Fraction,
  limit: Fraction?,
  time: Fraction,
) -> Bool {
  breaks.has(time)
    and (is_main_break(anchors, breaks, time) or is_fallback(anchors, breaks, end, limit, time))
}

// An anchor comes at this time or after it, and before any later break.
pub spec fn is_main_break(anchors: [Fraction], breaks: [Fraction], time: Fraction) -> Bool {
  any anchor in anchors { is_last_by(breaks, time, anchor) }
}

pub spec fn is_last_by(breaks: [Fraction], time: Fraction, anchor: Fraction) -> Bool {
  not is_earlier(anchor, time) and every later in breaks {
    if is_earlier(time, later) { is_earlier(anchor, later) }
  }
}

// It's strictly inside a sparse passage.
pub spec fn is_fallback(
  anchors: [Fraction],
  breaks: [Fraction],
  end: Fraction,
  limit: Fraction?,
  time: Fraction,
) -> Bool {
  any from: Fraction {
    any to: Fraction {
      is_inside(from, time, to) and is_sparse_passage(anchors, breaks, end, limit, from, to)
    }
  }
}

// This part of the piece is longer than the limit, and has no main break inside it.
pub spec fn is_sparse_passage(
  anchors: [Fraction],
  breaks: [Fraction],
  end: Fraction,
  limit: Fraction?,
  from: Fraction,
  to: Fraction,
) -> Bool {
  anchors.size > 0
    and not is_earlier(from, anchors[0])
    and not is_earlier(end, to)
    and not keeps_to(limit, from, to)
    and every time in breaks {
      if is_inside(from, time, to) { not is_main_break(anchors, breaks, time) }
    }
}

pub spec fn is_inside(from: Fraction, time: Fraction, to: Fraction) -> Bool {
  is_earlier(from, time) and is_earlier(time, to)
}

// Each fallback break is one of the starts. Each break between two anchors has a start there, at
// the same time or later.
pub spec fn misses_no_break(
  anchors: [Fraction],
  breaks: [Fraction],
  end: Fraction,
  limit: Fraction?,
  starts: [Fraction],
) -> Bool {
  ends_each_silence(anchors, breaks, starts) and every time in breaks {
    if is_fallback(anchors, breaks, end, limit, time) { has_time(starts, time) }
  }
}

pub spec fn ends_each_silence(anchors: [Fraction], breaks: [Fraction], starts: [Fraction]) -> Bool {
  every time in breaks {
    every next in 1..anchors.size {
      if is_just_before(anchors, next, time) {
        any start in starts {
          is_just_before(anchors, next, start) and not is_earlier(start, time)
        }
      }
    }
  }
}

// A break at this time would make anchor `next` the first on its line.
pub spec fn is_just_before(anchors: [Fraction], next: Int, time: Fraction) -> Bool {
  0 < next < anchors.size
    and is_earlier(anchors[next - 1], time)
    and not is_earlier(anchors[next], time)
}
