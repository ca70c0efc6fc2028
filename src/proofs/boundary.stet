// Lemmas about the breaks that count, and the stops at each side of them.

part of boundary

// These are the last breaks just before each of the first `count` anchors, in order.
spec fn are_counted(
  anchors: [Fraction],
  breaks: [Fraction],
  counted: [Fraction],
  count: Int,
) -> Bool {
  (every b, time in counted {
    breaks.has(time) and any next in 1..count {
      is_just_before(anchors, next, time)
        and every a in 0..b { not is_earlier(anchors[next - 1], counted[a]) }
    }
  })
    and every time in breaks {
      every next in 1..count {
        if is_just_before(anchors, next, time) {
          any kept in counted {
            is_just_before(anchors, next, kept) and not is_earlier(kept, time)
          }
        }
      }
    }
}

proof fn anchors_part_the_times(
  anchors: [Fraction],
  breaks: [Fraction],
  counted: [Fraction],
  times: [Fraction],
) {
  require are_in_order(anchors),
    anchors.size > 0,
    are_counted(anchors, breaks, counted, anchors.size)
  require times.size == counted.size + 2, times[0] == anchors[0]
  require every at, time in counted { times[at + 1] == time }

  claim every b in 1..times.size {
    every a in 0..b { has_anchor(anchors, times[a], times[b], b == times.size - 1) }
  }
}

proof fn stops_are_parted(
  times: [Fraction],
  blocks: [Block],
  time: Fraction,
  end_stop: Int,
  first_stop: Int,
) {
  require are_stops(times, blocks), 0 <= end_stop <= times.size
  require every stop in 0..end_stop { is_earlier(times[stop], time) }
  require end_stop == times.size or not is_earlier(times[end_stop], time)
  require first_stop
    == if end_stop < times.size
        and blocks[end_stop].width > 0
        and not is_earlier(time, times[end_stop]) {
          end_stop + 1
        } else {
          end_stop
        }

  claim are_parted(times, blocks, time, end_stop, first_stop)
}

proof fn stops_stay_behind(
  anchors: [Fraction],
  times: [Fraction],
  count: Int,
  time: Fraction,
  next: Fraction,
) {
  require has_anchor(anchors, time, next, false), 0 <= count <= times.size
  require every stop in 0..count { is_earlier(times[stop], time) }

  claim every stop in 0..count { is_earlier(times[stop], next) } by {
    // An anchor lies between the two breaks.
    if anchors.first_where(anchor => not is_earlier(anchor, time) and is_earlier(anchor, next))
        is some(anchor) {
      times_are_ordered(times[stop], anchor, time)
      times_are_ordered(times[stop], next, anchor)
    }
  }
}
