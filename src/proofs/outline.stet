// Lemmas about the piece's end, its anchors and its signs' times.

part of outline

spec fn are_times_of(signs: [Sign], times: [Fraction]) -> Bool {
  are_in_order(times)
    and (every time in times { is_a_sign_time(signs, time) })
    and every sign in signs { has_time(times, sign.time) }
}

proof fn no_sign_is_later(signs: [Sign], times: [Fraction], last: Fraction) {
  require are_times_of(signs, times), times.size > 0, not is_earlier(last, times[times.size - 1])

  claim every sign in signs { not is_earlier(last, sign.time) }
}

spec fn are_early(times: [Fraction], end: Fraction?, early: [Fraction]) -> Bool {
  (every time in early {
    times.has(time) and end is some(last) and is_earlier(time, last)
  })
    and every time in times {
      if end is some(last) and is_earlier(time, last) { early.has(time) }
    }
}

proof fn anchors_are_found(
  rows: [List<Symbol>],
  signs: [Sign],
  starts: [Fraction],
  sign_times: [Fraction],
  early: [Fraction],
  anchors: [Fraction],
  end: Fraction?,
) {
  require are_starts_of(rows, starts), are_times_of(signs, sign_times), all_run_forward(rows)
  require are_early(sign_times, end, early), are_in_order(anchors)
  require if end is some(last) { ends_the_piece(rows, signs, last) }
  require if starts.size == 0 and early.size == 0 {
    anchors == sign_times
  } else {
    (every time in anchors { starts.has(time) or early.has(time) })
      and (every time in starts { has_time(anchors, time) })
      and every time in early { has_time(anchors, time) }
  }

  claim if end is some(last) { are_anchors(rows, signs, last, anchors) }

  if end is some(last) {
    prove every symbols in rows {
      every symbol in symbols {
        has_time(anchors, symbol.start) and not is_earlier(last, symbol.start)
      }
    } by {
      starts_by_its_end(symbol, last)
    }

    prove every sign in signs {
      if is_earlier(sign.time, last) { has_time(anchors, sign.time) }
    } by {
      if sign_times.first_where(time => is_same_time(time, sign.time)) is some(time) {
        has_each_time(early, anchors, sign.time)
      }
    }

    prove anchors.size > 0
    if starts.size == 0 and early.size == 0 and anchors.size > 1 {
      times_are_ordered(anchors[0], last, anchors[1])
    }
  }
}

proof fn has_each_time(times: [Fraction], others: [Fraction], time: Fraction) {
  require has_time(times, time), every each in times { has_time(others, each) }

  claim has_time(others, time)
}

proof fn inner_times_are_found(
  signs: [Sign],
  sign_times: [Fraction],
  early: [Fraction],
  inner: [Fraction],
  anchors: [Fraction],
  end: Fraction?,
) {
  require are_times_of(signs, sign_times), are_early(sign_times, end, early), are_in_order(inner)
  require every time in inner { is_inner(anchors, end, time) }
  require every time in early { not is_inner(anchors, end, time) or inner.has(time) }

  claim are_inner_times(signs, anchors, end, inner)

  prove every sign in signs {
    if is_inner(anchors, end, sign.time) { has_time(inner, sign.time) }
  } by {
    if sign_times.first_where(time => is_same_time(time, sign.time)) is some(time)
        and end is some(last) {
      fraction.same_times_agree(time, sign.time, anchors[0])
    }
  }
}
