// Finds where the piece starts and ends, and the times at which things happen in it.

part proofs/outline

import ./block { Sign, Timetable, is_a_sign_time }
import ./fraction { Fraction, is_earlier, is_same_time, times_are_ordered }
import ./sorted_times { are_in_order, distinct, has_time, in_order, union }
import ./symbol {
  BadSymbol, Symbol, SymbolId, all_run_forward, ends_by, is_a_start, is_an_end, is_true_of,
  starts_by_its_end,
}

// Each list is in order, and has no repeats.
pub data Outline {
  // The symbols' starts.
  starts: List<Fraction>,
  // The signs' times that are strictly inside the piece. Only these can be in the middle of a line.
  inner: List<Fraction>,
  // The times that decide which breaks count. The piece starts at the first.
  anchors: List<Fraction>,
  // The latest end or sign. It's none if there are no symbols and no signs.
  end: Fraction?,
}

pub fn Outline.new(rows: [List<Symbol>], timetable: Timetable) -> Outline fails BadSymbol {
  spec signs = timetable.signs
  claim if succeeds { all_run_forward(rows) and are_starts_of(rows, result.starts) }
  claim if succeeds { is_spanned_by(rows, signs, result.anchors, result.end) }
  claim if succeeds {
    are_inner_times(signs, result.anchors, result.end, result.inner)
  }

  claim if fails BadSymbol(problem) { is_true_of(rows, problem) }

  (starts, sign_times) = (start_times(rows), distinct(timetable.times()))
  end = piece_end(rows, timetable, sign_times)
  early = sign_times.filter(time => end is some(last) and time.is_before(last))
  prove are_in_order(early)

  // A sign at the end isn't an anchor, unless the piece has nothing else.
  anchors = if starts.is_empty() and early.is_empty() {
    copy sign_times
  } else {
    union(starts, early)
  }

  proof anchors_are_found(rows, signs, starts, sign_times, early, anchors, end)
  inner = early.filter(time => anchors[0].is_before(time))
  prove are_in_order(inner)
  proof inner_times_are_found(signs, sign_times, early, inner, anchors, end)
  Outline { starts, inner, anchors, end }
}

// Returns the latest end or sign.
fn piece_end(rows: [List<Symbol>], timetable: Timetable, sign_times: [Fraction]) -> Fraction?
    fails BadSymbol {
  proved require are_times_of(timetable.signs, sign_times)

  claim if succeeds and result is none { is_blank(rows, timetable.signs) }
  claim if succeeds and result is some(last) { ends_the_piece(rows, timetable.signs, last) }
  claim if succeeds { all_run_forward(rows) }
  claim if fails BadSymbol(problem) { is_true_of(rows, problem) }

  last_end = latest_end(rows)
  last_sign = sign_times.last() else return last_end
  proof no_sign_is_later(timetable.signs, sign_times, last_sign)
  if last_end is some(end) and not end.is_before(last_sign) {
    proof no_sign_is_later(timetable.signs, sign_times, end)
    return end
  }

  last_sign
}

fn latest_end(rows: [List<Symbol>]) -> Fraction? fails BadSymbol {
  claim if succeeds and result is none {
    every row in rows { row.size == 0 }
  }

  claim if succeeds and result is some(last) { is_latest_end(rows, last) }
  claim if succeeds { all_run_forward(rows) }
  claim if fails BadSymbol(problem) { is_true_of(rows, problem) }

  var latest: Fraction? = none
  for row, symbols in rows {
    for index, symbol in symbols {
      invariant if latest is some(last) { is_an_end(rows, last) }
      invariant every done in 0..row {
        every other in rows[done] { other.duration.numerator >= 0 }
      }

      invariant every done in 0..index { symbols[done].duration.numerator >= 0 }
      invariant every done in 0..row {
        every other in rows[done] { latest is some(last) and ends_by(other, last) }
      }

      id = SymbolId { row, index }
      if symbol.duration.numerator < 0 { fail :negative_duration(id) }
      end = symbol.start.plus(symbol.duration) else fail :end_out_of_range(id)
      if latest is some(so_far) and end.is_before(so_far) { continue }
      latest = end
    }
  }

  latest
}

fn start_times(rows: [List<Symbol>]) -> List<Fraction> {
  claim are_in_order(result)
  claim every row in rows {
    every symbol in row { has_time(result, symbol.start) }
  }

  claim every time in result { is_a_start(rows, time) }

  var starts = List<Fraction>()
  for number, row in rows {
    for symbol in row {
      invariant every start in starts { is_a_start(rows, start) }
      invariant every done in 0..number {
        every other in rows[done] { starts.has(other.start) }
      }

      starts.push(symbol.start)
    }
  }

  in_order(starts)
}

// The claims above are written in these terms.

// The piece has these anchors and this end, or else is blank.
pub spec fn is_spanned_by(
  rows: [List<Symbol>],
  signs: [Sign],
  anchors: [Fraction],
  end: Fraction?,
) -> Bool {
  if end is some(last) {
    ends_the_piece(rows, signs, last) and are_anchors(rows, signs, last, anchors)
  } else {
    is_blank(rows, signs)
  }
}

pub spec fn is_blank(rows: [List<Symbol>], signs: [Sign]) -> Bool {
  signs.size == 0 and every row in rows { row.size == 0 }
}

// It's the earliest start or sign.
pub spec fn starts_the_piece(rows: [List<Symbol>], signs: [Sign], time: Fraction) -> Bool {
  (is_a_start(rows, time) or is_a_sign_time(signs, time))
    and (every sign in signs { not is_earlier(sign.time, time) })
    and every symbols in rows {
      every symbol in symbols { not is_earlier(symbol.start, time) }
    }
}

// It's the latest end or sign.
pub spec fn ends_the_piece(rows: [List<Symbol>], signs: [Sign], time: Fraction) -> Bool {
  (is_an_end(rows, time) or is_a_sign_time(signs, time))
    and (every sign in signs { not is_earlier(time, sign.time) })
    and every symbols in rows {
      every symbol in symbols { ends_by(symbol, time) }
    }
}

spec fn is_latest_end(rows: [List<Symbol>], time: Fraction) -> Bool {
  is_an_end(rows, time) and every symbols in rows {
    every symbol in symbols { ends_by(symbol, time) }
  }
}

pub spec fn are_anchors(
  rows: [List<Symbol>],
  signs: [Sign],
  end: Fraction,
  anchors: [Fraction],
) -> Bool {
  anchors.size > 0
    and are_in_order(anchors)
    and starts_the_piece(rows, signs, anchors[0])
    and (every time in anchors { not is_earlier(end, time) })
    and (every time in anchors {
      is_a_start(rows, time)
        or is_a_sign_time(signs, time) and (is_earlier(time, end) or anchors.size == 1)
    })
    and (every sign in signs {
      not is_earlier(sign.time, end) or has_time(anchors, sign.time)
    })
    and every symbols in rows {
      every symbol in symbols { has_time(anchors, symbol.start) }
    }
}

pub spec fn are_starts_of(rows: [List<Symbol>], times: [Fraction]) -> Bool {
  are_in_order(times) and (every time in times { is_a_start(rows, time) }) and every row in rows {
    every symbol in row { has_time(times, symbol.start) }
  }
}

pub spec fn are_inner_times(
  signs: [Sign],
  anchors: [Fraction],
  end: Fraction?,
  inner: [Fraction],
) -> Bool {
  are_in_order(inner)
    and (every time in inner { is_inner(anchors, end, time) })
    and every sign in signs {
      if is_inner(anchors, end, sign.time) { has_time(inner, sign.time) }
    }
}

pub spec fn is_inner(anchors: [Fraction], end: Fraction?, time: Fraction) -> Bool {
  anchors.size > 0 and is_earlier(anchors[0], time) and end is some(last) and is_earlier(time, last)
}
