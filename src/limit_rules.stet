// What `lay_out` is proved to do with a limit on a line's time, in terms of just its input and its
// result.

part of spacing

pub spec fn keeps_to_the_limit(max_duration: Fraction?, layout: Layout) -> Bool {
  every set in layout.lines { keeps_to(max_duration, set.start, set.end) }
}

// A sparse passage is a part of the piece that lasts longer than the limit, and has no main break
// inside it. Every break that's strictly inside one counts, as a fallback break.
spec fn is_in_sparse_passage(rows: [List<Symbol>], options: Options, time: Fraction) -> Bool {
  any passage: Passage {
    counting.is_inside(passage.from, time, passage.to) and passage.is_sparse(rows, options)
  }
}

// The time between `from` and `to`, in a piece that runs from `start` to `end`.
spec data Passage { start: Fraction, from: Fraction, to: Fraction, end: Fraction }

spec fn Passage.is_sparse(self, rows: [List<Symbol>], options: Options) -> Bool {
  outline.starts_the_piece(rows, options.signs, @start)
    and outline.ends_the_piece(rows, options.signs, @end)
    and not is_earlier(@from, @start)
    and not is_earlier(@end, @to)
    and not keeps_to(options.max_duration, @from, @to)
    and every time in options.breaks {
      if counting.is_inside(@from, time, @to) { not is_main_break_in(rows, options, @end, time) }
    }
}

// A main break is the last by some symbol's start, or by a sign that's before the piece's end. It
// counts with a limit or without.
spec fn is_main_break_in(
  rows: [List<Symbol>],
  options: Options,
  end: Fraction,
  time: Fraction,
) -> Bool {
  any next: Fraction {
    counting.is_last_by(options.breaks, time, next)
      and (is_a_start(rows, next)
        or block.is_a_sign_time(options.signs, next) and is_earlier(next, end))
  }
}

// Outside a sparse passage, only the main break in a silence counts. So no line may keep to the
// limit just by ending at an earlier one.
pub spec fn dodges_no_limit(rows: [List<Symbol>], options: Options, layout: Layout) -> Bool {
  every number in 0..layout.lines.size - 1 {
    set = layout.lines[number]
    is_in_sparse_passage(rows, options, set.end) or every later in options.breaks {
      if is_earlier(set.end, later) and is_silent(rows, options.signs, set.end, later) {
        keeps_to(options.max_duration, set.start, later)
      }
    }
  }
}

// A limit that the whole piece is within changes neither a layout nor a refusal.
pub proof fn loose_limit_changes_nothing(
  rows: [List<Symbol>],
  width: Length,
  options: Options,
  start: Fraction,
  end: Fraction,
  limit: Fraction,
) {
  require options.max_duration is none, limit.numerator > 0
  require is_piece_within(rows, options.signs, start, end, limit)

  spec limited = Options { ..options, max_duration: limit }
  claim if lay_out(rows, width, options) succeeds { not (lay_out(rows, width, limited) fails) }
  claim if lay_out(rows, width, limited) succeeds { not (lay_out(rows, width, options) fails) }
  claim if lay_out(rows, width, options) returns layout
      and lay_out(rows, width, limited) returns other {
    identical(other, layout)
  }

  claim if lay_out(rows, width, options) fails problem
      and lay_out(rows, width, limited) fails other {
    identical(other, problem)
  }

  if prepare(rows, options) returns prepared {
    limit_is_loose(rows, options, prepared.0, prepared.1, start, end, limit)
  }

  prove if prepare(rows, options) returns prepared and prepare(rows, limited) returns same {
    identical(same, prepared)
  }

  if prepare(rows, limited) returns prepared {
    limit_is_loose(rows, limited, prepared.0, prepared.1, start, end, limit)
  }
}

// The piece is empty, or else runs from `start` to `end` and is no longer than the limit.
spec fn is_piece_within(
  rows: [List<Symbol>],
  signs: [Sign],
  start: Fraction,
  end: Fraction,
  limit: Fraction,
) -> Bool {
  outline.is_blank(rows, signs)
    or outline.starts_the_piece(rows, signs, start)
      and outline.ends_the_piece(rows, signs, end)
      and fraction.is_within(start, end, limit)
}

pub spec fn is_bad_limit(max_duration: Fraction?) -> Bool {
  max_duration is some(limit) and limit.numerator <= 0
}

// The stretch that's named is longer than the limit. It runs between breaks or the piece's ends,
// and no break is permitted inside it.
pub spec fn is_too_long(rows: [List<Symbol>], options: Options, problem: TooLong) -> Bool {
  TooLong { limit, start, end } = problem
  options.max_duration == limit
    and not fraction.is_within(start, end, limit)
    and (options.breaks.has(start) or outline.starts_the_piece(rows, options.signs, start))
    and (options.breaks.has(end) or outline.ends_the_piece(rows, options.signs, end))
    and every time in options.breaks { not (is_earlier(start, time) and is_earlier(time, end)) }
}

// No layout keeps the rules, however wide it is.
pub spec fn nothing_is_legal(rows: [List<Symbol>], options: Options) -> Bool {
  every layout: Layout {
    every width: Int { not is_legal(rows, width, options, layout) }
  }
}
