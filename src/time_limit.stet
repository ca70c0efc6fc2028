// The caller's limit on how long a line may last.

import ./boundary { Boundary }
import ./fraction { Fraction, is_earlier, is_within, lasts_at_most }

// The limit is zero or less.
pub data BadLimit { limit: Fraction }

pub BadLimit is Shown {
  fn text(self) -> Text {
    "the limit on a line's time is {@limit}, but has to be more than 0"
  }
}

// The stretch from `start` to `end` is longer than `limit`, and no break is permitted inside it.
pub data TooLong { limit: Fraction, start: Fraction, end: Fraction }

pub TooLong is Shown {
  fn text(self) -> Text {
    "the time from {@start} to {@end} can't be broken, and is longer than the limit of {@limit}"
  }
}

// Returns the limit that the breaks have to keep to, or none if the whole piece is within it.
// Unless this fails, a line may run from any boundary to the next, so some choice of breaks keeps
// to it.
pub fn in_force(max_duration: Fraction?, boundaries: [Boundary]) -> Fraction?
    fails BadLimit | TooLong {
  proved require are_in_time_order(boundaries)

  claim (fails BadLimit) == (max_duration is some(given) and given.numerator <= 0)
  claim if fails BadLimit(problem) { max_duration == problem.limit }
  claim if fails TooLong(problem) {
    max_duration == problem.limit
      and is_too_long_between(boundaries, problem)
      and not is_loose(max_duration, boundaries)
  }

  claim if succeeds {
    can_be_kept(result, boundaries)
      and result == if is_loose(max_duration, boundaries) { none } else { max_duration }
  }

  limit = try max_duration
  if limit.numerator <= 0 { fail BadLimit { limit } }
  (first, last) = (try boundaries.first(), try boundaries.last())
  if lasts_at_most(first.time, last.time, limit) { return none }
  for at in 1..boundaries.size {
    (start, end) = (boundaries[at - 1].time, boundaries[at].time)
    if not lasts_at_most(start, end, limit) { fail TooLong { limit, start, end } }
  }

  prove every c in 0..boundaries.size {
    every b in 0..c {
      every a in 0..b {
        if is_within(boundaries[a].time, boundaries[c].time, limit) {
          is_within(boundaries[a].time, boundaries[b].time, limit)
            and is_within(boundaries[b].time, boundaries[c].time, limit)
        }
      }
    }
  } by {
    // Each of the two parts is inside the whole line.
    inner_line_is_within(boundaries, limit, a, a, b, c)
    inner_line_is_within(boundaries, limit, a, b, c, c)
  }

  limit
}

// Whether a line may last from `start` to `end`.
pub fn allows(limit_in_force: Fraction?, start: Boundary, end: Boundary) -> Bool {
  claim result == keeps_to(limit_in_force, start.time, end.time)

  limit = limit_in_force else return true
  lasts_at_most(start.time, end.time, limit)
}

// The claims above are written in these terms.

pub spec fn keeps_to(limit: Fraction?, start: Fraction, end: Fraction) -> Bool {
  if limit is some(given) { is_within(start, end, given) }
}

// The whole piece is within the limit.
pub spec fn is_loose(max_duration: Fraction?, boundaries: [Boundary]) -> Bool {
  boundaries.size == 0
    or keeps_to(max_duration, boundaries[0].time, boundaries[boundaries.size - 1].time)
}

pub spec fn are_in_time_order(boundaries: [Boundary]) -> Bool {
  every b in 0..boundaries.size {
    every a in 0..b { not is_earlier(boundaries[b].time, boundaries[a].time) }
  }
}

// The shortest lines keep to the limit, and so do both parts of any line that does.
pub spec fn can_be_kept(limit: Fraction?, boundaries: [Boundary]) -> Bool {
  (every at in 1..boundaries.size {
    keeps_to(limit, boundaries[at - 1].time, boundaries[at].time)
  })
    and every c in 0..boundaries.size {
      every b in 0..c {
        every a in 0..b {
          if keeps_to(limit, boundaries[a].time, boundaries[c].time) {
            keeps_to(limit, boundaries[a].time, boundaries[b].time)
              and keeps_to(limit, boundaries[b].time, boundaries[c].time)
          }
        }
      }
    }
}

// The stretch that's named is too long, and runs from one boundary to the next.
pub spec fn is_too_long_between(boundaries: [Boundary], problem: TooLong) -> Bool {
  not is_within(problem.start, problem.end, problem.limit) and any at in 1..boundaries.size {
    boundaries[at - 1].time == problem.start and boundaries[at].time == problem.end
  }
}

pub proof fn inner_line_is_within(
  boundaries: [Boundary],
  limit: Fraction,
  start: Int,
  from: Int,
  to: Int,
  end: Int,
) {
  require are_in_time_order(boundaries), 0 <= start <= from < to <= end < boundaries.size
  require is_within(boundaries[start].time, boundaries[end].time, limit)

  claim is_within(boundaries[from].time, boundaries[to].time, limit)

  fraction.part_is_within(
    boundaries[start].time,
    boundaries[from].time,
    boundaries[to].time,
    boundaries[end].time,
    limit,
  )
}
