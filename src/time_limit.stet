// The caller's limit on how long a line may last.

import ./boundary { Boundary }
import ./fraction { Fraction, lasts_at_most }

// The limit is zero or less.
pub data BadLimit { limit: Fraction }

pub BadLimit is Shown {
  fn text(self) -> Text {
    "the limit on a line's time is {@limit}, but has to be more than 0"
  }
}

// The time from `start` to `end` is longer than `limit`, and no break inside it counts.
pub data TooLong { limit: Fraction, start: Fraction, end: Fraction }

pub TooLong is Shown {
  fn text(self) -> Text {
    "the time from {@start} to {@end} can't be broken, and is longer than the limit of {@limit}"
  }
}

// Returns the limit that the breaks have to keep to, or none if the whole piece is within it. A
// line may then run from any boundary to the next, so there's always some choice of breaks.
pub fn in_force(max_duration: Fraction?, boundaries: [Boundary]) -> Fraction?
    fails BadLimit | TooLong {
  limit = try max_duration
  if limit.numerator <= 0 { fail BadLimit { limit } }
  (first, last) = (try boundaries.first(), try boundaries.last())
  if lasts_at_most(first.time, last.time, limit) { return none }
  for at in 1..boundaries.size {
    (start, end) = (boundaries[at - 1].time, boundaries[at].time)
    if not lasts_at_most(start, end, limit) { fail TooLong { limit, start, end } }
  }

  limit
}

// Whether a line may last from `start` to `end`.
pub fn allows(max_duration: Fraction?, start: Boundary, end: Boundary) -> Bool {
  limit = max_duration else return true
  lasts_at_most(start.time, end.time, limit)
}
