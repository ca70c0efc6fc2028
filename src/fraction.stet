// Exact times and durations, so that three triplets end just where two duplets do.

part proofs/fraction

pub type Denominator = Int where it > 0

// A Fraction is kept in lowest terms, so `==` compares values.
pub type Fraction { pub readonly numerator: Int, pub readonly denominator: Denominator }

pub Fraction is Equal

pub Fraction is Shown {
  fn text(self) -> Text {
    if @denominator == 1 { "{@numerator}" } else { "{@numerator}/{@denominator}" }
  }
}

pub fn Fraction.new(numerator: Int, denominator: Denominator = 1) -> Fraction {
  claim has_value(result, numerator, denominator)

  in_lowest_terms(numerator, denominator) else panic("reducing never makes a number larger")
}

pub fn Fraction.is_before(self, other: Fraction) -> Bool {
  claim result == is_earlier(self, other)

  i128(@numerator) * other.denominator < i128(other.numerator) * @denominator
}

// Returns none if the sum, in lowest terms, has a part that doesn't fit in an Int.
pub fn Fraction.plus(self, other: Fraction) -> Fraction? {
  claim if result is some(sum) { is_sum(self, other, sum) }
  claim if result is none {
    every sum: Fraction { not is_sum(self, other, sum) }
  }

  in_lowest_terms(
    i128(@numerator) * other.denominator + i128(other.numerator) * @denominator,
    i128(@denominator) * other.denominator,
  )
}

// Whether the time from `start` to `end` is no longer than `limit`. That time may not fit in a
// Fraction, and cross-multiplying would take 192 bits. So it's counted in the limit's own parts,
// and rounded up, which can't take it past a whole number of them.
pub fn lasts_at_most(start: Fraction, end: Fraction, limit: Fraction) -> Bool {
  claim result == is_within(start, end, limit)

  numerator = i128(end.numerator) * start.denominator - i128(start.numerator) * end.denominator
  denominator = i128(end.denominator) * start.denominator
  parts = numerator.mul_div(limit.denominator, denominator, :ceiling)
    else panic("a time is shorter than 2^64, and a denominator is under 2^63")

  parts <= limit.numerator
}

fn in_lowest_terms(numerator: i128, denominator: i128) -> Fraction? {
  require denominator > 0

  claim if result is some(reduced) { has_value(reduced, numerator, denominator) }
  claim if result is none {
    every other: Fraction { not has_value(other, numerator, denominator) }
  }

  var divisor = denominator, remainder = numerator.floor_mod(denominator)
  spec var steps = Euclid { n: numerator.floor_div(denominator), n_rest: 1, d: 1, d_rest: 0 }
  while remainder > 0 {
    // Both numbers stay whole combinations of these two, so the last divisor divides them.
    invariant steps.rebuild(numerator, denominator, divisor, remainder)
    decreases remainder

    spec steps = steps.after(divisor / remainder)
    (divisor, remainder) = (remainder, divisor % remainder)
  }

  proof terms_are_lowest(steps, numerator, denominator, divisor)
  Fraction {
    numerator: try Int.of(numerator / divisor),
    denominator: try Denominator.of(denominator / divisor),
  }
}

// The claims about time are written in these terms.

pub spec fn is_earlier(a: Fraction, b: Fraction) -> Bool {
  opaque
  a.numerator * b.denominator < b.numerator * a.denominator
}

pub spec fn is_same_time(a: Fraction, b: Fraction) -> Bool {
  not is_earlier(a, b) and not is_earlier(b, a)
}

pub spec fn has_value(fraction: Fraction, numerator: Int, denominator: Int) -> Bool {
  fraction.numerator * denominator == numerator * fraction.denominator
}

pub spec fn is_sum(a: Fraction, b: Fraction, sum: Fraction) -> Bool {
  opaque
  has_value(
    sum,
    a.numerator * b.denominator + b.numerator * a.denominator,
    a.denominator * b.denominator,
  )
}

// The time from a to b is no longer than the time from c to d.
pub spec fn is_no_longer(a: Fraction, b: Fraction, c: Fraction, d: Fraction) -> Bool {
  opaque
  gap_numerator(a, b) * gap_denominator(c, d) <= gap_numerator(c, d) * gap_denominator(a, b)
}

// The time from `start` to `end` is no longer than `limit`.
pub spec fn is_within(start: Fraction, end: Fraction, limit: Fraction) -> Bool {
  opaque
  gap_numerator(start, end) * limit.denominator <= limit.numerator * gap_denominator(start, end)
}

pub spec fn gap_numerator(from: Fraction, to: Fraction) -> Int {
  to.numerator * from.denominator - from.numerator * to.denominator
}

pub spec fn gap_denominator(from: Fraction, to: Fraction) -> Int {
  claim result > 0

  to.denominator * from.denominator
}

pub proof fn earlier_is_one_way(a: Fraction, b: Fraction) {
  about is_earlier(a, b)

  claim not (is_earlier(a, b) and is_earlier(b, a))
}

// Any time is after the earlier of two, or before the later.
pub proof fn times_are_ordered(a: Fraction, b: Fraction, c: Fraction) {
  claim if is_earlier(a, c) { is_earlier(a, b) or is_earlier(b, c) }
}

pub proof fn same_times_agree(a: Fraction, b: Fraction, other: Fraction) {
  require is_same_time(a, b)

  claim is_earlier(a, other) == is_earlier(b, other)
    and is_earlier(other, a) == is_earlier(other, b)
}

pub proof fn sums_agree(a: Fraction, b: Fraction, sum: Fraction, other: Fraction) {
  require is_sum(a, b, sum), is_sum(a, b, other)

  claim not is_earlier(sum, other)

  spec top = a.numerator * b.denominator + b.numerator * a.denominator
  spec bottom = a.denominator * b.denominator
  equal_values_agree(sum, other, top, bottom)
}

// Any part of a time that's within a limit is within it too.
pub proof fn part_is_within(
  start: Fraction,
  from: Fraction,
  to: Fraction,
  end: Fraction,
  limit: Fraction,
) {
  require is_within(start, end, limit), not is_earlier(from, start), not is_earlier(end, to)

  claim is_within(from, to, limit)

  later_start_is_within(start, from, end, limit)
  earlier_end_is_within(from, to, end, limit)
}
