// Lemmas about Euclid's algorithm.

part of fraction

// How many of the current divisor and remainder make up the numerator, and the denominator.
spec data Euclid { n: Int, n_rest: Int, d: Int, d_rest: Int }

spec fn Euclid.rebuild(
  self,
  numerator: Int,
  denominator: Int,
  divisor: Int,
  remainder: Int,
) -> Bool {
  numerator == @n * divisor + @n_rest * remainder
    and denominator == @d * divisor + @d_rest * remainder
    and (@n * @d_rest - @d * @n_rest == 1 or @n * @d_rest - @d * @n_rest == -1)
}

spec fn Euclid.after(self, quotient: Int) -> Euclid {
  Euclid { n: @n * quotient + @n_rest, n_rest: @n, d: @d * quotient + @d_rest, d_rest: @d }
}

// Any fraction with this value is a whole multiple of the reduced one, so it's no smaller.
proof fn terms_are_lowest(steps: Euclid, numerator: Int, denominator: Int, divisor: Int) {
  require divisor > 0, denominator > 0, steps.rebuild(numerator, denominator, divisor, 0)

  claim numerator / divisor == steps.n and denominator / divisor == steps.d and steps.d > 0
  claim steps.n * denominator == numerator * steps.d
  claim every other: Fraction {
    if has_value(other, numerator, denominator) {
      steps.d <= other.denominator and min(other.numerator, 0) <= steps.n <= max(other.numerator, 0)
    }
  } by {
    prove other.numerator * steps.d == steps.n * other.denominator
  }
}

proof fn equal_values_agree(a: Fraction, b: Fraction, numerator: Int, denominator: Int) {
  require denominator > 0,
    has_value(a, numerator, denominator),
    has_value(b, numerator, denominator)

  claim a.numerator * b.denominator == b.numerator * a.denominator
}

proof fn later_start_is_within(start: Fraction, from: Fraction, end: Fraction, limit: Fraction) {
  require is_within(start, end, limit), not is_earlier(from, start)

  claim is_within(from, end, limit)
}

proof fn earlier_end_is_within(start: Fraction, to: Fraction, end: Fraction, limit: Fraction) {
  require is_within(start, end, limit), not is_earlier(end, to)

  claim is_within(start, to, limit)
}
