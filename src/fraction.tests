const largest = Int.max_value()

expect Fraction(2, 4) == Fraction(1, 2) and Fraction(0, 7) == Fraction(0)
expect "{Fraction(-6, 4)} {Fraction(8, 4)}" == "-3/2 2"
expect Fraction(1, 3).plus(Fraction(1, 6)) == Fraction(1, 2)

test "times that a float can't tell apart are still in order" {
  earlier = Fraction(largest - 2, largest - 1)
  later = Fraction(largest - 1, largest)
  expect earlier.is_before(later) and not later.is_before(earlier)
  expect not later.is_before(later)
}

test "a sum is only refused if its lowest terms don't fit" {
  expect Fraction(1, largest).plus(Fraction(largest - 1, largest)) == Fraction(1)
  expect Fraction(largest).plus(Fraction(1)) is none
  expect Fraction(Int.min_value()).plus(Fraction(-1)) is none
  expect Fraction(1, largest).plus(Fraction(1, largest - 1)) is none
}

test "reducing keeps the value, and leaves no common factor" (top: Int, bottom: Denominator) {
  Fraction { numerator, denominator } = Fraction(top, bottom)
  expect i128(numerator) * bottom == i128(top) * denominator
  expect numerator.floor_mod(denominator).gcd(denominator) == 1
}

test "fractions add and compare as their numerators do" (a: i32, b: i32, bottom: Denominator) {
  expect Fraction(a, bottom).plus(Fraction(b, bottom)) == Fraction(Int(a) + b, bottom)
  expect Fraction(a, bottom).is_before(Fraction(b, bottom)) == (a < b)
}

test "a time may be exactly the limit, and no longer" {
  expect lasts_at_most(Fraction(-1, 3), Fraction(1, 3), Fraction(2, 3))
  expect not lasts_at_most(Fraction(0), Fraction(largest - 1, largest), Fraction(1, 2))
  expect not lasts_at_most(
    Fraction(0),
    Fraction(largest - 1, largest),
    Fraction(largest - 2, largest - 1),
  )
}

test "a time that no Fraction can hold is still compared exactly" {
  // These last a little over 2 / largest, and a little under 2 / (largest - 1).
  (start, end) = (Fraction(-1, largest), Fraction(1, largest - 1))
  expect not lasts_at_most(start, end, Fraction(2, largest))
  expect lasts_at_most(start, end, Fraction(2, largest - 1))

  limit = each(Fraction(largest), Fraction(1, largest))
  expect not lasts_at_most(Fraction(Int.min_value()), Fraction(largest), limit)
}

test "a time is within a limit if it ends by its start plus that limit" (
  tops: [Int; 3],
  bottoms: [Denominator; 3],
) {
  [start, end, limit] = [0, 1, 2].map(at => Fraction(tops[at], bottoms[at])) else panic("three")
  is_short_enough = lasts_at_most(start, end, limit)
  if start.plus(limit) is some(latest) { expect is_short_enough == not latest.is_before(end) }
}
