expect weight(Fraction(3), Fraction(3)) == 0
expect weight(Fraction(-1), Fraction(3)) == 2 * unit_weight
expect weight(Fraction(1, 12), Fraction(1, 3)) == unit_weight / 2

test "the longest and the shortest gaps have weights" {
  largest = Int.max_value()
  expect weight(Fraction(Int.min_value()), Fraction(largest)) == (1 << 62) - 1
  expect weight(Fraction(1, largest), Fraction(1, largest - 1)) == 1
}

type Part = Int where 1 <= it <= 1_000_000_000

test "a gap's weight doesn't depend on when it starts" (a: i32, b: Part, c: Part, d: Part) {
  end = Fraction(a, b).plus(Fraction(c, d)) else panic("the parts are small")
  expect weight(Fraction(a, b), end) == weight(Fraction(0), Fraction(c, d))
}

test "a square root is exact, even where a float's isn't" {
  root = i128(each(1, 94_906_267, (1 << 53) + 1, (1 << 62) - 300, 1 << 62))
  expect square_root(root * root) == root and square_root(root * root - 1) == root - 1
}
