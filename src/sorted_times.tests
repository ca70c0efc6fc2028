fn halves(numbers: [Int]) -> List<Fraction> { numbers.map(number => Fraction(number, 2)) }

expect in_order(halves([3, -1, 3, 0])) == halves([-1, 0, 3])
expect union(halves([0, 2]), halves([5, 2, 1, 5])) == halves([0, 1, 2, 5])

test "a time isn't counted as before itself" {
  expect [-1, 0, 1, 2, 3].map(number => count_before(halves([0, 2]), Fraction(number, 2)))
    == [0, 0, 1, 1, 2]
}
