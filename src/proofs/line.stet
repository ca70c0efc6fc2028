// Lemmas that lead from an even chain to an even line.

part of line

// `scaled` is the fraction in units of 2^-60, rounded up.
spec fn is_rounded_up(numerator: Int, denominator: Int, scaled: Int) -> Bool {
  (scaled - 1) * denominator < numerator * (unit_weight * unit_weight) <= scaled * denominator
}

spec fn is_root_of(number: Int, root: Int) -> Bool {
  root >= 0 and root * root <= number < (root + 1) * (root + 1)
}

spec fn is_weight_of(from: Fraction, to: Fraction, weight: Int) -> Bool {
  opaque
  any scaled: i128 {
    is_rounded_up(gap_numerator(from, to), gap_denominator(from, to), scaled)
      and is_root_of(scaled, weight)
  }
}

spec fn are_weighed(grid: Grid, start: Boundary, end: Boundary, chain: [Spring]) -> Bool {
  chain.size == end.end_stop - start.first_stop + 1 and every at, spring in chain {
    is_weight_of(time_of(grid, start, end, at), time_of(grid, start, end, at + 1), spring.weight)
  }
}

// Unless a spring before it has weight, a joint is no later than the start.
proof fn some_gap_takes_time(
  grid: Grid,
  start: Boundary,
  end: Boundary,
  chain: [Spring],
  joint: Int,
) {
  require are_weighed(grid, start, end, chain), 0 <= joint <= chain.size
  decreases joint

  claim if is_earlier(start.time, time_of(grid, start, end, joint)) {
    any at in 0..joint { chain[at].weight > 0 }
  }

  if joint > 0 { some_gap_takes_time(grid, start, end, chain, joint - 1) }
}

proof fn rounding_keeps_order(
  n: Int,
  d: Int,
  scaled: Int,
  other_n: Int,
  other_d: Int,
  other_scaled: Int,
) {
  require d > 0, other_d > 0, n * other_d <= other_n * d
  require is_rounded_up(n, d, scaled), is_rounded_up(other_n, other_d, other_scaled)

  claim scaled <= other_scaled

  prove other_n * d * (unit_weight * unit_weight) <= other_scaled * d * other_d
}

proof fn longer_gaps_weigh_no_less(
  a: Fraction,
  b: Fraction,
  weight: Int,
  c: Fraction,
  d: Fraction,
  other_weight: Int,
) {
  require is_no_longer(a, b, c, d), is_weight_of(a, b, weight), is_weight_of(c, d, other_weight)

  claim weight <= other_weight

  prove every scaled: i128 {
    every other: i128 {
      if is_rounded_up(gap_numerator(a, b), gap_denominator(a, b), scaled)
          and is_rounded_up(gap_numerator(c, d), gap_denominator(c, d), other)
          and is_root_of(scaled, weight)
          and is_root_of(other, other_weight) {
        weight <= other_weight
      }
    }
  } by {
    rounding_keeps_order(
      gap_numerator(a, b),
      gap_denominator(a, b),
      scaled,
      gap_numerator(c, d),
      gap_denominator(c, d),
      other,
    )
  }
}
