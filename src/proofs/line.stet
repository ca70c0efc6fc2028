// Lemmas that lead from an even chain to an even line.

part of line

// `scaled` is the fraction in units of 2^-60, rounded up.
spec fn is_rounded_up(numerator: Int, denominator: Int, scaled: Int) -> Bool {
  (scaled - 1) * denominator < numerator * (unit_weight * unit_weight) <= scaled * denominator
}

spec fn is_root_of(number: Int, root: Int) -> Bool {
  root >= 0 and root * root <= number < (root + 1) * (root + 1)
}

spec fn is_weight_of(from: Fraction, to: Fraction, weight: Int) -> Bool {
  opaque
  any scaled: i128 {
    is_rounded_up(gap_numerator(from, to), gap_denominator(from, to), scaled)
      and is_root_of(scaled, weight)
  }
}

// The time of a joint in the chain between two boundaries.
spec fn time_of(grid: Grid, start: Boundary, end: Boundary, joint: Int) -> Fraction {
  column = start.column + joint - 1
  if joint <= 0 {
    start.time
  } else if column < min(end.column, grid.times.size) {
    grid.times[column]
  } else {
    end.time
  }
}

spec fn are_weighed(grid: Grid, start: Boundary, end: Boundary, chain: [Spring]) -> Bool {
  chain.size == end.column - start.column + 1 and every at, spring in chain {
    is_weight_of(time_of(grid, start, end, at), time_of(grid, start, end, at + 1), spring.weight)
  }
}

// Unless a spring before it has weight, a joint is no later than the start.
proof fn some_gap_takes_time(
  grid: Grid,
  start: Boundary,
  end: Boundary,
  chain: [Spring],
  joint: Int,
) {
  require are_weighed(grid, start, end, chain), 0 <= joint <= chain.size
  decreases joint

  claim if is_earlier(start.time, time_of(grid, start, end, joint)) {
    any at in 0..joint { chain[at].weight > 0 }
  }

  if joint > 0 { some_gap_takes_time(grid, start, end, chain, joint - 1) }
}

proof fn rounding_keeps_order(
  n: Int,
  d: Int,
  scaled: Int,
  other_n: Int,
  other_d: Int,
  other_scaled: Int,
) {
  require d > 0, other_d > 0, n * other_d <= other_n * d
  require is_rounded_up(n, d, scaled), is_rounded_up(other_n, other_d, other_scaled)

  claim scaled <= other_scaled

  prove other_n * d * (unit_weight * unit_weight) <= other_scaled * d * other_d
}

proof fn longer_gaps_weigh_no_less(
  a: Fraction,
  b: Fraction,
  weight: Int,
  c: Fraction,
  d: Fraction,
  other_weight: Int,
) {
  require is_no_longer(a, b, c, d), is_weight_of(a, b, weight), is_weight_of(c, d, other_weight)

  claim weight <= other_weight

  prove every scaled: i128 {
    every other: i128 {
      if is_rounded_up(gap_numerator(a, b), gap_denominator(a, b), scaled)
          and is_rounded_up(gap_numerator(c, d), gap_denominator(c, d), other)
          and is_root_of(scaled, weight)
          and is_root_of(other, other_weight) {
        weight <= other_weight
      }
    }
  } by {
    rounding_keeps_order(
      gap_numerator(a, b),
      gap_denominator(a, b),
      scaled,
      gap_numerator(c, d),
      gap_denominator(c, d),
      other,
    )
  }
}

proof fn even_chain_sets_evenly(
  line: Line,
  grid: Grid,
  start: Boundary,
  end: Boundary,
  chain: [Spring],
  sizes: [Size],
  joints: [Int],
) {
  require start.column < end.column <= grid.times.size,
    line.columns.size == end.column - start.column
  require is_chain_for(grid.needs[start.column..end.column], chain),
    are_weighed(grid, start, end, chain)
  require springs.is_even(chain, sizes, joints), every size in sizes { size <= 1 }
  require every joint, x in joints {
    line.x_at(joint) == x and line.time_at(joint) == time_of(grid, start, end, joint)
  }

  spec needs = grid.needs[start.column..end.column]
  claim is_evenly_set(line, needs)

  prove every from in 0..chain.size {
    every to in from + 1..=chain.size {
      if springs.is_taut_between(chain, joints, from, to) { has_no_slack(line, needs, from, to) }
    }
  }

  prove every a in 0..chain.size {
    every b in 0..chain.size {
      if line.favors(a, b) { is_held_open(line, needs, a, b) }
    }
  } by {
    longer_gaps_weigh_no_less(
      line.time_at(a),
      line.time_at(a + 1),
      chain[a].weight,
      line.time_at(b),
      line.time_at(b + 1),
      chain[b].weight,
    )

    prove springs.is_fair(chain, joints, a, b)
    prove joints[a + 1] - joints[a] > joints[b + 1] - joints[b] + 1
  }
}

proof fn chain_fits(needs: [Needs], chain: [Spring], sizes: [Size], width: Size) {
  require needs.size > 0,
    can_fit(needs, width),
    is_chain_for(needs, chain),
    sizes.size == chain.size
  require every at, size in sizes {
    size == if 0 < at < needs.size { 1 } else { 0 }
  }

  claim springs.fits(chain, sizes, width)

  prove every xs: List<Int> {
    if are_apart(needs, xs) and every at, x in xs { x + needs[at].right <= width } {
      springs.fits(chain, sizes, width)
    }
  } by {
    springs.placement_fits(chain, sizes, springs.Placement { joints: [0] + xs + [width] })
  }
}
