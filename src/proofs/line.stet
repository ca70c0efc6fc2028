// Lemmas that lead from an even chain to an even line.

part of line

// `scaled` is the fraction in units of 2^-60, rounded up.
spec fn is_rounded_up(numerator: Int, denominator: Int, scaled: Int) -> Bool {
  (scaled - 1) * denominator < numerator * (unit_weight * unit_weight) <= scaled * denominator
}

spec fn is_root_of(number: Int, root: Int) -> Bool {
  root >= 0 and root * root <= number < (root + 1) * (root + 1)
}

spec fn is_weight_of(from: Fraction, to: Fraction, weight: Int) -> Bool {
  opaque
  any scaled: i128 {
    is_rounded_up(gap_numerator(from, to), gap_denominator(from, to), scaled)
      and is_root_of(scaled, weight)
  }
}

spec fn are_weighed(grid: Grid, start: Boundary, end: Boundary, chain: [Spring]) -> Bool {
  chain.size == end.end_stop - start.first_stop + 1 and every at, spring in chain {
    is_weight_of(time_of(grid, start, end, at), time_of(grid, start, end, at + 1), spring.weight)
  }
}

// Unless a spring before it has weight, a joint is no later than the start.
proof fn some_gap_takes_time(
  grid: Grid,
  start: Boundary,
  end: Boundary,
  chain: [Spring],
  joint: Int,
) {
  require are_weighed(grid, start, end, chain), 0 <= joint <= chain.size
  decreases joint

  claim if is_earlier(start.time, time_of(grid, start, end, joint)) {
    any at in 0..joint { chain[at].weight > 0 }
  }

  if joint > 0 { some_gap_takes_time(grid, start, end, chain, joint - 1) }
}

proof fn rounding_keeps_order(
  n: Int,
  d: Int,
  scaled: Int,
  other_n: Int,
  other_d: Int,
  other_scaled: Int,
) {
  require d > 0, other_d > 0, n * other_d <= other_n * d
  require is_rounded_up(n, d, scaled), is_rounded_up(other_n, other_d, other_scaled)

  claim scaled <= other_scaled

  prove other_n * d * (unit_weight * unit_weight) <= other_scaled * d * other_d
}

proof fn longer_gaps_weigh_no_less(
  a: Fraction,
  b: Fraction,
  weight: Int,
  c: Fraction,
  d: Fraction,
  other_weight: Int,
) {
  require is_no_longer(a, b, c, d), is_weight_of(a, b, weight), is_weight_of(c, d, other_weight)

  claim weight <= other_weight

  prove every scaled: i128 {
    every other: i128 {
      if is_rounded_up(gap_numerator(a, b), gap_denominator(a, b), scaled)
          and is_rounded_up(gap_numerator(c, d), gap_denominator(c, d), other)
          and is_root_of(scaled, weight)
          and is_root_of(other, other_weight) {
        weight <= other_weight
      }
    }
  } by {
    rounding_keeps_order(
      gap_numerator(a, b),
      gap_denominator(a, b),
      scaled,
      gap_numerator(c, d),
      gap_denominator(c, d),
      other,
    )
  }
}

proof fn even_chain_sets_evenly(
  setting: Setting,
  grid: Grid,
  start: Boundary,
  end: Boundary,
  chain: [Spring],
  sizes: [Size],
  rigid: [Size],
  joints: [Int],
) {
  require start.first_stop + setting.xs.size == end.end_stop, end.end_stop <= grid.times.size
  require is_chain_for(grid, start, end, chain), are_weighed(grid, start, end, chain)
  require are_least_sizes(grid, start, end, sizes), are_rigid_parts(grid, start, end, rigid)
  require springs.is_even_around(chain, sizes, rigid, joints)
  require every joint, x in joints { setting.x_at(joint) == x }

  claim is_evenly_set(setting, grid, start, end)

  prove every from in 0..chain.size {
    every to in from + 1..=chain.size {
      if springs.is_taut_between(chain, joints, from, to) {
        has_no_slack(setting, grid, start, end, from, to)
      }
    }
  }

  prove every a in 0..chain.size {
    every b in 0..chain.size {
      if setting.favors(grid, start, end, a, b) { is_held_open(setting, grid, start, end, a, b) }
    }
  } by {
    longer_gaps_weigh_no_less(
      time_of(grid, start, end, a),
      time_of(grid, start, end, a + 1),
      chain[a].weight,
      time_of(grid, start, end, b),
      time_of(grid, start, end, b + 1),
      chain[b].weight,
    )

    prove springs.is_held_apart(chain, joints, a, b)
  }
}

proof fn chain_fits(
  grid: Grid,
  start: Boundary,
  end: Boundary,
  chain: [Spring],
  sizes: [Size],
  rigid: [Size],
  width: Size,
) {
  require can_fit(grid, start, end, width), is_chain_for(grid, start, end, chain)
  require are_least_sizes(grid, start, end, sizes), are_rigid_parts(grid, start, end, rigid)

  claim springs.fits_around(chain, sizes, rigid, width)

  prove every xs: List<Int> {
    if is_placement(grid, start, end, xs, width) { springs.fits_around(chain, sizes, rigid, width) }
  } by {
    spec placement = springs.Placement { joints: [0] + xs + [width] }
    prove every at in 0..xs.size {
      springs.is_clear(placement.joints, at, sizes[at] + rigid[at], chain[at].rods)
    } by {
      prove is_clear(grid, start, xs, at) and are_rods_for(grid, start, at, chain[at].rods)
    }

    prove springs.is_clear(
      placement.joints,
      xs.size,
      sizes[xs.size] + rigid[xs.size],
      chain[xs.size].rods,
    )
    springs.placement_fits_around(chain, sizes, rigid, placement)
  }
}

proof fn joints_are_a_placement(
  grid: Grid,
  start: Boundary,
  end: Boundary,
  chain: [Spring],
  sizes: [Size],
  rigid: [Size],
  joints: [Int],
  xs: [Int],
) {
  require is_chain_for(grid, start, end, chain), end.end_stop <= grid.times.size
  require are_least_sizes(grid, start, end, sizes), are_rigid_parts(grid, start, end, rigid)
  require springs.holds_around(chain, sizes, rigid, joints), joints[0] == 0
  require xs.size == joints.size - 2, every at, x in xs { x == joints[at + 1] }

  claim is_placement(grid, start, end, xs, joints[joints.size - 1])
}

pub proof fn stops_ascend(grid: Grid, start: Boundary, xs: [Int], count: Int) {
  require are_apart(grid, start, xs), 0 <= count <= xs.size
  decreases count

  claim ascend(grid, start.first_stop, xs[..count])

  if count > 0 { stops_ascend(grid, start, xs, count - 1) }
}

// Each joint's block or column is inside the line, and to the left of the later ones.
pub proof fn joints_ascend(
  grid: Grid,
  start: Boundary,
  end: Boundary,
  xs: [Int],
  width: Int,
  a: Int,
  b: Int,
) {
  require is_placement(grid, start, end, xs, width), ascend(grid, start.first_stop, xs)
  require 0 <= a < b <= xs.size + 1

  claim left_at(end, xs, width, a) + block_at(grid, start, end, a).width
    <= left_at(end, xs, width, b)
}

spec fn is_appended(before: [ShownSign], block: Block, x: Int, after: [ShownSign]) -> Bool {
  after.size == before.size + block.signs.size
    and (every at, shown in before { after[at] == shown })
    and every at, own in block.signs { is_moved(own, x, after[before.size + at]) }
}

proof fn block_is_added(
  grid: Grid,
  start: Boundary,
  end: Boundary,
  xs: [Int],
  width: Int,
  before: [ShownSign],
  after: [ShownSign],
  joint: Int,
) {
  require is_placement(grid, start, end, xs, width), ascend(grid, start.first_stop, xs)
  require are_packed(grid, start, end), 0 <= joint <= xs.size + 1
  require are_signs_at(grid, start, end, xs, width, before, joint)

  spec block = block_at(grid, start, end, joint)
  spec x = left_at(end, xs, width, joint)

  require is_appended(before, block, x, after)

  claim are_signs_at(grid, start, end, xs, width, after, joint + 1)

  prove every shown in before { shown.x < x }
  prove block.is_packed(grid.padding)

  prove shows(after, block, x)
}
