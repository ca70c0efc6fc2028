// Lemmas that lead from a run, which is solved on its own, back to the whole chain.

part of springs

// It's one of the ways to place the chain at the width that `limits` has.
spec fn is_solution(springs: [Spring], sizes: [Size], limits: [Int], joints: [Int]) -> Bool {
  holds(springs, sizes, joints)
    and limits.size == joints.size
    and joints[0] == 0
    and joints[springs.size] == limits[springs.size]
}

// The limits are a solution, and no other has a joint further right.
spec fn is_rightmost(springs: [Spring], sizes: [Size], limits: [Int]) -> Bool {
  is_solution(springs, sizes, limits, limits) and every other: Placement {
    if is_solution(springs, sizes, limits, other.joints) {
      every joint in 0..=springs.size { other.joints[joint] <= limits[joint] }
    }
  }
}

spec fn is_fixed(springs: [Spring], sizes: [Size], limits: [Int], joint: Int) -> Bool {
  0 <= joint < limits.size and every other: Placement {
    if is_solution(springs, sizes, limits, other.joints) { other.joints[joint] == limits[joint] }
  }
}

spec fn are_no_smaller(sizes: [Size], before: [Size]) -> Bool {
  sizes.size == before.size and every at, size in before { size <= sizes[at] }
}

// The ends lead from the last joint down to `first`.
spec fn are_pending(first: Int, ends: [Size], last: Int) -> Bool {
  0 <= first <= last
    and (if ends.size == 0 { first == last } else { ends[0] == last })
    and every b, end in ends {
      first <= end and every a in 0..b { end <= ends[a] }
    }
}

spec fn is_to_limit(limits: [Int], first: Int, end: Int, rod: Rod) -> Bool {
  0 <= first <= end - rod.span
    and end < limits.size
    and rod.length == limits[end] - limits[end - rod.span]
}

spec fn keep_limits(sizes: [Size], limits: [Int], first: Int, end: Int, rods: [Rod]) -> Bool {
  0 <= first and end <= sizes.size and end < limits.size and every joint in first..end {
    limits[joint] + sizes[joint] >= limits[joint + 1] or any rod in rods {
      rod.span == end - joint and is_to_limit(limits, first, end, rod)
    }
  }
}

// `inside` is the part of `rod` that's after joint `first`. They both end at joint `to`.
spec fn is_part_of(rod: Rod, limits: [Int], first: Int, to: Int, inside: Rod) -> Bool {
  from = to - rod.span
  0 <= from
    and 0 <= first < to < limits.size
    and inside.span == to - max(from, first)
    and inside.length == rod.length - (limits[first] - limits[min(from, first)])
}

// The springs under a rod that ends at joint `to` hold it open by themselves, from `first` on.
spec fn is_outgrown(rod: Rod, sizes: [Size], limits: [Int], first: Int, to: Int) -> Bool {
  from = to - rod.span
  0 <= from
    and 0 <= first < to <= sizes.size
    and to < limits.size
    and rod.length - (limits[first] - limits[min(from, first)])
      <= sizes[first..to].sum() - sizes[first..max(from, first)].sum()
}

// These are the rods of spring `at` in the run `first..end`.
spec fn are_cut_from(
  springs: [Spring],
  sizes: [Size],
  limits: [Int],
  first: Int,
  end: Int,
  at: Int,
  rods: [Rod],
) -> Bool {
  to = first + at + 1
  0 < to <= springs.size
    and (every inside in rods {
      to == end and is_to_limit(limits, first, end, inside)
        or any rod in springs[to - 1].rods { is_part_of(rod, limits, first, to, inside) }
    })
    and (every rod in springs[to - 1].rods {
      rod.span > to
        or is_outgrown(rod, sizes, limits, first, to)
        or any inside in rods { is_part_of(rod, limits, first, to, inside) }
    })
    and (to != end or keep_limits(sizes, limits, first, end, rods))
}

spec fn is_run_of(
  springs: [Spring],
  sizes: [Size],
  limits: [Int],
  first: Int,
  run: [Spring],
) -> Bool {
  0 <= first <= springs.size - run.size and every at, spring in run {
    are_cut_from(springs, sizes, limits, first, first + run.size, at, spring.rods)
  }
}

// Nothing can move before the run, or at its end.
spec fn is_detached(
  springs: [Spring],
  sizes: [Size],
  limits: [Int],
  first: Int,
  run: [Spring],
) -> Bool {
  is_rightmost(springs, sizes, limits)
    and is_run_of(springs, sizes, limits, first, run)
    and (every joint in 0..=first { is_fixed(springs, sizes, limits, joint) })
    and is_fixed(springs, sizes, limits, first + run.size)
}

// The joints of `count` springs, measured from the first of them.
spec fn part_from(joints: [Int], first: Int, count: Int) -> Placement {
  require 0 <= first, 0 <= count, first + count < joints.size

  claim result.joints.size == count + 1
  claim every at in 0..=count { result.joints[at] == joints[first + at] - joints[first] }

  Placement { joints: joints[first..first + count + 1].map(joint => joint - joints[first]) }
}

proof fn shortest_chain_starts_at_zero(springs: [Spring], sizes: [Size], limits: [Int]) {
  require is_packed_right(springs, sizes, limits), fits(springs, sizes, limits[springs.size])
  require not fits(springs, sizes, limits[springs.size] - 1)

  claim is_rightmost(springs, sizes, limits)

  spec shifted = part_from(limits, 0, springs.size)
  placement_fits(springs, sizes, shifted)
  prove limits[0] == 0
}

// A solution of the whole chain is also one of the run.
proof fn solution_holds_run(
  springs: [Spring],
  sizes: [Size],
  limits: [Int],
  first: Int,
  run: [Spring],
  other: Placement,
) {
  require is_detached(springs, sizes, limits, first, run)
  require is_solution(springs, sizes, limits, other.joints)

  spec end = first + run.size
  spec inner = part_from(other.joints, first, run.size).joints
  claim holds(run, sizes[first..end], inner)
  claim other.joints[first] == limits[first] and other.joints[end] == limits[end]
}

proof fn run_fits(springs: [Spring], sizes: [Size], limits: [Int], first: Int, run: [Spring]) {
  require is_detached(springs, sizes, limits, first, run)

  claim fits(run, sizes[first..first + run.size], limits[first + run.size] - limits[first])

  solution_holds_run(springs, sizes, limits, first, run, Placement { joints: limits })
  placement_fits(run, sizes[first..first + run.size], part_from(limits, first, run.size))
}

// A joint that's at its limit when the run is packed to the left can't move either way.
proof fn no_slack_is_fixed(
  springs: [Spring],
  sizes: [Size],
  limits: [Int],
  first: Int,
  run: [Spring],
  packed: [Int],
) {
  require is_detached(springs, sizes, limits, first, run)
  require is_packed_left(run, sizes[first..first + run.size], packed)

  claim every at in 0..=run.size {
    if limits[first] + packed[at] >= limits[first + at] {
      is_fixed(springs, sizes, limits, first + at)
    }
  }

  prove every other: Placement {
    if is_solution(springs, sizes, limits, other.joints) {
      every at in 0..=run.size { limits[first] + packed[at] <= other.joints[first + at] }
    }
  } by {
    spec inner = part_from(other.joints, first, run.size).joints
    packing_is_leftmost(run, sizes[first..first + run.size], packed, inner, run.size)
  }
}

proof fn sizes_add_up(sizes: [Size], first: Int, joints: [Int], from: Int, to: Int) {
  require 0 <= first, 0 <= from <= to < joints.size, first + to <= sizes.size
  require every at in 0..to { joints[at] + sizes[first + at] <= joints[at + 1] }
  decreases to

  claim sizes[first..first + to].sum() - sizes[first..first + from].sum()
    <= joints[to] - joints[from]

  if from < to { sizes_add_up(sizes, first, joints, from, to - 1) }
}

proof fn run_keeps_limits(
  springs: [Spring],
  sizes: [Size],
  limits: [Int],
  first: Int,
  run: [Spring],
  inner: [Int],
  from: Int,
) {
  require is_run_of(springs, sizes, limits, first, run), holds(springs, sizes, limits)
  require holds(run, sizes[first..first + run.size], inner), 0 <= from <= run.size
  require limits[first] + inner[run.size] == limits[first + run.size]
  decreases run.size - from

  claim every at in from..=run.size { limits[first] + inner[at] <= limits[first + at] }

  if from < run.size {
    run_keeps_limits(springs, sizes, limits, first, run, inner, from + 1)
  }
}

// `whole` has the run's joints at `inner`, and all the others at their limits.
spec fn is_spliced(limits: [Int], first: Int, inner: [Int], whole: [Int]) -> Bool {
  0 <= first < limits.size and whole.size == limits.size and every joint, x in whole {
    x
      == if first <= joint < first + inner.size {
        limits[first] + inner[joint - first]
      } else {
        limits[joint]
      }
  }
}

// A solution of the run is also one of the whole chain.
proof fn run_holds_chain(
  springs: [Spring],
  sizes: [Size],
  limits: [Int],
  first: Int,
  run: [Spring],
  inner: [Int],
  whole: [Int],
) {
  require is_run_of(springs, sizes, limits, first, run), holds(springs, sizes, limits)
  require holds(run, sizes[first..first + run.size], inner), is_spliced(limits, first, inner, whole)
  require inner[0] == 0, limits[first] + inner[run.size] == limits[first + run.size]

  claim holds(springs, sizes, whole)

  run_keeps_limits(springs, sizes, limits, first, run, inner, 0)
  prove every at in 0..run.size {
    every rod in springs[first + at].rods {
      if rod.span <= first + at + 1 {
        whole[first + at + 1 - rod.span] + rod.length <= whole[first + at + 1]
      }
    }
  } by {
    sizes_add_up(sizes, first, inner, max(at + 1 - rod.span, 0), at + 1)
  }
}

// Once a run's springs have grown, its rightmost solution makes the whole chain's.
proof fn run_goes_back(
  springs: [Spring],
  sizes: [Size],
  limits: [Int],
  first: Int,
  run: [Spring],
  grown: [Size],
  moved: [Int],
  new_sizes: [Size],
  new_limits: [Int],
) {
  require is_detached(springs, sizes, limits, first, run)
  require are_no_smaller(grown, sizes[first..first + run.size])
  require is_packed_right(run, grown, moved), fits(run, grown, moved[run.size])
  require limits[first] + moved[run.size] == limits[first + run.size]
  require is_spliced(limits, first, moved, new_limits), new_sizes.size == sizes.size
  require every at, size in new_sizes {
    size == if first <= at < first + run.size { grown[at - first] } else { sizes[at] }
  }

  claim is_rightmost(springs, new_sizes, new_limits)
  claim new_limits[springs.size] == limits[springs.size]
  claim every joint in 0..=springs.size {
    if is_fixed(springs, sizes, limits, joint) { is_fixed(springs, new_sizes, new_limits, joint) }
  }

  run_keeps_limits(springs, sizes, limits, first, run, moved, 0)
  run_holds_chain(springs, sizes, limits, first, run, moved, new_limits)
  prove every other: Placement {
    if is_solution(springs, new_sizes, new_limits, other.joints) {
      is_solution(springs, sizes, limits, other.joints)
        and every joint in 0..=springs.size { other.joints[joint] <= new_limits[joint] }
    }
  } by {
    solution_holds_run(springs, sizes, limits, first, run, other)
    spec inner = part_from(other.joints, first, run.size)
    prove holds(run, grown, inner.joints)
  }
}
