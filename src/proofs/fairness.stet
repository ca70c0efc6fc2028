// Lemmas that show why evening out leaves each spring fair to the others.
//
// Two springs keep their order of size while they're pulled together. That only stops once a joint
// between them is fixed, and then one can't give a unit to the other, so a taut rod is in the way.

part of springs

// Any solution that's even for the sizes now is even for the earlier ones.
spec fn keeps_evenness(springs: [Spring], earlier: [Size], sizes: [Size], limits: [Int]) -> Bool {
  every other: Placement {
    if is_solution(springs, sizes, limits, other.joints) and is_even(springs, sizes, other.joints) {
      is_even(springs, earlier, other.joints)
    }
  }
}

// A spring in the run is still as heavy as all that it was as heavy as, unless it can't move.
spec fn is_weighed_fairly(
  springs: [Spring],
  sizes: [Size],
  limits: [Int],
  first: Int,
  run: [Spring],
) -> Bool {
  0 <= first <= springs.size - run.size and every a in 0..run.size {
    every b in 0..run.size {
      if springs[first + a].weight <= springs[first + b].weight {
        run[a].weight <= run[b].weight
          or is_fixed(springs, sizes, limits, first + b)
            and is_fixed(springs, sizes, limits, first + b + 1)
      }
    }
  }
}

// The joints after spring `a` has given a unit to spring `b`.
spec fn after_giving(joints: [Int], a: Int, b: Int) -> Placement {
  claim result.joints.size == joints.size
  claim every k, x in joints {
    result.joints[k] == if a < k <= b { x - 1 } else if b < k <= a { x + 1 } else { x }
  }

  Placement {
    joints: range_list(0, joints.size).map(k => {
      joints[k] + if a < k <= b { -1 } else if b < k <= a { 1 } else { 0 }
    }),
  }
}

proof fn fixed_joint_is_fair(
  springs: [Spring],
  sizes: [Size],
  limits: [Int],
  other: Placement,
  a: Int,
  b: Int,
  between: Int,
) {
  require is_solution(springs, sizes, limits, other.joints),
    is_fixed(springs, sizes, limits, between)
  require 0 <= min(a, b) < between <= max(a, b) < springs.size, sizes[a] <= sizes[b] + 1

  spec joints = other.joints
  claim is_fair(springs, joints, a, b)

  if not is_fair(springs, joints, a, b) {
    spec moved = after_giving(joints, a, b)
    prove every at in 0..springs.size {
      every rod in springs[at].rods {
        if rod.span <= at + 1 {
          moved.joints[at + 1 - rod.span] + rod.length <= moved.joints[at + 1]
        }
      }
    } by {
      spec (from, to) = (at + 1 - rod.span, at + 1)
      if from <= a < to and not (from <= b < to) {
        prove not is_taut_between(springs, joints, from, to)
      }
    }

    // That's a solution in which the fixed joint has moved, so this case can't arise.
    prove is_solution(springs, sizes, limits, moved.joints)
  }
}

proof fn fixed_chain_is_even(springs: [Spring], sizes: [Size], limits: [Int]) {
  require is_solution(springs, sizes, limits, limits)
  require every joint in 0..=springs.size { is_fixed(springs, sizes, limits, joint) }

  claim is_even(springs, sizes, Placement { joints: limits }.joints)

  prove every a in 0..springs.size {
    every b in 0..springs.size {
      if a != b and sizes[a] <= sizes[b] + 1 { is_fair(springs, limits, a, b) }
    }
  } by {
    fixed_joint_is_fair(springs, sizes, limits, Placement { joints: limits }, a, b, max(a, b))
  }
}

proof fn held_springs_are_fixed(
  springs: [Spring],
  sizes: [Size],
  limits: [Int],
  first: Int,
  run: [Spring],
  packed: [Int],
) {
  require is_detached(springs, sizes, limits, first, run)
  require is_packed_left(run, sizes[first..first + run.size], packed)
  require holds(run, sizes[first..first + run.size], packed)

  claim every at in 0..run.size {
    if limits[first] + packed[at] + sizes[first + at] == limits[first + at + 1] {
      is_fixed(springs, sizes, limits, first + at)
        and is_fixed(springs, sizes, limits, first + at + 1)
    }
  } by {
    no_slack_is_fixed(springs, sizes, limits, first, run, packed)
  }
}

proof fn pulling_keeps_evenness(
  springs: [Spring],
  sizes: [Size],
  limits: [Int],
  first: Int,
  run: [Spring],
  new_sizes: [Size],
  new_limits: [Int],
) {
  require is_detached(springs, sizes, limits, first, run),
    is_weighed_fairly(springs, sizes, limits, first, run)
  require are_no_smaller(new_sizes, sizes), new_limits.size == limits.size
  require new_limits[springs.size] == limits[springs.size]

  spec end = first + run.size

  require keeps_order(run, sizes[first..end], new_sizes[first..end])
  require every at, size in sizes { first <= at < end or new_sizes[at] == size }

  claim keeps_evenness(springs, sizes, new_sizes, new_limits)

  prove every other: Placement {
    every a in 0..springs.size {
      every b in 0..springs.size {
        if is_solution(springs, new_sizes, new_limits, other.joints)
            and springs[a].weight <= springs[b].weight
            and sizes[a] <= sizes[b] + 1
            and new_sizes[a] > new_sizes[b] + 1 {
          is_fair(springs, other.joints, a, b)
        }
      }
    }
  } by {
    if b < first {
      fixed_joint_is_fair(springs, sizes, limits, other, a, b, first)
    } else if b >= end {
      fixed_joint_is_fair(springs, sizes, limits, other, a, b, end)
    } else {
      fixed_joint_is_fair(springs, sizes, limits, other, a, b, if a < b { b } else { b + 1 })
    }
  }
}
