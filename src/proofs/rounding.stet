// Lemmas that lead from a chain that's measured in steps back to one in units.
//
// Every rod is a whole number of units long, so rounding its two ends neither breaks it nor, if
// it's taut, loosens it.

part of springs

spec fn is_scaled(rod: Rod, fine: Rod) -> Bool {
  fine.span == rod.span and fine.length == rod.length * steps_per_unit
}

spec fn is_spring_in_steps(spring: Spring, least_size: Int, fine: Spring) -> Bool {
  count = spring.rods.size
  fine.weight == spring.weight
    and fine.rods.size == count + 1
    and (every at in 0..count { is_scaled(spring.rods[at], fine.rods[at]) })
    and fine.rods[count].span == 1
    and fine.rods[count].length == least_size * steps_per_unit
}

spec fn is_in_steps(springs: [Spring], least_sizes: [Size], fine: [Spring]) -> Bool {
  least_sizes.size == springs.size
    and fine.size == springs.size
    and every at, spring in springs { is_spring_in_steps(spring, least_sizes[at], fine[at]) }
}

spec fn are_rounded(exact: [Int], joints: [Int]) -> Bool {
  joints.size == exact.size and every at, joint in joints {
    0 <= exact[at] + rounding - joint * steps_per_unit < steps_per_unit
  }
}

spec fn scaled_up(joints: [Int]) -> Placement {
  claim result.joints.size == joints.size
  claim every at, joint in joints { result.joints[at] == joint * steps_per_unit }

  Placement { joints: joints.map(joint => joint * steps_per_unit) }
}

proof fn fits_in_steps(
  springs: [Spring],
  least_sizes: [Size],
  fine: [Spring],
  no_sizes: [Size],
  width: Int,
) {
  require is_in_steps(springs, least_sizes, fine), fits(springs, least_sizes, width)
  require no_sizes.size == springs.size, every size in no_sizes { size == 0 }

  claim fits(fine, no_sizes, width * steps_per_unit)

  prove every placement: Placement {
    joints = placement.joints
    if holds(springs, least_sizes, joints) and joints[0] == 0 and joints[springs.size] <= width {
      fits(fine, no_sizes, width * steps_per_unit)
    }
  } by {
    placement_fits(fine, no_sizes, scaled_up(placement.joints))
  }
}

proof fn rounding_holds_rods(
  springs: [Spring],
  least_sizes: [Size],
  fine: [Spring],
  no_sizes: [Size],
  exact: [Int],
  joints: [Int],
) {
  require is_in_steps(springs, least_sizes, fine), are_rounded(exact, joints)
  require holds(fine, no_sizes, exact)

  claim holds(springs, least_sizes, joints)
}

proof fn rounding_keeps_evenness(
  springs: [Spring],
  least_sizes: [Size],
  fine: [Spring],
  no_sizes: [Size],
  exact: [Int],
  joints: [Int],
) {
  require is_in_steps(springs, least_sizes, fine), are_rounded(exact, joints)
  require holds(springs, least_sizes, joints), is_even(fine, no_sizes, exact)
  require every size in no_sizes { size == 0 }

  claim is_even(springs, least_sizes, joints)
}
