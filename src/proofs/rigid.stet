// Lemmas that lead from a chain with its rigid parts cut out back to the whole one.

part of springs

spec fn are_totals(rigid: [Size], cut: [Int]) -> Bool {
  cut.size == rigid.size + 1
    and cut[0] == 0
    and every at, size in rigid { cut[at + 1] == cut[at] + size }
}

spec fn is_shortened(whole: Spring, cut: [Int], at: Int, short: Spring) -> Bool {
  0 <= at < cut.size - 1
    and short.weight == whole.weight
    and short.rods.size == whole.rods.size
    and every index, rod in whole.rods {
      short.rods[index].span == rod.span
        and (rod.span > at + 1
          or short.rods[index].length == rod.length - (cut[at + 1] - cut[at + 1 - rod.span]))
    }
}

spec fn are_shortened(whole: [Spring], cut: [Int], short: [Spring]) -> Bool {
  short.size == whole.size
    and every at, spring in whole { is_shortened(spring, cut, at, short[at]) }
}

spec fn without_cuts(joints: [Int], cut: [Int]) -> Placement {
  require joints.size == cut.size

  claim result.joints.size == joints.size
  claim every at, joint in joints { result.joints[at] == joint - cut[at] }

  Placement { joints: range_list(0, joints.size).map(at => joints[at] - cut[at]) }
}

proof fn shortened_chain_fits(
  whole: [Spring],
  least_sizes: [Size],
  rigid: [Size],
  cut: [Int],
  short: [Spring],
  width: Int,
) {
  require fits_around(whole, least_sizes, rigid, width)
  require are_totals(rigid, cut), are_shortened(whole, cut, short)

  claim fits(short, least_sizes, width - cut[rigid.size])

  prove every placement: Placement {
    joints = placement.joints
    if holds_around(whole, least_sizes, rigid, joints)
        and joints[0] == 0
        and joints[whole.size] <= width {
      fits(short, least_sizes, width - cut[rigid.size])
    }
  } by {
    placement_fits(short, least_sizes, without_cuts(placement.joints, cut))
  }
}

proof fn rigid_parts_go_back(
  whole: [Spring],
  least_sizes: [Size],
  rigid: [Size],
  cut: [Int],
  short: [Spring],
  short_joints: [Int],
  joints: [Int],
) {
  require are_totals(rigid, cut), are_shortened(whole, cut, short), rigid.size == whole.size
  require holds(short, least_sizes, short_joints), is_even(short, least_sizes, short_joints)
  require joints.size == cut.size, every at, joint in joints { joint == short_joints[at] + cut[at] }

  claim holds_around(whole, least_sizes, rigid, joints)
  claim is_even_around(whole, least_sizes, rigid, joints)

  prove every from in 0..whole.size {
    every to in from + 1..=whole.size {
      if is_taut_between(short, short_joints, from, to) { is_taut_between(whole, joints, from, to) }
    }
  }
}

pub proof fn placement_fits_around(
  springs: [Spring],
  least_sizes: [Size],
  rigid: [Size],
  placement: Placement,
) {
  require holds_around(springs, least_sizes, rigid, placement.joints), placement.joints[0] == 0

  claim every width: Int {
    if placement.joints[springs.size] <= width { fits_around(springs, least_sizes, rigid, width) }
  }
}
