// Lemmas about chains that are packed to the left.

part of springs

// The joint after spring `at` couldn't be any further left.
spec fn is_pushed(joints: [Int], at: Int, size: Int, rods: [Rod]) -> Bool {
  0 <= at < joints.size - 1
    and (joints[at] + size == joints[at + 1] or any rod in rods { is_taut(joints, at, rod) })
}

spec fn is_packed_left(springs: [Spring], sizes: [Size], joints: [Int]) -> Bool {
  sizes.size == springs.size
    and joints.size == springs.size + 1
    and joints[0] == 0
    and every at in 0..springs.size { is_pushed(joints, at, sizes[at], springs[at].rods) }
}

// No joint could be any closer to the last.
spec fn is_packed_right(springs: [Spring], sizes: [Size], joints: [Int]) -> Bool {
  last = springs.size
  holds(springs, sizes, joints) and every placement: Placement {
    other = placement.joints
    if holds(springs, sizes, other) {
      every k in 0..=last { other[k] - other[last] <= joints[k] - joints[last] }
    }
  }
}

proof fn packing_is_leftmost(
  springs: [Spring],
  sizes: [Size],
  packed: [Int],
  other: [Int],
  last: Int,
) {
  require is_packed_left(springs, sizes, packed), holds(springs, sizes, other), other[0] == 0
  require 0 <= last <= springs.size
  decreases last

  claim every k in 0..=last { packed[k] <= other[k] }

  if last > 0 { packing_is_leftmost(springs, sizes, packed, other, last - 1) }
}

proof fn packing_is_shortest(springs: [Spring], sizes: [Size], packed: [Int]) {
  require is_packed_left(springs, sizes, packed)

  claim every width: Int {
    if fits(springs, sizes, width) { packed[springs.size] <= width }
  }

  prove every other: Placement {
    if holds(springs, sizes, other.joints) and other.joints[0] == 0 {
      packed[springs.size] <= other.joints[springs.size]
    }
  } by {
    packing_is_leftmost(springs, sizes, packed, other.joints, springs.size)
  }
}

pub proof fn placement_fits(springs: [Spring], sizes: [Size], placement: Placement) {
  require holds(springs, sizes, placement.joints), placement.joints[0] == 0

  claim every width: Int {
    if placement.joints[springs.size] <= width { fits(springs, sizes, width) }
  }
}

spec fn stretched_size(force: Int, weight: Int, heaviest: Int) -> Int {
  if heaviest > 0 { force * weight / heaviest } else { 0 }
}

// These are the sizes that the springs have under this force.
spec fn are_under(
  force: Int,
  springs: [Spring],
  sizes: [Size],
  heaviest: Int,
  pulled: [Size],
) -> Bool {
  sizes.size == springs.size and pulled.size == springs.size and every at in 0..springs.size {
    pulled[at] == max(sizes[at], stretched_size(force, springs[at].weight, heaviest))
  }
}

// One more step of force takes no spring over a unit past where one that's as heavy was.
proof fn one_more_step(
  force: Int,
  springs: [Spring],
  sizes: [Size],
  heaviest: Int,
  before: [Size],
  after: [Size],
) {
  require force >= 0, heaviest > 0, every spring in springs { spring.weight <= heaviest }
  require are_under(force, springs, sizes, heaviest, before)
  require are_under(force + 1, springs, sizes, heaviest, after)

  claim every i in 0..springs.size {
    every j in 0..springs.size {
      if springs[i].weight <= springs[j].weight and sizes[i] <= sizes[j] + 1 {
        max(before[i], after[i]) <= before[j] + 1
      }
    }
  }
}
