// A line as a chain of springs, with rods that keep its joints apart. It knows nothing of time.
//
// A chain of n springs has n + 1 joints, and spring i lies between joints i and i + 1. A spring's
// size is the least distance between its joints, since a rod can hold them further apart.

part evening, rigid, proofs/evening, proofs/fairness, proofs/rigid, proofs/rounding, proofs/springs

pub type Weight = Int where it >= 0
pub type Span = Int where it >= 1

// Keeps the joint where it ends at least `length` from the one that's `span` springs earlier. If
// there's no such joint, the rod starts on an earlier line, and has no effect.
pub data Rod { span: Span, length: Int }

// A spring stretches in proportion to its weight. Its rods are the ones that end where it does.
pub data Spring { weight: Weight, rods: List<Rod> = [] }

// A chain is stretched in steps that are much finer than a unit, and only its joints are rounded.
// What the springs under two overlapping rods lose to rounding all goes to the one that they share.
const steps_per_unit = 1 << 20

// A joint that's halfway between two units rounds up, even if it has come out a few steps short.
const rounding = steps_per_unit / 2 + 512

// Returns the first position after `joints` that a spring of this size and these rods allow.
fn next_joint(joints: [Int], size: Int, rods: [Rod]) -> Int {
  require joints.size > 0

  spec last = joints.size - 1
  claim result >= joints[last] + size
  claim every rod in rods {
    rod.span > joints.size or result >= joints[joints.size - rod.span] + rod.length
  }

  claim result == joints[last] + size or any rod in rods {
    rod.span <= joints.size and result == joints[joints.size - rod.span] + rod.length
  }

  var position = joints[joints.size - 1] + size
  for rod in rods {
    if rod.span <= joints.size {
      position = max(position, joints[joints.size - rod.span] + rod.length)
    }
  }

  position
}

// Places each joint as far left as it can go, with the first at 0.
fn pack_left(springs: [Spring], sizes: [Size]) -> List<Int> {
  require sizes.size == springs.size

  claim holds(springs, sizes, result) and is_packed_left(springs, sizes, result)
  claim every width: Int {
    fits(springs, sizes, width) == (result[springs.size] <= width)
  }

  var joints: List<Int> = [0]
  for at, spring in springs { joints.push(next_joint(joints, sizes[at], spring.rods)) }

  proof packing_is_shortest(springs, sizes, joints)
  joints
}

// Places each joint as far right as it can go, with the last at `width`.
fn pack_right(springs: [Spring], sizes: [Size], width: Int) -> List<Int> {
  require sizes.size == springs.size

  claim is_packed_right(springs, sizes, result) and result[springs.size] == width

  spec last = springs.size

  // A joint that nothing has held back yet is infinitely far right.
  var joints = List.filled(springs.size + 1, Int.max_value())
  joints[springs.size] = width
  for at in reverse 0..springs.size {
    invariant every placement: Placement {
      other = placement.joints
      if holds(springs, sizes, other) {
        every k in 0..=last {
          (k < at and joints[k] == Int.max_value()) or other[k] - other[last] <= joints[k] - width
        }
      }
    }

    end = joints[at + 1]
    joints[at] = min(joints[at], end - sizes[at])
    for done, rod in springs[at].rods {
      invariant joints.size == last + 1 and joints[last] == width and joints[at + 1] == end
      invariant every i in at + 1..last { is_clear(joints, i, sizes[i], springs[i].rods) }
      invariant is_clear(joints, at, sizes[at], springs[at].rods[..done])

      start = at + 1 - rod.span
      if start >= 0 { joints[start] = min(joints[start], end - rod.length) }
    }
  }

  joints
}

// The least width that holds the chain.
pub fn length(springs: [Spring], sizes: [Size]) -> Int {
  require sizes.size == springs.size

  claim every width: Int { fits(springs, sizes, width) == (result <= width) }

  pack_left(springs, sizes)[springs.size]
}

// Returns the joints' positions when the chain is stretched to `width`, which has to hold it. The
// chain only ends short of that if none of its springs has any weight.
pub fn stretch(springs: [Spring], least_sizes: [Size], width: Size) -> List<Int> {
  require least_sizes.size == springs.size
  proved require fits(springs, least_sizes, width)

  claim holds(springs, least_sizes, result) and result[0] == 0 and result[springs.size] <= width
  claim if springs.any(spring => spring.weight > 0) { result[springs.size] == width }
  claim is_even(springs, least_sizes, result)

  fine = in_steps(springs, least_sizes)
  no_sizes = List<Size>.filled(springs.size, 0)
  proof fits_in_steps(springs, least_sizes, fine, no_sizes, width)
  exact = even_out(fine, pull(fine, no_sizes, width * steps_per_unit))
  joints = exact.map(joint => (joint + rounding) / steps_per_unit)
  proof rounding_holds_rods(springs, least_sizes, fine, no_sizes, exact, joints)
  proof rounding_keeps_evenness(springs, least_sizes, fine, no_sizes, exact, joints)
  joints
}

// The same chain with a step as its unit, and one more rod on each spring for its least size.
fn in_steps(springs: [Spring], least_sizes: [Size]) -> List<Spring> {
  require least_sizes.size == springs.size

  claim is_in_steps(springs, least_sizes, result)

  List.filled_by(springs.size, at => {
    var rods = springs[at].rods.map(rod => Rod { ..rod, length: rod.length * steps_per_unit })
    rods.push(Rod { span: 1, length: least_sizes[at] * steps_per_unit })
    Spring { weight: springs[at].weight, rods }
  })
}

// Pulls on all the springs with one force until the chain is `width` long, and returns their sizes.
fn pull(springs: [Spring], sizes: [Size], width: Size) -> List<Size> {
  require sizes.size == springs.size

  claim result.size == springs.size and every at, size in sizes { size <= result[at] }
  claim if fits(springs, sizes, width) { fits(springs, result, width) }
  claim if springs.any(spring => spring.weight > 0) { not fits(springs, result, width - 1) }

  claim keeps_order(springs, sizes, result)

  heaviest = springs.map(spring => spring.weight).max() else return []
  if heaviest == 0 { return copy sizes }

  // A force is measured by the size that it gives to the heaviest spring.
  var force = 0, fitting = copy sizes
  var too_much = width + 1
  var overrunning = sizes_under(too_much, springs, sizes, heaviest)

  // This force is too much even with no rods. Trying it first keeps the sum of the sizes in range.
  total_weight = springs.sum(spring => i128(spring.weight))
  ample = Int(i128(width + springs.size) * heaviest / total_weight) + 1
  while force + 1 < too_much {
    // The search closes in from both sides, with the sizes under each of its two forces.
    invariant are_under(force, springs, sizes, heaviest, fitting)
      and are_under(too_much, springs, sizes, heaviest, overrunning)
    invariant if fits(springs, sizes, width) { fits(springs, fitting, width) }
    invariant not fits(springs, overrunning, width)
    decreases too_much - force

    middle = if force < ample < too_much { ample } else { (force + too_much) / 2 }
    tried = sizes_under(middle, springs, sizes, heaviest)
    if length(springs, tried) <= width {
      (force, fitting) = (middle, tried)
    } else {
      (too_much, overrunning) = (middle, tried)
    }
  }

  proof one_more_step(force, springs, sizes, heaviest, fitting, overrunning)

  // What's left of the width goes to some of the springs that are next to grow, a unit to each.
  grow(springs, fitting, overrunning, width)
}

fn sizes_under(force: Int, springs: [Spring], sizes: [Size], heaviest: Weight) -> List<Size> {
  require force >= 0, heaviest > 0, sizes.size == springs.size

  claim are_under(force, springs, sizes, heaviest, result)

  List.filled_by(springs.size, at => {
    max(sizes[at], Int(i128(force) * springs[at].weight / heaviest))
  })
}

// Grows each spring in turn toward its wanted size, as far as it can without overrunning `width`.
fn grow(springs: [Spring], sizes: [Size], wanted: [Size], width: Int) -> List<Size> {
  require sizes.size == springs.size, wanted.size == springs.size

  claim result.size == springs.size
  claim every at, size in sizes { size <= result[at] <= max(size, wanted[at]) }
  claim if fits(springs, sizes, width) { fits(springs, result, width) }
  claim if fits(springs, result, width - 1) { fits(springs, wanted, width - 1) }

  limits = pack_right(springs, sizes, width)
  var grown = List<Size>(), joints: List<Int> = [0]
  for at, spring in springs {
    invariant grown.size == at and joints.size == at + 1 and joints[0] == 0
    invariant every i in 0..at { is_clear(joints, i, grown[i], springs[i].rods) }
    invariant every i in 0..at { grown[i] >= wanted[i] or joints[i + 1] >= limits[i + 1] }
    invariant if limits[0] >= 0 {
      every k in 0..=at { joints[k] <= limits[k] }
    }

    size = max(sizes[at], min(wanted[at], limits[at + 1] - joints[at]))
    grown.push(size)
    joints.push(next_joint(joints, size, spring.rods))
  }

  proof packing_is_shortest(springs, grown, joints)
  prove holds(springs, sizes, joints)
  prove if every i in 0..springs.size { grown[i] >= wanted[i] } { holds(springs, wanted, joints) }
  grown
}

// The claims above are written in these terms.

// Spring `at` has at least its size, and the rods that end with it have at least their lengths.
pub spec fn is_clear(joints: [Int], at: Int, size: Int, rods: [Rod]) -> Bool {
  0 <= at < joints.size - 1 and joints[at] + size <= joints[at + 1] and every rod in rods {
    rod.span > at + 1 or joints[at + 1 - rod.span] + rod.length <= joints[at + 1]
  }
}

pub spec fn holds(springs: [Spring], sizes: [Size], joints: [Int]) -> Bool {
  sizes.size == springs.size
    and joints.size == springs.size + 1
    and every at in 0..springs.size { is_clear(joints, at, sizes[at], springs[at].rods) }
}

// Positions for a chain's joints. Unlike a List, it has no limit on its size or its numbers.
pub spec data Placement { joints: [Int] }

pub spec fn fits(springs: [Spring], sizes: [Size], width: Int) -> Bool {
  any placement: Placement {
    joints = placement.joints
    holds(springs, sizes, joints) and joints[0] == 0 and joints[springs.size] <= width
  }
}

// A rod that ends with spring `at` has no slack.
pub spec fn is_taut(joints: [Int], at: Int, rod: Rod) -> Bool {
  rod.span <= at + 1 < joints.size and joints[at + 1 - rod.span] + rod.length == joints[at + 1]
}

pub spec fn is_taut_between(springs: [Spring], joints: [Int], from: Int, to: Int) -> Bool {
  0 <= from < to <= springs.size
    and any rod in springs[to - 1].rods { rod.span == to - from and is_taut(joints, to - 1, rod) }
}

// A spring that was at most a unit wider than one that's as heavy still is.
spec fn keeps_order(springs: [Spring], before: [Size], after: [Size]) -> Bool {
  before.size == springs.size and after.size == springs.size and every a in 0..springs.size {
    every b in 0..springs.size {
      if springs[a].weight <= springs[b].weight and before[a] <= before[b] + 1 {
        after[a] <= after[b] + 1
      }
    }
  }
}

// Spring `a` is at most a unit wider than spring `b`, or is under a taut rod that `b` isn't under.
pub spec fn is_fair(springs: [Spring], joints: [Int], a: Int, b: Int) -> Bool {
  0 <= a < joints.size - 1
    and 0 <= b < joints.size - 1
    and (joints[a + 1] - joints[a] <= joints[b + 1] - joints[b] + 1 or any from in 0..=a {
      any to in a + 1..=springs.size {
        not (from <= b < to) and is_taut_between(springs, joints, from, to)
      }
    })
}

// Each spring is fair to any that's as heavy, and that started out about as wide.
pub spec fn is_even(springs: [Spring], least_sizes: [Size], joints: [Int]) -> Bool {
  least_sizes.size == springs.size
    and joints.size == springs.size + 1
    and every a in 0..springs.size {
      every b in 0..springs.size {
        if springs[a].weight <= springs[b].weight and least_sizes[a] <= least_sizes[b] + 1 {
          is_fair(springs, joints, a, b)
        }
      }
    }
}
