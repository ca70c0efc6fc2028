// Stretches a chain whose springs each have a rigid part, which takes room but never grows.

part of springs

// As `stretch`, but spring i has `rigid[i]` more between its joints, which doesn't count as its
// share. The rigid parts are cut out of the chain while it's stretched, and then put back.
pub fn stretch_around(
  take springs: List<Spring>,
  least_sizes: [Size],
  rigid: [Size],
  width: Size,
) -> List<Int> {
  require least_sizes.size == springs.size, rigid.size == springs.size
  proved require fits_around(springs, least_sizes, rigid, width)

  spec whole = old springs
  claim holds_around(whole, least_sizes, rigid, result)
  claim result[0] == 0 and result[whole.size] <= width
  claim if whole.any(spring => spring.weight > 0) { result[whole.size] == width }
  claim is_even_around(whole, least_sizes, rigid, result)

  // How much is cut out before each joint.
  var cut: List<Int> = [0]
  for at, size in rigid { cut.push(cut[at] + size) }

  shorten_rods(edit springs, cut)
  proof shortened_chain_fits(whole, least_sizes, rigid, cut, springs, width)
  short = stretch(springs, least_sizes, width - cut[rigid.size])
  joints = List.filled_by(short.size, at => short[at] + cut[at])
  proof rigid_parts_go_back(whole, least_sizes, rigid, cut, springs, short, joints)
  joints
}

fn shorten_rods(edit springs: [Spring], cut: [Int]) {
  require cut.size == springs.size + 1

  claim are_shortened(old springs, cut, springs)

  for at, edit spring in springs { shorten(edit spring, cut, at) }
}

fn shorten(edit spring: Spring, cut: [Int], at: Size) {
  require at + 1 < cut.size

  claim is_shortened(old spring, cut, at, spring)

  for edit rod in spring.rods {
    if rod.span <= at + 1 { rod.length -= cut[at + 1] - cut[at + 1 - rod.span] }
  }
}

// The claims above are written in these terms.

pub spec fn holds_around(
  springs: [Spring],
  least_sizes: [Size],
  rigid: [Size],
  joints: [Int],
) -> Bool {
  least_sizes.size == springs.size
    and rigid.size == springs.size
    and joints.size == springs.size + 1
    and every at, spring in springs {
      is_clear(joints, at, least_sizes[at] + rigid[at], spring.rods)
    }
}

pub spec fn fits_around(springs: [Spring], least_sizes: [Size], rigid: [Size], width: Int) -> Bool {
  any placement: Placement {
    joints = placement.joints
    holds_around(springs, least_sizes, rigid, joints)
      and joints[0] == 0
      and joints[springs.size] <= width
  }
}

// As `is_even`, but only what stretches is compared.
pub spec fn is_even_around(
  springs: [Spring],
  least_sizes: [Size],
  rigid: [Size],
  joints: [Int],
) -> Bool {
  least_sizes.size == springs.size
    and rigid.size == springs.size
    and joints.size == springs.size + 1
    and every a in 0..springs.size {
      every b in 0..springs.size {
        if springs[a].weight <= springs[b].weight
            and least_sizes[a] <= least_sizes[b] + 1
            and joints[a + 1] - joints[a] - rigid[a] > joints[b + 1] - joints[b] - rigid[b] + 1 {
          is_held_apart(springs, joints, a, b)
        }
      }
    }
}

// Spring `a` is under a taut rod that `b` isn't under.
pub spec fn is_held_apart(springs: [Spring], joints: [Int], a: Int, b: Int) -> Bool {
  any from in 0..=a {
    any to in a + 1..=springs.size {
      not (from <= b < to) and is_taut_between(springs, joints, from, to)
    }
  }
}
