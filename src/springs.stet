// A line as a chain of springs, with rods that keep its joints apart. It knows nothing of time.
//
// A chain of n springs has n + 1 joints, and spring i lies between joints i and i + 1. A spring's
// size is the least distance between its joints, since a rod can hold them further apart.

part evening

pub type Weight = Int where it >= 0
pub type Span = Int where it >= 1

// Keeps the joint where it ends at least `length` from the one that's `span` springs earlier. If
// there's no such joint, the rod starts on an earlier line, and has no effect.
pub data Rod { span: Span, length: Int }

// A spring stretches in proportion to its weight. Its rods are the ones that end where it does.
pub data Spring { weight: Weight, rods: List<Rod> = [] }

// The force that stretches the heaviest spring by one unit. The steps are finer than a unit so that
// what's left after rounding goes to the springs that came closest to earning it.
const force_per_unit = 256

// Returns the first position after `joints` that a spring of this size and these rods allow.
pub fn next_joint(joints: [Int], size: Int, rods: [Rod]) -> Int {
  require joints.size > 0

  var position = joints[joints.size - 1] + size
  for rod in rods {
    if rod.span <= joints.size {
      position = max(position, joints[joints.size - rod.span] + rod.length)
    }
  }

  position
}

// Places each joint as far left as it can go, with the first at 0.
fn pack_left(springs: [Spring], sizes: [Int]) -> List<Int> {
  require sizes.size == springs.size

  var joints: List<Int> = [0]
  for at, spring in springs { joints.push(next_joint(joints, sizes[at], spring.rods)) }
  joints
}

// Places each joint as far right as it can go, with the last at `width`.
fn pack_right(springs: [Spring], sizes: [Int], width: Int) -> List<Int> {
  require sizes.size == springs.size

  var joints = List.filled(springs.size + 1, width)
  for at in reverse 0..springs.size {
    end = joints[at + 1]
    joints[at] = min(joints[at], end - sizes[at])
    for rod in springs[at].rods {
      start = at + 1 - rod.span
      if start >= 0 { joints[start] = min(joints[start], end - rod.length) }
    }
  }

  joints
}

// The least width that holds the chain.
pub fn length(springs: [Spring], sizes: [Int]) -> Int {
  require sizes.size == springs.size

  pack_left(springs, sizes)[springs.size]
}

// Returns the joints' positions when the chain is stretched to `width`, which has to hold it. The
// chain only ends short of that if none of its springs has any weight.
pub fn stretch(springs: [Spring], least_sizes: [Int], width: Size) -> List<Int> {
  require least_sizes.size == springs.size
  require length(springs, least_sizes) <= width

  sizes = pull(springs, least_sizes, width)
  pack_left(springs, grow(springs, sizes, even_out(springs, sizes), width))
}

// Pulls on all the springs with one force until the chain is `width` long, and returns their sizes.
fn pull(springs: [Spring], sizes: [Int], width: Size) -> List<Int> {
  heaviest = springs.map(spring => spring.weight).max() else return []
  if heaviest == 0 { return copy sizes }

  var force = 0, too_much = (width + 1) * force_per_unit
  while force + 1 < too_much {
    decreases too_much - force

    middle = (force + too_much) / 2
    if length(springs, sizes_under(middle, springs, sizes, heaviest)) <= width {
      force = middle
    } else {
      too_much = middle
    }
  }

  // What's left of the width goes to some of the springs that are next to grow, a unit to each.
  fitting = sizes_under(force, springs, sizes, heaviest)
  grow(springs, fitting, sizes_under(too_much, springs, sizes, heaviest), width)
}

fn sizes_under(force: Int, springs: [Spring], sizes: [Int], heaviest: Weight) -> List<Int> {
  List.filled_by(springs.size, at => {
    max(sizes[at], Int(i128(force) * springs[at].weight / (i128(heaviest) * force_per_unit)))
  })
}

// Grows each spring in turn toward its wanted size, as far as it can without overrunning `width`.
fn grow(springs: [Spring], sizes: [Int], wanted: [Int], width: Size) -> List<Int> {
  limits = pack_right(springs, sizes, width)
  var grown = List<Int>(), joints: List<Int> = [0]
  for at, spring in springs {
    size = max(sizes[at], min(wanted[at], limits[at + 1] - joints[at]))
    grown.push(size)
    joints.push(next_joint(joints, size, spring.rods))
  }

  grown
}
