// Shares out the room under rods.
//
// Once a chain is pulled to its width, a rod may be longer than the springs under it, and packing
// would give all of that room to the last of them. So we keep pulling on the springs that can still
// grow, until none can. That stretches the most squeezed spring as far as possible, then the next
// most squeezed, and so on.

part of springs

// A run may need a pull for each of its springs, so one that's longer than this is cut at a joint
// that can't move. The only difference is that, if a rod crosses the cut, the left side has the
// first use of its slack.
const longest_run = 200

// Some neighboring springs, whose first and last joints can't move.
data Run { springs: List<Spring>, sizes: List<Size> }

// Returns the sizes that the springs should grow to.
fn even_out(springs: [Spring], sizes: [Size], longest: Size = longest_run) -> List<Size> {
  var evened = List<Size>(), settled: List<Int> = [0]

  // The leftmost run is on top. Each pass settles it, cuts it, or stops another of its springs from
  // growing, so this ends.
  var pending: List<Run> = [Run { springs: copy springs, sizes: copy sizes }]
  while pending.pop() is some(next) {
    var run = next.detached(settled)
    joints = pack_left(run.springs, run.sizes)
    width = joints[run.springs.size]
    limits = pack_right(run.springs, run.sizes, width)
    for at, edit spring in run.springs {
      if joints[at] + run.sizes[at] == limits[at + 1] { spring.weight = 0 }
    }

    if run.springs.all(spring => spring.weight == 0) {
      offset = settled[settled.size - 1]
      for joint in joints[1..] { settled.push(offset + joint) }
      evened.extend(run.sizes)
    } else if run.springs.size > longest and central_fixed_joint(joints, limits) is some(cut) {
      pending.push(run.split_off(cut, limits))
      pending.push(run)
    } else {
      run.sizes = pull(run.springs, run.sizes, width)
      pending.push(run)
    }
  }

  evened
}

// Makes a run that can be solved on its own. `settled` has the positions of the joints up to its
// first. A rod from before that is cut short, and one that its springs have outgrown is dropped.
fn Run.detached(self, settled: [Int]) -> Run {
  first = settled.size - 1
  var totals: List<Int> = [0], springs = List<Spring>()
  for at, spring in @springs {
    total = totals[at] + @sizes[at]
    rods = spring.rods.filter_map(rod => {
      start = at + 1 - rod.span
      if first + start < 0 { return none }  // It starts on an earlier line.
      outside = settled[first] - settled[first + min(start, 0)]
      inside = Rod { span: min(rod.span, at + 1), length: rod.length - outside }
      if total - totals[max(start, 0)] < inside.length { inside } else { none }
    })

    springs.push(Spring { weight: spring.weight, rods })
    totals.push(total)
  }

  Run { springs, sizes: @sizes }
}

// Of the joints between the ends that can't move, finds the one that's closest to the middle.
fn central_fixed_joint(joints: [Int], limits: [Int]) -> Size? {
  var fixed = List<Size>()
  for at in 1..joints.size - 1 {
    if joints[at] == limits[at] { fixed.push(at) }
  }

  try fixed.min_by(at => (2 * at - joints.size).abs())
}

// Removes the springs after the joint `cut`, and returns them. What stays gets the part of each
// crossing rod that wouldn't fit on the other side, where the joints can go as far as `limits`.
fn Run.split_off(edit self, cut: Size, limits: [Int]) -> Run {
  rest = Run { springs: @springs.split_off(cut), sizes: @sizes.split_off(cut) }
  for at, spring in rest.springs {
    room = limits[cut + at + 1] - limits[cut]
    for rod in spring.rods {
      span = rod.span - (at + 1)
      if span > 0 {
        @springs[cut - 1].rods.push(Rod { span, length: rod.length - room })
      }
    }
  }

  rest
}
