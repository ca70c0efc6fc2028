// Shares out the room under rods.
//
// Once a chain is pulled to its width, a rod may be longer than the springs under it, and packing
// would give all of that room to the last of them. So we keep pulling on the springs that can still
// grow, until none can. The result is the one that stretches the most squeezed spring as far as
// possible, then the next most squeezed, and so on.

part of springs

// A run of springs that rods hold open, and that no such rod enters or leaves. It can be pulled on
// its own, which saves a long line from being solved again for each crowded spot in it.
data Cluster { first: Size, springs: List<Spring>, width: Size }

// Returns the sizes that the springs should grow to.
fn even_out(springs: [Spring], sizes: [Int]) -> List<Int> {
  var evened = copy sizes, pending = clusters(springs, sizes, 0)

  // Each pull leaves at least one more spring that can't grow, so this ends.
  while pending.pop() is some(cluster) {
    end = cluster.first + cluster.springs.size
    pulled = pull(cluster.springs, evened[cluster.first..end], cluster.width)
    evened[cluster.first..end].copy_from(pulled)
    pending.append(clusters(cluster.springs, pulled, cluster.first))
  }

  evened
}

// Finds the clusters that have a spring that can grow. `offset` is where `springs` begins in the
// whole chain.
fn clusters(springs: [Spring], sizes: [Int], offset: Size) -> List<Cluster> {
  joints = pack_left(springs, sizes)
  var rest = still_in_play(springs, sizes, joints), found = List<Cluster>()

  // The earliest joint that a rod reaches back to, of the rods seen so far.
  var reach = springs.size
  for at in reverse 0..springs.size {
    for rod in rest[at].rods { reach = min(reach, at + 1 - rod.span) }
    if reach < at { continue }

    width = joints[rest.size] - joints[at]
    run = rest.split_off(at)
    if run.any(spring => spring.weight > 0) {
      found.push(Cluster { first: offset + at, springs: run, width })
    }
  }

  found
}

// Copies the springs, without the weights of those that can't grow or the rods that they've
// outgrown. `joints` is the chain packed to the left.
fn still_in_play(springs: [Spring], sizes: [Int], joints: [Int]) -> List<Spring> {
  limits = pack_right(springs, sizes, joints[springs.size])
  var totals: List<Int> = [0], kept = List<Spring>()
  for at, spring in springs {
    total = totals[at] + sizes[at]
    can_grow = joints[at] + sizes[at] < limits[at + 1]
    rods = spring.rods.filter(rod => {
      rod.span <= at + 1 and total - totals[at + 1 - rod.span] < rod.length
    })

    kept.push(Spring { weight: if can_grow { spring.weight } else { 0 }, rods })
    totals.push(total)
  }

  kept
}
