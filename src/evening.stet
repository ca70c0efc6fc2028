// Shares out the room under rods.
//
// Once a chain is pulled to its width, a rod may be longer than the springs under it, and packing
// would give all of that room to the last of them. So we keep pulling on the springs that can still
// grow, until none can. That stretches the most squeezed spring as far as possible, then the next
// most squeezed, and so on.

part of springs

// A run may need a pull for each of its springs, so it's cut wherever its two sides can't affect
// each other. If runs of over `longest` springs still haven't come apart after as much work as
// `patience` pulls on the whole chain, they're cut under rods too. That keeps the time from growing
// as the square of the length, but gives the left side the first use of those rods' slack. So it's
// never done to a chain of up to `always_even` springs, which is a line of 1,000 stops.
data Effort { always_even: Size = 1001, longest: Size = 200, patience: Size = 40 }

// Returns the joints' positions once the springs have grown. The chain gets no longer.
fn even_out(springs: [Spring], pulled: [Size], effort: Effort = Effort {}) -> List<Int> {
  require pulled.size == springs.size

  claim holds(springs, pulled, result) and result[0] == 0
  claim every width: Int {
    fits(springs, pulled, width) == (result[springs.size] <= width)
  }

  claim is_even(springs, pulled, result)

  width = length(springs, pulled)
  var sizes = copy pulled, limits = pack_right(springs, pulled, width)
  proof shortest_chain_starts_at_zero(springs, pulled, limits)

  // A run is the springs from `first` to the last of `ends`. No joint up to `first` can move, and
  // nor can the ends. Each pass settles the run, cuts it, or stops another of its springs from
  // growing, so this ends.
  var first = 0, ends: List<Size> = [springs.size], work_left = effort.patience * springs.size
  while ends.last() is some(end) {
    invariant is_rightmost(springs, sizes, limits) and limits[springs.size] == width
    invariant are_no_smaller(sizes, pulled)
    invariant keeps_evenness(springs, pulled, sizes, limits)
    invariant are_pending(first, ends, springs.size)
    invariant every joint in 0..=first { is_fixed(springs, sizes, limits, joint) }
    invariant every joint in ends { is_fixed(springs, sizes, limits, joint) }

    var run = detach(springs, sizes, limits, first, end)
    joints = pack_left(run, sizes[first..end])
    slack = List.filled_by(joints.size, at => limits[first + at] - limits[first] - joints[at])
    proof no_slack_is_fixed(springs, sizes, limits, first, run, joints)

    is_long = springs.size > effort.always_even and run.size > effort.longest
    if slack.all(room => room == 0) {
      first = end
      _ = ends.pop()
    } else if central_cut(run, joints, slack, is_long and work_left <= 0) is some(cut) {
      ends.push(first + cut)
    } else {
      can_grow = List.filled_by(run.size, at => {
        joints[at] + sizes[first + at] != joints[at + 1] + slack[at + 1]
      })

      proof held_springs_are_fixed(springs, sizes, limits, first, run, joints)
      hold_still(edit run, can_grow)
      pull_run(springs, edit sizes, edit limits, first, run)
      if is_long { work_left -= run.size }
    }
  }

  proof fixed_chain_is_even(springs, sizes, limits)
  limits
}

// Makes a chain of the springs `first..end` that can be solved on its own. A rod from before it is
// cut short, and one that its springs have outgrown is dropped.
fn detach(springs: [Spring], sizes: [Size], limits: [Int], first: Size, end: Size) -> List<Spring> {
  require first <= end <= springs.size, sizes.size == springs.size, limits.size == springs.size + 1

  claim result.size == end - first and is_run_of(springs, sizes, limits, first, result)
  claim every at, spring in result { spring.weight == springs[first + at].weight }

  var totals: List<Int> = [0], run = List<Spring>()
  for at in 0..end - first {
    invariant run.size == at and totals.size == at + 1
    invariant every done in 0..=at { totals[done] == sizes[first..first + done].sum() }
    invariant every done, spring in run {
      spring.weight == springs[first + done].weight
        and are_cut_from(springs, sizes, limits, first, end, done, spring.rods)
    }

    totals.push(totals[at] + sizes[first + at])
    var rods = springs[first + at].rods.filter_map(rod => {
      if rod.span > first + at + 1 { return none }  // It starts on an earlier line.
      inside = cut_short(rod, limits, first, at)
      if totals[at + 1] - totals[at + 1 - inside.span] < inside.length { inside } else { none }
    })

    if first + at + 1 == end { rods.append(rods_to_limits(sizes, limits, first, end)) }
    run.push(Spring { weight: springs[first + at].weight, rods })
  }

  run
}

// The part of a rod that's after joint `first`, if it ends with the spring that's `at` past there.
fn cut_short(rod: Rod, limits: [Int], first: Size, at: Size) -> Rod {
  if rod.span <= at + 1 { return rod }
  Rod { span: at + 1, length: rod.length - (limits[first] - limits[first + at + 1 - rod.span]) }
}

// Rods that end at joint `end`, and keep the joints before it within their limits. They stand in
// for the rods that end after it. A joint needs none if its own spring does that.
fn rods_to_limits(sizes: [Size], limits: [Int], first: Size, end: Size) -> List<Rod> {
  require first <= end <= sizes.size, limits.size == sizes.size + 1

  claim every rod in result { is_to_limit(limits, first, end, rod) }
  claim keep_limits(sizes, limits, first, end, result)

  var rods = List<Rod>()
  for joint in first..end {
    if limits[joint] + sizes[joint] < limits[joint + 1] {
      rods.push(Rod { span: end - joint, length: limits[end] - limits[joint] })
    }
  }

  rods
}

// Finds the joint closest to the middle of a run that has no slack, and that isn't under a rod
// whose two ends compete for room, unless the cut is forced. `joints` are packed to the left.
fn central_cut(run: [Spring], joints: [Int], slack: [Int], is_forced: Bool) -> Size? {
  require joints.size == run.size + 1, slack.size == joints.size

  claim if result is some(at) { 0 < at < run.size and slack[at] == 0 }

  var cuts = List<Size>(), contested_from = run.size
  for at in reverse 1..run.size {
    for rod in run[at].rods {
      from = at + 1 - rod.span
      if joints[from] + slack[from] + rod.length > joints[at + 1] {
        contested_from = min(contested_from, from)
      }
    }

    if slack[at] == 0 and (is_forced or at <= contested_from) { cuts.push(at) }
  }

  try cuts.min_by(at => (2 * at - run.size).abs())
}

// Takes the weight from each spring that can't grow. If that leaves none, the springs that can grow
// had no weight, and it's their turn.
fn hold_still(edit run: [Spring], can_grow: [Bool]) {
  require can_grow.size == run.size

  claim every at, spring in run { spring.rods == (old run)[at].rods }
  claim every a in 0..run.size {
    every b in 0..run.size {
      if can_grow[b] and (old run)[a].weight <= (old run)[b].weight {
        run[a].weight <= run[b].weight
      }
    }
  }

  is_weightless = every at, spring in run { not can_grow[at] or spring.weight == 0 }
  for at, edit spring in run {
    spring.weight = if not can_grow[at] { 0 } else if is_weightless { 1 } else { spring.weight }
  }
}

// Pulls on the run that starts at joint `first`, and updates the whole chain's sizes and limits.
fn pull_run(springs: [Spring], edit sizes: [Size], edit limits: [Int], first: Size, run: [Spring]) {
  proved require is_detached(springs, sizes, limits, first, run)
  proved require is_weighed_fairly(springs, sizes, limits, first, run)

  claim is_rightmost(springs, sizes, limits) and are_no_smaller(sizes, old sizes)
  claim keeps_evenness(springs, old sizes, sizes, limits)
  claim limits[springs.size] == (old limits)[springs.size]
  claim every joint in 0..=springs.size {
    if is_fixed(springs, old sizes, old limits, joint) { is_fixed(springs, sizes, limits, joint) }
  }

  spec (sizes_before, limits_before) = (sizes, limits)
  end = first + run.size
  offset = limits[first]
  width = limits[end] - offset
  proof run_fits(springs, sizes, limits, first, run)
  grown = pull(run, sizes[first..end], width)
  moved = pack_right(run, grown, width)
  sizes[first..end].copy_from(grown)
  for at, limit in moved { limits[first + at] = offset + limit }
  proof run_goes_back(springs, sizes_before, limits_before, first, run, grown, moved, sizes, limits)
  proof pulling_keeps_evenness(springs, sizes_before, limits_before, first, run, sizes, limits)
}
