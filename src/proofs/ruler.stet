// Lemmas about columns that are packed to the left.

part of ruler

// The columns from `first` on have the room that they need, and none reaches past `reach`.
spec fn Packing.holds(self, needs: [Needs], first: Int) -> Bool {
  0 <= first <= needs.size - @positions.size and every at, x in @positions {
    line.is_clear(@positions, at, needs[first + at]) and x + needs[first + at].right <= @reach
  }
}

// No column could be further left, and `reach` is no more than it has to be.
spec fn Packing.is_tight(self, needs: [Needs], first: Int) -> Bool {
  0 <= first <= needs.size - @positions.size
    and (every at in 0..@positions.size { is_pushed(@positions, at, needs[first + at]) })
    and (@reach == 0
      or any at in 0..@positions.size { @positions[at] + needs[first + at].right == @reach })
}

spec fn is_pushed(xs: [Int], at: Int, needs: Needs) -> Bool {
  0 <= at < xs.size
    and (xs[at] == needs.left
      or at > 0 and xs[at] == xs[at - 1] + 1
      or any rod in needs.rods { rod.span <= at and xs[at] == xs[at - rod.span] + rod.length })
}

proof fn packing_fits(packing: Packing, needs: [Needs], first: Int) {
  require packing.holds(needs, first)

  claim every width: Int {
    if packing.reach <= width { can_fit(needs[first..first + packing.positions.size], width) }
  }
}

proof fn nothing_is_narrower(packing: Packing, needs: [Needs], first: Int) {
  require packing.holds(needs, first), packing.is_tight(needs, first), packing.positions.size > 0

  spec count = packing.positions.size
  claim every width: Int {
    if can_fit(needs[first..first + count], width) { packing.reach <= width }
  }

  prove every xs: List<Int> {
    if are_apart(needs[first..first + count], xs) {
      every at in 0..count { packing.positions[at] <= xs[at] }
    }
  } by {
    packing_is_leftmost(packing, needs, first, xs, count)
  }
}

proof fn packing_is_leftmost(packing: Packing, needs: [Needs], first: Int, xs: [Int], count: Int) {
  require packing.is_tight(needs, first), 0 <= count <= packing.positions.size
  require are_apart(needs[first..first + packing.positions.size], xs)
  decreases count

  claim every at in 0..count { packing.positions[at] <= xs[at] }

  if count > 0 { packing_is_leftmost(packing, needs, first, xs, count - 1) }
}
