// Lemmas about adding rows to a grid.

part of grid

spec fn has_time(times: [Fraction], time: Fraction) -> Bool {
  any other in times { is_same_time(other, time) }
}

spec fn have_same_times(kept: [Fraction], all: [Fraction]) -> Bool {
  (every time in kept { all.has(time) }) and every time in all { has_time(kept, time) }
}

spec fn only_grew(before: [Needs], after: [Needs]) -> Bool {
  after.size == before.size and every at, was in before {
    after[at].left >= was.left
      and after[at].right >= was.right
      and every rod in was.rods { includes(after[at].rods, rod.span, rod.length) }
  }
}

proof fn still_covers(
  before: [Needs],
  after: [Needs],
  symbols: [Symbol],
  columns: [Size],
  padding: Int,
) {
  require only_grew(before, after), covers(before, symbols, columns, padding)

  claim covers(after, symbols, columns, padding)
}

// Symbols that are neighbors in time are next to each other in `order`.
proof fn neighbors_are_adjacent(
  needs: [Needs],
  symbols: [Symbol],
  columns: [Size],
  padding: Int,
  order: [Int],
) {
  require columns.size == symbols.size, order.size == symbols.size
  require every index in order { 0 <= index < symbols.size }
  require every index in 0..symbols.size { order.has(index) }
  require every b in 0..order.size {
    every a in 0..b { columns[order[a]] <= columns[order[b]] }
  }

  require every rank in 0..order.size {
    has_room(needs, columns[order[rank]], symbols[order[rank]])
  }

  require every rank in 1..order.size {
    has_rod(
      needs,
      columns[order[rank - 1]],
      columns[order[rank]],
      symbols[order[rank - 1]].right + padding + symbols[order[rank]].left,
    )
  }

  claim covers(needs, symbols, columns, padding)

  prove every b in 0..order.size {
    every a in 0..b { columns[order[a]] < columns[order[b]] }
  }
}

// Whatever is new in `after` is exactly what some of these symbols need.
spec fn only_added_for(
  before: [Needs],
  after: [Needs],
  symbols: [Symbol],
  columns: [Size],
  padding: Int,
) -> Bool {
  after.size == before.size and every at, now in after {
    (now.left == before[at].left or reaches_left(symbols, columns, at, now.left))
      and (now.right == before[at].right or reaches_right(symbols, columns, at, now.right))
      and every rod in now.rods {
        before[at].rods.has(rod) or needs_rod(symbols, columns, padding, at, rod)
      }
  }
}
