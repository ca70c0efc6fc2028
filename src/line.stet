// Sets one line, by turning the columns between two boundaries into a chain of springs.
//
// The chain's first and last joints are the line's edges, and the rest are its columns.

part proofs/line

import ./fraction { Fraction, gap_denominator, gap_numerator, is_earlier, is_no_longer }
import ./grid { Grid, Needs }
import ./springs { Rod, Spring, Weight, joints_ascend, stretch }

// A time at which a line may start or end, and the number of columns that come before it.
pub data Boundary { time: Fraction, column: Size }

pub data Column { time: Fraction, x: Int }

// A line runs from time `start`, at 0, to time `end`, at `width`.
pub data Line { start: Fraction, end: Fraction, width: Int, columns: List<Column> }

// The weight of a gap that lasts one unit of time.
pub const unit_weight = 1 << 30

// Stretches or squeezes a line to `width`, which has to be at least its least width.
pub fn set_line(grid: Grid, start: Boundary, end: Boundary, width: Size) -> Line {
  require start.column < end.column <= grid.times.size
  proved require can_fit(grid.needs[start.column..end.column], width)

  claim is_set(result, grid, start, end) and result.width <= width
  claim if is_earlier(start.time, end.time) { result.width == width }
  claim is_evenly_set(result, grid.needs[start.column..end.column])

  chain = springs_between(grid, start, end)
  sizes = least_sizes(chain.size)
  proof chain_fits(grid.needs[start.column..end.column], chain, sizes, width)
  joints = stretch(chain, sizes, width)
  columns = List.filled_by(end.column - start.column, at => {
    Column { time: grid.times[start.column + at], x: joints[at + 1] }
  })

  proof joints_ascend(chain, sizes, joints, chain.size)
  line = Line { start: start.time, end: end.time, width: joints[chain.size], columns }
  proof even_chain_sets_evenly(line, grid, start, end, chain, sizes, joints)
  proof some_gap_takes_time(grid, start, end, chain, chain.size)
  line
}

// A gap's weight is the square root of its duration, so a note that's twice as long gets about 1.4
// times the room. The duration is exact until it's scaled, so equal gaps get equal weights.
pub fn weight(from: Fraction, to: Fraction) -> Weight {
  require not to.is_before(from)

  claim is_weight_of(from, to, result)

  numerator = i128(to.numerator) * from.denominator - i128(from.numerator) * to.denominator
  denominator = i128(to.denominator) * from.denominator
  scaled = numerator.mul_div(unit_weight * unit_weight, denominator, :ceiling)
    else panic("a gap is shorter than 2^64")

  square_root(scaled)
}

// Rounds down. A float's root is only a first guess, since it may be a little off either way.
fn square_root(number: i128) -> Weight {
  require number >= 0

  claim is_root_of(number, result)

  var root = F64(number).sqrt().to_int(low: 0) else panic("a weight is at most 2^62")
  while i128(root) * root > number { root -= 1 }
  while i128(root + 1) * (root + 1) <= number { root += 1 }
  root
}

pub fn springs_between(grid: Grid, start: Boundary, end: Boundary) -> List<Spring> {
  require start.column < end.column <= grid.times.size

  claim is_chain_for(grid.needs[start.column..end.column], result)
  claim are_weighed(grid, start, end, result)

  count = end.column - start.column
  spec line_needs = grid.needs[start.column..end.column]
  var chain = List<Spring>(), to_right_edge = List<Rod>(), previous = start.time
  for at in 0..count {
    invariant chain.size == at and to_right_edge.size == at
    invariant at == 0 or previous == grid.times[start.column + at - 1]
    invariant at > 0 or previous == start.time

    invariant every done in 0..at { are_rods_for(line_needs[done], done, chain[done].rods) }
    invariant every done in 0..at {
      to_right_edge[done].span == count - done
        and to_right_edge[done].length == line_needs[done].right
    }

    time = grid.times[start.column + at]
    needs = grid.needs[start.column + at]

    // A symbol's neighbor may be on the line before, and then it's only the edge that's in its way.
    var rods = needs.rods.filter(rod => rod.span <= at)
    rods.push(Rod { span: at + 1, length: needs.left })
    chain.push(Spring { weight: weight(previous, time), rods })
    to_right_edge.push(Rod { span: count - at, length: needs.right })
    previous = time
  }

  chain.push(Spring { weight: weight(previous, end.time), rods: to_right_edge })
  chain
}

// Columns are at least a unit apart, so that a later one is strictly to the right. One may be on
// the line's edge.
pub fn least_sizes(spring_count: Size) -> List<Size> {
  claim result.size == spring_count
  claim every at, size in result {
    size == if 0 < at < spring_count - 1 { 1 } else { 0 }
  }

  List.filled_by(spring_count, at => if 0 < at < spring_count - 1 { 1 } else { 0 })
}

// The claims above are written in these terms.

// There's some way to place these columns on a line of this width.
pub spec fn can_fit(needs: [Needs], width: Int) -> Bool {
  any xs: List<Int> {
    are_apart(needs, xs) and every at, x in xs { x + needs[at].right <= width }
  }
}

pub spec fn are_apart(needs: [Needs], xs: [Int]) -> Bool {
  xs.size == needs.size and every at in 0..xs.size { is_clear(xs, at, needs[at]) }
}

// Column `at` is clear of the left edge, and of the columns before it.
pub spec fn is_clear(xs: [Int], at: Int, needs: Needs) -> Bool {
  0 <= at < xs.size
    and needs.left <= xs[at]
    and (at == 0 or xs[at - 1] < xs[at])
    and every rod in needs.rods { rod.span > at or xs[at - rod.span] + rod.length <= xs[at] }
}

// The line has the grid's columns from left to right, and gives each the room that it needs.
pub spec fn is_set(line: Line, grid: Grid, start: Boundary, end: Boundary) -> Bool {
  line.start == start.time
    and line.end == end.time
    and end.column <= grid.times.size
    and line.columns.size == end.column - start.column
    and every at, column in line.columns {
      needs = grid.needs[start.column + at]
      column.time == grid.times[start.column + at]
        and needs.left <= column.x <= line.width - needs.right
        and (every earlier in 0..at { line.columns[earlier].x < column.x })
        and every rod in needs.rods {
          rod.span > at or line.columns[at - rod.span].x + rod.length <= column.x
        }
    }
}

// A line's joints are its left edge, its columns and its right edge. Gap n follows joint n.
pub spec fn Line.x_at(self, joint: Int) -> Int {
  if joint <= 0 { 0 } else if joint <= @columns.size { @columns[joint - 1].x } else { @width }
}

pub spec fn Line.time_at(self, joint: Int) -> Fraction {
  if joint <= 0 { @start } else if joint <= @columns.size { @columns[joint - 1].time } else { @end }
}

// Gap a is over a unit wider than gap b, though it lasts no longer.
pub spec fn Line.favors(self, a: Int, b: Int) -> Bool {
  is_no_longer(@time_at(a), @time_at(a + 1), @time_at(b), @time_at(b + 1))
    and @x_at(a + 1) - @x_at(a) > @x_at(b + 1) - @x_at(b) + 1
}

pub spec fn is_evenly_set(line: Line, needs: [Needs]) -> Bool {
  every a in 0..=line.columns.size {
    every b in 0..=line.columns.size {
      if line.favors(a, b) { is_held_open(line, needs, a, b) }
    }
  }
}

// A need with no slack spans gap a, and not gap b.
pub spec fn is_held_open(line: Line, needs: [Needs], a: Int, b: Int) -> Bool {
  any from in 0..=a {
    any to in a + 1..=line.columns.size + 1 {
      not (from <= b < to) and has_no_slack(line, needs, from, to)
    }
  }
}

// These two joints are just as far apart as a column needs them to be.
pub spec fn has_no_slack(line: Line, needs: [Needs], from: Int, to: Int) -> Bool {
  if not (0 <= from < to <= needs.size + 1) { return false }
  distance = line.x_at(to) - line.x_at(from)
  if to > needs.size { return from > 0 and distance == needs[from - 1].right }
  if from == 0 { return distance == needs[to - 1].left }
  any rod in needs[to - 1].rods { rod.span == to - from and rod.length == distance }
}

// The chain has just the rods that these columns need, among themselves and to each edge.
pub spec fn is_chain_for(needs: [Needs], chain: [Spring]) -> Bool {
  chain.size == needs.size + 1
    and chain[needs.size].rods.size == needs.size
    and every at, column in needs {
      to_edge = chain[needs.size].rods[at]
      are_rods_for(column, at, chain[at].rods)
        and to_edge.span == needs.size - at
        and to_edge.length == column.right
    }
}

pub spec fn are_rods_for(column: Needs, at: Int, rods: [Rod]) -> Bool {
  (every rod in column.rods { rod.span > at or rods.has(rod) })
    and (any rod in rods { rod.span == at + 1 and rod.length == column.left })
    and every rod in rods {
      if rod.span <= at {
        column.rods.has(rod)
      } else {
        rod.span == at + 1 and rod.length == column.left
      }
    }
}
