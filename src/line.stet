// Sets one line, by turning the stops between two boundaries into a chain of springs.
//
// The chain's first and last joints are the line's edges, and the rest are its stops. Each block of
// signs is a rigid part of the spring that follows it, or for the closing one, of the last spring.

part proofs/line

import ./block { Block, ShownSign }
import ./boundary { Boundary }
import ./fraction { Fraction, gap_denominator, gap_numerator, is_earlier, is_no_longer }
import ./grid { Grid }
import ./springs { Rod, Spring, Weight, stretch_around }

pub data Column { time: Fraction, x: Int }

// A line runs from time `start`, at 0, to time `end`, at `width`. Its columns and its signs are
// each listed from left to right.
pub data Line {
  start: Fraction,
  end: Fraction,
  width: Int,
  columns: List<Column>,
  signs: List<ShownSign> = [],
}

// A line, and the position of each of its stops.
pub data Setting { line: Line, xs: List<Int> }

// The weight of a gap that lasts one unit of time.
pub const unit_weight = 1 << 30

// Stretches or squeezes a line to `width`, which has to be at least its least width.
pub fn set_line(grid: Grid, start: Boundary, end: Boundary, width: Size) -> Setting {
  require start.first_stop <= end.end_stop <= grid.times.size
  proved require can_fit(grid, start, end, width) and are_packed(grid, start, end)

  claim is_set(result, grid, start, end) and result.line.width <= width
  claim if is_earlier(start.time, end.time) { result.line.width == width }
  claim is_evenly_set(result, grid, start, end)

  chain = springs_between(grid, start, end)
  (sizes, rigid) = (least_sizes(grid, start, end), rigid_parts(grid, start, end))
  proof chain_fits(grid, start, end, chain, sizes, rigid, width)
  spec whole = chain
  joints = stretch_around(chain, sizes, rigid, width)
  xs = copy joints[1..joints.size - 1]
  reached = joints[joints.size - 1]
  proof joints_are_a_placement(grid, start, end, whole, sizes, rigid, joints, xs)
  proof some_gap_takes_time(grid, start, end, whole, whole.size)
  line = Line {
    start: start.time,
    end: end.time,
    width: reached,
    columns: columns_at(grid, start.first_stop, xs),
    signs: signs_at(grid, start, end, xs, reached),
  }

  setting = Setting { line, xs }
  proof even_chain_sets_evenly(setting, grid, start, end, whole, sizes, rigid, joints)
  setting
}

fn columns_at(grid: Grid, first: Size, xs: [Int]) -> List<Column> {
  proved require ascend(grid, first, xs)

  claim are_columns_at(grid, first, xs, result)

  var columns = List<Column>()
  for at, x in xs {
    if grid.blocks[first + at].width == 0 {
      columns.push(Column { time: grid.times[first + at], x })
    }
  }

  columns
}

fn signs_at(grid: Grid, start: Boundary, end: Boundary, xs: [Int], width: Int) -> List<ShownSign> {
  proved require is_placement(grid, start, end, xs, width) and ascend(grid, start.first_stop, xs)
  proved require are_packed(grid, start, end)

  claim are_signs_at(grid, start, end, xs, width, result, xs.size + 2)

  var signs = List<ShownSign>()
  show(edit signs, start.opening.block, 0)
  proof block_is_added(grid, start, end, xs, width, [], signs, 0)
  for at, x in xs {
    spec before = signs
    show(edit signs, grid.blocks[start.first_stop + at], x)
    proof block_is_added(grid, start, end, xs, width, before, signs, at + 1)
  }

  spec all_but_closing = signs
  show(edit signs, end.closing.block, width - end.closing.block.width)
  proof block_is_added(grid, start, end, xs, width, all_but_closing, signs, xs.size + 1)
  signs
}

fn show(edit signs: List<ShownSign>, block: Block, x: Int) {
  claim is_appended(old signs, block, x, signs)

  for shown in block.signs { signs.push(ShownSign { ..shown, x: x + shown.x }) }
}

// A gap's weight is the square root of its duration, so a note that's twice as long gets about 1.4
// times the room. The duration is exact until it's scaled, so equal gaps get equal weights.
pub fn weight(from: Fraction, to: Fraction) -> Weight {
  require not to.is_before(from)

  claim is_weight_of(from, to, result)

  numerator = i128(to.numerator) * from.denominator - i128(from.numerator) * to.denominator
  if numerator == 0 { return 0 }
  denominator = i128(to.denominator) * from.denominator
  scaled = numerator.mul_div(unit_weight * unit_weight, denominator, :ceiling)
    else panic("a gap is shorter than 2^64")

  square_root(scaled)
}

// Rounds down. A float's root is only a first guess, since it may be a little off either way.
fn square_root(number: i128) -> Weight {
  require number >= 0

  claim is_root_of(number, result)

  var root = F64(number).sqrt().to_int(low: 0) else panic("a weight is at most 2^62")
  while i128(root) * root > number { root -= 1 }
  while i128(root + 1) * (root + 1) <= number { root += 1 }
  root
}

pub fn springs_between(grid: Grid, start: Boundary, end: Boundary) -> List<Spring> {
  require start.first_stop <= end.end_stop <= grid.times.size

  claim is_chain_for(grid, start, end, result) and are_weighed(grid, start, end, result)

  count = end.end_stop - start.first_stop
  var chain = List<Spring>(), to_right_edge = List<Rod>(), previous = start.time
  for at in 0..count {
    invariant chain.size == at and to_right_edge.size == at
    invariant previous == time_of(grid, start, end, at)
    invariant every done in 0..at { are_rods_for(grid, start, done, chain[done].rods) }
    invariant every done in 0..at {
      to_right_edge[done].span == count - done
        and to_right_edge[done].length == right_need(grid, end, start.first_stop + done)
    }

    stop = start.first_stop + at
    time = grid.times[stop]

    // A symbol's neighbor may be on the line before, and then it's only the edge that's in its way.
    var rods = grid.needs[stop].rods.filter(rod => rod.span <= at)
    rods.push(Rod { span: at + 1, length: from_left_edge(grid, start, stop) })
    chain.push(Spring { weight: weight(previous, time), rods })
    to_right_edge.push(Rod { span: count - at, length: from_right_edge(grid, end, stop) })
    previous = time
  }

  edge_to_edge = side_by_side(start.opening.block, end.closing.block, grid.padding)
  to_right_edge.push(Rod { span: count + 1, length: edge_to_edge })
  chain.push(Spring { weight: weight(previous, end.time), rods: to_right_edge })
  chain
}

// The least distance from the left edge of a line to one of its stops.
pub fn from_left_edge(grid: Grid, start: Boundary, stop: Size) -> Int {
  require stop < grid.times.size

  claim result == left_need(grid, start, stop)

  opening = start.opening.block
  if opening.width == 0 { return grid.needs[stop].left }
  past_signs = opening.width + if grid.blocks[stop].width > 0 { grid.padding } else { 0 }
  max(grid.needs[stop].left, max(past_signs, start.opening.clearances.get(stop) else 0))
}

pub fn from_right_edge(grid: Grid, end: Boundary, stop: Size) -> Int {
  require stop < grid.times.size

  claim result == right_need(grid, end, stop)

  closing = end.closing.block
  own = max(grid.needs[stop].right, side_by_side(grid.blocks[stop], closing, grid.padding))
  if closing.width == 0 { return own }
  max(own, (end.closing.clearances.get(stop) else 0) + closing.width)
}

// The least width that holds two blocks, either of which may be empty.
pub fn side_by_side(first: Block, second: Block, padding: Size) -> Int {
  first.width + second.width + if first.width > 0 and second.width > 0 { padding } else { 0 }
}

// Columns are at least a unit apart, so that a later one is strictly to the right. One may be on
// the edge of a sign, or of the line.
pub fn least_gap(grid: Grid, start: Boundary, stop: Size) -> Size {
  require stop < grid.times.size

  if stop > start.first_stop and grid.blocks[stop - 1].width + grid.blocks[stop].width == 0 {
    1
  } else {
    0
  }
}

pub fn least_sizes(grid: Grid, start: Boundary, end: Boundary) -> List<Size> {
  require start.first_stop <= end.end_stop <= grid.times.size

  claim are_least_sizes(grid, start, end, result)

  List.filled_by(end.end_stop - start.first_stop + 1, at => {
    stop = start.first_stop + at
    if stop < end.end_stop { least_gap(grid, start, stop) } else { 0 }
  })
}

fn rigid_parts(grid: Grid, start: Boundary, end: Boundary) -> List<Size> {
  require start.first_stop <= end.end_stop <= grid.times.size

  claim are_rigid_parts(grid, start, end, result)

  count = end.end_stop - start.first_stop
  List.filled_by(count + 1, at => {
    after = if at == 0 {
      start.opening.block.width
    } else {
      grid.blocks[start.first_stop + at - 1].width
    }

    if at == count { after + end.closing.block.width } else { after }
  })
}

// The claims above are written in these terms.

// There's some way to place the stops between these boundaries on a line of this width.
pub spec fn can_fit(grid: Grid, start: Boundary, end: Boundary, width: Int) -> Bool {
  any xs: List<Int> { is_placement(grid, start, end, xs, width) }
}

pub spec fn is_placement(
  grid: Grid,
  start: Boundary,
  end: Boundary,
  xs: [Int],
  width: Int,
) -> Bool {
  start.first_stop + xs.size == end.end_stop
    and are_apart(grid, start, xs)
    and pair_width(start.opening.block, end.closing.block, grid.padding) <= width
    and every at, x in xs { x + right_need(grid, end, start.first_stop + at) <= width }
}

pub spec fn are_apart(grid: Grid, start: Boundary, xs: [Int]) -> Bool {
  start.first_stop + xs.size <= grid.times.size
    and every at in 0..xs.size { is_clear(grid, start, xs, at) }
}

// Stop `at` of the line is clear of the left edge, and of the stops before it.
pub spec fn is_clear(grid: Grid, start: Boundary, xs: [Int], at: Int) -> Bool {
  stop = start.first_stop + at
  0 <= at < xs.size
    and stop < grid.times.size
    and left_need(grid, start, stop) <= xs[at]
    and (at == 0 or xs[at - 1] + least_step(grid, stop) <= xs[at])
    and every rod in grid.needs[stop].rods {
      rod.span > at or xs[at - rod.span] + rod.length <= xs[at]
    }
}

// The least distance to a stop from the one before it.
pub spec fn least_step(grid: Grid, stop: Int) -> Int {
  if not (0 < stop < grid.times.size) { return 0 }
  if grid.blocks[stop].width > 0 {
    grid.blocks[stop - 1].width
  } else {
    max(grid.blocks[stop - 1].width, 1)
  }
}

pub spec fn left_need(grid: Grid, start: Boundary, stop: Int) -> Int {
  if not (0 <= stop < grid.times.size) { return 0 }
  (opening, own) = (start.opening.block, grid.blocks[stop])
  if opening.width == 0 { return grid.needs[stop].left }
  past_signs = pair_width(opening, own, grid.padding) - own.width
  max(grid.needs[stop].left, max(past_signs, start.opening.clearances.get(stop) else 0))
}

pub spec fn right_need(grid: Grid, end: Boundary, stop: Int) -> Int {
  if not (0 <= stop < grid.times.size) { return 0 }
  closing = end.closing.block
  own = max(grid.needs[stop].right, pair_width(grid.blocks[stop], closing, grid.padding))
  if closing.width == 0 { return own }
  max(own, (end.closing.clearances.get(stop) else 0) + closing.width)
}

pub spec fn pair_width(first: Block, second: Block, padding: Int) -> Int {
  first.width + second.width + if first.width > 0 and second.width > 0 { padding } else { 0 }
}

// Each stop is at or past the right side of those before it, and no two columns share a position.
pub spec fn ascend(grid: Grid, first: Int, xs: [Int]) -> Bool {
  0 <= first <= grid.times.size - xs.size and every b in 0..xs.size {
    every a in 0..b {
      xs[a] + grid.blocks[first + a].width <= xs[b]
        and (grid.blocks[first + b].width > 0 or xs[a] < xs[b])
    }
  }
}

// The line has the grid's stops from left to right, and gives each the room that it needs.
pub spec fn is_set(setting: Setting, grid: Grid, start: Boundary, end: Boundary) -> Bool {
  Setting { line, xs } = setting
  line.start == start.time
    and line.end == end.time
    and is_placement(grid, start, end, xs, line.width)
    and ascend(grid, start.first_stop, xs)
    and are_columns_at(grid, start.first_stop, xs, line.columns)
    and are_signs_at(grid, start, end, xs, line.width, line.signs, xs.size + 2)
}

pub spec fn are_columns_at(grid: Grid, first: Int, xs: [Int], columns: [Column]) -> Bool {
  0 <= first <= grid.times.size - xs.size
    and (every column in columns {
      any at in 0..xs.size {
        grid.blocks[first + at].width == 0
          and column.time == grid.times[first + at]
          and column.x == xs[at]
      }
    })
    and (every at, x in xs {
      grid.blocks[first + at].width > 0
        or any column in columns { column.time == grid.times[first + at] and column.x == x }
    })
    and every at in 1..columns.size { columns[at - 1].x < columns[at].x }
}

// These are just the signs of the first `count` joints, from left to right.
pub spec fn are_signs_at(
  grid: Grid,
  start: Boundary,
  end: Boundary,
  xs: [Int],
  width: Int,
  signs: [ShownSign],
  count: Int,
) -> Bool {
  (every shown in signs {
    any joint in 0..count {
      is_in(block_at(grid, start, end, joint), left_at(end, xs, width, joint), shown)
    }
  })
    and (every joint in 0..count {
      shows(signs, block_at(grid, start, end, joint), left_at(end, xs, width, joint))
    })
    and every b in 0..signs.size {
      every a in 0..b { signs[a].x < signs[b].x }
    }
}

// It's one of the block's signs, when the block is at `x`.
pub spec fn is_in(block: Block, x: Int, shown: ShownSign) -> Bool {
  any own in block.signs { is_moved(own, x, shown) }
}

pub spec fn shows(signs: [ShownSign], block: Block, x: Int) -> Bool {
  every own in block.signs {
    any shown in signs { is_moved(own, x, shown) }
  }
}

pub spec fn is_moved(own: ShownSign, x: Int, shown: ShownSign) -> Bool {
  shown.number == own.number
    and shown.form == own.form
    and shown.width == own.width
    and shown.x == x + own.x
}

pub spec fn block_at(grid: Grid, start: Boundary, end: Boundary, joint: Int) -> Block {
  stop = start.first_stop + joint - 1
  if joint <= 0 {
    start.opening.block
  } else if stop < min(end.end_stop, grid.times.size) {
    grid.blocks[stop]
  } else {
    end.closing.block
  }
}

// The left side of a joint's block or column.
pub spec fn left_at(end: Boundary, xs: [Int], width: Int, joint: Int) -> Int {
  if joint <= 0 {
    0
  } else if joint <= xs.size {
    xs[joint - 1]
  } else {
    width - end.closing.block.width
  }
}

pub spec fn are_packed(grid: Grid, start: Boundary, end: Boundary) -> Bool {
  start.opening.block.is_packed(grid.padding)
    and end.closing.block.is_packed(grid.padding)
    and every block in grid.blocks { block.is_packed(grid.padding) }
}

pub spec fn are_least_sizes(grid: Grid, start: Boundary, end: Boundary, sizes: [Size]) -> Bool {
  sizes.size == end.end_stop - start.first_stop + 1 and every at, size in sizes {
    size <= 1
      and size
        == if 0 < at < sizes.size - 1 {
          least_step(grid, start.first_stop + at) - rigid_part(grid, start, end, at)
        } else {
          0
        }
  }
}

spec fn are_rigid_parts(grid: Grid, start: Boundary, end: Boundary, rigid: [Size]) -> Bool {
  rigid.size == end.end_stop - start.first_stop + 1
    and every at, size in rigid { size == rigid_part(grid, start, end, at) }
}

// A line's joints are its left edge, its stops and its right edge. Gap n follows joint n.
pub spec fn Setting.x_at(self, joint: Int) -> Int {
  if joint <= 0 { 0 } else if joint <= @xs.size { @xs[joint - 1] } else { @line.width }
}

pub spec fn time_of(grid: Grid, start: Boundary, end: Boundary, joint: Int) -> Fraction {
  stop = start.first_stop + joint - 1
  if joint <= 0 {
    start.time
  } else if stop < min(end.end_stop, grid.times.size) {
    grid.times[stop]
  } else {
    end.time
  }
}

// How much of the distance from joint `at` to the next is taken up by signs.
pub spec fn rigid_part(grid: Grid, start: Boundary, end: Boundary, at: Int) -> Int {
  stop = start.first_stop + at
  after = if at <= 0 or stop > grid.times.size {
    start.opening.block.width
  } else {
    grid.blocks[stop - 1].width
  }

  if stop == end.end_stop { after + end.closing.block.width } else { after }
}

// Gap a is over a unit wider than gap b, though it lasts no longer.
pub spec fn Setting.favors(
  self,
  grid: Grid,
  start: Boundary,
  end: Boundary,
  a: Int,
  b: Int,
) -> Bool {
  is_no_longer(
    time_of(grid, start, end, a),
    time_of(grid, start, end, a + 1),
    time_of(grid, start, end, b),
    time_of(grid, start, end, b + 1),
  )
    and @x_at(a + 1) - @x_at(a) - rigid_part(grid, start, end, a)
      > @x_at(b + 1) - @x_at(b) - rigid_part(grid, start, end, b) + 1
}

pub spec fn is_evenly_set(setting: Setting, grid: Grid, start: Boundary, end: Boundary) -> Bool {
  every a in 0..=setting.xs.size {
    every b in 0..=setting.xs.size {
      if setting.favors(grid, start, end, a, b) { is_held_open(setting, grid, start, end, a, b) }
    }
  }
}

// A need with no slack spans gap a, and not gap b.
pub spec fn is_held_open(
  setting: Setting,
  grid: Grid,
  start: Boundary,
  end: Boundary,
  a: Int,
  b: Int,
) -> Bool {
  any from in 0..=a {
    any to in a + 1..=setting.xs.size + 1 {
      not (from <= b < to) and has_no_slack(setting, grid, start, end, from, to)
    }
  }
}

// These two joints are just as far apart as they need to be.
pub spec fn has_no_slack(
  setting: Setting,
  grid: Grid,
  start: Boundary,
  end: Boundary,
  from: Int,
  to: Int,
) -> Bool {
  (first, count) = (start.first_stop, setting.xs.size)
  if not (0 <= from < to <= count + 1 and first + count <= grid.times.size) { return false }
  distance = setting.x_at(to) - setting.x_at(from)
  if from == 0 and to > count {
    return distance == pair_width(start.opening.block, end.closing.block, grid.padding)
  }

  if to > count { return distance == right_need(grid, end, first + from - 1) }
  if from == 0 { return distance == left_need(grid, start, first + to - 1) }
  any rod in grid.needs[first + to - 1].rods { rod.span == to - from and rod.length == distance }
}

// The chain has just the rods that the line's stops need, among themselves and to each edge.
pub spec fn is_chain_for(grid: Grid, start: Boundary, end: Boundary, chain: [Spring]) -> Bool {
  count = end.end_stop - start.first_stop
  0 <= count
    and chain.size == count + 1
    and chain[count].rods.size == count + 1
    and chain[count].rods[count].span == count + 1
    and chain[count].rods[count].length
      == pair_width(start.opening.block, end.closing.block, grid.padding)
    and every at in 0..count {
      to_edge = chain[count].rods[at]
      are_rods_for(grid, start, at, chain[at].rods)
        and to_edge.span == count - at
        and to_edge.length == right_need(grid, end, start.first_stop + at)
    }
}

pub spec fn are_rods_for(grid: Grid, start: Boundary, at: Int, rods: [Rod]) -> Bool {
  stop = start.first_stop + at
  left = left_need(grid, start, stop)
  0 <= stop < grid.times.size
    and (every rod in grid.needs[stop].rods { rod.span > at or rods.has(rod) })
    and (any rod in rods { rod.span == at + 1 and rod.length == left })
    and every rod in rods {
      if rod.span <= at {
        grid.needs[stop].rods.has(rod)
      } else {
        rod.span == at + 1 and rod.length == left
      }
    }
}
