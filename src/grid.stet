// Merges the rows into shared columns, one for each start time, and works out the rods that keep
// each row's symbols apart.
//
// A block of middle signs goes among the columns, just before any of its own time. A column or such
// a block is a stop, and its position is its left edge.

part clearance, proofs/grid

import ./block { Block, ShownSign, Sign, Timetable }
import ./fraction { Fraction, is_earlier, is_same_time, times_are_ordered }
import ./length { Length }
import ./outline { Outline, are_inner_times, are_starts_of, is_inner, is_spanned_by }
import ./sorted_times { are_in_order, has_time, never_go_back }
import ./springs { Rod }
import ./symbol { BadSymbol, Symbol, SymbolId, all_run_forward, is_true_of }

// The furthest that a column's symbols reach, and the rods that end at it. Spans count stops.
pub data Needs { left: Length = 0, right: Length = 0, rods: List<Rod> = [] }

pub data Grid {
  // Each stop's time, in order.
  times: List<Fraction>,
  // Each stop's signs. A column has none.
  blocks: List<Block>,
  needs: List<Needs>,
  // The stop of each symbol, by its row and index.
  columns: List<List<Size>>,
  // The indexes of each row's symbols, in order of time.
  orders: List<List<Int>>,
  // The piece's anchors and its end, as in its Outline.
  anchors: List<Fraction>,
  end: Fraction?,
  padding: Length,
} where blocks.size == times.size and needs.size == times.size

// How many stops ahead a row's next symbol is likely to be, at most.
const nearby = 32

pub fn Grid.new(rows: [List<Symbol>], timetable: Timetable) -> Grid fails BadSymbol {
  claim if succeeds { result.describes(rows, timetable.signs, timetable.padding) }
  claim if succeeds { all_run_forward(rows) }
  claim if fails BadSymbol(problem) { is_true_of(rows, problem) }

  (signs, padding) = (timetable.signs, timetable.padding)
  Outline { starts, inner, anchors, end } = take Outline(rows, timetable)
  (times, blocks) = merge_stops(starts, inner, timetable)
  proof blocks_are_found(signs, padding, inner, anchors, end, times, blocks)

  var needs = List.filled(times.size, Needs {})
  (columns, orders) = add_rows(edit needs, times, rows, padding)
  proof columns_are_found(rows, starts, times, blocks, columns)
  var grid = Grid { times, blocks, needs, columns, orders, anchors, end, padding }
  spec before = grid.needs
  ties = grid.sign_ties(rows, signs)
  add_ties(edit grid.needs, ties)
  prove every row, symbols in rows {
    makes_room_for(grid.needs, symbols, grid.columns[row], padding)
  } by {
    row_keeps_its_room(before, grid.needs, symbols, grid.columns[row], padding)
  }

  grid
}

// Returns the column of each symbol, and the order of each row.
fn add_rows(
  edit needs: [Needs],
  times: [Fraction],
  rows: [List<Symbol>],
  padding: Length,
) -> (List<List<Size>>, List<List<Int>>) fails BadSymbol {
  proved require needs.size == times.size and never_go_back(times)
  proved require every column in needs {
    column.left == 0 and column.right == 0 and column.rods.size == 0
  }

  proved require every row in rows {
    every symbol in row { has_time(times, symbol.start) }
  }

  claim if succeeds {
    are_sorted_by(result.0, result.1) and are_all_needed(needs, rows, result.0, padding)
  }

  claim if succeeds {
    result.0.size == rows.size and every number, row in rows {
      are_last_stops(times, row, result.0[number])
        and makes_room_for(needs, row, result.0[number], padding)
    }
  }

  claim if fails BadSymbol(problem) { is_true_of(rows, problem) }

  var columns = List<List<Size>>(), orders = List<List<Int>>()
  for number, row in rows {
    invariant needs.size == times.size and columns.size == number

    row_columns = columns_of(times, row)
    prove every a in 0..row.size {
      every b in 0..row.size {
        if row_columns[a] == row_columns[b] { is_same_time(row[a].start, row[b].start) }
      }
    } by {
      times_are_ordered(row[a].start, times[row_columns[a]], row[b].start)
    }

    spec before = needs
    orders.push(add_row(edit needs, number, row, row_columns, padding))
    prove every done in 0..number { makes_room_for(needs, rows[done], columns[done], padding) } by {
      row_keeps_its_room(before, needs, rows[done], columns[done], padding)
    }

    columns.push(row_columns)
  }

  (columns, orders)
}

// Returns the times and the blocks of the stops, given the times of the columns and of the signs.
fn merge_stops(
  starts: [Fraction],
  sign_times: [Fraction],
  timetable: Timetable,
) -> (List<Fraction>, List<Block>) {
  proved require are_in_order(starts) and are_in_order(sign_times)

  spec signs = timetable.signs
  spec padding = timetable.padding
  claim are_stops(result.0, result.1) and has_columns(starts, result.0, result.1)
  claim has_blocks(signs, padding, sign_times, result.0, result.1)

  var times = List<Fraction>(), blocks = List<Block>(), next = 0
  for at, time in sign_times {
    invariant has_columns(starts[..next], times, blocks)
    invariant has_blocks(signs, padding, sign_times[..at], times, blocks)
    invariant come_before(times, blocks, starts[next..], sign_times[at..])

    middle = timetable.block(time, :middle)
    if middle.width == 0 { continue }
    while next < starts.size and starts[next].is_before(time) {
      invariant 0 <= next <= starts.size and are_stops(times, blocks)
      invariant come_before(times, blocks, starts[next..], sign_times[at..])

      prove every later in at..sign_times.size { is_earlier(starts[next], sign_times[later]) } by {
        times_are_ordered(starts[next], sign_times[later], time)
      }

      times.push(starts[next])
      blocks.push(Block {})
      next += 1
    }

    times.push(time)
    blocks.push(middle)
  }

  times.extend(starts[next..])
  blocks.grow_to(times.size, Block {})
  (times, blocks)
}

// Of the stops at a symbol's start, the last is its column. Rows tend to be in order, so it's
// looked for just after the one before, and only then among all the stops.
fn columns_of(times: [Fraction], row: [Symbol]) -> List<Size> {
  proved require never_go_back(times) and every symbol in row { has_time(times, symbol.start) }

  claim are_last_stops(times, row, result)

  var columns = List<Size>(), column = 0
  columns.reserve(row.size)
  for symbol in row {
    is_near = column + nearby < times.size
      and not symbol.start.is_before(times[column])
      and symbol.start.is_before(times[column + nearby])
    (from, to) = if is_near { (column, column + nearby) } else { (0, times.size) }
    column = from + times[from..to].partition_point(time => not symbol.start.is_before(time)) - 1
    proof last_stop_is_found(times, symbol.start, column)
    columns.push(column)
  }

  columns
}

// Only neighbors get a rod. No extent is negative, so that keeps the rest of the row apart too.
// Returns the symbols' indexes in order of time.
fn add_row(
  edit needs: [Needs],
  row: Size,
  symbols: [Symbol],
  columns: [Size],
  padding: Length,
) -> List<Int> fails BadSymbol {
  require columns.size == symbols.size

  claim only_grew(old needs, needs)
  claim if succeeds { only_added_for(old needs, needs, symbols, columns, padding) }
  claim if succeeds {
    makes_room_for(needs, symbols, columns, padding) and is_sorted_by(columns, result)
  }

  claim if fails BadSymbol(problem) {
    problem is :same_start(a, b)
      and a.row == row
      and b.row == row
      and a.index != b.index
      and a.index < columns.size
      and b.index < columns.size
      and columns[a.index] == columns[b.index]
  }

  order = columns.sorted_indexes((a, b) => a < b)
  for rank, index in order {
    symbol = symbols[index]
    edit column = needs[columns[index]]
    column.left = max(column.left, symbol.left)
    column.right = max(column.right, symbol.right)
    if rank == 0 { continue }

    previous = order[rank - 1]
    span = columns[index] - columns[previous]
    if span == 0 {
      fail :same_start(SymbolId { row, index: previous }, SymbolId { row, index })
    }

    add_rod(edit column.rods, Rod { span, length: symbols[previous].right + padding + symbol.left })
  }

  proof neighbors_are_adjacent(needs, symbols, columns, padding, order)
  order
}

// Rows often move together, so only the longest rod between two columns is kept.
fn add_rod(edit rods: List<Rod>, rod: Rod) {
  claim includes(rods, rod.span, rod.length)
  claim every other in rods { other == rod or (old rods).has(other) }
  claim every other in old rods { includes(rods, other.span, other.length) }

  match rods.find_where(other => other.span == rod.span) {
    some(at) => rods[at].length = max(rods[at].length, rod.length)
    none => rods.push(rod)
  }
}

// The claims above are written in these terms.

pub spec fn Grid.describes(self, rows: [List<Symbol>], signs: [Sign], padding: Int) -> Bool {
  @padding == padding
    and are_stops(@times, @blocks)
    and @has_symbols(rows)
    and @has_signs(signs)
    and is_spanned_by(rows, signs, @anchors, @end)
    and are_sorted_by(@columns, @orders)
    and has_sign_rods(@needs, @blocks, @columns, rows, signs, padding)
    and @needs_no_more(rows, signs)
}

// Every symbol has a column with room for it, and every column has a symbol.
pub spec fn Grid.has_symbols(self, rows: [List<Symbol>]) -> Bool {
  are_at_columns(rows, @times, @blocks, @columns)
    and every number, row in rows { makes_room_for(@needs, row, @columns[number], @padding) }
}

pub spec fn are_at_columns(
  rows: [List<Symbol>],
  times: [Fraction],
  blocks: [Block],
  columns: [List<Size>],
) -> Bool {
  columns.size == rows.size
    and blocks.size == times.size
    and (every number, row in rows {
      columns[number].size == row.size and every index, stop in columns[number] {
        stop < times.size
          and blocks[stop].width == 0
          and is_same_time(times[stop], row[index].start)
      }
    })
    and every stop, own in blocks { own.width > 0 or is_occupied(columns, stop) }
}

// The blocks have just the middle signs that are strictly inside the piece.
pub spec fn Grid.has_signs(self, signs: [Sign]) -> Bool {
  are_middle_blocks(signs, @padding, @anchors, @end, @times, @blocks)
}

pub spec fn are_middle_blocks(
  signs: [Sign],
  padding: Int,
  anchors: [Fraction],
  end: Fraction?,
  times: [Fraction],
  blocks: [Block],
) -> Bool {
  blocks.size == times.size
    and (every stop, own in blocks {
      own.is_packed(padding)
        and if own.width > 0 {
          own.joins(signs, padding, times[stop], :middle) and is_inner(anchors, end, times[stop])
        }
    })
    and every sign in signs {
      if sign.middle > 0 and is_inner(anchors, end, sign.time) {
        any stop in 0..times.size {
          blocks[stop].width > 0 and is_same_time(times[stop], sign.time)
        }
      }
    }
}

// They're in order of time, and the only two with one time are a block and then a column.
pub spec fn are_stops(times: [Fraction], blocks: [Block]) -> Bool {
  blocks.size == times.size and every b in 0..times.size {
    every a in 0..b {
      is_earlier(times[a], times[b])
        or not is_earlier(times[b], times[a]) and blocks[a].width > 0 and blocks[b].width == 0
    }
  }
}

pub spec fn are_sorted_by(columns: [List<Size>], orders: [List<Int>]) -> Bool {
  orders.size == columns.size and every row, order in orders { is_sorted_by(columns[row], order) }
}

pub spec fn is_sorted_by(columns: [Size], order: [Int]) -> Bool {
  (every index in order { 0 <= index < columns.size })
    and (every index in 0..columns.size { order.has(index) })
    and every b in 0..order.size {
      every a in 0..b { columns[order[a]] < columns[order[b]] }
    }
}

// Whatever a stop needs, some symbols or signs need exactly that.
pub spec fn Grid.needs_no_more(self, rows: [List<Symbol>], signs: [Sign]) -> Bool {
  @columns.size == rows.size and every at, stop in @needs {
    is_reached(rows, @columns, at, stop) and every rod in stop.rods {
      is_symbol_rod(rows, @columns, @padding, at, rod)
        or is_sign_rod(@blocks, @columns, rows, signs, @padding, at, rod)
    }
  }
}

pub spec fn is_occupied(columns: [List<Size>], column: Int) -> Bool {
  any row in 0..columns.size {
    any index in 0..columns[row].size { columns[row][index] == column }
  }
}

pub spec fn is_reached(rows: [List<Symbol>], columns: [List<Size>], at: Int, needs: Needs) -> Bool {
  columns.size <= rows.size
    and (needs.left == 0
      or any row in 0..columns.size { reaches_left(rows[row], columns[row], at, needs.left) })
    and (needs.right == 0
      or any row in 0..columns.size { reaches_right(rows[row], columns[row], at, needs.right) })
}

pub spec fn is_symbol_rod(
  rows: [List<Symbol>],
  columns: [List<Size>],
  padding: Int,
  at: Int,
  rod: Rod,
) -> Bool {
  columns.size <= rows.size
    and any row in 0..columns.size { needs_rod(rows[row], columns[row], padding, at, rod) }
}

pub spec fn reaches_left(symbols: [Symbol], columns: [Size], at: Int, left: Int) -> Bool {
  columns.size == symbols.size
    and any index in 0..symbols.size { columns[index] == at and symbols[index].left == left }
}

pub spec fn reaches_right(symbols: [Symbol], columns: [Size], at: Int, right: Int) -> Bool {
  columns.size == symbols.size
    and any index in 0..symbols.size { columns[index] == at and symbols[index].right == right }
}

pub spec fn needs_rod(symbols: [Symbol], columns: [Size], padding: Int, at: Int, rod: Rod) -> Bool {
  columns.size == symbols.size and any a in 0..symbols.size {
    any b in 0..symbols.size {
      columns[a] == at - rod.span
        and columns[b] == at
        and rod.length == symbols[a].right + padding + symbols[b].left
    }
  }
}

// Each of a row's symbols has a column to itself, with room for it, and a rod to its neighbor.
pub spec fn makes_room_for(
  needs: [Needs],
  symbols: [Symbol],
  columns: [Size],
  padding: Int,
) -> Bool {
  columns.size == symbols.size
    and (every index, column in columns { has_room(needs, column, symbols[index]) })
    and every a in 0..columns.size {
      every b in 0..columns.size {
        (a == b or columns[a] != columns[b])
          and if are_neighbors(columns, a, b) {
            has_rod(needs, columns[a], columns[b], symbols[a].right + padding + symbols[b].left)
          }
      }
    }
}

pub spec fn are_neighbors(columns: [Size], a: Int, b: Int) -> Bool {
  0 <= a < columns.size
    and 0 <= b < columns.size
    and columns[a] < columns[b]
    and every column in columns { not (columns[a] < column < columns[b]) }
}

pub spec fn has_room(needs: [Needs], column: Int, symbol: Symbol) -> Bool {
  0 <= column < needs.size
    and needs[column].left >= symbol.left
    and needs[column].right >= symbol.right
}

pub spec fn has_rod(needs: [Needs], from: Int, to: Int, length: Int) -> Bool {
  0 <= from < to < needs.size and includes(needs[to].rods, to - from, length)
}

pub spec fn includes(rods: [Rod], span: Int, length: Int) -> Bool {
  any rod in rods { rod.span == span and rod.length >= length }
}
