// Merges the rows into shared columns, one for each start time, and works out the rods that keep
// each row's symbols apart.

import ./fraction { Fraction }
import ./springs { Rod }

// A distance in the caller's own unit, which should be fine enough that one of it doesn't show. The
// limit leaves room to add up a line of them in an Int.
pub type Length = Int where 0 <= it <= 0xffff_ffff

// `left` and `right` are how far the symbol reaches from its position.
pub data Symbol { start: Fraction, duration: Fraction, left: Length = 0, right: Length = 0 }

// Refers to `rows[row][index]`.
pub data SymbolId { row: Size, index: Size }

pub type BadSymbol =
  | same_start(SymbolId, SymbolId)
  | negative_duration(SymbolId)
  | end_out_of_range(SymbolId)

pub SymbolId is Shown {
  fn text(self) -> Text { "symbol {@index} of row {@row}" }
}

pub BadSymbol is Shown {
  fn text(self) -> Text {
    match self {
      :same_start(first, second) => "{first} and {second} start together, so they would overlap"
      :negative_duration(id) => "{id} has a negative duration"
      :end_out_of_range(id) => "{id} ends at a time that doesn't fit in a Fraction"
    }
  }
}

// The furthest that a column's symbols reach, and the rods that end at it. Spans count columns.
pub data Needs { left: Length = 0, right: Length = 0, rods: List<Rod> = [] }

pub data Grid {
  // Each column's time, in order.
  times: List<Fraction>,
  needs: List<Needs>,
  // The column of each symbol, by its row and index.
  columns: List<List<Size>>,
  // When the last symbol ends. It's none if there are no symbols.
  end: Fraction?,
} where needs.size == times.size

pub fn Grid.new(rows: [List<Symbol>], padding: Length) -> Grid fails BadSymbol {
  end = latest_end(rows)
  times = start_times(rows)
  var needs = List.filled(times.size, Needs {}), columns = List<List<Size>>()
  for number, row in rows {
    row_columns = row.map(symbol => column_at(times, symbol.start))
    add_row(edit needs, number, row, row_columns, padding)
    columns.push(row_columns)
  }

  Grid { times, needs, columns, end }
}

// Returns the first column that isn't before `time`, or the number of columns if they all are.
pub fn column_at(times: [Fraction], time: Fraction) -> Size {
  times.partition_point(other => other.is_before(time))
}

fn latest_end(rows: [List<Symbol>]) -> Fraction? fails BadSymbol {
  var latest: Fraction? = none
  for row, symbols in rows {
    for index, symbol in symbols {
      id = SymbolId { row, index }
      if symbol.duration.numerator < 0 { fail :negative_duration(id) }
      end = symbol.start.plus(symbol.duration) else fail :end_out_of_range(id)
      if latest is some(so_far) and end.is_before(so_far) { continue }
      latest = end
    }
  }

  latest
}

fn start_times(rows: [List<Symbol>]) -> List<Fraction> {
  var starts = List<Fraction>()
  for row in rows {
    for symbol in row { starts.push(symbol.start) }
  }

  starts.sort_with((a, b) => a.is_before(b))
  var times = List<Fraction>()
  for start in starts {
    if times.is_empty() or times[times.size - 1].is_before(start) { times.push(start) }
  }

  times
}

// Only neighbors get a rod. No extent is negative, so that keeps the rest of the row apart too.
fn add_row(edit needs: [Needs], row: Size, symbols: [Symbol], columns: [Size], padding: Length)
    fails BadSymbol {
  order = columns.sorted_indexes((a, b) => a < b)
  for rank, index in order {
    symbol = symbols[index]
    edit column = needs[columns[index]]
    column.left = max(column.left, symbol.left)
    column.right = max(column.right, symbol.right)
    if rank == 0 { continue }

    previous = order[rank - 1]
    span = columns[index] - columns[previous]
    if span == 0 {
      fail :same_start(SymbolId { row, index: previous }, SymbolId { row, index })
    }

    add_rod(edit column.rods, Rod { span, length: symbols[previous].right + padding + symbol.left })
  }
}

// Rows often move together, so only the longest rod between two columns is kept.
fn add_rod(edit rods: List<Rod>, rod: Rod) {
  match rods.find_where(other => other.span == rod.span) {
    some(at) => rods[at].length = max(rods[at].length, rod.length)
    none => rods.push(rod)
  }
}
