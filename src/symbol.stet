// The caller's symbols, and what can be wrong with them.

import ./fraction { Fraction, is_earlier, is_same_time, is_sum }
import ./length { Length }

// `left` and `right` are how far the symbol reaches from its position.
pub data Symbol { start: Fraction, duration: Fraction, left: Length = 0, right: Length = 0 }

// Refers to `rows[row][index]`.
pub data SymbolId { row: Size, index: Size }

pub type BadSymbol =
  | same_start(SymbolId, SymbolId)
  | negative_duration(SymbolId)
  | end_out_of_range(SymbolId)

pub SymbolId is Shown {
  fn text(self) -> Text { "symbol {@index} of row {@row}" }
}

pub BadSymbol is Shown {
  fn text(self) -> Text {
    match self {
      :same_start(first, second) => "{first} and {second} start together, so they would overlap"
      :negative_duration(id) => "{id} has a negative duration"
      :end_out_of_range(id) => "{id} ends at a time that doesn't fit in a Fraction"
    }
  }
}

// The claims about symbols are written in these terms.

pub spec fn is_true_of(rows: [List<Symbol>], problem: BadSymbol) -> Bool {
  match problem {
    :same_start(a, b) => a.row == b.row
      and a.index != b.index
      and symbol_at(rows, a) is some(first)
      and symbol_at(rows, b) is some(second)
      and is_same_time(first.start, second.start)
    :negative_duration(id) => symbol_at(rows, id) is some(symbol) and symbol.duration.numerator < 0
    :end_out_of_range(id) => symbol_at(rows, id) is some(symbol)
      and every end: Fraction { not is_sum(symbol.start, symbol.duration, end) }
  }
}

spec fn symbol_at(rows: [List<Symbol>], id: SymbolId) -> Symbol? {
  if id.row < rows.size and id.index < rows[id.row].size { rows[id.row][id.index] } else { none }
}

pub spec fn all_run_forward(rows: [List<Symbol>]) -> Bool {
  every symbols in rows {
    every symbol in symbols { symbol.duration.numerator >= 0 }
  }
}

pub spec fn is_a_start(rows: [List<Symbol>], time: Fraction) -> Bool {
  any symbols in rows {
    any symbol in symbols { symbol.start == time }
  }
}

pub spec fn is_an_end(rows: [List<Symbol>], time: Fraction) -> Bool {
  any symbols in rows {
    any symbol in symbols { is_sum(symbol.start, symbol.duration, time) }
  }
}

pub spec fn ends_by(symbol: Symbol, time: Fraction) -> Bool {
  any end: Fraction {
    is_sum(symbol.start, symbol.duration, end) and not is_earlier(time, end)
  }
}

pub proof fn starts_by_its_end(symbol: Symbol, time: Fraction) {
  require ends_by(symbol, time), symbol.duration.numerator >= 0

  claim not is_earlier(time, symbol.start)
}
