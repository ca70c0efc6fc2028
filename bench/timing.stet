// What the benchmarks share: a score to lay out, and a way to time that.
import random
import spacing { Fraction, Layout, Length, Options, Symbol, TooNarrow, lay_out }

pub type Outcome = laid_out(Layout) | too_narrow(TooNarrow)

// Returns what the call gave, and the time that it took.
pub fn time_call(rows: [List<Symbol>], width: Length, options: Options) -> (Outcome, Duration) {
  start = Clock.monotonic()
  outcome = Outcome.laid_out(lay_out(rows, width, options)) catch TooNarrow(problem) {
    Outcome.too_narrow(problem)
  }

  (outcome, Clock.monotonic() - start)
}

// Each beat is divided at random into up to `most_parts` notes. A note reaches less than `left` and
// `right`, by a random amount.
pub data Tuplets { seed: u64, most_parts: Int, left: Int, right: Int }

// Rows of bars that each have four beats.
pub fn Tuplets.rows(self, row_count: Size, bars: Size) -> List<List<Symbol>> {
  var rng = random.new(@seed), rows = List<List<Symbol>>()
  for _ in 0..row_count {
    var row = List<Symbol>()
    for beat in 0..4 * bars {
      parts = 1 + rng.below(@most_parts)
      for at in 0..parts {
        row.push(Symbol {
          start: Fraction(beat * parts + at, 4 * parts),
          duration: Fraction(1, 4 * parts),
          left: rng.below(@left),
          right: rng.below(@right),
        })
      }
    }

    rows.push(row)
  }

  rows
}
