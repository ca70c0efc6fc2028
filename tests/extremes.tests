// The claims are about calls that return. This looks for a panic or an endless loop, with times and
// lengths from the whole of their ranges.
import spacing { Denominator, Fraction, LastLine, Length, Options, Symbol, TooNarrow, lay_out }

data Time { numerator: Int, denominator: Denominator }
data Mark { is_upper: Bool, start: Time, lasts: u8, left: Length, right: Length }

fn Time.fraction(self) -> Fraction { Fraction(@numerator, @denominator) }

// Leaves out the marks that would be refused as bad symbols.
fn rows_of(marks: [Mark], shrink: Int) -> List<List<Symbol>> {
  var rows: List<List<Symbol>> = [[], []]
  for mark in marks {
    (start, duration) = (mark.start.fraction(), Fraction(mark.lasts))
    edit row = rows[Int(mark.is_upper)]
    if start.plus(duration) is none or row.any(other => other.start == start) { continue }
    row.push(Symbol { start, duration, left: mark.left >> shrink, right: mark.right >> shrink })
  }

  rows
}

fn needed_width(rows: [List<Symbol>], options: Options) -> Int {
  _ = lay_out(rows, 0, options) catch TooNarrow(problem) { return problem.needed }
  0
}

// Most lengths have to be cut down by some bits, or nothing would fit on any page.
type Shrink = Int where 0 <= it <= 12

test "any valid piece is laid out at every width that's enough" (
  marks: [Mark],
  breaks: [Time],
  shrink: Shrink,
  unit_space: Length,
  padding: Length,
  last_line: LastLine,
  width: Length,
) {
  rows = rows_of(marks, shrink)
  options = Options {
    unit_space,
    breaks: breaks.map(time => time.fraction()),
    padding: padding >> shrink,
    last_line,
  }

  needed = needed_width(rows, options)
  for tried in [width, min(needed, 0xffff_ffff), 0xffff_ffff] {
    if tried >= needed {
      expect lay_out(rows, tried, options) succeeds
    } else {
      expect lay_out(rows, tried, options) fails TooNarrow { .. }
    }
  }
}
