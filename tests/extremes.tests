// The claims are about calls that return. This looks for a panic or an endless loop, with times and
// lengths from the whole of their ranges.
import spacing {
  BadLimit, Denominator, Fraction, LastLine, Length, Options, Sign, Symbol, TooLong, TooNarrow,
  lay_out,
}
import ./helpers { needed_width }

data Time { numerator: Int, denominator: Denominator }
data Mark { is_upper: Bool, start: Time, lasts: u8, left: Length, right: Length }

fn Time.fraction(self) -> Fraction { Fraction(@numerator, @denominator) }

// Leaves out the marks that would be refused as bad symbols.
fn rows_of(marks: [Mark], shrink: Int) -> List<List<Symbol>> {
  var rows: List<List<Symbol>> = [[], []]
  for mark in marks {
    (start, duration) = (mark.start.fraction(), Fraction(mark.lasts))
    edit row = rows[Int(mark.is_upper)]
    if start.plus(duration) is none or row.any(other => other.start == start) { continue }
    row.push(Symbol { start, duration, left: mark.left >> shrink, right: mark.right >> shrink })
  }

  rows
}

// Most lengths have to be cut down by some bits, or nothing would fit on any page.
type Shrink = Int where 0 <= it <= 12

test "any valid piece is laid out at every width that's enough" (
  marks: [Mark],
  breaks: [Time],
  shrink: Shrink,
  unit_space: Length,
  padding: Length,
  last_line: LastLine,
  width: Length,
) {
  rows = rows_of(marks, shrink)
  options = Options {
    unit_space,
    breaks: breaks.map(time => time.fraction()),
    padding: padding >> shrink,
    last_line,
  }

  expect_laid_out(rows, width, options)
}

data Insert { time: Time, is_upper: Bool, widths: [Length; 3], may_break: Bool }

test "any valid piece with signs is laid out at every width that's enough" (
  marks: [Mark],
  inserts: [Insert],
  shrink: Shrink,
  unit_space: Length,
  padding: Length,
  last_line: LastLine,
  width: Length,
) {
  signs = inserts.map(insert => Sign {
    time: insert.time.fraction(),
    rows: [Int(insert.is_upper)],
    opening: insert.widths[0] >> shrink,
    middle: insert.widths[1] >> shrink,
    closing: insert.widths[2] >> shrink,
  })

  breaks = inserts.filter(insert => insert.may_break).map(insert => insert.time.fraction())
  options = Options { unit_space, breaks, padding: padding >> shrink, last_line, signs }
  expect_laid_out(rows_of(marks, shrink), width, options)
}

// The times are so unlike that a line's length seldom fits in a Fraction.
test "any limit is kept to or refused" (marks: [Mark], given: Time, width: Length) {
  (rows, limit) = (rows_of(marks, 12), given.fraction())
  breaks = marks.map(mark => mark.start.fraction())
  options = Options { unit_space: 100, breaks, max_duration: limit }
  if limit.numerator <= 0 {
    expect lay_out(rows, width, options) fails BadLimit { .. }
    return
  }

  layout = lay_out(rows, 0xffff_ffff, options) catch TooLong(problem) {
    if problem.start.plus(limit) is some(latest) { expect latest.is_before(problem.end) }
    return
  }

  for line in layout.lines {
    if line.start.plus(limit) is some(latest) { expect not latest.is_before(line.end) }
  }

  expect_laid_out(rows, width, options)
}

fn expect_laid_out(rows: [List<Symbol>], width: Length, options: Options) {
  needed = needed_width(rows, options)
  for tried in [width, min(needed, 0xffff_ffff), 0xffff_ffff] {
    if tried >= needed {
      expect lay_out(rows, tried, options) succeeds
    } else {
      expect lay_out(rows, tried, options) fails TooNarrow { .. }
    }
  }
}
