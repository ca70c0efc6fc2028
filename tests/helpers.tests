// Builds small scores, and prints what the package makes of them.
import spacing { Fraction, Layout, Length, Options, Symbol, TooNarrow, lay_out }

// Its start and duration are counted in beats, of which a unit of time has `per_bar`.
pub fn note(start: Int, duration: Int = 1, per_bar: Int = 1, reach: Length = 5) -> Symbol {
  Symbol {
    start: Fraction(start, per_bar),
    duration: Fraction(duration, per_bar),
    left: reach,
    right: reach,
  }
}

// Notes that each last 1, and run end to end.
pub fn wholes(count: Size, from: Int = 0) -> List<Symbol> {
  List.filled_by(count, at => note(from + at))
}

pub fn times(numbers: [Int]) -> List<Fraction> { numbers.map(number => Fraction(number)) }

// Each line's times, its columns' positions, and its signs' numbers, forms and extents.
pub fn shown(layout: Layout) -> List<Text> {
  layout.lines.map(line => {
    signs = line.signs.map(sign => " #{sign.number} {sign.form.name} {sign.x}+{sign.width}")
    "{line.start} to {line.end}: {line.columns.map(column => column.x)}{signs.join(",")}"
  })
}

// The message that the call fails with, or none if it succeeds.
pub fn refusal(rows: [List<Symbol>], width: Length, options: Options) -> Text? {
  _ = lay_out(rows, width, options) catch problem { return "{problem}" }
  none
}

pub fn needed_width(rows: [List<Symbol>], options: Options) -> Int {
  _ = lay_out(rows, 0, options) catch TooNarrow(problem) { return problem.needed }
  0
}
