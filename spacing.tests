import ./tests/helpers { note, refusal, times }

// Symbols that follow one another from time 0, each lasting 1/n.
fn rhythm(values: [Int], left: Length = 0, right: Length = 0) -> List<Symbol> {
  var row = List<Symbol>(), start = Fraction(0)
  for value in values {
    row.push(Symbol { start, duration: Fraction(1, value), left, right })
    start = start.plus(Fraction(1, value)) else panic("the values are small")
  }

  row
}

fn positions(layout: Layout) -> List<List<Int>> {
  layout.places.map(row => row.map(place => place.x))
}

const plain = Options { unit_space: 80 }

test "a duration four times as long gets twice the room" {
  expect positions(lay_out([rhythm([4, 16, 16, 1])], 800, plain)) == [[0, 200, 300, 400]]
}

test "three against two line up on the beat" {
  layout = lay_out([rhythm([3, 3, 3, 3]), rhythm([2, 2, 3])], 623, plain)
  expect positions(layout) == [[0, 141, 341, 482], [0, 241, 482]]
}

test "the README's example prints what it says" {
  rows = [rhythm(List.filled(6, 3), 5, 5), rhythm(List.filled(4, 2), 5, 5)]
  layout = lay_out(rows, 202, Options { unit_space: 100, breaks: [Fraction(1)], padding: 2 })
  expect layout.places.map(row => row.map(place => "{place.line}:{place.x}").join(" "))
    == ["0:5 0:63 0:144 1:5 1:63 1:144", "0:5 0:104 1:5 1:104"]
}

test "a wide symbol widens only the gap where it would collide" {
  var row = rhythm([4, 4, 4, 4], right: 10)
  row[2].left = 55
  expect positions(lay_out([row], 130, Options { ..plain, padding: 5 })) == [[0, 20, 90, 110]]
}

test "a wide symbol may reach over the columns of other rows" {
  words = rhythm([2, 2], right: 90)
  expect positions(lay_out([words, rhythm([4, 4, 4, 4])], 200, plain))
    == [[0, 100], [0, 50, 100, 150]]
}

test "notes under a long word spread out evenly" {
  var words = rhythm([1, 1])
  words[0].right = 120
  expect positions(lay_out([words, rhythm([3, 3, 3, 3, 3, 3])], 150, plain))
    == [[0, 120], [0, 40, 80, 120, 130, 140]]
}

// The room after each of the first line's columns.
fn gaps(layout: Layout) -> List<Int> {
  xs = layout.lines[0].columns.map(column => column.x) + [layout.lines[0].width]
  List.filled_by(xs.size - 1, at => xs[at + 1] - xs[at])
}

fn sixteenth(number: Int, right: Length = 0) -> Symbol {
  Symbol { start: Fraction(number, 16), duration: Fraction(1, 16), right }
}

test "rounding doesn't pile up in the gap that two wide symbols share" {
  // Every sixteenth can have 10.75, which is just enough for a word of 86 over eight of them.
  rows: List<List<Symbol>> = [
    rhythm(List.filled(48, 16)),
    [sixteenth(32, right: 86), sixteenth(40)],
    [sixteenth(39, right: 86), sixteenth(47)],
  ]

  (width, last_line) = each((516, LastLine.justified), (1000, LastLine.natural))
  layout = lay_out(rows, width, Options { unit_space: 43, last_line })
  expect gaps(layout).filter(gap => gap != 10 and gap != 11) == []
}

test "a collision is spaced the same in the middle of a long line" {
  // The eighths are tightly packed, and two words reach over them from off the beat.
  middle = each(10, 200)
  rows: List<List<Symbol>> = [
    rhythm(List.filled(middle, 8), right: 100),
    rhythm(List.filled(2 * middle, 16)),
    [sixteenth(1, right: 190), sixteenth(3)],
    [sixteenth(middle - 1, right: 148), sixteenth(middle + 1)],
  ]

  layout = lay_out(rows, 100 * middle, plain)
  expect gaps(layout)[middle - 2..middle + 2] == [26, 74, 74, 26]
}

test "the edges make room for what reaches toward them" {
  expect positions(lay_out([rhythm([4, 4], left: 10, right: 20)], 110, plain)) == [[10, 60]]
  late = Symbol { start: Fraction(1, 4), duration: Fraction(0), left: 80, right: 20 }
  expect positions(lay_out([rhythm([4]), [late]], 100, plain)) == [[0], [80]]
}

test "symbols with no extent still get positions of their own" {
  expect positions(lay_out([rhythm([1, 1_000_000, 1])], 2, plain)) == [[0, 1, 2]]
}

test "a width that's too narrow says what would do" {
  rows = [rhythm([4, 4], left: 3, right: 7)]
  expect refusal(rows, 19, plain) == "the symbols from 0 to 1/2 need a width of 20"
  expect positions(lay_out(rows, 20, plain)) == [[3, 13]]
}

test "no symbols need no lines" {
  expect lay_out([], 0, plain) == Layout { lines: [], places: [] }
  expect lay_out([[], []], 100, plain) == Layout { lines: [], places: [[], []] }
}

test "a lone instant has nothing to stretch" {
  cue = Symbol { start: Fraction(5), duration: Fraction(0), left: 3, right: 4 }
  layout = lay_out([[cue]], 100, plain)
  expect positions(layout) == [[3]] and layout.lines[0].width == 7
}

// Bars of four quarter notes, which are each 160 wide at rest.
fn bars(count: Int, right: Length = 10) -> List<Symbol> {
  rhythm(List.filled(4 * count, 4), right: right)
}

fn breaking_at(breaks: [Int]) -> Options { Options { ..plain, breaks: times(breaks) } }

fn spans(layout: Layout) -> Text {
  layout.lines.map(line => "{line.start}-{line.end}").join(" ")
}

test "each line starts again at its left edge, and fills the width" {
  layout = lay_out([bars(2)], 200, breaking_at([1]))
  expect spans(layout) == "0-1 1-2"
  expect positions(layout) == [[0, 50, 100, 150, 0, 50, 100, 150]]
  expect layout.places[0].map(place => place.line) == [0, 0, 0, 0, 1, 1, 1, 1]
  expect layout.lines[1].columns[1] == Column { time: Fraction(5, 4), x: 50 }
}

test "with no permitted break, everything is squeezed onto one line" {
  expect spans(lay_out([bars(5)], 200, plain)) == "0-5"
}

test "lines are balanced, and not filled one at a time" {
  // Four bars fit the width exactly, but would leave one bar to fill the last line.
  expect spans(lay_out([bars(9)], 640, breaking_at([1, 2, 3, 4, 5, 6, 7, 8]))) == "0-5 5-9"
  expect spans(lay_out([bars(9, right: 39)], 640, breaking_at([1, 2, 3, 4, 5, 6, 7, 8])))
    == "0-3 3-6 6-9"
}

test "a line that could be broken isn't squeezed to under half" {
  upbeat = Options { ..plain, breaks: [Fraction(1, 4)] }
  expect spans(lay_out([bars(4, right: 1)], 320, upbeat)) == "0-4"
  expect spans(lay_out([bars(4, right: 1)], 319, upbeat)) == "0-1/4 1/4-4"
}

test "a section that has to be squeezed to under half doesn't upset the other lines" {
  layout = lay_out([bars(18, right: 1)], 640, breaking_at([1, 2, 3, 4, 5, 6, 7, 8, 9]))
  expect spans(layout) == "0-5 5-9 9-18"
}

test "a line holds as many bars as suit it" {
  per_line = each(10, 33, 300)
  every_bar = breaking_at(List.filled_by(3 * per_line, bar => bar))
  layout = lay_out([bars(3 * per_line)], 160 * per_line, every_bar)
  expect layout.lines.map(line => line.columns.size) == List.filled(3, 4 * per_line)
}

test "a gap's natural width is counted in full, up to twice the widest line" {
  most = 0xffff_ffff
  options = Options { unit_space: most, breaks: [Fraction(4)], last_line: :natural }
  long = Symbol { start: Fraction(0), duration: Fraction(1) }
  expect lay_out([[long]], most, options).lines[0].width == most

  // The gap before the instant is just twice the width, or a little more.
  instant = Symbol { start: Fraction(4), duration: Fraction(0) }
  justified = Options { ..options, last_line: :justified }
  expect spans(lay_out([[long, instant]], most, justified)) == "0-4"
  early = Symbol { ..long, start: Fraction(-1, 1000) }
  expect spans(lay_out([[early, instant]], most, justified)) == "-1/1000-4 4-4"
}

test "breaks may be unsorted, repeated or outside the piece" {
  expect spans(lay_out([bars(3)], 160, breaking_at([2, 99, 1, 0, 2, -5, 3]))) == "0-1 1-2 2-3"
}

test "a break in a silence shares it between the lines, and leaves no line empty" {
  row = [0, 7].map(start => Symbol { start: Fraction(start), duration: Fraction(1), right: 60 })
  layout = lay_out([row], 120, breaking_at([3, 6, 2]))
  expect spans(layout) == "0-6 6-8"
  expect positions(layout) == [[0, 60]]
}

test "a break that isn't taken changes nothing" {
  rows = [rhythm([2, 2, 2])]
  expect lay_out(rows, 300, Options { ..plain, breaks: [Fraction(3, 4)] })
    == lay_out(rows, 300, plain)
}

test "a refusal names the widest section that can't be broken" {
  var row = bars(3, right: 30)
  row[5].left = 25
  expect refusal([row], 100, breaking_at([1, 2])) == "the symbols from 1 to 2 need a width of 145"
  expect spans(lay_out([row], 145, breaking_at([1, 2]))) == "0-1 1-2 2-3"
}

test "a natural last line isn't stretched, so the lines before it can be full" {
  options = Options { ..breaking_at([1, 2, 3, 4, 5, 6, 7, 8]), last_line: :natural }
  layout = lay_out([bars(9)], 640, options)
  expect spans(layout) == "0-4 4-8 8-9"
  expect layout.lines.map(line => line.width) == [640, 640, 160]
}

test "a natural last line is still squeezed if it has to be" {
  layout = lay_out([bars(1)], 100, Options { ..plain, last_line: :natural })
  expect positions(layout) == [[0, 25, 50, 75]]
}

test "with a unit space of 0, only a justified line's gaps go by their times" {
  rows: List<List<Symbol>> = [[note(0), note(1, 4), note(5)]]
  options = Options { unit_space: 0, padding: 2 }
  expect positions(lay_out(rows, 405, options)) == [[5, 105, 305]]

  natural = lay_out(rows, 405, Options { ..options, last_line: :natural })
  expect positions(natural) == [[5, 17, 29]] and natural.lines[0].width == 34
}

test "a natural last line on the widest page gives one line to scroll along" {
  layout = lay_out([bars(3)], 0xffff_ffff, Options { ..breaking_at([1, 2]), last_line: :natural })
  expect spans(layout) == "0-3" and layout.lines[0].width == 480
}

test "many columns on the widest line don't overflow" {
  layout = lay_out([bars(2048)], 0xffff_e000, plain)
  expect gaps(layout) == List.filled(8192, 0x7_ffff)
}

test "the largest lengths and times don't overflow" {
  most = 0xffff_ffff
  row = [Int.min_value(), 0, Int.max_value()].map(start => {
    Symbol { start: Fraction(start), duration: Fraction(0), left: most }
  })

  options = Options { unit_space: most, padding: most, breaks: row.map(symbol => symbol.start) }
  expect positions(lay_out([row], most, options)) == [[most, most, most]]
  expect refusal([row], most, Options { ..options, breaks: [] }) is some(message)
    and message.ends_with("{5 * most}")
}
