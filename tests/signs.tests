// Small scores with signs, worked out by hand.
import spacing { BadSign, Fraction, Options, Sign, Symbol, lay_out }
import ./helpers { note, refusal, shown, times, wholes }

fn quarters(count: Size) -> List<Symbol> { List.filled_by(count, beat => note(beat, per_bar: 4)) }

fn bar_line(time: Int, rows: List<Int> = [0]) -> Sign {
  Sign { time: Fraction(time), rows, middle: 4, closing: 4 }
}

fn clef(time: Int) -> Sign { Sign { time: Fraction(time), rows: [0], opening: 30 } }

fn with_signs(signs: [Sign], breaks: [Int] = []) -> Options {
  Options { unit_space: 100, padding: 2, breaks: times(breaks), signs }
}

const two_bar_lines: List<Sign> = [bar_line(1), bar_line(2)]

test "a bar's last quarter gets as much room as its others" {
  layout = lay_out([quarters(8)], 420, with_signs(two_bar_lines))
  expect layout.places[0].map(place => place.x) == [5, 55, 105, 155, 216, 266, 316, 366]
  expect shown(layout)
    == ["0 to 2: [5, 55, 105, 155, 216, 266, 316, 366] #0 middle 205+4, #1 closing 416+4"]
}

test "each line opens with a clef, and closes with a bar line" {
  options = with_signs(two_bar_lines + [clef(0), clef(1)], [1])
  expect shown(lay_out([quarters(8)], 241, options)) == [
    "0 to 1: [37, 87, 137, 187] #2 opening 0+30, #0 closing 237+4",
    "1 to 2: [37, 87, 137, 187] #3 opening 0+30, #1 closing 237+4",
  ]
}

test "a key change at a break is on both lines, and otherwise in the middle of one" {
  key = Sign { time: Fraction(1), rows: [0], opening: 20, middle: 20, closing: 20 }
  options = with_signs(two_bar_lines + [clef(0), clef(1), key], [1])
  expect shown(lay_out([quarters(8)], 263, options)) == [
    "0 to 1: [37, 87, 137, 187] #2 opening 0+30, #0 closing 237+4, #4 closing 243+20",
    "1 to 2: [59, 109, 159, 209] #3 opening 0+30, #4 opening 32+20, #1 closing 259+4",
  ]

  expect shown(lay_out([quarters(8)], 474, options)) == [
    "0 to 2: [37, 87, 137, 187, 270, 320, 370, 420] #2 opening 0+30, #0 middle 237+4, "
      + "#4 middle 243+20, #1 closing 470+4",
  ]
}

test "a word may reach past a bar line, unless that stands in its row too" {
  rows: List<List<Symbol>> = [quarters(8), [note(4, per_bar: 4, reach: 30)]]
  passing = lay_out(rows, 420, with_signs(two_bar_lines))
  expect passing.lines == lay_out([quarters(8)], 420, with_signs(two_bar_lines)).lines
  expect passing.places[1][0].x == 216

  expect shown(lay_out(rows, 445, with_signs([bar_line(1, [0, 1]), bar_line(2, [0, 1])])))
    == ["0 to 2: [5, 55, 105, 155, 241, 291, 341, 391] #0 middle 205+4, #1 closing 441+4"]
}

test "silent bars spread over lines" {
  options = with_signs([1, 2, 3, 4].map(time => bar_line(time)), [1, 2, 3, 4])
  expect shown(lay_out([[note(0, 4, reach: 0)]], 208, options)) == [
    "0 to 2: [0] #0 middle 100+4, #1 closing 204+4",
    "2 to 4: [] #2 middle 100+4, #3 closing 204+4",
  ]
}

test "a break that would make a line too wide isn't taken" {
  options = with_signs([Sign { ..bar_line(1), opening: 30 }], [1])
  expect refusal([wholes(2)], 27, options) == "the symbols from 0 to 2 need a width of 28"
  expect shown(lay_out([wholes(2)], 28, options)) == ["0 to 2: [5, 23] #0 middle 12+4"]
  expect shown(lay_out([wholes(2)], 42, options))
    == ["0 to 1: [5] #0 closing 38+4", "1 to 2: [37] #0 opening 0+30"]
}

test "a refusal names the widest line of the narrowest choice of breaks" {
  options = with_signs([Sign { ..bar_line(2), closing: 100 }, bar_line(4)], [1, 2, 3])
  expect refusal([wholes(4)], each(0, 27), options) == "the symbols from 1 to 3 need a width of 28"
  expect lay_out([wholes(4)], 28, options).lines.map(line => line.columns.size) == [1, 2, 1]
}

test "an earlier break in the same silence doesn't count, even if the last won't fit" {
  key = Sign { time: Fraction(2), rows: [0], opening: 50, middle: 4 }
  row = [0, 2].map(start => note(start))
  expect refusal([row], 16, with_signs([key], [1, 2]))
    == "the symbols from 0 to 3 need a width of 28"
  expect shown(lay_out([row], 16, with_signs([key], [1])))
    == ["0 to 1: [5]", "1 to 3: [11] #0 middle 0+4"]
}

test "a line may be squeezed to under half if it can't be broken into parts that fit" {
  // Breaking at 1 fits, but only by going straight on to the end, which is squeezed even harder.
  signs: List<Sign> = [
    Sign { time: Fraction(1), rows: [], opening: 60 },
    Sign { time: Fraction(2), rows: [], closing: 60 },
  ]

  row = [0, 1, 2].map(start => note(start, reach: 0))
  layout = lay_out([row], 99, with_signs(signs, [1, 2]))
  expect layout.lines.map(line => "{line.start} to {line.end}") == ["0 to 2", "2 to 3"]
}

test "the piece runs from its first sign to its last" {
  last_bar_line = Sign { ..bar_line(0), time: Fraction(5, 4) }
  options = Options { ..with_signs([clef(0), last_bar_line]), last_line: :natural }
  layout = lay_out([[note(1, per_bar: 4)]], 1000, options)
  expect shown(layout) == ["0 to 5/4: [80] #0 opening 0+30, #1 closing 180+4"]
  expect layout.lines[0].width == 184
}

test "a sign in a row that doesn't exist is refused, by its number" {
  options = with_signs([bar_line(1), bar_line(2, [0, 1])])
  expect lay_out([quarters(8)], 420, options) fails BadSign { number: 1, row: 1 }
  expect lay_out([], 420, options) fails BadSign { number: 0, row: 0 }
}

test "a piece may have no symbols" {
  layout = lay_out([[]], 300, with_signs([bar_line(2), clef(0), bar_line(1)]))
  expect shown(layout) == ["0 to 2: [] #1 opening 0+30, #2 middle 161+4, #0 closing 296+4"]
  expect layout.places == [[]]
}

test "a line that takes no time shows both ends' signs, and is only as wide as they need" {
  options = with_signs([bar_line(0), clef(0)])
  expect shown(lay_out([[]], 300, options)) == ["0 to 0: [] #1 opening 0+30, #0 closing 32+4"]
  expect shown(lay_out([[note(0, 0)]], 300, options))
    == ["0 to 0: [37] #1 opening 0+30, #0 closing 44+4"]
}

test "a column may be on the edge of a sign that's not in its row" {
  options = with_signs([bar_line(1, [])])
  row = [0, 1].map(start => note(start, reach: 0))
  expect shown(lay_out([row], 4, options)) == ["0 to 2: [0, 4] #0 middle 0+4"]
}

test "a sign may name its row twice, or stand in no row" {
  twice = Sign { time: Fraction(1), rows: [0, 0][..each(1, 2)], middle: 4 }
  expect shown(lay_out([wholes(2)], 216, with_signs([twice])))
    == ["0 to 2: [5, 116] #0 middle 105+4"]
  expect shown(lay_out([wholes(2)], 216, with_signs([Sign { ..twice, rows: [] }])))
    == ["0 to 2: [5, 113] #0 middle 109+4"]
}

test "a collision across a bar line widens the gap before it, and not the one after" {
  words: List<Symbol> = [note(3, per_bar: 4, reach: 60), note(1, reach: 60)]
  expect shown(lay_out([quarters(8), words], 481, with_signs(two_bar_lines)))
    == ["0 to 2: [5, 55, 105, 155, 277, 327, 377, 427] #0 middle 266+4, #1 closing 477+4"]
}

test "the gap between a sign and its column takes the room that two collisions share" {
  upper = [Symbol { ..note(0, reach: 0), right: 98 }, note(1, reach: 0)]
  lower = [Symbol { ..note(2, reach: 0), left: 100 }]
  sign = Sign { time: Fraction(1), rows: [1], middle: 4 }
  expect shown(lay_out([upper, lower], 200, with_signs([sign])))
    == ["0 to 3: [0, 100, 153] #0 middle 47+4"]
}

test "a sign that's never shown makes an earlier break in a silence count" {
  row = [note(0), note(90)]
  expect shown(lay_out([row], 800, with_signs([], [60, 90]))) == ["0 to 91: [5, 724]"]

  unseen = Sign { time: Fraction(60), rows: [] }
  expect shown(lay_out([row], 800, with_signs([unseen], [60, 90])))
    == ["0 to 60: [5]", "60 to 91: [676]"]
}

test "a sign that's never shown splits no gap" {
  unseen = Sign { time: Fraction(1, 8), rows: [0], opening: 30, closing: 30 }
  expect lay_out([quarters(4)], 300, with_signs([unseen]))
    == lay_out([quarters(4)], 300, with_signs([]))
}
