// Small scores with a limit on how long a line may last, worked out by hand.
import spacing {
  BadLimit, BadSign, BadSymbol, Fraction, Layout, Length, Options, Sign, Symbol, SymbolId, TooLong,
  TooNarrow, lay_out,
}
import ./helpers { note, refusal, shown, times, wholes }

// A break is permitted at every note but the first.
fn limited(row: [Symbol], max_duration: Fraction?) -> Options {
  breaks = row[1..].map(symbol => symbol.start)
  Options { unit_space: 100, padding: 2, breaks, max_duration }
}

fn set(row: List<Symbol>, width: Length, max_duration: Fraction?) -> List<Text> {
  shown(lay_out([row], width, limited(row, max_duration)))
}

test "a piece that would fit on one line is broken if it lasts longer than the limit" {
  expect set(wholes(8), 805, Fraction(4))
    == ["0 to 4: [5, 205, 405, 605]", "4 to 8: [5, 205, 405, 605]"]
  expect set(wholes(8, from: -1), 805, Fraction(4))
    == ["-1 to 3: [5, 205, 405, 605]", "3 to 7: [5, 205, 405, 605]"]
  expect set(wholes(8), 805, Fraction(8)) == ["0 to 8: [5, 105, 205, 305, 405, 505, 605, 705]"]
}

test "a line is shorter than the limit where the balance calls for it" {
  row = wholes(6)
  expect set(row, 605, Fraction(4)) == ["0 to 3: [5, 205, 405]", "3 to 6: [5, 205, 405]"]

  layout = lay_out([row], 605, Options { ..limited(row, Fraction(4)), last_line: :natural })
  expect shown(layout) == ["0 to 4: [5, 155, 305, 455]", "4 to 6: [5, 105]"]
  expect layout.lines[1].width == 205
}

test "a line is shorter than the limit where the width calls for it" {
  expect set(wholes(8), 205, each(Fraction(4), none))
    == ["0 to 2: [5, 105]", "2 to 4: [5, 105]", "4 to 6: [5, 105]", "6 to 8: [5, 105]"]
}

test "a line's time is compared with the limit exactly" {
  row = List.filled_by(6, at => note(at, per_bar: 3))
  expect set(row, 605, Fraction(2, 3))
    == ["0 to 2/3: [5, 305]", "2/3 to 4/3: [5, 305]", "4/3 to 2: [5, 305]"]

  just_under = Fraction(666666666666666666, 1000000000000000000)
  expect set(row, 605, just_under)
    == List.filled_by(6, at => "{Fraction(at, 3)} to {Fraction(at + 1, 3)}: [5]")
}

test "the limit counts time in which nothing starts" {
  bar_lines = times([1, 2, 3, 4]).map(time => Sign { time, rows: [0], middle: 4, closing: 4 })
  clefs = times([0, 1, 2, 3]).map(time => Sign { time, rows: [0], opening: 30 })
  row = [note(0, 4, reach: 0)]
  options = Options {
    ..limited(row, Fraction(2)),
    breaks: times([1, 2, 3]),
    signs: bar_lines + clefs,
  }

  expect shown(lay_out([row], 450, options)) == [
    "0 to 2: [32] #4 opening 0+30, #0 middle 237+4, #1 closing 446+4",
    "2 to 4: [] #6 opening 0+30, #2 middle 236+4, #3 closing 446+4",
  ]
}

test "a natural last line keeps to the limit, up to its last note's end" {
  row = wholes(3) + [note(3, 2)]
  layout = lay_out([row], 1000, Options { ..limited(row, Fraction(4)), last_line: :natural })
  expect shown(layout) == ["0 to 3: [5, 337, 668]", "3 to 5: [5]"]
  expect layout.lines[1].width == 147
}

fn with_wide_sign(max_duration: Fraction?) -> Options {
  sign = Sign { time: Fraction(1), rows: [0], opening: 250, closing: 250 }
  Options { ..limited(wholes(2), max_duration), signs: [sign] }
}

test "the limit can force a break that shows wide signs" {
  expect shown(lay_out([wholes(2)], 365, with_wide_sign(each(Fraction(2), none))))
    == ["0 to 2: [5, 185]"]
  expect shown(lay_out([wholes(2)], 365, with_wide_sign(Fraction(1))))
    == ["0 to 1: [5] #0 closing 115+250", "1 to 2: [257] #0 opening 0+250"]
}

test "a sign that's too wide to open a line moves the breaks that the limit forces" {
  row = wholes(8)
  expect set(row, 605, Fraction(4)) == ["0 to 4: [5, 155, 305, 455]", "4 to 8: [5, 155, 305, 455]"]

  wide = Sign { time: Fraction(4), rows: [0], opening: 700 }
  expect shown(lay_out([row], 605, Options { ..limited(row, Fraction(4)), signs: [wide] }))
    == ["0 to 3: [5, 205, 405]", "3 to 6: [5, 205, 405]", "6 to 8: [5, 305]"]
}

test "the width that's needed is the least that keeps to the limit" {
  expect set(wholes(8), 9, Fraction(4)) fails TooNarrow { needed: 10, .. }
  expect lay_out([wholes(2)], 21, with_wide_sign(none)) fails TooNarrow { needed: 22, .. }
  expect lay_out([wholes(2)], each(21, 261), with_wide_sign(Fraction(1))) fails TooNarrow {
    needed: 262,
    ..,
  }

  expect lay_out([wholes(2)], 262, with_wide_sign(Fraction(1))) succeeds
}

test "the first stretch that's too long and can't be broken is refused, at any width" {
  row = wholes(12)
  expect refusal([row], each(0, 5000), Options {
    ..limited(row, Fraction(3)),
    breaks: times([3, 7]),
  }) == "the time from 3 to 7 can't be broken, and is longer than the limit of 3"
}

// Cues that each last 10, with a limit of 60 unless another is given.
fn cue_sheet(starts: [Int], breaks: [Int], width: Length = 1000, limit: Int = 60) -> Layout {
  row = starts.map(start => note(start, 10))
  lay_out([row], width, Options { ..limited(row, Fraction(limit)), breaks: times(breaks) })
}

test "a minute with no cue gets an empty line" {
  layout = cue_sheet([0, 130], [60, 120])
  expect shown(layout) == ["0 to 60: [5]", "60 to 120: []", "120 to 140: [500]"]
  expect layout.lines.all(line => line.width == 1000)
  expect cue_sheet([0, 130], [60, 120], width: 9) fails TooNarrow { needed: 10, .. }
}

test "not every fallback break has to be taken" {
  expect shown(cue_sheet([0, 170], [30, 60, 90, 120, 150]))
    == ["0 to 60: [5]", "60 to 120: []", "120 to 180: [691]"]
}

test "only a silence's main break counts if that keeps to the limit" {
  expect shown(cue_sheet([0, 130], [60, 120], limit: 120)) == ["0 to 120: [5]", "120 to 140: [500]"]
}

test "permitting a later break in a silence doesn't get it refused" {
  expect shown(cue_sheet([0, 90], [60, 90][..each(1, 2)])) == ["0 to 60: [5]", "60 to 100: [634]"]
}

test "breaks in a long silence may be unsorted, repeated or outside the piece" {
  expect cue_sheet([0, 130], [120, 200, 60, 0, 140, 60, -60]) == cue_sheet([0, 130], [60, 120])
}

test "a last note that outlasts the limit is broken where that's permitted" {
  row = [note(0, 8)]
  bar_line = Sign { time: Fraction(8), rows: [0], middle: 4, closing: 4 }
  options = Options { ..limited(row, Fraction(4)), breaks: times([4]), signs: [bar_line] }
  expect shown(lay_out([row], 1000, options)) == ["0 to 4: [5]", "4 to 8: [] #0 closing 996+4"]
}

test "a natural last line with no columns is as wide as its time calls for" {
  row = [note(0, 8)]
  options = Options { ..limited(row, Fraction(4)), breaks: times([4]), last_line: :natural }
  layout = lay_out([row], 1000, options)
  expect shown(layout) == ["0 to 4: [5]", "4 to 8: []"]
  expect layout.lines.map(line => line.width) == [1000, 200]
}

test "a refusal names a stretch with no permitted break inside it" {
  expect cue_sheet([0, 200], [60, 180]) fails TooLong { start, end, .. }
    and (start, end) == (Fraction(60), Fraction(180))
}

test "a fallback break counts with or without a sign that's never shown" {
  row = [note(0), note(90)]
  unseen = Sign { time: Fraction(60), rows: [] }
  signs = [unseen][..each(0, 1)]
  options = Options { ..limited(row, Fraction(60)), breaks: times([60, 90]), signs }
  expect shown(lay_out([row], 800, options)) == ["0 to 60: [5]", "60 to 91: [676]"]
}

test "a piece that's empty or takes no time is within the smallest limit" {
  options = Options { unit_space: 100, max_duration: Fraction(1, Int.max_value()) }
  expect lay_out([[]], 100, options).lines == []
  expect shown(lay_out([[note(7, 0)]], 100, options)) == ["7 to 7: [5]"]
}

test "a limit of zero or less is refused, ahead of the width" {
  given = each(Fraction(0), Fraction(-1, 4))
  expect set(wholes(8), 9, given) fails BadLimit { limit } and limit == given
  expect "{BadLimit { limit: given }}"
    == "the limit on a line's time is {given}, but has to be more than 0"
}

test "a limit of zero is refused even if the piece is empty or takes no time" {
  rows: List<List<Symbol>> = [[], [note(7, 0)]]
  options = Options { unit_space: 100, max_duration: Fraction(0) }
  expect lay_out(rows[..each(0..=2)], 100, options) fails BadLimit { .. }
}

test "a bad symbol or sign is named ahead of the limit" {
  var row = wholes(8)
  options = limited(row, each(Fraction(0), Fraction(-1, 4), Fraction(1, 2), Fraction(4)))
  stray = Sign { time: Fraction(1), rows: [1] }
  expect lay_out([row], 9, Options { ..options, signs: [stray] }) fails BadSign {
    number: 0,
    row: 1,
  }

  row[3].duration = Fraction(-1)
  expect lay_out([row], 9, options) fails BadSymbol.negative_duration(SymbolId { row: 0, index: 3 })
}

test "a bad sign is named ahead of a bad symbol, and that ahead of the limit and the width" {
  row = [note(0), note(1, -1)]
  options = Options { unit_space: 100, padding: 2, max_duration: Fraction(0) }
  stray = Sign { time: Fraction(9), rows: [0, 3] }
  expect refusal([row], 0, Options { ..options, signs: [stray] })
    == "sign 0 stands in row 3, which doesn't exist"
  expect refusal([row], 0, options) == "symbol 1 of row 0 has a negative duration"
}
