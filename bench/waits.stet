// Times pieces against plainer ones, and fails if what was added costs too much or moves a line.
import random
import spacing { Fraction, LastLine, Layout, Options, Sign, Symbol }
import ./timing { Tuplets, time_call }

type Fault = slow | wrong_lines

data Piece { rows: List<List<Symbol>>, width: Int, options: Options }

// Returns the layout and the time that it took.
fn Piece.time(self) -> (Layout, Duration) {
  (outcome, elapsed) = time_call(@rows, @width, @options)
  match take outcome {
    :laid_out(layout) => (layout, elapsed)
    :too_narrow(problem) => fail problem
  }
}

// The allowance is loose enough for a busy machine. A search that's gone wrong takes far longer.
fn Piece.lay_out_as_fast_as(self, plain: Duration, name: Str) -> Layout {
  (layout, elapsed) = @time()
  Console.print("{name}: {elapsed.ms()} ms, against {plain.ms()} ms")
  if elapsed > plain * 5 + 2s { fail Fault.slow }
  layout
}

fn counts(layout: Layout) -> List<Int> { layout.lines.map(line => line.columns.size) }

// Symbols that run end to end from 0, with a break permitted at each.
fn end_to_end(count: Size, per_bar: Int, reach: Int, width: Int, unit_space: Int) -> Piece {
  row = List.filled_by(count, at => {
    Symbol {
      start: Fraction(at, per_bar),
      duration: Fraction(1, per_bar),
      left: reach,
      right: reach,
    }
  })

  breaks = row.map(symbol => symbol.start)
  Piece { rows: [row], width, options: Options { unit_space, breaks, padding: 2 } }
}

fn time_one_blocked_break() {
  var cues = end_to_end(50_000, 1, reach: 0, width: 200_000, unit_space: 8000)
  plain = cues.time().1

  cues.options.signs = [Sign { time: Fraction(49_990), rows: [0], opening: 300_000, middle: 400 }]
  layout = cues.lay_out_as_fast_as(plain, "one sign that can't open a line")
  if counts(layout) != List.filled(2000, 25)
      or layout.lines[1999].signs.map(sign => sign.form) != [:middle] {
    fail Fault.wrong_lines
  }
}

// Opening and closing widths that block a break on a page of 200,000. The last two only rule out
// some lines: those with over a few cues, and those that also show a wide clef.
const blockers = [(300_000, 0), (0, 300_000), (300_000, 300_000), (199_990, 0), (0, 120_000)]

// Every cue would fit on one squeezed line, so no search ends for want of room.
fn time_blocked_breaks(clef: Int, max_duration: Fraction?) {
  count = 50_000
  var rng = random.new(3), cues = end_to_end(count, 1, reach: 0, width: 200_000, unit_space: 8000)
  clefs = cues.options.breaks.map(time => Sign { time, rows: [0], opening: clef })
  cues.options = Options { ..cues.options, signs: clefs, max_duration }
  plain = cues.time().1
  for (opening, closing) in blockers {
    cues.options.signs = clefs
    middle = 2 + rng.below(count - 5)
    for at in [1, middle, middle + 1, 1 + rng.below(count - 1), count - 1] {
      cues.options.signs[at] = Sign { time: Fraction(at), rows: [0], opening, middle: 400, closing }
    }

    name = "five signs of {opening} and {closing} among clefs of {clef}"
    _ = cues.lay_out_as_fast_as(plain, name)
  }
}

fn time_a_limit_on_many_notes() {
  var notes = end_to_end(1_000_000, 192, reach: 5, width: 0xffff_ffff, unit_space: 100)
  notes.options.last_line = :natural
  plain = notes.time().1

  notes.options.max_duration = Fraction(4)
  layout = notes.lay_out_as_fast_as(plain, "a million notes in lines of four bars")
  if counts(layout) != List.filled(1302, 768) + [64] { fail Fault.wrong_lines }
}

// Short notes that often collide, with a break permitted at each.
fn tuplets(row_count: Size, bars: Size) -> Piece {
  rows = Tuplets { seed: 4, most_parts: 48, left: 8, right: 20 }.rows(row_count, bars)
  breaks = rows.flatten().map(symbol => symbol.start)
  Piece { rows, width: 0xffff_ffff, options: Options { unit_space: 100, breaks, padding: 2 } }
}

// The piece fits on one line, so it's the limit that makes it choose breaks.
fn time_limits(take piece: Piece, name: Str) {
  plain = piece.time().1
  for bars in [4, 16] {
    for last_line in LastLine.all {
      piece.options = Options { ..piece.options, last_line, max_duration: Fraction(bars) }
      _ = piece.lay_out_as_fast_as(plain, "{name} in lines of {bars} bars, {last_line.name}")
    }
  }
}

fn time_limits_on_dense_breaks() {
  var notes = end_to_end(200_000, 192, reach: 5, width: 5_000_000, unit_space: 100)
  time_limits(notes, "notes")
  notes.options.signs = List.filled_by(200_000 / 192, bar => {
    Sign { time: Fraction(bar), rows: [0], opening: 30, middle: 4, closing: 4 }
  })

  time_limits(notes, "notes with signs")
  for bar in [300, 700] { notes.options.signs[bar].closing = 6_000_000 }
  notes.options.signs[500].opening = 6_000_000
  time_limits(notes, "notes with blocked breaks")
  time_limits(tuplets(3, 700), "tuplets")
}

fn main() {
  time_limits_on_dense_breaks()
  time_a_limit_on_many_notes()
  time_blocked_breaks(clef: 0, max_duration: none)
  time_blocked_breaks(clef: 100_000, max_duration: none)
  time_blocked_breaks(clef: 3000, max_duration: Fraction(40_000))
  time_one_blocked_break()
}
