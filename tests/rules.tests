// Tries the rules in NOTES.md on generated pieces. It sees only what a user would, and does its own
// arithmetic in ticks, which are twelfths of a unit of time.
import spacing { Fraction, LastLine, Layout, Options, Symbol, TooNarrow, lay_out }

type Row = Int where 0 <= it <= 2
type Tick = Int where 0 <= it <= 24
type Extent = Int where 0 <= it <= 60

data Note { row: Row, start: Tick, duration: Tick, left: Extent, right: Extent }

data Piece {
  notes: List<Note>,
  breaks: List<Tick>,
  padding: Row,
  unit_space: u8,
  last_line: LastLine,
}

fn time(ticks: Int) -> Fraction { Fraction(ticks, 12) }

fn ticks(time: Fraction) -> Int { time.numerator * 12 / time.denominator }

// Leaves out a note that starts with an earlier one in its row, since that input is refused.
fn Piece.rows(self) -> List<List<Note>> {
  var rows: List<List<Note>> = [[], [], []]
  for note in @notes {
    if not rows[note.row].any(other => other.start == note.start) { rows[note.row].push(note) }
  }

  rows
}

fn Piece.lay_out(self, width: Int) -> Layout {
  symbols = @rows().map(row => row.map(note => {
    Symbol {
      start: time(note.start),
      duration: time(note.duration),
      left: note.left,
      right: note.right,
    }
  }))

  options = Options {
    unit_space: @unit_space,
    breaks: @breaks.map(tick => time(tick)),
    padding: @padding,
    last_line: @last_line,
  }

  lay_out(symbols, width, options)
}

// The least width for the notes that start from `start` and before `end`, found by pushing them
// right until nothing collides.
fn Piece.least_width(self, start: Int, end: Int) -> Int {
  notes = @rows().flatten().filter(note => start <= note.start < end).sorted_by(note => note.start)
  var xs = [0; 25], width = 0
  for note in notes {
    xs[note.start] = max(xs[note.start], note.left)
    for before in notes.filter(other => other.start < note.start) {
      apart = if before.row == note.row { before.right + @padding + note.left } else { 0 }
      xs[note.start] = max(xs[note.start], xs[before.start] + max(apart, 1))
    }
  }

  for note in notes { width = max(width, xs[note.start] + note.right) }
  width
}

// The least width for the whole piece, if it's broken wherever it may be.
fn Piece.narrowest(self) -> Int {
  cuts = ([0, 25].list() + @breaks.map(tick => Int(tick))).sorted()
  List.filled_by(cuts.size - 1, at => @least_width(cuts[at], cuts[at + 1])).max() else 0
}

// Whether these notes are in order, clear of each other and inside a line. Its edges and columns
// have these `times`, and these `gaps` between them.
fn is_clear(notes: [Note], padding: Int, times: [Int], gaps: [Int]) -> Bool {
  xs = notes.map(note => gaps[..times[1..].count(time => time < note.start) + 1].sum())
  gaps.all(gap => gap >= 0) and every i, a in notes {
    a.left <= xs[i] <= gaps.sum() - a.right and every j, b in notes {
      if a.start < b.start {
        xs[i] < xs[j] and (a.row != b.row or xs[i] + a.right + padding <= xs[j] - b.left)
      }
    }
  }
}

// Whether a gap has more room than it should, beside another, by more than rounding explains.
fn is_favored(duration: Int, gap: Int, other_duration: Int, other_gap: Int) -> Bool {
  if duration <= other_duration { return gap > other_gap + 1 and other_duration > 0 }
  F64(gap - 1) * F64(other_duration).sqrt() > F64(other_gap + 1) * F64(duration).sqrt() + 0.001
}

fn expect_rules(piece: Piece, width: Int) {
  layout = piece.lay_out(width)
  rows = piece.rows()
  for row, notes in rows {
    for index, note in notes {
      place = layout.places[row][index]
      expect layout.lines[place.line].columns.any(column => {
        ticks(column.time) == note.start and column.x == place.x
      })
    }
  }

  var starts = piece.notes.map(note => Int(note.start)).sorted()
  starts.dedup()
  expect layout.lines.flat_map(line => line.columns.map(column => ticks(column.time))) == starts

  for number, line in layout.lines {
    is_last = number == layout.lines.size - 1
    expect number == 0 or piece.breaks.has(ticks(line.start))
    expect is_last or line.end == layout.lines[number + 1].start
    may_be_short = is_last and (piece.last_line is :natural or line.start == line.end)
    expect if may_be_short { line.width <= width } else { line.width == width }

    times = [ticks(line.start)].list()
      + line.columns.map(column => ticks(column.time))
      + [ticks(line.end)]
    xs = [0].list() + line.columns.map(column => column.x) + [line.width]
    gaps = List.filled_by(xs.size - 1, at => xs[at + 1] - xs[at])
    notes = rows.flatten().filter(note => times[1] <= note.start <= times[times.size - 2])
    expect times.is_sorted()
    expect is_clear(notes, piece.padding, times, gaps)
    expect_even(notes, piece.padding, times, gaps)
  }
}

// A gap is only favored if giving a unit of it to the other would cause a collision.
fn expect_even(notes: [Note], padding: Int, times: [Int], gaps: [Int]) {
  for giver, gap in gaps {
    for taker, other_gap in gaps {
      duration = times[giver + 1] - times[giver]
      if not is_favored(duration, gap, times[taker + 1] - times[taker], other_gap) { continue }

      var moved = copy gaps
      moved[giver] -= 1
      moved[taker] += 1
      expect not is_clear(notes, padding, times, moved)
    }
  }
}

test "every rule holds on a tight page" (piece: Piece, spare: Extent) {
  expect_rules(piece, piece.narrowest() + spare)
}

test "every rule holds on a roomy page" (piece: Piece, spare: u16) {
  expect_rules(piece, piece.narrowest() + spare)
}

// Generated pieces tend to be short, and it takes a crowd for rods to cross.
test "every rule holds on a crowded line" (notes: [Note; 40], spare: u8) {
  piece = Piece { notes, breaks: [], padding: 1, unit_space: 80, last_line: :justified }
  expect_rules(piece, piece.narrowest() + spare)
}

test "a width is refused if nothing fits in it, with the least that would do" (piece: Piece) {
  least = piece.narrowest()
  expect_rules(piece, least)
  if least > 0 {
    expect piece.lay_out(least - 1) fails TooNarrow { needed, .. } and needed == least
  }
}
