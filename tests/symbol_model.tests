// Judges pieces that have no signs and no limit, by moving their symbols about. It sees only what a
// user would, and checks their order, clearance, evenness and least width.
import spacing { TooNarrow }
import ./ticked { Extent, Meter, Note, Piece }

// Twelfths give triplets, whose times no float holds exactly.
const meter = Meter { ticks_per_unit: 12 }

fn Piece.without_signs_or_limit(self) -> Piece { Piece { ..self, marks: [], limit: none } }

// The least width for the notes that start from `start` and before `end`, found by pushing them
// right until nothing collides.
fn Piece.least_width(self, start: Int, end: Int) -> Int {
  notes = @rows().flatten().filter(note => start <= note.start < end).sorted_by(note => note.start)
  var xs = [0; 25], width = 0
  for note in notes {
    xs[note.start] = max(xs[note.start], note.left)
    for before in notes.filter(other => other.start < note.start) {
      apart = if before.row == note.row { before.right + @padding + note.left } else { 0 }
      xs[note.start] = max(xs[note.start], xs[before.start] + max(apart, 1))
    }
  }

  for note in notes { width = max(width, xs[note.start] + note.right) }
  width
}

// The least width for the whole piece, if it's broken wherever it may be.
fn Piece.narrowest(self) -> Int {
  cuts = ([0, 25].list() + @breaks.map(tick => Int(tick))).sorted()
  List.filled_by(cuts.size - 1, at => @least_width(cuts[at], cuts[at + 1])).max() else 0
}

// Whether these notes are in order, clear of each other and inside a line. Its edges and columns
// have these `times`, and these `gaps` between them.
fn is_clear(notes: [Note], padding: Int, times: [Int], gaps: [Int]) -> Bool {
  xs = notes.map(note => gaps[..times[1..].count(time => time < note.start) + 1].sum())
  gaps.all(gap => gap >= 0) and every i, a in notes {
    a.left <= xs[i] <= gaps.sum() - a.right and every j, b in notes {
      if a.start < b.start {
        xs[i] < xs[j] and (a.row != b.row or xs[i] + a.right + padding <= xs[j] - b.left)
      }
    }
  }
}

// Whether a gap has more room than it should, beside another, by more than rounding explains.
fn is_favored(duration: Int, gap: Int, other_duration: Int, other_gap: Int) -> Bool {
  if duration <= other_duration { return gap > other_gap + 1 and other_duration > 0 }
  F64(gap - 1) * F64(other_duration).sqrt() > F64(other_gap + 1) * F64(duration).sqrt() + 0.001
}

fn expect_rules(piece: Piece, width: Int) {
  layout = piece.lay_out(meter, width)
  rows = piece.rows()
  for row, notes in rows {
    for index, note in notes {
      place = layout.places[row][index]
      expect layout.lines[place.line].columns.any(column => {
        meter.ticks(column.time) == note.start and column.x == place.x
      })
    }
  }

  var starts = piece.notes.map(note => Int(note.start)).sorted()
  starts.dedup()
  expect layout.lines.flat_map(line => line.columns.map(column => meter.ticks(column.time)))
    == starts

  for number, line in layout.lines {
    is_last = number == layout.lines.size - 1
    expect number == 0 or piece.breaks.has(meter.ticks(line.start))
    expect is_last or line.end == layout.lines[number + 1].start
    may_be_short = is_last and (piece.last_line is :natural or line.start == line.end)
    expect if may_be_short { line.width <= width } else { line.width == width }

    times = [meter.ticks(line.start)].list()
      + line.columns.map(column => meter.ticks(column.time))
      + [meter.ticks(line.end)]
    xs = [0].list() + line.columns.map(column => column.x) + [line.width]
    gaps = List.filled_by(xs.size - 1, at => xs[at + 1] - xs[at])
    notes = rows.flatten().filter(note => times[1] <= note.start <= times[times.size - 2])
    expect times.is_sorted()
    expect is_clear(notes, piece.padding, times, gaps)
    expect_even(notes, piece.padding, times, gaps)
  }
}

// A gap is only favored if giving a unit of it to the other would cause a collision.
fn expect_even(notes: [Note], padding: Int, times: [Int], gaps: [Int]) {
  for giver, gap in gaps {
    for taker, other_gap in gaps {
      duration = times[giver + 1] - times[giver]
      if not is_favored(duration, gap, times[taker + 1] - times[taker], other_gap) { continue }

      var moved = copy gaps
      moved[giver] -= 1
      moved[taker] += 1
      expect not is_clear(notes, padding, times, moved)
    }
  }
}

test "the rules for symbols hold on a tight page" (drawn: Piece, spare: Extent) {
  piece = drawn.without_signs_or_limit()
  expect_rules(piece, piece.narrowest() + spare)
}

test "the rules for symbols hold on a roomy page" (drawn: Piece, spare: u16) {
  piece = drawn.without_signs_or_limit()
  expect_rules(piece, piece.narrowest() + spare)
}

// Generated pieces tend to be short, and it takes a crowd for rods to cross.
test "the rules for symbols hold on a crowded line" (notes: [Note; 40], spare: u8) {
  piece = Piece { notes, breaks: [], padding: 1, unit_space: 80, last_line: :justified }
  expect_rules(piece, piece.narrowest() + spare)
}

test "a width is refused if nothing fits in it, with the least that would do" (drawn: Piece) {
  piece = drawn.without_signs_or_limit()
  least = piece.narrowest()
  expect_rules(piece, least)
  if least > 0 {
    expect piece.lay_out(meter, least - 1) fails TooNarrow { needed, .. } and needed == least
  }
}
