// Judges pieces with signs and a limit by a plain model, which shares no code with the package. It
// compares every two things on a line, and tries every choice of breaks.
import random
import spacing { Form, LastLine, Layout, Line, TooLong, TooNarrow }
import ./ticked { Mark, Meter, Note, Piece, Row, Tick }

// The square root of a sixteenth is exact.
const meter = Meter { ticks_per_unit: 16 }

// Every choice of breaks is tried, so nothing may start later than this.
const last_tick = 12

// A note, or the sign with this number. Its extent is measured from its group's position.
data Body { rows: List<Row>, from: Int, to: Int, number: Int? = none }

// A column, or the signs of one time and form. A line's first and last groups are at its edges.
data Group { time: Int, form: Form?, width: Int, bodies: List<Body> }

// The piece's start, the breaks that count and its end. An empty piece has none. In a sparse
// passage, it's as if each break had a sign that's never shown.
fn Piece.cuts(self) -> List<Int> {
  cuts = @main_cuts()
  fallbacks = @breaks.filter(tick => any to in 1..cuts.size {
    cuts[to - 1] < tick < cuts[to] and @is_too_long(cuts[to - 1], cuts[to])
  })

  unseen = fallbacks.map(tick => Mark { time: tick, rows: [], widths: [0, 0, 0] })
  Piece { ..self, marks: @marks + unseen }.main_cuts()
}

fn Piece.main_cuts(self) -> List<Int> {
  notes = @rows().flatten()
  sign_times = @marks.map(mark => Int(mark.time))
  start = (notes.map(note => Int(note.start)) + sign_times).min() else return []
  end = (notes.map(note => note.start + note.duration) + sign_times).max() else return []
  starts = notes.map(note => Int(note.start)) + sign_times.filter(tick => tick != end)
  var cuts: List<Int> = [start]
  for tick in start + 1..=last_tick {
    next = starts.filter(other => other >= tick).min() else continue
    if @breaks.has(tick) and not @breaks.any(other => tick < other <= next) { cuts.push(tick) }
  }

  cuts + [end]
}

fn Piece.signs_at(self, tick: Int, form: Form) -> Group {
  var bodies = List<Body>(), from = 0
  for number, mark in @marks {
    if mark.time != tick or mark.widths[Int(form)] == 0 { continue }
    bodies.push(Body { rows: mark.rows, from, to: from + mark.widths[Int(form)], number })
    from += mark.widths[Int(form)] + @padding
  }

  Group { time: tick, form, width: bodies.last()?.to else 0, bodies }
}

// What's on the line between two of the cuts, from left to right.
fn Piece.groups(self, cuts: [Int], from: Int, to: Int) -> List<Group> {
  (start, end, notes) = (cuts[from], cuts[to], @rows().flatten())
  var groups: List<Group> = [@signs_at(start, :opening)]
  for tick in start..=end {
    middle = @signs_at(tick, :middle)
    if start < tick < end and middle.width > 0 { groups.push(middle) }
    bodies = notes
      .filter(note => note.start == tick)
      .map(note => { Body { rows: [note.row], from: -note.left, to: note.right } })

    if bodies.size > 0 and (tick < end or to == cuts.size - 1) {
      groups.push(Group { time: tick, form: none, width: 0, bodies })
    }
  }

  groups + [@signs_at(end, :closing)]
}

// The least distance between the positions of two of a line's groups.
fn Piece.distance(self, groups: [Group], a: Int, b: Int) -> Int {
  (first, second) = (groups[a], groups[b])
  var least = if first.form is none and second.form is none { 1 } else { first.width }
  for one in first.bodies {
    if b == groups.size - 1 { least = max(least, one.to - second.width) }
    for other in second.bodies {
      are_signs = one.number is not none and other.number is not none
      if are_signs or one.rows.any(row => other.rows.has(row)) {
        least = max(least, one.to + @padding - other.from)
      }
    }
  }

  for other in second.bodies {
    if a == 0 { least = max(least, -other.from) }
  }

  least
}

// The width of a line whose gaps each get at least their room at this `unit_space`.
fn Piece.packed_width(self, groups: [Group], unit_space: Int) -> Int {
  var xs: List<Int> = [0]
  for b in 1..groups.size {
    gap = F64(unit_space) * F64(groups[b].time - groups[b - 1].time).sqrt() / 4.0
    var x = xs[b - 1] + groups[b - 1].width + gap.ceil().to_int_clamped(0, 9999)
    for a in 0..b { x = max(x, xs[a] + @distance(groups, a, b)) }
    xs.push(x)
  }

  xs[xs.size - 1] + groups[groups.size - 1].width
}

fn Piece.is_too_long(self, start: Int, end: Int) -> Bool {
  @limit is some(limit) and end - start > limit
}

// The width of a line that's too long for any page.
const endless = Int.max_value()

// For each two cuts, the width of the line between them.
fn Piece.widths(self, cuts: [Int], unit_space: Int) -> List<List<Int>> {
  List.filled_by(cuts.size, from => List.filled_by(cuts.size, to => {
    if @is_too_long(cuts[from], cuts[to]) { return endless }
    if from < to { @packed_width(@groups(cuts, from, to), unit_space) } else { 0 }
  }))
}

// The least that the widest line can be, over every way to get from one cut to another.
fn narrowest(least: [List<Int>], from: Int, to: Int) -> Int {
  var best = least[from][to]
  for cut in from + 1..to {
    best = min(best, max(least[from][cut], narrowest(least, cut, to)))
  }

  best
}

data Table { least: List<List<Int>>, natural: List<List<Int>>, width: Int, last_line: LastLine }

// How badly a line suits the width. It's infinite if the line isn't allowed.
fn Table.badness(self, from: Int, to: Int) -> F64 {
  (least, natural) = (@least[from][to], @natural[from][to])
  could_break = any cut in from + 1..to {
    @least[from][cut] <= @width and narrowest(@least, cut, to) <= @width
  }

  if least > @width or could_break and natural > 2 * @width { return F64.infinity() }
  if natural > @width {
    return (F64(natural - least + 1) / F64(@width - least + 1)).ln().powi(2)
  }

  if to == @least.size - 1 and @last_line is :natural { return 0.0 }
  (F64(@width + 1) / F64(natural + 1)).ln().powi(2)
}

fn Table.best(self) -> F64 {
  var up_to = List.filled(@least.size, F64.infinity())
  up_to[0] = 0.0
  for to in 1..up_to.size {
    for from in 0..to { up_to[to] = min(up_to[to], up_to[from] + @badness(from, to)) }
  }

  up_to[up_to.size - 1]
}

fn Piece.is_clear(self, groups: [Group], gaps: [Int]) -> Bool {
  var xs: List<Int> = [0]
  for at, gap in gaps { xs.push(xs[at] + groups[at].width + gap) }
  every b in 0..xs.size {
    every a in 0..b { xs[a] + @distance(groups, a, b) <= xs[b] }
  }
}

// Checks that a line shows just these groups, and returns the gaps between them.
fn gaps_in(line: Line, groups: [Group]) -> List<Int> {
  var xs = List<Int>(), columns = 0, signs = 0
  for group in groups {
    x = match group.form {
      none => line.columns[columns].x
      some(:opening) => 0
      some(:middle) => line.signs[signs].x
      some(:closing) => line.width - group.width
    }

    xs.push(x)
    if group.form is none {
      expect meter.ticks(line.columns[columns].time) == group.time
      columns += 1
      continue
    }

    for body in group.bodies {
      shown = line.signs[signs]
      expect shown.number == body.number and shown.form == group.form
      expect shown.x == x + body.from and shown.width == body.to - body.from
      signs += 1
    }
  }

  expect columns == line.columns.size and signs == line.signs.size
  List.filled_by(xs.size - 1, at => xs[at + 1] - xs[at] - groups[at].width)
}

// A gap only has more than its share if giving a unit to another would cause a collision. The share
// of one that takes no time is nothing.
fn Piece.expect_even(self, groups: [Group], gaps: [Int]) {
  roots = List.filled_by(gaps.size, at => F64(groups[at + 1].time - groups[at].time).sqrt())
  for giver, gap in gaps {
    for taker, other in gaps {
      is_favored = if roots[giver] == 0.0 {
        gap > 0
      } else {
        F64(gap - 1) * roots[taker] > F64(other + 1) * roots[giver] + 0.001
          or roots[giver] <= roots[taker] and gap > other + 1
      }

      if roots[taker] == 0.0 or not is_favored { continue }
      var moved = copy gaps
      moved[giver] -= 1
      moved[taker] += 1
      expect not @is_clear(groups, moved)
    }
  }
}

fn expect_as_modeled(piece: Piece, spare: Int) {
  cuts = piece.cuts()
  if cuts.is_empty() { return }

  (last, least) = (cuts.size - 1, piece.widths(cuts, 0))
  needed = narrowest(least, 0, last)
  if needed == endless {
    expect_too_long(piece, cuts, spare)
    return
  }

  width = needed + spare
  natural = piece.widths(cuts, piece.unit_space)
  model = Table { least, natural, width, last_line: piece.last_line }
  layout = piece.lay_out(meter, width)

  var from = 0, total = 0.0
  for number, line in layout.lines {
    is_last = number == layout.lines.size - 1
    to = if is_last {
      last
    } else {
      cuts.find(meter.ticks(line.end)) else panic("the break counts")
    }

    expect from < to and meter.ticks(line.start) == cuts[from] and meter.ticks(line.end) == cuts[to]
    expect not piece.is_too_long(meter.ticks(line.start), meter.ticks(line.end))
    is_short = is_last and (piece.last_line is :natural or cuts[from] == cuts[to])
    expect line.width == if is_short { min(natural[from][to], width) } else { width }

    groups = piece.groups(cuts, from, to)
    gaps = gaps_in(line, groups)
    expect piece.is_clear(groups, gaps)
    piece.expect_even(groups, gaps)
    total += model.badness(from, to)
    from = to
  }

  expect from == last
  if natural[0][last] <= width {
    expect layout.lines.size == 1
  } else {
    expect (total - model.best()).abs() <= 1e-9
  }

  for row, notes in piece.rows() {
    for index, note in notes {
      place = layout.places[row][index]
      expect layout.lines[place.line].columns.any(column => {
        meter.ticks(column.time) == note.start and column.x == place.x
      })
    }
  }

  if needed > 0 {
    expect_refusal(piece, cuts, least, max(needed - 1 - spare, 0))
  }
}

// The line that's named needs all of the width, and is part of a choice that needs no more.
fn expect_refusal(piece: Piece, cuts: [Int], least: [List<Int>], width: Int) {
  last = cuts.size - 1
  expect piece.lay_out(meter, width) fails TooNarrow { needed, start, end }
    and needed == narrowest(least, 0, last)
    and any to in 1..=last {
      any from in 0..to {
        cuts[from] == meter.ticks(start)
          and cuts[to] == meter.ticks(end)
          and least[from][to] == needed
          and max(narrowest(least, 0, from), narrowest(least, to, last)) <= needed
      }
    }
}

// The first two neighboring cuts that are too far apart are named, and have no break between them.
fn expect_too_long(piece: Piece, cuts: [Int], width: Int) {
  expect piece.lay_out(meter, width) fails TooLong { limit, start, end }
    and piece.limit == meter.ticks(limit)
    and piece.is_too_long(meter.ticks(start), meter.ticks(end))
    and not piece.breaks.any(tick => meter.ticks(start) < tick < meter.ticks(end))
    and cuts.find(meter.ticks(start)) is some(from)
    and cuts[from + 1] == meter.ticks(end)
    and every to in 1..=from { not piece.is_too_long(cuts[to - 1], cuts[to]) }
}

// Wraps each of a generated piece's times and durations round to at most the last tick.
fn Piece.shortened(self) -> Piece {
  period = last_tick + 1
  Piece {
    ..self,
    notes: @notes.map(note => Note {
      ..note,
      start: note.start % period,
      duration: note.duration % period,
    }),
    marks: @marks.map(mark => Mark { ..mark, time: mark.time % period }),
    breaks: @breaks.map(tick => tick % period),
  }
}

test "any piece with signs is set as the model says" (drawn: Piece, spare: u8) {
  piece = drawn.shortened()
  expect_as_modeled(Piece { ..piece, limit: none }, spare)
  expect_as_modeled(piece, spare)
}

// Generated pieces are short, and seldom have a sign at a break that decides whether it's taken.
fn busy_piece(edit rng: random.Rng, last_line: LastLine) -> Piece {
  (reach, widest) = (1 + rng.below(60), 1 + rng.below(60))
  notes = List.filled_by(rng.below(20), _ => Note {
    row: rng.below(3),
    start: rng.below(last_tick + 1),
    duration: rng.below(3),
    left: rng.below(reach) >> rng.below(4),
    right: rng.below(reach) >> rng.below(4),
  })

  marks = List.filled_by(rng.below(16), _ => Mark {
    time: rng.below(last_tick + 1),
    rows: List.filled_by(rng.below(4), _ => rng.below(3)),
    widths: [
      rng.below(2) * rng.below(widest),
      rng.below(widest) >> rng.below(8),
      rng.below(2) * rng.below(widest),
    ],
  })

  breaks: List<Tick> = List.filled_by(rng.below(16), _ => rng.below(last_tick + 1))
  Piece { notes, marks, breaks, padding: rng.below(3), unit_space: u8(rng.below(256)), last_line }
}

test "a busy piece with signs is set as the model says" (seed: u64, last_line: LastLine) {
  var rng = random.new(seed)
  piece = busy_piece(edit rng, last_line)
  expect_as_modeled(piece, rng.below(400) >> rng.below(8))
}

test "a busy piece is set as the model says under every limit" (seed: u64, last_line: LastLine) {
  var rng = random.new(seed)
  piece = busy_piece(edit rng, last_line)
  spare = rng.below(800) >> rng.below(8)
  for limit in 1..=14 { expect_as_modeled(Piece { ..piece, limit }, spare) }
}

fn Piece.outcome(self, width: Int) -> (Layout?, TooNarrow?) {
  layout = @lay_out(meter, width) catch TooNarrow(problem) { return (none, problem) }
  (layout, none)
}

test "a limit that the whole piece is within changes nothing" (seed: u64, last_line: LastLine) {
  var rng = random.new(seed)
  piece = busy_piece(edit rng, last_line)
  cuts = piece.cuts()
  duration = if cuts.is_empty() { 0 } else { cuts[cuts.size - 1] - cuts[0] }
  width = rng.below(800) >> rng.below(4)
  for limit in [max(duration, 1), duration + 1] {
    expect Piece { ..piece, limit }.outcome(width) == piece.outcome(width)
  }
}
