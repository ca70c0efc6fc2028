// Judges the line breaks by a plain model, which shares no code with the package.
//
// Time is in ticks of 1/1024, and every gap is a square number of them, so that the model's square
// roots are exact. A gap of 25 parts can be broken into 9 and 16, which are squares too.
import random
import spacing { Fraction, LastLine, Options, Symbol, lay_out }

type Root = Int where 1 <= it <= 4
type Extent = Int where 0 <= it <= 30
type Rows = upper | lower | both
type Break = forbidden | at_next_beat | in_silence

// A column, which is followed by a gap of (5 * root)^2 ticks.
data Beat { rows: Rows, left: Extent, right: Extent, root: Root, break_after: Break }

// Every length is multiplied by 2^fineness, as if the caller had picked a finer unit.
type Fineness = Int where 0 <= it <= 20
type Padding = Int where 0 <= it <= 2

data Piece {
  beats: List<Beat>,
  unit_space: u8,
  padding: Padding,
  fineness: Fineness,
  last_line: LastLine,
  // The most ticks that a line may last.
  limit: Int? = none,
}

fn Piece.scaled(self, length: Int) -> Int { length << @fineness }

fn Beat.ticks(self) -> Int { 25 * @root * @root }

// The part of the gap after a beat that's on its own line, if the line ends there.
fn Beat.ticks_before_break(self) -> Int {
  if @break_after is :in_silence { 9 * @root * @root } else { @ticks() }
}

fn Beat.ticks_after_break(self) -> Int { @ticks() - @ticks_before_break() }

fn Piece.natural_gap(self, ticks: Int) -> Int {
  (@scaled(@unit_space) * ticks.isqrt()).ceil_div(32)
}

// The width of a line of the beats `from..to`, if each gap is as long as `room` says, or longer
// where symbols would collide.
fn Piece.packed_width(self, from: Int, to: Int, room: fn(Int) -> Int) -> Int {
  beats = @beats[from..to]
  lead_in = if from == 0 { 0 } else { @beats[from - 1].ticks_after_break() }
  var xs = List<Int>(), width = 0
  for at, beat in beats {
    var x = if at == 0 { room(lead_in) } else { xs[at - 1] + max(1, room(beats[at - 1].ticks())) }
    x = max(x, @scaled(beat.left))
    for earlier, other in beats[..at] {
      if beat.rows == other.rows or beat.rows is :both or other.rows is :both {
        x = max(x, xs[earlier] + @scaled(other.right + @padding + beat.left))
      }
    }

    xs.push(x)
    width = max(width, x + @scaled(beat.right))
  }

  last = beats[beats.size - 1]
  lead_out = if to == @beats.size { last.ticks() } else { last.ticks_before_break() }
  max(width, xs[xs.size - 1] + room(lead_out))
}

fn Piece.least(self, from: Int, to: Int) -> Int { @packed_width(from, to, _ => 0) }

fn Piece.natural(self, from: Int, to: Int) -> Int {
  @packed_width(from, to, ticks => @natural_gap(ticks))
}

// How long a line of the beats `from..to` lasts.
fn Piece.ticks(self, from: Int, to: Int) -> Int {
  lead_in = if from == 0 { 0 } else { @beats[from - 1].ticks_after_break() }
  left_over = if to == @beats.size { 0 } else { @beats[to - 1].ticks_after_break() }
  lead_in + @beats[from..to].sum(beat => beat.ticks()) - left_over
}

// The numbers of beats that a line may start or end after.
fn Piece.cuts(self) -> List<Int> {
  List.filled_by(@beats.size + 1, count => count).filter(count => {
    count == 0 or count == @beats.size or @beats[count - 1].break_after is not :forbidden
  })
}

// How badly the beats `from..to` suit a line. It's infinite if they may not be one.
fn Piece.badness(self, from: Int, to: Int, width: Int) -> F64 {
  if @limit is some(limit) and @ticks(from, to) > limit { return F64.infinity() }
  (least, natural) = (@least(from, to), @natural(from, to))
  could_break = @beats[from..to - 1].any(beat => beat.break_after is not :forbidden)
  if least > width or could_break and natural > 2 * width { return F64.infinity() }
  if natural > width {
    return (F64(natural - least + 1) / F64(width - least + 1)).ln().powi(2)
  }

  if to == @beats.size and @last_line is :natural { return 0.0 }
  (F64(width + 1) / F64(natural + 1)).ln().powi(2)
}

// The least total badness of any choice of breaks.
fn Piece.best(self, width: Int) -> F64 {
  cuts = @cuts()
  var up_to = List.filled(cuts.size, F64.infinity())
  up_to[0] = 0.0
  for end in 1..cuts.size {
    for start in 0..end {
      up_to[end] = min(up_to[end], up_to[start] + @badness(cuts[start], cuts[end], width))
    }
  }

  up_to[cuts.size - 1]
}

fn Piece.input(self) -> (List<List<Symbol>>, Options) {
  var rows: List<List<Symbol>> = [[], []], breaks = List<Fraction>(), now = 0
  for beat in @beats {
    symbol = Symbol {
      start: Fraction(now, 1024),
      duration: Fraction(beat.ticks(), 1024),
      left: @scaled(beat.left),
      right: @scaled(beat.right),
    }

    if beat.rows is not :lower { rows[0].push(symbol) }
    if beat.rows is not :upper { rows[1].push(symbol) }
    if beat.break_after is not :forbidden {
      breaks.push(Fraction(now + beat.ticks_before_break(), 1024))
    }

    now += beat.ticks()
  }

  options = Options {
    unit_space: @scaled(@unit_space),
    breaks,
    padding: @scaled(@padding),
    last_line: @last_line,
    max_duration: @limit.map(limit => Fraction(limit, 1024)),
  }

  (rows, options)
}

fn expect_balanced(piece: Piece, spare: Int) {
  if piece.beats.is_empty() { return }

  cuts = piece.cuts()
  narrowest = List.filled_by(cuts.size - 1, at => piece.least(cuts[at], cuts[at + 1])).max() else 0
  width = narrowest + piece.scaled(spare)
  (rows, options) = piece.input()

  var from = 0, total = 0.0
  for line in lay_out(rows, width, options).lines {
    to = from + line.columns.size
    is_natural = to == piece.beats.size and piece.last_line is :natural
    expect line.width == if is_natural { min(piece.natural(from, to), width) } else { width }
    total += piece.badness(from, to, width)
    from = to
  }

  expect (total - piece.best(width)).abs() <= 1e-9
}

type Beats = List<Beat> where it.size <= 30
type Spare = Int where 0 <= it <= 1500

test "no choice of breaks is better balanced" (
  beats: Beats,
  unit_space: u8,
  padding: Padding,
  fineness: Fineness,
  last_line: LastLine,
  spare: Spare,
) {
  expect_balanced(Piece { beats, unit_space, padding, fineness, last_line }, spare)
}

// Generated numbers lean toward the ends of their ranges, where there's seldom a choice to make.
fn long_piece(edit rng: random.Rng, last_line: LastLine) -> Piece {
  beats = List.filled_by(36, _ => Beat {
    rows: Rows.all[rng.below(3)],
    left: rng.below(10),
    right: rng.below(31),
    root: 1 + rng.below(4),
    break_after: Break.all[rng.below(3)],
  })

  Piece {
    beats,
    unit_space: u8(40 + rng.below(80)),
    padding: 1,
    fineness: rng.below(21),
    last_line,
  }
}

test "no choice of breaks is better balanced in a long piece" (seed: u64, last_line: LastLine) {
  var rng = random.new(seed)
  piece = long_piece(edit rng, last_line)
  expect_balanced(piece, rng.below(600))
}

test "no choice of breaks that keeps to a limit is better balanced" (
  seed: u64,
  last_line: LastLine,
) {
  var rng = random.new(seed)
  piece = long_piece(edit rng, last_line)
  cuts = piece.cuts()
  tightest = List.filled_by(cuts.size - 1, at => piece.ticks(cuts[at], cuts[at + 1])).max() else 0
  limit = tightest + (rng.below(4000) >> rng.below(8))
  expect_balanced(Piece { ..piece, limit }, rng.below(2000) >> rng.below(4))
}
