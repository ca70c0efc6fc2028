// Of two choices of breaks that tie, the one with the longer line first has to win.
import random
import spacing { Fraction, Options, Sign, Symbol, lay_out }
import ./helpers { note }

// The number of notes on each line, if they run end to end and a break is permitted at each.
fn lines_of(durations: [Int], reach: Int, width: Int, options: Options) -> List<Int> {
  var row = List<Symbol>(), now = 0
  for duration in durations {
    row.push(note(now, duration, reach: reach))
    now += duration
  }

  layout = lay_out([row], width, Options { ..options, breaks: row.map(symbol => symbol.start) })
  layout.lines.map(line => line.columns.size)
}

fn equal_bars(count: Size, width: Int, limit: Int?, signs: List<Sign> = []) -> List<Int> {
  max_duration = limit.map(bars => Fraction(bars))
  options = Options { unit_space: 100, padding: 2, signs, max_duration }
  lines_of(List.filled(count, 1), 5, width, options)
}

test "the short lines of a piece of equal bars come last" {
  expect equal_bars(11, each(1000, 805), 4) == [4, 4, 3]
  expect equal_bars(14, 450, 4) == [4, 4, 3, 3]
  expect equal_bars(15, 805, 4) == [4, 4, 4, 3]
  expect equal_bars(18, 450, none) == [5, 5, 4, 4]
}

test "no line of equal bars is longer than the one before it, however long the piece" (seed: u64) {
  var rng = random.new(seed)
  count = 1 + (rng.below(1500) >> rng.below(8))
  limit = if rng.below(2) == 0 { none } else { some(1 + rng.below(9)) }
  signs = List.filled_by(rng.below(2) * (count + 1), bar => {
    Sign { time: Fraction(bar), rows: [0], opening: 30, middle: 4, closing: 4 }
  })

  expect equal_bars(count, 50 + rng.below(1000), limit, signs).reversed().is_sorted()
}

// Notes with no extent that last 1 or 4, and so would ideally get one unit space or two.
data Piece { durations: List<Int>, unit_space: Int, width: Int, limit: Int }

// The strains of the lines that have these numbers of notes, or none if one isn't allowed. Each is
// given exactly, as the ratio that it's the logarithm of, and they're sorted.
fn Piece.strains(self, counts: [Int]) -> List<(Int, Int)>? {
  var strains = List<(Int, Int)>(), first = 0
  for count in counts {
    durations = @durations[first..first + count]
    (least, natural) = (count - 1, @unit_space * durations.sum(duration => duration.isqrt()))
    if durations.sum() > @limit or least > @width or count > 1 and natural > 2 * @width {
      return none
    }

    rigid = if natural > @width { least } else { 0 }
    ratio = Fraction(max(natural, @width) - rigid + 1, min(natural, @width) - rigid + 1)
    strains.push((ratio.numerator, ratio.denominator))
    first += count
  }

  strains.sorted()
}

// The numbers of notes on the lines, if there's a break after each note whose bit is set.
fn choice(note_count: Int, bits: Int) -> List<Int> {
  var counts: List<Int> = [1]
  for at in 0..note_count - 1 {
    if (bits >> at) & 1 == 1 { counts.push(1) } else { counts[counts.size - 1] += 1 }
  }

  counts
}

// The numbers are so small that a stretched line can have the same strain as a squeezed one.
test "no choice with the same strains has a longer line first" (seed: u64) {
  var rng = random.new(seed)
  for _ in 0..10 {
    piece = Piece {
      durations: List.filled_by(2 + rng.below(8), _ => [1, 1, 4][rng.below(3)]),
      unit_space: 1 + rng.below(6),
      width: 2 + rng.below(20),
      limit: 4 + rng.below(16),
    }

    options = Options { unit_space: piece.unit_space, max_duration: Fraction(piece.limit) }
    taken = lines_of(piece.durations, 0, piece.width, options)
    strains = piece.strains(taken) else panic("the lines that were taken are allowed")
    for bits in 0..1 << (piece.durations.size - 1) {
      other = choice(piece.durations.size, bits)
      if piece.strains(other) == strains { expect other <= taken }
    }
  }
}
