// The other checks excuse a wide gap if two symbols touch across it, even if they needn't have. So
// these pieces are built around a layout in which every gap has its exact share, and the symbols
// are as wide as they can be without colliding there. Nothing excuses an uneven gap.
import random
import spacing { Fraction, LastLine, Options, Symbol, lay_out }

// A gap that lasts share^2 ticks should get that many shares of the room.
const ticks_per_unit = 256
const shares_per_unit = 16

// A column, or the end of the piece, by how much comes before it.
data Beat { ticks: Int, shares: Int }

fn random_beats(edit rng: random.Rng) -> List<Beat> {
  most = 1 + rng.below(3)
  var beats: List<Beat> = [Beat { ticks: 0, shares: 0 }]
  for at in 0..1 + rng.below(60) {
    share = 1 + rng.below(most)
    beats.push(Beat { ticks: beats[at].ticks + share * share, shares: beats[at].shares + share })
  }

  beats
}

// Symbols that are up to `stride` beats apart, with their neighbors just out of reach.
fn random_row(edit rng: random.Rng, beats: [Beat], unit_space: Int, stride: Int) -> List<Symbol> {
  last = beats.size - 1
  var row = List<Symbol>(), at = rng.below(stride), left = 0
  while at < last {
    next = min(at + 1 + rng.below(stride), last)
    room = unit_space * (beats[next].shares - beats[at].shares) / shares_per_unit
    right = if rng.below(4) == 0 { 0 } else { room - rng.below(room + 1) / 2 }
    row.push(Symbol {
      start: Fraction(beats[at].ticks, ticks_per_unit),
      duration: Fraction(beats[next].ticks - beats[at].ticks, ticks_per_unit),
      left,
      right,
    })

    (at, left) = (next, if right == 0 { 0 } else { room - right })
  }

  row
}

test "if nothing has to collide, each gap is within a unit of its share" (
  seed: u64,
  last_line: LastLine,
) {
  var rng = random.new(seed)
  beats = random_beats(edit rng)
  unit_space = shares_per_unit + rng.below(1 << (4 + rng.below(20)))
  rows = [1, 4, 12, 12].map(stride => random_row(edit rng, beats, unit_space, stride))
  total = beats[beats.size - 1].shares
  enough = (unit_space * total).ceil_div(shares_per_unit)
  width = if last_line is :natural { 0xffff_ffff } else { enough }

  line = lay_out(rows, width, Options { unit_space, last_line }).lines[0]
  xs = line.columns.map(column => column.x) + [line.width]
  expect xs.size == beats.size and enough <= line.width <= enough + line.columns.size
  for at in 1..xs.size {
    exact = F64(line.width * (beats[at].shares - beats[at - 1].shares)) / F64(total)
    expect exact.floor() <= F64(xs[at] - xs[at - 1]) <= exact.ceil()
  }
}
