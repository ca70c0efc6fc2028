// Draws pieces for the tests of measuring and breaking lines.
import random
import ./block { Sign, Timetable }
import ./boundary { Boundary }
import ./fraction { Fraction }
import ./grid { Grid }
import ./symbol { Symbol }

// Up to three rows over this many beats, with a boundary at each start and sign. In some pieces
// nothing reaches to one side, or there's no padding, so that things often just touch.
pub fn drawn_piece(edit rng: random.Rng, beats: Size) -> (Grid, List<Boundary>) {
  (left, right) = (1 + (rng.below(40) >> rng.below(6)), 1 + (rng.below(40) >> rng.below(6)))
  (row_count, widest) = (1 + rng.below(3), 1 + (rng.below(60) >> rng.below(4)))
  times = List.filled_by(beats, at => Fraction(at))
  rows = List.filled_by(row_count, _ => times.filter(_ => rng.below(2) == 0).map(start => {
    Symbol {
      start,
      duration: Fraction(rng.below(2)),
      left: rng.below(left),
      right: rng.below(right),
    }
  }))

  signs = List.filled_by(1 + rng.below(beats), _ => Sign {
    time: times[rng.below(beats)],
    rows: List.filled_by(rng.below(3), _ => rng.below(row_count)),
    opening: rng.below(2) * rng.below(widest),
    middle: rng.below(2) * (rng.below(widest) >> rng.below(4)),
    closing: rng.below(2) * rng.below(widest),
  })

  timetable = Timetable(signs, rng.below(2) * rng.below(6))
  grid = Grid(rows, timetable)
  end = grid.end else panic("there's a sign")
  boundaries = boundary.boundaries_at(grid, rows, timetable, grid.anchors, end)
  (grid, boundaries)
}
