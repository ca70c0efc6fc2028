import random
import ./drawn { drawn_piece }

test "once a line is in step, its natural width is the scroll's less the shift" (seed: u64) {
  var rng = random.new(seed)
  (grid, boundaries) = drawn_piece(edit rng, 24)
  unit_space = rng.below(40) >> rng.below(4)
  scroll = Scroll(grid, boundaries, unit_space)
  for start, first in boundaries {
    var ruler = Ruler(grid, unit_space, first), shifts = Set<Int>()
    for end in start + 1..boundaries.size {
      natural = ruler.extend_to(boundaries[end]).natural
      if scroll.shift(ruler) is some(shift) { shifts.add(shift) }
      expect shifts.all(shift => natural == scroll.widths[end] - shift)
    }
  }
}
