import random
import ./drawn { drawn_piece }
import ./ruler { Ruler }

test "a line has the same least width from either end" (seed: u64) {
  var rng = random.new(seed)
  (grid, boundaries) = drawn_piece(edit rng, 12)
  for to, last in boundaries {
    var back = BackRuler(grid, last)
    for first in reverse boundaries[..to] {
      floor = back.unopened
      var forth = Ruler(grid, 0, first)
      least = forth.extend_to(last).least
      expect back.extend_to(first) == least and floor <= back.unopened <= least
    }
  }
}
