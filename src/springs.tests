fn spring(weight: Weight, span: Span = 1, length: Int = 0) -> Spring {
  Spring { weight, rods: [Rod { span, length }] }
}

// The distances between the joints of a stretched chain.
fn gaps(springs: [Spring], width: Size) -> List<Int> {
  gaps_between(stretch(springs, List<Size>.filled(springs.size, 1), width))
}

fn gaps_between(joints: [Int]) -> List<Int> {
  List.filled_by(joints.size - 1, at => joints[at + 1] - joints[at])
}

test "springs share the width by their weights" {
  expect gaps([spring(1), spring(2), spring(1)], 100) == [25, 50, 25]
}

test "units that are left over go one to a spring" {
  expect gaps([spring(5), spring(5), spring(5), spring(5)], 102) == [26, 25, 26, 25]
}

test "a unit that's left over goes to the spring that's closest to earning it" {
  expect gaps([spring(100), spring(69), spring(100)], 27) == [10, 7, 10]
}

test "a rod widens its own spring, and the others share the rest" {
  expect gaps([spring(1), spring(1, length: 60), spring(1)], 100) == [20, 60, 20]
}

test "a rod that the springs outgrow has no effect" {
  expect gaps([spring(1), spring(1, length: 60), spring(1)], 300) == [100, 100, 100]
}

test "rods that overlap share the spring between them, if nothing else fits" {
  springs = [spring(1), spring(1, span: 2, length: 100), spring(1, span: 2, length: 100)]
  expect length(springs, [1, 1, 1]) == 101
  expect gaps(springs, 101) == [1, 99, 1]
  expect gaps(springs, 120) == [20, 80, 20]
  expect gaps(springs, 150) == [50, 50, 50]
}

test "a rod from an earlier line is ignored" {
  expect gaps([spring(1, span: 2, length: 500), spring(1)], 10) == [5, 5]
}

test "a spring with no weight only gives way to a rod" {
  expect gaps([spring(0, length: 7), spring(1), spring(0)], 50) == [7, 42, 1]
  expect gaps([spring(0, length: 7)], 50) == [7]
}

test "springs with no weight share a rod that's over nothing else" {
  expect gaps([spring(0), spring(0, span: 2, length: 20), spring(1)], 50) == [10, 10, 30]
}

test "the springs under a rod share its length by their weights" {
  springs = [spring(1), spring(1), spring(2), spring(1, span: 3, length: 80), spring(1)]
  expect gaps(springs, 100) == [10, 20, 40, 20, 10]
}

test "a rod under a rod leaves the rest of the outer one to be shared" {
  springs = [spring(1), spring(1, length: 60), spring(1, span: 3, length: 100), spring(1)]
  expect gaps(springs, 105) == [20, 60, 20, 5]
}

test "a rigid part takes room, but gets no share of the rest" {
  springs = [spring(1), spring(1), spring(2)]
  expect stretch_around(springs, [0, 0, 0], [0, 20, 0], 100) == [0, 20, 60, 100]
}

test "a rigid part counts toward a rod that's over it" {
  springs = [spring(1), spring(0, span: 2, length: 70), spring(1, length: 15)]
  expect stretch_around(springs, [0, 0, 0], [0, 20, 5], 100) == [0, 50, 70, 100]
}

type Small = Int where 0 <= it <= 3
data Drawn { weight: Small, rods: [(Small, u8); 2] }

fn holds_rods(springs: [Spring], gaps: [Int]) -> Bool {
  every at, spring in springs {
    every rod in spring.rods {
      rod.span > at + 1 or gaps[at + 1 - rod.span..at + 1].sum() >= rod.length
    }
  }
}

fn drawn_springs(drawn: [Drawn]) -> List<Spring> {
  drawn.map(each => Spring {
    weight: each.weight + 1,
    rods: each.rods.map(((span, length)) => Rod { span: span + 1, length }),
  })
}

// No spring could take a unit from one that's stretched further.
fn expect_even(springs: [Spring], found: [Int], width: Int) {
  expect holds_rods(springs, found) and found.all(gap => gap >= 1)
  expect springs.is_empty() or found.sum() == width

  for giver in 0..springs.size {
    for taker in 0..springs.size {
      // A gap may be a unit away from its exact share.
      if (found[giver] - 1) * springs[taker].weight < (found[taker] + 1) * springs[giver].weight {
        continue
      }

      var moved = copy found
      moved[giver] -= 1
      moved[taker] += 1
      expect not holds_rods(springs, moved)
    }
  }
}

test "any chain is stretched evenly" (drawn: [Drawn], spare: u8) {
  springs = drawn_springs(drawn)
  width = length(springs, List<Size>.filled(springs.size, 1)) + spare
  expect_even(springs, gaps(springs, width), width)
}

test "a chain that's cut into short runs is still even" (
  drawn: [Drawn; 24],
  spare: u8,
  longest: Small,
  patience: Small,
) {
  springs = drawn_springs(drawn)
  least_sizes = List<Size>.filled(springs.size, 1)
  width = length(springs, least_sizes) + spare
  effort = Effort { always_even: 0, longest: 3 * longest, patience }
  joints = even_out(springs, pull(springs, least_sizes, width), effort)
  expect_even(springs, gaps_between(joints), width)
}
