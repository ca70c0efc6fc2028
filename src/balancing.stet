// The third search, for the best balanced lines. It works back from the piece's end, so the best
// way on from each of a line's possible ends is already known.

part of breaking

// A line that ends at boundary `end`, and the total badness of it and the lines after it.
data Ending { end: Size, total: Badness }

// Compares two endings of lines with the same start. If they tie, the longer line wins.
fn Ending.is_as_good_as(self, other: Ending) -> Bool {
  @total <= other.total and (@total < other.total or @end >= other.end)
}

fn better_of(one: Ending, other: Ending) -> Ending {
  if one.is_as_good_as(other) { one } else { other }
}

// What's known as the search works back. Each list has an item for the lines from each boundary.
type Balancer {
  grid: read Grid,
  boundaries: [Boundary],
  page: Page,
  // The latest end that the limit allows.
  latest: List<Size>,
  // The ends of the lines that can't be broken, in order.
  unbreakable: List<List<Size>>,
  // The best ending. Until one is found, it's the finish's, with an unbearable total.
  endings: List<Ending>,
  shortcut: Shortcut?,
}
  claim run_in_order(@boundaries) and @endings.size == @boundaries.size
  claim are_within(@boundaries, @page.limit_in_force, @latest)
  claim if @shortcut is some(shortcut) { shortcut.is_for(@grid, @boundaries, @page) }

// Finds the best ending of a line from each boundary that some choice of breaks could take.
fn best_endings(
  grid: Grid,
  boundaries: [Boundary],
  finishes: [Finish],
  page: Page,
) -> List<Ending> {
  require finishes.size == boundaries.size
  proved require run_in_order(boundaries) and can_be_kept(page.limit_in_force, boundaries)
  proved require are_finishes(grid, boundaries, page.limit_in_force, finishes, 0)

  claim lead_on(grid, boundaries, page.limit_in_force, finishes, result, page.width)

  var balancer = Balancer(grid, boundaries, finishes, page)
  is_reached = reached_by(balancer.unbreakable)
  for start in reverse 0..boundaries.size - 1 {
    // The finishes' own endings lead on, and each is only replaced by another that does.
    invariant lead_on(grid, boundaries, page.limit_in_force, finishes, balancer.endings, page.width)
    invariant every at, ending in balancer.endings {
      ending.total >= unbearable or finishes[at].fits(page)
    }

    // A boundary that can't be taken stays unbearable. So the shortcut needn't wonder whether a
    // line could be squeezed to end there.
    is_usable = is_reached[start] and finishes[start].fits(page)
    ending = if is_usable { balancer.best_ending(start) } else { balancer.endings[start] }
    balancer.settle(start, ending)
  }

  take balancer.endings
}

fn Balancer.new(grid: Grid, boundaries: [Boundary], finishes: [Finish], page: Page) -> Balancer {
  require finishes.size == boundaries.size, boundaries.size >= 2
  proved require run_in_order(boundaries) and can_be_kept(page.limit_in_force, boundaries)

  claim result.is_for(grid, boundaries, page)
  claim every at, ending in result.endings {
    ending.end == finishes[at].next and (ending.total == unbearable or at == boundaries.size - 1)
  }

  // With no limit, the best lines are near the page's width and may be squeezed, which the shortcut
  // can't judge. So it would almost never repay the time that it takes to make.
  shortcut = if page.limit_in_force is none { none } else { some(Shortcut(grid, boundaries, page)) }
  var balancer = Balancer {
    grid,
    boundaries,
    page,
    latest: latest_ends(boundaries, page.limit_in_force),
    unbreakable: unbreakable_ends(grid, boundaries, finishes, page),
    endings: finishes.map(finish => Ending { end: finish.next, total: unbearable }),
    shortcut,
  }

  last = boundaries.size - 1
  balancer.settle(last, Ending { end: finishes[last].next, total: 0 })
  balancer
}

// Records a boundary's best ending. The later boundaries have to be settled already.
fn Balancer.settle(edit self, start: Size, ending: Ending) {
  claim @is_for((old self).grid, (old self).boundaries, old @page)
  claim @endings.size == (old @endings).size and every at, kept in @endings {
    kept == if at == start { ending } else { (old @endings)[at] }
  }

  @endings[start] = ending
  if edit @shortcut is some(shortcut) { shortcut.add(start, @endings) }
}

// Measures the line to one end after another, until the shortcut can answer for the rest.
fn Balancer.best_ending(self, start: Size) -> Ending {
  require start < @boundaries.size, @latest[start] < min(@boundaries.size, @endings.size)

  claim @is_sound(start, result)

  (latest, page) = (@latest[start], @page)
  unbreakable = @unbreakable[start]
  furthest = unbreakable.last() else panic("a finish that fits has a first line")
  var ruler = Ruler(@grid, page.unit_space, @boundaries[start]), best = @endings[start]
  for end in start + 1..=latest {
    if @shortcut is some(shortcut)
        and shortcut.best_ending(ruler, Untried { start, first: end, latest }, @endings)
          is some(ending) {
      return better_of(ending, best)
    }

    widths = ruler.extend_to(@boundaries[end])
    if end > furthest and is_overfull(ruler.unclosed, page.width) { break }
    rest = @endings[end].total
    if widths.least > page.width or rest >= unbearable { continue }
    if is_overfull(widths, page.width) and not unbreakable.has(end) { continue }
    own = badness(widths, page.target(widths, end == @boundaries.size - 1))
    best = better_of(Ending { end, total: own + rest }, best)
  }

  best
}

// For each boundary, finds the latest at which the limit lets a line from there end.
fn latest_ends(boundaries: [Boundary], limit_in_force: Fraction?) -> List<Size> {
  require boundaries.size >= 2
  proved require can_be_kept(limit_in_force, boundaries)

  claim are_within(boundaries, limit_in_force, result)

  var end: Size = boundaries.size - 1, latest = List.filled(boundaries.size, end)
  for start in reverse 0..boundaries.size - 1 {
    while not allows(limit_in_force, boundaries[start], boundaries[end]) { end -= 1 }
    latest[start] = end
  }

  latest
}

// Finds the boundaries that lines with these ends lead to from the first.
fn reached_by(ends: [List<Size>]) -> List<Bool> {
  var is_reached = List.filled_by(ends.size, at => at == 0)
  for start, its_ends in ends {
    if not is_reached[start] { continue }
    for end in its_ends { is_reached[end] = true }
  }

  is_reached
}

// A line is only squeezed to under half its natural width if it can't be broken.
fn is_overfull(widths: Widths, width: Length) -> Bool {
  widths.least > width or widths.natural > 2 * width
}

// The claims above are written in these terms.

// A line from each boundary keeps to the limit, if it ends no later than this says.
spec fn are_within(boundaries: [Boundary], limit: Fraction?, latest: [Size]) -> Bool {
  latest.size == boundaries.size and every start, last in latest {
    last < boundaries.size and every end in start + 1..=last {
      keeps_to(limit, boundaries[start].time, boundaries[end].time)
    }
  }
}

spec fn Balancer.is_for(self, grid: Grid, boundaries: [Boundary], page: Page) -> Bool {
  identical(@grid, grid) and identical(@boundaries, boundaries) and identical(@page, page)
}

// It's the boundary's old ending, or a line that fits and ends where there's a total.
spec fn Balancer.is_sound(self, start: Int, ending: Ending) -> Bool {
  0 <= start < @endings.size
    and (ending == @endings[start]
      or fits(@grid, @boundaries, @page.limit_in_force, start, ending.end, @page.width)
        and @endings[ending.end].total < unbearable)
}
