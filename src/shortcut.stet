// A limit can leave a line far short of the page's width, with thousands of ends to choose from.
// This finds the best of them without measuring any, or even trying most.

part of breaking

// The least total badness from any of some neighboring boundaries, and the scroll's greatest width
// at any of them. `end` is the last of them.
data Run { total: Badness, width: Int, end: Size }

// A run starts at each boundary, and is as long as the lowest bit of its number.
type Shortcut { scroll: Scroll, runs: List<Run> }
  claim every first, run in @runs { first <= run.end }

// A line that ends at boundary `end`, and the total badness of it and the lines after it.
data Choice { end: Size, total: Badness }

fn Shortcut.new(grid: Grid, boundaries: [Boundary], page: Page) -> Shortcut {
  claim result.scroll.is_of(grid, boundaries)

  runs = List.filled_by(boundaries.size, end => Run { total: unbearable, width: 0, end })
  Shortcut { scroll: Scroll(grid, boundaries, page.unit_space), runs }
}

// Makes the run from a boundary, once its total and the later runs are known.
fn Shortcut.add(edit self, first: Size, totals: [Badness]) {
  require first > 0

  claim identical(@scroll, old @scroll)

  end = min(first + (1 << first.trailing_zeros()), @runs.size) - 1
  var run = @run_of_one(first, totals)
  while run.end < end {
    next = @runs[run.end + 1]
    run = Run {
      total: min(run.total, next.total),
      width: max(run.width, next.width),
      end: next.end,
    }
  }

  @runs[first] = run
}

fn Shortcut.run_of_one(self, end: Size, totals: [Badness]) -> Run {
  Run { total: totals[end], width: @scroll.widths[end], end }
}

// Finds the best of the ends from `first` to `latest` for the ruler's line, which hasn't got that
// far. The search is quickest if `guess` is a good one. It returns none if the line isn't yet in
// step with the scroll, or if the best might have to be squeezed.
fn Shortcut.best_end(
  self,
  ruler: Ruler,
  boundaries: [Boundary],
  totals: [Badness],
  first: Size,
  latest: Size,
  guess: Size,
  page: Page,
) -> Choice? {
  require 0 < first <= latest < boundaries.size, ruler.next_stop() <= boundaries[first].end_stop
  proved require @scroll.is_of(ruler.grid, boundaries) and run_in_order(boundaries)

  claim if result is some(best) {
    first <= best.end <= latest
      and totals[best.end] < unbearable
      and can_fit(ruler.grid, ruler.start, boundaries[best.end], page.width)
  }

  shift = try @scroll.shift(ruler)
  room = min(page.width + shift, @scroll.room_from(ruler.grid, boundaries, ruler.start, page.width))
  if @scroll.widths[latest] > room { return none }

  var to_beat = @bound(@run_of_one(guess.clamp(first, latest), totals), shift, page)
  var best: Choice? = none, end = first
  while end <= latest {
    run = @runs[end]
    least = @bound(run, shift, page)
    if least > to_beat {
      end = run.end + 1
      continue
    }

    // Of two lines that tie, the longer one wins.
    total = if run.end == end { least } else { @bound(@run_of_one(end, totals), shift, page) }
    if total <= to_beat and totals[end] < unbearable {
      if @scroll.widths[end] > room { return none }
      (best, to_beat) = (Choice { end, total }, total)
    }

    end += 1
  }

  best
}

// No line that ends in a run leads to a lower total than this, since the wider a line is, the less
// it's stretched. For a run of one whose line isn't squeezed, it's exact.
fn Shortcut.bound(self, run: Run, shift: Int, page: Page) -> Badness {
  widths = Widths { least: 0, natural: min(run.width - shift, page.width) }
  badness(widths, page.target(widths, run.end == @runs.size - 1)) + run.total
}
