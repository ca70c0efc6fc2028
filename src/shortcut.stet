// A limit can leave a line far short of the page's width, with thousands of ends to choose from.
// This finds the best of them without measuring any, or even trying most.

part of breaking

// The least total badness from any of some neighboring boundaries, and the scroll's greatest width
// at any of them. `end` is the last of them.
data Bundle { total: Badness, width: Int, end: Size }

// A bundle starts at each boundary, and is as long as the lowest bit of its number, as in a Fenwick
// tree. So bundle 8 is boundary 8 and bundles 9, 10 and 12, and is quick to make from those.
// Skipping a bundle leads to one that's at least twice as long, so a few skips pass any number of
// bad ends.
type Shortcut { boundaries: [Boundary], page: Page, scroll: Scroll, bundles: List<Bundle> }
  claim every first, bundle in @bundles { first <= bundle.end }

// The ends from `first` to `latest`, which are left for the line from boundary `start`.
data Untried { start: Size, first: Size, latest: Size }

fn Shortcut.new(grid: Grid, boundaries: [Boundary], page: Page) -> Shortcut {
  claim result.is_for(grid, boundaries, page)

  bundles = List.filled_by(boundaries.size, end => Bundle { total: unbearable, width: 0, end })
  Shortcut { boundaries, page, scroll: Scroll(grid, boundaries, page.unit_space), bundles }
}

// Makes the bundle from a boundary, once its ending and the later bundles are known.
fn Shortcut.add(edit self, first: Size, endings: [Ending]) {
  claim identical(self, Shortcut { ..old self, bundles: @bundles })

  if first == 0 { return }  // No line ends there.
  end = min(first + (1 << first.trailing_zeros()), @bundles.size) - 1
  var bundle = @bundle_of_one(first, endings)
  while bundle.end < end {
    next = @bundles[bundle.end + 1]
    bundle = Bundle {
      total: min(bundle.total, next.total),
      width: max(bundle.width, next.width),
      end: next.end,
    }
  }

  @bundles[first] = bundle
}

fn Shortcut.bundle_of_one(self, end: Size, endings: [Ending]) -> Bundle {
  Bundle { total: endings[end].total, width: @scroll.widths[end], end }
}

// Finds the best of a line's untried ends, given the ruler that measured the others. It returns
// none if the line isn't yet in step with the scroll, or if the best might have to be squeezed.
fn Shortcut.best_ending(self, ruler: Ruler, untried: Untried, endings: [Ending]) -> Ending? {
  proved require untried.start < untried.first <= untried.latest < @boundaries.size
  require ruler.next_stop() <= @boundaries[untried.first].end_stop
  proved require @scroll.is_of(ruler.grid, @boundaries) and run_in_order(@boundaries)

  claim if result is some(best) {
    untried.first <= best.end <= untried.latest
      and endings[best.end].total < unbearable
      and can_fit(ruler.grid, ruler.start, @boundaries[best.end], @page.width)
  }

  // Each try looks at the whole line so far, so it's only made when the line has doubled.
  Untried { start, first, latest } = untried
  if not (first - start).is_power_of_two() { return none }
  shift = try @scroll.shift(ruler)
  sure_to_fit = @scroll.room_from(ruler.grid, @boundaries, ruler.start, @page.width)
  room = min(@page.width + shift, sure_to_fit)
  if @scroll.widths[latest] > room { return none }

  // The best end is usually near the next boundary's, so most bundles can't beat that.
  guess = endings[start + 1].end.clamp(first, latest)
  var to_beat = @bound(@bundle_of_one(guess, endings), shift)
  var best: Ending? = none, end = first
  while end <= latest {
    bundle = @bundles[end]
    bound = @bound(bundle, shift)
    if not bound.is_as_good_as(to_beat) {
      end = bundle.end + 1
      continue
    }

    ending = if bundle.end == end { bound } else { @bound(@bundle_of_one(end, endings), shift) }
    if ending.is_as_good_as(to_beat) and endings[end].total < unbearable {
      if @scroll.widths[end] > room { return none }
      (best, to_beat) = (ending, ending)
    }

    end += 1
  }

  best
}

// No line that ends in a bundle is better than this, since the wider a line is, the less it's
// stretched. For a bundle of one whose line isn't squeezed, it's exact.
fn Shortcut.bound(self, bundle: Bundle, shift: Int) -> Ending {
  widths = Widths { least: 0, natural: min(bundle.width - shift, @page.width) }
  own = badness(widths, @page.target(widths, bundle.end == @bundles.size - 1))
  Ending { end: bundle.end, total: own + bundle.total }
}

// The claims above are written in these terms.

spec fn Shortcut.is_for(self, grid: Grid, boundaries: [Boundary], page: Page) -> Bool {
  identical(@boundaries, boundaries) and identical(@page, page) and @scroll.is_of(grid, boundaries)
}
