// A limit can leave a line far short of the page's width, with thousands of ends to choose from.
// This finds the best of them without measuring any, or even trying most.

part of breaking

// The least total badness from any of some neighboring boundaries, and the scroll's greatest width
// at any of them. `end` is the last of them.
data Bundle { total: Badness, width: Int, end: Size }

// A bundle starts at each boundary, and is as long as the lowest bit of its number, as in a Fenwick
// tree. So bundle 8 is boundary 8 and bundles 9, 10 and 12, and is quick to make from those.
// Skipping a bundle leads to one that's at least twice as long, so a few skips pass any number of
// bad ends.
type Shortcut { scroll: Scroll, bundles: List<Bundle> }
  claim every first, bundle in @bundles { first <= bundle.end }

fn Shortcut.new(grid: Grid, boundaries: [Boundary], page: Page) -> Shortcut {
  claim result.scroll.is_of(grid, boundaries)

  bundles = List.filled_by(boundaries.size, end => Bundle { total: unbearable, width: 0, end })
  Shortcut { scroll: Scroll(grid, boundaries, page.unit_space), bundles }
}

// Makes the bundle from a boundary, once its total and the later bundles are known.
fn Shortcut.add(edit self, first: Size, totals: [Badness]) {
  require first > 0

  claim identical(@scroll, old @scroll)

  end = min(first + (1 << first.trailing_zeros()), @bundles.size) - 1
  var bundle = @bundle_of_one(first, totals)
  while bundle.end < end {
    next = @bundles[bundle.end + 1]
    bundle = Bundle {
      total: min(bundle.total, next.total),
      width: max(bundle.width, next.width),
      end: next.end,
    }
  }

  @bundles[first] = bundle
}

fn Shortcut.bundle_of_one(self, end: Size, totals: [Badness]) -> Bundle {
  Bundle { total: totals[end], width: @scroll.widths[end], end }
}

// Finds the best of the ends from `first` to `latest` for the ruler's line, which hasn't got that
// far. The search is quickest if `guess` is a good one. It returns none if the line isn't yet in
// step with the scroll, or if the best might have to be squeezed.
fn Shortcut.best_end(
  self,
  ruler: Ruler,
  boundaries: [Boundary],
  totals: [Badness],
  first: Size,
  latest: Size,
  guess: Size,
  page: Page,
) -> Ending? {
  require 0 < first <= latest < boundaries.size, ruler.next_stop() <= boundaries[first].end_stop
  proved require @scroll.is_of(ruler.grid, boundaries) and run_in_order(boundaries)

  claim if result is some(best) {
    first <= best.end <= latest
      and totals[best.end] < unbearable
      and can_fit(ruler.grid, ruler.start, boundaries[best.end], page.width)
  }

  shift = try @scroll.shift(ruler)
  room = min(page.width + shift, @scroll.room_from(ruler.grid, boundaries, ruler.start, page.width))
  if @scroll.widths[latest] > room { return none }

  var to_beat = @bound(@bundle_of_one(guess.clamp(first, latest), totals), shift, page)
  var best: Ending? = none, end = first
  while end <= latest {
    bundle = @bundles[end]
    bound = @bound(bundle, shift, page)
    if not bound.is_as_good_as(to_beat) {
      end = bundle.end + 1
      continue
    }

    ending = if bundle.end == end {
      bound
    } else {
      @bound(@bundle_of_one(end, totals), shift, page)
    }

    if ending.is_as_good_as(to_beat) and totals[end] < unbearable {
      if @scroll.widths[end] > room { return none }
      (best, to_beat) = (ending, ending)
    }

    end += 1
  }

  best
}

// No line that ends in a bundle is better than this, since the wider a line is, the less
// it's stretched. For a bundle of one whose line isn't squeezed, it's exact.
fn Shortcut.bound(self, bundle: Bundle, shift: Int, page: Page) -> Ending {
  widths = Widths { least: 0, natural: min(bundle.width - shift, page.width) }
  own = badness(widths, page.target(widths, bundle.end == @bundles.size - 1))
  Ending { end: bundle.end, total: own + bundle.total }
}
