// Times the package on large scores.
import random
import spacing { Fraction, Options, Sign, Symbol }
import ./timing { Tuplets, time_call }

const orchestra = Tuplets { seed: 1, most_parts: 6, left: 500, right: 2000 }

// Rows that take turns, so that every column is under a rod and the line never comes apart.
fn hocket(row_count: Size, symbols_each: Size, widest: Int) -> List<List<Symbol>> {
  var rng = random.new(2), rows = List<List<Symbol>>()
  for turn in 0..row_count {
    var row = List<Symbol>()
    for at in 0..symbols_each {
      start = Fraction(at * row_count + turn, 16)
      row.push(Symbol {
        start,
        duration: Fraction(1, 16),
        right: widest / 2 + rng.below(widest / 2),
      })
    }

    rows.push(row)
  }

  rows
}

// Two rows that take turns with ever wider symbols, so that their collisions settle one by one.
fn swell(symbols_each: Size) -> List<List<Symbol>> {
  [0, 1].map(turn => List.filled_by(symbols_each, at => {
    Symbol {
      start: Fraction(2 * at + turn, 16),
      duration: Fraction(1, 16),
      right: 9000 + at - 10 * turn,
    }
  }))
}

// A bar line and a clef at every bar, in every row.
fn bar_signs(row_count: Size, bars: Size) -> List<Sign> {
  rows = List.filled_by(row_count, row => row)
  var signs = List<Sign>()
  for bar in 0..bars {
    signs.push(Sign { time: Fraction(bar), rows, opening: 3000 })
    signs.push(Sign { time: Fraction(bar + 1), rows, middle: 400, closing: 400 })
  }

  signs
}

fn four_bars(options: Options) -> Options { Options { ..options, max_duration: Fraction(4) } }

fn report(name: Str, rows: [List<Symbol>], width: Int, options: Options) {
  (outcome, elapsed) = time_call(rows, width, options)
  answer = match outcome {
    :laid_out(layout) => "on {layout.lines.size.with_noun("line")}"
    :too_narrow(problem) => "need {problem.needed}, found"
  }

  symbols = rows.sum(row => row.size).with_noun("symbol")
  Console.print("{name}: {symbols} {answer} in {elapsed.ms()} ms")
}

fn main() {
  pages = Options { unit_space: 8000, breaks: List.filled_by(2500, bar => Fraction(bar)) }
  scroll = Options { ..pages, last_line: :natural }
  score = orchestra.rows(30, 2500)
  report("orchestra on pages", score, 200_000, pages)
  report("orchestra on one line", score, 0xffff_ffff, scroll)
  report("orchestra on a few long lines", score, 20_000_000, pages)
  report("orchestra in fours on pages", score, 200_000, four_bars(pages))
  report("orchestra in fours on the widest page", score, 0xffff_ffff, four_bars(scroll))
  report("two rows in turn", hocket(2, 50_000, 20_000), 0xffff_ffff, scroll)
  report("two rows that swell", swell(50_000), 0xffff_ffff, scroll)
  report("thirty rows in turn", hocket(30, 1000, 2_000_000), 0xffff_ffff, scroll)

  signed = Options { ..pages, signs: bar_signs(30, 2500) }
  report("orchestra with signs on pages", score, 200_000, signed)
  report("orchestra with signs on one line", score, 0xffff_ffff, Options {
    ..signed,
    last_line: :natural,
  })

  // Short bars are the most work for the signs. One huge sign is a break to avoid, and one huge
  // symbol decides the width needed, but neither should slow the search over all the other bars.
  var solo = orchestra.rows(1, 70_000)
  var bars = Options { unit_space: 8000, breaks: List.filled_by(70_000, bar => Fraction(bar)) }
  report("solo on pages", solo, 200_000, bars)
  bars.signs = bar_signs(1, 70_000)
  report("solo with signs on pages", solo, 200_000, bars)
  report("solo with signs in fours", solo, 200_000, four_bars(bars))
  bars.signs[130_000].opening = 1_000_000
  report("solo with a huge sign", solo, 200_000, bars)
  report("solo with a huge sign in fours", solo, 200_000, four_bars(bars))
  solo[0][900_000].right = 1_000_000_000
  report("solo with a huge symbol", solo, 200_000, bars)
  report("solo with a huge symbol in fours", solo, 200_000, four_bars(bars))
}
