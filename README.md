# spacing

A Stet package that spaces several rows of timed symbols, as in music, dance notation or a cue sheet. Simultaneous symbols line up, longer durations get more room, and wide symbols never collide.

Add it to a program with `stet add PATH/TO/THIS/FOLDER notation/spacing`.

```stet
import notation/spacing { Fraction, Options, Symbol, lay_out }

// A symbol that starts at beat/per_bar, and lasts until the next such beat.
fn note(beat: Int, per_bar: Int) -> Symbol {
  Symbol { start: Fraction(beat, per_bar), duration: Fraction(1, per_bar), left: 5, right: 5 }
}

fn main() {
  triplets = List.filled_by(6, beat => note(beat, 3))
  duplets = List.filled_by(4, beat => note(beat, 2))
  options = Options { unit_space: 100, breaks: [Fraction(1)], padding: 2 }
  layout = lay_out([triplets, duplets], 202, options)
  for places in layout.places {
    Console.print(places.map(place => "{place.line}:{place.x}").join(" "))
  }
}
```

That prints each symbol's line and position:

```text
0:5 0:63 0:145 1:5 1:63 1:145
0:5 0:104 1:5 1:104
```

demo/main.stet is a longer program, which sets a song with lyrics and prints an SVG picture. Build it with `stet build demo/main.stet -o tmp/demo`, and run `tmp/demo > tmp/song.svg`.

## The call

`lay_out(rows, width, options)` takes rows of `Symbol { start, duration, left, right }`, each row in any order. Times are exact `Fraction`s. Lengths are whole numbers from 0 to 2^32 - 1 in a unit of your choice, so pick one that's too fine to see. A length outside that range is a bug in the caller and panics, so check one from outside with `Length.of(n)`.

| Option | Meaning |
|-|-|
| `unit_space` | The room that a gap of one unit of time would ideally get. It decides how much goes on a line. |
| `breaks` | The times at which a new line may start, such as bar lines. By default there are none. |
| `padding` | The least clear space between two symbols in a row. The default is 0. |
| `last_line` | `:justified` (the default) fills the width, and `:natural` isn't stretched. With a very large width, `:natural` gives one line to scroll along. |

In the result, `places[row][index]` has each symbol's `line` and `x`. Each of `lines` has its `start` and `end` times, its `width`, and its `columns`, with a `time` and an `x` for each distinct start.

It fails with `TooNarrow`, whose `needed` is the least width that would do, or with `BadSymbol`, if a duration is negative, an end doesn't fit in a `Fraction`, or two symbols in one row start together.

## How it spaces

Neighboring columns are joined by springs that grow as the square root of the time between them, so four times the duration gets twice the room. Rods of fixed length keep a row's symbols apart and inside the line, and may pass over other rows' columns. Each line is pulled to its width with one force, and the springs under a rod share its length. The breaks are chosen together, to keep all the lines close to their natural widths.

A million symbols in 30 rows take about a second on ordinary pages (bench/main.stet). Choosing breaks takes time in proportion to the number permitted times the columns on a line, so that score takes about 3 s on seven very long lines. The slowest case that we know per symbol is one line on which every symbol collides, at about 5 s for 100,000.

## What's proved

Whenever `lay_out` returns a layout (src/rules.stet has the exact statements):

- Symbols with the same start share a line and a position, and a later start is strictly to the right or on a later line.
- Any two symbols of a row that are on one line have at least the padding between them.
- If the time gaps between two pairs of neighboring columns on a line are equal, one is at most a unit wider than the other, unless a collision spans it. That means two symbols of a row with only the padding between them, or a symbol that touches the line's edge.
- Lines meet only at permitted breaks, and each symbol is on the line whose time it starts in.
- No symbol reaches past an edge of its line, and no line is wider than was asked for. That the chosen breaks leave each line enough room is checked on every call.

## What's only tested

- That a layout is returned whenever the symbols are valid and one fits, and that `needed` is exact.
- That lines fill the width, and have no columns but the symbols' starts.
- That longer gaps get more room, and that a gap under a collision couldn't give a unit to one that's squeezed harder.
- That no other choice of breaks is better balanced.
- Adding fractions, and reducing them to lowest terms.
