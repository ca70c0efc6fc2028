# spacing

This Stet package spaces several rows of timed symbols, as in music, dance notation or a cue sheet. Simultaneous symbols line up, longer durations get more room, and wide symbols never collide. It breaks the piece into lines, and makes room for signs that take no time, such as bar lines and clefs.

## An example

Add the package to a program with `stet add PATH/TO/THIS/FOLDER notation/spacing`. Then put this in src/main.stet, and run `stet run`.

```stet
import notation/spacing { Fraction, Options, Symbol, lay_out }

// A symbol that starts at beat/per_bar, and lasts until the next such beat.
fn note(beat: Int, per_bar: Int) -> Symbol {
  Symbol { start: Fraction(beat, per_bar), duration: Fraction(1, per_bar), left: 5, right: 5 }
}

fn main() {
  triplets = List.filled_by(6, beat => note(beat, 3))
  duplets = List.filled_by(4, beat => note(beat, 2))
  options = Options { unit_space: 100, breaks: [Fraction(1)], padding: 2 }
  layout = lay_out([triplets, duplets], 202, options)
  for places in layout.places {
    Console.print(places.map(place => "{place.line}:{place.x}").join(" "))
  }
}
```

It prints each symbol's line and position:

```text
0:5 0:63 0:144 1:5 1:63 1:144
0:5 0:104 1:5 1:104
```

The longer demo draws a song with lyrics, bar lines and clefs. Build it in this folder with `stet build demo/main.stet -o tmp/demo`, and run `tmp/demo > tmp/song.svg`.

## The call

`lay_out(rows, width, options)` takes rows of symbols, each row in any order. Times are exact `Fraction`s with positive denominators. Lengths are whole numbers from 0 to 2^32 - 1, in any unit that's too fine to see. A number that's out of range panics, so check outside input with `Length.of(n)` or `Denominator.of(n)`.

| Option | Meaning |
|-|-|
| `unit_space` | The ideal room for one unit of time, which decides how much goes on a line. |
| `breaks` | The times at which a new line may start. By default there are none. |
| `padding` | The least clear space between two symbols in a row, and beside a sign. The default is 0. |
| `last_line` | `:justified` (the default) fills the width, and `:natural` isn't stretched. |
| `signs` | Bar lines, clefs and the like, in any order of time. By default there are none. |
| `max_duration` | The limit on how long a line may last. By default there is none. |

In the result, `places[row][index]` has each symbol's `line` and `x`. Each of `lines` has its `start` and `end` times, its `width`, its `signs`, and its `columns`, one for each distinct start.

The call fails with the first of these that applies:

1. `BadSign` names a sign that stands in a row that doesn't exist.
2. `BadSymbol` names a negative duration, an end that doesn't fit in a `Fraction`, or two symbols of one row that start together. A chord is one symbol, and a second voice is another row.
3. `BadLimit` means that the limit is zero or less, even if the piece is empty.
4. `TooLong` names the first stretch that lasts longer than the limit and has no permitted break inside it.
5. `TooNarrow` gives the least width that's `needed`, over all choices of breaks that keep to the limit, and names a widest line of such a choice. `needed` may be more than any `Length`, so check it before you try again.

### Spacing and breaks

A gap's room grows as the square root of its time, so four times the duration gets twice the room. The breaks are chosen together, to keep every line close to its natural width. For one line to scroll along, ask for a very large width and a `:natural` last line.

With `max_duration: Fraction(4)`, every line lasts at most 4, silences included. So six equal bars are set as three and three, and eleven as four, four and three. The limit permits no break by itself.

A silence is any time in which no symbol starts and no sign stands. Usually only the last break in a silence counts, and none in the silence that ends the piece. Those that count in this way are the main breaks. A part of the piece that outlasts the limit and has no main break inside it is a sparse passage, and there every break counts. So to set a cue sheet a minute to a line, put each minute in `breaks`, and a minute with no cue gets an empty line. NOTES.md has the exact rules.

### Signs

A `Sign` has a time, the rows that it stands in, and a width for each of three forms. A form of width 0, which is the default, isn't shown. So you can give every bar a clef, and only those that start a line are shown.

```stet
bar_line = Sign { time: Fraction(1), rows: [0, 1], middle: 4, closing: 4 }
clef = Sign { time: Fraction(1), rows: [0], opening: 30 }
```

| Form | Shown on a line | Where |
|-|-|-|
| `opening` | that starts at its time | From the left edge, before all the columns |
| `middle` | that has its time strictly inside | After all that's earlier, and before the column of its time |
| `closing` | that ends at its time | Up to the right edge, after all the columns |

A line lists its signs from left to right, each with its `number` in your list, its `form`, its left edge `x` and its `width`. A sign never stretches, and symbols in other rows, such as lyrics, may reach past it. It permits no break, so put its time in `breaks` too.

## What's slow

A million symbols on ordinary pages take a second or two, with or without signs and a limit (bench/main.stet). These inputs take much longer, and most can take time that grows as the square of their size.

| What's slow | How to avoid it |
|-|-|
| Choosing among thousands of breaks on each line can take many seconds, even if they're in a silence. A piece that fits on one line skips this. | Permit breaks only at bar lines or beats. |
| Under a limit, that time usually grows only as the square root of the breaks on a line. But every line is tried where the longest would be squeezed, where rows overlap in turn with no shared beat, and in a silence. A million notes can then take over a minute. | Permit breaks only at bar lines or beats. |
| If signs make thousands of breaks too wide to take, or get the width refused, every line may be tried. A few such breaks cost little. | Leave those breaks out, or widen the page. |
| If every symbol collides, a line of 100,000 or pages of a million can take several seconds. So can thousands of rows that all collide at once. | Give the symbols more room, or use shorter lines and fewer rows. |

## What's proved

The exact statements are the claims on `lay_out` in spacing.stet, and their terms in src/rules.stet, src/sign_rules.stet and src/limit_rules.stet. This list uses two of those terms:

- A gap is the room between neighbors among a line's edges, its columns and its groups of signs.
- A collision is a symbol that touches the line's edge, or two things with only the padding between them: two symbols of a row, two signs, or a sign and a symbol of its rows.

Whenever the call returns a layout:

- No symbol, sign or limit has a fault that should have been refused.
- Symbols with the same start share a line and a position, and a later start is strictly to the right or on a later line. A line's columns are just its symbols' starts.
- Two symbols of a row on one line are at least the padding apart, and no symbol reaches past an edge.
- On a line, a gap is at most a unit wider than any that lasts as long or longer, unless a collision spans it and not the other.
- Every line has the width that you asked for, except that the last may be narrower if it's `:natural` or takes no time.
- The lines run from the earliest start or sign to the latest end or sign, and meet only at permitted breaks. Each symbol is on the line whose time it starts in.
- No line lasts longer than the limit, by exact arithmetic.
- Every line has a symbol or a sign's time, unless it starts inside a sparse passage. A sign at a line's end only counts for this if there's just one line.
- Each line shows exactly the signs that belong on it, at their own widths, in time order and inside its width. Opening signs begin at the left edge, and closing signs end at the right. Those of one time and form are in the order given, exactly the padding apart.
- A sign is at least the padding from any other sign, and from any symbol of its rows. Every symbol's position is on the proper side of it.

Whenever it fails:

- What `BadSign`, `BadSymbol` or `BadLimit` names has that fault. A bad sign or symbol is refused ahead of anything else, and a bad limit next.
- The stretch that `TooLong` names outlasts the limit, runs between permitted breaks or the piece's ends, and has no permitted break inside it. No layout of any width keeps the rules above.
- The width that `TooNarrow` needs is more than you asked for. No narrower layout keeps the rules above, however unevenly it's spaced, and the same call isn't refused at that width or a larger one.

It's also proved that a positive limit that the whole piece is within changes nothing. Making and adding fractions keeps their exact values, and a sum is only refused if no `Fraction` can hold it.

### What the proofs leave out

- They don't rule out a panic or an endless loop. Some indexes and sums are checked at run time.
- They don't show that the two sides of a collision had to be so close.
- The proofs that no other layout would do leave out two kinds, which `lay_out` never makes outside a sparse passage. One has an empty line, such as a last line with only the end of a held note. The other breaks ahead of a later break in the same silence, where that one is at a sign or would make the line too long. So `TooNarrow` may refuse your piece although one of these would fit.

## What's only tested

- Calls end without a panic, on times and lengths from the whole of their ranges (tests/extremes.tests) and on a million symbols (test/large_scores.sh).
- Room grows as the square root of time, and each gap is within a unit of its share if nothing collides (tests/proportion.tests). Giving every gap the same room would meet the proofs.
- On a line of up to 1,000 columns and signs, the most squeezed gaps are as wide as they can be. A longer line may be less even, but a crowded bar is spaced the same there as on its own (tests/long_lines.tests).
- No other choice of the breaks that count is better balanced, no line is squeezed to under half if it could be broken into parts that fit, and a `:natural` last line is no wider or narrower than it should be (tests/balance.tests and tests/full_model.tests).
- Of two choices that tie, the one with the longer line first is taken (tests/ties.tests).
- Passing over most lines under a limit never changes the choice (src/breaking.tests), and a limit or a few blocked breaks add little time (test/waits.sh).
- A piece that fits on one line at its natural width, within the limit, isn't broken. The gap between a sign and its column gets only what collisions force (tests/full_model.tests).
- A bad sign is named ahead of a bad symbol, `TooLong` names the first such stretch, and `TooNarrow` names a widest line of a narrowest choice.
- Fractions are in lowest terms, which `==` relies on.
