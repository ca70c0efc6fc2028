# spacing

A Stet package that spaces several rows of timed symbols, as in music, dance notation or a cue sheet. Simultaneous symbols line up, longer durations get more room, and wide symbols never collide. It also makes room for signs that take no time, such as bar lines and clefs.

Add it to a program with `stet add PATH/TO/THIS/FOLDER notation/spacing`.

```stet
import notation/spacing { Fraction, Options, Symbol, lay_out }

// A symbol that starts at beat/per_bar, and lasts until the next such beat.
fn note(beat: Int, per_bar: Int) -> Symbol {
  Symbol { start: Fraction(beat, per_bar), duration: Fraction(1, per_bar), left: 5, right: 5 }
}

fn main() {
  triplets = List.filled_by(6, beat => note(beat, 3))
  duplets = List.filled_by(4, beat => note(beat, 2))
  options = Options { unit_space: 100, breaks: [Fraction(1)], padding: 2 }
  layout = lay_out([triplets, duplets], 202, options)
  for places in layout.places {
    Console.print(places.map(place => "{place.line}:{place.x}").join(" "))
  }
}
```

That prints each symbol's line and position:

```text
0:5 0:63 0:144 1:5 1:63 1:144
0:5 0:104 1:5 1:104
```

demo/main.stet is a longer program, which sets a song with lyrics, bar lines and clefs, and prints an SVG picture. Build it with `stet build demo/main.stet -o tmp/demo`, and run `tmp/demo > tmp/song.svg`.

## The call

`lay_out(rows, width, options)` takes rows of `Symbol { start, duration, left, right }`, each row in any order. Times are exact `Fraction`s, whose denominators have to be positive. Lengths are whole numbers from 0 to 2^32 - 1 in a unit of your choice, so pick one that's too fine to see. A length or a denominator that's out of range is a bug in the caller and panics, so check one from outside with `Length.of(n)` or `Denominator.of(n)`.

| Option | Meaning |
|-|-|
| `unit_space` | The room that a gap of one unit of time would ideally get. It decides how much goes on a line. |
| `breaks` | The times at which a new line may start, such as bar lines. By default there are none. |
| `padding` | The least clear space between two symbols in a row, and beside a sign. The default is 0. |
| `last_line` | `:justified` (the default) fills the width, and `:natural` isn't stretched. With a very large width, `:natural` gives one line to scroll along. |
| `signs` | Bar lines, clefs and the like, in any order of time. By default there are none. |
| `max_duration` | The longest time that a line may last, such as `Fraction(4)`. The default is `none`, for no limit. |

In the result, `places[row][index]` has each symbol's `line` and `x`. Each of `lines` has its `start` and `end` times, its `width`, its `columns`, with a `time` and an `x` for each distinct start, and its `signs`.

It fails with:

- `TooNarrow`, whose `needed` is the least width that would do, over all choices of breaks that keep to the limit. Its `start` and `end` are those of a widest line in such a choice. `needed` may be more than any `Length`, so check it before you try again.
- `BadSymbol`, if a duration is negative, an end doesn't fit in a `Fraction`, or two symbols in one row start together. A chord is one symbol, and a second voice is another row.
- `BadSign`, with the `number` of a sign that stands in a `row` that doesn't exist.
- `BadLimit`, with the `limit`, if `max_duration` is zero or less.
- `TooLong`, if no choice of breaks keeps to the `limit`. Its `start` and `end` are those of the first stretch that lasts longer and has no permitted break inside it.

A bad sign is named first, then a bad symbol, a bad limit, a stretch that's too long, and last the width.

## Limiting a line's time

With `max_duration: Fraction(4)`, no line lasts longer than 4 from its `start` to its `end`, silences included. That goes for the last line too, so a piece that would fit on one line may be broken. The best balanced of the choices that keep to the limit is taken, so six equal bars are set as three and three, or as four and two if the last line is `:natural`. Of choices that tie, the one with the longer line first is taken, so eleven are set as four, four and three.

The limit permits no break. Of several breaks in one silence or under one long symbol, usually only the last counts, but they all do if that would leave a stretch that's longer than the limit. So to set a sparse cue sheet a minute to a line, just put each minute in `breaks`. A minute with no cue gets an empty line.

## Signs

A `Sign` has a `time`, the `rows` that it stands in, and a width for each of its three forms. A form of width 0, which is the default, isn't shown.

```stet
bar_line = Sign { time: Fraction(1), rows: [0, 1], middle: 4, closing: 4 }
clef = Sign { time: Fraction(1), rows: [0], opening: 30 }
```

| Form | Shown on a line | Where |
|-|-|-|
| `opening` | that starts at its time | From the left edge |
| `middle` | that has its time strictly inside | After all that's earlier, and before the column of its time |
| `closing` | that ends at its time | Up to the right edge |

So give every bar a clef, and only those that start a line are shown. A line's `signs` are listed from left to right, each with its `number` in your list, its `form`, its left edge `x` and its `width`.

Signs of one time and form stand in the order that you gave, exactly the padding apart. A sign keeps the padding from other signs and from the symbols of its rows, while other rows, such as lyrics, may reach past it. It never stretches, and splits a gap as a column does. The piece runs from the earliest start or sign to the latest end or sign.

A sign permits no break, so put its time in `breaks` too. Of several breaks with no start or sign between them only the last counts, unless the limit needs the others. Bar lines let silent bars spread over lines even with no limit.

## How it spaces

Neighboring columns are joined by springs that grow as the square root of the time between them, so four times the duration gets twice the room. Rods of fixed length keep a row's symbols apart and inside the line, and may pass over other rows' columns. Each line is pulled to its width with one force, and the springs under a rod share its length. Signs are cut out of the line while it's pulled, and then put back. Only then are the positions rounded. The breaks are chosen together, to keep all the lines close to their natural widths.

On a line of up to 1,000 columns and signs, the most squeezed gap is as wide as it can be, then the next, and so on. From 1,001, a line on which the rows' collisions interlock may be a little less even, to keep it fast.

A million symbols in 30 rows take about a second on ordinary pages (bench/main.stet), and a bar line and a clef at every bar add a tenth to a third. A limit of four bars adds nothing, if the breaks are at bar lines. If every symbol collides, one line of 100,000 can take about 5 s, and so can pages of a million. The most crowded lines of 1,000 columns take under 0.1 s each. Three things can take time that grows as the square of their size:

- Choosing breaks takes the number permitted times the columns on a line. That score takes about 3 s on seven very long lines, but 20,000 columns on two lines, with a break permitted at each, take about 15 s. A piece that fits on one line skips this, and a limit usually does too, as below. Breaks with no column between them count like columns here.
- Thousands of rows can be slow if they all collide at once. 8,000 rows that each reach to the line's edge take about 10 s.
- A break that a sign makes too wide to take costs about one more pass over what would fit on a fully squeezed line, so a few add little (bench/waits.stet). But if thousands of breaks are blocked, or signs get the width refused, every such line may be tried. 10,000 silent bars whose signs have no middle form take about 5 s to be refused.

A limit's cost depends on how many breaks are permitted within it. If even the longest lines that it allows fit the page at their natural widths, most of them are never tried, and the time grows about as the square root of that number, or less. A million notes with a break permitted at each take 1 s with no limit. With 768 to a line they take 2 s, or 3.5 s if the last line is justified, and with 9,600 to a justified line, 11 s. But every line is tried, at about 70 s for those lines of 768, in three places:

- Where the longest lines would have to be squeezed.
- Where rows take turns, and their symbols overlap from one row to the next without a pause. A beat that the rows share ends that.
- In a silence.

To avoid all of these, permit breaks only at bar lines or beats.

## What's proved

The exact statements are the claims on `lay_out`, and the terms in src/rules.stet and src/sign_rules.stet. Whenever it returns a layout:

- None of the symbols has a fault that `BadSymbol` covers, and every sign's rows exist.
- Symbols with the same start share a line and a position, and a later start is strictly to the right or on a later line.
- Any two symbols of a row that are on one line have at least the padding between them.
- On a line, a gap is at most a unit wider than any gap that lasts as long or longer, unless a collision spans it and not the other. A gap is between neighbors among the line's edges, its columns and its groups of signs. A collision is a symbol that touches the line's edge, or only the padding between two symbols of a row, two signs, or a sign and a symbol of its rows. That they had to be so close isn't proved.
- Lines meet only at permitted breaks, and each symbol is on the line whose time it starts in. The first line starts at the earliest start or sign, and the last ends at the latest end or sign.
- No line lasts longer than `max_duration`, by exact arithmetic.
- A line is only empty if it starts inside a sparse passage, which is a part of the piece that lasts longer than the limit and has no silence's last break inside it. Any other line has a symbol or the time of a sign. A sign at a line's end doesn't count for this, unless it's the only line.
- A line's columns are just its symbols' starts.
- Each line shows exactly the signs that belong on it, at their own widths, in time order and inside its width. Those of one time and form are in the order given, exactly the padding apart. Opening signs begin at the left edge, and closing signs end at the right.
- A sign has at least the padding between it and any other sign, or any symbol of its rows. Every symbol's position is on the proper side of it.
- No symbol reaches past an edge of its line. Every line has exactly the width that was asked for, except that the last may be narrower if it's `:natural` or takes no time.

Whenever it fails:

- With `TooNarrow`, `needed` is more than the width that was asked for, and is the least that would do. No narrower layout keeps the rules above, however unevenly it's spaced. The same call isn't refused at `needed` or any larger width.
- With `BadSymbol` or `BadSign`, what it names has the fault that it gives. No other failure is given while there's such a fault.
- With `BadLimit`, it gives your limit, which is zero or less. Every such limit is refused this way, unless a sign or a symbol is.
- With `TooLong`, the stretch that it names lasts longer than your limit, and runs between permitted breaks or the piece's ends. You permitted no break inside it. No layout of any width keeps the rules above.

The proofs that no other layout would do leave out two kinds, which `lay_out` never makes outside a sparse passage. So `TooNarrow` may refuse your piece although one of these would fit:

- One with an empty line, such as a last line with only the end of a held note and the final bar line.
- One that breaks in a silence ahead of a later break there, if the later one is at a sign or would make the line too long. A silence is any time in which no symbol starts and no sign stands.

A positive limit that the whole piece is within gives the same layout, or the same failure, as no limit.

Making and adding fractions keeps their exact values, and a sum is only refused if no `Fraction` can hold it.

The proofs are about calls that return or fail. They don't rule out a panic or an endless loop. Some indexes and sums are checked at run time, and would panic if they were out of range.

## What's only tested

- That a call doesn't panic and does end, with times and lengths from the whole of their ranges (tests/extremes.tests) and with a million symbols (test/large_scores.sh).
- How much more room a longer gap gets, which goes by the square root of its time. Giving every gap the same room would meet the proofs.
- That every gap is within a unit of its share if no symbols would collide there (tests/proportion.tests), that the most squeezed gaps of a line of up to 1,000 columns are as wide as they can be, and that a crowded bar is spaced the same on a long line as on a short one (tests/long_lines.tests).
- That no other choice of breaks that keeps to the limit is better balanced, that a line isn't squeezed to under half if it can be broken into parts that fit, and how wide a `:natural` last line is. Separate models judge these (tests/balance.tests and tests/full_model.tests). Of several breaks in one silence, only the last counts as a choice, except in a sparse passage.
- That passing over most of the lines within a limit never changes the choice (src/breaking.tests). That the chosen lines fit is proved.
- That a limit and a few blocked breaks add little to the time (test/waits.sh).
- That of two choices with the same strains, the one with the longer line first is taken (tests/ties.tests).
- That the gap between a sign and the column of its time gets only what collisions force, and that a piece that fits on one line at its natural width, and is within the limit, isn't broken (tests/full_model.tests).
- That `TooNarrow` names a widest line of a narrowest choice of breaks, and that `TooLong` names the first stretch that's too long.
- That fractions are in lowest terms, which `==` relies on.
