# Reviews

## 2027-01-09, after the limit on a line's time

I called `lay_out` at 99a9b68 from a program that isn't committed, and found two bugs. I tried:

- 20,000 random pieces with signs, limits, tuplets and unsorted rows, against a model of my own. Refusals, total strain, widths and positions agreed. The one exception was a column on a line that takes no time, where my model didn't share out the slack.
- 40,000 pieces with times and lengths from the ends of their ranges. None panicked or hung.
- Pieces of equal bars, which have many ties, and sparse cue sheets.
- Large inputs, timed with a limit and without: a million notes, 200,000 cues timed in nanoseconds, 100,000 rows, crowded lines, and breaks that wide signs block. I also ran the benchmark and the demo.

Unless it says otherwise, each input below is as in the ticket's cases. It has one row, a unit space of 100, a padding of 2 and a justified last line. Its notes run end to end from 0, last 1 and reach 5 to each side, with a break permitted at each.

### Bug 1: the longer line often loses a tie

NOTES.md says that "of two lines that tie, the longer wins". Lines of the same lengths in another order have exactly the same total strain, so in a piece of equal bars the long lines should come first.

| Notes | Width | Limit | Right lines | The program's lines |
|-|-|-|-|-|
| 11 | 1000 | 4 | 4, 4, 3 | 3, 4, 4 |
| 14 | 450 | 4 | 4, 4, 3, 3 | 4, 3, 4, 3 |
| 15 | 805 | 4 | 4, 4, 4, 3 | 3, 4, 4, 4 |
| 18 | 450 | none | 5, 5, 4, 4 | 4, 5, 5, 4 |

At a width of 805, the 11 notes do get 4, 4, 3. So on a lead sheet the short line moves about as the page's width changes, and puts each four-bar phrase after it across two lines. With 5 to 40 notes at widths of 450, 605, 805 and 1000, a limit of 4 put a shorter line ahead of a longer one in 76 of the 144 calls. It happens with bar lines and clefs too.

### Bug 2: a limit of four bars can make a million-symbol score 50 times slower

The ticket says that "a limit of four bars shouldn't make a million-symbol score much slower". README.md admits to "about four times as long" for a million notes on the widest page with a break permitted at each. But it has no such bound, and grows with the notes in a bar.

The input is a million notes that each last 1/n, with a width of 2^32 - 1 and a `:natural` last line. Both calls should take a few seconds.

| n | No limit | A limit of 4 |
|-|-|-|
| 16 | 1.8 s | 10 s |
| 64 | 1.7 s | 34 s |
| 192 | 1.6 s | 82 s |

A score like the benchmark's, in 30 rows with a break at every start, goes from 0.4 s to 2.8 s on that page. The limit cost nothing with breaks only at bar lines, and little or nothing at a width of 1000.

### For the owner to decide

README.md or NOTES.md names each of these gaps, so I don't count them as bugs.

1. **A sparse cue sheet is refused, though the ticket asks for a minute to a line "however little is in them".** Cues at 0, 50 and 130, with breaks at 60 and 120 and a limit of 60, get `TooLong` from 0 to 120. It takes a sign at each minute to set them.
2. **Permitting one more break can turn a layout into a refusal.** Cues at 0 and 90 that each last 10, with a limit of 60 and a break at 60, are set from 0 to 60 and from 60 to 100. Permit a break at 90 too, and they get `TooLong` from 0 to 90. The same lines would still keep to the limit, and neither is empty. Your ruling that only a silence's last break counts was about a sign that won't fit.
3. **No break counts after the last start, unless a sign follows it before the piece's end.** One note from 0 to 8, with a break at 4, a final bar line at 8 and a limit of 4, gets `TooLong`. README.md's "under one long symbol, only the last counts" reads as if that break would count.
4. **Many silent bars are slow even when they aren't refused.** One note and 20,000 signs that are never shown, one at each whole time with a break, take 13 s at a width of 8000. With a limit of 4 they take 17 ms. These are the signs that README.md recommends for a cue sheet.

## 2027-01-09, a second look, mostly at crowded lines

I called `lay_out` at f31f81f from a separate project that added the package as README.md says, and found one small bug. The code hasn't changed since the review above, so its two bugs still stand. I tried:

- 4,000 crowded pieces of up to eight rows, with signs and symbols that take no time, against a model of my own for sharing out a line. On all 5,681 lines that take time, each column was its exact position rounded.
- 4,000 scores, each changed in six ways that shouldn't move anything: shifting the times, making them four times as long with half the unit space, shuffling the rows' symbols and the breaks, repeating the rows, permitting only the breaks that were taken, and setting the limit to the longest line's time. Nothing moved.
- About 6,000 crowded lines of 150 to 1,000 columns, against a copy of the package that never trades evenness for speed. Those of tuplets, or of notes played a little off the beat, all agreed. Some whose rows take turns didn't, which is the bug.
- The time taken by crowded lines and pages, and by one break that a sign blocks. I also ran the benchmark and `stet release`, which passes.

### Bug 3: a crowded line of just over 200 columns can be spaced unevenly

SPEC.md lets a gap be wider than its equals only if a collision forces it. The exception in NOTES.md is for collisions that "interlock for thousands of columns", and README.md calls those "very long lines". But it happens on a line of 14 bars.

There are 224 notes in 12 rows that take turns. Note i, from 0, is in row i mod 12, starts at i/16, lasts 1/16, and reaches 0 to the left and 1000 + (i² mod 31) to the right. The unit space is 100 and the width is 19476, with no padding, breaks or signs.

| | Notes 211 to 216 | Their five equal gaps |
|-|-|-|
| Right | 17466, 17616, 17766, 17917, 18067, 18205 | 150, 150, 151, 150, 138 |
| The program | 17466, 17627, 17788, 17948, 18109, 18205 | 161, 161, 160, 161, 96 |

The right answer is my model's. Nothing overlaps in it, and it has the same width and the same narrowest gap, so no collision forces the 161s. In all, 72 of the notes are out of place. The same pattern goes wrong with as few as 210 notes, and so did 15 of 40 lines of 256 columns in 16 rows, with random reaches from 9,000 to 10,000. It's only a matter of looks, and I saw it only where rows take turns with symbols of nearly one width.

### For the owner to decide

These go on from the list above.

5. **One blocked break can cost over a minute.** README.md warns of this "if thousands of bars would" fit on a squeezed line, which sounds rare. But symbols reach 0 by default, and then it holds on any page with the fine unit that README.md recommends. Take 50,000 such cues that each last 1, with a break at each, a unit space of 8000 and a width of 200,000. They take 0.3 s. Add one sign in their row at 49,990, 300,000 wide opening and 400 middle, and they take 72 s. With 20,000 cues it's 16 s, or 0.13 s if they reach 500 to each side.
6. **Crowded scores take longer than README.md's figures.** Both inputs are like bug 3's, in 30 rows. With 100,000 notes that reach 99,000 + (i² mod 997), one `:natural` line takes 7 s, against "up to about 3 s". With a million that reach 9,900 + (i² mod 97), a break at each bar and a width of 66,000, the pages take 9 s, against "about a second". The benchmark met README.md's figures on the same machine.
