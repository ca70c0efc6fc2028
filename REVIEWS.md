# Reviews

## 2027-01-09, after the limit on a line's time

I called `lay_out` at 99a9b68 from a program that isn't committed, and found two bugs. I tried:

- 20,000 random pieces with signs, limits, tuplets and unsorted rows, against a model of my own. Refusals, total strain, widths and positions agreed. The one exception was a column on a line that takes no time, where my model didn't share out the slack.
- 40,000 pieces with times and lengths from the ends of their ranges. None panicked or hung.
- Pieces of equal bars, which have many ties, and sparse cue sheets.
- Large inputs, timed with a limit and without: a million notes, 200,000 cues timed in nanoseconds, 100,000 rows, crowded lines, and breaks that wide signs block. I also ran the benchmark and the demo.

Unless it says otherwise, each input below is as in the ticket's cases. It has one row, a unit space of 100, a padding of 2 and a justified last line. Its notes run end to end from 0, last 1 and reach 5 to each side, with a break permitted at each.

### Bug 1: the longer line often loses a tie

NOTES.md says that "of two lines that tie, the longer wins". Lines of the same lengths in another order have exactly the same total strain, so in a piece of equal bars the long lines should come first.

| Notes | Width | Limit | Right lines | The program's lines |
|-|-|-|-|-|
| 11 | 1000 | 4 | 4, 4, 3 | 3, 4, 4 |
| 14 | 450 | 4 | 4, 4, 3, 3 | 4, 3, 4, 3 |
| 15 | 805 | 4 | 4, 4, 4, 3 | 3, 4, 4, 4 |
| 18 | 450 | none | 5, 5, 4, 4 | 4, 5, 5, 4 |

At a width of 805, the 11 notes do get 4, 4, 3. So on a lead sheet the short line moves about as the page's width changes, and puts each four-bar phrase after it across two lines. With 5 to 40 notes at widths of 450, 605, 805 and 1000, a limit of 4 put a shorter line ahead of a longer one in 76 of the 144 calls. It happens with bar lines and clefs too.

### Bug 2: a limit of four bars can make a million-symbol score 50 times slower

The ticket says that "a limit of four bars shouldn't make a million-symbol score much slower". README.md admits to "about four times as long" for a million notes on the widest page with a break permitted at each. But it has no such bound, and grows with the notes in a bar.

The input is a million notes that each last 1/n, with a width of 2^32 - 1 and a `:natural` last line. Both calls should take a few seconds.

| n | No limit | A limit of 4 |
|-|-|-|
| 16 | 1.8 s | 10 s |
| 64 | 1.7 s | 34 s |
| 192 | 1.6 s | 82 s |

A score like the benchmark's, in 30 rows with a break at every start, goes from 0.4 s to 2.8 s on that page. The limit cost nothing with breaks only at bar lines, and little or nothing at a width of 1000.

### For the owner to decide

README.md or NOTES.md names each of these gaps, so I don't count them as bugs.

1. **A sparse cue sheet is refused, though the ticket asks for a minute to a line "however little is in them".** Cues at 0, 50 and 130, with breaks at 60 and 120 and a limit of 60, get `TooLong` from 0 to 120. It takes a sign at each minute to set them.
2. **Permitting one more break can turn a layout into a refusal.** Cues at 0 and 90 that each last 10, with a limit of 60 and a break at 60, are set from 0 to 60 and from 60 to 100. Permit a break at 90 too, and they get `TooLong` from 0 to 90. The same lines would still keep to the limit, and neither is empty. Your ruling that only a silence's last break counts was about a sign that won't fit.
3. **No break counts after the last start, unless a sign follows it before the piece's end.** One note from 0 to 8, with a break at 4, a final bar line at 8 and a limit of 4, gets `TooLong`. README.md's "under one long symbol, only the last counts" reads as if that break would count.
4. **Many silent bars are slow even when they aren't refused.** One note and 20,000 signs that are never shown, one at each whole time with a break, take 13 s at a width of 8000. With a limit of 4 they take 17 ms. These are the signs that README.md recommends for a cue sheet.
