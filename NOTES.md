# Notes

## Open questions
None.

## Rules that must always hold
1. Symbols that start together are at the same position, on the same line.
2. A symbol that starts later is strictly to the right, or on a later line.
3. Symbols in one row never overlap.
4. Within a line, equal time gaps get equal space, and a longer gap gets no less, give or take one unit, unless a collision forces one wider. A gap is between neighboring columns, signs or edges, and a collision that spans both gaps forces neither.
5. Lines break only where I allowed it.
6. Nothing sticks out of the width that I asked for.
7. I'm only told that the width is too narrow if no layout fits in it, with signs or without. A layout has to keep to my limit, if I gave one.
8. Every line fills the width, except for a last line that's natural or takes no time.
9. Each line shows exactly the signs that belong on it, in time order and inside its width.
10. A sign never overlaps another sign, or a symbol in its rows.
11. No line lasts longer than my limit.
12. A limit only affects where the lines break, and one that the whole piece is within changes nothing.
13. I'm only told that a stretch is too long if I permitted no break inside it.
14. Of two choices of breaks that tie, I get the one with the longer line at the first place where they differ. Choices whose lines have the same strains in another order always tie, even if one stretches a line and the other squeezes it. Other totals are compared with each strain worked out to about 15 places.
15. On a line of up to 1,000 columns and signs, the most squeezed gap is as wide as it can be, then the next, and so on. So where two rows' wide symbols overlap, the gap that they share takes all the extra room. For that size only middle signs count, and those of one time count as one. A longer line may be less even, but only where several rows' collisions interlock for 200 or more columns and signs. Slack that two parts of it could share then goes to the earlier one.

## Other rules

### Breaks
- Only some of the permitted breaks count. A main break is the last one that's after one start and no later than the next, and it always counts. Any sign's time is like a start for this, except at the piece's end, even if the sign is never shown or won't fit. Where two neighboring main breaks, or the piece's ends, are further apart than the limit, the time between them is a sparse passage. Every permitted break strictly inside it counts too, as a fallback break. No other break counts.
- Of the choices that keep to the limit, the breaks give the least total of the lines' squared strains. A stretched line's strain is the logarithm of its width over its natural width. A squeezed line's is the same, but counts only the room beyond its least width. One unit is added to both sides of each ratio. But a piece that's within the limit, and fits on one line at its natural width, isn't broken. And a line is only squeezed to under half its natural width if it can't be broken into parts that fit.
- A line's natural width counts each gap rounded up, and the signs that it would show.
- A line may break while a symbol is still sounding.
- A break can make a line wider, and so can a limit that forces one.

### Gaps
- Only the gaps between neighbors have to get equal space. So a beat that another row subdivides is wider than one that no row does.
- A silence belongs to the gap that it's in, so a symbol's end never makes a column.
- Time gaps are measured to 2^-60 of a unit, rounded up, when they're given their room. Which symbols start together is always exact.
- Positions are rounded to the nearest unit, and halves up. So a gap is its share rounded either way, and of two gaps whose shares are within a unit, the shorter may get a unit more. A gap between columns is at least one unit, however short its time.
- A line whose start and end are the same instant has nothing to stretch, and is only as wide as its symbols and signs. It shows both their opening and their closing forms.

### Signs
- The time before a sign is spaced up to its left edge, and the time after it from its right edge. The gap between a sign and the column of its own time gets only what collisions force. If one collision spans it, the gaps that take time get the room. If two overlap on just that gap, it takes the room that they share.
- A column may be on a sign's edge, but never inside it.
- A form of width 0 takes no room and splits no gap.
- A sign may stand in no row, or name one twice. A sign in a row that doesn't exist is refused even if it would never be shown, and the first such sign is the one that's named.
- Signs make a piece even if it has no symbols.
