# Notes

## Open questions
None.

## Rules that must always hold
1. Symbols that start together are at the same position, on the same line.
2. A symbol that starts later is strictly to the right, or on a later line.
3. Symbols in one row never overlap.
4. Within a line, equal time gaps get equal space, and a longer gap gets no less, give or take one unit, unless a collision forces one wider. A gap is between neighboring columns, signs or edges, and a collision that spans both gaps forces neither.
5. Lines break only where I allowed it.
6. Nothing sticks out of the width that I asked for.
7. I'm only told that the width is too narrow if no layout fits in it, with signs or without. A layout has to keep to my limit, if I gave one.
8. Every line fills the width, except for a last line that's natural or takes no time.
9. Each line shows exactly the signs that belong on it, in time order and inside its width.
10. A sign never overlaps another sign, or a symbol in its rows.
11. No line lasts longer than my limit.
12. A limit that the whole piece is within changes nothing.
13. I'm only told that a stretch is too long if I permitted no break inside it.
14. Of two choices of breaks that tie, I get the one with the longer line first.
15. On a line of up to 1,000 columns and signs, the most squeezed gap is as wide as it can be, then the next, and so on.

## Other rules
- A line lasts from its start time to its end time, silences included, and may last exactly the limit. That goes for the last line too, and the comparison is exact. The limit only affects where the lines break.
- A limit of zero or less is refused, even for a piece that's empty or takes no time. Faults are named in this order: a sign, a symbol, such a limit, a stretch that's too long, and the width.
- A line shows the opening forms of the signs at its start time, the middle forms of those strictly inside its time, and the closing forms of those at its end time. So a line that takes no time shows both the opening and the closing forms. A form of width 0 isn't shown, takes no room and splits no gap.
- Signs of one time and form stand in the order given, exactly the padding apart. Opening signs begin at the left edge, before all the columns, and closing signs end at the right edge, after them all. A middle sign comes after the columns and signs of earlier times, and before the other columns. A column may be on a sign's edge, but never inside it.
- A sign keeps at least the padding from the line's other signs, and from the symbols of its rows. Other symbols may reach past it.
- Signs never stretch. The time before one is spaced up to its left edge, and the time after it from its right edge. The gap between a sign and the column of its own time gets only what collisions force. If one collision spans it, the gaps that take time get the room. If two overlap on just that gap, it takes the room that they share.
- A sign in a row that doesn't exist is refused, even if it would never be shown. The first such sign is named, ahead of any other fault. A sign may stand in no row, or name one twice.
- Two symbols in one row that start together are refused. A chord is one symbol, and a second voice is another row.
- Only the gaps between neighbors have to get equal space. So a beat that another row subdivides is wider than one that no row does.
- When a collision needs some gaps to be wider, the most squeezed gap on the line is kept as wide as it can be. So where two rows' wide symbols overlap, the gap that they share takes all the extra room.
- To keep it fast, a line of over 1,000 columns and signs may be less even, where several rows' collisions interlock for 200 or more of them. Slack that two stretches could share then goes to the earlier one. For this, only middle signs count, and those of one time count as one.
- A piece that fits on one line at its natural width isn't broken, unless it lasts longer than the limit.
- A line is only squeezed to under half its natural width if it can't be broken into parts that fit.
- Of the choices that keep to the limit, the breaks give the least total of the lines' squared strains. A stretched line's strain is the logarithm of its width over its natural width. A squeezed line's is the same, but counts only the room beyond its least width. One unit is added to both sides of each ratio.
- Choices whose lines have the same strains in another order always tie, even if one stretches a line and the other squeezes it. Other totals are compared with each strain worked out to about 15 places. A tie goes to the choice with the longer line at the first place where they differ.
- A break only counts if it's after one start and no later than the next, and of several there, only the last does. That holds even if the last is at a sign that won't fit. Any sign's time is like a start for this, even if it's never shown, except at the piece's end. So a line may have no symbols. A sign permits no break by itself.
- Where two neighboring breaks that count by that rule, or the piece's ends, are further apart than the limit, every permitted break strictly between them counts too. It's as if each had a sign that's never shown, so a line may be empty. If a stretch is still too long, the call is refused, and names the first.
- A line may break while a symbol is still sounding. The symbol stays on the line where it starts.
- A break can make a line wider, and so can a limit that forces one. The width needed is the least over all choices of breaks that keep to the limit, and a refusal names a widest line of such a choice.
- The first line starts at the earliest start or sign, and the last ends at the latest end or sign, even with no symbols. A silence belongs to the gap that it's in, so a symbol's end never makes a column.
- Time gaps are measured to 2^-60 of a unit, rounded up, when they're given their room. Which symbols start together is always exact.
- A gap between columns is at least one unit, however short its time.
- Positions are rounded to the nearest unit, and halves up. So a gap is its share rounded either way, and of two gaps whose shares are within a unit, the shorter may get a unit more.
- A line's natural width counts each gap rounded up, and the signs that it would show.
- A line whose start and end are the same instant has nothing to stretch, and is only as wide as its symbols and signs.
