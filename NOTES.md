# Notes

## Open questions
- **Which time gaps have to get equal space?** We take them to be the gaps between neighboring columns. It can't hold for longer spans too, unless space is proportional to time, and the spec asks for springs that grow gently. So a beat that another row subdivides is wider than one that no row does.
- **When a collision needs some gaps to be wider, which ones?** We keep the most squeezed gap on the line as wide as it can be. So where two rows' wide symbols overlap, the gap that they share takes all the extra room. Of 48 sixteenths in 1,110 units, under two words of 240 that each span eight and share one, that gap gets 88 and the rest 21 or 22. The other way is 30 for each of the 15 under the words, and 20 for the rest, which is smoother but squeezes the rest more. Nor does a longer gap under a word take the extra room so that two equal ones can stay equal.
- **May a very long, crowded line be less even, to keep it fast?** It is where several rows' collisions interlock for thousands of columns with no let-up, as with eight rows that take turns for 10,000. Slack that two stretches could share then goes to the earlier one, and a gap can be several times its fair size. A line of under 200 columns is never affected. Sharing it fairly in every case would take time that grows as the square of the line's length.
- **What if two symbols in one row have the same start?** They'd have to share a position and also stay apart, so the input is refused. A chord is one symbol, and a second voice is another row.
- **Which of several breaks in one silence should be taken?** Always the last, so a long rest stays on the earlier line, and may squeeze it to under half when an earlier break wouldn't have. The other way is to weigh them all, and perhaps to allow a line with no symbols.
- **May a line break while a symbol is still sounding?** Yes, if the caller permits a break at that time. The symbol stays on the line where it starts.

## Rules that must always hold
1. Symbols that start together are at the same position, on the same line.
2. A symbol that starts later is strictly to the right, or on a later line.
3. Symbols in one row never overlap.
4. Within a line, equal time gaps get equal space, and a longer gap gets no less, give or take one unit, unless a collision forces one wider. That includes the gaps at the line's edges, and a collision that spans both gaps forces neither.
5. Lines break only where I allowed it.
6. Nothing sticks out of the width that I asked for.
7. I'm only told that the width is too narrow if no layout fits in it.
8. Every line fills the width, except for a last line that's natural or takes no time.

## Other rules
- A line that could be broken is never squeezed to under half its natural width.
- The breaks give the least total of the lines' squared strains. A stretched line's strain is the logarithm of its width over its natural width. A squeezed line's is the same, but counts only the room beyond its least width. One unit is added to both sides of each ratio, and of two lines that tie, the longer wins.
- No line is empty. Breaks that aren't between two columns are ignored.
- The first line starts at the earliest start, and the last ends at the latest end. A silence belongs to the gap that it's in, so a symbol's end never makes a column.
- Time gaps are measured to 2^-60 of a unit, rounded up, when they're given their room. Which symbols start together is always exact.
- A gap between columns is at least one unit, however short its time.
- Positions are rounded to the nearest unit, and halves up. So a gap is its share rounded either way, and of two gaps whose shares are within a unit, the shorter may get a unit more.
- A line's natural width counts each gap rounded up.
- A line whose start and end are the same instant has nothing to stretch, and is only as wide as its symbols.
