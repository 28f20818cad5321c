# Notes

## Open questions about the spec
None.

## Rules that must always hold
1. My selections are in order and never overlap. Those that collide merge before any edit, and merging neither drops nor adds selected text.
2. No character is deleted twice, and none is deleted unless it was selected, a caret deleted over it, or it went with a line that I deleted.
3. If I apply the returned edits to my own copy of the text, I get the editor's text.
4. A keystroke lands at every caret, once.
5. A paste of text with exactly one line per caret is dealt out in order. Any other text goes whole to each.
6. A caret that passes through short lines or tabs comes back to its column.
7. A caret is never outside the text, inside a character, or between a CR and its LF.
8. Copying, and then pasting the copied pieces straight back, leaves the text exactly as it was.
9. A byte order mark that starts my text is never selected, deleted or moved.
10. A rectangle never skips a line that has text in its columns. On every line with visible text in them, it selects some of that text.
11. Once I've skipped or dropped some text, no match includes any of it until I take that back or the search ends. A caret's own word isn't a match, and is selected whole even if part of it was passed over.
12. All matches selects exactly what pressing next match until nothing changes would.
13. Take back puts me exactly where I was before that step.
14. When I delete lines, every line that a caret or a selection is on goes.
15. Every other line keeps its text, and stays a line of its own, in the same order.
16. Copying whole lines, each with its line break, and pasting them at one caret gives exactly those lines.
17. A drop at the point where a caret is drawn always removes a selection, unless there's only one.

## Other rules
- Selections that hold text don't collide by touching, so both halves of "abab" can be selected as matches. A caret that touches a selection does.
- A selection absorbs one that's inside it. Two that partly overlap face the way that the earlier one did. Of carets that land on one place, the first keeps its preferred column.
- Left and right take a selection to its own start or end. Other motions start from its caret.
- Up from the first line goes to the start of the text, and down from the last line to its end. No caret is added beyond those lines.
- Moving up or down keeps the preferred column, and so does deleting lines. A rectangle sets it to the column where the drag ended. Typing, other deletes and other motions forget it.
- A column inside a tab or a wide character goes to its nearer side, or to its left side from the middle.
- If that leaves a line of a rectangle with nothing selected, or only invisible characters, it also takes in, whole, the leftmost character that fills a column between the edges, if there is one, and faces the way of the drag. The left edge's column is between them, and the right edge's isn't. A character is invisible if it takes no columns.
- A rectangle leaves out a line that's too short to reach it. But if it selects nothing on any line, as in a straight drag down, every line gets a caret.
- Control characters, a lone CR and a byte order mark take no columns. A lone CR doesn't end a line.
- Column 0, or any column left of it, is where `:line_start` goes. Any other column means the far side of an invisible character.
- A point outside the text stands for the nearest line, and the nearest place in it.
- A word is a run of letters, numbers and underscores, with their accents, vowel signs and joining signs. A number is anything that Unicode classes as one, such as 7, ², ½, Ⅷ or 〇. Anything else ends it, even an apostrophe or a soft hyphen. A word motion passes blanks, and then one word or one run of symbols. A line break is a step of its own.
- A match is exact, including its case. It never overlaps a selection or cuts a character in two. Next match looks after the primary selection and wraps around, and if it finds nothing, nothing changes.
- A search is an unbroken run of next match, all matches, skip, drop and take back. A copy doesn't end it, nor does a refused attempt to set the selections. Anything else does, even if nothing changes.
- Once any caret has selected its word, even one that isn't the primary one, the search takes only matches with no character of a word directly before or after them. That goes for a match of symbols too. Until then, a match may be part of a longer word.
- Dropping a bare caret passes over no text, so a later match may cover its place. A skip or a drop that leaves the only selection passes over nothing.
- The primary selection is the farthest caret that was added above or below, the row where a drag ended, or the latest next match. All matches keeps it. If it's skipped or dropped and no new match takes its place, the one before it becomes primary, or the last if it was the first.
- Text is inserted as it's given, with no change to its tabs or line breaks. An empty paste deletes what's selected.
- A paste's final line break doesn't start another line, so "a\nb\n" is dealt out to two carets but goes whole to three. With a single caret nothing is dealt out, so a pasted line keeps its line break.
- Pasted pieces replace the selections in order, exactly as given, if there's one for each. Any other number of them is an ordinary paste of their clipboard text, or an empty paste if they have none.
- A caret with nothing selected copies an empty text, and cuts nothing.
- Deleting lines removes each run of neighboring lines in one edit. It leaves a byte order mark that starts the text, even if every line goes. One that starts the first remaining line stays too, and is then the text's mark.
- If an edit joins characters around a caret, the caret goes to the end of the joined character.
- A tab is 4 columns wide unless the caller sets it, from 1 to 10,000.
