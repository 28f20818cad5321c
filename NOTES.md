# Notes

## Open questions about the spec
None.

## Rules that must always hold
1. My selections are in order and never overlap. Those that collide merge before any edit, and merging neither drops nor adds selected text.
2. A caret is never outside the text, inside a character, or between a CR and its LF. A byte order mark that starts my text is never selected, deleted or moved.
3. No character is deleted twice, or unless it was selected, a caret deleted over it, or it went with a line that I deleted. When I delete lines, all that a caret or a selection is on go, and every other keeps its text, and stays a line of its own, in the same order.
4. If I apply the returned edits to my own copy of the text, I get the editor's text.
5. A keystroke lands at every caret, once. A paste of text with exactly one line per caret is dealt out in order, and any other text goes whole to each.
6. Copying, and then pasting the pieces straight back, leaves the text exactly as it was. Copying whole lines, each with its line break, and pasting them at one caret gives exactly those lines.
7. A caret that passes through short lines or tabs comes back to its column.
8. A rectangle never skips a line that has text in its columns. On every line with visible text in them, it selects some of that text.
9. Once I've skipped or dropped some text, no match includes any of it until I take that back or the search ends. A caret's own word isn't a match, and is selected whole even if part of it was passed over.
10. All matches selects exactly what pressing next match until nothing changes would.
11. Take back puts me exactly where I was before that step.
12. A drop at the point where a caret is drawn always removes a selection, unless there's only one.

## Other rules
**Selections**
- Selections that hold text don't collide by touching, so both halves of "abab" can be selected as matches. A caret that touches a selection does.
- A selection absorbs one that's inside it. Two that partly overlap face the way that the earlier one did. Of carets that land on one place, the first keeps its preferred column.
- The primary selection is the farthest caret that was added above or below, the row where a drag ended, or the latest next match. It stays primary through motions, edits and merges. If it's skipped or dropped and no new match takes its place, the one before it becomes primary, or the last if it was the first.
- A `set_selections` that fails changes nothing. In one that succeeds, offset 0 stands for the place after a leading byte order mark. Anywhere else, that mark is an ordinary character.

**Motions and columns**
- Left and right take a selection to its own start or end. Other motions start from its caret.
- Up from the first line goes to the start of the text, and down from the last line to its end. No caret is added beyond those lines.
- Moving up or down and deleting lines keep the preferred column, or else set it to the caret's own. A rectangle sets it to the column where the drag ended. Typing, other deletes and other motions forget it.
- A word is a run of letters, numbers and underscores, with their accents, vowel signs and joining signs. A number is anything that Unicode classes as one, such as 7, ², ½, Ⅷ or 〇. Anything else ends a word, even an apostrophe or a soft hyphen.
- A word motion passes blanks, and then one word or one run of symbols. A line break is a step of its own.
- A column inside a tab or a wide character goes to its nearer side, or to its left side from the middle. A point outside the text stands for the nearest line, and the nearest place in it.
- Control characters, a lone CR and a byte order mark are invisible, which means that they take no columns. A lone CR doesn't end a line.
- Column 0, or any column left of it, is where `:line_start` goes. Any other column means the far side of an invisible character.
- If a rectangle's edges select nothing visible on a line, it also takes in, whole, the leftmost character that fills a column between them, if there is one, and faces the way of the drag. The left edge's column is between them, and the right edge's isn't.
- A rectangle leaves out a line that's too short to reach it. But if it selects nothing on any line, every line gets a caret.

**Searches**
- A match is exact, including its case, and never cuts a character in two. Next match looks after the primary selection and wraps around, and if it finds nothing, nothing changes.
- A match may be part of a longer word until any caret has selected its word, even one that isn't the primary one. After that, no match has a character of a word directly before or after it, even a match of symbols.
- A drop goes by the place where a click on its point would go. A selection's ends count as in it, and of two that touch there, the later one goes. If none is there, the last one with an end that's drawn at that place's line and column goes.
- A skip never removes the only selection. A skip or a drop that removes nothing, or only a bare caret, passes over no text.

**Edits**
- Text is inserted as it's given, with no change to its tabs or line breaks, and leaves a caret at its end. If that joins characters around the caret, it goes to the end of the joined character.
- A paste's final line break doesn't start another line, so "a\nb\n" is dealt out to two carets but goes whole to three. With a single caret nothing is dealt out, so a pasted line keeps its line break.
- An empty paste deletes what's selected, and so does pasting pieces that have no clipboard text. In the clipboard text, a piece that ends with a line break gets no other after it.
- A caret with nothing selected copies an empty text, and cuts nothing.

**Deleting lines**
- A selection is on every line from its start to its end, whichever way it faces. But if it holds text and ends at the very start of a line, it isn't on that one.
- A line goes with its line break, and each run of neighboring lines goes in one edit. The text's last line has no line break, so if it goes, the line that's now last loses its own. After a final line break comes an empty last line, and if every line goes, one empty line is left.
- Each selection becomes a bare caret on the first remaining line below the lines that it was on, or on the last line if there's none.
