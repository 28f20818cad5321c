# Notes

## Open questions about the spec
- **Does a paste's final line break start another line?** Here it doesn't, so "a\nb\n" is two lines, and is dealt out to two carets but goes whole to three. With a single caret nothing is dealt out, so a pasted line keeps its line break.
- **Do selections collide when they only touch?** Two that hold text don't, so that both halves of "abab" can be selected as matches. A caret that touches a selection does.
- **Does a rectangle put a caret on a line that's too short to reach it?** Here it doesn't, since Backspace would then delete something outside the rectangle. But if there's no text anywhere in the rectangle, every line gets a caret.

## Rules that must always hold
1. My selections are in order and never overlap. Those that collide merge before any edit, and merging neither drops nor adds selected text.
2. No character is deleted twice, and none is deleted unless it was selected or a caret deleted over it.
3. If I apply the returned edits to my own copy of the text, I get the editor's text.
4. A keystroke lands at every caret, once.
5. A paste with exactly one line per caret is dealt out in order. Any other paste goes whole to each.
6. A caret that passes through short lines or tabs comes back to its column.
7. A caret is never outside the text, inside a character, or between a CR and its LF.
