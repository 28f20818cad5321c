# Reviews

## 2027-01-07, after "Delete whole lines"
**No bug found.** All of this was run through a program outside the package.
- 300,000 generated commands of every kind, against a new model in Python with its own reading of characters and words. Only the width of a single character came from the package. The texts mixed tabs, CR LF, lone CRs, byte order marks, emoji, flags, Hangul, Indic and Thai letters, and unusual blanks. The text, selections, preferred columns, primary selection and `caret_points` always agreed.
- Runs of 36 kinds of character, with up to 240,000 carets, through motions, edits, searches and `:delete_lines`. None took quadratic time, and the slowest command took about 150 ms. Deleting the lines of 2 million matches took 1 s.
- An empty text, the smallest and largest points, tabs 10,000 wide, the demo and README.md's three examples.

### For the owner to decide
Each of these does what README.md or NOTES.md says, but could hurt a user. The worst is first. `|` is a caret, and `^` an anchor.
1. **Cutting selections that touch, and pasting them back, adds line breaks.** On `^one\n|^two\n|six`, a cut and then `:paste_pieces` of what it copied give `one\n\ntwo\nsix`. Likewise `^ab|^ab|` becomes `ab\nab`. Someone who moves neighboring whole lines this way gets a blank line between each pair.
2. **A rename from a caret also changes names that hold a symbol.** On `|id $id my-id`, all matches and typing `key` give `key $key my-key`. In JavaScript or CSS those are other names, and a caller can't say what belongs in a word.
3. **An edit can make a byte order mark that nothing deletes.** Pasting U+FEFF and `x` at the start of `ab`, and pressing Backspace twice, leaves the invisible mark before `ab`. So does deleting line 0 when line 1 starts with a mark, as it can in two files that were joined. Cutting everything leaves it too.
4. **A caret just before an invisible character can't be dropped where it's drawn.** With carets at `a|`, U+200B, `b` and on the next line, `caret_points` gives line 0, column 1 for the first. `:drop` of that point changes nothing, so the next keystroke still lands there.
5. **A rectangle can select an invisible character in place of the visible one.** Columns 0 to 1 of ESC, a tab and `b` select just the escape, so Backspace removes that and leaves the tab.

These gaps are already settled by the owner, and still behave as described:
- A plain `:paste` of the clipboard text loses a line break if the pieces were `a` and `b\n`.
- After a straight drag down `abcd\n\nabcd` in column 2, Backspace also removes the empty line.
- A paste has no size limit: 100 KB at 5,000 carets took 1.4 GB.
